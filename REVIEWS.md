# Reviews

## 2027-01-07, at 1a78384
**No bug found.** All of this was tried on the built program, in a terminal:
- 5,826 random keyed edits on 150 charts, with 497 merges made and 899 refused. After each, the saved file, the pick and every degree, half-blood, ★ and ? mark matched a model written apart from the program. The dates included ties, `<`, and days 300 and 301.
- Malformed dates and leap days; accented, non-Latin, 300-letter and control-character names; pasting, typing ahead, Tab and a click during a dialog; and screens down to 1 by 1.
- Files that were cut short, doubled, nested, in Latin-1, or had a repeated or unknown field; symbolic links, a missing folder, odd file names, pipes, a file replaced while open, and two editors at once.
- Unsaved edits at `q`, Ctrl-C, SIGINT, SIGTERM, SIGHUP and SIGQUIT, and after Ctrl-Z with `kill`, `exit` or a closed terminal. Each left a rescue file.
- 100,000 intermarried people: opening, showing heirs, editing and merging each took under 1.5 seconds.

### For the owner to decide
These follow SPEC.md, README.md and NOTES.md, but could hurt a user. Each starts from examples/martin.json unless it says otherwise.
1. **An unknown birth passes even when the chart rules it out.** Let Claire die on 1950-06-01, Marc and Jeanne die in 1940, Luc live from 1955 to 2000, and Inès be born in 1960. Luc was born too late, but his son Émile is the only heir, "Survived", and the answer isn't provisional.
2. **A child's two birth parents merge with no warning.** Merge Anne Roux into Paul Martin. Claire, Marc and Denis are left with one birth parent, Marc becomes half-blood, and it can't be undone.
3. **The question before a merge can show two identical lines.** It has only the years, and shortens the parents. Two entries named Anne-Charlotte de La Rochefoucauld, born in 1900 to different fathers named Jean-Baptiste, both end "† 1900–  child of Jean-Baptiste …".
4. **Deleting adopters brings back a cut birth.** Delete Bernard and Yvonne Faure, and Denis becomes Claire's only heir. The question only says that their links go.
5. **A step-parent's full adoption cuts both birth parents, and no earlier adoption.** Let a new person fully adopt Émile, and he's no longer Claire's heir. Do the same for Inès instead, and she still is, through Marc's simple adoption.
6. **A rescue file isn't as private as the chart.** With a chart of mode 600 and the usual umask, the rescue has mode 644.
7. **Some spellings aren't noticed.** With Søren Meyer on a chart, typing Soren Meyer as a parent and Enter adds a second person. In the jump, `d'orm` doesn't find Jean d’Ormesson, and `coeur` doesn't find Jacques Cœur.
8. **Showing the heirs moves the selection to the first of them.** So `/cla`, Enter, Enter and `e` edits Émile's dates and not Claire's, though the title says so. Giving him a date of death and then clearing it leaves him deceased.
9. **A frozen terminal still loses unsaved edits at SIGTERM,** as the owner has accepted. The program died after 10 to 12 seconds. Closing that terminal left a rescue file.
