# Reviews

## 2027-01-07, at 1a78384
**No bug found.** All of this was tried on the built program, in a terminal:
- 5,826 random keyed edits on 150 charts, with 497 merges made and 899 refused. After each, the saved file, the pick and every degree, half-blood, ★ and ? mark matched a model written apart from the program. The dates included ties, `<`, and days 300 and 301.
- Malformed dates and leap days; accented, non-Latin, 300-letter and control-character names; pasting, typing ahead, Tab and a click during a dialog; and screens down to 1 by 1.
- Files that were cut short, doubled, nested, in Latin-1, or had a repeated or unknown field; symbolic links, a missing folder, odd file names, pipes, a file replaced while open, and two editors at once.
- Unsaved edits at `q`, Ctrl-C, SIGINT, SIGTERM, SIGHUP and SIGQUIT, and after Ctrl-Z with `kill`, `exit` or a closed terminal. Each left a rescue file.
- 100,000 intermarried people: opening, showing heirs, editing and merging each took under 1.5 seconds.

### For the owner to decide
These follow SPEC.md, README.md and NOTES.md, but could hurt a user. Each starts from examples/martin.json unless it says otherwise.
1. **An unknown birth passes even when the chart rules it out.** Let Claire die on 1950-06-01, Marc and Jeanne die in 1940, Luc live from 1955 to 2000, and Inès be born in 1960. Luc was born too late, but his son Émile is the only heir, "Survived", and the answer isn't provisional.
2. **A child's two birth parents merge with no warning.** Merge Anne Roux into Paul Martin. Claire, Marc and Denis are left with one birth parent, Marc becomes half-blood, and it can't be undone.
3. **The question before a merge can show two identical lines.** It has only the years, and shortens the parents. Two entries named Anne-Charlotte de La Rochefoucauld, born in 1900 to different fathers named Jean-Baptiste, both end "† 1900–  child of Jean-Baptiste …".
4. **Deleting adopters brings back a cut birth.** Delete Bernard and Yvonne Faure, and Denis becomes Claire's only heir. The question only says that their links go.
5. **A step-parent's full adoption cuts both birth parents, and no earlier adoption.** Let a new person fully adopt Émile, and he's no longer Claire's heir. Do the same for Inès instead, and she still is, through Marc's simple adoption.
6. **A rescue file isn't as private as the chart.** With a chart of mode 600 and the usual umask, the rescue has mode 644.
7. **Some spellings aren't noticed.** With Søren Meyer on a chart, typing Soren Meyer as a parent and Enter adds a second person. In the jump, `d'orm` doesn't find Jean d’Ormesson, and `coeur` doesn't find Jacques Cœur.
8. **Showing the heirs moves the selection to the first of them.** So `/cla`, Enter, Enter and `e` edits Émile's dates and not Claire's, though the title says so. Giving him a date of death and then clearing it leaves him deceased.
9. **A frozen terminal still loses unsaved edits at SIGTERM,** as the owner has accepted. The program died after 10 to 12 seconds. Closing that terminal left a rescue file.

## 2027-01-07, second review, at 4e8ca63
**Two bugs, which both lose edits when a disk stalls.** The delays were injected into the built program with strace, and no real network share was tried. Each starts from a copy of examples/martin.json, named family.json.

### Bugs
1. **If the chart's disk hangs, closing the terminal loses every unsaved edit, though the rescue's folder is healthy.** A network share that drops could do this.
   - Input: start the editor in another folder, with the chart's whole path. Move the chart away, so that saves fail, and add One and Two. The screen says "Quitting will keep a copy, in the folder where you started." Make the next retry hang for 20 seconds, with `strace -f -o /dev/null -p PID -P WHOLE_PATH -e inject=%file:delay_enter=20s:when=1`. Wait 3 seconds, and close the terminal or send SIGTERM.
   - Right answer: kinship-unsaved-1.json has One and Two, by rules 7 and 9 in NOTES.md, which also says that the last try at the chart's file waits at most 2 seconds. The owner has only accepted a frozen terminal, for which README.md's advice is to close it.
   - What it did: it ended with "stopped: the grace period after a signal ran out". There was no rescue file and nothing was printed, so One and Two are nowhere. With `q`, or a hang of 3 seconds, the rescue is made.
2. **On a slow disk that works, closing the terminal cuts off both the save and the rescue.**
   - Input: run `strace -DD -I4 -f -o /dev/null -e inject=fsync:delay_enter=3s tmp/main family.json`, so that each sync takes 3 seconds. Type `a`, Zed and Enter, and half a second later close the terminal or send SIGTERM.
   - Right answer: Zed is in family.json or in kinship-unsaved-1.json, by rule 9, since both can be written. With `q` he's saved in under 6 seconds.
   - What it did: it ended after 5 seconds with the same line, five times out of five. family.json lacked Zed, and there was no rescue file. He was only in a hidden `.kinship-unsaved-1.json.….saving~`, which nothing mentions. With syncs of 6 seconds, the same happens to edits that the screen has already shown and promised to keep. With syncs of 2.5 seconds or less, Zed is kept.

### Also tried, with no bug found
- 200 sessions of random input, about 69,000 events in all, with clicks, the wheel, editing keys, pastes and resizes. None panicked. The 100 without resizes saved the same file whether typed slowly or sent in bursts.
- A full disk, a failed rename or sync, a limit on file size, a kill in the middle of a save, a locked file, a dangling link, a file moved and put back, a deleted working folder, and redirected input and output. Where only the chart's sync is slow, even by 15 seconds, the rescue is made.
- Lopsided charts: 15,000 siblings, 10,000 partners, 2,000 generations, 100,000 namesakes, and 18,000 people with five parents each. Every step took under a second.
- All three lists full at 80 by 24, with the warning and dialogs on top; 51 searches in seven scripts; a pasted name of 500,000 letters; NO_COLOR, and other values of TERM and LANG.
- Not tried: a read-only file as an ordinary user, since the review ran as root, who may write it.

### For the owner to decide
These go on from the list above.

10. **An editor that's stopped in the middle of a save freezes another on the same chart.** The second showed no warning in 12 seconds, and ignored Ctrl-C. Closing its terminal left a rescue file.
11. **Esc is lost if the next key arrives with it,** as it may over a slow connection. On Hugo, type `c`, Zoe, Enter, then Esc and `c` together, Yves and Enter. Yves becomes Zoe's other parent, and not Hugo's second child.
12. **In a deep family, names lose their beginning with no `…`.** At 80 columns, with someone six generations below her selected, Marie-Anne Roux reads "nne Roux". Further down, only her marks are left.
13. **The first edit renumbers a file that was written by hand.** The ids 1001, 2002 and 7 become 1, 2 and 3, so they can't serve as references to other records.
14. **A save parts the chart from its hard links.** The other name keeps the old chart, with no warning.
15. **A Latin-1 terminal loses accented letters.** Typing René Lefèvre adds "Ren Lefvre".
