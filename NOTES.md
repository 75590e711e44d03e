# Notes

## Open question
May the limit on files in package.stet go? While there is one, Stet's runtime makes the rename that ends each write on the program's only core. A disk that hangs in just that call therefore blocks the rescue, against rule 9. With `may edit anything` the rescue is made then too, but nothing at run time would keep the program to the chart and its rescue files. Until the owner decides, the limit stays, and README.md gives the gap.

## Rules that must always hold
1. The degree between two people is the number of generations up to their nearest common ancestor and down again, and it's the same in both directions.
2. No degree is ever counted through a birth family that a full adoption has cut. A simple adoption keeps both families.
3. A relative is marked half-blood exactly when the two branches of the path share only one parent.
4. With a date of death, the heirs are exactly the collateral survivors at the lowest degree. Without one, they're exactly the living collateral relatives at the lowest degree.
5. Every birth, adoption and path names people who are on the chart, and nobody is their own ancestor.
6. An edit changes only what it was asked to.
7. My work is never lost silently: a chart reopens as I left it, and a file that's damaged, or that someone else has changed, is never overwritten. The owner accepts the one race that README.md describes.
8. When a name that I type is like someone's, nobody is linked or added as a child, a parent or an adopter until I've chosen.
9. However I end the program, short of killing it outright, my edits are in the chart's file or a whole rescue file, if either can be written within a minute. The owner accepts the frozen terminal that README.md describes.
10. A rescue never overwrites a file.
11. Whichever days the dates stand for, anyone whom the two tests would then make an heir is listed, as an heir or to check. With nobody to check, the heirs are certain.
12. Nobody is living with a date of death, or certainly dead before their birth.
13. A merge keeps every link and date of both entries, and changes nothing else.
14. A merge that's refused or cancelled changes nothing.
15. Esc is never lost, however soon my next command follows.

## Other rules
- Heirs are collateral only. Ancestors and descendants are listed apart, under the heirs: the living if there's no date of death, and otherwise the survivors and then those in doubt.
- The two tests are that a relative is living or died on a later day, and that they were born at most 300 days after the death. An unknown birth goes by the birth parents, as README.md says. Whoever fails one is out, whoever passes both survived, and the rest are in doubt.
- Each test goes by its two dates alone, and a date with `<` has no earliest day. So after a death `<2020`, a living relative born in 1950 is in doubt, and so is their undated child, though one with no dated ancestor survived. The deceased's own birth is judged like any other parent's.
- To check are the collaterals in doubt whose degree is no higher than the heirs', or all of them if there's no heir. Only they make the answer provisional, and only they are marked `?` on the chart.
- An explanation asks to check each date of an open test that isn't a single day. For an unknown birth, it names every ancestor whose date fails the second test or, if none does, leaves it open. If the dates rule someone out without telling whether they died first or the same day, it says both.
- A date is refused if it has a space in it or around it. Dates change no degree, path or half-blood mark, and refuse no link.
- Beside a name, a birth alone is 1950–, and a death alone is –2021. `<2020` stays as it is, but `<2020-03` is ≤2020, since it may be in 2020. The chart's own rows have no years.
- A sibling whose second parent is unknown is half-blood. The explanation warns that a birth parent is missing from the chart, unless a full adoption makes that irrelevant.
- A step-parent's full adoption cuts both birth parents, unless the remaining one adopts the child too.
- A full adoption cuts no other adoption.
- Of equally short paths, the direct line comes first, then whole blood, then half-blood. So a double cousin is half-blood only if every shortest path is.
- An ancestor or descendant who is also a collateral goes by the nearest path. So a great-grandmother whose own parent adopted the deceased is an heir, as a sibling, and isn't in the direct line.
- A degree only goes up and then down, so two people aren't related just by having a child together.
- Half-blood relatives rank with whole-blood ones of the same degree. The mark doesn't change who is an heir.
- Adoptive parents count toward whole blood, and birth parents who are cut off don't.
- A child has at most two birth parents, and any number of adoptive ones. Recording the other kind of adoption by the same parent converts it.
- A birth that's cut still counts when a link or a merge is refused for making someone their own ancestor.
- New people are living. Names needn't be unique, and people are listed alphabetically.
- Two names are the *same* if they differ only in case, spacing or invisible characters. They're *alike* if they have the same letters and digits in the same order, ignoring case and accents. Any mark that takes no room of its own counts as an accent, and the Turkish ı and İ count as i. Names with no letters or digits, such as "?", are all alike.
- A search lists those of the same name first, then those whose name is alike, and then its other matches. The jump starts on the first.
- When choosing a child, a parent or an adopter, a name that's like anyone's starts with no row chosen. The first ↓ chooses the first such person, the first ↑ chooses "New person", and a click chooses its row. Changing the text forgets the choice. Any other name is a new person unless a match is chosen.
- A typed name of only spaces and invisible characters, control characters among them, counts as nothing typed. A saved chart may still have one, and renaming that person starts from an empty field.
- A name that's too long for its row, on the chart or in a list, is shortened, and its marks and years are kept. Beside years, "half-blood" becomes "half" before an heir's name is shortened.
- A merge is refused if the entries have more than two birth parents between them, two dates of birth or of death that aren't typed the same, or a simple and a full adoption by one parent or of one child. Rules 5 and 12 refuse two more: an entry with its own ancestor, and one's birth with a death of the other's that's certainly earlier. The refusal comes at `y`, and gives the first of these reasons that applies.
- A link that both merged entries had is kept once, so a child who was born to both is left with one birth parent. A birth and an adoption are different links, and both are kept.
- The list of entries to merge is the jump's without the selected one, so it starts on the first match even among namesakes. At the question, `n` cancels as Esc does.
- The picked person is dropped if they're marked as living or deleted, and isn't saved. If they're merged into another entry, that one is picked.
- An empty file is a new chart, and a missing one isn't created until the first edit.
- The minute for keeping edits applies after `q` and Ctrl-C too, from when the screen closes. A further signal doesn't stop the last try or the rescue.
- Once a save has gone unanswered for 10 seconds, the screen takes edits without waiting for theirs, and says "Not saved" until the file answers.
- A rescue file has the permissions of any new file, and not the chart's.
