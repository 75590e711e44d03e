# Notes

## Rules that must always hold
1. The degree between two people is the number of generations up to their nearest common ancestor and down again, and it's the same in both directions.
2. No degree is ever counted through a birth family that a full adoption has cut. A simple adoption keeps both families.
3. A relative is marked half-blood exactly when the two branches of the path share only one parent.
4. The heirs are exactly the collateral survivors at the lowest degree, and with no date of death the survivors are the living. Whichever days the dates stand for, anyone whom the two tests in README.md would then make an heir is listed, as an heir or to check. With nobody to check, the heirs are certain.
5. Every birth, adoption and path names people who are on the chart. Nobody is their own ancestor, living with a date of death, or certainly dead before their birth.
6. An edit changes only what it was asked to, so one that's refused or cancelled changes nothing. A merge keeps every link and date of both entries.
7. My work is never lost silently. A chart reopens as I left it, and however I end the program, short of killing it outright, my edits are in the chart's file or a whole rescue file, if either can be written within a minute. A save never overwrites a file that's damaged or that someone else has changed, and a rescue overwrites no file at all. The owner accepts four gaps, as README.md describes them: a frozen terminal, a disk that hangs in the rename, keys that were typed but not yet read, and another program's write in the instant before a save. The limit on files in package.stet stays, though lifting it would cure the hang in the rename.
8. When a name that I type is like someone's, nobody is linked or added as a child, a parent or an adopter until I've chosen.
9. Esc is never lost, however soon my next command follows.

## Other rules

### Kinship
- A degree only goes up and then down, so two people aren't related just by having a child together.
- Of equally short paths, the direct line comes first, then whole blood, then half-blood. So a double cousin is half-blood only if every shortest path is.
- An ancestor or descendant who is also a collateral goes by the nearest path. So a great-grandmother whose own parent adopted the deceased is an heir, as a sibling, and isn't in the direct line. A parent or a child is never an heir unless a full adoption has cut that birth: if a grandfather fully adopts his son's child, the son can inherit as that child's brother.
- Half-blood relatives rank with whole-blood ones of the same degree.
- A sibling whose second parent is unknown is half-blood. The explanation warns that a birth parent is missing from the chart, unless a full adoption makes that irrelevant.
- Adoptive parents count toward whole blood, and birth parents who are cut off don't.
- A full adoption cuts both birth parents, even if it's a step-parent's, unless the remaining parent adopts the child too. It cuts no other adoption.

### Dates and survivors
- A date is in the Gregorian calendar, from 1000 to 9999, and is refused if it has a space in it or around it. A link is recorded even if the dates make it impossible.
- A date of death marks the person as deceased, and clearing it leaves them so.
- Hours aren't recorded, so a death on the same day isn't a later one. Nor are the dates of adoptions, so each counts whenever it took place.
- An unknown birth goes by a birth that's cut, and not by an adoption. A person's own date always stands.
- Each test goes by its two dates alone, and a date with `<` has no earliest day. So after a death `<2020`, a living relative born in 1950 is in doubt, and so is their undated child, though one with no dated ancestor survived. The deceased's own birth is judged like any other parent's.
- The direct line lists the survivors and then those in doubt. Doubt there doesn't make the answer provisional, and isn't marked `?` on the chart.
- An explanation asks to check each date of an open test that isn't a single day. For an unknown birth, it names every ancestor whose date fails the second test or, if none does, leaves it open. If the dates rule someone out without telling whether they died first or the same day, it says both.

### Editing
- New people are living, and names needn't be unique.
- A child has at most two birth parents, and any number of adoptive ones. Recording the other kind of adoption by the same parent converts it.
- A birth that's cut still counts when a link is refused for making someone their own ancestor.
- The picked person is dropped if they're marked as living or deleted, and isn't saved. If they're merged into another entry, that one is picked.
- Deleting a child's last full adopter brings back the birth that was cut, though the question only says that the links go.
- A merge is refused at `y`, with the first reason that applies, in this order: the birth parents, the dates of birth, the dates of death, the adoptions, a death before the birth, and descent.
- A link that both merged entries had is kept once. A birth and an adoption are different links, and both are kept.
- A child's two birth parents merge with no warning, which leaves the child with one, and may make their siblings half-blood.
- The question before a merge gives only the years and shortens the parents' names, so its two lines can look the same.
- The list of entries to merge is the jump's without the selected one, so it starts on the first match even among namesakes. At the question, `n` cancels as Esc does.

### Names
- Two names are the *same* if they differ only in case, spacing or invisible characters. They're *alike* if they have the same letters and digits in the same order, ignoring case and accents. Any mark that takes no room of its own counts as an accent, and the Turkish ı and İ count as i. Names with no letters or digits, such as "?", are all alike.
- A search lists those of the same name first, then those whose name is alike, and then its other matches. The jump starts on the first.
- A search for part of a name doesn't notice other spellings, so `d'orm` doesn't find d’Ormesson, and `coeur` doesn't find Cœur.
- The terminal has to send UTF-8. One that sends Latin-1 loses the accented letters, so René Lefèvre is added as "Ren Lefvre".
- When a child, a parent or an adopter has to be chosen among names that are alike, a click chooses a row as the arrows do, and changing the text forgets the choice. Any other name is a new person unless a match is chosen.
- A typed name of only spaces and invisible characters, control characters among them, counts as nothing typed. A saved chart may still have one, and renaming that person starts from an empty field.

### The screen
- There are no Alt keys, since a terminal sends Alt-d as Esc and then `d`. Only `[` and a capital `O`, which aren't commands, need a pause after Esc, since the arrows begin like that.
- People are listed alphabetically.
- Beside a name in a list or a path, a birth alone is 1950–, and a death alone is –2021. `<2020` stays as it is, but `<2020-03` is ≤2020, since it may be in 2020.
- A name that's too long for its row, on the chart or in a list, is shortened, and its marks and years are kept. Beside years, "half-blood" becomes "half" before an heir's name is shortened.
- In a deep family the chart scrolls sideways to the selected person, and the names of older generations lose their beginning, or all but their marks, with no `…`.

### Files
- An empty file is a new chart, and a missing one isn't created until the first edit.
- A chart from before there were dates opens with none. Once a chart has a date, an older version of this program refuses it.
- A save numbers the people from 1, so the first edit changes the ids of a file that was written by hand.
- A save parts the chart from its hard links, which keep the old chart, with no warning.
- Once a save has gone unanswered for 10 seconds, the screen takes edits without waiting for theirs, and says "Not saved" until the file answers.
- The minute for keeping edits runs from when the screen closes. The chart's own file gets 2 seconds, then the rescue begins beside it, and the program ends as soon as either has the chart. A further signal stops neither.
- If the chart's file wins, the rescue may be left behind as a spare copy, and whichever loses may leave a hidden `.saving~` file. Both can be deleted.
- After a rescue or a print the exit code is 1, unless a signal stopped the program.
- A rescue file takes the lowest number that's free. It has the permissions of any new file, so it may be less private than the chart.
