import ./chart_file
import ./families { family_of, martin_family, with_dates }
import ./screens { dating, down, escape, panel, up }

const martins = "Claire† born Paul Anne; Marc born Paul Anne; Marcel born Sophie"

test "/ jumps to a person by part of their name" {
  var screen = screens.open(family_of(martins))
  text = screen.press("/mar")
  expect text.contains("Marc  child of Anne and Paul") and text.contains("Marcel  child of Sophie")
  expect not screen.press("{down}\r").contains("Jump to") and screen.selected_name() == "Marcel"
  _ = screen.press("/clr\r")
  expect screen.selected_name() == "Claire"
}

test "a whole name jumps to that person, and not to one with the same letters" {
  (other, wanted) = each(("Ana García López", "Ana López García"), ("Rene Roux", "René Roux"))
  var screen = screens.open(Chart.new())
  _ = screen.press("a{other}\ra{wanted}\r")
  expect screen.press("/{wanted}\rl").contains("Marked {wanted} as deceased.")
}

test "with no match Enter does nothing, letters aren't commands, and Esc goes back" {
  var screen = screens.open(family_of(martins))
  expect screen.press("/qqq\r").contains("Jump to") and not screen.session.has_quit()
  expect not screen.press(escape).contains("Jump to") and screen.selected_name() == "Anne"
}

test "a adds a living person, whose name is trimmed and can't be blank" {
  var screen = screens.open(Chart.new())
  expect screen.press("").contains("The chart is empty.")
  expect screen.press("a  \r").contains("Add a person")
  expect screen.press("Zoé Roux \r").contains("Added Zoé Roux.")
  expect screen.press("aAnn\r").contains("Living.") and screen.selected_name() == "Ann"
}

test "r starts from the present name, and the selection follows the person" {
  var screen = screens.open(family_of("Ann; Bo"))
  expect screen.press("re\r").contains("Renamed Ann to Anne.")
  _ = screen.press("r\x15Zoe\r")
  expect screen.selected_name() == "Zoe" and screen.app.row == 1
}

test "d deletes only after y" {
  var screen = screens.open(family_of("Ann"))
  expect screen.press("d\r").contains("Delete Ann?") and screen.press(escape).contains("1 person")
  expect screen.press("dy").contains("0 people")
}

test "the heirs follow each edit" {
  var screen = screens.open(family_of(martins))
  expect screen.press("/claire\r\rn").contains("1 heir at degree 2")
  expect screen.press("l").contains("No living collateral relative.")
  expect screen.press("l").contains("★ Marc")
  expect screen.press("/anne\rdy/marc\r").contains("sibling, half-blood")
}

test "the pick is dropped when that person is marked as living, or deleted" {
  var screen = screens.open(family_of(martins))
  text = screen.press("/claire\r\r/claire\r{each("l", "dy")}")
  expect screen.app.sheet.picked() is none and not text.contains("★")
}

test "a family is entered from nothing, and its heirs are named" {
  var screen = screens.open(Chart.new())
  expect screen.press("aPaul\rcClaire\r").contains("Other birth parent of Claire")
  expect screen.press("Anne\r").contains("Claire: Born to Anne and Paul.")

  // Anne is offered as the other parent, so Enter is enough.
  expect screen.press("cMarc\r\r").contains("Marc: Born to Anne and Paul.")
  _ = screen.press("cLuc\r{escape}")
  expect screen.press("/claire\rl\r").contains("2 heirs at degree 2")
  expect screen.press("n").contains("Luc has no second parent")
  expect screen.press("bSophie\r").contains("Luc: Born to Paul and Sophie.")
  expect screen.press("sEve\r").contains("Eve adopts Luc. Birth ties are kept.")
  expect screen.press("").contains("2 heirs at degree 2")
  expect screen.press("feve{down}\r").contains("Birth ties are cut by a full adoption.")
  expect screen.press("").contains("1 heir at degree 2")
}

test "part of a name is a new person, unless a match is chosen" {
  var screen = screens.open(family_of("Bo; Jeanne"))
  expect screen.press("b\r").contains("Birth parent of Bo")
  expect screen.press("Jean\r").contains("Bo: Born to Jean.")
  expect screen.press("bnne{down}\r").contains("Bo: Born to Jean and Jeanne.")
}

test "a father's whole name means him, in capitals or with other spaces, so his son is an heir" {
  var screen = screens.open(family_of("Ann†; Bo"))
  _ = screen.press("bJohann Strauß\r")
  name = each("Johann STRAUSS", "Johann  Strauß", "Johann\u{a0}Strauß", "Johann Strauß\u{200b}")
  expect screen.press("/bo\rb{name}{down}\r").contains("3 people")
  expect screen.press("/ann\r\r").contains("★ Bo")
}

test "a namesake can be added by choosing the new person" {
  var screen = screens.open(family_of("Paul"))
  expect screen.press("bPaul{down}\r").contains("nobody can be their own ancestor")
  expect screen.press("bPaul{up}\r").contains("2 people")
}

test "a refused link adds nobody, and asks nothing more" {
  var screen = screens.open(family_of("Bo born Ann Cy; Di born Ann"))
  text = screen.press("/bo\rbEve\r")
  expect text.contains("at most two birth parents") and text.contains("4 people")
  expect screen.press("/ann\rcDi{down}\r").contains("already on the chart")
    and screen.app.dialog is none
}

test "u removes one link, and a birth that was cut counts again" {
  var screen = screens.open(family_of("{martins}; Marc full Eve"))
  expect screen.press("/claire\r\r").contains("No living collateral relative.")
  text = screen.press("/marc\ru")
  expect text.contains("birth to Paul") and text.contains("full adoption by Eve")
  expect screen.press("{down}{down}\r").contains("Degree 2: sibling, whole blood")
  expect screen.press("u\r").contains("Degree 2: sibling, half-blood")
  expect screen.press("/eve\ru\r").contains("No birth or adoption is recorded.")
}

test "? explains the marks, and the keys fit on the screen" {
  var screen = screens.open(Chart.new())
  expect screen.press("?").contains("a birth that a full adoption has cut")
  text = screen.press(escape)
  expect not text.contains("(cut)") and text.contains("u unlink") and text.contains("q quit")
  expect text.contains("e dates") and not text.contains("…")
}

test "the help explains dates, and all of it fits at 80 by 24" {
  var screen = screens.open(Chart.new())
  text = screen.press("?")
  expect help.lines().all(line => text.contains(line)) and text.contains("Esc close")
  expect ["edit their dates", "300 days", "in doubt", "to check", "provisional"].all(
    words => text.contains(words)
  )
}

test "the help lists m" {
  var screen = screens.open(Chart.new())
  expect screen.press("?").contains("m    merge another entry into theirs")
}

test "a pasted zero-width space isn't a name" {
  var screen = screens.open(martin_family())
  pasted = "\x1b[200~\u{200b}\x1b[201~"
  text = screen.press("a{pasted}\r")
  expect text.contains("Add a person") and text.contains("18 people")
  _ = screen.press(escape)
  expect screen.press("r\x15{pasted}\r").contains("Rename")
  _ = screen.press(escape)
  expect not screen.press("b{pasted}").contains("New person")
  expect screen.press("\r").contains("Birth parent of") and screen.app.revision == 0
}

test "a saved chart with an invisible name opens, and that person can be renamed" {
  saved = `{"people":[{"id":1,"name":"\u200b","is_living":true}]}`
  var screen = screens.open(chart_file.decode(saved))
  _ = screen.press("rAnn\r")
  expect screen.selected_name() == "Ann"
}

test "e starts from the recorded dates, Enter in either field records both, and Esc neither" {
  var screen = screens.open(with_dates(family_of("Ann; Bo"), "Ann 1950..<2020"))
  text = screen.press("e")
  expect text.contains("Birth  1950") and text.contains("Death  <2020")
  expect screen.press("-02\t-03{escape}").contains("Born 1950, died <2020 ")
  expect screen.app.revision == 0

  expect screen.press("e-02{down}-03{each("", up)}\r").contains("Born 1950-02, died <2020-03 ")
  expect screen.app.dialog is none and screen.press("/bo\re").contains("Birth  unknown")
}

test "a date that's refused leaves the dialog open with the reason, and nothing recorded" {
  var screen = screens.open(martin_family())
  (date, reason) = each(
    ("2021-02-29", "isn't on the calendar"),
    ("1900-02-29", "isn't on the calendar"),
    ("2020-13", "isn't on the calendar"),
    ("2020-3-5", "has to be just YYYY, YYYY-MM or YYYY-MM-DD"),
    ("15/03/2020", "has to be just YYYY, YYYY-MM or YYYY-MM-DD"),
    ("<", "has to be just YYYY, YYYY-MM or YYYY-MM-DD"),
    ("0999", "has to be in a year from 1000 to 9999"),
  )

  (field, keys) = each(("birth", dating(date, "9999")), ("death", dating("1000", date)))
  expect screen.press("/hugo\r{keys}").contains("Not recorded: the {field} {reason}.")
  expect screen.app.dialog is some(:dates(_)) and screen.app.revision == 0
  expect screen.saved() == chart_file.encode(martin_family())
  _ = screen.press(escape)
  expect not screen.press("e").contains("Not recorded")
}

test "a death can't be before the birth, and keeps a person deceased until it's cleared" {
  var screen = screens.open(martin_family())
  text = screen.press("/hugo\r{dating("1990-05", each("1990-04-30", "<1990-05"))}")
  expect text.contains("Not recorded: the death is before the birth.")
  expect screen.saved() == chart_file.encode(martin_family())

  expect screen.press("\x151990\r").contains("Born 1990-05, died 1990 ")
  refused = screen.press("l")
  expect refused.contains("nobody with a date of death can be living")
  expect refused.contains("Hugo Lambert †") and screen.app.revision == 1
  expect screen.press("e\t\x15\r").contains("Hugo Lambert †")
  expect not screen.press("l").contains("Hugo Lambert †")
}

test "the other parent is first offered from those who have had a child with the first" {
  var screen = screens.open(martin_family())
  listed = panel(screen.press("/paul\rcZed\r"), "Other birth parent of Zed")
  expect listed.filter(line => line.contains("parent of"))
    == ["Anne Roux † parent of Claire Martin and Marc Martin", "Sophie Blanc parent of Luc Martin"]

  expect screen.press("{down}\r").contains("Zed: Born to Paul Martin and Sophie Blanc.")
}

test "a birth that was cut counts again once the last full adopter is deleted" {
  var screen = screens.heirs_of_claire(martin_family())
  _ = screen.press("/bernard\rdy")
  expect screen.answer()[1..]
    == ["2 heirs at degree 3", "★ Émile Martin half-blood", "★ Inès Garnier"]

  _ = screen.press("/yvonne\rdy")
  expect screen.answer()[1..] == ["1 heir at degree 2", "★ Denis Faure"]
  expect screen.press("n").contains("Degree 2: sibling, whole blood")
}

test "u lists births and then adoptions, and a birth stays cut while a full adoption is left" {
  var screen = screens.open(martin_family())
  expect panel(screen.press("/denis\ru"), "Unlink Denis Faure")[..4] == [
    "birth to Anne Roux †",
    "birth to Paul Martin †",
    "full adoption by Bernard Faure †",
    "full adoption by Yvonne Faure",
  ]

  text = screen.press("{down}{down}\r")
  expect text.contains("Unlinked Denis Faure from Bernard Faure.")
  expect text.contains("Denis Faure (cut)")
}

test "n closes the question before a deletion, and ? closes the help" {
  var screen = screens.open(martin_family())
  before = screen.press("/hugo\r")
  expect screen.press("d").contains("Delete Hugo Lambert?")
  expect screen.press("n") == before and before.contains("18 people")
  expect screen.press("?").contains("╭ Help") and screen.press("?") == before
}

test "s and f say what their adoption does" {
  var screen = screens.open(martin_family())
  (key, effect) = each(
    ("s", "A simple adoption keeps the birth family too."),
    ("f", "A full adoption cuts all ties to the birth family."),
  )

  expect screen.press("/hugo\r{key}").contains(effect)
}
