// Merges entries of the example chart at 80 by 24, and reads what came of it off the screen.
import ./chart_file
import ./families { family_of, martin_family, with_dates }
import ./screens { Screen, dating, down, escape, panel }

fn Screen.merge(edit self, duplicate: Str, into: Str) -> Text { @press("/{into}\rm{duplicate}\ry") }

fn Screen.heirs(edit self) -> List<Text> { @answer().filter(line => line.starts_with("★")) }

test "a half-blood brother is of whole blood once his mother's two entries are merged" {
  var screen = screens.open(martin_family())
  _ = screen.press("/marc\ru\rbAnne Martin\rl/claire\r\r")
  expect screen.answer()[1..3] == ["1 heir at degree 2", "★ Marc Martin half-blood"]

  text = screen.merge("Anne Martin", into: "Anne Roux")
  expect text.contains("Merged Anne Martin into Anne Roux.") and text.contains("18 people")
  expect screen.selected_name() == "Anne Roux" and text.contains("╭ Anne Roux †")
  expect screen.heirs() == ["★ Marc Martin"]
  expect screen.press("/marc\r").contains("Degree 2: sibling, whole blood")
}

test "a duplicate's child becomes an heir" {
  var screen = screens.open(martin_family())
  _ = screen.press("aPaul Marten\rcZoé\r{escape}")
  expect screen.press("/claire\r\r/zoé\r").contains("Not related to Claire Martin.")
  _ = screen.merge("Paul Marten", into: "Paul Martin")
  expect screen.answer()[1..] == ["1 heir at degree 2", "★ Zoé half-blood"]
}

test "namesakes are told apart by their years, and the one who stays gets the dates" {
  var screen = screens.open(martin_family())
  _ = screen.press("aHugo Lambert\rbJeanne Martin{down}\rbRené Lambert{down}\r")
  _ = screen.press("{dating("1962", "2024")}/hugo\r")
  (first, second) = ("Hugo Lambert", "Hugo Lambert † 1962–2024")
  parents = "child of Jeanne Martin and René Lambert"
  listed = panel(screen.press("mhugo"), "Which other entry is Hugo Lambert?")
  expect listed.filter(line => line.contains("Lambert")) == ["{second} {parents}"]
  expect panel(screen.press("\r"), "Merge these two entries?") == [
    "This one stays, with the links and dates of both:",
    "{first} {parents}",
    "This one goes, and that can't be undone:",
    "{second} {parents}",
    "y merge Esc cancel",
  ]

  text = screen.press("y")
  expect text.contains("18 people")
  expect panel(text, "Hugo Lambert †").join(" ")
    == "Born 1962, died 2024 Deceased. Born to Jeanne Martin and René Lambert."
  expect screen.saved() == chart_file.encode(with_dates(martin_family(), "Hugo Lambert 1962..2024"))
}

test "whichever entry was picked, the one that stays is picked, and its heirs follow" {
  var screen = screens.open(martin_family())
  _ = screen.press("aClara Martin\r{dating("", "2020-03-15")}\r")
  expect screen.answer() == ["Died 2020-03-15", "No collateral relative survived."]
  if each(false, true) { _ = screen.press("/claire\r\r") }
  text = screen.merge("Clara Martin", into: "Claire Martin")
  expect screen.selected_name() == "Claire Martin"
  expect panel(text, "Heirs of Claire Martin")[..8].join("\n") == """
    Died 2020-03-15 provisional
    2 heirs at degree 3
    ★ Émile Martin half-blood
    ★ Inès Garnier
    To check: 3
    ? Luc Martin † 2°
    ? Marc Martin † 2°
    ? Jeanne Martin † 3°
    """
}

test "a duplicate's full adoption cuts the birth, and a simple one doesn't" {
  var screen = screens.open(martin_family())
  is_full = each(true, false)
  _ = screen.press("aEmil Martin\r{if is_full { "f" } else { "s" }}Yvonne Faure{down}\r/claire\r\r")
  text = screen.merge("Emil Martin", into: "Émile Martin")
  expect text.contains("18 people") and text.contains("Émile Martin (cut)") == is_full
  expect screen.heirs().join(", ")
    == if is_full { "★ Inès Garnier" } else { "★ Émile Martin half-blood, ★ Inès Garnier" }
}

test "a refusal says why and changes nothing, whichever of the two is selected" {
  var screen = screens.open(martin_family())
  (keys, one, other, reason) = each<(Text, Str, Str, Str)>(
    ("", "Hugo", "Émile", "they have more than two birth parents between them"),
    (
      "/nadia\r{dating("1970", "")}/lucie\r{dating("1970-05", "")}",
      "Nadia",
      "Lucie",
      "their dates of birth aren't typed the same",
    ),
    (
      "/nadia\r{dating("", "2020")}/lucie\r{dating("", "<2020")}",
      "Nadia",
      "Lucie",
      "their dates of death aren't typed the same",
    ),
    (
      "/denis\rsNadia Haddad{down}\r",
      "Nadia",
      "Yvonne",
      "their adoptions of the same child differ, simple and full",
    ),
    (
      "/nadia\rsYvonne Faure{down}\r",
      "Nadia",
      "Denis",
      "their adoptions by the same parent differ, simple and full",
    ),
    ("", "Henri", "Claire", "nobody can be their own ancestor"),
    (
      "/nadia\r{dating("1970", "")}/lucie\r{dating("", "1969")}",
      "Nadia",
      "Lucie",
      "the death is before the birth",
    ),
  )

  (kept, duplicate) = each((one, other), (other, one))
  _ = screen.press("{keys}/claire\r\r")
  before = (screen.saved(), screen.app.revision, screen.answer())
  expect screen.merge(duplicate, into: kept).contains("Not merged: {reason}.")
  expect (screen.saved(), screen.app.revision, screen.answer()) == before
  expect screen.selected_name().starts_with(kept) and screen.app.dialog is none
}

test "two dates that are typed the same don't stop a merge" {
  var screen =
    screens.open(with_dates(martin_family(), "Nadia Haddad 1970..; Lucie Garnier 1970.."))
  text = screen.merge("Lucie", into: "Nadia")
  expect text.contains("17 people") and text.contains("Born 1970")
}

test "Esc at either step changes nothing, and Enter doesn't answer the question" {
  var screen = screens.open(martin_family())
  _ = screen.press("/nadia\r")
  before = screen.press("")
  expect screen.press("m").contains("Which other entry is Nadia Haddad?")
  expect screen.press(escape) == before
  expect screen.press("mLucie Garnier\r\r").contains("Merge these two entries?")
  expect screen.press(each(escape, "n")) == before and before.contains("18 people")
  expect screen.app.revision == 0 and screen.saved() == chart_file.encode(martin_family())
}

test "the list is the jump's, without the selected entry" {
  var screen = screens.open(martin_family())
  typed = each("", "mar", "Marc Martin", "Nobody Else")
  _ = screen.press("/marc\r/{typed}")
  marc = screen.app.selected() else panic("the chart isn't empty")
  expected = screen.app.choices.filter(choice => choice != :existing(marc))
  _ = screen.press(escape)
  _ = screen.press("m{typed}")
  expect screen.app.choices == expected and screen.app.highlighted == 0
}

test "on a chart of one person nobody is listed, and Enter changes nothing" {
  var screen = screens.open(family_of("Ann†"))
  text = screen.press("m{each("", "Ann")}")
  expect screen.app.choices.is_empty() and screen.press("\r") == text and screen.app.revision == 0
}

test "the question keeps the years of two long names" {
  long = "Anne-{"Marie-".repeat(15)}"
  family = with_dates(family_of("{long}A; {long}B"), "{long}A 1950..; {long}B ..<2020")
  var screen = screens.open(family)
  question = panel(screen.press("m\r"), "Merge these two entries?")
  expect question[1].ends_with("… 1950–") and question[3].ends_with("… † –<2020")
}
