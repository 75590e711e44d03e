// Types names that are like someone's into the example chart.
import extra/term_ui as ui
import ./families { family_of, martin_family, named, names, with_dates }
import ./screens { Screen, dating, down, escape, up }

const asking = "Someone on the chart has such a name. Choose with the arrows."

// Presses Enter, which has to record nothing and leave the dialog asking for a choice.
fn expect_to_be_asked(edit screen: Screen) {
  before = screen.saved()
  expect screen.press("\r").contains(asking) and screen.app.dialog is some(:choose(_))
  expect screen.saved() == before
}

test "a newborn isn't taken for her cousin of the same name, so both are heirs" {
  var screen = screens.open(martin_family(), (120, 30))
  cousin = named(screen.app.sheet.family, "Inès Garnier")
  _ = screen.press("/luc martin\rcInès Garnier")
  expect_to_be_asked(edit screen)
  expect screen.press("{up}\r{escape}").contains("19 people")
  family = screen.app.sheet.family
  expect names(family, family.births.rights_of(cousin)) == "Lucie Garnier"

  text = screen.press("/claire\r\r")
  expect text.contains("3 heirs at degree 3")
  heirs = text.lines().filter_map(line => line.cut_text("││★ ").1)
  expect heirs.map(heir => heir.trim_suffix("│").words().list().join(" ")).sorted()
    == ["Inès Garnier", "Inès Garnier half-blood", "Émile Martin half-blood"]
}

test "a father typed without his accent isn't added again, so his child is related" {
  var screen = screens.open(martin_family())
  _ = screen.press("aZoé Martin\rbEmile Martin")
  expect_to_be_asked(edit screen)
  text = screen.press("{down}\r")
  expect text.contains("19 people") and text.contains("Zoé Martin: Born to Émile Martin.")
  text_of_zoe = screen.press("/claire\r\r/zoé\r")
  expect text_of_zoe.contains("Degree 4") and text_of_zoe.contains("4° half")
}

test "punctuation doesn't hide someone from the jump, or from the choice of an adopter" {
  var screen = screens.open(martin_family())
  _ = screen.press("aJeanne d'Arc\r/hugo\r/Jeanne d’Arc\r")
  expect screen.selected_name() == "Jeanne d'Arc"
  _ = screen.press("/hugo\rsjeanne darc")
  expect_to_be_asked(edit screen)
  expect screen.press("{down}\r").contains("Jeanne d'Arc adopts Hugo Lambert. Birth ties are kept.")
}

test "the same name comes before one that's alike, and changing the text forgets the choice" {
  var screen = screens.open(martin_family())
  lines = screen.press("aRene Lambert\raLéa\rbRené Lambert").lines()
  at = lines.find_where(line => line.contains("+ New person: René Lambert")) else panic("no row")
  expect lines[at + 1].contains("René Lambert") and lines[at + 2].contains("Rene Lambert")
  _ = screen.press("{down}x\x7f")
  expect_to_be_asked(edit screen)
  expect screen.press("{down}\r").contains("Léa: Born to René Lambert.")
}

test "part of a name is a new child at once, but the other parent's whole name has to be chosen" {
  var screen = screens.open(martin_family())
  expect screen.press("/marc martin\rcJean\r").contains("Jean: Born to Marc Martin.")
  _ = screen.press("nadia haddad")
  expect_to_be_asked(edit screen)
  expect screen.press("{down}\r").contains("Jean: Born to Marc Martin and Nadia Haddad.")
}

test "no row is drawn as chosen until an arrow or a click chooses one" {
  var screen = screens.open(family_of("Ann; Bo; Bob"))
  lines = screen.press("bbo").lines()
  expect not ui.highlighted_text(screen.frame()).contains("Bo")
  row = lines.find_where(line => line.contains("│ Bob")) else panic("Bob isn't listed")
  click = "\x1b[<0;20;{row + 1}M\x1b[<0;20;{row + 1}m"
  (keys, chosen) = each<(Str, Str)>((up, "+ New person: bo"), (down, "Bo"), (click, "Bob"))
  expect not screen.press(keys).contains(asking)
  expect ui.highlighted_text(screen.frame()).trim() == chosen
}

test "years tell namesakes apart wherever someone is chosen, and aren't searched" {
  var screen = screens.open(martin_family())
  _ = screen.press(
    "/hugo\r{dating("1962", "")}aHugo Lambert\r{dating("2000-02-29", "")}/luc martin\r"
  )
  text = screen.press(each("/hugo", "chugo", "bhugo", "shugo", "fhugo", "bHugo Lambert"))
  expect text.contains("Hugo Lambert 1962–  child of Jeanne")
    and text.contains("Hugo Lambert 2000–")
  _ = screen.press(escape)
  _ = screen.press("/1962")
  expect screen.app.choices.is_empty()
}

test "a long name doesn't hide the years of someone who is chosen or unlinked" {
  name = "Marie-{"Madeleine-".repeat(9)}Roux"
  family = with_dates(family_of("Bo simple {name}; {name} born Eve"), "{name} 1950..2021")
  var screen = screens.open(family)
  expect screen.press(each("/marie", "/bo\ru")).contains("… † 1950–2021")
}
