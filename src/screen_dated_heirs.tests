// Types dates into the example chart at 80 by 24, and reads Claire's heirs back off the screen.
import ./families { martin_family, named, with_dates }
import ./screens { Screen, dating, down, escape, heirs_of_claire, panel }

const emile = "★ Émile Martin half-blood"
const ines = "★ Inès Garnier"

// Claire died on 2020-03-15, and all of her dead relatives before that year.
fn dated_chart() -> Screen {
  martins = ["Marc", "Luc", "Jeanne", "Paul", "Henri"].map(name => "{name} Martin ..<2020")
  others = "Anne Roux ..<2020; Odile Petit ..<2020; Claire Martin ..2020-03-15"
  heirs_of_claire(with_dates(martin_family(), "{martins.join(";")}; {others}"))
}

fn Screen.date(edit self, name: Str, born: Str, died: Str) {
  expect @press("/{name}\r{dating(born, died)}").contains("Recorded the dates of {name}")
}

// Returns what a person's panel says, as one line.
fn Screen.about(edit self, name: Str) -> Text { panel(@press("/{name}\r"), name).join(" ") }

test "with no date of death the heirs are the living, whatever the others' dates" {
  var screen = heirs_of_claire(martin_family())
  expected: List<Text> = ["The date of death is missing.", "2 heirs at degree 3", emile, ines]
  expect screen.answer() == expected
  screen.date("Marc", "", "2021-06-01")
  expect screen.answer() == expected
}

test "dead relatives with no dates are to check, and n goes through them after the heirs" {
  var screen = heirs_of_claire(martin_family())
  screen.date("Claire", "", "2020-03-15")
  expect screen.answer().join("\n") == """
    Died 2020-03-15 provisional
    2 heirs at degree 3
    ★ Émile Martin half-blood
    ★ Inès Garnier
    To check: 3
    ? Luc Martin † 2°
    ? Marc Martin † 2°
    ? Jeanne Martin † 3°
    Direct: 0 survived, 4 in doubt
    ? Anne Roux † 1°
    ? Paul Martin † 1°
    """

  _ = screen.press("/émile\r")
  for name in ["Inès", "Luc", "Marc", "Jeanne", "Émile"] {
    _ = screen.press("n")
    expect screen.selected_name().starts_with("{name} ")
  }

  expect screen.about("Marc").contains("In doubt: check the date of Marc Martin's death (unknown).")
  _ = screen.press("\t\t\t{screens.end}")
  expect screen.answer().last_items(2) == ["? Henri Martin † 2°", "? Odile Petit † 2°"]
}

test "once they're dated, nothing is provisional" {
  var screen = dated_chart()
  expect screen.answer() == ["Died 2020-03-15", "2 heirs at degree 3", emile, ines]
  expect screen.about("Marc")
    .starts_with("Died <2020 Degree 2: sibling, whole blood Out: died first.")
}

test "an heir who has died since keeps their dagger, and has heirs of their own" {
  var screen = dated_chart()
  screen.date("Marc", "1950", "2021-06-01")
  expect screen.answer() == ["Died 2020-03-15", "1 heir at degree 2", "★ Marc Martin † 1950–2021"]
  expect screen.about("Marc").contains("Survived Claire Martin.")
  _ = screen.press("\r")
  expect screen.answer() == [
    "Died 2021-06-01",
    "1 heir at degree 3",
    emile,
    "Direct: 1 survived, 0 in doubt",
    "Inès Garnier 1°",
  ]

  _ = screen.press("/claire\r\r")
  screen.date("Luc Martin", "", "2022")
  screen.date("Paul", "", "2020-04")
  expect screen.answer().join("\n") == """
    Died 2020-03-15
    2 heirs at degree 2
    ★ Luc Martin † –2022 half-blood
    ★ Marc Martin † 1950–2021
    Direct: 1 survived, 0 in doubt
    Paul Martin † –2020 1°
    """
  expect screen.about("Denis").starts_with("Not related to Claire Martin.")
}

// What the dates make of Marc, when Claire and he died on these days.
fn marc_after(claire: Str, marc: Str) -> Str {
  var screen = dated_chart()
  screen.date("Claire", "", claire)
  screen.date("Marc", "", marc)
  rows = screen.answer()
    .map(row => if row.contains("Marc Martin †") { "{row.cut(' ').0} Marc" } else { row })
  nephews: List<Text> = ["2 heirs at degree 3", emile, ines]
  if rows == ["Died {claire}", "1 heir at degree 2", "★ Marc"] { return "only heir" }
  if rows == ["Died {claire}"] + nephews { return "out" }
  expect rows == ["Died {claire} provisional"] + nephews + ["To check: 1", "? Marc"]
  "to check"
}

test marc_after {
  "2020-03-15", "2020-03-16"  => "only heir"
  "2020-03-15", "2020-04"     => "only heir"
  "2020-03-15", "2020-03-15"  => "out"
  "2020-03-15", "<2020-03-16" => "out"
  "2020-03-15", "2020-03"     => "to check"
  "2020-03-15", "2020"        => "to check"
  "2020-03-15", "<2020-03-17" => "to check"
  "2020", "2020-01-01"        => "out"
  "2020", "2020-12-31"        => "to check"
  "2020", "2021"              => "only heir"
}

test "the same day isn't later, and a child born within 300 days inherits" {
  var screen = dated_chart()
  screen.date("Luc Martin", "", "2020-03-15")
  expect screen.about("Luc Martin").contains("Out: died the same day.")
  screen.date("Émile", "2021-01-09", "")
  expect screen.answer()
    == ["Died 2020-03-15", "2 heirs at degree 3", "★ Émile Martin 2021– half-blood", ines]

  screen.date("Émile", "2021-01-10", "")
  expect screen.answer() == ["Died 2020-03-15", "1 heir at degree 3", ines]
  expect screen.about("Émile").contains("Out: born too late")

  screen.date("Émile", "2021-01", "")
  expect screen.answer() == [
    "Died 2020-03-15 provisional",
    "1 heir at degree 3",
    ines,
    "To check: 1",
    "? Émile Martin 2021– 3°",
  ]
  expect screen.about("Émile").contains("check the date of Émile Martin's birth (2021-01).")
}

test "someone further than the heirs is only to check once there's no heir" {
  var screen = dated_chart()
  _ = screen.press("/hugo\rl")
  expect screen.answer() == ["Died 2020-03-15", "2 heirs at degree 3", emile, ines]

  _ = screen.press("/émile\rl/inès\rl")
  nephews: List<Text> = ["? Émile Martin † 3°", "? Inès Garnier † 3°"]
  expect screen.answer()
    == ["Died 2020-03-15 provisional", "No heir so far.", "To check: 3"]
      + nephews
      + ["? Hugo Lambert † 4°"]

  screen.date("Hugo", "", "2024")
  expect screen.answer()
    == [
      "Died 2020-03-15 provisional",
      "1 heir at degree 4",
      "★ Hugo Lambert † –2024",
      "To check: 2",
    ] + nephews
}

test "doubt in the direct line doesn't make the answer provisional" {
  var screen = dated_chart()
  screen.date("Paul", "", "")
  screen.date("Odile", "", "2021")
  expect screen.answer() == [
    "Died 2020-03-15",
    "2 heirs at degree 3",
    emile,
    ines,
    "Direct: 1 survived, 1 in doubt",
    "Odile Petit † –2021 2°",
    "? Paul Martin † 1°",
  ]
}

const only_hugo: List<Text> = ["Died 1950-06-01", "1 heir at degree 4", "★ Hugo Lambert"]

// Claire died before Luc and Inès were born, and after Marc and Jeanne had died.
fn old_estate() -> Screen {
  dead = "Claire Martin ..1950-06-01; Marc Martin ..1940; Jeanne Martin ..1940"
  born = "Luc Martin 1955..2000; Inès Garnier 1960.."
  heirs_of_claire(with_dates(martin_family(), "{dead}; {born}"))
}

// Returns the answer without the direct line.
fn Screen.collaterals(edit self) -> List<Text> {
  rows = @answer()
  rows[..rows.find_where(row => row.starts_with("Direct: ")) else rows.size]
}

test "the undated descendants of someone who was born too late are out" {
  var screen = old_estate()
  expect screen.collaterals() == only_hugo
  _ = screen.press("/émile\rcZoé\r{escape}")
  expect screen.collaterals() == only_hugo
  for name in ["Émile", "Zoé"] {
    expect screen.about(name).contains("Out: born too late, as a descendant of Luc Martin, born")
  }
}

test "a person's own date of birth stands, and with no date of death no birth matters" {
  var screen = old_estate()
  screen.date("Émile", "1949", "")
  expect screen.collaterals()
    == ["Died 1950-06-01", "1 heir at degree 3", "★ Émile Martin 1949– half-blood"]

  screen = old_estate()
  screen.date("Claire", "", "")
  expect screen.answer()
    == ["The date of death is missing.", "2 heirs at degree 3", emile, "{ines} 1960–"]
}

test "an unknown birth goes by the other parent too, to the day" {
  var screen = old_estate()
  screen.date("Luc Martin", "", "1950-01")
  screen.date("Nadia", "1951-03-28", "")
  expect screen.collaterals() == ["Died 1950-06-01", "1 heir at degree 3", emile]
  screen.date("Nadia", "1951-03-29", "")
  expect screen.collaterals() == only_hugo

  screen.date("Nadia", "1951", "")
  expect screen.collaterals() == [
    "Died 1950-06-01 provisional",
    "1 heir at degree 4",
    "★ Hugo Lambert",
    "To check: 1",
    "? Émile Martin 3°",
  ]
  expect screen.about("Émile").contains("In doubt: check the date of Nadia Haddad's birth (1951).")
}

test "an unknown birth goes by a birth that's cut, and not by an adoption" {
  var screen = old_estate()
  only_ines: List<Text> = ["Died 1950-06-01", "1 heir at degree 3", ines]
  screen.date("Inès", "", "")
  expect screen.collaterals() == only_ines

  screen.date("Nadia", "1960", "")
  expect screen.press("/inès\rsNadia Haddad{down}\r").contains("Nadia Haddad adopts Inès")
  expect screen.collaterals() == only_ines
  expect screen.press("fMarc Martin{down}\r").contains("cut by a full adoption")
  expect screen.collaterals() == only_ines

  screen.date("Lucie", "1960", "")
  expect screen.collaterals() == only_hugo
  expect screen.about("Inès").contains("Out: born too late, as a descendant of Lucie Garnier")
}

test "after Enter, e dates the person whose heirs are shown, and n goes to the first heir" {
  var screen = screens.open(martin_family())
  _ = screen.press("/cla\r\r")
  expect screen.answer().last_items(2) == [emile, ines]
  expect screen.selected_name() == "Claire Martin"
  expect screen.press("e").contains("Dates of Claire Martin")
  expect screen.press("\t2020-03-15\r").contains("Died 2020-03-15")
  expect screen.app.sheet.family.is_living(named(screen.app.sheet.family, "Émile Martin"))

  _ = screen.press("\r")
  expect screen.selected_name() == "Claire Martin"
  for name in ["Émile", "Inès", "Luc", "Marc", "Jeanne", "Émile"] {
    _ = screen.press("n")
    expect screen.selected_name().starts_with("{name} ")
  }
}

test "after a death with no earliest day, the undated child of someone dated is in doubt" {
  family = with_dates(martin_family(), "Nadia Haddad 1950..; Claire Martin ..<2020")
  var screen = heirs_of_claire(family, (80, 40))  // tall enough for the whole explanation
  expect screen.answer()[..4]
    == ["Died <2020 provisional", "1 heir at degree 3", ines, "To check: 4"]
  for name in ["Inès", "Luc", "Marc", "Émile", "Jeanne"] {
    _ = screen.press("n")
    expect screen.selected_name().starts_with("{name} ")
  }

  expect screen.about("Émile").contains(
    "In doubt: check the date of Nadia Haddad's birth (1950) and of Claire Martin's death (<2020). "
      + "They descend from Nadia Haddad, who may have been born too late."
  )
}
