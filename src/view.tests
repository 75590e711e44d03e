import ./chart_file
import ./chart { Chart, Name }
import ./families {
  Life, Link, Who, family_of, martin_family, named, tangle, with_dates, with_lives,
}
import ./kinship { Path }
import ./screens { down, end, panel }

test "the chart marks the deceased, adoptions and births that are cut" {
  var screen = screens.open(family_of("Bo born Ann†; Bo full Eve; Cy simple Eve"))
  text = screen.press(down)
  expect text.contains("4 people") and text.contains("Ann †")
  expect text.contains("└─ Bo (cut) ↔") and text.contains("├─ Bo (full) ↔")
  expect text.contains("└─ Cy (simple)") and text.contains("Adopted by Eve (full).")
}

test "o goes round the rows that show one person" {
  var screen = screens.open(family_of("Bo born Ann; Bo full Eve"))
  _ = screen.press("{down}o")
  expect screen.app.row == 3
  _ = screen.press("o")
  expect screen.app.row == 1
}

test "a deep chart scrolls sideways to the selected person" {
  clauses = List.filled_by(40, n => "Child{n + 1} born Child{n}")
  var screen = screens.open(family_of(clauses.join(";")))
  expect screen.press(end).contains("└─ Child40")
  expect screen.press("l").contains("└─ Child40 †")
}

const estate = "Ann† born Dad† Mum; Bo born Dad Mum; Cy born Dad Eve; Di born Dad Mum; Di full Zed"

fn heirs_of_ann(clauses: Str) -> screens.Screen {
  family = family_of(clauses)
  var screen = screens.open(family)
  screen.app.select(named(family, "Ann"))
  _ = screen.press("\r")
  screen
}

test "Enter shows the heirs and the degrees, and n the first heir's path" {
  var screen = heirs_of_ann(estate)
  expect screen.press("n").lines()[..16].join("\n") == """
    ╭ Family chart: 8 people ───────────────────╮╭ Heirs of Ann ───────────────────╮
    │Dad †                             1°       ││The date of death is missing.    │
    │+ Mum                             1°       ││2 heirs at degree 2              │
    │├─ Ann †                        ◆ deceased ││★ Bo                             │
    │├─ Bo                           ★ 2°       ││★ Cy                  half-blood │
    │└─ Di (cut) ↔                              ││Living in the direct line: 1     │
    │+ Eve                                      ││  Mum                         1° │
    │└─ Cy                           ★ 2° half  │╰─────────────────────────────────╯
    │Zed                                        │╭ Bo ─────────────────────────────╮
    │└─ Di (full) ↔                             ││Degree 2: sibling, whole blood   │
    │                                           ││    Ann †                        │
    │                                           ││1 ↑ Dad †                        │
    │                                           ││2 ↓ Bo                           │
    │                                           ││1 up to the common ancestor,     │
    │                                           ││Dad, and 1 down.                 │
    │                                           ││Ann and Bo share Dad and Mum.    │
    """
}

test "n goes round the heirs, and explains half blood" {
  var screen = heirs_of_ann(estate)
  text = screen.press("nn")
  expect text.contains("Degree 2: sibling, half-blood") and text.contains("2 ↓ Cy")
  expect text.contains("Ann and Cy share only Dad.")
  _ = screen.press("n")
  expect screen.selected_name() == "Bo"
}

test "a sibling who was fully adopted isn't related" {
  var screen = heirs_of_ann(estate)
  expect screen.press("n{down}").contains("Not related to Ann.") and screen.selected_name() == "Di"
}

test "a long list of heirs scrolls to the selected one" {
  siblings = List.filled_by(20, n => "Sib{n.zero_pad(2)} born Dad")
  var screen = heirs_of_ann("Ann† born Dad†; {siblings.join(";")}")
  expect screen.press("n".repeat(20)).contains("★ Sib19")
  expect screen.press("/ann\r\r").contains("★ Sib00")
}

test "a long list of heirs doesn't hide the direct line" {
  siblings = List.filled_by(20, n => "Sib{n} born Dad")
  var screen = heirs_of_ann("Ann† born Dad; {siblings.join(";")}")
  expect screen.press("").contains("Living in the direct line: 1")
}

test "it says so if there are no heirs" {
  var screen = heirs_of_ann("Ann† born Mum")
  expect screen.press("n").contains("No living collateral relative.")
}

test "a living person can't be picked, and the notice lasts until the next key" {
  var screen = heirs_of_ann("Ann born Mum; Bo born Mum")
  expect screen.press("").contains("Ann is living") and screen.app.sheet.picked() is none
  expect not screen.press(down).contains("Ann is living")
}

test "a half-blood relative is marked even if they aren't an heir" {
  var screen = heirs_of_ann("Ann† born Dad Mum; Bo born Dad Mum; Cy† born Dad; Di born Cy")
  rows = panel(screen.press(""), "Family chart")
  expect rows.has("└─ Cy † 2° half") and rows.has("└─ Di 3° half") and rows.has("└─ Bo ★ 2°")
}

test "a long name doesn't hide that a sibling is deceased, or is cut off" {
  (dead, cut) = ("Marie-Madeleine-de-la-Fontaine", "Marie-Christine-Delacroix-Martin-de-Brie")
  var screen = heirs_of_ann("Ann† born Dad; {dead}† born Dad; {cut} born Dad; {cut} full Eve")
  rows = panel(screen.press(""), "Family chart")
  expect rows.any(row => row.contains("Marie-Madeleine") and row.ends_with(" † 2° half"))
  expect rows.any(row => row.contains("Marie-Christine") and row.ends_with(" (cut) ↔"))
}

fn check_chart_panel(text: Str, family: Chart, found: Succession) {
  rows = panel(text, "Family chart")
  expect rows.size == outline.Outline.new(family).rows.size
  for row in rows {
    // After the guides come the name, the notes on it and the degree.
    words = row[row.find('P') else panic("no name in {row}")..].words().list()
    person = named(family, words[0])
    expect words.has("†") == not family.is_living(person)
    marks = words[1..].filter(word => not ["†", "↔", "(simple)", "(full)", "(cut)"].has(word))
    expected: Text = match found.paths.get(person) {
      some(path) if not words.has("(cut)") => if person == found.deceased {
        "◆ deceased"
      } else {
        star = if found.heirs.has(person) {
          "★ "
        } else if found.to_check.has(person) {
          "? "
        } else {
          ""
        }

        "{star}{path.degree()}°{if path.line is :half_blood { " half" } else { "" }}"
      }
      else => ""
    }

    expect marks.join(" ") == expected
  }
}

// The words for years are tested on fixed cases.
fn listed(family: Chart, person: PersonId) -> Text {
  family.name_of(person) + wording.life_marks(family.people.at(person))
}

fn check_heirs_panel(text: Str, family: Chart, found: Succession) {
  death = family.people.at(found.deceased).died
  is_open = found.to_check.size > 0
  var expected: List<Text> = match death {
    some(date) => ["Died {date.text}{if is_open { " provisional" } else { "" }}"]
    none => ["The date of death is missing."]
  }

  expected.push(match found.heirs {
    [] if death is none => "No living collateral relative."
    [] => if is_open { "No heir so far." } else { "No collateral relative survived." }
    [only] => "1 heir at degree {found.paths[only].degree()}"
    [.., last] => "{found.heirs.size} heirs at degree {found.paths[last].degree()}"
  })

  for heir in found.heirs.first_items(if is_open { max_provisional_rows } else { max_heir_rows }) {
    blood = if found.paths[heir].line is :half_blood { " half-blood" } else { "" }
    expected.push("★ {listed(family, heir)}{blood}")
  }

  if is_open { expected.push("To check: {found.to_check.size}") }
  for person in found.to_check.first_items(max_provisional_rows) {
    expected.push("? {listed(family, person)} {found.paths[person].degree()}°")
  }

  direct = found.direct_line + found.direct_in_doubt
  if direct.size > 0 and death is none { expected.push("Living in the direct line: {direct.size}") }
  if direct.size > 0 and death is not none {
    expected.push(
      "Direct: {found.direct_line.size} survived, {found.direct_in_doubt.size} in doubt"
    )
  }

  for person in direct.first_items(max_direct_rows) {
    mark = if found.direct_in_doubt.has(person) { "? " } else { "" }
    expected.push("{mark}{listed(family, person)} {found.paths[person].degree()}°")
  }

  expect panel(text, "Heirs of {family.name_of(found.deceased)} ") == expected
}

fn check_explanation(lines: [Text], family: Chart, path: Path) {
  blood = ["direct line", "whole blood", "half-blood"][Int(path.line)]
  expect lines[0].starts_with("Degree {path.degree()}: ") and lines[0].ends_with(", {blood}")
  expect lines[1] == "{family.name_of(path.people[0])} †"
  for at in 1..path.people.size {
    (last, next) = (path.people[at - 1], path.people[at])
    (arrow, child, parent) = if at <= path.top { ("↑", last, next) } else { ("↓", next, last) }
    is_cut = family.people.ids().any(other => family.adoptions.get(child, other) == :full)
    note: Text = match family.adoptions.get(child, parent) {
      some(kind) if is_cut or not family.births.has(child, parent) => " ({kind.name} adoption)"
      else => ""
    }

    dagger = if family.is_living(next) { "" } else { " †" }
    expect lines[at + 1] == "{at} {arrow} {family.name_of(next)}{dagger}{note}"
  }
}

// The answers are proved, so this reads them back off the screen. Every name has to begin with P.
fn check_screen(family: Chart, name: Str) {
  deceased = named(family, name)
  found = heirs.succession(family, deceased)
  var screen = screens.open(family, (140, 50))
  screen.app.select(deceased)
  text = screen.press("\r")
  check_chart_panel(text, family, found)
  check_heirs_panel(text, family, found)
  for person in family.people.ids().filter(person => person != deceased) {
    screen.app.select(person)
    lines = panel(screen.press(""), family.name_of(person))
    match found.paths.get(person) {
      some(path) => check_explanation(lines, family, path)
      none => expect lines[0] == "Not related to {name}."
    }
  }
}

test "the screen shows the degree, the blood, the path and the heirs that were found" (
  links: [Link; 12],
  living: [Bool; 7],
  picked: Who,
) {
  var family = tangle(links, living)
  family.set_living(named(family, "P{picked}"), false)
  check_screen(family, "P{picked}")
}

test "with dates, it shows who is an heir, who is to check and who is in doubt" (
  links: [Link; 12],
  living: [Bool; 7],
  lives: [Life; 7],
) {
  family = with_lives(tangle(links, living), lives)
  var screen = screens.open(family, (140, 50))
  for deceased in family.people.ids().filter(person => not family.is_living(person)) {
    screen.app.select(deceased)
    text = screen.press("\r")
    found = heirs.succession(family, deceased)
    check_chart_panel(text, family, found)
    check_heirs_panel(text, family, found)
  }
}

test "it does for distant cousins too, whom a generated chart is too small to hold" {
  var clauses = "Pa0† born Pop Pam; Pb0† born {each("Pop Pam", "Pop Pia")}"
  for n in 1..=5 {
    clauses.add("; Pa{n}† born Pa{n - 1}; Pb{n}† born Pb{n - 1}")
  }

  check_screen(family_of("{clauses}; Pat born Pb5; Pip simple Pb5; Pru born Pat"), "Pa5")
}

test "Enter never moves the selection, and n then goes to the first who is listed" (
  links: [Link; 12],
  living: [Bool; 7],
  lives: [Life; 7],
  is_dated: Bool,
) {
  family = tangle(links, living)
  var screen = screens.open(if is_dated { with_lives(family, lives) } else { family })
  for row in 0..screen.app.sheet.outline.rows.size {
    screen.app.row = row
    person = screen.app.selected() else panic("every row shows someone")
    _ = screen.press("\r")
    expect screen.app.row == row and screen.app.selected() == person
    if screen.app.sheet.family.is_living(person) { continue }

    found = heirs.succession(screen.app.sheet.family, person)
    _ = screen.press("n")
    expect screen.app.sheet.picked() == person
    expect screen.app.selected() == ((found.heirs + found.to_check).first() else person)
  }
}

// Returns the chart's marks from top to bottom, without its guides or its names.
fn marks_of(text: Str) -> List<Text> {
  signs = ["†", "↔", "(simple)", "(full)", "(cut)", "◆", "deceased", "★", "?", "half"]
  words = panel(text, "Family chart").flat_map(row => row.words().map(word => Text(word)))
  words.filter(word => signs.has(word) or word.ends_with("°"))
}

// The tests above say that the marks on a wide screen are right.
test "long names and a narrow screen lose none of the chart's marks, whoever is selected" (
  links: [Link; 12],
  living: [Bool; 7],
  lives: [Life; 7],
  picked: Who,
  name_sizes: [u8; 7],
  extra_columns: u8,
) {
  var family = with_lives(tangle(links, living), lives)
  deceased = named(family, "P{picked}")
  family.set_living(deceased, false)
  var wide = screens.open(family, (140, 50))
  wide.app.pick(deceased)
  expected = marks_of(wide.press(""))

  for at, person in family.people.ids() {
    family.rename(person, Name("P{at}{"x".repeat(name_sizes[at] % 60)}"))
  }

  var narrow = screens.open(family, (60 + extra_columns % 40, 50))
  narrow.app.pick(deceased)
  for row in 0..narrow.app.sheet.outline.rows.size {
    narrow.app.row = row
    expect marks_of(narrow.press("")) == expected
  }
}

test "any keys on any screen leave a chart that can be saved and read back" (
  links: [Link; 6],
  living: [Bool; 7],
  choices: [u8; 30],
  size: (u8, u8),
) {
  var screen = screens.open(tangle(links, living), (size.0 % 100, size.1 % 40))
  _ = screen.frame()
  for choice in choices {
    events = screen.session.active_events().filter(event => event is not :key(:char('q'), _))
    screen.session.send_event(events[choice % events.size])
    _ = screen.frame()
    expect (screen.app.selected() is none) == (screen.app.sheet.family.people.size() == 0)
  }

  saved = screen.saved()
  expect chart_file.encode(chart_file.decode(saved)) == saved
}

test "the example in README.md" {
  var screen = screens.open(martin_family())
  text = screen.press("/cla\r\r")
  expect text.contains("2 heirs at degree 3") and text.contains("★ Inès Garnier")
  expect text.contains("★ Émile Martin        half-blood") and text.contains("Denis Faure (cut)")

  right_side = screen.press("n")
    .lines()[..17]
    .map(line => { line.char_list()[45..].map(cell => "{cell}").join("") })

  expect right_side.join("\n") == """
    ╭ Heirs of Claire Martin ─────────╮
    │The date of death is missing.    │
    │2 heirs at degree 3              │
    │★ Émile Martin        half-blood │
    │★ Inès Garnier                   │
    ╰─────────────────────────────────╯
    ╭ Émile Martin ───────────────────╮
    │Degree 3: nephew/niece,         ┃│
    │half-blood                      ┃│
    │    Claire Martin †             ┃│
    │1 ↑ Paul Martin †               ┃│
    │2 ↓ Luc Martin †                ┃│
    │3 ↓ Émile Martin                ┃│
    │1 up to the common ancestor,    ┃│
    │Paul Martin, and 2 down.        ┃│
    │Claire Martin and Luc Martin    ┃│
    │share only Paul Martin.         ┃│
    """

  expect screen.press("/cla\re\t2020-03-15\r").contains("provisional")
  expect screen.answer()[4..8]
    == ["To check: 3", "? Luc Martin † 2°", "? Marc Martin † 2°", "? Jeanne Martin † 3°"]
}

test "the lists have years, and shorten half-blood before a name" {
  var screen = screens.open(with_dates(martin_family(), "Émile Martin 1980..; Inès Garnier 1985.."))
  expect panel(screen.press("/cla\r\r"), "Heirs of").last_items(2)
    == ["★ Émile Martin 1980– half-blood", "★ Inès Garnier 1985–"]
  expect screen.press("nr-Haddad\r").contains("★ Émile Martin-Haddad 1980– half")
}

test "at 80 by 24, full lists of long names keep their marks, and n scrolls to each person" {
  long = "-Madeleine-de-la-Fontaine"
  var clauses = "Ann born Dad{long} Mum†; Dad{long} born Pop†"
  var lives = "Ann ..2020-03; Dad{long} ..2021"
  for n in 0..12 {
    clauses.add("; S{n.zero_pad(2)}{long} born Dad{long}")
    lives.add("; S{n.zero_pad(2)}{long} <1950..{if n < 6 { "2021" } else { "<2020-06" }}")
  }

  var screen = screens.open(with_dates(family_of(clauses), lives))
  text = screen.press("/ann\r\r")
  for n in 0..12 {
    (mark, ending) = if n < 6 { ("★", "<1950–2021 half") } else { ("?", "<1950–≤2020 2°") }
    rows = panel(screen.press("n"), "Heirs of")
    expect rows.any(
      row => row.starts_with("{mark} S{n.zero_pad(2)}") and row.ends_with("… † {ending}")
    )
    expect rows[rows.size - 2].ends_with("… † –2021 1°") and rows.last() == "? Mum † 1°"
    expect screen.press("").contains("Degree 2: sibling, half-blood")
  }

  expect panel(screen.press("/ann\r\r"), "Heirs of") == panel(text, "Heirs of")
}
