import ./chart_file
import ./families { Link, family_of, named, tangle }
import ./screens { down, end }

test "the chart marks the deceased, adoptions and births that are cut" {
  var screen = screens.open(family_of("Bo born Ann†; Bo full Eve; Cy simple Eve"))
  text = screen.press(down)
  expect text.contains("4 people") and text.contains("Ann †")
  expect text.contains("└─ Bo (cut) ↔") and text.contains("├─ Bo (full) ↔")
  expect text.contains("└─ Cy (simple)") and text.contains("Adopted by Eve (full).")
}

test "o goes round the rows that show one person" {
  var screen = screens.open(family_of("Bo born Ann; Bo full Eve"))
  _ = screen.press("{down}o")
  expect screen.app.row == 3
  _ = screen.press("o")
  expect screen.app.row == 1
}

test "a deep chart scrolls sideways to the selected person" {
  clauses = List.filled_by(40, n => "Child{n + 1} born Child{n}")
  var screen = screens.open(family_of(clauses.join(";")))
  expect screen.press(end).contains("└─ Child40")
}

const estate = "Ann† born Dad† Mum; Bo born Dad Mum; Cy born Dad Eve; Di born Dad Mum; Di full Zed"

fn heirs_of_ann(clauses: Str) -> screens.Screen {
  family = family_of(clauses)
  var screen = screens.open(family)
  screen.app.select(named(family, "Ann"))
  _ = screen.press("\r")
  screen
}

test "Enter shows the heirs, the degrees and the first heir's path" {
  var screen = heirs_of_ann(estate)
  expect screen.press("").lines()[..15].join("\n") == """
    ╭ Family chart: 8 people ───────────────────╮╭ Heirs of Ann ───────────────────╮
    │Dad †                             1°       ││2 heirs at degree 2              │
    │+ Mum                             1°       ││★ Bo                             │
    │├─ Ann †                        ◆ deceased ││★ Cy                  half-blood │
    │├─ Bo                           ★ 2°       ││Living in the direct line: 1     │
    │└─ Di (cut) ↔                              ││  Mum                         1° │
    │+ Eve                                      │╰─────────────────────────────────╯
    │└─ Cy                           ★ 2° half  │╭ Bo ─────────────────────────────╮
    │Zed                                        ││Degree 2: sibling, whole blood   │
    │└─ Di (full) ↔                             ││    Ann †                        │
    │                                           ││1 ↑ Dad †                        │
    │                                           ││2 ↓ Bo                           │
    │                                           ││1 up to the common ancestor,     │
    │                                           ││Dad, and 1 down.                 │
    │                                           ││Ann and Bo share Dad and Mum.    │
    """
}

test "n goes round the heirs, and explains half blood" {
  var screen = heirs_of_ann(estate)
  text = screen.press("n")
  expect text.contains("Degree 2: sibling, half-blood") and text.contains("2 ↓ Cy")
  expect text.contains("Ann and Cy share only Dad.")
  _ = screen.press("n")
  expect screen.selected_name() == "Bo"
}

test "a sibling who was fully adopted isn't related" {
  var screen = heirs_of_ann(estate)
  expect screen.press(down).contains("Not related to Ann.") and screen.selected_name() == "Di"
}

test "a long list of heirs scrolls to the selected one" {
  siblings = List.filled_by(20, n => "Sib{n.zero_pad(2)} born Dad")
  var screen = heirs_of_ann("Ann† born Dad†; {siblings.join(";")}")
  expect screen.press("n".repeat(19)).contains("★ Sib19")
  expect screen.press("/ann\r\r").contains("★ Sib00")
}

test "a long list of heirs doesn't hide the direct line" {
  siblings = List.filled_by(20, n => "Sib{n} born Dad")
  var screen = heirs_of_ann("Ann† born Dad; {siblings.join(";")}")
  expect screen.press("").contains("Living in the direct line: 1")
}

test "it says so if there are no heirs" {
  var screen = heirs_of_ann("Ann† born Mum")
  expect screen.press("n").contains("No living collateral relative.")
}

test "a living person can't be picked, and the notice lasts until the next key" {
  var screen = heirs_of_ann("Ann born Mum; Bo born Mum")
  expect screen.press("").contains("Ann is living") and screen.app.sheet.picked() is none
  expect not screen.press(down).contains("Ann is living")
}

test "any keys on any screen leave a chart that can be saved and read back" (
  links: [Link; 6],
  living: [Bool; 7],
  choices: [u8; 30],
  size: (u8, u8),
) {
  var screen = screens.open(tangle(links, living), (size.0 % 100, size.1 % 40))
  _ = screen.frame()
  for choice in choices {
    events = screen.session.active_events().filter(event => event is not :key(:char('q'), _))
    screen.session.send_event(events[choice % events.size])
    _ = screen.frame()
    expect (screen.app.selected() is none) == (screen.app.sheet.family.people.size() == 0)
  }

  saved = chart_file.encode(screen.app.sheet.family)
  expect chart_file.encode(chart_file.decode(saved)) == saved
}

const example: [u8] = embed "../examples/martin.json"

test "the example in README.md" {
  var screen = screens.open(chart_file.decode(example))
  text = screen.press("/cla\r\r")
  expect text.contains("2 heirs at degree 3") and text.contains("★ Inès Garnier")
  expect text.contains("★ Émile Martin        half-blood") and text.contains("Denis Faure (cut)")
}
