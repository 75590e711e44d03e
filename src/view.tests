import ./families { family_of }
import ./screens { down, end }

test "the chart marks the deceased, adoptions and births that are cut" {
  var screen = screens.open(family_of("Bo born Ann†; Bo full Eve; Cy simple Eve"))
  text = screen.press(down)
  expect text.contains("4 people") and text.contains("Ann †")
  expect text.contains("└─ Bo (cut) ↔") and text.contains("├─ Bo (full) ↔")
  expect text.contains("└─ Cy (simple)") and text.contains("Adopted by Eve (full).")
}

test "o goes round the rows that show one person" {
  var screen = screens.open(family_of("Bo born Ann; Bo full Eve"))
  _ = screen.press("{down}o")
  expect screen.app.row == 3
  _ = screen.press("o")
  expect screen.app.row == 1
}

test "a deep chart scrolls sideways to the selected person" {
  clauses = List.filled_by(40, n => "Child{n + 1} born Child{n}")
  var screen = screens.open(family_of(clauses.join(";")))
  expect screen.press(end).contains("└─ Child40")
}
