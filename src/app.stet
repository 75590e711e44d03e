// The state of the editor, and what the user can do to it. It knows nothing about keys or files.
import ./chart { Chart, PersonId }
import ./sheet { Sheet }

pub type App {
  // The state is copied for each key, and this keeps a large chart out of the copy.
  pub readonly sheet: Frozen<Sheet>,
  // The selected row of the outline.
  pub row: Size = 0,
}

pub fn App.new(take family: Chart) -> App { App { sheet: Frozen.of(Sheet.new(family)) } }

// Returns none only if the chart is empty.
pub fn App.selected(self) -> PersonId? { @sheet.outline.rows.get(@row)?.person }

// Goes to the next row that shows the selected person.
pub fn App.select_other_place(edit self) {
  rows = @sheet.outline.rows_of(@selected() else return)
  at = rows.find(@row) else panic("the selected row is one of its person's")
  @row = rows[(at + 1) % rows.size]
}
