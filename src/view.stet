// What the screen shows, and what each key does.
import extra/term_ui as ui
import extra/tui { Run, Style }
import ./app { App }
import ./chart { PersonId }
import ./outline { Role, Row, columns_per_generation }
import ./sheet { Sheet }
import ./wording

const muted = Style { dim: true }

// The chart scrolls sideways to leave this many columns for the selected person.
const room_for_name = 32

const key_hints: List<List<(Str, Str)>> = [[("o", "other place"), ("q", "quit")]]

// This runs again after every key, so the state only changes inside a handler.
pub fn show(edit app: App) {
  ui.row(height: :fill, () => {
    chart_panel(edit app)
    ui.column(width: :percent(44), () => {
      if app.selected() is some(person) { person_panel(app.sheet, person) }
    })
  })

  for hints in key_hints { hint_line(hints) }
  if ui.is_pressed(:char('o')) { app.select_other_place() }
  if ui.is_pressed(:char('q')) { ui.quit() }
}

fn chart_panel(edit app: App) {
  sheet = app.sheet
  rows = sheet.outline.rows
  title = "Family chart: {sheet.family.people.size().with_noun("person", "people")}"
  ui.panel(title, width: :fill, height: :fill, () => ui.with_size((columns, _) => {
    indent = (rows.get(app.row)?.depth else 0) * columns_per_generation
    first_column = max(indent - max(columns - room_for_name, 0), 0)
    app.row = ui.list("chart", rows.size, app.row, at => chart_row(sheet, rows[at], first_column))
  }))
}

fn chart_row(sheet: Sheet, row: Row, first_column: Size) {
  is_cut = row.role is :child(:cut_birth)
  has_other_place = sheet.outline.rows_of(row.person).size > 1
  runs: List<Run> = [
    Run { text: row.guides, style: muted },
    Run { text: wording.full_name(sheet.family, row.person), style: Style { dim: is_cut } },
    Run { text: role_note(row.role), style: Style { color: if is_cut { :red } else { :cyan } } },
    Run { text: if has_other_place { " ↔" } else { "" }, style: muted },
  ]

  ui.styled_text(runs, wraps: false, width: :fill, first_column: first_column)
}

table role_note(role: Role) -> Str {
  :child(:cut_birth)         => " (cut)"
  :child(:adoption(:simple)) => " (simple)"
  :child(:adoption(:full))   => " (full)"
  else                       => ""
}

fn person_panel(sheet: Sheet, person: PersonId) {
  ui.panel(wording.full_name(sheet.family, person), height: :fill, () => {
    // Each person starts scrolled to the top.
    ui.component("{person}", () => ui.scroll("person", () => {
      ui.text(if sheet.family.is_living(person) { "Living." } else { "Deceased." })
      for sentence in wording.parentage(sheet.family, person) { ui.text(sentence) }
    }))
  })
}

fn hint_line(hints: [(Str, Str)]) {
  var runs = List<Run>()
  for (key, action) in hints {
    runs.push(Run { text: " {key} ", style: Style { bold: true } })
    runs.push(Run { text: "{action} ", style: muted })
  }

  ui.styled_text(runs, wraps: false)
}
