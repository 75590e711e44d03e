// What the main screen and the dialogs have in common.
import extra/term_ui as ui
import extra/tui { Run, Style }
import ./chart { Person }
import ./wording

pub const muted = Style { dim: true }
pub const refusal_style = Style { color: :red, bold: true }

// Shows keys, each with what it does.
pub fn hint_line(hints: [(Str, Str)]) {
  var runs = List<Run>()
  for (key, action) in hints {
    runs.push(Run { text: " {key} ", style: Style { bold: true } })
    runs.push(Run { text: "{action} ", style: muted })
  }

  ui.styled_text(runs, wraps: false)
}

// Shows a name, its marks and then a remark. If the row is too short, the remark is shortened, and
// then the name.
pub fn marked_name(name: [Run], marks: [Run], remark: Str = "", first_column: Size = 0) {
  ui.with_size(height: :fixed(1), (columns, _) => ui.row(() => {
    room = columns - tui.row_width(marks)
    width = max(min(tui.row_width(name) - first_column, room), 0)
    ui.styled_text(name, wraps: false, width: :fixed(width), first_column: first_column)
    ui.styled_text(marks, wraps: false)
    if not remark.is_empty() {
      ui.label("  {remark}", style: muted, width: :fixed(max(room - width, 0)))
    }
  }))
}

// Shows someone in a list, with their dagger and their years.
pub fn listed_person(lead: Str, person: Person, style: Style = Style {}, remark: Str = "") {
  name = Run { text: "{lead}{person.name}", style }
  marked_name([name], [Run { text: wording.life_marks(person), style }], remark)
}
