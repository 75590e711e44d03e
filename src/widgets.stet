// What the main screen and the dialogs have in common.
import extra/term_ui as ui
import extra/tui { Run, Style }

pub const muted = Style { dim: true }
pub const refusal_style = Style { color: :red, bold: true }

// Shows keys, each with what it does.
pub fn hint_line(hints: [(Str, Str)]) {
  var runs = List<Run>()
  for (key, action) in hints {
    runs.push(Run { text: " {key} ", style: Style { bold: true } })
    runs.push(Run { text: "{action} ", style: muted })
  }

  ui.styled_text(runs, wraps: false)
}
