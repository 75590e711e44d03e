// The dialogs, and their keys.
import extra/term_ui as ui
import extra/tui { Run }
import ./app { App, Purpose }
import ./chart { Chart, PersonId }
import ./widgets { hint_line, muted }
import ./wording

const width: ui.Length = :fixed(72)

pub fn show(edit app: App) {
  dialog = app.dialog else return
  match dialog {
    :choose(purpose) => chooser(edit app, purpose)
  }
}

fn chooser(edit app: App, purpose: Purpose) {
  sheet = app.sheet
  ui.dialog("choose", "Jump to", width: width, () => {
    is_entered = ui.text_input("name", edit app.typed, placeholder: "Type part of a name")
    if ui.has_changed("typed", app.typed) { app.search() }
    ui.separator()
    choices = app.choices
    app.highlighted = ui.list(
      "choices",
      choices.size,
      app.highlighted,
      takes_focus: false,
      height: :fixed(8),
      at => { person_line(sheet.family, choices[at]) },
    )

    hint_line([("↑↓", "move"), ("Enter", "choose"), ("Esc", "cancel")])
    if is_entered { app.choose(purpose) }
    if ui.is_pressed(:escape) { app.close() }
  })
}

fn person_line(family: Chart, person: PersonId) {
  runs: List<Run> = [
    Run { text: wording.full_name(family, person) },
    Run { text: "  {wording.identification(family, person)}", style: muted },
  ]

  ui.styled_text(runs, wraps: false)
}
