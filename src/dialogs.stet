// The dialogs, and their keys.
import extra/term_ui as ui
import extra/tui { Style }
import ./app { App, Choice, Purpose }
import ./chart { Adoption, Chart, PersonId }
import ./widgets { hint_line, listed_person, muted, refusal_style }
import ./wording

const width: ui.Length = :fixed(72)
const list_height: ui.Length = :fixed(8)
const warning = Style { color: :yellow, bold: true }

// Any more lines would hide the warning that the chart isn't saved, at 80 by 24.
const help = """
  ↑ ↓    select a person        /    jump to a name
  Enter  show their heirs       n    next heir, or one to check
  Tab    scroll another panel   o    go to their other place (↔)
  a      add a person           l    mark as living or deceased
  c      record a child         b    record a birth parent
  s      a simple adoption      f    a full adoption
  r      rename                 u    unlink from a parent
  e      edit their dates       m    merge another entry into theirs
  b, s and f give a parent.     d    delete          q    quit

  † deceased     ◆ the person picked   + the other parent of those below
  ★ an heir      3° the degree         half half-blood     ? in doubt
  (cut) a birth that a full adoption has cut    ≤ in that year or before

  A date is 2020, 2020-03 or 2020-03-15, and <2020 is any day before it.
  A survivor is living or died on a later day, and was born no more than
  300 days after the death. If the dates can't tell, they're in doubt. If
  they could be an heir, they're to check, and the answer is provisional.
  """

pub fn show(edit app: App) {
  dialog = app.dialog else return
  match dialog {
    :choose(purpose) => chooser(edit app, purpose)
    :add => if name_dialog(edit app, "Add a person") { app.add_person() }
    :rename(person) => if name_dialog(edit app, "Rename") { app.rename(person) }
    :dates(person) => dates_dialog(edit app, person)
    :delete(person) => delete_dialog(edit app, person)
    :merge(kept, duplicate) => merge_dialog(edit app, kept, duplicate)
    :unlink(child) => unlink_dialog(edit app, child)
    :help => help_dialog(edit app)
  }
}

// Returns true at Enter.
fn name_dialog(edit app: App, title: Str) -> Bool {
  var is_entered = false
  ui.dialog("name", title, width: width, () => {
    is_entered = ui.text_input("name", edit app.typed, placeholder: "Full name")
    hint_line([("Enter", "done"), ("Esc", "cancel")])
    if ui.is_pressed(:escape) { app.close() }
  })

  is_entered
}

fn dates_dialog(edit app: App, person: PersonId) {
  ui.dialog("dates", "Dates of {app.sheet.family.name_of(person)}", width: width, () => {
    ui.text("A date is YYYY, YYYY-MM or YYYY-MM-DD, with no spaces.", style: muted)
    ui.text("With < in front, it's any day before that.", style: muted)
    is_entered_in_birth = date_field("Birth", edit app.typed_dates.born)
    is_entered_in_death = date_field("Death", edit app.typed_dates.died)
    ui.text(app.typed_dates.problem else " ", style: refusal_style)
    hint_line([("Tab", "other date"), ("Enter", "record both"), ("Esc", "cancel")])
    if is_entered_in_birth or is_entered_in_death { app.record_dates(person) }
    if ui.is_pressed(:escape) { app.close() }
  })
}

// Returns true at Enter.
fn date_field(title: Str, edit typed: Text) -> Bool {
  var is_entered = false
  ui.row(gap: 2, () => {
    ui.label(title)
    is_entered = ui.text_input(title, edit typed, placeholder: "unknown")
  })

  is_entered
}

fn delete_dialog(edit app: App, person: PersonId) {
  ui.dialog("delete", "Delete {app.sheet.family.name_of(person)}?", width: width, () => {
    ui.text("Their links to parents and to children go too. This can't be undone.")
    hint_line([("y", "delete"), ("Esc", "keep")])
    if ui.is_pressed(:char('y')) { app.delete(person) }
    if ui.is_pressed(:escape) or ui.is_pressed(:char('n')) { app.close() }
  })
}

fn merge_dialog(edit app: App, kept: PersonId, duplicate: PersonId) {
  sheet = app.sheet
  ui.dialog("merge", "Merge these two entries?", width: width, () => {
    ui.text("This one stays, with the links and dates of both:", style: warning)
    choice_line(sheet.family, :existing(kept))
    ui.text("This one goes, and that can't be undone:", style: warning)
    choice_line(sheet.family, :existing(duplicate))
    hint_line([("y", "merge"), ("Esc", "cancel")])
    if ui.is_pressed(:char('y')) { app.merge(kept, duplicate) }
    if ui.is_pressed(:escape) or ui.is_pressed(:char('n')) { app.close() }
  })
}

fn unlink_dialog(edit app: App, child: PersonId) {
  sheet = app.sheet
  links = app.links_of(child)
  ui.dialog("unlink", "Unlink {sheet.family.name_of(child)} from a parent", width: width, () => {
    if links.is_empty() { ui.text("No birth or adoption is recorded.") }
    app.highlighted = ui.list(
      "links",
      links.size,
      app.highlighted else 0,
      height: :fixed(links.size),
      at => {
        (descent, parent) = links[at]
        link = if descent is :adoption(kind) { "{kind.name} adoption by" } else { "birth to" }
        listed_person("{link} ", sheet.family.people.at(parent))
      },
    )

    hint_line([("↑↓", "move"), ("Enter", "remove"), ("Esc", "cancel")])
    if ui.is_pressed(:enter) { app.unlink(child) }
    if ui.is_pressed(:escape) { app.close() }
  })
}

fn help_dialog(edit app: App) {
  ui.dialog("help", "Help", width: :fixed(78), () => {
    ui.text(help)
    hint_line([("Esc", "close")])
    if ui.is_pressed(:escape) or ui.is_pressed(:char('?')) { app.close() }
  })
}

fn chooser(edit app: App, purpose: Purpose) {
  sheet = app.sheet
  title = question(sheet.family, purpose)

  // One question can follow another, and each starts from scratch.
  ui.dialog(title, title, width: width, () => {
    if purpose is :link(:adopter_of(_, kind)) { ui.text(adoption_effect(kind)) }
    is_entered = ui.text_input("name", edit app.typed, placeholder: "Type part of a name")
    if ui.has_changed("typed", app.typed) { app.search(purpose) }
    choices = app.choices
    if app.highlighted is some(row) {
      ui.separator()
      app.highlighted = ui.list(
        "choices",
        choices.size,
        row,
        takes_focus: false,
        height: list_height,
        at => choice_line(sheet.family, choices[at]),
      )
    } else {
      app.highlighted = first_choice(sheet.family, choices)
    }

    leaving = if purpose is :link(:second_parent(_, _)) { "leave unknown" } else { "cancel" }
    hint_line([("↑↓", "move"), ("Enter", "choose"), ("Esc", leaving)])
    if is_entered { app.choose(purpose) }
    if ui.is_pressed(:escape) { app.close() }
  })
}

// Shows the new person and then their namesakes, with no row chosen. Returns the row once one is.
fn first_choice(family: Chart, choices: [Choice]) -> Size? {
  var chosen: Size? = none
  ui.text("Someone on the chart has such a name. Choose with the arrows.", style: warning)
  ui.scroll_list("unchosen", choices.size, takes_focus: false, height: list_height, at => {
    choice_line(family, choices[at])
    if ui.is_clicked() { chosen = at }
  })

  if ui.is_pressed(:up) { chosen = 0 }
  if ui.is_pressed(:down) { chosen = 1 }
  chosen
}

fn choice_line(family: Chart, choice: Choice) {
  match choice {
    :existing(person) =>
      listed_person("", family.people.at(person), remark: wording.identification(family, person))
    :new_person(name) => ui.label("+ New person: {name}", style: Style { color: :green })
  }
}

fn question(family: Chart, purpose: Purpose) -> Text {
  match purpose {
    :find(:jump) => "Jump to"
    :find(:duplicate_of(person)) => "Which other entry is {family.name_of(person)}?"
    :link(:birth_parent_of(child)) => "Birth parent of {family.name_of(child)}"
    :link(:child_of(parent)) => "Child born to {family.name_of(parent)}"
    :link(:second_parent(child, _)) => "Other birth parent of {family.name_of(child)}"
    :link(:adopter_of(child, kind)) => "Who adopts {family.name_of(child)}? ({kind.name} adoption)"
  }
}

table adoption_effect(kind: Adoption) -> Str {
  :simple => "A simple adoption keeps the birth family too."
  :full   => "A full adoption cuts all ties to the birth family."
}
