// What the screen shows, and what each key does.
import extra/term_ui as ui
import extra/tui { Run, Style }
import ./app { App }
import ./chart { Person, PersonId }
import ./dialogs
import ./heirs { Succession }
import ./outline { Role, Row, columns_per_generation }
import ./sheet { Sheet }
import ./widgets { hint_line, listed_person, marked_name, muted, refusal_style }
import ./wording

// A terminal sends Alt with a key as Esc and that key, so reading Alt would lose a quick Esc.
pub const options = ui.Options { uses_alt: false }

const heir_style = Style { color: :green, bold: true }
const doubt_style = Style { color: :yellow, bold: true }
const half_blood_style = Style { color: :yellow }

// The chart scrolls sideways to leave this many columns for the selected person.
const room_for_name = 32

// Longer lists scroll. The heirs make room for those to check, so that the person's panel has some.
const max_heir_rows = 5
const max_provisional_rows = 3
const max_direct_rows = 2

const key_hints: List<List<(Str, Str)>> = [
  [
    ("a", "add"),
    ("c", "child"),
    ("b", "birth parent"),
    ("s/f", "simple/full adoption"),
    ("u", "unlink"),
    ("e", "dates"),
  ],
  [
    ("l", "living"),
    ("r", "rename"),
    ("d", "delete"),
    ("/", "jump"),
    ("Enter", "heirs"),
    ("n", "next"),
    ("?", "help"),
    ("q", "quit"),
  ],
]

// This runs again after every key, so the state only changes inside a handler.
pub fn show(edit app: App) {
  // A notice lasts until the next key, which is passed on.
  ui.intercept_keys(_ => {
    app.notice = none
    false
  })

  ui.row(height: :fill, () => {
    chart_panel(edit app)
    ui.column(width: :percent(44), () => {
      heirs_panel(app.sheet, app.selected())
      if app.selected() is some(person) { person_panel(app.sheet, person) }
    })
  })

  match app.notice {
    some(:done(message)) => ui.text(message)
    some(:refused(message)) => ui.text(message, style: refusal_style)
    none => ui.label("")
  }

  for hints in key_hints { hint_line(hints) }
  chart_keys(edit app)
  if app.selected() is some(person) { person_keys(edit app, person) }
  dialogs.show(edit app)
}

fn chart_keys(edit app: App) {
  if ui.is_pressed(:char('a')) { app.open(:add) }
  if ui.is_pressed(:char('/')) { app.open(:choose(:find(:jump))) }
  if ui.is_pressed(:char('n')) and app.select_next_heir() is some(at) {
    scroll_to_heir(app.sheet, at)
  }

  if ui.is_pressed(:char('o')) { app.select_other_place() }
  if ui.is_pressed(:char('?')) { app.open(:help) }
  if ui.is_pressed(:char('q')) { ui.quit() }
}

// The position counts the heirs, and then those to check.
fn scroll_to_heir(sheet: Sheet, at: Size) {
  count = (sheet.succession else return).heirs.size
  if at < count { ui.scroll_to("heirs", at) } else { ui.scroll_to("to check", at - count) }
}

fn person_keys(edit app: App, person: PersonId) {
  if ui.is_pressed(:enter) {
    app.pick(person)
    for list in ["heirs", "to check", "direct"] { ui.scroll_to(list, 0) }
  }

  if ui.is_pressed(:char('c')) { app.open(:choose(:link(:child_of(person)))) }
  if ui.is_pressed(:char('b')) { app.open(:choose(:link(:birth_parent_of(person)))) }
  if ui.is_pressed(:char('s')) { app.open(:choose(:link(:adopter_of(person, :simple)))) }
  if ui.is_pressed(:char('f')) { app.open(:choose(:link(:adopter_of(person, :full)))) }
  if ui.is_pressed(:char('u')) { app.open(:unlink(person)) }
  if ui.is_pressed(:char('l')) { app.toggle_living(person) }
  if ui.is_pressed(:char('e')) { app.open(:dates(person)) }
  if ui.is_pressed(:char('r')) { app.open(:rename(person)) }
  if ui.is_pressed(:char('d')) { app.open(:delete(person)) }
  if ui.is_pressed(:char('m')) { app.open(:choose(:find(:duplicate_of(person)))) }
}

fn chart_panel(edit app: App) {
  sheet = app.sheet
  rows = sheet.outline.rows
  title = "Family chart: {sheet.family.people.size().with_noun("person", "people")}"
  ui.panel(title, width: :fill, height: :fill, () => ui.with_size((columns, _) => {
    if rows.is_empty() {
      ui.text("The chart is empty. Press a to add someone.", style: muted)
    }

    indent = (rows.get(app.row)?.depth else 0) * columns_per_generation
    first_column = max(indent - max(columns - room_for_name, 0), 0)
    app.row = ui.list("chart", rows.size, app.row, at => chart_row(sheet, rows[at], first_column))
  }))
}

fn chart_row(sheet: Sheet, row: Row, first_column: Size) {
  is_cut = row.role is :child(:cut_birth)
  has_other_place = sheet.outline.rows_of(row.person).size > 1
  name_style = Style { dim: is_cut }
  name: List<Run> = [
    Run { text: row.guides, style: muted },
    Run { text: sheet.family.name_of(row.person), style: name_style },
  ]

  marks: List<Run> = [
    Run { text: if sheet.family.is_living(row.person) { "" } else { " †" }, style: name_style },
    Run { text: role_note(row.role), style: Style { color: if is_cut { :red } else { :cyan } } },
    Run { text: if has_other_place { " ↔" } else { "" }, style: muted },
  ]

  ui.row(gap: 1, () => {
    marked_name(name, marks, first_column: first_column)

    // A degree beside a cut birth would seem to be counted through it.
    if sheet.picked() is not none and not is_cut { degree_mark(sheet, row.person) }
  })
}

fn degree_mark(sheet: Sheet, person: PersonId) {
  path = sheet.path_to(person) else return
  if person == sheet.picked() {
    return ui.label("◆ deceased", style: Style { color: :magenta, bold: true })
  }

  (mark, style) = if sheet.is_heir(person) {
    ("★", heir_style)
  } else if sheet.is_to_check(person) {
    ("?", doubt_style)
  } else {
    (" ", Style {})
  }

  ui.styled_text(
    [
      Run { text: "{mark} {path.degree()}° ", style },
      Run {
        text: if path.line is :half_blood { "half " } else { "     " },
        style: half_blood_style,
      },
    ],
    wraps: false,
  )
}

table role_note(role: Role) -> Str {
  :child(:cut_birth)         => " (cut)"
  :child(:adoption(:simple)) => " (simple)"
  :child(:adoption(:full))   => " (full)"
  else                       => ""
}

fn heirs_panel(sheet: Sheet, selected: PersonId?) {
  found = sheet.succession else {
    hint = "Select a deceased person (†), and press Enter."
    return ui.panel("Heirs", () => ui.text(hint, style: muted))
  }

  death = sheet.family.people.at(found.deceased).died
  ui.panel("Heirs of {sheet.family.name_of(found.deceased)}", () => {
    ui.row(gap: 1, () => {
      status: Text = if death is some(date) {
        "Died {date.text}"
      } else {
        "The date of death is missing."
      }

      ui.label(status, style: muted, width: :fill)
      if found.is_provisional() { ui.label("provisional", style: doubt_style) }
    })

    if found.heirs.is_empty() {
      ui.text(no_heir(death is not none, found.is_provisional()))
    } else {
      heir_list(sheet, found, selected)
    }

    if found.is_provisional() { to_check_list(sheet, found, selected) }
    direct_line_list(sheet, found, death is not none)
  })
}

table no_heir(is_dated: Bool, is_provisional: Bool) -> Str {
  false | _     => "No living collateral relative."
  true  | false => "No collateral relative survived."
  true  | true  => "No heir so far."
}

fn heir_list(sheet: Sheet, found: Succession, selected: PersonId?) {
  heirs = found.heirs
  ui.label("{heirs.size.with_noun("heir", "heirs")} at degree {found.paths[heirs[0]].degree()}")
  max_rows = if found.is_provisional() { max_provisional_rows } else { max_heir_rows }
  ui.scroll_list("heirs", heirs.size, height: :fixed(min(heirs.size, max_rows)), at => {
    heir = heirs[at]
    style = Style { ..heir_style, underline: heir == selected }
    heir_row(sheet.family.people.at(heir), found.paths[heir].line is :half_blood, style)
  })
}

fn heir_row(heir: Person, is_half_blood: Bool, style: Style) {
  ui.with_size(height: :fixed(1), (columns, _) => ui.row(gap: 1, () => {
    listed_person("★ ", heir, style)

    // Years and the whole word would leave little of the name on a narrow screen.
    in_full = Run { text: "★ {heir.name}{wording.life_marks(heir)} half-blood" }
    is_tight = heir.has_dates() and tui.row_width([in_full]) > columns
    if is_half_blood {
      ui.label(if is_tight { "half" } else { "half-blood" }, style: half_blood_style)
    }
  }))
}

fn to_check_list(sheet: Sheet, found: Succession, selected: PersonId?) {
  people = found.to_check
  ui.label("To check: {people.size}")
  ui.scroll_list(
    "to check",
    people.size,
    height: :fixed(min(people.size, max_provisional_rows)),
    at => {
      person = people[at]
      relative_row(sheet, found, "? ", person, Style {
        ..doubt_style,
        underline: person == selected,
      })
    },
  )
}

fn direct_line_list(sheet: Sheet, found: Succession, is_dated: Bool) {
  (survivors, in_doubt) = (found.direct_line.size, found.direct_in_doubt.size)
  count = survivors + in_doubt
  if count == 0 { return }
  if is_dated {
    ui.text("Direct: {survivors} survived, {in_doubt} in doubt", style: muted)
  } else {
    ui.label("Living in the direct line: {count}", style: muted)
  }

  ui.scroll_list("direct", count, height: :fixed(min(count, max_direct_rows)), at => {
    if at < survivors {
      relative_row(sheet, found, "  ", found.direct_line[at])
    } else {
      relative_row(sheet, found, "? ", found.direct_in_doubt[at - survivors])
    }
  })
}

fn relative_row(
  sheet: Sheet,
  found: Succession,
  mark: Str,
  person: PersonId,
  style: Style = Style {},
) {
  ui.row(gap: 1, () => {
    listed_person(mark, sheet.family.people.at(person), style)
    ui.label("{found.paths[person].degree()}°")
  })
}

fn person_panel(sheet: Sheet, person: PersonId) {
  ui.panel(wording.full_name(sheet.family, person), height: :fill, () => {
    // Each person starts scrolled to the top.
    ui.component("{person}", () => ui.scroll("person", () => {
      if wording.whole_dates(sheet.family.people.at(person)) is some(line) { ui.text(line) }
      if sheet.succession is some(found) and person != found.deceased {
        explanation(sheet, found, person)
        ui.label("")
      }

      ui.text(if sheet.family.is_living(person) { "Living." } else { "Deceased." })
      for sentence in wording.parentage(sheet.family, person) { ui.text(sentence) }
    }))
  })
}

fn explanation(sheet: Sheet, found: Succession, person: PersonId) {
  path = sheet.path_to(person)
    else return ui.text("Not related to {sheet.family.name_of(found.deceased)}.")

  ui.text("Degree {path.degree()}: {wording.relation(path)}", style: Style { bold: true })
  if wording.fate(sheet.family, found, person) is some(sentence) { ui.text(sentence) }
  for at, line in wording.generations(sheet.family, path) {
    ui.text(line, style: Style { color: if at == path.top { :cyan } else { :usual } })
  }

  for sentence in wording.reasons(sheet.family, path) { ui.text(sentence) }
}
