// Runs the editor with no terminal, for the other tests.
import extra/term_ui as ui
import extra/tui { Frame }
import ./app { App }
import ./chart { Chart }
import ./chart_file
import ./view

pub const up = "\x1b[A"
pub const down = "\x1b[B"
pub const end = "\x1b[F"
pub const escape = "\x1b"

// The keys that replace both of the selected person's dates.
pub fn dating(born: Str, died: Str) -> Text { "e\x15{born}\t\x15{died}\r" }

pub data Screen { app: App, session: ui.Session }

pub fn open(family: Chart, size: (Int, Int) = (80, 24)) -> Screen {
  Screen { app: App.new(family), session: ui.Session.new(size) }
}

// Opens a chart that's based on the example, and shows Claire Martin's heirs.
pub fn heirs_of_claire(family: Chart, size: (Int, Int) = (80, 24)) -> Screen {
  var screen = open(family, size)
  _ = screen.press("/claire\r\r")
  screen
}

pub fn Screen.frame(edit self) -> Frame {
  @session.render((edit provider) => with ui.View = edit provider { view.show(edit @app) })
}

// Types the keys, and returns the text on the screen.
pub fn Screen.press(edit self, keys: Str) -> Text {
  @session.send_keys(keys, uses_alt: view.options.uses_alt)
  @frame().text()
}

pub fn Screen.selected_name(self) -> Str {
  @app.sheet.family.name_of(@app.selected() else return "nobody")
}

// The lines of the panel of heirs.
pub fn Screen.answer(edit self) -> List<Text> { panel(@press(""), "Heirs of") }

// What a save would write.
pub fn Screen.saved(self) -> Text { chart_file.encode(@app.sheet.family) }

// Returns the lines of the panel whose title begins like this, without its scroll bar or its
// padding.
pub fn panel(text: Str, title: Str) -> List<Text> {
  lines = text.lines()
  top = lines.find_where(line => line.contains("╭ {title}")) else panic("no {title} in {text}")
  first = lines[top].cut_text("╭ {title}").0.char_count() + 1
  width = lines[top].char_list()[first..].find('╮') else panic("{title} has no corner")
  var found = List<Text>()
  for line in lines[top + 1..] {
    cells = line.char_list()
    if cells[first - 1] != '│' { break }
    inside = cells[first..first + width].map(cell => "{cell}").join("").trim_suffix("┃")
    if not inside.is_blank() { found.push(inside.words().list().join(" ")) }
  }

  found
}
