// Runs the real main on a simulated machine, for the tests that have to look at its files or its
// screen while it runs, break its disk, or start it twice. A test that can give all of its keys
// beforehand, and only looks at what's left afterwards, belongs in main.tests.
import extra/tui
import server/scenarios {
  HostProcess, becomes_true, read_file, remove_file, start_command, write_file,
}
import ./chart { Name, Person }
import ./chart_file
import ./families { family_of, martin_family }

// A chart in a folder of its own, whose disk can hang while the starting folder's doesn't.
pub const on_share = "share/family.json"

// The example chart as it's saved, with these people added.
pub fn martins_with(added: [Str]) -> Text {
  var family = martin_family()
  for name in added { _ = family.add(Person { name: Name(name) }) }
  chart_file.encode(family)
}

// Opens the file as it is, and waits for the first screen.
pub fn start_editor(file: Str = "family.json") -> HostProcess {
  editor = start_command(file, has_terminal: true)
  press(editor, "", "Family chart")
  editor
}

// Writes the example chart to the file, and opens it.
pub fn start_on_martins(file: Str = "family.json") -> HostProcess {
  write_file(file, martins_with([]))
  start_editor(file)
}

// Opens the example chart, moves its file to moved.json, and adds someone, who can't be saved.
pub fn add_after_move(name: Str) -> HostProcess {
  editor = start_on_martins()
  write_file("moved.json", martins_with([]))
  remove_file("family.json")
  press(editor, "a{name}\r", "Not saved")
  editor
}

pub fn screen_of(editor: HostProcess) -> Text {
  var pane = tui.Pane.new(80, 24, 0)
  _ = pane.push(editor.terminal_output().bytes)
  pane.frame(0).text()
}

// Types the keys, and waits until the screen shows the text.
pub fn press(editor: HostProcess, keys: Str, expected: Str) {
  editor.type_text(keys)
  expect becomes_true(1s, () => screen_of(editor).contains(expected))
}

// The ways to end the editor, and its exit code if its edits are saved, or else if they aren't.
pub table Ending | is_typed: Bool | saved_code: Int | unsaved_code: Int {
  q              | true           | 0               | 1
  ctrl_c         | true           | 130             | 1
  end_of_input   | true           | 130             | 1
  term           | false          | 143             | 143
  hangup         | false          | 129             | 129
  int            | false          | 130             | 130
  quit           | false          | 131             | 131
}

pub fn end_by(editor: HostProcess, ending: Ending) {
  match ending {
    :q => editor.type_text("q")
    :ctrl_c => editor.type_text("\x03")
    :end_of_input => editor.close_input()
    :term => editor.signal(:term)
    :hangup => editor.signal(:hup)
    :int => editor.signal(:int)
    :quit => editor.signal(:quit)
  }
}

// Whether family.json has the chart that `family_of` makes of these clauses.
pub fn is_saved(clauses: Str) -> Bool {
  read_file("family.json") == chart_file.encode(family_of(clauses))
}

pub fn rescue_file(number: Int) -> Text? { read_file("kinship-unsaved-{number}.json") }

pub fn has_printed_chart(editor: HostProcess) -> Bool { editor.stdout().contains(`"people"`) }

// The last line on standard error.
pub fn last_words(editor: HostProcess) -> Text { editor.stderr().lines().last() else "" }

// All of standard error, once the chart of `add_after_move` has had to be printed.
pub fn words_after_print(rescue_problem: Str) -> Text {
  "kinship: can't keep a copy: {rescue_problem}\n"
    + "kinship: the chart isn't saved, so it's printed above: "
    + "another program has changed the file\n"
}
