// Types into the built program, PROGRAM, on a terminal of its own, and checks what it draws.
import exec
import io
import net
import settings
import tasks
import extra/tui

// The program's terminal, and an emulator that plays what the program draws on it.
type Editor { child: exec.Child, terminal: net.ConnId, screen: tui.Pane }

// Types the keys, and waits until the screen shows the text.
fn Editor.press(edit self, keys: Str, text: Str) {
  @terminal.add(keys.bytes)
  while not @screen.frame(0).text().contains(text) {
    output = tasks.limit_waits(30s, () => @terminal.next()) catch _ { none }
    _ = @screen.push(output else panic("it didn't show {text}, but {@screen.frame(0).text()}"))
  }
}

// Opens family.json, and waits for the first screen.
fn start_editor() -> Editor {
  program = settings.program("PROGRAM") else panic("PROGRAM isn't set")
  options = exec.Start {
    input: :terminal,
    output: :terminal,
    rows: 24,
    columns: 80,
    input_permit: exec.any_input(),
  }

  :started(child) = exec.start("{program} family.json", options) else panic("it didn't start")
  terminal = Exec.stream(child, :input) else panic("it has no terminal")
  var editor = Editor { child, terminal, screen: tui.Pane.new(80, 24, 0) }
  editor.press("", "Family chart")
  editor
}

// Opens family.json, types each step's keys and waits for its text, and then quits.
fn run_editor(steps: [(Str, Str)]) {
  var editor = start_editor()
  for (keys, text) in steps { editor.press(keys, text) }
  editor.terminal.add("q".bytes)

  // Read to the end, since it can't end while the terminal's buffer is full.
  while tasks.limit_waits(30s, () => editor.terminal.next()) is not none {}
  if not exec.wait_for_end(editor.child) is :exited(0) { panic("it didn't end cleanly") }
}

// Moves family.json while it's open, adds someone, and closes the terminal.
fn close_terminal_with_unsaved_edit() {
  var editor = start_editor()
  io.rename("family.json", "moved.json")
  editor.press("aZoé Petit\r", "Not saved")
  Net.close(editor.terminal)
  if not exec.wait_for_end(editor.child) is :killed(1) { panic("it didn't end by SIGHUP") }
}

// 20,000 people in 50 generations, so intermarried that nearly all are related, and listed
// youngest first. Each couple has two children, so P0 has one sibling, P1. An unoptimized build
// checks all of idmap's slots at each add, so it would take a minute to load five times as many.
fn village() -> Text {
  (width, generations) = (400, 50)
  people = List.filled_by(width * generations, id => {
    older = (id / width + 1) * width
    couple = id % width / 2
    parents = if older == width * generations {
      ""
    } else {
      "{older + couple}, {older + width / 2 + (couple * 37 + 11) % (width / 2)}"
    }

    "\{\"id\":{id},\"name\":\"P{id}\",\"is_living\":{0 < id < width},\"born_to\":[{parents}]}"
  })

  "\{\"people\":[{people.join(",")}]}"
}

fn main() {
  run_editor([("aPaul\rcClaire\rAnne\rcLuc\rSophie\r/claire\rl", "Marked Claire as deceased.")])
  run_editor([("/claire\r\rn", "sibling, half-blood"), ("fEve\r", "No living collateral")])

  io.save("family.json", village())
  run_editor([("/p0\r\rn", "1 heir at degree 2"), ("l", "at degree 4")])
  run_editor([("/p0\re1950\t2020-03\r\r", "provisional"), ("ne\t2021\r", "Survived P0.")])
  run_editor([("/p19600\re2030\r/p0\r\r/p1\r", "Out: born too late")])
  run_editor([("/p19999\rmp2\ry", "Not merged"), ("mp19998\ry", "19,999 people")])

  close_terminal_with_unsaved_edit()
  io.rename("kinship-unsaved-1.json", "family.json")
  run_editor([("", "20,000 people")])
}
