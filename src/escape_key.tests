// Esc and the key after it, as the real main reads them from a terminal.
import server/scenarios { becomes_true, read_file, set_disk_fault, wait }
import ./chart_file
import ./editors { martins_with, on_share, press, screen_of, start_on_martins }
import ./families { named, names }
import ./main
import ./screens { down, end, escape, up }

test "Esc and the next command are two keys, in one burst or during a slow save" with scenarios {
  scenarios.run(main.main, autostart: false, () => {
    editor = start_on_martins(on_share)
    press(editor, "/hugo\rcZoe", "New person: Zoe")
    if each(false, true) {
      set_disk_fault(:slow(1s))
      for keys in ["\r", escape, "c"] {
        editor.type_text(keys)
        wait(300ms)
      }

      set_disk_fault(:ok)
      wait(2s)
    } else {
      press(editor, "\r", "Other birth parent of Zoe")
      editor.type_text("{escape}c")
    }

    press(editor, "Yves\r", "Other birth parent of Yves")
    editor.type_text(escape)
    expect becomes_true(1s, () => not screen_of(editor).contains("Other birth parent"))
    saved = chart_file.decode(read_file(on_share) else "")
    for child in ["Zoe", "Yves"] {
      expect names(saved, saved.births.rights_of(named(saved, child))) == "Hugo Lambert"
    }
  })
}

test "Esc and an arrow in one burst close the dialog and move the selection" with scenarios {
  scenarios.run(main.main, autostart: false, () => {
    editor = start_on_martins(on_share)
    press(editor, "/hugo\rr", "Rename")
    press(editor, "{escape}{down}", "╭ Paul Martin")
    expect not screen_of(editor).contains("Rename")
    expect read_file(on_share) == martins_with([])
  })
}

// Each opens a dialog, and the last opens none.
const openings: [Str] = ["a", "r", "d", "b", "cZoe\r", "s", "f", "u", "e", "m", "m\r", "/", "?", ""]

// The commands, and the other keys that do something on the chart.
const next_keys: [Str] = [
  "a",
  "r",
  "d",
  "l",
  "e",
  "c",
  "b",
  "s",
  "f",
  "u",
  "m",
  "n",
  "o",
  "y",
  "/",
  "?",
  "q",
  "\r",
  "\t",
  "\x03",
  escape,
  up,
  down,
  end,
  "\x1bOB",
  "\x1b[<0;5;3M",
]

// Returns what's on the screen and in the file, and any exit code, after these bursts of keys.
fn after_typing(file: Str, bursts: [Str]) -> (Text, Text?, Int?) {
  editor = start_on_martins(file)
  for keys in bursts {
    editor.type_text(keys)
    wait(1s)
  }

  outcome = (screen_of(editor), read_file(file), editor.exit_code())
  editor.signal(:kill)
  outcome
}

test "whatever command follows Esc in any dialog, it does the same at once as after a pause" (
  opening: u8,
  next: u8,
) with scenarios {
  scenarios.run(main.main, autostart: false, () => {
    before = "/hugo\r{openings[opening % openings.size]}"
    key = next_keys[next % next_keys.size]
    expect after_typing("quick.json", [before, "{escape}{key}"])
      == after_typing("slow.json", [before, escape, key])
  })
}
