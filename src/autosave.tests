// What's in the chart's file while the editor runs, and what the screen says if a save fails.
import sim
import server/scenarios { becomes_true, power_loss, read_file, set_disk_fault, wait, write_file }
import ./chart_file
import ./editors {
  is_saved, martins_with, press, rescue_file, screen_of, start_editor, start_on_martins,
}
import ./families { family_of, with_dates }
import ./main
import ./screens { dating, down, escape }

test "each kind of edit is in the file by the time it's shown, and survives a power cut"
    with scenarios {
  scenarios.run(main.main, autostart: false, () => {
    editor = start_editor()
    steps: List<(Str, Str, Str)> = [
      ("aAnn\r", "Added Ann", "Ann"),
      ("re\r", "Renamed", "Anne"),
      ("l", "as deceased", "Anne†"),
      ("bMum\r", "Born to Mum", "Anne† born Mum"),
      ("sEve\r", "are kept", "Anne† born Mum; Anne simple Eve"),
      ("fEve{down}\r", "are cut", "Anne† born Mum; Anne full Eve"),
      ("u\r", "Unlinked", "Anne†; Mum; Anne full Eve"),
      ("cBo\r", "Other birth parent", "Anne†; Mum; Anne full Eve; Bo born Anne"),
      ("Mum{down}\r", "Bo: Born to Anne and Mum", "Anne†; Mum; Anne full Eve; Bo born Anne Mum"),
      ("/bo\rdy", "Deleted Bo", "Anne†; Mum; Anne full Eve"),
    ]

    for (keys, shown, saved) in steps {
      press(editor, keys, shown)
      expect is_saved(saved)
    }

    power_loss()
    expect is_saved("Anne†; Mum; Anne full Eve")
  })
}

test "dates are in the file by the time they're shown, and refused ones never are" with scenarios {
  scenarios.run(main.main, autostart: false, () => {
    editor = start_editor()
    press(editor, "aAnn\r{dating("1950", "1949")}", "Not recorded")
    expect is_saved("Ann")
    press(editor, "\x15<2020\r", "Recorded the dates")
    expect read_file("family.json")
      == chart_file.encode(with_dates(family_of("Ann"), "Ann 1950..<2020"))
  })
}

test "a merge is in the file by the time it's shown, and reopens the same" with scenarios {
  scenarios.run(main.main, autostart: false, () => {
    editor = start_on_martins()
    press(editor, "/marc\ru\rbAnne Martin\rl", "19 people")
    press(editor, "/anne roux\rmAnne Martin\ry", "Merged Anne Martin into Anne Roux.")
    saved = read_file("family.json") else ""
    expect chart_file.decode(saved).people.size() == 18
    press(editor, "/claire\r\rn", "sibling, whole blood")
    shown = screens.panel(screen_of(editor), "Heirs of")
    editor.type_text("q")
    expect editor.wait_for_exit(1s) == 0

    reopened = start_editor()
    press(reopened, "/claire\r\rn", "sibling, whole blood")
    expect screens.panel(screen_of(reopened), "Heirs of") == shown
    expect read_file("family.json") == saved
  })
}

test "a merge that's refused or cancelled doesn't write the file" with scenarios {
  scenarios.run(main.main, autostart: false, () => {
    original = martins_with([]) + "\n"  // Any save would drop this blank line.
    write_file("family.json", original)
    editor = start_editor()
    press(editor, "/hugo\rmémile\ry", "Not merged")
    press(editor, "/nadia\rmlucie\r", "Merge these two entries?")
    editor.type_text(escape)
    expect becomes_true(1s, () => not screen_of(editor).contains("Merge these"))
    editor.type_text("q")
    expect editor.wait_for_exit(1s) == 0 and read_file("family.json") == original
  })
}

test "a file that was written by hand keeps its ids until the first edit" with scenarios {
  scenarios.run(main.main, autostart: false, () => {
    by_hand = `
      {"people":[
      {"id":1001,"name":"Ann","is_living":false,"born_to":[7]},
      {"id":2002,"name":"Bo","is_living":true,"adoptions":[{"by":7,"kind":"simple"}]},
      {"id":7,"name":"Cy","is_living":true}]}
      `
    write_file("family.json", by_hand)
    editor = start_editor()
    press(editor, "/ann\r\r", "Heirs of Ann")
    expect screens.panel(screen_of(editor), "Heirs of")[1..4]
      == ["1 heir at degree 2", "★ Bo half-blood", "Living in the direct line: 1"]
    expect read_file("family.json") == by_hand

    press(editor, "/cy\rl", "Marked Cy as deceased.")
    expect (read_file("family.json") else "").words().list().join("")
      == `{"people":[{"id":1,"name":"Ann","is_living":false,"born_to":[3],"adoptions":[]},`
        + `{"id":2,"name":"Bo","is_living":true,"born_to":[],"adoptions":[{"by":3,"kind":"simple"}]},`
        + `{"id":3,"name":"Cy","is_living":false,"born_to":[],"adoptions":[]}]}`
  })
}

test "a file of no bytes stays so, since the keys for a person do nothing on an empty chart"
    with scenarios {
  scenarios.run(main.main, autostart: false, () => {
    write_file("family.json", "")
    editor = start_editor()
    before = screen_of(editor)
    for key in ["\r", "n", "o", "d", "e", "m", "u", "c"] {
      editor.type_text(key)
      wait(1s)
      expect screen_of(editor) == before and before.contains("The chart is empty.")
    }

    editor.type_text("q")
    expect editor.wait_for_exit(1s) == 0 and read_file("family.json") == ""
  })
}

test "a save that fails is tried again until it works, with no key pressed" with scenarios {
  scenarios.run(main.main, autostart: false, () => {
    editor = start_editor()
    press(editor, "aAnn\r", "Added Ann")
    for (keys, before, after) in [("l", "Ann", "Ann†"), ("l?", "Ann†", "Ann")] {
      set_disk_fault(:full)
      press(editor, keys, "Not saved")
      wait(30s)
      expect screen_of(editor).contains("Not saved") and is_saved(before)

      set_disk_fault(:ok)
      expect becomes_true(3s, () => is_saved(after) and not screen_of(editor).contains("Not saved"))
    }
  })
}

test "what another program wrote is never overwritten, by an edit, a retry or quitting"
    with scenarios {
  scenarios.run(main.main, autostart: false, () => {
    editor = start_editor()
    if each(false, true) { press(editor, "aAnn\r", "Added Ann") }
    theirs: Text = each("", "shopping list", chart_file.encode(family_of("Zed")))
    write_file("family.json", theirs)
    press(editor, "aBo\r", "Not saved: another program has changed the file")
    wait(30s)
    press(editor, "aCy\r", "Added Cy")
    editor.type_text("q")
    expect editor.wait_for_exit(1s) == 1 and read_file("family.json") == theirs
    rescued = rescue_file(1) else ""
    expect rescued.contains(`"name": "Bo"`) and rescued.contains(`"name": "Cy"`)
  })
}

test "of two editors that save at once, one keeps its edit and the other is told" with scenarios {
  scenarios.run(main.main, autostart: false, () => {
    if each(false, true) { write_file("family.json", "") }
    (first, second) = (start_editor(), start_editor())
    simulate(only: [], () => {
      // Each step of a save may be resumed late, and all of them have to fit in the wait below.
      sim.set_max_delay(50ms)
      first.type_text("aAnn\r")
      second.type_text("aBo\r")
      wait(5s)
    })

    expect is_saved("Ann") or is_saved("Bo")
    expect screen_of(first).contains("Not saved") == is_saved("Bo")
    expect screen_of(second).contains("Not saved") == is_saved("Ann")
  })
}
