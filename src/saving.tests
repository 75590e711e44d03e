// Runs the real main on a simulated machine, where the file can be looked at while the editor runs.
import sim
import server/scenarios {
  becomes_true, main_host, power_loss, read_file, remove_file, set_disk_fault, wait, write_file,
}
import ./chart_file
import ./editors {
  Ending, add_after_move, end_by, has_printed_chart, is_saved, last_words, martins_with, on_share,
  press, rescue_file, screen_of, start_editor, start_on_martins,
}
import ./families { family_of, with_dates }
import ./main
import ./screens { dating, down, escape }

test "each kind of edit is in the file by the time it's shown, and survives a power cut"
    with scenarios {
  scenarios.run(main.main, autostart: false, () => {
    editor = start_editor()
    steps: List<(Str, Str, Str)> = [
      ("aAnn\r", "Added Ann", "Ann"),
      ("re\r", "Renamed", "Anne"),
      ("l", "as deceased", "Anne†"),
      ("bMum\r", "Born to Mum", "Anne† born Mum"),
      ("sEve\r", "are kept", "Anne† born Mum; Anne simple Eve"),
      ("fEve{down}\r", "are cut", "Anne† born Mum; Anne full Eve"),
      ("u\r", "Unlinked", "Anne†; Mum; Anne full Eve"),
      ("cBo\r", "Other birth parent", "Anne†; Mum; Anne full Eve; Bo born Anne"),
      ("Mum{down}\r", "Bo: Born to Anne and Mum", "Anne†; Mum; Anne full Eve; Bo born Anne Mum"),
      ("/bo\rdy", "Deleted Bo", "Anne†; Mum; Anne full Eve"),
    ]

    for (keys, shown, saved) in steps {
      press(editor, keys, shown)
      expect is_saved(saved)
    }

    power_loss()
    expect is_saved("Anne†; Mum; Anne full Eve")
  })
}

test "dates are in the file by the time they're shown, and refused ones never are" with scenarios {
  scenarios.run(main.main, autostart: false, () => {
    editor = start_editor()
    press(editor, "aAnn\r{dating("1950", "1949")}", "Not recorded")
    expect is_saved("Ann")
    press(editor, "\x15<2020\r", "Recorded the dates")
    expect read_file("family.json")
      == chart_file.encode(with_dates(family_of("Ann"), "Ann 1950..<2020"))
  })
}

test "a merge is in the file by the time it's shown, and reopens the same" with scenarios {
  scenarios.run(main.main, autostart: false, () => {
    editor = start_on_martins()
    press(editor, "/marc\ru\rbAnne Martin\rl", "19 people")
    press(editor, "/anne roux\rmAnne Martin\ry", "Merged Anne Martin into Anne Roux.")
    saved = read_file("family.json") else ""
    expect chart_file.decode(saved).people.size() == 18
    press(editor, "/claire\r\rn", "sibling, whole blood")
    shown = screens.panel(screen_of(editor), "Heirs of")
    editor.type_text("q")
    expect editor.wait_for_exit(1s) == 0

    reopened = start_editor()
    press(reopened, "/claire\r\rn", "sibling, whole blood")
    expect screens.panel(screen_of(reopened), "Heirs of") == shown
    expect read_file("family.json") == saved
  })
}

test "a merge that's refused or cancelled doesn't write the file" with scenarios {
  scenarios.run(main.main, autostart: false, () => {
    original = martins_with([]) + "\n"  // Any save would drop this blank line.
    write_file("family.json", original)
    editor = start_editor()
    press(editor, "/hugo\rmémile\ry", "Not merged")
    press(editor, "/nadia\rmlucie\r", "Merge these two entries?")
    editor.type_text(escape)
    expect becomes_true(1s, () => not screen_of(editor).contains("Merge these"))
    editor.type_text("q")
    expect editor.wait_for_exit(1s) == 0 and read_file("family.json") == original
  })
}

test "a file that was written by hand keeps its ids until the first edit" with scenarios {
  scenarios.run(main.main, autostart: false, () => {
    by_hand = `
      {"people":[
      {"id":1001,"name":"Ann","is_living":false,"born_to":[7]},
      {"id":2002,"name":"Bo","is_living":true,"adoptions":[{"by":7,"kind":"simple"}]},
      {"id":7,"name":"Cy","is_living":true}]}
      `
    write_file("family.json", by_hand)
    editor = start_editor()
    press(editor, "/ann\r\r", "Heirs of Ann")
    expect screens.panel(screen_of(editor), "Heirs of")[1..4]
      == ["1 heir at degree 2", "★ Bo half-blood", "Living in the direct line: 1"]
    expect read_file("family.json") == by_hand

    press(editor, "/cy\rl", "Marked Cy as deceased.")
    expect (read_file("family.json") else "").words().list().join("")
      == `{"people":[{"id":1,"name":"Ann","is_living":false,"born_to":[3],"adoptions":[]},`
        + `{"id":2,"name":"Bo","is_living":true,"born_to":[],"adoptions":[{"by":3,"kind":"simple"}]},`
        + `{"id":3,"name":"Cy","is_living":false,"born_to":[],"adoptions":[]}]}`
  })
}

test "a file of no bytes stays so, since the keys for a person do nothing on an empty chart"
    with scenarios {
  scenarios.run(main.main, autostart: false, () => {
    write_file("family.json", "")
    editor = start_editor()
    before = screen_of(editor)
    for key in ["\r", "n", "o", "d", "e", "m", "u", "c"] {
      editor.type_text(key)
      wait(1s)
      expect screen_of(editor) == before and before.contains("The chart is empty.")
    }

    editor.type_text("q")
    expect editor.wait_for_exit(1s) == 0 and read_file("family.json") == ""
  })
}

test "a save that fails is tried again until it works, with no key pressed" with scenarios {
  scenarios.run(main.main, autostart: false, () => {
    editor = start_editor()
    press(editor, "aAnn\r", "Added Ann")
    for (keys, before, after) in [("l", "Ann", "Ann†"), ("l?", "Ann†", "Ann")] {
      set_disk_fault(:full)
      press(editor, keys, "Not saved")
      wait(30s)
      expect screen_of(editor).contains("Not saved") and is_saved(before)

      set_disk_fault(:ok)
      expect becomes_true(3s, () => is_saved(after) and not screen_of(editor).contains("Not saved"))
    }
  })
}

test "--help ends the program at once, with the usage" with scenarios {
  scenarios.run(main.main, autostart: false, () => {
    ran = scenarios.run_command("--help")
    expect ran.exit_code == 0 and ran.stdout.contains("usage: kinship FILE")
  })
}

test "an edit that's still unsaved gets a last try, however the editor ends" with scenarios {
  scenarios.run(main.main, autostart: false, () => {
    editor = start_editor()
    set_disk_fault(:full)
    press(editor, "aAnn\r", "Not saved")
    is_mended = each(true, false)
    if is_mended { set_disk_fault(:ok) }
    end_by(editor, each(Ending.all))
    expect editor.wait_for_exit(1s) is not none
    expect is_saved("Ann") == is_mended
    expect editor.stdout().contains(`"name": "Ann"`) == not is_mended
  })
}

test "what another program wrote is never overwritten, by an edit, a retry or quitting"
    with scenarios {
  scenarios.run(main.main, autostart: false, () => {
    editor = start_editor()
    if each(false, true) { press(editor, "aAnn\r", "Added Ann") }
    theirs: Text = each("", "shopping list", chart_file.encode(family_of("Zed")))
    write_file("family.json", theirs)
    press(editor, "aBo\r", "Not saved: another program has changed the file")
    wait(30s)
    press(editor, "aCy\r", "Added Cy")
    editor.type_text("q")
    expect editor.wait_for_exit(1s) == 1 and read_file("family.json") == theirs
    rescued = rescue_file(1) else ""
    expect rescued.contains(`"name": "Bo"`) and rescued.contains(`"name": "Cy"`)
  })
}

test "of two editors that save at once, one keeps its edit and the other is told" with scenarios {
  scenarios.run(main.main, autostart: false, () => {
    if each(false, true) { write_file("family.json", "") }
    (first, second) = (start_editor(), start_editor())
    simulate(only: [], () => {
      // Each step of a save may be resumed late, and all of them have to fit in the wait below.
      sim.set_max_delay(50ms)
      first.type_text("aAnn\r")
      second.type_text("aBo\r")
      wait(5s)
    })

    expect is_saved("Ann") or is_saved("Bo")
    expect screen_of(first).contains("Not saved") == is_saved("Bo")
    expect screen_of(second).contains("Not saved") == is_saved("Ann")
  })
}

test "a chart whose file was moved is kept when the terminal closes, and again at q"
    with scenarios {
  scenarios.run(main.main, autostart: false, () => {
    first = add_after_move("Zoé Petit")
    first.signal(:hup)
    expect first.wait_for_exit(1s) is not none
    expect read_file("kinship-unsaved-1.json") == martins_with(["Zoé Petit"])
    expect read_file("moved.json") == martins_with([]) and read_file("family.json") is none

    second = add_after_move("Yves Petit")
    expect screen_of(second).contains("Quitting will keep a copy")
    second.type_text("q")
    expect second.wait_for_exit(1s) == 1 and not has_printed_chart(second)
    expect read_file("kinship-unsaved-2.json") == martins_with(["Yves Petit"])
    expect read_file("kinship-unsaved-1.json") == martins_with(["Zoé Petit"])
    expect last_words(second)
      == "kinship: the chart isn't saved, so a copy is in kinship-unsaved-2.json: "
        + "another program has changed the file"

    expect screen_of(start_editor("kinship-unsaved-1.json")).contains("19 people")
  })
}

test "a file that's put back gets the edit, and a full disk has the chart printed" with scenarios {
  scenarios.run(main.main, autostart: false, () => {
    editor = add_after_move("Zoé Petit")
    is_put_back = each(true, false)
    if is_put_back { write_file("family.json", martins_with([])) } else { set_disk_fault(:full) }
    editor.type_text("q")
    expect editor.wait_for_exit(1s) == if is_put_back { 0 } else { 1 }
    expect (read_file("family.json") == martins_with(["Zoé Petit"])) == is_put_back
    expect editor.stdout().contains(`"name": "Zoé Petit"`) == not is_put_back
    expect read_file("kinship-unsaved-1.json") is none
  })
}

type Trouble = no_trouble | moved | changed | denied

test "however the editor ends, the edits are in the chart's file or the first free rescue file" (
  ending: Ending,
  trouble: Trouble,
  is_taken: [Bool; 3],
) with scenarios {
  scenarios.run(main.main, autostart: false, () => {
    // An empty file takes its name as much as any other does.
    var expected: List<Text?> = [none, none, none, none, none]
    for at in 0..3 {
      earlier = "x".repeat(at)
      if not is_taken[at] { continue }
      write_file("kinship-unsaved-{at + 1}.json", earlier)
      expected[at] = earlier
    }

    editor = start_editor()
    press(editor, "aAnn\r", "Added Ann")
    match trouble {
      :no_trouble => {}
      :moved => remove_file("family.json")
      :changed => write_file("family.json", "shopping list")
      :denied => main_host().edit_disk(disk => disk.denied.push("family.json"))
    }

    press(editor, "bBo\r", "Born to Bo")
    expect screen_of(editor).contains("Quitting will keep a copy") == (trouble is not :no_trouble)
    end_by(editor, ending)
    code = editor.wait_for_exit(1s)
    if trouble is :no_trouble {
      expect is_saved("Ann born Bo") and code == ending.saved_code
    } else {
      free = is_taken.find(false) else 3
      expected[free] = chart_file.encode(family_of("Ann born Bo"))
      expect last_words(editor).contains("kinship-unsaved-{free + 1}.json")
      expect code == ending.unsaved_code
    }

    expect List.filled_by(5, at => rescue_file(at + 1)) == expected
    expect not has_printed_chart(editor)
  })
}

test "a further signal doesn't cut the rescue short" (ending: Ending) with scenarios {
  scenarios.run(main.main, autostart: false, () => {
    editor = add_after_move("Zoé")
    set_disk_fault(:slow(500ms))
    end_by(editor, ending)
    wait(300ms)
    editor.signal(each(:int, :term, :hup, :quit))
    expect editor.wait_for_exit(5s) is not none and rescue_file(1) == martins_with(["Zoé"])
  })
}

test "two editors that end at once each keep their own rescue file" with scenarios {
  scenarios.run(main.main, autostart: false, () => {
    (first, second) = (add_after_move("Ann"), add_after_move("Bo"))
    simulate(only: [], () => {
      // Each step of a rescue may be resumed late, and all of them have to fit in the wait below.
      sim.set_max_delay(50ms)
      first.signal(:hup)
      second.signal(:hup)
      wait(5s)
    })

    for (editor, name) in [(first, "Ann"), (second, "Bo")] {
      number = if last_words(editor).contains("kinship-unsaved-1.json") { 1 } else { 2 }
      expect rescue_file(number) == martins_with([name])
    }
  })
}

test "with everything saved, a signal ends the editor at once, with no rescue" with scenarios {
  scenarios.run(main.main, autostart: false, () => {
    editor = start_on_martins(on_share)
    press(editor, "aZed\r", "Added Zed")
    editor.signal(:term)
    expect editor.wait_for_exit(100ms) == 143 and rescue_file(1) is none
    expect read_file(on_share) == martins_with(["Zed"])
  })
}
