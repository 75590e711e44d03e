// How a run ends: the last try at the chart's file, the rescue, the print and the exit code.
import sim
import server/scenarios { main_host, read_file, remove_file, set_disk_fault, wait, write_file }
import ./chart_file
import ./editors {
  Ending, add_after_move, end_by, has_printed_chart, is_saved, last_words, martins_with, on_share,
  press, rescue_file, screen_of, start_editor, start_on_martins, words_after_print,
}
import ./families { family_of }
import ./main

type Trouble = no_trouble | moved | changed | denied

test "--help ends the program at once, with the usage" with scenarios {
  scenarios.run(main.main, autostart: false, () => {
    ran = scenarios.run_command("--help")
    expect ran.exit_code == 0 and ran.stdout.contains("usage: kinship FILE")
  })
}

test "with everything saved, a signal ends the editor at once, with no rescue" with scenarios {
  scenarios.run(main.main, autostart: false, () => {
    editor = start_on_martins(on_share)
    press(editor, "aZed\r", "Added Zed")
    editor.signal(:term)
    expect editor.wait_for_exit(100ms) == 143 and rescue_file(1) is none
    expect read_file(on_share) == martins_with(["Zed"])
  })
}

test "an edit that's still unsaved gets a last try, however the editor ends" with scenarios {
  scenarios.run(main.main, autostart: false, () => {
    editor = start_editor()
    set_disk_fault(:full)
    press(editor, "aAnn\r", "Not saved")
    is_mended = each(true, false)
    if is_mended { set_disk_fault(:ok) }
    end_by(editor, each(Ending.all))
    expect editor.wait_for_exit(1s) is not none
    expect is_saved("Ann") == is_mended
    expect editor.stdout().contains(`"name": "Ann"`) == not is_mended
  })
}

test "a chart whose file was moved is kept when the terminal closes, and again at q"
    with scenarios {
  scenarios.run(main.main, autostart: false, () => {
    first = add_after_move("Zoé Petit")
    first.signal(:hup)
    expect first.wait_for_exit(1s) is not none
    expect read_file("kinship-unsaved-1.json") == martins_with(["Zoé Petit"])
    expect read_file("moved.json") == martins_with([]) and read_file("family.json") is none

    second = add_after_move("Yves Petit")
    expect screen_of(second).contains("Quitting will keep a copy")
    second.type_text("q")
    expect second.wait_for_exit(1s) == 1 and not has_printed_chart(second)
    expect read_file("kinship-unsaved-2.json") == martins_with(["Yves Petit"])
    expect read_file("kinship-unsaved-1.json") == martins_with(["Zoé Petit"])
    expect last_words(second)
      == "kinship: the chart isn't saved, so a copy is in kinship-unsaved-2.json: "
        + "another program has changed the file"

    expect screen_of(start_editor("kinship-unsaved-1.json")).contains("19 people")
  })
}

test "a file that's put back gets the edit, and a full disk has the chart printed" with scenarios {
  scenarios.run(main.main, autostart: false, () => {
    editor = add_after_move("Zoé Petit")
    is_put_back = each(true, false)
    if is_put_back { write_file("family.json", martins_with([])) } else { set_disk_fault(:full) }
    editor.type_text("q")
    expect editor.wait_for_exit(1s) == if is_put_back { 0 } else { 1 }
    expect (read_file("family.json") == martins_with(["Zoé Petit"])) == is_put_back
    expect editor.stdout().contains(`"name": "Zoé Petit"`) == not is_put_back
    problem = `"./kinship-unsaved-1.json": the disk is full`
    expect editor.stderr() == if is_put_back { "" } else { words_after_print(problem) }
    expect read_file("kinship-unsaved-1.json") is none
  })
}

test "however the editor ends, the edits are in the chart's file or the first free rescue file" (
  ending: Ending,
  trouble: Trouble,
  is_taken: [Bool; 3],
) with scenarios {
  scenarios.run(main.main, autostart: false, () => {
    // An empty file takes its name as much as any other does.
    var expected: List<Text?> = [none, none, none, none, none]
    for at in 0..3 {
      earlier = "x".repeat(at)
      if not is_taken[at] { continue }
      write_file("kinship-unsaved-{at + 1}.json", earlier)
      expected[at] = earlier
    }

    editor = start_editor()
    press(editor, "aAnn\r", "Added Ann")
    match trouble {
      :no_trouble => {}
      :moved => remove_file("family.json")
      :changed => write_file("family.json", "shopping list")
      :denied => main_host().edit_disk(disk => disk.denied.push("family.json"))
    }

    press(editor, "bBo\r", "Born to Bo")
    expect screen_of(editor).contains("Quitting will keep a copy") == (trouble is not :no_trouble)
    end_by(editor, ending)
    code = editor.wait_for_exit(1s)
    if trouble is :no_trouble {
      expect is_saved("Ann born Bo") and code == ending.saved_code
    } else {
      free = is_taken.find(false) else 3
      expected[free] = chart_file.encode(family_of("Ann born Bo"))
      expect last_words(editor).contains("kinship-unsaved-{free + 1}.json")
      expect code == ending.unsaved_code
    }

    expect List.filled_by(5, at => rescue_file(at + 1)) == expected
    expect not has_printed_chart(editor)
  })
}

test "a further signal doesn't cut the rescue short" (ending: Ending) with scenarios {
  scenarios.run(main.main, autostart: false, () => {
    editor = add_after_move("Zoé")
    set_disk_fault(:slow(500ms))
    end_by(editor, ending)
    wait(300ms)
    editor.signal(each(:int, :term, :hup, :quit))
    expect editor.wait_for_exit(5s) is not none and rescue_file(1) == martins_with(["Zoé"])
  })
}

test "two editors that end at once each keep their own rescue file" with scenarios {
  scenarios.run(main.main, autostart: false, () => {
    (first, second) = (add_after_move("Ann"), add_after_move("Bo"))
    simulate(only: [], () => {
      // Each step of a rescue may be resumed late, and all of them have to fit in the wait below.
      sim.set_max_delay(50ms)
      first.signal(:hup)
      second.signal(:hup)
      wait(5s)
    })

    for (editor, name) in [(first, "Ann"), (second, "Bo")] {
      number = if last_words(editor).contains("kinship-unsaved-1.json") { 1 } else { 2 }
      expect rescue_file(number) == martins_with([name])
    }
  })
}
