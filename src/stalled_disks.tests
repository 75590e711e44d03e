// Saves and rescues on a disk that's slow, or that never answers. test/stalled_disk.py tries the
// same on the built program.
import server/scenarios {
  becomes_true, main_host, read_file, remove_file, set_disk_fault, wait, write_file,
}
import ./chart_file
import ./editors {
  Ending, add_after_move, end_by, has_printed_chart, last_words, martins_with, on_share, press,
  rescue_file, screen_of, start_editor, start_on_martins, words_after_print,
}
import ./families { family_of }
import ./main

// What stops answering, and for good.
table Hang   | path: Str {
  chart_file | on_share
  chart_disk | "share"
}

type SyncSeconds = Int where 1 <= it <= 25

// Which of the two files can be written.
type Writable = both | chart_only | rescue_only

// Whether the chart with these people added is in its own file or in the first rescue file.
fn is_kept(added: [Str]) -> Bool {
  [read_file(on_share), rescue_file(1)].has(martins_with(added))
}

// Has every call on the first rescue file's name hang.
fn stall_rescue() {
  write_file("kinship-unsaved-1.json", "")
  set_disk_fault(:stalled("kinship-unsaved-1.json"))
}

test "an editor that's stuck in the middle of a save doesn't hold up another's rescue"
    with scenarios {
  scenarios.run(main.main, autostart: false, () => {
    (stuck, editor) = (start_editor(), start_editor())
    set_disk_fault(:slow(1s))
    stuck.type_text("aAnn\r")
    wait(100ms)
    stuck.signal(:stop)
    set_disk_fault(:ok)
    editor.type_text("aBo\r")
    wait(5s)
    editor.signal(:hup)
    expect editor.wait_for_exit(5s) is not none and last_words(editor).contains("it's busy")
    expect rescue_file(1) == chart_file.encode(family_of("Bo"))
    stuck.signal(:kill)
  })
}

test "edits that couldn't be saved are rescued after the chart's disk has hung" with scenarios {
  scenarios.run(main.main, autostart: false, () => {
    editor = start_on_martins(on_share)
    remove_file(on_share)
    press(editor, "aOne\r", "Not saved")
    press(editor, "aTwo\r", "Added Two")
    set_disk_fault(:stalled("share"))
    wait(3s)
    end_by(editor, each(Ending.hangup, :term))
    expect editor.wait_for_exit(15s) is not none and rescue_file(1) == martins_with(["One", "Two"])
  })
}

test "an edit whose own save hangs is rescued" with scenarios {
  scenarios.run(main.main, autostart: false, () => {
    editor = start_on_martins(on_share)
    set_disk_fault(:stalled(on_share))
    editor.type_text("aOne\r")
    wait(3s)
    end_by(editor, each(Ending.hangup, :term))
    expect editor.wait_for_exit(15s) is not none and rescue_file(1) == martins_with(["One"])
  })
}

test "whenever the chart's disk hangs, and however the editor ends, the edits are soon rescued" (
  ending: Ending,
  hang: Hang,
  is_already_failing: Bool,
  hung_for: u8,
) with scenarios {
  scenarios.run(main.main, autostart: false, () => {
    editor = start_on_martins(on_share)
    press(editor, "aOne\r", "Added One")
    if is_already_failing {
      write_file(on_share, "shopping list")
      press(editor, "aTwo\r", "Not saved")
      set_disk_fault(:stalled(hang.path))
    } else {
      set_disk_fault(:stalled(hang.path))
      editor.type_text("aTwo\r")
      wait(100ms)
    }

    wait(Duration.from_ms(Int(hung_for) * 500))
    end_by(editor, ending)

    // A key isn't read until the screen has stopped waiting for the save.
    expect editor.wait_for_exit(if ending.is_typed { 15s } else { 3s }) == ending.unsaved_code
    expect rescue_file(1) == martins_with(["One", "Two"]) and not has_printed_chart(editor)
    expect last_words(editor).contains("a copy is in kinship-unsaved-1.json")
  })
}

test "the screen says so when a save hangs, takes edits, and saves them once the disk answers"
    with scenarios {
  scenarios.run(main.main, autostart: false, () => {
    editor = start_on_martins(on_share)
    set_disk_fault(:stalled("share"))
    editor.type_text("aOne\r")
    expect becomes_true(11s, () => screen_of(editor).contains("Not saved: the file didn't answer"))
    wait(each(0s, 3s, 1m))
    press(editor, "aTwo\r", "Added Two")
    expect screen_of(editor).contains("Quitting will keep a copy")

    set_disk_fault(:ok)
    expect becomes_true(3s, () => not screen_of(editor).contains("Not saved"))
    expect read_file(on_share) == martins_with(["One", "Two"])
  })
}

test "on a slow disk, the edits reach whichever file can take them, and then the editor ends" (
  ending: Ending,
  writable: Writable,
  seconds: SyncSeconds,
  percent_done: u8,
) with scenarios {
  scenarios.run(main.main, autostart: false, () => {
    editor = start_on_martins(on_share)
    if writable is :chart_only {
      main_host().edit_disk(disk => disk.denied.push("kinship-unsaved-1.json"))
    }

    if writable is :rescue_only { write_file(on_share, "shopping list") }

    // Writing either file takes two syncs, and the ending comes at any point of the save.
    writing_time = Duration.from_seconds(2 * seconds)

    // The simulated disk makes one sync at a time, where a real one overlaps the two files'.
    writes = if writable is :both { 2 } else { 1 }
    set_disk_fault(:slow(writing_time / (2 * writes)))
    editor.type_text("aZed\r")
    wait(100ms + writing_time * (percent_done % 100) / (100 * writes))
    end_by(editor, ending)
    code = editor.wait_for_exit(writing_time + 3s)
    expect is_kept(["Zed"]) and not has_printed_chart(editor)
    if writable is :rescue_only {
      expect code == ending.unsaved_code
      expect last_words(editor).contains("a copy is in kinship-unsaved-1.json")
    } else {
      expect code == ending.saved_code and editor.stderr() == ""
    }
  })
}

test "while the rescue hangs, the chart's file is tried for a minute, and then the chart is printed" (
  ending: Ending,
  put_back_after: u8,
) with scenarios {
  scenarios.run(main.main, autostart: false, () => {
    editor = add_after_move("Zed")
    stall_rescue()
    end_by(editor, ending)
    wait(Duration.from_seconds(put_back_after % 55))
    is_put_back = each(true, false)
    if is_put_back {
      write_file("family.json", martins_with([]))
      expect editor.wait_for_exit(3s) is not none
    } else {
      expect editor.wait_for_exit(Duration.from_seconds(60 - put_back_after % 55)) is not none
    }

    expect (read_file("family.json") == martins_with(["Zed"])) == is_put_back
    expect has_printed_chart(editor) == not is_put_back
    problem = `"gave up waiting for the disk"`
    expect editor.stderr() == if is_put_back { "" } else { words_after_print(problem) }
  })
}
