// These tests run the real main on a fake terminal. Time is simulated, so waiting takes no time.
import sockets { FakeSignals }
import system { FakeDisk, FakeEnv, FakeLog, FakeStdin, FakeStdout }
import unix { FakeTerminal }
import ./families { family_of }

with Env = FakeEnv { vars: Map(), arguments: ["family.json"] },
  Fs, Disk = FakeDisk.new(),
  Log = FakeLog.new(),
  Signals = FakeSignals.new(),
  Stdin = FakeStdin { input: [], stays_open: true },
  Stdout, Console = FakeStdout.new(),
  Terminal = FakeTerminal.new()

test "it shows the chart in the file, and q puts the terminal back" {
  // If the q were lost, the program would rightly keep running.
  run_as_written()
  Fs.files["family.json"] = copy chart_file.encode(family_of("Annabel")).bytes
  Stdin.after(2s, "q")
  expect main() == 0 and Terminal.mode is :normal
  expect Stdout.out.contains("Annabel")
}

test "Ctrl-C isn't a success" {
  run_as_written()
  Stdin.after(1s, "\x03")
  expect main() == 130
}

test "the terminal is put back after SIGTERM" {
  run_as_written()  // If the signal were lost, the program would rightly keep running.
  Signals.after(1s, :term)
  _ = main()
  expect Terminal.mode is :normal and Signals.exit_signal == :term
}

test "a file that isn't a chart is refused, and left alone" {
  run_as_written()
  Fs.files["family.json"] = copy "shopping list".bytes
  expect main() == 1 and Fs.files["family.json"] == "shopping list"
  expect Log.lines.any(line => line.contains("can't open the chart"))
}

test "it says so if there's no terminal" {
  run_as_written()
  Terminal.attached = false
  expect main() == 1 and Log.lines.any(line => line.contains("can't use the terminal"))
}
