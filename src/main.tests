// These tests give the real main all of its keys beforehand, on a fake terminal, and look at what's
// left when it returns. Time is simulated, so waiting takes no time. A test that has to act while
// the editor runs needs the simulated machine in editors.tests, and goes in autosave.tests,
// shutdown.tests, stalled_disks.tests or escape_key.tests.
import sockets { FakeSignals }
import system { FakeDisk, FakeEnv, FakeLog, FakeStdin, FakeStdout }
import unix { FakeTerminal }
import ./chart_file
import ./families { family_of }
import ./screens { dating }
import ./wording

with Env = FakeEnv { vars: Map(), arguments: ["family.json"] },
  Fs, Disk = FakeDisk.new(),
  Log = FakeLog.new(),
  Signals = FakeSignals.new(),
  Stdin = FakeStdin { input: [], stays_open: true },
  Stdout, Console = FakeStdout.new(),
  Terminal = FakeTerminal.new()

test "it shows the chart in the file, and q puts the terminal back" {
  // If the q were lost, the program would rightly keep running.
  run_as_written()
  Fs.files["family.json"] = copy chart_file.encode(family_of("Annabel")).bytes
  Stdin.after(2s, "q")
  expect main() == 0 and Terminal.mode is :normal
  expect Stdout.out.contains("Annabel")
}

fn saved_names() -> List<Text> {
  chart_file.decode(Fs.files["family.json"]).people.values.map(person => Text(person.name))
}

test "a chart reopens as it was left" {
  run_as_written()
  Stdin.after(1s, "aAnn\rbBo\rq")
  expect main() == 0 and saved_names() == ["Ann", "Bo"]
  Stdin.after(1s, "/ann\rfCy\rq")
  expect main() == 0
  expect Fs.files["family.json"] == chart_file.encode(family_of("Ann born Bo; Ann full Cy"))
}

test "dates reopen as they were typed" {
  run_as_written()
  Stdin.after(1s, "aHugo\r{dating("1962", "<2020-03")}aHugo\r{dating("2000-02-29", "")}q")
  expect main() == 0
  Stdin.after(1s, "aAnn\rq")
  expect main() == 0 and Stdout.out.contains("Born 1962, died <2020-03")
  people = chart_file.decode(Fs.files["family.json"]).people.values
  expect people.filter_map(person => wording.whole_dates(person))
    == ["Born 1962, died <2020-03", "Born 2000-02-29"]
}

test "a file in which a living person has a date of death is refused, and left alone" {
  run_as_written()
  saved = `{"people":[{"id":1,"name":"Hugo","is_living":true,"died":"2020"}]}`
  Fs.files["family.json"] = copy saved.bytes
  expect main() == 1 and Fs.files["family.json"] == saved
  expect Log.lines.last()
    == "kinship: can't open the chart: person 1: nobody with a date of death can be living"
}

test "only looking doesn't write the file" {
  run_as_written()
  Stdin.after(1s, "q")
  expect main() == 0 and not Fs.files.has("family.json")
}

test "Ctrl-C isn't a success, but loses nothing" {
  run_as_written()
  Stdin.after(1s, "aAnn\r\x03")
  expect main() == 130 and saved_names() == ["Ann"]
}

test "a chart that can't be saved is printed at the end" {
  run_as_written()
  Fs.free_bytes = 0
  Stdin.after(1s, "aAnn\r")
  Stdin.after(9s, "q")
  expect main() == 1
  expect Stdout.out.contains("Not saved") and Stdout.out.contains(`"name": "Ann"`)
}

test "the last words say plainly why the chart isn't saved" {
  run_as_written()
  Fs.free_bytes = 0
  Stdin.after(1s, "aAnn\rq")
  expect main() == 1
  expect Log.lines.last()
    == `kinship: the chart isn't saved, so it's printed above: "family.json": the disk is full`
}

test "the terminal is put back after SIGTERM" {
  run_as_written()  // If the signal were lost, the program would rightly keep running.
  Signals.after(1s, :term)
  _ = main()
  expect Terminal.mode is :normal and Signals.exit_signal == :term
}

test "a file that isn't a chart is refused, and left alone" {
  run_as_written()
  Fs.files["family.json"] = copy "shopping list".bytes
  expect main() == 1 and Fs.files["family.json"] == "shopping list"
  expect Log.lines.any(line => line.contains("can't open the chart"))
}

test "it says so if there's no terminal" {
  run_as_written()
  Terminal.attached = false
  expect main() == 1 and Log.lines.any(line => line.contains("can't use the terminal"))
}

test "a file in which someone is their own ancestor is refused, and left alone" {
  run_as_written()
  saved = `
    {"people":[
    {"id":1,"name":"A","is_living":true,"born_to":[2]},
    {"id":2,"name":"B","is_living":true,"adoptions":[{"by":1,"kind":"full"}]}]}
    `
  Fs.files["family.json"] = copy saved.bytes
  expect main() == 1 and Fs.files["family.json"] == saved
  expect Log.lines.any(line => line.contains("nobody can be their own ancestor"))
}

test "it takes exactly one file" {
  run_as_written()
  Env.arguments = each<List<Text>>([], ["one.json", "two.json"])
  expect main() == 2
}
