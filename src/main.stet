// kinship FILE
//
// Edits the family chart in FILE, and names the nearest collateral heirs of anyone on it.
import cli
import file_changes
import io
import screen_io { ScreenIo }
import sockets
import tasks
import terminal
import extra/term_ui as ui
import extra/tui { Style }
import server/mailbox
import ./app { App }
import ./saver { Saver }
import ./shutdown
import ./storage
import ./view

// Edits the family chart in FILE, which is created if it's missing.
data Options { file: cli.File }

Options is cli.Cli { file as "FILE" }

// The screen reads no keys while it waits for a save, not even those that end the program. So it
// only waits this long, and hardly at all once the disk is known to have stalled.
const wait_for_save = 10s
const wait_when_stalled = 100ms

const alarm = Style { color: :white, background: :red, bold: true }

// The file is only ever replaced by the call that first checks that nobody else has changed it,
// and a rescue is only written by the one that refuses a name that's taken.
claim never uses files except [
  file_changes.snapshot,
  file_changes.Snapshot.replace_if_unchanged,
  io.save_new,
]

// The problem is why the last save failed, if it did.
type State { app: App, problem: storage.Problem? = none }

fn State.save(edit self) {
  time_limit = if @problem is some(:unanswered) { wait_when_stalled } else { wait_for_save }
  @problem = saver.save(@app, time_limit)
}

// Saves each edit at once. If that fails, it says so and keeps trying.
fn autosave(edit state: State) {
  if ui.has_changed("revision", "{state.app.revision}") { state.save() }
  if state.problem is some(problem) {
    ui.text("Not saved: {problem.message()}", style: alarm)
    ui.text("Quitting will keep a copy, in the folder where you started.", style: alarm)
    if ui.every("retry", saver.retry_interval) { state.save() }
  }
}

// Takes over the terminal, runs the view until it ends, and then puts the terminal back.
fn run_on_screen(edit state: State) -> ui.Ending {
  (ending, received) = terminal.full_screen(
    shutdown.time_to_stop,
    screen => with ScreenIo = screen.io() {
      ui.run(edit state, view.options, (edit draft, edit provider) => with ui.View = edit provider {
        view.show(edit draft.app)
        autosave(edit draft)
      })
    },
  )

  // If a signal stopped the program, it exits by that signal once main has returned.
  if received is some(signal) { Signals.exit_with_signal(signal) }
  ending
}

// Runs the editor to its end, and returns the exit code.
fn edit_chart(edit state: State) -> u8 {
  ending = run_on_screen(edit state) catch e {
    Log.line("kinship: can't use the terminal: {e}")
    _ = shutdown.keep_edits(state.app)
    return 1
  }

  if shutdown.keep_edits(state.app) is not :saved { return 1 }
  match ending {
    :quit => 0
    :interrupted => 130  // as a shell reports Ctrl-C
  }
}

fn main() -> u8 {
  // A print is lost with the terminal, so it's only for a chart that no new file could take.
  claim before Console.print(_) { io.save_new called }

  options = cli.read<Options>("kinship") catch e { return cli.report(e) }
  path = options.file.path()
  (opened, family) = storage.open(path) catch e {
    return io.report(1, "kinship: can't open the chart: {e}")
  }

  var state = State { app: App.new(family) }

  // The screen takes these signals while it's shown. After that, they mustn't stop the last save.
  sockets.ignore_signals([:int, :term, :hup, :quit], () => with Saver = mailbox.new() {
    tasks.cancel_when(() => edit_chart(edit state), () => saver.serve(path, opened))
  })
}
