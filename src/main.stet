// kinship FILE
//
// Edits the family chart in FILE, and names the nearest collateral heirs of anyone on it.
//
// While the screen is shown, autosave.stet asks for the saves, and afterwards shutdown.stet does.
// Both ask the one task in saver.stet, which writes through storage.stet.
import cli
import file_changes
import io
import screen_io { ScreenIo }
import sockets
import tasks
import terminal
import extra/term_ui as ui
import server/mailbox
import ./app { App }
import ./autosave { Autosave }
import ./saver { Saver }
import ./shutdown
import ./storage
import ./view

// Edits the family chart in FILE, which is created if it's missing.
data Options { file: cli.File }

Options is cli.Cli { file as "FILE" }

// The file is only ever replaced by the call that first checks that nobody else has changed it,
// and a rescue is only written by the one that refuses a name that's taken.
claim never uses files except [
  file_changes.snapshot,
  file_changes.Snapshot.replace_if_unchanged,
  io.save_new,
]

type State { app: App, autosave: Autosave = Autosave {} }

// Takes over the terminal, runs the view until it ends, and then puts the terminal back.
fn run_on_screen(edit state: State) -> ui.Ending {
  (ending, received) = terminal.full_screen(
    shutdown.time_to_stop,
    screen => with ScreenIo = screen.io() {
      ui.run(edit state, view.options, (edit draft, edit provider) => with ui.View = edit provider {
        view.show(edit draft.app)
        draft.autosave.run(draft.app)
      })
    },
  )

  // If a signal stopped the program, it exits by that signal once main has returned.
  if received is some(signal) { Signals.exit_with_signal(signal) }
  ending
}

// Runs the editor to its end, and returns the exit code.
fn edit_chart(edit state: State) -> u8 {
  ending = run_on_screen(edit state) catch e {
    Log.line("kinship: can't use the terminal: {e}")
    _ = shutdown.keep_edits(state.app)
    return 1
  }

  if shutdown.keep_edits(state.app) is not :saved { return 1 }
  match ending {
    :quit => 0
    :interrupted => 130  // as a shell reports Ctrl-C
  }
}

fn main() -> u8 {
  // A print is lost with the terminal, so it's only for a chart that no new file could take.
  claim before Console.print(_) { io.save_new called }

  options = cli.read<Options>("kinship") catch e { return cli.report(e) }
  path = options.file.path()
  (opened, family) = storage.open(path) catch e {
    return io.report(1, "kinship: can't open the chart: {e}")
  }

  var state = State { app: App.new(family) }

  // The screen takes these signals while it's shown. After that, they mustn't stop the last save.
  sockets.ignore_signals([:int, :term, :hup, :quit], () => with Saver = mailbox.new() {
    tasks.cancel_when(() => edit_chart(edit state), () => saver.serve(path, opened))
  })
}
