// kinship FILE
//
// Edits the family chart in FILE, and names the nearest collateral heirs of anyone on it.
import cli
import io
import screen_io { ScreenIo }
import terminal
import extra/term_ui as ui
import ./app { App }
import ./chart { Chart }
import ./chart_file
import ./view

// Edits the family chart in FILE, which is created if it's missing.
data Options { file: cli.File }

Options is cli.Cli { file as "FILE" }

// How long the program has to finish after a signal such as SIGTERM.
const time_to_stop = 5s

fn load(path: Path) -> Chart {
  bytes = io.read(path) catch io.Error { reason: :missing, .. } { return Chart.new() }
  if bytes.is_empty() { Chart.new() } else { chart_file.decode(bytes) }
}

// Takes over the terminal, runs the view until it ends, and then puts the terminal back.
fn run_on_screen(edit app: App) -> ui.Ending {
  (ending, received) = terminal.full_screen(time_to_stop, screen => with ScreenIo = screen.io() {
    ui.run(edit app, (edit draft, edit provider) => with ui.View = edit provider {
      view.show(edit draft)
    })
  })

  // If a signal stopped the program, it exits by that signal once main has returned.
  if received is some(signal) { Signals.exit_with_signal(signal) }
  ending
}

fn main() -> u8 {
  options = cli.read<Options>("kinship") catch e { return cli.report(e) }
  family = load(options.file.path()) catch e {
    return io.report(1, "kinship: can't open the chart: {e}")
  }

  var app = App.new(family)
  ending = run_on_screen(edit app) catch e {
    return io.report(1, "kinship: can't use the terminal: {e}")
  }

  match ending {
    :quit => 0
    :interrupted => 130  // as a shell reports Ctrl-C
  }
}
