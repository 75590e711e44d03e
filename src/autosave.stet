// Saves each edit at once, while the screen is shown. If that fails, it says so and keeps trying.
import extra/term_ui as ui
import extra/tui { Style }
import ./app { App }
import ./saver
import ./storage { Problem }

// The screen reads no keys while it waits for a save, not even those that end the program. So it
// only waits this long, and hardly at all once the disk is known to have stalled.
const wait_for_save = 10s
const wait_when_stalled = 100ms

const alarm = Style { color: :white, background: :red, bold: true }

// The problem is why the last save failed, if it did.
pub data Autosave { problem: Problem? = none }

// This is part of the view, so it runs again after every key.
pub fn Autosave.run(edit self, app: App) {
  if ui.has_changed("revision", "{app.revision}") { @save(app) }
  if @problem is some(problem) {
    ui.text("Not saved: {problem.message()}", style: alarm)
    ui.text("Quitting will keep a copy, in the folder where you started.", style: alarm)
    if ui.every("retry", saver.retry_interval) { @save(app) }
  }
}

fn Autosave.save(edit self, app: App) {
  time_limit = if @problem is some(:unanswered) { wait_when_stalled } else { wait_for_save }
  @problem = saver.save(app, time_limit)
}
