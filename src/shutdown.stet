// The last chance for edits that are still unsaved once the screen has closed:
// 1. The chart's own file gets a last try.
// 2. If that fails or is slow, a rescue file is written, while the chart's file is still tried.
//    Either disk may never answer, so this ends as soon as one file has the chart.
// 3. If neither takes it in time, the chart is printed.
import system
import tasks
import ./app { App }
import ./chart_file
import ./saver
import ./storage { Problem }

// After a signal such as SIGTERM, the program is killed once this has passed.
pub const time_to_stop = 60s

// This leaves time to print a chart that neither file has taken.
const time_to_keep_edits = time_to_stop - 1s

// How long the last try at the chart's file has to itself, before a rescue begins beside it.
const head_start = 2s

// Where the edits ended up. Standard error explains anything but `saved`.
pub type Outcome = saved | rescued | printed

type Rescue = written(name: Text) | unwritten(reason: LogLine)

pub fn keep_edits(app: App) -> Outcome {
  tasks.limit_waits(time_to_keep_edits, () => match saver.save(app, head_start) {
    none => :saved
    some(problem) => rescue_or_print(app, problem)
  })
}

// The problem is why the last try didn't save the chart.
fn rescue_or_print(app: App, problem: Problem) -> Outcome {
  contents = chart_file.encode(app.sheet.family)
  why_unsaved = system.unquoted_line(problem.message())

  // Whichever of these ends first cancels the other.
  (rescue, is_saved) = tasks.race(() => try_rescue(contents), () => retry_until_saved(app))
  match rescue {
    :written(name) => {
      Log.line(
        "kinship: the chart isn't saved, so a copy is in {system.unquoted_line(name)}: {why_unsaved}"
      )
      :rescued
    }
    :unwritten(_) if is_saved => :saved
    :unwritten(reason) => {
      // Only the chart's own file can still help, so it gets all the time that's left.
      if saver.save(app) is none { return :saved }
      Console.print(contents)
      Log.line("kinship: can't keep a copy: {reason}")
      Log.line("kinship: the chart isn't saved, so it's printed above: {why_unsaved}")
      :printed
    }
  }
}

fn try_rescue(contents: Str) -> Rescue {
  name = storage.rescue(contents) catch e { return :unwritten("{e}") }
  :written(name)
}

// Returns false if it's canceled or runs out of time first.
fn retry_until_saved(app: App) -> Bool {
  while tasks.sleep(saver.retry_interval) is :woke {
    if saver.save(app) is none { return true }
  }

  false
}
