// One task makes all the saves of the chart's file, in turn. So whoever asks for one can stop
// waiting, as the screen does at a signal, while the save goes on. A save that was dropped instead
// would keep its lock until the disk answered, and the next would have to start again.
import tasks
import server/mailbox
import ./app { App }
import ./sheet { Sheet }
import ./storage { Problem, Storage }

// How often a save that failed is asked for again, on the screen and at the end.
pub const retry_interval = 2s

pub data Revision { sheet: Frozen<Sheet>, number: Int }

// Each reply is why that revision isn't saved, if it isn't.
pub shared port Saver = mailbox.Mailbox<Revision, Problem?>

// Makes the saves that are asked for, until it's canceled.
pub fn serve(path: Path, take file: Storage) {
  mailbox.serve(Saver, revision => file.save(path, revision.sheet.family, revision.number))
}

// Waits until the chart is saved, and otherwise returns why it isn't.
pub fn save(app: App, time_limit: Duration = forever) -> Problem? {
  revision = Revision { sheet: app.sheet, number: app.revision }
  tasks.limit_waits(time_limit, () => mailbox.call(Saver, revision)) catch _ { :unanswered }
}
