// Keeps the file up to date with the chart, and never overwrites what this run hasn't seen.
//
// A plain call on a file blocks the whole program, and ignores signals and time limits. So each
// write goes through `cores.without_blocking`, in case its disk never answers. The rename that ends
// a write still blocks, because package.stet limits files. The owner accepts that (NOTES.md).
import cores
import file_changes { Snapshot }
import io
import ./chart { Chart }
import ./chart_file

pub type Storage {
  // What the file held when it was last read or written.
  known: Frozen<Snapshot>,
  // A write can fail after it has replaced the file, and that isn't someone else's change.
  attempted: Frozen<Snapshot>? = none,
  saved_revision: Int = 0,
}

// Why a chart isn't saved. A save is `unanswered` if whoever asked for it has stopped waiting, and
// then it may still succeed.
pub type Problem = changed | failed(Text) | unanswered

pub fn Problem.message(self) -> Str {
  match self {
    :changed => "another program has changed the file"
    :failed(reason) => reason
    :unanswered => "the file didn't answer in time, so its disk is slow or it's busy"
  }
}

// A file that's missing or empty is a new chart.
pub fn open(path: Path) -> (Storage, Chart) {
  known = file_changes.snapshot(path)
  family = if known.bytes is some(bytes) and not bytes.is_empty() {
    chart_file.decode(bytes)
  } else {
    Chart.new()
  }

  (Storage { known: Frozen.of(known) }, family)
}

// Returns why this revision isn't saved, if it isn't, and then it can be called again. Does nothing
// if it's already saved.
pub fn Storage.save(edit self, path: Path, family: Chart, revision: Int) -> Problem? {
  // A revision only counts as saved once it has been written, and otherwise there's a problem to
  // show.
  claim (result is none) == (@saved_revision == revision)
  claim if @saved_revision != old @saved_revision { Snapshot.replace_if_unchanged returned _ }

  if revision == @saved_revision { return none }
  @write(path, chart_file.encode(family)) catch e {
    return if e is io.Error { reason: :changed, .. } { :changed } else { :failed("{e}") }
  }

  @saved_revision = revision
  none
}

fn Storage.write(edit self, path: Path, bytes: [u8]) {
  if @attempted is some(attempt)
      and cores.without_blocking(() => file_changes.snapshot(path)).bytes == attempt.bytes {
    @known = attempt
  }

  written = Frozen.of(Snapshot { bytes: copy bytes })
  @attempted = written
  cores.without_blocking(() => @known.value.replace_if_unchanged(path, bytes))
  @known = written
  @attempted = none
}

// Saves a chart that its own file won't take to the first free rescue file in the working folder.
// Returns that file's name.
pub fn rescue(contents: Str) -> Text {
  claim io.save_new called
  claim if succeeds { io.save_new returned _ }

  var number = 1
  loop {
    path: Path = "kinship-unsaved-{number}.json"
    cores.without_blocking(
      () => io.save_new(path, contents)
    ) catch io.Error { reason: :exists, .. } {
      number += 1
      continue
    }

    return "{path.name() else panic("the path ends in a name")}"
  }
}
