// A tour that's kept in a file. Each change is saved before its reply is handed out.
import file_changes { Snapshot }
import io
import json
import ./session { Reply }
import ./tour { Record, Tour }

// Every move costs a coin or ends a case, so no tour comes near this. It only keeps a mistaken
// FILE, such as a film, from being read into memory.
const max_file_bytes = 1_000_000

pub type SavedTour {
  path: Path,
  seen: Snapshot,  // what this game last read from the file, or wrote to it
  pub readonly tour: Tour,
}

pub data NotATour { path: Path }

pub NotATour is Shown {
  fn text(self) -> LogLine { "{@path}: this isn't a saved tour" }
}

// A save failed, and the file may not be as it was.
pub data Unconfirmed { cause: io.Error }

pub Unconfirmed is Shown {
  fn text(self) -> LogLine {
    "{@cause}, and the last change may or may not have been kept"
  }
}

fn may_hold(path: Path, contents: [u8]) -> Bool {
  now = file_changes.snapshot(path, max_file_bytes) catch _ { return true }
  now.bytes is some(found) and found == contents
}

// Fails if the file has changed since it was seen, so that two games can't erase each other's
// moves.
fn save(path: Path, seen: Snapshot, record: Record) -> Snapshot {
  contents = "{json.encode(record)}\n".into_bytes()
  saved = Snapshot { bytes: contents }
  seen.replace_if_unchanged(path, contents) catch e {
    if e.reason == :changed or not may_hold(path, contents) { fail e }

    // A save can fail after it has replaced the file, as in its last sync, so try to finish it.
    // Putting the old bytes back could erase the same move by another game.
    saved.replace_if_unchanged(path, contents) catch _ { fail Unconfirmed { cause: e } }
  }

  saved
}

pub fn SavedTour.start(path: Path, number: tour.Number) -> SavedTour {
  started = Tour(number)
  SavedTour { path, seen: save(path, Snapshot { bytes: none }, started.record), tour: started }
}

// Returns none if there's no such file.
pub fn SavedTour.load(path: Path) -> SavedTour? {
  seen = file_changes.snapshot(path, max_file_bytes)
  record = json.decode_saved<Record>(try seen.bytes) catch _ { fail NotATour { path } }
  SavedTour { path, seen, tour: Tour.replay(record) else fail NotATour { path } }
}

// If the move can't be saved, it hasn't been made.
pub fn SavedTour.respond(edit self, line: [u8]) -> Reply {
  var next = copy @tour
  reply = next.respond(line)
  if next.record != @tour.record {
    @seen = save(@path, @seen, next.record)
    @tour = next
  }

  reply
}
