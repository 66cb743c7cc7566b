// A tour that's kept in a file. Each change is saved before its reply is handed out.
import file_changes { Snapshot }
import io
import json
import ./commands
import ./route
import ./session { Reply }
import ./tour { Record, Tour }

// Every move costs a coin, ends a case or writes in an even cell, so no tour comes near this. It
// only keeps a mistaken FILE, such as a film, from being read into memory.
const max_file_bytes = 1_000_000

pub type SavedTour {
  path: Path,
  seen: Snapshot,  // what this game last read from the file, or wrote to it
  pub readonly tour: Tour,
}

pub data NotATour { path: Path }

pub NotATour is Shown {
  fn text(self) -> LogLine { "{@path}: this isn't a saved tour" }
}

// A save failed, and the file may not be as it was.
pub data Unconfirmed { cause: io.Error }

pub Unconfirmed is Shown {
  fn text(self) -> LogLine {
    "{@cause}, and the last change may or may not have been kept"
  }
}

fn may_hold(path: Path, contents: [u8]) -> Bool {
  now = file_changes.snapshot(path, max_file_bytes) catch _ { return true }
  now.bytes is some(found) and found == contents
}

// Fails if the file has changed since it was seen, so that two games can't erase each other's
// moves.
fn save(path: Path, seen: Snapshot, record: Record) -> Snapshot {
  claim before Snapshot.replace_if_unchanged(_, to, bytes) {
    to == path and json.means_as_saved(bytes, record)
  }

  claim if succeeds { last Snapshot.replace_if_unchanged returned _ }

  contents = "{json.encode(record)}\n".into_bytes()
  saved = Snapshot { bytes: contents }
  seen.replace_if_unchanged(path, contents) catch e {
    if e.reason == :changed or not may_hold(path, contents) { fail e }

    // A save can fail after it has replaced the file, as in its last sync, so try to finish it.
    // Putting the old bytes back could erase the same move by another game.
    saved.replace_if_unchanged(path, contents) catch _ { fail Unconfirmed { cause: e } }
  }

  saved
}

pub fn SavedTour.start(path: Path, number: route.Number) -> SavedTour {
  claim if succeeds {
    last save(to, _, record) returned _ and to == path and record == result.tour.record
  }

  claim if succeeds { result.path == path and result.tour.record.tour == number }

  started = Tour(number)
  SavedTour { path, seen: save(path, Snapshot { bytes: none }, started.record), tour: started }
}

// Returns none if there's no such file.
pub fn SavedTour.load(path: Path) -> SavedTour? {
  claim never uses files except [files.read]
  claim if succeeds and result is some(loaded) {
    loaded.path == path and any file_changes.snapshot(from, _) returned seen {
      from == path
        and json.decode_saved<Record>(seen.bytes else []) returns record
        and record == loaded.tour.record
    }
  }

  seen = file_changes.snapshot(path, max_file_bytes)
  record = json.decode_saved<Record>(try seen.bytes) catch _ { fail NotATour { path } }
  SavedTour { path, seen, tour: Tour.replay(record) else fail NotATour { path } }
}

// If the move can't be saved, it hasn't been made.
pub fn SavedTour.respond(edit self, line: [u8]) -> Reply {
  require not @tour.is_finished()
  claim @path == old @path
  claim if fails { identical(self, old self) }
  claim if succeeds {
    last Tour.respond(_, typed) returned reply and typed == line and reply == result
  }

  // A move that's answered has been made, and whatever it changed has been saved.
  claim if succeeds and commands.parse(line) returns command {
    tour.is_step(command, old @tour, @tour)
  }

  claim if succeeds and not identical(@tour, old @tour) {
    last save(to, _, record) returned _ and to == @path and record == @tour.record
  }

  var next = copy @tour
  reply = next.respond(line)
  if next.record != @tour.record {
    @seen = save(@path, @seen, next.record)
    @tour = next
  }

  reply
}
