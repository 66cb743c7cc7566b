// The command for Lost on the Spiral. It reads the options and the player's lines, and prints.
import cli
import io
import ./dealer
import ./game { Game }
import ./levels { Level }
import ./route
import ./saved_tour { SavedTour }
import ./screen
import ./session { Session }
import ./tour { Tour }

// Nothing else asks for the true position, and these two do so only as a case is won or lost.
claim never uses Game.solution except [Session.carry_out, Session.concede]
claim never uses Session.concede except [Session.carry_out, Tour.carry_out]

// Only resuming a tour adds a surcharge.
claim never uses Tour.charge_as_before except [Tour.replay]

// A tour is played only through its file, and nothing else writes a file.
claim never uses Tour.respond except [SavedTour.respond]
claim never uses files except [files.read, saved_tour.save]

// So the claim on take_tour covers every new tour.
claim never uses SavedTour.start except [take_tour]

// Find out where you are standing on the prime spiral.
data Options {
  level: Level?,    // how much of the spiral you may be lost in, if not normal
  case: u64?,       // which case or tour to play, if not a random one
  file: cli.File?,  // play five cases on one purse, and keep them in FILE
}
  where file is none or level is none, "--tour can't be used with --level",
    file is none or (case else 0) <= route.last_number,
    "a tour's --case has to be from 0 to 999,999"

Options is cli.Cli {
  level as "-l --level", case as "-c --case NUMBER", file as "--tour FILE"
}

// The next line that isn't blank, or none at the end of the input.
fn next_line(edit input: io.Reader) -> List<u8>? {
  loop {
    line = try input.read_line()
    if not line.trim().is_empty() { return line }
  }
}

// A single case saves nothing, so playing on unseen does no harm. It leaves lost output to the
// runtime, which ends it quietly with 141 at a closed pipe, and otherwise with 101 when it's over.
fn show_unchecked(text: Str) { Console.print("{text}\n") }

// A tour saves each move, so playing on unseen would spend the purse for good. This fails as soon
// as the text can't be written, and the game then exits with 1.
fn show_or_fail(text: Str) { io.write_stdout("{text}\n\n") }

// Plays until the case is closed or the input ends.
fn play_case(level: Level, seed: u64) {
  // No line is played once the case has ended.
  claim before Session.respond(_, _) {
    every Session.respond(_, _) returned reply { not reply.is_last }
  }

  dealt = dealer.deal(level, seed)
  var session = Session(dealt), input = io.stdin()
  show_unchecked(screen.briefing(dealt.notebook, seed, session.par))
  while next_line(edit input) is some(line) {
    reply = session.respond(line)
    show_unchecked(reply.text)
    if reply.is_last { return }
  }
}

// Plays until the tour is finished, the player quits, the input ends or the output is lost.
fn play_tour(take saved: SavedTour, greeting: Str) {
  // No line is played after quitting, or after a move that couldn't be saved.
  claim before SavedTour.respond(_, _) {
    SavedTour.respond never failed
      and every SavedTour.respond(_, _) returned reply { not reply.is_last }
  }

  // A line is played only once the greeting and every earlier reply have been written.
  claim before SavedTour.respond(_, _) {
    io.write_stdout never failed and io.write_stdout.calls.size == SavedTour.respond.calls.size + 1
  }

  // Lost output is never passed over, even if it was the last reply.
  claim if succeeds {
    io.write_stdout never failed and io.write_stdout.calls.size == SavedTour.respond.calls.size + 1
  }

  var input = io.stdin()
  show_or_fail(greeting)
  while not saved.tour.is_finished() and next_line(edit input) is some(line) {
    reply = saved.respond(line)
    show_or_fail(reply.text)
    if reply.is_last { return }
  }
}

// Resumes the tour in the file, or starts one there.
fn take_tour(path: Path, wanted: route.Number?) {
  // A new tour is the one that was chosen, or else one whose two easy cases have different marks.
  claim before SavedTour.start(_, started) {
    match wanted {
      some(chosen) => started == chosen
      none => dealer.deal(:easy, u64(10 * started + 1)).notebook.marks
        != dealer.deal(:easy, u64(10 * started + 2)).notebook.marks
    }
  }

  saved = SavedTour.load(path) else {
    started = SavedTour.start(path, wanted else route.random_number())
    return play_tour(started, started.tour.opening())
  }

  number = saved.tour.record.tour
  if wanted is some(other) and other != number {
    fail cli.invalid("spiral", "--case is {other}, but the saved tour is {number}")
  }

  play_tour(saved, saved.tour.recap())
}

fn run() {
  options = cli.read<Options>("spiral")
  if options.file is some(file) {
    return take_tour(file.path(), options.case.map(case => Int(case)))
  }

  play_case(options.level else :normal, options.case else u64(Random.below(1_000_000)))
}

fn main() -> u8 {
  run() catch e {
    return match e {
      cli.Error(mistake) => cli.report(mistake)
      io.Error(reason) => io.report(1, "spiral: {reason}")
      saved_tour.NotATour(reason) => io.report(1, "spiral: {reason}")
      saved_tour.Unconfirmed(reason) => io.report(1, "spiral: {reason}")
    }
  }

  0
}
