// Lost on the Spiral: a number detective puzzle that reads and prints whole lines.
import cli
import io
import ./dealer
import ./game { Game }
import ./levels { Level }
import ./screen
import ./session { Session }

// Nothing else asks for the true position, and carry_out does so only on a win or giving up.
claim never uses Game.solution except [Session.carry_out]

// Find out where you are standing on the prime spiral.
data Options {
  level: Level = :normal,  // how much of the spiral you may be lost in
  case: u64?,              // which case to play, if not a random one
}

Options is cli.Cli { level as "-l --level", case as "-c --case NUMBER" }

// Plays until the case is closed or the input ends.
fn play(level: Level, seed: u64) {
  // No line is played once the case has ended.
  claim before Session.respond(_, _) {
    every Session.respond(_, _) returned reply { not reply.is_last }
  }

  dealt = dealer.deal(level, seed)
  var session = Session(dealt), input = io.stdin()
  Console.print("{screen.briefing(dealt.notebook, seed, session.par)}\n")
  while input.read_line() is some(line) {
    if line.trim().is_empty() { continue }
    reply = session.respond(line)
    Console.print("{reply.text}\n")
    if reply.is_last { return }
  }
}

fn main() -> u8 {
  options = cli.read<Options>("spiral") catch e { return cli.report(e) }
  seed = options.case else u64(Random.below(1_000_000))
  play(options.level, seed) catch e { return io.report(1, "spiral: {e}") }
  0
}
