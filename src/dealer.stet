// Picks a position that makes a good case, and sets its par.
import random
import ./game { Game }
import ./hints
import ./levels { Level }
import ./window { Marks, Position, is_same_upside_down }

// Fewer than three primes make a dull window, and more than four leave it with few look-alikes. One
// that looks the same upside down would make each number a suspect twice over.
fn is_worth_showing(marks: Marks) -> Bool {
  3 <= marks.count(is_prime => is_prime) <= 4 and marks.reversed() != marks[..]
}

// The same level and seed always give the same case.
pub fn deal(level: Level, seed: u64) -> Game {
  claim result.notebook.level == level and result.bill == 0
  claim result.notebook.suspects.size >= level.crowd
  claim 3 <= result.notebook.marks.count(is_prime => is_prime) <= 4
  claim not is_same_upside_down(result.notebook.marks)

  // So a count of positions is also a count of numbers, and the names never repeat.
  claim every a in result.notebook.suspects {
    every b in result.notebook.suspects { a.number != b.number or a == b }
  }

  var rng = random.new(seed)
  loop {
    number = rng.between(window.first_center, level.last)
    facing = rng.choice(level.facings()) else panic("a level has a facing")
    truth = Position { number, facing }
    if not is_worth_showing(truth.marks()) { continue }
    dealt = Game.at(level, truth) else panic("it's within the level, and has primes")
    prove not is_same_upside_down(dealt.notebook.marks)
    prove every a in dealt.notebook.suspects {
      every b in dealt.notebook.suspects { a.number != b.number or a == b }
    } by {
      window.two_facings_need_symmetry(a, b, dealt.notebook.marks)
    }

    if dealt.notebook.suspects.size >= level.crowd { return dealt }
  }
}

// What a player would pay for every test that the hints suggest, and then for the last name.
pub fn par(take trial: Game) -> Int {
  claim result > 0

  while hints.suggest(trial.notebook) is some(test) { _ = trial.buy(test) }
  trial.bill + game.names_price
}
