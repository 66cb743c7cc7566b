// One case: the hidden position, the player's notebook and the bill.
import ./clues { Test }
import ./hints { is_one_number, separates }
import ./levels { Level, allows }
import ./notebook { Notebook }
import ./window { Center, Position, shows }

pub const hint_price = 1
pub const wrong_guess_price = 3
pub const names_price = 4

// The most suspects whose names can be bought.
pub const max_names = 8

pub type Game {
  truth: Position,
  pub readonly notebook: Notebook,
  pub readonly bill: Int = 0,
  pub readonly hints_given: List<Test> = [],
  pub readonly has_names: Bool = false,
}
  claim @notebook.suspects.has(@truth)
  claim shows(@truth, @notebook.marks)
  // A prime in the window is what makes every case solvable.
  claim @notebook.marks.has(true)

// Returns none if the level has no such position, or its window has no prime.
pub fn Game.at(level: Level, truth: Position) -> Game? {
  claim if result is some(game) {
    game.truth == truth and game.notebook.level == level and game.bill == 0
  }

  marks = truth.marks()
  if truth.number > level.last or not level.facings().has(truth.facing) { return none }
  if not marks.has(true) { return none }
  Game { truth, notebook: Notebook(level, marks) }
}

pub fn Game.buy(edit self, test: Test) -> Int {
  claim @truth == old @truth and result == test.answer_at(@truth)
  claim @notebook.has_answer(test)
  claim @bill
    == old @bill + if (old @notebook).has_answer(test) { 0 } else { test.price(@notebook.marks) }

  answer = test.answer_at(@truth)
  if not @notebook.has_answer(test) {
    @bill += test.price(@notebook.marks)
    @notebook.record(:answered(test, answer))
  }

  answer
}

pub fn Game.has_guessed(self, number: Int) -> Bool {
  @notebook.entries.any(entry => entry.clue == :wrong_guess(number))
}

// Returns whether the guess is right.
pub fn Game.guess(edit self, number: Int) -> Bool {
  claim @truth == old @truth and result == (number == @truth.number)
  claim result or @has_guessed(number)
  claim @bill
    == old @bill + if result or (old self).has_guessed(number) { 0 } else { wrong_guess_price }

  if number == @truth.number { return true }
  if not @has_guessed(number) {
    @bill += wrong_guess_price
    @notebook.record(:wrong_guess(number))
  }

  false
}

pub fn Game.hint(edit self) -> Test? {
  claim @truth == old @truth and identical(@notebook, old @notebook)
  claim match result {
    some(test) => separates(test, @notebook.suspects) and @hints_given.has(test)
    none => is_one_number(@notebook.suspects)
  }

  claim @bill
    == old @bill
      + if result is some(test) and not (old @hints_given).has(test) { hint_price } else { 0 }

  test = try hints.suggest(@notebook)
  if not @hints_given.has(test) {
    @bill += hint_price
    @hints_given.push(test)
  }

  test
}

// Returns false if there are still too many suspects to name.
pub fn Game.buy_names(edit self) -> Bool {
  claim @truth == old @truth and identical(@notebook, old @notebook)
  claim result == (@notebook.suspects.size <= max_names)
    and @has_names == (result or old @has_names)
  claim @bill == old @bill + if result and not old @has_names { names_price } else { 0 }

  if @notebook.suspects.size > max_names { return false }
  if not @has_names { @bill += names_price }
  @has_names = true
  true
}

// For the end of a case only.
pub fn Game.solution(self) -> Position { @truth }
