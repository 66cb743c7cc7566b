// One case: the hidden position, the player's notebook and the bill.
import ./clues { Clue, Test, repeats }
import ./hints { is_one_number, left_by, separates }
import ./levels { Level, allows }
import ./notebook { Entry, Notebook }
import ./primes { is_prime }
import ./window { Center, Marks, Position, shows }

pub const hint_price = 1
pub const wrong_guess_price = 3
pub const names_price = 4

// The most suspects whose names can be bought.
pub const max_names = 8

pub type Game {
  truth: Position,
  pub readonly notebook: Notebook,
  pub readonly bill: Int = 0,
  pub readonly hints_given: List<Test> = [],
  pub readonly has_names: Bool = false,
}
  claim @notebook.suspects.has(@truth)
  claim shows(@truth, @notebook.marks)
  // A prime in the window is what makes every case solvable.
  claim @notebook.marks.has(true)
  claim @bill >= 0
  // The bill is the price of what the player holds, and they hold nothing twice.
  claim @bill
    == @notebook.entries.sum(entry => price_of(entry.clue, @notebook.marks))
      + @hints_given.size * hint_price
      + if @has_names { names_price } else { 0 }
  claim every later in 0..@notebook.entries.size {
    every earlier in 0..later {
      not repeats(@notebook.entries[later].clue, @notebook.entries[earlier].clue)
    }
  }
  claim @hints_given.all_distinct(test => test)

spec fn price_of(clue: Clue, marks: Marks) -> Int {
  match clue {
    :answered(test, _) => test.price(marks)
    :wrong_guess(_) => wrong_guess_price
  }
}

// Whether the clue has been added to the notebook, and only the bill has changed with it.
pub spec fn has_learned(before: Game, after: Game, clue: Clue) -> Bool {
  entry = Entry { clue, before: before.notebook.suspects.size, after: after.notebook.suspects.size }
  after.notebook.entries == before.notebook.entries + [entry]
    and after.notebook.level == before.notebook.level
    and identical(after, Game { ..before, notebook: after.notebook, bill: after.bill })
}

// Whether what was just paid, plus the cost of guessing from here on, is within the earlier cost.
spec fn keeps_to_quote(before: Game, after: Game) -> Bool {
  quote = before.guessing_cost() else return true
  after.guessing_cost() is some(rest) and rest >= 0 and after.bill - before.bill + rest <= quote
}

// Returns none if the level has no such position, or its window has no prime.
pub fn Game.at(level: Level, truth: Position) -> Game? {
  claim if result is some(game) {
    game.truth == truth and game.notebook.level == level and game.bill == 0
  }

  claim if result is some(game) {
    game.notebook.entries.is_empty() and game.hints_given.is_empty() and not game.has_names
  }

  claim (result is not none) == (allows(level, truth) and truth.marks().has(true))

  marks = truth.marks()
  if truth.number > level.last or not level.facings().has(truth.facing) { return none }
  if not marks.has(true) { return none }
  Game { truth, notebook: Notebook(level, marks) }
}

pub fn Game.buy(edit self, test: Test) -> Int {
  claim @truth == old @truth and result == test.answer_at(@truth)
  claim @notebook.has_answer(test)

  // A hint's figures come true, and following it always gets the player somewhere.
  claim @notebook.suspects.size == left_by(test, result, old @notebook.suspects)
  claim if separates(test, old @notebook.suspects) {
    @notebook.suspects.size < old @notebook.suspects.size
  }

  claim if (old @notebook).has_answer(test) {
    identical(self, old self)
  } else {
    has_learned(old self, self, :answered(test, result))
  }

  claim @bill
    == old @bill + if (old @notebook).has_answer(test) { 0 } else { test.price(@notebook.marks) }

  // The price is read off the marks, but it's the right one for the number that's really there.
  claim (old @notebook).has_answer(test)
    or @bill - old @bill == match test {
      :factor(cell) if @truth.number_in(cell) % 2 == 0 => 0
      :factor(cell) if is_prime(@truth.number_in(cell)) => 12
      :factor(_) => 1
      :difference(_, _) => 3
    }

  if test is :factor(cell) {
    proof window.marks_show_even_cells(@truth, @notebook.marks, cell)
  }

  answer = test.answer_at(@truth)

  // The suspects that fit the new clue are those that give this answer.
  proof count_same(
    @notebook.suspects,
    suspect => Clue.answered(test, answer).fits(suspect),
    suspect => test.answer_at(suspect) == answer,
  )
  if not @notebook.has_answer(test) {
    @bill += test.price(@notebook.marks)
    @notebook.record(:answered(test, answer))
  }

  answer
}

pub fn Game.has_guessed(self, number: Int) -> Bool {
  claim result
    == any entry in @notebook.entries { entry.clue is :wrong_guess(tried) and tried == number }

  @notebook.entries.any(entry => entry.clue == :wrong_guess(number))
}

// Returns whether the guess is right.
pub fn Game.guess(edit self, number: Int) -> Bool {
  claim @truth == old @truth and result == (number == @truth.number)
  claim result or @has_guessed(number)
  claim if result or (old self).has_guessed(number) {
    identical(self, old self)
  } else {
    has_learned(old self, self, :wrong_guess(number))
  }

  claim @bill
    == old @bill + if result or (old self).has_guessed(number) { 0 } else { wrong_guess_price }

  // Guessing one of the names never leads to more than a hint said that it could cost.
  claim if @notebook.suspects.size < old @notebook.suspects.size { keeps_to_quote(old self, self) }

  if number == @truth.number { return true }
  if not @has_guessed(number) {
    @bill += wrong_guess_price
    @notebook.record(:wrong_guess(number))
  }

  false
}

pub fn Game.hint(edit self) -> Test? {
  claim @truth == old @truth and identical(@notebook, old @notebook)
  claim result == hints.suggest(@notebook)
  claim match result {
    some(test) => separates(test, @notebook.suspects) and @hints_given.has(test)
    none => is_one_number(@notebook.suspects)
  }

  claim if result is some(test) and not (old @hints_given).has(test) {
    @hints_given == old @hints_given + [test] and @has_names == old @has_names
  } else {
    identical(self, old self)
  }

  claim @bill
    == old @bill
      + if result is some(test) and not (old @hints_given).has(test) { hint_price } else { 0 }

  test = try hints.suggest(@notebook)
  if not @hints_given.has(test) {
    @bill += hint_price
    @hints_given.push(test)
  }

  test
}

// Returns false if there are still too many suspects to name.
pub fn Game.buy_names(edit self) -> Bool {
  claim @truth == old @truth and identical(@notebook, old @notebook)
  claim @hints_given == old @hints_given
  claim result == (@notebook.suspects.size <= max_names)
    and @has_names == (result or old @has_names)
  claim @bill == old @bill + if result and not old @has_names { names_price } else { 0 }
  claim keeps_to_quote(old self, self)

  if @notebook.suspects.size > max_names { return false }
  if not @has_names { @bill += names_price }
  @has_names = true
  true
}

// The most that it can cost to win by guessing from the names, or none if those aren't for sale.
fn Game.guessing_cost(self) -> Int? {
  count = @notebook.suspects.size
  if count > max_names { return none }
  (count - 1) * wrong_guess_price + if @has_names { 0 } else { names_price }
}

// The most that guessing from the names can cost, if that's less than the test's price.
pub fn Game.cheaper_guessing(self, test: Test) -> Int? {
  // Guessing is advised exactly when the names and every wrong guess cost less than the test.
  spec left = @notebook.suspects.size
  spec worst = 3 * (left - 1) + if @has_names { 0 } else { 4 }
  claim (result is not none) == (left <= 8 and worst < test.price(@notebook.marks))
  claim if result is some(cost) { cost == worst }

  cost = try @guessing_cost()
  if cost < test.price(@notebook.marks) { cost } else { none }
}

// For the end of a case only.
pub fn Game.solution(self) -> Position { @truth }
