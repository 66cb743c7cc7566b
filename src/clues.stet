// The tests that are for sale, and what their answers say about a position.
import ./primes { is_smallest_factor }
import ./window { Cell, Marks, Position }

// A difference is the first cell's number minus the second's.
pub type Test = factor(Cell) | difference(Cell, Cell)

pub type Clue = answered(Test, Int) | wrong_guess(Int)

pub fn Test.answer_at(self, position: Position) -> Int {
  claim match self {
    :factor(cell) => is_smallest_factor(result, position.number_in(cell))
    :difference(a, b) => position.number_in(b) + result == position.number_in(a)
  }

  match self {
    :factor(cell) => primes.smallest_factor(position.number_in(cell))
    :difference(a, b) => position.number_in(a) - position.number_in(b)
  }
}

pub const factor_price = 1
pub const difference_price = 3

// A prime's smallest factor is its own number, which all but solves the case.
pub const prime_factor_price = 12

// The briefing has already said which cells are even.
pub fn Test.is_free(self, marks: Marks) -> Bool {
  self is :factor(cell) and window.is_even(cell, marks)
}

pub fn Test.price(self, marks: Marks) -> Int {
  claim result >= 0 and (result == 0) == @is_free(marks)

  if @is_free(marks) { return 0 }
  match self {
    :factor(cell) => if marks[cell] { prime_factor_price } else { factor_price }
    :difference(_, _) => difference_price
  }
}

pub fn Clue.fits(self, position: Position) -> Bool {
  // The notebook's claims are all in terms of this function, so it needs a meaning of its own.
  claim result == match self {
    :answered(:factor(cell), factor) => is_smallest_factor(factor, position.number_in(cell))
    :answered(:difference(a, b), gap) => position.number_in(b) + gap == position.number_in(a)
    :wrong_guess(number) => number != position.number
  }

  match self {
    :answered(test, answer) => test.answer_at(position) == answer
    :wrong_guess(number) => position.number != number
  }
}

// Whether the clue is the answer to this test. A difference also answers its reverse.
pub spec fn answers(clue: Clue, test: Test) -> Bool {
  match (clue, test) {
    (:answered(:factor(known), _), :factor(cell)) => known == cell
    (:answered(:difference(a, b), _), :difference(c, d)) => (a, b) == (c, d) or (a, b) == (d, c)
    else => false
  }
}

// Whether the later clue asks just what the earlier one did.
pub spec fn repeats(later: Clue, earlier: Clue) -> Bool {
  match later {
    :answered(test, _) => answers(earlier, test)
    :wrong_guess(_) => later == earlier
  }
}
