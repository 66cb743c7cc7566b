// The evidence so far, and the positions that fit it. The notebook is never told the true position.
import ./clues { Clue, Test, answers }
import ./levels { Level, allows }
import ./primes
import ./search
import ./spiral { Side, lies_on }
import ./window { Cell, Center, Marks, Position, shows }

// A clue, with how many positions were possible before it and after it.
pub data Entry { clue: Clue, before: Size, after: Size }

pub type Notebook {
  pub readonly level: Level,
  pub readonly marks: Marks,
  pub readonly entries: List<Entry>,
  pub readonly suspects: List<Position>,
}
  // The suspects are all of the positions that fit the evidence, and no others.
  claim every position: Position {
    @suspects.has(position)
      == (allows(@level, position) and shows(position, @marks) and fits_all(@entries, position))
  }
  // No position is counted twice.
  claim @suspects.all_distinct(suspect => suspect)

pub spec fn fits_all(entries: [Entry], position: Position) -> Bool {
  every entry in entries { entry.clue.fits(position) }
}

pub fn Notebook.new(level: Level, marks: Marks) -> Notebook {
  claim result.level == level and result.marks == marks and result.entries.is_empty()

  Notebook { level, marks, entries: [], suspects: search.look_alikes(level, marks) }
}

pub fn Notebook.record(edit self, clue: Clue) {
  claim @level == old @level and @marks == old @marks
  claim @entries
    == old @entries + [Entry { clue, before: old @suspects.size, after: @suspects.size }]
  claim every position: Position {
    @suspects.has(position) == ((old @suspects).has(position) and clue.fits(position))
  }

  claim @suspects.size == (old @suspects).count(position => clue.fits(position))

  before = @suspects.size
  @suspects.retain(position => clue.fits(position))
  @entries.push(Entry { clue, before, after: @suspects.size })
}

pub fn Notebook.has_answer(self, test: Test) -> Bool {
  claim result == any entry in @entries { answers(entry.clue, test) }

  // A test that's let off as a repeat has nothing new to tell.
  claim if result {
    every a in @suspects {
      every b in @suspects { test.answer_at(a) == test.answer_at(b) }
    }
  }

  @entries.any(entry => entry.clue is :answered(asked, _) and is_same_question(asked, test))
}

fn is_same_question(asked: Test, test: Test) -> Bool {
  asked == test or (test is :difference(a, b) and asked == :difference(b, a))
}

// The cell's smallest factor, if it has been bought.
pub fn Notebook.factor_of(self, cell: Cell) -> Int? {
  claim if result is some(factor) {
    every suspect in @suspects { primes.is_smallest_factor(factor, suspect.number_in(cell)) }
  }

  claim (result is not none) == @has_answer(:factor(cell))

  for entry in @entries {
    if entry.clue is :answered(:factor(tested), factor) and tested == cell { return factor }
  }

  none
}

// How far the cell's number is above the center's, if the suspects agree about that.
pub fn Notebook.offset_of(self, cell: Cell) -> Int? {
  claim if result is some(offset) {
    every suspect in @suspects { suspect.number_in(cell) == suspect.number + offset }
  }

  @agreed(suspect => suspect.number_in(cell) - suspect.number)
}

// Returns the value that `f` has for every suspect, or none if they differ.
pub inline fn Notebook.agreed(self, f: fn(Position) -> Int) -> Int? {
  value = f(try @suspects.first())
  if @suspects.all(suspect => f(suspect) == value) { value } else { none }
}

// A run of numbers, with both ends included.
pub data Stretch { first: Int, last: Int }

// The stretch that holds every suspect. It's made of whole sides of the spiral, so that it still
// leaves something to work out when there's only one suspect.
pub fn Notebook.stretch(self) -> Stretch {
  claim every suspect in @suspects { result.first <= suspect.number <= result.last }
  claim window.first_center <= result.first and result.last <= @level.last

  // It's no longer than it has to be.
  claim any suspect in @suspects { spiral.side_of(suspect.number).first <= result.first }
  claim any suspect in @suspects { result.last <= spiral.side_of(suspect.number).last }

  lowest = @suspects.min_by(suspect => suspect.number) else panic("the truth is a suspect")
  highest = @suspects.max_by(suspect => suspect.number) else panic("the truth is a suspect")
  Stretch {
    first: max(spiral.side_of(lowest.number).first, window.first_center),
    last: min(spiral.side_of(highest.number).last, @level.last),
  }
}

// The side of the spiral that every suspect is on, if there is one.
pub fn Notebook.side(self) -> Side? {
  claim if result is some(side) {
    every suspect in @suspects { lies_on(spiral.locate(suspect.number), side) }
  }

  stretch = @stretch()
  side = spiral.side_of(stretch.first)
  if stretch.last <= side.last { side } else { none }
}

// The first piece of evidence that rules a number out.
pub type Objection = marks | clue(Clue)

// Whether the number fits the marks and the first `count` clues, in some facing.
spec fn Notebook.was_possible(self, number: Center, count: Int) -> Bool {
  any position: Position { position.number == number and @fits_first(count, position) }
}

spec fn Notebook.fits_first(self, count: Int, position: Position) -> Bool {
  allows(@level, position)
    and shows(position, @marks)
    and every at, entry in @entries { at >= count or entry.clue.fits(position) }
}

// Returns none if the number is still possible.
pub fn Notebook.objection_to(self, number: Center) -> Objection? {
  require number <= @level.last
  claim (result is none) == any suspect in @suspects { suspect.number == number }
  claim (result is some(:marks)) == not @was_possible(number, 0)
  claim if result is some(:clue(blamed)) {
    any at, entry in @entries {
      entry.clue == blamed and @was_possible(number, at) and not @was_possible(number, at + 1)
    }
  }

  var left = @level.facings().map(facing => Position { number, facing })
  prove every position: Position {
    left.has(position) == (position.number == number and allows(@level, position))
  }

  left.retain(position => position.marks() == @marks)
  prove every position: Position {
    left.has(position) == (position.number == number and @fits_first(0, position))
  }

  if left.is_empty() { return :marks }
  for at, entry in @entries {
    // `left` is the facings in which the number has survived so far.
    invariant not left.is_empty()
    invariant every position: Position {
      left.has(position) == (position.number == number and @fits_first(at, position))
    }

    prove @fits_first(at, left[0]) and @was_possible(number, at)
    left.retain(position => entry.clue.fits(position))
    prove every position: Position {
      left.has(position) == (position.number == number and @fits_first(at + 1, position))
    }

    if left.is_empty() { return :clue(entry.clue) }
  }

  prove @fits_first(@entries.size, left[0])
  prove @suspects.has(left[0])
  none
}
