// Chooses a test to suggest. It sees only the notebook, so a hint can't leak the true position.
import ./clues { Test }
import ./notebook { Notebook }
import ./window { Cell, Position, shows }

pub spec fn separates(test: Test, suspects: [Position]) -> Bool {
  any a in suspects {
    any b in suspects { test.answer_at(a) != test.answer_at(b) }
  }
}

pub spec fn is_one_number(suspects: [Position]) -> Bool {
  every a in suspects {
    every b in suspects { a.number == b.number }
  }
}

fn has_two_answers(test: Test, suspects: [Position]) -> Bool {
  claim result == separates(test, suspects)

  first = suspects.first() else return false
  answer = test.answer_at(first)
  suspects.any(suspect => test.answer_at(suspect) != answer)
}

// How many suspects would be left if the test had this answer.
pub spec fn left_by(test: Test, answer: Int, suspects: [Position]) -> Int {
  suspects.count(suspect => test.answer_at(suspect) == answer)
}

// How many suspects would give each answer that the test could have.
pub fn groups(test: Test, suspects: [Position]) -> Map<Int, Int> {
  claim every answer: Int {
    (result.get(answer) else 0) == left_by(test, answer, suspects)
  }

  claim every _, size in result { size > 0 }

  var sizes = Map<Int, Int>()
  for suspect in suspects { sizes.increment(test.answer_at(suspect)) }

  sizes
}

// The most suspects that the test can leave.
pub fn worst_case(test: Test, suspects: [Position]) -> Int {
  require not suspects.is_empty()
  claim every answer: Int { left_by(test, answer, suspects) <= result }
  claim any answer: Int { left_by(test, answer, suspects) == result }
  claim if separates(test, suspects) { result < suspects.size }

  groups(test, suspects).values().max() else panic("a suspect is in a group")
}

// What the answer is expected to tell, in bits, if every suspect is equally likely.
fn information(test: Test, suspects: [Position]) -> F64 {
  groups(test, suspects).values().sum(size => {
    share = F64(size) / F64(suspects.size)
    -share * share.log2()
  })
}

// Only differences from the center are offered. Any other follows from two of those, so it can't
// separate suspects that they don't.
fn tests_to_consider() -> List<Test> {
  claim every cell in 0..window.cell_count {
    result.has(:factor(cell)) and result.has(:difference(cell, window.center))
  }

  var tests = List<Test>()
  for cell in 0..window.cell_count {
    tests.push(:factor(cell))
    tests.push(:difference(cell, window.center))
  }

  tests
}

// Returns the test that tells the most for each coin.
pub fn suggest(notebook: Notebook) -> Test? {
  claim if result is some(test) { separates(test, notebook.suspects) }
  claim if result is some(test) { not test.is_free(notebook.marks) }
  claim if result is none and notebook.marks.has(true) { is_one_number(notebook.suspects) }

  useful = tests_to_consider().filter(test => has_two_answers(test, notebook.suspects))
  prove every test in useful { not test.is_free(notebook.marks) } by {
    free_test_separates_nothing(notebook, test)
  }

  spec prime = notebook.marks.find(true) else window.center
  prove if notebook.marks.has(true) and useful.is_empty() { is_one_number(notebook.suspects) } by {
    prime_gives_away_center(notebook, prime)
  }

  useful.max_by(test => information(test, notebook.suspects) / F64(test.price(notebook.marks)))
}

// Every suspect answers 2. So no hint or par has a free test, and no price that's divided by is 0.
proof fn free_test_separates_nothing(notebook: Notebook, test: Test) {
  claim if test.is_free(notebook.marks) { not separates(test, notebook.suspects) }

  if test is :factor(cell) and test.is_free(notebook.marks) {
    prove every suspect in notebook.suspects { test.answer_at(suspect) == 2 } by {
      window.marks_show_even_cells(suspect, notebook.marks, cell)
    }
  }
}

// A prime's factor is the cell's own number, and its difference from the center does the rest.
proof fn prime_gives_away_center(notebook: Notebook, cell: Cell) {
  require notebook.marks[cell]
  claim separates(:factor(cell), notebook.suspects)
    or separates(:difference(cell, window.center), notebook.suspects)
    or is_one_number(notebook.suspects)

  prove every suspect in notebook.suspects {
    Test.factor(cell).answer_at(suspect) == suspect.number_in(cell)
  }
}
