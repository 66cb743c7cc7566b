// The positions and counts here come from a separate program that walks the spiral and sieves it.
import ./spiral { Compass }
import ./window { Center }

fn notebook_at(level: Level, number: Center, facing: Compass) -> Notebook {
  Notebook(level, Position { number, facing }.marks())
}

test "starts with every position that shows the same marks" {
  expect notebook_at(:easy, 5002, :north).suspects.map(each => each.number) == [2800, 5002]
  expect notebook_at(:normal, 5002, :east).suspects.size == 61
}

test "each clue narrows the suspects, and its entry says by how much" {
  var notebook = notebook_at(:normal, 5002, :east)
  notebook.record(:answered(:factor(1), 3))
  notebook.record(:answered(:difference(0, window.center), -548))
  expect notebook.suspects == [Position { number: 5002, facing: :east }]
  expect notebook.entries.map(entry => (entry.before, entry.after)) == [(61, 46), (46, 1)]
}

test "a wrong guess rules out just that number" {
  var notebook = notebook_at(:easy, 5002, :north)
  notebook.record(:wrong_guess(2800))
  expect notebook.suspects == [Position { number: 5002, facing: :north }]
}

test "finds a player at either end of each level" {
  level = each(Level.all)
  number = each(window.first_center, level.last)
  facing = level.facings().last() else panic("a level has a facing")
  expect notebook_at(level, number, facing).suspects.has(Position { number, facing })
}

test "objects to exactly the numbers that aren't suspects" {
  var notebook = notebook_at(:normal, 5002, :east)
  notebook.record(:answered(:factor(1), 3))
  for number in window.first_center..10_000 {
    is_suspect = notebook.suspects.any(suspect => suspect.number == number)
    expect (notebook.objection_to(number) is none) == is_suspect
  }
}

test "blames the first piece of evidence that ruled a number out" {
  var notebook = notebook_at(:easy, 5002, :north)
  harmless = Clue.answered(:factor(window.center), 2)
  decisive = Clue.answered(:difference(0, window.center), -552)
  for clue in [harmless, decisive, :wrong_guess(2800)] { notebook.record(clue) }
  expect notebook.objection_to(2801) == :marks
  expect notebook.objection_to(2800) == :clue(decisive)
  expect notebook.objection_to(5002) is none
}

test "names a side only once every suspect is on it" {
  var notebook = notebook_at(:easy, 5002, :north)
  expect notebook.side() is none and notebook.stretch() == Stretch { first: 2758, last: 5041 }
  notebook.record(:wrong_guess(2800))
  expect notebook.side() == Side { lap: 35, compass: :south, first: 4972, last: 5041 }
}

test "the stretch stops at the ends of the level" {
  expect notebook_at(:easy, 100, :north).stretch().first == 100
  expect notebook_at(:easy, 10_000, :north).stretch().last == 10_000
}
