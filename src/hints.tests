import ./levels { Level }

test "following the hints finds the true position, and each one rules something out" {
  (level, truth) = each(
    (Level.easy, Position { number: 100, facing: :north }),
    (Level.easy, Position { number: 5002, facing: :north }),
    (Level.normal, Position { number: 5002, facing: :east }),
    (Level.normal, Position { number: 99_991, facing: :south }),
    (Level.hard, Position { number: 1_000_000, facing: :west }),
  )
  var notes = Notebook(level, truth.marks())
  while suggest(notes) is some(test) { notes.record(:answered(test, test.answer_at(truth))) }
  expect notes.suspects == [truth]
  expect notes.entries.all(entry => entry.after < entry.before)
}

test "prefers a cheap factor when that separates the suspects as well as anything does" {
  notes = Notebook(:easy, Position { number: 5002, facing: :north }.marks())
  test = suggest(notes) else panic("2,800 and 5,002 are both possible")
  expect test.price(notes.marks) == 1
  expect groups(test, notes.suspects).values() == [1, 1]
}
