fn top_row(position: Position) -> List<Int> {
  [0, 1, 2, 3, 4].map(cell => position.number_in(cell))
}

expect [0, 4, center, 24].map(cell => cell_name(cell)) == ["A1", "E1", "C3", "E5"]

// Worked by hand: 106 is in the middle of the west side of lap 5, where the numbers run south.
//
//   202 149 104  67  38
//   203 150 105  68  39
//   204 151 106  69  40
//   205 152 107  70  41
//   206 153 108  71  42
test "each facing puts that side of the spiral on top, and none is a mirror image" {
  expect top_row(Position { number: 106, facing: :north }) == [202, 149, 104, 67, 38]
  expect top_row(Position { number: 106, facing: :east }) == [38, 39, 40, 41, 42]
  expect top_row(Position { number: 106, facing: :south }) == [42, 71, 108, 153, 206]
  expect top_row(Position { number: 106, facing: :west }) == [206, 205, 204, 203, 202]
}

test "marks the primes and nothing else" {
  position = Position { number: 106, facing: :north }
  var marked = List<Int>()
  for cell, is_marked in position.marks() {
    if is_marked { marked.push(position.number_in(cell)) }
  }

  expect marked == [149, 67, 151, 107, 41, 71]
}
