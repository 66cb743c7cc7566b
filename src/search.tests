test "the shortcuts lose no position, even when the window has no prime" {
  // 1,016 has no prime in sight, 5,002 is even and 5,003 is odd.
  marks = Position { number: each(1016, 5002, 5003), facing: :north }.marks()
  var expected = List<Position>()
  for number in window.first_center..=Level.easy.last {
    position = Position { number, facing: :north }
    if position.marks() == marks { expected.push(position) }
  }

  expect look_alikes(:easy, marks) == expected
}
