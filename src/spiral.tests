// Walks 1 east, 1 north, 2 west, 2 south, 3 east and so on, with no formula.
test "agrees with a walk along the whole spiral" {
  var x = 0, y = 0, step_x = 1, step_y = 0, number = 1, legs = 0
  while number <= last_number {
    for _ in 0..legs / 2 + 1 {
      expect number_at(Point { x, y }) == number
      if number <= last_number { expect locate(number) == Point { x, y } }
      x += step_x
      y += step_y
      number += 1
    }

    swap(edit step_x, edit step_y)
    step_x = -step_x
    legs += 1
  }
}
