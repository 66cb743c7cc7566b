// Walks 1 east, 1 north, 2 west, 2 south, 3 east and so on, with no formula.
test "agrees with a walk along the whole spiral" {
  var x = 0, y = 0, step_x = 1, step_y = 0, number = 1, legs = 0
  while number <= last_number {
    for _ in 0..legs / 2 + 1 {
      expect number_at(Point { x, y }) == number
      if number <= last_number { expect locate(number) == Point { x, y } }
      x += step_x
      y += step_y
      number += 1
    }

    swap(edit step_x, edit step_y)
    step_x = -step_x
    legs += 1
  }
}

test "a lap has four sides, each ending at a corner" {
  expect side_of(each(10, 13)) == Side { lap: 2, compass: :east, first: 10, last: 13 }
  expect side_of(each(14, 17)) == Side { lap: 2, compass: :north, first: 14, last: 17 }
  expect side_of(each(18, 21)) == Side { lap: 2, compass: :west, first: 18, last: 21 }
  expect side_of(each(22, 25)) == Side { lap: 2, compass: :south, first: 22, last: 25 }
}
