test "a random tour is drawn again just when its two easy cases show the same scrap" {
  number = each(0..=140)
  Random.below.answer_next(number)
  Random.below.answer_next(7)
  expect random_number() == if number is 1 | 50 | 108 | 119 | 138 { 7 } else { number }
}

test "a random tour is drawn again as often as it takes" {
  for number in [1, 50, 50, 108, 999_999] { Random.below.answer_next(number) }
  expect random_number() == 999_999
}
