test "reads tests in either case, with any spacing" {
  expect parse("factor a1") == :buy(:factor(0))
  expect parse("  F \t E5 ") == :buy(:factor(24))
  expect parse("f N") == :buy(:factor(12))
  expect parse("diff B1 A2") == :buy(:difference(1, 5))
  expect parse("diff B1 - A2") == :buy(:difference(1, 5))
  expect parse("d b1") == :buy(:difference(1, 12))
}

test "reads a guess with or without its word and its commas" {
  expect parse(each("guess 48211", "g 48,211", "48211", "48,211")) == :guess(48_211)
}

test "says what's wrong with a line" {
  expect parse(each("f F1", "f a6", "f a0", "f a11", "d a1 é")) fails Mistake.bad_cell
  expect parse(each("factor", "f a1 a2")) fails Mistake.factor_usage
  expect parse(each("diff", "d a1 a2 a3")) fails Mistake.diff_usage
  expect parse(each("d a1 a1", "d c3", "d n c3")) fails Mistake.same_cell
  expect parse(
    each("guess", "g -5", "g 1.5", "g 12,34", "g ,", "g 9999999999999999999")
  ) fails Mistake.bad_number
  expect parse(each("", "dance", "give", "hint me")) fails Mistake.unknown
  expect parse([0xff]) fails Mistake.unknown
}

test "no bytes make it panic" (line: List<u8>) {
  _ = parse(line) catch _ { return }
}
