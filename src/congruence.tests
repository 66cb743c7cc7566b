test "solves Sunzi's problem" {
  expect Congruence { remainder: 2, modulus: 3 }.combined(3, 5).combined(2, 7)
    == Congruence { remainder: 23, modulus: 105 }
}

test "rebuilds any number from enough of its remainders" (number: u16) {
  var known = Congruence { remainder: 0, modulus: 1 }
  for prime in [997, 2, 61] { known = known.combined(Int(number) % prime, prime) }
  expect known.remainder == number
}
