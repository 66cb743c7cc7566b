import ./samples { notes_after }

test "the marks alone say whether the center is even" {
  expect row_for(notes_after([]), 2).options() == [0]
}

test "a factor fixes a remainder only once its cell's offset is known" {
  expect row_for(notes_after([:factor(1)]), 5).options().size > 1
  expect row_for(notes_after([:factor(3)]), 11).multiple is none
  expect row_for(notes_after([:factor(3), :difference(3, 12)]), 11).options() == [8]
}

test "each prime and each larger smallest factor rules out a remainder" {
  // The primes are N + 1, N - 279, N - 551 and N - 281, and A2 is N - 549.
  expect row_for(notes_after([:difference(0, 12)]), 7).options() == [0, 2, 3, 4]
  expect row_for(notes_after([:difference(0, 12), :factor(5)]), 7).options() == [0, 2, 4]
}

test "a smallest factor says nothing of larger primes" {
  // B1 is 4,725, which 5 and 7 divide as well as 3.
  expect rows(notes_after([:difference(0, 12), :factor(1)])).all(row => row.allows(5002))
}

test "each bought factor gets one row" {
  expect rows(notes_after([:factor(5), :factor(3), :factor(1), :factor(13)]))
      .map(row => Int(row.divisor))
    == [2, 3, 5, 7, 11, 61]
}

test "combines the remainders that are settled" {
  expect combined(notes_after([])) == Congruence { remainder: 0, modulus: 2 }
  expect combined(notes_after([:difference(0, 12), :factor(1), :factor(3)]))
    == Congruence { remainder: 52, modulus: 66 }
  expect combined(notes_after([:factor(7)])).remainder == 5002
}

test "stops combining once the remainder is the number itself" {
  // The marks settle 2 and 3. A4 is 4,451 and B3 is 4,723, so C2, which is 5,003, isn't needed.
  known = combined(notes_after([:factor(7), :factor(11), :factor(15)]))
  expect known == Congruence { remainder: 5002, modulus: 2 * 3 * 4451 * 4723 }
}

test "counts the numbers that the remainders allow, with both ends included" {
  known = rows(notes_after([]))
  expect count_allowed(known, Stretch { first: 100, last: 104 }) == 3
  expect count_allowed(known, Stretch { first: 101, last: 103 }) == 1
}
