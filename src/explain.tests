import ./samples { notes_after }
import ./window { Position }

test "a factor waits for its cell's distance" {
  expect reasons(notes_after([:factor(1)])) == """
    REMAINDERS
      Divided by 2, N leaves 0.
          Not 1: B1's smallest factor is 3, and B1 - N leaves 1 in every position left.
      Divided by 3, N's remainder is still open.
          B1 is a multiple of 3, but how far is it from N?
    """
}

test "gives a reason for each remainder that it fixes or rules out" {
  expect reasons(notes_after([:difference(0, center), :factor(1), :factor(5)])) == """
    REMAINDERS
      Divided by 2, N leaves 0.
          Not 1: B1's smallest factor is 3, and B1 = N - 277.
      Divided by 3, N leaves 1.
          B1 is a multiple of 3, and B1 = N - 277.
      Divided by 5, N leaves 0, 2 or 3.
          Not 4: A2's smallest factor is 61, and A2 = N - 549.
          Not 1: A4 is prime, and A4 = N - 551.
      Divided by 7, N leaves 0, 2 or 4.
          Not 3: A2's smallest factor is 61, and A2 = N - 549.
          Not 6: C2 is prime, and C2 = N + 1.
          Not 5: A4 is prime, and A4 = N - 551.
          Not 1: B5 is prime, and B5 = N - 281.
      Divided by 61, N leaves 0.
          A2 is a multiple of 61, and A2 = N - 549.
    """
}

test "concludes with enough to work the number out" {
  // 4,972 + (52 - 22) is 5,002.
  expect conclusion(notes_after([:difference(0, center), :factor(1), :factor(3)])).lines() == [
    "  N is on the south side of lap 35, from 4,972 to 5,041.",
    "  Divided by 66, N leaves 52, and 4,972 leaves 22.",
    "  Of those 70 numbers, the remainders alone rule out all but 1.",
  ]
}

test "a prime mark rules out a remainder by a divisor above 7" {
  // This is normal case 85. N has a #, and B2's smallest factor is 13.
  var notes = Notebook(:normal, Position { number: 65_983, facing: :east }.marks())
  notes.record(:answered(:factor(6), 13))
  expect reasons(notes).lines().last_items(3) == [
    "  Divided by 13, N's remainder is still open.",
    "      Not 0: N is prime.",
    "      B2 is a multiple of 13, but how far is it from N?",
  ]

  // That's how many numbers from 3,250 to 95,481 have none of 2, 3, 5, 7 and 13 as a factor.
  expect conclusion(notes).ends_with("rule out all but 19,460.")
}
