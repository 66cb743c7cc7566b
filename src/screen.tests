import ./window { Position }

test "draws the primes and the bought factors, with the center in brackets" {
  var notes = Notebook(:easy, Position { number: 106, facing: :north }.marks())
  notes.record(:answered(:factor(10), 2))
  expect scrap(notes) == """
         A   B   C   D   E
      1  .   #   .   #   .
      2  .   .   .   .   .
      3  2   #  [.]  .   .
      4  .   .   #   .   #
      5  .   .   .   #   .
    """
}

test "the ending shows the scrap as the player saw it, even next to the number 1" {
  ending = reveal_position(Position { number: 106, facing: :east })
  expect ending.starts_with("You were at the @, with east at the top:")
  expect ending.lines()[9..14].map(line => line[36..45])
    == [". . . # .", "# . . . #", ". . @ # .", "# . # . .", ". . . . ."]
  expect ending.contains("  3  104   105  [106] #107   108\n")
}

expect rating(1, 7) == "*** Master detective: 1 coin, 6 under par."
expect rating(7, 7) == "** Inspector: 7 coins, exactly par."
expect rating(8, 7) == "* Constable: 8 coins, 1 over par."
