import ./window { Position }

test "draws the primes and the bought factors, with the center in brackets" {
  var notes = Notebook(:easy, Position { number: 106, facing: :north }.marks())
  notes.record(:answered(:factor(10), 2))
  expect scrap(notes) == """
         A   B   C   D   E
      1  .   #   .   #   .
      2  .   .   .   .   .
      3  2   #  [.]  .   .
      4  .   .   #   .   #
      5  .   .   .   #   .
    """
}
