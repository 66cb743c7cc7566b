import ./window { Position }

test "draws the primes in their cells, with the center in brackets" {
  expect scrap(Position { number: 106, facing: :north }.marks()) == """
         A   B   C   D   E
      1  .   #   .   #   .
      2  .   .   .   .   .
      3  .   #  [.]  .   .
      4  .   .   #   .   #
      5  .   .   .   #   .
    """
}
