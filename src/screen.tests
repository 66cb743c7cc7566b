import ./window { Position }

test "draws the primes and the bought factors, with the center in brackets" {
  var notes = Notebook(:easy, Position { number: 106, facing: :north }.marks())
  notes.record(:answered(:factor(10), 2))
  expect scrap(notes) == """
         A   B   C   D   E
      1  .   #   .   #   .
      2  .   .   .   .   .
      3  2   #  [.]  .   .
      4  .   .   #   .   #
      5  .   .   .   #   .
    """
}

test "each cell shows its mark and its bought factor, and nothing else" (
  number: Center,
  bought: Set<Cell>,
) {
  truth = Position { number, facing: :north }

  // The level has no part in the drawing, and easy is the quickest to search.
  var notes = Notebook(:easy, truth.marks())
  for cell in bought {
    notes.record(:answered(:factor(cell), Test.factor(cell).answer_at(truth)))
  }

  labels = scrap(notes).lines()[1..].flat_map(line => line[3..].words().list())
  expect labels.size == window.cell_count
  for cell, label in labels {
    under = truth.number_in(cell)
    factor = primes.smallest_factor(under)
    expect label.has('#') == (factor == under)
    expect label.trim_chars(ascii_set("[#.]")) == if bought.has(cell) { "{factor}" } else { "" }
  }
}

test "the ending shows the scrap as the player saw it, even next to the number 1" {
  ending = reveal_position(Position { number: 106, facing: :east })
  expect ending.starts_with("You were at the @, with east at the top:")
  expect ending.lines()[9..14].map(line => line[36..45])
    == [". . . # .", "# . . . #", ". . @ # .", "# . # . .", ". . . . ."]
  expect ending.contains("  3  104   105  [106] #107   108\n")
}

expect rating(1, 7) == "*** Master detective: 1 coin, 6 under par."
expect rating(7, 7) == "** Inspector: 7 coins, exactly par."
expect rating(8, 7) == "* Constable: 8 coins, 1 over par."
