// Puts the notebook's reasoning into words.
import ./notebook { Notebook, Stretch }
import ./remainders { Link, Row }
import ./spiral { Side }
import ./window { Cell, cell_name, center }

// The center is N wherever the game speaks of its number.
pub fn term(cell: Cell) -> Text {
  if cell == center { "N" } else { cell_name(cell) }
}

// Joins numbers as in "1, 2 or 4".
fn either(numbers: [Int]) -> Text {
  words = numbers.map(number => number.with_commas())
  last = words.last() else panic("the true position's remainder is always left")
  if words.size == 1 { last } else { "{words[..words.size - 1].join(", ")} or {last}" }
}

// What's known of the cell's distance from N, as the end of a sentence.
fn distance(notes: Notebook, link: Link, divisor: Int) -> Text {
  if link.cell == center { return "" }
  name = cell_name(link.cell)
  if notes.offset_of(link.cell) is some(offset) {
    return ", and {name} = N {if offset < 0 { "-" } else { "+" }} {offset.abs().with_commas()}"
  }

  ", and {name} - N leaves {(-link.remainder).floor_mod(divisor)} in every position left"
}

fn non_multiple(notes: Notebook, link: Link, divisor: Int) -> Text {
  why = if notes.factor_of(link.cell) is some(factor) {
    "'s smallest factor is {factor.with_commas()}"
  } else {
    " is prime"
  }

  "Not {link.remainder.with_commas()}: {term(link.cell)}{why}{distance(notes, link, divisor)}."
}

// The cells whose smallest factor is the divisor.
fn multiples(notes: Notebook, divisor: Int) -> List<Cell> {
  var cells = List<Cell>()
  for cell in 0..window.cell_count {
    if notes.factor_of(cell) == divisor { cells.push(cell) }
  }

  cells
}

// A row's verdict, and then a line for each reason.
fn row_lines(notes: Notebook, row: Row) -> List<Text> {
  divisor = row.divisor.with_commas()
  if row.multiple is some(link) {
    return [
      "Divided by {divisor}, N leaves {link.remainder.with_commas()}.",
      "    {term(link.cell)} is a multiple of {divisor}{distance(notes, link, row.divisor)}.",
    ]
  }

  var lines = row.non_multiples.map(link => "    {non_multiple(notes, link, row.divisor)}")
  for cell in multiples(notes, row.divisor) {
    lines.push("    {cell_name(cell)} is a multiple of {divisor}, but how far is it from N?")
  }

  if lines.is_empty() { return [] }
  options = row.options()
  verdict = if options.size <= 6 and options.size < row.divisor {
    "N leaves {either(options)}"
  } else {
    "N's remainder is still open"
  }

  ["Divided by {divisor}, {verdict}."] + lines
}

pub fn reasons(notes: Notebook) -> Text {
  lines = remainders.rows(notes).flat_map(row => row_lines(notes, row))
  "REMAINDERS\n" + lines.map(line => "  {line}").join("\n")
}

fn whereabouts(stretch: Stretch, only_side: Side?) -> Text {
  range = "from {stretch.first.with_commas()} to {stretch.last.with_commas()}"
  side = only_side else return "N is somewhere {range}."
  "N is on the {side.compass.name} side of lap {side.lap}, {range}."
}

fn ruled_out(notes: Notebook, stretch: Stretch) -> Text {
  passing = remainders.count_allowed(remainders.rows(notes), stretch)
  size = stretch.last - stretch.first + 1
  "Of those {size.with_commas()} numbers, the remainders alone rule out all but {passing.with_commas()}."
}

// Where N is, and its combined remainder. Within one side, this also gives the first number's
// remainder, so that the player can count on from there without a long division.
pub fn conclusion(notes: Notebook) -> Text {
  stretch = notes.stretch()
  side = notes.side()
  known = remainders.combined(notes)
  var together =
    "Divided by {known.modulus.with_commas()}, N leaves {known.remainder.with_commas()}"
  if side is not none and known.modulus <= stretch.first {
    together.add(
      ", and {stretch.first.with_commas()} leaves {(stretch.first % known.modulus).with_commas()}"
    )
  }

  "  {whereabouts(stretch, side)}\n  {together}.\n  {ruled_out(notes, stretch)}"
}
