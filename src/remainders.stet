// What the evidence says about the center's remainders.
//
// A cell that's a multiple of p fixes the center's remainder by p, and one that isn't rules a
// remainder out. Either takes knowing how far the cell is from the center, up to a multiple of p.
import ./congruence { Congruence, holds }
import ./notebook { Notebook, Stretch }
import ./primes { Prime, is_prime, is_smallest_factor }
import ./window { Cell, Position, shows }

// These get a row even if they never turn up as a factor.
const small_primes: List<Int> = [2, 3, 5, 7]

// The cell is a multiple of the row's divisor exactly when the center leaves this remainder.
pub data Link { cell: Cell, remainder: Int }

pub data Row {
  divisor: Prime,
  multiple: Link?,
  non_multiples: List<Link>,  // one for each remainder that's ruled out
}

pub fn Row.allows(self, number: Int) -> Bool {
  left = number % @divisor
  (@multiple is none or @multiple?.remainder == left)
    and @non_multiples.all(link => link.remainder != left)
}

// The remainders that are still possible, in order.
pub fn Row.options(self) -> List<Int> {
  claim every number: Size {
    if @allows(number) { result.has(number % @divisor) }
  }

  claim if @multiple is none {
    every left in result { 0 <= left < @divisor and @allows(left) }
  }

  if @multiple is some(link) { return [link.remainder] }
  var options = List<Int>()
  for left in 0..@divisor {
    invariant every done in 0..left {
      options.has(done) or any link in @non_multiples { link.remainder == done }
    }

    if @non_multiples.all(link => link.remainder != left) { options.push(left) }
  }

  options
}

// The remainder that the center would leave if this cell were a multiple of the divisor.
fn remainder_for_multiple(position: Position, cell: Cell, divisor: Prime) -> Int {
  claim (position.number_in(cell) % divisor == 0) == (position.number % divisor == result)

  (position.number - position.number_in(cell)).floor_mod(divisor)
}

spec fn is_true_link(link: Link, divisor: Int, suspects: [Position]) -> Bool {
  every suspect in suspects {
    (suspect.number_in(link.cell) % divisor == 0) == (suspect.number % divisor == link.remainder)
  }
}

fn link_to(notes: Notebook, cell: Cell, divisor: Prime) -> Link? {
  claim if result is some(link) {
    link.cell == cell and is_true_link(link, divisor, notes.suspects)
  }

  claim every link: Link {
    if link.cell == cell and is_tied(link, divisor, notes.suspects) { result == link }
  }

  remainder = try notes.agreed(suspect => remainder_for_multiple(suspect, cell, divisor))
  Link { cell, remainder }
}

// Whether the cell is a multiple of the divisor, if its mark or its bought factor says.
fn is_multiple(notes: Notebook, cell: Cell, divisor: Prime) -> Bool? {
  claim if result is some(answer) {
    every suspect in notes.suspects { (suspect.number_in(cell) % divisor == 0) == answer }
  }

  claim if is_known_non_multiple(cell, divisor, notes) { result == false }
  claim if notes.factor_of(cell) is some(factor) and factor == divisor { result is not none }

  // A prime is a multiple of no divisor but itself.
  if notes.marks[cell] and notes.suspects.all(suspect => suspect.number_in(cell) != divisor) {
    return false
  }

  factor = try notes.factor_of(cell)
  if divisor > factor { none } else { divisor == factor }
}

// Whether each of the row's links comes from a mark or a factor that the player has seen.
spec fn has_reasons(row: Row, notes: Notebook) -> Bool {
  match row.multiple {
    some(link) => is_shown_multiple(link, row.divisor, notes) and row.non_multiples.is_empty()
    none => every link in row.non_multiples { is_shown_non_multiple(link, row.divisor, notes) }
  }
}

spec fn is_shown_multiple(link: Link, divisor: Int, notes: Notebook) -> Bool {
  is_true_link(link, divisor, notes.suspects)
    and notes.factor_of(link.cell) is some(factor)
    and factor == divisor
}

spec fn is_shown_non_multiple(link: Link, divisor: Int, notes: Notebook) -> Bool {
  is_true_link(link, divisor, notes.suspects) and match notes.factor_of(link.cell) {
    some(factor) => factor > divisor or notes.marks[link.cell]
    none => notes.marks[link.cell]
  }
}

// Whether the center has to leave this remainder for the cell to be a multiple, in every position.
spec fn is_tied(link: Link, divisor: Prime, suspects: [Position]) -> Bool {
  not suspects.is_empty() and every suspect in suspects {
    (suspect.number - suspect.number_in(link.cell)).floor_mod(divisor) == link.remainder
  }
}

// Whether the player can tell from the cell's mark or its bought factor that it isn't a multiple.
spec fn is_known_non_multiple(cell: Cell, divisor: Prime, notes: Notebook) -> Bool {
  (notes.marks[cell] or (notes.factor_of(cell) is some(factor) and factor > divisor))
    and every suspect in notes.suspects { suspect.number_in(cell) % divisor != 0 }
}

// Whether the row has drawn what follows from this link.
spec fn heeds(row: Row, link: Link, notes: Notebook) -> Bool {
  if notes.factor_of(link.cell) is some(factor) and factor == row.divisor {
    row.multiple is not none
  } else if is_known_non_multiple(link.cell, row.divisor, notes) {
    row.multiple is not none or any each in row.non_multiples { each.remainder == link.remainder }
  } else {
    true
  }
}

// Whether the row uses every mark and bought factor whose cell's distance is known well enough.
spec fn misses_nothing(row: Row, notes: Notebook) -> Bool {
  every link: Link {
    not is_tied(link, row.divisor, notes.suspects) or heeds(row, link, notes)
  }
}

fn row_for(notes: Notebook, divisor: Prime) -> Row {
  claim result.divisor == divisor and has_reasons(result, notes)
  claim misses_nothing(result, notes)
  claim every suspect in notes.suspects { result.allows(suspect.number) }

  var non_multiples = List<Link>()
  for cell in 0..window.cell_count {
    // The cells so far have all been heeded, and none of them fixed the remainder.
    invariant every done: Link {
      done.cell >= cell
        or not is_tied(done, divisor, notes.suspects)
        or heeds(Row { divisor, multiple: none, non_multiples }, done, notes)
    }

    divides = is_multiple(notes, cell, divisor) else continue
    link = link_to(notes, cell, divisor) else continue
    if divides { return Row { divisor, multiple: link, non_multiples: [] } }
    if non_multiples.all(each => each.remainder != link.remainder) { non_multiples.push(link) }
  }

  Row { divisor, multiple: none, non_multiples }
}

spec fn has_row(known: [Row], divisor: Int) -> Bool {
  any row in known { row.divisor == divisor }
}

// One row for each small prime and each factor that has been bought, in order.
pub fn rows(notes: Notebook) -> List<Row> {
  claim every row in result {
    every suspect in notes.suspects { row.allows(suspect.number) }
  }

  claim every row in result { has_reasons(row, notes) and misses_nothing(row, notes) }
  claim every prime in [2, 3, 5, 7] { has_row(result, prime) }
  claim every cell in 0..window.cell_count {
    if notes.factor_of(cell) is some(factor) { has_row(result, factor) }
  }

  var divisors = copy small_primes
  for cell in 0..window.cell_count {
    invariant every done in 0..cell {
      if notes.factor_of(done) is some(factor) { divisors.has(factor) }
    }

    if notes.factor_of(cell) is some(factor) { divisors.push_unique(factor) }
  }

  divisors.sorted().map(divisor => row_for(notes, divisor))
}

// Combines the rows that leave only one remainder. It stops once the modulus is beyond the level,
// since the remainder is then the number itself.
pub fn combined(notes: Notebook) -> Congruence {
  claim every suspect in notes.suspects { holds(result, suspect.number) }
  claim result.modulus > notes.level.last
    or every row in rows(notes) { row.options().size != 1 or result.modulus % row.divisor == 0 }

  var known = Congruence { remainder: 0, modulus: 1 }
  for row in rows(notes) {
    if known.modulus > notes.level.last { break }
    if row.options() is [remainder] { known = known.combined(remainder, row.divisor) }
  }

  known
}

spec fn is_allowed(known: [Row], number: Int) -> Bool {
  every row in known {
    (row.multiple is none or row.multiple?.remainder == number % row.divisor)
      and every link in row.non_multiples { link.remainder != number % row.divisor }
  }
}

// How many of the stretch's numbers no row rules out.
pub fn count_allowed(known: [Row], stretch: Stretch) -> Int {
  claim result
    == range_list(stretch.first, stretch.last + 1).count(number => is_allowed(known, number))

  var count = 0
  for number in stretch.first..stretch.last + 1 {
    if known.all(row => row.allows(number)) { count += 1 }
  }

  count
}
