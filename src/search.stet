// Finds every position in a level that shows the same marks.
//
// The dealer may search a whole level a dozen times for one case, so two shortcuts turn most
// positions down before all of their cells are compared. Neither turns down one that matches.
// What runs for every number is `inline`, so that it's quick even in the tests' unoptimized build.
import ./levels { Level, allows }
import ./primes
import ./spiral { Compass, Point }
import ./window { Cell, Center, Marks, Position, shows }

pub fn look_alikes(level: Level, marks: Marks) -> List<Position> {
  claim every position: Position {
    result.has(position) == (allows(level, position) and shows(position, marks))
  }

  claim result.all_distinct(position => position)

  target = Target(level, marks)
  var found = List<Position>()
  for number in window.first_center..level.last + 1 {
    // All of the look-alikes below this number have been found, once each.
    invariant found.all_distinct(position => position)
    invariant every seen: Position {
      found.has(seen) == (seen.number < number and allows(level, seen) and shows(seen, marks))
    }

    if target.has_wrong_parity(number) { continue }
    target.add_matches_at(number, edit found)
  }

  found
}

// The marks to look for, and what's worked out from them once for the whole search.
type Target {
  marks: Marks,
  facings: List<Compass>,
  table: primes.Table,
  marked_cells: List<Cell>,
  is_center_even: Bool?,
}
  claim @facings.all_distinct(facing => facing)
  claim every cell in @marked_cells { @marks[cell] }
  claim if @is_center_even is some(is_even) {
    @marks.has(true) and is_even == window.is_even(window.center, @marks)
  }

fn Target.new(level: Level, marks: Marks) -> Target {
  Target {
    marks,
    facings: level.facings(),
    table: primes.Table.below(window.highest_in_sight(level.last) + 1),
    marked_cells: window.marked_cells(marks),

    // Parity is read off a prime. A window that has none may have an odd center or an even one.
    is_center_even: if marks.has(true) { window.is_even(window.center, marks) } else { none },
  }
}

// Adds a position for each facing in which the window around this number shows the marks.
inline fn Target.add_matches_at(self, number: Center, edit found: List<Position>) {
  claim every seen: Position {
    found.has(seen)
      == ((old found).has(seen)
        or (seen.number == number and @facings.has(seen.facing) and shows(seen, @marks)))
  }

  middle = spiral.locate(number)
  for at, facing in @facings {
    // The facings that are done have added their matches.
    invariant every seen: Position {
      found.has(seen)
        == ((old found).has(seen)
          or (seen.number == number and @facings[..at].has(seen.facing) and shows(seen, @marks)))
    }

    if @lacks_a_prime(middle, facing) { continue }
    position = Position { number, facing }
    if @matches_every_cell(position) { found.push(position) }
  }
}

// The first shortcut, which turns down half of the numbers.
inline fn Target.has_wrong_parity(self, number: Center) -> Bool {
  claim every position: Position {
    if result and position.number == number { not shows(position, @marks) }
  } by {
    if shows(position, @marks) {
      window.marks_show_even_cells(position, @marks, window.center)
    }
  }

  @is_center_even is some(is_even) and is_even != (number % 2 == 0)
}

// The second shortcut. Primes are rare, so most windows fail at the first cell that's marked.
inline fn Target.lacks_a_prime(self, middle: Point, facing: Compass) -> Bool {
  proved require middle.lap() <= spiral.last_lap

  @marked_cells.any(cell => not @table.has(window.number_around(middle, facing, cell)))
}

fn Target.matches_every_cell(self, position: Position) -> Bool {
  claim result == shows(position, @marks)

  for cell in 0..window.cell_count {
    if @table.has(position.number_in(cell)) != @marks[cell] { return false }
  }

  true
}
