// The 5 by 5 window that the player sees, and which numbers lie under it.
import ./primes { is_prime }
import ./spiral { Compass, Point }

pub const reach = 2  // from the center to an edge
pub const width = 2 * reach + 1
pub const cell_count = width * width

// Cells are counted in reading order, and named A1 to E5, with a letter for the column.
pub type Cell = Int where 0 <= it < cell_count
pub const center: Cell = cell_count / 2

pub fn cell_name(cell: Cell) -> Text { "{Char("ABCDE"[cell % width])}{cell / width + 1}" }

// From here up, a window holds neither 1, which has no smallest factor, nor any prime below 29.
pub const first_center = 100
pub type Center = Int where first_center <= it <= spiral.last_number

pub fn highest_in_sight(number: Center) -> Size { spiral.lap_end(spiral.lap_of(number) + reach) }

// `facing` is the direction that's at the top of the window.
pub data Position { number: Center, facing: Compass }

// For each cell, whether it's prime.
pub type Marks = [Bool; cell_count]

// A distance from the center, as the player sees it.
pub type Steps = Int where -100 <= it <= 100

inline fn step(from: Point, facing: Compass, right: Steps, up: Steps) -> Point {
  proved require from.lap() <= spiral.last_lap
  claim (result.lap() - from.lap()).abs() <= max(right.abs(), up.abs())

  Point { x, y } = from
  match facing {
    :north => Point { x: x + right, y: y + up }
    :east => Point { x: x + up, y: y - right }
    :south => Point { x: x - right, y: y - up }
    :west => Point { x: x - up, y: y + right }
  }
}

pub fn Position.point_at(self, right: Steps, up: Steps) -> Point {
  claim (result.lap() - spiral.lap_of(@number)).abs() <= max(right.abs(), up.abs())

  step(spiral.locate(@number), @facing, right, up)
}

pub fn Position.number_in(self, cell: Cell) -> Int {
  claim 25 < result <= highest_in_sight(@number)
  claim if cell == center { result == @number }

  number_around(spiral.locate(@number), @facing, cell)
}

// The cell's number, in the window that has this point in its middle.
pub inline fn number_around(middle: Point, facing: Compass, cell: Cell) -> Int {
  proved require middle.lap() <= spiral.last_lap

  spiral.number_at(step(middle, facing, cell % width - reach, reach - cell / width))
}

// A row or a column, counted from the top left.
type Line = Int where 0 <= it < width

// With north at the top, the window is the square of the spiral that has N in its middle.
pub proof fn is_cut_from_the_spiral(position: Position, here: Point, row: Line, column: Line) {
  require position.facing == :north, spiral.number_at(here) == position.number
  claim position.number_in(row * width + column)
    == spiral.number_at(Point { x: here.x - 2 + column, y: here.y + 2 - row })

  spiral.no_number_is_written_twice(here, spiral.locate(position.number))
}

spec fn is_right_turn(from: Compass, to: Compass) -> Bool {
  (from, to) is (:north, :east) | (:east, :south) | (:south, :west) | (:west, :north)
}

// Turning right brings the right-hand column to the top, with its top cell on the left. So every
// facing shows that same square, turned and never mirrored.
pub proof fn turns_without_mirroring(before: Position, after: Position, row: Line, column: Line) {
  require before.number == after.number, is_right_turn(before.facing, after.facing)
  claim after.number_in(row * width + column) == before.number_in(column * width + (4 - row))
}

pub proof fn no_number_is_shown_twice(position: Position, a: Cell, b: Cell) {
  claim if position.number_in(a) == position.number_in(b) { a == b }

  spiral.no_number_is_written_twice(
    position.point_at(a % width - reach, reach - a / width),
    position.point_at(b % width - reach, reach - b / width),
  )
}

// The briefing tells the player that odd and even alternate like a checkerboard.
pub proof fn is_a_checkerboard(position: Position, row: Line, column: Line) {
  claim position.number_in(row * width + column) % 2 == (position.number + row + column) % 2

  // The whole spiral is a checkerboard, so compare the center's square with this cell's.
  spiral.odd_and_even_alternate(spiral.locate(position.number))
  spiral.odd_and_even_alternate(position.point_at(column - reach, reach - row))
}

pub spec fn shows(position: Position, marks: Marks) -> Bool {
  every cell in 0..cell_count { marks[cell] == is_prime(position.number_in(cell)) }
}

pub fn Position.marks(self) -> Marks {
  claim shows(self, result)

  var marks = [false; cell_count]
  for cell in 0..cell_count {
    number = @number_in(cell)
    marks[cell] = primes.smallest_factor(number) == number
  }

  marks
}

pub fn marked_cells(marks: Marks) -> List<Cell> {
  claim every cell in result { marks[cell] }

  var cells = List<Cell>()
  for cell in 0..cell_count {
    if marks[cell] { cells.push(cell) }
  }

  cells
}

// Whether the marks show that the cell is even. Every prime in sight is odd, and with rows of an
// odd width, odd and even alternate in reading order.
pub fn is_even(cell: Cell, marks: Marks) -> Bool {
  marks.find(true) is some(prime) and prime % 2 != cell % 2
}

// One prime is enough to tell every cell's parity.
pub proof fn marks_show_even_cells(position: Position, marks: Marks, cell: Cell) {
  require shows(position, marks), marks.has(true)
  claim is_even(cell, marks) == (position.number_in(cell) % 2 == 0)

  prime = marks.find(true) else center
  is_a_checkerboard(position, prime / width, prime % width)
  is_a_checkerboard(position, cell / width, cell % width)
}

pub spec fn is_same_upside_down(marks: Marks) -> Bool {
  every cell in 0..cell_count { marks[cell] == marks[cell_count - 1 - cell] }
}

pub proof fn two_facings_need_symmetry(a: Position, b: Position, marks: Marks) {
  require shows(a, marks), shows(b, marks)
  claim if a.number == b.number and a != b { is_same_upside_down(marks) }

  if a.number == b.number and a != b {
    prove every cell in 0..cell_count { marks[cell] == marks[cell_count - 1 - cell] } by {
      opposite_cells_match(a, b, marks, cell / width, cell % width)
    }
  }
}

proof fn opposite_cells_match(a: Position, b: Position, marks: Marks, row: Line, column: Line) {
  require shows(a, marks), shows(b, marks), a.number == b.number, a != b
  claim marks[row * width + column] == marks[(4 - row) * width + (4 - column)]

  if is_right_turn(a.facing, b.facing) {
    turns_without_mirroring(a, b, row, column)
    turns_without_mirroring(a, b, column, 4 - row)
  } else if is_right_turn(b.facing, a.facing) {
    turns_without_mirroring(b, a, row, column)
    turns_without_mirroring(b, a, column, 4 - row)
  } else {
    prove a.number_in(row * width + column) == b.number_in((4 - row) * width + (4 - column))
  }
}
