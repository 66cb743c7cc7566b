// The square spiral. It has 1 at the origin and 2 to the east of it, and winds counterclockwise.
// Lap k is the square ring k steps from the origin, and ends in the southeast with (2k + 1)².

pub const last_number = 1_000_000
pub const last_lap = 500  // the one that last_number is on

// A number that a player can stand on. These lie within 500 steps of the origin, and Coordinate
// leaves room to look around from there.
pub type Number = Int where 1 <= it <= last_number
pub type Coordinate = Int where -1000 <= it <= 1000

// x grows to the east, and y to the north.
pub data Point { x: Coordinate, y: Coordinate }

pub fn Point.lap(self) -> Int { max(@x.abs(), @y.abs()) }

pub fn lap_end(lap: Int) -> Int { (2 * lap + 1) * (2 * lap + 1) }

pub fn number_at(point: Point) -> Int {
  claim result <= lap_end(point.lap())
  claim if point.lap() > 0 { result > lap_end(point.lap() - 1) }

  Point { x, y } = point
  lap = point.lap()
  end = lap_end(lap)
  if y == -lap { return end - (lap - x) }
  if x == -lap { return end - 2 * lap - (lap + y) }
  if y == lap { return end - 4 * lap - (lap + x) }
  end - 6 * lap - (lap - y)
}

pub fn lap_of(number: Number) -> Int {
  claim 0 <= result <= 500
  claim number <= lap_end(result) and (result == 0 or lap_end(result - 1) < number)

  ((number - 1).isqrt() + 1) / 2
}

pub fn locate(number: Number) -> Point {
  claim number_at(result) == number
  claim result.lap() == lap_of(number)

  lap = lap_of(number)
  before_end = lap_end(lap) - number
  if before_end <= 2 * lap { return Point { x: lap - before_end, y: -lap } }
  if before_end <= 4 * lap { return Point { x: -lap, y: before_end - 3 * lap } }
  if before_end <= 6 * lap { return Point { x: before_end - 5 * lap, y: lap } }
  Point { x: lap, y: 7 * lap - before_end }
}

// Where a pen goes next as it draws the spiral. It turns left at the corners of each lap, except
// in the southeast, where it first takes one more step to begin the next lap.
spec fn is_next_step(from: Point, to: Point) -> Bool {
  if from.y <= -from.x.abs() {
    to.x == from.x + 1 and to.y == from.y
  } else if from.x > from.y and from.x > -from.y {
    to.x == from.x and to.y == from.y + 1
  } else if from.y >= from.x and from.y > -from.x {
    to.x == from.x - 1 and to.y == from.y
  } else {
    to.x == from.x and to.y == from.y - 1
  }
}

pub proof fn counts_along_the_spiral(from: Point, to: Point) {
  require is_next_step(from, to)
  claim number_at(Point { x: 0, y: 0 }) == 1
  claim number_at(to) == number_at(from) + 1
}

pub proof fn no_number_is_written_twice(a: Point, b: Point) {
  claim if number_at(a) == number_at(b) { a == b }
}

pub proof fn odd_and_even_alternate(point: Point) {
  claim (number_at(point) + point.x + point.y).floor_mod(2) == 1
}

// In the order in which a lap passes them.
pub type Compass = east | north | west | south

// One straight quarter of a lap, which ends at a corner.
pub data Side { lap: Int, compass: Compass, first: Int, last: Int }

// A corner belongs to the side that ends there.
pub spec fn lies_on(point: Point, side: Side) -> Bool {
  lap = side.lap
  match side.compass {
    :east => point.x == lap and -lap < point.y <= lap
    :north => point.y == lap and -lap <= point.x < lap
    :west => point.x == -lap and -lap <= point.y < lap
    :south => point.y == -lap and -lap < point.x <= lap
  }
}

pub fn side_of(number: Number) -> Side {
  require number > 1
  claim result.first <= number <= result.last
  claim every point: Point {
    lies_on(point, result) == (result.first <= number_at(point) <= result.last)
  }

  lap = lap_of(number)
  length = 2 * lap
  quarter = (number - lap_end(lap - 1) - 1) / length
  first = lap_end(lap - 1) + 1 + quarter * length
  Side { lap, compass: Compass.all[quarter], first, last: first + length - 1 }
}
