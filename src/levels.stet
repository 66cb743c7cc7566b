// Where on the spiral a player can be lost.
import ./spiral { Compass }
import ./window { Center, Position }

// A case starts with at least `crowd` positions that show the same marks.
pub table Level | last: Center | may_turn: Bool | crowd: Int {
  easy          | 10_000       | false          | 8
  normal        | 100_000      | true           | 100
  hard          | 1_000_000    | true           | 500
}

pub spec fn allows(level: Level, position: Position) -> Bool {
  position.number <= level.last and (level.may_turn or position.facing == :north)
}

pub fn Level.facings(self) -> List<Compass> {
  claim every facing: Compass { result.has(facing) == (@may_turn or facing == :north) }
  claim result.all_distinct(facing => facing)

  if @may_turn { [:north, :east, :south, :west] } else { [:north] }
}
