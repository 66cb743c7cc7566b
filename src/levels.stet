// Where on the spiral a player can be lost.
import ./window { Center, Facing, Position }

pub table Level | last: Center | may_turn: Bool {
  easy          | 10_000       | false
  normal        | 100_000      | true
  hard          | 1_000_000    | true
}

pub spec fn allows(level: Level, position: Position) -> Bool {
  position.number <= level.last and (level.may_turn or position.facing == :north)
}

pub fn Level.facings(self) -> List<Facing> {
  claim every facing: Facing { result.has(facing) == (@may_turn or facing == :north) }

  if @may_turn { [:north, :east, :south, :west] } else { [:north] }
}
