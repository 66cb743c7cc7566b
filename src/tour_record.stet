// What's saved of a tour, in both versions of its file, and how it's played again to resume.
part of tour

import json { Json }

// The tour's number, and each command that has changed it. The rest follows from playing those
// again, so this has nothing that the player doesn't know.
pub data Record {
  tour: Number,
  moves: List<Command>,
  old_moves: Size,  // how many of the first moves were saved by version 1
}

pub Record is Json {
  is_saved = true
  version = 2
  fn upgrade(take old: RecordV1) -> Record {
    Record { tour: old.tour, old_moves: old.moves.size, moves: old.moves }
  }
}

data RecordV1 { tour: Number, moves: List<Command> }
pub RecordV1 is Json

// Returns none if play couldn't have left this record.
pub fn Tour.replay(record: Record) -> Tour? {
  claim if result is some(tour) { tour.record == record }

  if record.old_moves > record.moves.size { return none }
  var tour = Tour(record.tour)
  tour.record.old_moves = record.old_moves
  for index, move in record.moves {
    if tour.is_finished() or not move.can_be_typed() { return none }
    _ = tour.carry_out(move)
    if tour.record.moves.size == index { return none }  // It changed nothing.
    if index < record.old_moves and not tour.charge_as_before(move) { return none }
  }

  tour
}

// An even cell's factor is free today, but it cost this much when tours were saved as version 1. A
// refund would change what followed, and could reopen a lost case. So a record counts its
// `old_moves`, and replaying one of those takes the coin again, as a surcharge on its case.
const old_even_price = 1

// Call this just after replaying an old move. Returns false if the purse couldn't have paid.
fn Tour.charge_as_before(edit self, move: Command) -> Bool {
  // Whatever leaves the purse is counted as spent, and the case itself is left alone.
  claim @purse + @latest.surcharge == old @purse + old @latest.surcharge
  claim identical(@latest.session, old @latest.session)

  if not (move is :buy(test) and test.is_free(@latest.session.play.notebook.marks)) { return true }
  if @purse < old_even_price { return false }
  @purse -= old_even_price
  @latest.surcharge += old_even_price
  true
}
