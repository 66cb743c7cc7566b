// Five cases in a row, all paid for from one purse.
import json { Json }
import ./commands { Command }
import ./dealer
import ./levels { Level }
import ./screen { coins }
import ./session { Reply, Session }

pub const last_number = 999_999
pub type Number = Int where 0 <= it <= last_number

const case_count = 5
const route: [Level; case_count] = [:easy, :easy, :normal, :normal, :hard]
const starting_purse = 5

type Status = open | solved | lost

data Standing { status: Status, spent: Int, par: Int }

// The briefing is kept, since it describes the case as it was dealt.
data Case { session: Session, briefing: Text }

// The tour's number, and each command that has changed it. The rest follows from playing those
// again, so this has nothing that the player doesn't know.
pub data Record { tour: Number, moves: List<Command> }
pub Record is Json { is_saved = true }

pub type Tour {
  pub readonly record: Record,
  purse: Int,
  closed: List<Standing> = [],
  latest: Case,  // It's open until the tour is finished.
}

fn deal_case(number: Number, index: Int) -> Case {
  seed = u64(10 * number + index + 1)
  session = Session(dealer.deal(route[index], seed))
  Case { briefing: screen.briefing(session.play.notebook, seed, session.par), session }
}

fn Case.standing(self, status: Status) -> Standing {
  Standing { status, spent: @session.play.bill, par: @session.par }
}

pub fn Tour.new(number: Number) -> Tour {
  first = deal_case(number, 0)
  record = Record { tour: number, moves: [] }
  Tour { record, purse: starting_purse + first.session.par, latest: first }
}

// Returns none if play couldn't have left this record.
pub fn Tour.replay(record: Record) -> Tour? {
  var tour = Tour(record.tour)
  for index, move in record.moves {
    if tour.is_finished() or not move.can_be_typed() { return none }
    _ = tour.carry_out(move)
    if tour.record.moves.size == index { return none }  // It was free, or was refused.
  }

  tour
}

pub fn Tour.is_finished(self) -> Bool { @closed.size == case_count }

pub fn Tour.opening(self) -> Text {
  "TOUR {@record.tour}, case {@closed.size + 1} of {case_count}, purse {@purse}\n{@latest.briefing}"
}

// What a player sees on coming back to the tour.
pub fn Tour.recap(self) -> Text {
  if @is_finished() { return @score() }
  "{@opening()}\n\n{screen.notebook_page(@latest.session.play)}"
}

fn Tour.score(self) -> Text {
  var standings = copy @closed
  if not @is_finished() { standings.push(@latest.standing(:open)) }

  var text = "TOUR {@record.tour}\n"
  for index, Standing { status, spent, par } in standings {
    text.add("{index + 1}. {route[index].name}: {status.name}, spent {spent}, par {par}\n")
  }

  solved = @closed.count(standing => standing.status == :solved)
  "{text}Solved {solved} of {case_count}, purse {@purse}."
}

// The reply is the last if the player quits or the tour is finished.
pub fn Tour.respond(edit self, line: [u8]) -> Reply {
  require not @is_finished()

  command = commands.parse(line) catch mistake { return Reply { text: mistake.message } }
  @carry_out(command)
}

// Tries the command on a copy of the case, so that the price and the reply are just those of a
// single case. The copy is kept only if the purse can pay.
fn Tour.carry_out(edit self, command: Command) -> Reply {
  claim if Session.concede called { @closed.size == old @closed.size + 1 }

  if command == :score { return Reply { text: @score() } }
  if command == :help { return Reply { text: screen.help(is_tour: true) } }

  var trial = copy @latest.session
  reply = trial.carry_out(command)
  if reply.is_last and command != :quit {
    return @close_case(command, if command == :give_up { :lost } else { :solved }, reply.text)
  }

  price = trial.play.bill - @latest.session.play.bill
  if price == 0 { return reply }
  if price > @purse {
    if command is :guess(number) {
      excuse = "N is not {number.with_commas()}, and you can't pay for the guess. "
      return @close_case(command, :lost, @latest.session.concede(excuse).text)
    }

    return Reply { text: "That costs {coins(price)}, and your purse holds {@purse}." }
  }

  @record.moves.push(command)
  @purse -= price
  receipt = screen.receipt(price, trial.play.bill, trial.par, @purse)
  @latest.session = trial
  Reply { text: "{reply.text}\n{receipt}" }
}

// Opens the next case too, if there is one.
fn Tour.close_case(edit self, command: Command, status: Status, ending: Str) -> Reply {
  @record.moves.push(command)
  @closed.push(@latest.standing(status))
  if status == :lost { @purse = 0 }
  if @is_finished() {
    return Reply { text: "{ending}\n\n{@score()}", is_last: true }
  }

  @latest = deal_case(@record.tour, @closed.size)
  @purse += @latest.session.par
  Reply { text: "{ending}\n\n{@opening()}" }
}
