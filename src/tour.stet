// The rules of a tour: five cases in a row, all paid for from one purse.
part tour_record

import ./commands { Command }
import ./dealer
import ./route { Number, case_count }
import ./screen
import ./session { Reply, Session, is_new_test, is_outcome, listed_price }
import ./standings { Standing, Status }
import ./window

const starting_purse = 5

data Case {
  session: Session,
  briefing: Text,      // This is kept, since it describes the case as it was dealt.
  surcharge: Int = 0,  // paid on top of the bill, by Tour.charge_as_before
}

pub type Tour {
  pub readonly record: Record,
  purse: Int,
  closed: List<Standing> = [],
  latest: Case,  // It's open until the tour is finished.
}
  claim @purse >= 0
  claim @closed.size <= case_count

// Whether this is the tour's case at that index, with nothing bought yet.
spec fn Case.is_fresh(self, number: Number, index: Int) -> Bool {
  0 <= index < case_count
    and identical(
      @session.play,
      dealer.deal(route.case_levels[index], u64(10 * number + index + 1)),
    )
    and @surcharge == 0
}

fn deal_case(number: Number, index: Int) -> Case {
  claim result.is_fresh(number, index)

  seed = route.case_seed(number, index)
  session = Session(dealer.deal(route.case_levels[index], seed))
  Case { briefing: screen.briefing(session.play.notebook, seed, session.par), session }
}

fn Case.spent(self) -> Int { @session.play.bill + @surcharge }

fn Case.standing(self, status: Status) -> Standing {
  Standing { status, spent: @spent(), par: @session.par }
}

pub fn Tour.new(number: Number) -> Tour {
  claim result.record == Record { tour: number, moves: [], old_moves: 0 }
  claim result.closed.is_empty() and result.latest.is_fresh(number, 0)
  claim result.purse == 5 + result.latest.session.par

  first = deal_case(number, 0)
  record = Record { tour: number, moves: [], old_moves: 0 }
  Tour { record, purse: starting_purse + first.session.par, latest: first }
}

pub fn Tour.is_finished(self) -> Bool { @closed.size == case_count }

pub fn Tour.opening(self) -> Text {
  screen.tour_opening(@record.tour, @closed.size, @purse, @latest.briefing)
}

// What a player sees on coming back to the tour.
pub fn Tour.recap(self) -> Text {
  if @is_finished() { return @score() }
  screen.followed_by(@opening(), screen.notebook_page(@latest.session.play))
}

fn Tour.score(self) -> Text {
  var cases = copy @closed
  if not @is_finished() { cases.push(@latest.standing(:open)) }
  screen.score(@record.tour, cases, @purse)
}

// How the command closes the open case, or :open if it doesn't.
spec fn Tour.verdict(self, command: Command) -> Status {
  play = @latest.session.play
  match command {
    :guess(number) if number == play.solution().number => :solved
    :guess(_) if listed_price(command, play) > @purse => :lost
    :give_up => :lost
    else => :open
  }
}

// What each command does to the tour.
pub spec fn is_step(command: Command, before: Tour, after: Tour) -> Bool {
  Session { play, par } = before.latest.session
  price = listed_price(command, play)
  status = before.verdict(command)
  spent = play.bill + before.latest.surcharge
  is_recorded = after.record.tour == before.record.tour
    and after.record.moves == before.record.moves + [command]
    and after.record.old_moves == before.record.old_moves

  if status != :open {
    kept = if status == :solved { before.purse } else { 0 }
    is_recorded
      and after.closed == before.closed + [Standing { status, spent, par }]
      and if after.closed.size == case_count {
        after.purse == kept
      } else {
        after.latest.is_fresh(after.record.tour, after.closed.size)
          and after.purse == kept + after.latest.session.par
      }
  } else if (price > 0 or is_new_test(command, play)) and price <= before.purse {
    is_recorded
      and after.purse == before.purse - price
      and after.closed == before.closed
      and is_outcome(command, play, after.latest.session.play)
      and after.latest.session.play.bill == play.bill + price
      and after.latest.session.par == par
      and after.latest.surcharge == before.latest.surcharge
      and after.latest.briefing == before.latest.briefing
  } else {
    identical(after, before)
  }
}

// The reply is the last if the player quits or the tour is finished.
pub fn Tour.respond(edit self, line: [u8]) -> Reply {
  require not @is_finished()
  claim if commands.parse(line) returns command {
    is_step(command, old self, self) and result.is_last == (command == :quit or @is_finished())
  } else {
    identical(self, old self) and not result.is_last
  }

  // Nothing can change without the record, so there's nothing else to save.
  claim if @record == old @record { identical(self, old self) }

  command = commands.parse(line) catch mistake { return Reply { text: screen.correction(mistake) } }
  @carry_out(command)
}

// A hint's or a guess's price is known only once it's been tried. So the command is tried on a copy
// of the case, which is kept only if it bought something that the purse can pay for.
fn Tour.carry_out(edit self, command: Command) -> Reply {
  require not @is_finished()
  claim is_step(command, old self, self)
  claim result.is_last == (command == :quit or @is_finished())
  claim if Session.concede called { @closed.size == old @closed.size + 1 }

  // What was tried on the copy isn't shown to a player who can't pay for it.
  spec price_asked = listed_price(command, old @latest.session.play)
  claim if price_asked > old @purse and command is not :guess(_) {
    result.text == screen.refusal(price_asked, @purse)
  }

  // Whatever the purse holds, an even cell's factor is given, and takes nothing from it.
  spec play = old @latest.session.play
  claim if command is :buy(:factor(cell)) and play.solution().number_in(cell) % 2 == 0 {
    @purse == old @purse
      and @latest.session.play.bill == play.bill
      and @latest.session.play.notebook.has_answer(:factor(cell))
      and last Session.carry_out returned report
      and report is :unchanged(answer) | :bought(answer, _)
      and result == Reply { text: answer }
  }

  if command is :buy(:factor(cell)) {
    proof window.marks_show_even_cells(play.solution(), play.notebook.marks, cell)
  }

  par = @latest.session.par
  var trial = copy @latest.session
  match trial.carry_out(command) {
    :unchanged(answer) => Reply { text: answer }
    :bought(answer, price) if price <= @purse => {
      @record.moves.push(command)
      @purse -= price
      @latest.session = trial
      Reply { text: screen.with_receipt(answer, price, @latest.spent(), par, @purse) }
    }
    :bought(_, _) if command is :guess(number) =>
      @close_case(command, :lost, screen.unpaid_guess(number, @latest.session.concede()))
    :bought(_, price) => Reply { text: screen.refusal(price, @purse) }
    :solved(truth) => @close_case(command, :solved, screen.win(truth, @latest.spent(), par))
    :gave_up(truth) => @close_case(command, :lost, screen.loss(truth))
    :quit => Reply { text: screen.goodbye, is_last: true }
    :wants_help => Reply { text: screen.help(is_tour: true) }
    :wants_score => Reply { text: @score() }
  }
}

// Opens the next case too, if there is one.
fn Tour.close_case(edit self, command: Command, status: Status, ending: Str) -> Reply {
  require not @is_finished()

  @record.moves.push(command)
  @closed.push(@latest.standing(status))
  if status == :lost { @purse = 0 }
  if @is_finished() {
    return Reply { text: screen.followed_by(ending, @score()), is_last: true }
  }

  @latest = deal_case(@record.tour, @closed.size)
  @purse += @latest.session.par
  Reply { text: screen.followed_by(ending, @opening()) }
}
