// Carries out a player's commands in one case, and says what each did.
import ./clues { Clue, Test }
import ./commands { Command }
import ./dealer
import ./game { Game, has_learned }
import ./hints
import ./screen
import ./window { Position }

pub type Session { pub readonly play: Game, pub readonly par: Int }
  claim @par > 0

pub data Reply { text: Text, is_last: Bool = false }

// What a command did to the case, and what it cost. A single case and a tour each make their own
// reply of this, since they differ in how they're paid for and in what follows the case.
pub type Report =
  | unchanged(answer: Text)
  | bought(answer: Text, price: Int)  // a new clue, hint or list of names, even if its price is 0
  | solved(truth: Position)
  | gave_up(truth: Position)
  | quit
  | wants_help
  | wants_score

pub fn Session.new(take play: Game) -> Session {
  // Par is set by playing a copy, whose purchases aren't the player's.
  claim identical(result.play, old play)

  Session { par: dealer.par(play), play }
}

// What each command may do to the game. The bill follows from this, by the claim on Game.
pub spec fn is_outcome(command: Command, before: Game, after: Game) -> Bool {
  truth = before.solution()
  match command {
    :buy(test) if not before.notebook.has_answer(test) =>
      has_learned(before, after, :answered(test, test.answer_at(truth)))
    :guess(number) if is_new_wrong_guess(number, before) =>
      has_learned(before, after, :wrong_guess(number))
    :hint => after.solution() == truth
      and identical(after.notebook, before.notebook)
      and after.has_names == before.has_names
      and before.hints_given.is_prefix_of(after.hints_given)
      and after.hints_given.size <= before.hints_given.size + 1
    :names if before.notebook.suspects.size <= game.max_names => after.solution() == truth
      and identical(after.notebook, before.notebook)
      and after.has_names
      and after.hints_given == before.hints_given
    else => identical(after, before)
  }
}

spec fn is_new_wrong_guess(number: Int, play: Game) -> Bool {
  window.first_center <= number <= play.notebook.level.last
    and number != play.solution().number
    and not play.has_guessed(number)
}

// What help lists for a command, or 0 if it's a repeat or there's nothing to sell.
pub spec fn listed_price(command: Command, play: Game) -> Int {
  match command {
    :buy(test) if not play.notebook.has_answer(test) => test.price(play.notebook.marks)
    :guess(number) if is_new_wrong_guess(number, play) => game.wrong_guess_price
    :hint if hints.suggest(play.notebook) is some(test) and not play.hints_given.has(test) =>
      game.hint_price
    :names if play.notebook.suspects.size <= game.max_names and not play.has_names =>
      game.names_price
    else => 0
  }
}

// Whether the command asks a test for the first time. That goes in the notebook, even if it's free.
pub spec fn is_new_test(command: Command, play: Game) -> Bool {
  command is :buy(test) and not play.notebook.has_answer(test)
}

pub spec fn ends_the_case(command: Command, play: Game) -> Bool {
  command is :give_up | :quit or command == :guess(play.solution().number)
}

// Whether the report says just what the command does to this game.
spec fn is_true_report(report: Report, command: Command, play: Game) -> Bool {
  price = listed_price(command, play)
  is_purchase = price > 0 or is_new_test(command, play)
  match report {
    :unchanged(_) =>
      not is_purchase and not ends_the_case(command, play) and command is not :help | :score
    :bought(_, paid) => is_purchase and paid == price
    :solved(truth) => truth == play.solution() and command == :guess(truth.number)
    :gave_up(truth) => truth == play.solution() and command == :give_up
    :quit => command == :quit
    :wants_help => command == :help
    :wants_score => command == :score
  }
}

// Plays the line in a single case, where coins never run out.
pub fn Session.respond(edit self, line: [u8]) -> Reply {
  claim @par == old @par
  claim if commands.parse(line) returns command {
    is_outcome(command, old @play, @play) and result.is_last == ends_the_case(command, old @play)
  } else {
    identical(@play, old @play) and not result.is_last
  }

  command = commands.parse(line) catch mistake { return Reply { text: screen.correction(mistake) } }
  match @carry_out(command) {
    :unchanged(answer) => Reply { text: answer }
    :bought(answer, price) => Reply { text: screen.with_receipt(answer, price, @play.bill, @par) }
    :solved(truth) => Reply { text: screen.win(truth, @play.bill, @par), is_last: true }
    :gave_up(truth) => Reply { text: screen.loss(truth), is_last: true }
    :quit => Reply { text: screen.goodbye, is_last: true }
    :wants_help => Reply { text: screen.help() }
    :wants_score => Reply { text: screen.no_score() }
  }
}

pub fn Session.carry_out(edit self, command: Command) -> Report {
  claim @par == old @par and is_outcome(command, old @play, @play)
  claim is_true_report(result, command, old @play)
  claim @play.bill == old @play.bill + listed_price(command, old @play)
  claim if result is not :bought(_, _) { identical(self, old self) }

  // Only a win or giving up looks at the true position.
  claim if result is not :solved(_) | :gave_up(_) { Game.solution never called }

  match command {
    :buy(test) => @buy(test)
    :guess(number) => @guess(number)
    :hint => @hint()
    :names => @names()
    :notebook => :unchanged(screen.notebook_page(@play))
    :look => :unchanged(screen.scrap(@play.notebook))
    :give_up => :gave_up(@concede())
    :quit => :quit
    :help => :wants_help
    :score => :wants_score
  }
}

fn Session.buy(edit self, test: Test) -> Report {
  // The answer that's put into words is the true one.
  claim before screen.clue_text(clue) {
    clue == :answered(test, test.answer_at((old @play).solution()))
  }

  before = @play.notebook
  clue = Clue.answered(test, @play.buy(test))
  if before.has_answer(test) { return :unchanged(screen.repeated_test(clue)) }
  if test.is_free(before.marks) { return :bought(screen.free_test(clue), 0) }
  :bought(screen.progress(clue, before, @play.notebook), test.price(before.marks))
}

fn Session.guess(edit self, number: Int) -> Report {
  // A wrong guess is explained from the notebook as it was, so it's never blamed on itself.
  claim before screen.wrong_guess(notes, tried) {
    identical(notes, old @play.notebook) and tried == number
  }

  level = @play.notebook.level
  if not (window.first_center <= number <= level.last) {
    return :unchanged(screen.out_of_range(level))
  }

  if @play.has_guessed(number) { return :unchanged(screen.repeated_guess(number)) }

  before = @play.notebook
  if @play.guess(number) { return :solved(@play.solution()) }
  :bought(screen.wrong_guess(before, number), game.wrong_guess_price)
}

fn Session.hint(edit self) -> Report {
  given = @play.hints_given
  suggestion = @play.hint()
  answer = screen.hint(@play, suggestion)
  is_new = suggestion is some(test) and not given.has(test)
  if is_new { :bought(answer, game.hint_price) } else { :unchanged(answer) }
}

fn Session.names(edit self) -> Report {
  is_new = not @play.has_names
  if not @play.buy_names() { return :unchanged(screen.too_many_names()) }
  answer = screen.names(@play)
  if is_new { :bought(answer, game.names_price) } else { :unchanged(answer) }
}

// The true position, for a player who has lost the case.
pub fn Session.concede(self) -> Position { @play.solution() }
