// Turns each line from the player into a move in the game, and a reply.
import ./clues { Test }
import ./commands { Command }
import ./dealer
import ./game { Game, has_learned }
import ./hints
import ./screen
import ./window

pub type Session { pub readonly play: Game, pub readonly par: Int }
  claim @par > 0

pub data Reply { text: Text, is_last: Bool = false }

pub fn Session.new(take play: Game) -> Session {
  // Par is set by playing a copy, whose purchases aren't the player's.
  claim identical(result.play, old play)

  Session { par: dealer.par(play), play }
}

// What each command may do to the game. The bill follows from this, by the claim on Game.
pub spec fn is_outcome(command: Command, before: Game, after: Game) -> Bool {
  truth = before.solution()
  match command {
    :buy(test) if not before.notebook.has_answer(test) =>
      has_learned(before, after, :answered(test, test.answer_at(truth)))
    :guess(number) if is_new_wrong_guess(number, before) =>
      has_learned(before, after, :wrong_guess(number))
    :hint => after.solution() == truth
      and identical(after.notebook, before.notebook)
      and after.has_names == before.has_names
      and after.evens_paid_for == before.evens_paid_for
      and before.hints_given.is_prefix_of(after.hints_given)
      and after.hints_given.size <= before.hints_given.size + 1
    :names if before.notebook.suspects.size <= game.max_names => after.solution() == truth
      and identical(after.notebook, before.notebook)
      and after.has_names
      and after.hints_given == before.hints_given
      and after.evens_paid_for == before.evens_paid_for
    else => identical(after, before)
  }
}

spec fn is_new_wrong_guess(number: Int, play: Game) -> Bool {
  window.first_center <= number <= play.notebook.level.last
    and number != play.solution().number
    and not play.has_guessed(number)
}

// What help lists for a command, or 0 if it's a repeat or there's nothing to sell.
pub spec fn listed_price(command: Command, play: Game) -> Int {
  match command {
    :buy(test) if not play.notebook.has_answer(test) => test.price(play.notebook.marks)
    :guess(number) if is_new_wrong_guess(number, play) => game.wrong_guess_price
    :hint if hints.suggest(play.notebook) is some(test) and not play.hints_given.has(test) =>
      game.hint_price
    :names if play.notebook.suspects.size <= game.max_names and not play.has_names =>
      game.names_price
    else => 0
  }
}

// Whether the command asks a test for the first time. That goes in the notebook, even if it's free.
pub spec fn is_new_test(command: Command, play: Game) -> Bool {
  command is :buy(test) and not play.notebook.has_answer(test)
}

pub spec fn ends_the_case(command: Command, play: Game) -> Bool {
  command is :give_up | :quit or command == :guess(play.solution().number)
}

pub fn Session.respond(edit self, line: [u8]) -> Reply {
  claim @par == old @par
  claim if commands.parse(line) returns command {
    is_outcome(command, old @play, @play) and result.is_last == ends_the_case(command, old @play)
  } else {
    identical(@play, old @play) and not result.is_last
  }

  command = commands.parse(line) catch mistake { return Reply { text: mistake.message } }
  bill_before = @play.bill
  var reply = @carry_out(command)
  if @play.bill > bill_before {
    reply.text.add("\n{screen.receipt(@play.bill - bill_before, @play.bill, @par)}")
  }

  reply
}

// The reply has no receipt.
pub fn Session.carry_out(edit self, command: Command) -> Reply {
  claim @par == old @par and is_outcome(command, old @play, @play)
  claim result.is_last == ends_the_case(command, old @play)
  claim @play.bill == old @play.bill + listed_price(command, old @play)
  claim if @play.bill == old @play.bill and not is_new_test(command, old @play) {
    identical(self, old self)
  }

  // Only a win or giving up looks at the true position.
  claim if not result.is_last or command == :quit { Game.solution never called }

  match command {
    :buy(test) => Reply { text: @buy(test) }
    :guess(number) => @guess(number)
    :hint => {
      suggestion = @play.hint()
      Reply { text: screen.hint(@play, suggestion) }
    }
    :names => Reply { text: @names() }
    :notebook => Reply { text: screen.notebook_page(@play) }
    :look => Reply { text: screen.scrap(@play.notebook) }
    :help => Reply { text: screen.help() }
    :score => Reply { text: commands.Mistake.unknown.message }  // Only a tour has one.
    :give_up => @concede()
    :quit => Reply { text: "The case stays open.", is_last: true }
  }
}

fn Session.buy(edit self, test: Test) -> Text {
  // The answer that's put into words is the true one.
  claim before screen.clue_text(clue) {
    clue == :answered(test, test.answer_at((old @play).solution()))
  }

  before = @play.notebook
  answer = screen.clue_text(:answered(test, @play.buy(test)))
  if before.has_answer(test) { return "{answer}. You knew that already, so it's free." }
  if test.is_free(before.marks) { return "{answer}. That's an even cell, so it's free." }
  "{answer}. {screen.progress(before, @play.notebook)}"
}

fn Session.guess(edit self, number: Int) -> Reply {
  // A wrong guess is explained from the notebook as it was, so it's never blamed on itself.
  claim before screen.wrong_guess(notes, tried) {
    identical(notes, old @play.notebook) and tried == number
  }

  level = @play.notebook.level
  if not (window.first_center <= number <= level.last) {
    return Reply { text: "N is a number from {screen.range(level)}. There's no charge for that." }
  }

  if @play.has_guessed(number) {
    return Reply { text: "N is not {number.with_commas()}. You tried that already, so it's free." }
  }

  before = @play.notebook
  if @play.guess(number) {
    return @close("Found! N is {number.with_commas()}.\n{screen.rating(@play.bill, @par)}")
  }

  Reply { text: screen.wrong_guess(before, number) }
}

fn Session.names(edit self) -> Text {
  if @play.buy_names() { return screen.names(@play) }
  "There are too many to name. Narrow them down to {game.max_names} first."
}

pub fn Session.pay_old_even_price(edit self) { @play.pay_old_even_price() }

// The reply to giving up, with `excuse` at the start of its last line.
pub fn Session.concede(self, excuse: Str = "") -> Reply {
  @close("{excuse}N was {@play.solution().number.with_commas()}.")
}

// The verdict comes last, so that the picture doesn't push it off the screen.
fn Session.close(self, verdict: Str) -> Reply {
  Reply { text: "{screen.reveal_position(@play.solution())}\n\n{verdict}", is_last: true }
}
