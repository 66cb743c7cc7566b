// Turns each line from the player into a move in the game, and a reply.
import ./clues { Test }
import ./commands { Command }
import ./dealer
import ./game { Game }
import ./screen { coins }
import ./window

pub type Session { play: Game, pub readonly par: Int }

pub data Reply { text: Text, is_last: Bool = false }

pub fn Session.new(take play: Game) -> Session { Session { par: dealer.par(play), play } }

pub fn Session.respond(edit self, line: [u8]) -> Reply {
  command = commands.parse(line) catch mistake { return Reply { text: mistake.message } }
  bill_before = @play.bill
  var reply = @carry_out(command)
  if @play.bill > bill_before {
    reply.text.add("\n[Paid {coins(@play.bill - bill_before)}. Spent {@play.bill}, par {@par}.]")
  }

  reply
}

fn Session.carry_out(edit self, command: Command) -> Reply {
  match command {
    :buy(test) => Reply { text: @buy(test) }
    :guess(number) => @guess(number)
    :hint => {
      suggestion = @play.hint()
      Reply { text: screen.hint(@play.notebook, suggestion) }
    }
    :names => Reply { text: @names() }
    :notebook => Reply { text: screen.notebook_page(@play) }
    :look => Reply { text: screen.scrap(@play.notebook) }
    :help => Reply { text: screen.help() }
    :give_up => @close("N was {@play.solution().number.with_commas()}.")
    :quit => Reply { text: "The case stays open.", is_last: true }
  }
}

fn Session.buy(edit self, test: Test) -> Text {
  before = @play.notebook
  answer = screen.clue_text(:answered(test, @play.buy(test)))
  if before.has_answer(test) { return "{answer}. You knew that already, so it's free." }
  "{answer}. {screen.progress(before, @play.notebook)}"
}

fn Session.guess(edit self, number: Int) -> Reply {
  level = @play.notebook.level
  if not (window.first_center <= number <= level.last) {
    return Reply { text: "N is a number from {screen.range(level)}. There's no charge for that." }
  }

  if @play.has_guessed(number) {
    return Reply { text: "N is not {number.with_commas()}. You tried that already, so it's free." }
  }

  before = @play.notebook
  if @play.guess(number) {
    return @close("Found! N is {number.with_commas()}.\n{screen.rating(@play.bill, @par)}")
  }

  Reply { text: screen.wrong_guess(before, number) }
}

fn Session.names(edit self) -> Text {
  if @play.buy_names() { return screen.names(@play.notebook) }
  "There are too many to name. Narrow them down to {game.max_names} first."
}

// The verdict comes last, so that the picture doesn't push it off the screen.
fn Session.close(self, verdict: Str) -> Reply {
  Reply { text: "{screen.reveal_position(@play.solution())}\n\n{verdict}", is_last: true }
}
