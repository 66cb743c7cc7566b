import ./primes
import ./remainders
import ./samples { Move, sample_game, sample_position }
import ./screen { coins }
import ./window { cell_name }

fn sample() -> Session { Session(sample_game()) }

// Types a line, and returns what it cost.
fn Session.charge_for(edit self, line: Str) -> Int {
  before = @play.bill
  _ = @respond(line)
  @play.bill - before
}

type OpeningMove = Move where it is not :win | :give_up

// The case after these moves, or none if one of them was a lucky guess.
fn after(dealt: Game, moves: [OpeningMove]) -> Session? {
  var session = Session(dealt)
  for move in moves {
    if session.respond(move.line(session.play)).is_last { return none }
  }

  session
}

// Replies

test "each command's report says what it did, and what it cost" {
  var session = sample()
  expect session.carry_out(:names) is :unchanged(_)
  for (command, price) in [
    (Command.hint, 1),
    (Command.buy(:factor(0)), 0),
    (Command.buy(:difference(0, window.center)), 3),
    (Command.guess(5003), 3),
    (Command.names, 4),
  ] {
    expect session.carry_out(command) is :bought(_, paid) and paid == price
    expect session.carry_out(command) is :unchanged(_)
  }

  expect session.carry_out(:guess(5002)) == :solved(sample_position)
  expect session.carry_out(:give_up) == :gave_up(sample_position)
}

test "a test's reply has its answer, what it ruled out and the bill" {
  var session = sample()
  expect session.respond("factor b1").text == """
    B1's smallest factor is 3. That rules out 15 positions, and leaves 46.
      N is somewhere from 226 to 98,597.
      Divided by 2, N leaves 0.
      Of those 98,372 numbers, the remainders alone rule out all but 49,186.
    [Paid 1 coin. Spent 1, par {session.par}.]
    """
  expect session.respond("f b1").text
    == "B1's smallest factor is 3. You knew that already, so it's free."
  expect session.respond("f a1").text
    == "A1's smallest factor is 2. That's an even cell, so it's free."
  expect session.respond("diff a1").text.starts_with("A1 - N = -548. That rules out 45 positions")
  expect session.respond("f a2").text
    .contains("is 61. That rules out no position, so you still have 1.")
  expect session.respond("hint").text.starts_with("Only one number fits")
  expect session.respond("names").text.starts_with("Still possible: 5,002\n")
  expect session.respond("notebook").text.ends_with("Still possible: 5,002")
}

test "a wrong guess is told what, if anything, had ruled it out" {
  var session = sample()
  expect session.respond("5003").text.starts_with("N is not 5,003. The primes around it don't")
  expect session.respond("5003").text == "N is not 5,003. You tried that already, so it's free."
  expect session.respond("2800").text.starts_with("N is not 2,800. It did fit the evidence")

  session = sample()
  _ = session.respond("diff a1")
  expect session.respond("2800").text.contains("It doesn't fit this clue: A1 - N = -548.")
}

test "look shows a prime's factor once it's bought" {
  var session = sample()
  _ = session.respond("factor c2")
  expect session.respond("look").text == """
            A      B      C      D      E
      1     .      .      .      .      .
      2     .      .  #5003      .      .
      3     .      #     [.]     .      .
      4     #      .      .      .      .
      5     .      #      .      .      .
    """
}

test "a single case has no score" {
  var session = sample()
  expect session.respond("score") == session.respond("dance")
  expect not session.respond("help").text.contains("score")
}

// Prices

test "slips and free commands cost nothing, and keep the secret" {
  var session = sample()
  reply =
    session.respond(each("dance", "f z9", "99", "100001", "names", "help", "look", "notebook"))
  expect session.play.bill == 0 and not reply.is_last and not reply.text.contains("5,002")
}

test "help lists the price that each command is charged" {
  (listed, line) = each(
    ("factor B2", "factor b1"),
    ("diff B2 D4", "diff b2 d4"),
    ("hint", "hint"),
    ("names", "names"),
    ("guess 4321", "guess 4321"),
  )
  var session = sample()
  help = session.respond("help").text
  if line == "names" { _ = session.respond("diff a1") }
  expect help.contains("  {listed.pad_end(15)}{session.charge_for(line)}   ")
  expect help.contains("(free if even, {coins(session.charge_for("factor c2"))} if prime)")
  expect session.charge_for("factor a1") == 0
}

test "an even cell's factor is free, and is written in like any other" {
  var session = sample()
  expect session.respond("factor n").text
    == "N's smallest factor is 2. That's an even cell, so it's free."
  expect session.respond("f c3").text
    == "N's smallest factor is 2. You knew that already, so it's free."
  expect session.respond("look").text.contains("[2]")
  expect session.respond("notebook").text.contains("\n  N's smallest factor is 2  ")
  expect session.play.bill == 0
}

test "a factor's price follows the number under it, and a difference always costs 3" (seed: u64) {
  set_time_limit(120s)
  var session = Session(dealer.deal(:easy, seed))
  for cell in 0..window.cell_count {
    under = session.play.solution().number_in(cell)
    price = if under % 2 == 0 { 0 } else if primes.smallest_factor(under) == under { 12 } else { 1 }
    expect session.charge_for("factor {cell_name(cell)}") == price
    if cell != window.center { expect session.charge_for("diff {cell_name(cell)}") == 3 }
  }
}

test "after any moves, repeating the purchases is free and the true number wins" (
  seed: u64,
  moves: List<OpeningMove>,
) {
  set_time_limit(120s)
  var session = after(dealer.deal(:easy, seed), moves) else return
  bill = session.play.bill
  for move in moves {
    if move is :factor(_) | :diff(_, _) | :guess(_) { _ = session.respond(move.line(session.play)) }
  }

  expect session.play.bill == bill
  expect session.respond("{session.play.solution().number}").text.contains("Found!")
}

// Hints

test "the suggested command can be typed as it's printed" {
  var session = sample()
  (command, _) = session.respond("hint").text.trim_prefix("Try ").cut(',')
  _ = session.respond(command)
  expect session.play.notebook.suspects.size < 61
}

test "the last hint doesn't offer the names to a player who has them" {
  var session = sample()
  for line in ["diff a1", "names"] { _ = session.respond(line) }
  expect session.respond("hint").text == """
    Only one number fits, so there is nothing left to separate.
    Still possible: 5,002
    """
}

test "the last hint doesn't promise a remainder from every factor" {
  var session = sample()
  _ = session.respond("diff a1")
  advice = session.respond("hint").text
  known = remainders.rows(session.play.notebook)

  // This is the first 3 that has been bought, but the marks had already settled that remainder.
  expect session.respond("factor b1").text.starts_with("B1's smallest factor is 3.")
  expect remainders.rows(session.play.notebook).map(row => row.options())
    == known.map(row => row.options())
  expect advice == """
    Only one number fits, so there is nothing left to separate. Work it out from the
    notebook, where another factor may add a remainder, or pay 4 coins for the names.
    """
}

test "whatever a hint offers costs just what it says" (
  seed: u64,
  moves: List<OpeningMove>,
  wants_names: Bool,
) {
  set_time_limit(120s)
  var session = after(dealer.deal(:easy, seed), moves) else return
  loop {
    if wants_names { _ = session.respond("names") }
    advice = session.respond("hint").text
    if advice.strip_prefix("Try ") is some(offer) {
      (command, _) = offer.cut(',')
      expect advice.starts_with("Try {command}, for {coins(session.charge_for(command))}.")
    } else {
      price = session.charge_for("names")
      expect advice.contains(if price > 0 { "pay {coins(price)}" } else { "Still possible" })
      expect advice.contains("coin") == (price > 0)
      return
    }
  }
}

// What the unluckiest player pays to win from the names, or none if those aren't for sale.
fn cost_of_guessing_last(take session: Session) -> Int? {
  var cost = session.charge_for("names")
  if session.respond("names").text.starts_with("There are too many") { return none }
  for suspect in copy session.play.notebook.suspects {
    if suspect != session.play.solution() { cost += session.charge_for("{suspect.number}") }
  }

  cost
}

test "a hint says that guessing is cheaper just when it turns out so, at the worst" (
  moves: List<OpeningMove>,
  wants_names: Bool,
) {
  set_time_limit(120s)

  // Few cases ever have a prime's factor for a hint. The last four do.
  seed = each<u64>(1, 7750, 19_483, 19_882, 24_299)
  var session = after(dealer.deal(:normal, seed), moves) else return
  loop {
    if wants_names { _ = session.respond("names") }
    :bought(advice, _) | :unchanged(advice) = session.carry_out(:hint) else panic("it's answered")
    (command, _) = (advice.strip_prefix("Try ") else break).cut(',')
    guessing = cost_of_guessing_last(session)
    price = session.charge_for(command)
    if guessing is some(cost) and cost < price {
      expect advice.lines()[2..] == ["Guessing from the names is cheaper: at most {cost} coins."]
    } else {
      expect advice.lines().size == 2
    }
  }
}

// The end of the case

test "only the right guess, giving up and quitting end the case" {
  var session = sample()
  expect not session.respond("5003").is_last
  expect session.respond(each("5002", "give up", "quit")).is_last
}

test "only a win is rated, and quitting keeps the secret" {
  var session = sample()
  expect session.respond("5002").text
    .ends_with("Found! N is 5,002.\n*** Master detective: 0 coins, {session.par} under par.")

  session = sample()
  ending = session.respond("give up").text
  expect ending.contains("[5002]") and ending.ends_with("\n\nN was 5,002.")

  session = sample()
  expect session.respond("quit").text == "The case stays open."
}
