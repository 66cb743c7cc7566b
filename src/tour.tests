import ./samples { Move }

// In tour 12, N is 4,938 and then 4,896, and the first three pars are 6, 6 and 7.
fn after(lines: [Str]) -> Tour {
  var tour = Tour(12)
  for line in lines { _ = tour.respond(line) }
  tour
}

// These empty the purse, and leave a few positions to tell apart.
const wasted: [Str] = ["100", "101", "102", "factor a2", "factor a4"]

// The purse

test "every charge comes out of the purse, down to the last coin" {
  var tour = Tour(12)
  expect tour.respond("hint").text.ends_with("\n[Paid 1 coin. Spent 1, par 6, purse 10.]")
  expect tour.respond("diff a1").text.ends_with("\n[Paid 3 coins. Spent 4, par 6, purse 7.]")
  expect tour.respond("names").text.ends_with("\n[Paid 4 coins. Spent 8, par 6, purse 3.]")
  expect tour.respond("4700").text.ends_with("\n[Paid 3 coins. Spent 11, par 6, purse 0.]")
}

test "what the purse can't pay for is refused, and changes nothing" {
  (line, price) = each(
    ("factor b1", "1 coin"),
    ("factor c2", "12 coins"),
    ("diff a1", "3 coins"),
    ("hint", "1 coin"),
    ("names", "4 coins"),
  )
  var tour = after(wasted)
  expect tour.respond(line) == Reply { text: "That costs {price}, and your purse holds 0." }
  expect tour == after(wasted)
}

test "what's free in a single case gets the same reply on an empty purse" {
  (spending, lines) = each(
    (
      "diff a1,names,4700,hint,f a2",
      "diff n a1,f a2,names,hint,4700,99,10001,notebook,look,x,quit",
    ),
    ("100,101,102,f a2,hint", "hint"),
  )
  var tour = Tour(12), single = Session(dealer.deal(:easy, 121))
  for line in spending.split(',') {
    _ = tour.respond(line)
    _ = single.respond(line)
  }

  expect tour.purse == 0
  for line in lines.split(',') { expect tour.respond(line) == single.respond(line) }
}

test "an even cell's factor is free on an empty purse, and is recorded once" {
  var tour = after(wasted)
  expect tour.respond("factor b2")
    == Reply { text: "B2's smallest factor is 2. That's an even cell, so it's free." }
  expect tour.respond("factor b2").text.ends_with("You knew that already, so it's free.")
  expect tour.purse == 0 and tour.score().contains("spent 11,")
  expect tour.record.moves == after(wasted).record.moves + [Command.buy(:factor(6))]
  expect Tour.replay(tour.record) == tour
}

test "a hint says that guessing is cheaper even if the purse couldn't pay for that" {
  set_time_limit(120s)
  var tour = Tour(748)
  for line in "give up,give up,give up,give up,f a4,f b3,f d5,d a1,100,101,102,103,104".split(',') {
    _ = tour.respond(line)
  }

  advice = """
    Try factor D1, for 12 coins.
    It splits the 2 positions into 2 groups, and leaves at most 1.
    Guessing from the names is cheaper: at most 7 coins.
    """
  expect tour.respond("hint").text == "{advice}\n[Paid 1 coin. Spent 22, par 22, purse 0.]"
  expect tour.respond("hint").text == advice
}

test "too many to name is still the answer when the names couldn't be paid for" {
  var tour = after(["give up", "give up", "100", "101"])
  expect tour.purse == 1 and tour.respond("names").text.starts_with("There are too many to name.")
}

// From one case to the next

test "a right guess wins on any purse, and what's left carries over" {
  var tour = after(["hint"])
  expect tour.respond("4938").text
    .contains("1 coin, 5 under par.\n\nTOUR 12, case 2 of 5, purse 16\nLOST ON THE SPIRAL")
  expect tour.respond("diff a1").text.ends_with("[Paid 3 coins. Spent 3, par 6, purse 13.]")

  tour = after(wasted)
  expect tour.respond("4938").text.contains("5 over par.\n\nTOUR 12, case 2 of 5, purse 6\n")
}

test "giving up, or a wrong guess that can't be paid for, loses the case and the purse" {
  var quitter = after(wasted[..3]), guesser = after(wasted[..3])
  ending = quitter.respond("give up").text
  expect ending.contains("\n\nN was 4,938.\n\nTOUR 12, case 2 of 5, purse 6\n")
  expect guesser.respond("4700").text
    == ending.replace("N was", "N is not 4,700, and you can't pay for the guess. N was")
  expect guesser.closed == [Standing { status: :lost, spent: 9, par: 6 }]
}

test "the last tour's five cases rise in level, and only the fifth ends it" {
  set_time_limit(120s)
  var tour = Tour(999_999)
  for index, level in ["easy", "easy", "normal", "normal", "hard"] {
    expect tour.opening().contains("{level} case 999999{index + 1},")
    expect tour.respond("give up").is_last == (index == 4)
  }

  expect tour.is_finished() and tour.purse == 0
}

// The opening, the recap, the score and help

test "a tour opens with 5 coins and its first par, above the case's own briefing" {
  single = Session(dealer.deal(:easy, 121))
  expect Tour(12).opening()
    == "TOUR 12, case 1 of 5, purse 11\n{screen.briefing(single.play.notebook, 121, 6)}"
}

test "the recap has the present purse, the first briefing and then the notebook" {
  var tour = after(["factor b1", "names"])
  expect tour.recap()
    == "{Tour(12).opening().replace("purse 11", "purse 6")}\n\n{tour.respond("notebook").text}"
}

test "the score is free, shows the cases opened so far, and follows the fifth" {
  set_time_limit(120s)
  var tour = after(["diff a1", "4938", "hint", "give up", "hint"])
  expect tour.respond("SCORE").text == """
    TOUR 12
    1. easy: solved, spent 3, par 6
    2. easy: lost, spent 1, par 6
    3. normal: open, spent 1, par 7
    Solved 1 of 5, purse 6.
    """
  for _ in 0..2 { _ = tour.respond("give up") }
  ending = tour.respond("give up").text
  expect ending.ends_with(".\n\n{tour.score()}") and ending.ends_with("Solved 1 of 5, purse 0.")
  expect not tour.score().contains("open") and tour.score().contains("\n5. hard: lost, spent 0,")
}

test "help lists the score and ends with a warning, and is otherwise as in a single case" {
  var tour = Tour(12)
  var lines = tour.respond("help").text.lines().map(line => "{line}")
  _ = lines.remove(
    lines.find_where(line => line.starts_with("  score  ")) else panic("it's listed")
  )
  expect lines.join("\n") == """
    {screen.help()}

    In a tour, giving up loses the case and empties your purse.
    So does a wrong guess that you can't pay for. To stop for now, type quit.
    """
}

test "help has warned of any move that loses the case and the purse" (
  number: Number,
  moves: List<Move>,
) {
  set_time_limit(120s)
  var tour = Tour(number)
  for move in moves {
    help = tour.respond("help").text
    _ = tour.respond(move.line(tour.latest.session.play))
    standing = tour.closed.first() else continue
    if standing.status == :lost {
      warning = match move {
        :give_up => "giving up loses the case and empties your purse"
        :guess(_) => "So does a wrong guess that you can't pay for"
        else => panic("help has no warning for {move}")
      }

      expect help.contains(warning)
    }

    return
  }
}

// The record and its replay

test "the record has just the commands that changed the tour" {
  tour = after(["f c2", "hint", "hint", "look", "x", "99", "4700", "4700", "score", "4938", "quit"])
  expect tour.record
    == Record { tour: 12, moves: [:hint, :guess(4700), :guess(4938)], old_moves: 0 }
}

test "a record that play couldn't have left is refused" {
  set_time_limit(120s)
  moves = each<List<Command>>(
    [:look],
    [:score],
    [:quit],
    [:hint, :hint],
    [:guess(99)],
    [:guess(Int.min_value())],
    [:guess(4700), :guess(4700)],
    [:buy(:factor(7))],
    [:buy(:factor(6)), :buy(:factor(6))],
    [:buy(:difference(3, 3))],
    [:buy(:difference(0, 1)), :buy(:difference(1, 0))],
    [:give_up, :give_up, :names],
    List.filled(6, Command.give_up),
  )
  expect Tour.replay(Record { tour: 12, moves, old_moves: each(0, moves.size) }) is none
}

test "after any moves, replaying the record gives the very same tour" (
  number: Number,
  moves: List<Move>,
) {
  set_time_limit(120s)
  var tour = Tour(number)
  for move in moves {
    if not tour.is_finished() { _ = tour.respond(move.line(tour.latest.session.play)) }
  }

  expect Tour.replay(tour.record) == tour
}
