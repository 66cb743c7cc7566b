// Words every page and reply of the game, with the notebook's reasoning from explain.stet.
// Nothing here prints, or decides what a move does.
import ./clues { Clue, Test }
import ./commands { Mistake }
import ./explain { term }
import ./game { Game }
import ./hints
import ./levels { Level }
import ./notebook { Entry, Notebook }
import ./primes
import ./route
import ./spiral { Point }
import ./standings { Standing }
import ./window { Cell, Center, Position, Steps, cell_name, center }

pub fn coins(count: Int) -> Text { count.with_noun("coin", "coins") }

fn positions(count: Int) -> Text {
  "{count.with_commas()} position{if count == 1 { "" } else { "s" }}"
}

// The first 25 numbers, to show how the spiral winds.
fn first_laps() -> Text {
  var rows = List<Text>()
  for y in reverse -2..=2 {
    var row = ""
    for x in -2..=2 { row.add("{spiral.number_at(Point { x, y })}".pad_start(4)) }
    rows.push(row)
  }

  rows.join("\n")
}

// Lays out one label for each cell, under the columns' letters and beside the rows' digits.
fn grid(label: fn(Cell) -> Text) -> Text {
  var labels = List<Text>(), size = 4
  for cell in 0..window.cell_count {
    text = if cell == center { "[{label(cell)}]" } else { "{label(cell)} " }
    size = max(size, text.size + 1)
    labels.push(text)
  }

  var rows = List<Text>()
  rows.push("   " + "ABCDE".char_list().map(letter => "{letter} ".pad_start(size)).join(""))
  for row in labels.chunks(window.width) {
    rows.push("  {rows.size}" + row.map(text => text.pad_start(size)).join(""))
  }

  rows.map(row => row.trim_end()).join("\n")
}

// The window, with the factors that have been bought written in.
pub fn scrap(notes: Notebook) -> Text {
  grid(cell => {
    is_marked = notes.marks[cell]
    factor = notes.factor_of(cell) else return if is_marked { "#" } else { "." }
    if is_marked { "#{factor}" } else { "{factor}" }
  })
}

fn range(level: Level) -> Text { "{window.first_center} to {level.last.with_commas()}" }

pub fn briefing(notes: Notebook, seed: u64, par: Int) -> Text {
  facing = if notes.level.may_turn { "It may have been turned" } else { "North is at the top" }
  """
    LOST ON THE SPIRAL    {notes.level.name} case {seed}, par {coins(par)}

    You are standing on N, a number from {range(notes.level)}, in the brackets.
    This scrap of the spiral has a # on each prime. {facing}.

    {scrap(notes)}

    The cells beside a # are even, and so on across the scrap, like a checkerboard.
    The scrap matches {positions(notes.suspects.size)}. Which is yours?
    Buy a clue with factor B2 ({coins(clues.factor_price)}, but {clues.prime_factor_price} for a #) or diff B2 C3 ({coins(clues.difference_price)}).
    Or type notebook, hint, guess NUMBER or help.
    """
}

const purse_warning = """
  In a tour, giving up loses the case and empties your purse.
  So does a wrong guess that you can't pay for. To stop for now, type quit.
  """

pub fn help(is_tour: Bool = false) -> Text {
  warning = if is_tour { "\n\n{purse_warning}" } else { "" }
  score_row = if is_tour {
    "\n  score              the tour's cases so far, and your purse"
  } else {
    ""
  }

  """
    The counting numbers wind outward in a square spiral, with north at the top:

    {first_laps()}

    Name N, the number at the center of your scrap, for as few coins as you can.

                     coins
      factor B2      {clues.factor_price}   a cell's smallest factor (free if even, {clues.prime_factor_price} coins if prime)
      diff B2 D4     {clues.difference_price}   B2 minus D4. With one cell, that cell minus N
      hint           {game.hint_price}   a test that is sure to rule something out
      names          {game.names_price}   the numbers still possible, once there are {game.max_names} or fewer
      guess 4321     {game.wrong_guess_price}   if it's wrong, and free if it's right
      notebook           what you know, and what it rules out
      look               the scrap, with the factors you have bought{score_row}
      give up, quit      with the answer, or without

    f, d, g, n and l are short for factor, diff, guess, notebook and look.
    Par is the price of the tests that the hints would suggest, plus the names.
    To beat it, work N out from the notebook's remainders.{warning}
    """
}

pub table correction(mistake: Mistake) -> Str {
  :unknown      => "I don't know that command. Type help for the list."
  :bad_cell     => "Name a cell by its column and row, from A1 to E5, or N for the center."
  :factor_usage => "Name one cell, as in: factor B2"
  :diff_usage   => "Name one or two cells, as in: diff B2 C3"
  :same_cell    => "A cell minus itself is 0. Name two different cells."
  :bad_number   => "Name a whole number, as in: guess 4321"
}

// A single case has no score, and its help lists none, so the word means nothing there.
pub fn no_score() -> Text { correction(:unknown) }

fn clue_text(clue: Clue) -> Text {
  match clue {
    :answered(:factor(cell), factor) => "{term(cell)}'s smallest factor is {factor.with_commas()}"
    :answered(:difference(a, b), gap) => "{term(a)} - {term(b)} = {gap.with_commas()}"
    :wrong_guess(number) => "N is not {number.with_commas()}"
  }
}

fn command_for(test: Test) -> Text {
  match test {
    :factor(cell) => "factor {cell_name(cell)}"
    :difference(a, b) => "diff {cell_name(a)} {cell_name(b)}"
  }
}

fn last_hint(play: Game) -> Text {
  verdict = "Only one number fits, so there is nothing left to separate."
  if play.has_names { return "{verdict}\n{names(play)}" }
  """
    {verdict} Work it out from the
    notebook, where another factor may add a remainder, or pay {coins(game.names_price)} for the names.
    """
}

fn guessing_advice(cost: Int) -> Text {
  "Guessing from the names is cheaper: at most {coins(cost)}."
}

pub fn hint(play: Game, suggestion: Test?) -> Text {
  // A suggestion is shown only once it's on the bill.
  proved require match suggestion {
    some(test) => play.hints_given.has(test) and hints.separates(test, play.notebook.suspects)
    none => hints.is_one_number(play.notebook.suspects)
  }

  // The advice is shown whenever the game has it, and with the game's figure.
  spec advice = if suggestion is some(test) { play.cheaper_guessing(test) } else { none }
  claim before guessing_advice(cost) { advice == cost }
  claim (guessing_advice called) == (advice is not none)

  test = suggestion else return last_hint(play)
  notes = play.notebook
  groups = hints.groups(test, notes.suspects)
  largest = hints.worst_case(test, notes.suspects)
  var text = """
    Try {command_for(test)}, for {coins(test.price(notes.marks))}.
    It splits the {positions(notes.suspects.size)} into {groups.size} groups, and leaves at most {largest.with_commas()}.
    """
  if play.cheaper_guessing(test) is some(cost) { text.add("\n{guessing_advice(cost)}") }
  text
}

pub fn names(play: Game) -> Text {
  proved require play.has_names

  numbers = play.notebook.suspects.map(suspect => suspect.number.with_commas())
  "Still possible: {numbers.join("  ")}"
}

pub fn too_many_names() -> Text {
  "There are too many to name. Narrow them down to {game.max_names} first."
}

pub fn repeated_test(clue: Clue) -> Text {
  "{clue_text(clue)}. You knew that already, so it's free."
}

pub fn free_test(clue: Clue) -> Text { "{clue_text(clue)}. That's an even cell, so it's free." }

// A new clue and what it did, with the notebook's conclusion if that has changed.
pub fn progress(clue: Clue, before: Notebook, after: Notebook) -> Text {
  left = after.suspects.size
  gone = before.suspects.size - left
  tally = if gone == 0 {
    "That rules out no position, so you still have {left.with_commas()}."
  } else {
    "That rules out {positions(gone)}, and leaves {left.with_commas()}."
  }

  conclusion = explain.conclusion(after)
  news = if conclusion == explain.conclusion(before) { "" } else { "\n{conclusion}" }
  "{clue_text(clue)}. {tally}{news}"
}

pub fn out_of_range(level: Level) -> Text {
  "N is a number from {range(level)}. There's no charge for that."
}

pub fn repeated_guess(number: Int) -> Text {
  "N is not {number.with_commas()}. You tried that already, so it's free."
}

// Says whether the player could have known better. `notes` is from before the guess.
pub fn wrong_guess(notes: Notebook, number: Center) -> Text {
  why = match notes.objection_to(number) {
    none => "It did fit the evidence, so that was just bad luck."
    some(:marks) => "The primes around it don't match your scrap."
    some(:clue(clue)) => "It doesn't fit this clue: {clue_text(clue)}."
  }

  "{clue_text(:wrong_guess(number))}. {why}"
}

fn evidence_row(what: Str, ruled_out: Str, left: Str) -> Text {
  "{what.pad_end(38)}{ruled_out.pad_start(10)}{left.pad_start(8)}"
}

fn evidence(notes: Notebook) -> Text {
  level = notes.level
  all = (level.last - window.first_center + 1) * level.facings().size
  alike = notes.entries.first()?.before else notes.suspects.size
  var rows: List<Text> = [
    evidence_row("EVIDENCE", "rules out", "leaves"),
    evidence_row("  The prime marks", (all - alike).with_commas(), alike.with_commas()),
  ]
  for Entry { clue, before, after } in notes.entries {
    rows.push(
      evidence_row("  {clue_text(clue)}", (before - after).with_commas(), after.with_commas())
    )
  }

  rows.join("\n")
}

pub fn notebook_page(play: Game) -> Text {
  var sections: List<Text> = [
    evidence(play.notebook),
    explain.reasons(play.notebook),
    "ALL TOGETHER\n{explain.conclusion(play.notebook)}",
  ]
  if play.has_names { sections.push(names(play)) }
  sections.join("\n\n")
}

fn map_symbol(truth: Position, right: Steps, up: Steps) -> Str {
  if right == 0 and up == 0 { return "@" }
  number = spiral.number_at(truth.point_at(right, up))
  if number > 1 and primes.smallest_factor(number) == number { return "#" }
  if max(right.abs(), up.abs()) <= window.reach { "." } else { " " }
}

// The primes around the scrap, far enough out for their diagonal streaks to show.
fn surroundings(truth: Position) -> Text {
  var rows = List<Text>()
  for up in reverse -9..=9 {
    var row = " "
    for right in -19..=19 { row.add(" {map_symbol(truth, right, up)}") }
    rows.push(row.trim_end())
  }

  rows.join("\n")
}

fn reveal_position(truth: Position) -> Text {
  marks = truth.marks()
  numbers = grid(cell => "{if marks[cell] { "#" } else { "" }}{truth.number_in(cell)}")
  """
    You were at the @, with {truth.facing.name} at the top:

    {surroundings(truth)}

    {numbers}
    """
}

fn rating(bill: Int, par: Int) -> Text {
  if bill < par {
    return "*** Master detective: {coins(bill)}, {par - bill} under par."
  }

  if bill == par { return "** Inspector: {coins(bill)}, exactly par." }
  "* Constable: {coins(bill)}, {bill - par} over par."
}

// The verdict comes last, so that the picture doesn't push it off the screen.
fn ending(truth: Position, verdict: Str) -> Text { "{reveal_position(truth)}\n\n{verdict}" }

pub fn win(truth: Position, spent: Int, par: Int) -> Text {
  ending(truth, "Found! N is {truth.number.with_commas()}.\n{rating(spent, par)}")
}

pub fn loss(truth: Position) -> Text { ending(truth, "N was {truth.number.with_commas()}.") }

pub const goodbye = "The case stays open."

// What cost nothing gets no receipt. Only a tour has a purse.
pub fn with_receipt(answer: Str, paid: Int, spent: Int, par: Int, purse: Int? = none) -> Text {
  if paid == 0 { return answer }
  balance = if purse is some(left) { ", purse {left}" } else { "" }
  "{answer}\n[Paid {coins(paid)}. Spent {spent}, par {par}{balance}.]"
}

// The rest is for tours alone.

pub fn tour_opening(number: route.Number, index: Int, purse: Int, case_briefing: Str) -> Text {
  "TOUR {number}, case {index + 1} of {route.case_count}, purse {purse}\n{case_briefing}"
}

pub fn score(number: route.Number, cases: [Standing], purse: Int) -> Text {
  var text = "TOUR {number}\n"
  for index, Standing { status, spent, par } in cases {
    level = route.case_levels[index]
    text.add("{index + 1}. {level.name}: {status.name}, spent {spent}, par {par}\n")
  }

  solved = cases.count(standing => standing.status == :solved)
  "{text}Solved {solved} of {route.case_count}, purse {purse}."
}

pub fn refusal(price: Int, purse: Int) -> Text {
  "That costs {coins(price)}, and your purse holds {purse}."
}

pub fn unpaid_guess(number: Int, truth: Position) -> Text {
  excuse = "N is not {number.with_commas()}, and you can't pay for the guess."
  ending(truth, "{excuse} N was {truth.number.with_commas()}.")
}

pub fn followed_by(page: Str, next_page: Str) -> Text { "{page}\n\n{next_page}" }
