// Reads one line from the player.
import ./clues { Test }
import ./window { Cell }

pub type Command =
  | buy(Test)
  | guess(Int)
  | hint
  | names
  | notebook
  | look
  | help
  | score
  | give_up
  | quit

// Whether `parse` could have returned this command.
pub fn Command.can_be_typed(self) -> Bool {
  match self {
    :buy(:difference(a, b)) => a != b
    :guess(number) => number >= 0
    else => true
  }
}

pub type Mistake = unknown | bad_cell | factor_usage | diff_usage | same_cell | bad_number

fn parse_cell(word: Str) -> Cell {
  if word == "n" { return window.center }
  for cell in 0..window.cell_count {
    if window.cell_name(cell).equals_no_case_ascii(word) { return cell }
  }

  fail Mistake.bad_cell
}

// Accepts commas only where the game prints them, so that a slip such as 12,34 isn't charged for.
fn parse_number(word: Str) -> Int? {
  number = try Int.of(try word.replace(",", "").parse_digits(10))
  if word.has(',') and word != number.with_commas() { none } else { number }
}

fn difference(a: Cell, b: Cell) -> Command {
  if a == b { fail Mistake.same_cell }
  :buy(:difference(a, b))
}

pub fn parse(line: [u8]) -> Command {
  text = (line.utf8() else fail Mistake.unknown).lower_ascii()
  match text.words().list() {
    ["factor" | "f", cell] => :buy(:factor(parse_cell(cell)))
    ["factor" | "f", ..] => fail Mistake.factor_usage
    ["diff" | "d", cell] => difference(parse_cell(cell), window.center)
    ["diff" | "d", a, b] | ["diff" | "d", a, "-", b] => difference(parse_cell(a), parse_cell(b))
    ["diff" | "d", ..] => fail Mistake.diff_usage
    ["guess" | "g", word] => :guess(parse_number(word) else fail Mistake.bad_number)
    ["guess" | "g", ..] => fail Mistake.bad_number
    ["hint"] => :hint
    ["names"] => :names
    ["notebook" | "notes" | "n"] => :notebook
    ["look" | "l"] => :look
    ["help" | "h" | "?"] => :help
    ["score"] => :score
    ["give", "up"] => :give_up
    ["quit" | "q" | "exit"] => :quit
    [word] => :guess(parse_number(word) else fail Mistake.unknown)
    else => fail Mistake.unknown
  }
}
