// What several modules' tests play with: one case, and moves to generate.
import ./clues { Test }
import ./game { Game }
import ./notebook { Notebook }
import ./window { Cell, Position, cell_name }

// 61 positions on normal look like this one. Its A2 is 61 times 73.
//
//   4454  4725  5004  5291  5586
//   4453  4724  5003# 5290  5585
//   4452  4723# 5002  5289  5584
//   4451# 4722  5001  5288  5583
//   4450  4721# 5000  5287  5582
pub const sample_position = Position { number: 5002, facing: :east }

pub fn sample_game() -> Game {
  Game.at(:normal, sample_position) else panic("it's a fair case")
}

// The sample's notebook, once it has the answers to these tests.
pub fn notes_after(tests: [Test]) -> Notebook {
  var notes = Notebook(:normal, sample_position.marks())
  for test in tests {
    notes.record(:answered(test, test.answer_at(sample_position)))
  }

  notes
}

pub type Move =
  | factor(Cell)
  | diff(Cell, Cell)
  | guess(u16)
  | hint
  | names
  | notebook
  | look
  | score
  | win
  | give_up

// What a player types to make the move in this game.
pub fn Move.line(self, play: Game) -> Text {
  match self {
    :factor(cell) => "factor {cell_name(cell)}"
    :diff(a, b) => "diff {cell_name(a)} {cell_name(b)}"
    :guess(number) => "guess {number}"
    :hint => "hint"
    :names => "names"
    :notebook => "notebook"
    :look => "look"
    :score => "score"
    :win => "guess {play.solution().number}"
    :give_up => "give up"
  }
}
