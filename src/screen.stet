// Everything that the player reads, as text. Nothing here prints.
import ./spiral { Point }
import ./window { Cell, Marks }

// The first 25 numbers, to show how the spiral winds.
pub fn first_laps() -> Text {
  var rows = List<Text>()
  for y in reverse -2..=2 {
    var row = ""
    for x in -2..=2 { row.add("{spiral.number_at(Point { x, y })}".pad_start(4)) }
    rows.push(row)
  }

  rows.join("\n")
}

// Lays out one label for each cell, under the columns' letters and beside the rows' digits.
fn grid(label: fn(Cell) -> Text) -> Text {
  var labels = List<Text>(), size = 4
  for cell in 0..window.cell_count {
    text = if cell == window.center { "[{label(cell)}]" } else { "{label(cell)} " }
    size = max(size, text.size + 1)
    labels.push(text)
  }

  var rows = List<Text>()
  rows.push("   " + "ABCDE".char_list().map(letter => "{letter} ".pad_start(size)).join(""))
  for row in labels.chunks(window.width) {
    rows.push("  {rows.size}" + row.map(text => text.pad_start(size)).join(""))
  }

  rows.map(row => row.trim_end()).join("\n")
}

pub fn scrap(marks: Marks) -> Text {
  grid(cell => if marks[cell] { "#" } else { "." })
}
