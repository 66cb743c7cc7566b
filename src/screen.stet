// Everything that the player reads, as text. Nothing here prints.
import ./spiral { Point }

// The first 25 numbers, to show how the spiral winds.
pub fn first_laps() -> Text {
  var rows = List<Text>()
  for y in reverse -2..=2 {
    var row = ""
    for x in -2..=2 { row.add("{spiral.number_at(Point { x, y })}".pad_start(4)) }
    rows.push(row)
  }

  rows.join("\n")
}
