// Lost on the Spiral: a number detective puzzle that reads and prints whole lines.
import ./screen

fn main() -> u8 {
  Console.print(screen.first_laps())
  0
}
