# Notes

## Open questions about the spec
- **May a player buy the smallest factor of a prime?** It's the cell's own number, so it nearly gives
  the answer away. It's sold, since the spec makes no exception, but at a much higher price.
- **Does the notebook read the prime marks, or only the tests?** It reads both, so a position is
  "still possible" only if it fits everything that the player has seen.
- **Does the notebook name the positions that are left?** Not for free, or there would be nothing
  for the player to work out. It gives their count, their stretch of the spiral and the remainders.
- **What is "turned sideways"?** Any number of quarter turns. The window is never mirrored.
- **May par depend on where I really stand?** It does, since it's the price of following the hints
  from there, and the briefing prints it. So it's a faint clue, and one that the notebook doesn't
  use. The alternative is to average it over all of the look-alikes, or to show it only at the end.

## Rules that must always hold
1. A cell is marked exactly when its number is prime.
2. Every factor and difference that I buy is exact, and is about the place where I really stand.
3. The notebook never eliminates my true position, and never keeps one that my evidence rules out.
4. No remainder in the notebook is false of my number.
5. A suggested test separates at least two of the positions still possible, and there is one to
   suggest as long as two different numbers are possible.
6. I win exactly when I name the number at the center.
7. I pay only the listed price, and never twice for the same answer.

## Other rules
- The spiral has 2 to the east of 1, and winds counterclockwise. Lap k ends with (2k + 1)².
- N is at least 100, so the number 1, which has no smallest factor, is never in the window.
- A dealt window has three or four primes, and doesn't look the same upside down. At least 8
  positions match it on easy, 100 on normal and 500 on hard.
- Coins never run out. Finishing under par earns three stars, at par two, and over par one.
- Repeating a test, a reversed difference, a hint, a wrong guess or the names is free. So are a
  mistyped line, a guess outside the level's range, and a hint when there's no test to suggest.
- A test that's new is charged for even if it rules nothing out, since it can still add a remainder.
- A wrong guess rules that number out, and is told which evidence, if any, had already done so.
- Once the names are bought, the notebook keeps showing them, and so does a hint with no test to
  suggest.
- A prime mark rules out a remainder by every divisor in the notebook, except that prime itself.
- On the scrap, a prime whose factor was bought keeps its mark, as in #5003.
- A win or giving up reveals the position. Quitting or the end of input doesn't. All exit with 0.
- Commands may be in either case, N can stand for C3, and a bare number is a guess.
