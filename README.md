# Lost on the Spiral

A number detective puzzle for the terminal. You see a 5 by 5 scrap of the prime spiral, with only
the primes marked and perhaps turned sideways. Name N, the number at its center, for as few coins
as you can.

    stet build                   # writes tmp/main
    tmp/main                     # a random case, with N up to 100,000
    tmp/main --level easy        # up to 10,000, and never turned
    tmp/main --level hard        # up to 1,000,000
    tmp/main --case 1            # the same case every time

| Command | Coins | What it does |
|-|-|-|
| `factor B2` | 1, or 12 for a prime | gives the cell's smallest factor |
| `diff B2 D4` | 3 | gives B2 minus D4, or with one cell, that cell minus N |
| `hint` | 1 | suggests a test that is sure to rule something out |
| `names` | 4 | lists the numbers still possible, once there are 8 or fewer |
| `guess 4321` | 3 if wrong | names N |
| `notebook` | | shows what each clue ruled out, and N's remainders with their reasons |
| `look`, `help`, `give up`, `quit` | | |

Par is the price of the tests that the hints would suggest, plus the names. To beat it, do the last
step yourself. Here is case 1, without the lines about the bill:

         A   B   C   D   E
      1  #   .   .   .   .
      2  .   .   .   .   .
      3  .   .  [.]  .   .
      4  .   .   .   #   .
      5  .   .   #   .   .

    factor E3
    E3's smallest factor is 11. That rules out 343 positions, and leaves 24.
      N is somewhere from 2,402 to 95,791.
      Divided by 2, N leaves 1.
      Of those 93,390 numbers, the remainders alone rule out all but 46,695.

    diff A1
    A1 - N = 560. That rules out 23 positions, and leaves 1.
      N is on the west side of lap 34, from 4,626 to 4,693.
      Divided by 66, N leaves 57, and 4,626 leaves 6.
      Of those 68 numbers, the remainders alone rule out all but 1.

So N is 57 - 6 past 4,626, and `guess 4677` wins, at 4 under par.

## What's proved
The proofs start from a command that has been read, and stop at the figures that go into the reply.
They cover the calls that return, so they don't rule out a crash.

- **The window.** The numbers count up from 1 along the spiral. A window is the 5 by 5 square around
  N, turned and never mirrored, and its odd and even cells alternate like a checkerboard.
- **Marks and answers.** A cell is marked exactly when its number is prime. Each factor that you buy
  is the smallest, and each factor and difference is that of your true position.
- **The notebook.** Its clues are just the tests that you bought and your wrong guesses, in order.
  It holds exactly the level's positions that fit those and the marks, once each, and the true
  position is always one of them.
- **Remainders.** N meets every remainder that the notebook works out, alone or combined. Each of
  those has a true reason, from a mark or a factor that you bought. N is inside the notebook's
  stretch, and on its side and lap if it names one. The count of the numbers that the remainders
  leave is exact.
- **No remainder is missed.** There's a row for 2, 3, 5, 7 and each factor that you bought. It uses
  every mark and bought factor whose cell's distance from N is known up to that divisor. Every row
  that leaves one remainder is combined, until the modulus is beyond the level.
- **Hints.** A suggested test separates at least two of the positions still possible, so buying it
  rules one out. There is always one while two different numbers are possible. Its groups are exact,
  and so is the most that it can leave.
- **Guesses.** A guess is judged right exactly when it's N. A wrong one is blamed on the first piece
  of evidence that had ruled it out, or on none if it was still possible.
- **The bill.** It's the total of the prices of your tests, wrong guesses, hints and names, with none
  counted twice. A repeated test or guess, a reversed difference, a mistyped line, a guess outside
  the level and the free commands change nothing. The reply that gives a hint, or the list of
  names, is made only once it's on the bill.
- **The end.** Of all the lines that you can type, just the right guess, giving up and quitting end
  a case, and no line is played after that. Nothing in the program but the first two of those asks
  the game for its solution.
- **Dealing.** A dealt window has three or four primes, doesn't look the same upside down and matches
  at least its level's minimum of positions, no two of which have the same number.

## What's only tested
- Reading commands and cell names, and putting the figures into words. That includes those worked
  out as they're printed: the remainder of the stretch's first number, how many positions a clue
  ruled out, the receipt, the rating and the ending's map.
- That each reply has the figures that were worked out for it, and no others.
- That the notebook names N's side as soon as it can, and that a hint is good value.
- The prices themselves, each level's range and minimum, and par.
- That dealing ends, and that a seed repeats its case.
- That the briefing, the free commands and the end of input don't give N away by other means.
- That play never crashes. Indexes and overflow are checked as the program runs, and so is the
  primality of each divisor in the notebook.

test/referee.py plays 44 whole games across the levels, with a spiral, a notebook and a bill of its
own. It checks the briefing's figures, par, the notebook's page and the ending, and expects the exact
reply to each test, suggestion, wrong guess and request for the names.
