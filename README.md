# Lost on the Spiral

A number detective puzzle for the terminal. You see a 5 by 5 scrap of the prime spiral, with only
the primes marked and perhaps turned sideways. Name N, the number at its center, for as few coins
as you can.

    stet build                   # writes tmp/main
    tmp/main                     # a random case, with N up to 100,000
    tmp/main --level easy        # up to 10,000, and never turned
    tmp/main --level hard        # up to 1,000,000
    tmp/main --case 1            # the same case every time

| Command | Coins | What it does |
|-|-|-|
| `factor B2` | 1, or 12 for a prime | gives the cell's smallest factor |
| `diff B2 D4` | 3 | gives B2 minus D4, or with one cell, that cell minus N |
| `hint` | 1 | suggests a test that is sure to rule something out |
| `names` | 4 | lists the numbers still possible, once there are 8 or fewer |
| `guess 4321` | 3 if wrong | names N |
| `notebook` | | shows what each clue ruled out, and N's remainders with their reasons |
| `look`, `help`, `give up`, `quit` | | |

Par is the price of the tests that the hints would suggest, plus the names. To beat it, do the last
step yourself. Here is case 1, without the lines about the bill:

         A   B   C   D   E
      1  #   .   .   .   .
      2  .   .   .   .   .
      3  .   .  [.]  .   .
      4  .   .   .   #   .
      5  .   .   #   .   .

    factor E3
    E3's smallest factor is 11. That rules out 343 positions, and leaves 24.
      N is somewhere from 2,402 to 95,791.
      Divided by 2, N leaves 1.
      Of those 93,390 numbers, the remainders alone rule out all but 46,695.

    diff A1
    A1 - N = 560. That rules out 23 positions, and leaves 1.
      N is on the west side of lap 34, from 4,626 to 4,693.
      Divided by 66, N leaves 57, and 4,626 leaves 6.
      Of those 68 numbers, the remainders alone rule out all but 1.

So N is 57 - 6 past 4,626, and `guess 4677` wins, at 4 under par.

## What's proved
- The numbers count up from 1 along the spiral, and a window's center holds N.
- A cell is marked exactly when its number is prime. Each factor that you buy is the smallest, and
  each factor and difference is that of your true position.
- The notebook holds exactly the level's positions that fit the marks and the clues, and the true
  position is always one of them.
- N is inside the notebook's stretch, and meets every remainder that it works out, alone or combined.
- A suggested test separates at least two of the positions still possible, and there is always one
  while two different numbers are possible.
- A guess is judged right exactly when it's N.
- A purchase adds its listed price to the bill, or nothing if it's on record as a repeat.

## What's only tested
- That a window's other cells are the center's neighbors, turned and never mirrored.
- That the notebook finds the remainders that it should, and that a hint is good value.
- The price list, recognizing repeats, dealing, par, reading commands and all of the printed text.
- That play never crashes. Indexes and overflow are checked as the program runs, and so is the
  primality of each divisor in the notebook.

test/referee.py plays whole games on every level, and checks the printed marks, answers, counts,
remainders and hints against a spiral of its own.
