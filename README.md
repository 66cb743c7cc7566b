# Lost on the Spiral

This is a number detective puzzle for the terminal. Write the counting numbers in a square spiral, as
below, and mark the primes. That's the prime spiral, and its marks gather along diagonal streaks.

    17  16  15  14  13
    18   5   4   3  12
    19   6   1   2  11
    20   7   8   9  10
    21  22  23  24  25

You are lost somewhere on it. You see a 5 by 5 scrap with only the primes marked, and have to name N,
the number at its center. Clues cost coins, and the aim is to spend as few as you can.

The game uses a few words of its own:
- A **lap** is one ring of the spiral. Lap 1 is 2 to 9, and lap 2 is 10 to 25.
- A **side** is a straight quarter of a lap. North is at the top, so the east side of lap 2 is 10 to 13.
- A **position** is a place where you might be: a number for N, and which way the scrap faces. A scrap
  may be turned by any number of quarter turns, but it's never mirrored.

## Playing a case
One puzzle is called a case. Build the game with `stet build`, and then start it in one of these ways.

    tmp/main                     # a random normal case, with N from 100 to 100,000
    tmp/main --level easy        # N is up to 10,000, and the scrap is never turned
    tmp/main --level hard        # N is up to 1,000,000
    tmp/main --case 1            # the same case every time

Type one command on each line, in capitals or not. Name a cell by its column and row, or type N for the
center. A factor or a difference that you buy is called a test.

| Command | Coins | What it does |
|-|-|-|
| `factor B2` | 1, but free for an even cell and 12 for a prime | gives the cell's smallest factor |
| `diff B2 D4` | 3 | gives B2 minus D4, or with one cell, that cell minus N |
| `hint` | 1 | suggests a test that is sure to rule something out, and says if guessing is cheaper |
| `names` | 4 | lists the numbers still possible, once there are 8 or fewer |
| `guess 4321`, or just `4321` | 3 if wrong | names N |
| `notebook` | | shows what each clue ruled out, and N's remainders with their reasons |
| `look`, `help` | | show the scrap again, or the commands |
| `give up`, `quit` | | end the case, with the answer or without it |

In a single case, your coins never run out. Par is the price of the tests that the hints would suggest,
plus the names. A win earns three stars under par, two at par and one over it. To beat par, do the last
step yourself. In this example, the player types `factor E3` and then `diff A1`.

    $ tmp/main --case 1
    LOST ON THE SPIRAL    normal case 1, par 8 coins

    You are standing on N, a number from 100 to 100,000, in the brackets.
    This scrap of the spiral has a # on each prime. It may have been turned.

         A   B   C   D   E
      1  #   .   .   .   .
      2  .   .   .   .   .
      3  .   .  [.]  .   .
      4  .   .   .   #   .
      5  .   .   #   .   .

    The cells beside a # are even, and so on across the scrap, like a checkerboard.
    The scrap matches 367 positions. Which is yours?
    Buy a clue with factor B2 (1 coin, but 12 for a #) or diff B2 C3 (3 coins).
    Or type notebook, hint, guess NUMBER or help.

    factor E3
    E3's smallest factor is 11. That rules out 343 positions, and leaves 24.
      N is somewhere from 2,402 to 95,791.
      Divided by 2, N leaves 1.
      Of those 93,390 numbers, the remainders alone rule out all but 46,695.
    [Paid 1 coin. Spent 1, par 8.]

    diff A1
    A1 - N = 560. That rules out 23 positions, and leaves 1.
      N is on the west side of lap 34, from 4,626 to 4,693.
      Divided by 66, N leaves 57, and 4,626 leaves 6.
      Of those 68 numbers, the remainders alone rule out all but 1.
    [Paid 3 coins. Spent 4, par 8.]

The side begins with 4,626, which leaves 6 when it's divided by 66, and N leaves 57. So N is 51 further
on, and `guess 4677` wins, at 4 under par.

## Playing a tour
A tour is five cases on one purse: two easy, two normal and one hard. `tmp/main --tour my.tour` resumes
the tour in that file, or starts one there. A new tour is random, unless `--case T` chooses one from 0
to 999,999. Tour T is cases 10T+1 to 10T+5. A tour that you choose or have saved may show the same
scrap twice, as tour 138 does, but a random tour's two easy cases always differ.

The purse starts with 5 coins. Each case adds its par as it opens, every charge comes out of the purse,
and what's left carries over. A test, a hint or the names that you can't pay for is refused. A right
guess always wins. Giving up, or a wrong guess that you can't pay for, loses the case and empties the
purse. Either way the next case opens. Type `score` to see how you're doing, or wait for the final
score after the fifth case.

Each change is saved before it's answered, so you can stop however you like. The file is one line of
JSON, with the tour's number and your moves. A tour from the days when an even cell's factor cost a coin
resumes just as you left it, and those factors are free from then on. An older release can't open a tour
once this one has saved it.

The game exits with 2 for `--tour` with `--level`, or for a T that's out of range or isn't the saved
tour's. It exits with 1 if the file can't be read or written, isn't a tour that play could have reached,
or has been changed by another game. A tour also stops with 1 as soon as its output can't be written.

## What's proved
`stet prove` proves these for every case and every move. The proofs are about what the game works out,
and not about how it's worded. They don't rule out a crash or a hang.

- **The scrap is true.** It's cut from the real spiral, and its marks, factors and differences are exact.
- **The notebook is right.** It keeps just the positions that fit your evidence, and yours is always one
  of them. Every remainder and range that it works out is true of N.
- **Hints help.** A suggested test always rules something out, and there is one as long as two numbers
  are possible. Guessing is advised exactly when the names are on offer, and even the unluckiest guesser
  would pay less than the test costs.
- **Guesses are judged fairly.** Only N wins, and a wrong guess is blamed on the first evidence, if any,
  that had ruled it out.
- **The bill is honest.** A new test costs what the table says, and nothing is charged for twice.
- **A deal is a real puzzle.** Its scrap has three or four primes, and matches at least the minimum
  number of positions for its level. A random tour's two easy scraps differ.
- **A tour's purse follows the rules above** at each move, and is never below 0.
- **A tour saves a move before answering it,** and plays no further once its output is lost.

## What's only tested
`stet test --scripts` tests the rest, with whole transcripts, generated moves and two referees in test/
that play the built game and keep their own spiral, notebook and purse.

- Reading options and commands is only tested. So are drawing the scrap and wording each reply, including
  the figures in a receipt, a rating and the score.
- So are par, the prices of a hint, the names and a wrong guess, each level's range and minimum, and the
  order of a tour's levels.
- Tests check that a hint is good value, that the notebook names N's side and combines its remainders as
  soon as it can, and that nothing free gives N away.
- They check that a case is dealt as in earlier releases, that a case opens and a tour resumes in under a
  second, and that play doesn't crash.
- They check that a new tour is saved before it's shown, that a saved one comes back as you left it, old
  prices included, and that a bad file is refused. They check the exit codes too.
- On a simulated machine, they check that a save outlasts a kill, a power cut or a failing disk, and that
  two games on one file erase none of each other's moves.
