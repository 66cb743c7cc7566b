# Lost on the Spiral

A number detective puzzle for the terminal. You see a 5 by 5 scrap of the prime spiral, with only
the primes marked and perhaps turned sideways. Name N, the number at its center, for as few coins
as you can.

    stet build                   # writes tmp/main
    tmp/main                     # a random case, with N up to 100,000
    tmp/main --level easy        # up to 10,000, and never turned
    tmp/main --level hard        # up to 1,000,000
    tmp/main --case 1            # the same case every time
    tmp/main --tour my.tour      # five cases on one purse, saved as you go

| Command | Coins | What it does |
|-|-|-|
| `factor B2` | 1, but free for an even cell and 12 for a prime | gives the cell's smallest factor |
| `diff B2 D4` | 3 | gives B2 minus D4, or with one cell, that cell minus N |
| `hint` | 1 | suggests a test that is sure to rule something out, and says if guessing is cheaper |
| `names` | 4 | lists the numbers still possible, once there are 8 or fewer |
| `guess 4321` | 3 if wrong | names N |
| `notebook` | | shows what each clue ruled out, and N's remainders with their reasons |
| `score` | | in a tour, shows the cases so far and the purse |
| `look`, `help`, `give up`, `quit` | | |

Par is the price of the tests that the hints would suggest, plus the names. To beat it, do the last
step yourself. Here is case 1, without the lines about the bill:

         A   B   C   D   E
      1  #   .   .   .   .
      2  .   .   .   .   .
      3  .   .  [.]  .   .
      4  .   .   .   #   .
      5  .   .   #   .   .

    factor E3
    E3's smallest factor is 11. That rules out 343 positions, and leaves 24.
      N is somewhere from 2,402 to 95,791.
      Divided by 2, N leaves 1.
      Of those 93,390 numbers, the remainders alone rule out all but 46,695.

    diff A1
    A1 - N = 560. That rules out 23 positions, and leaves 1.
      N is on the west side of lap 34, from 4,626 to 4,693.
      Divided by 66, N leaves 57, and 4,626 leaves 6.
      Of those 68 numbers, the remainders alone rule out all but 1.

So N is 57 - 6 past 4,626, and `guess 4677` wins, at 4 under par.

## Tours
`--tour FILE` resumes the tour in FILE, or starts one there. A new tour is random, unless `--case T`
chooses one from 0 to 999,999. Tour T is cases 10T+1 to 10T+5: two easy, two normal and one hard.
A random tour's two easy cases never have the same marks in the same cells. Only a random tour's easy
cases are compared, so a tour that you choose or have saved may repeat a scrap, as tour 138 does.

The purse starts with 5 coins. Each case adds its par as it opens, every charge comes out of it, and
what's left carries over. A test, a hint or the names that you can't pay for is refused, but an even
cell's factor is free on any purse. A right guess always wins. Giving up, or a wrong guess that you
can't pay for, loses the case and empties the purse. Either way the next case opens, and after the
fifth you get the score:

    TOUR 7
    1. easy: solved, spent 2, par 6
    2. easy: lost, spent 1, par 5
    3. normal: solved, spent 1, par 5
    4. normal: solved, spent 3, par 6
    5. hard: solved, spent 1, par 7
    Solved 4 of 5, purse 13.

Each change is saved before it's answered, so stop however you like. FILE is one line of JSON, with
the tour's number and the moves that changed it. Resuming plays those again, so a release that changed
the dealing, par, hints or prices would change saved tours too. That's why FILE also counts the moves
that were made when an even cell's factor cost a coin. Those keep their price, so an older tour resumes
just as you left it. An older release can't open a tour once this one has saved it.

The game exits with 2 for `--tour` with `--level`, or a T that's out of range or isn't the saved
tour's. It exits with 1 if FILE can't be read or written, isn't a tour that play could have reached,
or has been changed by another game in the meantime. It also exits with 1 as soon as its output can't be
written, and plays no further line. A move whose own reply was lost stays saved.

## What's proved
The proofs are about what the game works out. Reading your commands, drawing the scrap and wording the
replies are only tested, and so is getting a saved tour back as you left it. The proofs don't rule out
a crash or a hang.

- **The window.** The numbers count up from 1 along the spiral. A window is the 5 by 5 square around
  N, turned and never mirrored, and its odd and even cells alternate like a checkerboard.
- **Marks and answers.** A cell is marked exactly when its number is prime. Each factor that you buy
  is the smallest, and each factor and difference is that of your true position.
- **The notebook.** Its clues are just the tests that were answered and your wrong guesses, in order.
  It holds exactly the level's positions that fit those and the marks, once each, and the true
  position is always one of them.
- **Remainders.** N meets every remainder that the notebook works out, alone or combined. Each of
  those has a true reason, from a mark or a factor that you bought. N is inside the notebook's
  stretch, and on its side and lap if it names one. The count of the numbers that the remainders
  leave is exact.
- **No remainder is missed.** The notebook works out N's remainders by 2, 3, 5, 7 and each factor that
  you bought. For each divisor, it uses every mark and bought factor whose cell's distance from N leaves
  a known remainder. That the settled remainders all go into the combined one is only tested.
- **Hints.** A suggested test separates at least two of the positions still possible, so buying it
  rules one out. There is always one while two different numbers are possible. The hint's figures are
  exact: how the test splits the positions, and the most that it can leave.
- **Guessing in place of a test.** A hint advises guessing exactly when 8 or fewer positions are left,
  and 3 coins for each but one, plus 4 for the names unless you have them, is less than the test's price.
  Buying the names and guessing among them never adds more than that figure to the bill.
- **Guesses.** A guess is judged right exactly when it's N. A wrong one is blamed on the first piece
  of evidence that had ruled it out, or on none if it was still possible.
- **The price of a test.** A cell's factor is free if the number that's really there is even. Otherwise
  it costs 12 coins for a prime, and 1 for the rest. A difference costs 3. A hint never suggests a free
  test. In a tour, an even cell's factor is never refused, and takes nothing from the purse.
- **The bill.** It's the total of the prices of your tests, wrong guesses, hints and names, with none
  counted twice. Resuming an older tour also puts back on the bill what it paid for even cells, and
  nothing else can charge for those. A repeated test or guess, a reversed difference, a mistyped line,
  a guess outside the level, `notebook`, `look`, `help` and `score` change nothing. A suggested test or
  the list of names is given only once it's on the bill.
- **The end.** Of all the lines that you can type, just the right guess, giving up and quitting end
  a single case, and no line is played after that. The solution is looked up only as a case is won or
  lost.
- **Dealing.** A dealt window has three or four primes, doesn't look the same upside down and matches
  at least its level's minimum of positions, no two of which have the same number.
- **A tour's purse.** It's never below 0. It starts with 5 coins, gains each case's par as that opens,
  pays the listed price of each purchase and is emptied by a lost case. No other move changes it. A
  test, a hint or the names is sold exactly when the purse can pay. Otherwise you get only the refusal,
  and nothing changes.
- **A tour's cases.** Each starts as the single case with its number does, and a purchase follows the
  same rules as there. Only a right guess solves it, and only giving up or a wrong guess that you
  can't pay for loses it, with nothing added to Spent. No line is played after quitting or the fifth.
- **A random tour.** Its two easy cases never have the same marks in the same cells. A tour that you
  choose is started with just that number.
- **Lost output.** A tour plays no line once a write of its opening, its resumed page or a reply has
  failed.
- **Saving.** A tour's record has its number and the commands that changed it, in order, and nothing in
  the tour changes unless the record does. A move that changes the tour is answered only once the
  record has been saved to FILE. If FILE opens, the resumed tour has just the record that it holds.

## What's only tested
- Reading options, commands and cell names, drawing the scrap, and putting the figures into words. That
  includes the figures worked out as they're printed: the remainder of the stretch's first number, how
  many positions a clue ruled out, the receipt, the rating and the ending's map.
- That each reply has the figures that were worked out for it, and no others.
- That the notebook names N's side as soon as it can, and that a hint is good value.
- The prices of a hint, the names and a wrong guess, each level's range and minimum, and par.
- That dealing ends, and so does drawing a random tour. That a seed repeats its case, as earlier
  releases dealt it.
- That a case opens, and a tour resumes, in under a second.
- That the briefing, the free commands and the end of input don't give N away by other means.
- That a new tour is saved before its opening is printed.
- That a saved tour opens again, with the same purse, notebook and score, including what an older tour
  paid for even cells. That a file which play couldn't have left is refused.
- That a save outlasts a kill, a power cut or a failing disk, and that two games on one file erase
  none of each other's moves. These run on a simulated machine.
- A tour's exit codes, its order of levels, its score and the rest of its wording.
- That play never crashes. Indexes and overflow are checked as the program runs, and so is the
  primality of each divisor in the notebook.

test/referee.py plays 45 whole games across the levels, with a spiral, a notebook and a bill of its
own. It checks the briefing's figures, par, the notebook's page and the ending, and expects the exact
reply to each test, suggestion, wrong guess and request for the names.

test/tour_referee.py plays six random tours with a purse of its own, and kills and resumes them as it
goes. It expects every byte, from the same cases played singly.

test/deals.py pins 730 deals across the levels, and test/speed.py times some 200 cases and tours.
test/lost_output.py cuts a tour's output short in each page and reply.
