LOST ON THE SPIRAL    normal case 1, par 8 coins

You are standing on N, a number from 100 to 100,000, in the brackets.
This scrap of the spiral has a # on each prime. It may have been turned.

     A   B   C   D   E
  1  #   .   .   .   .
  2  .   .   .   .   .
  3  .   .  [.]  .   .
  4  .   .   .   #   .
  5  .   .   #   .   .

The cells beside a # are even, and so on across the scrap, like a checkerboard.
The scrap matches 367 positions. Which is yours?
Buy a clue with factor B2 (1 coin, but 12 for a #) or diff B2 C3 (3 coins).
Or type notebook, hint, guess NUMBER or help.

I don't know that command. Type help for the list.

I don't know that command. Type help for the list.

Name one cell, as in: factor B2

Name a cell by its column and row, from A1 to E5, or N for the center.

Name one or two cells, as in: diff B2 C3

A cell minus itself is 0. Name two different cells.

Name a whole number, as in: guess 4321

Name a whole number, as in: guess 4321

N is a number from 100 to 100,000. There's no charge for that.

N is a number from 100 to 100,000. There's no charge for that.

There are too many to name. Narrow them down to 8 first.

E3's smallest factor is 11. That rules out 343 positions, and leaves 24.
  N is somewhere from 2,402 to 95,791.
  Divided by 2, N leaves 1.
  Of those 93,390 numbers, the remainders alone rule out all but 46,695.
[Paid 1 coin. Spent 1, par 8.]

A1 - N = 560. That rules out 23 positions, and leaves 1.
  N is on the west side of lap 34, from 4,626 to 4,693.
  Divided by 66, N leaves 57, and 4,626 leaves 6.
  Of those 68 numbers, the remainders alone rule out all but 1.
[Paid 3 coins. Spent 4, par 8.]

     A   B   C   D   E
  1  #   .   .   .   .
  2  .   .   .   .   .
  3  .   .  [.]  .  11
  4  .   .   .   #   .
  5  .   .   #   .   .

EVIDENCE                               rules out  leaves
  The prime marks                        399,237     367
  E3's smallest factor is 11                 343      24
  A1 - N = 560                                23       1

REMAINDERS
  Divided by 2, N leaves 1.
      Not 0: A1 is prime, and A1 = N + 560.
  Divided by 3, N leaves 0.
      Not 1: A1 is prime, and A1 = N + 560.
      Not 2: E3's smallest factor is 11, and E3 = N - 530.
  Divided by 5, N leaves 1, 2 or 4.
      Not 0: A1 is prime, and A1 = N + 560.
      Not 3: D4 is prime, and D4 = N - 268.
  Divided by 7, N leaves 1, 3, 4 or 6.
      Not 0: A1 is prime, and A1 = N + 560.
      Not 5: E3's smallest factor is 11, and E3 = N - 530.
      Not 2: D4 is prime, and D4 = N - 268.
  Divided by 11, N leaves 2.
      E3 is a multiple of 11, and E3 = N - 530.

ALL TOGETHER
  N is on the west side of lap 34, from 4,626 to 4,693.
  Divided by 66, N leaves 57, and 4,626 leaves 6.
  Of those 68 numbers, the remainders alone rule out all but 1.

The case stays open.

