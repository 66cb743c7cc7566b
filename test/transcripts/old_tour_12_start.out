TOUR 12, case 1 of 5, purse 8
LOST ON THE SPIRAL    easy case 121, par 6 coins

You are standing on N, a number from 100 to 10,000, in the brackets.
This scrap of the spiral has a # on each prime. North is at the top.

     A   B   C   D   E
  1  .   .   .   .   .
  2  .   .   #   .   #
  3  .   .  [.]  .   .
  4  .   .   .   .   .
  5  .   .   .   #   .

The cells beside a # are even, and so on across the scrap, like a checkerboard.
The scrap matches 8 positions. Which is yours?
Buy a clue with factor B2 (1 coin, but 12 for a #) or diff B2 C3 (3 coins).
Or type notebook, hint, guess NUMBER or help.

EVIDENCE                               rules out  leaves
  The prime marks                          9,893       8
  B2's smallest factor is 2                    0       8
  A1's smallest factor is 2                    0       8

REMAINDERS
  Divided by 2, N leaves 0.
      A1 is a multiple of 2, and A1 - N leaves 0 in every position left.

ALL TOGETHER
  N is somewhere from 962 to 6,481.
  Divided by 2, N leaves 0.
  Of those 5,520 numbers, the remainders alone rule out all but 2,760.

TOUR 12
1. easy: open, spent 3, par 6
Solved 0 of 5, purse 8.

B2's smallest factor is 2. You knew that already, so it's free.

N's smallest factor is 2. That's an even cell, so it's free.

B1's smallest factor is 23. That rules out 5 positions, and leaves 3.
  N is somewhere from 962 to 4,971.
  Divided by 2, N leaves 0.
  Of those 4,010 numbers, the remainders alone rule out all but 1,336.
[Paid 1 coin. Spent 4, par 6, purse 7.]

The case stays open.

