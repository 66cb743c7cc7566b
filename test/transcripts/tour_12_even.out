TOUR 12, case 1 of 5, purse 11
LOST ON THE SPIRAL    easy case 121, par 6 coins

You are standing on N, a number from 100 to 10,000, in the brackets.
This scrap of the spiral has a # on each prime. North is at the top.

     A   B   C   D   E
  1  .   .   .   .   .
  2  .   .   #   .   #
  3  .   .  [.]  .   .
  4  .   .   .   .   .
  5  .   .   .   #   .

The cells beside a # are even, and so on across the scrap, like a checkerboard.
The scrap matches 8 positions. Which is yours?
Buy a clue with factor B2 (1 coin, but 12 for a #) or diff B2 C3 (3 coins).
Or type notebook, hint, guess NUMBER or help.

B2's smallest factor is 2. That's an even cell, so it's free.

A1 - N = 576. That rules out 7 positions, and leaves 1.
  N is on the west side of lap 35, from 4,902 to 4,971.
  Divided by 6, N leaves 0, and 4,902 leaves 0.
  Of those 70 numbers, the remainders alone rule out all but 3.
[Paid 3 coins. Spent 3, par 6, purse 8.]

Still possible: 4,938
[Paid 4 coins. Spent 7, par 6, purse 4.]

N is not 4,700. The primes around it don't match your scrap.
[Paid 3 coins. Spent 10, par 6, purse 1.]

B1's smallest factor is 23. That rules out no position, so you still have 1.
  N is on the west side of lap 35, from 4,902 to 4,971.
  Divided by 138, N leaves 108, and 4,902 leaves 72.
  Of those 70 numbers, the remainders alone rule out all but 1.
[Paid 1 coin. Spent 11, par 6, purse 0.]

That costs 1 coin, and your purse holds 0.

N's smallest factor is 2. That's an even cell, so it's free.

B2's smallest factor is 2. You knew that already, so it's free.

That costs 1 coin, and your purse holds 0.

     A   B   C   D   E
  1  .  23   .   .   .
  2  .   2   #   .   #
  3  .   .  [2]  .   .
  4  .   .   .   .   .
  5  .   .   .   #   .

TOUR 12
1. easy: open, spent 11, par 6
Solved 0 of 5, purse 0.

The case stays open.

