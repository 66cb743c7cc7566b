TOUR 12, case 1 of 5, purse 11
LOST ON THE SPIRAL    easy case 121, par 6 coins

You are standing on N, a number from 100 to 10,000, in the brackets.
This scrap of the spiral has a # on each prime. North is at the top.

     A   B   C   D   E
  1  .   .   .   .   .
  2  .   .   #   .   #
  3  .   .  [.]  .   .
  4  .   .   .   .   .
  5  .   .   .   #   .

The cells beside a # are even, and so on across the scrap, like a checkerboard.
The scrap matches 8 positions. Which is yours?
Buy a clue with factor B2 (1 coin, but 12 for a #) or diff B2 C3 (3 coins).
Or type notebook, hint, guess NUMBER or help.

Try factor B1, for 1 coin.
It splits the 8 positions into 5 groups, and leaves at most 3.
[Paid 1 coin. Spent 1, par 6, purse 10.]

A1 - N = 576. That rules out 7 positions, and leaves 1.
  N is on the west side of lap 35, from 4,902 to 4,971.
  Divided by 6, N leaves 0, and 4,902 leaves 0.
  Of those 70 numbers, the remainders alone rule out all but 3.
[Paid 3 coins. Spent 4, par 6, purse 7.]

Still possible: 4,938
[Paid 4 coins. Spent 8, par 6, purse 3.]

The case stays open.

