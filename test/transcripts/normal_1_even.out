LOST ON THE SPIRAL    normal case 1, par 8 coins

You are standing on N, a number from 100 to 100,000, in the brackets.
This scrap of the spiral has a # on each prime. It may have been turned.

     A   B   C   D   E
  1  #   .   .   .   .
  2  .   .   .   .   .
  3  .   .  [.]  .   .
  4  .   .   .   #   .
  5  .   .   #   .   .

The cells beside a # are even, and so on across the scrap, like a checkerboard.
The scrap matches 367 positions. Which is yours?
Buy a clue with factor B2 (1 coin, but 12 for a #) or diff B2 C3 (3 coins).
Or type notebook, hint, guess NUMBER or help.

C2's smallest factor is 2. That's an even cell, so it's free.

N's smallest factor is 3. That rules out 199 positions, and leaves 168.
  N is somewhere from 382 to 99,857.
  Divided by 6, N leaves 3.
  Of those 99,476 numbers, the remainders alone rule out all but 16,579.
[Paid 1 coin. Spent 1, par 8.]

C2 - B3 = -278. That rules out 167 positions, and leaves 1.
  N is on the west side of lap 34, from 4,626 to 4,693.
  Divided by 6, N leaves 3, and 4,626 leaves 0.
  Of those 68 numbers, the remainders alone rule out all but 4.
[Paid 3 coins. Spent 4, par 8.]

B1's smallest factor is 2. That's an even cell, so it's free.

A1's smallest factor is 5,237. That rules out no position, so you still have 1.
  N is on the west side of lap 34, from 4,626 to 4,693.
  Divided by 31,422, N leaves 4,677.
  Of those 68 numbers, the remainders alone rule out all but 1.
[Paid 12 coins. Spent 16, par 8.]

D1's smallest factor is 2. That's an even cell, so it's free.

        A      B      C      D      E
  1 #5237      2      .      2      .
  2     .      .      2      .      .
  3     .      .     [3]     .      .
  4     .      .      .      #      .
  5     .      .      #      .      .

The case stays open.

