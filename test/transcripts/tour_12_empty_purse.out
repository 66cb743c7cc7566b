TOUR 12, case 3 of 5, purse 0
LOST ON THE SPIRAL    normal case 123, par 7 coins

You are standing on N, a number from 100 to 100,000, in the brackets.
This scrap of the spiral has a # on each prime. It may have been turned.

     A   B   C   D   E
  1  .   .   .   .   .
  2  .   .   .   .   .
  3  .   .  [.]  .   #
  4  .   #   .   #   .
  5  .   .   .   .   .

The cells beside a # are even, and so on across the scrap, like a checkerboard.
The scrap matches 165 positions. Which is yours?
Buy a clue with factor B2 (1 coin, but 12 for a #) or diff B2 C3 (3 coins).
Or type notebook, hint, guess NUMBER or help.

EVIDENCE                               rules out  leaves
  The prime marks                        399,439     165
  A1 - N = -1,816                            164       1
  B1 - N = -911                                0       1

REMAINDERS
  Divided by 2, N leaves 1.
      Not 0: E3 is prime, and E3 = N + 1,850.
  Divided by 3, N leaves 0.
      Not 1: E3 is prime, and E3 = N + 1,850.
      Not 2: B4 is prime, and B4 = N - 914.
  Divided by 5, N leaves 1, 2 or 3.
      Not 0: E3 is prime, and E3 = N + 1,850.
      Not 4: B4 is prime, and B4 = N - 914.
  Divided by 7, N leaves 0, 1, 2, 3 or 6.
      Not 5: E3 is prime, and E3 = N + 1,850.
      Not 4: B4 is prime, and B4 = N - 914.

ALL TOGETHER
  N is on the east side of lap 115, from 52,442 to 52,671.
  Divided by 6, N leaves 3, and 52,442 leaves 2.
  Of those 230 numbers, the remainders alone rule out all but 17.

Only one number fits, so there is nothing left to separate. Work it out from the
notebook, where another factor may add a remainder, or pay 4 coins for the names.

That costs 1 coin, and your purse holds 0.

TOUR 12
1. easy: solved, spent 11, par 6
2. easy: lost, spent 4, par 6
3. normal: open, spent 7, par 7
Solved 1 of 5, purse 0.

