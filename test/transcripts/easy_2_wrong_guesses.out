LOST ON THE SPIRAL    easy case 2, par 6 coins

You are standing on N, a number from 100 to 10,000, in the brackets.
This scrap of the spiral has a # on each prime. North is at the top.

     A   B   C   D   E
  1  .   .   .   .   .
  2  .   #   .   .   .
  3  .   .  [.]  .   .
  4  .   .   .   #   .
  5  .   .   .   .   #

The cells beside a # are even, and so on across the scrap, like a checkerboard.
The scrap matches 11 positions. Which is yours?
Buy a clue with factor B2 (1 coin, but 12 for a #) or diff B2 C3 (3 coins).
Or type notebook, hint, guess NUMBER or help.

N is not 5,000. The primes around it don't match your scrap.
[Paid 3 coins. Spent 3, par 6.]

N is not 5,000. You tried that already, so it's free.

N is not 1,081. It did fit the evidence, so that was just bad luck.
[Paid 3 coins. Spent 6, par 6.]

A1 - N = -616. That rules out 9 positions, and leaves 1.
  N is on the east side of lap 40, from 6,242 to 6,321.
  Divided by 6, N leaves 5, and 6,242 leaves 2.
  Of those 80 numbers, the remainders alone rule out all but 4.
[Paid 3 coins. Spent 9, par 6.]

N is not 1,643. It doesn't fit this clue: A1 - N = -616.
[Paid 3 coins. Spent 12, par 6.]

B2's smallest factor is 5,939. That rules out no position, so you still have 1.
  N is on the east side of lap 40, from 6,242 to 6,321.
  Divided by 35,634, N leaves 6,251.
  Of those 80 numbers, the remainders alone rule out all but 1.
[Paid 12 coins. Spent 24, par 6.]

Only one number fits, so there is nothing left to separate. Work it out from the
notebook, where another factor may add a remainder, or pay 4 coins for the names.

EVIDENCE                               rules out  leaves
  The prime marks                          9,890      11
  N is not 5,000                               0      11
  N is not 1,081                               1      10
  A1 - N = -616                                9       1
  N is not 1,643                               0       1
  B2's smallest factor is 5,939                0       1

REMAINDERS
  Divided by 2, N leaves 1.
      Not 0: B2's smallest factor is 5,939, and B2 = N - 312.
  Divided by 3, N leaves 2.
      Not 0: B2's smallest factor is 5,939, and B2 = N - 312.
      Not 1: D4 is prime, and D4 = N + 320.
  Divided by 5, N leaves 1, 3 or 4.
      Not 2: B2's smallest factor is 5,939, and B2 = N - 312.
      Not 0: D4 is prime, and D4 = N + 320.
  Divided by 7, N leaves 0, 1, 5 or 6.
      Not 4: B2's smallest factor is 5,939, and B2 = N - 312.
      Not 2: D4 is prime, and D4 = N + 320.
      Not 3: E5 is prime, and E5 = N + 648.
  Divided by 5,939, N leaves 312.
      B2 is a multiple of 5,939, and B2 = N - 312.

ALL TOGETHER
  N is on the east side of lap 40, from 6,242 to 6,321.
  Divided by 35,634, N leaves 6,251.
  Of those 80 numbers, the remainders alone rule out all but 1.

You were at the @, with north at the top:

      #           #                       #   #           #       #
                                    #           #           #   #
  #
    #                               #   #   #   #       #                   #
                  #   #                   #   #           #                   #
                                #
  #       #       #       #                           #   #           #   #   #
                                    . . . . .
                          #         . # . . .     #           #
                #           #       . . @ . .   #   #   #       #       #
                  #                 . . . # . #                   #
        #   #                       . . . . #           #           #
          #   #                   #       #       #   #               #
        #               #               #           #       #   #       #   #
                          #                                               #
                    #                           #   #               #
                              #                           #                   #
                        #       #
              #                           #   #   #       #           #       #

        A      B      C      D      E
  1  5635   5940   6253   6574   6903
  2  5634  #5939   6252   6573   6902
  3  5633   5938  [6251]  6572   6901
  4  5632   5937   6250  #6571   6900
  5  5631   5936   6249   6570  #6899

Found! N is 6,251.
* Constable: 24 coins, 18 over par.

