LOST ON THE SPIRAL    easy case 71, par 6 coins

You are standing on N, a number from 100 to 10,000, in the brackets.
This scrap of the spiral has a # on each prime. North is at the top.

     A   B   C   D   E
  1  .   .   .   #   .
  2  .   .   #   .   .
  3  .   .  [.]  .   .
  4  #   .   .   .   .
  5  .   .   .   .   .

The cells beside a # are even, and so on across the scrap, like a checkerboard.
The scrap matches 16 positions. Which is yours?
Buy a clue with factor B2 (1 coin, but 12 for a #) or diff B2 C3 (3 coins).
Or type notebook, hint, guess NUMBER or help.

B2's smallest factor is 2. That's an even cell, so it's free.

B2's smallest factor is 2. You knew that already, so it's free.

N's smallest factor is 2. That's an even cell, so it's free.

B3's smallest factor is 7. That rules out 13 positions, and leaves 3.
  N is somewhere from 486 to 5,777.
  Divided by 2, N leaves 0.
  Of those 5,292 numbers, the remainders alone rule out all but 1,764.
[Paid 1 coin. Spent 1, par 6.]

     A   B   C   D   E
  1  .   .   .   #   .
  2  .   2   #   .   .
  3  .   7  [2]  .   .
  4  #   .   .   .   .
  5  .   .   .   .   .

EVIDENCE                               rules out  leaves
  The prime marks                          9,885      16
  B2's smallest factor is 2                    0      16
  N's smallest factor is 2                     0      16
  B3's smallest factor is 7                   13       3

REMAINDERS
  Divided by 2, N leaves 0.
      B2 is a multiple of 2, and B2 - N leaves 0 in every position left.
  Divided by 3, N leaves 1 or 2.
      Not 0: D1 is prime, and D1 - N leaves 0 in every position left.
  Divided by 7, N's remainder is still open.
      B3 is a multiple of 7, but how far is it from N?

ALL TOGETHER
  N is somewhere from 486 to 5,777.
  Divided by 2, N leaves 0.
  Of those 5,292 numbers, the remainders alone rule out all but 1,764.

You were at the @, with north at the top:

        #               #           #   #
                                      #   #           #       #
                                                            #       #   #
  #                   #   #                               #       #
                        #           #       #                       #   #
          #           #   #       #   #           #   #           #           #
                #       #   #                       #                       #
                  #           #     . . . # .     #               #           #
                #   #           #   . . # . .               #       #   #
  #               #   #   #   #     . . @ . . #           #                   #
                                    # . . . .   #       #   #
                                    . . . . .                 #   #           #
    #   #   #           #       #       #       #   #       #               #
                                                              #   #       #
    #           #   #       #               #       #   #           #   #   #
      #   #           #       #   #   #   #   #   #   #   #       #
                                                            #   #   #
  #       #           #                           #       #     # #   #   #   #
                #   #               #               #   #   #

       A     B     C     D     E
  1  680   579   486  #401   400
  2  681   580  #487   402   325
  3  682   581  [488]  403   326
  4 #683   582   489   404   327
  5  684   583   490   405   328

Found! N is 488.
*** Master detective: 1 coin, 5 under par.

