LOST ON THE SPIRAL    normal case 1, par 8 coins

You are standing on N, a number from 100 to 100,000, in the brackets.
This scrap of the spiral has a # on each prime. It may have been turned.

     A   B   C   D   E
  1  #   .   .   .   .
  2  .   .   .   .   .
  3  .   .  [.]  .   .
  4  .   .   .   #   .
  5  .   .   #   .   .

The cells beside a # are even, and so on across the scrap, like a checkerboard.
The scrap matches 367 positions. Which is yours?
Buy a clue with factor B2 (1 coin, but 12 for a #) or diff B2 C3 (3 coins).
Or type notebook, hint, guess NUMBER or help.

E3's smallest factor is 11. That rules out 343 positions, and leaves 24.
  N is somewhere from 2,402 to 95,791.
  Divided by 2, N leaves 1.
  Of those 93,390 numbers, the remainders alone rule out all but 46,695.
[Paid 1 coin. Spent 1, par 8.]

A1 - N = 560. That rules out 23 positions, and leaves 1.
  N is on the west side of lap 34, from 4,626 to 4,693.
  Divided by 66, N leaves 57, and 4,626 leaves 6.
  Of those 68 numbers, the remainders alone rule out all but 1.
[Paid 3 coins. Spent 4, par 8.]

Still possible: 4,677
[Paid 4 coins. Spent 8, par 8.]

Only one number fits, so there is nothing left to separate.
Still possible: 4,677

You were at the @, with north at the top:

  #           #               #                       #
        #       #       #   #       #       #           #   #               #
                      #
            #                   #   #           #           #           #
                          #       #           #   #   #   #   #           #   #
    #                                   #                       #
                  #       #           #                           #
        #   #   #                   # . . . .       #               #
                      #           # . . . . .             #           #       #
        #   #                       . . @ . .           #   #
                      #       #     . . . # .     #   #               #       #
    #                               . . # . .                   #
  #   #           #                   #                       #           #
    #                   #                           #   #   #               #
          #                                               #
                                #           #                       #
          #       #       #                           #   #           #
                #                                   #                       #
  #                       #   #                       #

        A      B      C      D      E
  1 #5237   4952   4675   4406   4145
  2  5238   4953   4676   4407   4146
  3  5239   4954  [4677]  4408   4147
  4  5240   4955   4678  #4409   4148
  5  5241   4956  #4679   4410   4149

Found! N is 4,677.
** Inspector: 8 coins, exactly par.

