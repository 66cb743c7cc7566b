LOST ON THE SPIRAL    easy case 2, par 6 coins

You are standing on N, a number from 100 to 10,000, in the brackets.
This scrap of the spiral has a # on each prime. North is at the top.

     A   B   C   D   E
  1  .   .   .   .   .
  2  .   #   .   .   .
  3  .   .  [.]  .   .
  4  .   .   .   #   .
  5  .   .   .   .   #

The cells beside a # are even, and so on across the scrap, like a checkerboard.
The scrap matches 11 positions. Which is yours?
Buy a clue with factor B2 (1 coin, but 12 for a #) or diff B2 C3 (3 coins).
Or type notebook, hint, guess NUMBER or help.

N's smallest factor is 7. That rules out 9 positions, and leaves 2.
  N is somewhere from 1,982 to 6,321.
  Divided by 14, N leaves 7.
  Of those 4,340 numbers, the remainders alone rule out all but 165.
[Paid 1 coin. Spent 1, par 6.]

Try factor A1, for 1 coin.
It splits the 2 positions into 2 groups, and leaves at most 1.
[Paid 1 coin. Spent 2, par 6.]

Still possible: 2,023  6,251
[Paid 4 coins. Spent 6, par 6.]

Try factor A1, for 1 coin.
It splits the 2 positions into 2 groups, and leaves at most 1.

You were at the @, with north at the top:

      #           #                       #   #           #       #
                                    #           #           #   #
  #
    #                               #   #   #   #       #                   #
                  #   #                   #   #           #                   #
                                #
  #       #       #       #                           #   #           #   #   #
                                    . . . . .
                          #         . # . . .     #           #
                #           #       . . @ . .   #   #   #       #       #
                  #                 . . . # . #                   #
        #   #                       . . . . #           #           #
          #   #                   #       #       #   #               #
        #               #               #           #       #   #       #   #
                          #                                               #
                    #                           #   #               #
                              #                           #                   #
                        #       #
              #                           #   #   #       #           #       #

        A      B      C      D      E
  1  5635   5940   6253   6574   6903
  2  5634  #5939   6252   6573   6902
  3  5633   5938  [6251]  6572   6901
  4  5632   5937   6250  #6571   6900
  5  5631   5936   6249   6570  #6899

Found! N is 6,251.
** Inspector: 6 coins, exactly par.

