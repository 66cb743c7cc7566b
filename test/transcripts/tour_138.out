TOUR 138, case 1 of 5, purse 11
LOST ON THE SPIRAL    easy case 1381, par 6 coins

You are standing on N, a number from 100 to 10,000, in the brackets.
This scrap of the spiral has a # on each prime. North is at the top.

     A   B   C   D   E
  1  .   .   .   .   .
  2  .   .   .   .   .
  3  .   .  [.]  #   .
  4  .   .   #   .   .
  5  .   #   .   .   .

The cells beside a # are even, and so on across the scrap, like a checkerboard.
The scrap matches 11 positions. Which is yours?
Buy a clue with factor B2 (1 coin, but 12 for a #) or diff B2 C3 (3 coins).
Or type notebook, hint, guess NUMBER or help.

You were at the @, with north at the top:

    #   #       #   #   #       #   #           #   #                   #   #
                  #                       #           #               #       #
                    #                       #
  #   #                               #   #                       #   #
            #   #                   #                           #           #
  #                       #           #                                   #
    #           #               #   #   #   #                           #
                                    . . . . .
                                    . . . . .
  #   #       #       #   #         . . @ # .         #       #   #
                #           #       . . # . .   #   #                       #
              #                     . # . . .                             #
    #   #               #               #       #           #       #
          #                   #           #                       #           #

      #       #   #   #                   #                               #   #
    #       #   #       #               #       #   #       #   #           #

        #           #       #   #   #           #   #                   #

        A      B      C      D      E
  1  4000   4257   4522   4795   5076
  2  3999   4256   4521   4794   5075
  3  3998   4255  [4520] #4793   5074
  4  3997   4254  #4519   4792   5073
  5  3996  #4253   4518   4791   5072

Found! N is 4,520.
*** Master detective: 0 coins, 6 under par.

TOUR 138, case 2 of 5, purse 17
LOST ON THE SPIRAL    easy case 1382, par 6 coins

You are standing on N, a number from 100 to 10,000, in the brackets.
This scrap of the spiral has a # on each prime. North is at the top.

     A   B   C   D   E
  1  .   .   .   .   .
  2  .   .   .   .   .
  3  .   .  [.]  #   .
  4  .   .   #   .   .
  5  .   #   .   .   .

The cells beside a # are even, and so on across the scrap, like a checkerboard.
The scrap matches 11 positions. Which is yours?
Buy a clue with factor B2 (1 coin, but 12 for a #) or diff B2 C3 (3 coins).
Or type notebook, hint, guess NUMBER or help.

You were at the @, with north at the top:

    #   #       #   #   #       #   #           #   #                   #   #
                  #                       #           #               #       #
                    #                       #
  #   #                               #   #                       #   #
            #   #                   #                           #           #
  #                       #           #                                   #
    #           #               #   #   #   #                           #
                                    . . . . .
                                    . . . . .
  #   #       #       #   #         . . @ # .         #       #   #
                #           #       . . # . .   #   #                       #
              #                     . # . . .                             #
    #   #               #               #       #           #       #
          #                   #           #                       #           #

      #       #   #   #                   #                               #   #
    #       #   #       #               #       #   #       #   #           #

        #           #       #   #   #           #   #                   #

        A      B      C      D      E
  1  4000   4257   4522   4795   5076
  2  3999   4256   4521   4794   5075
  3  3998   4255  [4520] #4793   5074
  4  3997   4254  #4519   4792   5073
  5  3996  #4253   4518   4791   5072

Found! N is 4,520.
*** Master detective: 0 coins, 6 under par.

TOUR 138, case 3 of 5, purse 24
LOST ON THE SPIRAL    normal case 1383, par 7 coins

You are standing on N, a number from 100 to 100,000, in the brackets.
This scrap of the spiral has a # on each prime. It may have been turned.

     A   B   C   D   E
  1  .   .   .   #   .
  2  #   .   .   .   .
  3  .   .  [.]  .   .
  4  #   .   .   .   .
  5  .   .   .   .   .

The cells beside a # are even, and so on across the scrap, like a checkerboard.
The scrap matches 286 positions. Which is yours?
Buy a clue with factor B2 (1 coin, but 12 for a #) or diff B2 C3 (3 coins).
Or type notebook, hint, guess NUMBER or help.

TOUR 138
1. easy: solved, spent 0, par 6
2. easy: solved, spent 0, par 6
3. normal: open, spent 0, par 7
Solved 2 of 5, purse 24.

The case stays open.

