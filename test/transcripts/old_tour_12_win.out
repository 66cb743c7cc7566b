TOUR 12, case 1 of 5, purse 7
LOST ON THE SPIRAL    easy case 121, par 6 coins

You are standing on N, a number from 100 to 10,000, in the brackets.
This scrap of the spiral has a # on each prime. North is at the top.

     A   B   C   D   E
  1  .   .   .   .   .
  2  .   .   #   .   #
  3  .   .  [.]  .   .
  4  .   .   .   .   .
  5  .   .   .   #   .

The cells beside a # are even, and so on across the scrap, like a checkerboard.
The scrap matches 8 positions. Which is yours?
Buy a clue with factor B2 (1 coin, but 12 for a #) or diff B2 C3 (3 coins).
Or type notebook, hint, guess NUMBER or help.

EVIDENCE                               rules out  leaves
  The prime marks                          9,893       8
  B2's smallest factor is 2                    0       8
  A1's smallest factor is 2                    0       8
  N's smallest factor is 2                     0       8
  B1's smallest factor is 23                   5       3

REMAINDERS
  Divided by 2, N leaves 0.
      A1 is a multiple of 2, and A1 - N leaves 0 in every position left.
  Divided by 3, N leaves 0 or 1.
      Not 2: B1's smallest factor is 23, and B1 - N leaves 1 in every position left.
  Divided by 23, N's remainder is still open.
      B1 is a multiple of 23, but how far is it from N?

ALL TOGETHER
  N is somewhere from 962 to 4,971.
  Divided by 2, N leaves 0.
  Of those 4,010 numbers, the remainders alone rule out all but 1,336.

     A   B   C   D   E
  1  2  23   .   .   .
  2  .   2   #   .   #
  3  .   .  [2]  .   .
  4  .   .   .   .   .
  5  .   .   .   #   .

You were at the @, with north at the top:

                        #           #

            #               #           #           #   #   #           #

    #   #                   #   #       #           #           #   #       #
  #   #                           #       #   #       #   #           #       #

  #                   #             . . . . . #   #       #           #
        #           #               . . # . #   #               #   #
                  #                 . . @ . .         #
        #       #                   . . . . .                   #   #
                      #   #         . . . # . #       #       #           #
                                    #           #           #
                                  #   #           #                   #   #
        #   #                   #   #   #   #                           #   #
                              #                                               #
    #           #               #                       #
          #       #       #   #       #       #           #   #               #
                        #

        A      B      C      D      E
  1  5514   5221   4936   4659   4390
  2  5515   5222  #4937   4660  #4391
  3  5516   5223  [4938]  4661   4392
  4  5517   5224   4939   4662   4393
  5  5518   5225   4940  #4663   4394

Found! N is 4,938.
*** Master detective: 4 coins, 2 under par.

TOUR 12, case 2 of 5, purse 13
LOST ON THE SPIRAL    easy case 122, par 6 coins

You are standing on N, a number from 100 to 10,000, in the brackets.
This scrap of the spiral has a # on each prime. North is at the top.

     A   B   C   D   E
  1  .   #   .   .   .
  2  .   .   #   .   .
  3  .   .  [.]  .   .
  4  .   .   #   .   .
  5  .   .   .   .   .

The cells beside a # are even, and so on across the scrap, like a checkerboard.
The scrap matches 9 positions. Which is yours?
Buy a clue with factor B2 (1 coin, but 12 for a #) or diff B2 C3 (3 coins).
Or type notebook, hint, guess NUMBER or help.

TOUR 12
1. easy: solved, spent 4, par 6
2. easy: open, spent 0, par 6
Solved 1 of 5, purse 13.

