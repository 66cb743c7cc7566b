TOUR 748, case 5 of 5, purse 42
LOST ON THE SPIRAL    hard case 7485, par 22 coins

You are standing on N, a number from 100 to 1,000,000, in the brackets.
This scrap of the spiral has a # on each prime. It may have been turned.

     A   B   C   D   E
  1  .   .   .   #   .
  2  .   .   #   .   .
  3  .   .  [.]  .   .
  4  .   .   #   .   .
  5  .   .   .   .   .

The cells beside a # are even, and so on across the scrap, like a checkerboard.
The scrap matches 1,516 positions. Which is yours?
Buy a clue with factor B2 (1 coin, but 12 for a #) or diff B2 C3 (3 coins).
Or type notebook, hint, guess NUMBER or help.

EVIDENCE                               rules out  leaves
  The prime marks                      3,998,088   1,516
  A4's smallest factor is 5                1,071     445
  B3's smallest factor is 5                  278     167
  D5's smallest factor is 3                   91      76
  A1 - N = -7,740                             74       2

REMAINDERS
  Divided by 2, N leaves 0.
      Not 1: D1 is prime, and D1 = N - 7,737.
  Divided by 3, N leaves 2.
      D5 is a multiple of 3, and D5 = N + 7,771.
  Divided by 5, N leaves 1.
      B3 is a multiple of 5, and B3 = N - 1.
  Divided by 7, N leaves 0, 1, 3, 5 or 6.
      Not 2: D1 is prime, and D1 = N - 7,737.
      Not 4: C4 is prime, and C4 = N + 3,881.

ALL TOGETHER
  N is on the east side of lap 485, from 938,962 to 939,931.
  Divided by 30, N leaves 26, and 938,962 leaves 22.
  Of those 970 numbers, the remainders alone rule out all but 23.

Try factor D1, for 12 coins.
It splits the 2 positions into 2 groups, and leaves at most 1.
Guessing from the names is cheaper: at most 7 coins.

Still possible: 939,476  939,686
[Paid 4 coins. Spent 11, par 22, purse 38.]

Try factor D1, for 12 coins.
It splits the 2 positions into 2 groups, and leaves at most 1.
Guessing from the names is cheaper: at most 3 coins.

D1's smallest factor is 931,949. That rules out 1 position, and leaves 1.
  N is on the east side of lap 485, from 938,962 to 939,931.
  Divided by 27,958,470, N leaves 939,686.
  Of those 970 numbers, the remainders alone rule out all but 1.
[Paid 12 coins. Spent 23, par 22, purse 26.]

Only one number fits, so there is nothing left to separate.
Still possible: 939,686

You were at the @, with west at the top:

                            #                       #
      #   #                               #
        #
                          #                   #                       #
                        #           #               #       #               #
                                      #
                #                                   #   #
          #                   #     . . . # .                                 #
                                    . . # . .       #               #
                      #             . . @ . .
                                    . . # . .   #
                          #         . . . . .
                #   #                                   #           #
          #                                   #           #       #           #
                #                           #                   #
                                                  #           #
    #                               #
  #       #                                   #           #   #
        #       #

          A        B        C        D        E
  1  931946   931947   931948  #931949   931950
  2  935811   935812  #935813   935814   935815
  3  939684   939685  [939686]  939687   939688
  4  943565   943566  #943567   943568   943569
  5  947454   947455   947456   947457   947458

Found! N is 939,686.
* Constable: 23 coins, 1 over par.

TOUR 748
1. easy: solved, spent 0, par 6
2. easy: solved, spent 0, par 5
3. normal: solved, spent 0, par 6
4. normal: solved, spent 0, par 5
5. hard: solved, spent 23, par 22
Solved 5 of 5, purse 26.

