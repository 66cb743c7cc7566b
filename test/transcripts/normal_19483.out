LOST ON THE SPIRAL    normal case 19483, par 22 coins

You are standing on N, a number from 100 to 100,000, in the brackets.
This scrap of the spiral has a # on each prime. It may have been turned.

     A   B   C   D   E
  1  .   .   .   .   .
  2  .   .   #   .   .
  3  .   .  [.]  .   .
  4  .   .   #   .   .
  5  .   #   .   .   .

The cells beside a # are even, and so on across the scrap, like a checkerboard.
The scrap matches 195 positions. Which is yours?
Buy a clue with factor B2 (1 coin, but 12 for a #) or diff B2 C3 (3 coins).
Or type notebook, hint, guess NUMBER or help.

E2's smallest factor is 5. That rules out 137 positions, and leaves 58.
  N is somewhere from 122 to 97,033.
  Divided by 2, N leaves 0.
  Of those 96,912 numbers, the remainders alone rule out all but 48,456.
[Paid 1 coin. Spent 1, par 22.]

E4's smallest factor is 3. That rules out 34 positions, and leaves 24.
  N is somewhere from 2,602 to 96,721.
  Divided by 2, N leaves 0.
  Of those 94,120 numbers, the remainders alone rule out all but 47,060.
[Paid 1 coin. Spent 2, par 22.]

D1's smallest factor is 5. That rules out 14 positions, and leaves 10.
  N is somewhere from 2,918 to 82,369.
  Divided by 30, N leaves 26.
  Of those 79,452 numbers, the remainders alone rule out all but 2,648.
[Paid 1 coin. Spent 3, par 22.]

Try diff A1 C3, for 3 coins.
It splits the 10 positions into 9 groups, and leaves at most 2.
[Paid 1 coin. Spent 4, par 22.]

A1 - N = 1,772. That rules out 8 positions, and leaves 2.
  N is on the east side of lap 110, from 47,962 to 48,181.
  Divided by 30, N leaves 26, and 47,962 leaves 22.
  Of those 220 numbers, the remainders alone rule out all but 6.
[Paid 3 coins. Spent 7, par 22.]

Try factor C2, for 12 coins.
It splits the 2 positions into 2 groups, and leaves at most 1.
Guessing from the names is cheaper: at most 7 coins.
[Paid 1 coin. Spent 8, par 22.]

Try factor C2, for 12 coins.
It splits the 2 positions into 2 groups, and leaves at most 1.
Guessing from the names is cheaper: at most 7 coins.

Still possible: 47,966  48,176
[Paid 4 coins. Spent 12, par 22.]

Try factor C2, for 12 coins.
It splits the 2 positions into 2 groups, and leaves at most 1.
Guessing from the names is cheaper: at most 3 coins.

N is not 47,966. It did fit the evidence, so that was just bad luck.
[Paid 3 coins. Spent 15, par 22.]

Only one number fits, so there is nothing left to separate.
Still possible: 48,176

The counting numbers wind outward in a square spiral, with north at the top:

  17  16  15  14  13
  18   5   4   3  12
  19   6   1   2  11
  20   7   8   9  10
  21  22  23  24  25

Name N, the number at the center of your scrap, for as few coins as you can.

                 coins
  factor B2      1   a cell's smallest factor (free if even, 12 coins if prime)
  diff B2 D4     3   B2 minus D4. With one cell, that cell minus N
  hint           1   a test that is sure to rule something out
  names          4   the numbers still possible, once there are 8 or fewer
  guess 4321     3   if it's wrong, and free if it's right
  notebook           what you know, and what it rules out
  look               the scrap, with the factors you have bought
  give up, quit      with the answer, or without

f, d, g, n and l are short for factor, diff, guess, notebook and look.
Par is the price of the tests that the hints would suggest, plus the names.
To beat it, work N out from the notebook's remainders.

You were at the @, with east at the top:

                        #               #                   #           #
                      #                               #   #
                    #       #                           #       #   #       #
                  #   #                                           #
                            #
          #                           #
                    #       #                   #           #
                  #                 . . . . . #       #   #                   #
                                    . . # . .                       #
              #                   # . . @ . .                     #           #
            #                       . . # . .       #       #           #
          #               #       # . # . . .
        #               #       #                               #
                                              #
    #                       #           #   #
                      #       #                       #   #
                                    #               #       #   #
                      #           #           #   #                       #
    #           #                   #                       #           #

         A       B       C       D       E
  1  49948   49947   49946   49945   49944
  2  49059   49058  #49057   49056   49055
  3  48178   48177  [48176]  48175   48174
  4  47305   47304  #47303   47302   47301
  5  46440  #46439   46438   46437   46436

Found! N is 48,176.
*** Master detective: 15 coins, 7 under par.

