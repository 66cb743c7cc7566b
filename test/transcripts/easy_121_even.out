LOST ON THE SPIRAL    easy case 121, par 6 coins

You are standing on N, a number from 100 to 10,000, in the brackets.
This scrap of the spiral has a # on each prime. North is at the top.

     A   B   C   D   E
  1  .   .   .   .   .
  2  .   .   #   .   #
  3  .   .  [.]  .   .
  4  .   .   .   .   .
  5  .   .   .   #   .

The cells beside a # are even, and so on across the scrap, like a checkerboard.
The scrap matches 8 positions. Which is yours?
Buy a clue with factor B2 (1 coin, but 12 for a #) or diff B2 C3 (3 coins).
Or type notebook, hint, guess NUMBER or help.

The counting numbers wind outward in a square spiral, with north at the top:

  17  16  15  14  13
  18   5   4   3  12
  19   6   1   2  11
  20   7   8   9  10
  21  22  23  24  25

Name N, the number at the center of your scrap, for as few coins as you can.

                 coins
  factor B2      1   a cell's smallest factor (free if even, 12 coins if prime)
  diff B2 D4     3   B2 minus D4. With one cell, that cell minus N
  hint           1   a test that is sure to rule something out
  names          4   the numbers still possible, once there are 8 or fewer
  guess 4321     3   if it's wrong, and free if it's right
  notebook           what you know, and what it rules out
  look               the scrap, with the factors you have bought
  give up, quit      with the answer, or without

f, d, g, n and l are short for factor, diff, guess, notebook and look.
Par is the price of the tests that the hints would suggest, plus the names.
To beat it, work N out from the notebook's remainders.

B2's smallest factor is 2. That's an even cell, so it's free.

Try factor B1, for 1 coin.
It splits the 8 positions into 5 groups, and leaves at most 3.
[Paid 1 coin. Spent 1, par 6.]

A1 - N = 576. That rules out 7 positions, and leaves 1.
  N is on the west side of lap 35, from 4,902 to 4,971.
  Divided by 6, N leaves 0, and 4,902 leaves 0.
  Of those 70 numbers, the remainders alone rule out all but 3.
[Paid 3 coins. Spent 4, par 6.]

A2's smallest factor is 5. That rules out no position, so you still have 1.
  N is on the west side of lap 35, from 4,902 to 4,971.
  Divided by 30, N leaves 18, and 4,902 leaves 12.
  Of those 70 numbers, the remainders alone rule out all but 2.
[Paid 1 coin. Spent 5, par 6.]

A3's smallest factor is 2. That's an even cell, so it's free.

B1's smallest factor is 23. That rules out no position, so you still have 1.
  N is on the west side of lap 35, from 4,902 to 4,971.
  Divided by 690, N leaves 108, and 4,902 leaves 72.
  Of those 70 numbers, the remainders alone rule out all but 1.
[Paid 1 coin. Spent 6, par 6.]

You were at the @, with north at the top:

                        #           #

            #               #           #           #   #   #           #

    #   #                   #   #       #           #           #   #       #
  #   #                           #       #   #       #   #           #       #

  #                   #             . . . . . #   #       #           #
        #           #               . . # . #   #               #   #
                  #                 . . @ . .         #
        #       #                   . . . . .                   #   #
                      #   #         . . . # . #       #       #           #
                                    #           #           #
                                  #   #           #                   #   #
        #   #                   #   #   #   #                           #   #
                              #                                               #
    #           #               #                       #
          #       #       #   #       #       #           #   #               #
                        #

        A      B      C      D      E
  1  5514   5221   4936   4659   4390
  2  5515   5222  #4937   4660  #4391
  3  5516   5223  [4938]  4661   4392
  4  5517   5224   4939   4662   4393
  5  5518   5225   4940  #4663   4394

Found! N is 4,938.
** Inspector: 6 coins, exactly par.

