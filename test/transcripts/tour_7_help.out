TOUR 7, case 1 of 5, purse 11
LOST ON THE SPIRAL    easy case 71, par 6 coins

You are standing on N, a number from 100 to 10,000, in the brackets.
This scrap of the spiral has a # on each prime. North is at the top.

     A   B   C   D   E
  1  .   .   .   #   .
  2  .   .   #   .   .
  3  .   .  [.]  .   .
  4  #   .   .   .   .
  5  .   .   .   .   .

The cells beside a # are even, and so on across the scrap, like a checkerboard.
The scrap matches 16 positions. Which is yours?
Buy a clue with factor B2 (1 coin, but 12 for a #) or diff B2 C3 (3 coins).
Or type notebook, hint, guess NUMBER or help.

The counting numbers wind outward in a square spiral, with north at the top:

  17  16  15  14  13
  18   5   4   3  12
  19   6   1   2  11
  20   7   8   9  10
  21  22  23  24  25

Name N, the number at the center of your scrap, for as few coins as you can.

                 coins
  factor B2      1   a cell's smallest factor (free if even, 12 coins if prime)
  diff B2 D4     3   B2 minus D4. With one cell, that cell minus N
  hint           1   a test that is sure to rule something out
  names          4   the numbers still possible, once there are 8 or fewer
  guess 4321     3   if it's wrong, and free if it's right
  notebook           what you know, and what it rules out
  look               the scrap, with the factors you have bought
  score              the tour's cases so far, and your purse
  give up, quit      with the answer, or without

f, d, g, n and l are short for factor, diff, guess, notebook and look.
Par is the price of the tests that the hints would suggest, plus the names.
To beat it, work N out from the notebook's remainders.

In a tour, giving up loses the case and empties your purse.
So does a wrong guess that you can't pay for. To stop for now, type quit.

You were at the @, with north at the top:

        #               #           #   #
                                      #   #           #       #
                                                            #       #   #
  #                   #   #                               #       #
                        #           #       #                       #   #
          #           #   #       #   #           #   #           #           #
                #       #   #                       #                       #
                  #           #     . . . # .     #               #           #
                #   #           #   . . # . .               #       #   #
  #               #   #   #   #     . . @ . . #           #                   #
                                    # . . . .   #       #   #
                                    . . . . .                 #   #           #
    #   #   #           #       #       #       #   #       #               #
                                                              #   #       #
    #           #   #       #               #       #   #           #   #   #
      #   #           #       #   #   #   #   #   #   #   #       #
                                                            #   #   #
  #       #           #                           #       #     # #   #   #   #
                #   #               #               #   #   #

       A     B     C     D     E
  1  680   579   486  #401   400
  2  681   580  #487   402   325
  3  682   581  [488]  403   326
  4 #683   582   489   404   327
  5  684   583   490   405   328

N was 488.

TOUR 7, case 2 of 5, purse 5
LOST ON THE SPIRAL    easy case 72, par 5 coins

You are standing on N, a number from 100 to 10,000, in the brackets.
This scrap of the spiral has a # on each prime. North is at the top.

     A   B   C   D   E
  1  .   #   .   .   .
  2  .   .   .   .   .
  3  .   .  [.]  #   .
  4  .   .   .   .   #
  5  .   .   .   #   .

The cells beside a # are even, and so on across the scrap, like a checkerboard.
The scrap matches 8 positions. Which is yours?
Buy a clue with factor B2 (1 coin, but 12 for a #) or diff B2 C3 (3 coins).
Or type notebook, hint, guess NUMBER or help.

The counting numbers wind outward in a square spiral, with north at the top:

  17  16  15  14  13
  18   5   4   3  12
  19   6   1   2  11
  20   7   8   9  10
  21  22  23  24  25

Name N, the number at the center of your scrap, for as few coins as you can.

                 coins
  factor B2      1   a cell's smallest factor (free if even, 12 coins if prime)
  diff B2 D4     3   B2 minus D4. With one cell, that cell minus N
  hint           1   a test that is sure to rule something out
  names          4   the numbers still possible, once there are 8 or fewer
  guess 4321     3   if it's wrong, and free if it's right
  notebook           what you know, and what it rules out
  look               the scrap, with the factors you have bought
  score              the tour's cases so far, and your purse
  give up, quit      with the answer, or without

f, d, g, n and l are short for factor, diff, guess, notebook and look.
Par is the price of the tests that the hints would suggest, plus the names.
To beat it, work N out from the notebook's remainders.

In a tour, giving up loses the case and empties your purse.
So does a wrong guess that you can't pay for. To stop for now, type quit.

TOUR 7
1. easy: lost, spent 0, par 6
2. easy: open, spent 0, par 5
Solved 0 of 5, purse 5.

The case stays open.

