LOST ON THE SPIRAL    hard case 75, par 7 coins

You are standing on N, a number from 100 to 1,000,000, in the brackets.
This scrap of the spiral has a # on each prime. It may have been turned.

     A   B   C   D   E
  1  .   .   .   .   .
  2  #   .   .   .   .
  3  .   .  [.]  #   .
  4  .   .   .   .   #
  5  .   .   .   #   .

The cells beside a # are even, and so on across the scrap, like a checkerboard.
The scrap matches 504 positions. Which is yours?
Buy a clue with factor B2 (1 coin, but 12 for a #) or diff B2 C3 (3 coins).
Or type notebook, hint, guess NUMBER or help.

N's smallest factor is 2. That's an even cell, so it's free.

Try factor B1, for 1 coin.
It splits the 504 positions into 72 groups, and leaves at most 132.
[Paid 1 coin. Spent 1, par 7.]

A1's smallest factor is 2. That's an even cell, so it's free.

E5's smallest factor is 2. That's an even cell, so it's free.

Try factor B1, for 1 coin.
It splits the 504 positions into 72 groups, and leaves at most 132.

B1's smallest factor is 5. That rules out 372 positions, and leaves 132.
  N is somewhere from 1,850 to 990,025.
  Divided by 2, N leaves 0.
  Of those 988,176 numbers, the remainders alone rule out all but 494,088.
[Paid 1 coin. Spent 2, par 7.]

You were at the @, with south at the top:

                                #                           #
      #                   #                                                   #
                                                                #           #
  #                                       #       #               #
        #                                               #           #
                  #           #                           #           #
        #   #       #
              #               #     . . . . .     #
                                    # . . . .               #   #
                          #   #     . . @ # .                 #
                        #           . . . . #               #
      #   #           #             . . . # .                         #       #
            #       #                       #
      #                   #               #                               #
                                    #                                       #
  #                                                                       #
        #                       #                                   #   #
      #                       #           #
                    #           #

          A        B        C        D        E
  1  837146   837145   837144   837143   837142
  2 #833491   833490   833489   833488   833487
  3  829844   829843  [829842] #829841   829840
  4  826205   826204   826203   826202  #826201
  5  822574   822573   822572  #822571   822570

Found! N is 829,842.
*** Master detective: 2 coins, 5 under par.

