TOUR 7, case 1 of 5, purse 11
LOST ON THE SPIRAL    easy case 71, par 6 coins

You are standing on N, a number from 100 to 10,000, in the brackets.
This scrap of the spiral has a # on each prime. North is at the top.

     A   B   C   D   E
  1  .   .   .   #   .
  2  .   .   #   .   .
  3  .   .  [.]  .   .
  4  #   .   .   .   .
  5  .   .   .   .   .

The cells beside a # are even, and so on across the scrap, like a checkerboard.
The scrap matches 16 positions. Which is yours?
Buy a clue with factor B2 (1 coin, but 12 for a #) or diff B2 C3 (3 coins).
Or type notebook, hint, guess NUMBER or help.

That costs 12 coins, and your purse holds 11.

Try factor B3, for 1 coin.
It splits the 16 positions into 10 groups, and leaves at most 3.
[Paid 1 coin. Spent 1, par 6, purse 10.]

B3's smallest factor is 7. That rules out 13 positions, and leaves 3.
  N is somewhere from 486 to 5,777.
  Divided by 2, N leaves 0.
  Of those 5,292 numbers, the remainders alone rule out all but 1,764.
[Paid 1 coin. Spent 2, par 6, purse 9.]

TOUR 7
1. easy: open, spent 2, par 6
Solved 0 of 5, purse 9.

You were at the @, with north at the top:

        #               #           #   #
                                      #   #           #       #
                                                            #       #   #
  #                   #   #                               #       #
                        #           #       #                       #   #
          #           #   #       #   #           #   #           #           #
                #       #   #                       #                       #
                  #           #     . . . # .     #               #           #
                #   #           #   . . # . .               #       #   #
  #               #   #   #   #     . . @ . . #           #                   #
                                    # . . . .   #       #   #
                                    . . . . .                 #   #           #
    #   #   #           #       #       #       #   #       #               #
                                                              #   #       #
    #           #   #       #               #       #   #           #   #   #
      #   #           #       #   #   #   #   #   #   #   #       #
                                                            #   #   #
  #       #           #                           #       #     # #   #   #   #
                #   #               #               #   #   #

       A     B     C     D     E
  1  680   579   486  #401   400
  2  681   580  #487   402   325
  3  682   581  [488]  403   326
  4 #683   582   489   404   327
  5  684   583   490   405   328

Found! N is 488.
*** Master detective: 2 coins, 4 under par.

TOUR 7, case 2 of 5, purse 14
LOST ON THE SPIRAL    easy case 72, par 5 coins

You are standing on N, a number from 100 to 10,000, in the brackets.
This scrap of the spiral has a # on each prime. North is at the top.

     A   B   C   D   E
  1  .   #   .   .   .
  2  .   .   .   .   .
  3  .   .  [.]  #   .
  4  .   .   .   .   #
  5  .   .   .   #   .

The cells beside a # are even, and so on across the scrap, like a checkerboard.
The scrap matches 8 positions. Which is yours?
Buy a clue with factor B2 (1 coin, but 12 for a #) or diff B2 C3 (3 coins).
Or type notebook, hint, guess NUMBER or help.

A2's smallest factor is 43. That rules out 7 positions, and leaves 1.
  N is on the east side of lap 40, from 6,242 to 6,321.
  Divided by 258, N leaves 58, and 6,242 leaves 50.
  Of those 80 numbers, the remainders alone rule out all but 1.
[Paid 1 coin. Spent 1, par 5, purse 13.]

You were at the @, with north at the top:

                                    #           #           #   #
  #
    #                               #   #   #   #       #                   #
                  #   #                   #   #           #                   #
                                #
  #       #       #       #                           #   #           #   #   #

                          #         . # . . .     #           #
                #           #       . . . . .   #   #   #       #       #
                  #                 . . @ # . #                   #
        #   #                       . . . . #           #           #
          #   #                   # . . . # .     #   #               #
        #               #               #           #       #   #       #   #
                          #                                               #
                    #                           #   #               #
                              #                           #                   #
                        #       #
              #                           #   #   #       #           #       #
            #       #   #                       #   #       #

        A      B      C      D      E
  1  5634  #5939   6252   6573   6902
  2  5633   5938   6251   6572   6901
  3  5632   5937  [6250] #6571   6900
  4  5631   5936   6249   6570  #6899
  5  5630   5935   6248  #6569   6898

N was 6,250.

TOUR 7, case 3 of 5, purse 5
LOST ON THE SPIRAL    normal case 73, par 5 coins

You are standing on N, a number from 100 to 100,000, in the brackets.
This scrap of the spiral has a # on each prime. It may have been turned.

     A   B   C   D   E
  1  .   .   .   .   .
  2  #   .   .   .   .
  3  .   #  [.]  .   .
  4  .   .   .   .   .
  5  .   #   .   .   .

The cells beside a # are even, and so on across the scrap, like a checkerboard.
The scrap matches 189 positions. Which is yours?
Buy a clue with factor B2 (1 coin, but 12 for a #) or diff B2 C3 (3 coins).
Or type notebook, hint, guess NUMBER or help.

E2's smallest factor is 97. That rules out 188 positions, and leaves 1.
  N is on the east side of lap 153, from 93,026 to 93,331.
  Divided by 582, N leaves 196, and 93,026 leaves 488.
  Of those 306 numbers, the remainders alone rule out all but 1.
[Paid 1 coin. Spent 1, par 5, purse 4.]

You were at the @, with south at the top:

                                        #                       #
                                  #           #
            #           #       #                                       #
      #       #       #                                       #           #

                  #                                   #
            #   #                           #   #   #               #
                                    . . . . .
                                    # . . . .
  #                       #         . # @ . . #           #   #
                            #       . . . . .                   #
                          #   #     . # . . .     #   #           #
    #               #                   #       #   #       #

                                #                                       #
                              #   #   #           #       #
                                        #                   #
      #       #               #           #                   #   #
                #       #           #               #

         A       B       C       D       E
  1  95772   94539   93314   92097   90888
  2 #95773   94540   93315   92098   90889
  3  95774  #94541  [93316]  92099   90890
  4  95775   94542   93317   92100   90891
  5  95776  #94543   93318   92101   90892

Found! N is 93,316.
*** Master detective: 1 coin, 4 under par.

TOUR 7, case 4 of 5, purse 10
LOST ON THE SPIRAL    normal case 74, par 6 coins

You are standing on N, a number from 100 to 100,000, in the brackets.
This scrap of the spiral has a # on each prime. It may have been turned.

     A   B   C   D   E
  1  #   .   .   .   .
  2  .   #   .   .   .
  3  .   .  [#]  .   .
  4  .   .   .   .   .
  5  .   .   .   .   .

The cells beside a # are even, and so on across the scrap, like a checkerboard.
The scrap matches 224 positions. Which is yours?
Buy a clue with factor B2 (1 coin, but 12 for a #) or diff B2 C3 (3 coins).
Or type notebook, hint, guess NUMBER or help.

A1 - N = -2,420. That rules out 223 positions, and leaves 1.
  N is on the west side of lap 152, from 92,418 to 92,721.
  Divided by 6, N leaves 1, and 92,418 leaves 0.
  Of those 304 numbers, the remainders alone rule out all but 16.
[Paid 3 coins. Spent 3, par 6, purse 7.]

You were at the @, with east at the top:

          #       #   #       #               #                   #           #
                                                            #
      #           #       #   #
                                    #
                                                                      #
                    #                                       #
          #       #                                       #                   #
                #                   # . . . .               #               #
                  #                 . # . . .                                 #
                        #   #       . . @ . .               #
      #                             . . . . . #                               #
            #       #   #       #   . . . . .   #           #       #
                  #           #   #           #                               #
    #                   #           #   #       #
                                                  #                       #
                                                            #           #
          #                       #       #                           #
                                                #       #           #
                  #           #

          A        B        C        D        E
  1  #90227    90228    90229    90230    90231
  2   91432   #91433    91434    91435    91436
  3   92645    92646  [#92647]   92648    92649
  4   93866    93867    93868    93869    93870
  5   95095    95096    95097    95098    95099

Found! N is 92,647.
*** Master detective: 3 coins, 3 under par.

TOUR 7, case 5 of 5, purse 14
LOST ON THE SPIRAL    hard case 75, par 7 coins

You are standing on N, a number from 100 to 1,000,000, in the brackets.
This scrap of the spiral has a # on each prime. It may have been turned.

     A   B   C   D   E
  1  .   .   .   .   .
  2  #   .   .   .   .
  3  .   .  [.]  #   .
  4  .   .   .   .   #
  5  .   .   .   #   .

The cells beside a # are even, and so on across the scrap, like a checkerboard.
The scrap matches 504 positions. Which is yours?
Buy a clue with factor B2 (1 coin, but 12 for a #) or diff B2 C3 (3 coins).
Or type notebook, hint, guess NUMBER or help.

B1's smallest factor is 5. That rules out 372 positions, and leaves 132.
  N is somewhere from 1,850 to 990,025.
  Divided by 2, N leaves 0.
  Of those 988,176 numbers, the remainders alone rule out all but 494,088.
[Paid 1 coin. Spent 1, par 7, purse 13.]

You were at the @, with south at the top:

                                #                           #
      #                   #                                                   #
                                                                #           #
  #                                       #       #               #
        #                                               #           #
                  #           #                           #           #
        #   #       #
              #               #     . . . . .     #
                                    # . . . .               #   #
                          #   #     . . @ # .                 #
                        #           . . . . #               #
      #   #           #             . . . # .                         #       #
            #       #                       #
      #                   #               #                               #
                                    #                                       #
  #                                                                       #
        #                       #                                   #   #
      #                       #           #
                    #           #

          A        B        C        D        E
  1  837146   837145   837144   837143   837142
  2 #833491   833490   833489   833488   833487
  3  829844   829843  [829842] #829841   829840
  4  826205   826204   826203   826202  #826201
  5  822574   822573   822572  #822571   822570

Found! N is 829,842.
*** Master detective: 1 coin, 6 under par.

TOUR 7
1. easy: solved, spent 2, par 6
2. easy: lost, spent 1, par 5
3. normal: solved, spent 1, par 5
4. normal: solved, spent 3, par 6
5. hard: solved, spent 1, par 7
Solved 4 of 5, purse 13.

