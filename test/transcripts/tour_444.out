TOUR 444, case 1 of 5, purse 11
LOST ON THE SPIRAL    easy case 4441, par 6 coins

You are standing on N, a number from 100 to 10,000, in the brackets.
This scrap of the spiral has a # on each prime. North is at the top.

     A   B   C   D   E
  1  .   .   .   .   .
  2  .   .   .   .   .
  3  .   .  [.]  .   .
  4  #   .   #   .   .
  5  .   .   .   #   .

The cells beside a # are even, and so on across the scrap, like a checkerboard.
The scrap matches 9 positions. Which is yours?
Buy a clue with factor B2 (1 coin, but 12 for a #) or diff B2 C3 (3 coins).
Or type notebook, hint, guess NUMBER or help.

You were at the @, with north at the top:

                                #           #       #   #
                                                          #   #           #
    #   #           #       #       #       #   #       #               #
                                                          #   #       #
            #   #       #               #       #   #           #   #   #
  #   #           #       #   #   #   #   #   #   #   #       #               #
                                                        #   #   #
      #           #                 . . . . . #       #     # #   #   #   #
            #   #               #   . . . . .   #   #   #
  #                                 . . @ . .     #       #
            #   #           #       # . # . .   #   #       #       #   #
  #       #           #           # . . . # .     #           #           #   #
        #                                           #                       #
                  #   #                   #   #           #       #       #
                    #   #           #       #                       #
                          #           #           #       #   #
    #                                           #   #       #           #
      #   #               #   #   #   #                   #   #           #
                                #       #                       #   #

       A     B     C     D     E
  1  496   411   334   265   204
  2  497   412   335   266   205
  3  498   413  [336]  267   206
  4 #499   414  #337   268   207
  5  500   415   338  #269   208

Found! N is 336.
*** Master detective: 0 coins, 6 under par.

TOUR 444, case 2 of 5, purse 16
LOST ON THE SPIRAL    easy case 4442, par 5 coins

You are standing on N, a number from 100 to 10,000, in the brackets.
This scrap of the spiral has a # on each prime. North is at the top.

     A   B   C   D   E
  1  .   .   .   .   .
  2  .   .   .   .   .
  3  .   #  [.]  .   .
  4  .   .   .   .   #
  5  .   .   .   #   .

The cells beside a # are even, and so on across the scrap, like a checkerboard.
The scrap matches 8 positions. Which is yours?
Buy a clue with factor B2 (1 coin, but 12 for a #) or diff B2 C3 (3 coins).
Or type notebook, hint, guess NUMBER or help.

You were at the @, with north at the top:

    #                       #   #                               #
  #                       #                                   #       #   #
            #           #       #               #           #
                      #           #   #       #
        #       #                                       #       #           #
  #                                       #       #   #                   #   #
                #                                   #
                      #             . . . . .     #           #       #   #
                                #   . . . . .   #                   #   #
                                    . # @ . . #               #           #
    #               #               . . . . #       #           #
  #                                 . . . # .     #
    #   #           #       #
  #                   #           #                           #
                        #       #               #       #           #
                                  #   #                               #   #
    #               #           #                       #       #           #
              #   #                   #           #                       #   #
    #           #           #   #           #                   #           #

        A      B      C      D      E
  1 10350  10349  10348  10347  10346
  2  9947   9946   9945   9944   9943
  3  9552  #9551  [9550]  9549   9548
  4  9165   9164   9163   9162  #9161
  5  8786   8785   8784  #8783   8782

Found! N is 9,550.
*** Master detective: 0 coins, 5 under par.

TOUR 444, case 3 of 5, purse 22
LOST ON THE SPIRAL    normal case 4443, par 6 coins

You are standing on N, a number from 100 to 100,000, in the brackets.
This scrap of the spiral has a # on each prime. It may have been turned.

     A   B   C   D   E
  1  .   .   .   .   .
  2  .   .   .   .   .
  3  .   #  [.]  .   .
  4  #   .   #   .   .
  5  .   .   .   .   .

The cells beside a # are even, and so on across the scrap, like a checkerboard.
The scrap matches 219 positions. Which is yours?
Buy a clue with factor B2 (1 coin, but 12 for a #) or diff B2 C3 (3 coins).
Or type notebook, hint, guess NUMBER or help.

You were at the @, with east at the top:

                    #                       #
      #           #       #   #   #           #       #   #   #       #
                                                    #
  #
                        #                       #       #           #
      #                           #                       #                   #
        #           #           #           #                       #
      #   #               #   #     . . . . .     #           #       #
    #       #               #       . . . . .   #           #
              #                     . # @ . .                             #
        #       #       #           # . # . .       #   #               #
      #   #       #                 . . . . .                     #   #
                    #           #                       #
  #               #   #           #                   #   #   #           #   #
                #                   #                           #
  #           #           #           #           #                       #
    #   #                   #       #           #   #   #   #



        A      B      C      D      E
  1  7886   8245   8612   8987   9370
  2  7885   8244   8611   8986   9369
  3  7884  #8243  [8610]  8985   9368
  4 #7883   8242  #8609   8984   9367
  5  7882   8241   8608   8983   9366

Found! N is 8,610.
*** Master detective: 0 coins, 6 under par.

TOUR 444, case 4 of 5, purse 28
LOST ON THE SPIRAL    normal case 4444, par 6 coins

You are standing on N, a number from 100 to 100,000, in the brackets.
This scrap of the spiral has a # on each prime. It may have been turned.

     A   B   C   D   E
  1  .   .   .   #   .
  2  .   .   #   .   .
  3  .   .  [.]  .   .
  4  #   .   .   .   .
  5  .   .   .   .   .

The cells beside a # are even, and so on across the scrap, like a checkerboard.
The scrap matches 415 positions. Which is yours?
Buy a clue with factor B2 (1 coin, but 12 for a #) or diff B2 C3 (3 coins).
Or type notebook, hint, guess NUMBER or help.

You were at the @, with south at the top:


      #                       #                       #
        #       #           #                                       #
          #                   #       #   #
                        #
              #                               #   #                       #
        #   #   #   #                   #   #           #       #   #
                                    . . . # .                     #
        #           #               . . # . .
      #       #       #   #         . . @ . . #               #
                        #           # . . . .
          #   #                   # . . . . .     #                       #
        #               #       #                   #   #               #   #
                              #

                          #                       #   #
                        #           #                       #
  #                   #   #           #       #           #           #
        #           #                                       #

         A       B       C       D       E
  1  93044   91827   90618  #89417   88224
  2  93045   91828  #90619   89418   88225
  3  93046   91829  [90620]  89419   88226
  4 #93047   91830   90621   89420   88227
  5  93048   91831   90622   89421   88228

Found! N is 90,620.
*** Master detective: 0 coins, 6 under par.

TOUR 444, case 5 of 5, purse 34
LOST ON THE SPIRAL    hard case 4445, par 6 coins

You are standing on N, a number from 100 to 1,000,000, in the brackets.
This scrap of the spiral has a # on each prime. It may have been turned.

     A   B   C   D   E
  1  .   .   .   .   .
  2  .   .   .   #   .
  3  .   .  [.]  .   #
  4  .   .   .   .   .
  5  .   .   .   .   #

The cells beside a # are even, and so on across the scrap, like a checkerboard.
The scrap matches 1,275 positions. Which is yours?
Buy a clue with factor B2 (1 coin, but 12 for a #) or diff B2 C3 (3 coins).
Or type notebook, hint, guess NUMBER or help.

You were at the @, with south at the top:

  #   #       #                       #   #
            #                                   #
      #       #                                               #           #
                                            #               #       #
      #           #   #           #                   #   #
                                                #       #
                  #                   #                       #
            #   #                   . . . . .       #
              #                     . . . # .         #
                                    . . @ . #                           #
      #                             . . . . . #           #
            #       #               . . . . #   #           #       #   #
                                                  #
                                        #
                                      #                           #
            #           #
                  #                                                           #
                                    #       #               #
              #   #           #                               #           #

          A        B        C        D        E
  1  502621   502620   502619   502618   502617
  2  499790   499789   499788  #499787   499786
  3  496967   496966  [496965]  496964  #496963
  4  494152   494151   494150   494149   494148
  5  491345   491344   491343   491342  #491341

Found! N is 496,965.
*** Master detective: 0 coins, 6 under par.

TOUR 444
1. easy: solved, spent 0, par 6
2. easy: solved, spent 0, par 5
3. normal: solved, spent 0, par 6
4. normal: solved, spent 0, par 6
5. hard: solved, spent 0, par 6
Solved 5 of 5, purse 34.

