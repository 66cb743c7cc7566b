TOUR 748, case 1 of 5, purse 11
LOST ON THE SPIRAL    easy case 7481, par 6 coins

You are standing on N, a number from 100 to 10,000, in the brackets.
This scrap of the spiral has a # on each prime. North is at the top.

     A   B   C   D   E
  1  .   .   .   .   .
  2  .   .   .   .   #
  3  .   .  [.]  .   .
  4  .   .   #   .   .
  5  .   #   .   .   .

The cells beside a # are even, and so on across the scrap, like a checkerboard.
The scrap matches 10 positions. Which is yours?
Buy a clue with factor B2 (1 coin, but 12 for a #) or diff B2 C3 (3 coins).
Or type notebook, hint, guess NUMBER or help.

You were at the @, with north at the top:

                            #           #       #           #           #
          #                                   #   #           #       #
                    #           #           #       #           #   #
                  #           #   #                               #           #
        #           #       #               #                   #
          #   #                   #   #                               #
                                                #   #       #               #
                                    . . . . .             #               #
        #       #   #       #       . . . . #                               #
          #                         . . @ . . #                   #           #
    #               #               . . # . .       #           #
          #                         . # . . .     #       #   #       #
    #                   #   #                   #   #       #           #
              #                               #   #                   #
    #                       #           #   #
          #       #   #           #                                           #
                    #           #       #           #
                      #           #   #                   #               #
    #                                                       #               #

        A      B      C      D      E
  1  6510   6511   6512   6513   6514
  2  6837   6838   6839   6840  #6841
  3  7172   7173  [7174]  7175   7176
  4  7515   7516  #7517   7518   7519
  5  7866  #7867   7868   7869   7870

Found! N is 7,174.
*** Master detective: 0 coins, 6 under par.

TOUR 748, case 2 of 5, purse 16
LOST ON THE SPIRAL    easy case 7482, par 5 coins

You are standing on N, a number from 100 to 10,000, in the brackets.
This scrap of the spiral has a # on each prime. North is at the top.

     A   B   C   D   E
  1  .   .   .   #   .
  2  #   .   .   .   .
  3  .   .  [.]  .   .
  4  #   .   .   .   .
  5  .   .   .   .   .

The cells beside a # are even, and so on across the scrap, like a checkerboard.
The scrap matches 10 positions. Which is yours?
Buy a clue with factor B2 (1 coin, but 12 for a #) or diff B2 C3 (3 coins).
Or type notebook, hint, guess NUMBER or help.

You were at the @, with north at the top:

                #           #       #   #       #           #           #
                                                      #       #           #
    #                   #       #           #           #               #
      #           #   #                       #                   #   #       #
                    #   #                                   #           #
                          #           #           #           #               #
    #   #       #       #                           #       #               #
                              #     . . . # .     #   #       #
    #   #           #           #   # . . . .   #       #   #
  #               #           #   # . . @ . .                                 #
                                #   # . . . .   #       #
                                    . . . . .         #       #   #       #
                #   #                               #       #               #
                  #           #       #                       #   #           #
    #           #   #       #   #           #   #           #           #
          #       #   #                       #                       #       #
            #           #           #       #               #           #
          #   #           #       #                   #       #   #       #   #
            #   #   #   #               #           #                   #   #

        A      B      C      D      E
  1  1436   1435   1434  #1433   1432
  2 #1289   1288   1287   1286   1285
  3  1150   1149  [1148]  1147   1146
  4 #1019   1018   1017   1016   1015
  5   896    895    894    893    892

Found! N is 1,148.
*** Master detective: 0 coins, 5 under par.

TOUR 748, case 3 of 5, purse 22
LOST ON THE SPIRAL    normal case 7483, par 6 coins

You are standing on N, a number from 100 to 100,000, in the brackets.
This scrap of the spiral has a # on each prime. It may have been turned.

     A   B   C   D   E
  1  .   .   .   .   #
  2  .   .   .   .   .
  3  #   .  [.]  .   .
  4  .   .   .   #   .
  5  .   .   .   .   .

The cells beside a # are even, and so on across the scrap, like a checkerboard.
The scrap matches 178 positions. Which is yours?
Buy a clue with factor B2 (1 coin, but 12 for a #) or diff B2 C3 (3 coins).
Or type notebook, hint, guess NUMBER or help.

You were at the @, with east at the top:

              #   #                               #   #       #
                    #           #       #                   #
                                                          #
                                    #       #               #
          #           #       #   #           #           #       #
                                                    #           #
                  #                               #                           #
        #   #           #           . . . . #       #   #           #   #
                                    . . . . . #
                                    # . @ . .
          #       #                 . . . # .                 #               #
                            #       . . . . .       #
      #       #   #       #                                               #
                #                   #                       #
          #                       #                       #               #
            #       #   #       #                       #   #       #
  #                           #       #   #       #                   #       #
    #                                                           #   #
      #                                           #                   #   #

         A       B       C       D       E
  1  35321   34574   33835   33104  #32381
  2  35322   34575   33836   33105   32382
  3 #35323   34576  [33837]  33106   32383
  4  35324   34577   33838  #33107   32384
  5  35325   34578   33839   33108   32385

Found! N is 33,837.
*** Master detective: 0 coins, 6 under par.

TOUR 748, case 4 of 5, purse 27
LOST ON THE SPIRAL    normal case 7484, par 5 coins

You are standing on N, a number from 100 to 100,000, in the brackets.
This scrap of the spiral has a # on each prime. It may have been turned.

     A   B   C   D   E
  1  .   .   .   #   .
  2  .   .   #   .   .
  3  .   .  [.]  .   .
  4  .   .   .   .   .
  5  .   #   .   .   .

The cells beside a # are even, and so on across the scrap, like a checkerboard.
The scrap matches 216 positions. Which is yours?
Buy a clue with factor B2 (1 coin, but 12 for a #) or diff B2 C3 (3 coins).
Or type notebook, hint, guess NUMBER or help.

You were at the @, with south at the top:

            #           #
                                          #           #                   #
                #               #                       #
      #           #           #
        #   #                       #                               #   #
              #       #           #               #       #
            #           #                                               #
      #       #       #   #         . . . # . #
                                    . . # . .                       #
                                    . . @ . .         #                       #
    #   #       #                   . . . . .   #           #       #   #
                      #           # . # . . .                 #
                                    #                       #
          #               #           #                   #       #
    #               #       #                           #           #

            #                   #               #                       #
  #           #       #           #               #
                                                #

         A       B       C       D       E
  1  64714   65735   66764  #67801   68846
  2  64713   65734  #66763   67800   68845
  3  64712   65733  [66762]  67799   68844
  4  64711   65732   66761   67798   68843
  5  64710  #65731   66760   67797   68842

Found! N is 66,762.
*** Master detective: 0 coins, 5 under par.

TOUR 748, case 5 of 5, purse 49
LOST ON THE SPIRAL    hard case 7485, par 22 coins

You are standing on N, a number from 100 to 1,000,000, in the brackets.
This scrap of the spiral has a # on each prime. It may have been turned.

     A   B   C   D   E
  1  .   .   .   #   .
  2  .   .   #   .   .
  3  .   .  [.]  .   .
  4  .   .   #   .   .
  5  .   .   .   .   .

The cells beside a # are even, and so on across the scrap, like a checkerboard.
The scrap matches 1,516 positions. Which is yours?
Buy a clue with factor B2 (1 coin, but 12 for a #) or diff B2 C3 (3 coins).
Or type notebook, hint, guess NUMBER or help.

A4's smallest factor is 5. That rules out 1,071 positions, and leaves 445.
[Paid 1 coin. Spent 1, par 22, purse 48.]

B3's smallest factor is 5. That rules out 278 positions, and leaves 167.
[Paid 1 coin. Spent 2, par 22, purse 47.]

D5's smallest factor is 3. That rules out 91 positions, and leaves 76.
  N is somewhere from 122 to 999,001.
  Divided by 2, N leaves 0.
  Of those 998,880 numbers, the remainders alone rule out all but 332,960.
[Paid 1 coin. Spent 3, par 22, purse 46.]

A1 - N = -7,740. That rules out 74 positions, and leaves 2.
  N is on the east side of lap 485, from 938,962 to 939,931.
  Divided by 30, N leaves 26, and 938,962 leaves 22.
  Of those 970 numbers, the remainders alone rule out all but 23.
[Paid 3 coins. Spent 6, par 22, purse 43.]

Try factor D1, for 12 coins.
It splits the 2 positions into 2 groups, and leaves at most 1.
Guessing from the names is cheaper: at most 7 coins.
[Paid 1 coin. Spent 7, par 22, purse 42.]

The case stays open.

