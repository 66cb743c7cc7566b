LOST ON THE SPIRAL    hard case 4445, par 6 coins

You are standing on N, a number from 100 to 1,000,000, in the brackets.
This scrap of the spiral has a # on each prime. It may have been turned.

     A   B   C   D   E
  1  .   .   .   .   .
  2  .   .   .   #   .
  3  .   .  [.]  .   #
  4  .   .   .   .   .
  5  .   .   .   .   #

The cells beside a # are even, and so on across the scrap, like a checkerboard.
The scrap matches 1,275 positions. Which is yours?
Buy a clue with factor B2 (1 coin, but 12 for a #) or diff B2 C3 (3 coins).
Or type notebook, hint, guess NUMBER or help.

Try factor C1, for 1 coin.
It splits the 1,275 positions into 107 groups, and leaves at most 264.
[Paid 1 coin. Spent 1, par 6.]

You were at the @, with south at the top:

  #   #       #                       #   #
            #                                   #
      #       #                                               #           #
                                            #               #       #
      #           #   #           #                   #   #
                                                #       #
                  #                   #                       #
            #   #                   . . . . .       #
              #                     . . . # .         #
                                    . . @ . #                           #
      #                             . . . . . #           #
            #       #               . . . . #   #           #       #   #
                                                  #
                                        #
                                      #                           #
            #           #
                  #                                                           #
                                    #       #               #
              #   #           #                               #           #

          A        B        C        D        E
  1  502621   502620   502619   502618   502617
  2  499790   499789   499788  #499787   499786
  3  496967   496966  [496965]  496964  #496963
  4  494152   494151   494150   494149   494148
  5  491345   491344   491343   491342  #491341

N was 496,965.

