TOUR 12, case 1 of 5, purse 3
LOST ON THE SPIRAL    easy case 121, par 6 coins

You are standing on N, a number from 100 to 10,000, in the brackets.
This scrap of the spiral has a # on each prime. North is at the top.

     A   B   C   D   E
  1  .   .   .   .   .
  2  .   .   #   .   #
  3  .   .  [.]  .   .
  4  .   .   .   .   .
  5  .   .   .   #   .

The cells beside a # are even, and so on across the scrap, like a checkerboard.
The scrap matches 8 positions. Which is yours?
Buy a clue with factor B2 (1 coin, but 12 for a #) or diff B2 C3 (3 coins).
Or type notebook, hint, guess NUMBER or help.

EVIDENCE                               rules out  leaves
  The prime marks                          9,893       8
  A1 - N = 576                                 7       1

REMAINDERS
  Divided by 2, N leaves 0.
      Not 1: C2 is prime, and C2 = N - 1.
  Divided by 3, N leaves 0.
      Not 1: C2 is prime, and C2 = N - 1.
      Not 2: D5 is prime, and D5 = N - 275.
  Divided by 5, N leaves 3 or 4.
      Not 1: C2 is prime, and C2 = N - 1.
      Not 2: E2 is prime, and E2 = N - 547.
      Not 0: D5 is prime, and D5 = N - 275.
  Divided by 7, N leaves 0, 3, 4, 5 or 6.
      Not 1: C2 is prime, and C2 = N - 1.
      Not 2: D5 is prime, and D5 = N - 275.

ALL TOGETHER
  N is on the west side of lap 35, from 4,902 to 4,971.
  Divided by 6, N leaves 0, and 4,902 leaves 0.
  Of those 70 numbers, the remainders alone rule out all but 3.

Still possible: 4,938

N - A1 = -576. You knew that already, so it's free.

Still possible: 4,938

N is not 4,700. The primes around it don't match your scrap.
[Paid 3 coins. Spent 11, par 6, purse 0.]

That costs 1 coin, and your purse holds 0.

N is not 4,700. You tried that already, so it's free.

N is a number from 100 to 10,000. There's no charge for that.

You were at the @, with north at the top:

                        #           #

            #               #           #           #   #   #           #

    #   #                   #   #       #           #           #   #       #
  #   #                           #       #   #       #   #           #       #

  #                   #             . . . . . #   #       #           #
        #           #               . . # . #   #               #   #
                  #                 . . @ . .         #
        #       #                   . . . . .                   #   #
                      #   #         . . . # . #       #       #           #
                                    #           #           #
                                  #   #           #                   #   #
        #   #                   #   #   #   #                           #   #
                              #                                               #
    #           #               #                       #
          #       #       #   #       #       #           #   #               #
                        #

        A      B      C      D      E
  1  5514   5221   4936   4659   4390
  2  5515   5222  #4937   4660  #4391
  3  5516   5223  [4938]  4661   4392
  4  5517   5224   4939   4662   4393
  5  5518   5225   4940  #4663   4394

Found! N is 4,938.
* Constable: 11 coins, 5 over par.

TOUR 12, case 2 of 5, purse 6
LOST ON THE SPIRAL    easy case 122, par 6 coins

You are standing on N, a number from 100 to 10,000, in the brackets.
This scrap of the spiral has a # on each prime. North is at the top.

     A   B   C   D   E
  1  .   #   .   .   .
  2  .   .   #   .   .
  3  .   .  [.]  .   .
  4  .   .   #   .   .
  5  .   .   .   .   .

The cells beside a # are even, and so on across the scrap, like a checkerboard.
The scrap matches 9 positions. Which is yours?
Buy a clue with factor B2 (1 coin, but 12 for a #) or diff B2 C3 (3 coins).
Or type notebook, hint, guess NUMBER or help.

A1 - N = 576. That rules out 8 positions, and leaves 1.
  N is on the north side of lap 35, from 4,832 to 4,901.
  Divided by 6, N leaves 0, and 4,832 leaves 2.
  Of those 70 numbers, the remainders alone rule out all but 4.
[Paid 3 coins. Spent 3, par 6, purse 3.]

D5's smallest factor is 3. That rules out no position, so you still have 1.
[Paid 1 coin. Spent 4, par 6, purse 2.]

That costs 4 coins, and your purse holds 2.

You were at the @, with north at the top:

    #   #           #                           #       #           #
                      #                                               #
                #                           #       #                       #
  #                           #                   #           #   #
                            #               #                   #           #
                                  #           #           #
    #
                          #         . # . . .
            #           #           . . # . .           #       #
  #   #   #           #   #         . . @ . .         #                       #
                                    . . # . .                               #
                  #   #       #   # . . . . .     #                   #   #
            #           #   #               #   #                       #
  #                       #                                   #
            #   #                   #                   #                   #
          #   #   #                   #           #   #                       #
                                            #                               #
                              #   #           #               #           #
    #                                                       #           #

        A      B      C      D      E
  1  5472  #5471   5470   5469   5468
  2  5181   5180  #5179   5178   5177
  3  4898   4897  [4896]  4895   4894
  4  4623   4622  #4621   4620   4619
  5  4356   4355   4354   4353   4352

N is not 4,900, and you can't pay for the guess. N was 4,896.

TOUR 12, case 3 of 5, purse 7
LOST ON THE SPIRAL    normal case 123, par 7 coins

You are standing on N, a number from 100 to 100,000, in the brackets.
This scrap of the spiral has a # on each prime. It may have been turned.

     A   B   C   D   E
  1  .   .   .   .   .
  2  .   .   .   .   .
  3  .   .  [.]  .   #
  4  .   #   .   #   .
  5  .   .   .   .   .

The cells beside a # are even, and so on across the scrap, like a checkerboard.
The scrap matches 165 positions. Which is yours?
Buy a clue with factor B2 (1 coin, but 12 for a #) or diff B2 C3 (3 coins).
Or type notebook, hint, guess NUMBER or help.

Try factor E1, for 1 coin.
It splits the 165 positions into 34 groups, and leaves at most 45.
[Paid 1 coin. Spent 1, par 7, purse 6.]

A1 - N = -1,816. That rules out 164 positions, and leaves 1.
  N is on the east side of lap 115, from 52,442 to 52,671.
  Divided by 6, N leaves 3, and 52,442 leaves 2.
  Of those 230 numbers, the remainders alone rule out all but 17.
[Paid 3 coins. Spent 4, par 7, purse 3.]

B1 - N = -911. That rules out no position, so you still have 1.
[Paid 3 coins. Spent 7, par 7, purse 0.]

That costs 4 coins, and your purse holds 0.

TOUR 12
1. easy: solved, spent 11, par 6
2. easy: lost, spent 4, par 6
3. normal: open, spent 7, par 7
Solved 1 of 5, purse 0.

