# Notes

## Open questions about the spec
None.

## Rules that must always hold
1. A cell is marked exactly when its number is prime.
2. Every factor and difference that I buy is exact, and is about the place where I really stand.
3. The notebook never eliminates my true position, and never keeps one that my evidence rules out.
4. No remainder in the notebook is false of my number.
5. A suggested test separates at least two of the positions still possible, and there is one to
   suggest as long as two different numbers are possible.
6. I win exactly when I name the number at the center.
7. I pay only the listed price, and never twice for the same answer. An even cell's factor costs me
   nothing, and is never refused, even on an empty purse.
8. A hint never suggests a free test, so free factors have no part in par.
9. A hint says that guessing is cheaper exactly when it is, at the worst. That takes 8 or fewer positions,
   and is when 3 coins for each but one, plus 4 for the names unless I have them, is less than the
   test's price. It says so in a third line, before any receipt, even in a repeated hint and whatever a
   tour's purse holds.
10. The rules above hold in each case of a tour.
11. In a tour, my purse is never below 0, and changes only by pars, listed prices and lost cases.
12. Deals and saved tours never change. Every case is dealt as in earlier releases, with the same par and
    prices. However I stop a tour, even by killing the game, I can resume it in this or a later release,
    with every move that I saw answered and the same purse, notebook and score. Resuming refunds nothing,
    charges nothing twice and changes no later reply.
13. A tour's file tells no more about the open case than I've been shown.
14. A tour plays no line after output that it couldn't write, be that its opening, its resumed page or a
    reply, and even to a closed pipe. It says so on standard error and exits with 1. A move whose own
    reply was lost stays saved.
15. A random new tour's two easy cases never have the same marks in the same cells.

## Other rules
- A dealt window doesn't look the same upside down. At least 8 positions match it on easy, 100 on normal
  and 500 on hard.
- For free, the notebook gives the count of the positions still possible, the run of whole sides that
  holds them and the remainders, but not their names.
- Par is worked out from where I really stand, so it's a faint clue. The notebook doesn't use it.
- Repeating a test, a reversed difference, a hint, a wrong guess or the names is free. So are a
  mistyped line, a guess outside the level's range, and a hint when there's no test to suggest.
- An even cell's factor, N's included, gets a one-line reply with no receipt. From then on it's on the
  scrap and in the notebook, like one that was bought, and asking again is a repeated test.
- Any other new test is charged for even if it rules nothing out, since it can still add a remainder.
- A wrong guess rules that number out.
- Once the names are bought, the notebook keeps showing them, and so does a hint with no test to
  suggest.
- A prime mark rules out a remainder by every divisor in the notebook, except that prime itself.
- On the scrap, a prime whose factor was bought keeps its mark, as in #5003.
- A win or giving up reveals the position. Quitting or the end of input doesn't. All exit with 0.
- A single case whose output is lost ends quietly with 141 at a closed pipe. Otherwise it plays on, and
  then says so and exits with 101.

## Other rules of a tour
- Spent, par and the rating are for one case alone. Only a receipt's purse is the tour's.
- Whatever is free stays free on an empty purse, and a hint may suggest a test that I can't pay for.
- A lost case reveals the position, and the move that lost it adds nothing to Spent. A tour's help ends
  by warning of both ways to lose.
- Once a tour has started, only a change writes its file. An even cell's factor is a change the first
  time, though it's free.
- Of two games on one file, the first to move goes on. The other stops at its next change, since saving
  that would erase a move that was answered.
- If a save fails after it has replaced the file, the game tries once to finish it. If that fails too,
  it hides the reply, exits with 1 and says that the change may have been kept.
- Resuming shows the present purse, the briefing as it first was and the notebook. A finished tour
  shows just its score.
