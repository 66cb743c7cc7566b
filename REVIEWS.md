# Reviews

## 2027-01-07, of d18e5ce
**No bug found.**

### What I tried
- 1,500 random games across the levels, against a spiral and a notebook written for this review. I
  compared the factors, differences, prices, bills, hints' figures, names, the notebook's remainders
  and reasons, and the ending's map.
- 200 random tours, including 0 and 999,999. Each was played straight through, and again with a resume
  after every five lines. The replies and files matched, and the purse added up. Half were begun by the
  release before even cells were free, and resumed with the same purse, score, notebook and scrap.
- 100 races of four games on one file, one of them through a link. Just one moved each time, and its
  move was kept. 300 kills during play lost no answered move.
- A FILE that's empty, cut short, doubled, forged, a folder, a device, a link or oddly named. One that's
  removed, replaced or moved during play, and one that can't grow. No file's contents were lost.
- Odd lines (CR LF, a byte-order mark, bad UTF-8, huge numbers, 40 MB on one line), the ends of `--case`
  and the game piped into itself. On hard, buying all of the tests took 1 s, and 19,901 wrong guesses
  took 2 s.

### For the owner to decide
None of these breaks a rule.
1. **A tour's answers can be looked up for free.** `--level easy --case 71` and `give up` shows 488.
   That then wins tour 7's first case for 0 coins, with three stars. It follows from tours being made
   of single cases, and matters only if players compare scores.
2. **A saved tour depends on the release.** The release before even cells were free says of a good tour
   that this one has saved, "this isn't a saved tour". It leaves the file alone, but a player might
   delete it. README.md also warns that a change to dealing, par, hints or prices would change saved
   tours.
3. **A tour plays on when its output can't be written.** With `--tour FILE >/dev/full`, `factor A1` and
   `diff A1` were charged and saved unseen, and the game exited with 101 only at the end. Their answers
   are in the notebook on resuming.
4. **A kill during a save can leave a hidden file beside FILE,** named `.FILE.….saving~`. 116 were
   still there after my 300 kills, which were aimed at saves, though each tour had been resumed.

### What's called proved
In a scratch copy I planted four slips, and `stet prove` passed with all of them. The committed program
has none of them, and README.md now says that these jobs are only tested.
- Resuming refuses a good file.
- A new tour's opening is printed before the tour is saved.
- The remainder from a bought factor is left out of the combined one, so case 1's "Divided by 66"
  becomes "Divided by 6".
- The scrap is drawn with its marks on the wrong cells.
