# Reviews

## 2027-01-07, of d18e5ce
**No bug found.**

### What I tried
- 1,500 random games across the levels, against a spiral and a notebook written for this review. I
  compared the factors, differences, prices, bills, hints' figures, names, the notebook's remainders
  and reasons, and the ending's map.
- 200 random tours, including 0 and 999,999. Each was played straight through, and again with a resume
  after every five lines. The replies and files matched, and the purse added up. Half were begun by the
  release before even cells were free, and resumed with the same purse, score, notebook and scrap.
- 100 races of four games on one file, one of them through a link. Just one moved each time, and its
  move was kept. 300 kills during play lost no answered move.
- A FILE that's empty, cut short, doubled, forged, a folder, a device, a link or oddly named. One that's
  removed, replaced or moved during play, and one that can't grow. No file's contents were lost.
- Odd lines (CR LF, a byte-order mark, bad UTF-8, huge numbers, 40 MB on one line), the ends of `--case`
  and the game piped into itself. On hard, buying all of the tests took 1 s, and 19,901 wrong guesses
  took 2 s.

### For the owner to decide
None of these breaks a rule.
1. **A tour's answers can be looked up for free.** `--level easy --case 71` and `give up` shows 488.
   That then wins tour 7's first case for 0 coins, with three stars. It follows from tours being made
   of single cases, and matters only if players compare scores.
2. **A saved tour depends on the release.** The release before even cells were free says of a good tour
   that this one has saved, "this isn't a saved tour". It leaves the file alone, but a player might
   delete it. README.md also warns that a change to dealing, par, hints or prices would change saved
   tours.
3. **A tour plays on when its output can't be written.** With `--tour FILE >/dev/full`, `factor A1` and
   `diff A1` were charged and saved unseen, and the game exited with 101 only at the end. Their answers
   are in the notebook on resuming.
4. **A kill during a save can leave a hidden file beside FILE,** named `.FILE.….saving~`. 116 were
   still there after my 300 kills, which were aimed at saves, though each tour had been resumed.

### What's called proved
In a scratch copy I planted four slips, and `stet prove` passed with all of them. The committed program
has none of them, and README.md now says that these jobs are only tested.
- Resuming refuses a good file.
- A new tour's opening is printed before the tour is saved.
- The remainder from a bought factor is left out of the combined one, so case 1's "Divided by 66"
  becomes "Divided by 6".
- The scrap is drawn with its marks on the wrong cells.

## 2027-01-07, second review, of d3f3027
**No bug found.** I looked where the review above didn't: at the dealer, par, a real terminal and the
options. I didn't check again what's called proved.

### What I tried
- 15,000 deals: both easy cases of tours 0 to 4,999, both normal cases of 0 to 1,999, and the hard case
  of 0 to 999. Each one's par and count of positions matched a spiral and a hint chooser of my own.
- Following the hints to a win in 1,478 of those. They include each of the 1,058 easy numbers that were
  dealt, each level's lowest and highest, and every par above 9. The bill was always par plus the hints.
- A tour on a pseudo-terminal, with Ctrl-C, Ctrl-D and a hangup in the middle of a line, and with arrow
  keys, a stop and a resize. No signal caused half a line to be played, and no answered move was lost.
- Input that's closed, a folder or non-blocking. FILE as the game's own input, and as its output.
- Options that are repeated, shortened or left without a value, and near misses of commands and numbers.
- A FILE with a 255-byte name, behind a dangling link or `link/..`, or with a second hard link. One that
  was reformatted, is from a later version, or is other JSON with a tour's keys. Those last two were
  refused and left alone. I ran as root, so I couldn't try a file that I had no right to read or write.

### For the owner to decide
None of these breaks a rule.
1. **A tour can deal the same puzzle twice in a row.** In tour 138, `guess 4520` wins case 1 and then
   case 2, with the same scrap. That happened in 7 of 5,000 tours, and 43 more repeated the scrap with
   another N. The 10,000 easy deals had only 108 different scraps.
2. **A hint can suggest 12 coins where a guess would do.** Follow the hints in `--case 19483` until
   47,966 and 48,176 are left. The next is `factor C2`, for 12 coins, though the names and a wrong guess
   cost 7 in all. That makes par 22, where it's usually 5 to 8, so three stars are easy. Hard case 7485
   also has par 22, which goes into tour 748's purse. README.md says that a hint's value is only tested.
3. **Dealing a hard case can take 6 s, in silence, and a line typed meanwhile goes to the new case.**
   The median was 0.8 s, and 8 of 1,000 took over 3 s. In tour 444, case 4's winning `guess 90620` gets
   no reply for 5.8 s. Sent twice, it costs 3 coins in case 5. Resuming the finished tour just to see its
   score takes 5.8 s too.
4. **The game doesn't warn of what empties a tour's purse.** Only README.md and NOTES.md say that
   `give up`, or a wrong guess that can't be paid for, does so. `help` in a tour says just "with the
   answer" and "3 if it's wrong".
5. **Par, which NOTES.md calls a faint clue, can settle an easy case.** In easy case 1321, only the true
   position has the par that's shown. That was so in 7 of 10,000 easy deals, and par left at most two
   positions in 489. It settled no normal or hard case. Using it takes a program like mine.
