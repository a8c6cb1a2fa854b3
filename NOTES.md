# Notes

## Open questions
- **How should a proof count a position that it reaches twice?** The smallest exact count is NP-hard
  to find. So work is ranked by the usual proof number, which counts such a position once for each
  route to it. Analysts also get the number of different open positions in the cheapest proof.
- **Who is believed when workers disagree?** Neither. The position is *contested*, and supports no
  conclusion until an analyst withdraws one of them.
- **Does a withdrawal cover lists of moves too?** Yes, since a list that leaves out a defence gives a
  false proof as surely as a false verdict does. It's final, and a mended program gets a new name.
- **Do the federation's move-count draws matter?** The service knows no such rule. For one to apply,
  workers have to write its counter into the board.

## Rules that must always hold
1. A position is called won only if workers judged it so, one of the winner's moves wins, or every
   defending move loses. And whatever is won in that way is called won.
2. Repeating a position never proves a win. A position is called not won only when no answer to
   the open positions could make it a win.
3. Nothing rests on a withdrawn worker's word, and whatever has other support stays settled.
4. A position is stored once in a dispute, whichever move order reaches it.
5. Two workers never hold the same position at once, and the most promising free one goes first.
6. A report that was accepted is never lost, changed or credited to someone else.
7. Only analysts open disputes, enrol workers and withdraw them.
