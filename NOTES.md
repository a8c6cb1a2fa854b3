# Notes

## Open questions
- **How should a proof count a position that it reaches twice?** The smallest exact count is NP-hard
  to find. So work is ranked by the usual proof number, which counts such a position once for each
  route to it. So one position that three defences all reach goes after a proof that needs two different
  ones. Analysts also get the number of different open positions in the proof that's ranked first.
- **Is it worth finding the lines that only lead back?** The cheapest proofs never repeat a position, and
  their positions go first. The rest are ranked without looking at the line that reached them. So where one
  defence returns to an earlier position, its fellow defences can be handed out ahead of more useful work,
  though that line can't win. It wastes members' time, and changes no status. Leaving out the lines that
  return to the disputed position would be easy, but an exact answer means a search of each line.
- **Who is believed when workers disagree?** Neither. The position is *contested*, and supports no
  conclusion until an analyst withdraws one of them, unless their verdicts all deny the win (rule 9).
- **Should a list of moves be able to challenge a verdict, or a verdict a list?** Today the later one is
  refused and not kept. So a program that only lists moves can't expose a false verdict, and a holder's
  answer is lost if a late report in the other form gets in first. The alternative is to keep both, and call
  the position contested if the list's outcome turns out to differ.
- **Should a withdrawn worker's data be deleted, or a worker have a quota?** Neither is done. One faulty
  program can add 250 MB to each dispute in seconds. Two, one after the other, can use up a dispute's
  1,000,000 positions, and it then never takes a new one. Deleting would end rule 6 for withdrawn reports.
- **Does a withdrawal cover lists of moves too?** Yes, since a list that leaves out a defence gives a
  false proof as surely as a false verdict does. It's final, and a mended program gets a new name.
- **Do the federation's move-count draws matter?** The service knows no such rule. For one to apply,
  workers have to write its counter into the board.

## Rules that must always hold
1. A position is called won only if workers judged it so, one of the winner's moves wins, or every
   defending move loses. And whatever is won in that way is called won.
2. Repeating a position never proves a win. A position is called not won only when no answer to
   the open positions could make it a win.
3. Nothing rests on a withdrawn worker's word, and whatever has other support stays settled.
4. A position is stored once in a dispute, whichever move order reaches it.
5. Two workers never hold the same position at once, and the most promising free one goes first.
6. A report that was accepted is never lost, changed or credited to someone else.
7. Only analysts open disputes, enrol workers and withdraw them.
8. A position is never called won while a verdict on it that counts says otherwise.
9. A position whose verdicts that count all deny the win is not won, if it has any.
10. No worker is ever credited with a verdict that it didn't give.

## Other rules
- Disputes share nothing, even where they reach the same position. A dispute can't be deleted.
- The same board with the other side to move is another position.
- A report lists 1 to 256 successors. A position with no legal move takes a verdict.
- A worker reports on a position once, and can't amend it. A report is accepted after its claim has
  expired, even if another worker has claimed or answered the position since.
- A further report on a position has to be in the form of those that still count, or it gets 409
  `other_form`. The claim's `answer_with` says which form that is, as of when the claim was made.
- Lists agree if they reach the same positions. Verdicts agree only if they're the same, so a draw
  against a loss is contested too.
- A position with a draw against a loss for the `winner`, and no win, is not won, though it's still shown
  as contested. Its step in a refutation says `draw`, and names just the workers who count and said that.
- Any other contested position counts as open, but isn't handed out.
- Among equally cheap proofs, work goes first to the defence that's closest to a refutation.
- Proof numbers stop at 10^15.
- A request for work gets fewer positions than it asked for only if no more were free when it ranked them,
  or others have taken the rest since. So an empty reply doesn't mean that the dispute is settled.
- A request that has waited 20 s for its turn at a dispute gets 503 `busy`, and can be sent again.
- A worker holds at most 64 unexpired claims. A request that would pass that gets none of its positions.
- A claim that another worker has taken over stays expired, even if the server's clock is set back. One
  that was made while the clock was fast lasts that much longer, unless its worker renews it or is shut out.
- A worker who is shut out loses its claims, and neither its key nor its name can be used again.
- A repeated enrolment doesn't show the key again, so if the first reply was lost, enrol a new name.
- A dispute holds 500,000 moves that still count, and 1,000,000 positions in all. A list that would pass
  either gets 409 `dispute_full`, but verdicts are still accepted.
- A proof's cursor gets 409 `proof_changed` after a report in that dispute, or any withdrawal. So does
  one from another position's or another dispute's proof, or from a release whose rules gave other proofs.
