# Notes

## Open questions
None.

## Rules that must always hold
1. A position is called won only if workers judged it so, one of the winner's moves wins, or every
   defending move loses. And whatever is won in that way is called won.
2. Repeating a position never proves a win. A position is called not won only when no answer to
   the open positions could make it a win.
3. Nothing rests on a withdrawn worker's word, and whatever has other support stays settled.
4. A position is stored once in a dispute, whichever move order reaches it.
5. Two workers never hold the same position at once, and after any checks, the most promising free one
   goes first, unless the worker has just given it back.
6. A report that was accepted is never lost, changed or credited to someone else.
7. Only analysts open disputes, set their `witnesses`, enrol workers and withdraw them.
8. A position is never called won while a verdict on it that counts says otherwise.
9. A position whose verdicts that count all deny the win is not won, if it has any.
10. No worker is ever credited with a verdict that it didn't give.
11. A result is confirmed only if it has a whole proof or refutation with the dispute's `witnesses` on
    every step, so withdrawing fewer workers than that never changes its status.
12. No worker is ever handed a check of its own report.
13. Changing `witnesses` never changes a status or a proof number.
14. One worker alone never outvotes another.
15. A withdrawn worker has no vote.
16. No step names a worker whose list was outvoted there.
17. Where no line repeats, work goes first to a cheapest proof's defence that's closest to a refutation.
18. A withdrawn worker never gets a key, and only analysts give keys.
19. A step shows only names that its witnesses gave for those moves.

## Other rules
- Disputes share nothing, even where they reach the same position. A dispute can't be deleted.
- The same board with the other side to move is another position.
- Move-count draws are left to the board's text. For one to apply, workers write its counter into the board.
- A report lists 1 to 256 successors. A position with no legal move takes a verdict.
- A worker reports on a position once, and can't amend it. A report is accepted after its claim has
  expired, even if another worker has claimed or answered the position since.
- A further report on a position has to be in the form of those that still count, or it gets 409
  `other_form` and isn't kept. So a list can't challenge a verdict, or a verdict a list. The claim's
  `answer_with` says which form is wanted, as of when the claim was made.
- Lists agree if they reach the same positions. Verdicts agree only if they're the same, so a draw
  against a loss is contested too.
- A position with a draw against a loss for the `winner`, and no win, is not won, though it's still shown
  as contested. Its step in a refutation says `draw`, and names just the workers who count and said that.
- Where a position's lists that count differ, and more than half of them agree, it takes that list, whatever
  `witnesses` is. Their workers are its witnesses, and its step shows their moves and names just them. An
  outvoted list still counts as a report, so the position is still shown as contested. Verdicts aren't voted on.
- A list's names for the moves to one board are one vote, in whatever order and however often it gives each. A
  step has the deciding witness's moves to that board, in the place where its first witness has that board.
- A further report or a withdrawal can make a majority, or end one. A list that has lost its majority isn't
  "other support" under rule 3, though some of its workers still count.
- Any other contested position counts as open, and has no witnesses. It's handed out only for a third
  opinion, even if no proof could use it. Lists are due one for as long as they have no majority, and verdicts
  only while there are just two.
- Each outvoted list makes its position need one more witness, as rule 11 requires and the owner has agreed.
  Checks still go by fewest witnesses first, whatever was outvoted.
- A position that isn't confirmed is shown with its usual proof, even where a part of that has another
  proof that's confirmed. So the steps of that part are still checked.
- A worker who gives back a position that has a report that counts is never again handed it as a check.
  That holds whatever `witnesses` was then, and even if the claim had already expired. It may still claim it
  by number, and be handed it if it's unanswered again. Just letting a claim expire isn't giving it back.
- The 30 minutes for which a worker isn't handed a position run from when it last gave that back unanswered,
  even if its claim had expired. Giving it back as a check neither starts nor ends them. If the server's clock
  is set back, they last that much longer.
- A proof number counts a position once for each route to it, and work is ranked by that number. So one
  position that three defences all reach goes after a proof that needs two different ones.
- The cheapest proofs never repeat a position, and their positions go first. After those, a line that only
  leads back may be ranked ahead of more useful work. That changes no status.
- Proof numbers stop at 10^15, and so do the counts of what has to fail to refute a defence.
- A request for work gets fewer positions than it asked for only if no more were free when it ranked them,
  or others have taken the rest since. What it has just given back isn't free for it. So an empty reply
  doesn't mean that the dispute is settled.
- A request that has waited 20 s for its turn at a dispute gets 503 `busy`, and can be sent again.
- A worker holds at most 64 unexpired claims. A request that would pass that gets none of its positions.
- A claim that another worker has taken over stays expired, even if the server's clock is set back. One
  that was made while the clock was fast lasts that much longer, unless its worker renews it or is shut out.
- A withdrawal covers lists of moves as well as verdicts. It's final, so a mended program gets a new name.
- A withdrawn worker's data is kept, and workers have no quota.
- A worker who is shut out or given a new key loses its claims, even expired ones, and that isn't giving them
  back. Its old key never works again, and its name is never enrolled again.
- A repeated request for an enrolment or a key doesn't show the key again, so if the first reply was lost, give
  the worker a new key.
- A dispute holds 500,000 moves that still count, and 1,000,000 positions in all. A list that would pass
  either gets 409 `dispute_full`, but verdicts are still accepted. A list for a position that's short of
  witnesses, or whose lists have no majority, has 500,000 more moves of room for each of the dispute's
  `witnesses`, even if that's 1, and however it was claimed. So lowering `witnesses` takes room away.
- Checks' moves use up the room for first lists too. So if a check overturns a result after 500,000 moves, the
  reopened positions take only verdicts until a withdrawal makes room. At 1,000,000 positions, a check that
  finds a new position gets 409 `dispute_full`, while one that agrees is accepted.
- A proof's cursor gets 409 `proof_changed` after a report in that dispute, any withdrawal, or a change to
  its `witnesses`, even one that was undone. Setting the number that it already has isn't a change. A cursor
  from another position's or another dispute's proof gets the same, as does one from a release whose rules
  gave other proofs.
