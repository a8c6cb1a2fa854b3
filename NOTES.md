# Notes

README.md explains the terms.

## Rules that must always hold
1. A position is called won only if workers judged it so, one of the winner's moves wins, or every
   defending move loses. And whatever is won in that way is called won.
2. Repeating a position never proves a win. A position is called not won only when no answer to
   the open positions could make it a win.
3. Nothing rests on a withdrawn worker's word or vote, and whatever has other support stays settled.
4. A position is stored once in a dispute, whichever move order reaches it.
5. Two workers never hold the same position at once, and none is ever handed a check of its own report.
6. After any checks, the most promising free position goes first, unless the worker has just given it back.
   Where no line repeats, that's in a cheapest proof's defence that's closest to a refutation.
7. A report that was accepted is never lost, changed or credited to someone else.
8. Only analysts open disputes, set their `witnesses`, enrol workers, give keys and withdraw workers. A
   withdrawn worker never gets a key.
9. A position is never called won while a verdict on it that counts denies the win, and it's not won if it
   has such verdicts and no others.
10. A step shows only what its witnesses said. It credits no worker with a verdict that it didn't give, names
    none whose list was outvoted there, and shows only names that they gave for those moves.
11. A result is confirmed only if it has a whole proof or refutation with the dispute's `witnesses` on
    every step, so withdrawing fewer workers than that never changes its status.
12. Changing `witnesses` never changes a status or a proof number.
13. One worker alone never outvotes another.

## Other rules

### Positions and reports
- Disputes share nothing, even where they reach the same position.
- The same board with the other side to move is another position. For a move-count draw to apply, workers
  write its counter into the board.
- A report lists 1 to 256 successors. A position with no legal move takes a verdict.
- A worker reports on a position once. A report is accepted after its claim has expired, even if another
  worker has claimed or answered the position since.
- A report that isn't in the form of those that still count gets 409 `other_form` and isn't kept, even from
  the position's holder. A claim's `answer_with` is as of when the claim was made.

### Disagreement
- Lists agree if they reach the same positions, whatever they call the moves. Verdicts agree only if they're
  the same, so a draw against a loss is contested.
- A draw and a loss are two witnesses against the win. Their step says `draw`, and names just those who said so.
- A position that a disagreement leaves open has no witnesses.
- A majority of lists doesn't depend on `witnesses`, and its position is still shown as contested. A further
  report or a withdrawal can make a majority, or end one. A list that has lost its majority isn't "other
  support" under rule 3.
- `/disputes/:id/workers` lists, by name, those who have reported there and aren't withdrawn. A report is
  `contested` if its position is, `alone` if no other there counts, and otherwise `agreed`.

### The order of work
- Work is ranked by proof number, so one position that three defences all reach goes after a proof that needs
  two different ones.
- The defence that's closest to a refutation is the one where the fewest open positions have to fail, counting
  each once for each route. A move that closes a circle counts as one open position, by whichever line the
  circle is reached, so work may go to a defence with a repetition below it too early or too late.
- The cheapest proofs never repeat a position, and their positions go first. After those, a line that only
  leads back may be ranked ahead of more useful work.
- Proof numbers stop at 10^15, and so do the counts of what has to fail.
- With `witnesses` above 1, an open dispute first hands out its third opinions, lowest number first, even
  where no proof could use them. Lists are due one for as long as they have no majority. Verdicts are due one
  only while just two leave the position open, and the third is only for analysts to read.
- A settled dispute's checks go by fewest witnesses first, whatever was outvoted, and then by number.

### Claims
- A request for work gets fewer positions than it asked for only if no more were free for that worker when it
  ranked them, or others have taken the rest since. So an empty reply doesn't mean that the dispute is settled.
- A worker holds at most 64 unexpired claims. A request that would pass that gets 409 `too_many_claims`, and
  none of its positions.
- A worker who gives back a position that has a report that counts is never again handed it as a check,
  whatever `witnesses` was then. It may be handed it if it's unanswered again.
- A worker isn't handed a position for a first answer for 30 minutes from when it last gave that back
  unanswered. Giving it back as a check neither starts nor ends them. If the server's clock is set back, they
  last that much longer.
- A claim can be given back after it has expired, but just letting it expire isn't giving it back. A worker may
  still claim by number what it has given back.
- A claim that another worker has taken over stays expired, even if the server's clock is set back. One
  that was made while the clock was fast lasts that much longer, unless its worker renews it or is shut out.

### Workers
- A withdrawal shuts the worker out, and covers its lists as well as its verdicts. A mended program gets a new
  name, since a name is never enrolled again. Asking for a withdrawn worker's key gets 409 `already_withdrawn`.
- A worker who is shut out or given a new key loses its claims, even expired ones, and that isn't giving them
  back. Its old key never works again.
- A repeated request for an enrolment or a key doesn't show the key again, so if the first reply was lost, give
  the worker a new key.

### What analysts are shown
- `open_needed` counts each open position of the cheapest proof once, and another proof may need fewer. It and
  `proof_number` are null if no proof is possible. In the queue, a check's `proof_number` is null.
- `unchecked` counts the unchecked steps of a dispute's shown proof or refutation, and is null while it's open.
- A position that isn't confirmed is shown with its usual proof, even where a part of that has another
  proof that's confirmed. So the steps of that part are still checked.
- A step's moves point to other steps by number. A refutation may point back, which is a repetition.
- A list's names for the moves to one board are one vote, in whatever order and however often it gives each. A
  step has the deciding witness's moves to that board, in the place where its first witness has that board.
- A proof's page ends once it lists 20,000 moves and workers, whatever its `limit`.
- A proof's cursor gets 409 `proof_changed` after a report in that dispute, any withdrawal, or a change to
  its `witnesses`, even one that was undone. Setting the number that it already has isn't a change. A cursor
  from another position's or another dispute's proof gets the same, as does one from a release whose rules
  gave other proofs.

### Limits
- A title has 1 to 200 characters, a withdrawal's reason 1 to 1,000, and a move's name 1 to 64 bytes. A
  worker's name is 1 to 40 of a-z, 0-9, - and _. Workers have no quota.
- A dispute's limit on moves is on those that still count. Its limit on positions includes withdrawn workers',
  so if they use it up, open a new dispute. A list that would pass either gets 409 `dispute_full`, but verdicts
  are still accepted.
- A list for a position that's short of witnesses, or whose lists have no majority, has 500,000 more moves of
  room for each of the dispute's `witnesses`, even if that's 1, and however it was claimed. So lowering
  `witnesses` takes room away.
- Checks' moves use up the room for first lists too. So if a check overturns a result after 500,000 moves, the
  reopened positions take only verdicts until a withdrawal makes room. At 1,000,000 positions, a check that
  finds a new position is refused, while one that agrees is accepted.
- Requests on large disputes take turns. One that has waited 20 s gets 503 `busy`, and can be sent again.
