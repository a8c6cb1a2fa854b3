# Reviews

## 2027-01-09, at d101597

**No bug was found.** All of this was tried on the built server:
- 1,500 random disputes of 80 steps each, against a new model written from README.md and NOTES.md. They had
  repetitions, transpositions, faulty lists and verdicts, withdrawals, 1 to 5 witnesses and 169 kills. Each
  step compared the status, the numbers, confirmation, the paged proofs, the checks, the queue and the tallies.
- Eleven workers at once, one of them faulty, who retried through five restarts until a game of 2,400 positions
  was confirmed. The stored reports were exactly the 6,397 that had been accepted.
- Strangers, wrong roles, repeats, odd text and bad cursors, the README's example, and data from the first
  release. A second server on the same data doesn't start, and nor does one whose file is cut short or damaged.
- A dispute of 999,937 positions with the longest boards and 2.5 million moves that count. Each view took about
  0.2 s, a restart 2 s, and the server at most 830 MB. Listing 24 full disputes took under 2 s.

### For the owner to decide
Each of these was seen, and could hurt a user, but breaks no written rule. The worst are first. The winner is
White, and n is `witnesses`.

1. **A program that gets a new key becomes its own second witness.** With n = 2, ami reports `white_wins` on 0,
   loses its key, is shut out, and is enrolled again as ami2. Ami2 is handed that check, and the dispute is
   confirmed on one program's word. The two names also outvote bamba's list. A key can't be replaced, so the
   only safe course is to withdraw ami, and lose its work. Should a worker be able to get a new key?
2. **The service's own checks can leave a large dispute stuck.** With n = 2, ami lists 256,256 moves, about half
   the limit, and bamba checks them. On one position bamba differs, and the next two workers who are handed it
   make it two against two. The dispute is `open` with no work. NOTES.md (question 2) says that a worker can
   claim it by number, but that list gets 409 `dispute_full`, with n at 1, 2 or 5. Only a withdrawal is left.
   With n = 1, a full dispute likewise refused the third list for one against one. Should a list that could
   break a tie have a check's room?
3. **A confirmed proof can show a move's name that just one worker gave.** With n = 2, ami calls a move `99-1`,
   and bamba and coumba call the move to the same board `32-28`. The confirmed step shows `99-1`, supplied by all
   three, and nothing is contested. The names are those of the witness who is first in the alphabet. The boards
   are right, but a line that's published by its moves isn't. Should a step say whose names it shows?
4. **A worker who sends `idempotency-key`, as README.md advises, is refused after 100,000 writes in a day.** It
   gets 429 `too_many`, even after a restart, though the same report with no key is accepted. That's the server
   library's default, which neither README.md nor NOTES.md mentions, and a dispute can need five times as many
   reports. Should it be raised, or just written down?
5. **Checks are handed out that there's no room to accept.** With n = 2, take a full dispute on which a second
   worker's lists all differ, and a third's agree with the first. Of the fourth worker's 1,953 lists, 1,952 got
   409 `dispute_full`. Those steps stay unchecked, and go on being handed to other workers.
6. **One outvoted list can put confirmation out of reach** (NOTES.md, question 1). With four workers and n = 3,
   three agree and the result is confirmed. The fourth then sends another list. It's now unconfirmed, with a
   check that none of them can take. One verdict against four that agree reopens a result altogether.
7. **Counting a position once for each route can hold back the one answer that settles a dispute.** This is
   already decided, but here's what it can cost. One of White's moves leads through ten transpositions in a row
   to one open position, so its `open_needed` is 1 and its `proof_number` 1,024. The other leads to a tree with
   three moves at each turn. A lone worker did 20,000 positions of that tree, and was never handed that one.
   A win reported there by number settled the dispute.

The other gaps that NOTES.md gives as rules behave as it says: a list can't challenge a verdict, and two
withdrawn workers can use up a dispute's positions.
