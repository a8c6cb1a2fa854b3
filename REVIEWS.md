# Reviews

## 2027-01-09, a second review, at bbe0e76

**Two bugs were found:** one in the order of work, and a small one in the memory that README.md says to allow.
Neither gave a wrong status or lost data. The winner is White throughout.

### Bugs
1. **Where lines meet, work goes to the wrong defence, and the one that would settle the dispute can wait
   indefinitely.** Black is to move, and `witnesses` is 1. Ami claims these by number, and lists:

   | Position | Its successors' boards | Their numbers |
   |-|-|-|
   | 0 | `A`, `B`, `C` | 1, 2, 3 |
   | 1 (`A`) | `a1`, `a2`, `a3` | 4, 5, 6 |
   | 2 (`B`) | `b` | 7 |
   | 3 (`C`) | `c1`, `c2` | 8, 9 |
   | 7 (`b`) | `A` | 1 |

   So `B` reaches `A` two plies later, and no position repeats.
   - **The right answer** is a queue that starts 8, 9. NOTES.md says, with no exception, "Among equally cheap
     proofs, work goes first to the defence that's closest to a refutation." All five open positions have
     `proof_number` 3. Two answers would refute the win by `C`, and it takes three by `A` or by `B`.
   - **The program** gave 4, 5, 6, 8, 9. Ami then asked for one position at a time, ready to report `draw` on
     `c1` and `c2`, and listing three new boards on any other. After 20,000 reports and over eight minutes, it
     had never been handed 8 or 9, and the dispute was `open`. Two draws there by number made it `not_won`.
   - **For comparison,** with no `B`, or with `b` leading to a copy of `A` under other boards, `c1` and `c2`
     came first, and the same worker settled the dispute in two reports.
   - **Real games show it too.** A lone worker with the rules of international draughts played 300 random
     endgames of 3 to 5 pieces, each for 300 reports at most, or until a line repeated. In 17 it was handed a
     position that the textbook's proof and disproof numbers wouldn't pick, however ties were broken. One is
     `W21,25:BK33` with White to move, at the 69th claim. I didn't measure what that cost in those games.

   This isn't the last review's gap 7, which is about proof numbers, or NOTES.md's line that only leads back.
2. **A dispute can take much more memory than README.md says.** List 500,000 moves, each to a new board of 256
   characters. README.md allows "up to 250 MB for each 500,000 moves". The idle server held about 365 MB after
   a restart, and a second such dispute added 335 MB. With four moves to a list and names of 64 bytes, one took
   400 MB. Boards of 100 characters took 210 MB, and README.md's margin of half was enough for one of the
   largest, so this only misleads someone who sizes a server for many disputes with very long boards.

### For the owner to decide
Each of these was seen, and could hurt a user, but breaks no written rule. The worst are first.

1. **Once memory is full, results that were already reached can't be read.** Workers have no quota, and nothing
   can be deleted. With `STET_MEMORY=1400M`, one worker filled it during a third dispute like those above. Then
   the first dispute and `GET /disputes` got 503 `unavailable`, a request for work there got 500 `unsure`, and
   `/healthz` still said `ok`. The first dispute still got 503 after that worker's withdrawal and a restart. A
   higher `STET_MEMORY` brought it back. Should the service refuse lists while there's still room to read?
2. **A late report can void the work of the worker who holds the position.** Ami's claim expires, and bamba is
   handed the position, with no `answer_with`. Ami's list then comes in, and bamba's `white_wins`, which is on
   time, gets 409 `other_form` and isn't kept. The position stays open, and can now only be settled move by
   move. NOTES.md allows this. Should the holder's answer come first?
3. **A worker who gives back an unanswered position is handed it again at once.** Ami asked for one and gave it
   back five times, and got position 1 each time, though 2 and 3 were free and as good. So a program that can
   only give verdicts gets past a hard position only by holding it, which keeps it from the others.

### What else was tried
All on the built server, where the last review didn't look, and all as it should be:
- Claims that ran their real 30 minutes, through kills: renewal, takeover, late reports and giving back.
- Idempotency keys: 16 twins at once, two workers with one key, a worker named like an analyst, and a repeat
  after a withdrawal. 150 workers asked for 64 at once, got 9,600 different positions, and got the same again
  after a kill.
- Odd numbers and ids in paths, malformed JSON, 3,000 workers in pages, and 1,200 lists on one position.
- A journal that couldn't grow and then could, five SIGTERMs while busy, data reached through a link, and the
  data folder replaced while in use. Writes that couldn't be saved were refused, and no accepted one was lost.
- A confirmed proof of 459,265 steps, among 959,233 positions of which half were a withdrawn worker's. Its 69
  pages had each step once. It stood a crowd, and 200 callers who hung up. Views took about 1 s on a busy machine.

## 2027-01-09, at d101597

**No bug was found.** All of this was tried on the built server:
- 1,500 random disputes of 80 steps each, against a new model written from README.md and NOTES.md. They had
  repetitions, transpositions, faulty lists and verdicts, withdrawals, 1 to 5 witnesses and 169 kills. Each
  step compared the status, the numbers, confirmation, the paged proofs, the checks, the queue and the tallies.
- Eleven workers at once, one of them faulty, who retried through five restarts until a game of 2,400 positions
  was confirmed. The stored reports were exactly the 6,397 that had been accepted.
- Strangers, wrong roles, repeats, odd text and bad cursors, the README's example, and data from the first
  release. A second server on the same data doesn't start, and nor does one whose file is cut short or damaged.
- A dispute of 999,937 positions with the longest boards and 2.5 million moves that count. Each view took about
  0.2 s, a restart 2 s, and the server at most 830 MB. Listing 24 full disputes took under 2 s.

### For the owner to decide
Each of these was seen, and could hurt a user, but breaks no written rule. The worst are first. The winner is
White, and n is `witnesses`.

1. **A program that gets a new key becomes its own second witness.** With n = 2, ami reports `white_wins` on 0,
   loses its key, is shut out, and is enrolled again as ami2. Ami2 is handed that check, and the dispute is
   confirmed on one program's word. The two names also outvote bamba's list. A key can't be replaced, so the
   only safe course is to withdraw ami, and lose its work. Should a worker be able to get a new key?
2. **The service's own checks can leave a large dispute stuck.** With n = 2, ami lists 256,256 moves, about half
   the limit, and bamba checks them. On one position bamba differs, and the next two workers who are handed it
   make it two against two. The dispute is `open` with no work. NOTES.md (question 2) says that a worker can
   claim it by number, but that list gets 409 `dispute_full`, with n at 1, 2 or 5. Only a withdrawal is left.
   With n = 1, a full dispute likewise refused the third list for one against one. Should a list that could
   break a tie have a check's room?
3. **A confirmed proof can show a move's name that just one worker gave.** With n = 2, ami calls a move `99-1`,
   and bamba and coumba call the move to the same board `32-28`. The confirmed step shows `99-1`, supplied by all
   three, and nothing is contested. The names are those of the witness who is first in the alphabet. The boards
   are right, but a line that's published by its moves isn't. Should a step say whose names it shows?
4. **A worker who sends `idempotency-key`, as README.md advises, is refused after 100,000 writes in a day.** It
   gets 429 `too_many`, even after a restart, though the same report with no key is accepted. That's the server
   library's default, which neither README.md nor NOTES.md mentions, and a dispute can need five times as many
   reports. Should it be raised, or just written down?
5. **Checks are handed out that there's no room to accept.** With n = 2, take a full dispute on which a second
   worker's lists all differ, and a third's agree with the first. Of the fourth worker's 1,953 lists, 1,952 got
   409 `dispute_full`. Those steps stay unchecked, and go on being handed to other workers.
6. **One outvoted list can put confirmation out of reach** (NOTES.md, question 1). With four workers and n = 3,
   three agree and the result is confirmed. The fourth then sends another list. It's now unconfirmed, with a
   check that none of them can take. One verdict against four that agree reopens a result altogether.
7. **Counting a position once for each route can hold back the one answer that settles a dispute.** This is
   already decided, but here's what it can cost. One of White's moves leads through ten transpositions in a row
   to one open position, so its `open_needed` is 1 and its `proof_number` 1,024. The other leads to a tree with
   three moves at each turn. A lone worker did 20,000 positions of that tree, and was never handed that one.
   A win reported there by number settled the dispute.

The other gaps that NOTES.md gives as rules behave as it says: a list can't challenge a verdict, and two
withdrawn workers can use up a dispute's positions.
