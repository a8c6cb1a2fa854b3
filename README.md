# Proving a draughts position

An HTTP service that settles whether a disputed position is a win. An **analyst** opens a dispute.
Members' programs, called **workers**, claim positions and answer with a verdict or the legal
successors. The service merges transpositions, hands out the most promising positions first, has
other workers check the result, and shows analysts the proof. It knows no rule of the game, except that
the sides take turns.

## Running it

    stet build
    ANALYST_TOKENS=awa:change-this-long-secret tmp/main

`ANALYST_TOKENS` lists `name:token` pairs, with commas between them. `HOST`, `PORT` and `DATA` default
to 127.0.0.1, 8080 and `data`. In another shell, this proves a win in one move:

```sh
call() { token=$1 path=$2; shift 2; curl -s -H "Authorization: Bearer $token" "127.0.0.1:8080$path" "$@"; }
field() { python3 -c "import json, sys; print(json.load(sys.stdin)['$1'])"; }
awa=change-this-long-secret

ami=$(call $awa /workers --json '{"name": "ami"}' | field key)
id=$(call $awa /disputes --json \
  '{"title": "Dakar", "board": "W28:B23", "to_move": "white", "winner": "white"}' | field id)

call $ami /disputes/$id/claims -X POST
call $ami /disputes/$id/positions/0/report --json '{"successors": [{"move": "28x19", "board": "W19:B"}]}'
call $ami /disputes/$id/claims -X POST
call $ami /disputes/$id/positions/1/report --json '{"verdict": "white_wins"}'
call $awa /disputes/$id/proof    # "status":"won", with who supplied each part

call $awa /workers/ami/withdrawal --json '{"reason": "It misses backward captures."}'
call $awa /disputes/$id          # "status":"open" again
```

## The API

| Route | Caller | What it does |
|-|-|-|
| `POST /workers` | analyst | Enrols `{name}`, and shows its `key` once |
| `GET /workers` | analyst | Lists the workers |
| `POST /workers/:name/key` | analyst | Shows a new `key` once, even for a worker who was shut out. The old one stops, and its claims end. A withdrawn worker gets 409 `already_withdrawn` |
| `DELETE /workers/:name/key` | analyst | Shuts a worker out. Its reports still count |
| `POST /workers/:name/withdrawal` | analyst | Takes `{reason}`. Shuts it out, and its reports no longer count |
| `POST /disputes` | analyst | Opens `{title, board, to_move, winner}` |
| `GET /disputes`, `GET /disputes/:id` | either | `status`, `proof_number`, `open_needed`, the `contested` positions, `witnesses`, `is_confirmed` and `unchecked` |
| `PUT /disputes/:id/witnesses` | analyst | Takes `{witnesses}`, from 1 to 5, and shows the dispute |
| `POST /disputes/:id/claims?count=1` | worker | Claims the best free positions or checks for 30 minutes. There may be none |
| `PUT /disputes/:id/positions/:n/claim` | worker | Renews a claim, or claims that position, as for a second opinion |
| `DELETE /disputes/:id/positions/:n/claim` | worker | Gives a position back. If it's unanswered, that worker isn't handed it for a first answer for 30 minutes, but may claim it by number |
| `POST /disputes/:id/positions/:n/report` | worker | Takes `{verdict}` or `{successors: [{move, board}]}` |
| `GET /disputes/:id/proof?position=0` | analyst | The proof, the refutation, or the cheapest proof that's left to try |
| `GET /disputes/:id/positions/:n` | analyst | One position, with every report on it, even withdrawn ones |
| `GET /disputes/:id/queue?limit=20` | analyst | What would be handed out next, each with `is_check` |
| `GET /disputes/:id/workers` | analyst | Each worker's reports there, counted as `alone`, `agreed` or `contested` |
| `GET /healthz` | anyone | Whether the server is ready |

- A **board** is up to 256 ASCII characters with no spaces, and is compared exactly. So a dispute's
  workers have to write each board the same way, as with its squares in ascending order.
- A **verdict** is `white_wins`, `black_wins` or `draw`. A **status** is `won`, `not_won` or `open`,
  always for the dispute's `winner`.
- A position is **contested** if its reports that count disagree. It's then `open`, unless they're verdicts
  and none is a win for the `winner`, which makes it `not_won`, or they're lists with a majority.
- If more than half of a position's lists that count agree, it takes that list, and the others are
  **outvoted**. Its step shows the majority's moves and names just them. It's still contested, and still lists
  every report. A further report or a withdrawal can make a majority, or end one. Verdicts aren't voted on.
- `proof_number` counts the open positions that the cheapest proof needs, once for each route to
  them, and `open_needed` counts each once. Another proof may need fewer different ones. Both are null if no
  proof is possible.
- Among equally cheap proofs, work goes first to the defence that's **closest to a refutation**: the one where
  the fewest open positions have to fail, counting each once for each route. That count is exact, up to 10^15,
  for any defence below which no line repeats. Where one does, the move that closes the circle counts as one
  open position, by whichever line the circle is reached. So work may go to such a defence too early or too
  late, which changes no status.
- A **proof** lists each position once, and its moves point to others by number. A refutation may
  point back, which is a repetition.
- For each board that a step's moves reach, it shows the **name** that its witnesses gave most often. If a list
  reaches a board by several moves, those names together are its vote. Of tied witnesses, the first in the
  alphabet decides. Different names don't make a position contested.
- The proof and the lists of workers and disputes come in pages: pass `limit`, and `next` as `from`.
  A proof's page also ends once it lists 20,000 moves and workers, so go on until `next` is null.
- To retry a write safely, send an `idempotency-key` header. Errors are `{error, message}`.

## Checking a result

A dispute starts with `witnesses` at 1. To announce a result on more than one program's word, raise that,
and wait for `is_confirmed`.

- A position's **witnesses** are the workers whose reports on it count and aren't outvoted. It has none if
  their disagreement leaves it open, but a draw and a loss are two against the win. With too few, it's
  **unchecked**.
- **Each outvoted list makes its position need one more witness.** With `witnesses` at 2, two lists against one
  settle the moves but are still unchecked, since one withdrawal would reopen them. Three against one are enough.
- A won or not won position is **confirmed** if it would keep that status with every unchecked position
  unanswered, and it's then shown by a proof that has no unchecked step. A dispute is confirmed if position 0
  is. `unchecked` counts the unchecked steps of its shown proof or refutation, and is null while it's open.
- A dispute that's settled but not confirmed hands out those steps as **checks**, fewest witnesses first and
  then by number. They're ordinary claims, with `answer_with`. In the queue, a check's `proof_number` is null.
- With `witnesses` above 1, an open dispute first hands out a **third opinion** on each position whose lists
  have no majority, however many they are, or that just two verdicts leave open, lowest number first. A list
  can make a majority, and has a check's room in a full dispute. A third verdict is only for analysts to read.
- A worker isn't handed a check of a position that it has reported on, or gave back while it had an answer.
- **A verdict can only be checked by a program that can reach one.** A list in its place gets 409
  `other_form`. So a program that can't should give the position back, which leaves it to the others.
- `/disputes/:id/workers` lists, by name, those who have reported there and aren't withdrawn. A report is
  `contested` if its position is, `alone` if no other there counts, and otherwise `agreed`.

## What's proved, and what isn't

**Proved,** for any stored data, assuming that the library's store works as it says. A report **counts**
unless its worker is withdrawn.
- **Statuses** (src/conclusions.stet). A position is shown as won exactly when the winner can force play to a
  verdict of a win in a finite number of moves, so repetition never wins. It's not won exactly when that would
  be impossible even if every open position were a win. Both go by the reports that count, less any outvoted
  lists. What a withdrawn worker said changes no status, and nor does `witnesses`.
- **Disagreement.** A position is contested exactly when two reports that count disagree. It's never won while
  a verdict on it that counts denies the win. It's not won if such verdicts are all it has, even if they differ.
- **Votes** (src/voting.stet). A position whose lists differ takes one exactly when more than half of those
  that count agree on it. It takes at least two workers to outvote another, and a withdrawn worker has no vote.
  Until lists have a majority, one more counts as a check. That it's handed out, and has room, is only tested.
- **Confirmation.** A dispute is shown as confirmed exactly when it's settled, and would keep its status with
  every unchecked position unanswered. Withdrawing fewer workers than its `witnesses` can't then change that
  status, though one new report that disagrees can. A confirmed position's proof shows no unchecked step.
- **Proofs.** The proof that's picked for a win has one of the winner's moves and all of the defender's at
  each turn, and never goes round in a circle. A refutation has all of the winner's and one of the
  defender's. Each has every position that it reaches, once. That its pages show all of it is only tested.
- **Who supplied a step.** A step names just its position's witnesses, so nobody who is withdrawn or outvoted.
  For a draw against a loss, it names just those who said `draw`. Each worker it names gave the verdict that's
  shown, or listed the boards that its moves reach.
- **Moves' names** (src/naming.stet). A step shows only names that its witnesses gave for those moves. For each
  board, they're the names that most of them gave, and in a tie, those of the first that the step lists. That it
  lists them in the order of the alphabet is only tested.
- **Pages.** A proof's first page starts at the position that was asked for. No page is empty, or goes on once
  it's full.
- **Merging.** Each move of a report leads to the position that has its board, and a position that the
  dispute already has is never added again.
- **Handing out work.** A worker who asks for work gets only positions that nobody holds, and that are
  unanswered, unchecked or due a third opinion. It becomes their only holder, and is sent each one's board and
  side to move. It's never handed a check of its own report, or one that's on record as given back by it. With
  `witnesses` at 1 it's handed no check at all. Nor is it handed an unanswered position that it's on record as
  giving back unanswered in the last 30 minutes. It gets fewer than it asked for only if none of the positions
  that were ranked is left free for it. That the ranking finds all the useful work is only tested.
- **The record.** No route changes or removes a report, a position, a dispute or a withdrawal. A report is
  stored under the worker who sent it, who had claimed the position. Only analysts add disputes, set their
  `witnesses` or change workers. Only a worker with a claim is recorded as giving it back, and that record
  is never removed.
- **Keys.** A worker's entry in the list of workers says whether it has a key, and nothing about which.

**Where the proofs stop.**
- Only those about the record cover every route. The rest are about the functions that today's handlers call,
  and mostly about the calls that succeed. It's only tested that a handler accepts a valid request, and stores
  what was sent, such as the winner, a verdict, the side to move or a withdrawal.
- A worker is a name. One program that's enrolled under two names is two witnesses and has two votes, even if
  the first name has been shut out. So give a program that has lost its key a new key, and not a new name. If
  one has come back under a new name, withdraw the old.
- Nothing can check that a worker tells the truth, except another worker.

**Checked on every write,** whichever route makes it: a position is stored once in a dispute, a withdrawn
worker has no key, a worker claims only for themselves and can't remove another's claim, and two workers never
hold the same position.

**Only tested:**
- **Numbers.** Proof numbers and `open_needed`, and that `witnesses` doesn't change them, the `unchecked`
  count, and the counts of who disagrees.
- **Work.** Its order, which positions are picked as checks, when giving one back is recorded, and that
  workers who ask at once get what they would in turn.
- **Views.** The proof that's left to try for an open position, when a cursor ends, and the reports that are
  listed on a position.
- **Limits.** Those on claims and on a dispute's size, the memory that a crowd takes, 503 `busy`, and that one
  caller can't hold all the turns. The last two are tested with requests that sleep on a simulated clock, in
  place of large disputes.
- **Safety.** Sign-in and who may read what, that a key is shown only once and stays out of the log and the
  disk, that a new key ends the old one and its claims, and that accepted writes survive crashes.

The tests compare the server with a plain model that plays out every line, for either winner. The order of
work is compared with a model wherever no line repeats. Where one does, the tests ask that the cheapest proofs'
positions come first, that no other has a worse proof number than the model says, though it may have a better
one (NOTES.md), and that the defences with no repetition below them are counted exactly.

## Size

No conclusion is stored, so each claim and view works its dispute out afresh. That took 10 ms at 50,000 moves,
and 0.1 to 0.3 s at the limit of 500,000. Requests on large disputes take turns, about four at once, so a full
dispute serves 12 to 25 a second on four cores, and a worker should ask for a batch. With `witnesses` above 1,
a request on a proof of 500,000 steps took 0.3 to 0.5 s. Checks' moves count toward a dispute's size, so once
five workers had been over that proof, its requests went one at a time. A full dispute with three lists against
one on every answered position took 0.1 s, and a step with 1,950 witnesses and 256 moves took 1.2 s to show.

All data is in memory. Allow 450 MB for the requests, and 250 MB for each 500,000 moves, checks and withdrawn
ones included, or 400 MB with the longest boards. Keep that under half of `STET_MEMORY`.

slow/crowd.stet tests that an overloaded server answers only 200 or 503 `busy`. It takes over a minute, so
the gate leaves it out. After `stet build`, run:

    PROGRAM=$PWD/tmp/main DATA=$(mktemp -d) PORT=8091 URL=http://127.0.0.1:8091 stet run slow/crowd.stet

A dispute holds 1,000,000 positions. Withdrawn workers' positions are kept, and count toward that limit. If
they use it up, open a new dispute.

Data from any earlier release opens as it is, but those releases can't open what this one saves.
Votes store nothing new, so a stored dispute whose lists have a majority may change its status on upgrading.
