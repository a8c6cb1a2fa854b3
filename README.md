# Proving a draughts position

This HTTP service settles whether a famous draughts position was really a win. It shares the search among
members' own programs, and keeps a proof that says who supplied each part. It knows no rule of the game,
except that the sides take turns.

## How it works

An **analyst** opens a **dispute**, which asks whether one side, the **winner**, can force a win from a
position. That position is number 0. Members' programs, called **workers**, claim positions and send a
**report** on each. A report is either a **verdict** (`white_wins`, `black_wins` or `draw`) or a **list** of
the legal moves and the boards that they reach. Those become new positions to answer, unless another move
order has already reached them.

Each position has a **status**. It's `won` if it's judged a win for the winner, if one of the winner's moves
wins, or if every move of the defender's loses. Repeating a position never proves a win. It's `not_won` if it
couldn't be won even if every undecided position were a win, and otherwise it's `open`.

A **proof** has one of the winner's moves and all of the defender's at each turn. A **refutation**, which
shows that there's no win, is the other way round. Each position in either is a **step**. A position's
**proof number** is how many open positions its cheapest proof still needs, counting each once for each route
to it. Workers are handed the positions of the cheapest proofs first.

Workers can be wrong. An analyst can **withdraw** one, and its reports then no longer **count**, which reopens
whatever rested on them alone. A position is **contested** if its reports that count disagree. That leaves it
open, except in two cases. If they're verdicts and none is a win for the winner, it's `not_won`. If they're
lists and more than half agree, it takes that list, and the others are **outvoted**.

To announce a result on more than one program's word, raise the dispute's `witnesses`, which starts at 1. A
position's **witnesses** are the workers whose reports on it count and aren't outvoted. It's **unchecked** if
it has fewer than the dispute asks for, and each outvoted list makes it need one more. A result is
**confirmed** if it would stand with every unchecked position unanswered. Until then, its unchecked steps are
handed to other workers as **checks**. While a dispute is open, a position that a disagreement has left open
may be handed out too, for a check that's called a **third opinion**.

## Settling a dispute

Build the server and start it. `ANALYST_TOKENS` lists `name:token` pairs, with commas between them.

```sh
stet build
ANALYST_TOKENS=awa:change-this-long-secret tmp/main
```

Then run this in another shell, which needs curl and Python. White wins by capturing Black's last piece.

```sh
call() { token=$1 route=$2; shift 2; curl -s -w '\n' -H "Authorization: Bearer $token" "127.0.0.1:8080$route" "$@"; }
field() { python3 -c "import json, sys; print(json.load(sys.stdin)['$1'])"; }
awa=change-this-long-secret

# The analyst Awa enrols two workers, and opens a dispute.
ami=$(call $awa /workers --json '{"name": "ami"}' | field key)
bamba=$(call $awa /workers --json '{"name": "bamba"}' | field key)
dispute=/disputes/$(call $awa /disputes --json \
  '{"title": "Dakar", "board": "W28:B23", "to_move": "white", "winner": "white"}' | field id)

# A worker is handed position 0 and lists its one move. It's then handed position 1, and judges it.
work() {
  call $1 $dispute/claims -X POST
  call $1 $dispute/positions/0/report --json '{"successors": [{"move": "28x19", "board": "W19:B"}]}'
  call $1 $dispute/claims -X POST
  call $1 $dispute/positions/1/report --json '{"verdict": "white_wins"}'
}

# Ami settles the dispute.
work $ami
call $awa $dispute | field status    # won

# Awa asks for two witnesses, so Bamba is handed both steps as checks.
call $awa $dispute/witnesses -X PUT --json '{"witnesses": 2}' | field is_confirmed    # False
work $bamba
call $awa $dispute | field is_confirmed    # True

# The proof has two steps, each with "supplied_by":["ami","bamba"].
call $awa $dispute/proof
```

## The API

| Route | Caller | What it does |
|-|-|-|
| `POST /workers` | analyst | Enrols `{name}`, and shows its `key` once |
| `GET /workers` | analyst | Lists the workers |
| `POST /workers/:name/key` | analyst | Shows a new `key` once, even for a worker who was shut out |
| `DELETE /workers/:name/key` | analyst | Shuts a worker out, though its reports still count |
| `POST /workers/:name/withdrawal` | analyst | Takes `{reason}`, and withdraws the worker for good |
| `POST /disputes` | analyst | Opens `{title, board, to_move, winner}` |
| `GET /disputes`, `GET /disputes/:id` | either | Shows the `status`, `proof_number`, `contested` positions and `is_confirmed` |
| `PUT /disputes/:id/witnesses` | analyst | Takes `{witnesses}`, from 1 to 5, and shows the dispute |
| `POST /disputes/:id/claims?count=1` | worker | Claims the best free positions for 30 minutes, if there are any |
| `PUT /disputes/:id/positions/:n/claim` | worker | Claims a position by number, or renews a claim |
| `DELETE /disputes/:id/positions/:n/claim` | worker | Gives a position back |
| `POST /disputes/:id/positions/:n/report` | worker | Takes `{verdict}` or `{successors: [{move, board}]}` |
| `GET /disputes/:id/proof?position=0` | analyst | Shows the proof, the refutation, or the cheapest proof that's left to try |
| `GET /disputes/:id/positions/:n` | analyst | Shows one position and all its reports, even withdrawn ones |
| `GET /disputes/:id/queue?limit=20` | analyst | Shows what would be handed out next, each with `is_check` |
| `GET /disputes/:id/workers` | analyst | Counts each worker's reports as `alone`, `agreed` or `contested` |
| `GET /healthz` | anyone | Says whether the server is ready |

A board is up to 256 ASCII characters with no spaces. Boards are compared exactly, so a dispute's workers have
to write them the same way, as with the squares in ascending order. A check has to be in the form of the
position's other reports, which its claim gives as `answer_with`. A program that can't reach a verdict should
give such a check back.

A proof and the lists come in pages. Pass `limit`, and pass each page's `next` as `from` until it's null. To
retry a write safely, send an `idempotency-key` header. An error is `{error, message}`. NOTES.md has the finer
rules.

## What's proved

These hold for any stored data, assuming that the library's store works as it says.

- **Statuses** follow the rules above exactly, going by the reports that count and aren't outvoted. What a
  withdrawn worker said changes no status, and nor does `witnesses`.
- **Disagreement.** A position is contested exactly when two reports that count disagree. It's never won while
  a verdict on it that counts denies the win, and it's not won if such verdicts are all it has.
- **Votes.** Lists that differ settle a position's moves exactly when more than half of those that count
  agree, so one worker never outvotes another. Until they do, one more list counts as a check.
- **Confirmation.** A dispute is confirmed exactly when it's settled, and would keep its status with every
  unchecked position unanswered. Withdrawing fewer workers than its `witnesses` can't then change that status,
  though one new report that disagrees can. A confirmed position's proof shows no unchecked step.
- **Proofs.** The proof or refutation that's picked is complete and has each position once, and a proof of a
  win never goes round in a circle. The first page starts at the position that was asked for, and no page is
  empty or goes on once it's full.
- **Credit.** A step names just the witnesses who gave the verdict that it shows, or listed the boards that its
  moves reach. Its moves to each board have the names that most of them gave, or in a tie, those of the first
  that it lists.
- **Merging.** Each move leads to the position that has its board, and no position is added twice.
- **Handing out work.** A worker who asks for work gets only positions that nobody holds, and that are
  unanswered, unchecked or due a third opinion. It becomes their only holder, and is sent each one's board and
  side to move. It's handed no check if `witnesses` is 1, and never a check of its own report or one that it's
  on record as giving back. Nor is it handed an unanswered position that it's on record as giving back
  unanswered in the last 30 minutes. It gets fewer than it asked for only if none of the positions that were
  ranked is left free for it.
- **Keys.** The list of workers says whether each has a key, and nothing about which.
- **The record.** No route changes or removes a report, a position, a dispute or a withdrawal. A report or a
  giving back is stored under the worker who sent it and had claimed the position, and is never removed. Only
  analysts add disputes, set their `witnesses` or change workers.

Only the proofs about the record cover every route. The rest are about the functions that today's handlers
call, and mostly about the calls that succeed.

Every write is also checked as it's made. A position is stored once in a dispute, a withdrawn worker has no
key, a worker can't make or remove another's claim, and two workers never hold the same position.

Nothing can check that a worker tells the truth, except another worker. One program that's enrolled under two
names is two witnesses, even if one name is shut out. So give a program that has lost its key a new key, and if
it has come back under a new name, withdraw the old one.

## What's only tested

The tests compare the server with a plain model that plays out every line, and run it through crashes and
races. They alone check these:

- A handler accepts a valid request, and stores what was sent.
- The proof numbers and the other counts are right, and `witnesses` changes no proof number.
- All the useful work and checks are found and handed out in order, even to workers who ask at once. Where a
  line repeats, only part of that order is tested. Giving a position back is recorded when it should be.
- A proof's pages show all of it, with witnesses in the order of the alphabet, and a cursor ends when it should.
  The proof that's left to try and the reports that are listed on a position are right.
- The limits on claims, a dispute's size and memory hold, and a check has room in a full dispute. A busy server
  answers 503 `busy`, and one caller can't shut out the rest, though those two tests use requests that sleep
  in place of large disputes.
- Each caller can read only what it may. A key is shown once, stays out of the log and the disk, and stops
  working when it's replaced. Accepted writes survive crashes.

`stet prove --thorough` runs the proofs, and `stet test --thorough --scripts` runs the tests. One test of an
overloaded server takes over a minute, so it's run by hand, after `stet build`:

    PROGRAM=$PWD/tmp/main DATA=$(mktemp -d) PORT=8091 URL=http://127.0.0.1:8091 stet run slow/crowd.stet

## Setting up a server

`HOST`, `PORT` and `DATA` default to 127.0.0.1, 8080 and the folder `data`.

A dispute holds 500,000 moves and 1,000,000 positions. Each request for work or for a view works its dispute
out afresh, so four cores serve only 12 to 25 a second on a full one, and fewer once it has been checked.
Workers should therefore ask for several positions at a time.

All data is kept in memory, and none can be deleted. Allow 450 MB for the requests, and 250 MB for each
500,000 moves, or 400 MB with the longest boards. Count the moves of checks and of withdrawn workers too, and
keep the total under half of `STET_MEMORY`. Once memory is full, large disputes and the list of disputes get
503 until `STET_MEMORY` is raised, while `/healthz` still says `ok`.

A caller who sends `idempotency-key` gets 429 `too_many` after 100,000 such writes in a day.

An earlier release's data opens as it is, and its statuses are worked out by today's rules. Back it up before
you upgrade, since that release may not be able to open it again.
