# Proving a draughts position

An HTTP service that settles whether a disputed position is a win. An **analyst** opens a dispute.
Members' programs, called **workers**, claim positions and answer with a verdict or the legal
successors. The service merges transpositions, hands out the most promising positions first, and
shows analysts the proof. It knows no rule of the game, except that the sides take turns.

## Running it

    stet build
    ANALYST_TOKENS=awa:change-this-long-secret tmp/main

`ANALYST_TOKENS` lists `name:token` pairs, with commas between them. `HOST`, `PORT` and `DATA` default
to 127.0.0.1, 8080 and `data`. In another shell, this proves a win in one move:

```sh
call() { token=$1 path=$2; shift 2; curl -s -H "Authorization: Bearer $token" "127.0.0.1:8080$path" "$@"; }
field() { python3 -c "import json, sys; print(json.load(sys.stdin)['$1'])"; }
awa=change-this-long-secret

ami=$(call $awa /workers --json '{"name": "ami"}' | field key)
id=$(call $awa /disputes --json \
  '{"title": "Dakar", "board": "W28:B23", "to_move": "white", "winner": "white"}' | field id)

call $ami /disputes/$id/claims -X POST
call $ami /disputes/$id/positions/0/report --json '{"successors": [{"move": "28x19", "board": "W19:B"}]}'
call $ami /disputes/$id/claims -X POST
call $ami /disputes/$id/positions/1/report --json '{"verdict": "white_wins"}'
call $awa /disputes/$id/proof    # "status":"won", with who supplied each part

call $awa /workers/ami/withdrawal --json '{"reason": "It misses backward captures."}'
call $awa /disputes/$id          # "status":"open" again
```

## The API

| Route | Caller | What it does |
|-|-|-|
| `POST /workers` | analyst | Enrols `{name}`, and shows its `key` once |
| `GET /workers` | analyst | Lists the workers |
| `DELETE /workers/:name/key` | analyst | Shuts a worker out. Its reports still count |
| `POST /workers/:name/withdrawal` | analyst | Takes `{reason}`. Shuts it out, and its reports no longer count |
| `POST /disputes` | analyst | Opens `{title, board, to_move, winner}` |
| `GET /disputes`, `GET /disputes/:id` | either | `status`, `proof_number`, `open_needed` and the `contested` positions |
| `POST /disputes/:id/claims?count=1` | worker | Claims the best free positions for 30 minutes. There may be none |
| `PUT /disputes/:id/positions/:n/claim` | worker | Renews a claim, or claims that position, as for a second opinion |
| `DELETE /disputes/:id/positions/:n/claim` | worker | Gives a position back |
| `POST /disputes/:id/positions/:n/report` | worker | Takes `{verdict}` or `{successors: [{move, board}]}` |
| `GET /disputes/:id/proof?position=0` | analyst | The proof, the refutation, or the cheapest proof that's left to try |
| `GET /disputes/:id/positions/:n` | analyst | One position, with every report on it, even withdrawn ones |
| `GET /disputes/:id/queue?limit=20` | analyst | What would be handed out next |
| `GET /healthz` | anyone | Whether the server is ready |

- A **board** is up to 256 ASCII characters with no spaces, and is compared exactly. So a dispute's
  workers have to write each board the same way, as with its squares in ascending order.
- A **verdict** is `white_wins`, `black_wins` or `draw`. A **status** is `won`, `not_won` or `open`,
  always for the dispute's `winner`.
- `proof_number` counts the open positions that the cheapest proof needs, once for each route to
  them, and `open_needed` counts each once. Both are null if no proof is possible.
- A **proof** lists each position once, and its moves point to others by number. A refutation may
  point back, which is a repetition.
- The proof and the lists of workers and disputes come in pages: pass `limit`, and `next` as `from`.
- To retry a write safely, send an `idempotency-key` header. Errors are `{error, message}`.

## What's proved, and what isn't

**Proved,** for every input:
- Given a dispute's graph, a position is won exactly when the winner can force play to a winning
  verdict in a finite number of moves, so repetition never wins. It's not won exactly when that would
  be impossible even if every open position were a win.
- Given a position's reports and the withdrawn workers, it's unanswered exactly when no report still
  counts. Otherwise it has a verdict exactly when all that count gave that verdict, and successors only
  if they all listed just those. Only a verdict for the dispute's winner counts as a win.
- No route changes or removes a report, a position, a dispute or a withdrawal. A report is stored under
  the worker who sent it, who had claimed the position. Only analysts add disputes or change workers.
  These proofs assume that the library's store works as it says.

**Checked on every write:** a position is stored once in a dispute, and two workers never hold the same
one.

**Only tested:** gathering the stored reports and withdrawals into the graph, that lists which agree are
seen to agree, proof numbers, the order of work, the proof that analysts are shown, sign-in and who may
read what, and that accepted writes survive crashes. The tests compare the server with a plain model that
plays out every line. Nothing can check that a worker tells the truth, except another worker.

## Size

No conclusion is stored, so each claim and view works its dispute out afresh. That took 10 ms at 50,000
moves, and 0.1 to 0.3 s at the limit of 500,000. All data is in memory, so allow
about 1.5 GB for a full dispute with 40 workers claiming at once.
