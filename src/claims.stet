// The routes that hand positions to workers.
import error
import json { Json }
import server/http { Request, Response }
import server/verbs { Verbs }
import ./access { Analyst, WorkerCaller, worker_name }
import ./evidence { Form }
import ./game { Side }
import ./jobs { Job, is_free, is_on_offer, just_gave_back, shortlist, wants }
import ./state { Claim, database, GivenBack, lapsed, State, WorkKey }
import ./turns
import ./voting

const lease = 30m
const max_held = 64

// How many positions a request ranks at first, so that some are left if others get there first.
const shortlist_size = 1_000

pub fn add_routes(edit router: http.Router<Text>) {
  router.write("PUT /disputes/:id/positions/:at/claim", claim_one)
  router.write("DELETE /disputes/:id/positions/:at/claim", give_back)
  router.with(turns.route_options, group => {
    group.write("POST /disputes/:id/claims", claim_best)
    group.read("GET /disputes/:id/queue", show_queue)
  })
}

// `answer_with` is left out unless the position has an answer that counts.
data Assignment is Json {
  position: Size,
  board: Text,
  to_move: Side,
  expires_at: Moment,
  answer_with: Form?,
}

fn assign(edit state: State, key: WorkKey, now: Moment) -> Assignment {
  require lapsed.expires_at <= now < now + lease
  claim identical(state, State { ..old state, claims: state.claims })

  // A verdict on any other board would be filed under the wrong position.
  claim if succeeds {
    state.positions.row((key.0, key.1)) is some(position)
      and result.board == position.board
      and result.to_move == position.to_move
  }

  // The worker now holds the position, nobody else does, and no one has lost a claim.
  claim if succeeds {
    result.position == key.1 and every worker: Text {
      state.holds((key.0, key.1, worker), now) == (worker == key.2)
    }
  }

  claim if succeeds {
    every other: WorkKey {
      state.holds(other, now) == (other == key or (old state).holds(other, now))
    }
  }

  (id, at, worker) = key
  position = error.found(state.positions.get((id, at)))
  if state.holders(id, at, now).any(holder => holder != worker) {
    fail error.conflict("another worker holds this position", code: "held")
  }

  for earlier in state.holders(id, at, lapsed.expires_at) {
    invariant every other: WorkKey {
      other == key or state.holds(other, now) == (old state).holds(other, now)
    }

    state.claims.put((id, at, earlier), lapsed)
  }

  expires_at = now + lease
  state.claims.put(key, Claim { expires_at })
  if state.claims.all_by(it => it.expiry).under(worker).after((worker, now)).count() > max_held {
    fail error.conflict("a worker may hold 64 positions at once", code: "too_many_claims")
  }

  Assignment {
    position: at,
    board: position.board,
    to_move: position.to_move,
    expires_at,
    answer_with: state.form_wanted(id, at),
  }
}

type BatchSize = Int where 1 <= it <= max_held
data Batch is http.Query { count: BatchSize = 1 }
data Assignments is Json { claims: List<Assignment> }

// If others take so much of the shortlist that the worker would go short, it ranks a longer one.
// That ends, since a long enough list has every free position.
fn claim_best(caller: WorkerCaller, request: Request, id: Str, batch: Batch) -> Response {
  var size: Size = shortlist_size
  loop {
    return claim_among_best(caller, request, id, batch.count, size) catch error.Error {
      code: "shortlist_taken",
      ..,
    } {
      size *= 4
      continue
    }
  }
}

// Ranking a large dispute is too slow for a change, which other writers wait for. So it comes
// first, and the change checks again that each position is free.
fn claim_among_best(
  caller: WorkerCaller,
  request: Request,
  id: Str,
  count: BatchSize,
  size: Size,
) -> Response {
  now = Clock.now()
  worker = caller.name()
  jobs = turns.read(request, [id], state => shortlist(state, id, size, worker, now))
  database.write(request, caller.by, (state, tx) => {
    claims = hand_out(edit state, id, worker_name(tx), jobs, count, tx.now)
    if claims.size < count and jobs.size == size {
      tx.rollback()  // so that this request may write again
      fail error.conflict(code: "shortlist_taken")
    }

    http.json_of(200, Assignments { claims })
  })
}

// Gives a worker the first `count` jobs that are free, however stale their ranking is.
fn hand_out(
  edit state: State,
  id: Str,
  worker: Str,
  jobs: [Job],
  count: BatchSize,
  now: Moment,
) -> List<Assignment> {
  require lapsed.expires_at <= now < now + lease
  claim identical(state, State { ..old state, claims: state.claims })
  claim if succeeds {
    result.size <= count and every given in result {
      state.holds((id, given.position, worker), now) and any job in jobs {
        job.at == given.position and is_on_offer(old state, id, job, worker, now)
      }
    }
  }

  // No worker is handed a check of its own report, and with one witness nobody is handed a check.
  claim if succeeds {
    every given in result {
      state.standing_answer(id, given.position, worker) is none
        and (state.standard(id).witnesses > 1 or not state.is_answered(id, given.position))
    }
  }

  // What a worker has just given back unanswered is handed to it again only as a check.
  claim if succeeds {
    every given in result {
      state.is_answered(id, given.position)
        or not just_gave_back(state, (id, given.position, worker), now)
    }
  }

  // It gives fewer only if no job is left free.
  claim if succeeds and result.size < count {
    every job in jobs { not is_on_offer(state, id, job, worker, now) }
  }

  var claims = List<Assignment>()
  for done, job in jobs {
    invariant every key: WorkKey {
      if (old state).holds(key, now) { state.holds(key, now) }
    }

    invariant every each in jobs {
      wants(state, id, each.at, each.purpose) == wants(old state, id, each.at, each.purpose)
    }

    // Each job so far was handed out, or wasn't free.
    invariant every earlier in jobs[..done] { not is_on_offer(state, id, earlier, worker, now) }

    if claims.size == count { break }
    if is_free(state, id, job, worker, now) {
      claims.push(assign(edit state, (id, job.at, worker), now))
      prove every each in jobs {
        wants(state, id, each.at, each.purpose) == wants(old state, id, each.at, each.purpose)
      } by {
        voting.only_standing_reports_vote(state, old state, id, each.at)
      }
    }
  }

  claims
}

// Renews a claim, or takes a position of the worker's choice, as for a second opinion.
fn claim_one(caller: WorkerCaller, request: Request, id: Str, at: Size) -> Response {
  database.write(request, caller.by, (state, tx) => {
    key = (id, at, worker_name(tx))
    if state.reports.has(key) {
      fail error.conflict("you've already reported on this position", code: "already_reported")
    }

    http.json_of(200, assign(edit state, key, tx.now))
  })
}

fn give_back(caller: WorkerCaller, request: Request, id: Str, at: Size) -> Response {
  database.write(request, caller.by, (state, tx) => {
    key = (id, at, worker_name(tx))
    if not state.claims.has(key) { fail error.not_found() }
    state.claims.remove(key)
    if state.form_wanted(id, at) is none {
      state.given_back_unanswered.put(key, GivenBack { given_back_at: tx.now })
    } else if not state.given_back_answered.has(key) {
      state.given_back_answered.insert(key, GivenBack { given_back_at: tx.now })
    }

    http.empty(204)
  })
}

data Queued { position: Size, board: Text, to_move: Side, proof_number: Int?, is_check: Bool }
Queued is Json { writes_null = true }

data Queue is Json { queue: List<Queued> }

type QueueSize = Int where 1 <= it <= shortlist_size
data QueueWanted is http.Query { limit: QueueSize = 20 }

fn show_queue(_: Analyst, request: Request, id: Str, wanted: QueueWanted) -> Queue {
  now = Clock.now()
  turns.read(request, [id], state => {
    queue = shortlist(state, id, wanted.limit, none, now).map(job => {
      position = state.position(id, job.at)
      Queued {
        position: job.at,
        board: position.board,
        to_move: position.to_move,
        proof_number: job.proof_number,
        is_check: job.purpose is not :first_answer,
      }
    })

    Queue { queue }
  })
}
