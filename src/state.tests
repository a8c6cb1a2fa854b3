// These tests break each rule in `State.rules` on purpose. The routes never do, so nothing else
// would notice if a rule were weakened or removed.

const root = Position { board: "root", to_move: :white }

fn dispute(winner: Side) -> Dispute {
  Dispute { title: "Dakar", winner, opened_by: "awa", opened_at: Moment.epoch() }
}

fn worker(name: Str) -> Worker {
  Worker { key_hash: "key of {name}", enrolled_by: "awa", enrolled_at: Moment.epoch() }
}

const draw = Report { answer: :verdict(:draw), reported_at: Moment.epoch() }

const held = Claim { expires_at: Moment.epoch() + 1m }

const given_back = GivenBack { given_back_at: Moment.epoch() }

fn starting_state() -> State {
  var state = State {}
  state.disputes.insert("d", dispute(:white))
  for name in ["ami", "bamba"] { state.workers.insert(name, worker(name)) }
  withdrawal = Withdrawal { reason: "a bug", by: "awa", at: Moment.epoch() }
  state.workers.insert("faulty", Worker { ..worker("faulty"), key_hash: none, withdrawal })
  state.positions.insert(("d", 0), root)
  state.reports.insert(("d", 0, "ami"), draw)
  state.claims.insert(("d", 0, "bamba"), held)
  state.standards.insert("d", Standard { witnesses: 2, changes: 1 })
  state.given_back_answered.insert(("d", 1, "bamba"), given_back)
  state.given_back_unanswered.insert(("d", 0, "bamba"), given_back)
  state
}

fn is_allowed(user_id: Str, role: Int, make_edit: fn(edit State)) -> Bool {
  before = starting_state()
  var after = copy before, tx = saved_state.fake_tx(user_id, Moment.epoch(), role)
  make_edit(edit after)
  saved_state.run_rules(before, after, edit tx)
  tx.broken_rule is none
}

fn analyst_may(make_edit: fn(edit State)) -> Bool { is_allowed("awa", analyst_role, make_edit) }

fn worker_may(name: Str, make_edit: fn(edit State)) -> Bool {
  is_allowed(worker_id(name), 0, make_edit)
}

test "a dispute is opened by an analyst, and never changes" {
  expect analyst_may(state => state.disputes.put("new", dispute(:white)))
  expect not worker_may("ami", state => state.disputes.put("new", dispute(:white)))
  expect not analyst_may(state => state.disputes.put("d", dispute(:black)))
  expect not analyst_may(state => state.disputes.remove("d"))
}

test "only analysts set a dispute's witnesses" {
  lowered = Standard { witnesses: 1, changes: 2 }
  expect analyst_may(state => state.standards.put("d", lowered))
  expect not worker_may("ami", state => state.standards.put("d", lowered))
  expect not analyst_may(state => state.standards.remove("d"))
}

test "only analysts change workers, and none is forgotten" {
  expect analyst_may(state => state.workers.put("new", worker("new")))
  expect not worker_may("ami", state => state.workers.put("new", worker("new")))
  expect not analyst_may(state => state.workers.remove("ami"))
}

test "a worker can't give itself a key" {
  rekeyed = Worker { ..worker("ami"), key_hash: "another" }
  expect analyst_may(state => state.workers.put("ami", rekeyed))
  expect not worker_may("ami", state => state.workers.put("ami", rekeyed))
}

test "a withdrawal is final" {
  expect not analyst_may(state => state.workers.put("faulty", worker("faulty")))
}

test "a position keeps its number" {
  expect worker_may("ami", state => state.positions.put(("d", 1), Position { ..root, board: "b" }))
  expect not analyst_may(state => state.positions.put(("d", 0), Position { ..root, board: "b" }))
  expect not analyst_may(state => state.positions.remove(("d", 0)))
}

test "a report is never changed or removed" {
  changed = Report { ..draw, answer: :verdict(:white_wins) }
  expect not worker_may("ami", state => state.reports.put(("d", 0, "ami"), changed))
  expect not analyst_may(state => state.reports.remove(("d", 0, "ami")))
}

test "a worker claims for themselves, and only what nobody else holds" {
  expect worker_may("ami", state => state.claims.put(("d", 1, "ami"), held))
  expect not worker_may("ami", state => state.claims.put(("d", 1, "bamba"), held))
  expect not worker_may("ami", state => state.claims.put(("d", 0, "ami"), held))
}

test "a claim is removed only by its worker or an analyst" {
  expect worker_may("bamba", state => state.claims.remove(("d", 0, "bamba")))
  expect analyst_may(state => state.claims.remove(("d", 0, "bamba")))
  expect not worker_may("ami", state => state.claims.remove(("d", 0, "bamba")))
}

test "another's claim lapses only once it has expired, and has to before it's taken over" {
  expect not worker_may("ami", state => state.claims.put(("d", 0, "bamba"), lapsed))
  for is_lapsed in [false, true] {
    before = starting_state()
    var after = copy before, tx = saved_state.fake_tx(worker_id("ami"), held.expires_at, 0)
    if is_lapsed { after.claims.put(("d", 0, "bamba"), lapsed) }
    after.claims.put(("d", 0, "ami"), Claim { expires_at: held.expires_at + 1m })
    saved_state.run_rules(before, after, edit tx)
    expect (tx.broken_rule is none) == is_lapsed
  }
}

test "a report is credited to its sender, who had claimed the position" {
  expect worker_may("bamba", state => state.reports.put(("d", 0, "bamba"), draw))
  expect not worker_may("ami", state => state.reports.put(("d", 0, "bamba"), draw))
  expect not worker_may("bamba", state => state.reports.put(("d", 1, "bamba"), draw))
}

test "a worker gives back only its own check, for good" {
  expect worker_may("bamba", state => state.given_back_answered.put(("d", 0, "bamba"), given_back))
  expect not worker_may(
    "ami",
    state => state.given_back_answered.put(("d", 0, "bamba"), given_back),
  )
  expect not worker_may("ami", state => state.given_back_answered.put(("d", 0, "ami"), given_back))
  expect not worker_may("bamba", state => state.given_back_answered.remove(("d", 1, "bamba")))
}

test "a worker gives back only its own unanswered position" {
  again = GivenBack { given_back_at: Moment.epoch() + 1m }
  expect worker_may("bamba", state => state.given_back_unanswered.put(("d", 0, "bamba"), again))
  expect not worker_may("ami", state => state.given_back_unanswered.put(("d", 0, "bamba"), again))
  expect not worker_may(
    "ami",
    state => state.given_back_unanswered.put(("d", 0, "ami"), given_back),
  )
  expect not worker_may("bamba", state => state.given_back_unanswered.remove(("d", 0, "bamba")))
}
