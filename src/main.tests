// Tests of the server as a whole: against a model, under faults, and as every kind of caller.
import random
import tasks
import server/access_test { Customer }
import server/request_search
import server/scenarios { Reply, TestClient }
import ./agreement { expect_agreement }
import ./model { Entry, Model, Said, Spot }
import ./scenes {
  analyst, answer, claim_by_number, enrolled, opened, report, send_report, set_witnesses, standing,
  successors, verdict, with_server, withdraw_worker,
}

with scenarios

const sides = ["white", "black"]

// With so few boards, lines often meet and repeat.
fn random_answer(winner: Str, edit rng: random.Rng) -> Said {
  if rng.below(3) == 0 {
    verdicts: List<Text> = ["{winner}_wins", "white_wins", "black_wins", "draw"]
    return :verdict(verdicts[rng.below(4)])
  }

  var boards = Set<Text>()
  for _ in 0..=rng.below(3) { boards.add(["a", "b", "c", "d"][rng.below(4)]) }
  :boards(boards)
}

fn body_of(said: Said, worker: TestClient) -> Text {
  match said {
    :verdict(name) => verdict(name)
    :boards(boards) => successors(boards.keys(), prefix: worker.name)
  }
}

// One dispute, which is played out on the server and in the model together.
data Round { dispute: Text, model: Model, workers: List<TestClient> }

// Four rounds in a row have each side to move with each winner.
fn Round.new(number: Size, workers: Size) -> Round {
  (to_move, winner) = (sides[number % 2], sides[number / 2 % 2])
  Round {
    dispute: opened("a", to_move, winner),
    model: Model { winner, spots: [Spot { board: "a", to_move }] },
    workers: List.filled_by(workers, i => enrolled("w{number}-{i}")),
  }
}

// Plays 40 rounds of 20 steps, and compares the server with the model after each step. `play` is
// given the round, its number and the step's.
fn play_rounds(seed: Int, workers: Size, play: fn(edit Round, Size, Size, edit random.Rng)) {
  with_server(() => {
    var rng = random.new(seed)
    for number in 0..40 {
      var round = Round(number, workers)
      for step in 0..20 {
        play(edit round, number, step, edit rng)
        expect_agreement(round.model, round.dispute, rng.below(round.model.spots.size))
      }
    }
  })
}

fn Round.set_witnesses(edit self, witnesses: Int) {
  @model.needed = witnesses
  expect set_witnesses(@dispute, witnesses).status() == 200
}

// Has a worker answer or be withdrawn. A withdrawn worker is replaced by a new one.
fn Round.take_step(edit self, edit rng: random.Rng) {
  number = rng.below(@workers.size)
  if rng.below(7) == 0 {
    expect withdraw_worker(@workers[number].name).status() == 200
    @model.withdrawn.add(@workers[number].name)
    @workers[number] = enrolled("{@workers[number].name}x")
    return
  }

  // Most answers are for an unanswered position, and many second opinions agree.
  unanswered = @model.spots.find_where(spot => @model.standing(spot).is_empty())
  at = if unanswered is some(first) and rng.below(4) > 0 {
    first
  } else {
    rng.below(@model.spots.size)
  }

  said = if @model.agreed(@model.spots[at]) is some(agreed) and rng.below(2) == 0 {
    agreed
  } else {
    random_answer(@model.winner, edit rng)
  }

  (worker, spot) = (@workers[number], @model.spots[at])
  if @model.standing(spot).any(entry => entry.worker == worker.name) { return }
  reply = answer(worker, @dispute, at, body_of(said, worker))
  is_accepted = @model.record(Entry { worker: worker.name, spot, said })
  expect reply.status() == if is_accepted { 201 } else { 409 }
  if is_accepted {
    expect reply.json_at("is_contested") == "{@model.is_contested(spot)}"
  } else {
    _ = worker.delete("{@dispute}/positions/{at}/claim")
  }
}

test "the server agrees with a plain model" {
  set_time_limit(5m)
  play_rounds(seed: 1, workers: 3, (round, _, _, rng) => round.take_step(edit rng))
}

// Has a worker give an answer that has to be accepted, unless it has already reported there.
fn Round.add_opinion(edit self, number: Size, at: Size, said: Said) {
  (worker, spot) = (@workers[number], @model.spots[at])
  if @model.standing(spot).any(entry => entry.worker == worker.name) { return }
  expect answer(worker, @dispute, at, body_of(said, worker)).status() == 201
  expect @model.record(Entry { worker: worker.name, spot, said })
}

// Has some of the workers repeat what a position's reports say, so that results get confirmed.
fn Round.second_a_report(edit self, edit rng: random.Rng) {
  at = rng.below(@model.spots.size)
  said = @model.agreed(@model.spots[at]) else return
  for number in rng.below(@workers.size)..@workers.size { @add_opinion(number, at, said) }
}

test "the server agrees with the model while the witnesses change" {
  set_time_limit(5m)
  play_rounds(seed: 2, workers: 5, (round, _, step, rng) => {
    if step % 5 == 0 { round.set_witnesses([1, 2, 2, 2, 3, 3, 4, 5][rng.below(8)]) }
    if rng.below(3) == 0 { round.second_a_report(edit rng) } else { round.take_step(edit rng) }
  })
}

// Has some of the workers answer one position. Most of them agree.
fn Round.hold_a_vote(edit self, edit rng: random.Rng) {
  at = rng.below(@model.spots.size)
  usual =
    @model.standing(@model.spots[at]).first()?.said else random_answer(@model.winner, edit rng)
  for number in rng.below(@workers.size)..@workers.size {
    said = if rng.below(3) == 0 { random_answer(@model.winner, edit rng) } else { usual }
    if (said is :verdict(_)) == (usual is :verdict(_)) { @add_opinion(number, at, said) }
  }
}

test "the server agrees with the model while lists are outvoted" {
  set_time_limit(5m)
  var confirmed_by_vote = 0, held_back_by_vote = 0
  play_rounds(seed: 3, workers: 7, (round, number, step, rng) => {
    if step == 0 { round.set_witnesses(1 + number % 3) }
    if rng.below(2) == 0 { round.hold_a_vote(edit rng) } else { round.take_step(edit rng) }

    (model, root) = (round.model, round.model.spots[0])
    if model.is_contested(root) and not model.majority(root).is_empty() and model.needed > 1 {
      if model.is_confirmed(root) { confirmed_by_vote += 1 }
      if model.witnesses(root) >= model.needed and model.is_unchecked(root) {
        held_back_by_vote += 1
      }
    }
  })

  // The rounds reach the cases that they're for.
  expect confirmed_by_vote > 0 and held_back_by_vote > 0
}

// Plays a game in which each side takes one to three counters, and whoever can't has lost.
fn work_until_settled(worker: TestClient, dispute: Str) {
  while worker.get(dispute).text_at("status") == "open" {
    reply = worker.post("{dispute}/claims", "")
    if reply.int_at("claims.size") == 0 { continue }
    counters = reply.text_at("claims.0.board").to_int() else panic("a board is a number")
    body = if counters > 0 {
      successors(List.filled_by(min(counters, 3), i => "{counters - i - 1}"))
    } else {
      verdict(
        if reply.text_at("claims.0.to_move") == "white" { "black_wins" } else { "white_wins" }
      )
    }

    at = reply.int_at("claims.0.position")
    report(worker, dispute, at, body)
  }
}

test "three workers at once find that the side to move loses only at a multiple of four" {
  with_server(() => {
    workers = [enrolled("ami"), enrolled("bamba"), enrolled("coumba")]
    for counters in 20..24 {
      dispute = opened("{counters}")
      _ = tasks.map_index(3, i => work_until_settled(workers[i], dispute))
      expect standing(dispute).0 == if counters % 4 == 0 { "not_won" } else { "won" }
    }
  })
}

test "workers who report at the same time still share the position that both reach" {
  with_server(() => {
    (workers, dispute) = ([enrolled("ami"), enrolled("bamba")], opened("root", "black"))
    _ = answer(workers[0], dispute, 0, successors(["a", "b"]))
    simulate(only: [], () => {
      _ = tasks.map_index(2, i => {
        at = workers[i].post("{dispute}/claims", "").int_at("claims.0.position")
        report(workers[i], dispute, at, successors(["same"]))
      })
    })

    expect analyst().get(dispute).int_at("positions") == 4
  })
}

// This runs many times, with a crash, a power loss, a full disk or a failed sync at each write.
test "whatever fails, an accepted report or withdrawal is kept whole, and a retry is safe" {
  with_server(() => {
    (ami, dispute) = (enrolled("ami"), opened("root"))
    _ = answer(ami, dispute, 0, successors(["a", "b"]))
    _ = answer(enrolled("faulty"), dispute, 1, verdict("white_wins"))
    _ = claim_by_number(ami, dispute, 2)
    replies = simulate(() => tasks.map_index(2, i => if i == 0 {
      list_defences(ami, dispute)
    } else {
      withdraw_worker("faulty")
    }))

    is_listed = analyst().get("{dispute}/positions/2").int_at("reports.size") == 1
    expect is_listed or replies[0].end is not :status(201)
    expect analyst().get(dispute).int_at("positions") == if is_listed { 5 } else { 3 }
    if replies[1].end is :status(200) { expect standing(dispute).0 == "open" }

    expect list_defences(ami, dispute).status() == 201
    expect analyst().get(dispute).int_at("positions") == 5
  })
}

fn list_defences(worker: TestClient, dispute: Str) -> Reply {
  send_report(worker.with_header("idempotency-key", "k"), dispute, 2, successors(["c", "d"]))
}

// The federation's workers all share its disputes, so each "customer" is just one of them.
fn set_up_worker(name: Str) -> Customer {
  (worker, dispute) = (enrolled(name), opened("root"))
  _ = answer(worker, dispute, 0, successors(["a", "b", "c"]))
  _ = answer(worker, dispute, 1, verdict("draw"))
  _ = worker.post("{dispute}/claims?count=2", "")
  cursor = analyst().get("{dispute}/proof?limit=1").text_at("next")
  _ = analyst().get("{dispute}/proof?from={cursor}")
  Customer {
    people: [worker],
    staff: [analyst()],
    staff_only: [
      "POST /disputes",
      "PUT /disputes/:id/witnesses",
      "/workers/*",
      "GET /disputes/:id/proof",
      "GET /disputes/:id/queue",
      "GET /disputes/:id/workers",
      "GET /disputes/:id/positions/:at",
    ],
  }
}

test "strangers reach nothing, and workers don't reach the analysts' routes" {
  set_time_limit(5m)
  access_test.run(with_server, set_up_worker, [:shared("/*")])
}

test "no sequence of requests breaks a rule or causes a panic" (seed: request_search.Seed) {
  set_time_limit(5m)
  request_search.run(with_server, seed, set_up_worker)
}
