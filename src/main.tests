// Tests of the server as a whole: against a model, under faults, and as every kind of caller.
import random
import tasks
import server/access_test { Customer }
import server/request_search
import server/scenarios { Reply, TestClient }
import ./agreement { expect_agreement }
import ./model { Entry, Model, Said, Spot }
import ./scenes {
  analyst, answer, claim_by_number, enrolled, opened, report, send_report, set_witnesses, standing,
  successors, verdict, with_server, withdraw_worker,
}

with scenarios

const sides = ["white", "black"]

// With so few boards, lines often meet and repeat.
fn random_answer(winner: Str, edit rng: random.Rng) -> Said {
  if rng.below(3) == 0 {
    verdicts: List<Text> = ["{winner}_wins", "white_wins", "black_wins", "draw"]
    return :verdict(verdicts[rng.below(4)])
  }

  var boards = Set<Text>()
  for _ in 0..=rng.below(3) { boards.add(["a", "b", "c", "d"][rng.below(4)]) }
  :boards(boards)
}

fn body_of(said: Said, worker: TestClient) -> Text {
  match said {
    :verdict(name) => verdict(name)
    :boards(boards) => successors(boards.keys(), prefix: worker.name)
  }
}

// Has a worker answer or be withdrawn, in both. A withdrawn worker is replaced by a new one.
fn take_step(
  edit model: Model,
  edit workers: List<TestClient>,
  dispute: Str,
  edit rng: random.Rng,
) {
  number = rng.below(workers.size)
  if rng.below(7) == 0 {
    expect withdraw_worker(workers[number].name).status() == 200
    model.withdrawn.add(workers[number].name)
    workers[number] = enrolled("{workers[number].name}x")
    return
  }

  // Most answers are for an unanswered position, and many second opinions agree.
  unanswered = model.spots.find_where(spot => model.standing(spot).is_empty())
  at = if unanswered is some(first) and rng.below(4) > 0 {
    first
  } else {
    rng.below(model.spots.size)
  }

  said = if model.agreed(model.spots[at]) is some(agreed) and rng.below(2) == 0 {
    agreed
  } else {
    random_answer(model.winner, edit rng)
  }

  (worker, spot) = (workers[number], model.spots[at])
  if model.standing(spot).any(entry => entry.worker == worker.name) { return }
  reply = answer(worker, dispute, at, body_of(said, worker))
  is_accepted = model.record(Entry { worker: worker.name, spot, said })
  expect reply.status() == if is_accepted { 201 } else { 409 }
  if is_accepted {
    expect reply.json_at("is_contested") == "{model.is_contested(spot)}"
  } else {
    _ = worker.delete("{dispute}/positions/{at}/claim")
  }
}

test "the server agrees with a plain model" {
  set_time_limit(5m)
  with_server(() => {
    var rng = random.new(1)
    for round in 0..40 {
      (to_move, winner) = (sides[round % 2], sides[round / 2 % 2])
      dispute = opened("a", to_move, winner)
      var model = Model { winner, spots: [Spot { board: "a", to_move }] }
      var workers = List.filled_by(3, i => enrolled("w{round}-{i}"))
      for _ in 0..20 {
        take_step(edit model, edit workers, dispute, edit rng)
        expect_agreement(model, dispute, rng.below(model.spots.size))
      }
    }
  })
}

// Has some of the workers repeat what a position's reports say, so that results get confirmed.
fn second_a_report(edit model: Model, workers: [TestClient], dispute: Str, edit rng: random.Rng) {
  at = rng.below(model.spots.size)
  spot = model.spots[at]
  said = model.agreed(spot) else return
  for worker in workers[rng.below(workers.size)..] {
    if model.standing(spot).any(entry => entry.worker == worker.name) { continue }
    expect answer(worker, dispute, at, body_of(said, worker)).status() == 201
    expect model.record(Entry { worker: worker.name, spot, said })
  }
}

test "the server agrees with the model while the witnesses change" {
  set_time_limit(5m)
  with_server(() => {
    var rng = random.new(2)
    for round in 0..40 {
      (to_move, winner) = (sides[round % 2], sides[round / 2 % 2])
      dispute = opened("a", to_move, winner)
      var model = Model { winner, spots: [Spot { board: "a", to_move }] }
      var workers = List.filled_by(5, i => enrolled("w{round}-{i}"))
      for step in 0..20 {
        if step % 5 == 0 {
          model.needed = [1, 2, 2, 2, 3, 3, 4, 5][rng.below(8)]
          expect set_witnesses(dispute, model.needed).status() == 200
        }

        if rng.below(3) == 0 {
          second_a_report(edit model, workers, dispute, edit rng)
        } else {
          take_step(edit model, edit workers, dispute, edit rng)
        }

        expect_agreement(model, dispute, rng.below(model.spots.size))
      }
    }
  })
}

// Has some of the workers answer one position. Most of them agree.
fn hold_a_vote(edit model: Model, workers: [TestClient], dispute: Str, edit rng: random.Rng) {
  at = rng.below(model.spots.size)
  spot = model.spots[at]
  usual = model.standing(spot).first()?.said else random_answer(model.winner, edit rng)
  for worker in workers[rng.below(workers.size)..] {
    said = if rng.below(3) == 0 { random_answer(model.winner, edit rng) } else { usual }
    if (said is :verdict(_)) != (usual is :verdict(_)) { continue }
    if model.standing(spot).any(entry => entry.worker == worker.name) { continue }
    expect answer(worker, dispute, at, body_of(said, worker)).status() == 201
    expect model.record(Entry { worker: worker.name, spot, said })
  }
}

test "the server agrees with the model while lists are outvoted" {
  set_time_limit(5m)
  with_server(() => {
    var rng = random.new(3), confirmed_by_vote = 0, held_back_by_vote = 0
    for round in 0..40 {
      (to_move, winner) = (sides[round % 2], sides[round / 2 % 2])
      dispute = opened("a", to_move, winner)
      var model = Model { winner, spots: [Spot { board: "a", to_move }], needed: 1 + round % 3 }
      expect set_witnesses(dispute, model.needed).status() == 200
      var workers = List.filled_by(7, i => enrolled("w{round}-{i}"))
      for _ in 0..20 {
        if rng.below(2) == 0 {
          hold_a_vote(edit model, workers, dispute, edit rng)
        } else {
          take_step(edit model, edit workers, dispute, edit rng)
        }

        expect_agreement(model, dispute, rng.below(model.spots.size))
        root = model.spots[0]
        if model.is_contested(root) and not model.majority(root).is_empty() and model.needed > 1 {
          if model.is_confirmed(root) { confirmed_by_vote += 1 }
          if model.witnesses(root) >= model.needed and model.is_unchecked(root) {
            held_back_by_vote += 1
          }
        }
      }
    }

    // The rounds reach the cases that they're for.
    expect confirmed_by_vote > 0 and held_back_by_vote > 0
  })
}

// Plays a game in which each side takes one to three counters, and whoever can't has lost.
fn work_until_settled(worker: TestClient, dispute: Str) {
  while worker.get(dispute).text_at("status") == "open" {
    reply = worker.post("{dispute}/claims", "")
    if reply.int_at("claims.size") == 0 { continue }
    counters = reply.text_at("claims.0.board").to_int() else panic("a board is a number")
    body = if counters > 0 {
      successors(List.filled_by(min(counters, 3), i => "{counters - i - 1}"))
    } else {
      verdict(
        if reply.text_at("claims.0.to_move") == "white" { "black_wins" } else { "white_wins" }
      )
    }

    at = reply.int_at("claims.0.position")
    report(worker, dispute, at, body)
  }
}

test "three workers at once find that the side to move loses only at a multiple of four" {
  with_server(() => {
    workers = [enrolled("ami"), enrolled("bamba"), enrolled("coumba")]
    for counters in 20..24 {
      dispute = opened("{counters}")
      _ = tasks.map_index(3, i => work_until_settled(workers[i], dispute))
      expect standing(dispute).0 == if counters % 4 == 0 { "not_won" } else { "won" }
    }
  })
}

test "workers who report at the same time still share the position that both reach" {
  with_server(() => {
    (workers, dispute) = ([enrolled("ami"), enrolled("bamba")], opened("root", "black"))
    _ = answer(workers[0], dispute, 0, successors(["a", "b"]))
    simulate(only: [], () => {
      _ = tasks.map_index(2, i => {
        at = workers[i].post("{dispute}/claims", "").int_at("claims.0.position")
        report(workers[i], dispute, at, successors(["same"]))
      })
    })

    expect analyst().get(dispute).int_at("positions") == 4
  })
}

// This runs many times, with a crash, a power loss, a full disk or a failed sync at each write.
test "whatever fails, an accepted report or withdrawal is kept whole, and a retry is safe" {
  with_server(() => {
    (ami, dispute) = (enrolled("ami"), opened("root"))
    _ = answer(ami, dispute, 0, successors(["a", "b"]))
    _ = answer(enrolled("faulty"), dispute, 1, verdict("white_wins"))
    _ = claim_by_number(ami, dispute, 2)
    replies = simulate(() => tasks.map_index(2, i => if i == 0 {
      list_defences(ami, dispute)
    } else {
      withdraw_worker("faulty")
    }))

    is_listed = analyst().get("{dispute}/positions/2").int_at("reports.size") == 1
    expect is_listed or replies[0].end is not :status(201)
    expect analyst().get(dispute).int_at("positions") == if is_listed { 5 } else { 3 }
    if replies[1].end is :status(200) { expect standing(dispute).0 == "open" }

    expect list_defences(ami, dispute).status() == 201
    expect analyst().get(dispute).int_at("positions") == 5
  })
}

fn list_defences(worker: TestClient, dispute: Str) -> Reply {
  send_report(worker.with_header("idempotency-key", "k"), dispute, 2, successors(["c", "d"]))
}

// The federation's workers all share its disputes, so each "customer" is just one of them.
fn set_up_worker(name: Str) -> Customer {
  (worker, dispute) = (enrolled(name), opened("root"))
  _ = answer(worker, dispute, 0, successors(["a", "b", "c"]))
  _ = answer(worker, dispute, 1, verdict("draw"))
  _ = worker.post("{dispute}/claims?count=2", "")
  cursor = analyst().get("{dispute}/proof?limit=1").text_at("next")
  _ = analyst().get("{dispute}/proof?from={cursor}")
  Customer {
    people: [worker],
    staff: [analyst()],
    staff_only: [
      "POST /disputes",
      "PUT /disputes/:id/witnesses",
      "/workers/*",
      "GET /disputes/:id/proof",
      "GET /disputes/:id/queue",
      "GET /disputes/:id/workers",
      "GET /disputes/:id/positions/:at",
    ],
  }
}

test "strangers reach nothing, and workers don't reach the analysts' routes" {
  set_time_limit(5m)
  access_test.run(with_server, set_up_worker, [:shared("/*")])
}

test "no sequence of requests breaks a rule or causes a panic" (seed: request_search.Seed) {
  set_time_limit(5m)
  request_search.run(with_server, seed, set_up_worker)
}
