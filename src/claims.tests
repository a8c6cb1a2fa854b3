import json
import tasks
import server/scenarios { TestClient, checkpoint, kill, move_clock, set_disk_fault, start, wait }
import ./scenes {
  analyst, answer, ask, ask_during, claim_by_number, enrolled, is_conflict, opened, queued, report,
  standing, successors, verdict, with_server,
}

with scenarios

test "a claim holds a position for half an hour, even across a restart" {
  with_server(() => {
    (ami, bamba, dispute) = (enrolled("ami"), enrolled("bamba"), opened("root"))
    expect analyst().get("{dispute}/queue").text_at("queue.0.board") == "root"
    expect ami.post("{dispute}/claims", "").text_at("claims.0.board") == "root"
    kill()
    start([])
    wait(29m)
    expect ask(bamba, dispute).is_empty() and ask(ami, dispute).is_empty()
    expect claim_by_number(bamba, dispute, 0).text_at("error") == "held"
    expect analyst().get("{dispute}/queue").int_at("queue.size") == 0
    wait(1m)
    expect analyst().get("{dispute}/positions/0").json_at("held_by") == "null"
    expect ask(bamba, dispute) == [0]
    expect claim_by_number(ami, dispute, 0).text_at("error") == "held"
  })
}

test "the queue shows what's handed out next, and each claim says when it ends" {
  with_server(() => {
    (ami, dispute) = (enrolled("ami"), opened("root"))
    _ = answer(ami, dispute, 0, successors(["a", "b"]))
    _ = answer(ami, dispute, 1, successors(["a1", "a2"]))
    queue = analyst().get("{dispute}/queue?limit=2")
    expect queue.int_at("queue.size") == 2
    expect queue.json_at("queue.0")
      == `{"position":2,"board":"b","to_move":"black","proof_number":1,"is_check":false}`
    expect queue.json_at("queue.1")
      == `{"position":3,"board":"a1","to_move":"white","proof_number":2,"is_check":false}`

    asked_at = Moment.from_ms(checkpoint().at)
    given = ami.post("{dispute}/claims?count=2", "")
    expect [0, 1].map(i => given.int_at("claims.{i}.position")) == [2, 3]
    expires_at = json.decode<Moment>(given.json_at("claims.0.expires_at"))
    expect asked_at <= expires_at - 30m <= Moment.from_ms(checkpoint().at)
  })
}

test "where one defence leads into another, the closest to a refutation is still handed out first" {
  with_server(() => {
    (ami, dispute) = (enrolled("ami"), opened("root", "black"))
    _ = answer(ami, dispute, 0, successors(["A", "B", "C"]))
    _ = answer(ami, dispute, 1, successors(["a1", "a2", "a3"]))
    _ = answer(ami, dispute, 2, successors(["b"]))
    _ = answer(ami, dispute, 3, successors(["c1", "c2"]))
    _ = answer(ami, dispute, 7, successors(["A"]))
    expect queued(dispute) == [8, 9, 4, 5, 6]
    queue = analyst().get("{dispute}/queue")
    for i in 0..5 { expect queue.int_at("queue.{i}.proof_number") == 3 }

    for at in [8, 9] {
      expect ask(ami, dispute) == [at]
      report(ami, dispute, at, verdict("draw"))
    }

    expect standing(dispute).0 == "not_won"
  })
}

test "a repetition in one defence doesn't upset the order of the others" {
  with_server(() => {
    (ami, dispute) = (enrolled("ami"), opened("root", "black"))
    _ = answer(ami, dispute, 0, successors(["A", "B", "C", "D"]))
    _ = answer(ami, dispute, 1, successors(["a1", "a2", "a3"]))
    _ = answer(ami, dispute, 2, successors(["b"]))
    _ = answer(ami, dispute, 3, successors(["c1", "c2"]))
    _ = answer(ami, dispute, 8, successors(["A"]))
    _ = answer(ami, dispute, 4, successors(["d1", "d2", "d3", "d4", "d5"]))
    _ = answer(ami, dispute, 11, successors(["D"]))
    expect queued(dispute).filter(at => at <= 10) == [9, 10, 5, 6, 7]
  })
}

test "only its holder can renew a claim or give it back" {
  with_server(() => {
    (ami, bamba, dispute) = (enrolled("ami"), enrolled("bamba"), opened("root"))
    expect ask(ami, dispute) == [0]
    wait(20m)
    expect claim_by_number(ami, dispute, 0).status() == 200
    wait(20m)
    expect bamba.delete("{dispute}/positions/0/claim").status() == 404
    expect ask(bamba, dispute).is_empty()
    expect ami.delete("{dispute}/positions/0/claim").status() == 204
    expect ask(bamba, dispute) == [0]
  })
}

test "a claim that was taken over doesn't come back when a fast clock is put right" {
  with_server(() => {
    (ami, bamba, dispute) = (enrolled("ami"), enrolled("bamba"), opened("root"))
    expect ask(ami, dispute) == [0]
    move_clock(1h)
    expect ask(bamba, dispute) == [0]
    move_clock(-1h)
    expect analyst().get("{dispute}/positions/0").text_at("held_by") == "bamba"
    expect claim_by_number(bamba, dispute, 0).status() == 200
    expect claim_by_number(ami, dispute, 0).text_at("error") == "held"
    report(ami, dispute, 0, verdict("draw"))
  })
}

test "a worker whose key is revoked holds nothing" {
  with_server(() => {
    dispute = opened("root")
    expect ask(enrolled("ami"), dispute) == [0]
    _ = analyst().delete("/workers/ami/key")
    expect ask(enrolled("bamba"), dispute) == [0]
  })
}

test "when three workers ask at once, one gets the position" {
  with_server(() => {
    (workers, dispute) = ([enrolled("ami"), enrolled("bamba"), enrolled("coumba")], opened("root"))
    given = simulate(only: [], () => tasks.map_index(3, i => ask(workers[i], dispute)))
    expect given.sorted() == [[], [], [0]]
  })
}

test "workers who ask at once get the best positions between them" {
  with_server(() => {
    (workers, dispute) = ([enrolled("ami"), enrolled("bamba"), enrolled("coumba")], opened("root"))
    _ = answer(workers[0], dispute, 0, successors(["a", "b"]))
    _ = answer(workers[0], dispute, 1, successors(["a1", "a2", "a3", "a4"]))
    _ = answer(workers[0], dispute, 2, successors(["b1", "b2", "b3"]))
    replies =
      simulate(only: [], () => tasks.map_index(3, i => workers[i].post("{dispute}/claims", "")))
    expect replies.map(reply => reply.text_at("claims.0.board")).sorted() == ["b1", "b2", "b3"]
  })
}

// Opens a dispute whose proof needs a win after each of `defences` moves, each of which has 256
// equally promising replies. Those are ranked by number, from `defences + 1` on.
fn wide_dispute(defences: Size) -> Text {
  (lister, dispute) = (enrolled("lister"), opened("root", "black"))
  _ = answer(lister, dispute, 0, successors(List.filled_by(defences, i => "{i}")))
  for at in 1..=defences {
    _ = answer(lister, dispute, at, successors(List.filled_by(256, i => "{at}-{i}")))
  }

  dispute
}

// Has a new worker ask for each of `counts`, and returns the positions that each is given. The
// disk is slow, so they all rank the dispute before any of their claims is saved. Each then repeats
// its request, which has to get the same reply.
fn claim_at_once(dispute: Str, counts: [Int]) -> List<List<Int>> {
  workers = List.filled_by(counts.size, i => enrolled("w{i}").with_header("idempotency-key", "k"))
  set_disk_fault(:slow(100ms))
  tasks.map_index(counts.size, i => {
    path = "{dispute}/claims?count={counts[i]}"
    reply = workers[i].post(path, "")
    expect workers[i].post(path, "").body == reply.body
    json.parse(reply.body).at("claims").items().map(given => given.at("position").int())
  })
}

test "seventeen workers who each ask for 64 positions at once all get them" {
  with_server(() => {
    given = claim_at_once(wide_dispute(5), List.filled(17, 64))
    expect given.map(positions => Int(positions.size)) == List.filled(17, 64)
  })
}

type Defences = Int where 1 <= it <= 20
type Crowd = Int where 0 <= it <= 80

test "workers who ask at once get what they would by asking in turn" (
  defences: Defences,
  crowd: Crowd,
  others: [BatchSize; 4],
) {
  set_time_limit(5m)
  with_server(() => {
    counts = List.filled(crowd, 64) + others.map(count => Int(count))
    given = claim_at_once(wide_dispute(defences), counts)

    // In some order, each takes the best that are left, and is short only if that's all of them.
    var next = defences + 1
    end = next + 256 * defences
    turns = List.filled_by(counts.size, i => i).sorted_by(i => given[i].first() else end)
    for i in turns {
      expect given[i] == List.filled_by(min(counts[i], end - next), taken => next + taken)
      next += given[i].size
    }
  })
}

test "a position that's answered while a claim is being ranked is passed over for the next" {
  with_server(() => {
    (ami, bamba, dispute) = (enrolled("ami"), enrolled("bamba"), opened("root"))
    _ = answer(ami, dispute, 0, successors(["a", "b"]))
    expect ami.post("{dispute}/claims", "").text_at("claims.0.board") == "a"
    wait(30m)
    expect queued(dispute) == [1, 2]
    expect ask_during(bamba, dispute, () => report(ami, dispute, 1, verdict("draw"))) == [2]
  })
}

test "a worker holds at most 64 positions, and expired claims don't count" {
  with_server(() => {
    ami = enrolled("ami")
    for _ in 0..64 { expect ask(ami, opened("root")) == [0] }
    dispute = opened("root")
    expect ami.post("{dispute}/claims", "").text_at("error") == "too_many_claims"
    wait(30m)
    expect ask(ami, dispute) == [0]
  })
}

test "a claim needs a worker, and a position that exists" {
  with_server(() => {
    (ami, dispute) = (enrolled("ami"), opened("root"))
    expect analyst().post("{dispute}/claims", "").status() == 403
    expect ami.post("/disputes/nothing/claims", "").status() == 404
    expect claim_by_number(ami, dispute, 1).status() == 404
    expect claim_by_number(ami, dispute, -1).status() == 404
  })
}

test "a request that would pass 64 claims gets none of its positions, but a claim can be renewed" {
  with_server(() => {
    (ami, dispute) = (enrolled("ami"), opened("root"))
    _ = answer(ami, dispute, 0, successors(List.filled_by(65, i => "{i}")))
    expect ask(ami, dispute, 63) == List.filled_by(63, i => i + 1)
    expect is_conflict(ami.post("{dispute}/claims?count=2", ""), "too_many_claims")
    expect queued(dispute) == [64, 65]

    expect ask(ami, dispute) == [64]
    expect claim_by_number(ami, dispute, 1).status() == 200
    expect is_conflict(claim_by_number(ami, dispute, 65), "too_many_claims")
  })
}
