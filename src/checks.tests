// Handing out positions that have answers, for other workers to check.
import tasks
import server/scenarios { TestClient, kill, start, wait }
import ./scenes {
  analyst, answer, ask, ask_during, claim_by_number, contested, enrolled, give_back, jobs, opened,
  positions_in, queued, report, set_witnesses, small_proof, successors, support, verdict,
  with_server, withdraw_worker,
}

with scenarios

// Gives Ami's answer for a position of the small proof that the worker has claimed.
fn agree(worker: TestClient, dispute: Str, at: Int) {
  report(worker, dispute, at, if at == 0 { successors(["a", "b"]) } else { verdict("white_wins") })
}

test "another worker checks a proof, which is confirmed until a witness is withdrawn" {
  with_server(() => {
    (ami, bamba) = (enrolled("ami"), enrolled("bamba"))
    dispute = small_proof(ami)
    expect support(dispute) == ("won", true, "0") and ask(bamba, dispute).is_empty()

    _ = set_witnesses(dispute, 2)
    expect support(dispute) == ("won", false, "3") and queued(dispute) == [0, 1, 2]
    expect analyst().get("{dispute}/queue?limit=1").json_at("queue")
      == `[{"position":0,"board":"root","to_move":"black","proof_number":null,"is_check":true}]`
    expect ask(ami, dispute).is_empty()
    given = bamba.post("{dispute}/claims?count=3", "")
    expect positions_in(given, "claims") == [0, 1, 2]
    expect [0, 1, 2].map(i => given.text_at("claims.{i}.answer_with"))
      == ["successors", "verdict", "verdict"]
    expect ask(enrolled("coumba"), dispute).is_empty() and ask(bamba, dispute).is_empty()
    expect queued(dispute).is_empty()

    for at in 0..3 { agree(bamba, dispute, at) }
    expect support(dispute) == ("won", true, "0")
    kill()
    start([])
    expect support(dispute) == ("won", true, "0") and queued(dispute).is_empty()
    _ = withdraw_worker("ami")
    expect support(dispute) == ("won", false, "3")
  })
}

test "the steps with the fewest witnesses are checked first" {
  with_server(() => {
    (dispute, bamba) = (small_proof(enrolled("ami")), enrolled("bamba"))
    _ = set_witnesses(dispute, 3)
    _ = answer(bamba, dispute, 0, successors(["a", "b"]))
    expect support(dispute) == ("won", false, "3") and queued(dispute) == [1, 2, 0]
    expect ask(bamba, dispute, 3) == [1, 2]
  })
}

test "a dispute that's confirmed by another proof hands out nothing" {
  with_server(() => {
    (ami, bamba, dispute) = (enrolled("ami"), enrolled("bamba"), opened("root"))
    _ = set_witnesses(dispute, 2)
    for worker in [ami, bamba] { _ = answer(worker, dispute, 0, successors(["a", "b"])) }
    _ = answer(ami, dispute, 1, verdict("white_wins"))
    expect queued(dispute) == [1]
    for worker in [bamba, enrolled("coumba")] {
      _ = answer(worker, dispute, 2, verdict("white_wins"))
    }

    expect queued(dispute).is_empty() and ask(bamba, dispute).is_empty()
  })
}

test "a refutation by repetition is checked, without the defence that it doesn't use" {
  with_server(() => {
    (ami, bamba, dispute) = (enrolled("ami"), enrolled("bamba"), opened("root"))
    _ = set_witnesses(dispute, 2)
    lists = [successors(["a"]), successors(["root", "b"])]
    for at, list in lists { _ = answer(ami, dispute, at, list) }
    expect support(dispute) == ("not_won", false, "2") and queued(dispute) == [0, 1]
    for at, list in lists { _ = answer(bamba, dispute, at, list) }
    expect support(dispute) == ("not_won", true, "0") and queued(dispute).is_empty()
  })
}

test "a draw against a loss is checked only if two witnesses are too few" {
  with_server(() => {
    dispute = opened("root")
    _ = answer(enrolled("ami"), dispute, 0, verdict("draw"))
    _ = answer(enrolled("bamba"), dispute, 0, verdict("black_wins"))
    _ = set_witnesses(dispute, 2)
    expect queued(dispute).is_empty()
    _ = set_witnesses(dispute, 3)
    expect ask(enrolled("coumba"), dispute) == [0]
  })
}

test "a check that disagrees reopens the dispute, and a third opinion that agrees outvotes the first" {
  with_server(() => {
    (ami, bamba, coumba) = (enrolled("ami"), enrolled("bamba"), enrolled("coumba"))
    dispute = small_proof(ami)
    _ = set_witnesses(dispute, 2)
    expect ask(bamba, dispute) == [0]
    report(bamba, dispute, 0, successors(["a", "b", "missed"]))
    expect support(dispute) == ("open", false, "null") and queued(dispute) == [0]
    expect contested(dispute) == "[0]"
    expect analyst().get("{dispute}/queue").json_at("queue.0.is_check") == "true"
    expect ask(ami, dispute).is_empty() and ask(bamba, dispute).is_empty()

    expect ask(coumba, dispute) == [0]
    report(coumba, dispute, 0, successors(["a", "b", "missed"]))
    expect support(dispute) == ("open", false, "null") and queued(dispute) == [3]

    _ = withdraw_worker("ami")
    expect queued(dispute) == [1, 2, 3]
    expect not analyst().get("{dispute}/queue").contains(`"is_check":true`)
  })
}

test "a third opinion goes ahead of the most promising position, unless one witness is enough" {
  with_server(() => {
    (ami, coumba, dispute) = (enrolled("ami"), enrolled("coumba"), opened("root"))
    _ = answer(ami, dispute, 0, successors(["a", "b"]))
    _ = answer(ami, dispute, 1, verdict("white_wins"))
    _ = answer(enrolled("bamba"), dispute, 1, verdict("draw"))
    expect queued(dispute) == [2]

    _ = set_witnesses(dispute, 2)
    queue = analyst().get("{dispute}/queue")
    expect positions_in(queue, "queue") == [1, 2]
    expect [0, 1].map(i => queue.json_at("queue.{i}.proof_number")) == ["null", "1"]
    expect [0, 1].map(i => queue.json_at("queue.{i}.is_check")) == ["true", "false"]
    expect positions_in(analyst().get("{dispute}/queue?limit=1"), "queue") == [1]

    expect ask(ami, dispute) == [2] and ask(coumba, dispute, 2) == [1]
    report(coumba, dispute, 1, verdict("white_wins"))
    expect support(dispute).0 == "open" and contested(dispute) == "[1]"
  })
}

test "a third opinion is handed out even where no proof could use it" {
  with_server(() => {
    (ami, dispute) = (enrolled("ami"), opened("root"))
    _ = set_witnesses(dispute, 2)
    _ = answer(ami, dispute, 0, successors(["a", "b"]))
    _ = answer(ami, dispute, 1, successors(["a1", "a2"]))
    _ = answer(ami, dispute, 3, verdict("draw"))
    _ = answer(ami, dispute, 4, successors(["x"]))
    _ = answer(enrolled("bamba"), dispute, 4, successors(["y"]))
    expect analyst().get("{dispute}/positions/1").text_at("status") == "not_won"
    expect support(dispute).0 == "open" and jobs(dispute) == [(4, true), (2, false)]
    expect ask(enrolled("coumba"), dispute) == [4] and ask(ami, dispute) == [2]
  })
}

test "a check that makes it two lists against two is followed by another" {
  with_server(() => {
    (ami, bamba, dispute) = (enrolled("ami"), enrolled("bamba"), opened("root"))
    (coumba, demba, fatou) = (enrolled("coumba"), enrolled("demba"), enrolled("fatou"))
    (both, just_x) = (successors(["x", "y"]), successors(["x"]))
    _ = set_witnesses(dispute, 2)
    _ = answer(ami, dispute, 0, both)
    for worker in [ami, bamba] { _ = answer(worker, dispute, 1, verdict("white_wins")) }
    for (worker, list) in [(bamba, just_x), (coumba, both), (demba, just_x)] {
      expect ask(worker, dispute) == [0]
      report(worker, dispute, 0, list)
    }

    expect support(dispute).0 == "open" and queued(dispute) == [0]
    expect analyst().get("{dispute}/queue").json_at("queue.0.is_check") == "true"
    for worker in [ami, bamba, coumba, demba] { expect ask(worker, dispute).is_empty() }
    given = fatou.post("{dispute}/claims", "")
    expect positions_in(given, "claims") == [0]
    expect given.text_at("claims.0.answer_with") == "successors"
    report(fatou, dispute, 0, both)
    expect support(dispute) == ("won", false, "1")
  })
}

test "three lists that all differ are handed out again, but three verdicts aren't" {
  with_server(() => {
    dispute = opened("root")
    _ = answer(enrolled("lister"), dispute, 0, successors(["a", "b", "c"]))
    for (name, said) in [("ami", "white_wins"), ("bamba", "draw"), ("coumba", "draw")] {
      worker = enrolled(name)
      _ = answer(worker, dispute, 1, verdict(said))
      _ = answer(worker, dispute, 3, successors([name]))
    }

    expect queued(dispute) == [2]
    _ = set_witnesses(dispute, 2)
    expect queued(dispute) == [3, 2]

    demba = enrolled("demba")
    expect ask(demba, dispute) == [3]
    give_back(demba, dispute, 3)
    expect ask(demba, dispute, 2) == [2]
  })
}

test "a worker gets the checks that come after more than a shortlist of its own reports" {
  set_time_limit(2m)
  with_server(() => {
    (ami, bamba, dispute) = (enrolled("ami"), enrolled("bamba"), opened("0"))
    for at in 0..1_499 { _ = answer(ami, dispute, at, successors(["{at + 1}"])) }
    _ = answer(bamba, dispute, 1_499, verdict("white_wins"))
    expect set_witnesses(dispute, 2).int_at("unchecked") == 1_500
    expect ask(ami, dispute, 64) == [1_499]
    expect ask(bamba, dispute, 64) == List.filled_by(64, at => Int(at))
    expect bamba.post("{dispute}/claims", "").text_at("error") == "too_many_claims"
  })
}

test "a check that's given back isn't handed to that worker again, but one that expires is" {
  with_server(() => {
    (dispute, bamba, coumba) = (small_proof(enrolled("ami")), enrolled("bamba"), enrolled("coumba"))
    _ = set_witnesses(dispute, 2)
    expect ask(bamba, dispute, 3) == [0, 1, 2]
    give_back(bamba, dispute, 1)
    for at in [0, 2] { agree(bamba, dispute, at) }
    expect ask(bamba, dispute).is_empty()
    kill()
    start([])
    expect ask(bamba, dispute).is_empty() and queued(dispute) == [1]

    expect ask(coumba, dispute) == [1]
    wait(30m)
    expect ask(coumba, dispute) == [1]
    give_back(coumba, dispute, 1)
    expect ask(coumba, dispute).is_empty()
    _ = answer(bamba, dispute, 1, verdict("white_wins"))
    expect support(dispute) == ("won", true, "0")
  })
}

test "giving back a position that has no answer doesn't rule out checking it" {
  said = each("draw", "white_wins")
  with_server(() => {
    (bamba, dispute) = (enrolled("bamba"), opened("root"))
    _ = set_witnesses(dispute, 2)
    expect ask(bamba, dispute) == [0]
    give_back(bamba, dispute, 0)
    _ = answer(enrolled("ami"), dispute, 0, verdict(said))
    given = bamba.post("{dispute}/claims", "")
    expect positions_in(given, "claims") == [0]
    expect given.text_at("claims.0.answer_with") == "verdict"
  })
}

test "a second opinion that's given back, even late, rules out checks but not a first answer" {
  with_server(() => {
    (bamba, dispute) = (enrolled("bamba"), opened("root"))
    _ = answer(enrolled("ami"), dispute, 0, verdict("draw"))
    _ = claim_by_number(bamba, dispute, 0)
    wait(1h)
    give_back(bamba, dispute, 0)
    _ = set_witnesses(dispute, 2)
    expect ask(bamba, dispute).is_empty()

    _ = withdraw_worker("ami")
    expect ask(bamba, dispute) == [0]
    wait(30m)
    for (name, said) in [("coumba", "draw"), ("demba", "white_wins")] {
      _ = answer(enrolled(name), dispute, 0, verdict(said))
      expect queued(dispute) == [0] and ask(bamba, dispute).is_empty()
    }

    give_back(bamba, dispute, 0)
  })
}

test "workers who ask at once each get another check" {
  with_server(() => {
    dispute = small_proof(enrolled("ami"))
    _ = set_witnesses(dispute, 5)
    workers = List.filled_by(4, i => enrolled("w{i}"))
    given = simulate(only: [], () => tasks.map_index(4, i => ask(workers[i], dispute)))
    expect given.sorted() == [[], [0], [1], [2]]
  })
}

test "a check that's done while a claim is being ranked is passed over for the next" {
  // With three witnesses it still needs doing, but not by the worker who has just done it.
  (witnesses, is_own_report) = each((2, false), (3, true))
  with_server(() => {
    (dispute, bamba) = (small_proof(enrolled("ami")), enrolled("bamba"))
    _ = set_witnesses(dispute, witnesses)
    expect ask(bamba, dispute) == [0]
    wait(30m)
    asker = if is_own_report { bamba } else { enrolled("coumba") }
    expect ask_during(asker, dispute, () => agree(bamba, dispute, 0)) == [1]
  })
}

test "no check is handed out if the witnesses go down to 1 while a claim is being ranked" {
  is_contested = each(false, true)
  with_server(() => {
    (dispute, coumba) = (small_proof(enrolled("ami")), enrolled("coumba"))
    if is_contested { _ = answer(enrolled("bamba"), dispute, 1, verdict("draw")) }
    _ = set_witnesses(dispute, 2)
    expect queued(dispute).size == if is_contested { 1 } else { 3 }
    expect ask_during(coumba, dispute, () => { _ = set_witnesses(dispute, 1) }).is_empty()
  })
}
