// Positions whose lists of moves differ, and where the majority's list is taken.
import tasks
import server/scenarios { TestClient, kill, start, wait }
import ./scenes {
  analyst, answer, ask, claim_by_number, contested, enrolled, first_suppliers, jobs, opened,
  positions_in, proof_steps, queued, report, send_report, set_witnesses, standing, successors,
  support, verdict, with_server, withdraw_worker,
}

with scenarios

fn three_workers() -> (TestClient, TestClient, TestClient) {
  (enrolled("ami"), enrolled("bamba"), enrolled("coumba"))
}

fn list(worker: TestClient, dispute: Str, at: Int, boards: [Text]) {
  expect answer(worker, dispute, at, successors(boards, prefix: worker.name)).status() == 201
}

fn report_wins(worker: TestClient, dispute: Str, positions: [Int]) {
  for at in positions {
    expect answer(worker, dispute, at, verdict("white_wins")).status() == 201
  }
}

const all_defences: List<Text> = ["a", "b", "missed"]

// Black is to move. Ami lists two defences, and Bamba and Coumba each list those and a third.
fn split(ami: TestClient, bamba: TestClient, coumba: TestClient, witnesses: Int) -> Text {
  dispute = opened("root", "black")
  _ = set_witnesses(dispute, witnesses)
  list(ami, dispute, 0, ["a", "b"])
  for worker in [bamba, coumba] { list(worker, dispute, 0, all_defences) }
  dispute
}

fn expect_three_open_defences(dispute: Str) {
  expect standing(dispute) == ("open", "3") and contested(dispute) == "[0]"
  expect jobs(dispute) == [(1, false), (2, false), (3, false)]
  (shown, tallies) = (analyst().get("{dispute}/positions/0"), analyst().get("{dispute}/workers"))
  expect shown.json_at("is_contested") == "true" and shown.int_at("reports.size") == 3
  for i, name in ["ami", "bamba", "coumba"] {
    expect shown.text_at("reports.{i}.worker") == name
    expect tallies.json_at("workers.{i}")
      == `{"name":"` + name + `","alone":0,"agreed":0,"contested":1}`
  }
}

test "a third opinion settles a position's moves, though the position stays contested" {
  with_server(() => {
    ((ami, bamba, coumba), dispute) = (three_workers(), opened("root", "black"))
    _ = set_witnesses(dispute, 2)
    list(ami, dispute, 0, ["a", "b"])
    list(bamba, dispute, 0, all_defences)
    expect standing(dispute) == ("open", "1") and jobs(dispute) == [(0, true)]

    expect ask(coumba, dispute) == [0]
    reply = send_report(coumba, dispute, 0, successors(["missed", "b", "a"]))
    expect reply.json_at("is_contested") == "true"
    expect_three_open_defences(dispute)
    kill()
    start([])
    expect_three_open_defences(dispute)
  })
}

test "a proof follows the majority's moves, for as long as they have a majority" {
  with_server(() => {
    (ami, bamba, coumba) = three_workers()
    dispute = split(ami, bamba, coumba, witnesses: 1)
    report_wins(ami, dispute, [1, 2])
    expect standing(dispute).0 == "open" and queued(dispute) == [3]
    report_wins(ami, dispute, [3])
    expect standing(dispute).0 == "won" and contested(dispute) == "[0]"
    expect proof_steps(dispute) == [0, 1, 2, 3] and first_suppliers(dispute) == `["bamba","coumba"]`
    proof = analyst().get("{dispute}/proof")
    expect proof.int_at("positions.0.moves.size") == 3
    expect [0, 1, 2].map(i => proof.text_at("positions.0.moves.{i}.move"))
      == ["bamba a", "bamba b", "bamba missed"]

    _ = withdraw_worker("coumba")
    expect standing(dispute).0 == "open"
    list(enrolled("demba"), dispute, 0, all_defences)
    expect standing(dispute).0 == "won" and first_suppliers(dispute) == `["bamba","demba"]`
  })
}

test "two lists of four are no majority, until one of the others is withdrawn" {
  with_server(() => {
    (ami, bamba, coumba) = three_workers()
    dispute = split(ami, bamba, coumba, witnesses: 1)
    report_wins(ami, dispute, [1, 2, 3])
    list(enrolled("demba"), dispute, 0, ["a"])
    expect standing(dispute).0 == "open" and queued(dispute).is_empty()
    _ = withdraw_worker("demba")
    expect standing(dispute).0 == "won"
  })
}

test "a winning move that's only on an outvoted list wins nothing" {
  with_server(() => {
    ((ami, bamba, coumba), dispute) = (three_workers(), opened("root"))
    list(ami, dispute, 0, ["a", "illegal"])
    report_wins(ami, dispute, [2])
    expect standing(dispute).0 == "won"
    for worker in [bamba, coumba] { list(worker, dispute, 0, ["a"]) }
    expect standing(dispute).0 == "open" and queued(dispute) == [1]

    _ = answer(ami, dispute, 1, verdict("draw"))
    expect standing(dispute).0 == "not_won" and proof_steps(dispute) == [0, 1]
    expect analyst().get("{dispute}/positions/2").text_at("status") == "won"
  })
}

test "a majority that finds a repetition refutes a win" {
  with_server(() => {
    ((ami, bamba, coumba), dispute) = (three_workers(), opened("root"))
    for at, board in ["a", "b"] { list(ami, dispute, at, [board]) }
    report_wins(ami, dispute, [2])
    expect standing(dispute).0 == "won"
    for worker in [bamba, coumba] { list(worker, dispute, 1, ["b", "root"]) }
    expect standing(dispute).0 == "not_won" and contested(dispute) == "[1]"
  })
}

test "three lists against one confirm a step that needs two witnesses" {
  with_server(() => {
    (ami, bamba, coumba) = three_workers()
    dispute = split(ami, bamba, coumba, witnesses: 2)
    list(enrolled("demba"), dispute, 0, all_defences)
    for worker in [ami, bamba] { report_wins(worker, dispute, [1, 2, 3]) }
    expect support(dispute) == ("won", true, "0") and queued(dispute).is_empty()
    expect first_suppliers(dispute) == `["bamba","coumba","demba"]`
  })
}

test "an outvoted worker is no witness, and isn't handed that position's check" {
  with_server(() => {
    (ami, bamba, coumba) = three_workers()
    dispute = split(ami, bamba, coumba, witnesses: 3)
    for worker in [ami, bamba, coumba] { report_wins(worker, dispute, [1, 2, 3]) }
    expect support(dispute) == ("won", false, "1") and jobs(dispute) == [(0, true)]
    expect ami.post("{dispute}/claims", "").json_at("claims") == "[]"
    given = enrolled("demba").post("{dispute}/claims", "")
    expect positions_in(given, "claims") == [0]
    expect given.text_at("claims.0.answer_with") == "successors"
  })
}

test "two verdicts don't outvote a third" {
  (most, odd) = each(("white_wins", "draw"), ("draw", "white_wins"))
  with_server(() => {
    ((ami, bamba, coumba), dispute) = (three_workers(), opened("root"))
    for worker in [ami, bamba] { _ = answer(worker, dispute, 0, verdict(most)) }
    _ = answer(coumba, dispute, 0, verdict(odd))
    expect standing(dispute).0 == "open" and contested(dispute) == "[0]"
  })
}

test "two lists against one don't confirm a result that one withdrawal would reopen" {
  with_server(() => {
    (ami, bamba, coumba) = three_workers()
    dispute = split(ami, bamba, coumba, witnesses: 2)
    for worker in [ami, bamba] { report_wins(worker, dispute, [1, 2, 3]) }
    expect support(dispute) == ("won", false, "1") and jobs(dispute) == [(0, true)]

    demba = enrolled("demba")
    expect ask(demba, dispute) == [0]
    list(demba, dispute, 0, all_defences)
    expect support(dispute) == ("won", true, "0")
    _ = withdraw_worker("coumba")
    expect support(dispute) == ("won", false, "1")
    _ = withdraw_worker("demba")
    expect support(dispute) == ("open", false, "null")
  })
}

test "checks go by their witnesses, and neither by their reports nor by their lead" {
  with_server(() => {
    (ami, bamba, coumba) = three_workers()
    dispute = split(ami, bamba, coumba, witnesses: 3)
    report_wins(ami, dispute, [1, 2, 3])
    report_wins(bamba, dispute, [1, 3])
    expect queued(dispute) == [2, 0, 1, 3]
  })
}

test "three lists that arrive together make one majority" {
  with_server(() => {
    (workers, dispute) = (List.filled_by(3, i => enrolled("w{i}")), opened("root", "black"))
    for worker in workers {
      expect claim_by_number(worker, dispute, 0).status() == 200
      wait(30m)
    }

    simulate(only: [], () => {
      _ = tasks.map_index(3, i => {
        body = successors(if i == 0 { ["a", "b"] } else { all_defences })
        report(workers[i], dispute, 0, body)
      })
    })

    expect standing(dispute) == ("open", "3") and first_suppliers(dispute) == `["w1","w2"]`
  })
}

test "a list that races with its worker's withdrawal has no vote" {
  with_server(() => {
    ((ami, bamba, coumba), dispute) = (three_workers(), opened("root", "black"))
    list(ami, dispute, 0, ["a", "b"])
    list(bamba, dispute, 0, all_defences)
    expect claim_by_number(coumba, dispute, 0).status() == 200
    replies = simulate(only: [], () => tasks.map_index(2, i => {
      if i == 0 { return withdraw_worker("coumba") }
      send_report(coumba, dispute, 0, successors(all_defences))
    }))

    expect replies[0].status() == 200 and replies[1].status() is 201 | 401
    expect standing(dispute) == ("open", "1") and first_suppliers(dispute) == "[]"
  })
}
