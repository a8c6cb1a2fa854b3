// Positions whose verdicts differ, though none is a win for the dispute's winner.
import server/scenarios { kill, start }
import ./scenes {
  analyst, answer, contested, enrolled, opened, proof_steps, queued, standing, successors, verdict,
  with_server, withdraw_worker,
}

with scenarios

fn expect_refuted_at_once(dispute: Str, shown_verdict: Str, supplied_by: Str) {
  expect standing(dispute) == ("not_won", "null")
  expect analyst().get(dispute).json_at("open_needed") == "null"
  proof = analyst().get("{dispute}/proof")
  expect proof.text_at("status") == "not_won" and proof.int_at("size") == 1
  expect proof.text_at("positions.0.verdict") == shown_verdict
  expect proof.json_at("positions.0.supplied_by") == supplied_by
}

test "a loss and a draw refute a win, on the word of the worker who said draw" {
  with_server(() => {
    dispute = opened("root")
    _ = answer(enrolled("ami"), dispute, 0, verdict("black_wins"))
    expect answer(enrolled("bamba"), dispute, 0, verdict("draw")).json_at("is_contested") == "true"
    expect_refuted_at_once(dispute, "draw", `["bamba"]`)
    expect contested(dispute) == "[0]"

    kill()
    start([])
    expect_refuted_at_once(dispute, "draw", `["bamba"]`)
    expect contested(dispute) == "[0]"
    expect analyst().get("/disputes").json_at("disputes.0") == analyst().get(dispute).body
    shown = analyst().get("{dispute}/positions/0")
    expect shown.text_at("status") == "not_won" and shown.json_at("is_contested") == "true"
    expect [0, 1].map(i => shown.text_at("reports.{i}.verdict")) == ["black_wins", "draw"]

    _ = withdraw_worker("bamba")
    expect_refuted_at_once(dispute, "black_wins", `["ami"]`)
    expect contested(dispute) == "[]"
  })
}

test "one verdict for the winner keeps a position open, until its worker is withdrawn" {
  with_server(() => {
    dispute = opened("root")
    for (name, said) in [("ami", "draw"), ("bamba", "black_wins"), ("coumba", "white_wins")] {
      _ = answer(enrolled(name), dispute, 0, verdict(said))
    }

    expect standing(dispute) == ("open", "1") and contested(dispute) == "[0]"
    expect enrolled("demba").post("{dispute}/claims", "").json_at("claims") == "[]"
    _ = withdraw_worker("coumba")
    expect_refuted_at_once(dispute, "draw", `["ami"]`)
    expect contested(dispute) == "[0]"
  })
}

test "in a dispute about Black, it's a win for White that denies the win" {
  with_server(() => {
    (ami, bamba) = (enrolled("ami"), enrolled("bamba"))
    for (said, status) in [("white_wins", "not_won"), ("black_wins", "open")] {
      dispute = opened("root", winner: "black")
      _ = answer(ami, dispute, 0, verdict("draw"))
      _ = answer(bamba, dispute, 0, verdict(said))
      expect standing(dispute).0 == status and contested(dispute) == "[0]"
    }
  })
}

test "a defence that's either a draw or a win for the defender refutes the dispute" {
  with_server(() => {
    (ami, dispute) = (enrolled("ami"), opened("root", "black"))
    _ = answer(ami, dispute, 0, successors(["a", "b"]))
    _ = answer(ami, dispute, 1, verdict("draw"))
    _ = answer(enrolled("bamba"), dispute, 1, verdict("black_wins"))
    expect standing(dispute) == ("not_won", "null") and contested(dispute) == "[1]"
    expect queued(dispute).is_empty()
    expect proof_steps(dispute) == [0, 1]
  })
}

test "a move that's either a draw or a loss leaves the winner's other moves to try" {
  with_server(() => {
    (ami, dispute) = (enrolled("ami"), opened("root"))
    _ = answer(ami, dispute, 0, successors(["a", "b"]))
    _ = answer(ami, dispute, 1, verdict("draw"))
    _ = answer(enrolled("bamba"), dispute, 1, verdict("black_wins"))
    expect standing(dispute) == ("open", "1") and contested(dispute) == "[1]"
    expect queued(dispute) == [2]
    expect proof_steps(dispute) == [0, 2]

    _ = answer(ami, dispute, 2, verdict("white_wins"))
    expect standing(dispute) == ("won", "0") and contested(dispute) == "[1]"
  })
}
