import server/scenarios
import ./scenes {
  analyst, answer, enrolled, opened, successors, verdict, with_server, withdraw_worker, won_dispute,
}

with scenarios

test "a proof shows the winning line, and who supplied each part" {
  with_server(() => {
    proof = analyst().get("{won_dispute()}/proof")
    expect proof.text_at("status") == "won" and proof.int_at("size") == 3
    expect proof.json_at("positions.0.moves") == `[{"move":"to good","to":2,"status":"won"}]`
    expect proof.json_at("positions.1.supplied_by") == `["ami"]`
    expect proof.text_at("positions.2.board") == "reply"
    expect proof.text_at("positions.2.verdict") == "white_wins"
    expect proof.json_at("positions.2.supplied_by") == `["bamba","coumba"]`
  })
}

test "a withdrawn worker leaves the proof, but stays on the position's record" {
  with_server(() => {
    dispute = won_dispute()
    _ = withdraw_worker("bamba")
    expect analyst().get("{dispute}/proof").json_at("positions.2.supplied_by") == `["coumba"]`
    _ = withdraw_worker("coumba")
    proof = analyst().get("{dispute}/proof")
    expect proof.text_at("status") == "open" and proof.json_at("positions.2.supplied_by") == "[]"

    _ = enrolled("demba").post("{dispute}/claims", "")
    shown = analyst().get("{dispute}/positions/3")
    expect shown.text_at("held_by") == "demba" and shown.int_at("reports.size") == 2
    expect shown.text_at("reports.0.worker") == "bamba"
    expect shown.text_at("reports.0.verdict") == "white_wins"
    expect shown.json_at("reports.0.is_withdrawn") == "true"
  })
}

test "a proof shows neither the verdict nor the moves of a withdrawn worker who came first" {
  with_server(() => {
    (ami, bamba, dispute) = (enrolled("ami"), enrolled("bamba"), opened("root", "black"))
    _ = answer(ami, dispute, 0, successors(["a"], prefix: "wrongly to"))
    _ = answer(ami, dispute, 1, verdict("draw"))
    _ = answer(bamba, dispute, 0, successors(["a", "missed"]))
    for at in [1, 2] { _ = answer(bamba, dispute, at, verdict("white_wins")) }
    _ = withdraw_worker("ami")

    proof = analyst().get("{dispute}/proof")
    expect [0, 1].map(i => proof.text_at("positions.0.moves.{i}.move")) == ["to a", "to missed"]
    expect proof.text_at("positions.1.verdict") == "white_wins"
    for word in ["ami", "wrongly", "draw"] { expect not proof.body.contains(word) }
  })
}
