import server/scenarios { wait }
import ./scenes {
  analyst, answer, ask, claim_by_number, contested, enrolled, is_conflict, named_successors, opened,
  positions_in, send_report, standing, successors, verdict, with_server,
}

with scenarios

test "a win is proved by one move, once every defence to it has lost" {
  with_server(() => {
    (ami, dispute) = (enrolled("ami"), opened("root"))
    _ = answer(ami, dispute, 0, successors(["a", "b"]))
    _ = answer(ami, dispute, 1, successors(["a1", "a2", "a3"]))
    _ = answer(ami, dispute, 2, successors(["b1", "b2"]))
    expect standing(dispute) == ("open", "2")

    batch = ami.post("{dispute}/claims?count=3", "")
    expect [0, 1, 2].map(i => batch.text_at("claims.{i}.board")) == ["b1", "b2", "a1"]
    expect batch.text_at("claims.0.to_move") == "white"
    scenes.report(ami, dispute, 6, verdict("white_wins"))
    expect standing(dispute) == ("open", "1")
    scenes.report(ami, dispute, 7, verdict("white_wins"))
    expect standing(dispute) == ("won", "0")
    expect ami.post("{dispute}/claims", "").int_at("claims.size") == 0
  })
}

test "two move orders share one position, and one verdict serves both" {
  with_server(() => {
    (ami, dispute) = (enrolled("ami"), opened("root", "black"))
    _ = answer(ami, dispute, 0, successors(["a", "b"]))
    for at in [1, 2] { _ = answer(ami, dispute, at, successors(["same"])) }
    shown = analyst().get(dispute)
    expect shown.int_at("positions") == 4
    expect shown.int_at("open_needed") == 1 and shown.int_at("proof_number") == 2
    _ = answer(ami, dispute, 3, verdict("white_wins"))
    expect standing(dispute) == ("won", "0")
  })
}

test "a board is another position when the other side is to move, and repeating it is no win" {
  with_server(() => {
    (ami, dispute) = (enrolled("ami"), opened("root"))
    _ = answer(ami, dispute, 0, successors(["root"]))
    expect standing(dispute) == ("open", "1")
    _ = answer(ami, dispute, 1, successors(["root"]))
    expect standing(dispute) == ("not_won", "null")
    expect analyst().get(dispute).int_at("positions") == 2
  })
}

test "a report needs a claim, though it may be late, and is made once" {
  with_server(() => {
    (ami, bamba, dispute) = (enrolled("ami"), enrolled("bamba"), opened("root"))
    _ = ami.post("{dispute}/claims", "")
    expect send_report(bamba, dispute, 0, verdict("draw")).text_at("error") == "not_claimed"
    wait(48h)
    _ = bamba.post("{dispute}/claims", "")
    for worker in [ami, bamba] {
      expect send_report(worker, dispute, 0, verdict("draw")).json_at("is_contested") == "false"
    }

    expect send_report(ami, dispute, 0, verdict("white_wins")).text_at("error")
      == "already_reported"
    expect claim_by_number(ami, dispute, 0).text_at("error") == "already_reported"
    expect standing(dispute) == ("not_won", "null")
  })
}

test "a late report decides the form, even for the worker who now holds the position" {
  with_server(() => {
    (ami, bamba, dispute) = (enrolled("ami"), enrolled("bamba"), opened("root"))
    expect ask(ami, dispute) == [0]
    wait(30m)
    given = bamba.post("{dispute}/claims", "")
    expect positions_in(given, "claims") == [0] and not given.contains("answer_with")

    scenes.report(ami, dispute, 0, successors(["x"]))
    expect is_conflict(send_report(bamba, dispute, 0, verdict("white_wins")), "other_form")
    shown = analyst().get("{dispute}/positions/0")
    expect shown.int_at("reports.size") == 1 and shown.text_at("reports.0.worker") == "ami"
    expect standing(dispute).0 == "open"
  })
}

test "a second opinion that disagrees reopens a position, which isn't handed out again" {
  with_server(() => {
    (ami, bamba, dispute) = (enrolled("ami"), enrolled("bamba"), opened("root"))
    _ = answer(ami, dispute, 0, verdict("white_wins"))
    expect claim_by_number(bamba, dispute, 0).text_at("answer_with") == "verdict"
    expect answer(bamba, dispute, 0, successors(["a"])).text_at("error") == "other_form"
    expect answer(bamba, dispute, 0, verdict("draw")).json_at("is_contested") == "true"
    expect standing(dispute) == ("open", "1")
    expect contested(dispute) == "[0]"
    expect analyst().get(dispute).int_at("positions") == 1
    expect enrolled("coumba").post("{dispute}/claims", "").int_at("claims.size") == 0
  })
}

test "a report has a verdict or some successors, and not both" {
  with_server(() => {
    (ami, dispute) = (enrolled("ami"), opened("root", "black"))
    both = `{"verdict":"draw","successors":[{"move":"a","board":"a"}]}`
    too_many = successors(List.filled_by(257, i => "{i}"))
    for body in [`{}`, both, successors([]), too_many, verdict("won")] {
      expect answer(ami, dispute, 0, body).status() == 400
    }

    expect standing(dispute) == ("open", "1")
  })
}

test "a move's name has at most 64 bytes" {
  with_server(() => {
    (ami, dispute) = (enrolled("ami"), opened("root"))
    for (size, status) in [(33, 400), (32, 201)] {
      expect answer(ami, dispute, 0, named_successors([("é".repeat(size), "a")])).status() == status
    }
  })
}
