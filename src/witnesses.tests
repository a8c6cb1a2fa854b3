// How many witnesses a dispute needs, and when that makes its result confirmed.
import server/scenarios { kill, start }
import ./scenes {
  analyst, answer, enrolled, new_dispute, opened, proof_steps, set_witnesses, small_proof,
  successors, support, verdict, with_server, withdraw_worker,
}

with scenarios

test "a dispute needs one witness until an analyst asks for more" {
  with_server(() => {
    expect analyst().post("/disputes", new_dispute("a")).int_at("witnesses") == 1
    dispute = small_proof(enrolled("ami"))
    for witnesses in [5, 1, 2] {
      reply = set_witnesses(dispute, witnesses)
      expect reply.status() == 200 and reply.int_at("witnesses") == witnesses
      expect reply.body == analyst().get(dispute).body
    }

    kill()
    start([])
    listed = analyst().get("/disputes")
    expect [0, 1].map(i => listed.int_at("disputes.{i}.witnesses")) == [1, 2]
  })
}

test "witnesses are from 1 to 5, for a dispute that exists, and a worker can't set them" {
  with_server(() => {
    ami = enrolled("ami")
    dispute = small_proof(ami)
    for value in ["0", "6", "-1", "2.5", `"2"`, "null", "true"] {
      expect analyst().put("{dispute}/witnesses", `{"witnesses":` + value + "}").status() == 400
    }

    expect analyst().put("{dispute}/witnesses", `{}`).status() == 400
    expect set_witnesses("/disputes/nothing", 2).status() == 404
    expect ami.put("{dispute}/witnesses", `{"witnesses":2}`).status() == 403
    expect analyst().get(dispute).int_at("witnesses") == 1
  })
}

test "changing the witnesses ends that dispute's cursors, even if they're changed back" {
  with_server(() => {
    ami = enrolled("ami")
    (dispute, other) = (small_proof(ami), small_proof(ami))
    second_page = "{dispute}/proof?from={analyst().get("{dispute}/proof?limit=1").text_at("next")}"
    _ = set_witnesses(dispute, 1)
    _ = set_witnesses(other, 2)
    expect analyst().get(second_page).status() == 200

    for witnesses in [2, 1] {
      _ = set_witnesses(dispute, witnesses)
      reply = analyst().get(second_page)
      expect reply.status() == 409 and reply.text_at("error") == "proof_changed"
    }
  })
}

test "a confirmed result is shown by a proof that has no unchecked step" {
  with_server(() => {
    (ami, bamba, dispute) = (enrolled("ami"), enrolled("bamba"), opened("root"))
    _ = set_witnesses(dispute, 2)
    for worker in [ami, bamba] { _ = answer(worker, dispute, 0, successors(["a", "b"])) }
    expect support(dispute) == ("open", false, "null")
    _ = answer(ami, dispute, 1, verdict("white_wins"))
    expect support(dispute) == ("won", false, "1")

    for worker in [bamba, enrolled("coumba")] {
      _ = answer(worker, dispute, 2, verdict("white_wins"))
    }

    expect support(dispute) == ("won", true, "0") and proof_steps(dispute) == [0, 2]
    cursor = analyst().get("{dispute}/proof?limit=1").text_at("next")
    _ = set_witnesses(dispute, 1)
    expect analyst().get("{dispute}/proof?from={cursor}").text_at("error") == "proof_changed"
    expect proof_steps(dispute) == [0, 1]
  })
}

test "a result that isn't confirmed keeps its usual proof, even through a part that is" {
  with_server(() => {
    (ami, bamba, dispute) = (enrolled("ami"), enrolled("bamba"), opened("root", "black"))
    _ = answer(ami, dispute, 0, successors(["only"]))
    for worker in [ami, bamba] {
      _ = answer(worker, dispute, 1, successors(["a", "b"]))
      _ = answer(worker, dispute, 3, verdict("white_wins"))
    }

    _ = answer(ami, dispute, 2, verdict("white_wins"))
    _ = set_witnesses(dispute, 2)
    expect support(dispute) == ("won", false, "2") and proof_steps(dispute) == [0, 1, 2]
    expect proof_steps(dispute, start: 1) == [1, 3]
  })
}

test "a draw and a loss are two witnesses against the win, until one is withdrawn" {
  with_server(() => {
    dispute = opened("root")
    _ = answer(enrolled("ami"), dispute, 0, verdict("draw"))
    _ = answer(enrolled("bamba"), dispute, 0, verdict("black_wins"))
    expect set_witnesses(dispute, 3).int_at("unchecked") == 1
    expect set_witnesses(dispute, 2).json_at("contested") == "[0]"
    expect support(dispute) == ("not_won", true, "0")
    _ = withdraw_worker("ami")
    expect support(dispute) == ("not_won", false, "1")
  })
}
