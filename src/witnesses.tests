// How many witnesses a dispute needs, and when that makes its result confirmed.
import server/scenarios { kill, start }
import ./scenes { analyst, enrolled, new_dispute, set_witnesses, small_proof, with_server }

with scenarios

test "a dispute needs one witness until an analyst asks for more" {
  with_server(() => {
    expect analyst().post("/disputes", new_dispute("a")).int_at("witnesses") == 1
    dispute = small_proof(enrolled("ami"))
    for witnesses in [5, 1, 2] {
      reply = set_witnesses(dispute, witnesses)
      expect reply.status() == 200 and reply.int_at("witnesses") == witnesses
      expect reply.body == analyst().get(dispute).body
    }

    kill()
    start([])
    listed = analyst().get("/disputes")
    expect [0, 1].map(i => listed.int_at("disputes.{i}.witnesses")) == [1, 2]
  })
}

test "witnesses are from 1 to 5, for a dispute that exists, and a worker can't set them" {
  with_server(() => {
    ami = enrolled("ami")
    dispute = small_proof(ami)
    for value in ["0", "6", "-1", "2.5", `"2"`, "null", "true"] {
      expect analyst().put("{dispute}/witnesses", `{"witnesses":` + value + "}").status() == 400
    }

    expect analyst().put("{dispute}/witnesses", `{}`).status() == 400
    expect set_witnesses("/disputes/nothing", 2).status() == 404
    expect ami.put("{dispute}/witnesses", `{"witnesses":2}`).status() == 403
    expect analyst().get(dispute).int_at("witnesses") == 1
  })
}

test "changing the witnesses ends that dispute's cursors, even if they're changed back" {
  with_server(() => {
    ami = enrolled("ami")
    (dispute, other) = (small_proof(ami), small_proof(ami))
    second_page = "{dispute}/proof?from={analyst().get("{dispute}/proof?limit=1").text_at("next")}"
    _ = set_witnesses(dispute, 1)
    _ = set_witnesses(other, 2)
    expect analyst().get(second_page).status() == 200

    for witnesses in [2, 1] {
      _ = set_witnesses(dispute, witnesses)
      reply = analyst().get(second_page)
      expect reply.status() == 409 and reply.text_at("error") == "proof_changed"
    }
  })
}
