import codec
import sha256
import tasks
import server/scenarios {
  TestClient, anonymous, as_user, checkpoint, count_writes_containing, kill, start,
}
import ./scenes {
  analyst, answer, ask, claim_by_number, enrolled, first_suppliers, give_back, new_dispute, opened,
  rekeyed, replace_key, send_report, set_witnesses, standing, successors, support, verdict,
  with_server, withdraw_worker,
}

with scenarios

test "a worker's key signs them in, but not as an analyst, until it's revoked" {
  with_server(() => {
    ami = enrolled("ami")
    kill()
    start([])
    expect ami.post("/disputes", new_dispute("a")).status() == 403
    expect ami.post("/workers", `{"name":"twin"}`).status() == 403
    expect analyst().get("/workers").json_at("workers.0.has_key") == "true"

    expect analyst().delete("/workers/ami/key").status() == 204
    expect ami.get("/workers").status() == 401
    expect analyst().get("/workers").json_at("workers.0.has_key") == "false"
    expect analyst().delete("/workers/nobody/key").status() == 404
  })
}

test "a key is shown once, and neither it nor its hash is in any other reply or in the log" {
  with_server(() => {
    since = checkpoint()
    retrying = analyst().with_header("idempotency-key", "k")
    enrolment = retrying.post("/workers", `{"name":"ami"}`)
    key = enrolment.text_at("key")
    hash = codec.hex(sha256.sha256(key))
    expect anonymous().with_header("authorization", "Bearer {hash}").get("/disputes").status()
      == 401

    (ami, bamba) = (as_user("ami").with_login(enrolment, token_at: "key"), enrolled("bamba"))
    dispute = opened("root")
    var replies: List<scenarios.Reply> = [
      retrying.post("/workers", `{"name":"ami"}`),
      analyst().post("/workers", `{"name":"ami"}`),
      answer(ami, dispute, 0, successors(["a", "b"])),
      ami.post("{dispute}/claims", ""),
      claim_by_number(bamba, dispute, 1),
      answer(bamba, dispute, 0, verdict("draw")),
    ]

    for client in [analyst(), ami, bamba, anonymous()] {
      for path in ["/workers", "/disputes"] { replies.push(client.get(path)) }
      for path in ["", "/proof", "/queue", "/workers", "/positions/0", "/positions/1"] {
        replies.push(client.get("{dispute}{path}"))
      }
    }

    replies += [withdraw_worker("ami"), ami.get(dispute)]
    for secret in [key, hash] {
      expect not replies.any(reply => reply.contains(secret))
      expect since.places_reached(secret).is_empty()
    }

    expect count_writes_containing(key) == 0 and count_writes_containing(hash) > 0
  })
}

test "workers are listed in pages, by name" {
  with_server(() => {
    for name in ["coumba", "ami", "bamba"] { _ = enrolled(name) }
    first = analyst().get("/workers?limit=2")
    expect first.text_at("workers.0.name") == "ami" and first.int_at("workers.size") == 2
    second = analyst().get("/workers?limit=2&from={first.text_at("next")}")
    expect second.text_at("workers.0.name") == "coumba" and second.json_at("next") == "null"
  })
}

test "a worker's name is plain, and is never given to another" {
  with_server(() => {
    _ = enrolled("ami")
    _ = analyst().delete("/workers/ami/key")
    expect analyst().post("/workers", `{"name":"ami"}`).text_at("error") == "name_taken"
    for name in ["", "Ami", "a/b", ".."] {
      expect analyst().post("/workers", "\{\"name\":\"{name}\"}").status() == 400
    }
  })
}

test "a worker's name has at most 40 characters, and a withdrawal's reason at most 1,000" {
  with_server(() => {
    for (size, status) in [(40, 201), (41, 400)] {
      body = json.object().put("name", "a".repeat(size)).finish()
      expect analyst().post("/workers", body).status() == status
    }

    ami = enrolled("ami")
    expect withdraw_worker("ami", reason: "é".repeat(1_001)).status() == 400
    expect ami.get("/disputes").status() == 200
    expect withdraw_worker("ami", reason: "é".repeat(1_000)).status() == 200
  })
}

test "a worker and an analyst of the same name are different callers" {
  with_server(() => {
    (worker, dispute) = (enrolled("awa"), opened("root"))
    _ = answer(worker, dispute, 0, verdict("white_wins"))
    expect worker.get("{dispute}/proof").status() == 403
    expect first_suppliers(dispute) == `["awa"]`

    _ = withdraw_worker("awa")
    expect worker.get(dispute).status() == 401 and standing(dispute).0 == "open"
  })
}

test "a worker who has only lost their key is still believed, until they're withdrawn" {
  with_server(() => {
    (bamba, dispute) = (enrolled("bamba"), opened("root"))
    _ = answer(enrolled("ami"), dispute, 0, verdict("white_wins"))
    expect analyst().delete("/workers/ami/key").status() == 204
    expect standing(dispute).0 == "won"
    expect answer(bamba, dispute, 0, successors(["a"])).text_at("error") == "other_form"

    expect withdraw_worker("ami").text_at("withdrawal.reason") == "It misses backward captures."
    expect standing(dispute).0 == "open"
    expect answer(bamba, dispute, 0, successors(["a"])).status() == 201
  })
}

test "a withdrawal reopens what rested on the worker, in every dispute, and is final" {
  with_server(() => {
    (ami, faulty) = (enrolled("ami"), enrolled("faulty"))
    disputes = [opened("root"), opened("root")]
    for i, dispute in disputes {
      _ = answer(ami, dispute, 0, successors(["a"]))
      _ = answer(faulty, dispute, 1, verdict(if i == 0 { "white_wins" } else { "draw" }))
    }

    expect standing(disputes[0]).0 == "won" and standing(disputes[1]).0 == "not_won"
    expect withdraw_worker("faulty").text_at("withdrawal.by") == "awa"
    for dispute in disputes {
      expect standing(dispute) == ("open", "1")
      expect faulty.post("{dispute}/claims", "").status() == 401
      expect ami.post("{dispute}/claims", "").text_at("claims.0.board") == "a"
    }

    expect withdraw_worker("faulty").text_at("error") == "already_withdrawn"
    expect analyst().delete("/workers/faulty/key").status() == 204
    expect withdraw_worker("nobody").status() == 404
  })
}

test "a win stands while another move or another worker supports it" {
  with_server(() => {
    dispute = opened("root")
    _ = answer(enrolled("ami"), dispute, 0, successors(["a", "b"]))
    for (name, at) in [("one", 1), ("two", 2), ("three", 2)] {
      _ = answer(enrolled(name), dispute, at, verdict("white_wins"))
    }

    for (name, status) in [("one", "won"), ("two", "won"), ("three", "open")] {
      _ = withdraw_worker(name)
      expect standing(dispute).0 == status
    }
  })
}

test "two wins on a cycle don't hold each other up once their verdict is withdrawn" {
  with_server(() => {
    (ami, dispute) = (enrolled("ami"), opened("root"))
    _ = answer(ami, dispute, 0, successors(["around", "out"]))
    _ = answer(ami, dispute, 1, successors(["root"]))
    _ = answer(enrolled("faulty"), dispute, 2, verdict("white_wins"))
    expect standing(dispute).0 == "won"
    _ = withdraw_worker("faulty")
    expect standing(dispute).0 == "open"
  })
}

test "a withdrawn list of moves is asked for again, and others' work below it is reused" {
  with_server(() => {
    (ami, dispute) = (enrolled("ami"), opened("root", "black"))
    _ = answer(enrolled("faulty"), dispute, 0, successors(["a"]))
    _ = answer(ami, dispute, 1, verdict("white_wins"))
    expect standing(dispute).0 == "won"
    _ = withdraw_worker("faulty")
    expect ami.post("{dispute}/claims", "").text_at("claims.0.board") == "root"
    _ = answer(ami, dispute, 0, successors(["missed", "a"]))
    expect standing(dispute) == ("open", "1")
    expect ami.post("{dispute}/claims", "").text_at("claims.0.board") == "missed"
  })
}

test "a report that races with its worker's withdrawal never counts" {
  with_server(() => {
    (faulty, dispute) = (enrolled("faulty"), opened("root"))
    _ = faulty.post("{dispute}/claims", "")
    replies = simulate(only: [], () => tasks.map_index(2, i => {
      if i == 0 { return withdraw_worker("faulty") }
      send_report(faulty, dispute, 0, verdict("white_wins"))
    }))

    expect replies[0].status() == 200 and replies[1].status() is 201 | 401
    expect standing(dispute) == ("open", "1")
    expect analyst().get("{dispute}/queue").int_at("queue.size") == 1
  })
}

test "a worker with a new key is still one witness" {
  with_server(() => {
    (lost, bamba) = (enrolled("ami"), enrolled("bamba"))
    (dispute, other) = (opened("root"), opened("other"))
    _ = set_witnesses(dispute, 2)
    _ = answer(lost, dispute, 0, verdict("white_wins"))
    expect ask(lost, other) == [0]

    expect bamba.post("/workers/ami/key", "").status() == 403
    ami = rekeyed("ami")
    expect lost.get(dispute).status() == 401
    expect analyst().get("{other}/positions/0").json_at("held_by") == "null"
    expect send_report(ami, other, 0, verdict("draw")).text_at("error") == "not_claimed"
    expect ask(ami, dispute).is_empty() and support(dispute) == ("won", false, "1")

    expect analyst().delete("/workers/ami/key").status() == 204
    back = rekeyed("ami")
    expect back.get(dispute).status() == 200
    kill()
    start([])
    expect [lost, ami, back].map(worker => worker.get(dispute).status()) == [401, 401, 200]

    _ = withdraw_worker("ami")
    refused = replace_key("ami")
    expect refused.status() == 409 and refused.text_at("error") == "already_withdrawn"
    expect replace_key("nobody").status() == 404
  })
}

test "a new key is shown once, and a repeat of the request leaves it working" {
  with_server(() => {
    (_, since) = (enrolled("ami"), checkpoint())
    retrying = analyst().with_header("idempotency-key", "k")
    reply = retrying.post("/workers/ami/key", "")
    expect reply.text_at("name") == "ami" and reply.json_at("has_key") == "true"
    key = reply.text_at("key")
    others = [retrying.post("/workers/ami/key", ""), analyst().get("/workers")]
    expect as_user("ami").with_login(reply, token_at: "key").get("/disputes").status() == 200
    for secret in [key, codec.hex(sha256.sha256(key))] {
      expect not others.any(other => other.contains(secret))
      expect since.places_reached(secret).is_empty()
    }

    expect count_writes_containing(key) == 0
  })
}

test "a claim that races with a new key is never left standing" {
  with_server(() => {
    (lost, dispute) = (enrolled("ami"), opened("root"))
    replies = simulate(only: [], () => tasks.map_index(2, i => {
      if i == 0 { replace_key("ami") } else { lost.post("{dispute}/claims", "") }
    }))

    expect replies[0].status() == 201 and replies[1].status() is 200 | 401
    expect analyst().get("{dispute}/positions/0").json_at("held_by") == "null"
  })
}

test "a new key that races with its worker's withdrawal never works" {
  with_server(() => {
    _ = enrolled("ami")
    replies = simulate(only: [], () => tasks.map_index(2, i => {
      if i == 0 { withdraw_worker("ami") } else { replace_key("ami") }
    }))

    expect replies[0].status() == 200 and replies[1].status() is 201 | 409
    if replies[1].status() == 201 {
      expect as_user("ami").with_login(replies[1], token_at: "key").get("/disputes").status() == 401
    }
  })
}

type Event = new_key | shut_out | withdrawal | restart | claim | give_back | report

// What should be so of one program, whatever has become of its keys.
data Program {
  client: TestClient,
  lost_keys: List<TestClient> = [],
  has_key: Bool = true,
  is_withdrawn: Bool = false,
  holds: Bool = false,
  gave_back: Bool = false,
  has_reported: Bool = false,
}

// The dispute's only position has another worker's verdict, and needs three witnesses.
fn Program.undergo(edit self, event: Event, dispute: Str) {
  match event {
    :new_key if @is_withdrawn => expect replace_key("ami").text_at("error") == "already_withdrawn"
    :new_key => {
      @lost_keys.push(replace(edit @client, rekeyed("ami")))
      (@has_key, @holds) = (true, false)
    }
    :shut_out => {
      expect analyst().delete("/workers/ami/key").status() == 204
      (@has_key, @holds) = (false, false)
    }
    :withdrawal => {
      expect withdraw_worker("ami").status() == if @is_withdrawn { 409 } else { 200 }
      (@has_key, @holds, @is_withdrawn) = (false, false, true)
    }
    :restart => {
      kill()
      start([])
    }
    :claim => if @has_key and not @holds {
      @holds = not @gave_back and not @has_reported
      expect ask(@client, dispute) == if @holds { [0] } else { [] }
    }
    :give_back => if @holds {
      give_back(@client, dispute, 0)
      (@holds, @gave_back) = (false, true)
    }
    :report => if @has_key and not @has_reported {
      expect answer(@client, dispute, 0, verdict("draw")).status() == 201
      (@holds, @has_reported) = (false, true)
    }
  }
}

test "whatever becomes of its keys, a program is one worker, with one key at most" (
  events: [Event; 10],
) {
  set_time_limit(5m)
  with_server(() => {
    dispute = opened("root")
    _ = set_witnesses(dispute, 3)
    _ = answer(enrolled("bamba"), dispute, 0, verdict("draw"))
    var ami = Program { client: enrolled("ami") }
    for event in events {
      ami.undergo(event, dispute)
      expect ami.client.get(dispute).status() == if ami.has_key { 200 } else { 401 }
      for lost in ami.lost_keys { expect lost.get(dispute).status() == 401 }
      expect analyst().get("{dispute}/positions/0").json_at("held_by")
        == if ami.holds { `"ami"` } else { "null" }
      expect first_suppliers(dispute)
        == if ami.has_reported and not ami.is_withdrawn { `["ami","bamba"]` } else { `["bamba"]` }
      expect support(dispute) == ("not_won", false, "1")
    }
  })
}
