import tasks
import server/scenarios { TestClient, kill, start, wait }
import ./scenes { analyst, enrolled, opened, with_server }

with scenarios

fn gets_work(worker: TestClient, dispute: Str) -> Bool {
  worker.post("{dispute}/claims", "").int_at("claims.size") == 1
}

test "a claim holds a position for half an hour, even across a restart" {
  with_server(() => {
    (ami, bamba, dispute) = (enrolled("ami"), enrolled("bamba"), opened("root"))
    expect analyst().get("{dispute}/queue").text_at("queue.0.board") == "root"
    expect ami.post("{dispute}/claims", "").text_at("claims.0.board") == "root"
    kill()
    start([])
    wait(29m)
    expect not gets_work(bamba, dispute) and not gets_work(ami, dispute)
    expect bamba.put("{dispute}/positions/0/claim", "").text_at("error") == "held"
    expect analyst().get("{dispute}/queue").int_at("queue.size") == 0
    wait(1m)
    expect gets_work(bamba, dispute)
    expect ami.put("{dispute}/positions/0/claim", "").text_at("error") == "held"
  })
}

test "only its holder can renew or release a claim" {
  with_server(() => {
    (ami, bamba, dispute) = (enrolled("ami"), enrolled("bamba"), opened("root"))
    expect gets_work(ami, dispute)
    wait(20m)
    expect ami.put("{dispute}/positions/0/claim", "").status() == 200
    wait(20m)
    expect bamba.delete("{dispute}/positions/0/claim").status() == 404
    expect not gets_work(bamba, dispute)
    expect ami.delete("{dispute}/positions/0/claim").status() == 204
    expect gets_work(bamba, dispute)
  })
}

test "a worker whose key is revoked holds nothing" {
  with_server(() => {
    dispute = opened("root")
    expect gets_work(enrolled("ami"), dispute)
    _ = analyst().delete("/workers/ami/key")
    expect gets_work(enrolled("bamba"), dispute)
  })
}

test "when three workers ask at once, one gets the position" {
  with_server(() => {
    (workers, dispute) = ([enrolled("ami"), enrolled("bamba"), enrolled("coumba")], opened("root"))
    got = simulate(only: [], () => tasks.map_index(3, i => gets_work(workers[i], dispute)))
    expect got.count(has_work => has_work) == 1
  })
}

test "a worker holds at most 64 positions, and expired claims don't count" {
  with_server(() => {
    ami = enrolled("ami")
    for _ in 0..64 { expect gets_work(ami, opened("root")) }
    dispute = opened("root")
    expect ami.post("{dispute}/claims", "").text_at("error") == "too_many_claims"
    wait(30m)
    expect gets_work(ami, dispute)
  })
}

test "a claim needs a worker, and a position that exists" {
  with_server(() => {
    (ami, dispute) = (enrolled("ami"), opened("root"))
    expect analyst().post("{dispute}/claims", "").status() == 403
    expect ami.post("/disputes/nothing/claims", "").status() == 404
    expect ami.put("{dispute}/positions/1/claim", "").status() == 404
    expect ami.put("{dispute}/positions/-1/claim", "").status() == 404
  })
}
