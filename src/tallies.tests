import server/scenarios { kill, start }
import ./scenes {
  analyst, answer, enrolled, opened, small_proof, successors, verdict, with_server, withdraw_worker,
}

with scenarios

fn tallies(dispute: Str) -> List<(Text, Int, Int, Int)> {
  json.decode<Tallies>(analyst().get("{dispute}/workers").body).workers
    .map(tally => (tally.name, tally.alone, tally.agreed, tally.contested))
}

test "each worker's reports are counted as alone, agreed or contested" {
  with_server(() => {
    dispute = small_proof(enrolled("ami"))
    for name in ["coumba", "bamba"] {
      _ = answer(enrolled(name), dispute, 0, successors(["a", "b", "missed"]))
    }

    expect tallies(dispute) == [("ami", 2, 0, 1), ("bamba", 0, 0, 1), ("coumba", 0, 0, 1)]
    _ = withdraw_worker("ami")
    kill()
    start([])
    expect tallies(dispute) == [("bamba", 0, 1, 0), ("coumba", 0, 1, 0)]
  })
}

test "the list comes in pages, of just the workers who have reported in that dispute" {
  with_server(() => {
    (dispute, other) = (opened("root"), opened("elsewhere"))
    expect analyst().get("{dispute}/workers").body == `{"workers":[],"next":null}`
    for i, name in ["e", "d", "c", "b", "a", "f"] {
      _ = answer(enrolled(name), if i % 2 == 0 { dispute } else { other }, 0, verdict("draw"))
    }

    _ = analyst().delete("/workers/a/key")
    first = analyst().get("{dispute}/workers?limit=2")
    expect [0, 1].map(i => first.text_at("workers.{i}.name")) == ["a", "c"]
    expect analyst().get("{dispute}/workers?limit=1&from={first.text_at("next")}").body
      == `{"workers":[{"name":"e","alone":0,"agreed":1,"contested":0}],"next":null}`
  })
}

test "the list is for analysts, and needs a dispute that exists" {
  with_server(() => {
    expect enrolled("ami").get("{opened("root")}/workers").status() == 403
    expect analyst().get("/disputes/nothing/workers").status() == 404
  })
}
