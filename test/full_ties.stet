// Breaks ties between lists in a full dispute, on the built server.
import exec
import json { Json }
import web
import ./built {
  Successor, analyst_token, answer, client, confirm, enrol, max_moves, start, widest,
}

const steps = max_moves / widest - 1  // This leaves room for one more list, but not for two.

data Step is Json { supplied_by: List<Text> }
data Proof is Json { positions: List<Step> }
data Given is Json { position: Int }
data Work is Json { claims: List<Given> }

fn new_boards(at: Int, count: Size = widest) -> Text {
  moves = List.filled_by(count, i => Successor { move: "x", board: "{at}-{i}" })
  json.object().put("successors", moves).finish()
}

fn first_suppliers(analyst: web.Client, id: Str) -> List<Text> {
  analyst.get_json<Proof>("/disputes/{id}/proof").positions[0].supplied_by
}

fn main() {
  var server = start()
  analyst = client(analyst_token)
  ami = enrol(analyst, "ami")
  dispute = `{"title":"Tied","board":"root","to_move":"white","winner":"white"}`
  id = analyst.post_json<json.Tree>("/disputes", dispute).at("id").text()
  for at in 0..steps {
    confirm(answer(ami, id, at, new_boards(at)) == 201, "there's room")
  }

  (whole, short) = (new_boards(0), new_boards(0, widest - 1))
  confirm(answer(enrol(analyst, "bamba"), id, 0, short) == 201, "a second list just fits")
  confirm(answer(enrol(analyst, "coumba"), id, 0, whole) == 201, "one against one has room")
  confirm(first_suppliers(analyst, id) == ["ami", "coumba"], "the third list makes a majority")
  confirm(answer(ami, id, steps, new_boards(steps, 1)) == 409, "a first list is still refused")
  demba = enrol(analyst, "demba")
  confirm(answer(demba, id, 0, short) == 409, "a majority that needs no check has no room")

  two = web.Request { method: "PUT", body: :json(`{"witnesses":2}`) }
  _ = analyst.request("/disputes/{id}/witnesses", two)
  confirm(answer(demba, id, 0, short) == 201, "a check makes it two against two")
  fatou = enrol(analyst, "fatou")
  work = fatou.post_json<Work>("/disputes/{id}/claims", `{}`)
  confirm(work.claims == [Given { position: 0 }], "the tie is handed out")
  confirm(answer(fatou, id, 0, whole) == 201, "two against two has room")
  confirm(first_suppliers(analyst, id) == ["ami", "coumba", "fatou"], "the fifth list settles it")
  confirm(exec.stop(server, :term, 30s) is :exited(0), "the server stops cleanly")
}
