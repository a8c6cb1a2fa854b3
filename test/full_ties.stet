// Breaks ties between lists in a full dispute, on the built server.
import web
import ./built {
  ProofPage, Successor, analyst_token, answer, ask, client, confirm, enrol, listing, max_moves,
  open_dispute, set_witnesses, start, stop, widest,
}

const steps = max_moves / widest - 1  // This leaves room for one more list, but not for two.

fn new_boards(at: Int, count: Size = widest) -> Text {
  listing(List.filled_by(count, i => Successor { move: "x", board: "{at}-{i}" }))
}

fn first_suppliers(analyst: web.Client, id: Str) -> List<Text> {
  analyst.get_json<ProofPage>("/disputes/{id}/proof").positions[0].supplied_by
}

fn main() {
  var server = start()
  analyst = client(analyst_token)
  ami = enrol(analyst, "ami")
  id = open_dispute(analyst, "root")
  for at in 0..steps {
    confirm(answer(ami, id, at, new_boards(at)) == 201, "there's room")
  }

  (whole, short) = (new_boards(0), new_boards(0, widest - 1))
  confirm(answer(enrol(analyst, "bamba"), id, 0, short) == 201, "a second list just fits")
  confirm(answer(enrol(analyst, "coumba"), id, 0, whole) == 201, "one against one has room")
  confirm(first_suppliers(analyst, id) == ["ami", "coumba"], "the third list makes a majority")
  confirm(answer(ami, id, steps, new_boards(steps, 1)) == 409, "a first list is still refused")
  demba = enrol(analyst, "demba")
  confirm(answer(demba, id, 0, short) == 409, "a majority that needs no check has no room")

  confirm(set_witnesses(analyst, id, 2) == 200, "the witnesses are raised")
  confirm(answer(demba, id, 0, short) == 201, "a check makes it two against two")
  fatou = enrol(analyst, "fatou")
  confirm(ask(fatou, id) == [0], "the tie is handed out")
  confirm(answer(fatou, id, 0, whole) == 201, "two against two has room")
  confirm(first_suppliers(analyst, id) == ["ami", "coumba", "fatou"], "the fifth list settles it")
  stop(server)
}
