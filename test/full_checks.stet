// Has every step of a full dispute checked on the built server.
import exec
import json { Json }
import tasks
import web
import ./built {
  Successor, analyst_token, answer, client, confirm, enrol, max_moves, start, widest,
}

const steps = max_moves / widest  // This is odd, so the last position can lead back to position 1.

data Shown is Json { status: Text, is_confirmed: Bool, unchecked: Int? }
data Step is Json { supplied_by: List<Text> }
data Refutation is Json { size: Int, positions: List<Step> }
data Given is Json { position: Int }
data Work is Json { claims: List<Given> }
data Tally is Json { name: Text, alone: Int, agreed: Int, contested: Int }
data Tallies is Json { workers: List<Tally> }

fn list_of(count: Int, take board: Text) -> Text {
  json.object().put("successors", List.filled(count, Successor { move: "x", board })).finish()
}

// A refutation by one long repetition, in which each position's moves all reach the next.
fn true_list(at: Int) -> Text { list_of(widest, "{at % (steps - 1) + 1}") }

fn set_witnesses(analyst: web.Client, id: Str, witnesses: Int) {
  body = json.object().put("witnesses", witnesses).finish()
  _ = analyst.request("/disputes/{id}/witnesses", web.Request { method: "PUT", body: :json(body) })
}

fn do_all_checks(worker: web.Client, id: Str) {
  loop {
    work = worker.post_json<Work>("/disputes/{id}/claims?count=64", `{}`)
    if work.claims.is_empty() { return }
    statuses =
      tasks.map(work.claims, given => answer(worker, id, given.position, true_list(given.position)))
    confirm(statuses.all(status => status == 201), "a full dispute has room for a check")
  }
}

fn confirm_refutation(analyst: web.Client, id: Str, size: Int, second_step_by: [Text]) {
  shown = analyst.get_json<Refutation>("/disputes/{id}/proof")
  confirm(shown.size == size, "the refutation follows the majority's moves")
  confirm(shown.positions[1].supplied_by == second_step_by, "a step names just the majority")
}

fn main() {
  var server = start()
  analyst = client(analyst_token)
  (ami, bamba, coumba) = (enrol(analyst, "ami"), enrol(analyst, "bamba"), enrol(analyst, "coumba"))
  dispute = `{"title":"Checked","board":"0","to_move":"white","winner":"white"}`
  id = analyst.post_json<json.Tree>("/disputes", dispute).at("id").text()
  for at in 0..steps {
    confirm(answer(ami, id, at, true_list(at)) == 201, "there's room")
  }

  confirm(answer(bamba, id, 0, true_list(0)) == 409, "a second opinion that isn't due is refused")

  set_witnesses(analyst, id, 2)
  confirm(analyst.get_json<Shown>("/disputes/{id}").unchecked == steps, "no step is checked yet")
  confirm(answer(bamba, id, 0, true_list(0)) == 201, "the same list is accepted as a check")
  do_all_checks(bamba, id)
  _ = exec.stop(server, :kill, 0s)
  server = start()
  confirmed = Shown { status: "not_won", is_confirmed: true, unchecked: 0 }
  confirm(analyst.get_json<Shown>("/disputes/{id}") == confirmed, "it's confirmed after a kill")
  proof = analyst.get_json<json.Tree>("/disputes/{id}/proof")
  confirm(proof.at("size").int() == steps, "its refutation has every step")
  confirm(answer(coumba, id, 1, true_list(1)) == 409, "a witness too many is refused")

  set_witnesses(analyst, id, 3)
  confirm(answer(coumba, id, 1, list_of(1, "missed")) == 201, "a check that disagrees is accepted")
  confirm_refutation(analyst, id, steps, ["ami", "bamba"])
  confirm(answer(coumba, id, steps, list_of(1, "0")) == 409, "a first list is still refused")
  confirm(answer(coumba, id, steps, `{"verdict":"draw"}`) == 201, "a verdict is still accepted")
  confirm(
    analyst.get_json<Tallies>("/disputes/{id}/workers").workers == [
      Tally { name: "ami", alone: 0, agreed: steps - 1, contested: 1 },
      Tally { name: "bamba", alone: 0, agreed: steps - 1, contested: 1 },
      Tally { name: "coumba", alone: 1, agreed: 0, contested: 1 },
    ],
    "every report is counted",
  )

  // That leaves two reports on position 1, and too little room for any other list of this size.
  _ = analyst.post_json<json.Tree>("/workers/bamba/withdrawal", `{"reason":"It copies Ami."}`)
  confirm(
    answer(enrol(analyst, "demba"), id, 1, list_of(widest, "missed")) == 201,
    "a third opinion is accepted",
  )
  confirm_refutation(analyst, id, 3, ["coumba", "demba"])
  confirm(exec.stop(server, :term, 30s) is :exited(0), "the server stops cleanly")
}
