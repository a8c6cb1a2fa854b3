// Has every step of a full dispute checked on the built server.
import exec
import json { Json }
import tasks
import web
import ./built {
  ProofPage, Successor, analyst_token, answer, ask, client, confirm, enrol, listing, max_moves,
  open_dispute, set_witnesses, start, stop, widest, withdraw,
}

const steps = max_moves / widest  // This is odd, so the last position can lead back to position 1.

data Shown is Json { status: Text, is_confirmed: Bool, unchecked: Int? }
data Tally is Json { name: Text, alone: Int, agreed: Int, contested: Int }
data Tallies is Json { workers: List<Tally> }

fn list_of(count: Int, take board: Text) -> Text {
  listing(List.filled(count, Successor { move: "x", board }))
}

// A refutation by one long repetition, in which each position's moves all reach the next.
fn true_list(at: Int) -> Text { list_of(widest, "{at % (steps - 1) + 1}") }

fn do_all_checks(worker: web.Client, id: Str) {
  loop {
    checks = ask(worker, id, 64)
    if checks.is_empty() { return }
    statuses = tasks.map(checks, at => answer(worker, id, at, true_list(at)))
    confirm(statuses.all(status => status == 201), "a full dispute has room for a check")
  }
}

fn confirm_refutation(analyst: web.Client, id: Str, size: Int, second_step_by: [Text]) {
  shown = analyst.get_json<ProofPage>("/disputes/{id}/proof")
  confirm(shown.size == size, "the refutation follows the majority's moves")
  confirm(shown.positions[1].supplied_by == second_step_by, "a step names just the majority")
}

fn main() {
  var server = start()
  analyst = client(analyst_token)
  (ami, bamba, coumba) = (enrol(analyst, "ami"), enrol(analyst, "bamba"), enrol(analyst, "coumba"))
  id = open_dispute(analyst, "0")
  for at in 0..steps {
    confirm(answer(ami, id, at, true_list(at)) == 201, "there's room")
  }

  confirm(answer(bamba, id, 0, true_list(0)) == 409, "a second opinion that isn't due is refused")

  confirm(set_witnesses(analyst, id, 2) == 200, "the witnesses are raised")
  confirm(analyst.get_json<Shown>("/disputes/{id}").unchecked == steps, "no step is checked yet")
  confirm(answer(bamba, id, 0, true_list(0)) == 201, "the same list is accepted as a check")
  do_all_checks(bamba, id)
  _ = exec.stop(server, :kill, 0s)
  server = start()
  confirmed = Shown { status: "not_won", is_confirmed: true, unchecked: 0 }
  confirm(analyst.get_json<Shown>("/disputes/{id}") == confirmed, "it's confirmed after a kill")
  proof = analyst.get_json<ProofPage>("/disputes/{id}/proof")
  confirm(proof.size == steps, "its refutation has every step")
  confirm(answer(coumba, id, 1, true_list(1)) == 409, "a witness too many is refused")

  confirm(set_witnesses(analyst, id, 3) == 200, "the witnesses are raised")
  confirm(answer(coumba, id, 1, list_of(1, "missed")) == 201, "a check that disagrees is accepted")
  confirm_refutation(analyst, id, steps, ["ami", "bamba"])
  confirm(answer(coumba, id, steps, list_of(1, "0")) == 409, "a first list is still refused")
  confirm(answer(coumba, id, steps, `{"verdict":"draw"}`) == 201, "a verdict is still accepted")
  confirm(
    analyst.get_json<Tallies>("/disputes/{id}/workers").workers == [
      Tally { name: "ami", alone: 0, agreed: steps - 1, contested: 1 },
      Tally { name: "bamba", alone: 0, agreed: steps - 1, contested: 1 },
      Tally { name: "coumba", alone: 1, agreed: 0, contested: 1 },
    ],
    "every report is counted",
  )

  // That leaves two reports on position 1, and too little room for any other list of this size.
  withdraw(analyst, "bamba")
  confirm(
    answer(enrol(analyst, "demba"), id, 1, list_of(widest, "missed")) == 201,
    "a third opinion is accepted",
  )
  confirm_refutation(analyst, id, 3, ["coumba", "demba"])
  stop(server)
}
