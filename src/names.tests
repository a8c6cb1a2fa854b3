// The names that a step shows for its moves, where its witnesses call them different things.
import json { Json }
import server/scenarios
import ./scenes { analyst, answer, enrolled, opened, with_server, withdraw_worker }

with scenarios

data Named is Json { move: Text, board: Text }

fn list(worker: Str, dispute: Str, moves: [(Text, Text)]) {
  successors = moves.map(((move, board)) => Named { move, board })
  body = json.object().put("successors", successors).finish()
  expect answer(enrolled(worker), dispute, 0, body).status() == 201
}

fn shown_names(dispute: Str) -> List<Text> {
  proof = analyst().get("{dispute}/proof")
  List.filled_by(proof.int_at("positions.0.moves.size"), i => {
    proof.text_at("positions.0.moves.{i}.move")
  })
}

test "a step shows the name that most of its witnesses gave each move" {
  with_server(() => {
    dispute = opened("root", "black")
    list("ami", dispute, [("99-1", "x"), ("19-23", "y")])
    list("bamba", dispute, [("18-22", "x"), ("99-2", "y")])
    expect shown_names(dispute) == ["99-1", "19-23"]

    list("coumba", dispute, [("18-22", "x"), ("19-23", "y")])
    expect shown_names(dispute) == ["18-22", "19-23"]
    expect analyst().get("{dispute}/proof").json_at("positions.0.supplied_by")
      == `["ami","bamba","coumba"]`
    expect analyst().get(dispute).json_at("contested") == "[]"

    _ = withdraw_worker("coumba")
    expect shown_names(dispute) == ["99-1", "19-23"]
  })
}
