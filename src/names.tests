// The names that a step shows for its moves, where its witnesses call them different things.
import json { Json }
import random
import server/scenarios
import ./scenes {
  analyst, answer, contested, enrolled, first_suppliers, named_successors, opened, verdict,
  with_server, withdraw_worker,
}

with scenarios

fn list(worker: Str, dispute: Str, moves: [(Text, Text)]) {
  expect answer(enrolled(worker), dispute, 0, named_successors(moves)).status() == 201
}

fn shown_names(dispute: Str) -> List<Text> {
  proof = analyst().get("{dispute}/proof")
  List.filled_by(proof.int_at("positions.0.moves.size"), i => {
    proof.text_at("positions.0.moves.{i}.move")
  })
}

test "a step shows the name that most of its witnesses gave each move" {
  with_server(() => {
    dispute = opened("root", "black")
    list("ami", dispute, [("99-1", "x"), ("19-23", "y")])
    list("bamba", dispute, [("18-22", "x"), ("99-2", "y")])
    expect shown_names(dispute) == ["99-1", "19-23"]

    list("coumba", dispute, [("18-22", "x"), ("19-23", "y")])
    expect shown_names(dispute) == ["18-22", "19-23"]
    expect first_suppliers(dispute) == `["ami","bamba","coumba"]`
    expect contested(dispute) == "[]"

    _ = withdraw_worker("coumba")
    expect shown_names(dispute) == ["99-1", "19-23"]
  })
}

data Sent { worker: Text, moves: List<(Text, Text)> }

fn Sent.names_for(self, board: Str) -> Set<Text> {
  Set.of(@moves.filter(move => move.1 == board).map(move => move.0))
}

// A plain model of the vote: the witness whose names for a board were given most often, or the
// first of them in the alphabet.
fn decider(witnesses: [Sent], board: Str) -> Sent {
  ranked = witnesses.sorted_by(one => {
    (-witnesses.count(other => other.names_for(board) == one.names_for(board)), one.worker[..])
  })

  ranked[0]
}

// One to three moves to each board, in any order, with so few names that they're often the same.
fn random_moves(boards: [Text], edit rng: random.Rng) -> List<(Text, Text)> {
  var moves = List<(Text, Text)>()
  for board in boards {
    for _ in 0..[1, 1, 2, 3][rng.below(4)] { moves.push(("{rng.below(3)}", board)) }
  }

  rng.shuffle(edit moves)
  moves
}

data ShownMove is Json { move: Text, to: Int }

test "each board has the names that most witnesses gave it, and other workers have no say" (
  seed: u32,
) {
  set_time_limit(5m)
  with_server(() => {
    var rng = random.new(seed), workers = List.filled_by(9, i => "w{i}"), witnesses = List<Sent>()
    rng.shuffle(edit workers)
    is_defending = rng.below(2) == 0
    dispute = opened("root", if is_defending { "black" } else { "white" })
    for turn, worker in workers {
      is_outvoted = turn is 4 | 7
      moves = random_moves(if is_outvoted { ["x", "z"] } else { ["x", "y"] }, edit rng)
      list(worker, dispute, moves)
      if not is_outvoted { witnesses.push(Sent { worker, moves }) }
      if turn == 6 {
        _ = withdraw_worker(witnesses.remove(rng.below(witnesses.size)).worker)
      }

      step = analyst().get("{dispute}/proof").json_at("positions.0.moves")
      shown = json.decode<List<ShownMove>>(step)
        .map(each => (each.move, analyst().get("{dispute}/positions/{each.to}").text_at("board")))
      boards = Set.of(shown.map(move => move.1))
      expect boards.size == if is_defending { 2 } else { 1 }
      for board in boards {
        expect shown.filter(move => move.1 == board)
          == decider(witnesses, board).moves.filter(move => move.1 == board)
      }
    }
  })
}

test "a list's names for one board are one vote, in whatever order and however often" {
  with_server(() => {
    dispute = opened("root", "black")
    list("ami", dispute, [("a", "x"), ("y", "y"), ("b", "x")])
    list("bamba", dispute, [("y", "y"), ("c", "x"), ("a", "x")])
    expect shown_names(dispute) == ["a", "y", "b"]

    // All three gave "a", but that's only part of each vote.
    list("coumba", dispute, [("a", "x"), ("c", "x"), ("c", "x"), ("y", "y")])
    expect shown_names(dispute) == ["c", "a", "y"]
  })
}

test "a winning step shows each move to the board that it follows" {
  with_server(() => {
    (ami, dispute) = (enrolled("ami"), opened("root"))
    moves = named_successors([("28x19x10", "x"), ("33-29", "y"), ("28x17x10", "x")])
    for worker in [ami, enrolled("bamba")] { _ = answer(worker, dispute, 0, moves) }
    _ = answer(ami, dispute, 1, verdict("white_wins"))

    proof = analyst().get("{dispute}/proof")
    expect proof.int_at("size") == 2 and shown_names(dispute) == ["28x19x10", "28x17x10"]
    expect [0, 1].map(i => proof.int_at("positions.0.moves.{i}.to")) == [1, 1]
  })
}
