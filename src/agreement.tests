// Compares all that analysts are shown of a dispute with what the model says. A move's name has to
// be its worker's and its board, so that a reply shows whose list it came from. Names therefore
// always tie, and the first witness decides them. names.tests has the model for other votes.
import json { Json }
import ./model { Entry, Model, Spot }
import ./scenes { analyst, proof_steps }

data ShownMove is Json { move: Text, to: Int, status: Text }

data ShownStep is Json {
  position: Int,
  board: Text,
  to_move: Text,
  status: Text,
  supplied_by: List<Text>,
  verdict: Text?,
  moves: List<ShownMove>,
}

data ShownProof is Json { status: Text, size: Int, positions: List<ShownStep> }

data ShownReport is Json {
  worker: Text,
  is_withdrawn: Bool,
  verdict: Text?,
  moves: List<ShownMove>,
}

data ShownPosition is Json {
  board: Text,
  to_move: Text,
  status: Text,
  proof_number: Int?,
  open_needed: Int?,
  is_contested: Bool,
  reports: List<ShownReport>,
}

data ShownDispute is Json {
  winner: Text,
  status: Text,
  proof_number: Int?,
  open_needed: Int?,
  positions: Int,
  contested: List<Int>,
  witnesses: Int,
  is_confirmed: Bool,
  unchecked: Int?,
}

// Looks at the whole dispute, and more closely at the position `at`.
pub fn expect_agreement(model: Model, dispute: Str, at: Int) {
  expect_dispute(model, dispute)
  expect_position(model, dispute, at)
  expect_queue(model, dispute)
  expect_tallies(model, dispute)
}

fn expect_dispute(model: Model, dispute: Str) {
  proof = checked_proof(model, dispute, 0)
  expect json.decode<ShownDispute>(analyst().get(dispute).body) == ShownDispute {
    winner: model.winner,
    status: model.status(model.spots[0]),
    proof_number: model.needs(model.spots[0]),
    open_needed: proof.open_needed(),
    positions: model.spots.size,
    contested: model.spots.filter(spot => model.is_contested(spot)).map(spot => model.number(spot)),
    witnesses: model.needed,
    is_confirmed: model.is_confirmed(model.spots[0]),
    unchecked: if proof.status == "open" { none } else { proof.unchecked(model).size },
  }
}

fn expect_position(model: Model, dispute: Str, at: Int) {
  spot = model.spots[at]
  entries = model.entries.filter(entry => entry.spot == spot).sorted_by(entry => entry.worker[..])
  shown = json.decode<ShownPosition>(analyst().get("{dispute}/positions/{at}").body)
  expect shown == ShownPosition {
    board: spot.board,
    to_move: spot.to_move,
    status: model.status(spot),
    proof_number: model.needs(spot),
    open_needed: checked_proof(model, dispute, at).open_needed(),
    is_contested: model.is_contested(spot),
    reports: entries.map(entry => shown_report(model, entry)),
  }
}

fn shown_report(model: Model, entry: Entry) -> ShownReport {
  boards: List<Text> = if entry.said is :boards(listed) { listed.keys() } else { [] }
  ShownReport {
    worker: entry.worker,
    is_withdrawn: model.withdrawn.has(entry.worker),
    verdict: if entry.said is :verdict(verdict) { verdict } else { none },
    moves: boards.map(board => ShownMove {
      move: "{entry.worker} {board}",
      to: model.number(entry.spot.after(board)),
      status: model.status(entry.spot.after(board)),
    }),
  }
}

fn checked_proof(model: Model, dispute: Str, at: Int) -> ShownProof {
  shown = json.decode<ShownProof>(analyst().get("{dispute}/proof?position={at}").body)
  expect shown.status == model.status(model.spots[at])

  // It lists just the positions that its moves reach, each once and after a move to it.
  var reached: List<Int> = [at]
  for step in shown.positions {
    expect reached.has(step.position)
    expect_step(model, step)
    for move in step.moves { reached.push_unique(move.to) }
  }

  expect shown.positions.map(step => step.position).sorted() == reached.sorted()
  expect shown.size == reached.size
  if model.is_confirmed(model.spots[at]) { expect shown.unchecked(model).is_empty() }
  shown
}

fn ShownProof.unchecked(self, model: Model) -> List<Int> {
  @positions.map(step => step.position).filter(at => model.is_unchecked(model.spots[at]))
}

fn ShownProof.open_needed(self) -> Int? {
  if @status == "not_won" { none } else { @positions.count(step => step.supplied_by.is_empty()) }
}

fn expect_step(model: Model, step: ShownStep) {
  spot = model.spots[step.position]
  expect Spot { board: step.board, to_move: step.to_move } == spot
  expect step.status == model.status(spot)
  suppliers = model.believed(spot).sorted_by(entry => entry.worker[..])
  if suppliers.is_empty() {
    expect step.supplied_by.is_empty() and step.verdict is none and step.moves.is_empty()
    return
  }

  first = shown_report(model, suppliers[0])
  expect step.supplied_by == suppliers.map(entry => entry.worker)
  expect step.verdict == first.verdict

  // The side whose case is being made plays its best move, and has to answer all of the other's.
  is_choosing = (spot.to_move == model.winner) != (step.status == "not_won")
  if is_choosing and first.verdict is none {
    expect step.moves.size == 1 and first.moves.has(step.moves[0])
    expect model.needs(model.spots[step.moves[0].to]) == model.needs(spot)
  } else {
    expect step.moves == first.moves
  }
}

data ShownJob is Json { position: Int, proof_number: Int?, is_check: Bool }

fn expect_queue(model: Model, dispute: Str) {
  queue = json.decode<List<ShownJob>>(analyst().get("{dispute}/queue").json_at("queue"))
  checks = model.checks(proof_steps(dispute))
  expect queue.first_items(checks.size)
    == checks.map(position => ShownJob { position, proof_number: none, is_check: true })
  others = queue[checks.size..]
  for job in others {
    expect model.standing(model.spots[job.position]).is_empty()
    expect not job.is_check and job.proof_number is not none
  }

  // An open dispute never stalls, unless it's waiting for an analyst.
  if not model.spots.any(spot => model.is_contested(spot) and model.believed(spot).is_empty()) {
    expect (others.size > 0) == (model.status(model.spots[0]) == "open")
  }

  // If it asks for checks, only verdicts can keep it waiting.
  has_contested_verdict =
    model.entries.any(entry => entry.said is :verdict(_) and model.is_contested(entry.spot))
  if model.needed > 1 and model.status(model.spots[0]) == "open" and not has_contested_verdict {
    expect not queue.is_empty()
  }
}

data ShownTally is Json { name: Text, alone: Int, agreed: Int, contested: Int }

fn expect_tallies(model: Model, dispute: Str) {
  names = Set.of(model.entries.map(entry => entry.worker)).difference(model.withdrawn).keys()
  shown = json.decode<List<ShownTally>>(analyst().get("{dispute}/workers").json_at("workers"))
  expect shown == names.sorted().map(name => {
    spots = model.entries.filter(entry => entry.worker == name).map(entry => entry.spot)
    ShownTally {
      name,
      alone: spots.count(spot => model.standing(spot).size == 1),
      agreed: spots.count(spot => model.standing(spot).size > 1 and not model.is_contested(spot)),
      contested: spots.count(spot => model.is_contested(spot)),
    }
  })
}
