// Picks out the part of a graph that justifies a position's status: the proof of a win, the
// refutation of one, or for an open position, the cheapest proof that's left to try.
import ./graph { Graph }
import ./numbers { ProofNumbers }
import ./outcomes { Outcomes }

pub type Analysis {
  pub readonly graph: Graph,
  pub readonly outcomes: Outcomes,
  pub readonly numbers: ProofNumbers,
}
  claim @outcomes.fits(@graph.nodes)

pub fn Analysis.new(take graph: Graph) -> Analysis {
  Analysis { outcomes: outcomes.solve(graph), numbers: numbers.proof_numbers(graph), graph }
}

// A position in a proof, and where the moves that the proof follows from it lead.
pub data Step { at: Size, moves: List<Size> }

// Whether a step that was picked by these ranks makes the case for its position's status. An open
// position has no case to make yet.
pub spec fn Analysis.is_sound_by(self, ranks: List<Size?>, step: Step) -> Bool {
  opaque

  @outcomes.statuses.get(step.at) is some(:open)
    or Outcomes { ..@outcomes, ranks }.is_justified(@graph.nodes, step.at, step.moves)
}

pub spec fn Analysis.is_sound(self, step: Step) -> Bool { @is_sound_by(@outcomes.ranks, step) }

// Lists each position of the proof once, nearest first. Written out as a tree, a proof could double
// in size at each transposition, and a refutation by repetition would never end.
pub fn Analysis.proof_from(self, start: Size) -> List<Step> {
  claim result.first()?.at == start and result.all_distinct(step => step.at)
  claim every step in result { @is_sound(step) }
  claim if @outcomes.statuses[start] is not :open {
    every step in result { @outcomes.statuses.get(step.at) == @outcomes.statuses[start] }
  }

  claim every step in result {
    every next in step.moves {
      any other in result { other.at == next }
    }
  }

  var steps = List<Step>(), order: List<Size> = [start]
  var is_listed = List.filled(@graph.nodes.size, false)
  is_listed[start] = true
  while order.get(steps.size) is some(at) {
    invariant order.first() == start and steps.size <= order.size and marks(is_listed, order)
    invariant every i, step in steps { step.at == order[i] and @is_sound(step) }
    invariant @outcomes.statuses[start] is :open
      or every each in order { @outcomes.statuses.get(each) == @outcomes.statuses[start] }
    invariant every step in steps {
      every next in step.moves { is_listed.get(next) == true }
    }

    moves = @moves_to_follow(at)
    for done, next in moves {
      invariant every earlier in moves[..done] { is_listed.get(earlier) == true }

      if not replace(edit is_listed[next], true) { order.push(next) }
    }

    steps.push(Step { at, moves })
  }

  steps
}

spec fn marks(is_listed: [Bool], order: [Size]) -> Bool {
  order.all_distinct(at => at) and every at in 0..is_listed.size { is_listed[at] == order.has(at) }
}

// How many different open positions the cheapest proof needs, or none if there can be no proof.
pub fn Analysis.open_needed(self, start: Size) -> Int? {
  match @outcomes.statuses[start] {
    :won => 0
    :not_won => none
    :open => @proof_from(start).count(step => @graph.nodes[step.at].kind is :unknown)
  }
}

// The side whose case is being made plays one move, and has to answer all of the other side's.
fn Analysis.moves_to_follow(self, at: Size) -> List<Size> {
  claim @is_sound(Step { at, moves: result })
  claim @outcomes.statuses[at] is :open
    or every next in result { @outcomes.statuses.get(next) == @outcomes.statuses[at] }

  node = @graph.nodes[at]
  chosen: Size? = match (node.kind, @outcomes.statuses[at]) {
    // A move to just any won position might go round in a circle. The first one found can't.
    (:winner_to_move, :won) => {
      node.moves.filter_map(next => @outcomes.ranks[next].map(rank => (rank, next))).min()?.1
    }
    (:winner_to_move, :open) => @numbers.best_moves[at]
    (:defender_to_move, :not_won) => {
      node.moves.first_where(next => @outcomes.statuses[next] is :not_won)
    }
    (:judged_win | :judged_no_win, _) => return []
    else => return node.moves
  }

  [chosen else panic("a position's status comes from one of its moves")]
}
