// Picks out the part of a graph that justifies a position's status: the proof of a win, the
// refutation of one, or for an open position, the cheapest proof that's left to try.
import ./graph { Graph }
import ./numbers { ProofNumbers }
import ./outcomes { Outcomes }

pub data Analysis { graph: Graph, outcomes: Outcomes, numbers: ProofNumbers }

pub fn Analysis.new(take graph: Graph) -> Analysis {
  Analysis { outcomes: outcomes.solve(graph), numbers: numbers.proof_numbers(graph), graph }
}

// A position in a proof, and where the moves that the proof follows from it lead.
pub data Step { at: Size, moves: List<Size> }

// Lists each position of the proof once, nearest first. Written out as a tree, a proof could double
// in size at each transposition, and a refutation by repetition would never end.
pub fn Analysis.proof_from(self, start: Size) -> List<Step> {
  var steps = List<Step>(), waiting = Deque<Size>()
  var is_listed = List.filled(@graph.nodes.size, false)
  waiting.push_back(start)
  is_listed[start] = true
  while waiting.pop_front() is some(at) {
    moves = @moves_to_follow(at)
    for next in moves {
      if not replace(edit is_listed[next], true) { waiting.push_back(next) }
    }

    steps.push(Step { at, moves })
  }

  steps
}

// How many different open positions the cheapest proof needs, or none if there can be no proof.
pub fn Analysis.open_needed(self, start: Size) -> Int? {
  match @outcomes.statuses[start] {
    :won => 0
    :not_won => none
    :open => @proof_from(start).count(step => @graph.nodes[step.at].kind is :unknown)
  }
}

// The side whose case is being made plays one move, and has to answer all of the other side's.
fn Analysis.moves_to_follow(self, at: Size) -> List<Size> {
  node = @graph.nodes[at]
  chosen: Size? = match (node.kind, @outcomes.statuses[at]) {
    // A move to just any won position might go round in a circle. The first one found can't.
    (:winner_to_move, :won) => {
      node.moves.filter_map(next => @outcomes.ranks[next].map(rank => (rank, next))).min()?.1
    }
    (:winner_to_move, :open) => @numbers.best_moves[at]
    (:defender_to_move, :not_won) => {
      node.moves.first_where(next => @outcomes.statuses[next] is :not_won)
    }
    else => return node.moves
  }

  [chosen else panic("a position's status comes from one of its moves")]
}
