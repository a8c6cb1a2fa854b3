// Builds a dispute's graph from its reports. No conclusion is ever stored, so none can outlast the
// reports that it came from.
import error
import ./evidence { Answer, Testimony, Turnout, is_in_order, lists_exactly }
import ./game { Side }
import ./graph { Graph, Node }
import ./ruling { rule_on }
import ./state { State, WorkKey }
import ./voting { has_turnout, is_contested, is_unknown, upheld_answer }

pub data Survey { graph: Graph, contested: List<Size>, turnouts: List<Turnout> }

// Whether `node` is what the reports that still count say of a position.
pub spec fn describes(node: Node, state: State, id: Text, at: Size) -> Bool {
  opaque

  if is_unknown(state, id, at) { return node.kind is :unknown }
  dispute = state.disputes.row(id) else return false
  position = state.positions.row((id, at)) else return false
  every worker: Text {
    if upheld_answer(state, id, at, worker) is some(answer) {
      means(answer, node, position.to_move, dispute.winner)
    }
  }
}

spec fn means(answer: Answer, node: Node, to_move: Side, winner: Side) -> Bool {
  match (answer, winner) {
    (:verdict(:white_wins), :white) | (:verdict(:black_wins), :black) => node.kind is :judged_win
    (:verdict(_), _) => node.kind is :judged_no_win
    (:moves(_), _) => lists_exactly(answer, node.moves)
      and is_in_order(:listed(node.moves))
      and node.kind == if to_move == winner { :winner_to_move } else { :defender_to_move }
  }
}

// Fails with 404 if there's no such dispute.
pub fn survey_of(state: State, id: Str) -> Survey {
  claim succeeds == (state.disputes.row(id) is not none)
  claim if succeeds {
    result.graph.nodes.size == state.positions.count_in(:under(id))
  }

  claim if succeeds {
    every at, node in result.graph.nodes { describes(node, state, id, at) }
  }

  claim if succeeds {
    every at: Size { result.contested.has(at) == is_contested(state, id, at) }
  }

  claim if succeeds {
    result.turnouts.size == result.graph.nodes.size
      and every at, turnout in result.turnouts { has_turnout(state, id, at, turnout) }
  }

  size = state.positions.count_under(id)
  var draft = Draft {
    winner: error.found(state.disputes.get(id)).winner,
    nodes: List.filled(size, Node { kind: :unknown }),
    turnouts: List.filled(size, Turnout { reports: 0 }),
  }

  withdrawn = state.withdrawn()

  // A position's reports are next to each other in their table.
  var current: Size = 0, standing = List<Testimony>()
  for row in state.reports.all().under(id) {
    invariant every key: WorkKey {
      if _rest.rows_left().has(key) { key.0 == id and current <= key.1 }
    }

    invariant standing.all_distinct(each => each.worker)
    invariant every each in standing {
      state.standing_answer(id, current, each.worker) == each.answer
        and not _rest.rows_left().has((id, current, each.worker))
    }

    invariant every later: Size {
      every worker: Text {
        if later >= current and state.standing_answer(id, later, worker) is not none {
          _rest.rows_left().has((id, later, worker))
            or (later == current and any each in standing { each.worker == worker })
        }
      }
    }

    invariant draft.is_done_below(current, state, id)

    (_, at, worker) = row.key()
    if withdrawn.has(worker) { continue }
    if at != current {
      draft.record(state, id, current, standing)
      proof skip_unanswered(draft, current + 1, at, state, id)
      standing.clear()
    }

    current = at
    standing.push(Testimony { worker, answer: row.value().answer })
  }

  draft.record(state, id, current, standing)
  proof skip_unanswered(draft, current + 1, Int.max_value(), state, id)
  Survey {
    graph: Graph(take draft.nodes),
    contested: take draft.contested,
    turnouts: take draft.turnouts,
  }
}

data Draft { winner: Side, nodes: List<Node>, turnouts: List<Turnout>, contested: List<Size> = [] }

// The positions below `end` are done, and the others are untouched.
spec fn Draft.is_done_below(self, end: Int, state: State, id: Text) -> Bool {
  state.disputes.row(id)?.winner == @winner
    and (every at: Size {
      @contested.has(at) == (at < end and is_contested(state, id, at))
    })
    and @turnouts.size == @nodes.size
    and (every at, turnout in @turnouts {
      if at < end { has_turnout(state, id, at, turnout) } else { turnout == Turnout { reports: 0 } }
    })
    and every at, node in @nodes {
      if at < end { describes(node, state, id, at) } else { node.kind is :unknown }
    }
}

fn Draft.record(edit self, state: State, id: Str, at: Size, standing: [Testimony]) {
  proved require @is_done_below(at, state, id) and state.are_standing(id, at, standing)
  claim @is_done_below(at + 1, state, id) and @nodes.size == old @nodes.size

  ruling = rule_on(state, id, at, standing, @winner)
  if ruling.is_contested { @contested.push(at) }
  @turnouts[at] = ruling.turnout
  @nodes[at] = (take ruling.finding).into_node(state.position(id, at).to_move, @winner)
}

proof fn skip_unanswered(draft: Draft, start: Int, end: Int, state: State, id: Text) {
  require start <= end, draft.is_done_below(start, state, id)
  require every at: Size {
    every worker: Text {
      if start <= at < end { state.standing_answer(id, at, worker) is none }
    }
  }

  claim draft.is_done_below(end, state, id)
}
