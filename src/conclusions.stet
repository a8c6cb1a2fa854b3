// SPEC.md's three rules, stated of the stored rows alone. The replies' claims refer to these, so
// they cover the whole way from a report to the status that's shown. None of this is built.
import ./game { Side }
import ./graph { Graph }
import ./outcomes { Status, wins, wins_within }
import ./state { State, WorkKey }
import ./survey { describes }

// Whether the reports that still count give a win in at most `plies` moves. `if_open` is what to
// assume of a position that its own reports leave unknown.
pub spec fn is_won_within(state: State, id: Text, at: Size, plies: Int, if_open: Bool) -> Bool {
  decreases max(plies + 1, 0)

  if plies < 0 { return false }
  if state.is_unknown(id, at) { return if_open }
  dispute = state.disputes.row(id) else return false
  position = state.positions.row((id, at)) else return false
  any worker: Text {
    match state.standing_answer(id, at, worker) {
      none => false
      some(:verdict(verdict)) =>
        (verdict, dispute.winner) is (:white_wins, :white) | (:black_wins, :black)
      some(:moves(moves)) => if position.to_move == dispute.winner {
        any move in moves { is_won_within(state, id, move.to, plies - 1, if_open) }
      } else {
        every move in moves { is_won_within(state, id, move.to, plies - 1, if_open) }
      }
    }
  }
}

pub spec fn status_of(state: State, id: Text, at: Size) -> Status {
  opaque

  if any plies: Int { is_won_within(state, id, at, plies, if_open: false) } { return :won }
  if any plies: Int { is_won_within(state, id, at, plies, if_open: true) } {
    :open
  } else {
    :not_won
  }
}

// No status goes against a position's verdicts, whether or not they agree. One denial that counts
// keeps it from being won, and it's not won if it has nothing but denials.
pub proof fn statuses_heed_denials(state: State, id: Text, at: Size, winner: Side) {
  require state.disputes.row(id)?.winner == winner
  claim every worker: Text {
    if state.standing_answer(id, at, worker) is some(:verdict(said)) and said.winner() != winner {
      status_of(state, id, at) is not :won
    }
  }

  spec has_only_denials = state.is_answered(id, at) and every worker: Text {
    if state.standing_answer(id, at, worker) is some(answer) {
      answer is :verdict(said) and said.winner() != winner
    }
  }

  claim if has_only_denials { status_of(state, id, at) is :not_won }
}

// Whatever withdrawn workers said, or if they had said nothing, every status would be the same.
pub proof fn withdrawn_reports_decide_nothing(one: State, other: State, id: Text, at: Size) {
  require differ_only_in_withdrawn_reports(one, other)
  claim status_of(one, id, at) == status_of(other, id, at)

  prove every plies: Int {
    every if_open: Bool {
      is_won_within(one, id, at, plies, if_open) == is_won_within(other, id, at, plies, if_open)
    }
  } by {
    wins_ignore_withdrawn(one, other, id, at, plies, if_open)
  }
}

pub spec fn differ_only_in_withdrawn_reports(one: State, other: State) -> Bool {
  identical(other, State { ..one, reports: other.reports }) and every key: WorkKey {
    one.workers.row(key.2)?.withdrawal is not none or one.reports.row(key) == other.reports.row(key)
  }
}

proof fn wins_ignore_withdrawn(
  one: State,
  other: State,
  id: Text,
  at: Size,
  plies: Int,
  if_open: Bool,
) {
  require differ_only_in_withdrawn_reports(one, other)
  claim is_won_within(one, id, at, plies, if_open) == is_won_within(other, id, at, plies, if_open)
  decreases max(plies + 1, 0)

  if plies >= 0 {
    prove every worker: Text {
      one.standing_answer(id, at, worker) == other.standing_answer(id, at, worker)
    }

    prove every next: Size {
      is_won_within(one, id, next, plies - 1, if_open)
        == is_won_within(other, id, next, plies - 1, if_open)
    } by {
      wins_ignore_withdrawn(one, other, id, next, plies - 1, if_open)
    }
  }
}

pub spec fn is_graph_of(graph: Graph, state: State, id: Text) -> Bool {
  every at, node in graph.nodes { describes(node, state, id, at) }
}

// Solving a dispute's graph gives each position the status that its rows do.
pub proof fn statuses_match_rows(graph: Graph, statuses: [Status], state: State, id: Text) {
  require is_graph_of(graph, state, id), statuses.size == graph.nodes.size
  require every at, status in statuses {
    (status is :won) == wins(graph.nodes, at, if_unknown: false)
      and (status is :not_won) == not wins(graph.nodes, at, if_unknown: true)
  }

  claim every at, status in statuses { status == status_of(state, id, at) }

  prove every at in 0..statuses.size {
    every plies: Int {
      every if_open: Bool {
        wins_within(graph.nodes, at, plies, if_open) == is_won_within(state, id, at, plies, if_open)
      }
    }
  } by {
    wins_match_rows(graph, state, id, at, plies, if_open)
  }
}

proof fn wins_match_rows(
  graph: Graph,
  state: State,
  id: Text,
  at: Size,
  plies: Int,
  if_open: Bool,
) {
  require is_graph_of(graph, state, id), at < graph.nodes.size
  claim wins_within(graph.nodes, at, plies, if_open) == is_won_within(state, id, at, plies, if_open)
  decreases max(plies + 1, 0)

  if plies >= 0 {
    prove every next in graph.nodes[at].moves {
      wins_within(graph.nodes, next, plies - 1, if_open)
        == is_won_within(state, id, next, plies - 1, if_open)
    } by {
      wins_match_rows(graph, state, id, next, plies - 1, if_open)
    }
  }
}
