// SPEC.md's three rules, stated of the stored rows alone. The replies' claims refer to these, so
// they cover the whole way from a report to the status that's shown. None of this is built.
import ./game { Side }
import ./graph { Graph }
import ./outcomes { Status, wins, wins_within }
import ./state { State, WorkKey }
import ./survey { describes }
import ./voting { is_in_majority, is_unchecked, lead, reporters, upheld_answer }

// As the lead that's `needed`, this leaves no position short of witnesses. A status goes by it, and
// only confirmation asks for more.
pub const any_lead = 0

// Whether the reports that still count give a win in at most `plies` moves. `if_open` is what to
// assume of a position that its own reports leave unknown, or whose lead is less than `needed`.
pub spec fn is_won_within(
  state: State,
  id: Text,
  at: Size,
  plies: Int,
  if_open: Bool,
  needed: Int,
) -> Bool {
  decreases max(plies + 1, 0)

  if plies < 0 { return false }
  if is_unchecked(state, id, at, needed) { return if_open }
  dispute = state.disputes.row(id) else return false
  position = state.positions.row((id, at)) else return false
  any worker: Text {
    match upheld_answer(state, id, at, worker) {
      none => false
      some(:verdict(verdict)) =>
        (verdict, dispute.winner) is (:white_wins, :white) | (:black_wins, :black)
      some(:moves(moves)) => if position.to_move == dispute.winner {
        any move in moves {
          is_won_within(state, id, move.to, plies - 1, if_open, needed)
        }
      } else {
        every move in moves {
          is_won_within(state, id, move.to, plies - 1, if_open, needed)
        }
      }
    }
  }
}

pub spec fn status_of(state: State, id: Text, at: Size) -> Status {
  status_if_checked(state, id, at, needed: any_lead)
}

// The status that a position would have with every unchecked one unanswered.
pub spec fn status_if_checked(state: State, id: Text, at: Size, needed: Int) -> Status {
  opaque

  if any plies: Int {
    is_won_within(state, id, at, plies, if_open: false, needed: needed)
  } {
    return :won
  }

  if any plies: Int {
    is_won_within(state, id, at, plies, if_open: true, needed: needed)
  } {
    :open
  } else {
    :not_won
  }
}

pub spec fn is_confirmed_at(state: State, id: Text, at: Size, needed: Int) -> Bool {
  status_of(state, id, at) is not :open
    and status_if_checked(state, id, at, needed) == status_of(state, id, at)
}

// No status goes against a position's verdicts, whether or not they agree. One denial that counts
// keeps it from being won, and it's not won if it has nothing but denials.
pub proof fn statuses_heed_denials(state: State, id: Text, at: Size, winner: Side) {
  require state.disputes.row(id)?.winner == winner
  claim every worker: Text {
    if state.standing_answer(id, at, worker) is some(:verdict(said)) and said.winner() != winner {
      status_of(state, id, at) is not :won
    }
  }

  spec has_only_denials = state.is_answered(id, at) and every worker: Text {
    if state.standing_answer(id, at, worker) is some(answer) {
      answer is :verdict(said) and said.winner() != winner
    }
  }

  claim if has_only_denials { status_of(state, id, at) is :not_won }
}

// Every status would be the same whatever withdrawn workers had said, or if they had said nothing,
// and whatever any dispute's witnesses were set to.
pub proof fn only_standing_reports_decide(one: State, other: State, id: Text, at: Size) {
  require have_same_evidence(one, other)
  claim status_of(one, id, at) == status_of(other, id, at)

  prove every plies: Int {
    every if_open: Bool {
      is_won_within(one, id, at, plies, if_open, needed: any_lead)
        == is_won_within(other, id, at, plies, if_open, needed: any_lead)
    }
  } by {
    wins_follow_evidence(one, other, id, at, plies, if_open)
  }
}

// Whether two states differ only in what withdrawn workers said, and in their disputes' witnesses.
pub spec fn have_same_evidence(one: State, other: State) -> Bool {
  identical(other, State { ..one, reports: other.reports, standards: other.standards })
    and every key: WorkKey {
      one.is_withdrawn(key.2) or one.reports.row(key) == other.reports.row(key)
    }
}

proof fn wins_follow_evidence(
  one: State,
  other: State,
  id: Text,
  at: Size,
  plies: Int,
  if_open: Bool,
) {
  require have_same_evidence(one, other)
  claim is_won_within(one, id, at, plies, if_open, needed: any_lead)
    == is_won_within(other, id, at, plies, if_open, needed: any_lead)
  decreases max(plies + 1, 0)

  if plies >= 0 {
    voting.only_standing_reports_vote(one, other, id, at)
    prove every next: Size {
      is_won_within(one, id, next, plies - 1, if_open, needed: any_lead)
        == is_won_within(other, id, next, plies - 1, if_open, needed: any_lead)
    } by {
      wins_follow_evidence(one, other, id, next, plies - 1, if_open)
    }
  }
}

// Withdrawing fewer workers than a confirmed result needed never changes its status.
pub proof fn confirmed_results_outlast_withdrawals(
  before: State,
  after: State,
  gone: [Text],
  id: Text,
  at: Size,
  needed: Int,
) {
  require differ_by_withdrawing(before, after, gone), gone.size < needed
  claim if status_if_checked(before, id, at, needed) is not :open {
    status_of(after, id, at) == status_if_checked(before, id, at, needed)
  }

  claim if is_confirmed_at(before, id, at, needed) {
    status_of(after, id, at) == status_of(before, id, at)
  }

  prove every plies: Int {
    every if_open: Bool { is_between(before, after, id, at, plies, if_open, needed) }
  } by {
    checked_wins_bound_wins(before, after, gone, id, at, plies, if_open, needed)
  }
}

pub proof fn one_witness_is_enough(state: State, id: Text, at: Size) {
  claim status_if_checked(state, id, at, needed: 1) == status_of(state, id, at)

  prove every plies: Int {
    every if_open: Bool {
      is_won_within(state, id, at, plies, if_open, needed: 1)
        == is_won_within(state, id, at, plies, if_open, needed: any_lead)
    }
  } by {
    one_witness_wins(state, id, at, plies, if_open)
  }
}

proof fn one_witness_wins(state: State, id: Text, at: Size, plies: Int, if_open: Bool) {
  claim is_won_within(state, id, at, plies, if_open, needed: 1)
    == is_won_within(state, id, at, plies, if_open, needed: any_lead)
  decreases max(plies + 1, 0)

  if plies >= 0 {
    prove every next: Size {
      is_won_within(state, id, next, plies - 1, if_open, needed: 1)
        == is_won_within(state, id, next, plies - 1, if_open, needed: any_lead)
    } by {
      one_witness_wins(state, id, next, plies - 1, if_open)
    }
  }
}

// Withdrawing a worker also ends its claims.
pub spec fn differ_by_withdrawing(before: State, after: State, gone: [Text]) -> Bool {
  identical(after, State { ..before, workers: after.workers, claims: after.claims })
    and every name: Text {
      after.is_withdrawn(name) == (before.is_withdrawn(name) or gone.has(name))
    }
}

// What's won afterwards is no less than if every unchecked position failed, and no more than if all
// were won.
spec fn is_between(
  before: State,
  after: State,
  id: Text,
  at: Size,
  plies: Int,
  if_open: Bool,
  needed: Int,
) -> Bool {
  if is_won_within(after, id, at, plies, if_open, needed: any_lead) {
    is_won_within(before, id, at, plies, true, needed)
  } else {
    not is_won_within(before, id, at, plies, false, needed)
  }
}

proof fn checked_wins_bound_wins(
  before: State,
  after: State,
  gone: [Text],
  id: Text,
  at: Size,
  plies: Int,
  if_open: Bool,
  needed: Int,
) {
  require differ_by_withdrawing(before, after, gone), gone.size < needed
  claim is_between(before, after, id, at, plies, if_open, needed)
  decreases max(plies + 1, 0)

  if plies >= 0 and not is_unchecked(before, id, at, needed) {
    voters = reporters(before, id, at)
    if every worker in voters { gone.has(worker) } { pigeonhole(voters, worker => worker, gone) }

    prove every worker: Text {
      after.standing_answer(id, at, worker)
        == if gone.has(worker) { none } else { before.standing_answer(id, at, worker) }
    }

    if voters.first_where(worker => is_in_majority(before, id, at, worker)) is some(worker) {
      voting.majority_outlasts_withdrawals(before, after, gone, id, at, worker)
    } else {
      prove every worker: Text {
        before.standing_answer(id, at, worker) is not some(:moves(_))
      } by {
        voting.agreement_outvotes_nobody(before, id, at)
      }
    }

    prove every worker: Text {
      upheld_answer(after, id, at, worker)
        == if gone.has(worker) { none } else { upheld_answer(before, id, at, worker) }
    }

    voting.upheld_answers_agree(before, id, at)
    voting.upheld_answers_agree(after, id, at)

    prove every next: Size {
      is_between(before, after, id, next, plies - 1, if_open, needed)
    } by {
      checked_wins_bound_wins(before, after, gone, id, next, plies - 1, if_open, needed)
    }

    prove not is_unchecked(after, id, at, needed: any_lead)
    prove every worker: Text {
      if upheld_answer(after, id, at, worker) is not none {
        is_between(before, after, id, at, plies, if_open, needed)
      }
    }
  }
}

pub spec fn is_graph_of(graph: Graph, state: State, id: Text, needed: Int) -> Bool {
  every at, node in graph.nodes {
    if lead(state, id, at) < needed {
      node.kind is :unknown
    } else {
      describes(node, state, id, at)
    }
  }
}

// Solving a dispute's graph gives each position the status that its rows do.
pub proof fn statuses_match_rows(
  graph: Graph,
  statuses: [Status],
  state: State,
  id: Text,
  needed: Int,
) {
  require is_graph_of(graph, state, id, needed), statuses.size == graph.nodes.size
  require every at, status in statuses {
    (status is :won) == wins(graph.nodes, at, if_unknown: false)
      and (status is :not_won) == not wins(graph.nodes, at, if_unknown: true)
  }

  claim every at, status in statuses { status == status_if_checked(state, id, at, needed) }

  prove every at in 0..statuses.size {
    every plies: Int {
      every if_open: Bool {
        wins_within(graph.nodes, at, plies, if_open)
          == is_won_within(state, id, at, plies, if_open, needed)
      }
    }
  } by {
    wins_match_rows(graph, state, id, at, plies, if_open, needed)
  }
}

proof fn wins_match_rows(
  graph: Graph,
  state: State,
  id: Text,
  at: Size,
  plies: Int,
  if_open: Bool,
  needed: Int,
) {
  require is_graph_of(graph, state, id, needed), at < graph.nodes.size
  claim wins_within(graph.nodes, at, plies, if_open)
    == is_won_within(state, id, at, plies, if_open, needed)
  decreases max(plies + 1, 0)

  if plies >= 0 {
    voting.upheld_answers_agree(state, id, at)
    prove every next in graph.nodes[at].moves {
      wins_within(graph.nodes, next, plies - 1, if_open)
        == is_won_within(state, id, next, plies - 1, if_open, needed)
    } by {
      wins_match_rows(graph, state, id, next, plies - 1, if_open, needed)
    }
  }
}
