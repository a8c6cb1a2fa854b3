// When a position is contested, which of its lists are outvoted, and how well it's supported,
// stated of the stored rows alone. Claims refer to these, and none of this is built.
part voting_lemmas

import ./evidence {
  Answer, Majority, Testimony, Turnout, agree, denies, is_in_order, is_outcome_of_vote,
  lists_exactly,
}
import ./state { State }

// The workers whose reports on a position count.
pub spec fn reporters(state: State, id: Text, at: Size) -> [Text] {
  opaque

  claim result.all_distinct(worker => worker)
  claim every worker: Text {
    result.has(worker) == (state.standing_answer(id, at, worker) is not none)
  }

  workers_with_reports(state, id, at).filter(worker => not state.is_withdrawn(worker))
}

spec fn workers_with_reports(state: State, id: Text, at: Size) -> [Text] {
  claim result.all_distinct(worker => worker)
  claim every worker: Text {
    result.has(worker) == (state.reports.row((id, at, worker)) is not none)
  }

  state.reports.contents().keys().filter(key => key.0 == id and key.1 == at).map(key => key.2)
}

pub spec fn is_contested(state: State, id: Text, at: Size) -> Bool {
  any one: Text {
    any other: Text {
      state.standing_answer(id, at, one) is some(a)
        and state.standing_answer(id, at, other) is some(b)
        and not agree(a, b)
    }
  }
}

// The workers whose reports on a position count and agree with this worker's, who is one of them.
pub spec fn allies(state: State, id: Text, at: Size, worker: Text) -> [Text] {
  opaque

  claim result.all_distinct(ally => ally)
  claim every other: Text {
    result.has(other) == are_agreed(state, id, at, worker, other)
  }

  reporters(state, id, at).filter(other => are_agreed(state, id, at, worker, other))
}

pub spec fn are_agreed(state: State, id: Text, at: Size, one: Text, other: Text) -> Bool {
  state.standing_answer(id, at, one) is some(a)
    and state.standing_answer(id, at, other) is some(b)
    and agree(a, b)
}

// Whether a position's reports that count are all lists, and more than half agree with this
// worker's.
pub spec fn is_in_majority(state: State, id: Text, at: Size, worker: Text) -> Bool {
  state.standing_answer(id, at, worker) is not none
    and (every other: Text {
      state.standing_answer(id, at, other) is not some(:verdict(_))
    })
    and 2 * allies(state, id, at, worker).size > reporters(state, id, at).size
}

pub spec fn has_majority(state: State, id: Text, at: Size) -> Bool {
  opaque

  any worker: Text { is_in_majority(state, id, at, worker) }
}

// Whether a position's reports that count are lists, and none has a majority.
pub spec fn has_split_lists(state: State, id: Text, at: Size) -> Bool {
  state.is_answered(id, at)
    and (every worker: Text {
      state.standing_answer(id, at, worker) is not some(:verdict(_))
    })
    and not has_majority(state, id, at)
}

pub spec fn is_outvoted(state: State, id: Text, at: Size, worker: Text) -> Bool {
  state.standing_answer(id, at, worker) is not none
    and has_majority(state, id, at)
    and not is_in_majority(state, id, at, worker)
}

// What a worker has said of a position, if it still counts and isn't outvoted.
pub spec fn upheld_answer(state: State, id: Text, at: Size, worker: Text) -> Answer? {
  if is_outvoted(state, id, at, worker) { none } else { state.standing_answer(id, at, worker) }
}

pub spec fn outvoted(state: State, id: Text, at: Size) -> [Text] {
  opaque

  claim result.all_distinct(worker => worker)
  claim every worker: Text { result.has(worker) == is_outvoted(state, id, at, worker) }

  reporters(state, id, at).filter(worker => is_outvoted(state, id, at, worker))
}

// By how many a position's upheld reports outnumber its outvoted ones.
pub spec fn lead(state: State, id: Text, at: Size) -> Int {
  opaque

  claim result >= if state.is_answered(id, at) { 1 } else { 0 }

  proof answers_have_a_lead(state, id, at)

  reporters(state, id, at).size - 2 * outvoted(state, id, at).size
}

pub spec fn has_turnout(state: State, id: Text, at: Size, turnout: Turnout) -> Bool {
  turnout.reports == reporters(state, id, at).size
    and turnout.outvoted == outvoted(state, id, at).size
}

// Whether a position's own reports tell nothing about the win: it has none that count, or they
// disagree, have no majority and don't all deny it.
pub spec fn is_unknown(state: State, id: Text, at: Size) -> Bool {
  all_deny = state.disputes.row(id) is some(dispute) and every worker: Text {
    if state.standing_answer(id, at, worker) is some(answer) { denies(answer, dispute.winner) }
  }

  not state.is_answered(id, at)
    or (is_contested(state, id, at) and not has_majority(state, id, at) and not all_deny)
}

// Whether a position's witnesses lead by fewer than `needed`. An unknown one is always unchecked.
pub spec fn is_unchecked(state: State, id: Text, at: Size, needed: Int) -> Bool {
  is_unknown(state, id, at) or lead(state, id, at) < needed
}
