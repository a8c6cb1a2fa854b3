// What follows from the rule that more than half of a position's lists outvote the rest, stated of
// the stored rows alone. None of this is built.
import ./evidence { Majority, Testimony, agree, is_in_order, is_outcome_of_vote, lists_exactly }
import ./state { State, counts_reporters }

// There's only ever one majority, and everyone else is outvoted.
pub proof fn majority_is_unique(state: State, id: Text, at: Size, worker: Text) {
  require state.is_in_majority(id, at, worker)
  claim every other: Text {
    state.is_in_majority(id, at, other) == state.are_agreed(id, at, worker, other)
  }

  claim state.outvoted(id, at).size + state.allies(id, at, worker).size
    == state.reporters(id, at).size

  (allies, reporters) = (state.allies(id, at, worker), state.reporters(id, at))
  prove every other: Text {
    state.is_in_majority(id, at, other) == state.are_agreed(id, at, worker, other)
  } by {
    if state.are_agreed(id, at, worker, other) {
      pigeonhole(allies, name => name, state.allies(id, at, other))
    } else {
      pigeonhole(allies + state.allies(id, at, other), name => name, reporters)
    }
  }

  same_size(state.outvoted(id, at) + allies, reporters)
}

proof fn same_size<T: Exact>(one: [T], other: [T]) {
  require one.all_distinct(item => item), other.all_distinct(item => item)
  require (every item in one { other.has(item) }) and every item in other { one.has(item) }
  claim one.size == other.size

  pigeonhole(one, item => item, other)
  pigeonhole(other, item => item, one)
}

pub proof fn agreement_outvotes_nobody(state: State, id: Text, at: Size) {
  claim every worker: Text {
    if not state.is_contested(id, at) and state.standing_answer(id, at, worker) is some(:moves(_)) {
      state.is_in_majority(id, at, worker)
    }
  }

  claim if not state.is_contested(id, at) or not state.has_majority(id, at) {
    state.outvoted(id, at).size == 0
      and every worker: Text { not state.is_outvoted(id, at, worker) }
  }

  if not state.is_contested(id, at) {
    prove every worker: Text {
      if state.standing_answer(id, at, worker) is some(:moves(_)) {
        state.is_in_majority(id, at, worker)
      }
    } by {
      if state.standing_answer(id, at, worker) is not none {
        same_size(state.allies(id, at, worker), state.reporters(id, at))
      }
    }
  }
}

// Where there's a majority, the lists that are left agree, and any other list differs from them.
pub proof fn upheld_answers_agree(state: State, id: Text, at: Size) {
  claim if state.is_answered(id, at) {
    any worker: Text { state.upheld_answer(id, at, worker) is not none }
  }

  claim every worker: Text {
    every other: Text {
      if state.is_in_majority(id, at, worker) {
        state.is_in_majority(id, at, other) == state.are_agreed(id, at, worker, other)
      }
    }
  } by {
    if state.is_in_majority(id, at, worker) { majority_is_unique(state, id, at, worker) }
  }
}

// Where there's a majority for one list, a worker is outvoted just if it sent another.
pub proof fn others_are_outvoted(state: State, id: Text, at: Size, reached: [Size]) {
  require state.has_majority(id, at)
  require every worker: Text {
    if state.upheld_answer(id, at, worker) is some(answer) { lists_exactly(answer, reached) }
  }

  claim every worker: Text {
    if state.standing_answer(id, at, worker) is some(answer) {
      answer is :moves(_) and state.is_outvoted(id, at, worker) != lists_exactly(answer, reached)
    }
  }

  upheld_answers_agree(state, id, at)
}

// A position that has an answer has a lead, so outvoting never leaves it short of one witness.
pub proof fn answers_have_a_lead(state: State, id: Text, at: Size) {
  spec lead = state.reporters(id, at).size - 2 * state.outvoted(id, at).size
  claim lead >= if state.is_answered(id, at) { 1 } else { 0 }

  prove every worker: Text {
    if state.is_in_majority(id, at, worker) { lead >= 1 }
  } by {
    if state.is_in_majority(id, at, worker) { majority_is_unique(state, id, at, worker) }
  }
}

// One worker alone never outvotes another, and a withdrawn worker is no help to it.
pub proof fn it_takes_two_to_outvote(state: State, id: Text, at: Size, loser: Text) {
  require state.is_outvoted(id, at, loser)
  claim any one: Text {
    any other: Text {
      one != other
        and not state.is_withdrawn(one)
        and not state.is_withdrawn(other)
        and state.are_agreed(id, at, one, other)
        and not state.are_agreed(id, at, one, loser)
    }
  }

  prove every worker: Text {
    if state.is_in_majority(id, at, worker) {
      not state.are_agreed(id, at, worker, loser)
        and any other in state.allies(id, at, worker) { other != worker }
    }
  } by {
    if state.is_in_majority(id, at, worker) {
      majority_is_unique(state, id, at, worker)

      // They outnumber the outvoted, of whom there's at least one, so there are two of them.
      prove state.allies(id, at, worker)[0] != state.allies(id, at, worker)[1]
    }
  }
}

// A vote depends on nothing but the reports that count, so a withdrawn worker has no part in it.
pub proof fn only_standing_reports_vote(one: State, other: State, id: Text, at: Size) {
  require every worker: Text {
    one.standing_answer(id, at, worker) == other.standing_answer(id, at, worker)
  }

  claim one.has_majority(id, at) == other.has_majority(id, at)
  claim one.reporters(id, at).size == other.reporters(id, at).size
  claim one.lead(id, at) == other.lead(id, at)
  claim every worker: Text {
    one.is_outvoted(id, at, worker) == other.is_outvoted(id, at, worker)
  }

  same_size(one.reporters(id, at), other.reporters(id, at))
  prove every worker: Text {
    one.is_in_majority(id, at, worker) == other.is_in_majority(id, at, worker)
  } by {
    same_size(one.allies(id, at, worker), other.allies(id, at, worker))
  }

  same_size(one.outvoted(id, at), other.outvoted(id, at))
}

// Withdrawing fewer workers than a majority's lead leaves it the majority.
pub proof fn majority_outlasts_withdrawals(
  before: State,
  after: State,
  gone: [Text],
  id: Text,
  at: Size,
  worker: Text,
) {
  require before.is_in_majority(id, at, worker), gone.size < before.lead(id, at)
  require every name: Text {
    after.standing_answer(id, at, name)
      == if gone.has(name) { none } else { before.standing_answer(id, at, name) }
  }

  claim after.has_majority(id, at)
  claim every name: Text {
    after.is_in_majority(id, at, name)
      == (before.is_in_majority(id, at, name) and not gone.has(name))
  }

  majority_is_unique(before, id, at, worker)
  allies = before.allies(id, at, worker)
  kept = allies.filter(name => not gone.has(name))
  pigeonhole(allies, name => name, kept + gone)
  pigeonhole(after.reporters(id, at), name => name, kept + before.outvoted(id, at))
  prove any name: Text { kept.has(name) } by { prove kept.has(kept[0]) }
  prove every name: Text {
    if kept.has(name) { after.is_in_majority(id, at, name) }
  } by {
    pigeonhole(kept, each => each, after.allies(id, at, name))
  }

  upheld_answers_agree(after, id, at)
  upheld_answers_agree(before, id, at)
  prove every name: Text {
    every other: Text {
      if kept.has(name) and after.is_in_majority(id, at, other) {
        before.are_agreed(id, at, name, other) and before.is_in_majority(id, at, other)
      }
    }
  }
}

spec fn are_standing(state: State, id: Text, at: Size, standing: [Testimony]) -> Bool {
  standing.all_distinct(each => each.worker)
    and (every each in standing { state.standing_answer(id, at, each.worker) == each.answer })
    and every worker: Text {
      if state.standing_answer(id, at, worker) is not none {
        any each in standing { each.worker == worker }
      }
    }
}

proof fn counts_allies(state: State, id: Text, at: Size, standing: [Testimony], one: Testimony) {
  require are_standing(state, id, at, standing), standing.has(one)
  claim state.allies(id, at, one.worker).size
    == standing.count(each => agree(each.answer, one.answer))

  agreeing = standing.filter(each => agree(each.answer, one.answer))
  pigeonhole(agreeing, each => each.worker, state.allies(id, at, one.worker))
  pigeonhole(state.allies(id, at, one.worker), name => name, agreeing.map(each => each.worker))
}

// A vote among a position's testimonies finds the majority that its rows have.
pub proof fn vote_matches_rows(
  state: State,
  id: Text,
  at: Size,
  standing: [Testimony],
  found: Majority?,
) {
  require are_standing(state, id, at, standing), is_outcome_of_vote(found, standing)
  claim (found is not none) == state.has_majority(id, at)
  claim if found is some(majority) {
    majority.outvoted == state.outvoted(id, at).size
      and is_in_order(:listed(majority.reached))
      and every worker: Text {
        if state.upheld_answer(id, at, worker) is some(answer) {
          lists_exactly(answer, majority.reached)
        }
      }
  }

  counts_reporters(state, id, at, standing)
  if found is some(majority) {
    winners = standing.filter(each => lists_exactly(each.answer, majority.reached))
    one = winners[0]
    counts_allies(state, id, at, standing, one)
    count_same(
      standing,
      each => lists_exactly(each.answer, majority.reached),
      each => agree(each.answer, one.answer),
    )
    majority_is_unique(state, id, at, one.worker)
  } else {
    prove every one in standing { not state.is_in_majority(id, at, one.worker) } by {
      // A worker has as many allies in the rows as the vote counted for its list.
      counts_allies(state, id, at, standing, one)
    }
  }
}
