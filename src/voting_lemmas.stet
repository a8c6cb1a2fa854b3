// What follows from the rule that more than half of a position's lists outvote the rest.
part of voting

pub proof fn counts_reporters(state: State, id: Text, at: Size, standing: [Testimony]) {
  require state.are_standing(id, at, standing)
  claim standing.size == reporters(state, id, at).size

  pigeonhole(standing, each => each.worker, reporters(state, id, at))
  pigeonhole(reporters(state, id, at), worker => worker, standing.map(each => each.worker))
}

// There's only ever one majority, and everyone else is outvoted.
pub proof fn majority_is_unique(state: State, id: Text, at: Size, worker: Text) {
  require is_in_majority(state, id, at, worker)
  claim every other: Text {
    is_in_majority(state, id, at, other) == are_agreed(state, id, at, worker, other)
  }

  claim outvoted(state, id, at).size + allies(state, id, at, worker).size
    == reporters(state, id, at).size

  (agreeing, voters) = (allies(state, id, at, worker), reporters(state, id, at))
  prove every other: Text {
    is_in_majority(state, id, at, other) == are_agreed(state, id, at, worker, other)
  } by {
    if are_agreed(state, id, at, worker, other) {
      pigeonhole(agreeing, name => name, allies(state, id, at, other))
    } else {
      pigeonhole(agreeing + allies(state, id, at, other), name => name, voters)
    }
  }

  same_size(outvoted(state, id, at) + agreeing, voters)
}

proof fn same_size<T: Exact>(one: [T], other: [T]) {
  require one.all_distinct(item => item), other.all_distinct(item => item)
  require (every item in one { other.has(item) }) and every item in other { one.has(item) }
  claim one.size == other.size

  pigeonhole(one, item => item, other)
  pigeonhole(other, item => item, one)
}

pub proof fn agreement_outvotes_nobody(state: State, id: Text, at: Size) {
  claim every worker: Text {
    if not is_contested(state, id, at)
        and state.standing_answer(id, at, worker) is some(:moves(_)) {
      is_in_majority(state, id, at, worker)
    }
  }

  claim if not is_contested(state, id, at) or not has_majority(state, id, at) {
    outvoted(state, id, at).size == 0
      and every worker: Text { not is_outvoted(state, id, at, worker) }
  }

  if not is_contested(state, id, at) {
    prove every worker: Text {
      if state.standing_answer(id, at, worker) is some(:moves(_)) {
        is_in_majority(state, id, at, worker)
      }
    } by {
      if state.standing_answer(id, at, worker) is not none {
        same_size(allies(state, id, at, worker), reporters(state, id, at))
      }
    }
  }
}

// Where there's a majority, the lists that are left agree, and any other list differs from them.
pub proof fn upheld_answers_agree(state: State, id: Text, at: Size) {
  claim if state.is_answered(id, at) {
    any worker: Text { upheld_answer(state, id, at, worker) is not none }
  }

  claim every worker: Text {
    every other: Text {
      if is_in_majority(state, id, at, worker) {
        is_in_majority(state, id, at, other) == are_agreed(state, id, at, worker, other)
      }
    }
  } by {
    if is_in_majority(state, id, at, worker) { majority_is_unique(state, id, at, worker) }
  }
}

// Where there's a majority for one list, a worker is outvoted just if it sent another.
pub proof fn others_are_outvoted(state: State, id: Text, at: Size, reached: [Size]) {
  require has_majority(state, id, at)
  require every worker: Text {
    if upheld_answer(state, id, at, worker) is some(answer) { lists_exactly(answer, reached) }
  }

  claim every worker: Text {
    if state.standing_answer(id, at, worker) is some(answer) {
      answer is :moves(_) and is_outvoted(state, id, at, worker) != lists_exactly(answer, reached)
    }
  }

  upheld_answers_agree(state, id, at)
}

// A position that has an answer has a lead, so outvoting never leaves it short of one witness.
pub proof fn answers_have_a_lead(state: State, id: Text, at: Size) {
  spec margin = reporters(state, id, at).size - 2 * outvoted(state, id, at).size
  claim margin >= if state.is_answered(id, at) { 1 } else { 0 }

  prove every worker: Text {
    if is_in_majority(state, id, at, worker) { margin >= 1 }
  } by {
    if is_in_majority(state, id, at, worker) { majority_is_unique(state, id, at, worker) }
  }
}

// One worker alone never outvotes another, and a withdrawn worker is no help to it.
pub proof fn it_takes_two_to_outvote(state: State, id: Text, at: Size, loser: Text) {
  require is_outvoted(state, id, at, loser)
  claim any one: Text {
    any other: Text {
      one != other
        and not state.is_withdrawn(one)
        and not state.is_withdrawn(other)
        and are_agreed(state, id, at, one, other)
        and not are_agreed(state, id, at, one, loser)
    }
  }

  prove every worker: Text {
    if is_in_majority(state, id, at, worker) {
      not are_agreed(state, id, at, worker, loser)
        and any other in allies(state, id, at, worker) { other != worker }
    }
  } by {
    if is_in_majority(state, id, at, worker) {
      majority_is_unique(state, id, at, worker)

      // They outnumber the outvoted, of whom there's at least one, so there are two of them.
      prove allies(state, id, at, worker)[0] != allies(state, id, at, worker)[1]
    }
  }
}

// A vote depends on nothing but the reports that count, so a withdrawn worker has no part in it.
pub proof fn only_standing_reports_vote(one: State, other: State, id: Text, at: Size) {
  require every worker: Text {
    one.standing_answer(id, at, worker) == other.standing_answer(id, at, worker)
  }

  claim has_majority(one, id, at) == has_majority(other, id, at)
  claim reporters(one, id, at).size == reporters(other, id, at).size
  claim lead(one, id, at) == lead(other, id, at)
  claim every worker: Text {
    is_outvoted(one, id, at, worker) == is_outvoted(other, id, at, worker)
  }

  same_size(reporters(one, id, at), reporters(other, id, at))
  prove every worker: Text {
    is_in_majority(one, id, at, worker) == is_in_majority(other, id, at, worker)
  } by {
    same_size(allies(one, id, at, worker), allies(other, id, at, worker))
  }

  same_size(outvoted(one, id, at), outvoted(other, id, at))
}

// Withdrawing fewer workers than a majority's lead leaves it the majority.
pub proof fn majority_outlasts_withdrawals(
  before: State,
  after: State,
  gone: [Text],
  id: Text,
  at: Size,
  worker: Text,
) {
  require is_in_majority(before, id, at, worker), gone.size < lead(before, id, at)
  require every name: Text {
    after.standing_answer(id, at, name)
      == if gone.has(name) { none } else { before.standing_answer(id, at, name) }
  }

  claim has_majority(after, id, at)
  claim every name: Text {
    is_in_majority(after, id, at, name)
      == (is_in_majority(before, id, at, name) and not gone.has(name))
  }

  majority_is_unique(before, id, at, worker)
  agreeing = allies(before, id, at, worker)
  kept = agreeing.filter(name => not gone.has(name))
  pigeonhole(agreeing, name => name, kept + gone)
  pigeonhole(reporters(after, id, at), name => name, kept + outvoted(before, id, at))
  prove any name: Text { kept.has(name) } by { prove kept.has(kept[0]) }
  prove every name: Text {
    if kept.has(name) { is_in_majority(after, id, at, name) }
  } by {
    pigeonhole(kept, each => each, allies(after, id, at, name))
  }

  upheld_answers_agree(after, id, at)
  upheld_answers_agree(before, id, at)
  prove every name: Text {
    every other: Text {
      if kept.has(name) and is_in_majority(after, id, at, other) {
        are_agreed(before, id, at, name, other) and is_in_majority(before, id, at, other)
      }
    }
  }
}

proof fn counts_allies(state: State, id: Text, at: Size, standing: [Testimony], one: Testimony) {
  require state.are_standing(id, at, standing), standing.has(one)
  claim allies(state, id, at, one.worker).size
    == standing.count(each => agree(each.answer, one.answer))

  agreeing = standing.filter(each => agree(each.answer, one.answer))
  pigeonhole(agreeing, each => each.worker, allies(state, id, at, one.worker))
  pigeonhole(allies(state, id, at, one.worker), name => name, agreeing.map(each => each.worker))
}

// A vote among a position's testimonies finds the majority that its rows have.
pub proof fn vote_matches_rows(
  state: State,
  id: Text,
  at: Size,
  standing: [Testimony],
  found: Majority?,
) {
  require state.are_standing(id, at, standing), is_outcome_of_vote(found, standing)
  claim (found is not none) == has_majority(state, id, at)
  claim if found is some(majority) {
    majority.outvoted == outvoted(state, id, at).size
      and is_in_order(:listed(majority.reached))
      and every worker: Text {
        if upheld_answer(state, id, at, worker) is some(answer) {
          lists_exactly(answer, majority.reached)
        }
      }
  }

  counts_reporters(state, id, at, standing)
  if found is some(majority) {
    winners = standing.filter(each => lists_exactly(each.answer, majority.reached))
    one = winners[0]
    counts_allies(state, id, at, standing, one)
    count_same(
      standing,
      each => lists_exactly(each.answer, majority.reached),
      each => agree(each.answer, one.answer),
    )
    majority_is_unique(state, id, at, one.worker)
  } else {
    prove every one in standing { not is_in_majority(state, id, at, one.worker) } by {
      // A worker has as many allies in the rows as the vote counted for its list.
      counts_allies(state, id, at, standing, one)
    }
  }
}
