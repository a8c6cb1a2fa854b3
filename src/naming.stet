// Picks the names that a step shows for its moves, from its witnesses' lists. There's a vote for
// each position that they reach, in which a list's vote is all its names for the moves to there.
import ./evidence { Move }

spec fn name_alike(one: [Move], other: [Move], to: Size) -> Bool {
  every name: Text { one.has(Move { name, to }) == other.has(Move { name, to }) }
}

spec fn backers(lists: [List<Move>], one: [Move], to: Size) -> Int {
  lists.count(other => name_alike(one, other, to))
}

// Whether this list is the first of those whose vote is the commonest.
spec fn decides(lists: [List<Move>], chosen: Int, to: Size) -> Bool {
  opaque

  0 <= chosen < lists.size and every i, list in lists {
    backers(lists, list, to) <= backers(lists, lists[chosen], to)
      and (i >= chosen or backers(lists, list, to) < backers(lists, lists[chosen], to))
  }
}

// Whether the moves to each position that's shown are just those of the list that decides there.
pub spec fn are_named_by_most(shown: [Move], lists: [List<Move>]) -> Bool {
  opaque

  every move in shown {
    any chosen in 0..lists.size {
      decides(lists, chosen, move.to) and name_alike(shown, lists[chosen], move.to)
    }
  }
}

// The moves to the positions that are `followed`, in the order of the first list.
pub fn shown_moves(lists: [List<Move>], followed: [Size]) -> List<Move> {
  require not lists.is_empty()
  proved require every move in lists[0] {
    every list in lists {
      any other in list { other.to == move.to }
    }
  }

  claim are_named_by_most(result, lists)
  claim every move in result {
    followed.has(move.to) and any list in lists { list.has(move) }
  }

  claim every move in lists[0] {
    if followed.has(move.to) {
      any shown in result { shown.to == move.to }
    }
  }

  deciders = Map.of(followed, to => (to, decider(lists, to)))
  prove every to: Size {
    if deciders.get(to) is some(chosen) { chosen < lists.size and decides(lists, chosen, to) }
  }

  prove every to: Size { deciders.has(to) == followed.has(to) }
  var shown = List<Move>()
  for done, move in lists[0] {
    invariant every each in shown {
      deciders.get(each.to) is some(chosen) and lists[chosen].has(each)
    }

    invariant every earlier in lists[0][..done] {
      if deciders.get(earlier.to) == 0 { shown.has(earlier) }
    }

    invariant every earlier in lists[0][..done] {
      if deciders.has(earlier.to) {
        any each in shown { each.to == earlier.to }
      }
    }

    invariant every each in shown {
      if deciders.get(each.to) is some(chosen) and chosen != 0 {
        every other in lists[chosen] {
          if other.to == each.to { shown.has(other) }
        }
      }
    }

    chosen = deciders.get(move.to) else continue
    if chosen == 0 {
      shown.push(move)
    } else if not shown.any(earlier => earlier.to == move.to) {
      shown += lists[chosen].filter(other => other.to == move.to)
    }
  }

  prove every move in shown {
    deciders.get(move.to) is some(chosen) and name_alike(shown, lists[chosen], move.to)
  }

  shown
}

fn decider(lists: [List<Move>], to: Size) -> Size {
  require not lists.is_empty()
  claim result < lists.size and decides(lists, result, to)

  votes = lists.map(list => vote(list, to))
  var tally = Map<List<Text>, Int>()
  for done, each in votes {
    invariant every names: List<Text> {
      (tally.get(names) else 0) == votes[..done].count(other => other == names)
    }

    tally.increment(each)
  }

  prove every i, list in lists {
    backers(lists, list, to) == votes.count(other => other == votes[i])
  } by {
    counts_backers(lists, votes, list, votes[i], to)
  }

  votes.find_max_by(each => tally.get(each) else panic("it was counted"))
    else panic("there's a list")
}

fn vote(list: [Move], to: Size) -> List<Text> {
  claim is_vote_of(result, list, to)

  var names = list.filter(move => move.to == to).map(move => move.name).sorted()
  names.dedup()
  names
}

spec fn is_vote_of(names: [Text], list: [Move], to: Size) -> Bool {
  names.strictly_sorted((a, b) => a < b)
    and every name: Text { names.has(name) == list.has(Move { name, to }) }
}

proof fn counts_backers(
  lists: [List<Move>],
  votes: [List<Text>],
  one: [Move],
  names: List<Text>,
  to: Size,
) {
  require votes.size == lists.size, is_vote_of(names, one, to)
  require every i, list in lists { is_vote_of(votes[i], list, to) }
  claim backers(lists, one, to) == votes.count(other => other == names)
  decreases lists.size

  if lists.size > 0 {
    last = lists.size - 1
    if name_alike(one, lists[last], to) { same_members_sorted(names, votes[last], (a, b) => a < b) }
    counts_backers(lists[..last], votes[..last], one, names, to)
  }
}
