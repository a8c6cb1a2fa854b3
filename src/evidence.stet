// Compares what workers have said about one position. It's given just the reports that count.
import json { Json }
import ./game { Side, Verdict }
import ./graph { Node }

// A move's name is only a label for analysts. `to` is the number of the position that it reaches.
pub data Move { name: Text, to: Size }

pub type Answer = verdict(Verdict) | moves(List<Move>)

pub type Form = verdict | successors
pub Form is Json

pub fn Answer.form(self) -> Form {
  if self is :verdict(_) { :verdict } else { :successors }
}

pub fn moves_in(answer: Answer) -> List<Move> {
  if answer is :moves(moves) { moves } else { [] }
}

pub fn verdict_in(answer: Answer) -> Verdict? {
  if answer is :verdict(verdict) { verdict } else { none }
}

pub data Testimony { worker: Text, answer: Answer }

// What the workers agree on, if anything.
pub type Finding = unanswered | contested | judged(Verdict) | listed(List<Size>)

pub fn weigh(standing: [Testimony]) -> Finding {
  claim (result is :unanswered) == standing.is_empty()
  claim every verdict: Verdict {
    (result == :judged(verdict))
      == (result is not :unanswered and every each in standing { each.answer == :verdict(verdict) })
  }

  claim is_in_order(result)
  claim if result is :listed(reached) {
    every each in standing { lists_exactly(each.answer, reached) }
  }

  claim (result is :contested) == any a in standing {
    any b in standing { not agree(a.answer, b.answer) }
  }

  var finding = Finding.unanswered
  for at, testimony in standing {
    invariant every each in standing[..at] { says(each.answer, finding) }
    invariant (finding is :unanswered) == (at == 0)

    said = testimony.answer.finding()
    proof says_one_thing(testimony.answer, finding, said)
    if finding is not :unanswered and finding != said { return :contested }
    finding = said
  }

  finding
}

// The rule in NOTES.md.
pub spec fn agree(a: Answer, b: Answer) -> Bool {
  match (a, b) {
    (:verdict(one), :verdict(other)) => one == other
    (:moves(one), :moves(other)) => reaches_all(one, other) and reaches_all(other, one)
    else => false
  }
}

spec fn reaches_all(moves: [Move], others: [Move]) -> Bool {
  every other in others {
    any move in moves { move.to == other.to }
  }
}

pub spec fn lists_exactly(answer: Answer, reached: [Size]) -> Bool {
  answer is :moves(moves)
    and (every move in moves { reached.has(move.to) })
    and every at in reached {
      any move in moves { move.to == at }
    }
}

// Whether an answer is a list that leads somewhere other than its position's moves do.
pub fn Answer.departs_from(self, node: Node) -> Bool {
  claim if is_in_order(:listed(node.moves)) {
    result == (self is :moves(_) and not lists_exactly(self, node.moves))
  }

  proof if is_in_order(:listed(node.moves)) {
    says_one_thing(self, :listed(node.moves), @finding())
  }

  @finding() is :listed(reached) and reached != node.moves
}

// Two lists agree if they reach the same positions, in whatever order and by whatever names.
fn Answer.finding(self) -> Finding {
  claim says(self, result) and is_in_order(result)

  match self {
    :verdict(verdict) => :judged(verdict)
    :moves(moves) => {
      var reached = moves.map(move => move.to).sorted()
      reached.dedup()
      :listed(reached)
    }
  }
}

spec fn says(answer: Answer, finding: Finding) -> Bool {
  match finding {
    :judged(verdict) => answer == :verdict(verdict)
    :listed(reached) => lists_exactly(answer, reached)
    :unanswered | :contested => false
  }
}

pub spec fn is_in_order(finding: Finding) -> Bool {
  if finding is :listed(reached) { reached.strictly_sorted((a, b) => a < b) } else { true }
}

proof fn says_one_thing(answer: Answer, a: Finding, b: Finding) {
  require is_in_order(a), is_in_order(b), says(answer, b)
  claim says(answer, a) == (a == b)

  if says(answer, a) and a is :listed(one) and b is :listed(other) {
    same_members_sorted(one, other, (x, y) => x < y)
  }
}

// Whether an answer is a verdict other than a win for `winner`.
pub spec fn denies(answer: Answer, winner: Side) -> Bool {
  answer is :verdict(verdict)
    and (verdict, winner) is not (:white_wins, :white) | (:black_wins, :black)
}

// Workers who disagree on how a position ends may still agree that `winner` doesn't win it.
pub fn all_deny(standing: [Testimony], winner: Side) -> Bool {
  claim result == every each in standing { denies(each.answer, winner) }

  standing.all(each => each.answer is :verdict(verdict) and verdict.winner() != winner)
}

// Where the list that most workers sent leads, and how many sent another.
pub data Majority { reached: List<Size>, outvoted: Size }

// The list that more than half of the workers agree on. A verdict is never outvoted, so there's
// none if any of them gave one.
pub fn majority(standing: [Testimony]) -> Majority? {
  claim is_outcome_of_vote(result, standing)

  votes = standing.map(each => each.answer.finding())
  prove are_votes_of(votes, standing)
  if votes.any(vote => vote is not :listed(_)) { return none }
  leader = only_contender(votes)
  outvoted = votes.count(vote => vote != leader)
  proof counts_votes(votes, standing, leader)
  proof counts_agreement(votes, standing)
  if 2 * outvoted < votes.size and leader is :listed(reached) {
    Majority { reached, outvoted }
  } else {
    none
  }
}

pub spec fn is_outcome_of_vote(found: Majority?, standing: [Testimony]) -> Bool {
  has_only_lists = every each in standing { each.answer is :moves(_) }
  match found {
    some(majority) => has_only_lists
      and is_in_order(:listed(majority.reached))
      and majority.outvoted
        == standing.size - standing.count(each => lists_exactly(each.answer, majority.reached))
      and 2 * majority.outvoted < standing.size
    none => not has_only_lists or every one in standing {
      2 * standing.count(each => agree(each.answer, one.answer)) <= standing.size
    }
  }
}

spec fn are_votes_of(votes: [Finding], standing: [Testimony]) -> Bool {
  votes.size == standing.size
    and every i, vote in votes { says(standing[i].answer, vote) and is_in_order(vote) }
}

proof fn counts_agreement(votes: [Finding], standing: [Testimony]) {
  require are_votes_of(votes, standing)
  claim every i, one in standing {
    votes.count(vote => vote == votes[i]) == standing.count(each => agree(each.answer, one.answer))
  } by {
    counts_votes(votes, standing, votes[i])
    prove every each in standing {
      says(each.answer, votes[i]) == agree(each.answer, one.answer)
    }
  }
}

proof fn counts_votes(votes: [Finding], standing: [Testimony], finding: Finding) {
  require are_votes_of(votes, standing), is_in_order(finding)
  claim votes.count(vote => vote == finding) == standing.count(each => says(each.answer, finding))
  claim votes.count(vote => vote == finding) + votes.count(vote => vote != finding) == votes.size
  decreases votes.size

  if votes.size > 0 {
    last = votes.size - 1
    says_one_thing(standing[last].answer, finding, votes[last])
    counts_votes(votes[..last], standing[..last], finding)
  }
}

// No other finding can have more than half of the votes. This is Boyer and Moore's algorithm, in
// which votes that differ cancel in pairs, so it takes one pass however many workers disagree.
fn only_contender(votes: [Finding]) -> Finding {
  claim result is :unanswered or votes.has(result)
  claim every other: Finding {
    other == result or 2 * votes.count(vote => vote == other) <= votes.size
  }

  var leader = Finding.unanswered, uncancelled = 0
  for done, vote in votes {
    invariant uncancelled >= 0 and (leader is :unanswered or votes.has(leader))
    invariant every other: Finding {
      2 * votes[..done].count(each => each == other)
        <= if other == leader { done + uncancelled } else { done - uncancelled }
    }

    if uncancelled == 0 { leader = vote }
    uncancelled += if vote == leader { 1 } else { -1 }
  }

  leader
}

// How many of a position's reports count, and how many of those are outvoted.
pub data Turnout { reports: Size, outvoted: Size = 0 }

// A position that's left open has none, whatever this says.
pub fn Turnout.witnesses(self) -> Int { @reports - @outvoted }

// How many workers would have to be withdrawn to unsettle the position. This is what a dispute's
// `witnesses` is compared with, since two lists against one are no safer than one alone.
pub fn Turnout.lead(self) -> Int { @witnesses() - @outvoted }

// What a finding means in a dispute about whether `winner` wins.
pub fn Finding.into_node(take self, to_move: Side, winner: Side) -> Node {
  claim (result.kind is :judged_win)
    == ((old self, winner) is (:judged(:white_wins), :white) | (:judged(:black_wins), :black))
  claim (result.kind is :unknown) == (old self is :unanswered | :contested)
  claim (result.kind is :winner_to_move) == (old self is :listed(_) and to_move == winner)
  claim (result.kind is :defender_to_move) == (old self is :listed(_) and to_move != winner)
  claim if old self is :listed(reached) { result.moves == reached }

  match take self {
    :unanswered | :contested => Node { kind: :unknown }
    :judged(verdict) => Node {
      kind: if verdict.winner() == winner { :judged_win } else { :judged_no_win },
    }
    :listed(moves) => Node {
      kind: if to_move == winner { :winner_to_move } else { :defender_to_move },
      moves,
    }
  }
}
