// Weighs what workers have said about one position.
import json { Json }
import ./game { Side, Verdict }
import ./graph { Node }

// A move's name is only a label for analysts. `to` is the number of the position that it reaches.
pub data Move { name: Text, to: Size }

pub type Answer = verdict(Verdict) | moves(List<Move>)

pub type Form = verdict | successors
pub Form is Json

pub fn Answer.form(self) -> Form {
  if self is :verdict(_) { :verdict } else { :successors }
}

pub data Testimony { worker: Text, answer: Answer }

// What the workers who haven't been withdrawn agree on, if anything.
pub type Finding = unanswered | contested | judged(Verdict) | listed(List<Size>)

pub fn weigh(testimonies: [Testimony], withdrawn: Set<Text>) -> Finding {
  claim (result is :unanswered) == every each in testimonies { withdrawn.has(each.worker) }
  claim every verdict: Verdict {
    (result == :judged(verdict))
      == (result is not :unanswered and every each in testimonies {
        withdrawn.has(each.worker) or each.answer == :verdict(verdict)
      })
  }

  claim if result is :listed(reached) {
    every each in testimonies {
      withdrawn.has(each.worker) or lists_exactly(each.answer, reached)
    }
  }

  // A withdrawn worker can't keep a position from being settled, either.
  claim (result is :contested) == any a in testimonies {
    any b in testimonies {
      not withdrawn.has(a.worker)
        and not withdrawn.has(b.worker)
        and a.answer.finding() != b.answer.finding()
    }
  }

  var finding = Finding.unanswered
  for at, testimony in testimonies {
    invariant finding is not :contested
    invariant every each in testimonies[..at] {
      withdrawn.has(each.worker) or each.answer.finding() == finding
    }

    invariant finding is :unanswered
      or any each in testimonies[..at] { not withdrawn.has(each.worker) }

    if withdrawn.has(testimony.worker) { continue }
    said = testimony.answer.finding()
    if finding is not :unanswered and finding != said { return :contested }
    finding = said
  }

  finding
}

spec fn lists_exactly(answer: Answer, reached: [Size]) -> Bool {
  answer is :moves(moves)
    and (every move in moves { reached.has(move.to) })
    and every at in reached {
      any move in moves { move.to == at }
    }
}

// Two lists agree if they reach the same positions, in whatever order and by whatever names.
fn Answer.finding(self) -> Finding {
  match self {
    :verdict(verdict) => :judged(verdict)
    :moves(moves) => {
      var reached = moves.map(move => move.to).sorted()
      reached.dedup()
      :listed(reached)
    }
  }
}

// What a finding means in a dispute about whether `winner` wins.
pub fn Finding.into_node(take self, to_move: Side, winner: Side) -> Node {
  claim (result.kind is :judged_win)
    == ((old self, winner) is (:judged(:white_wins), :white) | (:judged(:black_wins), :black))
  claim (result.kind is :unknown) == (old self is :unanswered | :contested)
  claim (result.kind is :winner_to_move) == (old self is :listed(_) and to_move == winner)
  claim (result.kind is :defender_to_move) == (old self is :listed(_) and to_move != winner)
  claim if old self is :listed(reached) { result.moves == reached }

  match take self {
    :unanswered | :contested => Node { kind: :unknown }
    :judged(verdict) => Node {
      kind: if verdict.winner() == winner { :judged_win } else { :judged_no_win },
    }
    :listed(moves) => Node {
      kind: if to_move == winner { :winner_to_move } else { :defender_to_move },
      moves,
    }
  }
}
