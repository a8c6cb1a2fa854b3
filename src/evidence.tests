import ./state { Report, State, Withdrawal, Worker }

fn judges(worker: Str, verdict: Verdict) -> Testimony {
  Testimony { worker, answer: :verdict(verdict) }
}

fn lists(worker: Str, reached: [Size]) -> Testimony {
  Testimony { worker, answer: :moves(reached.map(to => Move { name: "{worker}'s {to}", to })) }
}

// Stores the testimonies, withdraws these workers, and returns those that still count.
fn without(withdrawn: [Text], testimonies: [Testimony]) -> List<Testimony> {
  var state = State {}
  now = Moment.epoch()
  for each in testimonies {
    state.reports.insert(("d", 0, each.worker), Report { answer: each.answer, reported_at: now })
  }

  withdrawal = Withdrawal { reason: "a bug", by: "awa", at: now }
  for name in withdrawn {
    state.workers.insert(name, Worker {
      key_hash: none,
      enrolled_by: "awa",
      enrolled_at: now,
      withdrawal,
    })
  }

  state.standing_testimonies("d", 0)
}

test "a verdict stands for as long as one of its workers does" {
  both = [judges("ami", :draw), judges("bamba", :draw)]
  expect weigh(both) == :judged(:draw)
  expect weigh(without(["ami"], both)) == :judged(:draw)
  expect weigh(without(["ami", "bamba"], both)) == :unanswered
}

test "verdicts that disagree settle nothing, even two against one" {
  three = [judges("ami", :draw), judges("bamba", :white_wins), judges("coumba", :draw)]
  expect weigh(three) == :contested
  expect weigh(without(["bamba"], three)) == :judged(:draw)
  expect weigh([judges("ami", :draw), lists("bamba", [1])]) == :contested
}

test "lists agree if they reach the same positions" {
  expect weigh([lists("ami", [2, 1]), lists("bamba", [1, 2, 1])]) == :listed([1, 2])
  expect weigh([lists("ami", [1, 2]), lists("bamba", [1])]) == :contested
}

test "a majority is more than half of the lists that count, and not just the most" {
  split = [lists("ami", [1]), lists("bamba", [2, 1]), lists("coumba", [1, 2, 1])]
  expect majority(split) == Majority { reached: [1, 2], outvoted: 1 }
  expect majority(without(["coumba"], split)) is none
  expect majority(without(["ami", "bamba", "coumba"], split)) is none

  four = split[..] + [lists("demba", [3])]
  expect majority(four) is none
  expect majority(without(["demba"], four)) == Majority { reached: [1, 2], outvoted: 1 }
}

test "verdicts neither win a vote nor lose one" {
  draws = [judges("ami", :draw), judges("bamba", :draw), judges("coumba", :white_wins)]
  expect majority(draws) is none

  mixed = [judges("ami", :draw), lists("bamba", [1]), lists("coumba", [1])]
  expect majority(mixed) is none
  expect majority(without(["ami"], mixed)) == Majority { reached: [1], outvoted: 0 }
}

test "the majority is found in whatever order three different lists come" {
  for size in 1..=7 {
    for number in 0..3.pow(size) {
      sent = List.filled_by(size, i => Size(number / 3.pow(i) % 3))
      most = sent.first_where(to => 2 * sent.count(other => other == to) > size)
      expect majority(List.filled_by(size, i => lists("w{i}", [sent[i]])))
        == most.map(to => Majority { reached: [to], outvoted: sent.count(other => other != to) })
    }
  }
}

test "only the winner's own victory is a win" {
  expect Finding.judged(:black_wins).into_node(:white, winner: :black).kind == :judged_win
  expect Finding.judged(:white_wins).into_node(:white, winner: :black).kind == :judged_no_win
  expect Finding.judged(:draw).into_node(:black, winner: :black).kind == :judged_no_win
}
