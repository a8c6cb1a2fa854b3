fn judges(worker: Str, verdict: Verdict) -> Testimony {
  Testimony { worker, answer: :verdict(verdict) }
}

fn lists(worker: Str, reached: [Size]) -> Testimony {
  Testimony { worker, answer: :moves(reached.map(to => Move { name: "{worker}'s {to}", to })) }
}

fn without(names: [Text]) -> Set<Text> { Set.of(names) }

test "a verdict stands for as long as one of its workers does" {
  both = [judges("ami", :draw), judges("bamba", :draw)]
  expect weigh(both, without([])) == :judged(:draw)
  expect weigh(both, without(["ami"])) == :judged(:draw)
  expect weigh(both, without(["ami", "bamba"])) == :unanswered
}

test "workers who disagree settle nothing, even two against one" {
  three = [judges("ami", :draw), judges("bamba", :white_wins), judges("coumba", :draw)]
  expect weigh(three, without([])) == :contested
  expect weigh(three, without(["bamba"])) == :judged(:draw)
  expect weigh([judges("ami", :draw), lists("bamba", [1])], without([])) == :contested
}

test "lists agree if they reach the same positions" {
  expect weigh([lists("ami", [2, 1]), lists("bamba", [1, 2, 1])], without([])) == :listed([1, 2])
  expect weigh([lists("ami", [1, 2]), lists("bamba", [1])], without([])) == :contested
}

test "only the winner's own victory is a win" {
  expect Finding.judged(:black_wins).into_node(:white, winner: :black).kind == :judged_win
  expect Finding.judged(:white_wins).into_node(:white, winner: :black).kind == :judged_no_win
  expect Finding.judged(:draw).into_node(:black, winner: :black).kind == :judged_no_win
}
