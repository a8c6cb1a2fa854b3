import ./sketches { Sketch, defender, graph_of, no_win, unknown, win, winner }

fn root_status(take nodes: List<Node>) -> Status { solve(Graph(nodes)).statuses[0] }

test "the winner needs one winning move" {
  expect root_status([winner([1, 2]), no_win, win]) == :won
  expect root_status([winner([1, 2]), no_win, unknown]) == :open
  expect root_status([winner([1, 2]), no_win, no_win]) == :not_won
}

test "every defending move has to lose" {
  expect root_status([defender([1, 2]), win, win]) == :won
  expect root_status([defender([1, 2]), win, unknown]) == :open
  expect root_status([defender([1, 2]), unknown, no_win]) == :not_won
}

test "repeating a position never proves a win" {
  expect root_status([winner([1]), defender([0])]) == :not_won
  expect root_status([defender([1, 2]), winner([0]), win]) == :not_won

  // No answer to the open position would stop the defender from repeating.
  expect root_status([defender([1, 2]), winner([0]), unknown]) == :not_won
}

test "a cycle doesn't spoil a win that can leave it" {
  nodes: List<Node> = [winner([1, 2]), defender([0]), win]
  expect solve(Graph(nodes)).statuses == [:won, :won, :won]
  expect root_status([winner([1, 2]), defender([0]), unknown]) == :open
}

// Plays out every line, as a referee would, and stops one that repeats a position.
fn wins_by_play(nodes: [Node], at: Size, line: List<Size>, if_unknown: Bool) -> Bool {
  if line.has(at) { return false }
  longer = line + [at]
  winning = nodes[at].moves.count(next => wins_by_play(nodes, next, longer, if_unknown))
  match nodes[at].kind {
    :unknown => if_unknown
    :judged_win => true
    :judged_no_win => false
    :winner_to_move => winning > 0
    :defender_to_move => winning == nodes[at].moves.size
  }
}

test "merged positions get the status that playing out each line gives" (sketches: [Sketch; 8]) {
  graph = graph_of(sketches)
  for at, status in solve(graph).statuses {
    expect (status is :won) == wins_by_play(graph.nodes, at, [], false)
    expect (status is :not_won) == not wins_by_play(graph.nodes, at, [], true)
  }
}
