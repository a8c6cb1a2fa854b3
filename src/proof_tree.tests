import ./graph { Node }
import ./sketches { Sketch, defender, graph_of, no_win, unknown, win, winner }

fn steps(take nodes: List<Node>) -> List<(Size, List<Size>)> {
  Analysis(Graph(nodes)).proof_from(0).map(step => (step.at, step.moves))
}

test "a proof has one move for the winner, and all of the defender's" {
  expect steps([winner([1, 2]), no_win, defender([3, 4]), win, win])
    == [(0, [2]), (2, [3, 4]), (3, []), (4, [])]
}

test "a proof doesn't take a winning move that only comes back" {
  expect steps([winner([1, 2]), defender([0]), win]) == [(0, [2]), (2, [])]
}

test "a refutation has all of the winner's moves, and may repeat" {
  expect steps([winner([1, 2]), defender([3, 0]), no_win, win]) == [(0, [1, 2]), (1, [0]), (2, [])]
}

test "an open position that a proof reaches twice is needed once" {
  analysis = Analysis(Graph([defender([1, 2]), winner([3]), winner([3]), unknown]))
  expect analysis.open_needed(0) == 1 and analysis.numbers.needs[0] == 2
}

test "a proof stands without the rest of the graph" (sketches: [Sketch; 8]) {
  analysis = Analysis(graph_of(sketches))
  for start, status in analysis.outcomes.statuses {
    // Whatever the proof leaves out goes against it, and what it still needs goes its way.
    left_out = if status is :not_won { win } else { no_win }
    chooser = if status is :not_won { graph.Kind.defender_to_move } else { :winner_to_move }
    var nodes = List.filled(8, left_out)
    for step in analysis.proof_from(start) {
      node = analysis.graph.nodes[step.at]
      expect node.kind is not :unknown or status is :open
      if node.kind == chooser {
        expect step.moves is [only] and node.moves.has(only)
      } else {
        expect step.moves == node.moves
      }

      nodes[step.at] = if node.kind is :unknown { win } else { Node { ..node, moves: step.moves } }
    }

    expect outcomes.solve(Graph(nodes)).statuses[start]
      == if status is :open { :won } else { status }
  }
}
