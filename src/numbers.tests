import ./graph { Node }
import ./outcomes
import ./sketches { Sketch, defender, graph_of, needs_by_play, no_win, unknown, win, winner }

fn root_needs(take nodes: List<Node>) -> Count? { proof_numbers(Graph(nodes)).needs[0] }

test "the winner takes the cheapest move, and the defender's moves add up" {
  expect root_needs([defender([1, 2, 3]), unknown, win, unknown]) == 2
  expect root_needs([winner([1, 2]), defender([2, 3]), unknown, unknown]) == 1
  expect root_needs([winner([1, 2]), unknown, win]) == 0
  expect root_needs([defender([1, 2]), unknown, no_win]) is none
}

test "a repetition is no shortcut" {
  expect root_needs([winner([1, 2]), defender([0]), defender([3, 4]), unknown, unknown]) == 2
}

test "a hundred transpositions in a row reach the ceiling, and don't overflow" {
  var nodes = List<Node>()
  for at in 0..300 by 3 {
    nodes += [defender([at + 1, at + 2]), winner([at + 3]), winner([at + 3])]
  }

  expect root_needs(nodes + [unknown]) == ceiling
  expect root_needs(nodes + [win]) == 0
}

test "proof numbers are those of the unmerged tree, and agree with the outcomes" (
  sketches: [Sketch; 8],
) {
  graph = graph_of(sketches)
  statuses = outcomes.solve(graph).statuses
  for at, needs in proof_numbers(graph).needs {
    expect needs == needs_by_play(graph.nodes, at, [])
    expect (needs == 0) == (statuses[at] is :won)
    expect (needs is none) == (statuses[at] is :not_won)
  }
}
