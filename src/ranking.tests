import ./graph { Node }
import ./outcomes
import ./sketches { Sketch, defender, graph_of, no_win, unknown, win, winner }

fn order(take nodes: List<Node>) -> List<(Size, Count)> {
  most_promising(Graph(nodes), 100, _ => true).map(candidate => (candidate.at, candidate.needs))
}

test "the positions of the cheapest proof come first" {
  nodes: List<Node> = [winner([1, 2]), defender([3, 4, 5]), defender([6, 7])]
  expect order(nodes + List.filled(5, unknown)) == [(6, 2), (7, 2), (3, 3), (4, 3), (5, 3)]
}

test "within a proof, the defence that's closest to a refutation comes first" {
  nodes: List<Node> = [defender([1, 2]), winner([3, 4, 5]), winner([6, 7])]
  expect order(nodes + List.filled(5, unknown)) == [(6, 2), (7, 2), (3, 2), (4, 2), (5, 2)]
}

test "a position that two move orders reach is ranked once, by the better one" {
  expect order([winner([1, 2]), defender([3, 4]), defender([4]), unknown, unknown])
    == [(4, 1), (3, 2)]
}

test "nothing is wanted below a settled position" {
  expect order([winner([1, 2]), win, unknown]) == []
  expect order([winner([1, 2]), defender([3, 4]), unknown, no_win, unknown]) == [(2, 1)]
  expect order([defender([1, 2]), winner([0]), unknown]) == []
}

test "positions that aren't wanted don't count toward the limit" {
  graph = Graph([defender([1, 2, 3]), unknown, unknown, unknown])
  expect most_promising(graph, 1, at => at != 1) == [Candidate { at: 2, needs: 3 }]
}

test "every position whose answer could settle the dispute is ranked" (sketches: [Sketch; 8]) {
  graph = graph_of(sketches)
  ranked = most_promising(graph, 100, _ => true)
  expect ranked.is_empty() == (outcomes.solve(graph).statuses[root] is not :open)
  expect ranked.map(candidate => candidate.needs).is_sorted()
  expect ranked.all(candidate => graph.nodes[candidate.at].kind is :unknown)
  expect Set.of(ranked.map(candidate => candidate.at)).size == ranked.size
  best = ranked.first() else return
  expect best.needs == numbers.proof_numbers(graph).needs[root]

  // However the ranked positions turn out, the others aren't needed.
  for wins in 0..1 << ranked.size {
    var nodes = copy graph.nodes
    for bit, candidate in ranked {
      nodes[candidate.at] = if ((wins >> bit) & 1) == 1 { win } else { no_win }
    }

    expect outcomes.solve(Graph(nodes)).statuses[root] is not :open
  }
}
