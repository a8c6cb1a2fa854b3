import random
import ./graph { Node }
import ./outcomes
import ./sketches { Sketch, defender, graph_of, needs_by_play, no_win, unknown, win, winner }

fn order(take nodes: List<Node>) -> List<(Size, Count)> {
  most_promising(Graph(nodes), 100, _ => true).map(candidate => (candidate.at, candidate.needs))
}

test "the positions of the cheapest proof come first" {
  nodes: List<Node> = [winner([1, 2]), defender([3, 4, 5]), defender([6, 7])]
  expect order(nodes + List.filled(5, unknown)) == [(6, 2), (7, 2), (3, 3), (4, 3), (5, 3)]
}

test "within a proof, the defence that's closest to a refutation comes first" {
  nodes: List<Node> = [defender([1, 2]), winner([3, 4, 5]), winner([6, 7])]
  expect order(nodes + List.filled(5, unknown)) == [(6, 2), (7, 2), (3, 2), (4, 2), (5, 2)]
}

test "a position that two move orders reach is ranked once, by the better one" {
  expect order([winner([1, 2]), defender([3, 4]), defender([4]), unknown, unknown])
    == [(4, 1), (3, 2)]
}

test "nothing is wanted below a settled position" {
  expect order([winner([1, 2]), win, unknown]) == []
  expect order([winner([1, 2]), defender([3, 4]), unknown, no_win, unknown]) == [(2, 1)]
  expect order([defender([1, 2]), winner([0]), unknown]) == []
}

test "positions that aren't wanted don't count toward the limit" {
  graph = Graph([defender([1, 2, 3]), unknown, unknown, unknown])
  expect most_promising(graph, 1, at => at != 1) == [Candidate { at: 2, needs: 3 }]
}

test "every position whose answer could settle the dispute is ranked" (sketches: [Sketch; 8]) {
  graph = graph_of(sketches)
  ranked = most_promising(graph, 100, _ => true)
  expect ranked.is_empty() == (outcomes.solve(graph).statuses[root] is not :open)
  expect ranked.map(candidate => candidate.needs).is_sorted()
  expect ranked.all(candidate => graph.nodes[candidate.at].kind is :unknown)
  expect Set.of(ranked.map(candidate => candidate.at)).size == ranked.size
  best = ranked.first() else return
  expect best.needs == numbers.proof_numbers(graph).needs[root]

  // However the ranked positions turn out, the others aren't needed.
  for wins in 0..1 << ranked.size {
    var nodes = copy graph.nodes
    for bit, candidate in ranked {
      nodes[candidate.at] = if ((wins >> bit) & 1) == 1 { win } else { no_win }
    }

    expect outcomes.solve(Graph(nodes)).statuses[root] is not :open
  }
}

// For each line that ends at an open position without repeating one, that position and the size of
// the cheapest proof that follows the line.
fn proofs_by_play(nodes: [Node], at: Size, line: List<Size>, others: Int) -> List<(Size, Int)> {
  here = needs_by_play(nodes, at, line) else return []
  if here == 0 { return [] }
  if nodes[at].kind is :unknown { return [(at, others + 1)] }
  longer = line + [at]
  nodes[at].moves.flat_map(next => {
    there = needs_by_play(nodes, next, longer) else return []
    other_defences = if nodes[at].kind is :defender_to_move { here - there } else { 0 }
    proofs_by_play(nodes, next, longer, others + other_defences)
  })
}

test "where lines meet and repeat, the cheapest proofs' positions still come first" (
  sketches: [Sketch; 8],
) {
  graph = graph_of(sketches)
  ranked = order(graph.nodes).map(((at, needs)) => (at, Int(needs)))
  proofs = proofs_by_play(graph.nodes, root, [], 0)
  least = proofs.map(each => each.1).min() else return
  cheapest = Set.of(proofs.filter(each => each.1 == least))
  expect Set.of(ranked.first_items(cheapest.size)) == cheapest

  // No position is put off for longer than a proof that uses it would be.
  for (at, needs) in proofs { expect ranked.any(each => each.0 == at and each.1 <= needs) }
}

test "after the cheapest proofs, a line that repeats is ranked as if it could win (see NOTES.md)" {
  nodes: List<Node> = [winner([1, 2, 3]), unknown, defender([0, 4]), defender([5, 6, 7])]
  expect order(nodes + List.filled(4, unknown)) == [(1, 1), (4, 2), (5, 3), (6, 3), (7, 3)]
}

// A tree in which the sides take turns, and every leaf is open.
fn random_tree(edit rng: random.Rng) -> List<Node> {
  var nodes: List<Node> = [if rng.below(2) == 0 { winner([]) } else { defender([]) }]
  for at in 1..40 {
    parent = rng.below(at)
    nodes[parent].moves.push(at)
    nodes.push(if nodes[parent].kind is :winner_to_move { defender([]) } else { winner([]) })
  }

  nodes.map(node => if node.moves.is_empty() { unknown } else { node })
}

// The textbook's proof and disproof numbers.
fn numbers_by_play(nodes: [Node], at: Size) -> (Int, Int) {
  below = nodes[at].moves.map(next => numbers_by_play(nodes, next))
  (proofs, disproofs) = (below.map(each => each.0), below.map(each => each.1))
  cheapest = proofs.min() else return (1, 1)
  weakest = disproofs.min() else return (1, 1)
  if nodes[at].kind is :winner_to_move {
    (cheapest, disproofs.sum())
  } else {
    (proofs.sum(), weakest)
  }
}

// For each leaf, the size of the cheapest proof that uses it, its detour and its number. `others`
// is what it takes to beat the other defences along the way.
fn leaves_by_play(nodes: [Node], at: Size, others: Int, detour: Int) -> List<(Int, Int, Size)> {
  if nodes[at].kind is :unknown { return [(others + 1, detour, at)] }
  here = numbers_by_play(nodes, at)
  nodes[at].moves.flat_map(next => {
    if nodes[at].kind is :winner_to_move { return leaves_by_play(nodes, next, others, detour) }
    there = numbers_by_play(nodes, next)
    leaves_by_play(nodes, next, others + here.0 - there.0, detour + there.1 - here.1)
  })
}

test "on a tree, the whole order is the one that the textbook's numbers give" (seed: u32) {
  var rng = random.new(seed)
  nodes = random_tree(edit rng)
  expect order(nodes).map(((at, needs)) => (at, Int(needs)))
    == leaves_by_play(nodes, root, 0, 0).sorted().map(((needs, _, at)) => (at, needs))
}

// Positions in which the sides take turns, and lines of any lengths meet but never repeat. They're
// numbered at random, and a few have verdicts.
fn random_meeting_lines(edit rng: random.Rng) -> List<Node> {
  var numbers = List.filled_by(40, at => Size(at))
  rng.shuffle(edit numbers[1..])
  var nodes = List.filled(numbers.size, unknown)
  winner_starts = rng.below(2) == 0
  for depth, at in numbers {
    if rng.below(numbers.size) < depth {
      if rng.below(10) == 0 {
        nodes[at] = if rng.below(2) == 0 { win } else { no_win }
      }

      continue
    }

    var moves = List<Size>()
    for _ in 0..=rng.below(4) {
      if numbers.get(depth + 1 + 2 * rng.below(8)) is some(next) { moves.push_unique(next) }
    }

    if moves.is_empty() { continue }
    nodes[at] = if (depth % 2 == 0) == winner_starts { winner(moves) } else { defender(moves) }
  }

  nodes
}

// How many open positions have to fail to refute this one, counting each once for each route. It's
// none if the position is won. No line from it may repeat.
fn failures_by_play(nodes: [Node], at: Size) -> Int? {
  counts = nodes[at].moves.filter_map(next => failures_by_play(nodes, next))
  match nodes[at].kind {
    :unknown => 1
    :judged_win => none
    :judged_no_win => 0
    :winner_to_move => if counts.size == nodes[at].moves.size { counts.sum() } else { none }
    :defender_to_move => counts.min()
  }
}

fn is_open_by_play(nodes: [Node], at: Size) -> Bool {
  needs_by_play(nodes, at, []) is some(needs) and needs > 0
}

// Like `leaves_by_play`, but with an entry for each route, and none below a settled position.
fn routes_by_play(nodes: [Node], at: Size, others: Int, detour: Int) -> List<(Int, Int, Size)> {
  if not is_open_by_play(nodes, at) { return [] }
  if nodes[at].kind is :unknown { return [(others + 1, detour, at)] }
  nodes[at].moves.flat_map(next => {
    if nodes[at].kind is :winner_to_move { return routes_by_play(nodes, next, others, detour) }
    (some(needs), some(next_needs)) =
      (needs_by_play(nodes, at, []), needs_by_play(nodes, next, [])) else return []
    (some(failures), some(next_failures)) =
      (failures_by_play(nodes, at), failures_by_play(nodes, next)) else return []
    routes_by_play(nodes, next, others + needs - next_needs, detour + next_failures - failures)
  })
}

fn expect_order_by_play(nodes: List<Node>) {
  var best_routes = Map<Size, (Int, Int)>()
  for (needs, detour, at) in routes_by_play(nodes, root, 0, 0).sorted() {
    _ = best_routes.get_or_insert(at, (needs, detour))
  }

  ranked = order(nodes)
  expect Map.of(ranked, ((at, needs)) => (at, Int(needs)))
    == Map.of_pairs(best_routes.map((at, route) => (at, route.0)))
  expect ranked.filter_map(each => best_routes.get(each.0).map(route => copy route)).is_sorted()
}

test "where lines meet, work goes by the cheapest proof and then the weakest defence" (seed: u32) {
  var rng = random.new(seed)

  // A wrong count changes the order in only about one graph in a hundred.
  for _ in 0..20 { expect_order_by_play(random_meeting_lines(edit rng)) }
}

// The positions that are some moves after this one, by way of positions that `is_passable` accepts.
fn below(nodes: [Node], start: Size, is_passable: fn(Size) -> Bool) -> List<Size> {
  var found = nodes[start].moves.filter(is_passable), done = 0
  while found.get(done) is some(at) {
    done += 1
    for next in nodes[at].moves.filter(is_passable) { found.push_unique(next) }
  }

  found
}

test "a position's count is exact if no line repeats below it, whatever repeats elsewhere" (
  seed: u32,
) {
  var rng = random.new(seed)
  var nodes = random_meeting_lines(edit rng)
  for _ in 0..=rng.below(3) {
    (from, to) = (rng.below(nodes.size), rng.below(nodes.size))
    if not nodes[from].moves.is_empty() { nodes[from].moves.push_unique(to) }
  }

  graph = Graph(nodes)
  statuses = outcomes.solve(graph).statuses
  if statuses[root] is not :open { return }
  disproofs = disproof_numbers(graph, numbers.proof_numbers(graph).needs)
  repeating = List.filled_by(nodes.size, at => below(nodes, at, _ => true).has(at))
  for at in below(nodes, root, next => statuses[next] is :open) {
    if not below(nodes, at, _ => true).any(next => repeating[next]) {
      expect failures_by_play(nodes, at) == Int(disproofs[at])
    }
  }
}

test "lines that repeat on the way to a defence don't put it ahead of a weaker one" (seed: u32) {
  var rng = random.new(seed)

  // Position 1 takes three answers to refute, and 2 takes two. From 8 on, moves go anywhere but to
  // the root or an open position.
  var nodes: List<Node> = [defender([1, 2, 8, 9]), winner([3, 4, 5]), winner([6, 7])]
  nodes.grow_by(5, unknown)
  for _ in 0..50 {
    nodes.truncate(8)
    for _ in 0..6 {
      var moves = List<Size>()
      for _ in 0..=rng.below(3) { moves.push_unique([1, 8, 9, 10, 11, 12, 13][rng.below(7)]) }
      nodes.push(if rng.below(2) == 0 { winner(moves) } else { defender(moves) })
    }

    if is_open_by_play(nodes, root) { expect order(nodes).map(each => each.0) == [6, 7, 3, 4, 5] }
  }
}

test "a line of half a million positions is ranked" {
  var nodes = List.filled_by(500_000, at => {
    if at % 2 == 0 { winner([at + 1]) } else { defender([at + 1]) }
  })

  nodes.push(unknown)
  expect order(nodes) == [(500_000, 1)]
}
