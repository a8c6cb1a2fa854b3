// Puts the open positions in the order that should settle the dispute soonest.
//
// Proof-number search takes one position at a time: it follows the winner's cheapest move, and the
// defence that's closest to a refutation. Many workers need many positions, so here each other move
// costs a detour, and positions are ranked by the smallest detour that reaches them.
import ./graph { Graph, root }
import ./numbers { Count, add_counts }

// `needs` is the proof number of the cheapest proof that would use this position. It can be too low
// if that proof repeats a position, though never so low as to be among the cheapest (NOTES.md).
pub data Candidate { at: Size, needs: Count }

// The proof number through a position, the detour from the easiest refutation, and the position.
type Route = (Count, Count, Size)

fn is_better(a: Route, b: Route) -> Bool { a < b }

// Returns the best unanswered positions that `is_wanted` accepts. It leaves out those that can only
// be reached through a settled position, since their answers would change nothing.
pub fn most_promising(graph: Graph, limit: Size, is_wanted: fn(Size) -> Bool) -> List<Candidate> {
  needs = numbers.proof_numbers(graph).needs
  var candidates = List<Candidate>()
  root_needs = open_count(needs[root]) else return candidates
  disproofs = disproof_numbers(graph, needs)

  var is_reached = List.filled(needs.size, false), routes = Heap<Route>()
  routes.push((root_needs, 0, root), is_better)
  while candidates.size < limit and routes.pop(is_better) is some((total, detour, at)) {
    if is_reached[at] { continue }
    is_reached[at] = true
    node = graph.nodes[at]
    if node.kind is :unknown and is_wanted(at) { candidates.push(Candidate { at, needs: total }) }

    moves = open_moves(graph, needs, at)
    cheapest = moves.filter_map(next => needs[next]).min() else continue
    for next in moves {
      next_needs = needs[next] else panic("an open position has a proof number")
      dearer = if node.kind is :winner_to_move { next_needs - cheapest } else { 0 }

      // A move of the winner's never makes a refutation harder, unless it closed a cycle and so was
      // counted as 1. That's made up for here, or the cycle would be a short cut to other defences.
      harder = max(disproofs[next] - disproofs[at], 0)
      routes.push((add_counts(total, dearer), add_counts(detour, harder), next), is_better)
    }
  }

  candidates
}

// Returns the proof number of a position that isn't settled either way.
fn open_count(needs: Count?) -> Count? {
  if needs == 0 { none } else { needs }
}

fn open_moves(graph: Graph, needs: [Count?], at: Size) -> List<Size> {
  graph.nodes[at].moves.filter(next => open_count(needs[next]) is not none)
}

// Counts the open positions that have to fail for each open position to be refuted, once for each
// route. That's exact unless a line repeats below it. Around a cycle the count would grow without
// end, so the move that closes one counts as 1.
fn disproof_numbers(graph: Graph, needs: [Count?]) -> List<Count> {
  var disproofs = List<Count>.filled(needs.size, 1)
  for at in successors_first(graph, needs) {
    counts = open_moves(graph, needs, at).map(next => disproofs[next])
    fewest = counts.min() else continue
    var all: Count = 0
    for count in counts { all = add_counts(all, count) }
    disproofs[at] = if graph.nodes[at].kind is :winner_to_move { all } else { fewest }
  }

  disproofs
}

// The open positions, each after all that its moves reach, except where a move closes a cycle. A
// line can be too long for recursion, so `line` has its positions and the moves tried from each.
fn successors_first(graph: Graph, needs: [Count?]) -> List<Size> {
  var order = List<Size>(), line: List<(Size, Size)> = [(root, 0)]
  var is_met = List.filled(needs.size, false)
  is_met[root] = true
  while line.pop() is some((at, tried)) {
    next = graph.nodes[at].moves.get(tried) else {
      order.push(at)
      continue
    }

    line.push((at, tried + 1))
    if open_count(needs[next]) is not none and not replace(edit is_met[next], true) {
      line.push((next, 0))
    }
  }

  order
}
