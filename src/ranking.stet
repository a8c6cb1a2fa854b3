// Puts the open positions in the order that should settle the dispute soonest.
//
// Proof-number search takes one position at a time: it follows the winner's cheapest move, and the
// defence that's closest to a refutation. Many workers need many positions, so here each other move
// costs a detour, and positions are ranked by the smallest detour that reaches them.
import ./graph { Graph, root }
import ./numbers { Count, add_counts }

// `needs` is the proof number of the cheapest proof that would use this position. It can be too low
// if that proof repeats a position, though never so low as to be among the cheapest (NOTES.md).
pub data Candidate { at: Size, needs: Count }

// The proof number through a position, the detour from the easiest refutation, and the position.
type Route = (Count, Count, Size)

fn is_better(a: Route, b: Route) -> Bool { a < b }

// Returns the best unanswered positions that `is_wanted` accepts. It leaves out those that can only
// be reached through a settled position, since their answers would change nothing.
pub fn most_promising(graph: Graph, limit: Size, is_wanted: fn(Size) -> Bool) -> List<Candidate> {
  needs = numbers.proof_numbers(graph).needs
  var candidates = List<Candidate>()
  root_needs = open_count(needs[root]) else return candidates
  disproofs = disproof_numbers(graph, needs)

  var is_reached = List.filled(needs.size, false), routes = Heap<Route>()
  routes.push((root_needs, 0, root), is_better)
  while candidates.size < limit and routes.pop(is_better) is some((total, detour, at)) {
    if is_reached[at] { continue }
    is_reached[at] = true
    node = graph.nodes[at]
    if node.kind is :unknown and is_wanted(at) { candidates.push(Candidate { at, needs: total }) }

    moves = open_moves(graph, needs, at)
    cheapest = moves.filter_map(next => needs[next]).min() else continue
    weakest = moves.map(next => disproofs[next]).min() else continue
    for next in moves {
      next_needs = needs[next] else panic("an open position has a proof number")
      if node.kind is :winner_to_move {
        routes.push((add_counts(total, next_needs - cheapest), detour, next), is_better)
      } else {
        routes.push((total, add_counts(detour, disproofs[next] - weakest), next), is_better)
      }
    }
  }

  candidates
}

// Returns the proof number of a position that isn't settled either way.
fn open_count(needs: Count?) -> Count? {
  if needs == 0 { none } else { needs }
}

fn open_moves(graph: Graph, needs: [Count?], at: Size) -> List<Size> {
  graph.nodes[at].moves.filter(next => open_count(needs[next]) is not none)
}

// Estimates how many open positions have to fail for each open position to be refuted. Around a
// cycle that count would grow without end, so this works upward from the positions that are
// farthest from the root, and counts a move to one that it hasn't got to yet as 1.
fn disproof_numbers(graph: Graph, needs: [Count?]) -> List<Count> {
  var nearest_first: List<Size> = [root], is_listed = List.filled(needs.size, false), done = 0
  is_listed[root] = true
  while nearest_first.get(done) is some(at) {
    done += 1
    for next in open_moves(graph, needs, at) {
      if not replace(edit is_listed[next], true) { nearest_first.push(next) }
    }
  }

  var disproofs = List<Count>.filled(needs.size, 1)
  for at in reverse nearest_first {
    counts = open_moves(graph, needs, at).map(next => disproofs[next])
    fewest = counts.min() else continue
    var all: Count = 0
    for count in counts { all = add_counts(all, count) }
    disproofs[at] = if graph.nodes[at].kind is :winner_to_move { all } else { fewest }
  }

  disproofs
}
