// Proof numbers, which count the open positions that have to turn out won for a position to be won.
// They only guide the work. What's won is decided in outcomes.stet.
import ./graph { Graph }

// A position is counted once for each route to it, so a chain of transpositions can double a count
// at every move. Counts stop here, where JavaScript can still read them exactly.
pub const ceiling = 1_000_000_000_000_000

pub type Count = Int where 0 <= it <= ceiling

pub fn add_counts(a: Count, b: Count) -> Count { min(a + b, ceiling) }

pub data ProofNumbers {
  // None for a position that no answers could make a win.
  needs: List<Count?>,
  // The winner's move in the cheapest proof. Following these never repeats a position.
  best_moves: List<Size?>,
}

// This is Knuth's extension of Dijkstra's algorithm. It finishes positions cheapest first, and each
// only from finished ones, so a cycle can't lend a position its own number.
pub fn proof_numbers(graph: Graph) -> ProofNumbers {
  size = graph.nodes.size
  var needs = List<Count?>.filled(size, none), best_moves = List<Size?>.filled(size, none)
  var unfinished_moves = graph.nodes.map(node => Int(node.moves.size))
  var totals = List<Count>.filled(size, 0), ready = Heap<(Count, Size)>()
  for at, node in graph.nodes {
    match node.kind {
      :unknown => ready.push((1, at), is_cheaper)
      :judged_win => ready.push((0, at), is_cheaper)
      :defender_to_move => if node.moves.is_empty() { ready.push((0, at), is_cheaper) }
      :judged_no_win | :winner_to_move => {}
    }
  }

  while ready.pop(is_cheaper) is some((count, at)) {
    needs[at] = count
    for parent in graph.parents[at] {
      if graph.nodes[parent].kind is :winner_to_move and best_moves[parent] is none {
        best_moves[parent] = at
        ready.push((count, parent), is_cheaper)
      } else if graph.nodes[parent].kind is :defender_to_move {
        totals[parent] = add_counts(totals[parent], count)
        unfinished_moves[parent] -= 1
        if unfinished_moves[parent] == 0 { ready.push((totals[parent], parent), is_cheaper) }
      }
    }
  }

  ProofNumbers { needs, best_moves }
}

fn is_cheaper(a: (Count, Size), b: (Count, Size)) -> Bool { a < b }
