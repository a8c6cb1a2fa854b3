// Small graphs for tests, written by hand or generated, and a plain way to count their proofs.
import ./graph { Graph, Kind, Node }

pub const unknown = Node { kind: :unknown }
pub const win = Node { kind: :judged_win }
pub const no_win = Node { kind: :judged_no_win }

pub fn winner(take moves: List<Size>) -> Node { Node { kind: :winner_to_move, moves } }
pub fn defender(take moves: List<Size>) -> Node { Node { kind: :defender_to_move, moves } }

// With so few positions, most generated graphs have transpositions and cycles.
pub type Spot = Int where 0 <= it < 8
pub data Sketch { kind: Kind, first: Spot, second: Spot, third: Spot? }

pub fn graph_of(sketches: [Sketch; 8]) -> Graph {
  Graph(sketches.map(sketch => {
    if sketch.kind is not :winner_to_move | :defender_to_move { return Node { kind: sketch.kind } }
    var moves: List<Size> = [sketch.first]
    moves.push_unique(sketch.second)
    if sketch.third is some(third) { moves.push_unique(third) }
    Node { kind: sketch.kind, moves }
  }))
}

// The textbook's proof number, on the tree of every line that doesn't repeat a position.
pub fn needs_by_play(nodes: [Node], at: Size, line: List<Size>) -> Int? {
  if line.has(at) { return none }
  longer = line + [at]
  counts = nodes[at].moves.filter_map(next => needs_by_play(nodes, next, longer))
  match nodes[at].kind {
    :unknown => 1
    :judged_win => 0
    :judged_no_win => none
    :winner_to_move => counts.min()
    :defender_to_move => if counts.size == nodes[at].moves.size { counts.sum() } else { none }
  }
}
