// Small graphs for tests, written by hand or generated.
import ./graph { Graph, Kind, Node }

pub const unknown = Node { kind: :unknown }
pub const win = Node { kind: :judged_win }
pub const no_win = Node { kind: :judged_no_win }

pub fn winner(take moves: List<Size>) -> Node { Node { kind: :winner_to_move, moves } }
pub fn defender(take moves: List<Size>) -> Node { Node { kind: :defender_to_move, moves } }

// With so few positions, most generated graphs have transpositions and cycles.
pub type Spot = Int where 0 <= it < 8
pub data Sketch { kind: Kind, first: Spot, second: Spot, third: Spot? }

pub fn graph_of(sketches: [Sketch; 8]) -> Graph {
  Graph(sketches.map(sketch => {
    if sketch.kind is not :winner_to_move | :defender_to_move { return Node { kind: sketch.kind } }
    var moves: List<Size> = [sketch.first]
    moves.push_unique(sketch.second)
    if sketch.third is some(third) { moves.push_unique(third) }
    Node { kind: sketch.kind, moves }
  }))
}
