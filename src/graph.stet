// A dispute's positions and the moves between them. Positions are numbered from 0, which is the
// disputed one. Several moves may lead to one position, and moves may go round in a cycle.

// What's known of a position. "Win" and "winner" always mean the side that's said to win.
pub type Kind = unknown | judged_win | judged_no_win | winner_to_move | defender_to_move

// `moves` are the positions that the side to move can reach. Only the last two kinds have any.
pub data Node { kind: Kind, moves: List<Size> = [] }

pub const root = 0

pub type Graph { pub readonly nodes: List<Node>, pub readonly parents: List<List<Size>> }
  claim @parents.size == @nodes.size
  claim every at, node in @nodes {
    every next in node.moves { next < @nodes.size and @parents[next].has(at) }
  }

pub fn Graph.new(take nodes: List<Node>) -> Graph {
  claim result.nodes == nodes

  var parents = List.filled(nodes.size, List<Size>())
  for at, node in nodes {
    for next in node.moves { parents[next].push(at) }
  }

  Graph { nodes, parents }
}
