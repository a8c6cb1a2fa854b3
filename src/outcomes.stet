// Decides which positions are won. Wins spread backward from the verdicts, so a position can only
// rest on others that were won before it, and a cycle can never support itself.
import json { Json }
import ./graph { Graph, Node }

// The rule in SPEC.md, for a win that takes at most `plies` moves. Play that repeats for ever wins
// within no number of them. `if_unknown` is what to assume of a position that has no answer.
pub spec fn wins_within(nodes: [Node], at: Int, plies: Int, if_unknown: Bool) -> Bool {
  decreases max(plies + 1, 0)

  if plies < 0 or not 0 <= at < nodes.size { return false }
  moves = nodes[at].moves
  match nodes[at].kind {
    :unknown => if_unknown
    :judged_win => true
    :judged_no_win => false
    :winner_to_move => any next in moves { wins_within(nodes, next, plies - 1, if_unknown) }
    :defender_to_move => every next in moves { wins_within(nodes, next, plies - 1, if_unknown) }
  }
}

pub spec fn wins(nodes: [Node], at: Int, if_unknown: Bool) -> Bool {
  any plies: Int { wins_within(nodes, at, plies, if_unknown) }
}

pub type Status = won | not_won | open
pub Status is Json

pub data Outcomes {
  statuses: List<Status>,
  // The order in which the won positions were found. Following smaller ranks never repeats.
  ranks: List<Size?>,
}

// Whether following just these moves from a settled position makes the case for its status. A win's
// moves go down in rank, so they can never come back to it.
pub spec fn Outcomes.is_justified(self, nodes: [Node], at: Size, moves: [Size]) -> Bool {
  if at >= nodes.size or @statuses.size != nodes.size or @ranks.size != nodes.size { return false }
  node = nodes[at]
  is_one_move = moves.size == 1 and node.moves.has(moves[0])
  all_descend = @ranks[at] is some(rank) and every next in moves {
    is_ranked_below(@ranks, next, rank) and @statuses[next] is :won
  }

  all_fail = every next in moves { @statuses.get(next) is some(:not_won) }
  match (@statuses[at], node.kind) {
    (:won, :judged_win) | (:not_won, :judged_no_win) => true
    (:won, :winner_to_move) => is_one_move and all_descend
    (:won, :defender_to_move) => moves == node.moves and all_descend
    (:not_won, :winner_to_move) => moves == node.moves and all_fail
    (:not_won, :defender_to_move) => is_one_move and all_fail
    else => false
  }
}

// All that it takes to pick out those moves.
pub spec fn Outcomes.fits(self, nodes: [Node]) -> Bool {
  is_well_founded(nodes, @ranks, if_unknown: false)
    and @statuses.size == nodes.size
    and (every at, status in @statuses { (status is :won) == (@ranks[at] is not none) })
    and every at, node in nodes {
      if @statuses[at] is :not_won {
        node.kind is :judged_no_win | :defender_to_move
          or (node.kind is :winner_to_move
            and every next in node.moves { @statuses.get(next) is some(:not_won) })
      }
    }
}

pub fn solve(graph: Graph) -> Outcomes {
  claim result.statuses.size == graph.nodes.size
  claim result.fits(graph.nodes)
  claim every at, status in result.statuses {
    (status is :won) == wins(graph.nodes, at, if_unknown: false)
  }

  claim every at, status in result.statuses {
    (status is :not_won) == not wins(graph.nodes, at, if_unknown: true)
  }

  ranks = rank_wins(graph, if_unknown: false)
  hopes = rank_wins(graph, if_unknown: true)
  statuses = List.filled_by(graph.nodes.size, at => {
    if ranks[at] is not none { Status.won } else if hopes[at] is none { :not_won } else { :open }
  })

  Outcomes { statuses, ranks }
}

// What's won already is still won if the open positions turn out well.
proof fn hope_loses_nothing(nodes: [Node], at: Int, plies: Int) {
  about wins_within(nodes, at, plies, false)
  claim if wins_within(nodes, at, plies, false) { wins_within(nodes, at, plies, true) }

  decreases max(plies + 1, 0)

  if plies >= 0 and 0 <= at < nodes.size {
    prove every next in nodes[at].moves {
      if wins_within(nodes, next, plies - 1, false) { wins_within(nodes, next, plies - 1, true) }
    } by {
      hope_loses_nothing(nodes, next, plies - 1)
    }
  }
}

spec fn is_ranked_below(ranks: [Size?], at: Int, limit: Int) -> Bool {
  0 <= at < ranks.size and ranks[at] is some(rank) and rank < limit
}

spec fn supports(node: Node, ranks: [Size?], limit: Int, if_unknown: Bool) -> Bool {
  match node.kind {
    :unknown => if_unknown
    :judged_win => true
    :judged_no_win => false
    :winner_to_move => any next in node.moves { is_ranked_below(ranks, next, limit) }
    :defender_to_move => every next in node.moves { is_ranked_below(ranks, next, limit) }
  }
}

// Whether the wins that are ranked below `limit` are enough to win this position.
fn is_supported(node: Node, ranks: [Size?], limit: Int, if_unknown: Bool) -> Bool {
  claim result == supports(node, ranks, limit, if_unknown)

  match node.kind {
    :unknown => if_unknown
    :judged_win => true
    :judged_no_win => false
    :winner_to_move => node.moves.any(next => ranks[next] is some(rank) and rank < limit)
    :defender_to_move => node.moves.all(next => ranks[next] is some(rank) and rank < limit)
  }
}

// Each ranked position rests on others with smaller ranks.
spec fn is_well_founded(nodes: [Node], ranks: [Size?], if_unknown: Bool) -> Bool {
  ranks.size == nodes.size and every at in 0..nodes.size {
    if ranks[at] is some(rank) { supports(nodes[at], ranks, rank, if_unknown) }
  }
}

// No position without a rank could be won with the wins that are ranked below `limit`.
spec fn is_exhausted(nodes: [Node], ranks: [Size?], limit: Int, if_unknown: Bool) -> Bool {
  ranks.size == nodes.size and every at in 0..nodes.size {
    if ranks[at] is none { not supports(nodes[at], ranks, limit, if_unknown) }
  }
}

// `found` lists the ranked positions by rank.
spec fn is_listed(ranks: [Size?], found: [Size]) -> Bool {
  (every at in found { at < ranks.size }) and every at in 0..ranks.size {
    if ranks[at] is some(rank) { rank < found.size and found[rank] == at }
  }
}

// Gives each win a rank above those that it rests on, and the other positions none.
fn rank_wins(graph: Graph, if_unknown: Bool) -> List<Size?> {
  claim is_well_founded(graph.nodes, result, if_unknown)
  claim is_exhausted(graph.nodes, result, Int.max_value(), if_unknown)
  claim every at, rank in result { (rank is not none) == wins(graph.nodes, at, if_unknown) }

  var ranks = List<Size?>.filled(graph.nodes.size, none), found = List<Size>()
  for at, node in graph.nodes {
    if is_supported(node, ranks, 0, if_unknown) {
      ranks[at] = found.size
      found.push(at)
    }
  }

  var done: Size = 0
  while done < found.size {
    // So once every win has been passed on to its parents, there are no more to find.
    invariant is_exhausted(graph.nodes, ranks, done, if_unknown)

    rank_parents(graph, edit ranks, edit found, done, if_unknown)
    done += 1
  }

  prove every at in 0..ranks.size {
    if ranks[at] is some(rank) { wins_within(graph.nodes, at, rank, if_unknown) }
  } by {
    if ranks[at] is some(rank) {
      ranked_positions_win(graph.nodes, ranks, at, rank, if_unknown)
    }
  }

  prove every at in 0..ranks.size {
    every plies: Int {
      if wins_within(graph.nodes, at, plies, if_unknown) { ranks[at] is not none }
    }
  } by {
    wins_are_ranked(graph.nodes, ranks, found, at, plies, if_unknown)
  }

  ranks
}

// Ranks the positions that become won by moving to `found[done]`.
fn rank_parents(
  graph: Graph,
  edit ranks: List<Size?>,
  edit found: List<Size>,
  done: Size,
  if_unknown: Bool,
) {
  proved require is_well_founded(graph.nodes, ranks, if_unknown) and is_listed(ranks, found)
  proved require done < found.size and is_exhausted(graph.nodes, ranks, done, if_unknown)
  claim is_well_founded(graph.nodes, ranks, if_unknown) and is_listed(ranks, found)
  claim done < found.size and is_exhausted(graph.nodes, ranks, done + 1, if_unknown)

  latest = found[done]
  parents = graph.parents[latest]
  for tried, parent in parents {
    invariant every at in 0..ranks.size {
      if ranks[at] is none and supports(graph.nodes[at], ranks, done + 1, if_unknown) {
        parents[tried..].has(at)
      }
    }

    if ranks[parent] is none and is_supported(graph.nodes[parent], ranks, done + 1, if_unknown) {
      ranks[parent] = found.size
      found.push(parent)
    }
  }
}

proof fn ranked_positions_win(
  nodes: [Node],
  ranks: [Size?],
  at: Int,
  plies: Int,
  if_unknown: Bool,
) {
  require is_well_founded(nodes, ranks, if_unknown), is_ranked_below(ranks, at, plies + 1)
  claim wins_within(nodes, at, plies, if_unknown)
  decreases max(plies + 1, 0)

  prove every next in nodes[at].moves {
    if is_ranked_below(ranks, next, plies) { wins_within(nodes, next, plies - 1, if_unknown) }
  } by {
    ranked_positions_win(nodes, ranks, next, plies - 1, if_unknown)
  }
}

proof fn wins_are_ranked(
  nodes: [Node],
  ranks: [Size?],
  found: [Size],
  at: Int,
  plies: Int,
  if_unknown: Bool,
) {
  require is_listed(ranks, found), is_exhausted(nodes, ranks, found.size, if_unknown)
  claim if wins_within(nodes, at, plies, if_unknown) { is_ranked_below(ranks, at, found.size) }
  decreases max(plies + 1, 0)

  if plies >= 0 and 0 <= at < nodes.size {
    prove every next in nodes[at].moves {
      if wins_within(nodes, next, plies - 1, if_unknown) {
        is_ranked_below(ranks, next, found.size)
      }
    } by {
      wins_are_ranked(nodes, ranks, found, next, plies - 1, if_unknown)
    }
  }
}
