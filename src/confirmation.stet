// Decides whether a result rests on enough workers. A position is unchecked if its witnesses lead
// its outvoted lists by fewer than are `needed`, and a result is confirmed if it stands without any
// such position.
import ./conclusions { is_confirmed_at, is_graph_of, status_of }
import ./evidence { Turnout }
import ./graph { Graph, Node, root }
import ./outcomes
import ./proof_tree { Analysis, Step }
import ./state { State, Witnesses }
import ./voting { has_turnout, is_unchecked }

// Whether these were worked out from a dispute's rows. The functions below take those rows just so
// that their claims can refer to them.
pub spec fn match_rows(analysis: Analysis, turnouts: [Turnout], state: State, id: Text) -> Bool {
  is_graph_of(analysis.graph, state, id, needed: 0)
    and turnouts.size == analysis.graph.nodes.size
    and (every at, turnout in turnouts { has_turnout(state, id, at, turnout) })
    and every at, status in analysis.outcomes.statuses { status == status_of(state, id, at) }
}

// The same graph, with each unchecked position unanswered.
fn checked_part(graph: Graph, turnouts: [Turnout], needed: Witnesses) -> Graph {
  claim result.nodes.size == graph.nodes.size and every at, node in result.nodes {
    if turnouts[at].lead() < needed { node.kind is :unknown } else { node == graph.nodes[at] }
  }

  Graph(List.filled_by(graph.nodes.size, at => {
    if turnouts[at].lead() < needed { Node { kind: :unknown } } else { graph.nodes[at] }
  }))
}

pub fn is_confirmed(
  state: State,
  id: Str,
  analysis: Analysis,
  turnouts: [Turnout],
  needed: Witnesses,
) -> Bool {
  proved require match_rows(analysis, turnouts, state, id)
  claim result == is_confirmed_at(state, id, root, needed)

  if analysis.outcomes.statuses[root] is :open { return false }
  if needed == 1 {
    proof conclusions.one_witness_is_enough(state, id, root)
    return true
  }

  checked = checked_part(analysis.graph, turnouts, needed)
  statuses = outcomes.solve(checked).statuses
  proof conclusions.statuses_match_rows(checked, statuses, state, id, needed)
  statuses[root] == analysis.outcomes.statuses[root]
}

// The usual proof of a confirmed position may have unchecked steps, so it's shown by another.
pub fn shown_proof(
  state: State,
  id: Str,
  analysis: Analysis,
  turnouts: [Turnout],
  needed: Witnesses,
  start: Size,
) -> List<Step> {
  proved require match_rows(analysis, turnouts, state, id)
  claim result.first()?.at == start and result.all_distinct(step => step.at)
  claim any ranks: List<Size?> {
    every step in result { analysis.is_sound_by(ranks, step) }
  }

  claim every step in result {
    every next in step.moves {
      any other in result { other.at == next }
    }
  }

  claim if is_confirmed_at(state, id, start, needed) {
    every step in result { not is_unchecked(state, id, step.at, needed) }
  }

  if needed > 1 and analysis.outcomes.statuses[start] is not :open {
    checked = Analysis(checked_part(analysis.graph, turnouts, needed))
    proof conclusions.statuses_match_rows(
      checked.graph, checked.outcomes.statuses, state, id, needed,
    )
    if checked.outcomes.statuses[start] is not :open {
      prove every at, status in checked.outcomes.statuses {
        status is :open or status == analysis.outcomes.statuses[at]
      } by {
        conclusions.confirmed_results_outlast_withdrawals(state, state, [], id, at, needed)
      }

      steps = checked.proof_from(start)
      prove every step in steps { analysis.is_sound_by(checked.outcomes.ranks, step) }
      return steps
    }
  }

  steps = analysis.proof_from(start)
  prove every step in steps { analysis.is_sound_by(analysis.outcomes.ranks, step) }
  steps
}

// The unchecked steps of the proof that's shown for a dispute that's settled but not confirmed.
pub fn unchecked_steps(analysis: Analysis, turnouts: [Turnout], needed: Witnesses) -> List<Size> {
  analysis.proof_from(root).map(step => step.at).filter(at => turnouts[at].lead() < needed)
}
