// Decides whether a result rests on enough workers. A position is unchecked if its witnesses lead
// its outvoted lists by fewer than are `needed`, and a result is confirmed if it stands without any
// such position. A function here takes the stored rows just so that its claims can refer to them.
import ./assessment { Assessment }
import ./conclusions { is_confirmed_at }
import ./graph { Graph, Node, root }
import ./outcomes
import ./proof_tree { Analysis, Step }
import ./state { State, Witnesses }
import ./voting { is_unchecked }

// The dispute's graph, with each unchecked position unanswered.
fn checked_part(assessment: Assessment, needed: Witnesses) -> Graph {
  claim result.nodes.size == assessment.analysis.graph.nodes.size
    and every at, node in result.nodes {
      if assessment.turnouts[at].lead() < needed {
        node.kind is :unknown
      } else {
        node == assessment.analysis.graph.nodes[at]
      }
    }

  nodes = assessment.analysis.graph.nodes
  Graph(List.filled_by(nodes.size, at => {
    if assessment.turnouts[at].lead() < needed { Node { kind: :unknown } } else { nodes[at] }
  }))
}

pub fn is_confirmed(state: State, id: Str, assessment: Assessment, needed: Witnesses) -> Bool {
  proved require assessment.matches_rows(state, id)
  claim result == is_confirmed_at(state, id, root, needed)

  status = assessment.analysis.outcomes.statuses[root]
  if status is :open { return false }
  if needed == 1 {
    proof conclusions.one_witness_is_enough(state, id, root)
    return true
  }

  checked = checked_part(assessment, needed)
  statuses = outcomes.solve(checked).statuses
  proof conclusions.statuses_match_rows(checked, statuses, state, id, needed)
  statuses[root] == status
}

// The usual proof of a confirmed position may have unchecked steps, so it's shown by another.
pub fn shown_proof(
  state: State,
  id: Str,
  assessment: Assessment,
  needed: Witnesses,
  start: Size,
) -> List<Step> {
  proved require assessment.matches_rows(state, id)
  claim result.first()?.at == start and result.all_distinct(step => step.at)
  claim any ranks: List<Size?> {
    every step in result { assessment.analysis.is_sound_by(ranks, step) }
  }

  claim every step in result {
    every next in step.moves {
      any other in result { other.at == next }
    }
  }

  claim if is_confirmed_at(state, id, start, needed) {
    every step in result { not is_unchecked(state, id, step.at, needed) }
  }

  analysis = assessment.analysis
  if needed > 1 and analysis.outcomes.statuses[start] is not :open {
    checked = Analysis(checked_part(assessment, needed))
    proof conclusions.statuses_match_rows(
      checked.graph, checked.outcomes.statuses, state, id, needed,
    )
    if checked.outcomes.statuses[start] is not :open {
      prove every at, status in checked.outcomes.statuses {
        status is :open or status == analysis.outcomes.statuses[at]
      } by {
        conclusions.confirmed_results_outlast_withdrawals(state, state, [], id, at, needed)
      }

      steps = checked.proof_from(start)
      prove every step in steps { analysis.is_sound_by(checked.outcomes.ranks, step) }
      return steps
    }
  }

  steps = analysis.proof_from(start)
  prove every step in steps { analysis.is_sound_by(analysis.outcomes.ranks, step) }
  steps
}

// The unchecked steps of the proof that's shown for a dispute that's settled but not confirmed.
pub fn unchecked_steps(assessment: Assessment, needed: Witnesses) -> List<Size> {
  assessment.analysis.proof_from(root)
    .map(step => step.at)
    .filter(at => assessment.turnouts[at].lead() < needed)
}
