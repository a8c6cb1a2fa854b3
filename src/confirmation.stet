// Decides whether a result rests on enough workers. A position is unchecked if it has fewer
// witnesses than are `needed`, and a result is confirmed if it stands without any such position.
import ./graph { Graph, Node, root }
import ./outcomes
import ./proof_tree { Analysis, Step }
import ./state { Witnesses }

// The same graph, with each unchecked position unanswered.
fn checked_part(graph: Graph, report_counts: [Size], needed: Witnesses) -> Graph {
  Graph(List.filled_by(graph.nodes.size, at => {
    if report_counts[at] < needed { Node { kind: :unknown } } else { graph.nodes[at] }
  }))
}

// Leaving answers out can reopen a result, but never reverse it. At 1, none is left out.
pub fn is_confirmed(analysis: Analysis, report_counts: [Size], needed: Witnesses) -> Bool {
  if analysis.outcomes.statuses[root] is :open { return false }
  needed == 1
    or outcomes.solve(checked_part(analysis.graph, report_counts, needed)).statuses[root]
      is not :open
}

// The usual proof of a confirmed position may have unchecked steps, so it's shown by another.
pub fn shown_proof(
  analysis: Analysis,
  report_counts: [Size],
  needed: Witnesses,
  start: Size,
) -> List<Step> {
  if needed > 1 and analysis.outcomes.statuses[start] is not :open {
    checked = Analysis(checked_part(analysis.graph, report_counts, needed))
    if checked.outcomes.statuses[start] is not :open { return checked.proof_from(start) }
  }

  analysis.proof_from(start)
}

// The unchecked steps of the proof that's shown for a dispute that's settled but not confirmed.
pub fn unchecked_steps(analysis: Analysis, report_counts: [Size], needed: Witnesses) -> List<Size> {
  analysis.proof_from(root).map(step => step.at).filter(at => report_counts[at] < needed)
}
