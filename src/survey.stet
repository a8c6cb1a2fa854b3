// Builds a dispute's graph from its reports. No conclusion is ever stored, so none can outlast the
// reports that it came from.
import error
import ./evidence { Testimony }
import ./graph { Graph, Node }
import ./state { State }

pub data Survey { graph: Graph, contested: List<Size> }

// Fails with 404 if there's no such dispute.
pub fn survey_of(state: State, id: Str) -> Survey {
  winner = error.found(state.disputes.get(id)).winner
  withdrawn = state.withdrawn()
  var nodes = List.filled(state.positions.count_under(id), Node { kind: :unknown })
  var contested = List<Size>()
  for_each_reported(state, id, (at, testimonies) => {
    finding = evidence.weigh(testimonies, withdrawn)
    if finding is :contested { contested.push(at) }
    nodes[at] = finding.into_node(state.position(id, at).to_move, winner)
  })

  Survey { graph: Graph(nodes), contested }
}

// A position's reports are next to each other in their table.
fn for_each_reported(state: State, id: Str, visit: fn(Size, [Testimony])) {
  var current: Size = 0, testimonies = List<Testimony>()
  for row in state.reports.all().under(id) {
    (_, at, worker) = row.key()
    if at != current and not testimonies.is_empty() {
      visit(current, testimonies)
      testimonies.clear()
    }

    current = at
    testimonies.push(Testimony { worker, answer: row.value().answer })
  }

  if not testimonies.is_empty() { visit(current, testimonies) }
}
