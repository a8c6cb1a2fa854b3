// Works a dispute out from its stored rows, for a request that shows it or hands out its checks.
import ./conclusions { any_lead, is_graph_of, status_of }
import ./evidence { Turnout }
import ./proof_tree { Analysis }
import ./state { State }
import ./survey { Survey, survey_of }
import ./voting { has_turnout, is_contested }

// `turnouts` has an item for each position, and `contested` lists the numbers of those that are.
pub data Assessment { analysis: Analysis, turnouts: List<Turnout>, contested: List<Size> }

// Whether this was worked out from a dispute's rows.
pub spec fn Assessment.matches_rows(self, state: State, id: Text) -> Bool {
  is_graph_of(@analysis.graph, state, id, needed: any_lead)
    and @turnouts.size == @analysis.graph.nodes.size
    and (every at, turnout in @turnouts { has_turnout(state, id, at, turnout) })
    and every at, status in @analysis.outcomes.statuses { status == status_of(state, id, at) }
}

// Fails with 404 if there's no such dispute.
pub fn assess(state: State, id: Str) -> Assessment {
  claim succeeds == (state.disputes.row(id) is not none)
  claim if succeeds { result.matches_rows(state, id) }
  claim if succeeds {
    every at: Size { result.contested.has(at) == is_contested(state, id, at) }
  }

  assess_survey(state, id, survey_of(state, id))
}

// The same, for a caller that already has the dispute's survey.
pub fn assess_survey(state: State, id: Str, take survey: Survey) -> Assessment {
  proved require is_graph_of(survey.graph, state, id, needed: any_lead)
  proved require survey.turnouts.size == survey.graph.nodes.size
  proved require every at, turnout in survey.turnouts { has_turnout(state, id, at, turnout) }
  claim result.matches_rows(state, id) and result.contested == (old survey).contested

  Survey { graph, contested, turnouts } = take survey
  analysis = Analysis(graph)
  spec statuses = analysis.outcomes.statuses
  proof conclusions.statuses_match_rows(analysis.graph, statuses, state, id, needed: any_lead)
  Assessment { analysis, turnouts, contested }
}
