// The route that shows analysts one position, with all that has been said of it.
import error
import json { Json }
import server/http { Request }
import server/verbs { Verbs }
import ./access { Analyst }
import ./assessment { assess }
import ./conclusions { status_of }
import ./evidence { moves_in, verdict_in }
import ./game { Side, Verdict }
import ./outcomes { Status }
import ./state { State }
import ./steps { MoveView, move_views }
import ./turns
import ./voting { is_contested }

pub fn add_routes(edit router: http.Router<Text>) {
  router.with(turns.route_options, group => {
    group.read("GET /disputes/:id/positions/:at", show_position)
  })
}

data ReportView is Json {
  worker: Text,
  reported_at: Moment,
  is_withdrawn: Bool,
  verdict: Verdict?,
  moves: List<MoveView>,
}

data PositionView {
  position: Size,
  board: Text,
  to_move: Side,
  status: Status,
  proof_number: Int?,
  open_needed: Int?,
  is_contested: Bool,
  held_by: Text?,
  reports: List<ReportView>,
}

PositionView is Json { writes_null = true }

fn show_position(_: Analyst, request: Request, id: Str, at: Size) -> PositionView {
  now = Clock.now()
  turns.read(request, [id], state => position_view(state, id, at, now))
}

fn position_view(state: State, id: Str, at: Size, now: Moment) -> PositionView {
  claim if succeeds {
    result.status == status_of(state, id, at) and result.is_contested == is_contested(state, id, at)
  }

  position = error.found(state.positions.get((id, at)))
  assessment = assess(state, id)
  analysis = assessment.analysis
  withdrawn = state.withdrawn()
  reports = state.reports.all()
    .under((id, at))
    .to_list()
    .map((((_, _, worker), report)) => ReportView {
      worker,
      reported_at: report.reported_at,
      is_withdrawn: withdrawn.has(worker),
      verdict: verdict_in(report.answer),
      moves: move_views(moves_in(report.answer), analysis),
    })

  PositionView {
    position: at,
    board: position.board,
    to_move: position.to_move,
    status: analysis.outcomes.statuses[at],
    proof_number: analysis.numbers.needs[at],
    open_needed: analysis.open_needed(at),
    is_contested: assessment.contested.has(at),
    held_by: state.holders(id, at, now).first(),
    reports,
  }
}
