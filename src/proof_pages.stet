// The route that shows analysts a position's proof, a page at a time.
import error
import json { Json }
import server/http { Request }
import server/verbs { Verbs }
import ./access { Analyst }
import ./assessment { assess }
import ./conclusions { is_confirmed_at, status_of }
import ./confirmation
import ./graph { root }
import ./outcomes { Status }
import ./state { State }
import ./steps {
  StepView, credits_truly, follows_most_names, is_faithful, names_no_dissenter, step_view,
}
import ./turns
import ./voting { is_unchecked }

pub fn add_routes(edit router: http.Router<Text>) {
  router.with(turns.route_options, group => { group.read("GET /disputes/:id/proof", show_proof) })
}

// One position can have 256 moves, so a limit on positions alone would allow a page of 200 MB.
const max_page_entries = 20_000

type StepsPerPage = Int where 1 <= it <= 10_000
data ProofWanted is http.Query { position: Size = root, from: Text?, limit: StepsPerPage = 1_000 }

data Proof { status: Status, size: Int, positions: List<StepView>, next: Text? }
Proof is Json { writes_null = true }

fn show_proof(_: Analyst, request: Request, id: Str, wanted: ProofWanted) -> Proof {
  turns.read(request, [id], state => proof_page(state, id, wanted))
}

fn proof_page(state: State, id: Str, wanted: ProofWanted) -> Proof {
  claim if succeeds { result.status == status_of(state, id, wanted.position) }
  claim if succeeds {
    every view in result.positions {
      is_faithful(view, state, id)
        and credits_truly(view, state, id)
        and names_no_dissenter(view, state, id)
        and follows_most_names(view, state, id)
    }
  }

  claim if succeeds and wanted.from is none {
    result.positions.first()?.position == wanted.position
  }

  claim if succeeds and is_confirmed_at(state, id, wanted.position, state.standard(id).witnesses) {
    every view in result.positions {
      not is_unchecked(state, id, view.position, state.standard(id).witnesses)
    }
  }

  // A page never goes on once it's full, and isn't empty.
  claim if succeeds {
    0 < result.positions.size <= wanted.limit
      and result.positions[..result.positions.size - 1].sum(StepView.entries) < max_page_entries
  }

  if not state.positions.has((id, wanted.position)) { fail error.not_found() }
  assessment = assess(state, id)
  steps =
    confirmation.shown_proof(state, id, assessment, state.standard(id).witnesses, wanted.position)
  withdrawn = state.withdrawn()
  version = version_of(state, id, wanted.position, withdrawn)
  start = if wanted.from is some(cursor) { offset_in(cursor, version, steps.size) } else { 0 }
  var positions = List<StepView>(), entries = 0
  for step in steps[start..] {
    if positions.size == wanted.limit or entries >= max_page_entries { break }
    view = step_view(state, id, assessment, step, withdrawn)
    entries += view.entries()
    positions.push(view)
  }

  end = start + positions.size
  Proof {
    status: assessment.analysis.outcomes.statuses[wanted.position],
    size: steps.size,
    positions,
    next: if end < steps.size { "{version}-{end}" } else { none },
  }
}

// Raise this whenever the same reports would give another proof, so that older cursors end.
const rules_edition = 4

// Pages of two different proofs wouldn't add up to a proof, so a cursor names the one it's from.
fn version_of(state: State, id: Str, position: Size, withdrawn: Set<Text>) -> Text {
  // Each of these counts only ever grows, so their sum changes whenever the proof may.
  changes = state.reports.count_under(id) + withdrawn.size + state.standard(id).changes
  "{rules_edition}-{id}-{position}-{changes}"
}

// A cursor is a proof's version, and the place in it of the page's first step.
fn offset_in(cursor: Str, version: Str, size: Size) -> Size {
  (cursor_version, rest) = cursor.cut_last('-')
  offset = rest?.to_int() else fail error.bad_request("that isn't a cursor")
  if cursor_version != version {
    fail error.conflict("the proof may have changed, so start again", code: "proof_changed")
  }

  if not 0 <= offset < size { fail error.bad_request("that isn't a cursor") }
  offset
}
