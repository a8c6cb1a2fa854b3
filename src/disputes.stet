// The routes that open disputes, set how many witnesses they need, and say how they stand.
import error
import json { Json }
import server/http { Created, Reply, Request, Response, SignedIn }
import server/verbs { Verbs }
import ./access { Analyst }
import ./assessment { assess }
import ./conclusions { is_confirmed_at, status_of }
import ./confirmation
import ./game { Board, Position, Side }
import ./graph { root }
import ./outcomes { Status }
import ./paging { PageWanted }
import ./state { database, Dispute, Standard, State, Title, Witnesses }
import ./turns
import ./voting { is_contested }

pub fn add_routes(edit router: http.Router<Text>) {
  router.write("POST /disputes", open)
  router.with(turns.route_options, group => {
    group.read("GET /disputes", list)
    group.read("GET /disputes/:id", show)
    group.write("PUT /disputes/:id/witnesses", set_witnesses)
  })
}

data DisputeView {
  id: Text,
  title: Text,
  board: Text,
  to_move: Side,
  winner: Side,
  opened_by: Text,
  opened_at: Moment,
  status: Status,
  proof_number: Int?,
  open_needed: Int?,
  positions: Int,
  contested: List<Size>,
  witnesses: Witnesses,
  is_confirmed: Bool,
  unchecked: Int?,
}

DisputeView is Json { writes_null = true }

// With `new_witnesses`, it shows how the dispute will stand once they're set.
fn view(state: State, id: Str, new_witnesses: Witnesses? = none) -> DisputeView {
  claim succeeds == (state.disputes.row(id) is not none)
  claim if succeeds {
    result.status == status_of(state, id, root) and state.disputes.row(id)?.winner == result.winner
  }

  claim if succeeds {
    every at: Size { result.contested.has(at) == is_contested(state, id, at) }
  }

  claim if succeeds {
    result.witnesses == (new_witnesses else state.standard(id).witnesses)
      and result.is_confirmed == is_confirmed_at(state, id, root, result.witnesses)
  }

  dispute = error.found(state.disputes.get(id))
  position = state.position(id, root)
  witnesses = new_witnesses else state.standard(id).witnesses
  assessment = assess(state, id)
  analysis = assessment.analysis
  status = analysis.outcomes.statuses[root]
  is_confirmed = confirmation.is_confirmed(state, id, assessment, witnesses)
  unchecked: Int? = match (status, is_confirmed) {
    (:open, _) => none
    (_, true) => 0
    (_, false) => confirmation.unchecked_steps(assessment, witnesses).size
  }

  DisputeView {
    id,
    title: dispute.title,
    board: position.board,
    to_move: position.to_move,
    winner: dispute.winner,
    opened_by: dispute.opened_by,
    opened_at: dispute.opened_at,
    status,
    proof_number: analysis.numbers.needs[root],
    open_needed: analysis.open_needed(root),
    positions: analysis.graph.nodes.size,
    contested: assessment.contested,
    witnesses,
    is_confirmed,
    unchecked,
  }
}

data NewDispute is Json { title: Title, board: Board, to_move: Side, winner: Side }

fn open(analyst: Analyst, request: Request, new: NewDispute) -> Response {
  database.write(request, analyst, (state, tx) => {
    id = tx.new_id()
    dispute = Dispute {
      title: new.title,
      winner: new.winner,
      opened_by: tx.user_id,
      opened_at: tx.now,
    }

    state.disputes.insert(id, dispute)
    state.positions.insert((id, root), Position { board: new.board, to_move: new.to_move })
    Created(view(state, id)).respond()
  })
}

fn show(_: SignedIn<Text>, request: Request, id: Str) -> DisputeView {
  turns.read(request, [id], state => view(state, id))
}

data NewStandard is Json { witnesses: Witnesses }

// Working out a large dispute is too slow for a change, so the reply comes first. A request that
// gets 404 or 503 there has changed nothing.
fn set_witnesses(analyst: Analyst, request: Request, id: Str, new: NewStandard) -> Response {
  shown = turns.read(request, [id], state => view(state, id, new.witnesses))
  database.write(request, analyst, (state, _) => {
    was = state.standard(id)
    if was.witnesses != new.witnesses {
      state.standards.put(id, Standard { witnesses: new.witnesses, changes: was.changes + 1 })
    }

    http.json_of(200, shown)
  })
}

data Disputes { disputes: List<DisputeView>, next: Text? }
Disputes is Json { writes_null = true }

fn list(_: SignedIn<Text>, request: Request, wanted: PageWanted) -> Disputes {
  page = turns.read(request, [], state => {
    state.disputes.all().page(wanted.from, wanted.limit, (id, _) => some(copy id))
  })

  turns.read(request, page.items, state => {
    Disputes { disputes: page.items.map(id => view(state, id)), next: page.next }
  })
}
