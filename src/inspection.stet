// The routes that show analysts why a position has its status, and who said what.
import error
import json { Json }
import server/http { Request }
import server/verbs { Verbs }
import ./access { Analyst }
import ./assessment { assess }
import ./conclusions { is_confirmed_at, is_graph_of, status_of }
import ./confirmation
import ./evidence { Answer, Move, Testimony, is_in_order, lists_exactly }
import ./game { Side, Verdict }
import ./graph { Node, root }
import ./naming
import ./outcomes { Status }
import ./proof_tree { Analysis, Step }
import ./state { State }
import ./survey { describes }
import ./turns
import ./voting { has_majority, is_contested, is_outvoted, is_unchecked, is_unknown, upheld_answer }

pub fn add_routes(edit router: http.Router<Text>) {
  router.with(turns.route_options, group => {
    group.read("GET /disputes/:id/proof", show_proof)
    group.read("GET /disputes/:id/positions/:at", show_position)
  })
}

data MoveView is Json { move: Text, to: Size, status: Status }

fn move_views(moves: [Move], analysis: Analysis) -> List<MoveView> {
  moves.map(move => MoveView {
    move: move.name,
    to: move.to,
    status: analysis.outcomes.statuses[move.to],
  })
}

fn moves_in(answer: Answer) -> List<Move> {
  if answer is :moves(moves) { moves } else { [] }
}

fn verdict_in(answer: Answer) -> Verdict? {
  if answer is :verdict(verdict) { verdict } else { none }
}

data StepView is Json {
  position: Size,
  board: Text,
  to_move: Side,
  status: Status,
  supplied_by: List<Text> = [],
  verdict: Verdict? = none,
  moves: List<MoveView> = [],
}

fn StepView.entries(self) -> Int { @moves.size + @supplied_by.size }

// A step shows just what the workers who still count and aren't outvoted agree on, and names them
// all. If they only agree that it's no win, it shows a draw, and names all who said that.
spec fn is_faithful(view: StepView, state: State, id: Text) -> Bool {
  opaque

  at = view.position
  position = state.positions.row((id, at)) else return false
  if view.board != position.board or view.to_move != position.to_move { return false }
  if view.status != status_of(state, id, at) { return false }
  if is_unknown(state, id, at) {
    return view.supplied_by.is_empty() and view.verdict is none and view.moves.is_empty()
  }

  credits_all = every worker: Text {
    view.supplied_by.has(worker) == is_supplier(state, id, at, worker)
  }

  credits_all and any worker in view.supplied_by {
    match state.standing_answer(id, at, worker) {
      none => false
      some(:verdict(verdict)) => view.verdict == verdict and view.moves.is_empty()
      some(:moves(_)) => view.verdict is none and every shown in view.moves {
        shown.status == status_of(state, id, shown.to) and any witness in view.supplied_by {
          state.standing_answer(id, at, witness) is some(:moves(moves))
            and moves.has(Move { name: shown.move, to: shown.to })
        }
      }
    }
  }
}

spec fn is_supplier(state: State, id: Text, at: Size, worker: Text) -> Bool {
  match upheld_answer(state, id, at, worker) {
    none => false
    some(:verdict(verdict)) => verdict is :draw or not is_contested(state, id, at)
    some(:moves(_)) => true
  }
}

// No worker is credited with a verdict that it didn't give.
spec fn credits_truly(view: StepView, state: State, id: Text) -> Bool {
  opaque

  verdict = view.verdict else return true
  every worker in view.supplied_by {
    state.reports.row((id, view.position, worker))?.answer == :verdict(verdict)
  }
}

// No step names a worker whose list was outvoted there, or lacks a move that the step shows.
spec fn names_no_dissenter(view: StepView, state: State, id: Text) -> Bool {
  opaque

  every worker in view.supplied_by {
    not is_outvoted(state, id, view.position, worker) and every shown in view.moves {
      state.reports.row((id, view.position, worker))?.answer is some(:moves(moves))
        and any move in moves { move.to == shown.to }
    }
  }
}

// Each board that a step's moves reach has the names that most of the step's workers gave it.
spec fn follows_most_names(view: StepView, state: State, id: Text) -> Bool {
  opaque

  naming.are_named_by_most(
    view.moves.map(shown => Move { name: shown.move, to: shown.to }),
    view.supplied_by.map(worker => listed_by(state, id, view.position, worker)),
  )
}

spec fn listed_by(state: State, id: Text, at: Size, worker: Text) -> List<Move> {
  if state.reports.row((id, at, worker))?.answer is some(:moves(moves)) { moves } else { [] }
}

fn step_view(state: State, id: Str, analysis: Analysis, step: Step) -> StepView {
  proved require is_graph_of(analysis.graph, state, id, needed: conclusions.any_lead)
  proved require any ranks: List<Size?> { analysis.is_sound_by(ranks, step) }
  proved require every at, status in analysis.outcomes.statuses {
    status == status_of(state, id, at)
  }

  claim result.position == step.at and is_faithful(result, state, id)
  claim credits_truly(result, state, id) and names_no_dissenter(result, state, id)
  claim follows_most_names(result, state, id)

  // It shows just the moves that the proof follows.
  claim every shown in result.moves { step.moves.has(shown.to) }
  claim if analysis.graph.nodes[step.at].kind is :winner_to_move | :defender_to_move {
    every next in analysis.graph.nodes[step.at].moves {
      if step.moves.has(next) {
        any shown in result.moves { shown.to == next }
      }
    }
  }

  position = state.position(id, step.at)
  var view = StepView {
    position: step.at,
    board: position.board,
    to_move: position.to_move,
    status: analysis.outcomes.statuses[step.at],
  }

  node = analysis.graph.nodes[step.at]
  if node.kind is :unknown { return view }

  proof outvoted_lists_depart(state, id, step.at, node)

  // These agree, apart from their names for the moves, unless it's a draw against a loss.
  upheld =
    state.standing_testimonies(id, step.at).filter(each => not each.answer.departs_from(node))
  draws = upheld.filter(each => each.answer is :verdict(:draw))
  suppliers = if draws.is_empty() { upheld } else { draws }
  view.supplied_by = suppliers.map(each => each.worker)
  proof finds_suppliers(state, id, step.at, node, upheld, suppliers)
  prove every worker: Text {
    view.supplied_by.has(worker) == is_supplier(state, id, step.at, worker)
  }

  prove every each in suppliers {
    state.standing_answer(id, step.at, each.worker) == each.answer
  }

  view.verdict = verdict_in(suppliers[0].answer)
  if view.verdict is not none { return view }

  view.moves = named_moves(suppliers, node, step, analysis)
  prove view.supplied_by.map(worker => listed_by(state, id, step.at, worker))
    == suppliers.map(each => moves_in(each.answer))
  prove every shown in view.moves { node.moves.has(shown.to) }
  prove every worker in view.supplied_by {
    state.standing_answer(id, step.at, worker) is some(answer) and lists_exactly(answer, node.moves)
  }

  view
}

fn named_moves(
  witnesses: [Testimony],
  node: Node,
  step: Step,
  analysis: Analysis,
) -> List<MoveView> {
  proved require not witnesses.is_empty()
  proved require every each in witnesses { lists_exactly(each.answer, node.moves) }
  claim naming.are_named_by_most(
    result.map(shown => Move { name: shown.move, to: shown.to }),
    witnesses.map(each => moves_in(each.answer)),
  )

  claim every shown in result {
    step.moves.has(shown.to)
      and analysis.outcomes.statuses.get(shown.to) == shown.status
      and any each in witnesses {
        each.answer is :moves(moves) and moves.has(Move { name: shown.move, to: shown.to })
      }
  }

  claim every next in node.moves {
    if step.moves.has(next) {
      any shown in result { shown.to == next }
    }
  }

  lists = witnesses.map(each => moves_in(each.answer))
  move_views(naming.shown_moves(lists, step.moves), analysis)
}

// A step can tell the outvoted lists by its node alone, with no second vote.
proof fn outvoted_lists_depart(state: State, id: Text, at: Size, node: Node) {
  require describes(node, state, id, at), node.kind is not :unknown
  claim every worker: Text {
    if state.standing_answer(id, at, worker) is some(answer) {
      is_outvoted(state, id, at, worker)
          == (answer is :moves(_) and not lists_exactly(answer, node.moves))
        and (answer is :verdict(_) or is_in_order(:listed(node.moves)))
    }
  }

  if has_majority(state, id, at) { voting.others_are_outvoted(state, id, at, node.moves) }
}

proof fn finds_suppliers(
  state: State,
  id: Text,
  at: Size,
  node: Node,
  upheld: [Testimony],
  suppliers: [Testimony],
) {
  require describes(node, state, id, at), node.kind is not :unknown
  require every each in upheld { upheld_answer(state, id, at, each.worker) == each.answer }
  require every worker: Text {
    if upheld_answer(state, id, at, worker) is not none {
      any each in upheld { each.worker == worker }
    }
  }

  spec draws = upheld.filter(each => each.answer is :verdict(:draw))

  require suppliers == if draws.is_empty() { upheld } else { draws }

  claim every worker: Text {
    is_supplier(state, id, at, worker) == any each in suppliers { each.worker == worker }
  }

  claim every each in suppliers { upheld_answer(state, id, at, each.worker) == each.answer }
  claim if node.kind is :winner_to_move | :defender_to_move {
    every each in suppliers { lists_exactly(each.answer, node.moves) }
  } else {
    every each in suppliers { each.answer is :verdict(_) }
  }

  if node.kind is :winner_to_move | :defender_to_move {
    prove draws.is_empty()
  } else {
    prove not has_majority(state, id, at)
    prove if is_contested(state, id, at) { not draws.is_empty() }
  }
}

// One position can have 256 moves, so a limit on positions alone would allow a page of 200 MB.
const max_page_entries = 20_000

// Raise this whenever the same reports would give another proof, so that older cursors end.
const rules_edition = 4

type PageSize = Int where 1 <= it <= 10_000
data ProofWanted is http.Query { position: Size = root, from: Text?, limit: PageSize = 1_000 }

data Proof { status: Status, size: Int, positions: List<StepView>, next: Text? }
Proof is Json { writes_null = true }

fn show_proof(_: Analyst, request: Request, id: Str, wanted: ProofWanted) -> Proof {
  turns.read(request, [id], state => proof_page(state, id, wanted))
}

fn proof_page(state: State, id: Str, wanted: ProofWanted) -> Proof {
  claim if succeeds { result.status == status_of(state, id, wanted.position) }
  claim if succeeds {
    every view in result.positions {
      is_faithful(view, state, id)
        and credits_truly(view, state, id)
        and names_no_dissenter(view, state, id)
        and follows_most_names(view, state, id)
    }
  }

  claim if succeeds and wanted.from is none {
    result.positions.first()?.position == wanted.position
  }

  claim if succeeds and is_confirmed_at(state, id, wanted.position, state.standard(id).witnesses) {
    every view in result.positions {
      not is_unchecked(state, id, view.position, state.standard(id).witnesses)
    }
  }

  // A page never goes on once it's full, and isn't empty.
  claim if succeeds {
    0 < result.positions.size <= wanted.limit
      and result.positions[..result.positions.size - 1].sum(StepView.entries) < max_page_entries
  }

  if not state.positions.has((id, wanted.position)) { fail error.not_found() }
  assessment = assess(state, id)
  analysis = assessment.analysis
  standard = state.standard(id)
  steps = confirmation.shown_proof(state, id, assessment, standard.witnesses, wanted.position)

  // Each of these counts only ever grows, so their sum changes whenever the proof may.
  changes = state.reports.count_under(id) + state.withdrawn().size + standard.changes
  version = "{rules_edition}-{id}-{wanted.position}-{changes}"
  start = if wanted.from is some(cursor) { offset_in(cursor, version, steps.size) } else { 0 }
  var positions = List<StepView>(), entries = 0
  for step in steps[start..] {
    if positions.size == wanted.limit or entries >= max_page_entries { break }
    view = step_view(state, id, analysis, step)
    entries += view.entries()
    positions.push(view)
  }

  end = start + positions.size
  Proof {
    status: analysis.outcomes.statuses[wanted.position],
    size: steps.size,
    positions,
    next: if end < steps.size { "{version}-{end}" } else { none },
  }
}

// Pages of two different proofs wouldn't add up to a proof, so a cursor names the one it's from.
fn offset_in(cursor: Str, version: Str, size: Size) -> Size {
  (cursor_version, rest) = cursor.cut_last('-')
  offset = rest?.to_int() else fail error.bad_request("that isn't a cursor")
  if cursor_version != version {
    fail error.conflict("the proof may have changed, so start again", code: "proof_changed")
  }

  if not 0 <= offset < size { fail error.bad_request("that isn't a cursor") }
  offset
}

data ReportView is Json {
  worker: Text,
  reported_at: Moment,
  is_withdrawn: Bool,
  verdict: Verdict?,
  moves: List<MoveView>,
}

data PositionView {
  position: Size,
  board: Text,
  to_move: Side,
  status: Status,
  proof_number: Int?,
  open_needed: Int?,
  is_contested: Bool,
  held_by: Text?,
  reports: List<ReportView>,
}

PositionView is Json { writes_null = true }

fn show_position(_: Analyst, request: Request, id: Str, at: Size) -> PositionView {
  now = Clock.now()
  turns.read(request, [id], state => position_view(state, id, at, now))
}

fn position_view(state: State, id: Str, at: Size, now: Moment) -> PositionView {
  claim if succeeds {
    result.status == status_of(state, id, at) and result.is_contested == is_contested(state, id, at)
  }

  position = error.found(state.positions.get((id, at)))
  assessment = assess(state, id)
  analysis = assessment.analysis
  withdrawn = state.withdrawn()
  reports = state.reports.all()
    .under((id, at))
    .to_list()
    .map((((_, _, worker), report)) => ReportView {
      worker,
      reported_at: report.reported_at,
      is_withdrawn: withdrawn.has(worker),
      verdict: verdict_in(report.answer),
      moves: move_views(moves_in(report.answer), analysis),
    })

  PositionView {
    position: at,
    board: position.board,
    to_move: position.to_move,
    status: analysis.outcomes.statuses[at],
    proof_number: analysis.numbers.needs[at],
    open_needed: analysis.open_needed(at),
    is_contested: assessment.contested.has(at),
    held_by: state.holders(id, at, now).first(),
    reports,
  }
}
