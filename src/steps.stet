// Builds one step of a proof: a position, its verdict or the moves that the proof follows from it,
// and the workers who supplied those.
part steps_lemmas

import json { Json }
import ./assessment { Assessment }
import ./conclusions { status_of }
import ./evidence { Move, Testimony, is_in_order, lists_exactly, moves_in, verdict_in }
import ./game { Side, Verdict }
import ./graph { Node }
import ./naming
import ./outcomes { Status }
import ./proof_tree { Analysis, Step }
import ./state { State }
import ./survey { describes }
import ./voting { has_majority, is_contested, is_outvoted, is_unknown, upheld_answer }

pub data MoveView is Json { move: Text, to: Size, status: Status }

pub fn move_views(moves: [Move], analysis: Analysis) -> List<MoveView> {
  moves.map(move => MoveView {
    move: move.name,
    to: move.to,
    status: analysis.outcomes.statuses[move.to],
  })
}

pub data StepView is Json {
  position: Size,
  board: Text,
  to_move: Side,
  status: Status,
  supplied_by: List<Text> = [],
  verdict: Verdict? = none,
  moves: List<MoveView> = [],
}

pub fn StepView.entries(self) -> Int { @moves.size + @supplied_by.size }

pub fn step_view(
  state: State,
  id: Str,
  assessment: Assessment,
  step: Step,
  withdrawn: Set<Text>,
) -> StepView {
  proved require assessment.matches_rows(state, id) and state.are_the_withdrawn(withdrawn)
  proved require any ranks: List<Size?> { assessment.analysis.is_sound_by(ranks, step) }
  claim result.position == step.at and is_faithful(result, state, id)
  claim credits_truly(result, state, id) and names_no_dissenter(result, state, id)
  claim follows_most_names(result, state, id)

  // It shows just the moves that the proof follows.
  claim every shown in result.moves { step.moves.has(shown.to) }
  claim if assessment.analysis.graph.nodes[step.at].kind is :winner_to_move | :defender_to_move {
    every next in assessment.analysis.graph.nodes[step.at].moves {
      if step.moves.has(next) {
        any shown in result.moves { shown.to == next }
      }
    }
  }

  analysis = assessment.analysis
  position = state.position(id, step.at)
  var view = StepView {
    position: step.at,
    board: position.board,
    to_move: position.to_move,
    status: analysis.outcomes.statuses[step.at],
  }

  node = analysis.graph.nodes[step.at]
  if node.kind is :unknown { return view }

  suppliers = suppliers_of(state, id, step.at, node, withdrawn)
  view.supplied_by = suppliers.map(each => each.worker)
  view.verdict = verdict_in(suppliers[0].answer)
  if view.verdict is none { view.moves = named_moves(suppliers, node, step, analysis) }
  proof follows_from_suppliers(state, id, view, node, suppliers)
  view
}

// The reports that a step rests on. They agree, apart from their names for the moves, since of a
// draw against a loss it takes just the draws.
fn suppliers_of(
  state: State,
  id: Str,
  at: Size,
  node: Node,
  withdrawn: Set<Text>,
) -> List<Testimony> {
  proved require state.are_the_withdrawn(withdrawn)
  proved require describes(node, state, id, at) and node.kind is not :unknown
  claim are_suppliers(result, state, id, at, node)

  proof outvoted_lists_depart(state, id, at, node)
  var suppliers = state.testimonies(id, at)
  suppliers.retain(each => not withdrawn.has(each.worker) and not each.answer.departs_from(node))
  spec upheld = suppliers
  if suppliers.any(each => each.answer is :verdict(:draw)) {
    suppliers.retain(each => each.answer is :verdict(:draw))
  }

  proof finds_suppliers(state, id, at, node, upheld, suppliers)
  suppliers
}

fn named_moves(
  witnesses: [Testimony],
  node: Node,
  step: Step,
  analysis: Analysis,
) -> List<MoveView> {
  proved require not witnesses.is_empty()
  proved require every each in witnesses { lists_exactly(each.answer, node.moves) }
  claim naming.are_named_by_most(
    result.map(shown => Move { name: shown.move, to: shown.to }),
    witnesses.map(each => moves_in(each.answer)),
  )

  claim every shown in result {
    step.moves.has(shown.to)
      and analysis.outcomes.statuses.get(shown.to) == shown.status
      and any each in witnesses {
        each.answer is :moves(moves) and moves.has(Move { name: shown.move, to: shown.to })
      }
  }

  claim every next in node.moves {
    if step.moves.has(next) {
      any shown in result { shown.to == next }
    }
  }

  lists = witnesses.map(each => moves_in(each.answer))
  move_views(naming.shown_moves(lists, step.moves), analysis)
}

// A step shows just what the workers who still count and aren't outvoted agree on, and names them
// all. If they only agree that it's no win, it shows a draw, and names all who said that.
pub spec fn is_faithful(view: StepView, state: State, id: Text) -> Bool {
  opaque

  at = view.position
  position = state.positions.row((id, at)) else return false
  if view.board != position.board or view.to_move != position.to_move { return false }
  if view.status != status_of(state, id, at) { return false }
  if is_unknown(state, id, at) {
    return view.supplied_by.is_empty() and view.verdict is none and view.moves.is_empty()
  }

  credits_all = every worker: Text {
    view.supplied_by.has(worker) == is_supplier(state, id, at, worker)
  }

  credits_all and any worker in view.supplied_by {
    match state.standing_answer(id, at, worker) {
      none => false
      some(:verdict(verdict)) => view.verdict == verdict and view.moves.is_empty()
      some(:moves(_)) => view.verdict is none and every shown in view.moves {
        shown.status == status_of(state, id, shown.to) and any witness in view.supplied_by {
          state.standing_answer(id, at, witness) is some(:moves(moves))
            and moves.has(Move { name: shown.move, to: shown.to })
        }
      }
    }
  }
}

spec fn is_supplier(state: State, id: Text, at: Size, worker: Text) -> Bool {
  match upheld_answer(state, id, at, worker) {
    none => false
    some(:verdict(verdict)) => verdict is :draw or not is_contested(state, id, at)
    some(:moves(_)) => true
  }
}

spec fn are_suppliers(
  suppliers: [Testimony],
  state: State,
  id: Text,
  at: Size,
  node: Node,
) -> Bool {
  has_moves = node.kind is :winner_to_move | :defender_to_move
  not suppliers.is_empty()
    and (every worker: Text {
      is_supplier(state, id, at, worker) == any each in suppliers { each.worker == worker }
    })
    and every each in suppliers {
      upheld_answer(state, id, at, each.worker) == each.answer
        and if has_moves {
          lists_exactly(each.answer, node.moves)
        } else {
          each.answer is :verdict(_)
        }
    }
}

// No worker is credited with a verdict that it didn't give.
pub spec fn credits_truly(view: StepView, state: State, id: Text) -> Bool {
  opaque

  verdict = view.verdict else return true
  every worker in view.supplied_by {
    state.reports.row((id, view.position, worker))?.answer == :verdict(verdict)
  }
}

// No step names a worker whose list was outvoted there, or lacks a move that the step shows.
pub spec fn names_no_dissenter(view: StepView, state: State, id: Text) -> Bool {
  opaque

  every worker in view.supplied_by {
    not is_outvoted(state, id, view.position, worker) and every shown in view.moves {
      state.reports.row((id, view.position, worker))?.answer is some(:moves(moves))
        and any move in moves { move.to == shown.to }
    }
  }
}

// Each board that a step's moves reach has the names that most of the step's workers gave it.
pub spec fn follows_most_names(view: StepView, state: State, id: Text) -> Bool {
  opaque

  naming.are_named_by_most(
    view.moves.map(shown => Move { name: shown.move, to: shown.to }),
    view.supplied_by.map(worker => listed_by(state, id, view.position, worker)),
  )
}

spec fn listed_by(state: State, id: Text, at: Size, worker: Text) -> List<Move> {
  if state.reports.row((id, at, worker))?.answer is some(:moves(moves)) { moves } else { [] }
}
