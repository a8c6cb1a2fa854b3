// Why a step shows just what its suppliers said.
part of steps

// A step can tell the outvoted lists by its node alone, with no second vote.
proof fn outvoted_lists_depart(state: State, id: Text, at: Size, node: Node) {
  require describes(node, state, id, at), node.kind is not :unknown
  claim every worker: Text {
    if state.standing_answer(id, at, worker) is some(answer) {
      is_outvoted(state, id, at, worker)
          == (answer is :moves(_) and not lists_exactly(answer, node.moves))
        and (answer is :verdict(_) or is_in_order(:listed(node.moves)))
    }
  }

  if has_majority(state, id, at) { voting.others_are_outvoted(state, id, at, node.moves) }
}

proof fn finds_suppliers(
  state: State,
  id: Text,
  at: Size,
  node: Node,
  upheld: [Testimony],
  suppliers: [Testimony],
) {
  require describes(node, state, id, at), node.kind is not :unknown
  require every each in upheld { upheld_answer(state, id, at, each.worker) == each.answer }
  require every worker: Text {
    if upheld_answer(state, id, at, worker) is not none {
      any each in upheld { each.worker == worker }
    }
  }

  spec draws = upheld.filter(each => each.answer is :verdict(:draw))

  require suppliers == if draws.is_empty() { upheld } else { draws }

  claim are_suppliers(suppliers, state, id, at, node)

  if node.kind is :winner_to_move | :defender_to_move {
    prove draws.is_empty()
  } else {
    prove not has_majority(state, id, at)
    prove if is_contested(state, id, at) { not draws.is_empty() }
  }
}

proof fn follows_from_suppliers(
  state: State,
  id: Text,
  view: StepView,
  node: Node,
  suppliers: [Testimony],
) {
  require are_suppliers(suppliers, state, id, view.position, node)
  require view.supplied_by == suppliers.map(each => each.worker)
  claim every worker: Text {
    view.supplied_by.has(worker) == is_supplier(state, id, view.position, worker)
  }

  claim every each in suppliers {
    state.standing_answer(id, view.position, each.worker) == each.answer
  }

  claim view.supplied_by.map(worker => listed_by(state, id, view.position, worker))
    == suppliers.map(each => moves_in(each.answer))
  claim if node.kind is :winner_to_move | :defender_to_move {
    every worker in view.supplied_by {
      state.standing_answer(id, view.position, worker) is some(answer)
        and lists_exactly(answer, node.moves)
    }
  }
}
