import ./evidence { Answer, Move }
import ./game { Position }
import ./sketches { defender, unknown, win, winner }
import ./state { Dispute, Report }

fn report(edit state: State, key: (Text, Size, Text), take answer: Answer) {
  state.reports.insert(key, Report { answer, reported_at: Moment.epoch() })
}

test "a dispute's graph has its own positions and reports, and no other's" {
  var state = State {}
  for id in ["d", "d2"] {
    state.disputes.insert(id, Dispute {
      title: id,
      winner: :black,
      opened_by: "awa",
      opened_at: Moment.epoch(),
    })

    expect state.number_for(id, Position { board: "a", to_move: :white }) == 0
    expect state.number_for(id, Position { board: "a", to_move: :black }) == 1
    expect state.number_for(id, Position { board: "b", to_move: :white }) == 2
    expect state.number_for(id, Position { board: "a", to_move: :black }) == 1
  }

  report(edit state, ("d", 0, "ami"), :moves([Move { name: "x", to: 1 }]))
  report(edit state, ("d", 1, "ami"), :moves([Move { name: "y", to: 2 }]))
  report(edit state, ("d", 2, "ami"), :verdict(:black_wins))
  report(edit state, ("d", 2, "bamba"), :verdict(:black_wins))
  report(edit state, ("d2", 1, "ami"), :verdict(:black_wins))
  report(edit state, ("d2", 1, "bamba"), :verdict(:draw))

  expect survey_of(state, "d").graph.nodes == [defender([1]), winner([2]), win]
  expect survey_of(state, "d2").graph.nodes == [unknown, unknown, unknown]
  expect survey_of(state, "d2").contested == [1]
}
