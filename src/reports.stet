// The route by which a worker answers for a position that it has claimed.
import error
import json { Json }
import server/http { Created, Reply, Request, Response }
import server/verbs { Verbs }
import ./access { WorkerCaller, worker_name }
import ./evidence { Answer, Move }
import ./game { Board, Position, Side, Verdict }
import ./jobs { Purpose, report_wanted }
import ./state { database, Report, State, Witnesses }

// Every claim and every view goes over its whole dispute, so these bound their time and memory. The
// positions include those that only withdrawn workers listed.
const max_moves_per_dispute = 500_000
const max_positions_per_dispute = 1_000_000

pub fn add_routes(edit router: http.Router<Text>) {
  router.with(http.Options { max_body: 1 << 20 }, group => {
    group.write("POST /disputes/:id/positions/:at/report", report)
  })
}

type MoveName = Text where 1 <= it.size <= 64
data Successor is Json { move: MoveName, board: Board }

// Whether having no move loses is a rule of the game, so that takes a verdict. It also keeps a
// program that lists nothing by mistake from proving that every defence fails.
type Successors = List<Successor> where 1 <= it.size <= 256, "must have 1 to 256 moves"

data NewReport is Json { verdict: Verdict?, successors: Successors? }
data Recorded is Json { position: Size, is_contested: Bool }

fn report(caller: WorkerCaller, request: Request, id: Str, at: Size, new: NewReport) -> Response {
  database.write(request, caller.by, (state, tx) => {
    position = error.found(state.positions.get((id, at)))
    key = (id, at, worker_name(tx))
    if state.reports.has(key) {
      fail error.conflict("you've already reported on this position", code: "already_reported")
    }

    if not state.claims.has(key) {
      fail error.conflict("claim the position first", code: "not_claimed")
    }

    answer: Answer = match (new.verdict, new.successors) {
      (some(verdict), none) => :verdict(verdict)
      (none, some(successors)) =>
        :moves(merge(edit state, id, successors, position.to_move.other()))
      else => fail error.bad_request("send either a verdict or successors")
    }

    // A verdict and a list may both be right, and there's no telling until the list is settled.
    if state.form_wanted(id, at) is some(form) and form != answer.form() {
      fail error.conflict(
        "answer in the same form as the position's other reports",
        code: "other_form",
      )
    }

    max_moves = max_moves_after(report_wanted(state, id, at), state.standard(id).witnesses)
    state.reports.insert(key, Report { answer, reported_at: tx.now })
    if new.successors is not none and is_overfull(state, id, max_moves) {
      fail error.conflict("this dispute has no room for those moves", code: "dispute_full")
    }

    state.claims.remove(key)
    is_contested = evidence.weigh(state.standing_testimonies(id, at)) is :contested
    Created(Recorded { position: at, is_contested }).respond()
  })
}

// A full dispute can still be checked. Each witness lists its moves again, and there's as much room
// again for those who disagree, since to refuse just them would confirm a wrong step.
fn max_moves_after(purpose: Purpose?, witnesses: Witnesses) -> Int {
  match purpose {
    some(:witness | :third_opinion) => (witnesses + 1) * max_moves_per_dispute
    some(:first_answer) | none => max_moves_per_dispute
  }
}

expect max_moves_after(:witness, 5) == 3_000_000 and max_moves_after(:first_answer, 5) == 500_000
expect max_moves_after(:third_opinion, 1) == 1_000_000

fn is_overfull(state: State, id: Str, max_moves: Int) -> Bool {
  state.moves_in_use(id) > max_moves or state.positions.count_under(id) > max_positions_per_dispute
}

fn merge(edit state: State, id: Str, successors: [Successor], to_move: Side) -> List<Move> {
  claim identical(state, State { ..old state, positions: state.positions })
  claim every key: (Text, Size) {
    if (old state).positions.row(key) is some(position) { state.positions.row(key) == position }
  }

  // Each move leads to the board that was sent with it.
  claim result.size == successors.size and every i, move in result {
    move.name == successors[i].move
      and state.positions.row((id, move.to)) == Position { board: successors[i].board, to_move }
  }

  var moves = List<Move>()
  for successor in successors {
    to = state.number_for(id, Position { board: successor.board, to_move })
    moves.push(Move { name: successor.move, to })
  }

  moves
}
