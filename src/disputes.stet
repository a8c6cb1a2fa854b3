// The routes that open disputes.
import json { Json }
import server/http { Created, Reply, Request, Response }
import server/verbs { Verbs }
import ./access { Analyst }
import ./game { Board, Position, Side }
import ./state { database, Dispute, Title }

pub fn add_routes(edit router: http.Router<Text>) { router.write("POST /disputes", open) }

data NewDispute is Json { title: Title, board: Board, to_move: Side, winner: Side }
data Opened is Json { id: Text }

fn open(analyst: Analyst, request: Request, new: NewDispute) -> Response {
  database.write(request, analyst, (state, tx) => {
    id = tx.new_id()
    state.disputes.insert(id, Dispute {
      title: new.title,
      root: Position { board: new.board, to_move: new.to_move },
      winner: new.winner,
      opened_by: tx.user_id,
      opened_at: tx.now,
    })

    Created(Opened { id }).respond()
  })
}
