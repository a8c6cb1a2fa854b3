// Runs the built server on real sockets and files, with the largest dispute that it allows.
import exec
import json
import tasks
import web
import ./built {
  Successor, analyst_token, answer, ask, client, confirm, enrol, listing, max_moves, open_dispute,
  send_until_served, start, stop, widest, withdraw,
}

const max_positions = 1_000_000

fn successors(first: Int, count: Int, board_size: Size = 1) -> Text {
  moves = List.filled_by(count, i => Successor {
    move: i.zero_pad(64),
    board: (first + i).zero_pad(board_size),
  })

  listing(moves)
}

// Lists `count` new boards, numbered from `first`, as the successors of positions 1, 2 and so on.
fn fill(worker: web.Client, id: Str, first: Int, count: Int) {
  for listed in 0..count by widest {
    body = successors(first + listed, min(widest, count - listed))
    confirm(answer(worker, id, 1 + listed / widest, body) == 201, "there's room for {count} moves")
  }
}

// Were they all ranked side by side, these claims would need several times the server's memory.
// On a slow machine the wait for a turn may be too long, and a worker then asks again.
fn claim_in_a_crowd(analyst: web.Client, id: Str) {
  workers = List.filled_by(80, i => enrol(analyst, "w{i}"))
  statuses = tasks.map_index(workers.size, i => {
    send_until_served(workers[i], "/disputes/{id}/claims", web.Request { method: "POST" })
  })

  served = statuses.count(status => status == 200)
  confirm(served == workers.size, "every worker in a crowd is served, and not just {served}")
}

fn main() {
  var server = start()
  analyst = client(analyst_token)
  ami = enrol(analyst, "ami")
  id = open_dispute(analyst, "root")
  confirm(answer(ami, id, 0, successors(0, widest, 256)) == 201, "the largest report is accepted")

  fill(enrol(analyst, "faulty"), id, 0, max_moves - widest)
  confirm(answer(ami, id, 9_000, successors(0, 1)) == 409, "one more move is refused")
  confirm(answer(ami, id, 9_000, `{"verdict":"draw"}`) == 201, "a verdict is accepted")

  withdraw(analyst, "faulty")
  confirm(
    analyst.get_json<json.Tree>("/disputes/{id}").at("proof_number").int() == 1,
    "its moves don't count",
  )
  fill(enrol(analyst, "bamba"), id, max_moves, max_moves - widest)

  _ = exec.stop(server, :kill, 0s)
  server = start()
  shown = analyst.get_json<json.Tree>("/disputes/{id}")
  positions = 1 + 2 * max_moves - widest
  confirm(shown.at("positions").int() == positions, "every position survives a kill")
  confirm(shown.at("proof_number").int() == widest, "a proof has to beat each defence")
  confirm(ask(ami, id, 60).size == 60, "work is handed out")
  _ = analyst.get("/disputes/{id}/proof?limit=10000")
  _ = analyst.get("/disputes/{id}/queue?limit=1000")
  _ = analyst.get("/disputes/{id}/positions/0")
  claim_in_a_crowd(analyst, id)

  withdraw(analyst, "bamba")
  room = max_positions - positions
  confirm(
    answer(ami, id, 1, successors(max_positions, room + 1)) == 409,
    "one position too many is refused",
  )
  confirm(answer(ami, id, 1, successors(max_positions, room)) == 201, "the last position fits")
  stop(server)
}
