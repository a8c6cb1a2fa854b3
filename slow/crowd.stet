// Sends the built server more requests on full disputes than it can work out in time, by every
// route that takes turns. README.md says how to run this.
import exec
import json
import tasks
import web
import ../test/built {
  Successor, analyst_token, answer, client, confirm, enrol, max_moves, start, widest,
}

// Black has 256 moves at each turn, and White one reply to the first. So a proof needs every move.
fn full_dispute(analyst: web.Client, worker: web.Client) -> Text {
  dispute = `{"title":"Full","board":"0","to_move":"black","winner":"white"}`
  id = analyst.post_json<json.Tree>("/disputes", dispute).at("id").text()
  for turn in 0..max_moves / (widest + 1) {
    defences = List.filled_by(widest, i => Successor { move: "x", board: "{turn}-{i}" })
    for i, moves in [defences, [Successor { move: "x", board: "{turn + 1}" }]] {
      body = json.object().put("successors", moves).finish()
      confirm(answer(worker, id, turn * (widest + 1) + i, body) == 201, "there's room")
    }
  }

  id
}

// Asks again for as long as the server is busy, and returns the HTTP status.
fn ask(caller: web.Client, path: Url, request: web.Request) -> Int? {
  loop {
    sent = caller.send(path, web.Request { ..request, timeout: 1m })
    is_busy = sent is :response(reply) and reply.status == 503 and reply.body.contains(`"busy"`)
    if not is_busy { return sent.status() }
  }
}

fn main() {
  var server = start(memory: "4G")
  analyst = client(analyst_token)
  workers = List.filled_by(450, i => enrol(analyst, "w{i}"))
  ids = tasks.map_index(6, i => full_dispute(analyst, workers[i]))
  statuses = tasks.map_index(workers.size, i => {
    (id, get) = (ids[i % ids.size], web.Request { method: "GET" })
    match i % 15 {
      0 => ask(workers[i], "/disputes/{id}/claims", web.Request { method: "POST" })
      1 => ask(workers[i], "/disputes/{id}", get)
      2 => ask(analyst, "/disputes/{id}/proof", get)
      3 => ask(analyst, "/disputes/{id}/queue", get)
      4 => ask(analyst, "/disputes/{id}/positions/0", get)
      5 => ask(analyst, "/disputes/{id}/workers", get)
      6 => ask(analyst, "/disputes/{id}/witnesses", web.Request {
        method: "PUT",
        body: :json(`{"witnesses":2}`),
      })
      else => ask(workers[i], "/disputes", get)
    }
  })

  confirm(exec.stop(server, :term, 30s) is :exited(0), "the server stops cleanly")
  others = statuses.filter(status => status != 200).map(status => "{status else 0}")
  confirm(others.is_empty(), "each request is served or told to ask again, but some got {others}")
}
