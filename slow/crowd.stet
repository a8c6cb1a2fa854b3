// Sends the built server more requests on full disputes than it can work out in time, by every
// route that takes turns. README.md says how to run this.
import tasks
import web
import ../test/built {
  Successor, analyst_token, answer, client, confirm, enrol, listing, max_moves, open_dispute,
  send_until_served, set_witnesses, start, stop, widest,
}

// Black has 256 moves at each turn, and White one reply to the first. So a proof needs every move.
fn full_dispute(analyst: web.Client, worker: web.Client) -> Text {
  id = open_dispute(analyst, "0", to_move: "black")
  for turn in 0..max_moves / (widest + 1) {
    defences = List.filled_by(widest, i => Successor { move: "x", board: "{turn}-{i}" })
    for i, moves in [defences, [Successor { move: "x", board: "{turn + 1}" }]] {
      confirm(answer(worker, id, turn * (widest + 1) + i, listing(moves)) == 201, "there's room")
    }
  }

  id
}

fn main() {
  var server = start(memory: "4G")
  analyst = client(analyst_token)
  workers = List.filled_by(450, i => enrol(analyst, "w{i}"))
  ids = tasks.map_index(6, i => full_dispute(analyst, workers[i]))
  statuses = tasks.map_index(workers.size, i => {
    (id, get) = (ids[i % ids.size], web.Request { method: "GET" })
    match i % 15 {
      0 => send_until_served(workers[i], "/disputes/{id}/claims", web.Request { method: "POST" })
      1 => send_until_served(workers[i], "/disputes/{id}", get)
      2 => send_until_served(analyst, "/disputes/{id}/proof", get)
      3 => send_until_served(analyst, "/disputes/{id}/queue", get)
      4 => send_until_served(analyst, "/disputes/{id}/positions/0", get)
      5 => send_until_served(analyst, "/disputes/{id}/workers", get)
      6 => set_witnesses(analyst, id, 2)
      else => send_until_served(workers[i], "/disputes", get)
    }
  })

  stop(server)
  others = statuses.filter(status => status != 200).map(status => "{status else 0}")
  confirm(others.is_empty(), "each request is served or told to ask again, but some got {others}")
}
