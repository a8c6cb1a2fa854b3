// Reads the largest proof that a dispute can have from the built server.
import exec
import json { Json }
import ./built {
  Successor, analyst_token, answer, client, confirm, enrol, max_moves, start, widest,
}

data Step is Json { position: Int }
data Page is Json { positions: List<Step>, next: Text? }

// A refutation by one long repetition, which lists every move in the dispute. White's have names
// that take six times their size in JSON.
fn main() {
  var server = start()
  analyst = client(analyst_token)
  worker = enrol(analyst, "ami")
  dispute = `{"title":"Longest","board":"0","to_move":"white","winner":"white"}`
  id = analyst.post_json<json.Tree>("/disputes", dispute).at("id").text()
  turns = max_moves / (widest + 1)
  for turn in 0..turns {
    // White's moves all reach one position, from which Black has a single way on.
    onward = Successor { move: "\u{1}".repeat(64), board: "{turn}" }
    reply = Successor { move: "back", board: "{(turn + 1) % turns}" }
    for at, moves in [List.filled(widest, onward), [reply]] {
      body = json.object().put("successors", moves).finish()
      confirm(answer(worker, id, 2 * turn + at, body) == 201, "there's room for the longest line")
    }
  }

  var cursor: Text? = "", shown = 0
  while cursor is some(from) {
    page = analyst.get_json<Page>("/disputes/{id}/proof?limit=10000&from={from}")
    for step in page.positions {
      confirm(step.position == shown, "the largest proof's pages follow on from each other")
      shown += 1
    }

    cursor = page.next
  }

  confirm(shown == 2 * turns, "the largest proof is sent whole")
  confirm(exec.stop(server, :term, 30s) is :exited(0), "the server stops cleanly")
}
