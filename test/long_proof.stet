// Reads the largest proof that a dispute can have from the built server.
import ./built {
  ProofPage, Successor, analyst_token, answer, client, confirm, enrol, listing, max_moves,
  open_dispute, start, stop, widest,
}

// A refutation by one long repetition, which lists every move in the dispute. White's have names
// that take six times their size in JSON.
fn main() {
  var server = start()
  analyst = client(analyst_token)
  worker = enrol(analyst, "ami")
  id = open_dispute(analyst, "0")
  turns = max_moves / (widest + 1)
  for turn in 0..turns {
    // White's moves all reach one position, from which Black has a single way on.
    onward = Successor { move: "\u{1}".repeat(64), board: "{turn}" }
    reply = Successor { move: "back", board: "{(turn + 1) % turns}" }
    for at, moves in [List.filled(widest, onward), [reply]] {
      confirm(
        answer(worker, id, 2 * turn + at, listing(moves)) == 201,
        "there's room for the longest line",
      )
    }
  }

  var cursor: Text? = "", shown = 0
  while cursor is some(from) {
    page = analyst.get_json<ProofPage>("/disputes/{id}/proof?limit=10000&from={from}")
    for step in page.positions {
      confirm(step.position == shown, "the largest proof's pages follow on from each other")
      shown += 1
    }

    cursor = page.next
  }

  confirm(shown == 2 * turns, "the largest proof is sent whole")
  stop(server)
}
