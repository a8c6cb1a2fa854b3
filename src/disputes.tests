import server/scenarios { anonymous }
import ./scenes {
  analyst, answer, enrolled, new_dispute, opened, standing, successors, verdict, with_server,
}

with scenarios

test "an analyst opens a dispute, and a stranger can't" {
  with_server(() => {
    expect analyst().post("/disputes", new_dispute("W31:B20")).status() == 201
    expect anonymous().post("/disputes", new_dispute("W31:B20")).status() == 401
  })
}

test "a board has one spelling, and a side is white or black" {
  with_server(() => {
    for board in ["", "W31 :B20", "é", "a".repeat(257)] {
      expect analyst().post("/disputes", new_dispute(board)).text_at("field") == "board"
    }

    expect analyst().post("/disputes", new_dispute("a".repeat(256))).status() == 201
    expect analyst().post("/disputes", new_dispute("a", "red")).status() == 400
  })
}

test "a title has 1 to 200 characters" {
  with_server(() => {
    for (size, status) in [(200, 201), (201, 400), (0, 400)] {
      body = new_dispute("a", title: "é".repeat(size))
      expect analyst().post("/disputes", body).status() == status
    }
  })
}

test "a new dispute is open, and needs only its own position" {
  with_server(() => {
    shown = enrolled("ami").get(opened("W31:B20", "black"))
    expect shown.text_at("board") == "W31:B20" and shown.text_at("to_move") == "black"
    expect shown.text_at("status") == "open" and shown.text_at("opened_by") == "awa"
    expect shown.int_at("proof_number") == 1 and shown.int_at("open_needed") == 1
    expect analyst().get("/disputes/nothing").status() == 404
  })
}

test "a dispute is about the side that the analyst named, whoever is to move" {
  with_server(() => {
    ami = enrolled("ami")
    for (to_move, winner, status) in [
      ("white", "white", "open"),
      ("white", "black", "open"),
      ("black", "white", "not_won"),
      ("black", "black", "won"),
    ] {
      dispute = opened("root", to_move, winner)
      expect analyst().get(dispute).text_at("winner") == winner
      _ = answer(ami, dispute, 0, successors(["a", "b"]))
      _ = answer(ami, dispute, 1, verdict("black_wins"))
      expect standing(dispute).0 == status
    }
  })
}

test "disputes are listed in pages, oldest first" {
  with_server(() => {
    for board in ["a", "b", "c"] { _ = opened(board) }
    first = analyst().get("/disputes?limit=2")
    expect first.text_at("disputes.0.board") == "a" and first.int_at("disputes.size") == 2
    second = analyst().get("/disputes?limit=2&from={first.text_at("next")}")
    expect second.text_at("disputes.0.board") == "c" and second.json_at("next") == "null"
  })
}
