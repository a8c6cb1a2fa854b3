import server/scenarios { anonymous }
import ./scenes { analyst, new_dispute, with_server }

with scenarios

test "an analyst opens a dispute, and a stranger can't" {
  with_server(() => {
    expect analyst().post("/disputes", new_dispute("W31:B20")).status() == 201
    expect anonymous().post("/disputes", new_dispute("W31:B20")).status() == 401
  })
}

test "a board has one spelling, and a side is white or black" {
  with_server(() => {
    for board in ["", "W31 :B20", "é", "a".repeat(257)] {
      expect analyst().post("/disputes", new_dispute(board)).text_at("field") == "board"
    }

    expect analyst().post("/disputes", new_dispute("a".repeat(256))).status() == 201
    expect analyst().post("/disputes", new_dispute("a", "red")).status() == 400
  })
}
