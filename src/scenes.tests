// Helpers for tests that run the real server on a simulated network, disk and clock.
import json
import tasks
import server/scenarios { Reply, TestClient, as_user, set_disk_fault, wait }
import ./main

const analyst_token = "a-long-token-for-the-tests"

pub const analysts_setting = "ANALYST_TOKENS=awa:{analyst_token}"

pub fn with_server(scene: fn()) {
  scenarios.run(main.main, settings: [analysts_setting], scene)
}

pub fn analyst() -> TestClient {
  as_user("awa").with_header("authorization", "Bearer {analyst_token}")
}

pub fn enrolled(name: Str) -> TestClient {
  reply = analyst().post("/workers", json.object().put("name", name).finish())
  as_user(name).with_login(reply, token_at: "key")
}

pub fn replace_key(name: Str) -> Reply { analyst().post("/workers/{name}/key", "") }

// Gives a worker a new key, and signs in with it.
pub fn rekeyed(name: Str) -> TestClient {
  reply = replace_key(name)
  expect reply.status() == 201
  as_user(name).with_login(reply, token_at: "key")
}

// The body that asks whether `winner` wins from this board.
pub fn new_dispute(
  board: Str,
  to_move: Str = "white",
  winner: Str = "white",
  title: Str = "Dakar 1961",
) -> Text {
  json.object()
    .put("title", title)
    .put("board", board)
    .put("to_move", to_move)
    .put("winner", winner)
    .finish()
}

// Opens a dispute, and returns its path.
pub fn opened(board: Str, to_move: Str = "white", winner: Str = "white") -> Text {
  "/disputes/{analyst().post("/disputes", new_dispute(board, to_move, winner)).text_at("id")}"
}

// A dispute's status, and its proof number as JSON.
pub fn standing(dispute: Str) -> (Text, Text) {
  shown = analyst().get(dispute)
  (shown.text_at("status"), shown.json_at("proof_number"))
}

// A dispute's contested positions, as JSON.
pub fn contested(dispute: Str) -> Text { analyst().get(dispute).json_at("contested") }

pub fn verdict(name: Str) -> Text { json.object().put("verdict", name).finish() }

data Successor is json.Json { move: Text, board: Text }

// Takes each move's name and the board that it reaches.
pub fn named_successors(moves: [(Text, Text)]) -> Text {
  json.object().put("successors", moves.map(((move, board)) => Successor { move, board })).finish()
}

// Each move's name is `prefix` and the board that it reaches.
pub fn successors(boards: [Text], prefix: Str = "to") -> Text {
  named_successors(boards.map(board => ("{prefix} {board}", copy board)))
}

pub fn claim_by_number(worker: TestClient, dispute: Str, at: Int) -> Reply {
  worker.put("{dispute}/positions/{at}/claim", "")
}

pub fn send_report(worker: TestClient, dispute: Str, at: Int, body: Str) -> Reply {
  worker.post("{dispute}/positions/{at}/report", body)
}

// Reports on a position that the worker has claimed, and expects that to be accepted.
pub fn report(worker: TestClient, dispute: Str, at: Int, body: Str) {
  expect send_report(worker, dispute, at, body).status() == 201
}

// Claims a position by its number, and reports on it.
pub fn answer(worker: TestClient, dispute: Str, at: Int, body: Str) -> Reply {
  expect claim_by_number(worker, dispute, at).status() == 200
  send_report(worker, dispute, at, body)
}

pub fn withdraw_worker(name: Str, reason: Str = "It misses backward captures.") -> Reply {
  analyst().post("/workers/{name}/withdrawal", json.object().put("reason", reason).finish())
}

pub fn set_witnesses(dispute: Str, witnesses: Int) -> Reply {
  analyst().put("{dispute}/witnesses", json.object().put("witnesses", witnesses).finish())
}

// Black is to move, and Ami lists two defences, and says that White wins after both.
pub fn small_proof(ami: TestClient) -> Text {
  dispute = opened("root", "black")
  _ = answer(ami, dispute, 0, successors(["a", "b"]))
  for at in [1, 2] { _ = answer(ami, dispute, at, verdict("white_wins")) }
  dispute
}

// White wins by "good", to which Black has only "reply". Bamba and Coumba both judged that.
pub fn won_dispute() -> Text {
  (ami, dispute) = (enrolled("ami"), opened("root"))
  _ = answer(ami, dispute, 0, successors(["bad", "good"]))
  _ = answer(ami, dispute, 1, verdict("draw"))
  _ = answer(ami, dispute, 2, successors(["reply"]))
  for name in ["bamba", "coumba"] {
    _ = answer(enrolled(name), dispute, 3, verdict("white_wins"))
  }

  dispute
}

// A dispute's status, whether it's confirmed, and `unchecked` as JSON.
pub fn support(dispute: Str) -> (Text, Bool, Text) {
  shown = analyst().get(dispute)
  (shown.text_at("status"), shown.json_at("is_confirmed") == "true", shown.json_at("unchecked"))
}

pub fn is_conflict(reply: Reply, code: Str) -> Bool {
  reply.status() == 409 and reply.text_at("error") == code
}

// The positions in one of a reply's lists.
pub fn positions_in(reply: Reply, list: Str) -> List<Int> {
  List.filled_by(reply.int_at("{list}.size"), i => reply.int_at("{list}.{i}.position"))
}

// Asks for work, and returns the positions that are handed out.
pub fn ask(worker: TestClient, dispute: Str, count: Int = 1) -> List<Int> {
  positions_in(worker.post("{dispute}/claims?count={count}", ""), "claims")
}

// Returns what `worker` is handed if `change` is saved after its request is ranked. The ranking
// can't see the change, since a read sees only what has been saved.
pub fn ask_during(worker: TestClient, dispute: Str, change: concurrent fn()) -> List<Int> {
  before = queued(dispute)
  set_disk_fault(:slow(2s))
  tasks.all(change, () => {
    wait(1s)
    expect queued(dispute) == before
    ask(worker, dispute)
  }).1
}

pub fn give_back(worker: TestClient, dispute: Str, at: Int) {
  expect worker.delete("{dispute}/positions/{at}/claim").status() == 204
}

pub fn queued(dispute: Str) -> List<Int> { positions_in(analyst().get("{dispute}/queue"), "queue") }

// Each position in the queue, and whether it's a check.
pub fn jobs(dispute: Str) -> List<(Int, Bool)> {
  queue = analyst().get("{dispute}/queue")
  List.filled_by(queue.int_at("queue.size"), i => {
    (queue.int_at("queue.{i}.position"), queue.json_at("queue.{i}.is_check") == "true")
  })
}

pub fn proof_steps(dispute: Str, start: Int = 0) -> List<Int> {
  positions_in(analyst().get("{dispute}/proof?position={start}"), "positions")
}

// Who supplied the first step of a dispute's proof, as JSON.
pub fn first_suppliers(dispute: Str) -> Text {
  analyst().get("{dispute}/proof").json_at("positions.0.supplied_by")
}
