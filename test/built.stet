// Helpers for the scripts, which run the built server on real sockets and files.
import exec
import json { Json }
import settings
import web

pub const analyst_token: Literal = "a-long-token-for-the-script"
pub const max_moves = 500_000
pub const widest = 256

pub data Successor is Json { move: Text, board: Text }

pub fn start(memory: Setting = "1G") -> exec.Child {
  program = settings.program("PROGRAM") else panic("PROGRAM isn't set")
  options = exec.Start {
    output: :pipe,
    settings: [
      exec.EnvVar { name: "ANALYST_TOKENS", value: "awa:{analyst_token}" },
      exec.EnvVar { name: "STET_MEMORY", value: memory },
    ],
    overrides: exec.any_environment(),
  }

  :started(server) = exec.start(program, options) else panic("the server didn't start")
  if Exec.stream(server, :output)?.next() is none { panic("the server didn't start") }
  server
}

pub fn stop(take server: exec.Child) {
  confirm(exec.stop(server, :term, 30s) is :exited(0), "the server stops cleanly")
}

pub fn client(take token: Text) -> web.Client {
  url = settings.url("URL") else panic("URL isn't set")
  web.Client { site: web.site(url), auth: web.bearer_from_secret(token, url) }
}

pub fn enrol(analyst: web.Client, name: Str) -> web.Client {
  enrolled = analyst.post_json<json.Tree>("/workers", json.object().put("name", name).finish())
  client(enrolled.at("key").text())
}

pub fn withdraw(analyst: web.Client, name: Str) {
  _ = analyst.post_json<json.Tree>("/workers/{name}/withdrawal", `{"reason":"It made moves up."}`)
}

// Asks whether White wins from this board, and returns the dispute's id.
pub fn open_dispute(analyst: web.Client, board: Str, to_move: Str = "white") -> Text {
  dispute = json.object()
    .put("title", "Largest")
    .put("board", board)
    .put("to_move", to_move)
    .put("winner", "white")
    .finish()
  analyst.post_json<json.Tree>("/disputes", dispute).at("id").text()
}

// Sends a request again for as long as the server is busy, and returns the HTTP status.
pub fn send_until_served(caller: web.Client, path: Url, request: web.Request) -> Int? {
  loop {
    sent = caller.send(path, web.Request { ..request, timeout: 1m })
    is_busy = sent is :response(reply) and reply.status == 503 and reply.body.contains(`"busy"`)
    if not is_busy { return sent.status() }
  }
}

// Returns the HTTP status.
pub fn set_witnesses(analyst: web.Client, id: Str, witnesses: Int) -> Int? {
  body = json.object().put("witnesses", witnesses).finish()
  request = web.Request { method: "PUT", body: :json(body) }
  send_until_served(analyst, "/disputes/{id}/witnesses", request)
}

data Given is Json { position: Int }
data Work is Json { claims: List<Given> }

// Asks for work, and returns the positions that are handed out.
pub fn ask(worker: web.Client, id: Str, count: Int = 1) -> List<Int> {
  work = worker.post_json<Work>("/disputes/{id}/claims?count={count}", `{}`)
  work.claims.map(given => given.position)
}

// The body of a report that lists these moves.
pub fn listing(moves: [Successor]) -> Text { json.object().put("successors", moves).finish() }

// Claims a position and reports on it, and returns the report's HTTP status.
pub fn answer(worker: web.Client, id: Str, at: Int, take body: Text) -> Int? {
  _ = worker.request("/disputes/{id}/positions/{at}/claim", web.Request { method: "PUT" })
  report = web.Request { method: "POST", body: :json(body) }
  worker.send("/disputes/{id}/positions/{at}/report", report).status()
}

pub data Step is Json { position: Int, supplied_by: List<Text> }
pub data ProofPage is Json { size: Int, positions: List<Step>, next: Text? }

pub fn confirm(holds: Bool, what: Str) {
  if not holds { panic("expected that {what}") }
}
