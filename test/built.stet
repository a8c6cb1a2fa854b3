// Helpers for the scripts, which run the built server on real sockets and files.
import exec
import json { Json }
import settings
import web

pub const analyst_token: Literal = "a-long-token-for-the-script"
pub const max_moves = 500_000
pub const widest = 256

pub data Successor is Json { move: Text, board: Text }

pub fn start(memory: Setting = "1G") -> exec.Child {
  program = settings.program("PROGRAM") else panic("PROGRAM isn't set")
  options = exec.Start {
    output: :pipe,
    settings: [
      exec.EnvVar { name: "ANALYST_TOKENS", value: "awa:{analyst_token}" },
      exec.EnvVar { name: "STET_MEMORY", value: memory },
    ],
    overrides: exec.any_environment(),
  }

  :started(server) = exec.start(program, options) else panic("the server didn't start")
  if Exec.stream(server, :output)?.next() is none { panic("the server didn't start") }
  server
}

pub fn client(take token: Text) -> web.Client {
  url = settings.url("URL") else panic("URL isn't set")
  web.Client { site: web.site(url), auth: web.bearer_from_secret(token, url) }
}

pub fn enrol(analyst: web.Client, name: Str) -> web.Client {
  enrolled = analyst.post_json<json.Tree>("/workers", json.object().put("name", name).finish())
  client(enrolled.at("key").text())
}

// Claims a position and reports on it, and returns the report's HTTP status.
pub fn answer(worker: web.Client, id: Str, at: Int, take body: Text) -> Int? {
  _ = worker.request("/disputes/{id}/positions/{at}/claim", web.Request { method: "PUT" })
  report = web.Request { method: "POST", body: :json(body) }
  worker.send("/disputes/{id}/positions/{at}/report", report).status()
}

pub fn confirm(holds: Bool, what: Str) {
  if not holds { panic("expected that {what}") }
}
