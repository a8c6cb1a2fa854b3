// Work takes no time in a scene, so this server has one more route, which stands for a request on
// a large dispute. It takes a real turn, and sleeps through it.
import tasks
import server/config
import server/http { SignedIn }
import server/saved_state
import server/scenarios { TestClient, wait }
import server/verbs { Verbs }
import ./access
import ./claims
import ./disputes
import ./positions
import ./scenes { analyst, analysts_setting, enrolled, opened }
import ./state { analyst_role }
import ./workers

with scenarios

data Work is http.Query { bytes: Size, seconds: Int }

fn work_slowly(_: SignedIn<Text>, work: Work) {
  in_turn(work.bytes, () => { _ = tasks.sleep(Duration.from_seconds(work.seconds)) })
}

fn add_routes(edit router: http.Router<Text>) {
  claims.add_routes(edit router)
  disputes.add_routes(edit router)
  positions.add_routes(edit router)
  workers.add_routes(edit router)
  router.read("GET /slow-work", work_slowly)
}

fn main() {
  analysts = config.tokens_from_env("ANALYST_TOKENS")
  with saved_state.Store = database.open(), slots.Slots = slots.SlotTable.new() {
    http.serve(
      "127.0.0.1",
      scenarios.port,
      http.Config { staff_role: analyst_role },
      request => access.sign_in(analysts, request),
      http.coded_errors,
      add_routes,
      store: database.upkeep(),
    )
  }
}

fn with_slow_server(scene: fn()) { scenarios.run(main, settings: [analysts_setting], scene) }

fn take_turn(caller: TestClient, bytes: Size, time: Duration) {
  expect caller.with_timeout(1m).get("/slow-work?bytes={bytes}&seconds={time.seconds()}").status()
    == 204
}

// Has four other callers hold every turn for `time`. A second in, it sends a request, and returns
// the reply and how long that took.
fn ask_while_turns_are_held(
  time: Duration,
  ask: concurrent fn() -> scenarios.Reply,
) -> (scenarios.Reply, Duration) {
  others = List.filled_by(4, i => enrolled("w{i}"))
  tasks.all(
    () => tasks.map(others, other => take_turn(other, max_bytes / 4, time)),
    () => {
      wait(1s)
      start = Clock.monotonic()
      (ask(), Clock.monotonic() - start)
    },
  ).1
}

test "a request that has waited 20 s for its turn gets 503 busy, and can be sent again" {
  with_slow_server(() => {
    bamba = enrolled("bamba").with_timeout(1m).with_header("idempotency-key", "k")
    dispute = opened("root")
    (reply, waited) = ask_while_turns_are_held(25s, () => bamba.post("{dispute}/claims", ""))
    expect reply.status() == 503 and reply.text_at("error") == "busy"
    expect 20s <= waited < 21s
    expect analyst().get("{dispute}/positions/0").json_at("held_by") == "null"

    again = bamba.post("{dispute}/claims", "")
    expect again.status() == 200 and again.int_at("claims.0.position") == 0
  })
}

test "a request whose turn comes within 20 s is served" {
  with_slow_server(() => {
    (bamba, dispute) = (enrolled("bamba").with_timeout(1m), opened("root"))
    (reply, waited) = ask_while_turns_are_held(20s, () => bamba.post("{dispute}/claims", ""))
    expect reply.int_at("claims.0.position") == 0 and 18s < waited < 20s
  })
}

// Eight turns of any of these sizes leave no room for a ninth. They run from about the least that
// a dispute with all its moves can take to the most.
test "one caller's requests don't keep another's from starting" {
  bytes: Size = each(32_000_000, 64_000_000, max_bytes / 4, 96_000_000)
  with_slow_server(() => {
    (ami, bamba, dispute) = (enrolled("ami"), enrolled("bamba"), opened("root"))
    _ = tasks.all(
      () => tasks.map_index(8, _ => take_turn(ami, bytes, 2s)),
      () => {
        wait(1s)
        start = Clock.monotonic()
        expect bamba.post("{dispute}/claims", "").int_at("claims.0.position") == 0
        take_turn(bamba, bytes, 0s)

        // The first of Ami's turns has almost a second left.
        expect Clock.monotonic() - start < 500ms
      },
    )
  })
}
