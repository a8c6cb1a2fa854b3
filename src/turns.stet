// Going over a large dispute takes tens of megabytes, so requests take turns at it. A turn goes
// first to the caller who has the least under way, so one busy program can't shut out the rest.
import error
import server/http { Options, Request }
import server/slots
import ./state { database, State }

// What all requests together may use, which is enough for four on the largest tree.
const max_bytes = 256 << 20

// A list of many large disputes keeps its turn for seconds, so some is always left for others.
const max_bytes_per_caller = max_bytes / 2

// This leaves time for the work itself within a request's 30 s.
const max_wait = 20s

// For each route that calls `read`. A busy server stops a request that has used 250 ms of CPU time
// in all, unless its route has a time limit of its own.
pub const route_options = Options { time_limit: 30s }

// About what it takes to work out a dispute.
fn bytes_needed(state: State, id: Str) -> Size {
  64 * (state.positions.count_under(id) + state.moves_in_use(id))
}

// Runs `f`, which may go over each of these disputes, one at a time. Fails with 503 if the wait for
// a turn is too long.
pub fn read<T: Copy + Owned>(
  request: Request,
  ids: [Text],
  f: pure fn(State) -> T fails error.Error,
) -> T {
  bytes = ids.map(id => bytes_needed(database.state(), id)).max() else 0
  in_turn(bytes, () => database.read(request, f))
}

fn in_turn<T>(bytes: Size, f: fn() -> T fails error.Error) -> T {
  slots.run_when_free_by_size("disputes", bytes, max_bytes, max_wait, max_bytes_per_caller, f)
    else fail error.unavailable("too many requests are waiting for a turn", code: "busy")
}
