// The routes by which analysts manage members' programs.
import codec
import error
import json { Json }
import server/auth
import server/http { Request, Response }
import server/verbs { Verbs }
import ./access { Analyst }
import ./paging { PageWanted }
import ./state { database, Reason, State, Withdrawal, Worker, WorkerName }

pub fn add_routes(edit router: http.Router<Text>) {
  router.write("POST /workers", enrol)
  router.read("GET /workers", list)
  router.write("POST /workers/:name/key", give_key)
  router.write("DELETE /workers/:name/key", revoke_key)
  router.write("POST /workers/:name/withdrawal", withdraw)
}

data WorkerView is Json {
  name: Text,
  has_key: Bool,
  enrolled_by: Text,
  enrolled_at: Moment,
  withdrawal: Withdrawal?,
}

fn view(name: Str, worker: Worker) -> WorkerView {
  WorkerView {
    name,
    has_key: worker.key_hash is not none,
    enrolled_by: worker.enrolled_by,
    enrolled_at: worker.enrolled_at,
    withdrawal: worker.withdrawal,
  }
}

// What's shown of a worker says whether they have a key, and nothing about which.
pub proof fn view_hides_the_key(name: Str, worker: Worker, other_hash: Text) {
  require worker.key_hash is not none
  claim view(name, worker) == view(name, Worker { ..worker, key_hash: other_hash })
}

data NewWorker is Json { name: WorkerName }

fn enrol(analyst: Analyst, request: Request, new: NewWorker) -> Response {
  database.write(request, analyst, (state, tx) => {
    if state.workers.has(new.name) {
      fail error.conflict("that name is taken", code: "name_taken")
    }

    key = auth.new_token()
    worker = Worker { key_hash: codec.hex(key.hash), enrolled_by: tx.user_id, enrolled_at: tx.now }
    state.workers.insert(new.name, worker)
    http.json_of(201, view(new.name, worker)).with_token("key", key)
  })
}

data Workers { workers: List<WorkerView>, next: Text? }
Workers is Json { writes_null = true }

fn list(_: Analyst, request: Request, wanted: PageWanted) -> Workers {
  database.read(request, state => {
    page = state.workers.all()
      .page(wanted.from, wanted.limit, (name, worker) => some(view(name, worker)))
    Workers { workers: page.items, next: page.next }
  })
}

// For a member who has lost their key. Under a new name, they would be their own second witness.
fn give_key(analyst: Analyst, request: Request, name: WorkerName) -> Response {
  database.write(request, analyst, (state, _) => {
    var worker = not_withdrawn(state, name)
    shut_out(edit state, name)
    key = auth.new_token()
    worker.key_hash = codec.hex(key.hash)
    state.workers.put(name, worker)
    http.json_of(201, view(name, worker)).with_token("key", key)
  })
}

// For a member who has left. What they've reported still counts.
fn revoke_key(analyst: Analyst, request: Request, name: WorkerName) -> Response {
  database.write(request, analyst, (state, _) => {
    shut_out(edit state, name)
    http.empty(204)
  })
}

data NewWithdrawal is Json { reason: Reason }

// Conclusions are worked out from the reports that count, so this one row reopens whatever rested
// on the worker, in every dispute at once.
fn withdraw(analyst: Analyst, request: Request, name: WorkerName, new: NewWithdrawal) -> Response {
  database.write(request, analyst, (state, tx) => {
    shut_out(edit state, name)
    var worker = not_withdrawn(state, name)
    worker.withdrawal = Withdrawal { reason: new.reason, by: tx.user_id, at: tx.now }
    state.workers.put(name, worker)
    http.json_of(200, view(name, worker))
  })
}

fn not_withdrawn(state: State, name: Str) -> Worker {
  worker = error.found(state.workers.get(name))
  if worker.withdrawal is not none {
    fail error.conflict("that worker is already withdrawn", code: "already_withdrawn")
  }

  worker
}

fn shut_out(edit state: State, name: Str) {
  if not state.workers.update(name, worker => { worker.key_hash = none }) { fail error.not_found() }
  _ = state.claims.remove_range_by(it => it.expiry, :under(name))
}
