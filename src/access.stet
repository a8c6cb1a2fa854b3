// Who is calling. Analysts' tokens come from a setting, and workers' keys from the store.
import codec
import error
import server/auth
import server/config
import server/http
import server/saved_state { Tx }
import server/verbs
import ./state { analyst_role, database, worker_id }

pub type Analyst = http.Staff<Text>

// A member's program. An analyst isn't one, so every report has a worker who can be withdrawn.
pub check WorkerCaller { pub readonly by: http.SignedIn<Text> }

pub WorkerCaller is verbs.Caller<Text> {
  checks = ["worker"]

  fn admit(take by: http.SignedIn<Text>, _given: (), edit _tx: verbs.NoDatabase) -> WorkerCaller {
    if by.role >= analyst_role { fail error.forbidden("only a worker may do this") }
    WorkerCaller { by }
  }
}

pub fn WorkerCaller.name(self) -> Text { name_in(@by.id) }

// The worker who is making a change, in a route that takes a WorkerCaller.
pub fn worker_name(tx: Tx) -> Text {
  claim worker_id(result) == tx.user_id

  name_in(tx.user_id)
}

fn name_in(user_id: Str) -> Text {
  user_id.strip_prefix("worker:") else panic("sign_in gave a worker this id")
}

pub fn sign_in(analysts: config.Tokens, request: http.SignInRequest) -> auth.SignIn<Text> {
  if auth.verify_token(request.bearer(), analysts) is some(proof) {
    return auth.by_proof(proof, analyst_role)
  }

  auth.by_hash(request.bearer(), hash => {
    (name, _) = database.state().workers.find(it => it.key, codec.hex(hash)) else return :unknown
    :found(worker_id(name), 0)
  })
}
