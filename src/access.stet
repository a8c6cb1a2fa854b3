// Who is calling. Analysts' tokens come from a setting, and workers' keys from the store.
import codec
import server/auth
import server/config
import server/http
import ./state { analyst_role, database, worker_id }

pub type Analyst = http.Staff<Text>

pub fn sign_in(analysts: config.Tokens, request: http.SignInRequest) -> auth.SignIn<Text> {
  if auth.verify_token(request.bearer(), analysts) is some(proof) {
    return auth.by_proof(proof, analyst_role)
  }

  auth.by_hash(request.bearer(), hash => {
    (name, _) = database.state().workers.find(it => it.key, codec.hex(hash)) else return :unknown
    :found(worker_id(name), 0)
  })
}
