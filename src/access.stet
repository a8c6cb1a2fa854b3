// Who is calling. Analysts' tokens come from a setting.
import server/auth
import server/config
import server/http
import ./state { analyst_role }

pub type Analyst = http.Staff<Text>

pub fn sign_in(analysts: config.Tokens, request: http.SignInRequest) -> auth.SignIn<Text> {
  auth.by_proof(auth.verify_token(request.bearer(), analysts), analyst_role)
}
