// Who is calling, and what they may do.
import server/auth
import server/config
import server/http
import server/verbs

pub const engineer = 2

pub type Engineer = verbs.HasRole<Text, engineer>

pub fn sign_in(engineers: config.Tokens, request: http.SignInRequest) -> auth.SignIn<Text> {
  auth.by_proof(auth.verify_token(request.bearer(), engineers), engineer)
}
