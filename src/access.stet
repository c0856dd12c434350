// Who is calling, and what they may do. Engineers' tokens come from a setting, and engineers issue
// the keys of scientists and stage controllers.
import codec
import error
import server/auth
import server/config
import server/http
import server/verbs
import ./state { database }

pub const controller = 0
pub const scientist = 1
pub const engineer = 2

pub type Engineer = verbs.HasRole<Text, engineer>
pub type Scientist = verbs.HasRole<Text, scientist>  // An engineer may do all that they may.

// The controller of the stage that's named in the path. Not even an engineer may stand in for it.
pub check Controller { pub caller: http.SignedIn<Text>, pub stage: Text }

data StagePath { name: Text }

pub Controller is verbs.Caller<Text> {
  checks = ["controller of this stage"]

  fn admit(
    take by: http.SignedIn<Text>,
    given: StagePath,
    edit _tx: verbs.NoDatabase,
  ) -> Controller {
    refuse_unless_controller(given.name, by.id, by.role)
    Controller { caller: by, stage: given.name }
  }
}

pub fn refuse_unless_controller(stage: Str, caller_id: Str, role: Int) {
  if not is_controller_of(stage, caller_id, role) { fail error.forbidden() }
}

pub fn is_controller_of(stage: Str, caller_id: Str, role: Int) -> Bool {
  role == controller and caller_id == "controller:{stage}"
}

pub fn is_engineer(role: Int) -> Bool { role == engineer }

pub fn sign_in(engineers: config.Tokens, request: http.SignInRequest) -> auth.SignIn<Text> {
  if auth.verify_token(request.bearer(), engineers) is some(proof) {
    return auth.by_proof(proof, engineer)
  }

  auth.by_hash(request.bearer(), hash => {
    match database.state().holder_of(codec.hex(hash)) {
      some(:scientist(name)) => :found("scientist:{name}", scientist)
      some(:controller(stage)) => :found("controller:{stage}", controller)
      none => :unknown
    }
  })
}
