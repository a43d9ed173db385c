// Who is calling. Maintainers' tokens come from a setting, builders' are issued when they're
// registered, and users need none.
import codec
import error
import server/auth
import server/config
import server/http
import server/saved_state { Tx }
import server/verbs
import ./state { builder_id, builder_role, database, maintainer_role }

pub type Maintainer = http.Staff<Text>

// A registered builder. A maintainer isn't one, since it belongs to no organization.
pub check Uploader { pub readonly by: http.SignedIn<Text> }

pub Uploader is verbs.Caller<Text> {
  checks = ["builder"]
  fn admit(take by: http.SignedIn<Text>, _given: (), edit _tx: verbs.NoDatabase) -> Uploader {
    if by.role != builder_role { fail error.forbidden() }
    Uploader { by }
  }
}

// A change asks these who it's for, since the proofs of `State.rules` can't see its route's caller.
pub fn require_maintainer(tx: Tx) {
  claim succeeds == (tx.role == maintainer_role)

  if tx.role != maintainer_role { fail error.forbidden() }
}

pub fn builder_name(tx: Tx) -> Text {
  tx.user_id.strip_prefix(builder_id("")) else fail error.forbidden()
}

pub fn sign_in(maintainers: config.Tokens, request: http.SignInRequest) -> auth.SignIn<Text> {
  if auth.verify_token(request.bearer(), maintainers) is some(maintainer) {
    return auth.by_proof(maintainer, maintainer_role)
  }

  auth.by_hash(request.bearer(), hash => {
    found = database.state().builders.find(it => it.token_hash, codec.hex(hash))
    (name, _) = found else return :unknown
    :found(builder_id(name), builder_role)
  })
}
