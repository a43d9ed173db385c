// Who is calling. Maintainers' tokens come from a setting, builders' are issued when they're
// registered, and users need none.
import codec
import server/auth
import server/config
import server/http
import ./state { builder_id, builder_role, database, maintainer_role }

pub type Maintainer = http.Staff<Text>

pub fn sign_in(maintainers: config.Tokens, request: http.SignInRequest) -> auth.SignIn<Text> {
  if auth.verify_token(request.bearer(), maintainers) is some(maintainer) {
    return auth.by_proof(maintainer, maintainer_role)
  }

  auth.by_hash(request.bearer(), hash => {
    found = database.state().builders.find(it => it.token_hash, codec.hex(hash))
    (name, _) = found else return :unknown
    :found(builder_id(name), builder_role)
  })
}
