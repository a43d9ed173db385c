// Who is calling. Maintainers' tokens come from a setting, and users need none.
import server/auth
import server/config
import server/http
import ./state { maintainer_role }

pub type Maintainer = http.Staff<Text>

pub fn sign_in(maintainers: config.Tokens, request: http.SignInRequest) -> auth.SignIn<Text> {
  auth.by_proof(auth.verify_token(request.bearer(), maintainers), maintainer_role)
}
