// The routes by which maintainers decide who may upload.
import codec
import error
import json { Json }
import server/auth
import server/http { Request, Response }
import server/verbs { Verbs }
import ./access { Maintainer }
import ./names { Name }
import ./state { database, Builder }

pub fn add_routes(edit router: http.Router<Text>) { router.write("POST /builders", register) }

data NewBuilder is Json { name: Name, organization: Name }
data BuilderView is Json { name: Text, organization: Text, is_revoked: Bool }

fn view(name: Str, builder: Builder) -> BuilderView {
  BuilderView { name, organization: builder.organization, is_revoked: builder.token_hash is none }
}

fn register(caller: Maintainer, request: Request, new: NewBuilder) -> Response {
  token = auth.new_token()
  builder = Builder { organization: new.organization, token_hash: codec.hex(token.hash) }
  response = database.write(request, caller, (state, _) => {
    if state.builders.has(new.name) {
      fail error.conflict("A builder already has that name.", code: "name_taken")
    }

    state.builders.insert(new.name, builder)
    http.json_of(201, view(new.name, builder))
  })

  response.with_token("token", token)
}
