// The routes by which maintainers register and list the builders that may upload.
import codec
import error
import json { Json }
import server/auth
import server/http { Request, Response }
import server/verbs { Verbs }
import ./access { Maintainer }
import ./names { Name }
import ./paging
import ./state { database, Builder }

pub fn add_routes(edit router: http.Router<Text>) {
  router.write("POST /builders", register)
  router.read("GET /builders", list)
}

data NewBuilder is Json { name: Name, organization: Name }
data BuilderView is Json { name: Text, organization: Text, is_revoked: Bool }

fn view(name: Str, builder: Builder) -> BuilderView {
  BuilderView { name, organization: builder.organization, is_revoked: builder.token_hash is none }
}

fn register(caller: Maintainer, request: Request, new: NewBuilder) -> Response {
  token = auth.new_token()
  builder = Builder { organization: new.organization, token_hash: codec.hex(token.hash) }
  response = database.write(request, caller, (state, tx) => {
    access.require_maintainer(tx)
    if state.builders.has(new.name) {
      fail error.conflict("A builder already has that name.", code: "name_taken")
    }

    state.builders.insert(new.name, builder)
    http.json_of(201, view(new.name, builder))
  })

  response.with_token("token", token)
}

data BuilderPage is Json { builders: List<BuilderView>, next: Text? }

fn list(_: Maintainer, request: Request, wanted: paging.PageQuery) -> BuilderPage {
  database.read(request, state => {
    page = state.builders.all().page(wanted.from, wanted.limit, (name, row) => view(name, row))
    BuilderPage { builders: page.items, next: page.next }
  })
}
