// The routes by which maintainers decide who may upload.
import codec
import error
import json { Json }
import server/auth
import server/http { Request, Response }
import server/verbs { Verbs }
import ./access { Maintainer }
import ./names { Name }
import ./paging
import ./state { database, Builder }

pub fn add_routes(edit router: http.Router<Text>) {
  router.write("POST /builders", register)
  router.read("GET /builders", list)

  // This may have an upload to withdraw from every platform of every release. Other writes wait for
  // it, so that none of those can confirm a file meanwhile.
  router.with(http.Options { cpu: 30s }, group => group.write("DELETE /builders/:name", revoke))
}

data NewBuilder is Json { name: Name, organization: Name }
data BuilderView is Json { name: Text, organization: Text, is_revoked: Bool }

fn view(name: Str, builder: Builder) -> BuilderView {
  BuilderView { name, organization: builder.organization, is_revoked: builder.token_hash is none }
}

fn register(caller: Maintainer, request: Request, new: NewBuilder) -> Response {
  token = auth.new_token()
  builder = Builder { organization: new.organization, token_hash: codec.hex(token.hash) }
  response = database.write(request, caller, (state, tx) => {
    access.require_maintainer(tx)
    if state.builders.has(new.name) {
      fail error.conflict("A builder already has that name.", code: "name_taken")
    }

    state.builders.insert(new.name, builder)
    http.json_of(201, view(new.name, builder))
  })

  response.with_token("token", token)
}

data BuilderPage is Json { builders: List<BuilderView>, next: Text? }

fn list(_: Maintainer, request: Request, wanted: paging.Wanted) -> BuilderPage {
  database.read(request, state => {
    page = state.builders.all().page(wanted.from, wanted.limit, (name, row) => view(name, row))
    BuilderPage { builders: page.items, next: page.next }
  })
}

// The row stays, so that the name on an old upload can't come to mean someone else.
fn revoke(caller: Maintainer, request: Request, name: Name) -> Response {
  database.write(request, caller, (state, tx) => {
    access.require_maintainer(tx)
    tx.allow_when_full()
    if not state.builders.update(name, builder => { builder.token_hash = none }) {
      fail error.not_found()
    }

    // Its token may have been stolen, so what it uploaded mustn't go on to confirm a file. Its late
    // uploads may be copies, so they go too.
    state.withdraw_uploads(name)
    http.empty(204)
  })
}
