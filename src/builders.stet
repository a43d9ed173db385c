// The routes by which maintainers decide who may upload.
import codec
import error
import json { Json }
import tasks
import server/auth
import server/http { Request, Response }
import server/rules
import server/verbs { Verbs }
import ./access { Maintainer }
import ./names { Name }
import ./paging
import ./state { database, Builder }

pub fn add_routes(edit router: http.Router<Text>) {
  router.write("POST /builders", register)
  router.read("GET /builders", list)

  // This may have an upload to withdraw from every platform of every release. Having a time limit
  // makes `cpu` apply to each batch, and not to them all.
  router.with(http.Options { cpu: 30s, time_limit: 24h }, group => {
    group.write("DELETE /builders/:name", revoke)
  })

  // This finishes a revocation that a crash or a failure cut off.
  router.background(() => {
    while tasks.sleep(10s) is :woke {
      for name in database.state().withdrawals.all().keys() { finish_withdrawing(name) }
    }
  })
}

data NewBuilder is Json { name: Name, organization: Name }
data BuilderView is Json { name: Text, organization: Text, is_revoked: Bool }

fn view(name: Str, builder: Builder) -> BuilderView {
  BuilderView { name, organization: builder.organization, is_revoked: builder.token_hash is none }
}

fn register(caller: Maintainer, request: Request, new: NewBuilder) -> Response {
  token = auth.new_token()
  builder = Builder { organization: new.organization, token_hash: codec.hex(token.hash) }
  response = database.write(request, caller, (state, tx) => {
    access.require_maintainer(tx)
    if state.builders.has(new.name) {
      fail error.conflict("A builder already has that name.", code: "name_taken")
    }

    state.builders.insert(new.name, builder)
    http.json_of(201, view(new.name, builder))
  })

  response.with_token("token", token)
}

data BuilderPage is Json { builders: List<BuilderView>, next: Text? }

fn list(_: Maintainer, request: Request, wanted: paging.Wanted) -> BuilderPage {
  database.read(request, state => {
    page = state.builders.all().page(wanted.from, wanted.limit, (name, row) => view(name, row))
    BuilderPage { builders: page.items, next: page.next }
  })
}

// The row stays, so that the name on an old upload can't come to mean someone else.
fn revoke(caller: Maintainer, request: Request, name: Name) -> Response {
  response = database.write(request, caller, (state, tx) => {
    access.require_maintainer(tx)
    tx.allow_when_full()
    state.revoke(name)
    http.empty(204)
  })

  // Its token may have been stolen, so what it uploaded mustn't go on to confirm a file. Its late
  // uploads may be copies, so they go too.
  finish_withdrawing(name)
  response
}

// Other writes wait for a batch, and it has to fit when memory is short.
const batch_bytes = 1 << 20

fn finish_withdrawing(name: Str) {
  while database.state().withdrawals.has(name) {
    database.change(rules.no_caller(), (state, tx) => {
      tx.allow_when_full()
      state.withdraw_batch(name, batch_bytes)
    })
  }
}
