// The stored data, and the rules that every change to it has to follow.
import error
import server/saved_state { Tx }
import server/store
import ./names { Name }

pub const builder_role = 1
pub const maintainer_role = 2

pub data Builder {
  organization: Name,
  token_hash: Text?,  // This is none once the builder has been revoked.
}

// A builder's id as a caller, which the prefix keeps apart from a maintainer's name.
pub fn builder_id(name: Str) -> Text { "builder:{name}" }

pub data BuilderIndexes { token_hash: store.Index<Text> }

BuilderIndexes is store.Indexes<Text, Builder> {
  fn add_keys(edit self, _name: Text, builder: Builder) {
    if builder.token_hash is some(hash) { @token_hash.add_unique(hash) }
  }
}

pub type State {
  pub builders: store.Table<Text, Builder, store.InMemory, BuilderIndexes> = store.Table(),
}

pub State is store.Tables

pub const database = saved_state.Database<State>.new()

pub State is saved_state.Stored {
  // A builder may be revoked after its request has signed in, as during a long upload.
  fn check_caller(self, user: saved_state.AppUser, _now: Moment) {
    hash = user.key_hash else return
    if @builders.find(it => it.token_hash, hash) is none { fail error.new(401, code: "revoked") }
  }

  fn rules(before: State, after: State, edit tx: Tx) {
    State { builders } = after

    by_maintainer = tx.role == maintainer_role
    only_maintainers = builders.all_changes(before.builders, (_, _, _) => by_maintainer)
    tx.guard_rule("only a maintainer changes the builders", only_maintainers)

    // A builder that moved could be counted for two organizations.
    stays_put = builders.all_changes(before.builders, (_, was, now) => {
      was is none or was?.organization == now?.organization
    })

    tx.guard_rule("a builder keeps its organization", stays_put)
  }
}
