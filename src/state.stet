// The stored data, and the rules that every change to it has to follow.
import server/saved_state { Tx }
import server/store
import ./names { Name }

pub const maintainer_role = 2

pub data Builder {
  organization: Name,
  token_hash: Text?,  // This is none once the builder has been revoked.
}

pub type State { pub builders: store.Table<Text, Builder> = store.Table() }
pub State is store.Tables

pub const database = saved_state.Database<State>.new()

pub State is saved_state.Stored {
  fn rules(before: State, after: State, edit tx: Tx) {
    State { builders } = after

    by_maintainer = tx.role == maintainer_role
    only_maintainers = builders.all_changes(before.builders, (_, _, _) => by_maintainer)
    tx.guard_rule("only a maintainer changes the builders", only_maintainers)

    // A builder that moved could be counted for two organizations.
    stays_put = builders.all_changes(before.builders, (_, was, now) => {
      was is none or was?.organization == now?.organization
    })

    tx.guard_rule("a builder keeps its organization", stays_put)
  }
}
