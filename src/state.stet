// The stored data, and the rules that every change to it has to follow.
import error
import server/saved_state { Tx }
import server/store
import ./agreement { Tally }
import ./names { Name }

pub const builder_role = 1
pub const maintainer_role = 2

pub data Builder {
  organization: Name,
  token_hash: Text?,  // This is none once the builder has been revoked.
}

// A builder's id as a caller, which the prefix keeps apart from a maintainer's name.
pub fn builder_id(name: Str) -> Text { "builder:{name}" }

pub data BuilderIndexes { token_hash: store.Index<Text> }

BuilderIndexes is store.Indexes<Text, Builder> {
  fn add_keys(edit self, _name: Text, builder: Builder) {
    if builder.token_hash is some(hash) { @token_hash.add_unique(hash) }
  }
}

// Says which published source to build, such as a repository and a commit.
pub type Source = Text
  where not it.is_blank() and it.size <= 2_000, "must be 1 to 2,000 bytes, and not blank"

pub data Release { source: Source, declared_at: Moment }
pub data ReleaseIndexes { declared_at: store.Index<Moment> }

ReleaseIndexes is store.Indexes<Text, Release> {
  fn add_keys(edit self, _version: Text, release: Release) { @declared_at.add(release.declared_at) }
}

// A version and a platform, which together should have one file.
pub type Target = (Text, Text)

pub type State {
  pub builders: store.Table<Text, Builder, store.InMemory, BuilderIndexes> = store.Table(),
  pub releases: store.Table<Text, Release, store.InMemory, ReleaseIndexes> = store.Table(),
  pub tallies: store.Table<Target, Tally> = store.Table(),
}

pub State is store.Tables

pub const database = saved_state.Database<State>.new()

pub State is saved_state.Stored {
  // A builder may be revoked after its request has signed in, as during a long upload.
  fn check_caller(self, user: saved_state.AppUser, _now: Moment) {
    hash = user.key_hash else return
    if @builders.find(it => it.token_hash, hash) is none { fail error.new(401, code: "revoked") }
  }

  fn rules(before: State, after: State, edit tx: Tx) {
    State { builders, releases, tallies: _ } = after

    by_maintainer = tx.role == maintainer_role
    only_maintainers = builders.all_changes(before.builders, (_, _, _) => by_maintainer)
    tx.guard_rule("only a maintainer changes the builders", only_maintainers)

    // A builder that moved could be counted for two organizations.
    stays_put = builders.all_changes(before.builders, (_, was, now) => {
      was is none or was?.organization == now?.organization
    })

    tx.guard_rule("a builder keeps its organization", stays_put)

    // Builders vouched for the source as it was declared, so a release is never edited.
    declared = releases.all_changes(before.releases, (_, was, now) => {
      by_maintainer and (was is none or now is none)
    })

    tx.guard_rule("a release stays as a maintainer declared it", declared)
  }
}
