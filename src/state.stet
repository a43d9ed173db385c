// The stored data, and the rules that every change to it has to follow.
import error
import server/saved_state { Tx }
import server/store
import ./agreement { Required, Tally, Vote }
import ./environments { Environment }
import ./names { Name }
import ./stored_files { File }

pub const builder_role = 1
pub const maintainer_role = 2

pub data Builder {
  organization: Name,
  token_hash: Text?,  // This is none once the builder has been revoked.
}

// A builder's id as a caller, which the prefix keeps apart from a maintainer's name.
pub fn builder_id(name: Str) -> Text { "builder:{name}" }

pub data BuilderIndexes { token_hash: store.Index<Text> }

BuilderIndexes is store.Indexes<Text, Builder> {
  fn add_keys(edit self, _name: Text, builder: Builder) {
    if builder.token_hash is some(hash) { @token_hash.add_unique(hash) }
  }
}

// Says which published source to build, such as a repository and a commit.
pub type Source = Text
  where not it.is_blank() and it.size <= 2_000, "must be 1 to 2,000 bytes, and not blank"

pub data Release { source: Source, declared_at: Moment }
pub data ReleaseIndexes { declared_at: store.Index<Moment> }

ReleaseIndexes is store.Indexes<Text, Release> {
  fn add_keys(edit self, _version: Text, release: Release) { @declared_at.add(release.declared_at) }
}

// A version and a platform, which together should have one file.
pub type Target = (Text, Text)

// These keys are flat, so that a walk can take the rows under a version or under a target.
pub type FileKey = (Text, Text, Text)
pub type BuildKey = (Text, Text, Text)

pub fn file_key(target: Target, sha256: Str) -> FileKey {
  claim target_of(result) == target and sha256_of(result) == sha256

  (target.0, target.1, sha256)
}

pub fn build_key(target: Target, builder: Str) -> BuildKey {
  claim target_of(result) == target and builder_of(result) == builder

  (target.0, target.1, builder)
}

// This takes either kind of key.
pub spec fn target_of(key: FileKey) -> Target { (key.0, key.1) }
pub fn sha256_of(key: FileKey) -> Str { key.2 }
fn builder_of(key: BuildKey) -> Str { key.2 }

// A file that has a vote. It counts against the quota of the builder that uploaded it first.
pub data Candidate { file: File, first_builder: Text }
pub data CandidateIndexes { bytes_by_builder: store.Index<Text> }

CandidateIndexes is store.Indexes<FileKey, Candidate> {
  fn add_keys(edit self, _key: FileKey, candidate: Candidate) {
    @bytes_by_builder.add_amount(candidate.first_builder, candidate.file.size)
  }
}

const max_bytes_per_builder = 64 << 30

// What a builder sent along with its file.
pub data Build { environment: Environment, uploaded_at: Moment }

pub type State {
  pub builders: store.Table<Text, Builder, store.InMemory, BuilderIndexes> = store.Table(),
  pub releases: store.Table<Text, Release, store.InMemory, ReleaseIndexes> = store.Table(),
  pub tallies: store.Table<Target, Tally> = store.Table(),
  // One copy of each file that has a vote.
  pub candidates: store.Table<FileKey, Candidate, store.InMemory, CandidateIndexes> = store.Table(),
  // One for each vote.
  pub builds: store.Table<BuildKey, Build> = store.Table(),
  // Former candidates' files, by id, until cleanup.stet has removed them from the disk.
  pub dropped: store.Table<Text, File> = store.Table(),
  // Each file whose offer has ended. A user may still have a part of one, so these outlast their
  // release.
  pub ended_offers: store.Table<FileKey, ()> = store.Table(),
  // The revoked builders whose uploads are still being withdrawn, each with the target from which
  // revocations.stet goes on.
  pub withdrawals: store.Table<Text, Target> = store.Table(),
}

pub State is store.Tables

pub const database = saved_state.Database<State>.new()

// Each vote has a stored file and a build, and neither is kept without a vote.
pub spec fn State.is_whole(self) -> Bool {
  (every key: FileKey { (@candidates.row(key) is not none) == @has_vote_for(key) })
    and every key: BuildKey { (@builds.row(key) is not none) == @has_vote_by(key) }
}

spec fn State.has_vote_for(self, key: FileKey) -> Bool {
  @tallies.row(target_of(key)) is some(tally)
    and any vote in tally.votes { vote.file == sha256_of(key) }
}

spec fn State.has_vote_by(self, key: BuildKey) -> Bool {
  @tallies.row(target_of(key)) is some(tally)
    and any vote in tally.votes { vote.builder == builder_of(key) }
}

pub proof fn new_state_is_whole() { claim State {}.is_whole() }

pub fn State.add_release(
  edit self,
  version: Str,
  release: Release,
  platforms: [Name],
  required: Required,
) {
  @releases.insert(version, release)
  for platform in platforms {
    invariant every target: Target {
      @tallies.row(target) == (old @tallies).row(target)
        or (target.0 == version
          and (old @tallies).row(target) is none
          and @tallies.row(target)?.votes.size == 0)
    }

    @tallies.insert((version, platform), Tally(required))
  }
}

pub fn State.remove_release(edit self, version: Str) {
  claim @has_noted_offers_of(old self)

  targets = @tallies.all().under(version).keys()
  for done, target in targets {
    invariant every key: FileKey {
      @has_ended(key)
        == ((old self).has_ended(key)
          or ((old self).offers(key) and targets[..done].has(target_of(key))))
    }

    @note_ended_offer(target, none)
  }

  @releases.remove(version)
  _ = @tallies.remove_range(:under(version))
  @drop_candidates(@candidates.all().under(version).keys())
  _ = @builds.remove_range(:under(version))
}

// Call this before a tally is replaced by `next`, or removed.
fn State.note_ended_offer(edit self, target: Target, next: Tally?) {
  claim every key: FileKey {
    is_ending = target_of(key) == target
      and (old self).offers(key)
      and not (next is some(tally) and tally.may_offer(sha256_of(key)))
    @has_ended(key) == ((old self).has_ended(key) or is_ending)
  }

  status = @tallies.get(target)?.status() else return
  if status is :confirmed(sha256) and next?.status() != status {
    @ended_offers.put(file_key(target, sha256), ())
  }
}

spec fn State.offers(self, key: FileKey) -> Bool {
  @tallies.row(target_of(key)) is some(tally) and tally.may_offer(sha256_of(key))
}

spec fn State.has_ended(self, key: FileKey) -> Bool { @ended_offers.row(key) is not none }

// Each offer that has ended since `before` is on record. No other is added, and none is forgotten.
pub spec fn State.has_noted_offers_of(self, before: State) -> Bool {
  every key: FileKey {
    @has_ended(key) == (before.has_ended(key) or (before.offers(key) and not @offers(key)))
  }
}

pub fn State.has_offered_another(self, target: Target, sha256: Str) -> Bool {
  claim result == any key: FileKey {
    @has_ended(key) and target_of(key) == target and sha256_of(key) != sha256
  }

  @ended_offers.all().under(target).keys().any(key => sha256_of(key) != sha256)
}

// The file that a vote is for.
pub fn State.candidate(self, key: FileKey) -> File {
  @candidates.get(key)?.file else panic("a file is kept while it has a vote")
}

fn State.drop_candidates(edit self, keys: [FileKey]) {
  claim every key: FileKey {
    @candidates.row(key) == if keys.has(key) { none } else { (old @candidates).row(key) }
  }

  for dropping in keys {
    file = @candidate(dropping)
    @dropped.insert(file.id, file)
    @candidates.remove(dropping)
  }
}

fn State.drop_builds(edit self, keys: [BuildKey]) {
  claim every key: BuildKey {
    identical(@builds.row(key), if keys.has(key) { none } else { (old @builds).row(key) })
  }

  for dropping in keys { @builds.remove(dropping) }
}

// Saves a tally, and drops the candidates and builds that it no longer has a vote for.
pub fn State.save_tally(edit self, target: Target, tally: Tally) {
  claim @tallies.row(target) == tally and @tallies.differs_only_at(old @tallies, target)
  claim every key: FileKey {
    is_kept = target_of(key) != target or @has_vote_for(key)
    @candidates.row(key) == if is_kept { (old @candidates).row(key) } else { none }
  }

  claim every key: BuildKey {
    is_kept = target_of(key) != target or @has_vote_by(key)
    identical(@builds.row(key), if is_kept { (old @builds).row(key) } else { none })
  }

  claim @has_noted_offers_of(old self)
  claim if (old @tallies).row(target) is some(earlier) and earlier.status() == tally.status() {
    identical(@ended_offers, old @ended_offers)
  }

  @note_ended_offer(target, tally)
  @tallies.put(target, tally)
  files = @candidates.all().under(target).keys()
  @drop_candidates(files.filter(key => not tally.votes.any(vote => vote.file == sha256_of(key))))
  builds = @builds.all().under(target).keys()
  @drop_builds(builds.filter(key => not tally.votes.any(vote => vote.builder == builder_of(key))))
}

pub fn State.is_revoked(self, name: Str) -> Bool {
  @builders.get(name) is some(builder) and builder.token_hash is none
}

pub State is saved_state.Stored {
  // A builder may be revoked after its request has signed in, as during a long upload.
  fn check_caller(self, user: saved_state.AppUser, _now: Moment) {
    hash = user.key_hash else return
    if @builders.find(it => it.token_hash, hash) is none { fail error.new(401, code: "revoked") }
  }

  fn rules(before: State, after: State, edit tx: Tx) {
    State {
      builders,
      releases,
      tallies,
      candidates,
      builds,
      dropped: _,
      ended_offers: _,
      withdrawals: _,
    } = after

    by_maintainer = tx.role == maintainer_role
    only_maintainers = builders.all_changes(before.builders, (_, _, _) => by_maintainer)
    kept_only_maintainers =
      tx.keeps_rule("only a maintainer changes the builders", only_maintainers)
    proved require kept_only_maintainers

    // A builder that moved could be counted for two organizations.
    stays_put = builders.all_changes(before.builders, (_, was, now) => {
      was is none or was?.organization == now?.organization
    })

    kept_stays_put = tx.keeps_rule("a builder keeps its organization", stays_put)
    proved require kept_stays_put

    // Otherwise the name on an old upload could come to mean someone else.
    same_token = builders.all_changes(before.builders, (_, was, now) => {
      was is none or now?.token_hash is none or was?.token_hash == now?.token_hash
    })

    kept_same_token = tx.keeps_rule("a builder never gets another token", same_token)
    proved require kept_same_token

    // Builders vouched for the source as it was declared, so a release is never edited.
    declared = releases.all_changes(before.releases, (_, was, now) => {
      by_maintainer and (was is none or now is none)
    })

    kept_declared = tx.keeps_rule("a release stays as a maintainer declared it", declared)
    proved require kept_declared

    with_release = tallies.all_changes(before.tallies, ((version, _), was, _) => {
      was is not none or (releases.has(version) and not before.releases.has(version))
    })

    kept_with_release = tx.keeps_rule("a platform is declared along with its release", with_release)
    proved require kept_with_release

    own_votes = tallies.all_changes(before.tallies, (_, was, now) => {
      tally = now else return true
      tally.votes.all(vote => {
        if was is some(earlier) and earlier.votes.has(vote) { return true }
        tx.user_id == builder_id(vote.builder)
          and builders.get(vote.builder)?.organization == vote.organization
      })
    })

    kept_own_votes = tx.keeps_rule("a builder votes only in its own name", own_votes)
    proved require kept_own_votes

    own_withdrawals = tallies.all_changes(before.tallies, (_, was, now) => {
      earlier = was else return true
      by_maintainer or earlier.votes.all(vote => {
        (now is some(tally) and tally.votes.has(vote))
          or tx.user_id == builder_id(vote.builder)
          or after.is_revoked(vote.builder)
      })
    })

    kept_own_withdrawals = tx.keeps_rule(
      "a builder withdraws only its own vote, or a revoked builder's",
      own_withdrawals,
    )
    proved require kept_own_withdrawals

    own_builds = builds.all_changes(before.builds, ((_, _, builder), _, now) => {
      now is none or tx.user_id == builder_id(builder)
    })

    kept_own_builds = tx.keeps_rule("a builder describes only its own build", own_builds)
    proved require kept_own_builds

    // A vote for an agreed file can go only if it's late, and its builder has been revoked.
    lasts = tallies.all_changes(before.tallies, ((version, _), was, now) => {
      earlier = was else return true
      tally = now else return not releases.has(version)
      tally.required == earlier.required and earlier.votes.all(vote => {
        if tally.votes.has(vote) or not earlier.is_agreed(vote.file) { return true }
        earlier.is_late(vote) and after.is_revoked(vote.builder)
      })
    })

    kept_lasts = tx.keeps_rule("agreement lasts as long as its release", lasts)
    proved require kept_lasts

    no_help = tallies.all_changes(before.tallies, (_, was, now) => {
      (some(earlier), some(tally)) = (was, now) else return true
      earlier.votes.all(vote => {
        if not after.is_revoked(vote.builder) or earlier.is_agreed(vote.file) { return true }
        not (tally.votes.has(vote) and tally.is_agreed(vote.file))
      })
    })

    kept_no_help = tx.keeps_rule("a revoked builder's vote makes no new agreement", no_help)
    proved require kept_no_help

    same_build = builds.all_changes(before.builds, ((version, platform, builder), was, now) => {
      if was is none { return true }
      tally = tallies.get((version, platform)) else return true
      earlier = before.tallies.get((version, platform)) else return true
      not earlier.is_bound(builder)
        or (now is none and tally.votes.all(vote => vote.builder != builder))
    })

    kept_same_build = tx.keeps_rule("an agreed vote keeps its environment and time", same_build)
    proved require kept_same_build

    settled = tallies.all_changes(before.tallies, (_, was, now) => {
      by_maintainer or was?.settlement == now?.settlement
    })

    kept_settled = tx.keeps_rule("only a maintainer settles a dispute", settled)
    proved require kept_settled

    same_bytes = candidates.all_changes(before.candidates, ((_, _, sha256), was, now) => {
      candidate = now else return true
      was is none and candidate.file.sha256 == sha256
    })

    kept_same_bytes = tx.keeps_rule("a candidate's bytes never change", same_bytes)
    proved require kept_same_bytes

    within_quota = candidates.all_new_values(
      before.candidates,
      it => it.first_builder,
      builder => {
        candidates.sum_by(it => it.bytes_by_builder, builder) <= max_bytes_per_builder
      },
    )

    tx.guard_rule(
      "a builder stays within its quota",
      within_quota,
      message: "Your quota is used up.",
    )

    if not tx.skips_proof {
      proved require if before.is_whole() { after.is_whole() }
      proved require after.has_noted_offers_of(before)

      // A route that reordered the votes could make one late, and then withdraw it.
      proved require every target: Target {
        if before.tallies.row(target) is some(earlier) and tallies.row(target) is some(tally) {
          tally.keeps_lateness_of(earlier)
        }
      }
    }
  }
}
