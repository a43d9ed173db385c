// The stored tables, and the edits that keep them in step with each other.
part state_offers, state_rules

import error
import server/saved_state { Tx }
import server/store
import ./agreement { Required, Tally, Vote }
import ./environments { Environment }
import ./names { Name }
import ./stored_files { File }

pub const builder_role = 1
pub const maintainer_role = 2

pub data Builder {
  organization: Name,
  token_hash: Text?,  // This is none once the builder has been revoked.
}

// A builder's id as a caller, which the prefix keeps apart from a maintainer's name.
pub fn builder_id(name: Str) -> Text { "builder:{name}" }

pub data BuilderIndexes { token_hash: store.Index<Text> }

BuilderIndexes is store.Indexes<Text, Builder> {
  fn add_keys(edit self, _name: Text, builder: Builder) {
    if builder.token_hash is some(hash) { @token_hash.add_unique(hash) }
  }
}

// Says which published source to build, such as a repository and a commit.
pub type Source = Text
  where not it.is_blank() and it.size <= 2_000, "must be 1 to 2,000 bytes, and not blank"

pub data Release { source: Source, declared_at: Moment }
pub data ReleaseIndexes { declared_at: store.Index<Moment> }

ReleaseIndexes is store.Indexes<Text, Release> {
  fn add_keys(edit self, _version: Text, release: Release) { @declared_at.add(release.declared_at) }
}

// A version and a platform, which together should have one file.
pub type Target = (Text, Text)

// These keys are flat, so that a walk can take the rows under a version or under a target.
pub type FileKey = (Text, Text, Text)
pub type BuildKey = (Text, Text, Text)

pub fn file_key(target: Target, sha256: Str) -> FileKey {
  claim target_of(result) == target and sha256_of(result) == sha256

  (target.0, target.1, sha256)
}

pub fn build_key(target: Target, builder: Str) -> BuildKey {
  claim target_of(result) == target and builder_of(result) == builder

  (target.0, target.1, builder)
}

// This takes either kind of key.
pub spec fn target_of(key: FileKey) -> Target { (key.0, key.1) }
pub fn sha256_of(key: FileKey) -> Str { key.2 }
fn builder_of(key: BuildKey) -> Str { key.2 }

// A file that has a vote. It counts against the quota of the builder that uploaded it first.
pub data Candidate { file: File, first_builder: Text }
pub data CandidateIndexes { bytes_by_builder: store.Index<Text> }

CandidateIndexes is store.Indexes<FileKey, Candidate> {
  fn add_keys(edit self, _key: FileKey, candidate: Candidate) {
    @bytes_by_builder.add_amount(candidate.first_builder, candidate.file.size)
  }
}

const max_bytes_per_builder = 64 << 30

// What a builder sent along with its file.
pub data Build { environment: Environment, uploaded_at: Moment }

pub type State {
  pub builders: store.Table<Text, Builder, store.InMemory, BuilderIndexes> = store.Table(),
  pub releases: store.Table<Text, Release, store.InMemory, ReleaseIndexes> = store.Table(),
  pub tallies: store.Table<Target, Tally> = store.Table(),
  // One copy of each file that has a vote.
  pub candidates: store.Table<FileKey, Candidate, store.InMemory, CandidateIndexes> = store.Table(),
  // One for each vote.
  pub builds: store.Table<BuildKey, Build> = store.Table(),
  // Former candidates' files, by id, until cleanup.stet has removed them from the disk.
  pub dropped: store.Table<Text, File> = store.Table(),
  // Each file whose offer has ended. A user may still have a part of one, so these outlast their
  // release.
  pub ended_offers: store.Table<FileKey, ()> = store.Table(),
  // The revoked builders whose uploads are still being withdrawn, each with the target from which
  // revocations.stet goes on.
  pub withdrawals: store.Table<Text, Target> = store.Table(),
}

pub State is store.Tables

pub const database = saved_state.Database<State>.new()

// Each vote has a stored file and a build, and neither is kept without a vote.
pub spec fn State.is_whole(self) -> Bool {
  (every key: FileKey { (@candidates.row(key) is not none) == @has_vote_for(key) })
    and every key: BuildKey { (@builds.row(key) is not none) == @has_vote_by(key) }
}

spec fn State.has_vote_for(self, key: FileKey) -> Bool {
  @tallies.row(target_of(key)) is some(tally)
    and any vote in tally.votes { vote.file == sha256_of(key) }
}

pub spec fn State.has_vote_by(self, key: BuildKey) -> Bool {
  @tallies.row(target_of(key)) is some(tally)
    and any vote in tally.votes { vote.builder == builder_of(key) }
}

pub proof fn new_state_is_whole() { claim State {}.is_whole() }

pub fn State.add_release(
  edit self,
  version: Str,
  release: Release,
  platforms: [Name],
  required: Required,
) {
  @releases.insert(version, release)
  for platform in platforms {
    invariant every target: Target {
      @tallies.row(target) == (old @tallies).row(target)
        or (target.0 == version
          and (old @tallies).row(target) is none
          and @tallies.row(target)?.votes.size == 0)
    }

    @tallies.insert((version, platform), Tally(required))
  }
}

pub fn State.remove_release(edit self, version: Str) {
  claim @has_noted_offers_of(old self)

  targets = @tallies.all().under(version).keys()
  for done, target in targets {
    invariant every key: FileKey {
      @has_ended(key)
        == ((old self).has_ended(key)
          or ((old self).offers(key) and targets[..done].has(target_of(key))))
    }

    @note_ended_offer(target, none)
  }

  @releases.remove(version)
  _ = @tallies.remove_range(:under(version))
  @drop_candidates(@candidates.all().under(version).keys())
  _ = @builds.remove_range(:under(version))
}

// The file that a vote is for.
pub fn State.candidate(self, key: FileKey) -> File {
  @candidates.get(key)?.file else panic("a file is kept while it has a vote")
}

fn State.drop_candidates(edit self, keys: [FileKey]) {
  claim every key: FileKey {
    @candidates.row(key) == if keys.has(key) { none } else { (old @candidates).row(key) }
  }

  for dropping in keys {
    file = @candidate(dropping)
    @dropped.insert(file.id, file)
    @candidates.remove(dropping)
  }
}

fn State.drop_builds(edit self, keys: [BuildKey]) {
  claim every key: BuildKey {
    identical(@builds.row(key), if keys.has(key) { none } else { (old @builds).row(key) })
  }

  for dropping in keys { @builds.remove(dropping) }
}

// Saves a tally, and drops the candidates and builds that it no longer has a vote for.
pub fn State.save_tally(edit self, target: Target, tally: Tally) {
  claim @tallies.row(target) == tally and @tallies.differs_only_at(old @tallies, target)
  claim every key: FileKey {
    is_kept = target_of(key) != target or @has_vote_for(key)
    @candidates.row(key) == if is_kept { (old @candidates).row(key) } else { none }
  }

  claim every key: BuildKey {
    is_kept = target_of(key) != target or @has_vote_by(key)
    identical(@builds.row(key), if is_kept { (old @builds).row(key) } else { none })
  }

  claim @has_noted_offers_of(old self)
  claim if (old @tallies).row(target) is some(earlier) and earlier.status() == tally.status() {
    identical(@ended_offers, old @ended_offers)
  }

  @note_ended_offer(target, tally)
  @tallies.put(target, tally)
  files = @candidates.all().under(target).keys()
  @drop_candidates(files.filter(key => not tally.votes.any(vote => vote.file == sha256_of(key))))
  builds = @builds.all().under(target).keys()
  @drop_builds(builds.filter(key => not tally.votes.any(vote => vote.builder == builder_of(key))))
}

pub fn State.is_revoked(self, name: Str) -> Bool {
  @builders.get(name) is some(builder) and builder.token_hash is none
}
