// Proves that what builders and users are told doesn't depend on a file that isn't confirmed, or on
// any environment. Nothing calls this code. privacy.tests tries the same on every route.
import error
import ./agreement { Tally, Vote }
import ./downloads
import ./releases
import ./state { sha256_of, target_of, Build, FileKey, State, Target }
import ./stored_files { File }
import ./uploads

// Two tallies have the same status and count, and say the same of a confirmed file. The other files
// may have any hashes, and be grouped in any way.
spec fn tallies_look_alike(a: Tally, b: Tally) -> Bool {
  a.required == b.required
    and a.votes.size == b.votes.size
    and has_agreement(a) == has_agreement(b)
    and every file: Text {
      a.may_offer(file) == b.may_offer(file) and (not a.may_offer(file) or vouch_alike(a, b, file))
    }
}

spec fn has_agreement(tally: Tally) -> Bool {
  any vote in tally.votes { tally.is_agreed(vote.file) }
}

spec fn vouch_alike(a: Tally, b: Tally, file: Str) -> Bool {
  a.organizations(file) == b.organizations(file)
    and a.late_organizations(file) == b.late_organizations(file)
    and a.settlement?.maintainer == b.settlement?.maintainer
    and a.settlement?.at == b.settlement?.at
    and a.settlement?.reason == b.settlement?.reason
}

spec fn rows_of(state: State, version: Str) -> [(Target, Tally)] {
  state.tallies.all().under(version).to_list()
}

// Two stores agree on what's public. They may differ in anything that isn't named here.
pub spec fn look_alike(a: State, b: State) -> Bool {
  identical(a.releases, b.releases)
    and (every version: Text {
      rows_of(a, version).map(row => row.0) == rows_of(b, version).map(row => row.0)
    })
    and (every target: Target {
      match (a.tallies.row(target), b.tallies.row(target)) {
        (some(ours), some(theirs)) => tallies_look_alike(ours, theirs)
        (ours, theirs) => ours is none and theirs is none
      }
    })
    and every key: FileKey {
      if a.tallies.row(target_of(key)) is some(tally) and tally.may_offer(sha256_of(key)) {
        a.candidates.row(key)?.file == b.candidates.row(key)?.file
      }
    }
}

type Outcome<T> = replied(T) | refused(error.Error)

// A refusal could give a file away too, so it's caught and compared.
fn outcome<T>(reply: fn() -> T fails error.Error) -> Outcome<T> {
  :replied(reply() catch refusal { return :refused(refusal) })
}

pub fn download_tells_nothing(a: State, b: State, target: Target) -> ProofOnly<Bool> fails nothing {
  proved require look_alike(a, b)
  claim result

  ours = outcome(() => downloads.offered_file(a, target))
  theirs = outcome(() => downloads.offered_file(b, target))
  proof_only(identical(ours, theirs))
}

pub fn release_tells_nothing(a: State, b: State, version: Str) -> ProofOnly<Bool> fails nothing {
  proved require look_alike(a, b)
  claim result

  ours = outcome(() => releases.find(a, version))
  theirs = outcome(() => releases.find(b, version))
  proof platforms_are_alike(a, b, version)
  proof_only(identical(ours, theirs))
}

// An upload's reply tells its builder only what's then public. A refusal also tells it that its own
// earlier upload has reached agreement, which isn't public during a dispute.
// - The quota and the comparison of bytes are outside `record`, so their refusals aren't covered.
pub fn upload_tells_nothing(
  edit a: State,
  edit b: State,
  target: Target,
  builder: Str,
  file: File,
  build: Build,
) -> ProofOnly<Bool> fails nothing {
  proved require look_alike(a, b) and a.builders.row(builder) == b.builders.row(builder)
  proved require every vote: Vote {
    if vote.builder == builder
        and a.tallies.row(target) is some(ours)
        and b.tallies.row(target) is some(theirs) {
      (ours.votes.has(vote) and ours.is_agreed(vote.file))
        == (theirs.votes.has(vote) and theirs.is_agreed(vote.file))
    }
  }

  claim if look_alike(a, b) { result }

  ours = upload(edit a, target, builder, file, build)
  theirs = upload(edit b, target, builder, file, build)
  prove if ours is :refused(_) or theirs is :refused(_) { identical(ours, theirs) }
  prove if look_alike(a, b) { identical(ours, theirs) } by {
    if a.tallies.row(target) is some(in_a) and b.tallies.row(target) is some(in_b) {
      views_are_alike(target.1, in_a, in_b)
    }
  }

  proof_only(identical(ours, theirs))
}

fn upload(
  edit state: State,
  target: Target,
  builder: Str,
  file: File,
  build: Build,
) -> Outcome<releases.PlatformView> {
  :replied(uploads.record(edit state, target, builder, file, build) catch refusal {
    return :refused(refusal)
  })
}

// This covers the platforms in the list of releases too, by the claim on `releases.page_of`.
pub proof fn platforms_are_alike(a: State, b: State, version: Str) {
  require look_alike(a, b)
  claim if releases.platforms_of(a, version) returns in_a
      and releases.platforms_of(b, version) returns in_b {
    in_a == in_b
  }

  (ours, theirs) = (rows_of(a, version), rows_of(b, version))
  prove every at in 0..ours.size {
    ours[at].0 == theirs[at].0
      and a.tallies.row(ours[at].0) == ours[at].1
      and b.tallies.row(ours[at].0) == theirs[at].1
  }

  prove every at in 0..ours.size {
    releases.platform_view(ours[at].0.1, ours[at].1)
      == releases.platform_view(ours[at].0.1, theirs[at].1)
  } by {
    views_are_alike(ours[at].0.1, ours[at].1, theirs[at].1)
  }
}

proof fn views_are_alike(platform: Str, a: Tally, b: Tally) {
  require tallies_look_alike(a, b)
  claim releases.platform_view(platform, a) == releases.platform_view(platform, b)
}
