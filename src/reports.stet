// The routes by which maintainers look into a disagreement. They show candidates that aren't
// confirmed, so a builder that could call them could copy a file in place of building it.
import codec
import error
import format { Flat }
import json { Json }
import server/http { Request }
import server/verbs { Verbs }
import ./access { Maintainer }
import ./agreement { Vote }
import ./archives
import ./differences { Difference }
import ./entries { Details, Kind }
import ./entry_changes { Aspect, Change, Counts }
import ./environments { Environment, Separator }
import ./names { Name, Version }
import ./paging { PageSize }
import ./state { build_key, database, file_key, State, Target }
import ./stored_files { File }
import ./unpacking

pub fn add_routes(edit router: http.Router<Text>) {
  claim before http.Router.adds(_, route, _) { route.entry is :staff }

  router.read("GET /releases/:version/:platform/groups", list_groups)

  // The largest file can take a second to verify.
  router.with(http.Options { cpu: 60s }, group => {
    group.stream("GET /releases/:version/:platform/groups/:sha256/file", send_candidate)
  })

  // Two of the largest files can take a second to compare, and far longer to unpack. Other requests
  // run between blocks.
  router.with(http.Options { cpu: 20s, time_limit: 5m }, group => {
    group.read("GET /releases/:version/:platform/differences", compare)
    group.read("GET /releases/:version/:platform/entries", list_entries)
  })
}

data BuildView {
  builder: Text,
  organization: Text,
  is_late: Bool,
  uploaded_at: Moment,
  environment: Environment,
}

// The builds that have the same bytes.
data Group {
  sha256: Text,
  size: Int,
  organizations: List<Text>,
  late_organizations: List<Text>,
  is_agreed: Bool,
  builds: List<BuildView>,
}

// Those with the most organizations come first.
fn groups_of(state: State, target: Target) -> List<Group> {
  // It never asks for a file or a build that isn't there, which would panic.
  claim before State.candidate(_, asked) {
    if state.is_whole() { state.candidates.has(asked) }
  }

  claim before build_view(_, asked, vote, _) {
    if state.is_whole() { state.builds.has(build_key(asked, vote.builder)) }
  }

  tally = error.found(state.tallies.get(target))
  groups = tally.files().map(sha256 => {
    late_votes = tally.late_votes(sha256)
    Group {
      sha256,
      size: state.candidate(file_key(target, sha256)).size,
      organizations: tally.organizations(sha256),
      late_organizations: tally.late_organizations(sha256),
      is_agreed: tally.is_agreed(sha256),
      builds: tally.votes
        .filter(vote => vote.file == sha256)
        .map(vote => build_view(state, target, vote, late_votes.has(vote))),
    }
  })

  groups.sorted_by(group => -group.organizations.size)
}

fn build_view(state: State, target: Target, vote: Vote, is_late: Bool) -> BuildView {
  Vote { builder, organization, .. } = vote
  build = state.builds.get(build_key(target, builder)) else panic("every vote has a build")
  BuildView {
    builder,
    organization,
    is_late,
    uploaded_at: build.uploaded_at,
    environment: build.environment,
  }
}

data Groups is Json { groups: List<Group> }

fn list_groups(_: Maintainer, request: Request, version: Version, platform: Name) -> Groups {
  database.read(request, state => Groups { groups: groups_of(state, (version, platform)) })
}

fn send_candidate(
  _: Maintainer,
  edit out: http.Stream,
  version: Version,
  platform: Name,
  sha256: Str,
) {
  key = file_key((version, platform), sha256)
  file = error.found(database.state().candidates.get(key)).file
  stored_files.verify(file)
  stored_files.send(edit out, file, "candidate-{sha256}")
}

// `left` and `right` are groups' hashes, and `from` is an offset in their files, or in `entry`.
data RangesQuery is http.Query {
  left: Text?,
  right: Text?,
  entry: Text??,
  from: Size = 0,
  limit: PageSize = 50,
}

data Compared { sha256: Text, size: Int, organizations: List<Text>, late_organizations: List<Text> }

data Comparison is Json {
  left: Compared,
  right: Compared,
  settings: List<Separator>,
  ranges: List<Difference>,
  next: Int?,
}

fn compare(
  _: Maintainer,
  request: Request,
  version: Version,
  platform: Name,
  wanted: RangesQuery,
) -> Comparison {
  pair = find_pair(request, (version, platform), wanted.left, wanted.right)
  (ranges, next) = find_ranges(pair, wanted) catch e {
    pair.require_stored()
    fail e
  }

  Comparison { left: pair.left, right: pair.right, settings: pair.settings, ranges, next }
}

fn find_ranges(pair: Pair, wanted: RangesQuery) -> (List<Difference>, Int?) {
  (left, right) = match wanted.entry {
    none => (unpacking.whole(pair.left_file), unpacking.whole(pair.right_file))
    // A query's empty value is read as none, but an entry's name can be empty.
    some(name) => archives.contents_named(name else "", pair.left_file, pair.right_file)
  }

  differences.between(left, right, wanted.from, wanted.limit)
}

// Here `from` is an entry's name.
data EntriesQuery is http.Query {
  left: Text?,
  right: Text?,
  differs: Aspect?,
  from: Text = "",
  limit: PageSize = 50,
}

data ComparedArchive { group: Flat<Compared>, format: Text }

data EntryList is Json {
  left: ComparedArchive,
  right: ComparedArchive,
  settings: List<Separator>,
  entries: List<EntryView>,
  next: Text?,
  counts: Counts,
  order_differs: Bool,
  packaging_only: Bool,
}

data EntryView { name: Text, left: DetailsView?, right: DetailsView?, differs: List<Aspect> }
EntryView is Json { writes_null = true }

data DetailsView { kind: Kind, size: Int, sha256: Text, mode: Text?, owner: Text?, modified: Text }
DetailsView is Json { writes_null = true }

fn list_entries(
  _: Maintainer,
  request: Request,
  version: Version,
  platform: Name,
  wanted: EntriesQuery,
) -> EntryList {
  pair = find_pair(request, (version, platform), wanted.left, wanted.right)
  (left, right) = (
    archives.open(:left, pair.left_file),
    archives.open(:right, pair.right_file),
  ) catch e {
    pair.require_stored()
    fail e
  }

  listing = request.compute(() => {
    entry_changes.between(left.entries, right.entries, wanted.differs, wanted.from, wanted.limit)
  })

  EntryList {
    left: ComparedArchive { group: Flat(pair.left), format: left.format.label },
    right: ComparedArchive { group: Flat(pair.right), format: right.format.label },
    settings: pair.settings,
    entries: listing.changes.map(entry_view),
    next: listing.next,
    counts: listing.counts,
    order_differs: listing.order_differs,
    packaging_only: listing.are_alike and pair.left.sha256 != pair.right.sha256,
  }
}

fn entry_view(change: Change) -> EntryView {
  Change { name, left, right, differs } = change
  EntryView { name, left: left.map(details_view), right: right.map(details_view), differs }
}

fn details_view(details: Details) -> DetailsView {
  Details { kind, content, mode, owner, modified } = details
  DetailsView {
    kind,
    size: content.size,
    sha256: codec.hex(content.sha256),
    mode: mode.map(bits => bits.to_radix(8, 4)),
    owner: owner.map(it => "{it.uid}:{it.gid}:{it.user.utf8_lossy()}:{it.group.utf8_lossy()}"),
    modified,
  }
}

// The two groups that a request compares.
data Pair {
  target: Target,
  left: Compared,
  right: Compared,
  left_file: File,
  right_file: File,
  settings: List<Separator>,
}

// A side that isn't named gets the leading group, apart from the other side's.
fn find_pair(request: Request, target: Target, left_hash: Str?, right_hash: Str?) -> Pair {
  (left, right, left_file, right_file) = database.read(request, state => {
    groups = groups_of(state, target)
    first = pick(groups, left_hash, right_hash)
    second = pick(groups, right_hash, first.sha256)
    first_file = state.candidate(file_key(target, first.sha256))
    (first, second, first_file, state.candidate(file_key(target, second.sha256)))
  })

  settings =
    request.compute(() => environments.separators(left.environments(), right.environments()))
  pair = Pair {
    target,
    left: left.summary(),
    right: right.summary(),
    left_file,
    right_file,
    settings,
  }

  pair.verify() catch e {
    pair.require_stored()
    fail e
  }

  pair
}

fn Pair.verify(self) {
  stored_files.verify(@left_file) catch e {
    stored_files.verify(@right_file)  // If this is damaged too, the log should name both.
    fail e
  }

  stored_files.verify(@right_file)
}

// A file can't be read once it has been replaced or deleted, which isn't the disk's fault.
fn Pair.require_stored(self) {
  for file in [@left_file, @right_file] {
    _ = error.found(database.state().candidates.get(file_key(@target, file.sha256)))
  }
}

fn pick(groups: [Group], named: Str?, other_side: Str?) -> Group {
  if named is some(sha256) {
    return groups.first_where(group => group.sha256 == sha256) else fail error.not_found()
  }

  groups.first_where(group => group.sha256 != other_side) else fail error.conflict(
    "There aren't two different files to compare.",
    code: "no_disagreement",
  )
}

// A late upload may be a copy, so it doesn't show how the file was built. A group's first upload is
// never late.
fn Group.environments(self) -> List<Environment> {
  @builds.filter(build => not build.is_late).map(build => copy build.environment)
}

fn Group.summary(self) -> Compared {
  Compared {
    sha256: @sha256,
    size: @size,
    organizations: @organizations,
    late_organizations: @late_organizations,
  }
}
