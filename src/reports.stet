// The routes by which maintainers look into a disagreement. They show candidates that aren't
// confirmed, so a builder that could call them could copy a file in place of building it.
import error
import json { Json }
import server/http { Request }
import server/verbs { Verbs }
import ./access { Maintainer }
import ./agreement { Vote }
import ./differences { Difference }
import ./environments { Environment, Separator }
import ./names { Name, Version }
import ./paging { PageSize }
import ./state { database, State, Target }
import ./stored_files

pub fn add_routes(edit router: http.Router<Text>) {
  claim before http.Router.adds(_, route, _) { route.entry is :staff }

  router.read("GET /releases/:version/:platform/groups", list_groups)
  router.stream("GET /releases/:version/:platform/groups/:sha256/file", send_candidate)

  // Two of the largest files can take a second to compare. Other requests run between blocks.
  router.with(http.Options { cpu: 20s }, group => {
    group.read("GET /releases/:version/:platform/differences", compare)
  })
}

data BuildView {
  builder: Text,
  organization: Text,
  is_late: Bool,
  uploaded_at: Moment,
  environment: Environment,
}

// The builds that have the same bytes.
data Group {
  sha256: Text,
  size: Int,
  organizations: List<Text>,
  late_organizations: List<Text>,
  is_agreed: Bool,
  builds: List<BuildView>,
}

// Those with the most organizations come first.
fn groups_of(state: State, target: Target) -> List<Group> {
  // It never asks for a file or a build that isn't there, which would panic.
  claim before State.candidate(_, asked, sha256) {
    if state.is_whole() { state.candidates.has((asked.0, asked.1, sha256)) }
  }

  claim before build_view(_, asked, vote, _) {
    if state.is_whole() { state.builds.has((asked.0, asked.1, vote.builder)) }
  }

  tally = error.found(state.tallies.get(target))
  groups = tally.files().map(sha256 => {
    late_votes = tally.late_votes(sha256)
    Group {
      sha256,
      size: state.candidate(target, sha256).size,
      organizations: tally.organizations(sha256),
      late_organizations: tally.late_organizations(sha256),
      is_agreed: tally.is_agreed(sha256),
      builds: tally.votes
        .filter(vote => vote.file == sha256)
        .map(vote => build_view(state, target, vote, late_votes.has(vote))),
    }
  })

  groups.sorted_by(group => -group.organizations.size)
}

fn build_view(state: State, target: Target, vote: Vote, is_late: Bool) -> BuildView {
  Vote { builder, organization, .. } = vote
  build = state.builds.get((target.0, target.1, builder)) else panic("every vote has a build")
  BuildView {
    builder,
    organization,
    is_late,
    uploaded_at: build.uploaded_at,
    environment: build.environment,
  }
}

data Groups is Json { groups: List<Group> }

fn list_groups(_: Maintainer, request: Request, version: Version, platform: Name) -> Groups {
  database.read(request, state => Groups { groups: groups_of(state, (version, platform)) })
}

fn send_candidate(
  _: Maintainer,
  edit out: http.Stream,
  version: Version,
  platform: Name,
  sha256: Str,
) {
  file = error.found(database.state().candidates.get((version, platform, sha256))).file
  stored_files.send(edit out, file, "candidate-{sha256}")
}

// `left` and `right` are groups' hashes, and `from` is an offset in their files.
data Wanted is http.Query { left: Text?, right: Text?, from: Size = 0, limit: PageSize = 50 }

data Compared { sha256: Text, size: Int, organizations: List<Text>, late_organizations: List<Text> }

data Comparison is Json {
  left: Compared,
  right: Compared,
  settings: List<Separator>,
  ranges: List<Difference>,
  next: Int?,
}

fn compare(
  _: Maintainer,
  request: Request,
  version: Version,
  platform: Name,
  wanted: Wanted,
) -> Comparison {
  target: Target = (version, platform)
  (left, right, left_file, right_file) = database.read(request, state => {
    (first, second) = pair_from(groups_of(state, target), wanted)
    (first, second, state.candidate(target, first.sha256), state.candidate(target, second.sha256))
  })

  settings =
    request.compute(() => environments.separators(left.environments(), right.environments()))
  (ranges, next) = differences.between(left_file, right_file, wanted.from, wanted.limit) catch e {
    // A file can't be read once it has been replaced or deleted, which isn't the disk's fault.
    for file in [left_file, right_file] {
      _ = error.found(database.state().candidates.get((version, platform, file.sha256)))
    }

    fail e
  }

  Comparison { left: left.summary(), right: right.summary(), settings, ranges, next }
}

// A side that isn't named gets the leading group, apart from the other side's.
fn pair_from(groups: [Group], wanted: Wanted) -> (Group, Group) {
  left = pick(groups, wanted.left, wanted.right)
  right = pick(groups, wanted.right, left.sha256)
  (left, right)
}

fn pick(groups: [Group], named: Str?, other_side: Str?) -> Group {
  if named is some(sha256) {
    return groups.first_where(group => group.sha256 == sha256) else fail error.not_found()
  }

  groups.first_where(group => group.sha256 != other_side) else fail error.conflict(
    "There aren't two different files to compare.",
    code: "no_disagreement",
  )
}

// A late upload may be a copy, so it doesn't show how the file was built. A group's first upload is
// never late.
fn Group.environments(self) -> List<Environment> {
  @builds.filter(build => not build.is_late).map(build => copy build.environment)
}

fn Group.summary(self) -> Compared {
  Compared {
    sha256: @sha256,
    size: @size,
    organizations: @organizations,
    late_organizations: @late_organizations,
  }
}
