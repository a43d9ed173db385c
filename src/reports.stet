// The routes by which maintainers look into a disagreement. They show candidates that aren't
// confirmed, so a builder that could call them could copy a file in place of building it.
import error
import json { Json }
import server/http { Request }
import server/verbs { Verbs }
import ./access { Maintainer }
import ./agreement { Vote }
import ./environments { Environment }
import ./names { Name, Version }
import ./state { database, State, Target }
import ./stored_files

pub fn add_routes(edit router: http.Router<Text>) {
  claim before http.Router.adds(_, route, _) { route.entry is :staff }

  router.read("GET /releases/:version/:platform/groups", list_groups)
  router.stream("GET /releases/:version/:platform/groups/:sha256/file", send_candidate)
}

data BuildView { builder: Text, organization: Text, uploaded_at: Moment, environment: Environment }

// The builds that have the same bytes.
data Group {
  sha256: Text,
  size: Int,
  organizations: List<Text>,
  is_agreed: Bool,
  builds: List<BuildView>,
}

// Those with the most organizations come first.
fn groups_of(state: State, target: Target) -> List<Group> {
  tally = error.found(state.tallies.get(target))
  groups = tally.files().map(sha256 => Group {
    sha256,
    size: state.candidate(target, sha256).blob.size,
    organizations: tally.organizations(sha256),
    is_agreed: tally.is_agreed(sha256),
    builds: tally.votes
      .filter(vote => vote.file == sha256)
      .map(vote => build_view(state, target, vote)),
  })

  groups.sorted_by(group => -group.organizations.size)
}

fn build_view(state: State, target: Target, vote: Vote) -> BuildView {
  Vote { builder, organization, .. } = vote
  build = state.builds.get((target.0, target.1, builder)) else panic("every vote has a build")
  BuildView {
    builder,
    organization,
    uploaded_at: build.uploaded_at,
    environment: build.environment,
  }
}

data Groups is Json { groups: List<Group> }

fn list_groups(_: Maintainer, request: Request, version: Version, platform: Name) -> Groups {
  database.read(request, state => Groups { groups: groups_of(state, (version, platform)) })
}

fn send_candidate(
  _: Maintainer,
  edit out: http.Stream,
  request: Request,
  version: Version,
  platform: Name,
  sha256: Str,
) {
  file = error.found(database.state().candidates.get((version, platform, sha256)))
  stored_files.send(edit out, request, file, "candidate-{sha256}")
}
