// Shows a maintainer the groups of identical builds for a platform, and their files.
import error
import json { Json }
import server/http { Request }
import ./access { Maintainer }
import ./agreement { Vote }
import ./environments { Environment }
import ./names { Name, Version }
import ./state { build_key, database, file_key, State, Target }
import ./stored_files

pub data BuildView {
  builder: Text,
  organization: Text,
  is_late: Bool,
  uploaded_at: Moment,
  environment: Environment,
}

// The builds that have the same bytes.
pub data Group {
  sha256: Text,
  size: Int,
  organizations: List<Text>,
  late_organizations: List<Text>,
  is_agreed: Bool,
  builds: List<BuildView>,
}

// Those with the most organizations come first.
pub fn groups_of(state: State, target: Target) -> List<Group> {
  // It never asks for a file or a build that isn't there, which would panic.
  claim before State.candidate(_, asked) {
    if state.is_whole() { state.candidates.has(asked) }
  }

  claim before build_view(_, asked, vote, _) {
    if state.is_whole() { state.builds.has(build_key(asked, vote.builder)) }
  }

  tally = error.found(state.tallies.get(target))
  groups = tally.files().map(sha256 => {
    late_votes = tally.late_votes(sha256)
    Group {
      sha256,
      size: state.candidate(file_key(target, sha256)).size,
      organizations: tally.organizations(sha256),
      late_organizations: tally.late_organizations(sha256),
      is_agreed: tally.is_agreed(sha256),
      builds: tally.votes
        .filter(vote => vote.file == sha256)
        .map(vote => build_view(state, target, vote, late_votes.has(vote))),
    }
  })

  groups.sorted_by(group => -group.organizations.size)
}

fn build_view(state: State, target: Target, vote: Vote, is_late: Bool) -> BuildView {
  Vote { builder, organization, .. } = vote
  build = state.builds.get(build_key(target, builder)) else panic("every vote has a build")
  BuildView {
    builder,
    organization,
    is_late,
    uploaded_at: build.uploaded_at,
    environment: build.environment,
  }
}

pub data Groups is Json { groups: List<Group> }

pub fn list(_: Maintainer, request: Request, version: Version, platform: Name) -> Groups {
  database.read(request, state => Groups { groups: groups_of(state, (version, platform)) })
}

pub fn send_file(
  _: Maintainer,
  edit out: http.Stream,
  version: Version,
  platform: Name,
  sha256: Str,
) {
  key = file_key((version, platform), sha256)
  file = error.found(database.state().candidates.get(key)).file
  stored_files.verify(file)
  stored_files.send(edit out, file, "candidate-{sha256}")
}
