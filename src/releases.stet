// The routes by which maintainers declare releases, and anyone sees how far each has got.
import error
import json { Json }
import server/http { Anyone, Request, Response }
import server/verbs { Verbs }
import ./access { Maintainer }
import ./agreement { Required, Tally }
import ./names { Name, Version }
import ./paging
import ./state { database, Release, Source, State }

pub fn add_routes(edit router: http.Router<Text>) {
  router.write("POST /releases", declare)
  router.read("GET /releases", list)
  router.read("GET /releases/:version", show)

  // This removes all of the release's uploads in one change.
  router.with(http.Options { cpu: 30s }, group => group.write("DELETE /releases/:version", delete))
}

pub type Stage = pending | confirmed | disputed

pub data Settled { by: Text, at: Moment, reason: Text }

pub data ConfirmedFile {
  sha256: Text,
  organizations: List<Text>,
  late_organizations: List<Text>,
  settled: Settled?,
}

pub data PlatformView is Json {
  platform: Text,
  status: Stage,
  required: Int,
  builds: Int,
  file: ConfirmedFile?,
}

// Anyone may see this, so it says nothing about a file that isn't confirmed.
pub fn platform_view(platform: Str, tally: Tally) -> PlatformView {
  var file: ConfirmedFile? = none
  status: Stage = match tally.status() {
    :pending => :pending
    :disputed => :disputed
    :confirmed(sha256) => {
      settled =
        tally.settlement.map(it => Settled { by: it.maintainer, at: it.at, reason: it.reason })
      file = ConfirmedFile {
        sha256,
        organizations: tally.organizations(sha256),
        late_organizations: tally.late_organizations(sha256),
        settled,
      }

      :confirmed
    }
  }

  PlatformView { platform, status, required: tally.required, builds: tally.votes.size, file }
}

pub data ReleaseView is Json {
  version: Text,
  source: Text,
  declared_at: Moment,
  platforms: List<PlatformView>,
}

fn view(state: State, version: Str, release: Release) -> ReleaseView {
  claim result.version == version and result.platforms == platforms_of(state, version)

  platforms = platforms_of(state, version)
  ReleaseView { version, source: release.source, declared_at: release.declared_at, platforms }
}

pub fn platforms_of(state: State, version: Str) -> List<PlatformView> {
  rows = state.tallies.all().under(version).to_list()
  rows.map(((target, tally)) => platform_view(target.1, tally))
}

type Platforms = List<Name>
  where 1 <= it.size <= 100 and Set.of(it).size == it.size, "must list 1 to 100 different platforms"

data NewRelease is Json {
  version: Version,
  source: Source,
  platforms: Platforms,
  required: Required = 2,
}

fn declare(caller: Maintainer, request: Request, new: NewRelease) -> Response {
  database.write(request, caller, (state, tx) => {
    access.require_maintainer(tx)
    if state.releases.has(new.version) {
      fail error.conflict("That version has already been declared.", code: "version_taken")
    }

    release = Release { source: new.source, declared_at: tx.now }
    state.add_release(new.version, release, new.platforms, new.required)
    http.json_of(201, view(state, new.version, release))
  })
}

data ReleasePage is Json { releases: List<ReleaseView>, next: Text? }

// The proofs of privacy stop at `page_of` and `find`, so these handlers should add nothing to them.
fn list(_: Anyone, request: Request, wanted: paging.PageQuery) -> ReleasePage {
  database.read(request, state => page_of(state, wanted))
}

fn show(_: Anyone, request: Request, version: Version) -> ReleaseView {
  database.read(request, state => find(state, version))
}

fn page_of(state: State, wanted: paging.PageQuery) -> ReleasePage {
  // The list says no more of a release's platforms than `find` does.
  claim every item in result.releases {
    if platforms_of(state, item.version) returns shown { item.platforms == shown }
  }

  newest_first = state.releases.all_by(it => it.declared_at).reversed()

  // The views are made in here so that the store ends a page once they're large.
  page =
    newest_first.page(wanted.from, wanted.limit, (version, row) => item_for(state, version, row))
  ReleasePage { releases: page.items, next: page.next }
}

// This is optional only so that a proof knows that `view` returned, for each item of a page.
fn item_for(state: State, version: Str, release: Release) -> ReleaseView? {
  view(state, version, release)
}

pub fn find(state: State, version: Str) -> ReleaseView {
  view(state, version, error.found(state.releases.get(version)))
}

fn delete(caller: Maintainer, request: Request, version: Version) -> Response {
  database.write(request, caller, (state, tx) => {
    access.require_maintainer(tx)
    if not state.releases.has(version) { fail error.not_found() }
    tx.allow_when_full()
    state.remove_release(version)
    tx.log_after_commit("{tx.user_id} deleted the release {version}")
    http.empty(204)
  })
}
