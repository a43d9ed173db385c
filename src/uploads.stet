// The route by which a builder uploads its result.
//
// An upload takes two changes, since a change can't read files. The first saves the file as an
// arrival, which counts for nothing. If a candidate has the same hash, the two are then compared
// byte for byte. The second change casts the builder's vote.
import error
import json
import multipart
import tasks
import server/attachments { File }
import server/http { Request }
import server/rules
import server/verbs { Verbs }
import ./access { Uploader }
import ./agreement { Tally, Vote }
import ./environments { Environment }
import ./names { Name, Version }
import ./releases
import ./state { database, Build, State, Target }
import ./stored_files

const max_file_bytes = 256 << 20
const max_environment_bytes = 16 << 10
const max_form_bytes = max_file_bytes + (64 << 10)

pub const quotas = attachments.Options { max_bytes_per_owner: 64 << 30 }

pub fn add_routes(edit router: http.Router<Text>) {
  router.with(http.Options { max_body: max_form_bytes, stream_body: true }, group => {
    group.write_stream("PUT /releases/:version/:platform/build", upload)
  })
}

data Arrival { id: Text, file: File }

fn upload(
  caller: Uploader,
  edit out: http.Stream,
  request: Request,
  version: Version,
  platform: Name,
) {
  target: Target = (version, platform)
  if not database.state().tallies.has(target) { fail error.not_found() }
  release = error.found(database.state().releases.get(version))

  var form = multipart.form(request.header("content-type"), max_files: 1)
  form.max_total_field_bytes = "environment".size + max_environment_bytes
  if form.next_file(() => out.next_chunk(request)) is none {
    fail error.bad_request("The form needs a file.", code: "no_file")
  }

  arrival = receive(caller, () => form.next_chunk(() => out.next_chunk(request)))
  tally = count(
    caller,
    target,
    release.source,
    arrival,
    environment_in(form.finish()),
  ) catch failure {
    discard(arrival)
    fail failure
  }

  out.send(http.json_of(200, releases.platform_view(platform, tally)))
}

fn receive(caller: Uploader, source: fn() -> List<u8>? fails error.Error) -> Arrival {
  folder = database.upload_folder()
  attachments.create(
    caller.by,
    caller.name,
    folder,
    max_file_bytes,
    source,
    database,
    (state, tx, file) => {
      id = tx.new_id()
      state.arrivals.insert(id, file)
      Arrival { id, file }
    },
  )
}

fn environment_in(fields: multipart.Fields) -> Environment {
  if fields.get("environment") is some(text)
      and json.try_decode<Environment>(text) is some(environment)
      and not environment.is_empty() {
    return environment
  }

  fail error.bad_request(
    "The form needs an environment, which is a JSON object of one or more strings.",
    code: "bad_environment",
  )
}

// Counts an arrival as the caller's build of this source, and returns the new tally.
fn count(
  caller: Uploader,
  target: Target,
  source: Str,
  arrival: Arrival,
  environment: Environment,
) -> Tally {
  // Two builds that failed would otherwise agree.
  if arrival.file.blob.size == 0 {
    fail error.bad_request("The file is empty.", code: "empty_file")
  }

  key = (target.0, target.1, arrival.file.sha256)

  // This goes round again if another upload adds or drops the candidate during the comparison.
  loop {
    candidate = database.state().candidates.get(key)
    if candidate is some(file) {
      is_same = stored_files.are_identical(file, arrival.file) catch failure {
        if database.state().candidates.get(key) != candidate { continue }
        fail failure
      }

      if not is_same {
        fail error.conflict("A different file has the same SHA-256.", code: "hash_collision")
      }
    }

    counted: Tally? = database.change(caller.by, (state, tx) => {
      if error.found(state.releases.get(target.0)).source != source {
        fail error.conflict("The release was replaced during the upload.", code: "source_changed")
      }

      if state.candidates.get(key) != candidate { return none }
      state.arrivals.remove(arrival.id)
      build = Build { environment, uploaded_at: tx.now }
      some(record(edit state, target, caller.name, arrival.file, build))
    })

    if counted is some(tally) { return tally }
  }
}

fn record(edit state: State, target: Target, builder: Str, file: File, build: Build) -> Tally {
  (version, platform) = target
  registered = state.builders.get(builder) else panic("a builder is never removed")
  var tally = error.found(state.tallies.get(target))
  if not tally.cast(Vote { builder, organization: registered.organization, file: file.sha256 }) {
    fail error.conflict(
      "Your earlier upload has reached the required agreement, so it can't be replaced.",
      code: "already_agreed",
    )
  }

  if not state.candidates.has((version, platform, file.sha256)) {
    state.candidates.insert((version, platform, file.sha256), file)
  }

  state.builds.put((version, platform, builder), build)
  state.save_tally(target, tally)
  tally
}

// This has no caller, since the upload may have failed because its builder was revoked.
fn discard(arrival: Arrival) {
  tasks.uncanceled(10s, () => {
    database.change(rules.no_caller(), (state, _) => state.arrivals.remove(arrival.id))
  }) catch failure {
    Log.line("a refused upload stays on disk until the next start: {failure}")
  }
}

// Frees the uploads that a crash cut off between their two changes. Call it before serving.
pub fn discard_unfinished() {
  database.change(rules.no_caller(), (state, _) => { _ = state.arrivals.remove_range(:all) })
}
