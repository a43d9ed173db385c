// The route by which a builder uploads its result.
import error
import io
import json
import multipart
import server/http { Request }
import server/verbs { Verbs }
import ./access { Uploader }
import ./agreement { Tally, Vote }
import ./environments { Environment }
import ./names { Name, Version }
import ./releases { PlatformView }
import ./revocations
import ./state { build_key, database, file_key, Build, Candidate, State, Target }
import ./stored_files { Draft, File }

const max_file_bytes = 256 << 20
const max_environment_bytes = 16 << 10
const max_form_bytes = max_file_bytes + (64 << 10)

pub fn add_routes(edit router: http.Router<Text>) {
  // An upload is compared with its group's file, which can take a second. Other requests run
  // between blocks.
  router.with(http.Options { max_body: max_form_bytes, stream_body: true, cpu: 20s }, group => {
    group.write_stream("PUT /releases/:version/:platform/build", upload)
  })
}

// All that's counted along with a file. `source` is the release's, as it was when the upload began.
data Upload { caller: Uploader, target: Target, source: Text, environment: Environment }

fn upload(
  caller: Uploader,
  edit out: http.Stream,
  request: Request,
  version: Version,
  platform: Name,
) {
  target: Target = (version, platform)
  if not database.state().tallies.has(target) { fail error.not_found() }
  release = error.found(database.state().releases.get(version))

  var form = multipart.form(request.header("content-type"), max_files: 1)
  form.max_total_field_bytes = "environment".size + max_environment_bytes
  if form.next_file(() => out.next_chunk(request))?.field_name != "file" {
    fail error.bad_request("The form needs a file, in the field `file`.", code: "no_file")
  }

  draft = stored_files.save(max_file_bytes, () => form.next_chunk(() => out.next_chunk(request)))
  environment = check_form(draft, form.finish()) catch e { fail give_up([draft.name()], e) }
  view = count(Upload { caller, target, source: release.source, environment }, draft)
  out.send(http.json_of(200, view))
}

// Returns the form's environment.
fn check_form(draft: Draft, fields: multipart.Fields) -> Environment {
  environment = environment_in(fields)

  // Two builds that failed would otherwise agree.
  if draft.size == 0 {
    fail error.bad_request("The file is empty.", code: "empty_file")
  }

  environment
}

fn environment_in(fields: multipart.Fields) -> Environment {
  if fields.get("environment") is some(text)
      and json.try_decode<Environment>(text) is some(environment)
      and not environment.is_empty() {
    return environment
  }

  fail error.bad_request(
    "The form needs an environment, which is a JSON object of one or more strings.",
    code: "bad_environment",
  )
}

// Counts a draft as the caller's build, and returns how the platform now stands. One copy of a file
// is enough, so the draft is kept only if it has no group to join.
fn count(sent: Upload, draft: Draft) -> PlatformView {
  joined = join_group(sent, draft.sha256, theirs => draft.is_identical_to(theirs)) catch e {
    fail give_up([draft.name()], e)
  }

  if joined is some(view) {
    discard([draft.name()])
    return view
  }

  file = draft.keep() catch e {
    // It may have failed before the draft was renamed, or after.
    fail give_up([draft.name(), draft.id], e.no_effect_error())
  }

  start_group(sent, file) catch e { fail give_up([file.id], e) }
}

// Makes the file a candidate. If another upload of the same bytes gets there first, this joins its
// group instead.
fn start_group(sent: Upload, file: File) -> PlatformView {
  loop {
    if try_to_record(sent, file, none) is some(view) { return view }

    joined = join_group(sent, file.sha256, theirs => stored_files.are_identical(theirs, file))
    if joined is some(view) {
      discard([file.id])
      return view
    }
  }
}

// Returns none if no candidate has this hash. The hash only finds the one that the upload might
// match, and the two are then compared byte for byte.
fn join_group(
  sent: Upload,
  sha256: Str,
  is_identical_to: fn(File) -> Bool fails io.Error | error.Error,
) -> PlatformView? {
  key = file_key(sent.target, sha256)
  loop {
    revocations.clear_target(sent.caller, sent.target)
    candidate = try database.state().candidates.get(key)
    is_same = is_identical_to(candidate.file) catch io.Error(failure) {
      if database.state().candidates.get(key) != candidate { continue }  // It has been dropped.
      fail failure.no_effect_error()
    }

    // Nobody knows two files with the same SHA-256, so the fault is ours and not the builder's.
    if not is_same { fail candidate.file.report_damage() }
    if try_to_record(sent, candidate.file, candidate) is some(view) { return view }
  }
}

// A change can't read files, so it relies on what was found before it. This returns none, and saves
// nothing, if the file's candidate is no longer the expected one, or a builder has been revoked.
fn try_to_record(sent: Upload, file: File, expected: Candidate?) -> PlatformView? {
  Upload { caller, target, source, environment } = sent
  database.change(caller.by, (state, tx) => {
    if error.found(state.releases.get(target.0)).source != source {
      fail error.conflict("The release was replaced during the upload.", code: "source_changed")
    }

    if not revocations.is_clear(state, target) { return none }
    if state.candidates.get(file_key(target, file.sha256)) != expected { return none }
    build = Build { environment, uploaded_at: tx.now }
    some(record(edit state, target, access.builder_name(tx), file, build))
  })
}

pub fn record(
  edit state: State,
  target: Target,
  builder: Str,
  file: File,
  build: Build,
) -> PlatformView {
  // An upload is refused only if the builder's earlier one, of another file, has reached agreement.
  claim succeeds
    == ((old state).tallies.row(target) is some(tally)
      and (old state).builders.row(builder) is some(registered)
      and tally.accepts(Vote { builder, organization: registered.organization, file: file.sha256 }))
  claim if fails refusal {
    identical(
      refusal,
      if (old state).tallies.has(target) { already_agreed() } else { error.not_found() },
    )
  }

  claim if succeeds {
    state.tallies.row(target) is some(tally)
      and any vote in tally.votes { vote.builder == builder and vote.file == file.sha256 }
  }

  claim if succeeds {
    state.tallies.row(target) is some(tally) and result == releases.platform_view(target.1, tally)
  }

  // Sending an agreed file again can't rewrite the evidence. Any other upload's build is saved.
  claim if succeeds and (old state).tallies.row(target) is some(tally) {
    key = build_key(target, builder)
    state.builds.row(key)
      == if tally.is_bound(builder) { (old state).builds.row(key) } else { build }
  }

  registered = state.builders.get(builder) else panic("a builder is never removed")
  var tally = error.found(state.tallies.get(target))
  was_bound = tally.is_bound(builder)
  if not tally.cast(Vote { builder, organization: registered.organization, file: file.sha256 }) {
    fail already_agreed()
  }

  key = file_key(target, file.sha256)
  if not state.candidates.has(key) {
    state.candidates.insert(key, Candidate { file, first_builder: builder })
  }

  if not was_bound { state.builds.put(build_key(target, builder), build) }
  state.save_tally(target, tally)
  releases.platform_view(target.1, tally)
}

fn already_agreed() -> error.Error {
  error.conflict(
    "Your earlier upload has reached the required agreement, so it can't be replaced.",
    code: "already_agreed",
  )
}

// Discards a failed upload, and returns its failure. If a change may have been saved, the file has
// to stay.
fn give_up(names: [Text], take failure: error.Error) -> error.Error {
  if failure.had_no_effect() { discard(names) }
  failure
}

fn discard(names: [Text]) {
  as_cleanup(() => stored_files.remove(names)) catch failure {
    Log.line("an unneeded upload couldn't be removed: {failure}")
  }
}
