// The route by which anyone downloads a confirmed file.
import error
import server/http { Anyone, Request }
import server/verbs { Verbs }
import ./byte_ranges { Span }
import ./names { Name, Version }
import ./range_header { RequestedRange }
import ./state { database, file_key, State, Target }
import ./stored_files { File }

pub fn add_routes(edit router: http.Router<Text>) {
  // Even a short range has its whole file hashed, which can take a second. Other requests run
  // between chunks.
  router.with(http.Options { cpu: 60s }, group => {
    group.stream("GET /releases/:version/:platform/download", download)
  })
}

pub fn offered_file(state: State, target: Target) -> File {
  // A confirmed file is never refused.
  claim succeeds == (state.tallies.row(target) is some(tally) and tally.status() is :confirmed(_))
  claim if succeeds {
    state.tallies.row(target) is some(tally) and any sha256: Text {
      tally.may_offer(sha256)
        and state.candidates.row(file_key(target, sha256)) is some(candidate)
        and result == candidate.file
    }
  }

  // It never asks for a file that isn't there, which would panic.
  claim before State.candidate(_, asked) {
    if state.is_whole() { state.candidates.has(asked) }
  }

  match error.found(state.tallies.get(target)).status() {
    :confirmed(sha256) => state.candidate(file_key(target, sha256))
    :pending => fail error.conflict("Too few organizations agree so far.", code: "pending")
    :disputed =>
      fail error.conflict("A maintainer has to settle a dispute first.", code: "disputed")
  }
}

pub fn download(
  _: Anyone,
  edit out: http.Stream,
  request: Request,
  version: Version,
  platform: Name,
) {
  claim before stored_files.send(_, sent, _, _, _) {
    any offered_file(_, asked) returned offered { asked == (version, platform) and sent == offered }
  }

  // A part has just the bytes that were asked for, and a range that has some is never refused.
  claim before stored_files.send(_, sent, _, part, _) {
    any wanted_range(_, _, _) returned range {
      if range is some(wanted) {
        part is some(span) and every at: Int {
          wanted.includes(at, sent.size) == (span.start <= at < span.end)
        }
      } else {
        part is none
      }
    }
  }

  claim before unsatisfiable(_, file) {
    any wanted_range(_, _, _) returned range {
      range is some(wanted) and every at: Int { not wanted.includes(at, file.size) }
    }
  }

  target: Target = (version, platform)

  // Verifying takes a while, so this starts again if the offer has ended by then.
  loop {
    file = offered_file(database.state(), target)
    var part: Span? = none
    if wanted_range(request, target, file) is some(wanted) {
      part = wanted.span_in(file.size) else return out.send(unsatisfiable(request, file))
    }

    stored_files.verify(file)
    if offered_file(database.state(), target) == file {
      return send_while_offered(edit out, target, file, part)
    }
  }
}

// Returns none if the whole file is to be sent, with 200.
fn wanted_range(request: Request, target: Target, file: File) -> RequestedRange? {
  if request.method != "GET" { return none }

  // Reading one of these fails if it was sent twice, which makes it malformed.
  range = request.header_bytes("range") catch _ { return none }
  if_range = request.header_bytes("if-range") catch _ { return none }
  wanted = try range_header.parse(try range)
  match if_range {
    some(tag) => if tag != etag_of(file).bytes { return none }
    none => if could_join_two_files(database.state(), target, file, wanted) { fail file_changed() }
  }

  wanted
}

// curl and wget send no If-Range, so they would add a part to whichever file they began here, and
// end up with one that nobody uploaded. wget does that even if it's sent the whole file.
fn could_join_two_files(state: State, target: Target, file: File, wanted: RequestedRange) -> Bool {
  wanted.span_in(file.size) != Span { start: 0, end: file.size }
    and state.has_offered_another(target, file.sha256)
}

fn file_changed() -> error.Error {
  error.conflict(
    "This address has offered another file. Delete what you have, and start again.",
    code: "file_changed",
  )
}

// `http.range_error` would add the header, but it has another code.
fn unsatisfiable(request: Request, file: File) -> http.Response {
  refusal = error.new(416, "The file has none of those bytes.", code: "range_not_satisfiable")
  http.coded_errors(request, refusal).header("content-range", "bytes */{file.size}")
}

fn etag_of(file: File) -> Text { "\"{file.sha256}\"" }

// A dispute also cuts off the downloads that have already begun, by making `offered_file` fail.
fn send_while_offered(edit out: http.Stream, target: Target, file: File, part: Span?) {
  out.abort_unless(
    1s,
    () => offered_file(database.state(), target) == file,
    stream => stored_files.send(edit stream, file, "{target.0}-{target.1}", part, etag_of(file)),
  )
}
