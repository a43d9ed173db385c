// The route by which anyone downloads a confirmed file.
import error
import server/http { Anyone }
import server/verbs { Verbs }
import ./names { Name, Version }
import ./state { database, State, Target }
import ./stored_files { File }

pub fn add_routes(edit router: http.Router<Text>) {
  router.stream("GET /releases/:version/:platform/download", download)
}

pub fn offered_file(state: State, target: Target) -> File {
  // A confirmed file is never refused.
  claim succeeds == (state.tallies.row(target) is some(tally) and tally.status() is :confirmed(_))
  claim if succeeds {
    state.tallies.row(target) is some(tally) and any sha256: Text {
      tally.may_offer(sha256)
        and state.candidates.row((target.0, target.1, sha256)) is some(candidate)
        and result == candidate.file
    }
  }

  // It never asks for a file that isn't there, which would panic.
  claim before State.candidate(_, asked, sha256) {
    if state.is_whole() { state.candidates.has((asked.0, asked.1, sha256)) }
  }

  match error.found(state.tallies.get(target)).status() {
    :confirmed(sha256) => state.candidate(target, sha256)
    :pending => fail error.conflict("Too few organizations agree so far.", code: "pending")
    :disputed =>
      fail error.conflict("A maintainer has to settle a dispute first.", code: "disputed")
  }
}

pub fn download(_: Anyone, edit out: http.Stream, version: Version, platform: Name) {
  claim before stored_files.send(_, sent, _) {
    any offered_file(_, asked) returned offered { asked == (version, platform) and sent == offered }
  }

  target: Target = (version, platform)
  send_while_offered(edit out, target, offered_file(database.state(), target))
}

// A dispute also cuts off the downloads that have already begun, by making `offered_file` fail.
fn send_while_offered(edit out: http.Stream, target: Target, file: File) {
  out.abort_unless(
    1s,
    () => offered_file(database.state(), target) == file,
    stream => stored_files.send(edit stream, file, "{target.0}-{target.1}"),
  )
}
