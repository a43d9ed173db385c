// The routes by which maintainers look into a disagreement. They show candidates that aren't
// confirmed, so a builder that could call them could copy a file in place of building it.
import server/http
import server/verbs { Verbs }
import ./byte_report
import ./entry_report
import ./groups

pub fn add_routes(edit router: http.Router<Text>) {
  claim before http.Router.adds(_, route, _) { route.entry is :staff }

  router.read("GET /releases/:version/:platform/groups", groups.list)

  // The largest file can take a second to verify.
  router.with(http.Options { cpu: 60s }, group => {
    group.stream("GET /releases/:version/:platform/groups/:sha256/file", groups.send_file)
  })

  // Two of the largest files can take a second to compare, and far longer to unpack. Other requests
  // run between blocks.
  router.with(http.Options { cpu: 20s, time_limit: 5m }, group => {
    group.read("GET /releases/:version/:platform/differences", byte_report.compare)
    group.read("GET /releases/:version/:platform/entries", entry_report.compare)
  })
}
