// A release store that offers a download only after independent builders upload identical bytes.
// NOTES.md lists the rules that must always hold, and README.md says what checks each one.

import cores
import io
import settings
import system
import server/config
import server/http
import server/saved_state
import ./access
import ./archives
import ./builders
import ./byte_report
import ./cleanup
import ./disputes
import ./downloads
import ./entry_report
import ./groups
import ./privacy
import ./releases
import ./reports
import ./revocations
import ./state { database, maintainer_role }
import ./stored_files
import ./unpacking
import ./uploads

// A stored file leaves only as a confirmed download, or for a maintainer.
claim never uses stored_files.send except [downloads.download, groups.send_file]

// Its bytes are read only to test them for equality, or for a maintainer.
claim never uses stored_files.read except [
  stored_files.are_identical,
  byte_report.compare,
  entry_report.compare,
]

// It's sent, or looked into for a maintainer, only after it has been checked for damage.
claim before stored_files.send(_, file, _, _, _) { stored_files.verify(file) returned _ }
claim before unpacking.whole(file) { stored_files.verify(file) returned _ }
claim before archives.open(_, file) { stored_files.verify(file) returned _ }

// It's removed only if it wasn't counted, or is no longer a candidate.
claim never uses stored_files.remove except [
  uploads.discard,
  cleanup.remove_dropped,
  cleanup.remove_leftovers,
]

fn add_routes(edit router: http.Router<Text>) {
  builders.add_routes(edit router)
  revocations.add_routes(edit router)
  releases.add_routes(edit router)
  uploads.add_routes(edit router)
  downloads.add_routes(edit router)
  disputes.add_routes(edit router)
  reports.add_routes(edit router)
  cleanup.run_in_background(edit router)
  router.health("/healthz", () => true)
}

pub fn main() {
  system.private_file_modes()  // so that this machine's other users can't read what it saves
  host = settings.host("HOST") else "127.0.0.1"
  port = settings.port("PORT") else 8080
  data = settings.path("DATA") else "data"
  folder = stored_files.Folder { path: "{data}/files" }
  maintainers = config.tokens_from_env("MAINTAINER_TOKENS")
  http_config = http.Config {
    max_body: 65_536,
    staff_role: maintainer_role,
    // An unfinished upload takes up disk outside any quota. This allows one for each platform.
    calls_per_tenant: 128,
  }

  // Check the settings first, since opening the data may upgrade it, and that can't be undone.
  http_config.validate(host)
  with saved_state.Store = database.open(), settings.Given = settings.give(folder) {
    io.make_private_folders(folder.path)
    cleanup.run_at_start()
    cores.each(config.core_count(port), _ => {
      http.serve(
        host,
        port,
        http_config,
        request => access.sign_in(maintainers, request),
        http.coded_errors,
        add_routes,
        store: database.upkeep(),
      )
    })
  }
}
