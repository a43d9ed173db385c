// Removes the stored files that are no longer candidates.
import error
import io
import tasks
import server/http
import server/rules
import ./state { database }
import ./stored_files

// Frees the uploads that a crash cut off, and those that the store has dropped. Call it before
// serving, while no upload is under way.
pub fn remove_unfinished() {
  saved = database.state()
  ids = stored_files.ids_on_disk()
  kept = Set.of(saved.candidates.all().values().map(candidate => copy candidate.file.id))
  var unneeded = List<Text>()
  for id in ids {
    if stored_files.is_unfinished(id) or saved.dropped.has(id) {
      unneeded.push(id)
    } else if not kept.has(id) {
      Log.line("the store doesn't know {id} in files/, so it's left there. Is this an older store?")
    }
  }

  // Only a builder uploads, and none is ever removed, so these can't be this store's files.
  if saved.builders.size() == 0 and not ids.is_empty() {
    fail error.other(
      "the data folder has files/, but not their store. Restore the store, or move files/ away"
    )
  }

  stored_files.remove(unneeded)
}

pub fn run_in_background(edit router: http.Router<Text>) {
  router.background(() => {
    while tasks.sleep(10s) is :woke {
      remove_dropped() catch io.Error(failure) { fail failure.error() }
    }
  })
}

// One file at a time would fall behind a builder that keeps replacing its uploads.
fn remove_dropped() {
  dropped = database.state().dropped.all().keys()
  for ids in dropped.chunks(1_000) {
    stored_files.remove(ids)
    database.change(rules.no_caller(), (state, _) => {
      for id in ids { state.dropped.remove(id) }
    })
  }
}
