// Removes the stored files that are no longer candidates.
import io
import tasks
import server/http
import server/rules
import ./state { database }
import ./stored_files

// Frees the uploads that a crash cut off. Call it before serving, while none is under way.
pub fn remove_unfinished() {
  kept = database.state().candidates.all().values().map(candidate => copy candidate.file.id)
  stored_files.remove_all_except(Set.of(kept))
}

pub fn run_in_background(edit router: http.Router<Text>) {
  router.background(() => {
    while tasks.sleep(10s) is :woke {
      remove_dropped() catch io.Error(failure) { fail failure.error() }
    }
  })
}

fn remove_dropped() {
  for id in database.state().dropped.all().keys() {
    stored_files.remove(id)
    database.change(rules.no_caller(), (state, _) => state.dropped.remove(id))
  }
}
