// Looks over the folder of uploads at a start, and removes the files that are no longer candidates.
import error
import io
import tasks
import server/http
import server/rules
import ./state { database, State }
import ./stored_files

// Call this before serving, while no upload is under way.
pub fn run_at_start() {
  saved = database.state()
  names = stored_files.names_on_disk()
  log_unknown(saved, names)
  require_store(saved, names)
  remove_leftovers(saved, names)
}

// A crash cut this upload off, or the store has dropped this file.
fn is_leftover(saved: State, name: Str) -> Bool {
  stored_files.is_unfinished(name) or saved.dropped.has(name)
}

fn log_unknown(saved: State, names: [Text]) {
  kept = Set.of(saved.candidates.all().values().map(candidate => copy candidate.file.id))
  for name in names {
    if kept.has(name) or is_leftover(saved, name) { continue }
    Log.line("the store doesn't know {name} in files/, so it's left there. Is this an older store?")
  }
}

// Only a builder uploads, and none is ever removed, so a store without builders can have no files.
fn require_store(saved: State, names: [Text]) {
  if saved.builders.size() == 0 and not names.is_empty() {
    fail error.other(
      "the data folder has files/, but not their store. Restore the store, or move files/ away"
    )
  }
}

fn remove_leftovers(saved: State, names: [Text]) {
  stored_files.remove(names.filter(name => is_leftover(saved, name)))
}

pub fn run_in_background(edit router: http.Router<Text>) {
  router.background(() => {
    while tasks.sleep(10s) is :woke {
      remove_dropped() catch io.Error(failure) { fail failure.error() }
    }
  })
}

// One file at a time would fall behind a builder that keeps replacing its uploads.
fn remove_dropped() {
  dropped = database.state().dropped.all().keys()
  for ids in dropped.chunks(1_000) {
    stored_files.remove(ids)
    database.change(rules.no_caller(), (state, _) => {
      for id in ids { state.dropped.remove(id) }
    })
  }
}
