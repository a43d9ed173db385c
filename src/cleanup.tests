import server/scenarios { checkpoint, count_files_containing, kill, start, wait }
import ./scenes { copy_store, start_on, store_paths, with_server }

with scenarios

test "a server that finds uploads but no store doesn't start, and leaves them alone" {
  with_server(() => {
    scenes.declare_and_upload("a1=the-tool b1=the-tool")
    kill()
    for path in store_paths() { scenarios.remove_file(path) }

    // The second try finds the empty store that the first one made.
    for _ in 0..2 {
      since = checkpoint()
      start([])
      wait(1s)
      expect count_files_containing("the-tool") == 1
      expect since.exit_codes() == [1] and since.was_logged("Restore the store")
    }
  })
}

test "a folder among the uploads, as at the top of a disk, doesn't stop the server" {
  with_server(() => {
    if each(false, true) { scenes.declare_and_upload("a1=the-tool") }
    kill()
    scenarios.write_file("data/files/lost+found/12", "recovered")
    start([])
    expect scenarios.anonymous().get("/healthz").status() == 200
    expect count_files_containing("recovered") == 1
  })
}

test "whichever of the store's files are missing at a start, putting them back loses nothing" {
  with_server(() => {
    scenes.declare_and_upload("a1=the-tool b1=the-tool")
    kill()
    backup = copy_store()
    for (path, _) in backup {
      if each(false, true) { scenarios.remove_file(path) }
    }

    since = checkpoint()
    start([])
    wait(1m)
    if since.exit_codes().is_empty() { kill() }  // It can do without some of them.
    for (path, contents) in backup { scenarios.write_file(path, contents) }
    start([])
    expect scenes.downloaded().body == "the-tool"
  })
}

test "a start on an older store leaves the files that it doesn't know, and names them" {
  with_server(() => {
    scenes.declare_and_upload("a1=first b1=first")
    scenarios.send_sigterm()
    older = copy_store()

    start([])
    _ = scenes.declare("2.0")
    for name in ["c", "d"] {
      _ = scenes.upload(scenes.new_builder(name, name), "second", target: "2.0/linux")
    }

    (first, second) = (scenes.stored_name("first"), scenes.stored_name("second"))
    scenarios.send_sigterm()
    newer = copy_store()
    scenarios.write_file("data/files/notes.txt", "my notes")

    since = checkpoint()
    start_on(older)
    wait(30s)
    expect scenarios.anonymous().get("/releases/2.0").status() == 404
    expect scenarios.read_file("data/files/{first}") == "first" and not since.was_logged(first)
    expect scenarios.read_file("data/files/{second}") == "second" and since.was_logged(second)
    expect scenarios.read_file("data/files/notes.txt") == "my notes"
    expect since.was_logged("notes.txt")

    scenarios.send_sigterm()
    start_on(newer)
    expect scenarios.anonymous().get("/releases/2.0/linux/download").body == "second"
  })
}

test "a start removes half-written uploads, even an earlier version's, and nothing like them" {
  id = "0123456789abcdef".repeat(2)
  saving = "152163dac47623c2.saving~"
  unfinished: List<Text> = ["{id}.unfinished", ".{id}.unfinished.{saving}", ".{id}.{saving}"]
  others: List<Text> = [id, "{id}.bak", ".{id}.swp", "notes.unfinished", ".notes.{saving}", ".keep"]
  with_server(() => {
    scenes.declare_and_upload("a1=the-tool")
    kill()
    for name in unfinished { scenarios.write_file("data/files/{name}", "half of a file") }
    for name in others { scenarios.write_file("data/files/{name}", "not ours") }

    since = checkpoint()
    start([])
    wait(scenarios.day * 2)
    expect count_files_containing("half of a file") == 0
    expect count_files_containing("not ours") == others.size
    expect others.all(name => since.was_logged(name))
    expect since.log_lines().count(line => line.contains("store doesn't know")) == others.size
  })
}

test "a file that was given up just before a crash is still freed" {
  with_server(() => {
    scenes.declare_and_upload("a1=the-tool")
    name = scenes.stored_name("the-tool")
    expect scenes.maintainer().delete("/releases/1.0").status() == 204
    kill()
    expect count_files_containing("the-tool") == 1

    since = checkpoint()
    start([])
    wait(1s)
    expect count_files_containing("the-tool") == 0 and not since.was_logged(name)
  })
}

test "an upload that a crash cuts off leaves nothing behind" {
  with_server(() => {
    _ = scenes.declare("1.0")
    slow = scenes.new_builder("a1", "a").with_slow_body(10s)
    environment = `{"cc":"` + "x".repeat(1_000) + `"}`  // The file has arrived long before this.
    delay = 1s * each(1..10)
    _ = tasks.all(
      () => scenes.upload(slow, "the-tool", environment),
      () => {
        wait(delay)
        kill()
      },
    )

    start([])
    wait(1s)
    expect scenarios.main_host().edit_disk(disk => disk.files.keys()) == store_paths()
  })
}

test "the cleanup keeps up with a builder that replaces its uploads as fast as it can" {
  set_time_limit(120s)
  with_server(() => {
    _ = scenes.declare("1.0")
    a1 = scenes.new_builder("a1", "a")
    for number in 0..100 { _ = scenes.status_after(a1, "attempt {number}") }

    // Uploads wait for the disk side by side, so the cleanup can't afford to wait for each file.
    scenarios.set_disk_fault(:slow(500ms))
    wait(15s)
    expect count_files_containing("attempt ") == 1 and scenarios.stored_rows("dropped").is_empty()
  })
}
