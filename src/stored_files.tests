import system { FakeDisk }
import server/rules
import server/saved_state

with Fs, Disk, FileInfo, FileControl = FakeDisk.new()

fn stored(contents: [u8]) -> File {
  folder = database.upload_folder()
  attachments.create_many(
    rules.no_caller(),
    "ann",
    folder,
    [contents],
    database,
    (state, tx, files) => {
      state.arrivals.insert(tx.new_id(), files[0])
      files[0]
    },
  )
}

// An upload only gets this far if its hash matches, so no scene can make the answer false.
test "files are identical only if every byte is" {
  with saved_state.Store = database.open_in("data") {
    contents = List.filled(block_size + 2, u8(7))
    original = stored(contents)
    expect are_identical(original, stored(contents))
    expect not are_identical(original, stored(contents[1..]))
    for at in [0, block_size - 1, block_size, block_size + 1] {
      var changed = copy contents
      changed[at] = 8
      expect not are_identical(original, stored(changed))
    }
  }
}
