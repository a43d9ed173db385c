import system { FakeDisk }
import ./samples { stored }

with Fs, Disk, FileInfo, FileControl = FakeDisk.new()

test "files are identical only if every byte is" {
  with settings.Given = settings.give(Folder { path: "." }) {
    contents = List.filled(block_size + 2, u8(7))
    original = stored(contents)
    expect are_identical(original, stored(contents))
    expect not are_identical(original, stored(contents[1..]))
    for at in [0, block_size - 1, block_size, block_size + 1] {
      var changed = copy contents
      changed[at] = 8
      expect not are_identical(original, stored(changed))
    }
  }
}

test "a file over the limit is refused, and leaves nothing behind" {
  with settings.Given = settings.give(Folder { path: "." }) {
    expect stored("1234", max_bytes: 4).size == 4
    expect stored("12345", max_bytes: 4) fails error.Error { status: 413, .. }
    expect Fs.files.size == 1
  }
}
