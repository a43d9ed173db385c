import settings
import system { FakeDisk }
import ./samples { stored }

with Fs, Disk, FileInfo, FileControl = FakeDisk.new(),
  settings.Given = settings.give(stored_files.Folder { path: "." })

fn reader_of(bytes: [u8], compression: gzip.Format?) -> Reader {
  file = stored(concat(["before", bytes, "after"]))
  Reader(file, Packed { start: 6, end: 6 + bytes.size, compression })
}

test "a reader returns just its part of the file, unpacked" {
  plain = samples.noise(3 * chunk_size)
  compression: gzip.Format? = each(none, :gzip, :raw)
  packed = if compression is some(format) { gzip.compress(plain, format) } else { copy plain }
  var reader = reader_of(packed, compression)
  expect reader.peek(5) == plain[..5] and reader.bytes(10) == plain[..10]
  reader.skip(chunk_size)
  expect reader.position() == chunk_size + 10
  expect reader.bytes(2 * chunk_size - 10) == plain[chunk_size + 10..]
  expect reader.is_at_end() and reader.peek(1).is_empty()
  expect reader.bytes(1) fails Refusal.unreadable(_)
}

test "gzip data may have several members, and zeros after them" {
  var reader = reader_of(concat([gzip.compress("one "), gzip.compress("two"), [0; 9]]), :gzip)
  expect reader.bytes(7) == "one two".bytes and reader.is_at_end()
}

test "gzip data with a bad ending is refused" {
  whole = gzip.compress("hello")
  body = whole[..whole.size - 8]
  damaged = each(concat([body]), concat([body, [0, 0, 0, 0, 5, 0, 0, 0]]), concat([whole, "junk"]))
  var reader = reader_of(damaged, :gzip)
  expect reader.peek(6) fails Refusal.unreadable(_)
}
