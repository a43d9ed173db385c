import settings
import system { FakeDisk }
import ./samples { stored }

with Fs, Disk, FileInfo, FileControl = FakeDisk.new(),
  settings.Given = settings.give(stored_files.Folder { path: "." })

fn reader_of(bytes: [u8], compression: gzip.Format?) -> Reader {
  file = stored(concat(["before", bytes, "after"]))
  Reader(file, Packed { start: 6, end: 6 + bytes.size, compression })
}

test "a reader returns just its part of the file, unpacked" {
  plain = samples.noise(3 * chunk_size)
  compression: gzip.Format? = each(none, :gzip, :raw)
  packed = if compression is some(format) { gzip.compress(plain, format) } else { copy plain }
  var reader = reader_of(packed, compression)
  expect reader.peek(5) == plain[..5] and reader.bytes(10) == plain[..10]
  reader.skip(chunk_size)
  expect reader.position() == chunk_size + 10
  expect reader.bytes(2 * chunk_size - 10) == plain[chunk_size + 10..]
  expect reader.is_at_end() and reader.peek(1).is_empty()
  expect reader.bytes(1) fails Refusal.unreadable(_)
}

test "gzip data may have several members, and zeros after them" {
  var reader = reader_of(concat([gzip.compress("one "), gzip.compress("two"), [0; 9]]), :gzip)
  expect reader.bytes(7) == "one two".bytes and reader.is_at_end()
}

test "gzip data with a bad ending is refused" {
  whole = gzip.compress("hello")
  body = whole[..whole.size - 8]
  damaged = each(concat([body]), concat([body, [0, 0, 0, 0, 5, 0, 0, 0]]), concat([whole, "junk"]))
  var reader = reader_of(damaged, :gzip)
  expect reader.peek(6) fails Refusal.unreadable(_)
}

const sample_size = 6 * chunk_size
type Offset = Int where 0 <= it <= sample_size

// A chunk's end then falls inside a header, a checksum or data that unpacks to nothing.
fn in_members(plain: [u8]) -> List<u8> {
  nothing = gzip.compress("").repeat(chunk_size / 19)
  plain.chunks(chunk_size).map(piece => gzip.compress(piece) + nothing).flatten()
}

test "a part can be read at any offset" (offsets: [Offset; 4]) {
  plain = samples.noise(sample_size)
  (compression, bytes): (gzip.Format?, List<u8>) = match each("stored", "raw", "members") {
    "stored" => (none, plain)
    "raw" => (:raw, gzip.compress(plain, :raw))
    else => (:gzip, in_members(plain))
  }

  [part_start, start, end, part_end] = offsets.sorted() else panic("there are four")
  packed = Packed { start: 6, end: 6 + bytes.size, compression }
  size = part_end - part_start
  content = part(stored(concat(["before", bytes])), packed, part_start, size, spacing: 1)
  expect read(content, start - part_start, end - part_start) == plain[start..end]
  expect read(content, end - part_start, size + 64) == plain[end..part_end]
}

test "a bookmark works wherever in a gzip member a chunk ends" {
  member = gzip.compress("0123456789")
  name = "n".repeat(chunk_size - 3 * member.size + each(0..member.size))
  named = concat([member[..3], [8], member[4..10], name, [0], member[10..]])
  file = stored(named + member.repeat(3))
  content = part(file, Packed { start: 0, end: file.size, compression: :gzip }, 0, 40, spacing: 1)
  for start in 0..=40 {
    expect read(content, start, 40) == "0123456789".repeat(4).bytes[start..]
  }
}
