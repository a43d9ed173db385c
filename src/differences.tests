import settings
import system { FakeDisk }
import ./samples

with Fs, Disk, FileInfo, FileControl = FakeDisk.new()

// A piece can be longer than what one reply shows.
type Length = Int where 1 <= it <= shown_bytes + 16
type Kind = same | changed | left_only | right_only
type Pieces = List<(Kind, Length)> where it.size <= 5

fn files_of(pieces: Pieces) -> (List<u8>, List<u8>) {
  var left = List<u8>(), right = List<u8>()
  for (kind, length) in pieces {
    bytes = List.filled_by(length, at => u8(at))
    if kind is not :right_only { left.extend(bytes) }
    if kind is not :left_only {
      right.extend(bytes.map(it => if kind is :changed { ~it } else { it }))
    }
  }

  (left, right)
}

// A stored file, and the offsets in it that replies have shown so far.
type Reader { contents: List<u8>, file: Content, seen: Set<Int> = Set() }

fn Reader.new(contents: [u8]) -> Reader {
  Reader { contents, file: unpacking.whole(samples.stored(contents)) }
}

fn Reader.look_at(edit self, side: Excerpt, from: Int) {
  expect 0 <= side.start <= side.end <= @contents.size
  expect side.start >= from or side.start == side.end

  shown_end = side.start + side.hex.size / 2
  expect shown_end <= side.end and side.hex == codec.hex(@contents[side.start..shown_end])
  for at in side.start..shown_end { @seen.add(at) }
}

fn Reader.expect_seen(self, side: Excerpt) {
  for at in side.start..side.end { expect @seen.has(at) }
}

test "moving `from` shows every byte of every range, and counts those that remain" (
  pieces: Pieces,
) {
  with settings.Given = settings.give(stored_files.Folder { path: "." }) {
    (left_contents, right_contents) = files_of(pieces)
    var left = Reader(left_contents), right = Reader(right_contents)
    (whole, _) = between(left.file, right.file, from: 0, limit: 200)

    var remaining = whole.sum(range => range.differing_bytes)
    for from in 0..=max(left.file.size, right.file.size) {
      (ranges, _) = between(left.file, right.file, from, limit: 200)
      for range in ranges {
        left.look_at(range.left, from)
        right.look_at(range.right, from)
      }

      // A range begins with a byte that differs, so moving past that one leaves one fewer.
      expect ranges.sum(range => range.differing_bytes) == remaining
      if ranges.any(range => range.left.start == from or range.right.start == from) {
        remaining -= 1
      }
    }

    expect remaining == 0
    for range in whole {
      left.expect_seen(range.left)
      right.expect_seen(range.right)
    }
  }
}
