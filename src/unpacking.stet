// Reads a part of a stored file in order, and decompresses it on the way. It holds only a chunk at
// a time, and lets other requests run between chunks.
import error
import gzip
import streams { Decompresses }
import tasks
import ./stored_files { File }

// Why we won't look inside a file. Each reason follows words such as "The left file".
pub type Refusal = not_an_archive | unreadable(error.Sentence) | too_large(error.Sentence)

fn cut_short() -> Refusal { :unreadable("is cut short") }
pub fn bad_checksum() -> Refusal { :unreadable("fails a checksum") }

// The bytes of a stored file from `start` up to `end`, which may be compressed.
pub data Packed { start: Size, end: Size, compression: gzip.Format? = none }

// Deflate data can be made slow to decode, so it's taken in small chunks.
const chunk_size = 16 << 10

unique type Source { file: File, packed: Packed, at: Size, decompressor: gzip.Decompressor? }

fn Source.next(edit self) -> List<u8>? {
  edit decompressor = @decompressor else return next_stored(@file, edit @at, @packed.end)

  // One stored chunk can unpack to a thousand times its size.
  if not tasks.yield_now() { fail error.new(503, "the request was canceled") }

  decompressor.next(() => next_stored(@file, edit @at, @packed.end)) catch gzip.Error(failure) {
    fail refusal_for(failure)
  }
}

fn next_stored(file: File, edit at: Size, end: Size) -> List<u8>? {
  if at >= end { return none }
  start = at
  at = min(start + chunk_size, end)
  stored_files.read(file, start, at)
}

fn refusal_for(failure: gzip.Error) -> Refusal {
  match failure {
    :truncated => cut_short()
    :bad_checksum => bad_checksum()
    :corrupt | :trailing_data | :needs_dictionary => :unreadable("has malformed compressed data")
    :too_big => :too_large("unpacks to over 1 GiB")
  }
}

// This is only a backstop, since each format has a lower limit.
const max_unpacked_bytes = 2 << 30

pub unique type Reader { source: Source, buffer: streams.Buffer }

pub fn Reader.new(file: File, packed: Packed) -> Reader {
  decompressor = packed.compression.map(format => gzip.Decompressor(format, max_unpacked_bytes))
  Reader {
    source: Source { file, packed, at: packed.start, decompressor },
    buffer: streams.Buffer(),
  }
}

// How many unpacked bytes come before the next one.
pub fn Reader.position(self) -> Size { @buffer.position() }

// Returns the next `count` bytes, or as many as are left, without moving past them.
pub fn Reader.peek(edit self, count: Size) -> List<u8> {
  _ = @buffer.fill(count, () => @source.next())
  copy @buffer.buffered().first_items(count)
}

// Compressed data's own ending, with any checksum, has been checked once this returns true.
pub fn Reader.is_at_end(edit self) -> Bool { @buffer.fill(1, () => @source.next()) == 0 }

// Passes the next `count` bytes to `add`, a piece at a time.
pub fn Reader.pass(edit self, count: Size, add: fn([u8])) {
  var remaining = count
  while remaining > 0 {
    if @is_at_end() { fail cut_short() }
    size = min(remaining, @buffer.size())
    add(@buffer.read(size))
    remaining -= size
  }
}

pub fn Reader.skip(edit self, count: Size) {
  @pass(count, _ => {})
}

pub fn Reader.bytes(edit self, count: Size) -> List<u8> {
  var bytes = List<u8>()
  @pass(count, piece => bytes.extend(piece))
  bytes
}
