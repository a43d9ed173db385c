// Reads a part of a stored file, and decompresses it on the way. It holds only a chunk at
// a time, and lets other requests run between chunks.
import error
import gzip
import streams { Decompresses }
import tasks
import ./stored_files { File }

// Why we won't look inside a file. Each reason follows words such as "The left file".
pub type Refusal = not_an_archive | unreadable(error.Sentence) | too_large(error.Sentence)

fn cut_short() -> Refusal { :unreadable("is cut short") }
pub fn bad_checksum() -> Refusal { :unreadable("fails a checksum") }

// The bytes of a stored file from `start` up to `end`, which may be compressed.
pub data Packed { start: Size, end: Size, compression: gzip.Format? = none }

// Deflate data can be made slow to decode, so it's taken in small chunks.
const chunk_size = 16 << 10

// This is only a backstop, since each format has a lower limit.
const max_unpacked_bytes = 2 << 30

unique type Source { file: File, packed: Packed, at: Size, decompressor: gzip.Decompressor? }

fn Source.new(file: File, packed: Packed) -> Source {
  decompressor = packed.compression.map(format => gzip.Decompressor(format, max_unpacked_bytes))
  Source { file, packed, at: packed.start, decompressor }
}

// Does a little of the work, which may not yield any bytes. Returns none at the end.
fn Source.next(edit self) -> List<u8>? {
  edit decompressor = @decompressor else return next_stored(@file, edit @at, @packed.end)

  // One stored chunk can unpack to a thousand times its size.
  if not tasks.yield_now() { fail error.new(503, "the request was canceled") }

  chunk = decompressor.read(4 * chunk_size) catch failure { fail refusal_for(failure) }
  if not chunk.is_empty() { return chunk }
  if next_stored(@file, edit @at, @packed.end) is some(stored) {
    decompressor.push(stored)
    return chunk
  }

  decompressor.finish() catch failure { fail refusal_for(failure) }
  none
}

fn next_stored(file: File, edit at: Size, end: Size) -> List<u8>? {
  if at >= end { return none }
  start = at
  at = min(start + chunk_size, end)
  stored_files.read(file, start, at)
}

fn refusal_for(failure: gzip.Error) -> Refusal {
  match failure {
    :truncated => cut_short()
    :bad_checksum => bad_checksum()
    :corrupt | :trailing_data | :needs_dictionary => :unreadable("has malformed compressed data")
    :too_big => :too_large("unpacks to over 1 GiB")
  }
}

pub unique type Reader { source: Source, buffer: streams.Buffer }

pub fn Reader.new(file: File, packed: Packed) -> Reader {
  Reader { source: Source(file, packed), buffer: streams.Buffer() }
}

// How many unpacked bytes come before the next one.
pub fn Reader.position(self) -> Size { @buffer.position() }

// Returns the next `count` bytes, or as many as are left, without moving past them.
pub fn Reader.peek(edit self, count: Size) -> List<u8> {
  _ = @buffer.fill(count, () => @source.next())
  copy @buffer.buffered().first_items(count)
}

// Compressed data's own ending, with any checksum, has been checked once this returns true.
pub fn Reader.is_at_end(edit self) -> Bool { @buffer.fill(1, () => @source.next()) == 0 }

// Passes the next `count` bytes to `add`, a piece at a time.
pub fn Reader.pass(edit self, count: Size, add: fn([u8])) {
  var remaining = count
  while remaining > 0 {
    if @is_at_end() { fail cut_short() }
    size = min(remaining, @buffer.size())
    add(@buffer.read(size))
    remaining -= size
  }
}

pub fn Reader.skip(edit self, count: Size) {
  @pass(count, _ => {})
}

pub fn Reader.bytes(edit self, count: Size) -> List<u8> {
  claim if succeeds { result.size == count }

  bytes = @peek(count)
  if bytes.size < count { fail cut_short() }
  @skip(count)
  bytes
}

// A whole file or an entry's content, which can be read at any offset.
pub type Content {
  file: File,
  packed: Packed,
  offset: Size,
  pub readonly size: Size,
  // Places where decompression can resume. They spare us holding the content in memory or a file.
  bookmarks: List<gzip.Bookmark> = [],
} where packed.compression is not none or packed.start + offset + size <= file.size

pub fn whole(file: File) -> Content {
  Content { file, packed: Packed { start: 0, end: file.size }, offset: 0, size: file.size }
}

// The `size` bytes at `offset` in what `packed` unpacks to. It gets a bookmark, which takes 33 KB,
// for every `spacing` bytes that go into the decompressor or come out.
pub fn part(
  file: File,
  packed: Packed,
  offset: Size,
  size: Size,
  spacing: Size = 1 << 20,
) -> Content {
  var source = Source(file, packed), bookmarks = List<gzip.Bookmark>(), unpacked = 0, marked = 0
  while packed.compression is not none and unpacked < offset + size {
    unpacked += source.next_again().size
    if source.at + unpacked - marked >= spacing and source.decompressor is some(decompressor) {
      if unpacked <= offset { bookmarks.clear() }
      bookmarks.push(decompressor.bookmark())
      marked = source.at + unpacked
    }
  }

  Content { file, packed, offset, size, bookmarks }
}

// Returns the bytes from `start` up to `end`, or up to the content's end if that comes first.
pub fn read(content: Content, start: Int, end: Int) -> List<u8> {
  require 0 <= start <= min(end, content.size)
  claim if succeeds { result.size == min(end, content.size) - start }

  // So what's proved of a comparison of whole files rests only on `stored_files.read`.
  claim every stored: List<u8> {
    if succeeds and identical(content, whole(content.file)) and content.file.holds(stored) {
      result == stored[start..min(end, stored.size)]
    }
  }

  Content { file, packed, offset, size, bookmarks } = content
  (first, last) = (offset + start, offset + min(end, size))
  if packed.compression is none {
    return stored_files.read(file, packed.start + first, packed.start + last)
  }

  var source = Source(file, packed), unpacked = 0, bytes = List<u8>()
  if bookmarks.last_where(mark => mark.output_offset <= first) is some(mark) {
    source.decompressor = gzip.Decompressor.from_bookmark(mark)
    source.at += mark.input_offset
    unpacked = mark.output_offset
  }

  while unpacked < last {
    invariant bytes.size == unpacked.clamp(first, last) - first

    chunk = source.next_again()
    wanted = chunk.first_items(last - unpacked)
    bytes.extend(wanted.last_items(max(unpacked + wanted.size - first, 0)))
    unpacked += chunk.size
  }

  bytes
}

// The content has this size, and each read of it so far gave what these bytes have there.
pub spec fn Content.holds(self, bytes: [u8]) -> Bool {
  @size == bytes.size and every read(asked, start, end) returned got {
    if identical(asked, self) and 0 <= start <= min(end, bytes.size) {
      got == bytes[start..min(end, bytes.size)]
    }
  }
}

// These bytes were there when the archive was checked, so if they aren't now, it's the disk's
// fault.
fn Source.next_again(edit self) -> List<u8> {
  (@next() catch Refusal(_) { none }) else fail @file.report_damage()
}
