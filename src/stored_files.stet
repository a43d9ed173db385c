// Keeps the bytes of uploads in a folder, and handles them a block at a time, so that a large one
// needs little memory. server/attachments won't do, since it can't read a file back to compare it.
import codec
import error
import file_trees
import io
import settings
import sha256 { Sha256 }
import tasks
import server/http
import ./byte_ranges { Span }
import ./whole_files { WholeFiles }

pub const block_size = 1 << 20

// main gives this to the handlers.
pub data Folder { path: Path }

// A file is written once, and never changed. Its id is random, and is its name in the folder.
pub data File { id: Text, size: Size, sha256: Text }

fn folder() -> Path { settings.Given<Folder>.get().path }
fn path_of(name: Str) -> Path { "{folder()}/{name}" }

// An upload's bytes, until they're kept as the File that has this id. A start can't tell a File
// that was never counted from one that a newer store has, so it throws away only drafts.
pub type Draft { pub readonly id: Text, pub readonly size: Size, pub readonly sha256: Text }

fn draft_name(id: Str) -> Text { "{id}.unfinished" }
pub fn Draft.name(self) -> Text { draft_name(@id) }

// Saves the chunks that `source` returns.
pub fn save(max_bytes: Int, source: fn() -> List<u8>? fails error.Error) -> Draft {
  id = codec.hex(Random.bytes(16))
  var hash = Sha256(), size = 0
  io.save_with(path_of(draft_name(id)), durable: false, add => {
    while source() is some(chunk) {
      size += chunk.size
      if size > max_bytes {
        fail error.new(413, "The file is over {max_bytes} bytes.", code: "too_large")
      }

      hash.add(chunk)
      add(chunk)
    }
  })

  Draft { id, size, sha256: codec.hex(hash.digest()) }
}

// The file survives a power loss, and any start, once this has returned.
pub fn Draft.keep(self) -> File {
  io.rename(path_of(@name()), path_of(@id))
  File { id: @id, size: @size, sha256: @sha256 }
}

pub fn Draft.is_identical_to(self, file: File) -> Bool {
  are_identical(file, File { id: @name(), size: @size, sha256: @sha256 })
}

// This name in the folder is a draft's, or that of the hidden file that `io.save_with` writes
// first.
pub fn is_unfinished(name: Str) -> Bool {
  match name.split('.').list() {
    ["", id, ..] => is_id(id) and file_trees.is_unfinished(name)
    [id, ..] => is_id(id) and name == draft_name(id)
    [] => false
  }
}

fn is_id(text: Str) -> Bool { codec.from_hex(text)?.size == 16 }

// This waits for the disk just once, however many files there are.
pub fn remove(names: [Text]) {
  for name in names {
    io.remove(path_of(name), durable: false)
    _ = tasks.yield_now()  // Freeing a large file takes a while, so let other requests run.
  }

  io.sync(folder())
}

// This includes what an unfinished `save` left, but not a folder, such as a disk's lost+found.
pub fn names_on_disk() -> List<Text> {
  entries = io.list(folder())
  entries.filter(entry => entry.stat.kind is not :folder).map(entry => copy entry.name)
}

// Returns the bytes from `start` up to `end`, or up to the file's end if that comes first.
pub fn read(file: File, start: Int, end: Int) -> List<u8> {
  require 0 <= start <= min(end, file.size)

  let_others_run()
  io.open(path_of(file.id)).read_exact(start, min(end, file.size) - start)
    else fail file.report_damage()
}

// A read doesn't wait, so without this a loop of them would hold up other requests.
fn let_others_run() {
  if not tasks.yield_now() { fail error.new(503, "the request was canceled") }
}

// Reads the whole file, and fails unless it still has the size and the hash that it was saved with.
pub fn verify(file: File) {
  opened = io.open(path_of(file.id)) catch failure {
    Log.line("can't open the stored file {file.id}, whose SHA-256 is {file.sha256}: {failure}")
    fail failure
  }

  if opened.size() != file.size { fail file.report_damage() }

  var at: Size = 0, hash = Sha256()
  while opened.next_at(edit at) is some(chunk) {
    hash.add(chunk)
    let_others_run()
  }

  if codec.hex(hash.digest()) != file.sha256 { fail file.report_damage() }
}

// Tells the operator which file to replace, and returns the request's error. The error itself won't
// do for that, since the server logs only some of a failure that keeps happening.
pub fn File.report_damage(self) -> error.Error {
  Log.line("the stored file {@id} is damaged. Replace it with one whose SHA-256 is {@sha256}")
  error.other("a stored file is damaged")
}

// The file has this size, and each read of it so far gave what these bytes have there.
pub spec fn File.holds(self, bytes: [u8]) -> Bool {
  @size == bytes.size and every read(asked, start, end) returned got {
    if asked == self and 0 <= start <= min(end, bytes.size) {
      got == bytes[start..min(end, bytes.size)]
    }
  }
}

pub fn are_identical(left: File, right: File) -> Bool {
  claim every files: WholeFiles {
    if succeeds and left.holds(files.left) and right.holds(files.right) {
      result == (files.left == files.right)
    }
  }

  if left.size != right.size { return false }
  for at in 0..left.size by block_size {
    invariant every files: WholeFiles {
      if left.holds(files.left) and right.holds(files.right) {
        every done in 0..at { files.left.get(done) == files.right.get(done) }
      }
    }

    if read(left, at, at + block_size) != read(right, at, at + block_size) { return false }
  }

  true
}

// Sends the whole file, or else just `part`, with 206. Either way it hashes all of the file
// again, to cut the download off if damage has arisen since `verify`.
pub fn send(edit out: http.Stream, file: File, name: Str, part: Span? = none, etag: Str = "") {
  claim before http.Stream.start_download_range(_, _, first, upto, size, _) {
    part == Span { start: first, end: upto } and size == file.size
  }

  opened = io.open(path_of(file.id))
  (start, end) = (part?.start else 0, part?.end else file.size)
  has_started = if part is none {
    out.start_download(name, file.size, etag)
  } else {
    out.start_download_range(name, start, end, file.size, etag)
  }

  if not has_started { return }

  var at: Size = 0, hash = Sha256(), last_piece = List<u8>()
  while at < file.size {
    offset = at
    chunk = opened.next_at(edit at) else fail file.report_damage()
    hash.add(chunk)

    piece = chunk[start.clamp(offset, at) - offset..end.clamp(offset, at) - offset]
    if at >= end { last_piece.extend(piece) } else if not out.write(piece) { return }

    // Nothing is written outside the part, so nothing else would let other requests run.
    if not tasks.yield_now() { return }
  }

  // Without its last piece, a damaged file can't pass for a finished download.
  if codec.hex(hash.digest()) != file.sha256 { fail file.report_damage() }
  _ = out.write(last_piece)
}
