// Reads the bytes of uploaded files, a block at a time so that a large one needs little memory.
import server/attachments { File }
import server/blobs
import server/http
import ./state { database }

pub const block_size = 1 << 20

// Returns the bytes from `start` up to `end`, or as many of them as the file has.
pub fn read(file: File, start: Int, end: Int) -> List<u8> {
  var contents = List<u8>()
  upto = min(end, file.blob.size)
  if start < upto {
    blobs.read(database.upload_folder(), file.blob, start, upto, chunk => contents.extend(chunk))
  }

  contents
}

pub fn are_identical(left: File, right: File) -> Bool {
  if left.blob.size != right.blob.size { return false }
  for at in 0..left.blob.size by block_size {
    if read(left, at, at + block_size) != read(right, at, at + block_size) { return false }
  }

  true
}

pub fn send(edit out: http.Stream, request: http.Request, file: File, name: Str) {
  folder = database.upload_folder()
  attachments.send(request, folder, file, "application/octet-stream", name, edit out)
}
