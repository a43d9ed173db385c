// Opens a stored file as an archive, whose format it tells by the bytes.
import error
import ./byte_ranges { Side }
import ./entries { Entries, Entry }
import ./stored_files { File }
import ./tar
import ./unpacking { Content, Packed, Reader, Refusal }
import ./zip

pub table Format | label: Str {
  tar            | "tar"
  tar_gz         | "tar.gz"
  zip            | "zip"
}

pub data Archive { format: Format, entries: Entries }

// Reads the whole file, and so checks every checksum. A refusal names the file by its side.
pub fn open(side: Side, file: File) -> Archive {
  read(file) catch Refusal(refusal) { fail error_for(side, refusal) }
}

// Returns the contents that two archives have under this name.
pub fn contents_named(name: Str, left: File, right: File) -> (Content, Content) {
  (some(in_left), some(in_right)) = (find(:left, left, name), find(:right, right, name))
    else fail error.new(404, "The archives don't both have that entry.", code: "no_entry")

  (content_of(left, in_left), content_of(right, in_right))
}

fn find(side: Side, file: File, name: Str) -> Entry? { copy open(side, file).entries.get(name) }

fn content_of(file: File, entry: Entry) -> Content {
  unpacking.part(file, entry.packed, entry.offset, entry.details.content.size)
}

fn error_for(side: Side, refusal: Refusal) -> error.Error {
  match refusal {
    :not_an_archive =>
      error.new(422, "The {side} file isn't a tar, a tar.gz or a zip.", code: "not_an_archive")
    :unreadable(reason) => error.new(422, "The {side} file {reason}.", code: "unreadable_archive")
    :too_large(reason) => error.new(422, "The {side} file {reason}.", code: "archive_too_large")
  }
}

fn read(file: File) -> Archive {
  plain = Packed { start: 0, end: file.size }
  gzipped = Packed { ..plain, compression: :gzip }
  format = format_of(first_block(file, plain), () => first_block(file, gzipped))
  found = match format {
    :tar => tar.read(file, plain)
    :tar_gz => tar.read(file, gzipped)
    :zip => zip.read(file)
  }

  Archive { format, entries: found }
}

// Decides how to read a file that begins with `head`. The first arm that matches wins.
fn format_of<E>(head: [u8], unpacked_head: fn() -> List<u8> fails E) -> Format {
  match tar.likeness(head) {
    // A tar begins with a name, which could look like any format, so its checksum decides first.
    :intact_header => :tar
    _ if head.starts_with([0x1f, 0x8b]) => {
      if tar.likeness(unpacked_head()) is :unlike { fail Refusal.not_an_archive }
      :tar_gz
    }
    :possible if not zip.has_signature(head) => :tar
    // A zip may have anything in front of it, so only reading its end can rule that out.
    else => :zip
  }
}

fn first_block(file: File, packed: Packed) -> List<u8> {
  var reader = Reader(file, packed)
  reader.peek(tar.block_size)
}
