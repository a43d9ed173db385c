// Reads the entries of a zip, in the order of its central directory.
must only panic explicitly

import crc
import gzip
import ./byte_ranges { Span }
import ./entries { Collector, Details, Entries, Entry, Kind }
import ./stored_files { File }
import ./unpacking { bad_checksum, Packed, Reader, Refusal }

// The kinds of record. `size` leaves out any name, extra fields and comment that follow.
table Record | signature: u32 | size: Size {
  local      | 0x0403_4b50    | 30
  descriptor | 0x0807_4b50    | 16
  central    | 0x0201_4b50    | 46
  locator64  | 0x0706_4b50    | 20
  ending     | 0x0605_4b50    | 22
}

fn Record.is_at(self, bytes: [u8], at: Int) -> Bool { bytes.le32(at) == @signature }

pub fn has_signature(head: [u8]) -> Bool { Record.all.any(record => record.is_at(head, 0)) }

fn malformed() -> Refusal { :unreadable("is a malformed zip") }
fn needs_zip64() -> Refusal { :unreadable("needs ZIP64") }

// `base` is what to add to the offsets that the zip records, if a program was put in front of it.
data Directory { base: Int, start: Int, end: Int, count: Int, is_split: Bool }

pub fn read(file: File) -> Entries {
  directory = find_directory(file)
  if directory.is_split { fail Refusal.unreadable("is one part of a split zip") }

  var records = Reader(file, Packed { start: directory.start, end: directory.end })
  var found = Collector(), used = List<Span>()
  for _ in 0..directory.count {
    record = records.bytes(Record.central.size)
    if not Record.central.is_at(record, 0) { fail malformed() }
    header = read_header(record[6..], edit records)
    records.skip(record.load_le16(32))  // its comment

    start = directory.base + record.load_le32(42)
    if start >= directory.start { fail malformed() }
    packed = find_content(file, header, start, directory.start)
    mark_used(edit used, Span { start, end: packed.end })
    attributes = unix_attributes(record)
    details = Details {
      kind: kind_of(attributes, header.name),
      content: read_content(file, header, packed, edit found),
      mode: attributes.map(bits => bits & 0o7777),
      owner: none,
      modified: dos_text(record.load_le16(14), record.load_le16(12)),
    }

    found.add(header.name, Entry { details, packed, offset: 0 })
  }

  if not records.is_at_end() { fail malformed() }
  found.finish()
}

// The record that ends a zip is followed by a comment of up to 64 KiB, and perhaps by zeros. But a
// zip with something on both sides of it is only a part of some other file.
fn find_directory(file: File) -> Directory {
  claim if succeeds { 0 <= result.base <= result.start <= result.end <= file.size }

  begins_as_zip = has_signature(stored_files.read(file, 0, 4))
  offset = max(file.size - Record.locator64.size - Record.ending.size - 0xffff, 0)
  tail = stored_files.read(file, offset, file.size)
  earliest_end = if begins_as_zip { tail.trim_end_chars("\0").size } else { tail.size }

  var found = List<Directory>()
  for at in 0..=tail.size - Record.ending.size {
    invariant every it in found { 0 <= it.base <= it.start <= it.end <= file.size }

    if not Record.ending.is_at(tail, at) { continue }
    record = tail[at..]
    comment_end = at + Record.ending.size + record.load_le16(20)
    if not earliest_end <= comment_end <= tail.size { continue }
    if Record.locator64.is_at(tail, at - Record.locator64.size) { fail needs_zip64() }

    start = offset + at - record.load_le32(12)
    base = start - record.load_le32(16)
    count = record.load_le16(10)
    is_split = record.load_le32(4) != 0 or record.load_le16(8) != count

    // Otherwise a zip that's cut off after a jar that it holds would pass for that jar.
    if base == 0 or (base > 0 and count > 0 and not begins_as_zip) {
      found.push(Directory { base, start, end: offset + at, count, is_split })
    }
  }

  match found {
    [only] => only
    [] if begins_as_zip => fail Refusal.unreadable("is cut short, or lacks a zip's ending")
    [] => fail Refusal.not_an_archive
    else => fail malformed()
  }
}

// What the directory says of an entry, and the header in front of its content repeats.
data Header { name: List<u8>, is_deflated: Bool, has_descriptor: Bool, totals: Totals }
data Totals { checksum: u32, packed_size: Size, size: Size }

// `fields` begin at the version that the entry needs, and `rest` is at the name.
fn read_header(fields: [u8], edit rest: Reader) -> Header {
  require fields.size >= 26

  (flags, method) = (fields.load_le16(2), fields.load_le16(4))
  if (flags & 0x41) != 0 { fail Refusal.unreadable("needs decryption") }
  if method is not 0 | 8 {
    fail Refusal.unreadable("needs another compression than deflate")
  }

  (packed_size, size) = (fields.load_le32(14), fields.load_le32(18))
  if max(packed_size, size) == 0xffff_ffff { fail needs_zip64() }

  name = rest.bytes(fields.load_le16(22))
  if gives_another_name(rest.bytes(fields.load_le16(24)), name) {
    fail Refusal.unreadable("has a Unicode Path field that isn't its entry's name")
  }

  Header {
    name,
    is_deflated: method == 8,
    has_descriptor: (flags & 8) != 0,
    totals: Totals { checksum: fields.load_le32(10), packed_size, size },
  }
}

// Some tools unpack an entry under the name in this extra field, and others ignore it.
const unicode_path_tag = 0x7075

// Each extra field is a tag, a size and a body. A Unicode Path's name follows a version and a
// checksum, which a tool needn't look at.
fn gives_another_name(extra_fields: [u8], name: [u8]) -> Bool {
  var at = 0
  while at <= extra_fields.size - 4 {
    body = extra_fields[at + 4..].first_items(extra_fields.load_le16(at + 2))
    if extra_fields.load_le16(at) == unicode_path_tag and body.slice(5, body.size) != name {
      return true
    }

    at += 4 + body.size
  }

  false
}

// Tools that read a zip from its front go by each entry's own header, so that has to agree.
fn find_content(file: File, listed: Header, start: Size, directory_start: Size) -> Packed {
  require directory_start <= file.size

  var reader = Reader(file, Packed { start, end: directory_start })
  record = reader.bytes(Record.local.size)
  if not Record.local.is_at(record, 0) { fail malformed() }
  own = read_header(record[4..], edit reader)
  content_start = start + reader.position()
  end = content_start + listed.totals.packed_size
  if own.name != listed.name or own.is_deflated != listed.is_deflated or end > directory_start {
    fail malformed()
  }

  // A writer that can't seek puts the totals after the content, with or without a signature.
  if own.has_descriptor {
    descriptor = stored_files.read(file, end, end + Record.descriptor.size)
    if not [0, 4].any(at => descriptor.le32(at) == listed.totals.checksum) { fail bad_checksum() }
  } else if own.totals != listed.totals {
    fail malformed()
  }

  // Some writers call an empty entry deflated, but store nothing for it.
  compression: gzip.Format? = if own.is_deflated and end > content_start { :raw } else { none }
  Packed { start: content_start, end, compression }
}

// Entries that overlapped could make us decode the same bytes thousands of times.
fn mark_used(edit used: List<Span>, span: Span) {
  at = used.partition_point(earlier => earlier.end <= span.start)
  if used.get(at) is some(next) and next.start < span.end {
    fail Refusal.unreadable("has entries that overlap")
  }

  used.insert(at, span)
}

fn read_content(
  file: File,
  header: Header,
  packed: Packed,
  edit found: Collector,
) -> entries.Digest {
  var reader = Reader(file, packed), checksum: u32 = 0
  digest = found.read_content(edit reader, header.totals.size, piece => {
    checksum = crc.crc32(checksum, piece)
  })

  if not reader.is_at_end() { fail malformed() }
  if checksum != header.totals.checksum { fail bad_checksum() }
  digest
}

// Only a zip that was made on Unix or macOS has these, and it needn't.
fn unix_attributes(record: [u8]) -> Int? {
  require record.size == Record.central.size

  attributes = Int(record.load_le16(40))
  if record[5] is 3 | 19 and attributes != 0 { attributes } else { none }
}

fn kind_of(attributes: Int?, name: [u8]) -> Kind {
  if name.ends_with("/") { return :directory }
  match (attributes else 0) & 0o170000 {
    0 | 0o100000 => :file
    0o040000 => :directory
    0o120000 => :symlink
    else => :other
  }
}

// The fields are shown as they are, since some builds set them all to zero.
fn dos_text(date: Int, time: Int) -> Text {
  day = [date >> 5 & 15, date & 31].map(number => number.zero_pad(2))
  clock = [time >> 11, time >> 5 & 63, (time & 31) * 2].map(number => number.zero_pad(2))
  "{1980 + (date >> 9)}-{day.join("-")}T{clock.join(":")}"
}
