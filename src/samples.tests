// Makes the files and archives that tests look into.
import crc
import gzip
import random
import streams
import ./stored_files { File }

pub fn stored(contents: [u8], max_bytes: Int? = none) -> File {
  var at: Size = 0
  stored_files.save(max_bytes else contents.size, () => streams.next_from(contents, edit at)).keep()
}

// Bytes that compress, but only by about half.
pub fn noise(size: Size) -> List<u8> {
  var rng = random.new(1)
  List.filled_by(size, _ => u8(rng.below(16)))
}

// An entry to put in an archive.
pub data Item {
  name: Text,
  content: List<u8> = [],
  typeflag: u8 = '0',
  target: Text = "",
  mode: Int = 0o644,
  user: Text = "root",
  mtime: Int = 1_700_000_000,
  is_v7: Bool = false,
  // A zip's extra fields, in the entry's own header and in the directory.
  local_extra: List<u8> = [],
  central_extra: List<u8> = [],
}

pub fn item(name: Str, content: [u8]) -> Item { Item { name, content } }

// The entries of a small release.
pub fn app(run: [u8] = "built at 12:00") -> List<Item> {
  [item("app/run", run), item("app/README", "hello")]
}

pub fn as_v7(items: [Item]) -> List<Item> { items.map(entry => Item { ..entry, is_v7: true }) }

pub fn patched(bytes: [u8], at: Int, patch: [u8]) -> List<u8> {
  concat([bytes[..at], patch, bytes[at + patch.size..]])
}

// Changes a tar's first header, and mends its checksum.
pub fn with_field(tar: [u8], at: Int, field: [u8]) -> List<u8> {
  blank = patched(patched(tar, at, field), 148, " ".repeat(8))
  patched(blank, 148, "{blank[..512].sum(byte => Int(byte)).to_radix(8, 6)}\0")
}

fn tar_entry(entry: Item) -> List<u8> {
  var header = List.filled(512, u8(0))
  fields: List<(Int, Text)> = [
    (0, entry.name.first_bytes(100)),
    (100, entry.mode.to_radix(8, 7)),
    (108, "0000000"),
    (116, "0000000"),
    (124, entry.content.size.to_radix(8, 11)),
    (136, entry.mtime.to_radix(8, 11)),
    (157, entry.target),
    (257, "ustar\000"),
    (265, entry.user),
    (297, "root"),
  ]

  for (at, text) in fields {
    if at < 257 or not entry.is_v7 { header = patched(header, at, text) }
  }

  var bytes = with_field(header, 156, [entry.typeflag]) + entry.content
  bytes.grow_to(bytes.size.round_up(512), 0)
  bytes
}

pub fn tar_of(items: [Item]) -> List<u8> { concat([items.flat_map(tar_entry), [0; 1_024]]) }

pub fn tar_gz_of(items: [Item]) -> List<u8> { gzip.compress(tar_of(items)) }

// GNU's way to give the next entry a long name, or with 'K', a long target.
pub fn long_name(name: Str, typeflag: u8 = 'L') -> Item {
  Item { name: "././@LongLink", content: concat([name, [0]]), typeflag }
}

// A pax header for the next entry, or with 'g', for all later ones. A record is like "path=app".
pub fn pax(records: [Str], typeflag: u8 = 'x') -> Item {
  lines = records.map(record => {
    rest = " {record}\n"
    digits = "{rest.size + "{rest.size}".size}".size
    "{rest.size + digits}{rest}"
  })

  Item { name: "PaxHeader", content: lines.join("").into_bytes(), typeflag }
}

// An item's mode is all of its Unix attributes. Every time is 2023-11-14T22:13:20.
pub fn zip_of(items: [Item], is_deflated: Bool = true, has_descriptors: Bool = false) -> List<u8> {
  var zip = List<u8>(), directory = List<u8>()
  for entry in items {
    Item { name, content, mode, local_extra, central_extra, .. } = entry
    packed = if is_deflated { gzip.compress(content, :raw) } else { copy content }
    (flags, method) = (if has_descriptors { 8 } else { 0 }, if is_deflated { 8 } else { 0 })
    fields = le16s([20, flags, method, 0xb1aa, 0x576e])
    totals = le32s([crc.crc32(0, content), packed.size, content.size])
    directory += concat([le32s([0x0201_4b50]), [20, 3], fields, totals])
    directory += le16s([name.size, central_extra.size, 0, 0, 0, 0, mode])
    directory += concat([le32s([zip.size]), name, central_extra])

    early_totals = if has_descriptors { le32s([0, 0, 0]) } else { copy totals }
    zip += concat([
      le32s([0x0403_4b50]),
      fields,
      early_totals,
      le16s([name.size, local_extra.size]),
    ])
    zip += concat([name, local_extra, packed])
    if has_descriptors { zip += le32s([0x0807_4b50]) + totals }
  }

  ending = le32s([0x0605_4b50, 0]) + le16s([items.size, items.size])
  concat([zip, directory, ending, le32s([directory.size, zip.size]), le16s([0])])
}

// The extra field that gives another name to the zip's entry that's stored under `stored_name`.
pub fn unicode_path(stored_name: Str, name: Str) -> List<u8> {
  concat([le16s([0x7075, 5 + name.size]), [1], le32s([crc.crc32(0, stored_name)]), name])
}

fn le16s(numbers: [Int]) -> List<u8> { numbers.flat_map(number => u16(number).le_bytes().list()) }
fn le32s(numbers: [Int]) -> List<u8> { numbers.flat_map(number => u32(number).le_bytes().list()) }
