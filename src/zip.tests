import settings
import sha256
import system { FakeDisk }
import ./samples { app, item, patched, unicode_path, zip_of, Item }

with Fs, Disk, FileInfo, FileControl = FakeDisk.new(),
  settings.Given = settings.give(stored_files.Folder { path: "." })

fn entries_of(zip: [u8]) -> Entries { read(samples.stored(zip)) }
fn first_of(zip: [u8]) -> Details { entries_of(zip).value_at(0).details }

fn why_unreadable(zip: [u8]) -> Text {
  _ = entries_of(zip) catch Refusal.unreadable(reason) { return "{reason}" }
  "it's readable"
}

// Changes the last record of that kind.
fn with_field(zip: [u8], record: Record, at: Int, field: [u8]) -> List<u8> {
  start = zip.find_last_bytes(record.signature.le_bytes()) else panic("the zip has that record")
  patched(zip, start + at, field)
}

fn with_comment(zip: [u8], comment: [u8]) -> List<u8> {
  concat([with_field(zip, :ending, 20, u16(comment.size).le_bytes()), comment])
}

test "an entry has the same details, however it's stored" {
  zip = zip_of(app(), is_deflated: each(true, false), has_descriptors: each(true, false))
  expect entries_of(zip).keys().join(" ") == "app/run app/README"
  expect first_of(zip) == Details {
    kind: :file,
    content: entries.Digest { size: 14, sha256: sha256.sha256("built at 12:00") },
    mode: 0o644,
    owner: none,
    modified: "2023-11-14T22:13:20",
  }
}

expect dos_text(0, 0) == "1980-00-00T00:00:00"

test "a mode and a kind come from Unix attributes, if there are any" {
  link = zip_of([Item { ..item("lib", "lib.so.1"), mode: 0o120777 }])
  expect first_of(link).kind == :symlink and first_of(link).mode == 0o777

  from_dos = first_of(with_field(link, :central, 5, [0]))
  expect from_dos.kind == :file and from_dos.mode is none

  folder = first_of(zip_of([Item { name: "app/", mode: 0 }]))
  expect folder.kind == :directory and folder.mode is none
}

test "a zip may have a script in front, or a comment or zeros behind" {
  zip = zip_of(app())
  wrapped = each(
    concat(["#!/bin/sh\n", zip]),
    with_comment(zip, "x".repeat(0xffff)),
    with_comment(zip, zip_of([])),
    concat([zip, [0; 100]]),
  )

  expect entries_of(wrapped).size == 2
}

test "a zip may be empty, but has to have an ending" {
  expect entries_of(zip_of([])).is_empty()
  expect entries_of("hello") fails Refusal.not_an_archive
  expect entries_of(concat(["header", zip_of(app()), [0; 100]])) fails Refusal.not_an_archive
}

test "a zip that's cut short is refused, even just after a jar that it holds" {
  zip = zip_of([item("a.jar", zip_of([item("a", "")]))], is_deflated: false)
  for size in 4..zip.size { expect entries_of(zip[..size]) fails Refusal.unreadable(_) }
}

test "a refusal gives its reason" {
  (record, at, field, reason): (Record, Int, List<u8>, Text) = each(
    (:central, 8, [1], "needs decryption"),
    (:central, 10, [12], "needs another compression than deflate"),
    (:central, 24, [0xff, 0xff, 0xff, 0xff], "needs ZIP64"),
    (:ending, -20, [0x50, 0x4b, 6, 7], "needs ZIP64"),
    (:ending, 4, [1], "is one part of a split zip"),
    (:ending, 8, [1, 0, 1, 0], "is a malformed zip"),  // The count leaves an entry out.
    (:ending, 8, [3, 0, 3, 0], "is cut short"),
    (:central, 42, [0, 0, 0, 0x7f], "is a malformed zip"),
    (:local, 8, [8], "is a malformed zip"),
    (:local, 22, [4], "is a malformed zip"),
    (:local, 30, ['b'], "is a malformed zip"),
    (:local, 40, ['j'], "fails a checksum"),
  )

  expect why_unreadable(with_field(zip_of(app(), is_deflated: false), record, at, field)) == reason
}

test "a descriptor's checksum has to hold too" {
  zip = with_field(zip_of(app(), has_descriptors: true), :descriptor, 4, [0])
  expect why_unreadable(zip) == "fails a checksum"
}

test "an entry can't unpack to more than it says" {
  zip = with_field(zip_of(app(), has_descriptors: true), :central, 24, [4])
  expect why_unreadable(zip) == "is a malformed zip"
}

test "entries may be in any order, but can't overlap" {
  var used = List<Span>()
  for start in [20, 0, 10] { mark_used(edit used, Span { start, end: start + 10 }) }
  expect mark_used(edit used, Span { start: 29, end: 40 }) fails Refusal.unreadable(_)

  inner = item("b", "hello")
  zip = zip_of([item("a", zip_of([inner], is_deflated: false)), inner], is_deflated: false)
  expect why_unreadable(with_field(zip, :central, 42, [31])) == "has entries that overlap"
}

// Puts the fields in either one of the headers of an entry named "run".
fn with_extra(fields: [u8]) -> List<u8> {
  zip_of([
    each(Item { name: "run", local_extra: fields }, Item { name: "run", central_extra: fields }),
  ])
}

test "a Unicode Path field in either header has to have the entry's own name" {
  (own, other) = (unicode_path("run", "run"), unicode_path("run", "notes"))
  fields = each(
    copy other,
    own + other,
    patched(own, 0, "UT") + other,
    patched(other, 2, [99]),  // It runs past the end.
    patched(other, 4, [2]),   // It has another version.
    unicode_path("stale", "notes"),
    unicode_path("run", "run2"),
    unicode_path("run", ""),
    patched(own[..4], 2, [0]),
  )

  expect why_unreadable(with_extra(fields))
    == "has a Unicode Path field that isn't its entry's name"
}

test "other extra fields are packaging, even if they're malformed" {
  (own, other) = (unicode_path("run", "run"), unicode_path("run", "notes"))
  fields = each(
    own + own,
    concat([own, [0, 0, 0]]),
    concat(["UT", u16(other.size).le_bytes(), other]),
    concat(["UT", [99, 0, 1]]),
  )

  expect entries_of(with_extra(fields)).keys() == ["run"]
}
