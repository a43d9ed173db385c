import gzip
import settings
import system { FakeDisk }
import ./samples { app, as_v7, item, long_name, patched, pax, tar_gz_of, tar_of, zip_of }

with Fs, Disk, FileInfo, FileControl = FakeDisk.new(),
  settings.Given = settings.give(stored_files.Folder { path: "." })

// The file's format, or its refusal's code.
fn verdict(bytes: [u8]) -> Text {
  archive = read(samples.stored(bytes)) catch Refusal(refusal) {
    return error_for(:left, refusal).code.utf8_lossy()
  }

  archive.format.label
}

test verdict {
  tar_of(app())                  => "tar"
  tar_of([])                     => "tar"
  tar_of([item("PK\u{3}\u{4}", zip_of(app()))]) => "tar"
  tar_gz_of(app())               => "tar.gz"
  tar_gz_of([])                  => "tar.gz"
  zip_of(app())                  => "zip"
  zip_of([item("{"x".repeat(227)}ustar", "")]) => "zip"
  "h"                            => "not_an_archive"
  samples.noise(2_000)           => "not_an_archive"
  gzip.compress("hello")         => "not_an_archive"
  gzip.compress(zip_of(app()))   => "not_an_archive"
  patched(tar_of(app()), 0, "b") => "unreadable_archive"
}

test "a V7 tar is told from other files, even if it's damaged" {
  tar = tar_of(as_v7(app()))
  for (bytes, expected) in [
    (copy tar, "tar"),
    (samples.with_field(tar, 100, "   644 \0"), "tar"),
    (samples.with_field(tar, 257, "leftovers"), "tar"),
    (tar_of(as_v7([item("PK\u{3}\u{4}", zip_of(app()))])), "tar"),
    (patched(tar, 0, "b"), "unreadable_archive"),
    (copy tar[..300], "unreadable_archive"),
    (copy tar[..1_024], "unreadable_archive"),
    (tar_of(app()) + tar, "unreadable_archive"),
    ("0".repeat(2_000).into_bytes(), "not_an_archive"),
    // As signed bytes these add up to 0, which is what a blank checksum reads as.
    (patched([0; 2_048], 0, [0x80, 0x80]), "not_an_archive"),
  ] {
    expect verdict(bytes) == expected
    expect verdict(gzip.compress(bytes)) == if expected == "tar" { "tar.gz" } else { expected }
  }
}

test "a gzipped tar that's cut short is refused, wherever that is" {
  whole = tar_gz_of(app())
  for size in 2..whole.size { expect verdict(whole[..size]) == "unreadable_archive" }
}

type Damage = List<(u16, u8)> where 1 <= it.size <= 8

fn damaged(bytes: [u8], damage: Damage) -> List<u8> {
  var changed = copy bytes
  for (at, byte) in damage { changed[at % bytes.size] = byte }
  changed
}

test "a damaged zip is refused, or still has its names and contents" (damage: Damage) {
  whole = zip_of(app(), is_deflated: each(true, false), has_descriptors: each(true, false))
  found = read(samples.stored(damaged(whole, damage))) catch Refusal(_) { return }
  expect contents_of(found) == contents_of(read(samples.stored(whole)))
}

fn contents_of(archive: Archive) -> List<(Text, entries.Digest)> {
  archive.entries.map((name, entry) => (copy name, entry.details.content))
}

test "no tar header causes a panic, even if its checksum holds" (damage: Damage) {
  first = each(
    item("a", ""),
    as_v7(app())[0],
    long_name("name"),
    pax(["size=14", "mtime=-1.5", "path=a"]),
  )
  whole = tar_of([first] + app())
  forged = samples.with_field(whole, 0, damaged(whole[..560], damage))
  expect verdict(forged) != "zip"
}
