import settings
import sha256
import system { FakeDisk }
import ./samples { app, item, long_name, patched, pax, tar_of, with_field, Item }

with Fs, Disk, FileInfo, FileControl = FakeDisk.new(),
  settings.Given = settings.give(stored_files.Folder { path: "." })

// Also expects each entry to say where its content is.
fn entries_of(tar: [u8]) -> Entries {
  found = read(samples.stored(tar), Packed { start: 0, end: tar.size })
  for _, entry in found {
    content = entry.details.content
    expect sha256.sha256(tar[entry.offset..entry.offset + content.size]) == content.sha256
  }

  found
}

fn first_of(tar: [u8]) -> Details { entries_of(tar).value_at(0).details }

test "an entry has its header's details" {
  details = first_of(tar_of([Item { ..item("run", "hello"), mode: 0o104755, user: "ann" }]))
  expect details.kind == :file and details.mode == 0o4755
  expect details.content.size == 5 and details.content.sha256 == sha256.sha256("hello")
  expect details.owner == Owner { uid: 0, gid: 0, user: "ann".bytes, group: "root".bytes }
  expect details.modified == "2023-11-14T22:13:20"
}

test "a link's content is its target, and only a file's size counts" {
  (typeflag, kind, size): (u8, Kind, Int) =
    each(('1', :hardlink, 3), ('2', :symlink, 3), ('5', :directory, 0), ('6', :other, 0))
  tar = with_field(
    tar_of([Item { name: "a", typeflag, target: "lib" }] + app()),
    124,
    "00000001000",
  )
  expect entries_of(tar).size == 3
  expect first_of(tar).kind == kind and first_of(tar).content.size == size
}

test "a name has a prefix, except in GNU's format" {
  tar = with_field(tar_of(app()), 345, "opt")
  expect entries_of(tar).key_at(0) == "opt/app/run"
  expect entries_of(with_field(tar, 257, "ustar  \0")).key_at(0) == "app/run"
}

test number_in {
  "0000644\0"                          => 0o644
  "   644 \0"                          => 0o644
  "\0\0\0\0"                           => 0
  "0000648\0"                          => none
  "-000001\0"                          => none
  [0x80, 0, 1, 0]                      => 256
  [0xff, 0xff, 0xff, 0xfe]             => -2
  [0x80, 1, 0, 0, 0, 0, 0, 0, 0, 0, 0] => none
}

test utc_text {
  -1              => "1969-12-31T23:59:59"
  951_782_400     => "2000-02-29T00:00:00"
  253_402_300_801 => "10000-01-01T00:00:01"
  Int.max_value() => "292277026596-12-04T15:30:07"
  Int.min_value() => "-292277022657-01-27T08:29:52"
}

test "a tar that's cut short is refused, even between entries" {
  tar = tar_of(app())
  for size in 256..tar.size by 256 { expect entries_of(tar[..size]) fails Refusal.unreadable(_) }
}

test "a damaged or sparse tar is refused" {
  tar = tar_of(app())
  damaged = each(
    patched(tar, 1_024, "b"),
    patched(tar, 1_024, [0; 512]),
    with_field(tar, 124, "fourteen"),
    with_field(tar, 124, [0xff; 12]),
    with_field(tar, 156, "S"),
  )

  expect entries_of(damaged) fails Refusal.unreadable(_)
}

test "anything may follow the ending, except more entries" {
  tar = tar_of(app())
  expect entries_of(concat([tar, [0; 512], "signature"])).size == 2
  expect entries_of(tar + tar_of([item("hidden", "")])) fails Refusal.unreadable(_)
}

test "zeros are an empty tar, unless something follows them" {
  expect entries_of([0; 10_240]).is_empty()
  expect entries_of([0; 512]) fails Refusal.not_an_archive
  expect entries_of(concat([[0; 32_768], "CD001"])) fails Refusal.not_an_archive
}

test "a long name and a long target apply to just the next entry" {
  (name, target) = ("n".repeat(150), "t".repeat(600))
  extensions: List<Item> = each(
    [long_name(name), long_name(target, 'K')],
    [pax(["comment=a\nb=c", "path={name}", "linkpath={target}"])],
  )

  tar = tar_of(extensions + [Item { name, typeflag: '2', target: "short" }] + app())
  expect entries_of(tar).keys().join(" ") == "{name} app/run app/README"
  expect first_of(tar).content.sha256 == sha256.sha256(target)
}

test "a pax header replaces a size, an owner and a time" {
  header = pax(["size=3", "uid=5000000", "gid=7", "uname=josé", "gname=", "mtime=60.9"])
  details = first_of(tar_of([header] + app()))
  expect details.content.size == 3 and details.modified == "1970-01-01T00:01:00"
  expect details.owner == Owner { uid: 5_000_000, gid: 7, user: "josé".bytes, group: [] }
}

test "a global header applies to every later entry that doesn't have its own" {
  (global, own) = (pax(["mtime=1"], 'g'), pax(["mtime=2"]))
  found = entries_of(tar_of([item("a", ""), global, own, item("b", ""), item("c", "")]))
  expect found.map((name, entry) => "{name}{entry.details.modified[16..]}").join(" ")
    == "a:20 b:02 c:01"
}

test "an entry's own pax header outranks a global one, which outranks a long name" {
  (own, global, long) = (pax(["path=own"]), pax(["path=global"], 'g'), long_name("long"))
  expect entries_of(tar_of([own, global, long, item("a", "")])).key_at(0) == "own"
  expect entries_of(tar_of([global, long, item("a", "")])).key_at(0) == "global"
}

test "an entry has only one pax header, whatever they hold and whatever comes between" {
  header = each(pax([]), pax(["comment=x"]), pax(["mtime=1"]))
  between: List<Item> = each([], [long_name("a")], [pax(["comment=x"], 'g')])
  expect entries_of(tar_of([header] + between + [header] + app())) fails Refusal.unreadable(_)
  expect entries_of(tar_of([header] + between + [item("a", ""), header] + app())).size == 3
}

test "there may be several global headers only if they all hold just comments" {
  comments = each(pax([], 'g'), pax(["comment=x", "comment=y"], 'g'))
  other = each(pax(["mtime=1", "comment=x"], 'g'), pax(["comment=x", "comments=y"], 'g'))
  for at in 0..=2 {
    (before, after) = (copy app()[..at], copy app()[at..])
    expect entries_of(tar_of([comments] + before + [comments] + after)).size == 2
    for (first, second) in [(comments, other), (other, comments), (other, other)] {
      expect entries_of(tar_of([first] + before + [second] + after)) fails Refusal.unreadable(_)
    }
  }
}

test whole_seconds {
  "12.999" => 12
  "-1.5"   => -2
  "-0.5"   => -1
  "-1.0"   => -1
  "1.5e3"  => none
}

test "a malformed or sparse pax header is refused" {
  header = each(
    Item { ..pax([]), content: "0 path=a\n".bytes },
    Item { ..pax([]), content: "8 path=a\n".bytes },
    Item { ..pax([]), content: "99 path=a\n".bytes },
    pax(["path"]),
    pax(["size=-1"]),
    pax(["mtime=noon"]),
    pax(["GNU.sparse.major=1"]),
  )

  expect entries_of(tar_of([header] + app())) fails Refusal.unreadable(_)
}

test "a long name needs an entry, and can't fill the memory" {
  expect entries_of(tar_of(app() + [long_name("a")])) fails Refusal.unreadable(_)
  huge = with_field(tar_of([long_name("a")] + app()), 124, "00004000001")
  expect entries_of(huge) fails Refusal.too_large(_)
}

test "a tar may begin with GNU's volume label" {
  tar = with_field(tar_of([Item { name: "label", typeflag: 'V' }] + app()), 257, [0; 8])
  expect likeness(tar) == :intact_header and first_of(tar).kind == :other
}

test "a V7 entry has no user, group or prefix, whatever the rest of its block holds" {
  plain = tar_of(samples.as_v7(app()))
  tar = each(copy plain, with_field(plain, 257, "x".repeat(255)))
  expect entries_of(tar).keys().join(" ") == "app/run app/README"
  expect first_of(tar)
    == Details { ..first_of(tar_of(app())), owner: Owner { uid: 0, gid: 0, user: [], group: [] } }
}
