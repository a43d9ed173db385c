// Changes stored files behind the server's back, as a bad disk would, and then asks for them.
import server/scenarios { Reply, anonymous, checkpoint }
import ./samples { app, patched, tar_gz_of, tar_of }
import ./scenes {
  chunk, downloaded, get_range, hash_of, inspect, new_builder, refusal, stored_name, with_confirmed,
  with_pair,
}

with scenarios

const comparisons = [
  "entries", "differences", "differences?entry=app/run", "differences?entry=nothing",
]

fn group_file(uploaded: [u8]) -> Reply { inspect("groups/{hash_of(uploaded)}/file") }

// Overwrites the stored copy of an upload.
fn store_as(uploaded: [u8], contents: [u8]) {
  scenarios.write_file("data/files/{stored_name(uploaded)}", contents)
}

fn flipped(bytes: [u8], at: Int) -> List<u8> { patched(bytes, at, [bytes[at] ^ 1]) }

// Expects the request to get 500, and the log to say which files to replace.
fn expect_noticed(damaged: [List<u8>], ask: fn() -> Reply) {
  since = checkpoint()
  expect refusal(ask()) == "500 internal"
  for uploaded in damaged {
    expect since.was_logged(stored_name(uploaded)) and since.was_logged(hash_of(uploaded))
  }
}

test "damage doesn't pass for a builder's work" {
  (plain, gzipped) = (tar_of(app()), tar_gz_of(app()))
  later = app("built at 13:00")
  (anns, bos, damaged) = each(
    (copy plain, tar_of(later), plain.replace("hello", "jello")),
    (copy plain, tar_of(later), plain.replace("12:00", "13:00")),
    (copy gzipped, tar_gz_of(later), flipped(gzipped, gzipped.size - 8)),  // in its CRC
  )

  with_pair(anns, bos, _ => {
    store_as(anns, damaged)
    for path in comparisons { expect_noticed([anns], () => inspect(path)) }
    expect_noticed([anns], () => group_file(anns))
    expect group_file(bos).bytes() == bos

    store_as(anns, anns)
    listing = inspect("entries")
    expect listing.int_at("entries.size") == 1 and listing.text_at("entries.0.name") == "app/run"
  })
}

test "the log names a file that's missing, too" {
  with_pair("hello", "jello", _ => {
    scenarios.remove_file("data/files/{stored_name("hello")}")
    since = checkpoint()
    path: Text = each("differences", "groups/{hash_of("hello")}/file")
    expect inspect(path).status() == 503
    expect since.was_logged(stored_name("hello")) and since.was_logged(hash_of("hello"))
  })
}

test "a download of a missing file gets 503, until the file is put back" {
  with_confirmed("0123456789", () => {
    name = stored_name("0123456789")
    scenarios.remove_file("data/files/{name}")
    since = checkpoint()
    expect refusal(downloaded()) == "503 unavailable"
    expect since.was_logged(name) and since.was_logged(hash_of("0123456789"))
    expect anonymous().get("/releases/1.0").text_at("platforms.0.status") == "confirmed"

    store_as("0123456789", "0123456789")
    restored = downloaded()
    expect restored.status() == 200 and restored.body == "0123456789"
  })
}

test "a HEAD notices damage too, but a download's 416 or 409 comes first" {
  with_confirmed("0123456789", () => {
    store_as("0123456789", "X123456789")
    expect anonymous().call("HEAD", scenes.download_path, "").status() == 500
    expect refusal(get_range("bytes=9-")) == "500 internal"
    expect refusal(get_range("bytes=10-")) == "416 range_not_satisfiable"

    for name in ["c", "d"] { _ = scenes.status_after(new_builder(name, name), "B") }
    expect refusal(downloaded()) == "409 disputed"
  })
}

test "a confirmed file that has changed on the disk isn't downloaded" {
  with_confirmed("good", () => {
    store_as("good", "evil")
    since = checkpoint()
    expect refusal(downloaded()) == "500 internal"
    expect since.was_logged("is damaged")
  })
}

test "however a file is damaged, none of it is sent" {
  set_time_limit(120s)
  size = each(1, chunk, 2 * chunk + 1)
  contents = List.filled_by(size, at => u8(at % 251))
  with_confirmed(contents, () => {
    var versions: List<List<u8>> = [concat([contents, "more"])]
    for at in [0, size / 2, size - 1] {
      versions.push(contents[..at])
      versions.push(concat([contents[..at], [~contents[at]], contents[at + 1..]]))
    }

    for damaged in versions {
      store_as(contents, damaged)
      expect refusal(downloaded()) == "500 internal"
    }

    store_as(contents, contents)  // An operator puts it right.
    expect downloaded().status() == 200 and downloaded().bytes() == contents
  })
}

test "no range of a damaged file is sent, wherever the damage is" {
  set_time_limit(120s)
  contents = samples.noise(2 * chunk + 1)
  with_confirmed(contents, () => {
    at = each(0, chunk, 2 * chunk)
    store_as(contents, each(copy contents[..at], patched(contents, at, "x")))
    for range in ["bytes=0-0", "bytes=0-{chunk - 1}", "bytes=1-", "bytes={chunk}-", "bytes=-1"] {
      expect refusal(get_range(range)) == "500 internal"
    }
  })
}

// Nobody knows two files with the same SHA-256, so this changes the first one on the disk.
test "a matching hash isn't enough to join a group, and the builder isn't blamed" {
  scenes.with_server(() => {
    scenes.declare_and_upload("a1=the-tool")
    store_as("the-tool", "the-fool")
    since = checkpoint()
    expect scenes.upload(new_builder("b1", "b"), "the-tool").status() == 500
    expect since.was_logged("is damaged")
    expect refusal(downloaded()) == "409 pending"
  })
}

// An offset wraps around at the file's size.
type Damage = flipped_at(u16) | cut_at(u16) | grown_by(u8) | replaced

fn Damage.applied_to(self, bytes: [u8]) -> List<u8> {
  match self {
    :flipped_at(at) => flipped(bytes, at % bytes.size)
    :cut_at(at) => bytes[..at % bytes.size]
    :grown_by(byte) => concat([bytes, [byte]])
    :replaced => tar_of(app("built at 14:00"))
  }
}

type Shape = tar | tar_gz | zip | unreadable | not_an_archive

fn Shape.holding(self, run: Str) -> List<u8> {
  match self {
    :tar => tar_of(app(run))
    :tar_gz => tar_gz_of(app(run))
    :zip => samples.zip_of(app(run))
    :unreadable => tar_of(app(run))[..600]
    :not_an_archive => run.bytes
  }
}

type Sides = left | right | both

test "no route sends or compares a damaged file, until it's put right" (
  left: Shape,
  right: Shape,
  sides: Sides,
  damage: Damage,
) {
  set_time_limit(120s)
  (anns, bos) = (left.holding("built at 12:00"), right.holding("built at 13:00"))
  damaged: List<List<u8>> = match sides {
    :left => [anns]
    :right => [bos]
    :both => [anns, bos]
  }

  with_pair(anns, bos, _ => {
    expect scenes.status_after(new_builder("cy", "cygnus"), anns) == "confirmed"
    answers = comparisons.map(path => inspect(path).body)

    for file in damaged { store_as(file, damage.applied_to(file)) }
    for path in comparisons { expect_noticed(damaged, () => inspect(path)) }
    for file in [anns, bos] {
      expect_sent_unless(damaged.has(file), file, () => group_file(file))
    }

    expect_sent_unless(damaged.has(anns), anns, () => downloaded())

    for file in damaged { store_as(file, file) }
    expect comparisons.map(path => inspect(path).body) == answers
    expect downloaded().bytes() == anns and group_file(bos).bytes() == bos
  })
}

fn expect_sent_unless(is_damaged: Bool, file: List<u8>, ask: fn() -> Reply) {
  if is_damaged { expect_noticed([file], ask) } else { expect ask().bytes() == file }
}
