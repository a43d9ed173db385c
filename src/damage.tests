// Changes stored files behind the server's back, as a bad disk would, and then asks for them.
import server/scenarios { Reply, anonymous, checkpoint }
import ./samples { app, patched, tar_gz_of, tar_of }
import ./scenes { hash_of, maintainer, refusal, stored_name, with_pair }

with scenarios

const comparisons = [
  "entries", "differences", "differences?entry=app/run", "differences?entry=nothing",
]

fn get(path: Str) -> Reply { maintainer().get("/releases/1.0/linux/{path}") }
fn group_file(uploaded: [u8]) -> Reply { get("groups/{hash_of(uploaded)}/file") }

fn store_as(uploaded: [u8], contents: [u8]) {
  scenarios.write_file("data/files/{stored_name(uploaded)}", contents)
}

fn flipped(bytes: [u8], at: Int) -> List<u8> { patched(bytes, at, [bytes[at] ^ 1]) }

// Expects the request to get 500, and the log to say which files to replace.
fn expect_noticed(damaged: [List<u8>], ask: fn() -> Reply) {
  since = checkpoint()
  expect refusal(ask()) == "500 internal"
  for uploaded in damaged {
    expect since.was_logged(stored_name(uploaded)) and since.was_logged(hash_of(uploaded))
  }
}

test "damage doesn't pass for a builder's work" {
  (plain, gzipped) = (tar_of(app()), tar_gz_of(app()))
  later = app("built at 13:00")
  (anns, bos, damaged) = each(
    (copy plain, tar_of(later), plain.replace("hello", "jello")),
    (copy plain, tar_of(later), plain.replace("12:00", "13:00")),
    (copy gzipped, tar_gz_of(later), flipped(gzipped, gzipped.size - 8)),  // in its CRC
  )

  with_pair(anns, bos, _ => {
    store_as(anns, damaged)
    for path in comparisons { expect_noticed([anns], () => get(path)) }
    expect_noticed([anns], () => group_file(anns))
    expect group_file(bos).bytes() == bos

    store_as(anns, anns)
    listing = get("entries")
    expect listing.int_at("entries.size") == 1 and listing.text_at("entries.0.name") == "app/run"
  })
}

test "the log names a file that's missing, too" {
  with_pair("hello", "jello", _ => {
    scenarios.remove_file("data/files/{stored_name("hello")}")
    since = checkpoint()
    path: Text = each("differences", "groups/{hash_of("hello")}/file")
    expect get(path).status() == 503
    expect since.was_logged(stored_name("hello")) and since.was_logged(hash_of("hello"))
  })
}

test "a download of a missing file gets 503, until the file is put back" {
  scenes.with_server(() => {
    scenes.declare_and_upload("a1=0123456789 b1=0123456789")
    name = stored_name("0123456789")
    scenarios.remove_file("data/files/{name}")
    since = checkpoint()
    expect refusal(scenes.downloaded()) == "503 unavailable"
    expect since.was_logged(name) and since.was_logged(hash_of("0123456789"))
    expect anonymous().get("/releases/1.0").text_at("platforms.0.status") == "confirmed"

    store_as("0123456789", "0123456789")
    restored = scenes.downloaded()
    expect restored.status() == 200 and restored.body == "0123456789"
  })
}

test "a HEAD notices damage too, but a download's 416 or 409 comes first" {
  scenes.with_server(() => {
    scenes.declare_and_upload("a1=0123456789 b1=0123456789")
    store_as("0123456789", "X123456789")
    download = "/releases/1.0/linux/download"
    expect anonymous().call("HEAD", download, "").status() == 500
    expect refusal(anonymous().with_header("range", "bytes=9-").get(download)) == "500 internal"
    expect refusal(anonymous().with_header("range", "bytes=10-").get(download))
      == "416 range_not_satisfiable"

    for name in ["c", "d"] { _ = scenes.status_after(scenes.new_builder(name, name), "B") }
    expect refusal(scenes.downloaded()) == "409 disputed"
  })
}

// An offset wraps around at the file's size.
type Damage = flipped_at(u16) | cut_at(u16) | grown_by(u8) | replaced

fn Damage.applied_to(self, bytes: [u8]) -> List<u8> {
  match self {
    :flipped_at(at) => flipped(bytes, at % bytes.size)
    :cut_at(at) => bytes[..at % bytes.size]
    :grown_by(byte) => concat([bytes, [byte]])
    :replaced => tar_of(app("built at 14:00"))
  }
}

type Shape = tar | tar_gz | zip | unreadable | not_an_archive

fn Shape.holding(self, run: Str) -> List<u8> {
  match self {
    :tar => tar_of(app(run))
    :tar_gz => tar_gz_of(app(run))
    :zip => samples.zip_of(app(run))
    :unreadable => tar_of(app(run))[..600]
    :not_an_archive => run.bytes
  }
}

type Sides = left | right | both

test "no route sends or compares a damaged file, until it's put right" (
  left: Shape,
  right: Shape,
  sides: Sides,
  damage: Damage,
) {
  set_time_limit(120s)
  (anns, bos) = (left.holding("built at 12:00"), right.holding("built at 13:00"))
  damaged: List<List<u8>> = match sides {
    :left => [anns]
    :right => [bos]
    :both => [anns, bos]
  }

  with_pair(anns, bos, _ => {
    expect scenes.status_after(scenes.new_builder("cy", "cygnus"), anns) == "confirmed"
    answers = comparisons.map(path => get(path).body)

    for file in damaged { store_as(file, damage.applied_to(file)) }
    for path in comparisons { expect_noticed(damaged, () => get(path)) }
    for file in [anns, bos] {
      expect_sent_unless(damaged.has(file), file, () => group_file(file))
    }

    expect_sent_unless(damaged.has(anns), anns, () => scenes.downloaded())

    for file in damaged { store_as(file, file) }
    expect comparisons.map(path => get(path).body) == answers
    expect scenes.downloaded().bytes() == anns and group_file(bos).bytes() == bos
  })
}

fn expect_sent_unless(is_damaged: Bool, file: List<u8>, ask: fn() -> Reply) {
  if is_damaged { expect_noticed([file], ask) } else { expect ask().bytes() == file }
}
