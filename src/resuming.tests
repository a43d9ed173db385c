// Asks the download route for ranges of a file.
import tasks
import server/scenarios { Reply, TestClient }
import ./samples
import ./scenes {
  asking, chunk, download_path, get_range, maintainer, new_builder, refusal, with_confirmed,
}

with scenarios

const all_a = "AAAAAAAAAA"
const all_b = "BBBBBBBBBB"
const ten = "0123456789"
const tag = `"84d89877f0d4041efb6bf91a16f0248f2fd573e6af05c19f96bedb9f882f7882"`

fn tag_of(contents: Str) -> Text { "\"{scenes.hash_of(contents)}\"" }

fn get_if(range: Str, if_range: Str) -> Reply {
  asking(range).with_header("if-range", if_range).get(download_path)
}

fn expect_all_ten(reply: Reply) {
  expect reply.status() == 200 and reply.body == ten and not reply.contains("content-range")
  expect reply.header("accept-ranges") == "bytes" and reply.header("etag") == tag
}

// The headers that don't depend on the range or the time.
fn other_headers(reply: Reply) -> List<Str> {
  varying = ["HTTP/", "content-range", "content-length", "date"]
  reply.header_text.lines().filter(line => not varying.any(name => line.starts_with(name))).sorted()
}

test "a range gets just its bytes, and the headers of a whole download" {
  with_confirmed(ten, () => {
    whole = scenes.downloaded()
    expect_all_ten(whole)
    for (range, bytes, named) in [
      ("bytes=4-", "456789", "bytes 4-9/10"),
      ("bytes=2-4", "234", "bytes 2-4/10"),
      ("bytes=0-0", "0", "bytes 0-0/10"),
      ("bytes=-3", "789", "bytes 7-9/10"),
      ("bytes=9-500", "9", "bytes 9-9/10"),
      ("bytes=0-", ten, "bytes 0-9/10"),
      ("bytes=-11", ten, "bytes 0-9/10"),
    ] {
      reply = get_range(range)
      expect reply.status() == 206 and reply.body == bytes
      expect reply.header("content-range") == named
      expect reply.header("content-length") == "{bytes.size}"
      expect other_headers(reply) == other_headers(whole)
    }
  })
}

test "a range that has none of the file's bytes is refused" {
  with_confirmed(ten, () => {
    for range in ["bytes=10-", "bytes=10-12", "bytes=-0"] {
      reply = get_range(range)
      expect refusal(reply) == "416 range_not_satisfiable"
      expect reply.header("content-range") == "bytes */10"
    }
  })
}

test "a range that can't be used is ignored" {
  with_confirmed(ten, () => {
    for range in ["bytes=5-2", "bytes=12-11", "bytes=0-1,4-5", "bytes=x-", "bytes=-", "lines=1-2"] {
      expect_all_ten(get_range(range))
    }

    head = asking("bytes=4-").call("HEAD", download_path, "")
    expect head.status() == 200 and head.header("content-length") == "10"
  })
}

test "a range is ignored with any If-Range but the file's tag" {
  with_confirmed(ten, () => {
    resumed = get_if("bytes=4-", tag)
    expect resumed.status() == 206 and resumed.body == "456789"

    others: List<Text> = [
      tag_of("another"),
      "Mon, 01 Mar 2027 09:00:00 GMT",
      "W/{tag}",
      scenes.hash_of(ten),
    ]

    for other in others {
      for range in ["bytes=4-", "bytes=10-"] { expect_all_ten(get_if(range, other)) }
    }
  })
}

// An offset at which to split a file of a little over two chunks.
type Cut = Int where 0 < it < 2 * chunk + 9
type Cuts = List<Cut> where it.size <= 4

fn expect_parts_to_join(cuts: [Int]) {
  contents = samples.noise(2 * chunk + 9)
  with_confirmed(contents, () => {
    var joined = List<u8>()
    for end in Set.of(cuts + [contents.size]).keys().sorted() {
      reply = get_range("bytes={joined.size}-{end - 1}")
      expect reply.header("content-range") == "bytes {joined.size}-{end - 1}/{contents.size}"
      joined += reply.bytes()
    }

    expect joined == contents
  })
}

test "the parts join to give the file, wherever it's split" (cuts: Cuts) {
  set_time_limit(120s)
  expect_parts_to_join(cuts.map(cut => Int(cut)))
}

test "the parts join to give the file, if it's split at the edges of chunks" {
  expect_parts_to_join([1, chunk - 1, chunk, chunk + 1, 2 * chunk, 2 * chunk + 8])
}

test "a range tells nothing of a file that isn't on offer" {
  scenes.with_server(() => {
    scenes.declare_and_upload("a1=good")
    ranges = ["bytes=1-", "bytes=99-"]
    for range in ranges { expect refusal(get_range(range)) == "409 pending" }

    for (name, contents) in [("b", "good"), ("c", "evil"), ("d", "evil")] {
      _ = scenes.status_after(new_builder(name, name), contents)
    }

    for range in ranges { expect refusal(get_range(range)) == "409 disputed" }
  })
}

// Only a client that says which file it began gets a part of this one.
fn expect_to_need_tag(contents: Str) {
  for range in ["bytes=5-", "bytes=0-4", "bytes=12-", "bytes=-1", "bytes=-0"] {
    reply = get_range(range)
    expect refusal(reply) == "409 file_changed" and reply.text_at("message").contains("start again")
  }

  for (range, status) in [("bytes=0-", 206), ("bytes=-10", 206), ("bytes=x-", 200)] {
    reply = get_range(range)
    expect reply.status() == status and reply.body == contents
  }

  part = get_if("bytes=5-", tag_of(contents))
  expect part.status() == 206 and part.body == contents[5..]
  expect get_if("bytes=12-", tag_of(contents)).status() == 416
  expect asking("bytes=5-").call("HEAD", download_path, "").status() == 200
}

test "a download can still be resumed if a dispute is settled for its file" {
  scenes.with_server(() => {
    scenes.declare_and_upload("a1=good b1=good c1=evil d1=evil")
    expect scenes.settle(maintainer(), "good", ["evil"]).status() == 200
    expect get_range("bytes=2-").body == "od"
  })
}

test "parts of two files aren't joined after a settlement, or one that's taken back" {
  scenes.with_server(() => {
    scenes.declare_and_upload("a1={all_a} b1={all_a} c1={all_b} d1={all_b}")
    for (chosen, rejected) in [(all_b, all_a), (all_a, all_b)] {
      expect scenes.settle(maintainer(), chosen, [rejected]).status() == 200
      scenarios.power_loss()
      scenarios.start([])
      expect_to_need_tag(chosen)
      whole = get_if("bytes=5-", tag_of(rejected))
      expect whole.status() == 200 and whole.body == chosen
    }
  })
}

test "a release that's declared again resumes only the file that it had" {
  scenes.with_server(() => {
    scenes.declare_and_upload("a1={all_a} b1={all_a}")
    expect maintainer().delete("/releases/1.0").status() == 204
    scenes.declare_and_upload("a2={all_a} b2={all_a}")
    expect get_range("bytes=5-").body == "AAAAA"

    expect maintainer().delete("/releases/1.0").status() == 204
    scenes.declare_and_upload("a3={all_b} b3={all_b}")
    expect_to_need_tag(all_b)

    // Its other platform has only ever offered one file.
    for name in ["c", "d"] {
      _ = scenes.upload(new_builder(name, name), "tool", target: "1.0/mac")
    }

    expect asking("bytes=2-").get("/releases/1.0/mac/download").body == "ol"
  })
}

// What a client saves if it has `begun`, sends no If-Range, and makes do with any reply that it
// can, as wget does. Returns none if it has to report a failure.
fn resumed(begun: Str) -> Text? {
  reply = get_range("bytes={begun.size}-")
  match reply.status() {
    206 => begun + reply.body
    200 => begun + reply.body[min(begun.size, reply.body.size)..]
    416 => copy begun
    else => none
  }
}

table Offer | contents: Str {
  first     | "AAAA"
  as_long   | "BBBB"
  shorter   | "C"
}

// How a file comes on offer.
type Turn = settled_for(Offer) | declared_again_with(Offer)
type Turns = List<Turn> where 1 <= it.size <= 4

// Each file has two of the builders.
fn agree_on(offer: Offer, builders: [TestClient]) {
  for at in 0..2 {
    _ = scenes.status_after(builders[2 * Int(offer) + at], offer.contents)
  }
}

fn take_turn(turn: Turn, builders: [TestClient]) -> Offer {
  match turn {
    :settled_for(chosen) => {
      for offer in Offer.all { agree_on(offer, builders) }
      rejected = Offer.all.filter(offer => offer != chosen).map(offer => offer.contents)
      expect scenes.settle(maintainer(), chosen.contents, rejected).status() == 200
      chosen
    }
    :declared_again_with(offer) => {
      expect maintainer().delete("/releases/1.0").status() == 204
      _ = scenes.declare("1.0")
      agree_on(offer, builders)
      offer
    }
  }
}

test "whatever was on offer before, a resumed download is today's file, or fails" (turns: Turns) {
  set_time_limit(120s)
  scenes.with_server(() => {
    _ = scenes.declare("1.0")
    builders = List.filled_by(2 * Offer.all.size, at => new_builder("b{at}", "o{at}"))
    agree_on(:first, builders)
    var offered: List<Offer> = [:first]
    for turn in turns {
      current = take_turn(turn, builders)
      offered.push_unique(current)
      for begun in offered {
        for size in 0..=begun.contents.size {
          match resumed(begun.contents[..size]) {
            some(saved) => expect saved == current.contents
            none => expect size > 0 and offered.size > 1
          }
        }
      }
    }
  })
}

test "a range isn't taken from a file that's chosen at the same time" {
  delay = each(0s, 5ms, 1s)
  scenes.with_server(() => {
    scenes.declare_and_upload("a1=evil b1=evil c1=good d1=good")
    _ = scenes.settle(maintainer(), "evil", ["good"])
    (reply, _) = simulate(only: [], () => {
      tasks.all(
        () => {
          scenarios.wait(delay)
          get_range("bytes=2-")
        },
        () => scenes.settle(maintainer(), "good", ["evil"]),
      )
    })

    if reply.end is :status(206) { expect reply.body == "il" }
    expect reply.end is not :status(200)
  })
}

test "a group's file is still sent whole, with no tag" {
  with_confirmed(ten, () => {
    reply = maintainer()
      .with_header("range", "bytes=4-")
      .get("/releases/1.0/linux/groups/{scenes.hash_of(ten)}/file")

    expect reply.status() == 200 and reply.body == ten
    expect not reply.contains("etag") and not reply.contains("accept-ranges")
  })
}
