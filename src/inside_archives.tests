// Looks inside archives through the routes.
import tasks
import server/scenarios { Reply, anonymous }
import ./samples { app, item, long_name, pax, tar_gz_of, tar_of, zip_of, Item }
import ./scenes { hash_of, inspect, maintainer, new_builder, refusal, with_pair }

with scenarios

const linux = "/releases/1.0/linux"

// Lists a page's entries, as in `app/run["content"]`.
fn changes(listing: Reply) -> Text {
  rows = List.filled_by(listing.int_at("entries.size"), at => {
    listing.text_at("entries.{at}.name") + listing.json_at("entries.{at}.differs")
  })

  rows.join(" ")
}

// Names the flags that are set.
fn flags(listing: Reply) -> Text {
  ["order_differs", "packaging_only"].filter(flag => listing.json_at(flag) != "false").join(" ")
}

// Gives the count of differing bytes, and where each side begins and ends.
fn only_range(query: Str) -> Text {
  report = inspect("differences?{query}")
  expect report.int_at("ranges.size") == 1
  sides = ["left", "right"].map(side => {
    "{report.int_at("ranges.0.{side}.start")}..{report.int_at("ranges.0.{side}.end")}"
  })

  "{report.int_at("ranges.0.differing_bytes")} in {sides.join(" and ")}"
}

fn pack(format: Str, items: [Item]) -> List<u8> {
  match format {
    "tar" => tar_of(items)
    "zip" => zip_of(items)
    else => tar_gz_of(items)
  }
}

test "a listing has just the entry that changed, in each format" {
  format = each("tar.gz", "tar", "zip")
  left = pack(format, app())
  with_pair(left, pack(format, app("built at 13:00")), bo => {
    listing = inspect("entries")
    expect listing.text_at("left.sha256") == hash_of(left)
    expect listing.text_at("left.format") == format and listing.text_at("right.format") == format
    expect changes(listing) == `app/run["content"]` and flags(listing) == ""
    expect listing.json_at("counts")
      == `{"presence":0,"kind":0,"content":1,"mode":0,"owner":0,"modified":0,"same":1}`

    owner = if format == "zip" { "null" } else { `"0:0:root:root"` }
    for (side, text) in [("left", "built at 12:00"), ("right", "built at 13:00")] {
      expect listing.json_at("entries.0.{side}")
        == `{"kind":"file","size":14,"sha256":"`
          + hash_of(text)
          + `","mode":"0644","owner":`
          + owner
          + `,"modified":"2023-11-14T22:13:20"}`
    }

    expect bo.get("{linux}/entries").status() == 403
    expect anonymous().get("{linux}/entries").status() == 401
  })
}

test "V7 tars are listed like others, with an empty user and group" {
  format = each("tar.gz", "tar")
  archives = ["12", "13"].map(hour => {
    folder = Item { name: "app/", typeflag: 0 }
    pack(format, samples.as_v7([folder, item("app/run", "built at {hour}:00")]))
  })

  with_pair(archives[0], archives[1], _ => {
    listing = inspect("entries")
    expect changes(listing) == `app/run["content"]` and listing.int_at("counts.same") == 1
    for side in ["left", "right"] {
      expect listing.text_at("{side}.format") == format
      expect listing.text_at("entries.0.{side}.kind") == "file"
      expect listing.text_at("entries.0.{side}.owner") == "0:0::"
    }

    expect only_range("entry=app/run") == "1 in 10..11 and 10..11"
  })
}

test "a listing shows an extra entry, other details and another order" {
  readme = Item { ..app()[1], mode: 0o755, mtime: 1_700_000_060 }
  with_pair(tar_gz_of(app()), tar_gz_of([readme, app()[0], item("app/Extra", "")]), _ => {
    listing = inspect("entries")
    expect changes(listing) == `app/Extra["presence"] app/README["mode","modified"]`
    expect listing.json_at("entries.0.left") == "null" and flags(listing) == "order_differs"
    for name in ["app/Extra", "./app/run", ""] {
      expect refusal(inspect("differences?entry={name}")) == "404 no_entry"
    }
  })
}

test "archives that differ only in their packaging don't agree" {
  left = tar_gz_of(app())
  with_pair(left, tar_of(app()), _ => {
    listing = inspect("entries")
    expect listing.text_at("left.format") == "tar.gz" and listing.text_at("right.format") == "tar"
    expect changes(listing) == "" and listing.int_at("counts.same") == 2
    expect flags(listing) == "packaging_only" and inspect("groups").int_at("groups.size") == 2
    expect flags(inspect("entries?left={hash_of(left)}&right={hash_of(left)}")) == ""
  })
}

test "a tar's entries differ from a zip's in their owners" {
  with_pair(tar_gz_of(app()), zip_of(app()), _ => {
    expect changes(inspect("entries")) == `app/README["owner"] app/run["owner"]`
    expect changes(inspect("entries?differs=content")) == ""
      and flags(inspect("entries?differs=content")) == ""
  })
}

test "a listing is paged and filtered, but always counts the whole archives" {
  left = List.filled_by(300, at => item("f{at.zero_pad(3)}", "same"))
  var right = left.map(entry => Item { ..entry, mtime: 1 })
  right[250].content = "changed".bytes
  with_pair(tar_gz_of(left), tar_gz_of(right), _ => {
    first = inspect("entries?limit=200")
    second = inspect("entries?limit=200&from={first.text_at("next")}")
    filtered = inspect("entries?differs=content")
    expect first.int_at("entries.size") == 200 and second.int_at("entries.size") == 100
    expect changes(filtered) == `f250["content","modified"]`
    expect not second.contains(`"next"`) and not filtered.contains(`"next"`)
    for listing in [first, second, filtered] {
      expect listing.json_at("counts")
        == `{"presence":0,"kind":0,"content":1,"mode":0,"owner":0,"modified":300,"same":0}`
    }

    for query in ["differs=color", "differs=same", "limit=201"] {
      expect inspect("entries?{query}").status() == 400
    }
  })
}

test "a symlink's long name is paired across GNU's format and pax" {
  name = "n".repeat(150)
  link = Item { name, typeflag: '2', target: "lib.so.1" }
  left = tar_gz_of([long_name(name), link])
  with_pair(left, tar_gz_of([pax(["path={name}"]), Item { ..link, target: "lib.so.2" }]), _ => {
    listing = inspect("entries")
    expect changes(listing) == name + `["content"]`
    expect listing.text_at("entries.0.left.kind") == "symlink"
    expect listing.int_at("entries.0.right.size") == 8
    expect only_range("entry={name}") == "1 in 7..8 and 7..8"
  })
}

test "an entry's ranges refer to its unpacked contents, whatever the two formats" {
  left = pack(each("tar.gz", "tar", "zip"), app())
  with_pair(left, pack(each("tar.gz", "tar", "zip"), app("built at 13:00")), _ => {
    expect only_range("entry=app/run") == "1 in 10..11 and 10..11"
    report = inspect("differences?entry=app/run")
    expect report.text_at("left.sha256") == hash_of(left)
    expect report.json_at("ranges.0.left")
      == `{"start":10,"end":11,"hex":"32","nearby_text":[{"offset":0,"text":"built at 12:00"}]}`
    expect report.json_at("ranges.0.right")
      == `{"start":10,"end":11,"hex":"33","nearby_text":[{"offset":0,"text":"built at 13:00"}]}`
    expect inspect("differences?entry=app/README").json_at("ranges") == "[]"
  })
}

test "an entry may be empty" {
  with_pair(tar_gz_of(app()), pack(each("tar.gz", "tar", "zip"), app("")), _ => {
    expect only_range("entry=app/run") == "14 in 0..14 and 0..0"
    expect only_range("entry=app/run&from=9") == "5 in 9..14 and 0..0"
  })
}

test "an entry's name may be empty" {
  with_pair(tar_of([item("", "built at 12:00")]), tar_of([item("", "built at 13:00")]), _ => {
    listing = inspect("entries")
    expect listing.text_at("entries.0.name") == "" and changes(listing) == `["content"]`
    expect only_range("entry=") == "1 in 10..11 and 10..11"
    report = inspect("differences?entry=")
    expect report.text_at("ranges.0.left.hex") == "32"
    expect report.text_at("ranges.0.right.hex") == "33"
  })
}

fn expect_refusal(code: Str, side: Str) {
  for path in ["entries", "differences?entry=app/run", "differences?entry=absent"] {
    reply = inspect(path)
    expect refusal(reply) == "422 {code}"
    expect reply.text_at("message").starts_with("The {side} file ")
  }
}

// test/archives.py has an entry that really is over 1 GiB.
test "a file that can't be looked into is still compared by its bytes" {
  left = tar_gz_of(app())
  with_pair(left, "hello", bo => {
    expect_refusal("not_an_archive", "right")
    for (right, code) in [
      (copy left[..left.size - 4], "unreadable_archive"),
      (tar_gz_of(app() + [item("app/run", "")]), "unreadable_archive"),
      (tar_gz_of([pax(["size={(1 << 30) + 1}"])] + app()), "archive_too_large"),
    ] {
      expect scenes.upload(bo, right).status() == 200
      expect_refusal(code, "right")
      expect inspect("differences").int_at("ranges.size") > 0
    }
  })
}

test "two pax headers can't hide a line of a script" {
  script = item("app/run", "echo hello\necho evil\n")
  comments = tar_of([pax(["comment=x"], 'g'), pax(["comment=y"], 'g'), script])
  with_pair(tar_of([item("app/run", "echo hello\n")]), comments, bo => {
    expect changes(inspect("entries")) == `app/run["content"]`

    typeflag: u8 = each('x', 'g')
    hiding = tar_of([pax(["size=11"], typeflag), pax(["comment=x"], typeflag), script])
    expect scenes.upload(bo, hiding).status() == 200
    expect_refusal("unreadable_archive", "right")
  })
}

fn also_named(entry: Item, name: Str) -> Item {
  field = samples.unicode_path(entry.name, name)
  Item { ..entry, local_extra: field, central_extra: field }
}

test "Unicode Path fields can't swap two files unseen" {
  (run, notes) = (item("run", "echo hello\n"), item("notes", "echo evil\n"))
  honest = zip_of([also_named(run, "run"), also_named(notes, "notes")])
  with_pair(zip_of([run, notes]), honest, bo => {
    expect changes(inspect("entries")) == "" and flags(inspect("entries")) == "packaging_only"

    swapped = zip_of([also_named(run, "notes"), also_named(notes, "run")])
    expect scenes.upload(bo, swapped).status() == 200
    expect_refusal("unreadable_archive", "right")
  })
}

test "the left file's refusal comes first" {
  with_pair(tar_of(app())[..600], "hello", _ => expect_refusal("unreadable_archive", "left"))
}

test "a listing needs two groups that exist" {
  scenes.with_server(() => {
    scenes.declare_and_upload("a1=x b1=x")
    expect refusal(inspect("entries")) == "409 no_disagreement"
    expect inspect("entries?left={hash_of("y")}").status() == 404
  })
}

test "both routes leave late uploads out of their settings" {
  scenes.with_server(() => {
    _ = scenes.declare("1.0")
    for (name, hour, zone) in [
      ("ann", 12, "UTC"),
      ("bo", 12, "UTC"),
      ("di", 13, "CET"),
      ("ed", 13, "CET"),
      ("cy", 13, "UTC"),
    ] {
      file = tar_gz_of(app("built at {hour}:00"))
      _ = scenes.upload(new_builder(name, name), file, "\{\"TZ\":\"{zone}\"}")
    }

    // Cy still counts in the groups' order, so its file is on the left.
    for path in ["entries", "differences"] {
      expect inspect(path).json_at("settings") == `[{"name":"TZ","left":["CET"],"right":["UTC"]}]`
    }
  })
}

test "a look inside is whole or refused, if its release is deleted at the same time" {
  path = each("entries", "differences?entry=app/run")
  with_pair(tar_gz_of(app()), zip_of(app("built at 13:00")), _ => {
    whole = inspect(path).body
    (reply, _) = simulate(only: [], () => {
      tasks.all(() => inspect(path), () => maintainer().delete("/releases/1.0"))
    })

    expect reply.status() == 404 or reply.body == whole
  })
}
