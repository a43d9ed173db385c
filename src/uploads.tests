import tasks
import server/scenarios {
  anonymous, becomes_true, count_files_containing, kill, set_disk_fault, start,
}
import ./scenes { declare, maintainer, new_builder, refusal, send_form, status_after, with_server }

with scenarios

test "identical uploads are confirmed once they come from two organizations" {
  with_server(() => {
    _ = declare("1.0")
    (a1, a2, b1) = (new_builder("a1", "a"), new_builder("a2", "a"), new_builder("b1", "b"))
    for builder in [a1, a1, a2] { expect status_after(builder, "the tool") == "pending" }
    expect status_after(b1, "the tool") == "confirmed"
    expect anonymous().get("/releases/1.0").int_at("platforms.0.builds") == 3
    expect becomes_true(1m, () => count_files_containing("the tool") == 1)
  })
}

test "uploads that differ at all don't agree" {
  with_server(() => {
    _ = declare("1.0")
    for at, contents in ["the tool", "the tooL", "the tool\n", "the tool\r\n", "the too"] {
      expect status_after(new_builder("b{at}", "o{at}"), contents) == "pending"
    }
  })
}

test "an upload counts only for its own version and platform" {
  with_server(() => {
    for version in ["1.0", "2.0"] { _ = declare(version) }
    for at, target in ["1.0/linux", "1.0/mac", "2.0/linux"] {
      reply = scenes.upload(new_builder("b{at}", "o{at}"), "the tool", target: target)
      expect reply.text_at("status") == "pending"
    }
  })
}

test "a builder can replace its upload until that has reached agreement" {
  with_server(() => {
    _ = declare("1.0")
    (a1, b1) = (new_builder("a1", "a"), new_builder("b1", "b"))
    expect status_after(a1, "the tool") == "pending" and status_after(b1, "a slip") == "pending"
    expect status_after(b1, "the tool") == "confirmed"
    expect refusal(scenes.upload(b1, "a slip")) == "409 already_agreed"
    expect status_after(b1, "the tool") == "confirmed"
    expect becomes_true(1m, () => count_files_containing("a slip") == 0)
  })
}

test "only a builder uploads, and only for a declared version and platform" {
  with_server(() => {
    _ = declare("1.0")
    expect scenes.upload(anonymous(), "x").status() == 401
    expect scenes.upload(maintainer(), "x").status() == 403
    a1 = new_builder("a1", "a")
    for target in ["2.0/linux", "1.0/bsd"] {
      expect scenes.upload(a1, "x", target: target).status() == 404
    }
  })
}

test "an upload needs a file and an environment, and a refused one leaves nothing behind" {
  with_server(() => {
    _ = declare("1.0")
    a1 = new_builder("a1", "a")
    expect refusal(scenes.upload(a1, "")) == "400 empty_file"
    expect refusal(send_form(a1, [:field("environment", `{"cc":"gcc"}`)])) == "400 no_file"
    expect refusal(send_form(a1, [:file("file", "tool", "", "the tool")])) == "400 bad_environment"
    for environment in ["", `{}`, `{"jobs":4}`, `["gcc"]`, `{"cc":"gcc","cc":"tcc"}`] {
      expect refusal(scenes.upload(a1, "the tool", environment)) == "400 bad_environment"
    }

    expect a1.put("/releases/1.0/linux/build", "the tool", :text).status() == 415
    expect anonymous().get("/releases/1.0").int_at("platforms.0.builds") == 0
    expect becomes_true(1m, () => count_files_containing("the tool") == 0)
  })
}

fn environment_of(letters: Size) -> Text { `{"a":"` + "x".repeat(letters) + `"}` }

test "an environment may have 16 KiB, and no more" {
  with_server(() => {
    _ = declare("1.0")
    expect environment_of(16_376).size == 16_384
    expect scenes.upload(new_builder("a1", "a"), "A", environment_of(16_376)).status() == 200
    expect scenes.upload(new_builder("b1", "b"), "A", environment_of(16_377)).status() == 413
    expect anonymous().get("/releases/1.0").int_at("platforms.0.builds") == 1
  })
}

test "an upload ignores its idempotency key" {
  with_server(() => {
    _ = declare("1.0")
    a1 = new_builder("a1", "a").with_header("idempotency-key", "the-same-key")
    for contents in ["A", "B"] { expect scenes.upload(a1, contents).status() == 200 }
    report = maintainer().get("/releases/1.0/linux/groups")
    expect report.int_at("groups.size") == 1
    expect report.text_at("groups.0.sha256") == scenes.hash_of("B")
  })
}

test "a file of several blocks is compared and stored whole" {
  with_server(() => {
    _ = declare("1.0")
    contents = List.filled_by(stored_files.block_size + 5, at => u8(at % 251))
    for name in ["a", "b"] { _ = status_after(new_builder(name, name), contents) }
    expect scenes.downloaded().bytes() == contents
  })
}

test "uploads at the same time are all counted" {
  with_server(() => {
    _ = declare("1.0")
    builders = ["a", "b", "c", "d"].map(name => new_builder(name, name))
    statuses = simulate(only: [], () => {
      tasks.map_index(4, at => status_after(builders[at], "file {at % 2}"))
    })

    expect statuses.count(status => status == "disputed") == 1
    expect count_files_containing("file 0") == 1 and count_files_containing("file 1") == 1
    expect refusal(scenes.downloaded()) == "409 disputed"
  })
}

test "an upload is kept if the candidate that it matches is dropped at the same time" {
  with_server(() => {
    _ = declare("1.0")
    (a1, b1) = (new_builder("a1", "a"), new_builder("b1", "b"))
    _ = status_after(a1, "first")
    (replaced, joined) = simulate(only: [], () => {
      tasks.all(() => scenes.upload(a1, "second").status(), () => status_after(b1, "first"))
    })

    expect (replaced, joined) is (200, "pending") | (409, "confirmed")
    expect status_after(new_builder("c1", "c"), "first") == "confirmed"
    expect scenes.downloaded().body == "first"
  })
}

test "whatever fails, an acknowledged upload is kept, and an unfinished one leaves no file" {
  set_time_limit(120s)
  with_server(() => {
    scenes.declare_and_upload("a1=the-tool")
    b1 = new_builder("b1", "b")
    reply = simulate(() => scenes.upload(b1, "the-tool"))
    if reply.end is :status(200) { expect scenes.downloaded().body == "the-tool" }

    expect scenes.upload(b1, "the-tool").int_at("builds") == 2
    kill()
    start([])
    expect scenes.downloaded().body == "the-tool"
    expect becomes_true(1m, () => count_files_containing("the-tool") == 1)
  })
}

test "whatever fails, the bytes of an acknowledged new candidate are kept" {
  set_time_limit(120s)
  with_server(() => {
    _ = declare("1.0")
    a1 = new_builder("a1", "a")
    reply = simulate(() => scenes.upload(a1, "the tool"))
    if reply.end is not :status(200) { _ = status_after(a1, "the tool") }
    expect status_after(new_builder("b1", "b"), "the tool") == "confirmed"
    expect scenes.downloaded().body == "the tool"
  })
}

test "on a full disk, uploads are refused, but the server starts and downloads go on" {
  with_server(() => {
    scenes.declare_and_upload("a1=good b1=good")
    c1 = new_builder("c1", "c")
    set_disk_fault(:full)
    expect scenes.upload(c1, "good").status() == 507
    kill()
    start([])
    expect scenes.downloaded().body == "good"
  })
}

// The server signs a builder in again within 30 s, and cancels its upload if it has been revoked.
// With a slow disk, these times put that before, during and after the saving of the file.
test "an upload leaves nothing behind, whenever it's canceled" {
  with_server(() => {
    scenes.declare_and_upload("a1=the-tool")
    slow = new_builder("b1", "b").with_slow_body(10s + 500ms * each(0..50))
    contents = each("the-tool", "the-fool")
    _ = tasks.all(
      () => scenes.upload(slow, contents),
      () => {
        scenarios.wait(5s)
        expect maintainer().delete("/builders/b1").status() == 204
        set_disk_fault(:slow(1s), optional: true)
      },
    )

    set_disk_fault(:ok)
    expect becomes_true(1m, () => count_files_containing("the-tool") == 1)
    expect count_files_containing("the-fool") == 0
  })
}

test "a builder can send all 100 platforms at once, but can't fill the disk with unfinished uploads" {
  set_time_limit(120s)
  with_server(() => {
    _ = declare("1.0")
    (slow, b1) = (new_builder("a1", "a").with_slow_body(10s), new_builder("b1", "b"))
    (statuses, other) = tasks.all(
      () => tasks.map_index(150, _ => scenes.upload(slow, "the tool").status()),
      () => {
        scenarios.wait(5s)
        scenes.upload(b1, "the tool").status()
      },
    )

    expect statuses.count(status => status == 200) == 128 and other == 200
    expect statuses.count(status => status == 429) == 22
  })
}

// As with `curl -F file=tool -F log=@build.log`, which is missing an @.
test "a form's other attachment isn't taken for the build" {
  with_server(() => {
    _ = declare("1.0")
    reply = send_form(new_builder("a1", "a"), [
      :field("file", "tool"),
      :file("log", "build.log", "", "make: done"),
      :field("environment", `{"cc":"gcc"}`),
    ])

    expect reply.status() == 400 and reply.text_at("error") == "no_file"
  })
}
