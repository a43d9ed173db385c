import json
import tasks
import server/scenarios { Reply, anonymous, becomes_true, count_files_containing, wait }
import ./scenes { maintainer, new_builder, refusal, with_server }

with scenarios

test "anyone can see a release, whose platforms start out pending" {
  with_server(() => {
    expect scenes.declare("1.0-RC1", required: 3).status() == 201
    release = anonymous().get("/releases/1.0-RC1")
    expect release.text_at("source") == "commit 4f2a"
    expect release.int_at("platforms.size") == 2
    expect release.json_at("platforms.0")
      == `{"platform":"linux","status":"pending","required":3,"builds":0}`
    expect anonymous().get("/releases/1.0").status() == 404
  })
}

test "a release can't be declared again with a lower requirement" {
  with_server(() => {
    _ = scenes.declare("1.0", required: 3)
    expect refusal(scenes.declare("1.0", required: 2)) == "409 version_taken"
  })
}

test "a release needs two organizations, a source and a list of different platforms" {
  with_server(() => {
    for (field, body) in [
      ("required", `{"version":"1","source":"s","platforms":["linux"],"required":1}`),
      ("source", `{"version":"1","source":" ","platforms":["linux"]}`),
      ("platforms", `{"version":"1","source":"s","platforms":[]}`),
      ("platforms", `{"version":"1","source":"s","platforms":["linux","linux"]}`),
      ("version", `{"version":"../1","source":"s","platforms":["linux"]}`),
    ] {
      reply = maintainer().post("/releases", body)
      expect reply.status() == 400 and reply.text_at("field") == field
    }
  })
}

fn declare_with(source_bytes: Size, platform_count: Size) -> Reply {
  release = json.object()
    .put("version", "1.0")
    .put("source", "s".repeat(source_bytes))
    .put("platforms", List.filled_by(platform_count, number => "p{number}"))

  maintainer().post("/releases", release.finish())
}

test "a release may have a source of 2,000 bytes and 100 platforms, and no more" {
  with_server(() => {
    for (field, source_bytes, platform_count) in [
      ("source", 2_001, 100),
      ("platforms", 2_000, 101),
    ] {
      reply = declare_with(source_bytes, platform_count)
      expect reply.status() == 400 and reply.text_at("field") == field
    }

    expect declare_with(2_000, 100).status() == 201
  })
}

test "only a maintainer declares a release" {
  with_server(() => {
    body = `{"version":"1","source":"s","platforms":["linux"]}`
    expect anonymous().post("/releases", body).status() == 401
    expect new_builder("ann", "acme").post("/releases", body).status() == 403
    expect maintainer().post("/releases", body).int_at("platforms.0.required") == 2
  })
}

test "releases are listed in pages, newest first" {
  with_server(() => {
    for version in ["1.9", "1.10"] {
      _ = scenes.declare(version)
      wait(1s)
    }

    first = anonymous().get("/releases?limit=1")
    expect first.int_at("releases.size") == 1 and first.text_at("releases.0.version") == "1.10"
    second = anonymous().get("/releases?from={first.text_at("next")}")
    expect second.text_at("releases.0.version") == "1.9"
  })
}

test "a page of large releases ends early, and the next one goes on from there" {
  var state = State {}
  platforms = List.filled_by(100, number => Name.of("p{number}") else panic("it's a name"))
  for number in 0..200 {
    state.add_release(
      "{number}",
      Release { source: "s", declared_at: Moment.from_ms(number) },
      platforms,
      2,
    )
  }

  first = page_of(state, paging.PageQuery { limit: 200 })
  expect first.releases.size < 100
  second = page_of(state, paging.PageQuery { from: first.next else "", limit: 200 })
  expect second.releases[0].version == "{199 - first.releases.size}"
}

test "deleting a release stops its downloads and frees its files, and leaves the others alone" {
  with_server(() => {
    scenes.declare_and_upload("a1=malware b1=malware")
    _ = scenes.declare("1.0.1")
    for name in ["c", "d"] {
      _ = scenes.upload(new_builder(name, name), "mended", target: "1.0.1/linux")
    }

    expect new_builder("e1", "e").delete("/releases/1.0").status() == 403
    expect maintainer().delete("/releases/1.0").status() == 204
    expect maintainer().delete("/releases/1.0").status() == 404
    expect scenes.downloaded().status() == 404
    expect becomes_true(1m, () => count_files_containing("malware") == 0)
    expect anonymous().get("/releases/1.0.1/linux/download").body == "mended"
    expect scenes.declare("1.0").int_at("platforms.0.builds") == 0
  })
}

test "an upload begun for a deleted release doesn't count for a new one with the same version" {
  with_server(() => {
    _ = scenes.declare("1.0")
    slow = new_builder("a1", "a").with_slow_body(10s)
    (reply, _) = tasks.all(
      () => scenes.upload(slow, "from the old source"),
      () => {
        wait(5s)
        _ = maintainer().delete("/releases/1.0")
        maintainer().post("/releases", `{"version":"1.0","source":"new","platforms":["linux"]}`)
      },
    )

    expect refusal(reply) == "409 source_changed"
  })
}
