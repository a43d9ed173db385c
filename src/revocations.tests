import server/scenarios { anonymous, becomes_true, count_files_containing, wait }
import ./scenes { maintainer, new_builder, refusal, with_server }
import ./state { Builder }

with scenarios

test "a revoked builder can't sign in, and keeps its name" {
  with_server(() => {
    ann = new_builder("ann", "acme")
    expect ann.get("/builders").status() == 403
    expect maintainer().delete("/builders/ann").status() == 204
    expect ann.get("/builders").status() == 401
    expect refusal(scenes.register("ann", "other")) == "409 name_taken"
    expect maintainer().delete("/builders/nobody").status() == 404
  })
}

test "a revoked builder's upload no longer counts toward agreement" {
  with_server(() => {
    scenes.declare_and_upload("a1=malware")
    _ = maintainer().delete("/builders/a1")
    expect becomes_true(1m, () => count_files_containing("malware") == 0)
    expect scenes.status_after(new_builder("b1", "b"), "malware") == "pending"
  })
}

test "revoking a builder withdraws its uploads for every release and platform, and nobody else's" {
  with_server(() => {
    (a1, b1) = (new_builder("a1", "a"), new_builder("b1", "b"))
    for version in ["1.0", "2.0"] { _ = scenes.declare(version) }
    for target in ["1.0/linux", "1.0/mac", "2.0/linux", "2.0/mac"] {
      _ = scenes.upload(a1, "malware", target: target)
      _ = scenes.upload(b1, "the tool", target: target)
    }

    _ = maintainer().delete("/builders/a1")
    expect becomes_true(1m, () => count_files_containing("malware") == 0)
    expect count_files_containing("the tool") == 4
  })
}

test "revoking a builder neither takes back a confirmed file nor ends a dispute" {
  with_server(() => {
    scenes.declare_and_upload("a1=good b1=good c1=evil")
    _ = maintainer().delete("/builders/a1")
    expect scenes.downloaded().body == "good"
    expect scenes.status_after(new_builder("d1", "d"), "evil") == "disputed"
    _ = maintainer().delete("/builders/b1")
    expect refusal(scenes.downloaded()) == "409 disputed"
  })
}

test "whatever fails, once a builder shows as revoked, its uploads confirm nothing, and all go" {
  set_time_limit(120s)
  with_server(() => {
    scenes.declare_and_upload("a1=good b1=good")
    (thief, c1) = (new_builder("thief", "t"), new_builder("c1", "c"))
    _ = scenes.status_after(thief, "good")
    _ = scenes.upload(thief, "evil", target: "1.0/mac")

    reply = simulate(() => maintainer().delete("/builders/thief"))
    if not maintainer().get("/builders").contains(`"is_revoked":true`) {
      expect reply.end is not :status(204)
      expect maintainer().delete("/builders/thief").status() == 204
    }

    joined = scenes.upload(c1, "evil", target: "1.0/mac")
    expect joined.text_at("status") == "pending" and joined.int_at("builds") == 1
    expect scenes.upload(thief, "evil", target: "1.0/mac").status() == 401
    expect becomes_true(
      1m,
      () => anonymous().get("/releases/1.0").int_at("platforms.0.builds") == 2,
    )
  })
}

test "a pending upload confirms nothing while its revocation is under way, even a repeated one" {
  with_server(() => {
    scenes.declare_and_upload("a1=evil")
    b1 = new_builder("b1", "b").with_slow_body(100ms * each(1..30))
    scenarios.set_disk_fault(:slow(1s))
    (statuses, joined) = tasks.all(
      () => tasks.map_index(2, _ => maintainer().delete("/builders/a1").status()),
      () => scenes.upload(b1, "evil"),
    )

    expect statuses == [204, 204] and scenarios.stored_rows("withdrawals").is_empty()
    expect joined.text_at("status") == "pending" and joined.int_at("builds") == 1
  })
}

test "an upload is refused if its builder is revoked while it's being sent" {
  with_server(() => {
    scenes.declare_and_upload("a1=good")
    slow = new_builder("b1", "b").with_slow_body(10s)
    (reply, _) = tasks.all(
      () => scenes.upload(slow, "good"),
      () => {
        wait(5s)
        maintainer().delete("/builders/b1")
      },
    )

    expect refusal(reply) == "401 revoked"
    expect refusal(scenes.downloaded()) == "409 pending"
  })
}

test "batches of any size withdraw every upload, and write at most one tally too many" (
  vote_sizes: List<u16>,
  batch_bytes: u16,
) {
  var state = State {}
  state.builders.put("a1", Builder { organization: "a", token_hash: "hash of a1" })
  for at, size in vote_sizes {
    var tally = Tally(2)
    expect tally.cast(Vote { builder: "b1", organization: "b", file: "y".repeat(size) })
    expect tally.cast(Vote { builder: "a1", organization: "a", file: "x" })
    state.tallies.put(("{at / 3}", "{at % 3}"), tally)
  }

  begin(edit state, "a1")
  for _ in 0..=vote_sizes.size {
    before = copy state.tallies
    withdraw_batch(edit state, "a1", batch_bytes)
    written = state.tallies.all().to_list().filter(((target, tally)) => before.get(target) != tally)
    expect written[..max(written.size - 1, 0)].sum(row => row.1.votes[0].file.size) <= batch_bytes
  }

  expect not state.withdrawals.has("a1")
  expect state.tallies.all().values().all(tally => tally.votes is [Vote { builder: "b1", .. }])
}
