// These tests find each route by themselves, including any that's added later.
import server/access_test { Customer }
import server/request_search
import server/scenarios
import ./samples
import ./scenes { maintainer, new_builder, with_server }

with scenarios

// Makes two organizations, and a release on which their builders' two files are in dispute. On its
// other platform, two archives disagree.
fn set_up(name: Str) -> Customer {
  _ = scenes.declare(name)
  target = "{name}/linux"
  people = List.filled_by(4, at => new_builder("{name}-{at}", "{name}-org-{at % 2}"))
  for at, builder in people {
    expect scenes.upload(builder, "file {at / 2}", target: target).status() == 200
  }

  expect scenes.settle(maintainer(), "file 0", ["file 1"], target).status() == 200
  (left, right) = (scenes.hash_of("file 0"), scenes.hash_of("file 1"))
  for path in ["download", "groups/{right}/file", "differences?left={left}&right={right}"] {
    expect maintainer().get("/releases/{target}/{path}").status() == 200
  }

  archives = [0, 1].map(at => samples.tar_gz_of([samples.item("run", "file {at}")]))
  for at, archive in archives {
    expect scenes.upload(people[at], archive, target: "{name}/mac").status() == 200
  }

  sides = "left={scenes.hash_of(archives[0])}&right={scenes.hash_of(archives[1])}"
  for path in [
    "entries",
    "entries?{sides}&differs=content&from=run&limit=1",
    "differences?entry=run",
  ] {
    expect maintainer().get("/releases/{name}/mac/{path}").status() == 200
  }

  Customer {
    people,
    staff: [maintainer()],
    staff_only: [
      "/builders/*",
      "POST DELETE /releases/*",
      "/releases/:version/:platform/groups/*",
      "/releases/:version/:platform/differences",
      "/releases/:version/:platform/entries",
      "/releases/:version/:platform/settlement",
    ],
  }
}

test "builders and strangers are kept out of the maintainers' routes" {
  set_time_limit(5m)
  access_test.run(with_server, set_up, [:shared("/releases/*")])
}

test "no sequence of requests breaks a rule" (seed: request_search.Seed) {
  set_time_limit(5m)
  request_search.run(with_server, seed, set_up)
}
