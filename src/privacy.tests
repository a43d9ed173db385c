// Each test plays a scene in two worlds, and compares all that builders and users are sent in them.
// It finds the routes by itself, including any that's added later.
import tasks
import server/scenarios { TestClient, anonymous, wait }
import server/two_worlds
import ./scenes { maintainer, new_builder, with_server }

with scenarios

// Each has a run of its own, since their requests to every route are too many for one.
type Outsider = builder | user

fn Outsider.client(self, builder: TestClient) -> TestClient {
  if self is :builder { builder } else { anonymous() }
}

// The requests grow with the cube of the different words in a scene, so the first reuses its words.
const environment = `{"os":"linux"}`

// Sends a guess at another builder's file. A right one takes longer, since the two are then
// compared (see README.md), so this waits out the difference, which would otherwise shift every
// later date.
fn guess(builder: TestClient, contents: Str) {
  (reply, _) = tasks.all(() => scenes.upload(builder, contents, environment), () => wait(1s))
  expect reply.text_at("status") == "pending"
}

test "no reply depends on a file that isn't confirmed" {
  set_time_limit(20m)
  outsider = each(Outsider.all)
  two_worlds.run(with_server, worlds => {
    _ = scenes.declare("1.0", required: 3)
    (author, rival) = (new_builder("x1", "x1"), new_builder("y1", "y1"))
    _ = worlds.secretly_either(
      owner: maintainer(),
      outsiders: [outsider.client(rival)],
      () => scenes.upload(author, "secret", environment),
      () => scenes.upload(author, "another", environment),
    )

    // In the first world, one guess is right. The wrong one has to come last, or both worlds would
    // be left holding the secret.
    for contents in ["secret", "secreT"] { guess(rival, contents) }
    try_to_settle(rival, "secret")
  })
}

// The test can't make up this request by itself.
fn try_to_settle(builder: TestClient, contents: Str) {
  expect scenes.settle(builder, contents, []).status() == 403
  expect scenes.settle(anonymous(), contents, []).status() == 401
}

test "no reply depends on another builder's environment, even once its file is confirmed" {
  set_time_limit(5m)
  outsider = each(Outsider.all)
  two_worlds.run(with_server, worlds => {
    _ = scenes.declare("1.0")
    (author, rival) = (new_builder("x1", "x"), new_builder("y1", "y"))
    _ = worlds.secretly_either(
      owner: maintainer(),
      outsiders: [outsider.client(rival)],
      () => scenes.upload(author, "good", `{"cc":"gcc"}`),
      () => scenes.upload(author, "good", `{"cc":"clang","TZ":"CET"}`),
    )

    expect scenes.status_after(rival, "odd") == "pending"
    expect scenes.status_after(rival, "good") == "confirmed"
    try_to_settle(rival, "good")
  })
}
