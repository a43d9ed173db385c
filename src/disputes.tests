import tasks
import server/scenarios { anonymous, power_loss, start }
import ./scenes {
  declare_and_upload, downloaded, maintainer, new_builder, refusal, status_after, with_server,
}

with scenarios

test "downloads start again with the file that a maintainer chooses" {
  with_server(() => {
    declare_and_upload("a1=evil b1=evil c1=evil d1=good e1=good")
    expect scenes.settle(maintainer(), "good", ["evil"]).text_at("status") == "confirmed"
    power_loss()
    start([])
    expect status_after(new_builder("f1", "f"), "evil") == "confirmed"
    expect downloaded().body == "good"

    release = anonymous().get("/releases/1.0")
    expect release.text_at("platforms.0.file.settled.by") == "mia"
    expect release.text_at("platforms.0.file.settled.reason") == "rebuilt by hand"
    expect not release.contains(scenes.hash_of("evil"))
  })
}

test "a maintainer can correct a settlement" {
  with_server(() => {
    declare_and_upload("a1=evil b1=evil c1=good d1=good")
    expect scenes.settle(maintainer(), "evil", ["good"]).status() == 200
    expect scenes.settle(maintainer(), "good", ["evil"]).status() == 200
    expect downloaded().body == "good"
  })
}

test "a third agreed file stops downloads until a maintainer rules on it too" {
  with_server(() => {
    declare_and_upload("a1=evil b1=evil c1=good d1=good e1=late")
    expect scenes.settle(maintainer(), "good", ["evil"]).status() == 200
    expect status_after(new_builder("f1", "f"), "late") == "disputed"
    expect refusal(scenes.settle(maintainer(), "good", ["evil"])) == "409 no_such_dispute"
    expect refusal(downloaded()) == "409 disputed"
    expect scenes.settle(maintainer(), "good", ["evil", "late"]).status() == 200
    expect downloaded().body == "good"
  })
}

test "only a maintainer settles a dispute" {
  with_server(() => {
    declare_and_upload("a1=evil b1=evil c1=good d1=good")
    expect scenes.settle(anonymous(), "evil", ["good"]).status() == 401
    expect scenes.settle(new_builder("e1", "e"), "evil", ["good"]).status() == 403
    expect refusal(downloaded()) == "409 disputed"
  })
}

test "a settlement needs a reason that isn't blank" {
  with_server(() => {
    declare_and_upload("a1=A b1=A c1=B d1=B")
    reply = scenes.settle(maintainer(), "A", ["B"], reason: " ")
    expect reply.status() == 400 and reply.text_at("field") == "reason"
    expect refusal(downloaded()) == "409 disputed"
  })
}

test "a settlement never covers a file that reaches agreement at the same time" {
  with_server(() => {
    declare_and_upload("a1=evil b1=evil c1=good d1=good e1=late")
    f1 = new_builder("f1", "f")
    _ = simulate(only: [], () => {
      tasks.all(() => status_after(f1, "late"), () => scenes.settle(maintainer(), "good", ["evil"]))
    })

    expect refusal(downloaded()) == "409 disputed"
  })
}

test "whatever fails, an acknowledged settlement is kept" {
  with_server(() => {
    declare_and_upload("a1=evil b1=evil c1=good d1=good")
    reply = simulate(() => scenes.settle(maintainer(), "good", ["evil"]))
    if reply.end is not :status(200) {
      expect scenes.settle(maintainer(), "good", ["evil"]).status() == 200
    }

    expect downloaded().body == "good"
  })
}
