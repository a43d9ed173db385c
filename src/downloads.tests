import server/scenarios { anonymous, power_loss, start }
import ./scenes { declare, downloaded, maintainer, new_builder, refusal, status_after, with_server }

with scenarios

test "a confirmed file is downloaded exactly as it was uploaded, even after a power loss" {
  with_server(() => {
    _ = declare("1.0")
    contents = List.filled_by(1_000, at => u8(at % 256))
    for name in ["a", "b"] { _ = status_after(new_builder(name, name), contents) }
    power_loss()
    start([])
    expect downloaded().bytes() == contents
    expect refusal(anonymous().get("/releases/1.0/mac/download")) == "409 pending"
    expect anonymous().get("/releases/1.0/bsd/download").status() == 404
  })
}

test "nobody downloads a candidate before it's confirmed, or is told its hash" {
  with_server(() => {
    _ = declare("1.0")
    (a1, b1) = (new_builder("a1", "a"), new_builder("b1", "b"))
    _ = status_after(a1, "the tool")
    for client in [anonymous(), a1, b1, maintainer()] {
      expect refusal(client.get("/releases/1.0/linux/download")) == "409 pending"
      expect not client.get("/releases/1.0").contains(scenes.hash_of("the tool"))
    }
  })
}

test "a release says which organizations vouch for its confirmed file" {
  with_server(() => {
    scenes.declare_and_upload("a1=good a2=good c1=odd b1=good")
    release = anonymous().get("/releases/1.0")
    expect release.text_at("platforms.0.file.sha256") == scenes.hash_of("good")
    expect release.json_at("platforms.0.file.organizations") == `["a","b"]`
    expect downloaded().body == "good"
  })
}

test "downloads stop when a second file reaches agreement, and more votes don't start them" {
  with_server(() => {
    scenes.declare_and_upload("a1=good b1=good c1=evil")
    expect downloaded().body == "good"
    expect downloaded().header("cache-control").contains("no-store")

    d1 = new_builder("d1", "d")
    expect status_after(d1, "evil") == "disputed"
    expect status_after(new_builder("e1", "e"), "good") == "disputed"
    expect refusal(scenes.upload(d1, "good")) == "409 already_agreed"
    expect refusal(downloaded()) == "409 disputed"
  })
}
