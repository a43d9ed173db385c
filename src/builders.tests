import server/scenarios { anonymous, count_writes_containing, power_loss, start }
import ./scenes { maintainer, new_builder, refusal, with_server }

with scenarios

test "a builder survives a power loss, and its name can't be used again" {
  with_server(() => {
    expect scenes.register("ann", "acme").status() == 201
    power_loss()
    start([])
    expect refusal(scenes.register("ann", "other")) == "409 name_taken"
  })
}

test "a builder's token is never saved" {
  with_server(() => {
    token = scenes.register("ann", "acme-widgets").text_at("token")
    expect count_writes_containing("acme-widgets") > 0 and count_writes_containing(token) == 0
  })
}

test "an organization can't be spelled a second way" {
  with_server(() => {
    for spelling in ["Acme", "acme ", ""] {
      expect scenes.register("ann", spelling).status() == 400
    }
  })
}

test "a stranger can't register a builder" {
  with_server(() => {
    expect anonymous().post("/builders", `{"name":"eve","organization":"evil"}`).status() == 401
  })
}

test "a builder isn't a maintainer, even if it has one's name" {
  with_server(() => {
    mia = new_builder("mia", "acme")
    expect mia.post("/builders", `{"name":"eve","organization":"evil"}`).status() == 403
    expect mia.delete("/builders/mia").status() == 403
  })
}

test "builders are listed in pages" {
  with_server(() => {
    for name in ["bo", "ann"] { _ = new_builder(name, "acme") }
    _ = maintainer().delete("/builders/bo")
    first = maintainer().get("/builders?limit=1")
    expect first.json_at("builders") == `[{"name":"ann","organization":"acme","is_revoked":false}]`
    expect maintainer().get("/builders?from={first.text_at("next")}").body
      == `{"builders":[{"name":"bo","organization":"acme","is_revoked":true}]}`
  })
}
