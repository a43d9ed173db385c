import server/scenarios { anonymous }
import ./scenes { declare_and_upload, hash_of, maintainer, new_builder, with_server }

with scenarios

const linux = "/releases/1.0/linux"

test "identical files are grouped, and the most organizations come first" {
  with_server(() => {
    declare_and_upload("a1=odd a2=odd a3=odd b1=good")
    _ = scenes.upload(new_builder("c1", "c"), "good", `{"cc":"gcc 13","user":"josé"}`)
    report = maintainer().get("{linux}/groups")
    expect report.int_at("groups.size") == 2
    expect report.text_at("groups.0.sha256") == hash_of("good")
    expect report.int_at("groups.0.size") == 4 and report.json_at("groups.0.is_agreed") == "true"
    expect report.text_at("groups.0.builds.1.builder") == "c1"
    expect report.json_at("groups.0.builds.1.environment") == `{"cc":"gcc 13","user":"josé"}`
    expect report.json_at("groups.1.organizations") == `["a"]`
    expect report.int_at("groups.1.builds.size") == 3
    expect report.json_at("groups.1.is_agreed") == "false"
    expect maintainer().get("/releases/1.0/mac/groups").body == `{"groups":[]}`
  })
}

test "a maintainer can fetch a candidate" {
  with_server(() => {
    declare_and_upload("a1=odd")
    expect maintainer().get("{linux}/groups/{hash_of("odd")}/file").body == "odd"
    expect maintainer().get("{linux}/groups/{hash_of("other")}/file").status() == 404
  })
}

test "builders and users can't look at candidates, even their own" {
  with_server(() => {
    declare_and_upload("a1=odd")
    b1 = new_builder("b1", "b")
    _ = scenes.upload(b1, "own")
    paths: List<Text> = ["groups", "groups/{hash_of("odd")}/file", "groups/{hash_of("own")}/file"]
    for path in paths {
      expect b1.get("{linux}/{path}").status() == 403
      expect anonymous().get("{linux}/{path}").status() == 401
    }
  })
}
