// Follows late uploads through the routes. A and B are two files' contents.
import json
import tasks
import server/scenarios { Reply, TestClient, anonymous, power_loss, start, stored_rows, wait }
import ./scenes { maintainer, refusal }

with scenarios

table Builder | organization: Str {
  ann         | "acme"
  al          | "acme"
  bo          | "borealis"
  cy          | "cygnus"
  di          | "delta"
  ed          | "echo"
}

type Builders { clients: List<TestClient> }

// Declares 1.0, and registers every builder.
fn with_builders(required: Int = 2, scene: fn(Builders)) {
  scenes.with_server(() => {
    expect scenes.declare("1.0", required).status() == 201
    scene(Builders { clients: Builder.all.map(it => scenes.new_builder(it.name, it.organization)) })
  })
}

fn Builders.client(self, builder: Builder) -> TestClient { @clients[Int(builder)] }

fn Builders.upload(self, in_turn: [Builder], contents: Str, zone: Str = "UTC") {
  for builder in in_turn {
    environment = json.object().put("TZ", zone).finish()
    expect scenes.upload(@client(builder), contents, environment).status() == 200
  }
}

fn revoke(in_turn: [Builder]) {
  for builder in in_turn {
    expect maintainer().delete("/builders/{builder.name}").status() == 204
  }
}

fn platform(field: Str) -> Text {
  anonymous().get("/releases/1.0").json_at("platforms.0.{field}")
}

fn groups() -> Reply { scenes.inspect("groups") }

fn comparison() -> Reply { scenes.inspect("differences") }

// Lists a group's builders, as in "ann, bo, cy (late)".
fn builds_in(group: Int) -> Text {
  report = groups()
  names = List.filled_by(report.int_at("groups.{group}.builds.size"), at => {
    build = "groups.{group}.builds.{at}"
    name = report.text_at("{build}.builder")
    if report.json_at("{build}.is_late") == "false" { name } else { "{name} (late)" }
  })

  names.join(", ")
}

test "an upload after the one that completes the agreement is late, but still counts and is final" {
  with_builders(builders => {
    builders.upload([:ann], "A")
    expect groups().json_at("groups.0.late_organizations") == "[]"
    builders.upload([:bo], "A")
    expect platform("file.late_organizations") == "[]"

    builders.upload([:cy], "A")
    expect platform("builds") == "3"
    expect platform("file.organizations") == `["acme","borealis","cygnus"]`
    expect platform("file.late_organizations") == `["cygnus"]`
    expect anonymous().get("/releases").json_at("releases.0.platforms.0.file") == platform("file")
    expect groups().json_at("groups.0.late_organizations") == `["cygnus"]`
    expect builds_in(0) == "ann, bo, cy (late)"
    expect refusal(scenes.upload(builders.client(:cy), "B")) == "409 already_agreed"
  })
}

test "a builder that left a file is late if it comes back after the agreement" {
  with_builders(required: 3, builders => {
    builders.upload([:ann, :al, :bo], "A")
    builders.upload([:ann], "B")
    expect scenes.status_after(builders.client(:cy), "A") == "confirmed"
    builders.upload([:ann], "A")
    expect builds_in(0) == "al, bo, cy, ann (late)"
    expect platform("file.late_organizations") == "[]"
  })
}

test "an upload is late even if its file was never on offer" {
  with_builders(builders => {
    builders.upload([:ann, :bo, :cy], "A")
    builders.upload([:di, :ed, :al], "B")
    expect comparison().json_at("left.late_organizations") == `["cygnus"]`
    expect comparison().json_at("right.late_organizations") == `["acme"]`
    expect not anonymous().get("/releases/1.0").contains("organizations")
  })
}

test "of uploads at the same time, just the required number aren't late" {
  with_builders(builders => {
    racing: List<Builder> = [:ann, :bo, :cy, :di]
    _ = simulate(only: [], () => tasks.map_index(4, at => builders.upload([racing[at]], "A")))
    expect builds_in(0).count("(late)") == 2
    expect groups().int_at("groups.0.late_organizations.size") == 2
  })
}

test "revoking takes a late upload and its environment, and leaves those that made the agreement" {
  with_builders(builders => {
    builders.upload([:ann, :bo, :cy], "A")
    revoke([:ann, :bo, :cy])
    if each(false, true) {
      power_loss()
      start([])
    }

    expect platform("status") == `"confirmed"` and scenes.downloaded().body == "A"
    expect platform("builds") == "2" and stored_rows("builds").size == 2
    expect platform("file.organizations") == `["acme","borealis"]`
    expect platform("file.late_organizations") == "[]"
    expect builds_in(0) == "ann, bo"
  })
}

test "a builder can be late though its organization isn't" {
  with_builders(builders => {
    builders.upload([:ann, :bo, :al], "A")
    expect builds_in(0) == "ann, bo, al (late)" and platform("file.late_organizations") == "[]"
    revoke([:ann])
    expect platform("builds") == "3"
    revoke([:al])
    expect platform("builds") == "2" and platform("file.organizations") == `["acme","borealis"]`
  })
}

test "a dispute outlasts the revoking of its builders, and can still be settled" {
  with_builders(builders => {
    builders.upload([:ann, :bo, :cy], "A")
    builders.upload([:di, :ed, :al], "B")
    revoke([:cy, :al, :di])
    expect platform("status") == `"disputed"` and platform("builds") == "4"
    expect scenes.settle(maintainer(), "B", ["A"]).status() == 200
    expect scenes.downloaded().body == "B"
  })
}

test "an upload that races with its builder's revocation stays only if it made the agreement" {
  with_builders(builders => {
    builders.upload([:ann], "A")
    _ = simulate(only: [], () => {
      tasks.all(
        () => builders.upload([:bo], "A"),
        () => scenes.upload(builders.client(:cy), "A"),
        () => revoke([:cy]),
      )
    })

    expect builds_in(0) is "ann, bo" | "ann, cy, bo (late)"
    expect scenes.downloaded().body == "A"
  })
}

test "sending an agreed file again can't rewrite the evidence in a dispute" {
  with_builders(builders => {
    builders.upload([:ann, :bo], "A", "UTC")
    builders.upload([:di, :ed], "B", "CET")
    first = groups().json_at("groups.1.builds.0")
    wait(1m)
    builders.upload([:di], "B", "UTC")
    expect groups().json_at("groups.1.builds.0") == first and builds_in(1) == "di, ed"
    expect comparison().json_at("settings") == `[{"name":"TZ","left":["UTC"],"right":["CET"]}]`
  })
}

test "a late upload keeps its environment and time too" {
  with_builders(builders => {
    builders.upload([:cy], "B", "EST")
    builders.upload([:ann, :bo, :cy], "A", "UTC")
    first = groups()
    expect first.text_at("groups.0.builds.2.environment.TZ") == "UTC"
    wait(1m)
    builders.upload([:cy], "A", "CET")
    expect groups().body == first.body
  })
}

test "before agreement, sending a file again updates its environment and time" {
  with_builders(builders => {
    builders.upload([:ann], "A", "CET")
    first_time = groups().text_at("groups.0.builds.0.uploaded_at")
    wait(1m)
    builders.upload([:ann], "A", "UTC")
    second_time = groups().text_at("groups.0.builds.0.uploaded_at")
    wait(1m)
    builders.upload([:bo], "A")
    expect groups().text_at("groups.0.builds.0.uploaded_at") == second_time
    expect second_time > first_time
    expect groups().text_at("groups.0.builds.0.environment.TZ") == "UTC"
    expect builds_in(0) == "ann, bo"
  })
}

test "a late upload can't hide a setting, though its group lists its environment" {
  with_builders(builders => {
    builders.upload([:ann, :bo], "A", "UTC")
    builders.upload([:di, :ed], "B", "CET")
    builders.upload([:cy], "A", "CET")
    expect comparison().json_at("settings") == `[{"name":"TZ","left":["UTC"],"right":["CET"]}]`
    expect groups().text_at("groups.0.builds.2.environment.TZ") == "CET"
    revoke([:cy])
    expect comparison().text_at("settings.0.name") == "TZ"
  })
}

// The last version without late uploads wrote this, apart from the padding that's cut off. Ann, Bo
// and Cy uploaded A, Ann uploaded it again, and Cy was revoked. So Ann's build has the latest time.
const old_data = embed "../test/before-late-uploads/"

test "uploads that an earlier version stored follow the same rules" {
  scenes.with_server_on(old_data, () => {
    expect builds_in(0) == "ann, bo, cy (late)"
    revoke([:cy])
    expect platform("builds") == "2" and builds_in(0) == "ann, bo"
    expect scenes.downloaded().body == "A"
  })
}
