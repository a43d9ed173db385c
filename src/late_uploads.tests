// Follows late uploads through the routes. A and B are two files' contents.
import json
import tasks
import server/scenarios { Reply, TestClient, anonymous }
import ./scenes { maintainer, refusal }

with scenarios

table Builder | organization: Str {
  ann         | "acme"
  al          | "acme"
  bo          | "borealis"
  cy          | "cygnus"
  di          | "delta"
  ed          | "echo"
}

type Builders { clients: List<TestClient> }

// Declares 1.0, and registers every builder.
fn with_builders(required: Int = 2, scene: fn(Builders)) {
  scenes.with_server(() => {
    expect scenes.declare("1.0", required).status() == 201
    scene(Builders { clients: Builder.all.map(it => scenes.new_builder(it.name, it.organization)) })
  })
}

fn Builders.client(self, builder: Builder) -> TestClient { @clients[Int(builder)] }

fn Builders.upload(self, in_turn: [Builder], contents: Str, zone: Str = "UTC") {
  for builder in in_turn {
    environment = json.object().put("TZ", zone).finish()
    expect scenes.upload(@client(builder), contents, environment).status() == 200
  }
}

fn platform(field: Str) -> Text {
  anonymous().get("/releases/1.0").json_at("platforms.0.{field}")
}

fn groups() -> Reply { maintainer().get("/releases/1.0/linux/groups") }

fn comparison() -> Reply { maintainer().get("/releases/1.0/linux/differences") }

// Lists a group's builders, as in "ann, bo, cy (late)".
fn builds_in(group: Int) -> Text {
  report = groups()
  names = List.filled_by(report.int_at("groups.{group}.builds.size"), at => {
    build = "groups.{group}.builds.{at}"
    name = report.text_at("{build}.builder")
    if report.json_at("{build}.is_late") == "false" { name } else { "{name} (late)" }
  })

  names.join(", ")
}

test "an upload after the one that completes the agreement is late, but still counts and is final" {
  with_builders(builders => {
    builders.upload([:ann], "A")
    expect groups().json_at("groups.0.late_organizations") == "[]"
    builders.upload([:bo], "A")
    expect platform("file.late_organizations") == "[]"

    builders.upload([:cy], "A")
    expect platform("builds") == "3"
    expect platform("file.organizations") == `["acme","borealis","cygnus"]`
    expect platform("file.late_organizations") == `["cygnus"]`
    expect anonymous().get("/releases").json_at("releases.0.platforms.0.file") == platform("file")
    expect groups().json_at("groups.0.late_organizations") == `["cygnus"]`
    expect builds_in(0) == "ann, bo, cy (late)"
    expect refusal(scenes.upload(builders.client(:cy), "B")) == "409 already_agreed"
  })
}

test "a builder that left a file is late if it comes back after the agreement" {
  with_builders(required: 3, builders => {
    builders.upload([:ann, :al, :bo], "A")
    builders.upload([:ann], "B")
    expect scenes.status_after(builders.client(:cy), "A") == "confirmed"
    builders.upload([:ann], "A")
    expect builds_in(0) == "al, bo, cy, ann (late)"
    expect platform("file.late_organizations") == "[]"
  })
}

test "an upload is late even if its file was never on offer" {
  with_builders(builders => {
    builders.upload([:ann, :bo, :cy], "A")
    builders.upload([:di, :ed, :al], "B")
    expect comparison().json_at("left.late_organizations") == `["cygnus"]`
    expect comparison().json_at("right.late_organizations") == `["acme"]`
    expect not anonymous().get("/releases/1.0").contains("organizations")
  })
}

test "of uploads at the same time, just the required number aren't late" {
  with_builders(builders => {
    racing: List<Builder> = [:ann, :bo, :cy, :di]
    _ = simulate(only: [], () => tasks.map_index(4, at => builders.upload([racing[at]], "A")))
    expect builds_in(0).count("(late)") == 2
    expect groups().int_at("groups.0.late_organizations.size") == 2
  })
}
