// Runs drawn steps on both the server and a plain list of uploads, which is written from README.md
// and NOTES.md, and shares no code with it. Each public reply has to match exactly, so it can't say
// more either.
import json
import server/scenarios { TestClient, anonymous, count_files_containing, power_loss, start, wait }
import ./scenes { hash_of, maintainer, refusal }

with scenarios

table Builder | organization: Str {
  a1          | "a"
  a2          | "a"
  b1          | "b"
  b2          | "b"
  c1          | "c"
  d1          | "d"
}

table File | contents: Str {
  x        | "file x"
  y        | "file y"
  z        | "the file z"
}

type Step =
  | upload(Builder, File)
  | revoke(Builder)
  | settle(File)  // This rejects the other files that have reached agreement.
  | settle_against(File, File)
  | declare_again
  | lose_power

type Steps = List<Step> where it.size <= 10

type Model {
  uploads: List<(Builder, File)> = [],
  late: List<Builder> = [],
  sent: Int = 0,  // Each upload has its own number as its environment.
  environments: Map<Builder, Int> = Map(),
  revoked: List<Builder> = [],
  rejected: List<File> = [],
}

fn Model.backers(self, file: File) -> List<Text> {
  var names = List<Text>()
  for (builder, uploaded) in @uploads {
    if uploaded == file { names.push_unique(builder.organization) }
  }

  names
}

fn Model.late_backers(self, file: File) -> List<Text> {
  @backers(file).filter(name => @uploads.all(((builder, uploaded)) => {
    uploaded != file or builder.organization != name or @late.has(builder)
  }))
}

fn Model.agreed(self) -> List<File> { File.all.filter(file => @backers(file).size >= 2) }

fn Model.offered(self) -> File? {
  [only] = @agreed().filter(file => not @rejected.has(file)) else return none
  only
}

fn Model.status(self) -> Str {
  if @offered() is not none { return "confirmed" }
  if @agreed().is_empty() { "pending" } else { "disputed" }
}

// Returns the HTTP status, as `settle` does.
fn Model.upload(edit self, builder: Builder, file: File) -> Int {
  if @revoked.has(builder) { return 401 }
  if @uploads.has((builder, file)) {
    if not @agreed().has(file) { @environments[builder] = @sent }
    return 200
  }

  @withdraw(builder)
  if @uploads.any(upload => upload.0 == builder) { return 409 }
  if @agreed().has(file) { @late.push(builder) }
  @uploads.push((builder, file))
  @environments[builder] = @sent
  200
}

fn Model.withdraw(edit self, builder: Builder) {
  agreed = @agreed()
  @uploads.retain(upload => upload.0 != builder or agreed.has(upload.1))
}

fn Model.rivals_of(self, chosen: File) -> List<File> { @agreed().filter(file => file != chosen) }

fn Model.settle(edit self, chosen: File, rejected: [File]) -> Int {
  if not @agreed().has(chosen) or rejected.is_empty() or rejected != @rivals_of(chosen) {
    return 409
  }

  @rejected = rejected
  200
}

fn environment(number: Int) -> Text { json.object().put("upload", "{number}").finish() }

fn take_step(edit model: Model, clients: [TestClient], step: Step) {
  match step {
    :upload(builder, file) => {
      model.sent += 1
      reply = scenes.upload(clients[Int(builder)], file.contents, environment(model.sent))
      expect reply.status() == model.upload(builder, file)
      if reply.status() == 200 {
        expect reply.body == anonymous().get("/releases/1.0").json_at("platforms.0")
      }
    }
    :revoke(builder) => {
      expect maintainer().delete("/builders/{builder.name}").status() == 204
      model.revoked.push(builder)
      model.withdraw(builder)
      if model.late.has(builder) { model.uploads.retain(upload => upload.0 != builder) }
    }
    :settle(chosen) => settle_both(edit model, chosen, model.rivals_of(chosen))
    :settle_against(chosen, rejected) => settle_both(edit model, chosen, [rejected])
    :declare_again => {
      expect maintainer().delete("/releases/1.0").status() == 204
      expect scenes.declare("1.0").status() == 201
      model = Model { revoked: model.revoked }
    }
    :lose_power => {
      power_loss()
      start([])
    }
  }

  expect_public_replies(model)
}

fn settle_both(edit model: Model, chosen: File, rejected: [File]) {
  reply = scenes.settle(maintainer(), chosen.contents, rejected.map(file => file.contents))
  expect reply.status() == model.settle(chosen, rejected)
}

fn expect_public_replies(model: Model) {
  release = anonymous().get("/releases/1.0")
  var platform = json.object()
    .put("platform", "linux")
    .put("status", model.status())
    .put("required", 2)
    .put("builds", model.uploads.size)
  if model.offered() is some(file) {
    var shown = json.object()
      .put("sha256", hash_of(file.contents))
      .put("organizations", model.backers(file))
      .put("late_organizations", model.late_backers(file))
    if not model.rejected.is_empty() {
      at = release.text_at("platforms.0.file.settled.at")
      shown = shown.object(
        "settled",
        json.object().put("by", "mia").put("at", at).put("reason", "rebuilt by hand"),
      )
    }

    platform = platform.object("file", shown)
    expect scenes.downloaded().body == file.contents
  } else {
    expect refusal(scenes.downloaded()) == "409 {model.status()}"
  }

  expect release.json_at("platforms.0") == platform.finish()
}

// Each file that has an upload is on the disk once, and no other is.
fn expect_stored_files(model: Model) {
  wait(15s)  // The cleanup runs every 10 s.
  for file in File.all {
    reply = scenes.inspect("groups/{hash_of(file.contents)}/file")
    if model.backers(file).is_empty() {
      expect reply.status() == 404 and count_files_containing(file.contents) == 0
    } else {
      expect reply.body == file.contents and count_files_containing(file.contents) == 1
    }
  }
}

fn expect_groups(model: Model) {
  groups = scenes.inspect("groups")
  expect groups.body.count(`"environment"`) == model.uploads.size

  files = Set.of(model.uploads.map(upload => upload.1)).keys()
  for rank, file in files.sorted_by(file => -model.backers(file).size) {
    group = "groups.{rank}"
    expect groups.json_at("{group}.organizations") == json.encode(model.backers(file))
    expect groups.json_at("{group}.late_organizations") == json.encode(model.late_backers(file))
    for at, (builder, _) in model.uploads.filter(upload => upload.1 == file) {
      build = "{group}.builds.{at}"
      expect groups.text_at("{build}.builder") == builder.name
      expect groups.json_at("{build}.is_late") == "{model.late.has(builder)}"
      expect groups.json_at("{build}.environment")
        == model.environments.get(builder).map(environment)
    }
  }
}

// Ends by comparing the files and the groups with the model's.
fn with_model(scene: fn(edit Model, [TestClient])) {
  scenes.with_server(() => {
    _ = scenes.declare("1.0")
    clients = Builder.all.map(builder => scenes.new_builder(builder.name, builder.organization))
    var model = Model {}
    scene(edit model, clients)
    expect_stored_files(model)
    expect_groups(model)
  })
}

fn play(steps: [Step]) {
  with_model((model, clients) => {
    for step in steps { take_step(edit model, clients, step) }
  })
}

test "the server agrees with a plain list of uploads" (steps: Steps) {
  set_time_limit(120s)
  play(steps)
}

test "a start on the store of any earlier time loses nothing" (earlier: Steps, later: Steps) {
  set_time_limit(120s)
  with_model((model, clients) => {
    for step in earlier { take_step(edit model, clients, step) }
    older = scenes.copy_store()
    for step in later { take_step(edit model, clients, step) }
    scenarios.kill()
    newer = scenes.copy_store()

    scenes.start_on(older)
    wait(15s)
    scenarios.kill()
    scenes.start_on(newer)
  })
}

// Drawn steps seldom get this far by themselves. One more upload can make z a third agreed file.
const dispute: List<Step> = [
  :upload(:a1, :x),
  :upload(:b1, :x),
  :upload(:a2, :y),
  :upload(:b2, :y),
  :upload(:c1, :z),
]

test "it agrees from a dispute on, too" (steps: Steps) {
  set_time_limit(120s)
  play(dispute + steps)
}

test "and after a third file reopens a settled dispute" (steps: Steps) {
  set_time_limit(120s)
  reopening: List<Step> = [:settle(:x), :upload(:d1, :z)]
  play(dispute + reopening + steps)
}

test "and after late uploads, from a new organization and from one that agreed" (steps: Steps) {
  set_time_limit(120s)
  joining: List<Step> = [:upload(:a1, :x), :upload(:b1, :x), :upload(:c1, :x), :upload(:a2, :x)]
  play(joining + steps)
}
