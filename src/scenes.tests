// Steps shared by the tests that run the real server on a simulated network, disk and clock.
import codec
import json
import multipart
import sha256
import server/scenarios { Reply, TestClient, anonymous, as_user }
import ./main

const maintainer_token = "a-long-token-for-the-tests"

pub fn with_server(scene: fn()) { with_server_on([], scene) }

// The disk starts with these files, each a path and its contents.
pub fn with_server_on(files: [(Str, [u8])], scene: fn()) {
  scenarios.run(
    main.main,
    settings: ["MAINTAINER_TOKENS=mia:{maintainer_token}"],
    files: files,
    scene,
  )
}

pub fn maintainer() -> TestClient {
  as_user("mia").with_header("authorization", "Bearer {maintainer_token}")
}

pub fn register(name: Str, organization: Str) -> Reply {
  body = json.object().put("name", name).put("organization", organization).finish()
  maintainer().post("/builders", body)
}

// Registers a builder, and returns a client that has its token.
pub fn new_builder(name: Str, organization: Str) -> TestClient {
  as_user(name).with_login(register(name, organization), token_at: "token")
}

// Declares a release for the platforms linux and mac.
pub fn declare(version: Str, required: Int = 2) -> Reply {
  platforms: List<Text> = ["linux", "mac"]
  release = json.object().put("version", version).put("source", "commit 4f2a")
  maintainer()
    .post("/releases", release.put("platforms", platforms).put("required", required).finish())
}

pub fn send_form(client: TestClient, parts: [multipart.Part], target: Str = "1.0/linux") -> Reply {
  form = multipart.encode(parts) catch _ { panic("the test's form can't be encoded") }
  sender = client.with_header("content-type", form.content_type)
  sender.call_with_bytes("PUT", "/releases/{target}/build", form.body)
}

pub fn upload(
  client: TestClient,
  contents: [u8],
  environment: Str = `{"cc":"gcc"}`,
  target: Str = "1.0/linux",
) -> Reply {
  send_form(
    client,
    [:file("file", "tool", "", contents), :field("environment", environment)],
    target,
  )
}

// Uploads a build of 1.0 for linux, and returns that platform's status.
pub fn status_after(client: TestClient, contents: [u8]) -> Text {
  upload(client, contents).text_at("status")
}

// Declares 1.0, and makes uploads for linux. In "a1=good", a new builder a1, of the organization a,
// uploads the bytes "good".
pub fn declare_and_upload(uploads: Str) {
  expect declare("1.0").status() == 201
  for word in uploads.words() {
    _ = status_after(new_builder(word[..2], word[..1]), word[3..])
  }
}

// Ann uploads the left file, and then Bo the right. The scene is given Bo.
pub fn with_pair(left: [u8], right: [u8], scene: fn(TestClient)) {
  with_server(() => {
    _ = declare("1.0")
    (ann, bo) = (new_builder("ann", "acme"), new_builder("bo", "borealis"))
    expect status_after(ann, left) == "pending"
    expect status_after(bo, right) == "pending"
    scene(bo)
  })
}

// Ann and Bo both upload this file.
pub fn with_confirmed(contents: [u8], scene: fn()) {
  with_server(() => {
    _ = declare("1.0")
    _ = status_after(new_builder("ann", "acme"), contents)
    expect status_after(new_builder("bo", "borealis"), contents) == "confirmed"
    scene()
  })
}

// The files are given by their contents.
pub fn settle(
  client: TestClient,
  chosen: Str,
  rejected: [Str],
  target: Str = "1.0/linux",
  reason: Str = "rebuilt by hand",
) -> Reply {
  decision = json.object()
    .put("chosen", hash_of(chosen))
    .put("rejected", rejected.map(contents => hash_of(contents)))
    .put("reason", reason)

  client.put("/releases/{target}/settlement", decision.finish())
}

// Asks, as the maintainer, for one of the reports on 1.0 for linux, such as "groups".
pub fn inspect(path: Str) -> Reply { maintainer().get("/releases/1.0/linux/{path}") }

pub const download_path = "/releases/1.0/linux/download"

// A file is sent in chunks of this size.
pub const chunk = 1 << 16

pub fn downloaded() -> Reply { anonymous().get(download_path) }
pub fn asking(range: Str) -> TestClient { anonymous().with_header("range", range) }
pub fn get_range(range: Str) -> Reply { asking(range).get(download_path) }

// The name in files/ under which an upload is stored.
pub fn stored_name(contents: [u8]) -> Text {
  rows = scenarios.stored_rows("candidates").filter(row => row.value.contains(hash_of(contents)))
  [row] = rows else panic("the scene should have that file once")
  json.parse(row.value).at("file").at("id").text() catch _ { panic("a candidate has a file") }
}

// The paths of the store's own files, as against the uploads.
pub fn store_paths() -> List<Text> {
  paths = scenarios.main_host().edit_disk(disk => disk.files.keys())
  paths.filter(path => not path.contains("/files/"))
}

pub fn copy_store() -> List<(Text, List<u8>)> {
  store_paths().map(path => {
    (copy path, scenarios.read_file_bytes(path) else panic("it was just listed"))
  })
}

// Puts a copy in place of the stopped server's store, and starts it.
pub fn start_on(store: [(Text, List<u8>)]) {
  for path in store_paths() { scenarios.remove_file(path) }
  for (path, contents) in store { scenarios.write_file(path, contents) }
  scenarios.start([])
}

pub fn hash_of(contents: [u8]) -> Text { codec.hex(sha256.sha256(contents)) }

// A refusal's status and code, such as "409 name_taken".
pub fn refusal(reply: Reply) -> Text { "{reply.status()} {reply.text_at("error")}" }
