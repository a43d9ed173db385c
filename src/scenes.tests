// Steps shared by the tests that run the real server on a simulated network, disk and clock.
import json
import server/scenarios { Reply, TestClient, as_user }
import ./main

const maintainer_token = "a-long-token-for-the-tests"

pub fn with_server(scene: fn()) {
  scenarios.run(main.main, settings: ["MAINTAINER_TOKENS=mia:{maintainer_token}"], scene)
}

pub fn maintainer() -> TestClient {
  as_user("mia").with_header("authorization", "Bearer {maintainer_token}")
}

pub fn register(name: Str, organization: Str) -> Reply {
  body = json.object().put("name", name).put("organization", organization).finish()
  maintainer().post("/builders", body)
}

// Registers a builder, and returns a client that has its token.
pub fn new_builder(name: Str, organization: Str) -> TestClient {
  as_user(name).with_login(register(name, organization), token_at: "token")
}

// Declares a release for the platforms linux and mac.
pub fn declare(version: Str, required: Int = 2) -> Reply {
  platforms: List<Text> = ["linux", "mac"]
  release = json.object().put("version", version).put("source", "commit 4f2a")
  maintainer()
    .post("/releases", release.put("platforms", platforms).put("required", required).finish())
}

// A refusal's status and code, such as "409 name_taken".
pub fn refusal(reply: Reply) -> Text { "{reply.status()} {reply.text_at("error")}" }
