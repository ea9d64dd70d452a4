// Helpers for the tests that run the real server on a simulated network, disk and clock.
import json
import server/scenarios { TestClient, as_user }
import ./main

const maintainer_token = "a-token-for-the-tests-only"

pub fn with_server(scene: fn()) {
  scenarios.run(main.main, settings: ["MAINTAINER_TOKENS=mia:{maintainer_token}"], scene)
}

pub fn maintainer() -> TestClient {
  as_user("mia").with_header("authorization", "Bearer {maintainer_token}")
}

// Returns a new worker.
pub fn new_worker(name: Str) -> TestClient {
  reply = maintainer().post("/workers", json.object().put("name", name).finish())
  as_user(name).with_login(reply, token_at: "key")
}
