// Helpers for the tests that run the real server on a simulated network, disk and clock.
import json
import server/scenarios { TestClient, anonymous, as_user }
import ./main

pub fn with_server(scene: fn()) { scenarios.run(main.main, scene) }

pub fn sign_up(name: Str) -> TestClient {
  as_user(name).with_login(anonymous().post("/join", "name={name}&password={name}+password", :form))
}

pub fn log_in(name: Str) -> TestClient {
  as_user(name)
    .with_login(anonymous().post("/login", "name={name}&password={name}+password", :form))
}

// Returns the ids of the thread and of its first post.
pub fn start_thread(client: TestClient, title: Str, body: Str) -> (Int, Int) {
  started = client.post("/threads", json.object().put("title", title).put("body", body).finish())
  (started.int_at("id"), started.int_at("post"))
}
