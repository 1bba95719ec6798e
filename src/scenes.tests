// Helpers for the tests that run the real server on a simulated network, disk and clock.
import server/scenarios { Reply, TestClient, anonymous, as_user }
import ./main

pub fn with_server(scene: fn()) {
  scenarios.run(main.main, settings: ["ADMIN_NAME=root", "ADMIN_PASSWORD=root passphrase"], scene)
}

fn credentials(name: Str) -> Text {
  `{"name":"` + name + `","password":"` + name + ` passphrase"}`
}

pub fn signed_in(name: Str) -> TestClient {
  as_user(name).with_login(anonymous().post("/login", credentials(name)))
}

pub fn new_editor(admin: TestClient, name: Str) -> TestClient {
  expect admin.post("/members", credentials(name)).status() == 201
  signed_in(name)
}

// A reply's status and error code, such as "409 stale_revision".
pub fn refusal(reply: Reply) -> Text { "{reply.status()} {reply.text_at("error")}" }

// Drafts a change to the articles, and returns its path.
pub fn draft_change(admin: TestClient, steps: [Str]) -> Text {
  reply = admin.post("/changes", `{"steps":{"article":[` + steps.join(",") + "]}}")
  expect reply.status() == 201
  "/changes/{reply.text_at("id")}"
}
