// Helpers for the tests that call the server.
import json
import server/scenarios { TestClient, anonymous, as_user }

pub fn sign_up(name: Str) -> TestClient {
  as_user(name).with_login(anonymous().post("/join", "name={name}&password={name}+password", :form))
}

pub fn log_in(name: Str) -> TestClient {
  as_user(name)
    .with_login(anonymous().post("/login", "name={name}&password={name}+password", :form))
}

// Returns the new household's path.
pub fn found_household(parent: TestClient) -> Text {
  reply = parent.post("/households", json.object().put("name", "{parent.name}'s home").finish())
  expect reply.status() == 201
  "/households/{reply.text_at("id")}"
}
