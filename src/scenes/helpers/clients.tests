// What anyone can ask of the server. family.tests has what a parent asks for their household.
import json
import server/scenarios { Reply, TestClient, anonymous, as_user }

pub fn sign_up(name: Str) -> TestClient {
  as_user(name).with_login(anonymous().post("/join", "name={name}&password={name}+password", :form))
}

pub fn log_in(name: Str) -> TestClient {
  as_user(name)
    .with_login(anonymous().post("/login", "name={name}&password={name}+password", :form))
}

pub fn delete_account(client: TestClient) -> Reply {
  client.call("DELETE", "/me", json.object().put("password", "{client.name} password").finish())
}

// `line` is a bag, an item and perhaps a person, as in "pool towel elsa".
pub fn check_off(client: TestClient, trip: Str, line: Str, count: Int) -> Reply {
  var body = json.object().put("count", count)
  for at, word in line.words().list() { body = body.put(["bag", "item", "person"][at], word) }
  client.put("{trip}/packed", body.finish())
}
