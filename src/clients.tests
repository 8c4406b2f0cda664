// Helpers for the tests that call the server.
import json
import server/scenarios { Reply, TestClient, anonymous, as_user }

pub fn sign_up(name: Str) -> TestClient {
  as_user(name).with_login(anonymous().post("/join", "name={name}&password={name}+password", :form))
}

pub fn log_in(name: Str) -> TestClient {
  as_user(name)
    .with_login(anonymous().post("/login", "name={name}&password={name}+password", :form))
}

pub fn delete_account(client: TestClient) -> Reply {
  client.call("DELETE", "/me", json.object().put("password", "{client.name} password").finish())
}

// Returns the new household's path.
pub fn found_household(parent: TestClient) -> Text {
  reply = parent.post("/households", json.object().put("name", "{parent.name}'s home").finish())
  expect reply.status() == 201
  "/households/{reply.text_at("id")}"
}

// Returns the body that accepts the invitation.
pub fn invite(parent: TestClient, home: Str, role: Str) -> Text {
  reply = parent.post("{home}/invitations", json.object().put("role", role).finish())
  json.object().put("code", reply.text_at("code")).finish()
}

// Signs someone up and brings them into the household. Returns them, and their membership's path.
pub fn add_member(parent: TestClient, home: Str, name: Str, role: Str) -> (TestClient, Text) {
  client = sign_up(name)
  expect client.post("/invitations/accept", invite(parent, home, role)).status() == 200
  members = client.get(home)
  (client, "{home}/members/{members.text_at("members.{members.int_at("members.size") - 1}.id")}")
}

pub fn define(parent: TestClient, home: Str, definitions: [(Str, Str)]) {
  for (path, body) in definitions { expect parent.put("{home}/{path}", body).status() == 204 }
}

const basics = `
  {"name": "Basics", "rules": [
    {"item": "diapers", "quantity": 5, "per": ["person", "day"], "when": "person.age < 3"},
    {"item": "socks", "per": ["person", "day"]}
  ]}
  `

const cabin = `
  {"name": "Cabin", "includes": ["basics"], "rules": [
    {"item": "sled", "quantity": "people / 2", "when": "weather.snow and trip.place == 'cabin'"}
  ]}
  `

pub fn define_family(parent: TestClient, home: Str) {
  define(parent, home, [
    ("person-fields/age", `{"type":"number"}`),
    ("trip-fields/place", `{"type":"choice","options":["cabin","hotel"],"default":"cabin"}`),
    ("people/elsa", `{"name":"Elsa","fields":{"age":5}}`),
    ("people/nils", `{"name":"Nils of NAME","fields":{"age":2}}`.replace("NAME", parent.name)),
    ("items/diapers", `{"name":"Diapers","kind":"used_up","owned":20}`),
    ("items/socks", `{"name":"Socks","kind":"washable","owned":1,"owned_by":{"elsa":6,"nils":2}}`),
    ("items/towel", `{"name":"Towel","kind":"reusable","category":"swim","owned":4}`),
    ("items/sled", `{"name":"Sled","kind":"shared","owned":1}`),
    ("templates/basics", basics),
    ("templates/cabin", cabin),
    ("templates/swim", `{"name":"Swim","rules":[{"item":"towel","per":["person"]}]}`),
  ])
}

// Four days for Elsa and Nils, with snow and a swim.
pub const cabin_trip = `
  {
    "name": "Sportlov", "start": "2027-03-01", "end": "2027-03-04",
    "people": ["elsa", "nils"],
    "templates": ["cabin"],
    "weather": {"low": -8, "high": -2, "snow": true},
    "activities": [{"name": "Pool", "templates": ["swim"], "people": ["elsa"], "dates": ["2027-03-02"]}],
    "bags": [{"name": "pool", "categories": ["swim"]}]
  }
  `

// Returns the new trip's path.
pub fn add_trip(parent: TestClient, home: Str) -> Text {
  reply = parent.post("{home}/trips", cabin_trip.replace("Sportlov", "{parent.name}'s sportlov"))
  expect reply.status() == 201
  "{home}/trips/{reply.text_at("id")}"
}

// Describes one of a reply's lists of things, as in "2 socks in nils, 1 sled in family".
pub fn things_at(reply: Reply, path: Str) -> Text {
  List
    .filled_by(reply.int_at("{path}.size"), at => {
      things = "{path}.{at}"
      "{reply.int_at("{things}.count")} {reply.text_at("{things}.item")} in {reply.text_at("{things}.bag")}"
    })
    .join(", ")
}

// `line` is a bag, an item and perhaps a person, as in "pool towel elsa".
pub fn check_off(client: TestClient, trip: Str, line: Str, count: Int) -> Reply {
  var body = json.object().put("count", count)
  for at, word in line.words().list() { body = body.put(["bag", "item", "person"][at], word) }
  client.put("{trip}/packed", body.finish())
}
