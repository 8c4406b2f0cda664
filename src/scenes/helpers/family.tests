// Drives one household on the server, as the parent who founded it.
import json
import server/scenarios { Reply, TestClient }
import ./clients { sign_up }
import ./replies { lines_of }

// `home` is the household's path.
pub data Family { parent: TestClient, home: Text }

// Signs a parent up, and founds a household that has nothing defined.
pub fn Family.new(parent: Str = "erik") -> Family { Family.founded_by(sign_up(parent)) }

pub fn Family.founded_by(parent: TestClient) -> Family {
  reply = parent.post("/households", json.object().put("name", "{parent.name}'s home").finish())
  expect reply.status() == 201
  Family { parent, home: "/households/{reply.text_at("id")}" }
}

// Returns the body that accepts the invitation.
pub fn Family.invite(self, role: Str) -> Text {
  reply = @parent.post("{@home}/invitations", json.object().put("role", role).finish())
  json.object().put("code", reply.text_at("code")).finish()
}

// Signs someone up and brings them into the household. Returns them, and their membership's path.
pub fn Family.add_member(self, name: Str, role: Str) -> (TestClient, Text) {
  client = sign_up(name)
  expect client.post("/invitations/accept", @invite(role)).status() == 200
  members = client.get(@home)
  (client, "{@home}/members/{members.text_at("members.{members.int_at("members.size") - 1}.id")}")
}

pub fn Family.define(self, path: Str, body: Str) {
  expect @parent.put("{@home}/{path}", body).status() == 204
}

pub fn Family.define_all(self, definitions: [(Str, Str)]) {
  for (path, body) in definitions { @define(path, body) }
}

pub fn Family.setup(self) -> Reply { @parent.get("{@home}/setup") }

pub fn Family.lines(self, trip: Str) -> Text { lines_of(@parent.get(trip)) }

pub fn Family.is_out_of_date(self, trip: Str) -> Bool {
  @parent.get(trip).json_at("is_out_of_date") == "true"
}

// Returns the new trip's path.
pub fn Family.save(self, trip: Str) -> Text {
  reply = @parent.post("{@home}/trips", trip)
  expect reply.status() == 201
  "{@home}/trips/{reply.text_at("id")}"
}

pub fn Family.finish(self, trip: Str) -> Reply { @parent.post("{trip}/finish", "") }

pub fn Family.reopen(self, trip: Str) -> Reply { @parent.post("{trip}/reopen", "") }

// The days are in March 2027, `people` and `templates` are words, and `more` is JSON's members.
pub fn trip_json(people: Str, first: Int, last: Int, templates: Str, more: Str = "") -> Text {
  body = json.object()
    .put("name", "Trip")
    .put("start", "2027-03-{first.zero_pad(2)}")
    .put("end", "2027-03-{last.zero_pad(2)}")
    .put("people", people.words().map(word => "{word}"))
    .put("templates", templates.words().map(word => "{word}"))
    .finish()
  if more.is_empty() { body } else { "{body.trim_suffix("}")},{more}\}" }
}

pub const to_cabin = `"destination":"cabin"`
pub const to_preschool = `"destination":"preschool"`

// Monday to Friday with the template `care`, which asks for diapers in each family that has it.
pub fn week_for(children: Str, monday: Int, more: Str = "") -> Text {
  trip_json(children, monday, monday + 4, "care", more)
}

// The diapers are Nils's in `cabin_family`, and the household's in `elsas_family`.
pub table Owner | person: Str? | count_at: Str {
  elsa          | "elsa"       | "owned_by.elsa"
  nils          | "nils"       | "owned_by.nils"
  household     | none         | "owned"
}

pub fn Family.diapers_owned(self, owner: Owner) -> Int {
  @setup().int_at("items.diapers.{owner.count_at}")
}

// How many of the owner's are at preschool, and how many they have in all.
pub fn Family.diaper_counts(self, owner: Owner) -> (Int, Int) {
  (@setup().int_at("destinations.preschool.things.0.count"), @diapers_owned(owner))
}

// Defines the destination, with nothing but these diapers.
pub fn Family.keep_diapers(self, owner: Owner, destination: Str, count: Int) {
  kept = json.object().put("item", "diapers").put("person", owner.person).put("count", count)
  @define("destinations/{destination}", `{"name":"It","things":[` + kept.finish() + "]}")
}

// Defines the item, with none that are someone's own.
pub fn Family.set_household_diapers(self, owned: Int, kind: Str = "used_up") {
  item = json.object().put("name", "Diapers").put("kind", kind).put("owned", owned)
  @define("items/diapers", item.finish())
}
