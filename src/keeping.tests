// The family that keeps things at the cabin and at preschool, for the tests that call the server.
import json
import server/scenarios { TestClient }
import ./clients { define, found_household, sign_up }

pub data Family { parent: TestClient, home: Text }

const cabin = `
  {"name": "Cabin", "things": [
    {"item": "sled", "count": 1},
    {"item": "towel", "count": 1},
    {"item": "socks", "person": "elsa", "count": 2}
  ]}
  `

pub fn preschool_with(diapers: Int) -> Text {
  `{"name":"Preschool","things":[{"item":"diapers","person":"nils","count":COUNT}]}`.replace(
    "COUNT",
    "{diapers}",
  )
}

pub fn Family.new(name: Str = "erik") -> Family {
  parent = sign_up(name)
  home = found_household(parent)
  define(parent, home, [
    ("people/elsa", `{"name":"Elsa"}`),
    ("people/nils", `{"name":"Nils"}`),
    ("items/sled", `{"name":"Sled","kind":"shared","owned":2}`),
    ("items/towel", `{"name":"Towel","kind":"reusable","owned":1,"owned_by":{"elsa":1}}`),
    ("items/socks", `{"name":"Socks","kind":"washable","owned_by":{"elsa":6}}`),
    ("items/diapers", `{"name":"Diapers","kind":"used_up","owned_by":{"nils":50}}`),
    ("templates/snow", `{"name":"Snow","rules":[{"item":"sled","per":["person"]}]}`),
    ("templates/swim", `{"name":"Swim","rules":[{"item":"towel","per":["person"]}]}`),
    ("templates/clothes", `{"name":"Clothes","rules":[{"item":"socks","per":["person","day"]}]}`),
    (
      "templates/care",
      `{"name":"Care","rules":[{"item":"diapers","quantity":4,"per":["person","day"]}]}`,
    ),
    ("destinations/cabin", cabin),
    ("destinations/preschool", preschool_with(30)),
  ])

  Family { parent, home }
}

pub fn Family.define(self, path: Str, body: Str) { define(@parent, @home, [(path, body)]) }

pub fn Family.setup(self) -> scenarios.Reply { @parent.get("{@home}/setup") }

// The days are in March 2027, `people` and `templates` are words, and `more` is JSON's members.
pub fn trip_json(people: Str, first: Int, last: Int, templates: Str, more: Str = "") -> Text {
  body = json.object()
    .put("name", "Trip")
    .put("start", "2027-03-{first.zero_pad(2)}")
    .put("end", "2027-03-{last.zero_pad(2)}")
    .put("people", people.words().map(word => "{word}"))
    .put("templates", templates.words().map(word => "{word}"))
    .finish()
  if more.is_empty() { body } else { "{body.trim_suffix("}")},{more}\}" }
}

pub const to_cabin = `"destination":"cabin"`
pub const to_preschool = `"destination":"preschool"`

// Nils goes to preschool from that Monday to Friday.
pub fn week_from(monday: Int) -> Text {
  trip_json("nils", monday, monday + 4, "care", to_preschool)
}

// Describes a reply's lines, as in "sled: 1 there + 0, socks: 2 there + 1".
pub fn lines_of(reply: scenarios.Reply) -> Text {
  var described = List<Text>()
  for bag in 0..reply.int_at("bags.size") {
    for at in 0..reply.int_at("bags.{bag}.lines.size") {
      line = "bags.{bag}.lines.{at}"
      (there, quantity) = (reply.int_at("{line}.already_there"), reply.int_at("{line}.quantity"))
      described.push("{reply.text_at("{line}.item")}: {there} there + {quantity}")
    }
  }

  described.join(", ")
}

pub fn Family.lines(self, trip: Str) -> Text { lines_of(@parent.get(trip)) }

pub fn Family.is_out_of_date(self, trip: Str) -> Bool {
  @parent.get(trip).json_at("is_out_of_date") == "true"
}

// Returns the new trip's path.
pub fn Family.save(self, trip: Str) -> Text {
  reply = @parent.post("{@home}/trips", trip)
  expect reply.status() == 201
  "{@home}/trips/{reply.text_at("id")}"
}

pub fn Family.finish(self, trip: Str) -> scenarios.Reply { @parent.post("{trip}/finish", "") }

pub fn Family.reopen(self, trip: Str) -> scenarios.Reply { @parent.post("{trip}/reopen", "") }

// Whether a reopening was refused because of that trip.
pub fn is_stopped_by(reply: scenarios.Reply, trip: Str) -> Bool {
  id = trip.cut_last('/').1 else panic("that's a path")
  reply.status() == 409
    and reply.text_at("error") == "finished_since"
    and reply.text_at("message").contains(id)
}

// How many are at preschool, and how many Nils owns.
pub fn Family.diapers(self) -> (Int, Int) {
  setup = @setup()
  (
    setup.int_at("destinations.preschool.things.0.count"),
    setup.int_at("items.diapers.owned_by.nils"),
  )
}

// Elsa needs 2 diapers a day, and they're all the household's.
pub fn family_with_diapers(owned: Int, kind: Str = "used_up") -> Family {
  parent = sign_up("erik")
  family = Family { parent, home: found_household(parent) }
  family.define("people/elsa", `{"name":"Elsa"}`)
  family.set_diapers(owned, kind)
  family.define(
    "templates/care",
    `{"name":"Care","rules":[{"item":"diapers","quantity":2,"per":["person","day"]}]}`,
  )
  family
}

pub fn Family.set_diapers(self, owned: Int, kind: Str = "used_up") {
  item = json.object().put("name", "Diapers").put("kind", kind).put("owned", owned)
  @define("items/diapers", item.finish())
}

pub fn Family.owned(self) -> Int { @setup().int_at("items.diapers.owned") }

pub fn Family.keep_at(self, destination: Str, diapers: Int) {
  things = json.object().put("item", "diapers").put("count", diapers).finish()
  @define("destinations/{destination}", `{"name":"It","things":[` + things + "]}")
}

// How many of the household's diapers are at preschool, and how many it owns.
pub fn Family.kept_and_owned(self) -> (Int, Int) {
  (@setup().int_at("destinations.preschool.things.0.count"), @owned())
}

// Elsa's trip from that Monday to Friday, which needs 10 diapers.
pub fn elsas_week(monday: Int, more: Str = "") -> Text {
  trip_json("elsa", monday, monday + 4, "care", more)
}
