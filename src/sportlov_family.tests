// A family with fields, conditions and every kind of item, and no destinations.
import ./family { Family }

const basics = `
  {"name": "Basics", "rules": [
    {"item": "diapers", "quantity": 5, "per": ["person", "day"], "when": "person.age < 3"},
    {"item": "socks", "per": ["person", "day"]}
  ]}
  `

const cabin = `
  {"name": "Cabin", "includes": ["basics"], "rules": [
    {"item": "sled", "quantity": "people / 2", "when": "weather.snow and trip.place == 'cabin'"}
  ]}
  `

pub fn sportlov_family(parent: Str = "erik") -> Family {
  family = Family(parent)
  family.define_all([
    ("person-fields/age", `{"type":"number"}`),
    ("trip-fields/place", `{"type":"choice","options":["cabin","hotel"],"default":"cabin"}`),
    ("people/elsa", `{"name":"Elsa","fields":{"age":5}}`),
    ("people/nils", `{"name":"Nils of NAME","fields":{"age":2}}`.replace("NAME", parent)),
    ("items/diapers", `{"name":"Diapers","kind":"used_up","owned":20}`),
    ("items/socks", `{"name":"Socks","kind":"washable","owned":1,"owned_by":{"elsa":6,"nils":2}}`),
    ("items/towel", `{"name":"Towel","kind":"reusable","category":"swim","owned":4}`),
    ("items/sled", `{"name":"Sled","kind":"shared","owned":1}`),
    ("templates/basics", basics),
    ("templates/cabin", cabin),
    ("templates/swim", `{"name":"Swim","rules":[{"item":"towel","per":["person"]}]}`),
  ])

  family
}

// Four days for Elsa and Nils, with snow and a swim.
pub const sportlov_trip = `
  {
    "name": "Sportlov", "start": "2027-03-01", "end": "2027-03-04",
    "people": ["elsa", "nils"],
    "templates": ["cabin"],
    "weather": {"low": -8, "high": -2, "snow": true},
    "activities": [{"name": "Pool", "templates": ["swim"], "people": ["elsa"], "dates": ["2027-03-02"]}],
    "bags": [{"name": "pool", "categories": ["swim"]}]
  }
  `
