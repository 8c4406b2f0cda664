// The three families that most scenes begin with.
import ./family { Family }

const basics_template = `
  {"name": "Basics", "rules": [
    {"item": "diapers", "quantity": 5, "per": ["person", "day"], "when": "person.age < 3"},
    {"item": "socks", "per": ["person", "day"]}
  ]}
  `

const cabin_template = `
  {"name": "Cabin", "includes": ["basics"], "rules": [
    {"item": "sled", "quantity": "people / 2", "when": "weather.snow and trip.place == 'cabin'"}
  ]}
  `

// Elsa and Nils have fields, conditions and every kind of item, and no destinations.
pub fn sportlov_family(parent: Str = "erik") -> Family {
  family = Family(parent)
  family.define_all([
    ("person-fields/age", `{"type":"number"}`),
    ("trip-fields/place", `{"type":"choice","options":["cabin","hotel"],"default":"cabin"}`),
    ("people/elsa", `{"name":"Elsa","fields":{"age":5}}`),
    ("people/nils", `{"name":"Nils of NAME","fields":{"age":2}}`.replace("NAME", parent)),
    ("items/diapers", `{"name":"Diapers","kind":"used_up","owned":20}`),
    ("items/socks", `{"name":"Socks","kind":"washable","owned":1,"owned_by":{"elsa":6,"nils":2}}`),
    ("items/towel", `{"name":"Towel","kind":"reusable","category":"swim","owned":4}`),
    ("items/sled", `{"name":"Sled","kind":"shared","owned":1}`),
    ("templates/basics", basics_template),
    ("templates/cabin", cabin_template),
    ("templates/swim", `{"name":"Swim","rules":[{"item":"towel","per":["person"]}]}`),
  ])

  family
}

// Four days for Elsa and Nils, with snow and a swim.
pub const sportlov_trip = `
  {
    "name": "Sportlov", "start": "2027-03-01", "end": "2027-03-04",
    "people": ["elsa", "nils"],
    "templates": ["cabin"],
    "weather": {"low": -8, "high": -2, "snow": true},
    "activities": [{"name": "Pool", "templates": ["swim"], "people": ["elsa"], "dates": ["2027-03-02"]}],
    "bags": [{"name": "pool", "categories": ["swim"]}]
  }
  `

const cabin = `
  {"name": "Cabin", "things": [
    {"item": "sled", "count": 1},
    {"item": "towel", "count": 1},
    {"item": "socks", "person": "elsa", "count": 2}
  ]}
  `

pub const nils_preschool =
  `{"name":"Preschool","things":[{"item":"diapers","person":"nils","count":30}]}`

// Elsa and Nils keep things at the cabin and at preschool. Nils has 50 diapers of his own, of which
// 30 are at preschool, and needs 20 a week.
pub fn cabin_family(parent: Str = "erik") -> Family {
  family = Family(parent)
  family.define_all([
    ("people/elsa", `{"name":"Elsa"}`),
    ("people/nils", `{"name":"Nils"}`),
    ("items/sled", `{"name":"Sled","kind":"shared","owned":2}`),
    ("items/towel", `{"name":"Towel","kind":"reusable","owned":1,"owned_by":{"elsa":1}}`),
    ("items/socks", `{"name":"Socks","kind":"washable","owned_by":{"elsa":6}}`),
    ("items/diapers", `{"name":"Diapers","kind":"used_up","owned_by":{"nils":50}}`),
    ("templates/snow", `{"name":"Snow","rules":[{"item":"sled","per":["person"]}]}`),
    ("templates/swim", `{"name":"Swim","rules":[{"item":"towel","per":["person"]}]}`),
    ("templates/clothes", `{"name":"Clothes","rules":[{"item":"socks","per":["person","day"]}]}`),
    (
      "templates/care",
      `{"name":"Care","rules":[{"item":"diapers","quantity":4,"per":["person","day"]}]}`,
    ),
    ("destinations/cabin", cabin),
    ("destinations/preschool", nils_preschool),
  ])

  family
}

// Elsa is the only child, and needs 10 diapers a week. They're all the household's, and at home.
pub fn elsas_family(diapers: Int, kind: Str = "used_up") -> Family {
  family = Family()
  family.define("people/elsa", `{"name":"Elsa"}`)
  family.set_household_diapers(diapers, kind)
  family.define(
    "templates/care",
    `{"name":"Care","rules":[{"item":"diapers","quantity":2,"per":["person","day"]}]}`,
  )
  family
}
