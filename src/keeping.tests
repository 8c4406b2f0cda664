// Two families that keep things at destinations.
import ./family { Family, to_preschool, trip_json }

const cabin = `
  {"name": "Cabin", "things": [
    {"item": "sled", "count": 1},
    {"item": "towel", "count": 1},
    {"item": "socks", "person": "elsa", "count": 2}
  ]}
  `

pub fn preschool_with(diapers: Int) -> Text {
  `{"name":"Preschool","things":[{"item":"diapers","person":"nils","count":COUNT}]}`.replace(
    "COUNT",
    "{diapers}",
  )
}

pub fn cabin_family(parent: Str = "erik") -> Family {
  family = Family(parent)
  family.define_all([
    ("people/elsa", `{"name":"Elsa"}`),
    ("people/nils", `{"name":"Nils"}`),
    ("items/sled", `{"name":"Sled","kind":"shared","owned":2}`),
    ("items/towel", `{"name":"Towel","kind":"reusable","owned":1,"owned_by":{"elsa":1}}`),
    ("items/socks", `{"name":"Socks","kind":"washable","owned_by":{"elsa":6}}`),
    ("items/diapers", `{"name":"Diapers","kind":"used_up","owned_by":{"nils":50}}`),
    ("templates/snow", `{"name":"Snow","rules":[{"item":"sled","per":["person"]}]}`),
    ("templates/swim", `{"name":"Swim","rules":[{"item":"towel","per":["person"]}]}`),
    ("templates/clothes", `{"name":"Clothes","rules":[{"item":"socks","per":["person","day"]}]}`),
    (
      "templates/care",
      `{"name":"Care","rules":[{"item":"diapers","quantity":4,"per":["person","day"]}]}`,
    ),
    ("destinations/cabin", cabin),
    ("destinations/preschool", preschool_with(30)),
  ])

  family
}

// Nils goes to preschool from that Monday to Friday.
pub fn week_from(monday: Int) -> Text {
  trip_json("nils", monday, monday + 4, "care", to_preschool)
}

// Elsa needs 2 diapers a day, and they're all the household's.
pub fn family_with_diapers(owned: Int, kind: Str = "used_up") -> Family {
  family = Family()
  family.define("people/elsa", `{"name":"Elsa"}`)
  family.set_diapers(owned, kind)
  family.define(
    "templates/care",
    `{"name":"Care","rules":[{"item":"diapers","quantity":2,"per":["person","day"]}]}`,
  )
  family
}

// Elsa's trip from that Monday to Friday, which needs 10 diapers.
pub fn elsas_week(monday: Int, more: Str = "") -> Text {
  trip_json("elsa", monday, monday + 4, "care", more)
}
