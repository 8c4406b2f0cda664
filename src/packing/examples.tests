// Builds households and trips for tests.
import json
import ./setup { Setup }
import ./trips { Trip }

// Erik, Elsa who is 5 and Nils who is 2, with items of each kind.
pub fn family_with(templates: Str) -> Setup {
  text = `
    {
      "person_fields": {"age": {"type": "number"}, "swims": {"type": "flag", "default": false}},
      "trip_fields": {"km": {"type": "number"}},
      "people": {
        "erik": {"name": "Erik", "fields": {"swims": true, "age": 38}},
        "elsa": {"name": "Elsa", "fields": {"swims": true, "age": 5}},
        "nils": {"name": "Nils", "fields": {"age": 2}}
      },
      "items": {
        "snack": {"name": "Snack", "kind": "used_up"},
        "diaper": {"name": "Diaper", "kind": "used_up"},
        "drink": {"name": "Drink", "kind": "used_up"},
        "socks": {"name": "Socks", "kind": "washable"},
        "towel": {"name": "Towel", "kind": "reusable", "category": "swim"},
        "sled": {"name": "Sled", "kind": "shared"},
        "thermos": {"name": "Thermos", "kind": "shared"},
        "vest": {"name": "Life vest", "kind": "shared"}
      },
      "templates": TEMPLATES
    }
    `
  setup = json.decode_strict<Setup>(text.replace("TEMPLATES", templates)) catch e { panic("{e}") }
  setup.check()
  setup
}

// The same family, with one template called "only".
pub fn family_with_rules(rules: Str) -> Setup {
  family_with(`{"only":{"name":"Only","rules":[RULES]}}`.replace("RULES", rules))
}

// All three go away from Monday 1 March to Sunday 7 March.
pub fn week_with(members: Str) -> Trip {
  text =
    `{"name":"Week","start":"2027-03-01","end":"2027-03-07","people":["erik","elsa","nils"],MORE}`
  json.decode_strict<Trip>(text.replace("MORE", members)) catch e { panic("{e}") }
}

// The same week, for Elsa alone.
pub fn elsas_week_with(members: Str) -> Trip {
  Trip { ..week_with(members), people: Set.of(["elsa"]) }
}

// Elsa and Nils go away from 1 to 14 July.
pub fn fortnight_with(members: Str) -> Trip {
  text = `{"name":"July","start":"2027-07-01","end":"2027-07-14","people":["elsa","nils"],MORE}`
  json.decode_strict<Trip>(text.replace("MORE", members)) catch e { panic("{e}") }
}

// Reads "3 1/2" and the like back, in twelfths.
pub fn twelfths(mixed: Str) -> Int {
  mixed.words().list().sum(word => {
    (top, bottom) = word.cut('/')
    12 * (top.to_int() else panic("no number"))
      / ((bottom else "1").to_int() else panic("no number"))
  })
}
