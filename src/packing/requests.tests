import ./examples { family_with, family_with_rules, week_with }

fn amounts(setup: Setup, trip_members: Str) -> List<Text> {
  trip = week_with(trip_members)
  requests = collect(setup, trip, Schedule(trip)).all
  requests.map(it => fraction.mixed_number(it.amount.numerator, it.amount.denominator))
}

fn refusal(rule: Str, trip_members: Str = `"templates":["only"]`) -> Text {
  _ = amounts(family_with_rules(rule), trip_members) catch problem { return problem.message }
  "accepted"
}

const with_two_swims = `
  "templates": ["only"],
  "activities": [{
    "name": "Swim", "people": ["erik", "elsa"], "dates": ["2027-03-02", "2027-03-04"],
    "from": "10:00", "until": "11:30"
  }]
  `

test "a rule is applied once for each of what it's per" {
  for (per, times) in [
    (`[]`, 1),
    (`["person"]`, 3),
    (`["day"]`, 7),
    (`["person","day"]`, 21),
    (`["activity"]`, 2),
    (`["activity","person"]`, 4),
  ] {
    setup = family_with_rules(`{"item":"snack","per":PER}`.replace("PER", per))
    expect amounts(setup, with_two_swims).size == times
  }
}

test "formulas see the trip, the occasion and the person" {
  setup = family_with_rules(`
    {"item": "snack", "quantity": "days * 100 + nights * 10 + people"},
    {"item": "snack", "quantity": "hours + people * 10", "per": ["activity"]},
    {"item": "snack", "quantity": "person.age", "per": ["person"], "when": "person.swims"},
    {"item": "snack", "quantity": "trip.km / 100"}
    `)
  expect amounts(setup, `"fields":{"km":250},` + with_two_swims)
    == ["763", "21 1/2", "21 1/2", "38", "5", "2 1/2"]
}

test "a rule per day sees that day's weather" {
  setup = family_with_rules(`
    {"item": "socks", "quantity": "weather.high - weather.low", "per": ["day"], "when": "weather.rain"}
    `)
  trip = `
    "templates": ["only"],
    "weather": {"low": 1, "high": 8},
    "forecast": {"2027-03-03": {"low": 2, "high": 4.5, "rain": true}}
    `
  expect amounts(setup, trip) == ["2 1/2"]
}

test "a template counts once for the trip and for each session, however it's reached" {
  setup = family_with(`
    {
      "base": {"name": "Base", "rules": [{"item": "snack", "quantity": 1}]},
      "cabin": {"name": "Cabin", "includes": ["base"]},
      "ski": {"name": "Ski", "includes": ["base"], "rules": [{"item": "snack", "quantity": 2}]}
    }
    `)
  skiing = `"activities":[{"name":"Ski","templates":["ski"],"dates":["2027-03-02","2027-03-03"]}]`
  expect amounts(setup, `"templates":["cabin","base","ski"]`) == ["1", "2"]
  expect amounts(setup, `"templates":["cabin"],` + skiing) == ["1", "1", "1", "2", "2"]
  expect amounts(setup, skiing) == ["1", "1", "2", "2"]
}

test "a template's condition applies beside each rule's own" {
  setup = family_with(`
    {"only": {"name": "Children", "when": "person.age < 18", "rules": [
      {"item": "snack", "quantity": "person.age", "per": ["person"], "when": "person.swims"}
    ]}}
    `)
  expect amounts(setup, `"templates":["only"]`) == ["5"]
}

test "nothing is guessed" {
  expect refusal(`{"item":"snack","when":"weather.rain"}`).contains("depends on the weather")
  expect refusal(`{"item":"snack","quantity":"trip.km"}`).contains("`trip.km` has no value")
  expect refusal(`{"item":"snack","quantity":"1 / (person.age - 2)","per":["person"]}`)
    == "template `only`: rule 1: for `nils`: it divides by zero"
  expect refusal(`{"item":"snack","quantity":"days - 8"}`).contains("below zero")
  expect refusal(`{"item":"snack","quantity":100000.5}`).contains("over 100000")
  expect refusal("", `"templates":["other"]`) == "there's no template `other`"
  expect refusal("", `"fields":{"km":true}`) == "`km` has to be a number"
}
