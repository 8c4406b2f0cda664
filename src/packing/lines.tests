import ./examples {
  elsas_week_with, family_with, family_with_rules, fortnight_with, twelfths, week_with,
}
import ./templates

fn quantities(lines: [Line]) -> Text {
  lines
    .map(line => "{line.quantity} {line.place.item} for {line.place.person else "all"}")
    .join(", ")
}

const outdoors = `
  {
    "sledding": {"name": "Sledding", "rules": [
      {"item": "sled", "quantity": 0.5, "per": ["person"], "note": "Two to a sled"},
      {"item": "snack", "quantity": "people"}
    ]},
    "swim": {"name": "Swim", "rules": [{"item": "towel", "per": ["person"]}]},
    "sauna": {"name": "Sauna", "rules": [{"item": "towel", "quantity": 2, "per": ["person"]}]}
  }
  `

test "snacks add across activities, and sleds only while they overlap" {
  trip = `
    "activities": [
      {"name": "Big hill", "templates": ["sledding"], "people": ["erik", "elsa"],
       "dates": ["2027-03-02", "2027-03-03"], "from": "10:00", "until": "12:00"},
      {"name": "Small hill", "templates": ["sledding"], "people": ["nils"],
       "dates": ["2027-03-03"], "from": "START", "until": "13:00"}
    ]
    `
  apart = plan(family_with(outdoors), week_with(trip.replace("START", "12:00")), [])
  expect quantities(apart) == "1 sled for all, 5 snack for all"

  together = plan(family_with(outdoors), week_with(trip.replace("START", "11:30")), [])
  expect quantities(together) == "2 sled for all, 5 snack for all"
  why = together[0].why
  expect why.summary == "It's used again. The most needed at one time is 2, on 2027-03-03 at 11:30."
  expect why.reasons.map(it => "{it.times}: {it.counted} of {it.asked}")
    == ["4: 1 of 2", "1: 1/2 of 1/2"]
  expect why.rounding == "1/2"
  expect json.encode(why).contains(`"activity":"Big hill","formula":"0.5"`)
}

// Two activities that overlap for an hour, and both have the template "only".
fn overlapping(first_people: Str, second_people: Str) -> Trip {
  members = `
    "activities": [
      {"name": "First", "templates": ["only"], "people": FIRST,
       "dates": ["2027-03-02"], "from": "10:00", "until": "12:00"},
      {"name": "Second", "templates": ["only"], "people": SECOND,
       "dates": ["2027-03-02"], "from": "11:00", "until": "13:00"}
    ]
    `
  week_with(members.replace("FIRST", first_people).replace("SECOND", second_people))
}

test "someone in two overlapping activities takes up one seat on a sled" {
  setup = family_with_rules(`{"item":"sled","quantity":0.5,"per":["person"]}`)
  expect quantities(plan(setup, overlapping(`["elsa","nils"]`, `["elsa","nils"]`), []))
    == "1 sled for all"

  three = plan(setup, overlapping(`["elsa","nils"]`, `["elsa","erik"]`), [])
  expect quantities(three) == "2 sled for all"
  expect three[0].why.reasons.map(it => it.counted) == ["1", "1/2"]
  expect three[0].why.rounding == "1/2"
}

test "what's used up, washable or not per person still adds across overlapping activities" {
  setup = family_with_rules(`
    {"item": "thermos"},
    {"item": "snack", "per": ["person"]},
    {"item": "socks", "per": ["person"]}
    `)
  expect quantities(plan(setup, overlapping(`["elsa"]`, `["elsa"]`), []))
    == "2 snack for elsa, 2 socks for elsa, 2 thermos for all"
}

test "a shared thing that's needed on different days isn't packed for each" {
  setup = family_with_rules(`
    {"item": "sled", "per": ["person", "day"], "when": "person.age == 5 and weather.snow"},
    {"item": "sled", "per": ["person", "day"], "when": "person.age == 2 and weather.low < -10"},
    {"item": "thermos", "quantity": 2, "per": ["day"], "when": "weather.snow"},
    {"item": "thermos", "per": ["person", "day"], "when": "weather.low < -10"}
    `)
  trip = `
    "templates": ["only"],
    "weather": {"low": 0, "high": 5},
    "forecast": {
      "2027-03-02": {"low": -2, "high": 0, "snow": true},
      "2027-03-05": {"low": -15, "high": -5, "snow": SNOW}
    }
    `
  expect quantities(plan(setup, week_with(trip.replace("SNOW", "true")), []))
    == "2 sled for all, 5 thermos for all"

  apart = plan(setup, week_with(trip.replace("SNOW", "false")), [])
  expect quantities(apart) == "1 sled for all, 3 thermos for all"
  expect apart[1].why.reasons.map(it => "{it.counted} of {it.asked}") == ["0 of 2", "3 of 3"]
}

const by_the_water = `
  {
    "lake": {"name": "Lake", "rules": [
      {"item": "vest", "quantity": 1, "per": ["person"], "when": "person.age < 3"}
    ]},
    "canoe": {"name": "Canoe", "rules": [{"item": "vest", "quantity": 1, "per": ["person"]}]},
    "rapids": {"name": "Rapids", "rules": [
      {"item": "vest", "per": ["person"], "when": "person.age >= 3"}
    ]},
    "extra": {"name": "Extra", "rules": [{"item": "vest"}]}
  }
  `

fn with_paddling(for_trip: Str, for_activity: Str, paddlers: Str) -> Trip {
  members = `
    "templates": TRIP,
    "activities": [
      {"name": "Paddling", "templates": ["ACTIVITY"], "people": PADDLERS,
       "dates": ["2027-07-02"], "from": "10:00", "until": "12:00"}
    ]
    `
  fortnight_with(
    members
      .replace("TRIP", for_trip)
      .replace("ACTIVITY", for_activity)
      .replace("PADDLERS", paddlers)
  )
}

// A line's quantity and what each reason counted, as in "2: lake 1, canoe 1".
fn made_up_of(line: Line) -> Text {
  counts = line.why.reasons.map(it => "{it.origin.value.template} {it.counted}")
  "{line.quantity}: {counts.join(", ")}"
}

test "a child on the jetty keeps a life vest while another paddles" {
  for (template, paddlers, expected) in [
    ("canoe", `["elsa"]`, "2: lake 1, canoe 1"),
    ("canoe", `["nils"]`, "1: lake 1, canoe 0"),
    ("canoe", `["elsa","nils"]`, "2: lake 0, canoe 2"),
    ("rapids", `["elsa","nils"]`, "2: lake 1, rapids 1"),
  ] {
    planned = plan(family_with(by_the_water), with_paddling(`["lake"]`, template, paddlers), [])
    expect planned.map(made_up_of).join("; ") == expected
  }
}

test "a life vest is still borrowed from or by a rule that isn't per person" {
  for (for_trip, for_activity, expected) in [
    (`["extra"]`, "canoe", 1),
    (`["extra","lake"]`, "canoe", 2),
    (`["lake"]`, "extra", 1),
  ] {
    planned = plan(family_with(by_the_water), with_paddling(for_trip, for_activity, `["elsa"]`), [])
    expect quantities(planned) == "{expected} vest for all"
  }
}

test "people's shares add across the trip and an activity, and are rounded up once" {
  var trip = with_paddling(`["lake"]`, "canoe", `["elsa","erik"]`)
  trip.people.add("erik")
  vests = plan(family_with(by_the_water.replace(`"quantity": 1`, `"quantity": 0.5`)), trip, [])[0]
  expect made_up_of(vests) == "2: lake 1/2, canoe 1" and vests.why.rounding == "1/2"
  expect vests.why.summary
    == "It's used again. The most needed at one time is 2, on 2027-07-02 at 10:00."
}

test "each person gets their own towels, for their greatest need" {
  trip = `
    "activities": [
      {"name": "Swim", "templates": ["swim"], "people": ["elsa", "erik"], "until": "12:00"},
      {"name": "Sauna", "templates": ["sauna"], "people": ["erik"], "from": "19:00"}
    ]
    `
  expect quantities(plan(family_with(outdoors), week_with(trip), []))
    == "2 towel for erik, 1 towel for elsa"
}

test "laundry cuts down the socks, but not the spare pair" {
  setup = family_with_rules(`
    {"item": "socks", "per": ["person", "day"], "when": "person.age == 5"},
    {"item": "socks", "per": ["person"], "when": "person.age == 5", "note": "A spare pair"}
    `)
  for (laundry, expected) in [
    (`{}`, 8),
    (`{"every_days":3}`, 4),
    (`{"every_days":3,"drying_days":1}`, 5),
  ] {
    lines = plan(setup, week_with(`"templates":["only"],"laundry":` + laundry), [])
    expect quantities(lines) == "{expected} socks for elsa"
    expect lines[0].why.reasons.map(it => it.counted) == ["{expected - 1}", "1"]
  }
}

const washed = "It's washed between uses. The most in use, dirty or drying is"
const with_spares = "That includes spares, which no wash cuts down since their rule isn't per day:"

test "socks that are written as `days` say that they're spares, if there's a wash" {
  setup = family_with_rules(`{"item":"socks","quantity":"days","per":["person"]}`)
  for (laundry, ending) in [
    (`{"every_days":3}`, " {with_spares} 14."),
    (`{"dates":["2027-07-14"]}`, " {with_spares} 14."),
    (`{"every_days":15}`, ""),
    (`{}`, ""),
  ] {
    planned = plan(setup, fortnight_with(`"templates":["only"],"laundry":` + laundry), [])
    expect quantities(planned) == "14 socks for elsa, 14 socks for nils"
    for line in planned {
      expect line.why.summary == "{washed} 14, on 2027-07-01.{ending}"
    }
  }
}

test "a line's spares are added up unrounded, and a rule per day gives none" {
  trip = fortnight_with(`"templates":["only"],"laundry":{"every_days":3}`)
  daily = `{"item":"socks","per":["person","day"]}`
  without = plan(family_with_rules(daily), trip, [])[0]
  expect without.quantity == 3 and without.why.summary == "{washed} 3, on 2027-07-03."

  spares = `{"item":"socks","per":["person"]},{"item":"socks","quantity":0.5,"per":["person"]}`
  socks = plan(family_with_rules("{daily},{spares}"), trip, [])[0]
  expect socks.quantity == 5
  expect socks.why.summary == "{washed} 5, on 2027-07-03. {with_spares} 1 1/2."
}

test "on a trip of one day, what's per day or for an all-day activity isn't a spare" {
  setup = family_with_rules(`{"item":"socks","per":["day"]},{"item":"socks","per":["activity"]}`)
  week = week_with(`"templates":["only"],"activities":[{"name":"A"}],"laundry":{"every_days":1}`)
  planned = plan(setup, Trip { ..week, end: week.start }, [])
  expect planned[0].why.summary == "{washed} 2, on 2027-03-01."
}

// A trip that has one template, with hikes on three days that have another, or the same.
fn with_hikes(for_trip: Str, for_hikes: Str) -> Trip {
  members = `
    "templates": ["TRIP"],
    "activities": [
      {"name": "Hike", "templates": ["HIKE"], "dates": ["2027-03-02", "2027-03-04", "2027-03-06"]}
    ]
    `
  elsas_week_with(members.replace("TRIP", for_trip).replace("HIKE", for_hikes))
}

test "a template that the trip and an activity both include counts for each" {
  setup = family_with(`
    {
      "picnic": {"name": "Picnic", "rules": [{"item": "snack", "per": ["person"]}]},
      "cabin": {"name": "Cabin", "includes": ["picnic"]},
      "hike": {"name": "Hike", "includes": ["picnic"]}
    }
    `)
  expect quantities(plan(setup, with_hikes("cabin", "hike"), [])) == "4 snack for elsa"
}

test "rules per day or per activity aren't doubled by an activity that has them too" {
  setup = family_with_rules(`
    {"item": "diaper", "quantity": 5, "per": ["person", "day"]},
    {"item": "drink", "per": ["person", "activity"]}
    `)
  expect quantities(plan(setup, with_hikes("only", "only"), []))
    == "35 diaper for elsa, 3 drink for elsa"
}

test "the trip's washable towel is a spare beside those for the pool" {
  var setup = family_with_rules(`{"item":"towel","per":["person"]}`)
  setup.items["towel"] = items.Item { name: "Towel", kind: :washable }
  pool = `
    "templates": ["only"],
    "activities": [{"name": "Pool", "templates": ["only"], "dates": ["2027-03-02", "2027-03-05"]}]
    `
  expect quantities(plan(setup, elsas_week_with(pool), [])) == "3 towel for elsa"
  with_wash = elsas_week_with(`"laundry":{"dates":["2027-03-03"]},` + pool)
  expect quantities(plan(setup, with_wash, [])) == "2 towel for elsa"
}

test "a fraction a day is rounded up once, at the end" {
  setup = family_with_rules(`{"item":"snack","quantity":"1 / 7","per":["day"]}`)
  expect quantities(plan(setup, week_with(`"templates":["only"]`), [])) == "1 snack for all"
}

test "a total that's too large is refused" {
  setup = family_with_rules(`{"item":"snack","quantity":20000,"per":["day"]}`)
  expect plan(setup, week_with(`"templates":["only"]`), []) fails Problem {
    message: "item `snack`: it comes to over 100000",
  }
}

test "an activity's reasons count toward the limit, also if the trip has its template" {
  setup = family_with_rules(List.filled(50, `{"item":"snack"}`).join(","))
  var trip = week_with(`"templates":["only"]`)
  hike = with_hikes("only", "only").activities[0]
  trip.activities = List.filled(99, hike)
  expect plan(setup, trip, [])[0].why.reasons.size == 5000
  trip.activities.push(hike)
  expect plan(setup, trip, []) fails Problem {
    message: "template `only`: rule 50: a list can have at most 5000 reasons, so split the trip up",
  }
}

test "each person's reason counts toward the limit, and a rule that asks for nothing doesn't" {
  rules = `{"item":"snack","per":["person"]},{"item":"snack","when":"false"}`
  setup = family_with_rules(List.filled(50, rules).join(","))
  var trip =
    elsas_week_with(`"activities":[{"name":"A","templates":["only"],"dates":["2027-03-02"]}]`)
  trip.activities = List.filled(100, trip.activities[0])
  expect plan(setup, trip, [])[0].why.reasons.size == 5000
  trip.people.add("nils")
  expect plan(setup, trip, []) fails Problem {
    message: "a list can have at most 5000 reasons, so split the trip up",
  }
}

test "a saved list is out of date if today's rules give more or fewer" {
  for (item, trip, saved_quantity) in [
    ("snack", with_hikes("only", "only"), 1),
    ("towel", overlapping(`["elsa"]`, `["elsa"]`), 2),
  ] {
    setup = family_with_rules(`{"item":"ITEM","per":["person"]}`.replace("ITEM", item))
    var saved = plan(setup, trip, [])
    saved[0].why.reasons.clear()
    saved[0].why.summary = "Older words."
    expect is_current(saved, setup, trip, [])
    saved[0].quantity = saved_quantity
    expect not is_current(saved, setup, trip, [])
  }
}

test "a list that was saved with one life vest for two children is out of date" {
  (setup, trip) = (family_with(by_the_water), with_paddling(`["lake"]`, "canoe", `["elsa"]`))
  var saved = plan(setup, trip, [])
  saved[0].quantity = 1
  expect not is_current(saved, setup, trip, [])
}

type Few = Int where 0 <= it <= 3
data AnyRule { item: Few, top: Few, bottom: Few, per: Set<templates.Per> }

test "the reasons add up to the quantity" (rules: [AnyRule], every_days: Few, drying_days: Few) {
  written = rules.map(rule => {
    json.object()
      .put("item", ["snack", "socks", "towel", "sled"][rule.item])
      .put("quantity", "{rule.top} / {rule.bottom + 1}")
      .put("per", rule.per.map(per => "{per.name}"))
      .finish()
  })

  var trip = week_with(`
    "templates": ["only"],
    "activities": [
      {"name": "A", "until": "12:00"},
      {"name": "B", "from": "11:00", "people": ["nils"]},
      {"name": "C", "templates": ["only"], "dates": ["2027-03-02"], "people": ["elsa", "nils"]}
    ]
    `)
  trip.laundry = trips.LaundryPlan { every_days: every_days + 1, drying_days }
  for line in plan(family_with_rules(written.join(",")), trip, []) {
    expect line.quantity > 0
    expect line.why.reasons.all(it => twelfths(it.counted) <= twelfths(it.asked))
    counted = line.why.reasons.sum(it => twelfths(it.counted))
    expect counted + twelfths(line.why.rounding) == 12 * line.quantity
  }
}

fn bags_with(bags: Str) -> List<Text> {
  setup = family_with_rules(`
    {"item": "sled"},
    {"item": "socks", "per": ["person"]},
    {"item": "towel", "per": ["person"], "when": "person.swims"}
    `)
  plan(setup, week_with(`"templates":["only"],"bags":` + bags), []).map(line => "{line.place.bag}")
}

test "each thing goes in the first bag that takes it, or else in its owner's" {
  expect bags_with("[]") == ["family", "erik", "elsa", "nils", "erik", "elsa"]
  bags = `
    [
      {"name": "pink", "people": ["elsa"], "categories": ["swim"]},
      {"name": "roof", "items": ["sled"], "categories": ["swim"]},
      {"name": "kids", "people": ["elsa", "nils"]}
    ]
    `
  expect bags_with(bags) == ["roof", "erik", "kids", "kids", "roof", "pink"]
  expect bags_with(`[{"name":"car"}]`).all(bag => bag == "car")
}

test "a bag can only name what exists" {
  for filter in ["people", "items", "categories"] {
    expect bags_with(`[{"name":"car","FILTER":["typo"]}]`.replace("FILTER", filter)) fails Problem {
      ..,
    }
  }
}
