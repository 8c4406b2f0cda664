import json

// Friday 26 February to Tuesday 2 March.
fn schedule_with(members: Str) -> Schedule {
  trip = `{"name":"Cabin","start":"2027-02-26","end":"2027-03-02","people":["elsa","nils"],MORE}`
  Schedule(json.decode_strict<Trip>(trip.replace("MORE", members)) catch e { panic("{e}") })
}

fn refusal(members: Str) -> Text {
  _ = schedule_with(members) catch problem { return problem.message }
  "accepted"
}

test "an activity has a session on each of its dates, or else on every day" {
  schedule = schedule_with(`
    "activities": [
      {"name": "Swim", "dates": ["2027-03-01"], "from": "10:00", "until": "11:30", "people": ["elsa"]},
      {"name": "Ski"}
    ]
    `)

  swim = schedule.sessions[0][0]
  expect (swim.from, swim.until) == (3 * 1440 + 600, 3 * 1440 + 690) and swim.people.size == 1
  expect schedule.sessions[1].map(ski => ski.session else -1) == [1, 2, 3, 4, 5]
  expect schedule.sessions[1][4].until == schedule.whole_trip.until
}

test "the whole trip has the extremes of its days' weather" {
  forecast = `"forecast":{"2027-02-27":{"low":-15,"high":-8,"snow":true}}`
  schedule = schedule_with(`"weather":{"low":-2,"high":3},` + forecast)
  expect schedule.days.map(day => day.weather?.snow == true) == [false, true, false, false, false]
  expect schedule.whole_trip.weather == Weather { low: -15, high: 3, snow: true }
  for date in ["2027-02-26", "2027-02-27", "2027-03-02"] {
    expect schedule_with(forecast.replace("2027-02-27", date)).whole_trip.weather is none
  }
}

test "washes come on their dates and at their interval" {
  laundry = schedule_with(`"laundry":{"dates":["2027-02-26"],"every_days":2}`).laundry
  expect laundry.wash_days == [0, 1, 3]
}

test "what doesn't fit the trip is refused" {
  expect refusal(`"laundry":{"dates":["2027-03-03"]}`)
    == "laundry: 2027-03-03 isn't during the trip"
  expect refusal(`"forecast":{"2027-02-25":{"low":0,"high":0}}`).starts_with("forecast: ")
  for activity in [
    `"dates":["9999-12-31"]`,
    `"dates":[]`,
    `"people":["bo"]`,
    `"people":[]`,
    `"from":"10:00","until":"10:00"`,
  ] {
    expect refusal(`"activities":[{"name":"Swim",` + activity + "}]")
      .starts_with("activity `Swim`: ")
  }
}

test "a trip lasts from 1 to 120 days" {
  trip = json.decode<Trip>(`{"name":"Preschool","start":"2027-02-26","people":["elsa"]}`)
  lasting = each(0, 1, 120, 121)
  changed = Trip { ..trip, end: trip.start.plus_days(lasting - 1) }
  if 1 <= lasting <= 120 {
    expect Schedule(changed).days.size == lasting
  } else {
    expect Schedule(changed) fails Problem { .. }
  }
}
