// Saving and changing trips, and the lists that they get.
import server/scenarios
import ../main { with_server }
import ./helpers/clients { check_off }
import ./helpers/families { elsas_family, sportlov_family, sportlov_trip }
import ./helpers/family { Family, trip_json, week_for }
import ./helpers/replies { lines_of, things_at }

test "a list is compared with what the family owns today" with scenarios {
  with_server(() => {
    family = sportlov_family()
    trip = family.save(sportlov_trip)
    list = family.parent.get(trip)
    expect [0, 1, 2, 3].map(at => list.text_at("bags.{at}.name"))
      == ["elsa", "family", "nils", "pool"]
    expect list.int_at("bags.2.lines.0.quantity") == 20
    expect list.json_at("bags.2.lines.1.supply") == `{"own":2,"from_household":1,"missing":1}`
    expect things_at(list, "missing") == "1 socks in nils"

    family.define("items/socks", `{"name":"Socks","kind":"washable","owned":8}`)
    expect things_at(family.parent.get(trip), "missing") == ""
  })
}

test "a child in two activities at once isn't missing a second helmet" with scenarios {
  with_server(() => {
    family = Family()
    template = `
      {"name": "Winter", "rules": [
        {"item": "helmet", "per": ["person"]},
        {"item": "mittens", "quantity": PAIRS, "per": ["person"]}
      ]}
      `
    (skating, sledding) = (template.replace("PAIRS", "1"), template.replace("PAIRS", "2"))
    family.define_all([
      ("people/elsa", `{"name":"Elsa"}`),
      ("items/helmet", `{"name":"Helmet","kind":"reusable","owned_by":{"elsa":1}}`),
      ("items/mittens", `{"name":"Mittens","kind":"reusable","owned_by":{"elsa":2}}`),
      ("templates/skating", skating),
      ("templates/sledding", sledding),
    ])

    week = `
      {"name": "Week", "start": "2027-03-01", "end": "2027-03-07", "people": ["elsa"], "activities": [
        {"name": "Skating", "templates": ["skating"], "dates": ["2027-03-02"]},
        {"name": "Sledding", "templates": ["sledding"], "dates": ["2027-03-02"]}
      ]}
      `
    list = family.parent.post("{family.home}/trips", week)
    expect things_at(list, "to_do.add") == "1 helmet in elsa, 2 mittens in elsa"
    expect things_at(list, "missing") == ""
    for line, counted in ["1 and 0", "0 and 2"] {
      reasons = "bags.0.lines.{line}.why.reasons"
      expect [0, 1].map(at => list.text_at("{reasons}.{at}.counted")).join(" and ") == counted
    }
  })
}

test "a second life vest is missing once the canoeing moves to a day on the jetty" with scenarios {
  with_server(() => {
    family = sportlov_family()
    lake = `
      {"name": "Lake", "rules": [
        {"item": "vest", "per": ["person", "day"], "when": "person.age < 3 and weather.high >= 20"}
      ]}
      `
    family.define_all([
      ("items/vest", `{"name":"Life vest","kind":"shared","owned":1}`),
      ("templates/lake", lake),
      ("templates/canoe", `{"name":"Canoe","rules":[{"item":"vest","per":["person"]}]}`),
    ])

    july = `
      {
        "name": "July", "start": "2027-07-01", "end": "2027-07-14",
        "people": ["elsa", "nils"],
        "templates": ["lake"],
        "weather": {"low": 10, "high": 15},
        "forecast": {"2027-07-03": {"low": 10, "high": 25}},
        "activities": [{"name": "Canoeing", "templates": ["canoe"], "people": ["elsa"],
                        "dates": ["2027-07-02"], "from": "10:00", "until": "12:00"}]
      }
      `
    created = family.parent.post("{family.home}/trips", july)
    expect things_at(created, "to_do.add") == "1 vest in family"
    expect things_at(created, "missing") == ""
    trip = "{family.home}/trips/{created.text_at("id")}"
    expect check_off(family.parent, trip, "family vest", 1).status() == 204

    moved = family.parent.put(trip, july.replace("2027-07-02", "2027-07-03"))
    expect moved.int_at("bags.0.lines.0.quantity") == 2
    expect moved.int_at("bags.0.lines.0.packed") == 1 and moved.int_at("version") == 2
    for list in ["changes.add", "to_do.add", "missing"] {
      expect things_at(moved, list) == "1 vest in family"
    }
  })
}

test "trips are listed newest first, and one that can't be planned isn't saved" with scenarios {
  with_server(() => {
    family = sportlov_family()
    (first, second) = (family.save(sportlov_trip), family.save(sportlov_trip))
    refused = family.parent.post("{family.home}/trips", sportlov_trip.replace("nils", "nisse"))
    expect refused.status() == 422 and refused.text_at("message") == "there's no person `nisse`"

    page = family.parent.get("{family.home}/trips?limit=1")
    expect second.ends_with(page.text_at("trips.0.id"))
    expect first.ends_with(
      family.parent.get("{family.home}/trips?from={page.text_at("next")}").text_at("trips.0.id")
    )
    expect family.parent.delete(first).status() == 204 and family.parent.get(first).status() == 404
    expect family.parent.get("{family.home}/trips").int_at("trips.size") == 1
  })
}

test "a forecast day follows the trip's weather for the rain or snow that it leaves out"
    with scenarios {
  word = each("rain", "snow")
  with_server(() => {
    family = Family()
    wet = `{"name":"Wet","rules":[{"item":"raincoat","per":["person"],"when":"weather.rain"}]}`
    family.define_all([
      ("people/elsa", `{"name":"Elsa"}`),
      ("items/raincoat", `{"name":"Raincoat","kind":"reusable"}`),
      ("templates/wet", wet.replace("weather.rain", "weather.{word}")),
    ])

    outing = trip_json("elsa", 1, 1, "wet", `"weather":{"low":0,"high":5,"rain":true}`)
    trip = family.save(outing.replace("rain", word))
    forecast = family.parent.patch(trip, `{"forecast":{"2027-03-01":{"low":1,"high":4}}}`)
    expect lines_of(forecast) == "raincoat: 0 there + 1" and forecast.int_at("version") == 1

    scenarios.kill()
    scenarios.start([])
    expect family.parent.put(trip, family.parent.get(trip).json_at("trip")).int_at("version") == 1
    for (patch, count) in [
      (`{"weather":{"rain":false}}`, 0),
      (`{"weather":{"rain":true}}`, 1),
      (`{"forecast":{"2027-03-01":{"rain":false}}}`, 0),
      (`{"forecast":{"2027-03-01":{"rain":null}}}`, 1),
      (`{"weather":null}`, 0),
      (`{"forecast":{"2027-03-01":{"rain":true}}}`, 1),
    ] {
      expect family.parent.patch(trip, patch.replace("rain", word)).int_at("to_do.add.size")
        == count
    }
  })
}

test "giving the trip an activity's template adds to what the activity uses up" with scenarios {
  with_server(() => {
    family = Family()
    family.define_all([
      ("people/elsa", `{"name":"Elsa"}`),
      ("items/snack", `{"name":"Snack","kind":"used_up"}`),
      ("templates/picnic", `{"name":"Picnic","rules":[{"item":"snack","per":["person"]}]}`),
    ])

    created = family.parent.post(
      "{family.home}/trips",
      `
        {"name": "Week", "start": "2027-03-01", "end": "2027-03-07", "people": ["elsa"], "activities": [
          {"name": "Hike", "templates": ["picnic"], "dates": ["2027-03-02", "2027-03-04", "2027-03-06"]}
        ]}
        `,
    )
    expect things_at(created, "to_do.add") == "3 snack in elsa"
    trip = "{family.home}/trips/{created.text_at("id")}"
    expect check_off(family.parent, trip, "elsa snack elsa", 3).status() == 204

    changed = family.parent.patch(trip, `{"templates":["picnic"]}`)
    expect changed.int_at("bags.0.lines.0.quantity") == 4
    reasons = "bags.0.lines.0.why.reasons"
    expect changed.int_at("{reasons}.size") == 2
    expect [0, 1].map(at => changed.text_at("{reasons}.{at}.counted")) == ["1", "3"]
    expect changed.text_at("{reasons}.1.activity") == "Hike"
    for list in ["changes", "to_do"] {
      expect things_at(changed, "{list}.add") == "1 snack in elsa"
      expect things_at(changed, "{list}.remove") == ""
    }
  })
}

test "an edited template changes a list only when a parent refreshes it" with scenarios {
  with_server(() => {
    family = sportlov_family()
    trip = family.save(sportlov_trip)
    expect family.parent.get(trip).json_at("is_out_of_date") == "false"
    expect check_off(family.parent, trip, "pool towel elsa", 1).status() == 204
    family.define("templates/swim", `{"name":"Swim"}`)
    expect family.parent.delete("{family.home}/items/towel").status() == 204
    stale = family.parent.get(trip)
    expect stale.json_at("is_out_of_date") == "true"
      and stale.int_at("bags.3.lines.0.quantity") == 1

    expect family.parent.post("{trip}/refresh", "").text_at("message")
      == "bag `pool`: no item has the category `swim`"
    expect family.parent.patch(trip, `{"bags":[]}`).text_at("to_do.remove.0.name") == "Towel"
    family.define("people/nils", `{"name":"Nils","fields":{"age":3}}`)
    expect things_at(family.parent.post("{trip}/refresh", ""), "changes.remove")
      == "20 diapers in nils"
    expect family.parent.get(trip).json_at("is_out_of_date") == "false"
  })
}

test "new words alone don't make a list out of date, or raise its version" with scenarios {
  with_server(() => {
    family = sportlov_family()
    trip = family.save(sportlov_trip)
    daily = `{"name":"Cabin","rules":[{"item":"socks","per":["day"]}]}`
    family.define("templates/cabin", daily)
    saved = family.parent.patch(trip, `{"laundry":{"every_days":3}}`)

    spares = `{"name":"Cabin","rules":[{"item":"socks","quantity":3}]}`
    family.define("templates/cabin", spares)
    shown = family.parent.get(trip)
    expect shown.json_at("is_out_of_date") == "false" and not shown.contains("spares")

    refreshed = family.parent.post("{trip}/refresh", "")
    expect refreshed.text_at("bags.0.lines.0.why.summary").ends_with("isn't per day: 3.")
    expect refreshed.int_at("version") == saved.int_at("version")
  })
}

test "a PATCH adds to the forecast, so it takes a PUT to drop a day from it" with scenarios {
  with_server(() => {
    family = elsas_family(diapers: 12)
    trip = family.save(week_for("elsa", 1, `"forecast":{"2027-03-05":{"low":1,"high":4}}`))
    tuesday = `"forecast":{"2027-03-02":{"low":2,"high":6}}`
    expect family.parent.patch(trip, "\{{tuesday}\}").json_at("trip.forecast")
      == `{"2027-03-05":{"low":1.00,"high":4.00},"2027-03-02":{"low":2.00,"high":6.00}}`

    refused = family.parent.patch(trip, `{"end":"2027-03-04"}`)
    expect refused.status() == 422
    expect refused.text_at("message") == "forecast: 2027-03-05 isn't during the trip"

    shorter = family.parent.put(trip, trip_json("elsa", 1, 4, "care", tuesday))
    expect shorter.status() == 200
    expect shorter.json_at("trip.forecast") == `{"2027-03-02":{"low":2.00,"high":6.00}}`
    expect lines_of(shorter) == "diapers: 0 there + 8" and shorter.int_at("version") == 2
  })
}
