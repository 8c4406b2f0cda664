// How things that are kept at a destination show in one trip's list.
import json
import server/scenarios
import ../main { with_server }
import ./helpers/clients { check_off }
import ./helpers/families { cabin_family }
import ./helpers/family { Family, to_cabin, to_preschool, trip_json, week_for }
import ./helpers/replies { lines_of, things_at }

test "the sled at the cabin is missing at home, until the cabin is removed" with scenarios {
  with_server(() => {
    family = cabin_family()
    trip = family.save(trip_json("elsa nils", 1, 1, "snow"))
    list = family.parent.get(trip)
    expect lines_of(list) == "sled: 0 there + 2"
    expect list.json_at("bags.0.lines.0.supply") == `{"own":0,"from_household":1,"missing":1}`
    expect list.json_at("missing")
      == `[{"bag":"family","item":"sled","name":"Sled","count":1,"kept_at":["cabin"]}]`

    expect family.parent.delete("{family.home}/destinations/cabin").status() == 204
    after = family.parent.get(trip)
    expect after.json_at("missing") == "[]" and after.json_at("is_out_of_date") == "false"
  })
}

test "what's missing is kept wherever there's one of the person's own or the household's"
    with scenarios {
  with_server(() => {
    family = cabin_family()
    family.define(
      "items/towel",
      `{"name":"Towel","kind":"reusable","owned":1,"owned_by":{"elsa":1,"nils":1}}`,
    )
    for (key, person, count) in [("pool", "elsa", 1), ("beach", "nils", 1), ("attic", "elsa", 0)] {
      towels = json.object().put("item", "towel").put("person", person).put("count", count).finish()
      family.define("destinations/{key}", `{"name":"It","things":[` + towels + "]}")
    }

    list = family.parent.get(family.save(trip_json("elsa nils", 1, 1, "swim")))
    expect things_at(list, "missing") == "1 towel in elsa, 1 towel in nils"
    expect list.json_at("missing.0.kept_at") == `["cabin","pool"]`
    expect list.json_at("missing.1.kept_at") == `["beach","cabin"]`
  })
}

test "what's already at the cabin isn't packed" with scenarios {
  with_server(() => {
    family = cabin_family()
    more = to_cabin + `,"laundry":{"every_days":3}`
    trip = family.save(trip_json("elsa", 1, 7, "snow clothes", more))
    list = family.parent.get(trip)
    expect lines_of(list) == "socks: 2 there + 1, sled: 1 there + 0"
    expect list.text_at("bags.1.name") == "family" and list.json_at("bags.1.is_done") == "true"
    expect list.text_at("bags.0.lines.0.why.reasons.0.counted") == "3"
    expect list.json_at("bags.0.lines.0.supply") == `{"own":1,"from_household":0,"missing":0}`
    expect things_at(list, "to_do.add") == "1 socks in elsa"

    changed = family.parent.patch(trip, `{"destination":null}`)
    expect things_at(changed, "changes.add") == "1 sled in family, 2 socks in elsa"
    expect lines_of(changed) == "socks: 0 there + 3, sled: 0 there + 1"
  })
}

test "someone's own at home comes before the household's at the cabin" with scenarios {
  with_server(() => {
    family = cabin_family()
    trip = family.save(trip_json("elsa nils", 1, 1, "swim", to_cabin))
    list = family.parent.get(trip)
    expect lines_of(list) == "towel: 0 there + 1, towel: 1 there + 0"
    expect list.int_at("bags.0.lines.0.supply.own") == 1 and list.json_at("missing") == "[]"

    family.define("items/towel", `{"name":"Towel","kind":"reusable","owned":1}`)
    expect family.is_out_of_date(trip)
    refreshed = family.parent.post("{trip}/refresh", "")
    expect lines_of(refreshed) == "towel: 1 there + 0, towel: 0 there + 1"
    expect things_at(refreshed, "missing") == "1 towel in nils"
    expect refreshed.json_at("missing.0.kept_at") == "[]"
  })
}

test "editing a destination changes a list only when a parent refreshes it" with scenarios {
  with_server(() => {
    family = cabin_family()
    trip = family.save(week_for("nils", 1, to_preschool))
    family.keep_diapers(:nils, "preschool", 5)
    expect family.lines(trip) == "diapers: 20 there + 0" and family.is_out_of_date(trip)
    expect lines_of(family.parent.post("{trip}/refresh", "")) == "diapers: 5 there + 15"

    expect family.parent.delete("{family.home}/destinations/preschool").status() == 204
    expect family.lines(trip) == "diapers: 5 there + 15" and family.is_out_of_date(trip)
    expect family.parent.post("{trip}/refresh", "").status() == 422
  })
}

test "a list is out of date if it would count on someone else's there" with scenarios {
  with_server(() => {
    family = cabin_family()
    trip = family.save(trip_json("elsa", 1, 1, "swim", to_cabin))
    family.define("items/towel", `{"name":"Towel","kind":"reusable","owned":1}`)
    expect family.parent.post("{trip}/refresh", "").int_at("version") == 2

    family.define(
      "items/towel",
      `{"name":"Towel","kind":"reusable","owned":1,"owned_by":{"elsa":1}}`,
    )
    family.define(
      "destinations/cabin",
      `{"name":"Cabin","things":[{"item":"towel","person":"elsa","count":1}]}`,
    )
    expect family.lines(trip) == "towel: 1 there + 0" and family.is_out_of_date(trip)
    refreshed = family.parent.post("{trip}/refresh", "")
    expect lines_of(refreshed) == "towel: 1 there + 0" and refreshed.int_at("version") == 2
    expect not family.is_out_of_date(trip)
  })
}

test "a trip to an unknown destination isn't saved" with scenarios {
  with_server(() => {
    Family { parent, home } = cabin_family()
    refused =
      parent.post("{home}/trips", week_for("nils", 1, to_preschool).replace("preschool", "moon"))
    expect refused.status() == 422 and refused.text_at("message") == "there's no destination `moon`"
    expect parent.get("{home}/trips").int_at("trips.size") == 0
  })
}

test "checking off a bag leaves no mark on a line that's all there" with scenarios {
  was_packed = each(0, 1)
  with_server(() => {
    family = cabin_family()
    trip = family.save(trip_json("elsa", 1, 1, "snow", to_cabin))
    expect check_off(family.parent, trip, "family sled", was_packed).status() == 204
    expect family.parent.post("{trip}/bags/family/done", `{"version":1}`).status() == 204
    expect not family.parent.get(trip).contains("checked_by")
    expect family.parent.patch(trip, `{"templates":[]}`).json_at("bags") == "[]"
  })
}

test "a list's version rises when a line that's all there changes bags, goes or comes"
    with scenarios {
  with_server(() => {
    family = cabin_family()
    trip = family.save(trip_json("elsa", 1, 1, "snow", to_cabin))
    for at, patch in [`{"bags":[{"name":"car"}]}`, `{"templates":[]}`, `{"templates":["snow"]}`] {
      changed = family.parent.patch(trip, patch)
      expect changed.json_at("changes") == `{"add":[],"remove":[]}`
      expect changed.int_at("version") == at + 2
    }
  })
}
