// Trips that compete for the things at a destination.
import tasks
import server/scenarios
import ../main { with_server }
import ./helpers/clients { check_off }
import ./helpers/families { cabin_family, elsas_family }
import ./helpers/family { to_cabin, to_preschool, trip_json, week_for }
import ./helpers/replies { lines_of, things_at }

test "diapers are held for one week, until it's deleted" with scenarios {
  with_server(() => {
    family = cabin_family()
    a = family.save(week_for("nils", 1, to_preschool))
    b = family.save(week_for("nils", 8, to_preschool))
    expect [a, b].map(it => family.lines(it)) == ["diapers: 20 there + 0", "diapers: 10 there + 10"]
    expect family.parent.get(b).int_at("bags.0.lines.0.supply.own") == 10
    expect not family.is_out_of_date(a) and not family.is_out_of_date(b)

    expect check_off(family.parent, b, "nils diapers nils", 10).status() == 204
    before = family.parent.get(b)
    expect family.parent.delete(a).status() == 204
    expect family.parent.get(b).json_at("bags") == before.json_at("bags")
      and family.is_out_of_date(b)

    refreshed = family.parent.post("{b}/refresh", "")
    expect lines_of(refreshed) == "diapers: 20 there + 0"
    expect refreshed.int_at("bags.0.lines.0.packed") == 10
    expect refreshed.int_at("version") > before.int_at("version")
    expect things_at(refreshed, "to_do.remove") == "10 diapers in nils"
  })
}

test "a sled is only held on its trip's days" with scenarios {
  with_server(() => {
    family = cabin_family()
    family.define("destinations/cabin", `{"name":"Cabin","things":[{"item":"sled","count":2}]}`)
    var trips = List<Text>()
    for (people, first, last, sleds, missing) in [
      ("elsa", 1, 3, "1 there + 0", ""),
      ("elsa", 5, 7, "1 there + 0", ""),
      ("elsa nils", 3, 5, "1 there + 1", "1 sled in family"),
      ("nils", 3, 3, "0 there + 1", "1 sled in family"),
      ("nils", 4, 4, "1 there + 0", ""),
    ] {
      trip = family.save(trip_json(people, first, last, "snow", to_cabin))
      list = family.parent.get(trip)
      expect lines_of(list) == "sled: {sleds}" and things_at(list, "missing") == missing
      trips.push(trip)
    }

    expect trips.all(trip => not family.is_out_of_date(trip))
  })
}

test "a hold lasts whatever the dates if its line or its item is used up" with scenarios {
  (was, now) = each(("used_up", "reusable"), ("reusable", "used_up"))
  with_server(() => {
    family = cabin_family()
    towel = `{"name":"Towel","kind":"KIND","owned":1}`
    family.define("items/towel", towel.replace("KIND", was))
    first = family.save(trip_json("nils", 1, 1, "swim", to_cabin))
    family.define("items/towel", towel.replace("KIND", now))
    second = family.save(trip_json("nils", 9, 9, "swim", to_cabin))
    expect [first, second].map(it => family.lines(it))
      == ["towel: 1 there + 0", "towel: 0 there + 1"]
  })
}

test "another household's trips hold nothing, though its destination has the same key"
    with scenarios {
  with_server(() => {
    for family in [cabin_family("erik"), cabin_family("neighbor")] {
      expect family.lines(family.save(week_for("nils", 1, to_preschool))) == "diapers: 20 there + 0"
    }
  })
}

test "two parents who save at once aren't promised the same diapers" with scenarios {
  with_server(() => {
    family = cabin_family()
    (anna, _) = family.add_member("anna", "parent")
    at_home = family.save(trip_json("nils", 15, 19, "care"))
    replies = simulate(only: [], () => tasks.map_index(3, at => match at {
      0 => family.parent.post("{family.home}/trips", week_for("nils", 1, to_preschool))
      1 => anna.post("{family.home}/trips", week_for("nils", 8, to_preschool))
      else => anna.patch(at_home, `{"destination":"preschool"}`)
    }))

    expect replies.map(reply => reply.int_at("bags.0.lines.0.already_there")).sorted()
      == [0, 10, 20]
    for reply in replies {
      expect not family.is_out_of_date("{family.home}/trips/{reply.text_at("id")}")
    }
  })
}

test "a trip's holds apply to a removed destination once its key is used again" with scenarios {
  with_server(() => {
    family = elsas_family(diapers: 12)
    family.keep_diapers(:household, "preschool", 10)
    this_week = family.save(week_for("elsa", 1, to_preschool))
    expect family.parent.delete("{family.home}/destinations/preschool").status() == 204
    expect family.is_out_of_date(this_week)
    family.keep_diapers(:household, "preschool", 10)
    expect not family.is_out_of_date(this_week)

    list = family.parent.get(family.save(week_for("elsa", 8, to_preschool)))
    expect lines_of(list) == "diapers: 0 there + 10"
    expect list.json_at("bags.0.lines.0.supply") == `{"own":0,"from_household":2,"missing":8}`
    expect things_at(list, "missing") == "8 diapers in elsa"
  })
}
