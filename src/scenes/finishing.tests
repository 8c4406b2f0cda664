// Finishing a trip, and what that uses up.
import tasks
import server/scenarios
import ../main { with_server }
import ./helpers/clients { check_off }
import ./helpers/families { cabin_family, elsas_family }
import ./helpers/family { Family, to_cabin, to_preschool, trip_json, week_for }
import ./helpers/replies { lines_of }

test "each week at preschool uses up its diapers once" with scenarios {
  with_server(() => {
    family = cabin_family()
    Family { parent, home } = family
    (mormor, _) = family.add_member("mormor", "helper")
    a = family.save(week_for("nils", 1, to_preschool))
    b = family.save(week_for("nils", 8, to_preschool))
    c = family.save(week_for("nils", 15, to_preschool))
    expect family.lines(c) == "diapers: 0 there + 20" and parent.get(c).json_at("missing") == "[]"

    expect mormor.post("{a}/finish", "").status() == 403
    expect family.finish(a).status() == 200 and family.diaper_counts(:nils) == (10, 30)
    expect not family.is_out_of_date(b) and not family.is_out_of_date(c)

    expect check_off(mormor, b, "nils diapers nils", 7).status() == 204
    finished = family.finish(b)
    expect family.diaper_counts(:nils) == (0, 10)
    expect parent.get(c).json_at("bags.0.lines.0.supply")
      == `{"own":10,"from_household":0,"missing":10}`

    expect finished.json_at("is_finished") == "true"
      and finished.json_at("is_out_of_date") == "false"
    expect lines_of(finished) == "diapers: 10 there + 10"
      and finished.int_at("bags.0.lines.0.packed") == 7
    expect not finished.contains("supply") and finished.json_at("missing") == "[]"
    page = mormor.get("{home}/trips")
    expect [0, 1, 2].map(at => page.json_at("trips.{at}.is_finished")) == ["false", "true", "true"]

    for refused in [
      family.finish(b),
      parent.post("{b}/refresh", ""),
      parent.patch(b, `{"name":"Renamed"}`),
      parent.put(b, week_for("nils", 8, to_preschool)),
      check_off(mormor, b, "nils diapers nils", 10),
      mormor.post("{b}/bags/nils/done", `{"version":1}`),
    ] {
      expect refused.status() == 409 and refused.text_at("error") == "finished"
    }

    expect parent.get(b).body == finished.body and family.diaper_counts(:nils) == (0, 10)
    expect parent.delete(b).status() == 204 and family.diaper_counts(:nils) == (0, 10)
    scenarios.kill()
    scenarios.start([])
    expect family.diaper_counts(:nils) == (0, 10) and family.finish(a).status() == 409
    expect family.finish(c).status() == 200 and family.diaper_counts(:nils) == (0, 0)
  })
}

test "a list that's out of date uses up what's still there, and the rest from home" with scenarios {
  with_server(() => {
    family = cabin_family()
    a = family.save(week_for("nils", 1, to_preschool))
    b = family.save(week_for("nils", 8, to_preschool))
    family.keep_diapers(:nils, "preschool", 5)
    expect family.finish(a).status() == 200 and family.diaper_counts(:nils) == (0, 30)

    expect family.parent.delete("{family.home}/destinations/preschool").status() == 204
    expect family.finish(b).status() == 200
    expect family.setup().int_at("items.diapers.owned_by.nils") == 10
  })
}

test "finishing finds diapers that have moved to preschool, unless they're held" with scenarios {
  with_server(() => {
    family = elsas_family(diapers: 12)
    family.define("destinations/preschool", `{"name":"Preschool"}`)
    this_week = family.save(week_for("elsa", 1, to_preschool))
    expect family.lines(this_week) == "diapers: 0 there + 10"
    family.keep_diapers(:household, "preschool", 10)
    expect family.finish(this_week).status() == 200 and family.diaper_counts(:household) == (2, 2)
    expect family.reopen(this_week).status() == 200 and family.diaper_counts(:household) == (10, 12)

    next_week = family.save(week_for("elsa", 8, to_preschool))
    expect family.lines(next_week) == "diapers: 10 there + 0"
    expect family.finish(this_week).status() == 200 and family.diaper_counts(:household) == (10, 10)
    expect not family.is_out_of_date(next_week)
  })
}

test "finishing finds diapers that have moved home, but not to another destination" with scenarios {
  with_server(() => {
    family = elsas_family(diapers: 12)
    family.keep_diapers(:household, "preschool", 10)
    trip = family.save(week_for("elsa", 1, to_preschool))
    expect family.lines(trip) == "diapers: 10 there + 0"
    family.keep_diapers(:household, "preschool", 4)
    expect family.finish(trip).status() == 200 and family.diaper_counts(:household) == (0, 2)
    expect family.reopen(trip).status() == 200 and family.diaper_counts(:household) == (4, 12)

    expect family.parent.delete("{family.home}/destinations/preschool").status() == 204
    expect family.finish(trip).status() == 200 and family.diapers_owned(:household) == 2
    expect family.reopen(trip).status() == 200 and family.diapers_owned(:household) == 12

    family.keep_diapers(:household, "cabin", 7)
    expect family.finish(trip).status() == 200 and family.diapers_owned(:household) == 7
  })
}

test "a finished trip leaves the other kinds where they were, and holds none of them"
    with scenarios {
  with_server(() => {
    family = cabin_family()
    weekend = trip_json("elsa nils", 1, 3, "snow swim clothes", to_cabin)
    (trip, before) = (family.save(weekend), family.setup().body)
    finished = family.finish(trip)
    expect family.setup().body == before
    expect family.lines(family.save(weekend)) == lines_of(finished)
  })
}

test "finishing goes by the kind that the item has that day" with scenarios {
  (was, now, left) = each(("used_up", "washable", 10), ("washable", "used_up", 0))
  with_server(() => {
    family = elsas_family(diapers: 10, kind: was)
    trip = family.save(week_for("elsa", 1))
    family.set_household_diapers(10, now)
    expect family.finish(trip).status() == 200 and family.diapers_owned(:household) == left
    expect family.reopen(trip).status() == 200 and family.diapers_owned(:household) == 10
  })
}

test "a trip can be finished after its person or its item is removed" with scenarios {
  with_server(() => {
    family = cabin_family()
    Family { parent, home } = family
    family.define(
      "items/diapers",
      `{"name":"Diapers","kind":"used_up","owned":28,"owned_by":{"nils":30}}`,
    )
    a = family.save(week_for("nils", 1, to_preschool))
    b = family.save(week_for("nils", 8, to_preschool))
    c = family.save(week_for("nils", 15, to_preschool))
    expect parent.delete("{home}/people/nils").status() == 204
    expect family.finish(a).status() == 200 and family.setup().int_at("items.diapers.owned") == 8
    expect family.finish(b).status() == 200 and family.setup().int_at("items.diapers.owned") == 0
    expect family.setup().json_at("items.diapers.owned_by") == "\{\}"

    for path in ["templates/care", "items/diapers"] {
      expect parent.delete("{home}/{path}").status() == 204
    }

    expect family.finish(c).status() == 200 and not family.setup().contains("diapers")
  })
}

test "two parents who finish a trip at once use its diapers up once" with scenarios {
  with_server(() => {
    family = cabin_family()
    (anna, _) = family.add_member("anna", "parent")
    (parents, trip) = ([family.parent, anna], family.save(week_for("nils", 1, to_preschool)))
    statuses = simulate(
      only: [],
      () => tasks.map_index(2, at => parents[at].post("{trip}/finish", "").status()),
    )
    expect statuses.sorted() == [200, 409] and family.diaper_counts(:nils) == (10, 30)
  })
}

test "whatever fails, a trip is finished just if its diapers are gone" with scenarios {
  with_server(() => {
    family = cabin_family()
    trip = family.save(week_for("nils", 1, to_preschool))
    reply = simulate(() => family.finish(trip))
    is_finished = family.parent.get(trip).json_at("is_finished") == "true"
    expect family.diaper_counts(:nils) == if is_finished { (10, 30) } else { (30, 50) }
    if reply.end is :status(200) { expect is_finished }
  })
}

test "if preschool has fewer than a list counts on, they go to its earlier lines" with scenarios {
  with_server(() => {
    family = elsas_family(diapers: 20)
    family.define("people/nils", `{"name":"Nils"}`)
    family.keep_diapers(:household, "preschool", 20)
    trip = family.save(week_for("elsa nils", 1, to_preschool))
    expect family.lines(trip) == "diapers: 10 there + 0, diapers: 10 there + 0"

    family.keep_diapers(:household, "preschool", 10)
    family.define(
      "items/diapers",
      `{"name":"Diapers","kind":"used_up","owned":10,"owned_by":{"elsa":10,"nils":10}}`,
    )
    expect family.finish(trip).status() == 200 and family.diaper_counts(:household) == (0, 0)
    expect family.diapers_owned(:elsa) == 10 and family.diapers_owned(:nils) == 0
  })
}
