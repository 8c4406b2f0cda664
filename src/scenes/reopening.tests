// Reopening a finished trip, and what that gives back. shortages.tests has what can stop it.
import tasks
import server/scenarios { day, TestClient, wait }
import ../main { with_server }
import ./helpers/clients { check_off, sign_up }
import ./helpers/families { cabin_family, elsas_family }
import ./helpers/family { Family, to_cabin, to_preschool, trip_json, week_for }
import ./helpers/replies { lines_of, things_at }

fn socks_a_day(count: Int) -> Text {
  `{"name":"Clothes","rules":[{"item":"socks","quantity":COUNT,"per":["person","day"]}]}`.replace(
    "COUNT",
    "{count}",
  )
}

// Elsa's trip has 3 of socks and a towel, and Mormor has packed 2 of the socks. Returns Mormor, the
// trip's path, and how it looked just before it was finished.
fn finish_by_mistake() -> (Family, TestClient, Text, Text) {
  family = Family()
  family.define_all([
    ("people/elsa", `{"name":"Elsa"}`),
    ("items/towel", `{"name":"Towel","kind":"reusable","owned":1}`),
    ("items/socks", `{"name":"Socks","kind":"washable","owned_by":{"elsa":6}}`),
    ("templates/swim", `{"name":"Swim","rules":[{"item":"towel","per":["person"]}]}`),
  ])

  family.define("templates/clothes", socks_a_day(1))
  (mormor, _) = family.add_member("mormor", "helper")
  trip = family.save(trip_json("elsa", 1, 3, "swim clothes"))
  expect check_off(mormor, trip, "elsa socks elsa", 2).status() == 204
  before = family.parent.get(trip).body
  wait(1h)
  expect family.finish(trip).status() == 200
  (family, mormor, trip, before)
}

const socks_line = "bags.0.lines.0"

test "a reopened trip is as it was, and can be checked off, changed and deleted" with scenarios {
  with_server(() => {
    (family, mormor, trip, before) = finish_by_mistake()
    reopened = family.reopen(trip)
    expect reopened.status() == 200 and reopened.body == before and not reopened.contains("changes")
    expect ["is_finished", "is_out_of_date", "version"].map(it => reopened.json_at(it))
      == ["false", "false", "1"]
    expect ["quantity", "supply.own", "packed"].map(it => reopened.int_at("{socks_line}.{it}"))
      == [3, 3, 2]
    expect reopened.text_at("{socks_line}.checked_by") == "mormor"
    expect reopened.int_at("bags.0.lines.1.supply.from_household") == 1
    expect things_at(reopened, "to_do.add") == "1 socks in elsa, 1 towel in elsa"
    expect mormor.get("{family.home}/trips").json_at("trips.0.is_finished") == "false"

    expect mormor.post("{trip}/bags/elsa/done", `{"version":1}`).status() == 204
    expect mormor.get(trip).json_at("bags.0.is_done") == "true"
    longer = family.parent.patch(trip, `{"end":"2027-03-04"}`)
    expect longer.int_at("version") == 2 and things_at(longer, "to_do.add") == "1 socks in elsa"
    expect family.parent.delete(trip).status() == 204
  })
}

test "only a parent can reopen a trip, and only a finished one" with scenarios {
  with_server(() => {
    (family, mormor, trip, before) = finish_by_mistake()
    finished = mormor.get(trip).body
    expect mormor.post("{trip}/reopen", "").status() == 403
    expect sign_up("neighbor").post("{trip}/reopen", "").status() == 404
    expect family.reopen("{family.home}/trips/unknown").status() == 404
    expect mormor.get(trip).body == finished

    expect family.reopen(trip).status() == 200
    again = family.reopen(trip)
    expect again.status() == 409 and again.text_at("error") == "not_finished"
    expect mormor.get(trip).body == before
  })
}

test "reopening doesn't work the list out afresh" with scenarios {
  with_server(() => {
    (family, _, trip, _) = finish_by_mistake()
    family.define("templates/clothes", socks_a_day(2))
    counts = ["version", "{socks_line}.quantity", "{socks_line}.packed"]
    reopened = family.reopen(trip)
    expect counts.map(it => reopened.int_at(it)) == [1, 3, 2]
    expect reopened.json_at("is_out_of_date") == "true"

    refreshed = family.parent.post("{trip}/refresh", "")
    expect counts.map(it => refreshed.int_at(it)) == [2, 6, 2]
    expect things_at(refreshed, "to_do.add") == "4 socks in elsa, 1 towel in elsa"
  })
}

test "a reopened trip is compared with what's at home today" with scenarios {
  with_server(() => {
    (family, _, trip, _) = finish_by_mistake()
    family.define("items/socks", `{"name":"Socks","kind":"washable","owned_by":{"elsa":1}}`)
    reopened = family.reopen(trip)
    expect reopened.json_at("is_out_of_date") == "false"
    expect reopened.int_at("{socks_line}.supply.own") == 1
    expect things_at(reopened, "missing") == "2 socks in elsa"
    expect reopened.json_at("missing.0.kept_at") == "[]"
  })
}

test "a trip can be reopened though it would be refused as a new one" with scenarios {
  with_server(() => {
    (family, _, trip, _) = finish_by_mistake()
    expect family.parent.delete("{family.home}/people/elsa").status() == 204
    reopened = family.reopen(trip)
    expect reopened.status() == 200 and reopened.json_at("is_out_of_date") == "true"
    expect lines_of(reopened) == "socks: 0 there + 3, towel: 0 there + 1"
    expect reopened.int_at("{socks_line}.packed") == 2
    expect family.parent.post("{trip}/refresh", "").status() == 422
  })
}

test "a trip can be reopened again, on any date and after a restart" with scenarios {
  with_server(() => {
    (family, mormor, trip, before) = finish_by_mistake()
    expect family.reopen(trip).status() == 200
    scenarios.kill()
    scenarios.start([])
    expect mormor.get(trip).body == before

    expect family.finish(trip).status() == 200
    expect check_off(mormor, trip, "elsa socks elsa", 3).status() == 409
    wait(day * 5)
    expect family.reopen(trip).body == before
  })
}

test "a week uses up its diapers once, however often it's reopened" with scenarios {
  with_server(() => {
    family = cabin_family()
    this_week = family.save(week_for("nils", 1, to_preschool))
    next_week = family.save(week_for("nils", 8, to_preschool))
    pages = ["{family.home}/setup", this_week, next_week]
    before = pages.map(page => family.parent.get(page).body)
    for _ in 0..3 {
      expect family.finish(next_week).status() == 200 and family.diaper_counts(:nils) == (20, 30)
      scenarios.kill()
      scenarios.start([])
      expect family.reopen(next_week).status() == 200 and family.reopen(next_week).status() == 409
      expect pages.map(page => family.parent.get(page).body) == before
    }

    expect family.finish(this_week).status() == 200 and family.diaper_counts(:nils) == (10, 30)
    expect family.finish(next_week).status() == 200 and family.diaper_counts(:nils) == (0, 10)
  })
}

test "reopening adds only what was really taken to today's counts" with scenarios {
  with_server(() => {
    family = cabin_family()
    trip = family.save(week_for("nils", 1, to_preschool))
    family.keep_diapers(:nils, "preschool", 5)
    expect family.finish(trip).status() == 200 and family.diaper_counts(:nils) == (0, 30)
    family.keep_diapers(:nils, "preschool", 12)
    expect family.reopen(trip).json_at("is_out_of_date") == "true"
      and family.diaper_counts(:nils) == (17, 50)
  })
}

test "reopening is refused while there's no room to give the diapers back" with scenarios {
  with_server(() => {
    family = cabin_family()
    trip = family.save(week_for("nils", 1, to_preschool))
    expect family.finish(trip).status() == 200
    item = `{"name":"Diapers","kind":"used_up","owned_by":{"nils":COUNT}}`
    family.define("items/diapers", item.replace("COUNT", "99981"))
    refused = family.reopen(trip)
    expect refused.status() == 409 and refused.text_at("error") == "too_many"
    expect refused.contains("20 more of `nils`'s `diapers`")
      and family.diaper_counts(:nils) == (10, 99_981)

    family.define("items/diapers", item.replace("COUNT", "99980"))
    expect family.reopen(trip).status() == 200 and family.diaper_counts(:nils) == (30, 100_000)
  })
}

test "a reopened trip isn't promised the sled that another has counted on since" with scenarios {
  with_server(() => {
    family = cabin_family()
    weekend = trip_json("elsa", 1, 3, "snow", to_cabin)
    first = family.save(weekend)
    expect family.finish(first).status() == 200
    second = family.save(weekend)
    expect family.reopen(first).json_at("is_out_of_date") == "true"
      and family.is_out_of_date(second)
    expect [first, second].all(trip => family.lines(trip) == "sled: 1 there + 0")

    expect lines_of(family.parent.post("{first}/refresh", "")) == "sled: 0 there + 1"
    expect not family.is_out_of_date(first) and not family.is_out_of_date(second)
  })
}

test "a trip that's reopened as another is saved says whether it's out of date" with scenarios {
  with_server(() => {
    family = cabin_family()
    weekend = trip_json("elsa", 1, 3, "snow", to_cabin)
    first = family.save(weekend)
    expect family.finish(first).status() == 200
    calls = [("{first}/reopen", ""), ("{family.home}/trips", weekend)]
    replies = simulate(
      only: [],
      () => tasks.map_index(2, at => family.parent.post(calls[at].0, calls[at].1)),
    )

    // The new trip only gets the sled if it was saved first.
    has_sled = lines_of(replies[1]) == "sled: 1 there + 0"
    expect replies[0].json_at("is_out_of_date") == "{has_sled}"
      and family.is_out_of_date(first) == has_sled
  })
}

test "a repeat of a reopening gets its first reply, and reopens nothing" with scenarios {
  with_server(() => {
    family = cabin_family()
    trip = family.save(week_for("nils", 1, to_preschool))
    expect family.finish(trip).status() == 200
    retrying = Family {
      ..family,
      parent: family.parent.with_header("idempotency-key", "only-once"),
    }

    first = retrying.reopen(trip)
    expect first.status() == 200 and retrying.reopen(trip).body == first.body
    expect family.finish(trip).status() == 200
    expect retrying.reopen(trip).body == first.body and family.diaper_counts(:nils) == (10, 30)
  })
}

test "two parents who reopen a trip at once get its diapers back once" with scenarios {
  with_server(() => {
    family = cabin_family()
    (anna, _) = family.add_member("anna", "parent")
    (parents, trip) = ([family.parent, anna], family.save(week_for("nils", 1, to_preschool)))
    expect family.finish(trip).status() == 200
    statuses = simulate(
      only: [],
      () => tasks.map_index(2, at => parents[at].post("{trip}/reopen", "").status()),
    )
    expect statuses.sorted() == [200, 409] and family.diaper_counts(:nils) == (30, 50)
  })
}

test "whatever fails, a trip is reopened just if its diapers are back" with scenarios {
  with_server(() => {
    family = cabin_family()
    trip = family.save(week_for("nils", 1, to_preschool))
    expect family.finish(trip).status() == 200
    reply = simulate(() => family.reopen(trip))
    is_finished = family.parent.get(trip).json_at("is_finished") == "true"
    expect family.diaper_counts(:nils) == if is_finished { (10, 30) } else { (30, 50) }
    if reply.end is :status(200) { expect not is_finished }
  })
}

test "a removed item's diapers come back if its key is used again" with scenarios {
  with_server(() => {
    family = elsas_family(diapers: 12)
    trip = family.save(week_for("elsa", 1))
    expect family.finish(trip).status() == 200
    for path in ["templates/care", "items/diapers"] {
      expect family.parent.delete("{family.home}/{path}").status() == 204
    }

    family.set_household_diapers(5)
    expect family.reopen(trip).status() == 200
    expect family.diapers_owned(:household) == 15 and family.is_out_of_date(trip)
  })
}
