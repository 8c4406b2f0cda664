// These tests run the real server on a simulated network, disk and clock.
import json
import tasks
import server/access_test { Customer }
import server/request_search
import server/scenarios { TestClient, anonymous, day, set_disk_fault, wait }
import server/two_worlds
import ./clients { check_off, delete_account, log_in, sign_up }
import ./families { cabin_family, elsas_family, nils_preschool, sportlov_family, sportlov_trip }
import ./family { Family, to_cabin, to_preschool, trip_json, week_for }
import ./replies { is_stopped_by, lines_of, things_at }
import ./packing_day { Step }
import ./season { Recounts, Season }

fn with_server(scenario: fn()) { scenarios.run(main, scenario) }

const cabin_code = "blue-cabin-door-41"

// `code` is JSON.
fn try_to_join(name: Str, code: Str?) -> scenarios.Reply {
  var body = json.object().put("name", name).put("password", "{name} password")
  if code is some(sent) { body = body.raw("join_code", sent) }
  anonymous().post("/join", body.finish())
}

const wrong_codes: [Str] = [
  `""`,
  `"blue-cabin-door-4"`,
  `"blue-cabin-door-411"`,
  `"blue-cabin-door-42"`,
  `"Blue-cabin-door-41"`,
  `" blue-cabin-door-41"`,
  `"blue-cabin-door-41\n"`,
  `"blue-cabin-door-41\u0000"`,
  `["blue-cabin-door-41"]`,
  "null",
  "true",
  "41",
]

test "while a join code is set, nobody gets an account without it" with scenarios {
  with_server(() => {
    family = Family()
    scenarios.start(["JOIN_CODE={cabin_code}"])
    invitation = Family { ..family, parent: log_in("erik") }.invite("helper")
    invitation_code = json.quote(json.parse(invitation).at("code").text())

    refused = try_to_join("mormor", none)
    expect refused.status() == 403 and refused.text_at("error") == "wrong_join_code"
    for code in wrong_codes.map(it => "{it}") + [invitation_code] {
      for name in ["mormor", "erik"] {
        reply = try_to_join(name, code)
        expect reply.status() == 403 and reply.body == refused.body
      }
    }

    form = "name=mormor&password=mormor+password"
    expect anonymous().post("/join", form, :form).status() == 403
    expect anonymous().post("/join", "no JSON").status() == 403
    expect anonymous().post("/login", form, :form).status() == 401

    taken = try_to_join("erik", json.quote(cabin_code))
    joined = anonymous().post("/join", "{form}&join_code={cabin_code}", :form)
    expect taken.status() == 409 and joined.status() == 200

    mormor = log_in("mormor")
    as_invitation =
      mormor.post("/invitations/accept", json.object().put("code", cabin_code).finish())
    expect as_invitation.status() == 404
    expect mormor.get("/households").int_at("households.size") == 0
    expect mormor.post("/invitations/accept", invitation).status() == 200
    expect mormor.get(family.home).status() == 200

    expect [refused, taken, joined, as_invitation].all(reply => not reply.contains(cabin_code))
    expect scenarios.server_log(0).all(line => not line.contains(cabin_code))
    expect scenarios.count_writes_containing(cabin_code) == 0
  })
}

test "with no join code or an empty one, whatever is sent for it is ignored" with scenarios {
  is_empty = each(false, true)
  with_server(() => {
    if is_empty { scenarios.start(["JOIN_CODE="]) }
    expect try_to_join("erik", none).status() == 200
    for at, code in [`""`, `"cabin"`, `"\u0000"`, "41"] {
      expect try_to_join("guest{at}", code).status() == 200
    }
  })
}

test "a join code under 16 characters stops the server before it opens its data" with scenarios {
  scenarios.run(main, autostart: false, () => {
    for code in ["cabin", "å".repeat(15)] {
      ended = scenarios.run_command("JOIN_CODE={code}")
      expect ended.exit_code == 2 and ended.stderr.contains("under 16 characters")
      expect not ended.stderr.contains(code) and ended.stdout == ""
    }

    expect scenarios.count_files_containing("") == 0
    shortest = "å".repeat(16)
    scenarios.start(["JOIN_CODE={shortest}"])
    expect try_to_join("erik", json.quote(shortest)).status() == 200
    expect scenarios.count_files_containing("") > 0
  })
}

test "a member can be in 20 households and no more" with scenarios {
  with_server(() => {
    erik = sign_up("erik")
    for _ in 0..20 { _ = Family.founded_by(erik) }
    expect erik.post("/households", `{"name":"One more"}`).status() == 409
  })
}

test "an invitation works once, for a week" with scenarios {
  with_server(() => {
    (family, guests) = (Family(), [sign_up("mormor"), sign_up("sitter")])
    (code, late_code) = (family.invite("helper"), family.invite("helper"))
    expect family.parent.post("/invitations/accept", code).status() == 409
    statuses = simulate(only: [], () => {
      tasks.map_index(2, i => guests[i].post("/invitations/accept", code).status())
    })

    expect statuses.sorted() == [200, 404]
    expect family.parent.get(family.home).int_at("members.size") == 2

    wait(day * 7)
    expect sign_up("late").post("/invitations/accept", late_code).status() == 404
  })
}

test "a withdrawn invitation, or a removed parent's, lets nobody in" with scenarios {
  with_server(() => {
    family = Family()
    (anna, membership) = family.add_member("anna", "parent")
    withdrawn = family.invite("helper")
    id = family.parent.get(family.home).text_at("invitations.0.id")
    expect family.parent.delete("{family.home}/invitations/{id}").status() == 204

    spare = Family { ..family, parent: anna }.invite("parent")
    expect family.parent.delete(membership).status() == 204
    for code in [withdrawn, spare] {
      expect anna.post("/invitations/accept", code).status() == 404
    }

    expect anna.get(family.home).status() == 404
      and anna.get("/households").int_at("households.size") == 0
  })
}

test "a helper may leave, but the last parent may not" with scenarios {
  with_server(() => {
    family = Family()
    (mormor, hers) = family.add_member("mormor", "helper")
    his = "{family.home}/members/{family.parent.get(family.home).text_at("members.0.id")}"
    expect mormor.delete(his).status() == 403 and mormor.delete(family.home).status() == 403
    expect family.parent.delete(his).status() == 409
    expect mormor.delete(hers).status() == 204
    expect family.parent.delete(family.home).status() == 204
      and family.parent.get(family.home).status() == 404
  })
}

test "an old session needs the password to delete the account" with scenarios {
  with_server(() => {
    erik = sign_up("erik")
    wait(day)
    expect erik.delete("/me").status() == 403
    expect erik.call("DELETE", "/me", `{"password":"erik password"}`).status() == 204
  })
}

test "a new session needs the password too, and is refused as an old one is" with scenarios {
  has_logged_in = each(false, true)
  with_server(() => {
    family = sportlov_family()
    trip = family.save(sportlov_trip)
    erik = if has_logged_in { log_in("erik") } else { family.parent }
    bodies = [`{"password":"wrong password"}`, ""]
    at_once = bodies.map(body => erik.call("DELETE", "/me", body))
    expect at_once.map(reply => reply.status()) == [403, 403]

    // Setting the clock back makes the session seem newer still.
    for by in [-1h, day] {
      scenarios.move_clock(by)
      expect bodies.map(body => erik.call("DELETE", "/me", body).body) == at_once.map(it => it.body)
    }

    expect erik.get(trip).status() == 200
    expect delete_account(log_in("erik")).status() == 204
    expect erik.get(trip).status() == 401
  })
}

test "others can write while a deleted account's households are being removed" with scenarios {
  with_server(() => {
    (erik, mormor) = (sign_up("erik"), sign_up("mormor"))
    hers = Family.founded_by(mormor)
    for _ in 0..8 {
      code = Family.founded_by(erik).invite("helper")
      expect mormor.post("/invitations/accept", code).status() == 200
    }

    set_disk_fault(:slow(100ms))
    expect delete_account(erik).status() == 204
    var left = List<Int>()
    for _ in 0..20 {
      hers.define("people/p{left.size}", `{"name":"P"}`)
      left.push(mormor.get("/households").int_at("households.size") - 1)
    }

    expect left.any(count => 0 < count < 8) and left.last() == 0
  })
}

test "however a membership ends, a repeated request no longer shows the household" with scenarios {
  ending = each("is removed", "leaves", "household is deleted", "last parent is deleted")
  with_server(() => {
    family = Family()
    (sitter, code) = (sign_up("sitter"), family.invite("helper"))
    retrying = sitter.with_header("idempotency-key", "7b1c0e52-accept")
    for _ in 0..2 {
      expect retrying.post("/invitations/accept", code).contains("erik's home")
    }

    membership = "{family.home}/members/{family.parent.get(family.home).text_at("members.1.id")}"
    ended = match ending {
      "is removed" => family.parent.delete(membership)
      "leaves" => sitter.delete(membership)
      "household is deleted" => family.parent.delete(family.home)
      else => delete_account(family.parent)
    }

    wait(10s)
    expect ended.status() == 204 and sitter.get(family.home).status() == 404
    repeated = retrying.post("/invitations/accept", code)
    expect repeated.status() == 409 and not repeated.contains("erik's home")
  })
}

test "a person's values have to fit the household's fields" with scenarios {
  with_server(() => {
    family = sportlov_family()
    refused =
      family.parent.put("{family.home}/people/elsa", `{"name":"Elsa","fields":{"age":"five"}}`)
    expect refused.status() == 422
    expect refused.text_at("message") == "person `elsa`: `age` has to be a number"
    expect family.parent.put("{family.home}/people/elsa", `{"name":"Elsa","fields":{"shoe":28}}`)
        .status()
      == 422
    expect family.parent.put("{family.home}/person-fields/age", `{"type":"flag"}`).status() == 422
    expect family.parent.get("{family.home}/setup").json_at("people.elsa.fields") == `{"age":5.00}`
    expect family.parent.delete("{family.home}/people/elsa").status() == 204
    expect family.parent.delete("{family.home}/people/elsa").status() == 404
  })
}

test "what a template needs can't be removed or changed under it" with scenarios {
  with_server(() => {
    family = sportlov_family()
    for path in ["items/sled", "person-fields/age", "trip-fields/place", "templates/basics"] {
      expect family.parent.delete("{family.home}/{path}").status() == 409
    }

    without_cabin = `{"type":"choice","options":["hotel"]}`
    expect family.parent.put("{family.home}/trip-fields/place", without_cabin).status() == 422
    for path in ["templates/cabin", "items/sled", "trip-fields/place"] {
      expect family.parent.delete("{family.home}/{path}").status() == 204
    }
  })
}

test "a list is compared with what the family owns today" with scenarios {
  with_server(() => {
    family = sportlov_family()
    trip = family.save(sportlov_trip)
    list = family.parent.get(trip)
    expect [0, 1, 2, 3].map(at => list.text_at("bags.{at}.name"))
      == ["elsa", "family", "nils", "pool"]
    expect list.int_at("bags.2.lines.0.quantity") == 20
    expect list.json_at("bags.2.lines.1.supply") == `{"own":2,"from_household":1,"missing":1}`
    expect things_at(list, "missing") == "1 socks in nils"

    family.define("items/socks", `{"name":"Socks","kind":"washable","owned":8}`)
    expect things_at(family.parent.get(trip), "missing") == ""
  })
}

test "a child in two activities at once isn't missing a second helmet" with scenarios {
  with_server(() => {
    family = Family()
    template = `
      {"name": "Winter", "rules": [
        {"item": "helmet", "per": ["person"]},
        {"item": "mittens", "quantity": PAIRS, "per": ["person"]}
      ]}
      `
    (skating, sledding) = (template.replace("PAIRS", "1"), template.replace("PAIRS", "2"))
    family.define_all([
      ("people/elsa", `{"name":"Elsa"}`),
      ("items/helmet", `{"name":"Helmet","kind":"reusable","owned_by":{"elsa":1}}`),
      ("items/mittens", `{"name":"Mittens","kind":"reusable","owned_by":{"elsa":2}}`),
      ("templates/skating", skating),
      ("templates/sledding", sledding),
    ])

    week = `
      {"name": "Week", "start": "2027-03-01", "end": "2027-03-07", "people": ["elsa"], "activities": [
        {"name": "Skating", "templates": ["skating"], "dates": ["2027-03-02"]},
        {"name": "Sledding", "templates": ["sledding"], "dates": ["2027-03-02"]}
      ]}
      `
    list = family.parent.post("{family.home}/trips", week)
    expect things_at(list, "to_do.add") == "1 helmet in elsa, 2 mittens in elsa"
    expect things_at(list, "missing") == ""
    for line, counted in ["1 and 0", "0 and 2"] {
      reasons = "bags.0.lines.{line}.why.reasons"
      expect [0, 1].map(at => list.text_at("{reasons}.{at}.counted")).join(" and ") == counted
    }
  })
}

test "a second life vest is missing once the canoeing moves to a day on the jetty" with scenarios {
  with_server(() => {
    family = sportlov_family()
    lake = `
      {"name": "Lake", "rules": [
        {"item": "vest", "per": ["person", "day"], "when": "person.age < 3 and weather.high >= 20"}
      ]}
      `
    family.define_all([
      ("items/vest", `{"name":"Life vest","kind":"shared","owned":1}`),
      ("templates/lake", lake),
      ("templates/canoe", `{"name":"Canoe","rules":[{"item":"vest","per":["person"]}]}`),
    ])

    july = `
      {
        "name": "July", "start": "2027-07-01", "end": "2027-07-14",
        "people": ["elsa", "nils"],
        "templates": ["lake"],
        "weather": {"low": 10, "high": 15},
        "forecast": {"2027-07-03": {"low": 10, "high": 25}},
        "activities": [{"name": "Canoeing", "templates": ["canoe"], "people": ["elsa"],
                        "dates": ["2027-07-02"], "from": "10:00", "until": "12:00"}]
      }
      `
    created = family.parent.post("{family.home}/trips", july)
    expect things_at(created, "to_do.add") == "1 vest in family"
    expect things_at(created, "missing") == ""
    trip = "{family.home}/trips/{created.text_at("id")}"
    expect check_off(family.parent, trip, "family vest", 1).status() == 204

    moved = family.parent.put(trip, july.replace("2027-07-02", "2027-07-03"))
    expect moved.int_at("bags.0.lines.0.quantity") == 2
    expect moved.int_at("bags.0.lines.0.packed") == 1 and moved.int_at("version") == 2
    for list in ["changes.add", "to_do.add", "missing"] {
      expect things_at(moved, list) == "1 vest in family"
    }
  })
}

test "trips are listed newest first, and one that can't be planned isn't saved" with scenarios {
  with_server(() => {
    family = sportlov_family()
    (first, second) = (family.save(sportlov_trip), family.save(sportlov_trip))
    refused = family.parent.post("{family.home}/trips", sportlov_trip.replace("nils", "nisse"))
    expect refused.status() == 422 and refused.text_at("message") == "there's no person `nisse`"

    page = family.parent.get("{family.home}/trips?limit=1")
    expect second.ends_with(page.text_at("trips.0.id"))
    expect first.ends_with(
      family.parent.get("{family.home}/trips?from={page.text_at("next")}").text_at("trips.0.id")
    )
    expect family.parent.delete(first).status() == 204 and family.parent.get(first).status() == 404
    expect family.parent.get("{family.home}/trips").int_at("trips.size") == 1
  })
}

test "a helper checks things off, and sees what's left" with scenarios {
  with_server(() => {
    family = sportlov_family()
    trip = family.save(sportlov_trip)
    (mormor, membership) = family.add_member("mormor", "helper")
    for (line, count) in [("pool towel elsa", 1), ("nils diapers nils", 12), ("family sled", 2)] {
      expect check_off(mormor, trip, line, count).status() == 204
    }

    expect check_off(mormor, trip, "pool towel nils", 1).status() == 404
    expect check_off(mormor, trip, "pool towel elsa", -1).status() == 400

    list = mormor.get(trip)
    expect things_at(list, "to_do.add") == "8 diapers in nils, 4 socks in elsa, 4 socks in nils"
    expect things_at(list, "to_do.remove") == "1 sled in family"
    expect list.json_at("bags.3.is_done") == "true" and list.json_at("bags.1.is_done") == "false"
    expect list.text_at("bags.3.lines.0.checked_by") == "mormor"

    expect family.parent.delete(membership).status() == 204
    expect check_off(mormor, trip, "pool towel elsa", 0).status() == 404
    after = family.parent.get(trip)
    expect after.int_at("bags.3.lines.0.packed") == 1 and not after.contains("mormor")
  })
}

test "changing a trip keeps its check marks, and says what to add and remove" with scenarios {
  with_server(() => {
    family = sportlov_family()
    trip = family.save(sportlov_trip)
    for (line, count) in [("elsa socks elsa", 4), ("family sled", 1), ("nils diapers nils", 15)] {
      expect check_off(family.parent, trip, line, count).status() == 204
    }

    changed = family.parent.patch(
      trip,
      `{"end":"2027-03-05","weather":{"snow":false},"laundry":{"every_days":3}}`,
    )
    expect things_at(changed, "changes.add") == "5 diapers in nils"
    expect things_at(changed, "changes.remove")
      == "1 sled in family, 1 socks in elsa, 1 socks in nils"
    expect things_at(changed, "to_do.add") == "10 diapers in nils, 3 socks in nils, 1 towel in pool"
    expect things_at(changed, "to_do.remove") == "1 socks in elsa, 1 sled in family"

    // The sled is still in its bag, so it's still checked off when the snow comes back.
    restored = family.parent.put(trip, sportlov_trip)
    expect things_at(restored, "changes.add").contains("1 sled in family")
    expect things_at(restored, "to_do.add") == "5 diapers in nils, 4 socks in nils, 1 towel in pool"
    expect things_at(restored, "to_do.remove") == ""

    expect family.parent.patch(trip, `{"end":"2027-02-01"}`).status() == 422
    expect family.parent.get(trip).json_at("bags") == restored.json_at("bags")
  })
}

test "a forecast day follows the trip's weather for the rain or snow that it leaves out"
    with scenarios {
  word = each("rain", "snow")
  with_server(() => {
    family = Family()
    wet = `{"name":"Wet","rules":[{"item":"raincoat","per":["person"],"when":"weather.rain"}]}`
    family.define_all([
      ("people/elsa", `{"name":"Elsa"}`),
      ("items/raincoat", `{"name":"Raincoat","kind":"reusable"}`),
      ("templates/wet", wet.replace("weather.rain", "weather.{word}")),
    ])

    outing = trip_json("elsa", 1, 1, "wet", `"weather":{"low":0,"high":5,"rain":true}`)
    trip = family.save(outing.replace("rain", word))
    forecast = family.parent.patch(trip, `{"forecast":{"2027-03-01":{"low":1,"high":4}}}`)
    expect lines_of(forecast) == "raincoat: 0 there + 1" and forecast.int_at("version") == 1

    scenarios.kill()
    scenarios.start([])
    expect family.parent.put(trip, family.parent.get(trip).json_at("trip")).int_at("version") == 1
    for (patch, count) in [
      (`{"weather":{"rain":false}}`, 0),
      (`{"weather":{"rain":true}}`, 1),
      (`{"forecast":{"2027-03-01":{"rain":false}}}`, 0),
      (`{"forecast":{"2027-03-01":{"rain":null}}}`, 1),
      (`{"weather":null}`, 0),
      (`{"forecast":{"2027-03-01":{"rain":true}}}`, 1),
    ] {
      expect family.parent.patch(trip, patch.replace("rain", word)).int_at("to_do.add.size")
        == count
    }
  })
}

test "giving the trip an activity's template adds to what the activity uses up" with scenarios {
  with_server(() => {
    family = Family()
    family.define_all([
      ("people/elsa", `{"name":"Elsa"}`),
      ("items/snack", `{"name":"Snack","kind":"used_up"}`),
      ("templates/picnic", `{"name":"Picnic","rules":[{"item":"snack","per":["person"]}]}`),
    ])

    created = family.parent.post(
      "{family.home}/trips",
      `
        {"name": "Week", "start": "2027-03-01", "end": "2027-03-07", "people": ["elsa"], "activities": [
          {"name": "Hike", "templates": ["picnic"], "dates": ["2027-03-02", "2027-03-04", "2027-03-06"]}
        ]}
        `,
    )
    expect things_at(created, "to_do.add") == "3 snack in elsa"
    trip = "{family.home}/trips/{created.text_at("id")}"
    expect check_off(family.parent, trip, "elsa snack elsa", 3).status() == 204

    changed = family.parent.patch(trip, `{"templates":["picnic"]}`)
    expect changed.int_at("bags.0.lines.0.quantity") == 4
    reasons = "bags.0.lines.0.why.reasons"
    expect changed.int_at("{reasons}.size") == 2
    expect [0, 1].map(at => changed.text_at("{reasons}.{at}.counted")) == ["1", "3"]
    expect changed.text_at("{reasons}.1.activity") == "Hike"
    for list in ["changes", "to_do"] {
      expect things_at(changed, "{list}.add") == "1 snack in elsa"
      expect things_at(changed, "{list}.remove") == ""
    }
  })
}

test "a packed thing that changes bags has to be moved" with scenarios {
  with_server(() => {
    family = sportlov_family()
    trip = family.save(sportlov_trip)
    expect check_off(family.parent, trip, "pool towel elsa", 1).status() == 204
    changed = family.parent.patch(trip, `{"bags":[]}`)
    expect things_at(changed, "to_do.remove") == "1 towel in pool"
    expect things_at(changed, "to_do.add").ends_with("1 towel in elsa")
    expect check_off(family.parent, trip, "pool towel elsa", 0).status() == 204
    expect family.parent.get(trip).int_at("bags.size") == 3
  })
}

test "an edited template changes a list only when a parent refreshes it" with scenarios {
  with_server(() => {
    family = sportlov_family()
    trip = family.save(sportlov_trip)
    expect family.parent.get(trip).json_at("is_out_of_date") == "false"
    expect check_off(family.parent, trip, "pool towel elsa", 1).status() == 204
    family.define("templates/swim", `{"name":"Swim"}`)
    expect family.parent.delete("{family.home}/items/towel").status() == 204
    stale = family.parent.get(trip)
    expect stale.json_at("is_out_of_date") == "true"
      and stale.int_at("bags.3.lines.0.quantity") == 1

    expect family.parent.post("{trip}/refresh", "").text_at("message")
      == "bag `pool`: no item has the category `swim`"
    expect family.parent.patch(trip, `{"bags":[]}`).text_at("to_do.remove.0.name") == "Towel"
    family.define("people/nils", `{"name":"Nils","fields":{"age":3}}`)
    expect things_at(family.parent.post("{trip}/refresh", ""), "changes.remove")
      == "20 diapers in nils"
    expect family.parent.get(trip).json_at("is_out_of_date") == "false"
  })
}

test "new words alone don't make a list out of date, or raise its version" with scenarios {
  with_server(() => {
    family = sportlov_family()
    trip = family.save(sportlov_trip)
    daily = `{"name":"Cabin","rules":[{"item":"socks","per":["day"]}]}`
    family.define("templates/cabin", daily)
    saved = family.parent.patch(trip, `{"laundry":{"every_days":3}}`)

    spares = `{"name":"Cabin","rules":[{"item":"socks","quantity":3}]}`
    family.define("templates/cabin", spares)
    shown = family.parent.get(trip)
    expect shown.json_at("is_out_of_date") == "false" and not shown.contains("spares")

    refreshed = family.parent.post("{trip}/refresh", "")
    expect refreshed.text_at("bags.0.lines.0.why.summary").ends_with("isn't per day: 3.")
    expect refreshed.int_at("version") == saved.int_at("version")
  })
}

test "no check mark is lost when people pack while the trip changes" with scenarios {
  with_server(() => {
    family = sportlov_family()
    trip = family.save(sportlov_trip)
    (mormor, _) = family.add_member("mormor", "helper")
    replies = simulate(only: [], () => tasks.map_index(4, at => match at {
      0 => check_off(mormor, trip, "elsa socks elsa", 4)
      1 => check_off(family.parent, trip, "nils socks nils", 4)
      2 => family.parent.patch(trip, `{"end":"2027-03-03"}`)
      else => family.parent.patch(trip, `{"weather":{"snow":false}}`)
    }))

    expect replies.map(reply => reply.status()) == [204, 204, 200, 200]
    list = family.parent.get(trip)
    expect things_at(list, "to_do.add") == "15 diapers in nils, 1 towel in pool"
    expect list.int_at("to_do.remove.size") == 2
  })
}

test "a whole bag can be checked off, but only against the current list" with scenarios {
  with_server(() => {
    family = sportlov_family()
    trip = family.save(sportlov_trip)
    (mormor, _) = family.add_member("mormor", "helper")
    expect family.parent.patch(trip, `{"name":"Renamed"}`).int_at("version") == 1
    for bag in ["nils", "family"] {
      expect mormor.post("{trip}/bags/{bag}/done", `{"version":1}`).status() == 204
    }

    expect mormor.post("{trip}/bags/attic/done", `{"version":1}`).status() == 404
    expect things_at(family.parent.get(trip), "to_do.add") == "4 socks in elsa, 1 towel in pool"

    expect family.parent.patch(trip, `{"end":"2027-03-05","weather":{"snow":false}}`)
        .int_at("version")
      == 2
    expect mormor.post("{trip}/bags/nils/done", `{"version":1}`).status() == 409
    for bag in ["elsa", "family", "nils", "pool"] {
      expect mormor.post("{trip}/bags/{bag}/done", `{"version":2}`).status() == 204
    }

    expect family.parent.get(trip).json_at("to_do") == `{"add":[],"remove":[]}`
  })
}

test "after any changes and check marks, doing what's left makes every bag right" (
  steps: [Step; 16],
) with scenarios {
  set_time_limit(120s)
  with_server(() => {
    family = sportlov_family()
    trip = family.save(sportlov_trip)
    (mormor, _) = family.add_member("mormor", "helper")
    packing_day.play(family, mormor, trip, steps)
  })
}

// Each run has a different fault: a crash, a power loss, a full disk or a failed sync.
test "whatever fails, a check mark that was acknowledged is kept" with scenarios {
  with_server(() => {
    family = sportlov_family()
    trip = family.save(sportlov_trip)
    wanted = ["elsa socks elsa", "family sled", "nils diapers nils"]
    replies =
      simulate(() => tasks.map_index(3, at => check_off(family.parent, trip, wanted[at], 1)))
    list = family.parent.get(trip)
    for at, reply in replies {
      if reply.end is :status(204) { expect list.int_at("bags.{at}.lines.0.packed") == 1 }
    }
  })
}

test "the destinations can only have what the family owns, each thing once" with scenarios {
  with_server(() => {
    family = cabin_family()
    Family { parent, home } = family
    before = family.setup()
    expect before.json_at("destinations.preschool") == nils_preschool

    sled = `{"item":"sled","count":1}`
    for (key, things, message) in [
      ("preschool", `{"item":"sled","count":2}`, "3 of the household's `sled`, out of 2 in all"),
      ("cabin", `{"item":"towel","person":"nils","count":1}`, "`nils`'s `towel`, out of 0 in all"),
      ("cabin", `{"item":"skis","count":0}`, "destination `cabin`: there's no item `skis`"),
      ("cabin", `{"item":"socks","person":"bo","count":0}`, "there's no person `bo`"),
      ("cabin", "{sled},{sled}", "it lists the household's `sled` twice"),
    ] {
      refused = parent.put("{home}/destinations/{key}", `{"name":"It","things":[` + things + "]}")
      expect refused.status() == 422 and refused.text_at("message").ends_with(message)
    }

    fewer = `{"name":"Diapers","kind":"used_up","owned_by":{"nils":29}}`
    expect parent.put("{home}/items/diapers", fewer).status() == 422
    expect family.setup().body == before.body

    family.define("destinations/preschool", nils_preschool.replace("]", ",{sled}]"))
    expect parent.delete("{home}/people/nils").status() == 204
    expect family.setup().json_at("destinations.preschool.things") == "[{sled}]"

    for path in ["templates/snow", "items/sled", "destinations/cabin"] {
      expect parent.delete("{home}/{path}").status() == 204
    }

    expect family.setup().json_at("destinations")
      == `{"preschool":{"name":"Preschool","things":[]}}`
    expect parent.delete("{home}/destinations/cabin").status() == 404
  })
}

test "a household can have 20 destinations and no more" with scenarios {
  with_server(() => {
    family = cabin_family()
    for at in 2..20 { family.define("destinations/d{at}", `{"name":"Empty"}`) }
    expect family.parent.put("{family.home}/destinations/more", `{"name":"More"}`).status() == 422
    family.keep_diapers(:nils, "preschool", 50)
  })
}

test "the sled at the cabin is missing at home, until the cabin is removed" with scenarios {
  with_server(() => {
    family = cabin_family()
    trip = family.save(trip_json("elsa nils", 1, 1, "snow"))
    list = family.parent.get(trip)
    expect lines_of(list) == "sled: 0 there + 2"
    expect list.json_at("bags.0.lines.0.supply") == `{"own":0,"from_household":1,"missing":1}`
    expect list.json_at("missing")
      == `[{"bag":"family","item":"sled","name":"Sled","count":1,"kept_at":["cabin"]}]`

    expect family.parent.delete("{family.home}/destinations/cabin").status() == 204
    after = family.parent.get(trip)
    expect after.json_at("missing") == "[]" and after.json_at("is_out_of_date") == "false"
  })
}

test "what's missing is kept wherever there's one of the person's own or the household's"
    with scenarios {
  with_server(() => {
    family = cabin_family()
    family.define(
      "items/towel",
      `{"name":"Towel","kind":"reusable","owned":1,"owned_by":{"elsa":1,"nils":1}}`,
    )
    for (key, person, count) in [("pool", "elsa", 1), ("beach", "nils", 1), ("attic", "elsa", 0)] {
      towels = json.object().put("item", "towel").put("person", person).put("count", count).finish()
      family.define("destinations/{key}", `{"name":"It","things":[` + towels + "]}")
    }

    list = family.parent.get(family.save(trip_json("elsa nils", 1, 1, "swim")))
    expect things_at(list, "missing") == "1 towel in elsa, 1 towel in nils"
    expect list.json_at("missing.0.kept_at") == `["cabin","pool"]`
    expect list.json_at("missing.1.kept_at") == `["beach","cabin"]`
  })
}

test "what's already at the cabin isn't packed" with scenarios {
  with_server(() => {
    family = cabin_family()
    more = to_cabin + `,"laundry":{"every_days":3}`
    trip = family.save(trip_json("elsa", 1, 7, "snow clothes", more))
    list = family.parent.get(trip)
    expect lines_of(list) == "socks: 2 there + 1, sled: 1 there + 0"
    expect list.text_at("bags.1.name") == "family" and list.json_at("bags.1.is_done") == "true"
    expect list.text_at("bags.0.lines.0.why.reasons.0.counted") == "3"
    expect list.json_at("bags.0.lines.0.supply") == `{"own":1,"from_household":0,"missing":0}`
    expect things_at(list, "to_do.add") == "1 socks in elsa"

    changed = family.parent.patch(trip, `{"destination":null}`)
    expect things_at(changed, "changes.add") == "1 sled in family, 2 socks in elsa"
    expect lines_of(changed) == "socks: 0 there + 3, sled: 0 there + 1"
  })
}

test "someone's own at home comes before the household's at the cabin" with scenarios {
  with_server(() => {
    family = cabin_family()
    trip = family.save(trip_json("elsa nils", 1, 1, "swim", to_cabin))
    list = family.parent.get(trip)
    expect lines_of(list) == "towel: 0 there + 1, towel: 1 there + 0"
    expect list.int_at("bags.0.lines.0.supply.own") == 1 and list.json_at("missing") == "[]"

    family.define("items/towel", `{"name":"Towel","kind":"reusable","owned":1}`)
    expect family.is_out_of_date(trip)
    refreshed = family.parent.post("{trip}/refresh", "")
    expect lines_of(refreshed) == "towel: 1 there + 0, towel: 0 there + 1"
    expect things_at(refreshed, "missing") == "1 towel in nils"
    expect refreshed.json_at("missing.0.kept_at") == "[]"
  })
}

test "editing a destination changes a list only when a parent refreshes it" with scenarios {
  with_server(() => {
    family = cabin_family()
    trip = family.save(week_for("nils", 1, to_preschool))
    family.keep_diapers(:nils, "preschool", 5)
    expect family.lines(trip) == "diapers: 20 there + 0" and family.is_out_of_date(trip)
    expect lines_of(family.parent.post("{trip}/refresh", "")) == "diapers: 5 there + 15"

    expect family.parent.delete("{family.home}/destinations/preschool").status() == 204
    expect family.lines(trip) == "diapers: 5 there + 15" and family.is_out_of_date(trip)
    expect family.parent.post("{trip}/refresh", "").status() == 422
  })
}

test "a list is out of date if it would count on someone else's there" with scenarios {
  with_server(() => {
    family = cabin_family()
    trip = family.save(trip_json("elsa", 1, 1, "swim", to_cabin))
    family.define("items/towel", `{"name":"Towel","kind":"reusable","owned":1}`)
    expect family.parent.post("{trip}/refresh", "").int_at("version") == 2

    family.define(
      "items/towel",
      `{"name":"Towel","kind":"reusable","owned":1,"owned_by":{"elsa":1}}`,
    )
    family.define(
      "destinations/cabin",
      `{"name":"Cabin","things":[{"item":"towel","person":"elsa","count":1}]}`,
    )
    expect family.lines(trip) == "towel: 1 there + 0" and family.is_out_of_date(trip)
    refreshed = family.parent.post("{trip}/refresh", "")
    expect lines_of(refreshed) == "towel: 1 there + 0" and refreshed.int_at("version") == 2
    expect not family.is_out_of_date(trip)
  })
}

test "a trip to an unknown destination isn't saved" with scenarios {
  with_server(() => {
    Family { parent, home } = cabin_family()
    refused =
      parent.post("{home}/trips", week_for("nils", 1, to_preschool).replace("preschool", "moon"))
    expect refused.status() == 422 and refused.text_at("message") == "there's no destination `moon`"
    expect parent.get("{home}/trips").int_at("trips.size") == 0
  })
}

test "checking off a bag leaves no mark on a line that's all there" with scenarios {
  was_packed = each(0, 1)
  with_server(() => {
    family = cabin_family()
    trip = family.save(trip_json("elsa", 1, 1, "snow", to_cabin))
    expect check_off(family.parent, trip, "family sled", was_packed).status() == 204
    expect family.parent.post("{trip}/bags/family/done", `{"version":1}`).status() == 204
    expect not family.parent.get(trip).contains("checked_by")
    expect family.parent.patch(trip, `{"templates":[]}`).json_at("bags") == "[]"
  })
}

test "a list's version rises when a line that's all there changes bags, goes or comes"
    with scenarios {
  with_server(() => {
    family = cabin_family()
    trip = family.save(trip_json("elsa", 1, 1, "snow", to_cabin))
    for at, patch in [`{"bags":[{"name":"car"}]}`, `{"templates":[]}`, `{"templates":["snow"]}`] {
      changed = family.parent.patch(trip, patch)
      expect changed.json_at("changes") == `{"add":[],"remove":[]}`
      expect changed.int_at("version") == at + 2
    }
  })
}

test "diapers are held for one week, until it's deleted" with scenarios {
  with_server(() => {
    family = cabin_family()
    a = family.save(week_for("nils", 1, to_preschool))
    b = family.save(week_for("nils", 8, to_preschool))
    expect [a, b].map(it => family.lines(it)) == ["diapers: 20 there + 0", "diapers: 10 there + 10"]
    expect family.parent.get(b).int_at("bags.0.lines.0.supply.own") == 10
    expect not family.is_out_of_date(a) and not family.is_out_of_date(b)

    expect check_off(family.parent, b, "nils diapers nils", 10).status() == 204
    before = family.parent.get(b)
    expect family.parent.delete(a).status() == 204
    expect family.parent.get(b).json_at("bags") == before.json_at("bags")
      and family.is_out_of_date(b)

    refreshed = family.parent.post("{b}/refresh", "")
    expect lines_of(refreshed) == "diapers: 20 there + 0"
    expect refreshed.int_at("bags.0.lines.0.packed") == 10
    expect refreshed.int_at("version") > before.int_at("version")
    expect things_at(refreshed, "to_do.remove") == "10 diapers in nils"
  })
}

test "a sled is only held on its trip's days" with scenarios {
  with_server(() => {
    family = cabin_family()
    family.define("destinations/cabin", `{"name":"Cabin","things":[{"item":"sled","count":2}]}`)
    var trips = List<Text>()
    for (people, first, last, sleds, missing) in [
      ("elsa", 1, 3, "1 there + 0", ""),
      ("elsa", 5, 7, "1 there + 0", ""),
      ("elsa nils", 3, 5, "1 there + 1", "1 sled in family"),
      ("nils", 3, 3, "0 there + 1", "1 sled in family"),
      ("nils", 4, 4, "1 there + 0", ""),
    ] {
      trip = family.save(trip_json(people, first, last, "snow", to_cabin))
      list = family.parent.get(trip)
      expect lines_of(list) == "sled: {sleds}" and things_at(list, "missing") == missing
      trips.push(trip)
    }

    expect trips.all(trip => not family.is_out_of_date(trip))
  })
}

test "a hold lasts whatever the dates if its line or its item is used up" with scenarios {
  (was, now) = each(("used_up", "reusable"), ("reusable", "used_up"))
  with_server(() => {
    family = cabin_family()
    towel = `{"name":"Towel","kind":"KIND","owned":1}`
    family.define("items/towel", towel.replace("KIND", was))
    first = family.save(trip_json("nils", 1, 1, "swim", to_cabin))
    family.define("items/towel", towel.replace("KIND", now))
    second = family.save(trip_json("nils", 9, 9, "swim", to_cabin))
    expect [first, second].map(it => family.lines(it))
      == ["towel: 1 there + 0", "towel: 0 there + 1"]
  })
}

test "another household's trips hold nothing, though its destination has the same key"
    with scenarios {
  with_server(() => {
    for family in [cabin_family("erik"), cabin_family("neighbor")] {
      expect family.lines(family.save(week_for("nils", 1, to_preschool))) == "diapers: 20 there + 0"
    }
  })
}

test "two parents who save at once aren't promised the same diapers" with scenarios {
  with_server(() => {
    family = cabin_family()
    (anna, _) = family.add_member("anna", "parent")
    at_home = family.save(trip_json("nils", 15, 19, "care"))
    replies = simulate(only: [], () => tasks.map_index(3, at => match at {
      0 => family.parent.post("{family.home}/trips", week_for("nils", 1, to_preschool))
      1 => anna.post("{family.home}/trips", week_for("nils", 8, to_preschool))
      else => anna.patch(at_home, `{"destination":"preschool"}`)
    }))

    expect replies.map(reply => reply.int_at("bags.0.lines.0.already_there")).sorted()
      == [0, 10, 20]
    for reply in replies {
      expect not family.is_out_of_date("{family.home}/trips/{reply.text_at("id")}")
    }
  })
}

test "each week at preschool uses up its diapers once" with scenarios {
  with_server(() => {
    family = cabin_family()
    Family { parent, home } = family
    (mormor, _) = family.add_member("mormor", "helper")
    a = family.save(week_for("nils", 1, to_preschool))
    b = family.save(week_for("nils", 8, to_preschool))
    c = family.save(week_for("nils", 15, to_preschool))
    expect family.lines(c) == "diapers: 0 there + 20" and parent.get(c).json_at("missing") == "[]"

    expect mormor.post("{a}/finish", "").status() == 403
    expect family.finish(a).status() == 200 and family.diaper_counts(:nils) == (10, 30)
    expect not family.is_out_of_date(b) and not family.is_out_of_date(c)

    expect check_off(mormor, b, "nils diapers nils", 7).status() == 204
    finished = family.finish(b)
    expect family.diaper_counts(:nils) == (0, 10)
    expect parent.get(c).json_at("bags.0.lines.0.supply")
      == `{"own":10,"from_household":0,"missing":10}`

    expect finished.json_at("is_finished") == "true"
      and finished.json_at("is_out_of_date") == "false"
    expect lines_of(finished) == "diapers: 10 there + 10"
      and finished.int_at("bags.0.lines.0.packed") == 7
    expect not finished.contains("supply") and finished.json_at("missing") == "[]"
    page = mormor.get("{home}/trips")
    expect [0, 1, 2].map(at => page.json_at("trips.{at}.is_finished")) == ["false", "true", "true"]

    for refused in [
      family.finish(b),
      parent.post("{b}/refresh", ""),
      parent.patch(b, `{"name":"Renamed"}`),
      parent.put(b, week_for("nils", 8, to_preschool)),
      check_off(mormor, b, "nils diapers nils", 10),
      mormor.post("{b}/bags/nils/done", `{"version":1}`),
    ] {
      expect refused.status() == 409 and refused.text_at("error") == "finished"
    }

    expect parent.get(b).body == finished.body and family.diaper_counts(:nils) == (0, 10)
    expect parent.delete(b).status() == 204 and family.diaper_counts(:nils) == (0, 10)
    scenarios.kill()
    scenarios.start([])
    expect family.diaper_counts(:nils) == (0, 10) and family.finish(a).status() == 409
    expect family.finish(c).status() == 200 and family.diaper_counts(:nils) == (0, 0)
  })
}

test "a list that's out of date uses up what's still there, and the rest from home" with scenarios {
  with_server(() => {
    family = cabin_family()
    a = family.save(week_for("nils", 1, to_preschool))
    b = family.save(week_for("nils", 8, to_preschool))
    family.keep_diapers(:nils, "preschool", 5)
    expect family.finish(a).status() == 200 and family.diaper_counts(:nils) == (0, 30)

    expect family.parent.delete("{family.home}/destinations/preschool").status() == 204
    expect family.finish(b).status() == 200
    expect family.setup().int_at("items.diapers.owned_by.nils") == 10
  })
}

test "finishing finds diapers that have moved to preschool, unless they're held" with scenarios {
  with_server(() => {
    family = elsas_family(diapers: 12)
    family.define("destinations/preschool", `{"name":"Preschool"}`)
    this_week = family.save(week_for("elsa", 1, to_preschool))
    expect family.lines(this_week) == "diapers: 0 there + 10"
    family.keep_diapers(:household, "preschool", 10)
    expect family.finish(this_week).status() == 200 and family.diaper_counts(:household) == (2, 2)
    expect family.reopen(this_week).status() == 200 and family.diaper_counts(:household) == (10, 12)

    next_week = family.save(week_for("elsa", 8, to_preschool))
    expect family.lines(next_week) == "diapers: 10 there + 0"
    expect family.finish(this_week).status() == 200 and family.diaper_counts(:household) == (10, 10)
    expect not family.is_out_of_date(next_week)
  })
}

test "finishing finds diapers that have moved home, but not to another destination" with scenarios {
  with_server(() => {
    family = elsas_family(diapers: 12)
    family.keep_diapers(:household, "preschool", 10)
    trip = family.save(week_for("elsa", 1, to_preschool))
    expect family.lines(trip) == "diapers: 10 there + 0"
    family.keep_diapers(:household, "preschool", 4)
    expect family.finish(trip).status() == 200 and family.diaper_counts(:household) == (0, 2)
    expect family.reopen(trip).status() == 200 and family.diaper_counts(:household) == (4, 12)

    expect family.parent.delete("{family.home}/destinations/preschool").status() == 204
    expect family.finish(trip).status() == 200 and family.diapers_owned(:household) == 2
    expect family.reopen(trip).status() == 200 and family.diapers_owned(:household) == 12

    family.keep_diapers(:household, "cabin", 7)
    expect family.finish(trip).status() == 200 and family.diapers_owned(:household) == 7
  })
}

test "a finished trip leaves the other kinds where they were, and holds none of them"
    with scenarios {
  with_server(() => {
    family = cabin_family()
    weekend = trip_json("elsa nils", 1, 3, "snow swim clothes", to_cabin)
    (trip, before) = (family.save(weekend), family.setup().body)
    finished = family.finish(trip)
    expect family.setup().body == before
    expect family.lines(family.save(weekend)) == lines_of(finished)
  })
}

test "finishing goes by the kind that the item has that day" with scenarios {
  (was, now, left) = each(("used_up", "washable", 10), ("washable", "used_up", 0))
  with_server(() => {
    family = elsas_family(diapers: 10, kind: was)
    trip = family.save(week_for("elsa", 1))
    family.set_household_diapers(10, now)
    expect family.finish(trip).status() == 200 and family.diapers_owned(:household) == left
    expect family.reopen(trip).status() == 200 and family.diapers_owned(:household) == 10
  })
}

test "a trip can be finished after its person or its item is removed" with scenarios {
  with_server(() => {
    family = cabin_family()
    Family { parent, home } = family
    family.define(
      "items/diapers",
      `{"name":"Diapers","kind":"used_up","owned":28,"owned_by":{"nils":30}}`,
    )
    a = family.save(week_for("nils", 1, to_preschool))
    b = family.save(week_for("nils", 8, to_preschool))
    c = family.save(week_for("nils", 15, to_preschool))
    expect parent.delete("{home}/people/nils").status() == 204
    expect family.finish(a).status() == 200 and family.setup().int_at("items.diapers.owned") == 8
    expect family.finish(b).status() == 200 and family.setup().int_at("items.diapers.owned") == 0
    expect family.setup().json_at("items.diapers.owned_by") == "\{\}"

    for path in ["templates/care", "items/diapers"] {
      expect parent.delete("{home}/{path}").status() == 204
    }

    expect family.finish(c).status() == 200 and not family.setup().contains("diapers")
  })
}

test "two parents who finish a trip at once use its diapers up once" with scenarios {
  with_server(() => {
    family = cabin_family()
    (anna, _) = family.add_member("anna", "parent")
    (parents, trip) = ([family.parent, anna], family.save(week_for("nils", 1, to_preschool)))
    statuses = simulate(
      only: [],
      () => tasks.map_index(2, at => parents[at].post("{trip}/finish", "").status()),
    )
    expect statuses.sorted() == [200, 409] and family.diaper_counts(:nils) == (10, 30)
  })
}

test "whatever fails, a trip is finished just if its diapers are gone" with scenarios {
  with_server(() => {
    family = cabin_family()
    trip = family.save(week_for("nils", 1, to_preschool))
    reply = simulate(() => family.finish(trip))
    is_finished = family.parent.get(trip).json_at("is_finished") == "true"
    expect family.diaper_counts(:nils) == if is_finished { (10, 30) } else { (30, 50) }
    if reply.end is :status(200) { expect is_finished }
  })
}

fn socks_a_day(count: Int) -> Text {
  `{"name":"Clothes","rules":[{"item":"socks","quantity":COUNT,"per":["person","day"]}]}`.replace(
    "COUNT",
    "{count}",
  )
}

// Elsa's trip has 3 of socks and a towel, and Mormor has packed 2 of the socks. Returns Mormor, the
// trip's path, and how it looked just before it was finished.
fn finish_by_mistake() -> (Family, TestClient, Text, Text) {
  family = Family()
  family.define_all([
    ("people/elsa", `{"name":"Elsa"}`),
    ("items/towel", `{"name":"Towel","kind":"reusable","owned":1}`),
    ("items/socks", `{"name":"Socks","kind":"washable","owned_by":{"elsa":6}}`),
    ("templates/swim", `{"name":"Swim","rules":[{"item":"towel","per":["person"]}]}`),
  ])

  family.define("templates/clothes", socks_a_day(1))
  (mormor, _) = family.add_member("mormor", "helper")
  trip = family.save(trip_json("elsa", 1, 3, "swim clothes"))
  expect check_off(mormor, trip, "elsa socks elsa", 2).status() == 204
  before = family.parent.get(trip).body
  wait(1h)
  expect family.finish(trip).status() == 200
  (family, mormor, trip, before)
}

const socks_line = "bags.0.lines.0"

test "a reopened trip is as it was, and can be checked off, changed and deleted" with scenarios {
  with_server(() => {
    (family, mormor, trip, before) = finish_by_mistake()
    reopened = family.reopen(trip)
    expect reopened.status() == 200 and reopened.body == before and not reopened.contains("changes")
    expect ["is_finished", "is_out_of_date", "version"].map(it => reopened.json_at(it))
      == ["false", "false", "1"]
    expect ["quantity", "supply.own", "packed"].map(it => reopened.int_at("{socks_line}.{it}"))
      == [3, 3, 2]
    expect reopened.text_at("{socks_line}.checked_by") == "mormor"
    expect reopened.int_at("bags.0.lines.1.supply.from_household") == 1
    expect things_at(reopened, "to_do.add") == "1 socks in elsa, 1 towel in elsa"
    expect mormor.get("{family.home}/trips").json_at("trips.0.is_finished") == "false"

    expect mormor.post("{trip}/bags/elsa/done", `{"version":1}`).status() == 204
    expect mormor.get(trip).json_at("bags.0.is_done") == "true"
    longer = family.parent.patch(trip, `{"end":"2027-03-04"}`)
    expect longer.int_at("version") == 2 and things_at(longer, "to_do.add") == "1 socks in elsa"
    expect family.parent.delete(trip).status() == 204
  })
}

test "only a parent can reopen a trip, and only a finished one" with scenarios {
  with_server(() => {
    (family, mormor, trip, before) = finish_by_mistake()
    finished = mormor.get(trip).body
    expect mormor.post("{trip}/reopen", "").status() == 403
    expect sign_up("neighbor").post("{trip}/reopen", "").status() == 404
    expect family.reopen("{family.home}/trips/unknown").status() == 404
    expect mormor.get(trip).body == finished

    expect family.reopen(trip).status() == 200
    again = family.reopen(trip)
    expect again.status() == 409 and again.text_at("error") == "not_finished"
    expect mormor.get(trip).body == before
  })
}

test "reopening doesn't work the list out afresh" with scenarios {
  with_server(() => {
    (family, _, trip, _) = finish_by_mistake()
    family.define("templates/clothes", socks_a_day(2))
    counts = ["version", "{socks_line}.quantity", "{socks_line}.packed"]
    reopened = family.reopen(trip)
    expect counts.map(it => reopened.int_at(it)) == [1, 3, 2]
    expect reopened.json_at("is_out_of_date") == "true"

    refreshed = family.parent.post("{trip}/refresh", "")
    expect counts.map(it => refreshed.int_at(it)) == [2, 6, 2]
    expect things_at(refreshed, "to_do.add") == "4 socks in elsa, 1 towel in elsa"
  })
}

test "a reopened trip is compared with what's at home today" with scenarios {
  with_server(() => {
    (family, _, trip, _) = finish_by_mistake()
    family.define("items/socks", `{"name":"Socks","kind":"washable","owned_by":{"elsa":1}}`)
    reopened = family.reopen(trip)
    expect reopened.json_at("is_out_of_date") == "false"
    expect reopened.int_at("{socks_line}.supply.own") == 1
    expect things_at(reopened, "missing") == "2 socks in elsa"
    expect reopened.json_at("missing.0.kept_at") == "[]"
  })
}

test "a trip can be reopened though it would be refused as a new one" with scenarios {
  with_server(() => {
    (family, _, trip, _) = finish_by_mistake()
    expect family.parent.delete("{family.home}/people/elsa").status() == 204
    reopened = family.reopen(trip)
    expect reopened.status() == 200 and reopened.json_at("is_out_of_date") == "true"
    expect lines_of(reopened) == "socks: 0 there + 3, towel: 0 there + 1"
    expect reopened.int_at("{socks_line}.packed") == 2
    expect family.parent.post("{trip}/refresh", "").status() == 422
  })
}

test "a trip can be reopened again, on any date and after a restart" with scenarios {
  with_server(() => {
    (family, mormor, trip, before) = finish_by_mistake()
    expect family.reopen(trip).status() == 200
    scenarios.kill()
    scenarios.start([])
    expect mormor.get(trip).body == before

    expect family.finish(trip).status() == 200
    expect check_off(mormor, trip, "elsa socks elsa", 3).status() == 409
    wait(day * 5)
    expect family.reopen(trip).body == before
  })
}

test "a week uses up its diapers once, however often it's reopened" with scenarios {
  with_server(() => {
    family = cabin_family()
    this_week = family.save(week_for("nils", 1, to_preschool))
    next_week = family.save(week_for("nils", 8, to_preschool))
    pages = ["{family.home}/setup", this_week, next_week]
    before = pages.map(page => family.parent.get(page).body)
    for _ in 0..3 {
      expect family.finish(next_week).status() == 200 and family.diaper_counts(:nils) == (20, 30)
      scenarios.kill()
      scenarios.start([])
      expect family.reopen(next_week).status() == 200 and family.reopen(next_week).status() == 409
      expect pages.map(page => family.parent.get(page).body) == before
    }

    expect family.finish(this_week).status() == 200 and family.diaper_counts(:nils) == (10, 30)
    expect family.finish(next_week).status() == 200 and family.diaper_counts(:nils) == (0, 10)
  })
}

test "reopening adds only what was really taken to today's counts" with scenarios {
  with_server(() => {
    family = cabin_family()
    trip = family.save(week_for("nils", 1, to_preschool))
    family.keep_diapers(:nils, "preschool", 5)
    expect family.finish(trip).status() == 200 and family.diaper_counts(:nils) == (0, 30)
    family.keep_diapers(:nils, "preschool", 12)
    expect family.reopen(trip).json_at("is_out_of_date") == "true"
      and family.diaper_counts(:nils) == (17, 50)
  })
}

test "reopening is refused while there's no room to give the diapers back" with scenarios {
  with_server(() => {
    family = cabin_family()
    trip = family.save(week_for("nils", 1, to_preschool))
    expect family.finish(trip).status() == 200
    item = `{"name":"Diapers","kind":"used_up","owned_by":{"nils":COUNT}}`
    family.define("items/diapers", item.replace("COUNT", "99981"))
    refused = family.reopen(trip)
    expect refused.status() == 409 and refused.text_at("error") == "too_many"
    expect refused.contains("20 more of `nils`'s `diapers`")
      and family.diaper_counts(:nils) == (10, 99_981)

    family.define("items/diapers", item.replace("COUNT", "99980"))
    expect family.reopen(trip).status() == 200 and family.diaper_counts(:nils) == (30, 100_000)
  })
}

test "reopening doesn't bring back diapers that a later week went short of" with scenarios {
  with_server(() => {
    family = elsas_family(diapers: 12)
    this_week = family.save(week_for("elsa", 1))
    next_week = family.save(week_for("elsa", 8))
    for trip in [next_week, this_week] { expect family.finish(trip).status() == 200 }
    finished = family.parent.get(next_week).body
    for _ in 0..2 {
      expect is_stopped_by(family.reopen(next_week), this_week)
      expect family.parent.get(next_week).body == finished and family.diapers_owned(:household) == 0
      scenarios.kill()
      scenarios.start([])
    }

    expect family.reopen(this_week).status() == 200 and family.diapers_owned(:household) == 2
    expect family.reopen(next_week).status() == 200 and family.diapers_owned(:household) == 12
    expect family.finish(this_week).status() == 200 and family.diapers_owned(:household) == 2
    expect family.parent.get(next_week).json_at("bags.0.lines.0.supply")
      == `{"own":0,"from_household":2,"missing":8}`
  })
}

test "a later week only stops a reopening if it went short, and until it's deleted" with scenarios {
  with_server(() => {
    family = elsas_family(diapers: 30)
    this_week = family.save(week_for("elsa", 1))
    next_week = family.save(week_for("elsa", 8))
    for trip in [next_week, this_week] { expect family.finish(trip).status() == 200 }
    expect family.diapers_owned(:household) == 10 and family.reopen(next_week).status() == 200
    expect family.diapers_owned(:household) == 20 and family.reopen(this_week).status() == 200

    family.set_household_diapers(12)
    for trip in [this_week, next_week] { expect family.finish(trip).status() == 200 }
    expect family.diapers_owned(:household) == 0
      and is_stopped_by(family.reopen(this_week), next_week)
    family.set_household_diapers(50)
    expect is_stopped_by(family.reopen(this_week), next_week)
    expect family.parent.delete(next_week).status() == 204
    expect family.reopen(this_week).status() == 200 and family.diapers_owned(:household) == 60
  })
}

test "a refused reopening names the last week to go short, whatever the clock says" with scenarios {
  with_server(() => {
    family = elsas_family(diapers: 12)
    a = family.save(week_for("elsa", 1))
    b = family.save(week_for("elsa", 8))
    c = family.save(week_for("elsa", 15))
    for trip in [a, c, b] {
      expect family.finish(trip).status() == 200
      scenarios.move_clock(-1h)
    }

    expect [a, c].all(trip => is_stopped_by(family.reopen(trip), b))
    expect family.reopen(b).status() == 200 and is_stopped_by(family.reopen(a), c)
    expect [c, a].all(trip => family.reopen(trip).status() == 200)
      and family.diapers_owned(:household) == 12
  })
}

test "a week that's reopened as another is finished leaves the 2 diapers, or is refused"
    with scenarios {
  with_server(() => {
    family = elsas_family(diapers: 12)
    (anna, _) = family.add_member("anna", "parent")
    this_week = family.save(week_for("elsa", 1))
    next_week = family.save(week_for("elsa", 8))
    expect family.finish(next_week).status() == 200
    replies = simulate(only: [], () => tasks.map_index(2, at => match at {
      0 => family.reopen(next_week)
      else => anna.post("{this_week}/finish", "")
    }))

    expect replies[1].status() == 200
    expect if replies[0].status() == 200 {
      family.diapers_owned(:household) == 2
    } else {
      is_stopped_by(replies[0], this_week) and family.diapers_owned(:household) == 0
    }
  })
}

test "a reopened trip isn't promised the sled that another has counted on since" with scenarios {
  with_server(() => {
    family = cabin_family()
    weekend = trip_json("elsa", 1, 3, "snow", to_cabin)
    first = family.save(weekend)
    expect family.finish(first).status() == 200
    second = family.save(weekend)
    expect family.reopen(first).json_at("is_out_of_date") == "true"
      and family.is_out_of_date(second)
    expect [first, second].all(trip => family.lines(trip) == "sled: 1 there + 0")

    expect lines_of(family.parent.post("{first}/refresh", "")) == "sled: 0 there + 1"
    expect not family.is_out_of_date(first) and not family.is_out_of_date(second)
  })
}

test "a trip that's reopened as another is saved says whether it's out of date" with scenarios {
  with_server(() => {
    family = cabin_family()
    weekend = trip_json("elsa", 1, 3, "snow", to_cabin)
    first = family.save(weekend)
    expect family.finish(first).status() == 200
    calls = [("{first}/reopen", ""), ("{family.home}/trips", weekend)]
    replies = simulate(
      only: [],
      () => tasks.map_index(2, at => family.parent.post(calls[at].0, calls[at].1)),
    )

    // The new trip only gets the sled if it was saved first.
    has_sled = lines_of(replies[1]) == "sled: 1 there + 0"
    expect replies[0].json_at("is_out_of_date") == "{has_sled}"
      and family.is_out_of_date(first) == has_sled
  })
}

test "a repeat of a reopening gets its first reply, and reopens nothing" with scenarios {
  with_server(() => {
    family = cabin_family()
    trip = family.save(week_for("nils", 1, to_preschool))
    expect family.finish(trip).status() == 200
    retrying = Family {
      ..family,
      parent: family.parent.with_header("idempotency-key", "only-once"),
    }

    first = retrying.reopen(trip)
    expect first.status() == 200 and retrying.reopen(trip).body == first.body
    expect family.finish(trip).status() == 200
    expect retrying.reopen(trip).body == first.body and family.diaper_counts(:nils) == (10, 30)
  })
}

test "two parents who reopen a trip at once get its diapers back once" with scenarios {
  with_server(() => {
    family = cabin_family()
    (anna, _) = family.add_member("anna", "parent")
    (parents, trip) = ([family.parent, anna], family.save(week_for("nils", 1, to_preschool)))
    expect family.finish(trip).status() == 200
    statuses = simulate(
      only: [],
      () => tasks.map_index(2, at => parents[at].post("{trip}/reopen", "").status()),
    )
    expect statuses.sorted() == [200, 409] and family.diaper_counts(:nils) == (30, 50)
  })
}

test "whatever fails, a trip is reopened just if its diapers are back" with scenarios {
  with_server(() => {
    family = cabin_family()
    trip = family.save(week_for("nils", 1, to_preschool))
    expect family.finish(trip).status() == 200
    reply = simulate(() => family.reopen(trip))
    is_finished = family.parent.get(trip).json_at("is_finished") == "true"
    expect family.diaper_counts(:nils) == if is_finished { (10, 30) } else { (30, 50) }
    if reply.end is :status(200) { expect not is_finished }
  })
}

type Stocked = Int where 0 <= it <= 24
type Outing = Int where 0 <= it < 4

// This knows nothing of when a reopening is refused.
test "however trips are finished and reopened, we own just what the finished ones leave" (
  stocked: Stocked,
  toggled: [Outing; 16],
) with scenarios {
  with_server(() => {
    family = elsas_family(diapers: stocked)
    days = [5, 5, 3, 1]
    trips = days.map(count => family.save(trip_json("elsa", 1, count, "care")))
    var finished = Set<Int>()
    for at in toggled {
      if not finished.has(at) {
        expect family.finish(trips[at]).status() == 200
        finished.add(at)
      } else {
        reply = family.reopen(trips[at])
        if reply.status() == 200 {
          finished.retain(other => other != at)
        } else {
          expect finished.any(other => other != at and is_stopped_by(reply, trips[other]))
        }
      }

      expect family.diapers_owned(:household)
        == max(stocked - finished.keys().sum(it => 2 * days[it]), 0)
    }
  })
}

test "a season of trips goes as a slow model says, with nothing promised twice" (drawn: Season)
    with scenarios {
  set_time_limit(120s)
  with_server(() => season.play(Family(), drawn))
}

test "trips whose things have moved are finished as the season's model says" (drawn: Recounts)
    with scenarios {
  set_time_limit(120s)
  with_server(() => season.play_recounts(Family(), drawn))
}

fn family_with_few_words() -> Family {
  family = Family()
  family.define_all([
    ("people/a", `{"name":"a"}`),
    ("items/a", `{"name":"a","kind":"shared"}`),
    ("templates/a", `{"name":"a","rules":[{"item":"a"}]}`),
    ("destinations/a", `{"name":"a"}`),
  ])

  family
}

const trip_with_few_words = `{"name":"a","start":"2027-03-01","people":["a"],"templates":["a"]}`

// The outsiders try each word of the scene in each part of each path, so the scene has few words.
test "nobody else can tell that a household has a trip" with scenarios {
  set_time_limit(5m)
  two_worlds.run(with_server, worlds => {
    (family, neighbor) = (family_with_few_words(), Family("neighbor").parent)
    _ = worlds.secretly(
      owner: family.parent,
      outsiders: [neighbor, anonymous()],
      () => family.parent.post("{family.home}/trips", trip_with_few_words),
    )
  })
}

test "nobody else can tell what a household has packed, or that its list has changed"
    with scenarios {
  set_time_limit(5m)
  two_worlds.run(with_server, worlds => {
    (family, neighbor) = (family_with_few_words(), sign_up("neighbor"))
    trip = family.save(trip_with_few_words)
    _ = worlds.secretly(owner: family.parent, outsiders: [neighbor], () => {
      expect check_off(family.parent, trip, "family a", 1).status() == 204
      family.parent.patch(trip, `{"templates":[]}`)
    })

    expect neighbor.post("{trip}/bags/family/done", `{"version":1}`).status() == 404
  })
}

test "a helper can't tell that there's an invitation, or a definition that no trip uses"
    with scenarios {
  set_time_limit(5m)

  // The outsider is given the scene's words, and an invitation's code is meant to work for anyone.
  two_worlds.run(with_server, except: ["POST /invitations/accept"], worlds => {
    family = family_with_few_words()
    (mormor, _) = family.add_member("mormor", "helper")
    trip = family.save(trip_with_few_words)
    _ = worlds.secretly(owner: family.parent, outsiders: [mormor], () => {
      family.define("items/b", `{"name":"b","kind":"shared"}`)
      family.parent.post("{family.home}/invitations", `{"role":"parent"}`)
    })

    expect mormor.post("{trip}/bags/family/done", `{"version":1}`).status() == 204
  })
}

// These can be removed, and have each kind of value.
const unused_definitions: [(Str, Str)] = [
  ("person-fields/naps", `{"type":"flag","default":true}`),
  ("person-fields/size", `{"type":"choice","options":["s","m"],"default":"s"}`),
  ("trip-fields/by_car", `{"type":"flag","default":true}`),
  ("people/bo", `{"name":"Bo","fields":{"naps":true,"size":"m"}}`),
  ("items/kite", `{"name":"Kite","kind":"shared"}`),
  ("templates/fun", `{"name":"Fun","rules":[{"item":"sled","quantity":"1"}]}`),
  (
    "destinations/shed",
    `{"name":"Shed","things":[{"item":"diapers","count":3},{"item":"socks","person":"elsa","count":2}]}`,
  ),
]

// Creates one household. The tests that use this find each route by themselves.
fn set_up_customer(name: Str) -> Customer {
  (family, second_login) = (sportlov_family(name), log_in(name))
  Family { parent, home } = family
  (helper, _) = family.add_member("{name}_helper", "helper")
  (former, membership) = family.add_member("{name}_former", "parent")
  _ = family.invite("helper")
  family.define_all(unused_definitions)
  for (path, _) in reverse unused_definitions {
    expect parent.delete("{home}/{path}").status() == 204
  }

  family.define_all(unused_definitions)
  trip = family.save(sportlov_trip.replace("Sportlov", "{name}'s sportlov"))
  expect check_off(helper, trip, "pool towel elsa", 1).status() == 204
  expect parent.patch(trip, `{"destination":"shed"}`).status() == 200
  expect helper.post("{trip}/bags/elsa/done", `{"version":2}`).status() == 204
  expect parent.post("{trip}/finish", "").status() == 200
  expect parent.post("{trip}/reopen", "").status() == 200
  Customer {
    people: [parent, helper],
    refused: [
      (
        helper,
        "POST PUT PATCH DELETE /households/:household/* except /households/:household/trips/:trip/packed /households/:household/trips/:trip/bags/:bag/done",
      ),
      (helper, "GET /households/:household/setup"),
    ],
    leavers: [
      (second_login, second_login.new_request("POST", "/logout", "")),
      (former, parent.new_request("DELETE", membership, "")),
    ],
  }
}

// It has every optional field, and two of whatever there can be several of.
const fullest_trip = `
  {
    "name": "Fullest", "start": "2027-03-01", "end": "2027-03-04",
    "people": ["elsa", "nils"],
    "destination": "shed",
    "templates": ["cabin", "swim"],
    "fields": {"place": "cabin", "by_car": true},
    "weather": {"low": -8, "high": -2, "rain": true, "snow": true},
    "forecast": {
      "2027-03-02": {"low": -9, "high": -3, "rain": true, "snow": true},
      "2027-03-03": {"low": -7, "high": -1}
    },
    "laundry": {"dates": ["2027-03-02", "2027-03-03"], "every_days": 2, "drying_days": 1},
    "activities": [{
      "name": "Pool", "templates": ["swim", "basics"], "people": ["elsa", "nils"],
      "dates": ["2027-03-02", "2027-03-03"], "from": "10:00", "until": "12:00"
    }],
    "bags": [{
      "name": "pool", "people": ["elsa", "nils"], "items": ["socks", "diapers"],
      "categories": ["swim", "ski"]
    }]
  }
  `

// The access test can't guess values that fit a household's definitions, so this sends some.
fn set_up_with_every_field(name: Str) -> Customer {
  customer = set_up_customer(name)
  parent = customer.people[0]
  home = "/households/{parent.get("/households").text_at("households.0.id")}"
  Family { parent, home }.define_all([
    ("items/skis", `{"name":"Skis","kind":"reusable","category":"ski"}`),
    ("templates/snow", `{"name":"Snow","when":"weather.snow"}`),
    ("templates/both", `{"name":"Both","includes":["basics","swim"]}`),
  ])

  created = parent.post("{home}/trips", fullest_trip)
  trip = "{home}/trips/{created.text_at("id")}"
  expect parent.put(trip, fullest_trip).status() == 200
  expect parent.patch(trip, fullest_trip).status() == 200

  // Sending this flag in a PATCH too keeps the access test from finishing.
  flag = `{"name":"Drive","start":"2027-03-01","people":["elsa"],"fields":{"by_car":true}}`
  expect parent.post("{home}/trips", flag).status() == 201

  // Nor can it guess a password.
  expect delete_account(sign_up("{name}_gone")).status() == 204
  customer
}

test "each route keeps households apart" with scenarios {
  set_time_limit(5m)
  access_test.run(with_server, set_up_with_every_field, [
    :shared_input("POST /invitations/accept", "code"),
  ])
}

// The access test leaves out some cases of the values that can be a number, a flag or a text.
test "only a parent can send each kind of value" with scenarios {
  with_server(() => {
    family = sportlov_family()
    trip = family.save(sportlov_trip)
    (mormor, _) = family.add_member("mormor", "helper")
    neighbor = sportlov_family("neighbor").parent

    for (field_type, value, quantity) in [
      (`"number"`, "2.5", "2.5"),
      (`"flag"`, "true", `"if trip.it then 1 else 2"`),
      (`"choice","options":["s"]`, `"s"`, `"if trip.it == 's' then 1 else 2"`),
    ] {
      field = `{"type":` + field_type + `,"default":` + value + "}"
      fields = `"fields":{"it":` + value + "}"
      outing = `{"name":"Outing","start":"2027-03-01","people":["elsa"],` + fields + "}"
      rules = `"rules":[{"item":"sled","quantity":` + quantity + "}]"
      for (method, path, body, accepted) in [
        ("PUT", "{family.home}/person-fields/it", field, 204),
        ("PUT", "{family.home}/trip-fields/it", field, 204),
        ("PUT", "{family.home}/people/it", `{"name":"It",` + fields + "}", 204),
        ("PUT", "{family.home}/templates/it", `{"name":"It",` + rules + "}", 204),
        ("POST", "{family.home}/trips", outing, 201),
        ("PATCH", copy trip, "\{{fields}\}", 200),
        ("PUT", copy trip, outing, 200),
      ] {
        pages = ["{family.home}/setup", "{family.home}/trips", copy trip]
        before = pages.map(page => family.parent.get(page).body)
        for (client, refused) in [(anonymous(), 401), (neighbor, 404), (mormor, 403)] {
          expect client.call(method, path, body).status() == refused
        }

        expect pages.map(page => family.parent.get(page).body) == before
        expect family.parent.call(method, path, body).status() == accepted
      }

      for path in ["templates/it", "person-fields/it"] {
        expect family.parent.delete("{family.home}/{path}").status() == 204
      }
    }
  })
}

test "no sequence of requests breaks a rule" (seed: request_search.Seed) with scenarios {
  set_time_limit(20m)
  request_search.run(with_server, seed, set_up_customer)
}
