// Checking things off, also while the trip changes.
import tasks
import server/scenarios
import ../main { with_server }
import ./helpers/clients { check_off }
import ./helpers/families { sportlov_family, sportlov_trip }
import ./helpers/replies { things_at }

test "a helper checks things off, and sees what's left" with scenarios {
  with_server(() => {
    family = sportlov_family()
    trip = family.save(sportlov_trip)
    (mormor, membership) = family.add_member("mormor", "helper")
    for (line, count) in [("pool towel elsa", 1), ("nils diapers nils", 12), ("family sled", 2)] {
      expect check_off(mormor, trip, line, count).status() == 204
    }

    expect check_off(mormor, trip, "pool towel nils", 1).status() == 404
    expect check_off(mormor, trip, "pool towel elsa", -1).status() == 400

    list = mormor.get(trip)
    expect things_at(list, "to_do.add") == "8 diapers in nils, 4 socks in elsa, 4 socks in nils"
    expect things_at(list, "to_do.remove") == "1 sled in family"
    expect list.json_at("bags.3.is_done") == "true" and list.json_at("bags.1.is_done") == "false"
    expect list.text_at("bags.3.lines.0.checked_by") == "mormor"

    expect family.parent.delete(membership).status() == 204
    expect check_off(mormor, trip, "pool towel elsa", 0).status() == 404
    after = family.parent.get(trip)
    expect after.int_at("bags.3.lines.0.packed") == 1 and not after.contains("mormor")
  })
}

test "changing a trip keeps its check marks, and says what to add and remove" with scenarios {
  with_server(() => {
    family = sportlov_family()
    trip = family.save(sportlov_trip)
    for (line, count) in [("elsa socks elsa", 4), ("family sled", 1), ("nils diapers nils", 15)] {
      expect check_off(family.parent, trip, line, count).status() == 204
    }

    changed = family.parent.patch(
      trip,
      `{"end":"2027-03-05","weather":{"snow":false},"laundry":{"every_days":3}}`,
    )
    expect things_at(changed, "changes.add") == "5 diapers in nils"
    expect things_at(changed, "changes.remove")
      == "1 sled in family, 1 socks in elsa, 1 socks in nils"
    expect things_at(changed, "to_do.add") == "10 diapers in nils, 3 socks in nils, 1 towel in pool"
    expect things_at(changed, "to_do.remove") == "1 socks in elsa, 1 sled in family"

    // The sled is still in its bag, so it's still checked off when the snow comes back.
    restored = family.parent.put(trip, sportlov_trip)
    expect things_at(restored, "changes.add").contains("1 sled in family")
    expect things_at(restored, "to_do.add") == "5 diapers in nils, 4 socks in nils, 1 towel in pool"
    expect things_at(restored, "to_do.remove") == ""

    expect family.parent.patch(trip, `{"end":"2027-02-01"}`).status() == 422
    expect family.parent.get(trip).json_at("bags") == restored.json_at("bags")
  })
}

test "a packed thing that changes bags has to be moved" with scenarios {
  with_server(() => {
    family = sportlov_family()
    trip = family.save(sportlov_trip)
    expect check_off(family.parent, trip, "pool towel elsa", 1).status() == 204
    changed = family.parent.patch(trip, `{"bags":[]}`)
    expect things_at(changed, "to_do.remove") == "1 towel in pool"
    expect things_at(changed, "to_do.add").ends_with("1 towel in elsa")
    expect check_off(family.parent, trip, "pool towel elsa", 0).status() == 204
    expect family.parent.get(trip).int_at("bags.size") == 3
  })
}

test "no check mark is lost when people pack while the trip changes" with scenarios {
  with_server(() => {
    family = sportlov_family()
    trip = family.save(sportlov_trip)
    (mormor, _) = family.add_member("mormor", "helper")
    replies = simulate(only: [], () => tasks.map_index(4, at => match at {
      0 => check_off(mormor, trip, "elsa socks elsa", 4)
      1 => check_off(family.parent, trip, "nils socks nils", 4)
      2 => family.parent.patch(trip, `{"end":"2027-03-03"}`)
      else => family.parent.patch(trip, `{"weather":{"snow":false}}`)
    }))

    expect replies.map(reply => reply.status()) == [204, 204, 200, 200]
    list = family.parent.get(trip)
    expect things_at(list, "to_do.add") == "15 diapers in nils, 1 towel in pool"
    expect list.int_at("to_do.remove.size") == 2
  })
}

test "a whole bag can be checked off, but only against the current list" with scenarios {
  with_server(() => {
    family = sportlov_family()
    trip = family.save(sportlov_trip)
    (mormor, _) = family.add_member("mormor", "helper")
    expect family.parent.patch(trip, `{"name":"Renamed"}`).int_at("version") == 1
    for bag in ["nils", "family"] {
      expect mormor.post("{trip}/bags/{bag}/done", `{"version":1}`).status() == 204
    }

    expect mormor.post("{trip}/bags/attic/done", `{"version":1}`).status() == 404
    expect things_at(family.parent.get(trip), "to_do.add") == "4 socks in elsa, 1 towel in pool"

    expect family.parent.patch(trip, `{"end":"2027-03-05","weather":{"snow":false}}`)
        .int_at("version")
      == 2
    expect mormor.post("{trip}/bags/nils/done", `{"version":1}`).status() == 409
    for bag in ["elsa", "family", "nils", "pool"] {
      expect mormor.post("{trip}/bags/{bag}/done", `{"version":2}`).status() == 204
    }

    expect family.parent.get(trip).json_at("to_do") == `{"add":[],"remove":[]}`
  })
}

// Each run has a different fault: a crash, a power loss, a full disk or a failed sync.
test "whatever fails, a check mark that was acknowledged is kept" with scenarios {
  with_server(() => {
    family = sportlov_family()
    trip = family.save(sportlov_trip)
    wanted = ["elsa socks elsa", "family sled", "nils diapers nils"]
    replies =
      simulate(() => tasks.map_index(3, at => check_off(family.parent, trip, wanted[at], 1)))
    list = family.parent.get(trip)
    for at, reply in replies {
      if reply.end is :status(204) { expect list.int_at("bags.{at}.lines.0.packed") == 1 }
    }
  })
}
