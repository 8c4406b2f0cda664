// These tests break each rule in `State.rules` on purpose. The routes never do, so nothing else
// would notice if a rule were weakened or removed.
import ./packing/destinations { Destination, Kept }
import ./packing/examples { family_with_rules }
import ./packing/items { Item }

test "a household has a parent" {
  expect is_allowed("erik", state => set_role(edit state, "mormor", :parent))
  expect not is_allowed("erik", state => set_role(edit state, "erik", :helper))
}

fn join_as(edit state: State, member_id: Str, role: Role) {
  set_role(edit state, member_id, role)
  expect state.households.update("home", household => household.invitations.clear())
}

test "only a parent decides who is in a household" {
  expect is_allowed("sitter", state => join_as(edit state, "sitter", :helper))
  expect not is_allowed("sitter", state => join_as(edit state, "sitter", :parent))
  expect not is_allowed("sitter", state => set_role(edit state, "sitter", :helper))
  expect not is_allowed("mormor", state => set_role(edit state, "mormor", :parent))
  expect not is_allowed("mormor", state => join_as(edit state, "sitter", :helper))
  expect not is_allowed("mormor", state => state.households.remove("home"))
}

fn family_that_invited(role: Role, expires: Moment) -> State {
  var state = family()
  expect state.households.update("home", household => {
    household.invitations["open"] = Invitation {
      code_hash: [0; 32],
      role,
      made_by: "erik",
      expires,
    }
  })

  state
}

test "an invitation promotes no member, and lets nobody in once it has expired" {
  open = family_that_invited(:parent, Moment.epoch() + 1ms)
  expect is_allowed_after(open, "sitter", state => join_as(edit state, "sitter", :parent))
  (before, user_id) =
    each((open, "mormor"), (family_that_invited(:parent, Moment.epoch()), "sitter"))
  expect not is_allowed_after(before, user_id, state => join_as(edit state, user_id, :parent))
}

test "a new household has only its founder" {
  founded = Household {
    name: "New",
    members: Map.of_pairs([("erik", Member { name: "erik", role: :parent })]),
  }

  expect is_allowed("erik", state => state.households.put("new", founded))
  expect not is_allowed("stranger", state => state.households.put("new", founded))

  var with_another = copy founded
  with_another.members["mormor"] = Member { name: "mormor", role: :helper }
  expect not is_allowed("erik", state => state.households.put("new", with_another))
}

test "only a household's parents change its definitions" {
  expect is_allowed("erik", state => state.setups.put("home", Private("home", Setup {})))
  expect not is_allowed("erik", state => state.setups.put("home", Private("other", Setup {})))
  for user_id in ["mormor", "stranger"] {
    expect not is_allowed(user_id, state => state.setups.put("home", Private("home", Setup {})))
  }
}

fn keep_sleds(edit state: State, at_each_of_two: Int) {
  var setup = family_with_rules("")
  setup.items["sled"] = Item { name: "Sled", kind: :shared, owned: 2 }
  things = [Kept { item: "sled", count: at_each_of_two }]
  for key in ["cabin", "preschool"] { setup.destinations[key] = Destination { name: key, things } }
  state.setups.put("home", Private("home", setup))
}

test "the destinations never have more than the household owns" {
  expect is_allowed("erik", state => keep_sleds(edit state, 1))
  expect not is_allowed("erik", state => keep_sleds(edit state, 2))
}

test "only a household's parents change its trips" {
  expect is_allowed("erik", state => put_trip(edit state, "new", empty_trip()))
  expect not is_allowed(
    each("mormor", "stranger"),
    state => put_trip(edit state, "new", empty_trip()),
  )
}

fn trip_with_snacks(quantity: Str, version: Int) -> SavedTrip {
  rule = json.object().put("item", "snack").put("quantity", quantity).finish()
  SavedTrip { ..trip_with_rules(rule), version }
}

test "a list's version rises whenever it differs" {
  var before = family()
  put_trip(edit before, "cabin", trip_with_snacks("2", 5))
  for (quantity, lowest_version) in [("2", 5), ("1 + 1", 5), ("3", 6), ("1", 6), ("0", 6)] {
    for version in 4..=6 {
      changed = trip_with_snacks(quantity, version)
      expect is_allowed_after(before, "erik", state => put_trip(edit state, "cabin", changed))
        == (version >= lowest_version)
    }
  }
}

test "only a household's members check things off" {
  expect is_allowed("mormor", state => check_off_many(edit state, 1))
  expect not is_allowed("stranger", state => check_off_many(edit state, 1))
}

test "changing a trip leaves its check marks alone" {
  expect not is_allowed("erik", state => {
    put_trip(edit state, "cabin", empty_trip())
    check_off_many(edit state, 1)
  })
}

test "a finished trip's version and check marks stay as they are until it's reopened or deleted" {
  was_finished = each(false, true)
  var before = family()
  put_trip(edit before, "cabin", SavedTrip { ..empty_trip(), is_finished: was_finished })
  check_off_many(edit before, 1)
  for is_finished in [false, true] {
    changed = SavedTrip { ..empty_trip(), version: 2, is_finished }
    expect is_allowed_after(before, "erik", state => put_trip(edit state, "cabin", changed))
      != was_finished
  }

  expect is_allowed_after(before, "erik", state => check_off_many(edit state, 2)) != was_finished
  expect is_allowed_after(before, "erik", state => state.checks.remove(("home", "cabin")))
    != was_finished
  expect is_allowed_after(before, "erik", state => {
    state.trips.remove(("home", "cabin"))
    state.checks.remove(("home", "cabin"))
  })
}

test "only a parent can reopen a trip, and reopening changes nothing else about it" {
  open = trip_with_rules(`{"item":"snack"}`)
  var before = family()
  put_trip(edit before, "cabin", SavedTrip { ..open, is_finished: true, used: Used {} })
  check_off_many(edit before, 1)
  for user_id in ["erik", "mormor", "stranger"] {
    expect is_allowed_after(before, user_id, state => put_trip(edit state, "cabin", open))
      == (user_id == "erik")
  }

  for changed in [
    SavedTrip { ..open, version: 2 },
    SavedTrip { ..open, version: 2, lines: [] },
    SavedTrip { ..open, trip: Trip { ..open.trip, name: "Renamed" } },
    SavedTrip { ..open, used: Used {} },
  ] {
    expect not is_allowed_after(before, "erik", state => put_trip(edit state, "cabin", changed))
  }

  expect not is_allowed_after(before, "erik", state => {
    put_trip(edit state, "cabin", open)
    state.checks.remove(("home", "cabin"))
  })

  expect not is_allowed_after(before, "erik", state => {
    put_trip(edit state, "cabin", open)
    check_off_many(edit state, 1, "other")
  })

  expect not is_allowed_after(before, "erik", state => {
    put_trip(edit state, "cabin", open)
    put_trip(edit state, "other", empty_trip())
  })
}
