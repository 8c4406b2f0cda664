// These tests break each rule in `State.rules` on purpose. The routes never do, so nothing else
// would notice if a rule were weakened or removed.
import ./packing/destinations { Destination, Kept }
import ./packing/examples { family_with_rules, week_with }
import ./packing/items { Item }

// Erik is the parent of "home", and Mormor helps.
fn family() -> State {
  var state = State {}
  members = Map<Text, Member>.of_pairs([
    ("erik", Member { name: "erik", role: :parent }),
    ("mormor", Member { name: "mormor", role: :helper }),
  ])

  invitation = Invitation {
    code_hash: [0; 32],
    role: :helper,
    made_by: "erik",
    expires: Moment.epoch() + 1h,
  }

  invitations = Map<Text, Invitation>.of_pairs([("open", invitation)])
  state.households.put("home", Household { name: "Home", members, invitations })
  state
}

fn is_allowed(user_id: Str, make_edit: fn(edit State)) -> Bool {
  is_allowed_after(family(), user_id, make_edit)
}

fn is_allowed_after(before: State, user_id: Str, make_edit: fn(edit State)) -> Bool {
  var after = copy before, tx = saved_state.fake_tx(user_id, Moment.epoch())
  make_edit(edit after)
  saved_state.run_rules(before, after, edit tx)
  tx.broken_rule is none
}

fn set_role(edit state: State, member_id: Str, role: Role) {
  expect state.households.update("home", household => {
    household.members[member_id] = Member { name: member_id, role }
  })
}

fn put_trip(edit state: State, id: Str, saved: SavedTrip) {
  state.trips.put(("home", id), Private("home", saved))
}

fn empty_trip() -> SavedTrip { SavedTrip { trip: week_with(`"templates":[]`), lines: [] } }

fn trip_with_rules(rules: Str) -> SavedTrip {
  trip = week_with(`"templates":["only"]`)
  SavedTrip { trip, lines: lines.plan(family_with_rules(rules), trip, []) }
}

test "a household has a parent" {
  expect is_allowed("erik", state => set_role(edit state, "mormor", :parent))
  expect not is_allowed("erik", state => set_role(edit state, "erik", :helper))
}

fn join_as(edit state: State, member_id: Str, role: Role) {
  set_role(edit state, member_id, role)
  expect state.households.update("home", household => household.invitations.clear())
}

test "only a parent decides who is in a household" {
  expect is_allowed("sitter", state => join_as(edit state, "sitter", :helper))
  expect not is_allowed("sitter", state => join_as(edit state, "sitter", :parent))
  expect not is_allowed("sitter", state => set_role(edit state, "sitter", :helper))
  expect not is_allowed("mormor", state => set_role(edit state, "mormor", :parent))
  expect not is_allowed("mormor", state => join_as(edit state, "sitter", :helper))
  expect not is_allowed("mormor", state => state.households.remove("home"))
}

fn family_that_invited(role: Role, expires: Moment) -> State {
  var state = family()
  expect state.households.update("home", household => {
    household.invitations["open"] = Invitation {
      code_hash: [0; 32],
      role,
      made_by: "erik",
      expires,
    }
  })

  state
}

test "an invitation promotes no member, and lets nobody in once it has expired" {
  open = family_that_invited(:parent, Moment.epoch() + 1ms)
  expect is_allowed_after(open, "sitter", state => join_as(edit state, "sitter", :parent))
  (before, user_id) =
    each((open, "mormor"), (family_that_invited(:parent, Moment.epoch()), "sitter"))
  expect not is_allowed_after(before, user_id, state => join_as(edit state, user_id, :parent))
}

test "a new household has only its founder" {
  founded = Household {
    name: "New",
    members: Map.of_pairs([("erik", Member { name: "erik", role: :parent })]),
  }

  expect is_allowed("erik", state => state.households.put("new", founded))
  expect not is_allowed("stranger", state => state.households.put("new", founded))

  var with_another = copy founded
  with_another.members["mormor"] = Member { name: "mormor", role: :helper }
  expect not is_allowed("erik", state => state.households.put("new", with_another))
}

test "only a household's parents change its definitions" {
  expect is_allowed("erik", state => state.setups.put("home", Private("home", Setup {})))
  expect not is_allowed("erik", state => state.setups.put("home", Private("other", Setup {})))
  for user_id in ["mormor", "stranger"] {
    expect not is_allowed(user_id, state => state.setups.put("home", Private("home", Setup {})))
  }
}

fn keep_sleds(edit state: State, at_each_of_two: Int) {
  var setup = family_with_rules("")
  setup.items["sled"] = Item { name: "Sled", kind: :shared, owned: 2 }
  things = [Kept { item: "sled", count: at_each_of_two }]
  for key in ["cabin", "preschool"] { setup.destinations[key] = Destination { name: key, things } }
  state.setups.put("home", Private("home", setup))
}

test "the destinations never have more than the household owns" {
  expect is_allowed("erik", state => keep_sleds(edit state, 1))
  expect not is_allowed("erik", state => keep_sleds(edit state, 2))
}

test "only a household's parents change its trips" {
  expect is_allowed("erik", state => put_trip(edit state, "new", empty_trip()))
  expect not is_allowed(
    each("mormor", "stranger"),
    state => put_trip(edit state, "new", empty_trip()),
  )
}

fn trip_with_snacks(quantity: Str, version: Int) -> SavedTrip {
  rule = json.object().put("item", "snack").put("quantity", quantity).finish()
  SavedTrip { ..trip_with_rules(rule), version }
}

test "a list's version rises whenever it differs" {
  var before = family()
  put_trip(edit before, "cabin", trip_with_snacks("2", 5))
  for (quantity, lowest_version) in [("2", 5), ("1 + 1", 5), ("3", 6), ("1", 6), ("0", 6)] {
    for version in 4..=6 {
      changed = trip_with_snacks(quantity, version)
      expect is_allowed_after(before, "erik", state => put_trip(edit state, "cabin", changed))
        == (version >= lowest_version)
    }
  }
}

fn check_off_many(edit state: State, count: Int, trip: Str = "cabin") {
  var marks: Checks = Map()
  for i in 0..count {
    place = lines.Place { bag: "{i}", item: "socks", person: none }
    marks[place] = checks.Check { count: 1, name: "Socks", by: "mormor", at: Moment.epoch() }
  }

  state.checks.put(("home", trip), Private("home", marks))
}

test "only a household's members check things off, up to 100,000 times" {
  var before = family()
  for trip in 0..11 { check_off_many(edit before, 9000, "{trip}") }
  expect is_allowed_after(before, "mormor", state => check_off_many(edit state, 1000))
  expect not is_allowed_after(before, "mormor", state => check_off_many(edit state, 1001))
  expect not is_allowed("stranger", state => check_off_many(edit state, 1))
}

test "a trip has at most 10,000 check marks, or as many as it had" {
  for (had, most) in [(0, 10_000), (10_000, 10_000), (12_000, 12_000)] {
    var before = family()
    check_off_many(edit before, had)
    for count in [most - 1, most, most + 1] {
      expect is_allowed_after(before, "mormor", state => check_off_many(edit state, count))
        == (count <= most)
    }
  }
}

test "changing a trip leaves its check marks alone" {
  expect not is_allowed("erik", state => {
    put_trip(edit state, "cabin", empty_trip())
    check_off_many(edit state, 1)
  })
}

test "a finished trip's version and check marks stay as they are until it's reopened or deleted" {
  was_finished = each(false, true)
  var before = family()
  put_trip(edit before, "cabin", SavedTrip { ..empty_trip(), is_finished: was_finished })
  check_off_many(edit before, 1)
  for is_finished in [false, true] {
    changed = SavedTrip { ..empty_trip(), version: 2, is_finished }
    expect is_allowed_after(before, "erik", state => put_trip(edit state, "cabin", changed))
      != was_finished
  }

  expect is_allowed_after(before, "erik", state => check_off_many(edit state, 2)) != was_finished
  expect is_allowed_after(before, "erik", state => state.checks.remove(("home", "cabin")))
    != was_finished
  expect is_allowed_after(before, "erik", state => {
    state.trips.remove(("home", "cabin"))
    state.checks.remove(("home", "cabin"))
  })
}

test "only a parent can reopen a trip, and reopening changes nothing else about it" {
  open = trip_with_rules(`{"item":"snack"}`)
  var before = family()
  put_trip(edit before, "cabin", SavedTrip { ..open, is_finished: true, used: Used {} })
  check_off_many(edit before, 1)
  for user_id in ["erik", "mormor", "stranger"] {
    expect is_allowed_after(before, user_id, state => put_trip(edit state, "cabin", open))
      == (user_id == "erik")
  }

  for changed in [
    SavedTrip { ..open, version: 2 },
    SavedTrip { ..open, version: 2, lines: [] },
    SavedTrip { ..open, trip: Trip { ..open.trip, name: "Renamed" } },
    SavedTrip { ..open, used: Used {} },
  ] {
    expect not is_allowed_after(before, "erik", state => put_trip(edit state, "cabin", changed))
  }

  expect not is_allowed_after(before, "erik", state => {
    put_trip(edit state, "cabin", open)
    state.checks.remove(("home", "cabin"))
  })

  expect not is_allowed_after(before, "erik", state => {
    put_trip(edit state, "cabin", open)
    check_off_many(edit state, 1, "other")
  })

  expect not is_allowed_after(before, "erik", state => {
    put_trip(edit state, "cabin", open)
    put_trip(edit state, "other", empty_trip())
  })
}

test "a household has at most 2,000 trips, with 100,000 reasons" {
  expect is_allowed("erik", state => for i in 0..2000 { put_trip(edit state, "{i}", empty_trip()) })
  expect not is_allowed(
    "erik",
    state => for i in 0..2001 { put_trip(edit state, "{i}", empty_trip()) },
  )

  wordy = trip_with_rules(List.filled(1000, `{"item":"snack"}`).join(","))
  expect is_allowed("erik", state => for i in 0..100 { put_trip(edit state, "{i}", wordy) })
  expect not is_allowed("erik", state => for i in 0..101 { put_trip(edit state, "{i}", wordy) })
}

// A trip whose list takes just over that many MiB.
fn large_trip(mib: Size) -> SavedTrip {
  var planned = trip_with_rules(`{"item":"snack"}`).lines
  planned[0].why.summary = "x".repeat(1024).repeat(mib * 1024)
  SavedTrip { ..empty_trip(), lines: planned }
}

test "a household's trips take at most 100 MiB, or as much as they did" {
  var before = family()
  put_trip(edit before, "first", large_trip(90))
  expect is_allowed_after(before, "erik", state => put_trip(edit state, "second", large_trip(9)))
  expect not is_allowed_after(
    before,
    "erik",
    state => put_trip(edit state, "second", large_trip(10)),
  )

  put_trip(edit before, "second", large_trip(15))
  put_trip(edit before, "third", large_trip(2))
  expect is_allowed_after(before, "erik", state => state.trips.remove(("home", "third")))
  expect is_allowed_after(before, "erik", state => put_trip(edit state, "third", large_trip(1)))
  expect not is_allowed_after(before, "erik", state => put_trip(edit state, "third", large_trip(3)))
}

test "a household with no room for more trips can still finish one" {
  var before = family(), setup = family_with_rules("")
  setup.items["snack"] = Item { name: "Snack", kind: :used_up, owned: 5 }
  put_trip(edit before, "full", large_trip(100))
  var saved = access.parent(before, "erik", "home").trip(before, "full")
  saved.finish(edit setup, [], [])
  expect saved.used == Used { from_home: [Kept { item: "snack", count: 1 }], turn: 1 }
  expect is_allowed_after(before, "erik", state => put_trip(edit state, "full", saved))
}

test "a household has at most 50 members and invitations" {
  expect is_allowed("erik", state => for i in 0..47 { set_role(edit state, "{i}", :helper) })
  expect not is_allowed("erik", state => for i in 0..48 { set_role(edit state, "{i}", :helper) })
}

test "a household outlasts a helper's account, but not its last parent's" {
  var state = family()
  for (member_id, households_left) in [("mormor", 1), ("erik", 0)] {
    var tx = saved_state.fake_tx(member_id, Moment.epoch())
    expect state.remove_account(edit tx, member_id) and not state.remove_account(edit tx, member_id)
    expect state.households.size() == households_left
    expect state.households.count_by(it => it.member, member_id) == 0
  }
}

test "a deleted household leaves no rows behind" {
  var state = family()
  state.setups.put("home", Private("home", Setup {}))
  put_trip(edit state, "cabin", empty_trip())
  check_off_many(edit state, 1)
  var tx = saved_state.fake_tx("erik", Moment.epoch())
  state.delete_household(edit tx, "home")
  expect state.setups.size() + state.trips.size() + state.checks.size() == 0
}
