// Helpers for the tests of this module's parts.
import ./packing/examples { family_with_rules, week_with }

// Erik is the parent of "home", and Mormor helps.
fn family() -> State {
  var state = State {}
  members = Map<Text, Member>.of_pairs([
    ("erik", Member { name: "erik", role: :parent }),
    ("mormor", Member { name: "mormor", role: :helper }),
  ])

  invitation = Invitation {
    code_hash: [0; 32],
    role: :helper,
    made_by: "erik",
    expires: Moment.epoch() + 1h,
  }

  invitations = Map<Text, Invitation>.of_pairs([("open", invitation)])
  state.households.put("home", Household { name: "Home", members, invitations })
  state
}

fn is_allowed(user_id: Str, make_edit: fn(edit State)) -> Bool {
  is_allowed_after(family(), user_id, make_edit)
}

fn is_allowed_after(before: State, user_id: Str, make_edit: fn(edit State)) -> Bool {
  var after = copy before, tx = saved_state.fake_tx(user_id, Moment.epoch())
  make_edit(edit after)
  saved_state.run_rules(before, after, edit tx)
  tx.broken_rule is none
}

fn set_role(edit state: State, member_id: Str, role: Role) {
  expect state.households.update("home", household => {
    household.members[member_id] = Member { name: member_id, role }
  })
}

fn put_trip(edit state: State, id: Str, saved: SavedTrip) {
  state.trips.put(("home", id), Private("home", saved))
}

fn empty_trip() -> SavedTrip { SavedTrip { trip: week_with(`"templates":[]`), lines: [] } }

fn trip_with_rules(rules: Str) -> SavedTrip {
  trip = week_with(`"templates":["only"]`)
  SavedTrip { trip, lines: lines.plan(family_with_rules(rules), trip, []) }
}

fn check_off_many(edit state: State, count: Int, trip: Str = "cabin") {
  var marks: Checks = Map()
  for i in 0..count {
    place = lines.Place { bag: "{i}", item: "socks", person: none }
    marks[place] = checks.Check { count: 1, name: "Socks", by: "mormor", at: Moment.epoch() }
  }

  state.checks.put(("home", trip), Private("home", marks))
}
