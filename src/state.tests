// These tests break each rule in `State.rules` on purpose. The routes never do, so nothing else
// would notice if a rule were weakened or removed.

// Erik is the parent of "home", and Mormor helps.
fn family() -> State {
  var state = State {}
  members = Map<Text, Member>.of_pairs([
    ("erik", Member { name: "erik", role: :parent }),
    ("mormor", Member { name: "mormor", role: :helper }),
  ])

  state.households.put("home", Household { name: "Home", members })
  state
}

fn is_allowed(user_id: Str, make_edit: fn(edit State)) -> Bool {
  before = family()
  var after = copy before, tx = saved_state.fake_tx(user_id, Moment.epoch())
  make_edit(edit after)
  saved_state.run_rules(before, after, edit tx)
  tx.broken_rule is none
}

fn set_role(edit state: State, member_id: Str, role: Role) {
  expect state.households.update("home", household => {
    household.members[member_id] = Member { name: member_id, role }
  })
}

test "a household has a parent" {
  expect is_allowed("erik", state => set_role(edit state, "mormor", :parent))
  expect not is_allowed("erik", state => set_role(edit state, "erik", :helper))
}

test "a household outlasts a helper's account, but not its last parent's" {
  var state = family()
  for (member_id, households_left) in [("mormor", 1), ("erik", 0)] {
    var tx = saved_state.fake_tx(member_id, Moment.epoch())
    state.remove_account(edit tx, member_id)
    expect state.households.size() == households_left
    expect state.households.count_by(it => it.member, member_id) == 0
  }
}
