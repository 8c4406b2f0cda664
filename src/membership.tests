test "a household outlasts a helper's account, but not its last parent's" {
  var state = family()
  for (member_id, households_left) in [("mormor", 1), ("erik", 0)] {
    var tx = saved_state.fake_tx(member_id, Moment.epoch())
    expect state.remove_account(edit tx, member_id) and not state.remove_account(edit tx, member_id)
    expect state.households.size() == households_left
    expect state.households.count_by(it => it.member, member_id) == 0
  }
}

test "a deleted household leaves no rows behind" {
  var state = family()
  state.setups.put("home", Private("home", Setup {}))
  put_trip(edit state, "cabin", empty_trip())
  check_off_many(edit state, 1)
  var tx = saved_state.fake_tx("erik", Moment.epoch())
  state.delete_household(edit tx, "home")
  expect state.setups.size() + state.trips.size() + state.checks.size() == 0
}
