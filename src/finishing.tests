import ./packing/destinations { Kept }
import ./packing/examples { family_with_rules }

test "a trip that was finished with no record of what it used up can't be reopened" {
  open = empty_trip()
  var saved = SavedTrip { ..open, is_finished: true }, setup = Setup {}, before = family()
  put_trip(edit before, "cabin", saved)
  expect not is_allowed_after(before, "erik", state => put_trip(edit state, "cabin", open))
  expect saved.reopen(edit setup, []) fails error.Error { status: 409, .. }
}

test "a trip that was finished before turns were recorded comes before all that have one" {
  used = Used { from_home: [Kept { item: "snack", count: 4 }] }
  var setup = family_with_rules(`{"item":"snack"}`)
  var later = trip_with_rules(`{"item":"snack"}`)
  var saved = SavedTrip { ..later, is_finished: true, used }, state = family()
  put_trip(edit state, "cabin", saved)
  parent = access.parent(state, "erik", "home")
  later.finish(edit setup, [], parent.finished_trips(state))
  put_trip(edit state, "later", later)
  expect saved.reopen(edit setup, parent.finished_trips(state)) fails error.Error {
    status: 409,
    ..,
  }

  state.trips.remove(("home", "later"))
  saved.reopen(edit setup, parent.finished_trips(state))
  expect setup.items.get("snack")?.owned == 4
}
