// The numbers are written out, so that a slip in one of the constants fails a test.
import ./packing/destinations { Kept }
import ./packing/examples { family_with_rules }
import ./packing/items { Item }

test "a household has at most 100,000 check marks" {
  var before = family()
  for trip in 0..11 { check_off_many(edit before, 9000, "{trip}") }
  expect is_allowed_after(before, "mormor", state => check_off_many(edit state, 1000))
  expect not is_allowed_after(before, "mormor", state => check_off_many(edit state, 1001))
}

test "a trip has at most 10,000 check marks, or as many as it had" {
  for (had, most) in [(0, 10_000), (10_000, 10_000), (12_000, 12_000)] {
    var before = family()
    check_off_many(edit before, had)
    for count in [most - 1, most, most + 1] {
      expect is_allowed_after(before, "mormor", state => check_off_many(edit state, count))
        == (count <= most)
    }
  }
}

test "a household has at most 2,000 trips, with 100,000 reasons" {
  expect is_allowed("erik", state => for i in 0..2000 { put_trip(edit state, "{i}", empty_trip()) })
  expect not is_allowed(
    "erik",
    state => for i in 0..2001 { put_trip(edit state, "{i}", empty_trip()) },
  )

  wordy = trip_with_rules(List.filled(1000, `{"item":"snack"}`).join(","))
  expect is_allowed("erik", state => for i in 0..100 { put_trip(edit state, "{i}", wordy) })
  expect not is_allowed("erik", state => for i in 0..101 { put_trip(edit state, "{i}", wordy) })
}

// A trip whose list takes just over that many MiB.
fn large_trip(mib: Size) -> SavedTrip {
  var planned = trip_with_rules(`{"item":"snack"}`).lines
  planned[0].why.summary = "x".repeat(1024).repeat(mib * 1024)
  SavedTrip { ..empty_trip(), lines: planned }
}

test "a household's trips take at most 100 MiB, or as much as they did" {
  var before = family()
  put_trip(edit before, "first", large_trip(90))
  expect is_allowed_after(before, "erik", state => put_trip(edit state, "second", large_trip(9)))
  expect not is_allowed_after(
    before,
    "erik",
    state => put_trip(edit state, "second", large_trip(10)),
  )

  put_trip(edit before, "second", large_trip(15))
  put_trip(edit before, "third", large_trip(2))
  expect is_allowed_after(before, "erik", state => state.trips.remove(("home", "third")))
  expect is_allowed_after(before, "erik", state => put_trip(edit state, "third", large_trip(1)))
  expect not is_allowed_after(before, "erik", state => put_trip(edit state, "third", large_trip(3)))
}

test "a household with no room for more trips can still finish one" {
  var before = family(), setup = family_with_rules("")
  setup.items["snack"] = Item { name: "Snack", kind: :used_up, owned: 5 }
  put_trip(edit before, "full", large_trip(100))
  var saved = access.parent(before, "erik", "home").trip(before, "full")
  saved.finish(edit setup, [], [])
  expect saved.used == Used { from_home: [Kept { item: "snack", count: 1 }], turn: 1 }
  expect is_allowed_after(before, "erik", state => put_trip(edit state, "full", saved))
}

test "a household has at most 50 members and invitations" {
  expect is_allowed("erik", state => for i in 0..47 { set_role(edit state, "{i}", :helper) })
  expect not is_allowed("erik", state => for i in 0..48 { set_role(edit state, "{i}", :helper) })
}
