// What `State.rules` asks of every change, apart from the quotas. `user_id` is whoever makes it.
part of state

// Who may write.

// A row's owner decides who can read it, so that has to be right too.
fn only_parents_define(before: State, after: State, user_id: Str) -> Bool {
  after.setups.all_changes(before.setups, (id, _, now) => {
    before.role(id, user_id) == :parent and is_owned_by(now, id)
  })
}

fn only_parents_plan(before: State, after: State, user_id: Str) -> Bool {
  after.trips.all_changes(before.trips, ((id, _), _, now) => {
    before.role(id, user_id) == :parent and is_owned_by(now, id)
  })
}

fn only_members_check_off(before: State, after: State, user_id: Str) -> Bool {
  after.checks.all_changes(before.checks, ((id, _), _, now) => {
    before.role(id, user_id) is not none and is_owned_by(now, id)
  })
}

fn only_parents_choose_members(before: State, after: State, user_id: Str, at: Moment) -> Bool {
  after.households.all_changes(before.households, (_, was, now) => {
    may_change_household(user_id, at, was, now)
  })
}

fn is_owned_by<T>(row: Private<T>?, household_id: Str) -> Bool {
  if row is some(stored) { stored.owner == household_id } else { true }
}

// A trip's life.

fn versions_rise(before: State, after: State, user_id: Str) -> Bool {
  after.trips.all_changes(before.trips, ((id, _), was, now) => {
    if was is none or now is none { return true }

    writer = Writer(before, user_id, id)
    earlier = writer.open(was) else return false
    later = writer.open(now) else return false
    earlier.may_become(later)
  })
}

fn changed_trips_keep_marks(before: State, after: State) -> Bool {
  after.checks.all_changes(before.checks, (key, _, _) => {
    not after.trips.has(key) or after.trips.get(key) == before.trips.get(key)
  })
}

fn finished_trips_stay(before: State, after: State, user_id: Str) -> Bool {
  after.trips.all_changes(before.trips, ((id, _), was, now) => {
    if was is none or now is none { return true }

    writer = Writer(before, user_id, id)
    sees_unfinished(writer, was) or sees_reopening(writer, was, now)
  })
}

fn trips_reopen_alone(before: State, after: State, user_id: Str) -> Bool {
  after.trips.all_changes(before.trips, (key, was, now) => {
    not sees_reopening(Writer(before, user_id, key.0), was, now)
      or (after.trips.all_changes(before.trips, (other, _, _) => other == key)
        and after.checks.all_changes(before.checks, (_, _, _) => false))
  })
}

fn finished_trips_keep_marks(before: State, after: State, user_id: Str) -> Bool {
  after.checks.all_changes(before.checks, (key, _, _) => {
    trip = after.trips.get(key)
    trip is none or sees_unfinished(Writer(before, user_id, key.0), trip)
  })
}

fn sees_unfinished(writer: Writer, trip: Private<SavedTrip>?) -> Bool {
  writer.open(trip) is some(saved) and not saved.is_finished
}

fn sees_reopening(writer: Writer, was: Private<SavedTrip>?, now: Private<SavedTrip>?) -> Bool {
  earlier = writer.open(was) else return false
  later = writer.open(now) else return false
  earlier.reopens_as(later)
}

// What every household has to have.

fn households_own_enough(before: State, after: State, user_id: Str) -> Bool {
  after.setups.all_changes(before.setups, (id, _, now) => {
    if now is none { return true }

    writer = Writer(before, user_id, id)
    setup = writer.open(now) else return false
    setup.check_totals() catch _ { return false }
    true
  })
}

fn households_have_parents(before: State, after: State) -> Bool {
  after.households.all_changes(before.households, (_, _, now) => {
    if now is some(household) { household.has_parent() } else { true }
  })
}
