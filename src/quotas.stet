// How much a household and an account may store. `Setup.check` has the limits on definitions.
part of state

// For each household.
const max_trips = 2000
const max_reasons = 100_000
const max_trip_memory = 100 << 20
const max_check_marks = 100_000

// That's the longest list twice, so all of it can be packed, and then moved to other bags.
const max_check_marks_per_trip = 10_000

// A rule's message has to be a literal, so each of these two repeats its number.
const max_members_and_invitations = 50
const too_many_members: Literal = "A household can have at most 50 members and open invitations."
expect too_many_members.contains(" {max_members_and_invitations} ")

const max_households_per_account = 20
const too_many_households: Literal = "You can be in at most 20 households."
expect too_many_households.contains(" {max_households_per_account} ")

fn keep_quotas(before: State, after: State, edit tx: Tx) {
  State { households, trips, checks, .. } = after

  checks_fit = checks.all_changes(before.checks, ((id, _), _, _) => {
    checks.sum_by(it => it.marks, id) <= max_check_marks
  })

  tx.guard_rule(
    "a household's check marks are within their quota",
    checks_fit,
    message: "There's no room for more check marks. Delete some old trips.",
  )

  marks_fit = checks.all_changes(before.checks, (key, _, _) => {
    had = before.checks.sum_by(it => it.trip_marks, key)
    is_within(max_check_marks_per_trip, had, checks.sum_by(it => it.trip_marks, key))
  })

  tx.guard_rule(
    "a trip's check marks are within their quota",
    marks_fit,
    message: "This trip has too many check marks. First take out what's no longer on its list.",
  )

  trips_fit = trips.all_changes(before.trips, ((id, _), _, _) => {
    had = before.trips.sum_by(it => it.memory, id)
    trips.count_under(id) <= max_trips
      and trips.sum_by(it => it.reasons, id) <= max_reasons
      and is_within(max_trip_memory, had, trips.sum_by(it => it.memory, id))
  })

  tx.guard_rule(
    "a household's trips are within their quotas",
    trips_fit,
    message: "There's no room for more trips. Delete some old ones.",
  )

  has_room = households.all_changes(before.households, (_, _, now) => {
    household = now else return true
    household.members.size + household.invitations.size <= max_members_and_invitations
  })

  tx.guard_rule(
    "a household's members and invitations are within their quota",
    has_room,
    message: too_many_members,
  )

  joined = households.count_by(it => it.member, tx.user_id)
  tx.guard_rule(
    "an account's households are within their quota",
    joined <= max_households_per_account,
    message: too_many_households,
  )
}

// What was saved before there was a limit may be over it, and then just can't grow.
fn is_within(limit: Int, before: Int, after: Int) -> Bool { after <= max(limit, before) }

// Adds up the size of each household's trips, for its quotas.
pub data TripIndexes { reasons: store.Index<Text>, memory: store.Index<Text> }

pub TripIndexes is store.Indexes<(Text, Text), Private<SavedTrip>> {
  fn add_keys(edit self, key: (Text, Text), stored: Private<SavedTrip>) {
    saved = stored.read_for_index(@reasons)
    @reasons.add_amount(key.0, saved.lines.sum(line => line.why.reasons.size))

    // This leaves out `used`, so that a full household can still finish its trips. That has just a
    // few counts for each line, and the limit on reasons bounds the lines.
    @memory.add_amount(key.0, memory_of(saved.trip) + memory_of(saved.lines))
  }
}

fn memory_of<T: Owned>(part: T) -> Int {
  bytes.memory_size(part) else panic("a trip is plain data")
}

pub data CheckIndexes { marks: store.Index<Text>, trip_marks: store.Index<(Text, Text)> }

pub CheckIndexes is store.Indexes<(Text, Text), Private<Checks>> {
  fn add_keys(edit self, key: (Text, Text), stored: Private<Checks>) {
    count = stored.read_for_index(@marks).size
    @marks.add_amount(key.0, count)
    @trip_marks.add_amount(key, count)
  }
}
