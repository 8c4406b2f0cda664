// The stored data, and the rules that every change to it has to follow.
part finishing, membership, versions

import bytes
import error
import json { Json }
import server/private_rows { Private }
import server/saved_state { Tx }
import server/store
import ./access
import ./packing/checklist { Changes }
import ./packing/checks { Checks, has_the_same_lines, listed, packed }
import ./packing/coming_home { Used }
import ./packing/giving_back
import ./packing/holds { Hold }
import ./packing/items { Stock }
import ./packing/lines { Line, Place }
import ./packing/names { Key, Name }
import ./packing/setup { has_only_real_owners, owned, Setup }
import ./packing/shortages { Finished }
import ./packing/trips { Trip }
import ./packing/using_up
import ./refusals

// The list is kept as it was made, so that editing a template doesn't change a trip that's packed.
// `version` goes up whenever a quantity or a bag changes.
pub data SavedTrip {
  trip: Trip,
  lines: List<Line>,
  version: Int = 1,
  is_finished: Bool = false,

  // Only a finished trip has this, and not one that was finished before it was recorded.
  used: Used? = none,
}

pub fn SavedTrip.holds_at(self, destination: Key) -> List<Hold> {
  if @is_finished or @trip.destination != destination { return [] }

  holds.holds_of(@lines, @trip)
}

// Adds up the size of each household's trips, for its quotas.
pub data TripIndexes { reasons: store.Index<Text>, memory: store.Index<Text> }

pub TripIndexes is store.Indexes<(Text, Text), Private<SavedTrip>> {
  fn add_keys(edit self, key: (Text, Text), stored: Private<SavedTrip>) {
    saved = stored.read_for_index(@reasons)
    @reasons.add_amount(key.0, saved.lines.sum(line => line.why.reasons.size))

    // This leaves out `used`, so that a full household can still finish its trips. That has just a
    // few counts for each line, and the limit on reasons bounds the lines.
    @memory.add_amount(key.0, memory_of(saved.trip) + memory_of(saved.lines))
  }
}

fn memory_of<T: Owned>(part: T) -> Int {
  bytes.memory_size(part) else panic("a trip is plain data")
}

pub data CheckIndexes { marks: store.Index<Text>, trip_marks: store.Index<(Text, Text)> }

pub CheckIndexes is store.Indexes<(Text, Text), Private<Checks>> {
  fn add_keys(edit self, key: (Text, Text), stored: Private<Checks>) {
    count = stored.read_for_index(@marks).size
    @marks.add_amount(key.0, count)
    @trip_marks.add_amount(key, count)
  }
}

pub type State {
  // This is private, so that a household is only ever handed to one of its members.
  households: store.Table<Text, Household, store.InMemory, HouseholdIndexes> = store.Table(),

  // By household.
  pub setups: store.Table<Text, Private<Setup>> = store.Table(),

  // By household and trip.
  pub trips: store.Table<(Text, Text), Private<SavedTrip>, store.InMemory, TripIndexes> =
    store.Table(),
  pub checks: store.Table<(Text, Text), Private<Checks>, store.InMemory, CheckIndexes> =
    store.Table(),
}

pub State is store.Tables

pub const database = saved_state.Database<State>.new()

pub State is saved_state.Stored {
  keeps_members = true

  // This runs after every change, whichever route made it. If a rule is broken, nothing is saved.
  fn rules(before: State, after: State, edit tx: Tx) {
    // A new table won't compile until it's listed here.
    State { households, setups, trips, checks } = after

    // A row's owner decides who can read it.
    parents_define = setups.all_changes(before.setups, (id, _, now) => {
      before.role(id, tx.user_id) == :parent and is_owned_by(now, id)
    })

    kept_define = tx.keeps_rule("only a household's parents change its definitions", parents_define)
    proved require kept_define

    owns_enough = setups.all_changes(before.setups, (id, _, now) => {
      if now is some(setup) { access.may_save_setup(before, tx.user_id, id, setup) } else { true }
    })

    tx.guard_rule("the destinations never have more than the household owns", owns_enough)

    parents_plan = trips.all_changes(before.trips, ((id, _), _, now) => {
      before.role(id, tx.user_id) == :parent and is_owned_by(now, id)
    })

    kept_plan = tx.keeps_rule("only a household's parents change its trips", parents_plan)
    proved require kept_plan

    versions_rise = trips.all_changes(before.trips, ((id, _), was, now) => {
      if was is some(earlier) and now is some(later) {
        access.may_replace_trip(before, tx.user_id, id, earlier, later)
      } else {
        true
      }
    })

    kept_versions = tx.keeps_rule("a list's version rises whenever it differs", versions_rise)
    proved require kept_versions

    stays_finished = trips.all_changes(before.trips, ((id, _), was, now) => {
      now is none
        or not access.is_finished(before, tx.user_id, id, was)
        or access.is_reopening(before, tx.user_id, id, was, now)
    })

    kept_finished = tx.keeps_rule("a finished trip can only be reopened or deleted", stays_finished)
    proved require kept_finished

    reopens_alone = trips.all_changes(before.trips, (key, was, now) => {
      not access.is_reopening(before, tx.user_id, key.0, was, now)
        or (trips.all_changes(before.trips, (other, _, _) => other == key)
          and checks.all_changes(before.checks, (_, _, _) => false))
    })

    kept_alone = tx.keeps_rule("reopening changes no other trip, and no check mark", reopens_alone)
    proved require kept_alone

    marks_stay = checks.all_changes(before.checks, (key, _, _) => {
      not access.is_finished(before, tx.user_id, key.0, trips.get(key))
    })

    kept_marks = tx.keeps_rule("a finished trip's check marks stay as they are", marks_stay)
    proved require kept_marks

    members_check = checks.all_changes(before.checks, ((id, _), _, now) => {
      before.role(id, tx.user_id) is not none and is_owned_by(now, id)
    })

    kept_members = tx.keeps_rule("only a household's members check things off", members_check)
    proved require kept_members

    keeps_checks = checks.all_changes(before.checks, (key, _, _) => {
      not trips.has(key) or trips.get(key) == before.trips.get(key)
    })

    kept_checks = tx.keeps_rule("changing a trip leaves its check marks alone", keeps_checks)
    proved require kept_checks

    checks_fit = checks.all_changes(
      before.checks,
      ((id, _), _, _) => checks.sum_by(it => it.marks, id) <= 100_000,
    )
    tx.guard_rule(
      "a household has at most 100,000 check marks",
      checks_fit,
      message: "There's no room for more check marks. Delete some old trips.",
    )

    // That's the longest list twice, so all of it can be packed, and then moved to other bags.
    marks_fit = checks.all_changes(before.checks, (key, _, _) => {
      had = before.checks.sum_by(it => it.trip_marks, key)
      is_within(10_000, had, checks.sum_by(it => it.trip_marks, key))
    })

    tx.guard_rule(
      "a trip has at most 10,000 check marks",
      marks_fit,
      message: "This trip has too many check marks. First take out what's no longer on its list.",
    )

    trips_fit = trips.all_changes(before.trips, ((id, _), _, _) => {
      had = before.trips.sum_by(it => it.memory, id)
      trips.count_under(id) <= 2000
        and trips.sum_by(it => it.reasons, id) <= 100_000
        and is_within(100 << 20, had, trips.sum_by(it => it.memory, id))
    })

    tx.guard_rule(
      "a household has at most 2,000 trips, with 100,000 reasons, in 100 MiB",
      trips_fit,
      message: "There's no room for more trips. Delete some old ones.",
    )

    has_parent = households.all_changes(before.households, (_, _, now) => {
      if now is some(household) { household.has_parent() } else { true }
    })

    tx.guard_rule("a household has a parent", has_parent, message: "A household needs a parent.")

    by_parent = households.all_changes(before.households, (_, was, now) => {
      may_change_household(tx.user_id, tx.now, was, now)
    })

    kept_by_parent = tx.keeps_rule("only a parent decides who is in a household", by_parent)
    proved require kept_by_parent

    has_room = households.all_changes(before.households, (_, _, now) => {
      if now is some(household) {
        household.members.size + household.invitations.size <= 50
      } else {
        true
      }
    })

    tx.guard_rule(
      "a household has at most 50 members and invitations",
      has_room,
      message: "A household can have at most 50 members and open invitations.",
    )

    joined = households.count_by(it => it.member, tx.user_id)
    tx.guard_rule(
      "a member is in at most 20 households",
      joined <= 20,
      message: "You can be in at most 20 households.",
    )
  }
}

// What was saved before there was a limit may be over it, and then just can't grow.
fn is_within(limit: Int, before: Int, after: Int) -> Bool { after <= max(limit, before) }

fn is_owned_by<T>(row: Private<T>?, household_id: Str) -> Bool {
  if row is some(stored) { stored.owner == household_id } else { true }
}
