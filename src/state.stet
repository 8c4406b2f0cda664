// The stored data, and the rules that every change to it has to follow.
part finishing, membership, quotas, rules, versions

import bytes
import error
import json { Json }
import server/private_rows { Private }
import server/saved_state { Tx }
import server/store
import ./access { Writer }
import ./packing/checklist { Changes }
import ./packing/checks { Checks, has_the_same_lines, listed, packed }
import ./packing/coming_home { Used }
import ./packing/giving_back
import ./packing/holds { Hold }
import ./packing/items { Stock }
import ./packing/lines { Line, Place }
import ./packing/names { Key, Name }
import ./packing/setup { has_only_real_owners, owned, Setup }
import ./packing/shortages { Finished }
import ./packing/trips { Trip }
import ./packing/using_up
import ./refusals

// The list is kept as it was made, so that editing a template doesn't change a trip that's packed.
// `version` goes up whenever a quantity or a bag changes.
pub data SavedTrip {
  trip: Trip,
  lines: List<Line>,
  version: Int = 1,
  is_finished: Bool = false,

  // Only a finished trip has this, and not one that was finished before it was recorded.
  used: Used? = none,
}

pub fn SavedTrip.holds_at(self, destination: Key) -> List<Hold> {
  if @is_finished or @trip.destination != destination { return [] }

  holds.holds_of(@lines, @trip)
}

pub type State {
  // This is private, so that a household is only ever handed to one of its members.
  households: store.Table<Text, Household, store.InMemory, HouseholdIndexes> = store.Table(),

  // By household.
  pub setups: store.Table<Text, Private<Setup>> = store.Table(),

  // By household and trip.
  pub trips: store.Table<(Text, Text), Private<SavedTrip>, store.InMemory, TripIndexes> =
    store.Table(),
  pub checks: store.Table<(Text, Text), Private<Checks>, store.InMemory, CheckIndexes> =
    store.Table(),
}

pub State is store.Tables

pub const database = saved_state.Database<State>.new()

pub State is saved_state.Stored {
  keeps_members = true

  // This runs after every change, whichever route made it. If a rule is broken, nothing is saved.
  // A `proved require` is only proved of the routes if it stands here, and not in a helper.
  fn rules(before: State, after: State, edit tx: Tx) {
    // A new table won't compile until it's listed here.
    State { households: _, setups: _, trips: _, checks: _ } = after

    // Who may write.
    kept_define = tx.keeps_rule(
      "only a household's parents change its definitions",
      only_parents_define(before, after, tx.user_id),
    )
    proved require kept_define

    kept_plan = tx.keeps_rule(
      "only a household's parents change its trips",
      only_parents_plan(before, after, tx.user_id),
    )
    proved require kept_plan

    kept_members = tx.keeps_rule(
      "only a household's members check things off",
      only_members_check_off(before, after, tx.user_id),
    )
    proved require kept_members

    kept_by_parent = tx.keeps_rule(
      "only a parent decides who is in a household",
      only_parents_choose_members(before, after, tx.user_id, tx.now),
    )
    proved require kept_by_parent

    // A trip's life.
    kept_versions = tx.keeps_rule(
      "a list's version rises whenever it differs",
      versions_rise(before, after, tx.user_id),
    )
    proved require kept_versions

    kept_checks = tx.keeps_rule(
      "changing a trip leaves its check marks alone",
      changed_trips_keep_marks(before, after),
    )
    proved require kept_checks

    kept_finished = tx.keeps_rule(
      "a finished trip can only be reopened or deleted",
      finished_trips_stay(before, after, tx.user_id),
    )
    proved require kept_finished

    kept_alone = tx.keeps_rule(
      "reopening changes no other trip, and no check mark",
      trips_reopen_alone(before, after, tx.user_id),
    )
    proved require kept_alone

    kept_marks = tx.keeps_rule(
      "a finished trip's check marks stay as they are",
      finished_trips_keep_marks(before, after, tx.user_id),
    )
    proved require kept_marks

    // The rest are checked on every write, and aren't proved of every route.
    owns_enough = households_own_enough(before, after, tx.user_id)
    tx.guard_rule("the destinations never have more than the household owns", owns_enough)

    has_parent = households_have_parents(before, after)
    tx.guard_rule("a household has a parent", has_parent, message: "A household needs a parent.")

    keep_quotas(before, after, edit tx)
  }
}
