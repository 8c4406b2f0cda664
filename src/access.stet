// Who may do what. Handlers look inside a household's rows only through these functions.
import error
import server/private_rows { Private, Reader }
import ./packing/checks { Checks }
import ./packing/holds { Hold }
import ./packing/names { Key }
import ./packing/setup { Setup }
import ./packing/shortages { Finished }
import ./state { Role, SavedTrip, State }

// A member of one household. The fields are private, so that a handler can't read a row by itself.
pub check Viewer { reader: Reader, member_id: Text, pub readonly role: Role }

// Someone else's household gets 404, as if it didn't exist.
pub fn member(state: State, member_id: Str, household_id: Str) -> Viewer {
  claim succeeds == (state.role(household_id, member_id) is not none)
  claim if succeeds {
    result.reader.owner == household_id and state.role(household_id, member_id) == result.role
  }

  role = error.found(state.role(household_id, member_id))
  Viewer { reader: private_rows.read_as(household_id), member_id, role }
}

pub fn parent(state: State, member_id: Str, household_id: Str) -> Viewer {
  claim succeeds == (state.role(household_id, member_id) == :parent)

  viewer = member(state, member_id, household_id)
  viewer.require_parent()
  viewer
}

fn Viewer.require_parent(self) {
  if @role != :parent { fail error.forbidden("Only a parent can do that.") }
}

// Anyone may leave.
pub fn Viewer.permit_removal(self, member_id: Str) {
  if member_id != @member_id { @require_parent() }
}

pub fn Viewer.may_see_invitations(self) -> Bool { @role == :parent }

pub fn Viewer.household_id(self) -> Str { @reader.owner }

// Marks a row as this household's.
pub fn Viewer.own<T>(self, take row: T) -> Private<T> {
  claim result.owner == @household_id()

  Private(@reader.owner, row)
}

pub fn Viewer.open<T>(self, stored: Private<T>) -> read T {
  from stored

  stored.read(@reader) else panic("a row is kept under its household's id")
}

pub fn Viewer.setup(self, state: State) -> Setup {
  stored = state.setups.get(@household_id()) else return Setup {}
  @open(stored)
}

pub fn Viewer.trip(self, state: State, id: Str) -> SavedTrip {
  stored = error.found(state.trips.get((@household_id(), id)))
  @open(stored)
}

pub fn Viewer.unfinished_trip(self, state: State, id: Str) -> SavedTrip {
  saved = @trip(state, id)
  saved.require_unfinished()
  saved
}

// What the household's other trips hold at this one's destination. Holds aren't stored apart from
// the lists, so a list that's replaced or deleted has given up its own.
pub fn Viewer.held_by_others(self, state: State, id: Str, destination: Key?) -> List<Hold> {
  key = destination else return []
  var held = List<Hold>()
  for row in state.trips.all().under(@household_id()) {
    if row.key().1 != id { held.append(row.read(stored => @open(stored).holds_at(key))) }
  }

  held
}

// This leaves out those that have no record of what they used up.
pub fn Viewer.finished_trips(self, state: State) -> List<Finished> {
  var finished = List<Finished>()
  for row in state.trips.all().under(@household_id()) {
    found = row.read(stored => {
      used = try @open(stored).used
      some(Finished { id: row.key().1, turn: used.turn, short_of: used.short_of })
    })

    finished.push(found else continue)
  }

  finished
}

pub fn Viewer.checks(self, state: State, trip_id: Str) -> Checks {
  stored = state.checks.get((@household_id(), trip_id)) else return Map()
  @open(stored)
}

// Whoever is making a change to a household's rows. `State.rules` can't look inside a row by
// itself, and looks as they would. Unlike a Viewer, they may be a stranger, who can open nothing.
pub check Writer { reader: Reader? }

pub fn Writer.new(state: State, user_id: Str, household_id: Str) -> Writer {
  viewer = member(state, user_id, household_id) catch _ { return Writer { reader: none } }
  Writer { reader: viewer.reader }
}

// Returns none if there's no row, or if it isn't theirs to see.
pub fn Writer.open<T>(self, row: Private<T>?) -> read T? {
  from row

  row?.read(try @reader)
}
