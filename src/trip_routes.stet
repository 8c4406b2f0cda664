// The routes for trips and their lists.
import error
import format { Flat }
import json { Json }
import time { Date }
import server/http { Created, Reply, Request, Response, SignedIn }
import server/verbs { Verbs }
import ./access { Viewer }
import ./packing/checklist { Changes, Checklist }
import ./packing/checks
import ./packing/holds { Hold }
import ./packing/items { Count }
import ./packing/lines { Line, Place }
import ./packing/names { Key }
import ./packing/setup { Setup }
import ./packing/trips { Trip }
import ./refusals
import ./state { database, SavedTrip, State }

type Caller = SignedIn<Text>

pub fn add_routes(edit router: http.Router<Text>) {
  router.read("GET /households/:household/trips", list)
  router.write("POST /households/:household/trips", create)
  router.read("GET /households/:household/trips/:trip", show)
  router.write("PUT /households/:household/trips/:trip", replace_trip)
  router.write("PATCH /households/:household/trips/:trip", amend)
  router.write("POST /households/:household/trips/:trip/refresh", refresh)
  router.write("POST /households/:household/trips/:trip/finish", finish)
  router.write("POST /households/:household/trips/:trip/reopen", reopen)
  router.write("DELETE /households/:household/trips/:trip", delete)
  router.write("PUT /households/:household/trips/:trip/packed", check_off)
  router.write("POST /households/:household/trips/:trip/bags/:bag/done", check_off_bag)
}

data TripSummary { id: Text, name: Text, start: Date, end: Date, is_finished: Bool }
data TripPage { trips: List<TripSummary>, next: Text? }
TripPage is Json { writes_null = true }

type PageSize = Int where 1 <= it <= 200
data Wanted is http.Query { from: Text = "", limit: PageSize = 50 }

// The newest come first.
fn list(caller: Caller, request: Request, household: Str, wanted: Wanted) -> TripPage {
  database.read(request, state => {
    viewer = access.member(state, caller.id, household)
    rows = state.trips.all().under(household).reversed()
    page = rows.page(wanted.from, wanted.limit, ((_, id), stored) => {
      SavedTrip { trip, is_finished, .. } = viewer.open(stored)
      TripSummary { id, name: trip.name, start: trip.start, end: trip.last_day(), is_finished }
    })

    TripPage { trips: page.items, next: page.next }
  })
}

// It's `is_out_of_date` if the household's definitions and other trips would now give another list.
// Only the reply to a change has `changes`.
data TripView is Json {
  id: Text,
  version: Int,
  is_finished: Bool,
  is_out_of_date: Bool = false,
  trip: Trip,
  changes: Changes? = none,
  checklist: Flat<Checklist>,
}

fn view_of(state: State, viewer: Viewer, id: Str, saved: SavedTrip) -> TripView {
  members = state.household(viewer).members
  list = Checklist(
    viewer.setup(state),
    saved.trip.destination,
    saved.lines,
    saved.is_finished,
    viewer.checks(state, id),
    member_id => members.get(member_id)?.name,
  )
  TripView {
    id,
    version: saved.version,
    is_finished: saved.is_finished,
    trip: saved.trip,
    checklist: Flat { value: list },
  }
}

fn show(caller: Caller, request: Request, household: Str, trip: Str) -> TripView {
  database.read(request, state => look_at(state, caller.id, household, trip))
}

fn look_at(state: State, member_id: Str, household: Str, trip: Str) -> TripView {
  viewer = access.member(state, member_id, household)
  saved = viewer.trip(state, trip)
  if saved.is_finished { return view_of(state, viewer, trip, saved) }

  held = viewer.held_by_others(state, trip, saved.trip.destination)
  is_out_of_date = not lines.is_current(saved.lines, viewer.setup(state), saved.trip, held)
  TripView { ..view_of(state, viewer, trip, saved), is_out_of_date }
}

type Outcome = shown(TripView) | refused(error.Error)

fn outcome_of(state: State, member_id: Str, household: Str, trip: Str) -> Outcome {
  :shown(look_at(state, member_id, household, trip) catch e { return :refused(e) })
}

// Nothing calls this, but it's proved. Someone who asks to see a household's trip, and isn't a
// member, gets the same refusal whatever is stored, even if there's no such household.
pub fn hides_trips(
  state: State,
  other: State,
  member_id: Str,
  household: Str,
  trip: Str,
) -> ProofOnly<Bool> fails nothing {
  claim result

  if state.role(household, member_id) is not none or other.role(household, member_id) is not none {
    return proof_only(true)
  }

  (first, second) =
    (outcome_of(state, member_id, household, trip), outcome_of(other, member_id, household, trip))
  proof_only(first is :refused(_) and identical(first, second))
}

// This is called in the change that saves the list, so two parents can't count on the same things.
fn plan(state: State, parent: Viewer, id: Str, trip: Trip) -> List<Line> {
  held = parent.held_by_others(state, id, trip.destination)
  lines.plan(parent.setup(state), trip, held) catch problem { fail refusals.unusable(problem) }
}

fn create(caller: Caller, request: Request, household: Str, new: Trip) -> Response {
  database.write(request, caller, (state, tx) => {
    parent = access.parent(state, tx.user_id, household)
    id = tx.new_id()
    saved = SavedTrip { trip: new, lines: plan(state, parent, id, new) }
    response = Created(view_of(state, parent, id, saved)).respond()
    state.trips.insert((household, id), parent.own(saved))
    response
  })
}

fn replace_trip(
  caller: Caller,
  request: Request,
  household: Str,
  trip: Str,
  new: Trip,
) -> Response {
  replan(caller, request, household, trip, _ => new)
}

fn amend(
  caller: Caller,
  request: Request,
  household: Str,
  trip: Str,
  patch: http.Patch<Trip>,
) -> Response {
  replan(caller, request, household, trip, current => patch.applied_to(current))
}

fn refresh(caller: Caller, request: Request, household: Str, trip: Str) -> Response {
  replan(caller, request, household, trip, current => current)
}

// The check marks are in a table of their own, which this leaves alone.
fn replan(
  caller: Caller,
  request: Request,
  household: Str,
  id: Str,
  change: fn(Trip) -> Trip fails error.Error,
) -> Response {
  database.write(request, caller, (state, tx) => {
    parent = access.parent(state, tx.user_id, household)
    before = parent.unfinished_trip(state, id)
    trip = change(before.trip)
    planned = plan(state, parent, id, trip)
    (saved, changes) = before.revised(trip, planned)
    response = http.json_of(200, TripView { ..view_of(state, parent, id, saved), changes })
    state.trips.put((household, id), parent.own(saved))
    response
  })
}

fn finish(caller: Caller, request: Request, household: Str, trip: Str) -> Response {
  database.write(request, caller, (state, tx) => {
    parent = access.parent(state, tx.user_id, household)
    var saved = parent.trip(state, trip), setup = parent.setup(state)
    held = parent.held_by_others(state, trip, saved.trip.destination)
    saved.finish(edit setup, held, parent.finished_trips(state))
    state.setups.put(household, parent.own(setup))
    response = http.json_of(200, view_of(state, parent, trip, saved))
    state.trips.put((household, trip), parent.own(saved))
    response
  })
}

// A trip and the definitions as reopening would leave them, and what the other lists hold.
data Reopened { saved: SavedTrip, setup: Setup, held: List<Hold> }

fn Reopened.new(state: State, parent: Viewer, id: Str) -> Reopened {
  var saved = parent.trip(state, id), setup = parent.setup(state)
  saved.reopen(edit setup, parent.finished_trips(state))
  held = parent.held_by_others(state, id, saved.trip.destination)
  Reopened { saved, setup, held }
}

fn Reopened.is_out_of_date(self) -> Bool {
  not lines.is_current(@saved.lines, @setup, @saved.trip, @held)
}

fn reopen(caller: Caller, request: Request, household: Str, trip: Str) -> Response {
  // Comparing the list with a fresh one can take longer than a change may, so it's done first, and
  // again only if something has changed meanwhile. Refusals are left to the change, which knows
  // whether this request is a repeat.
  foreseen = database.read(request, state => {
    reopened = Reopened(state, access.parent(state, caller.id, household), trip) catch _ {
      return none
    }

    some((reopened, reopened.is_out_of_date()))
  })

  database.write(request, caller, (state, tx) => {
    parent = access.parent(state, tx.user_id, household)
    reopened = Reopened(state, parent, trip)
    is_out_of_date = if foreseen is some((seen, answer)) and seen == reopened {
      answer
    } else {
      reopened.is_out_of_date()
    }

    state.setups.put(household, parent.own(reopened.setup))
    state.trips.put((household, trip), parent.own(reopened.saved))
    http.json_of(200, TripView { ..view_of(state, parent, trip, reopened.saved), is_out_of_date })
  })
}

fn delete(caller: Caller, request: Request, household: Str, trip: Str) -> Response {
  database.write(request, caller, (state, tx) => {
    _ = access.parent(state, tx.user_id, household).trip(state, trip)
    state.trips.remove((household, trip))
    state.checks.remove((household, trip))
    http.empty(204)
  })
}

data Packed is Json { bag: Key, item: Key, person: Key? = none, count: Count }

fn check_off(
  caller: Caller,
  request: Request,
  household: Str,
  trip: Str,
  packed: Packed,
) -> Response {
  database.write(request, caller, (state, tx) => {
    viewer = access.member(state, tx.user_id, household)
    planned = viewer.unfinished_trip(state, trip).lines
    place = Place { bag: packed.bag, item: packed.item, person: packed.person }
    var checked = viewer.checks(state, trip)
    if not checks.check_off(edit checked, planned, place, packed.count, tx.user_id, tx.now) {
      fail error.not_found("The list has no such line.")
    }

    state.checks.put((household, trip), viewer.own(checked))
    http.empty(204)
  })
}

// The version of the list that the caller packed from. Without it, they could check off something
// that was added after they last looked.
data Seen is Json { version: Int }

fn check_off_bag(
  caller: Caller,
  request: Request,
  household: Str,
  trip: Str,
  bag: Key,
  seen: Seen,
) -> Response {
  database.write(request, caller, (state, tx) => {
    viewer = access.member(state, tx.user_id, household)
    saved = viewer.unfinished_trip(state, trip)
    var checked = viewer.checks(state, trip)
    saved.check_off_bag(edit checked, bag, seen.version, tx.user_id, tx.now)
    state.checks.put((household, trip), viewer.own(checked))
    http.empty(204)
  })
}
