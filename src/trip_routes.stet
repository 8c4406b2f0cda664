// The routes for trips and their lists.
import error
import format { Flat }
import json { Json }
import time { Date }
import server/http { Created, Reply, Request, Response, SignedIn }
import server/verbs { Verbs }
import ./access { Viewer }
import ./packing/checklist { Checklist }
import ./packing/checks
import ./packing/items { Count }
import ./packing/lines { Line, Place }
import ./packing/names { Key }
import ./packing/setup { Setup }
import ./packing/trips { Trip }
import ./refusals
import ./state { database, SavedTrip, State }

type Caller = SignedIn<Text>

pub fn add_routes(edit router: http.Router<Text>) {
  router.read("GET /households/:household/trips", list)
  router.write("POST /households/:household/trips", create)
  router.read("GET /households/:household/trips/:trip", show)
  router.write("DELETE /households/:household/trips/:trip", delete)
  router.write("PUT /households/:household/trips/:trip/packed", check_off)
}

data TripSummary { id: Text, name: Text, start: Date, end: Date }
data TripPage { trips: List<TripSummary>, next: Text? }
TripPage is Json { writes_null = true }

type PageSize = Int where 1 <= it <= 200
data Wanted is http.Query { from: Text = "", limit: PageSize = 50 }

// The newest come first.
fn list(caller: Caller, request: Request, household: Str, wanted: Wanted) -> TripPage {
  database.read(request, state => {
    viewer = access.member(state, caller.id, household)
    rows = state.trips.all().under(household).reversed()
    page = rows.page(wanted.from, wanted.limit, ((_, id), stored) => {
      trip = viewer.open(stored).trip
      TripSummary { id, name: trip.name, start: trip.start, end: trip.last_day() }
    })

    TripPage { trips: page.items, next: page.next }
  })
}

data TripView is Json { id: Text, trip: Trip, checklist: Flat<Checklist> }

fn view_of(state: State, viewer: Viewer, id: Str, saved: SavedTrip) -> TripView {
  members = state.household(viewer).members
  checklist = Checklist(
    viewer.setup(state),
    saved.lines,
    viewer.checks(state, id),
    member_id => members.get(member_id)?.name,
  )
  TripView { id, trip: saved.trip, checklist: Flat { value: checklist } }
}

fn show(caller: Caller, request: Request, household: Str, trip: Str) -> TripView {
  database.read(request, state => {
    viewer = access.member(state, caller.id, household)
    view_of(state, viewer, trip, viewer.trip(state, trip))
  })
}

fn plan(setup: Setup, trip: Trip) -> List<Line> {
  lines.plan(setup, trip) catch problem { fail refusals.unusable(problem) }
}

fn create(caller: Caller, request: Request, household: Str, new: Trip) -> Response {
  database.write(request, caller, (state, tx) => {
    parent = access.parent(state, tx.user_id, household)
    id = tx.new_id()
    saved = SavedTrip { trip: new, lines: plan(parent.setup(state), new) }
    response = Created(view_of(state, parent, id, saved)).respond()
    state.trips.insert((household, id), parent.own(saved))
    response
  })
}

fn delete(caller: Caller, request: Request, household: Str, trip: Str) -> Response {
  database.write(request, caller, (state, tx) => {
    _ = access.parent(state, tx.user_id, household).trip(state, trip)
    state.trips.remove((household, trip))
    state.checks.remove((household, trip))
    http.empty(204)
  })
}

data Packed is Json { bag: Key, item: Key, person: Key? = none, count: Count }

fn check_off(
  caller: Caller,
  request: Request,
  household: Str,
  trip: Str,
  packed: Packed,
) -> Response {
  database.write(request, caller, (state, tx) => {
    viewer = access.member(state, tx.user_id, household)
    planned = viewer.trip(state, trip).lines
    place = Place { bag: packed.bag, item: packed.item, person: packed.person }
    var checked = viewer.checks(state, trip)
    if not checks.check_off(edit checked, planned, place, packed.count, tx.user_id, tx.now) {
      fail error.not_found("The list has no such line.")
    }

    state.checks.put((household, trip), viewer.own(checked))
    http.empty(204)
  })
}
