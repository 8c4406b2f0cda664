// The routes for trips and their lists.
import format { Flat }
import json { Json }
import time { Date }
import server/http { Created, Reply, Request, Response, SignedIn }
import server/verbs { Verbs }
import ./access { Viewer }
import ./packing/checklist { Checklist }
import ./packing/lines { Line }
import ./packing/setup { Setup }
import ./packing/trips { Trip }
import ./refusals
import ./state { database, SavedTrip, State }

type Caller = SignedIn<Text>

pub fn add_routes(edit router: http.Router<Text>) {
  router.read("GET /households/:household/trips", list)
  router.write("POST /households/:household/trips", create)
  router.read("GET /households/:household/trips/:trip", show)
  router.write("DELETE /households/:household/trips/:trip", delete)
}

data TripSummary { id: Text, name: Text, start: Date, end: Date }
data TripPage { trips: List<TripSummary>, next: Text? }
TripPage is Json { writes_null = true }

type PageSize = Int where 1 <= it <= 200
data Wanted is http.Query { from: Text = "", limit: PageSize = 50 }

// The newest come first.
fn list(caller: Caller, request: Request, household: Str, wanted: Wanted) -> TripPage {
  database.read(request, state => {
    viewer = access.member(state, caller.id, household)
    rows = state.trips.all().under(household).reversed()
    page = rows.page(wanted.from, wanted.limit, ((_, id), stored) => {
      trip = viewer.open(stored).trip
      TripSummary { id, name: trip.name, start: trip.start, end: trip.last_day() }
    })

    TripPage { trips: page.items, next: page.next }
  })
}

data TripView is Json { id: Text, trip: Trip, checklist: Flat<Checklist> }

fn view_of(state: State, viewer: Viewer, id: Str, saved: SavedTrip) -> TripView {
  checklist = Checklist(viewer.setup(state), saved.lines)
  TripView { id, trip: saved.trip, checklist: Flat { value: checklist } }
}

fn show(caller: Caller, request: Request, household: Str, trip: Str) -> TripView {
  database.read(request, state => {
    viewer = access.member(state, caller.id, household)
    view_of(state, viewer, trip, viewer.trip(state, trip))
  })
}

fn plan(setup: Setup, trip: Trip) -> List<Line> {
  lines.plan(setup, trip) catch problem { fail refusals.unusable(problem) }
}

fn create(caller: Caller, request: Request, household: Str, new: Trip) -> Response {
  database.write(request, caller, (state, tx) => {
    parent = access.parent(state, tx.user_id, household)
    id = tx.new_id()
    saved = SavedTrip { trip: new, lines: plan(parent.setup(state), new) }
    response = Created(view_of(state, parent, id, saved)).respond()
    state.trips.insert((household, id), parent.own(saved))
    response
  })
}

fn delete(caller: Caller, request: Request, household: Str, trip: Str) -> Response {
  database.write(request, caller, (state, tx) => {
    _ = access.parent(state, tx.user_id, household).trip(state, trip)
    state.trips.remove((household, trip))
    http.empty(204)
  })
}
