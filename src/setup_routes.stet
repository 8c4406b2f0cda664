// The routes by which parents edit a household's definitions.
import error
import server/http { Request, Response, SignedIn }
import server/verbs { Verbs }
import ./access
import ./packing/destinations { Destination }
import ./packing/fields { Field }
import ./packing/items { Item }
import ./packing/names { FieldName, Key }
import ./packing/setup { Person, remove, Setup }
import ./packing/templates { Template }
import ./refusals
import ./state { database }

type Caller = SignedIn<Text>

pub fn add_routes(edit router: http.Router<Text>) {
  router.read("GET /households/:household/setup", show)
  router.write("PUT /households/:household/person-fields/:name", put_person_field)
  router.write("DELETE /households/:household/person-fields/:name", delete_person_field)
  router.write("PUT /households/:household/trip-fields/:name", put_trip_field)
  router.write("DELETE /households/:household/trip-fields/:name", delete_trip_field)
  router.write("PUT /households/:household/people/:key", put_person)
  router.write("DELETE /households/:household/people/:key", delete_person)
  router.write("PUT /households/:household/items/:key", put_item)
  router.write("DELETE /households/:household/items/:key", delete_item)
  router.write("PUT /households/:household/templates/:key", put_template)
  router.write("DELETE /households/:household/templates/:key", delete_template)
  router.write("PUT /households/:household/destinations/:key", put_destination)
  router.write("DELETE /households/:household/destinations/:key", delete_destination)
}

fn show(caller: Caller, request: Request, household: Str) -> Setup {
  database.read(request, state => access.parent(state, caller.id, household).setup(state))
}

fn put(caller: Caller, request: Request, household: Str, define: fn(edit Setup)) -> Response {
  database.write(request, caller, (state, tx) => {
    parent = access.parent(state, tx.user_id, household)
    var changed = parent.setup(state)
    define(edit changed)
    changed.check() catch problem { fail refusals.unusable(problem) }
    state.setups.put(household, parent.own(changed))
    http.empty(204)
  })
}

// `undefine` returns false if there's no such definition.
fn delete(
  caller: Caller,
  request: Request,
  household: Str,
  undefine: fn(edit Setup) -> Bool,
) -> Response {
  database.write(request, caller, (state, tx) => {
    parent = access.parent(state, tx.user_id, household)
    var changed = parent.setup(state)
    if not undefine(edit changed) { fail error.not_found() }

    changed.check() catch problem { fail refusals.in_use(problem) }
    state.setups.put(household, parent.own(changed))
    http.empty(204)
  })
}

fn put_person_field(
  caller: Caller,
  request: Request,
  household: Str,
  name: FieldName,
  field: Field,
) -> Response {
  put(caller, request, household, it => it.person_fields[name] = field)
}

fn delete_person_field(
  caller: Caller,
  request: Request,
  household: Str,
  name: FieldName,
) -> Response {
  delete(caller, request, household, it => it.remove_person_field(name))
}

fn put_trip_field(
  caller: Caller,
  request: Request,
  household: Str,
  name: FieldName,
  field: Field,
) -> Response {
  put(caller, request, household, it => it.trip_fields[name] = field)
}

fn delete_trip_field(
  caller: Caller,
  request: Request,
  household: Str,
  name: FieldName,
) -> Response {
  delete(caller, request, household, it => remove(edit it.trip_fields, name))
}

fn put_person(
  caller: Caller,
  request: Request,
  household: Str,
  key: Key,
  person: Person,
) -> Response {
  put(caller, request, household, it => it.people[key] = person)
}

fn delete_person(caller: Caller, request: Request, household: Str, key: Key) -> Response {
  delete(caller, request, household, it => it.remove_person(key))
}

fn put_item(caller: Caller, request: Request, household: Str, key: Key, item: Item) -> Response {
  put(caller, request, household, it => it.items[key] = item)
}

fn delete_item(caller: Caller, request: Request, household: Str, key: Key) -> Response {
  delete(caller, request, household, it => it.remove_item(key))
}

fn put_template(
  caller: Caller,
  request: Request,
  household: Str,
  key: Key,
  template: Template,
) -> Response {
  put(caller, request, household, it => it.templates[key] = template)
}

fn delete_template(caller: Caller, request: Request, household: Str, key: Key) -> Response {
  delete(caller, request, household, it => remove(edit it.templates, key))
}

fn put_destination(
  caller: Caller,
  request: Request,
  household: Str,
  key: Key,
  destination: Destination,
) -> Response {
  put(caller, request, household, it => it.destinations[key] = destination)
}

// Whatever isn't at a destination is at home, so that's where its things then are.
fn delete_destination(caller: Caller, request: Request, household: Str, key: Key) -> Response {
  delete(caller, request, household, it => remove(edit it.destinations, key))
}
