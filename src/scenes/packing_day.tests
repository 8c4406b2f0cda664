// Plays out a drawn day of packing on the server. A parent keeps changing the trip while a helper
// fills real bags, and each reply is compared with what's in those.
import json { Json }
import server/scenarios { kill, Reply, start, TestClient }
import ../main { with_server }
import ./helpers/family { Family }
import ./helpers/families { sportlov_family, sportlov_trip }

type Few = Int where 0 <= it <= 5

// Each is a PATCH of `sportlov_trip`. Some leave its list as it is, and some only move things.
table Patch  | body: Str {
  longer     | `{"end":"2027-03-06"}`
  shorter    | `{"end":"2027-03-02"}`
  renamed    | `{"name":"Renamed"}`
  thawed     | `{"weather":{"snow":false}}`
  washed     | `{"laundry":{"every_days":2}}`
  elsa_alone | `{"people":["elsa"]}`
  nils_first | `{"people":["nils","elsa"]}`
  no_swim    | `{"activities":[]}`
  one_bag    | `{"bags":[{"name":"car"}]}`
  no_bags    | `{"bags":[]}`
  only_swim  | `{"templates":[]}`
}

// Each changes a list only when it's next planned.
table Edit   | path: Str        | body: Str {
  nils_older | "people/nils"    | `{"name":"Nils","fields":{"age":3}}`
  more_towel | "templates/swim" | `{"name":"Swim","rules":[{"item":"towel","quantity":2}]}`
  socks_last | "items/socks"    | `{"name":"Thick socks","kind":"reusable"}`
}

// Lines and bags are picked by position, from the list as the helper last saw it.
type Step =
  | patch(Patch)
  | put_back
  | refresh
  | edit_definition(Edit)
  | look
  | pack(line: Few, count: Few)
  | pack_bag(Few)
  | follow_to_do
  | restart

// A reply, as a client would read it.
data Entry { item: Text, person: Text?, quantity: Int, packed: Int }
data Bag { name: Text, is_done: Bool, lines: List<Entry> }
data Things { bag: Text, item: Text, person: Text?, count: Int }
data Changes { add: List<Things>, remove: List<Things> }
data Page is Json { version: Int, bags: List<Bag>, to_do: Changes, changes: Changes? }

data Spot { bag: Text, item: Text, person: Text? }

// It has no count of 0, so `==` compares what's there.
type Counts = Map<Spot, Int>

fn set_count(edit counts: Counts, spot: Spot, count: Int) {
  if count == 0 { _ = counts.swap_remove(spot) } else { counts[spot] = count }
}

fn read_page(reply: Reply) -> Page {
  expect reply.status() == 200
  json.decode<Page>(reply.body) catch e { panic("{e}") }
}

fn Page.counts(self, count_of: fn(Entry) -> Int) -> Counts {
  var counts: Counts = Map()
  for bag in @bags {
    for entry in bag.lines {
      spot = Spot { bag: bag.name, item: entry.item, person: entry.person }
      set_count(edit counts, spot, (counts.get(spot) else 0) + count_of(entry))
    }
  }

  counts
}

fn Page.listed(self) -> Counts { @counts(entry => entry.quantity) }

fn in_bag(counts: Counts, bag: Str) -> Counts {
  var kept = copy counts
  kept.retain((spot, _) => spot.bag == bag)
  kept
}

// Returns what there would be after doing as it says. It may only name each spot once.
fn Changes.applied_to(self, before: Counts) -> Counts {
  var after = copy before, named = Set<Spot>()
  for at, things in @add + @remove {
    spot = Spot { bag: things.bag, item: things.item, person: things.person }
    expect things.count > 0 and not named.has(spot)
    named.add(spot)
    moved = if at < @add.size { things.count } else { -things.count }
    set_count(edit after, spot, (before.get(spot) else 0) + moved)
  }

  after
}

// `packed` is what's really in the bags, `current` the latest list, and `seen` the helper's.
type Day {
  family: Family,
  helper: TestClient,
  trip: Text,
  packed: Counts = Map(),
  current: Page,
  seen: Page,
}

fn Day.replanned(edit self, reply: Reply) {
  page = read_page(reply)
  expect page.changes.map(changes => changes.applied_to(@current.listed())) == page.listed()
  expect page.version == @current.version + if page.listed() == @current.listed() { 0 } else { 1 }
  @expect_true_to_bags(page)
  @current = page
}

fn Day.expect_true_to_bags(self, page: Page) {
  expect page.counts(entry => entry.packed) == @packed
  expect page.to_do.applied_to(@packed) == page.listed()
  for bag in page.bags {
    expect bag.is_done == (in_bag(@packed, bag.name) == in_bag(page.listed(), bag.name))
  }
}

fn Day.pack(edit self, spot: Spot, count: Int) {
  body = json.object()
    .put("bag", spot.bag)
    .put("item", spot.item)
    .put("person", spot.person)
    .put("count", count)
  is_known = @current.listed().has(spot) or @packed.has(spot)
  expect @helper.put("{@trip}/packed", body.finish()).status() == if is_known { 204 } else { 404 }
  if is_known { set_count(edit @packed, spot, count) }
}

// The helper makes the bag match the list that they saw, unless they're told that it's old.
fn Day.pack_bag(edit self, bag: Text) {
  body = json.object().put("version", @seen.version).finish()
  status = @helper.post("{@trip}/bags/{bag}/done", body).status()
  wanted = in_bag(@current.listed(), bag)
  if @seen.version != @current.version {
    expect status == 409
  } else if wanted.is_empty() and in_bag(@packed, bag).is_empty() {
    expect status == 404
  } else {
    expect status == 204
    @packed.retain((spot, _) => spot.bag != bag)
    for spot, count in in_bag(@seen.listed(), bag) { @packed[spot] = count }
    expect in_bag(@packed, bag) == wanted
  }
}

fn Day.follow_to_do(edit self) {
  to_do = read_page(@helper.get(@trip)).to_do
  after = to_do.applied_to(@packed)
  for things in to_do.add + to_do.remove {
    spot = Spot { bag: things.bag, item: things.item, person: things.person }
    @pack(spot, after.get(spot) else 0)
  }

  page = read_page(@helper.get(@trip))
  expect @packed == page.listed() and page.bags.all(bag => bag.is_done)
  expect page.to_do == Changes { add: [], remove: [] }
}

fn Day.take_step(edit self, step: Step) {
  match step {
    :patch(patch) => @replanned(@family.parent.patch(@trip, patch.body))
    :put_back => @replanned(@family.parent.put(@trip, sportlov_trip))
    :refresh => @replanned(@family.parent.post("{@trip}/refresh", ""))
    :edit_definition(change) => @family.define(change.path, change.body)
    :look => @seen = read_page(@helper.get(@trip))
    :pack(line, count) => {
      spots = @seen.counts(_ => 1).keys()
      if not spots.is_empty() { @pack(spots[line % spots.size], count) }
    }
    :pack_bag(at) => if not @seen.bags.is_empty() {
      @pack_bag(@seen.bags[at % @seen.bags.size].name)
    }
    :follow_to_do => @follow_to_do()
    :restart => {
      kill()
      start([])
    }
  }
}

// `trip` is the path of a new `sportlov_trip`.
fn play(family: Family, helper: TestClient, trip: Str, steps: [Step]) {
  first = read_page(helper.get(trip))
  var day = Day { family, helper, trip, current: first, seen: first }
  for step in steps + [:follow_to_do] {
    day.take_step(step)
    page = read_page(helper.get(trip))
    expect page.version == day.current.version and page.listed() == day.current.listed()
    day.expect_true_to_bags(page)
  }
}

test "after any changes and check marks, doing what's left makes every bag right" (
  steps: [Step; 16],
) with scenarios {
  set_time_limit(120s)
  with_server(() => {
    family = sportlov_family()
    trip = family.save(sportlov_trip)
    (mormor, _) = family.add_member("mormor", "helper")
    play(family, mormor, trip, steps)
  })
}
