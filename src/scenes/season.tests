// Plays out a drawn season of trips on the server, beside a slow model of README.md's rules for
// destinations. The model calls none of the program's code, and hands things out one at a time.
import json { Json }
import server/scenarios { kill, Reply, start }
import ../main { with_server }
import ./helpers/family { Family }
import ./helpers/replies { is_stopped_by }

type Few = Int where 0 <= it <= 4
type Day = Int where 1 <= it <= 4
type Slot = Int where 0 <= it <= 2

type Thing = snack | towel
type Kind = used_up | washable | reusable
type Owner = elsa | nils | household
type Site = cabin | school

table Party  | people: List<Owner> {
  elsa_alone | [:elsa]
  elsa_first | [:elsa, :nils]
  nils_first | [:nils, :elsa]
}

// Most go to the cabin, so that they compete.
table Goal | site: Site? {
  cabin    | :cabin
  skiing   | :cabin
  fishing  | :cabin
  school   | :school
  park     | none
}

// Every trip needs two of each thing for each person, and one more for everyone.
data Outing { party: Party, goal: Goal, days: (Day, Day) }

type Step =
  | save(Slot, Outing)
  | refresh(Slot)
  | finish(Slot)
  | reopen(Slot)
  | delete(Slot)
  | keep(Site, Thing, Owner, Few)
  | own(Thing, Owner, Few, Few)
  | set_kind(Thing, Kind)
  | remove_site(Site)
  | restart

// At first, every owner has that many of each thing at the cabin and at home, and one at school.
data Opening { at_cabin: Few, at_home: Few, first_trips: [Outing; 3] }

data Season { opening: Opening, steps: [Step; 12] }

// The lists are saved, and then each owner's snacks at the cabin are counted again, twice.
data Recounts { opening: Opening, at_cabin: [[Few; 3]; 2] }

// The line for everyone has the household as its `who`.
data Row { thing: Thing, who: Owner, kind: Kind, own_there: Int, shared_there: Int, in_bag: Int }

// One thing that finishing took, from a site or from home.
data Gone { thing: Thing, owner: Owner, site: Site? }

data Saved {
  path: Text,
  outing: Outing,
  rows: List<Row>,
  is_finished: Bool = false,
  gone: List<Gone> = [],
  short_of: Set<Thing> = Set(),
}

type Counts = Map<(Thing, Owner), Int>

type Model {
  kinds: Map<Thing, Kind>,
  owned: Counts,
  sites: Map<Site, Counts>,
  trips: Map<Int, Saved> = Map(),

  // A slot is added each time that its trip is finished, and taken out of its earlier place.
  finishing_order: List<Int> = [],
}

fn counts_of(count: Int) -> Counts {
  Map.of_pairs(Thing.all.flat_map(thing => Owner.all.map(owner => ((thing, owner), count))))
}

fn count_in(counts: Counts, thing: Thing, owner: Owner) -> Int {
  counts.get((thing, owner)) else panic("every count is listed")
}

fn take_one(edit counts: Counts, thing: Thing, owner: Owner) -> Bool {
  left = count_in(counts, thing, owner)
  if left > 0 { counts[(thing, owner)] = left - 1 }
  left > 0
}

fn Outing.first(self) -> Int { min(@days.0, @days.1) }
fn Outing.last(self) -> Int { max(@days.0, @days.1) }

fn Model.at_home(self) -> Counts {
  Map.of_pairs(@owned.map(((thing, owner), count) => {
    ((thing, owner), count - @sites.values().sum(it => count_in(it, thing, owner)))
  }))
}

fn Model.owns_enough(self) -> Bool { @at_home().all((_, count) => count >= 0) }

// What the trips in these slots hold of one owner's things at a site, on one day.
fn Model.held(self, slots: [Int], site: Site, thing: Thing, owner: Owner, day: Int) -> Int {
  var held = 0
  for slot, trip in @trips {
    if not slots.has(slot) or trip.is_finished or trip.outing.goal.site != site { continue }

    for row in trip.rows.filter(it => it.thing == thing) {
      is_used_up = row.kind == :used_up or @kinds.get(thing) == :used_up
      if not is_used_up and not (trip.outing.first() <= day <= trip.outing.last()) { continue }

      if owner == :household {
        held += row.shared_there
      } else if row.who == owner {
        held += row.own_there
      }
    }
  }

  held
}

// Returns none if the trip's destination has been removed.
fn Model.plan(self, slot: Int, outing: Outing) -> List<Row>? {
  var home = @at_home(), free = counts_of(0), rows = List<Row>()
  if outing.goal.site is some(site) {
    others = @trips.keys().filter(it => it != slot)
    for (thing, owner), count in try @sites.get(site) {
      free[(thing, owner)] = count
      for day in outing.first()..=outing.last() {
        left = count - @held(others, site, thing, owner, day)
        free[(thing, owner)] = min(count_in(free, thing, owner), left)
      }
    }
  }

  for thing, kind in @kinds {
    for who in outing.party.people + [:household] {
      var row = Row { thing, who, kind, own_there: 0, shared_there: 0, in_bag: 0 }
      for _ in 0..(if who == :household { 1 } else { 2 }) {
        if who != :household and take_one(edit free, thing, who) {
          row.own_there += 1
        } else if who != :household and take_one(edit home, thing, who) {
          row.in_bag += 1
        } else if take_one(edit free, thing, :household) {
          row.shared_there += 1
        } else {
          row.in_bag += 1
        }
      }

      rows.push(row)
    }
  }

  rows
}

fn Model.is_out_of_date(self, slot: Int, trip: Saved) -> Bool {
  if trip.is_finished { return false }

  fresh = @plan(slot, trip.outing) else return true
  fresh.map(it => (it.own_there, it.shared_there))
    != trip.rows.map(it => (it.own_there, it.shared_there))
}

fn Model.supplies(self, rows: [Row]) -> List<Supply> {
  var home = @at_home(), supplies = List<Supply>()
  for row in rows {
    var supply = Supply { own: 0, from_household: 0, missing: 0 }
    for _ in 0..row.in_bag {
      if row.who != :household and take_one(edit home, row.thing, row.who) {
        supply.own += 1
      } else if take_one(edit home, row.thing, :household) {
        supply.from_household += 1
      } else {
        supply.missing += 1
      }
    }

    supplies.push(supply)
  }

  supplies
}

// Takes one thing off the counts, if its place has more than `spared`.
fn Model.take_off(edit self, it: Gone, spared: Int = 0) -> Bool {
  if it.site is some(site) {
    edit counts = @sites.get(site) else return false
    if count_in(counts, it.thing, it.owner) <= spared { return false }
    expect take_one(edit counts, it.thing, it.owner)
  } else if count_in(@at_home(), it.thing, it.owner) == 0 {
    return false
  }

  take_one(edit @owned, it.thing, it.owner)
}

fn Model.finish(edit self, slot: Int, trip: Saved) {
  (site, supplies) = (trip.outing.goal.site, @supplies(trip.rows))
  home: Site? = none
  var gone = List<Gone>(), still_needed = List<Row>()
  for at, row in trip.rows {
    if @kinds.get(row.thing) != :used_up { continue }

    for _ in 0..supplies[at].missing { still_needed.push(row) }
    for (owner, from, count) in [
      (row.who, site, row.own_there),
      (row.who, home, supplies[at].own),
      (Owner.household, site, row.shared_there),
      (Owner.household, home, supplies[at].from_household),
    ] {
      for _ in 0..count {
        it = Gone { thing: row.thing, owner, site: from }
        if @take_off(it) { gone.push(it) } else { still_needed.push(row) }
      }
    }
  }

  others = @trips.keys().filter(it => it != slot)
  for row in still_needed {
    for (owner, from) in [
      (row.who, site),
      (row.who, home),
      (Owner.household, site),
      (Owner.household, home),
    ] {
      it = Gone { thing: row.thing, owner, site: from }
      held = from.map(there => @held(others, there, row.thing, owner, trip.outing.first())) else 0
      if @take_off(it, spared: held) {
        gone.push(it)
        break
      }
    }
  }

  short_of = Set.of(Thing.all.filter(thing => {
    needed = trip.rows
      .filter(it => it.thing == thing)
      .sum(it => it.own_there + it.shared_there + it.in_bag)
    @kinds.get(thing) == :used_up and gone.count(it => it.thing == thing) < needed
  }))

  @trips[slot] = Saved { ..trip, is_finished: true, gone, short_of }
  @finishing_order = @finishing_order.filter(it => it != slot) + [slot]
}

// The path of the trip that has to be reopened before this one.
fn Model.in_the_way(self, slot: Int, trip: Saved) -> Text? {
  for other in reverse @finishing_order {
    if other == slot { break }

    later = @trips.get(other) else continue
    if later.is_finished and trip.gone.any(it => later.short_of.has(it.thing)) { return later.path }
  }

  none
}

fn Model.give_back(edit self, gone: [Gone]) {
  for it in gone {
    @owned.increment((it.thing, it.owner))
    edit counts = @sites.get(it.site else continue) else continue
    counts.increment((it.thing, it.owner))
  }
}

// The requests and replies, as a client would write and read them.
data Item is Json { name: Text = "It", kind: Kind, owned: Int, owned_by: Map<Text, Int> }
data Kept { item: Thing, person: Owner?, count: Int }
data Destination is Json { name: Text = "It", things: List<Kept> }
data Setup is Json { items: Map<Text, Item>, destinations: Map<Text, Destination> }
data Supply { own: Int, from_household: Int, missing: Int }
data Entry { item: Thing, person: Owner?, quantity: Int, already_there: Int, supply: Supply? }
data Bag { lines: List<Entry> }
data Missing { item: Thing, person: Owner?, count: Int, kept_at: List<Site> }

data Page is Json {
  is_finished: Bool,
  is_out_of_date: Bool,
  missing: List<Missing>,
  bags: List<Bag>,
}

fn Owner.person(self) -> Owner? {
  if self == :household { none } else { self }
}

fn Outing.body(self) -> Text {
  json.object()
    .put("name", "Trip")
    .put("start", "2027-03-0{@first()}")
    .put("end", "2027-03-0{@last()}")
    .put("people", @party.people.map(who => "{who.name}"))
    .put("destination", @goal.site.map(site => "{site.name}"))
    .raw("templates", `["all"]`)
    .raw("bags", `[{"name":"all"}]`)
    .finish()
}

fn Model.item(self, thing: Thing) -> Item {
  Item {
    kind: @kinds.get(thing) else panic("every thing has a kind"),
    owned: count_in(@owned, thing, :household),
    owned_by: Map.of([Owner.elsa, :nils], who => ("{who.name}", count_in(@owned, thing, who))),
  }
}

fn destination_of(counts: Counts) -> Destination {
  Destination {
    things: counts.map(((item, owner), count) => Kept { item, person: owner.person(), count }),
  }
}

fn Model.setup(self) -> Setup {
  Setup {
    items: Map.of(Thing.all, thing => ("{thing.name}", @item(thing))),
    destinations: Map.of_pairs(
      @sites.map((site, counts) => ("{site.name}", destination_of(counts)))
    ),
  }
}

fn Model.page(self, slot: Int, trip: Saved) -> Page {
  var lines = List<Entry>(), missing = List<Missing>()
  for at, share in @supplies(trip.rows) {
    row = trip.rows[at]
    (item, person, already_there) = (row.thing, row.who.person(), row.own_there + row.shared_there)
    supply = if trip.is_finished { none } else { some(share) }
    lines.push(Entry { item, person, quantity: row.in_bag, already_there, supply })

    kept_at = Site.all.filter(site => {
      counts = @sites.get(site) else return false
      site != trip.outing.goal.site
        and count_in(counts, item, row.who) + count_in(counts, item, :household) > 0
    })

    if share.missing > 0 and not trip.is_finished {
      missing.push(Missing { item, person, count: share.missing, kept_at })
    }
  }

  is_out_of_date = @is_out_of_date(slot, trip)
  Page { is_finished: trip.is_finished, is_out_of_date, missing, bags: [Bag { lines }] }
}

fn read_as<T: Json + Owned>(reply: Reply) -> T {
  json.decode<T>(reply.body) catch e { panic("{e}") }
}

type Game { family: Family, model: Model }

// Sends one definition of `changed`, which has to be accepted just if the family then owns enough.
fn Game.put(edit self, take changed: Model, path: Str, body: Str) {
  expect @family.parent.put("{@family.home}/{path}", body).status()
    == if changed.owns_enough() { 204 } else { 422 }
  if changed.owns_enough() { @model = changed }
}

fn Game.saved(edit self, slot: Int, outing: Outing, reply: Reply) {
  if @model.trips.get(slot)?.is_finished == true {
    expect reply.status() == 409
  } else if @model.plan(slot, outing) is some(rows) {
    expect reply.status() == if @model.trips.has(slot) { 200 } else { 201 }
    trip = Saved { path: "{@family.home}/trips/{reply.text_at("id")}", outing, rows }
    @model.trips[slot] = trip
    expect read_as<Page>(reply) == @model.page(slot, trip)
  } else {
    expect reply.status() == 422
  }
}

fn Game.take_step(edit self, step: Step) {
  var changed = copy @model
  match step {
    :save(slot, outing) => @saved(slot, outing, match @model.trips.get(slot) {
      some(trip) => @family.parent.put(trip.path, outing.body())
      none => @family.parent.post("{@family.home}/trips", outing.body())
    })
    :refresh(slot) => if @model.trips.get(slot) is some(trip) {
      @saved(slot, trip.outing, @family.parent.post("{trip.path}/refresh", ""))
    }
    :finish(slot) => if changed.trips.get(slot) is some(trip) {
      expect @family.finish(trip.path).status() == if trip.is_finished { 409 } else { 200 }
      if not trip.is_finished { @model.finish(slot, trip) }
    }
    :reopen(slot) => if changed.trips.get(slot) is some(trip) {
      reply = @family.reopen(trip.path)
      if @model.in_the_way(slot, trip) is some(path) {
        expect is_stopped_by(reply, path)
        return
      }

      expect reply.status() == if trip.is_finished { 200 } else { 409 }
      @model.give_back(trip.gone)
      reopened = Saved { ..trip, is_finished: false, gone: [], short_of: Set() }
      @model.trips[slot] = reopened
      if trip.is_finished { expect read_as<Page>(reply) == @model.page(slot, reopened) }
    }
    :delete(slot) => if @model.trips.swap_remove(slot) is some(trip) {
      expect @family.parent.delete(trip.path).status() == 204
    }
    :keep(site, thing, owner, count) => {
      edit counts = changed.sites.get_or_insert(site, counts_of(0))
      counts[(thing, owner)] = count
      body = json.encode(destination_of(counts))
      @put(changed, "destinations/{site.name}", body)
    }
    :own(thing, owner, count, more) => {
      changed.owned[(thing, owner)] = count + more
      @put(changed, "items/{thing.name}", json.encode(changed.item(thing)))
    }
    :set_kind(thing, kind) => {
      changed.kinds[thing] = kind
      @put(changed, "items/{thing.name}", json.encode(changed.item(thing)))
    }
    :remove_site(site) => if @model.sites.swap_remove(site) is not none {
      expect @family.parent.delete("{@family.home}/destinations/{site.name}").status() == 204
    }
    :restart => {
      kill()
      start([])
    }
  }
}

fn Game.compare(self) {
  expect read_as<Setup>(@family.setup()) == @model.setup()
  var current = List<Int>()
  for slot, trip in @model.trips {
    page = read_as<Page>(@family.parent.get(trip.path))
    expect page == @model.page(slot, trip)
    if not page.is_out_of_date { current.push(slot) }
  }

  // The harm that holds are there to prevent.
  for site, counts in @model.sites {
    for (thing, owner), count in counts {
      for day in 1..=4 {
        expect @model.held(current, site, thing, owner, day) <= count
      }
    }
  }
}

const rules = `
  {"name": "All", "rules": [
    {"item": "snack", "quantity": 2, "per": ["person"]}, {"item": "snack"},
    {"item": "towel", "quantity": 2, "per": ["person"]}, {"item": "towel"}
  ]}
  `

// The family has nothing defined yet.
fn play_steps(family: Family, opening: Opening, steps: [Step]) {
  model = Model {
    kinds: Map.of_pairs([(Thing.snack, Kind.used_up), (Thing.towel, Kind.reusable)]),
    owned: counts_of(opening.at_cabin + opening.at_home + 1),
    sites: Map.of_pairs([(Site.school, counts_of(1)), (Site.cabin, counts_of(opening.at_cabin))]),
  }

  for who in ["elsa", "nils"] { family.define("people/{who}", `{"name":"It"}`) }
  for key, item in model.setup().items { family.define("items/{key}", json.encode(item)) }

  for key, site in model.setup().destinations {
    family.define("destinations/{key}", json.encode(site))
  }

  family.define("templates/all", rules)
  var game = Game { family, model }
  for slot, outing in opening.first_trips { game.take_step(:save(slot, outing)) }
  for step in steps {
    game.take_step(step)
    game.compare()
  }
}

fn play(family: Family, season: Season) {
  ending: List<Step> = [
    :finish(0),
    :set_kind(:towel, :used_up),
    :refresh(1),
    :finish(1),
    :finish(2),
    :reopen(0),
    :reopen(2),
    :finish(0),
  ]
  play_steps(family, season.opening, season.steps[..] + ending)
}

fn play_recounts(family: Family, recounts: Recounts) {
  var steps = List<Step>()
  for counts in recounts.at_cabin {
    for at, owner in Owner.all { steps.push(:keep(:cabin, :snack, owner, counts[at])) }
    steps.append([:finish(0), :finish(1), :reopen(0), :reopen(1), :reopen(0)])
  }

  steps.append([:remove_site(:cabin), :finish(2), :finish(0), :reopen(2)])
  play_steps(family, recounts.opening, steps)
}

test "a season of trips goes as a slow model says, with nothing promised twice" (drawn: Season)
    with scenarios {
  set_time_limit(120s)
  with_server(() => play(Family(), drawn))
}

test "trips whose things have moved are finished as the season's model says" (drawn: Recounts)
    with scenarios {
  set_time_limit(120s)
  with_server(() => play_recounts(Family(), drawn))
}
