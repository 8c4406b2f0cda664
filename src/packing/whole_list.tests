// Takes drawn households and trips from the JSON that a parent types to their lines, and compares
// those with a slow model of README.md's rules. The model calls none of the program's code, and
// counts in twelfths.
import json
import ./checklist { Checklist }
import ./drawn { Amount, AnyActivity, Condition, Gap, Sky, Thing, Which, Who, World }
import ./examples { twelfths }
import ./lines { Line, Place }
import ./problem { Problem }
import ./supplies
import ./trips { Trip }

// When a rule is applied. An activity's session has both a `day` and an `activity`, one of the
// trip's days has only the first, and the whole trip has neither.
data When { day: Int? = none, activity: Int? = none }

// What one rule asks of `who`, or of everyone together if that's none. Rules are numbered from 1.
data Ask { template: Which, rule: Int, item: Thing, twelfths: Int, who: Who?, when: When }

fn people_at(world: World, when: When) -> List<Who> {
  named = world.named_for(world.activities[when.activity else return world.travelers()])
  if named.is_empty() { world.travelers() } else { named }
}

fn every_day(world: World) -> List<Int> { List.filled_by(world.days(), day => day) }

fn sessions_of(world: World, activity: Int) -> List<When> {
  named = world.among(world.activities[activity].days)
  (if named.is_empty() { every_day(world) } else { named }).map(day => When { day, activity })
}

fn minutes_of(activity: AnyActivity) -> (Int, Int) {
  (activity.from() else 0, activity.until() else 1440)
}

fn skies(world: World, when: When) -> List<Sky> {
  every_day(world)
    .filter(day => when.day is none or when.day == day)
    .map(day => world.forecast[day] else world.weather)
}

fn low(world: World, when: When) -> Int {
  skies(world, when).map(sky => sky.low()).min() else panic("a trip has a day")
}

fn high(world: World, when: When) -> Int {
  skies(world, when).map(sky => sky.high()).max() else panic("a trip has a day")
}

fn person(world: World, who: Who?) -> drawn.AnyPerson {
  world.people[Int(who else panic("the rule is per person"))]
}

fn age(world: World, who: Who?) -> Int { person(world, who).age else world.default_age }

fn holds(world: World, condition: Condition, when: When, who: Who?) -> Bool {
  match condition {
    :rainy => skies(world, when).any(sky => (sky.rain else world.weather.rain) == true)
    :snowless => skies(world, when).all(sky => (sky.snow else world.weather.snow) != true)
    :warm => high(world, when) >= 1
    :swimmer => person(world, who).swims != false
    :toddler_or_alone => age(world, who) < 2 or people_at(world, when).size == 1
    :long_cabin_stay => world.at_cabin != false and world.days() > 2
  }
}

fn twelfths_of(world: World, amount: Amount, when: When, who: Who?) -> Int {
  match amount {
    :quarters(count) => 3 * count
    :thirds(count) => 4 * (count + 1)
    :one => 12
    :by_days => 12 * min(world.days(), 3)
    :by_nights => 12 * (world.days() / 2)
    :by_people => 3 * people_at(world, when).size
    :by_hours => {
      (from, until) = minutes_of(world.activities[when.activity else panic("it's per activity")])
      (until - from) / 10
    }
    :by_age => 18 * (3 - age(world, who))
    :by_km => 3 * world.km
    :by_cold => if low(world, when) < 0 { 24 } else { 12 }
    :by_spread => 2 * (high(world, when) - low(world, when))
  }
}

// With three templates, two steps reach all that can be reached.
fn reaches(world: World, chosen: Set<Which>, wanted: Which) -> Bool {
  var reached = chosen.keys()
  for _ in 0..2 {
    for which in copy reached {
      if world.templates[Int(which)].scope is :includes(others) { reached.append(others.keys()) }
    }
  }

  reached.has(wanted)
}

fn occasions(world: World, which: Which, rule: drawn.AnyRule) -> List<When> {
  trip_has = reaches(world, world.for_trip, which)
  if trip_has and rule.is_per_day() and not rule.is_per_activity() {
    return every_day(world).map(day => When { day })
  }

  var all = List<When>()
  if trip_has and not rule.is_per_activity() { all.push(When {}) }
  for at, activity in world.activities {
    if reaches(world, activity.templates, which) or (trip_has and rule.is_per_activity()) {
      all.append(sessions_of(world, at))
    }
  }

  all
}

// Calls `visit` each time that a rule is tried, with the rule's template and position.
fn each_try(world: World, visit: fn(Which, Int, When, Who?)) {
  for which in Which.all {
    template = world.templates[Int(which)]
    for at, rule in template.rules {
      for when in occasions(world, which, rule) {
        if template.is_per_person(rule) {
          for who in people_at(world, when) { visit(which, at, when, who) }
        } else {
          visit(which, at, when, none)
        }
      }
    }
  }
}

fn all_asks(world: World) -> List<Ask> {
  var asks = List<Ask>()
  each_try(world, (which, at, when, who) => {
    template = world.templates[Int(which)]
    rule = template.rules[at]
    if template.conditions(rule).all(condition => holds(world, condition, when, who)) {
      twelfths = twelfths_of(world, rule.amount, when, who)
      asks.push(Ask { template: which, rule: at + 1, item: rule.item, twelfths, who, when })
    }
  })

  asks.filter(ask => ask.twelfths > 0)
}

// All that's asked of one line.
data Wanted { item: Thing, who: Who?, asks: List<Ask> }

fn wanted_lines(world: World) -> List<Wanted> {
  asks = all_asks(world)
  var wanted = List<Wanted>()
  for item in Thing.all {
    is_shared = world.items[Int(item)].kind == :shared
    for who in world.travelers().map(who => some(who)) + [none] {
      its_own = asks.filter(ask => {
        ask.item == item and if is_shared { who is none } else { ask.who == who }
      })

      if not its_own.is_empty() { wanted.push(Wanted { item, who, asks: its_own }) }
    }
  }

  wanted
}

fn total(asks: [Ask]) -> Int { asks.sum(ask => ask.twelfths) }

// Each person counts once, and what's for everyone counts once for each activity.
fn needed_together(asks: [Ask]) -> Int {
  asks
    .group_by(ask => (ask.who, if ask.who is none { ask.when.activity } else { none }))
    .values()
    .sum(same => same.map(ask => ask.twelfths).max() else 0)
}

fn most_at_once(world: World, asks: [Ask]) -> Int {
  var most = 0
  for day in every_day(world) {
    for_trip = asks.filter(ask => ask.when.activity is none and (ask.when.day else day) == day)
    most = max(most, needed_together(for_trip))

    that_day = asks.filter(ask => ask.when.day == day)
    for minute in 510..=780 by 30 {
      under_way = that_day.filter(ask => {
        (from, until) = minutes_of(world.activities[ask.when.activity else return false])
        from <= minute < until
      })

      per_person = (for_trip + under_way).filter(ask => ask.who is not none)
      most = max(most, max(needed_together(under_way), needed_together(per_person)))
    }
  }

  most
}

fn has_wash(world: World, day: Int) -> Bool {
  interval = world.laundry.every_days
  world.among(world.laundry.days).has(day) or (interval > 0 and (day + 1) % interval == 0)
}

// Lives through the trip with a drawer of clean things, and returns whether it always had one.
fn has_clean_every_day(world: World, asks: [Ask], packed: Int) -> Bool {
  // The spares are set aside at the start. What's left of the last of them can be worn once no more
  // washing will be done before the trip's last evening, which is when it's no longer a spare.
  spare = total(asks.filter(ask => ask.when.day is none))
  var clean = packed - spare.ceil_div(12), left_of_spare = spare.round_up(12) - spare
  var dirty = 0, wear_left = 0, dry_on = Map<Int, Int>()
  for day in every_day(world) {
    clean += dry_on.get(day) else 0
    if not every_day(world).any(it => day <= it < world.days() - 1 and has_wash(world, it)) {
      wear_left += replace(edit left_of_spare, 0)
    }

    wear_left -= total(asks.filter(ask => ask.when.day == day))
    while wear_left < 0 {
      clean -= 1
      dirty += 1
      wear_left += 12
    }

    if clean < 0 { return false }
    if has_wash(world, day) {
      dry_on[day + 1 + world.laundry.drying_days] = replace(edit dirty, 0)
      wear_left = 0
    }
  }

  true
}

fn is_enough(world: World, wanted: Wanted, packed: Int) -> Bool {
  match world.items[Int(wanted.item)].kind {
    :used_up => total(wanted.asks) <= 12 * packed
    :washable => has_clean_every_day(world, wanted.asks, packed)
    :reusable | :shared => most_at_once(world, wanted.asks) <= 12 * packed
  }
}

fn expect_just_enough(world: World) {
  (planned, wanted) = (lines.plan(world.setup(), world.trip(), []), wanted_lines(world))
  expect planned.map(line => "{line.place.item} for {line.place.person else "all"}")
    == wanted.map(it => "{it.item.name} for {it.who?.name else "all"}")

  for at, line in planned {
    expect line.kind == world.items[Int(wanted[at].item)].kind
    expect line.name == "Our {line.place.item}"
    expect is_enough(world, wanted[at], line.quantity)
    expect not is_enough(world, wanted[at], line.quantity - 1)
  }
}

test "each line has enough, and one fewer would be too few" (world: World) {
  expect_just_enough(world)
}

// With all twelve rules on one washable thing, spares, days and sessions share its loads.
test "there's something clean to wear every day, and none to spare" (any_world: World) {
  var world = any_world
  world.items[0].kind = :washable
  for edit template in world.templates {
    for edit rule in template.rules { rule.item = :apron }
  }

  expect_just_enough(world)
}

// With all twelve rules per day and on one shared thing, the weather decides which of them meet.
test "a shared thing is packed for its busiest day" (any_world: World) {
  var world = World { ..any_world, for_trip: Set.of(Which.all) }
  world.items[0].kind = :shared
  for edit template in world.templates {
    for edit rule in template.rules {
      rule.item = :apron
      rule.per = (rule.per.0, true, false)
    }
  }

  expect_just_enough(world)
}

// With all twelve rules per person and on one shared thing, the trip's meet the activities'.
test "everyone can have their share of a shared thing at the same time" (any_world: World) {
  var world = any_world
  world.items[0].kind = :shared
  for edit template in world.templates {
    for edit rule in template.rules {
      rule.item = :apron
      rule.per.0 = true
    }
  }

  expect_just_enough(world)
}

fn bag_for(world: World, wanted: Wanted) -> Text {
  for at, bag in world.bags {
    categories = world.categories_of(bag)
    is_for_person = bag.people.is_empty() or bag.people.any(who => wanted.who == who)
    is_for_thing = (bag.items.is_empty() and categories.is_empty())
      or bag.items.has(wanted.item)
      or categories.any(category => world.items[Int(wanted.item)].category == category)
    if is_for_person and is_for_thing { return "bag{at}" }
  }

  wanted.who?.name else "family"
}

test "each line is in the first bag that covers it" (world: World) {
  expect lines.plan(world.setup(), world.trip(), []).map(line => "{line.place.bag}")
    == wanted_lines(world).map(wanted => bag_for(world, wanted))
}

test "a line's reasons are the rules that asked for it, and add up to it" (world: World) {
  wanted = wanted_lines(world)
  for at, line in lines.plan(world.setup(), world.trip(), []) {
    reasons = line.why.reasons
    expected = wanted[at].asks
      .group_by(ask => (ask.template, ask.rule, ask.when.activity))
      .map(((template, rule, activity), asks) => {
        name = activity.map(it => "Activity {it}") else "the trip"
        "{template.name} {rule} for {name}: {asks.size} times, {total(asks)}"
      })

    expect expected == reasons.map(reason => {
      origin = reason.origin.value
      source = "{origin.template} {origin.rule} for {origin.activity else "the trip"}"
      "{source}: {reason.times} times, {twelfths(reason.asked)}"
    })

    counted = reasons.sum(reason => twelfths(reason.counted))
    expect counted + twelfths(line.why.rounding) == 12 * line.quantity
    expect reasons.all(reason => twelfths(reason.counted) <= twelfths(reason.asked))
    match line.kind {
      :used_up => expect counted == total(wanted[at].asks)
      :reusable | :shared => expect counted == most_at_once(world, wanted[at].asks)
      :washable => expect counted > 0
    }
  }
}

test "a summary tells of spares just when a wash leaves some on a washable line" (world: World) {
  wanted = wanted_lines(world)
  is_washed = every_day(world).any(day => has_wash(world, day))
  for at, line in lines.plan(world.setup(), world.trip(), []) {
    spares = total(wanted[at].asks.filter(ask => ask.when.day is none))
    told = line.why.summary.cut_text("isn't per day: ").1.map(it => twelfths(it.trim_suffix(".")))
    should_tell = line.kind == :washable and is_washed and spares > 0
    expect told == if should_tell { some(spares) } else { none }
  }
}

test "what's missing is what a person's own and the household's don't cover" (world: World) {
  setup = world.setup()
  planned = lines.plan(setup, world.trip(), [])
  list = Checklist(setup, none, planned, is_finished: false, Map(), _ => none)
  var in_cupboard = world.items.map(item => Int(item.owned)), missing = List<checklist.Things>()
  for at, wanted in wanted_lines(world) {
    Line { place, name, quantity, .. } = planned[at]
    has = wanted.who.map(who => world.items[Int(wanted.item)].own(who) else 0) else 0
    var own = 0, borrowed = 0, short = 0
    for _ in 0..quantity {
      if own < has {
        own += 1
      } else if in_cupboard[Int(wanted.item)] > 0 {
        in_cupboard[Int(wanted.item)] -= 1
        borrowed += 1
      } else {
        short += 1
      }
    }

    Place { bag, item, person } = place
    shown = list.bags
      .filter(it => it.name == bag)
      .flat_map(it => it.lines.filter(entry => entry.item == item and entry.person == person))
    expect shown.map(entry => entry.supply)
      == [some(supplies.Supply { own, from_household: borrowed, missing: short })]
    if short > 0 {
      missing.push(checklist.Things { bag, item, person, name, count: short })
    }
  }

  expect list.missing.map(it => it.things.value) == missing
}

// Whether a rule reads what was left out. A condition that's false keeps the rest from being read.
fn falls_into(world: World, gap: Gap) -> Bool {
  var is_read = false
  each_try(world, (which, at, when, who) => {
    template = world.templates[Int(which)]
    rule = template.rules[at]
    no_weather = gap == :weather
      and every_day(world).any(day => (when.day else day) == day and world.forecast[day] is none)
    no_age = gap == :default_age and who is not none and person(world, who).age is none
    for condition in template.conditions(rule) {
      if no_weather and condition is :rainy | :snowless | :warm { is_read = true }
      if no_age and condition is :toddler_or_alone { is_read = true }
      if not holds(world, condition, when, who) { return }
    }

    if no_weather and rule.amount is :by_cold | :by_spread { is_read = true }
    if no_age and rule.amount is :by_age { is_read = true }
    if gap == :km and rule.amount is :by_km { is_read = true }
  })

  is_read
}

test "a trip is refused if a rule reads what was left out, and only then" (whole: World, gap: Gap) {
  // With no weather, a forecast has no rain or snow to follow.
  silent = Sky { ..whole.weather, rain: none, snow: none }
  world = if gap == :weather { World { ..whole, weather: silent } } else { whole }
  (setup, trip) = (world.setup(gap), world.trip(gap))
  if falls_into(world, gap) {
    expect lines.plan(setup, trip, []) fails Problem { .. }
  } else {
    expect lines.plan(setup, trip, []) == lines.plan(world.setup(), world.trip(), [])
  }
}

test "a trip that's read and sent back still follows a change of weather" (world: World, sky: Sky) {
  changed = World { ..world, weather: sky }.trip()
  sent_back = json.decode_strict<Trip>(json.encode(world.trip()))
  expect lines.plan(world.setup(), Trip { ..sent_back, weather: changed.weather }, [])
    == lines.plan(world.setup(), changed, [])
}
