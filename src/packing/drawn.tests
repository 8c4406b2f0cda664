// Households and trips for tests to draw, and the JSON that a parent would type for each. Every
// draw is a valid one, and they have few values, so that rules often meet on one line.
import json
import time
import ./quantity { Kind }
import ./setup { Setup }
import ./trips { Trip }

pub type Few = Int where 0 <= it <= 3
pub type Who = erik | elsa | nils
pub type Which = first | second | third
pub type Thing = apron | boots | cups

pub type Category = warm | wet

pub type UpToADozen = Int where 0 <= it <= 12

pub data AnyItem { kind: Kind, category: Category?, owned: UpToADozen, owned_by: [UpToADozen?; 3] }

// A shared item is only ever the household's.
pub fn AnyItem.own(self, who: Who) -> Int? {
  if @kind == :shared { none } else { @owned_by[Int(who)].map(count => Int(count)) }
}

pub data AnyPerson { age: Few?, swims: Bool? }

// The low is from -2 to 1, and the high is `spread` above it. A parent may leave out the rest.
pub data Sky { mildness: Few, spread: Few, rain: Bool?, snow: Bool? }

pub fn Sky.low(self) -> Int { @mildness - 2 }

pub fn Sky.high(self) -> Int { @low() + @spread }

// Each comes to a whole number of twelfths.
pub type Amount =
  | quarters(Few)
  | thirds(Few)
  | one
  | by_days
  | by_nights
  | by_people
  | by_hours
  | by_age
  | by_km
  | by_cold
  | by_spread

pub table Condition | formula: Str {
  rainy             | "weather.rain"
  snowless          | "not weather.snow"
  warm              | "weather.high >= 1"
  swimmer           | "person.swims"
  toddler_or_alone  | "person.age < 2 or people == 1"
  long_cabin_stay   | "trip.place == 'cabin' and nights > 1"
}

pub data AnyRule { item: Thing, amount: Amount, when: Condition?, per: (Bool, Bool, Bool) }

pub type Scope = includes(Set<Which>) | when(Condition)
pub data AnyTemplate { scope: Scope, rules: [AnyRule; 4] }

pub type Day = Int where 0 <= it < 9

// Times are counted in half hours from nine o'clock. Without them, it lasts from or until midnight.
pub data AnyActivity {
  templates: Set<Which>,
  people: Set<Who>,
  days: Set<Day>,
  start: Few?,
  length: Few?,
}

pub type AnyActivities = List<AnyActivity> where it.size <= 5

pub data AnyLaundry { days: Set<Day>, every_days: Few, drying_days: Few }

pub data AnyBag { people: Set<Who>, items: Set<Thing>, categories: Set<Category> }
pub type AnyBags = List<AnyBag> where it.size <= 4

// Each is just before the end of a month.
pub table Start | date: Str {
  winter        | "2027-02-26"
  leap_year     | "2028-02-26"
  new_year      | "2027-12-29"
}

pub data World {
  items: [AnyItem; 3],
  people: [AnyPerson; 3],
  default_age: Few,
  templates: [AnyTemplate; 3],
  start: Start,
  days_fewer: Day,
  first_traveler: Who,
  at_home: Set<Who>,
  for_trip: Set<Which>,
  activities: AnyActivities,
  km: Few,
  at_cabin: Bool?,
  weather: Sky,
  forecast: [Sky?; 9],
  laundry: AnyLaundry,
  bags: AnyBags,
}

// Something that a parent may leave out, though a rule could need it.
pub type Gap = weather | km | default_age

pub fn World.days(self) -> Int { 9 - @days_fewer }

pub fn World.travelers(self) -> List<Who> {
  [@first_traveler] + Who.all.filter(who => who != @first_traveler and not @at_home.has(who))
}

// The drawn days that fall during the trip.
pub fn World.among(self, days: Set<Day>) -> List<Int> {
  days.map(day => Int(day)).filter(day => day < @days())
}

// An activity whose drawn people all stay at home names nobody, and so is for everyone.
pub fn World.named_for(self, activity: AnyActivity) -> List<Who> {
  activity.people.keys().filter(who => @travelers().has(who))
}

// A bag can only name a category that some item has.
pub fn World.categories_of(self, bag: AnyBag) -> List<Category> {
  bag.categories.keys().filter(category => @items.any(item => item.category == category))
}

pub fn AnyActivity.from(self) -> Int? { @start.map(start => 540 + 30 * start) }

pub fn AnyActivity.until(self) -> Int? {
  @length.map(length => (@from() else 540) + 30 * (length + 1))
}

// A rule is also per whatever its formulas need.
pub fn AnyTemplate.is_per_person(self, rule: AnyRule) -> Bool {
  rule.per.0
    or rule.amount is :by_age
    or @conditions(rule).any(condition => condition is :swimmer | :toddler_or_alone)
}

pub fn AnyRule.is_per_day(self) -> Bool { @per.1 }

pub fn AnyRule.is_per_activity(self) -> Bool { @per.2 or @amount is :by_hours }

pub fn AnyTemplate.conditions(self, rule: AnyRule) -> List<Condition> {
  own = if @scope is :when(condition) { some(condition) } else { none }
  [own, rule.when].filter_map(condition => condition)
}

fn Amount.typed(self) -> Text {
  match self {
    :quarters(count) => ["0", "0.25", "0.5", "0.75"][count]
    :thirds(count) => json.quote("{count + 1} / 3")
    :one => "1"
    :by_days => `"min(days, 3)"`
    :by_nights => `"ceil(nights / 2)"`
    :by_people => `"people / 4"`
    :by_hours => `"hours / 2"`
    :by_age => `"(3 - person.age) * 1.5"`
    :by_km => `"trip.km / 100"`
    :by_cold => `"if weather.low < 0 then 2 else 1"`
    :by_spread => `"(weather.high - weather.low) / 6"`
  }
}

fn AnyTemplate.typed(self) -> json.Writer {
  rules = @rules.map(rule => {
    per = [
      ("person", @is_per_person(rule)),
      ("day", rule.is_per_day()),
      ("activity", rule.is_per_activity()),
    ]

    json.object()
      .put("item", rule.item.name)
      .raw("quantity", rule.amount.typed())
      .put("when", rule.when?.formula)
      .put("per", per.filter(((_, is_per)) => is_per).map(((name, _)) => "{name}"))
      .finish()
  })

  typed = json.object().put("name", "A template").raw_list("rules", rules)
  match @scope {
    :includes(others) => typed.put("includes", others.map(which => "{which.name}"))
    :when(condition) => typed.put("when", condition.formula)
  }
}

pub fn World.setup(self, gap: Gap? = none) -> Setup {
  var people = json.object(), items = json.object(), templates = json.object()
  for who in Who.all {
    var fields = json.object()
    if @people[Int(who)].age is some(age) { fields = fields.put("age", age) }
    if @people[Int(who)].swims is some(swims) { fields = fields.put("swims", swims) }
    people = people.object(who.name, json.object().put("name", who.name).object("fields", fields))
  }

  for thing in Thing.all {
    drawn = @items[Int(thing)]
    var owned_by = json.object()
    for who in Who.all {
      if drawn.own(who) is some(count) { owned_by = owned_by.put(who.name, count) }
    }

    item = json.object()
      .put("name", "Our {thing.name}")
      .put("kind", drawn.kind.name)
      .put("category", drawn.category?.name)
      .put("owned", drawn.owned)
      .object("owned_by", owned_by)
    items = items.object(thing.name, item)
  }

  for which in Which.all {
    templates = templates.object(which.name, @templates[Int(which)].typed())
  }

  default_age = if gap == :default_age { none } else { some(@default_age) }
  person_fields = json
    .object()
    .object("age", json.object().put("type", "number").put("default", default_age))
    .raw("swims", `{"type":"flag","default":true}`)
  trip_fields = json.object()
    .raw("km", `{"type":"number"}`)
    .raw("place", `{"type":"choice","options":["hotel","cabin"],"default":"cabin"}`)
  typed = json
    .object()
    .object("person_fields", person_fields)
    .object("trip_fields", trip_fields)
    .object("people", people)
    .object("items", items)
    .object("templates", templates)

  setup = json.decode_strict<Setup>(typed.finish()) catch e { panic("{e}") }
  setup.check() catch e { panic("{e.message}") }
  setup
}

fn World.date(self, day: Int) -> Text {
  start = json.decode<time.Date>(json.quote(@start.date)) catch e { panic("{e}") }
  "{start.plus_days(day) else panic("it's this century")}"
}

fn clock(minute: Int) -> Text { "{(minute / 60).zero_pad(2)}:{(minute % 60).zero_pad(2)}" }

fn Sky.typed(self) -> json.Writer {
  var typed = json.object().put("low", @low()).put("high", @high())
  if @rain is some(rain) { typed = typed.put("rain", rain) }
  if @snow is some(snow) { typed = typed.put("snow", snow) }
  typed
}

fn World.typed_activity(self, at: Int) -> Text {
  activity = @activities[at]
  var typed = json.object()
    .put("name", "Activity {at}")
    .put("templates", activity.templates.map(which => "{which.name}"))
    .put("from", activity.from().map(clock))
    .put("until", activity.until().map(clock))

  (people, days) = (@named_for(activity), @among(activity.days))
  if not people.is_empty() { typed = typed.put("people", people.map(who => "{who.name}")) }
  if not days.is_empty() { typed = typed.put("dates", days.map(day => @date(day))) }
  typed.finish()
}

fn World.typed_bag(self, at: Int) -> Text {
  bag = @bags[at]
  json.object()
    .put("name", "bag{at}")
    .put("people", bag.people.map(who => "{who.name}"))
    .put("items", bag.items.map(thing => "{thing.name}"))
    .put("categories", @categories_of(bag).map(category => "{category.name}"))
    .finish()
}

pub fn World.trip(self, gap: Gap? = none) -> Trip {
  var fields = json.object(), forecast = json.object()
  if gap != :km { fields = fields.put("km", 25 * @km) }
  if @at_cabin is some(at_cabin) {
    fields = fields.put("place", if at_cabin { "cabin" } else { "hotel" })
  }

  for day in 0..@days() {
    if @forecast[day] is some(sky) { forecast = forecast.object(@date(day), sky.typed()) }
  }

  var laundry = json.object()
    .put("dates", @among(@laundry.days).map(day => @date(day)))
    .put("drying_days", @laundry.drying_days)
  if @laundry.every_days > 0 { laundry = laundry.put("every_days", @laundry.every_days) }

  var typed = json.object()
    .put("name", "A trip")
    .put("start", @date(0))
    .put("end", @date(@days() - 1))
    .put("people", @travelers().map(who => "{who.name}"))
    .put("templates", @for_trip.map(which => "{which.name}"))
    .raw_list("activities", List.filled_by(@activities.size, at => @typed_activity(at)))
    .object("fields", fields)
    .object("forecast", forecast)
    .object("laundry", laundry)
    .raw_list("bags", List.filled_by(@bags.size, at => @typed_bag(at)))
  if gap != :weather { typed = typed.object("weather", @weather.typed()) }

  json.decode_strict<Trip>(typed.finish()) catch e { panic("{e}") }
}
