// Applies the rules of a trip's templates to its people, days and activities.
import ./fields
import ./formula { Formula, Source, Value }
import ./fraction { Fraction }
import ./items { max_count }
import ./names { Key, Name }
import ./problem { Problem }
import ./schedule { Occasion, Schedule }
import ./setup { find, Setup }
import ./templates { Per, Rule, Template }
import ./trips { Trip }

// Other writes wait while a list is made, so there's a limit on how many times rules are tried.
const max_tries = 50_000

const max_reasons = 5000

// A rule, and the activity that it was applied to, if any. Rules are numbered from 1.
pub data Origin {
  template: Key,
  rule: Int,
  activity: Name?,
  formula: Source,
  per: Set<Per>,
  when: List<Source>,
  note: Name?,
}

// Whether the rule is applied once for the whole trip. Its times can't tell, on a trip of one day.
pub fn Origin.is_once_for_trip(self) -> Bool { @activity is none and not @per.has(:day) }

// One application of a rule that asked for something. `person` is a position among the trip's
// people, and `origin` is one among the origins.
pub data Request {
  item: Key,
  amount: Fraction,
  person: Int?,
  from: Int,
  until: Int,
  session: Int?,
  origin: Size,
}

// Each has a copy of its rule's texts, so there's no room for one for every try.
pub type Origins = List<Origin> where it.size <= max_reasons

pub data Requests { origins: Origins = [], all: List<Request> = [] }

// A rule with its formulas parsed.
data Ready { item: Key, per_person: Bool, quantity: Formula, conditions: List<Formula> }

data Traveler { position: Int, values: Map<Text, Value> }

type Collector {
  days: Int,
  trip_values: Map<Text, Value>,
  travelers: Map<Key, Traveler>,
  found: Requests = Requests {},
  tries: Int = 0,
}

// A template counts once for the trip, and once each time for an activity, however many others
// include it. The trip's rules per day or per activity already cover every activity, so those
// aren't applied again for one that has them too.
pub fn collect(setup: Setup, trip: Trip, schedule: Schedule) -> Requests {
  var collector = Collector(setup, trip, schedule)
  for_trip = setup.with_includes(trip.templates)
  for_activities = trip.activities.map(activity => setup.with_includes(activity.templates))
  once = [schedule.whole_trip]
  all_activities = List.filled_by(trip.activities.size, at => at)

  for key, template in setup.templates {
    is_for_trip = for_trip.has(key)
    its_activities = all_activities.filter(at => for_activities[at].has(key))
    if not is_for_trip and its_activities.is_empty() { continue }

    for at, rule in template.rules {
      {
        ready = prepare(template, rule)
        activities: [Int] = if not is_for_trip {
          its_activities
        } else if rule.per.has(:activity) {
          all_activities
        } else if rule.per.has(:day) {
          collector.apply(ready, Origin(key, template, at, none), schedule.days)
          []
        } else {
          collector.apply(ready, Origin(key, template, at, none), once)
          its_activities
        }

        for activity in activities {
          origin = Origin(key, template, at, trip.activities[activity].name)
          collector.apply(ready, origin, schedule.sessions[activity])
        }
      } catch e {
        fail e.at("template `{key}`: rule {at + 1}")
      }
    }
  }

  collector.found
}

fn prepare(template: Template, rule: Rule) -> Ready {
  Ready {
    item: rule.item,
    per_person: rule.per.has(:person),
    quantity: formula.parse(rule.quantity.source()),
    conditions: template.conditions(rule).map(condition => formula.parse(condition)),
  }
}

fn Origin.new(key: Key, template: Template, at: Int, activity: Name?) -> Origin {
  rule = template.rules[at]
  Origin {
    template: key,
    rule: at + 1,
    activity,
    formula: rule.quantity.source(),
    per: rule.per,
    when: template.conditions(rule),
    note: rule.note,
  }
}

fn Collector.new(setup: Setup, trip: Trip, schedule: Schedule) -> Collector {
  fields.check_values(trip.fields, setup.trip_fields)
  var travelers = Map<Key, Traveler>()
  for position, key in trip.people.keys() {
    given = find(setup.people, key, "person").fields
    values = fields.formula_values("person", given, setup.person_fields)
    travelers[key] = Traveler { position, values }
  }

  trip_values = fields.formula_values("trip", trip.fields, setup.trip_fields)
  Collector { days: schedule.days.size, trip_values, travelers }
}

fn Collector.apply(edit self, rule: Ready, take origin: Origin, occasions: [Occasion]) {
  earlier = @found.all.size
  for occasion in occasions {
    if not rule.per_person {
      @try_rule(rule, occasion, none)
      continue
    }

    for person in occasion.people {
      @try_rule(rule, occasion, person) catch e { fail e.at("for `{person}`") }
    }
  }

  // A rule that asked for anything is a reason on at least one line.
  if @found.all.size > earlier {
    check_reason_count(@found.origins.size + 1)
    @found.origins.push(origin)
  }
}

pub fn check_reason_count(count: Int) {
  if count > max_reasons {
    fail Problem { message: "a list can have at most {max_reasons} reasons, so split the trip up" }
  }
}

fn Collector.try_rule(edit self, rule: Ready, occasion: Occasion, person: Key?) {
  @tries += 1
  if @tries > max_tries {
    fail Problem { message: "a trip can apply rules at most {max_tries} times, so split it up" }
  }

  if not rule.conditions.all(it => it.is_true(name => @look_up(name, occasion, person))) { return }

  amount = rule.quantity.number(name => @look_up(name, occasion, person))
  if amount.numerator == 0 { return }
  if amount.numerator < 0 {
    fail Problem { message: "the quantity is below zero. If that means none, write max(0, ...)" }
  }

  if Fraction(max_count).is_less(amount) {
    fail Problem { message: "the quantity is over {max_count}" }
  }

  position = person.map(key => @traveler(key).position)
  @found.all.push(Request {
    item: rule.item,
    amount,
    person: position,
    from: occasion.from,
    until: occasion.until,
    session: occasion.session,
    origin: @found.origins.size,  // which `apply` adds next
  })
}

fn Collector.traveler(self, person: Key) -> read Traveler {
  @travelers.get(person) else panic("an occasion's people are on the trip")
}

// What isn't known is refused, since a guess could leave the rain gear at home.
fn Collector.look_up(self, name: Str, occasion: Occasion, person: Key?) -> Value {
  match name {
    "days" => :number(Fraction(@days))
    "nights" => :number(Fraction(@days - 1))
    "people" => :number(Fraction(occasion.people.size))
    "hours" => :number(Fraction(occasion.until - occasion.from, 60))
    "weather.low" => :number(fields.exact(weather_of(occasion).low))
    "weather.high" => :number(fields.exact(weather_of(occasion).high))
    "weather.rain" => :flag(weather_of(occasion).rain)
    "weather.snow" => :flag(weather_of(occasion).snow)
    else => {
      if @trip_values.get(name) is some(value) { return value }
      if person is some(key) and @traveler(key).values.get(name) is some(value) { return value }
      fail Problem { message: "`{name}` has no value, and the field has no default" }
    }
  }
}

fn weather_of(occasion: Occasion) -> trips.Weather {
  occasion.weather
    else fail Problem { message: "it depends on the weather, which the trip doesn't give" }
}
