// Draws small households and trips, and compares their lists with a slow model of README.md's
// rules.
import time { TimeOfDay }
import ./examples { family_with, week_with }
import ./lines { Line }
import ./names { Key }
import ./templates { Per, Rule, Template }
import ./trips { Activity, ClockTime }

type Who = erik | elsa | nils
type Which = first | second | third
type Day = Int where 0 <= it < 7
type Halves = Int where 0 <= it <= 5

data AnyRule { halves: Halves, per: Set<Per> }
type AnyRules = List<AnyRule> where it.size <= 12
data AnyTemplate { includes: Set<Which>, rules: AnyRules }

// Its clock times, if it has any, are from one of these hours until the end of another.
type Hour = Int where 9 <= it <= 12

// It always has someone and some day, so that no trip is refused.
data AnyActivity {
  templates: Set<Which>,
  people: (Who, Set<Who>),
  days: (Day, Set<Day>),
  hours: (Hour, Hour)?,
}

// Twelve of these and of each template's rules stay within the limits on a list.
type AnyActivities = List<AnyActivity> where it.size <= 12

// All three go away for a week, and every rule is for the same item.
data World { templates: [AnyTemplate; 3], for_trip: Set<Which>, activities: AnyActivities }

fn AnyActivity.has(self, who: Who) -> Bool { who == @people.0 or @people.1.has(who) }

fn AnyActivity.is_on(self, day: Int) -> Bool { day == @days.0 or @days.1.any(it => it == day) }

fn AnyActivity.is_under_way(self, hour: Int) -> Bool {
  (a, b) = @hours else return true
  min(a, b) <= hour <= max(a, b)
}

fn at_hour(hour: Int) -> ClockTime { TimeOfDay { hour, minute: 0, second: 0, ms: 0 } }

fn keys_of(chosen: Set<Which>) -> Set<Key> { Set.of(chosen.map(which => Key("{which.name}"))) }

fn World.plan(self, item: Key) -> List<Line> {
  var setup = family_with(`{}`), trip = week_with(`"templates":[]`)
  for which in Which.all {
    drawn = @templates[Int(which)]
    rules = drawn.rules.map(rule => {
      Rule { item, quantity: :formula("{rule.halves} / 2"), per: rule.per }
    })

    setup.templates["{which.name}"] = Template {
      name: "A",
      includes: keys_of(drawn.includes),
      rules,
    }
  }

  trip.templates = keys_of(@for_trip)
  week = trip.start.through(trip.last_day())
  for drawn in @activities {
    trip.activities.push(Activity {
      name: "A",
      templates: keys_of(drawn.templates),
      people: Set.of(Who.all.filter(who => drawn.has(who)).map(who => Key("{who.name}"))),
      dates: Set.of(week.filter(date => drawn.is_on(time.days_between(trip.start, date)))),
      from: drawn.hours.map(((a, b)) => at_hour(min(a, b))),
      until: drawn.hours.map(((a, b)) => at_hour(max(a, b) + 1)),
    })
  }

  lines.plan(setup, trip, [])
}

// With three templates, two steps reach all that can be reached.
fn World.reaches(self, chosen: Set<Which>, wanted: Which) -> Bool {
  chosen.has(wanted) or chosen.any(named => {
    includes = @templates[Int(named)].includes
    includes.has(wanted) or includes.any(included => @templates[Int(included)].includes.has(wanted))
  })
}

// A rule asks this of `who`, or of everyone together if that's none. `session` is an activity's
// position and a day, and is none for the trip's own days, or for all of it.
data Ask { halves: Int, who: Who?, session: (Int, Int)? }

fn AnyRule.asks(self, people: [Who], session: (Int, Int)?) -> List<Ask> {
  if not @per.has(:person) { return [Ask { halves: @halves, who: none, session }] }
  people.map(who => Ask { halves: @halves, who, session })
}

fn World.asks(self) -> List<Ask> {
  var asks = List<Ask>()
  for which in Which.all {
    trip_has = @reaches(@for_trip, which)
    for rule in @templates[Int(which)].rules {
      if trip_has and not rule.per.has(:activity) {
        for _ in 0..if rule.per.has(:day) { 7 } else { 1 } { asks.append(rule.asks(Who.all, none)) }
      }

      for at, activity in @activities {
        applies = if trip_has and rule.per.has(:activity) {
          true
        } else {
          is_counted_by_day = trip_has and rule.per.has(:day)
          @reaches(activity.templates, which) and not is_counted_by_day
        }

        for day in 0..7 {
          if applies and activity.is_on(day) {
            asks.append(rule.asks(Who.all.filter(who => activity.has(who)), (at, day)))
          }
        }
      }
    }
  }

  asks
}

const everyone: List<Who?> = [none, :erik, :elsa, :nils]

fn quantity_for(planned: [Line], who: Who?) -> Int {
  planned.sum(line => if line.place.person == who.map(it => Key("{it.name}")) {
    line.quantity
  } else {
    0
  })
}

test "a used-up or unwashed thing is all that the trip and its activities ask for" (world: World) {
  planned = world.plan(each("snack", "socks"))
  for who in everyone {
    halves = world.asks().sum(ask => if ask.who == who { ask.halves } else { 0 })
    expect quantity_for(planned, who) == (halves + 1) / 2
  }
}

// A rule per day is left out, since the trip counts it by the day, and an activity by the session.
test "the trip's templates never take away what its activities use up" (drawn: World) {
  var world = drawn
  for edit template in world.templates {
    template.rules.retain(rule => rule.per.has(:activity) or not rule.per.has(:day))
  }

  (with_them, without) = (world.plan("snack"), World { ..world, for_trip: Set() }.plan("snack"))
  for who in everyone {
    expect quantity_for(with_them, who) >= quantity_for(without, who)
  }
}

fn most(asks: [Ask]) -> Int { asks.map(ask => ask.halves).max() else 0 }

test "a person's reusable thing is the most that one rule asks of them at once" (world: World) {
  planned = world.plan("towel")
  for who in Who.all {
    expect quantity_for(planned, who) == (most(world.asks().filter(ask => ask.who == who)) + 1) / 2
  }
}

// Each person counts once, and what's for everyone counts for each session.
fn needed_together(asks: [Ask]) -> Int {
  for_everyone = asks.filter(ask => ask.who is none).group_by(ask => ask.session)
  Who.all.sum(who => most(asks.filter(ask => ask.who == who)))
    + for_everyone.values().sum(of_session => most(of_session))
}

test "a shared thing is enough for the trip, and for the busiest hour" (world: World) {
  asks = world.asks()
  for_trip = asks.filter(ask => ask.session is none)
  var halves = needed_together(for_trip)
  for day in 0..7 {
    for hour in 8..=13 {
      under_way = asks.filter(ask => {
        ask.session is some((at, on)) and on == day and world.activities[at].is_under_way(hour)
      })

      per_person = (for_trip + under_way).filter(ask => ask.who is not none)
      halves = max(halves, max(needed_together(under_way), needed_together(per_person)))
    }
  }

  expect quantity_for(world.plan("sled"), none) == (halves + 1) / 2
}
