// Lays a trip out in time, as the occasions that rules are applied to.
import time { Date }
import ./names { Key }
import ./problem { Problem }
import ./quantity { Laundry, minutes_per_day }
import ./setup { max_people }
import ./trips { Activity, max_days, Trip, Weather }

const max_sessions = 500

// The whole trip, one of its days, or one session of an activity. `session` numbers those.
pub data Occasion { from: Int, until: Int, session: Int?, people: Set<Key>, weather: Weather? }
  where people.size <= max_people

// `sessions` has a list for each of the trip's activities.
pub data Schedule {
  whole_trip: Occasion,
  days: List<Occasion>,
  sessions: List<List<Occasion>>,
  laundry: Laundry,
}

pub fn Schedule.new(trip: Trip) -> Schedule {
  if not (0 <= time.days_between(trip.start, trip.last_day()) < max_days) {
    fail Problem { message: "a trip has to last from 1 to {max_days} days" }
  }

  if trip.people.is_empty() { fail Problem { message: "a trip needs at least one person" } }
  if trip.people.size > max_people {
    fail Problem { message: "a trip can have at most {max_people} people" }
  }

  for date, _ in trip.forecast {
    _ = day_of(trip, date) catch e { fail e.at("forecast") }
  }

  var days = List<Occasion>()
  for day, date in trip.start.through(trip.last_day()) {
    days.push(Occasion {
      from: day * minutes_per_day,
      until: (day + 1) * minutes_per_day,
      session: none,
      people: trip.people,
      weather: trip.weather_on(date),
    })
  }

  var sessions = List<List<Occasion>>(), session_count = 0
  for activity in trip.activities {
    its_own = sessions_of(activity, trip, days, session_count) catch e {
      fail e.at("activity `{activity.name}`")
    }

    session_count += its_own.size
    if session_count > max_sessions {
      fail Problem { message: "activities can take place at most {max_sessions} times in a trip" }
    }

    sessions.push(its_own)
  }

  whole_trip = Occasion { ..days[0], until: days.size * minutes_per_day, weather: extremes(days) }
  Schedule { whole_trip, days, sessions, laundry: laundry_of(trip, days.size) }
}

fn day_of(trip: Trip, date: Date) -> Int {
  if not (trip.start <= date <= trip.last_day()) {
    fail Problem { message: "{date} isn't during the trip" }
  }

  time.days_between(trip.start, date)
}

fn sessions_of(
  activity: Activity,
  trip: Trip,
  days: [Occasion],
  first_number: Int,
) -> List<Occasion> {
  people = activity.people else trip.people
  for person in people {
    if not trip.people.has(person) { fail Problem { message: "`{person}` isn't on the trip" } }
  }

  dates = activity.dates?.keys() else trip.start.through(trip.last_day())
  if people.is_empty() or dates.is_empty() {
    fail Problem { message: "it needs at least one person and one date" }
  }

  from = activity.from.map(minute_of_day) else 0
  until = activity.until.map(minute_of_day) else minutes_per_day
  if from >= until {
    fail Problem { message: "it has to end after it starts, on the same day" }
  }

  var sessions = List<Occasion>()
  for at, date in dates {
    day = days[day_of(trip, date)]
    session = first_number + at
    sessions.push(Occasion {
      ..day,
      from: day.from + from,
      until: day.from + until,
      session,
      people,
    })
  }

  sessions
}

fn minute_of_day(clock: time.TimeOfDay) -> Int { clock.hour * 60 + clock.minute }

// The coldest, the warmest and the wettest of these days, unless one's weather isn't known.
fn extremes(days: [Occasion]) -> Weather? {
  var all = try days[0].weather
  for day in days {
    weather = try day.weather
    all = Weather {
      low: min(all.low, weather.low),
      high: max(all.high, weather.high),
      rain: all.rain or weather.rain,
      snow: all.snow or weather.snow,
    }
  }

  all
}

fn laundry_of(trip: Trip, day_count: Int) -> Laundry {
  var wash_days = trip.laundry.dates.map(date => day_of(trip, date)) catch e {
    fail e.at("laundry")
  }

  if trip.laundry.every_days is some(interval) {
    for day in 0..day_count {
      if (day + 1) % interval == 0 { wash_days.push_unique(day) }
    }
  }

  Laundry { wash_days, drying_days: trip.laundry.drying_days }
}
