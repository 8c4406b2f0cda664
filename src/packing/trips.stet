// A trip as a parent describes it.
import bytes { Bytes }
import json { Json }
import time { Date, TimeOfDay }
import ./bags { Bags }
import ./fields { FieldValues, Number }
import ./names { Key, Name }

pub const max_days = 120

// Temperatures are in whatever unit the household's formulas assume.
pub data Weather { low: Number, high: Number, rain: Bool = false, snow: Bool = false }
  where low <= high, "can't have a low above its high"

// One day's weather, which follows the trip's for the `rain` or `snow` that it leaves out.
pub data Forecast { low: Number, high: Number, rain: Bool? = none, snow: Bool? = none }
  where low <= high, "can't have a low above its high"

// A day that was saved as a Weather keeps what it showed, though it may have left something out.
pub Forecast is Bytes {
  version = 2
  fn upgrade(take old: Weather) -> Forecast {
    Forecast { low: old.low, high: old.high, rain: old.rain, snow: old.snow }
  }
}

pub Weather is Bytes

pub type ClockTime = TimeOfDay where it.second == 0 and it.ms == 0, "must be a whole minute"

// It takes place once on each of its dates. Left out, `dates` is every day, `people` is everyone on
// the trip, and `from` and `until` are the start and the end of the day.
pub data Activity {
  name: Name,
  templates: Set<Key> = Set(),
  people: Set<Key>? = none,
  dates: Set<Date>? = none,
  from: ClockTime? = none,
  until: ClockTime? = none,
}

pub type Interval = Int where 1 <= it <= max_days
pub type DryingDays = Int where 0 <= it <= max_days

// There's a wash on each of `dates`, and also on each `every_days`th day of the trip.
pub data LaundryPlan {
  dates: Set<Date> = Set(),
  every_days: Interval? = none,
  drying_days: DryingDays = 0,
}

// `weather` is for whatever `forecast` doesn't give. A day trip needs no `end`.
pub data Trip is Json {
  name: Name,
  start: Date,
  end: Date? = none,
  people: Set<Key>,
  templates: Set<Key> = Set(),
  activities: List<Activity> = [],
  fields: FieldValues = Map(),
  weather: Weather? = none,
  forecast: Map<Date, Forecast> = Map(),
  laundry: LaundryPlan = LaundryPlan {},
  bags: Bags = [],
  destination: Key? = none,
}

pub fn Trip.last_day(self) -> Date { @end else @start }

pub fn Trip.weather_on(self, date: Date) -> Weather? {
  day = @forecast.get(date) else return @weather
  Weather {
    low: day.low,
    high: day.high,
    rain: day.rain else @weather?.rain else false,
    snow: day.snow else @weather?.snow else false,
  }
}
