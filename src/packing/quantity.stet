// Turns all that a trip asks of one item into a whole number to pack.
//
// Amounts are in parts, and `unit` parts make one item. Times are in minutes from the midnight that
// begins the trip.
import json { Json }
import ./fraction { Denominator }

pub const minutes_per_day = 1440

pub type Kind = used_up | washable | reusable | shared
pub Kind is Json

// What one rule asks for, on one occasion. `activity` numbers each time that an activity takes
// place, and is none for the trip as a whole. `person` is none unless the rule is per person.
// `reason` is the caller's, to find the rule again.
pub data Need { parts: Int, from: Int, until: Int, person: Int?, activity: Int?, reason: Size }
  where parts >= 0 and from < until

// `counted` has the needs that make up the quantity. If they're those of one time, that's `peak`.
pub data Tally { quantity: Int, counted: List<Need>, peak: Int? = none }

pub fn total(needs: [Need]) -> Int { needs.sum(need => need.parts) }

fn Need.is_in_use(self, minute: Int) -> Bool { @from <= minute < @until }

// The parts that are asked for at one time.
spec fn in_use(needs: [Need], minute: Int) -> Int {
  needs.sum(need => if need.from <= minute < need.until { need.parts } else { 0 })
}

spec fn is_just_enough(quantity: Int, unit: Int, needs: [Need]) -> Bool {
  (quantity - 1) * unit < needs.sum(need => need.parts) <= quantity * unit
}

pub fn count_used_up(needs: [Need], unit: Denominator) -> Tally {
  claim is_just_enough(result.quantity, unit, needs) and result.counted == needs

  Tally { quantity: total(needs).ceil_div(unit), counted: copy needs }
}

// What's along for the whole trip can be used in its activities, so only the larger of those two
// counts.
pub fn count_reusable(needs: [Need], unit: Denominator) -> Tally {
  // Nobody is left without what a rule asked for.
  claim every need in needs { need.parts <= result.quantity * unit }

  // There's enough for the trip as a whole, and for the activities that are under way at any time.
  claim largest_requests(needs).filter(need => need.activity is none).sum(need => need.parts)
    <= result.quantity * unit
  claim every minute: Int {
    in_use(largest_requests(needs).filter(need => need.activity is not none), minute)
      <= result.quantity * unit
  }

  // One fewer would be too few, for needs that really do come together.
  claim is_just_enough(result.quantity, unit, result.counted)
  claim result.counted.sum(need => need.parts) == match result.peak {
    some(at) => in_use(largest_requests(needs).filter(need => need.activity is not none), at)
    none => largest_requests(needs).filter(need => need.activity is none).sum(need => need.parts)
  }

  claim every need in result.counted {
    largest_requests(needs).has(need)
      and if result.peak is some(at) { need.from <= at < need.until } else { need.activity is none }
  }

  // Nobody is counted twice, so what's all for one person is no more than their largest need.
  claim every i in 0..result.counted.size {
    every j in 0..i {
      result.counted[i].person is none or result.counted[i].person != result.counted[j].person
    }
  }

  claim if needs.first()?.person is some(person) and needs.all(need => need.person == person) {
    any need in needs { (result.quantity - 1) * unit < need.parts }
  }

  requests = largest_requests(needs)
  along = requests.filter(need => need.activity is none)
  in_activities = requests.filter(need => need.activity is not none)
  peak = busiest_minute(in_activities)
  at_peak = in_activities.filter(need => need.is_in_use(peak))
  (peak_parts, along_parts) = (total(at_peak), total(along))
  proof filter_sum(in_activities, need => need.is_in_use(peak), need => need.parts)
  prove peak_parts == in_use(in_activities, peak)
  prove every need in in_activities { need.parts <= in_use(in_activities, need.from) }
  prove every need in requests { need.parts <= max(peak_parts, along_parts) }
  if peak_parts > along_parts {
    Tally { quantity: peak_parts.ceil_div(unit), counted: at_peak, peak }
  } else {
    Tally { quantity: along_parts.ceil_div(unit), counted: along }
  }
}

spec fn is_same_request(a: Need, b: Need) -> Bool {
  a.person == b.person and a.activity == b.activity
}

// Two lists that both want Elsa to bring a rain jacket mean the same jacket. So of the needs that
// are for one person and one occasion, this keeps just the largest.
fn largest_requests(needs: [Need]) -> List<Need> {
  claim every need in needs {
    any kept in result { is_same_request(kept, need) and need.parts <= kept.parts }
  }

  claim every kept in result { needs.has(kept) }
  claim every i in 0..result.size {
    every j in 0..i { not is_same_request(result[i], result[j]) }
  }

  var largest = Map<(Int?, Int?), Need>()
  for at, need in needs {
    invariant every key, kept in largest { key == (kept.person, kept.activity) and needs.has(kept) }
    invariant every done in needs[..at] {
      largest.get((done.person, done.activity)) is some(kept) and done.parts <= kept.parts
    }

    key = (need.person, need.activity)
    if largest.get(key) is some(earlier) and earlier.parts >= need.parts { continue }
    largest[key] = need
  }

  largest.values()
}

// What's in use only goes up when a need starts, so those are the times to try.
fn busiest_minute(needs: [Need]) -> Int {
  claim every minute: Int { in_use(needs, minute) <= in_use(needs, result) }

  var busiest = 0, most = parts_in_use(needs, 0), tried = Set<Int>()
  for need in needs {
    invariant most == in_use(needs, busiest)
    invariant every start in tried { in_use(needs, start) <= most }

    if tried.has(need.from) { continue }
    tried.add(need.from)
    parts = parts_in_use(needs, need.from)
    if parts > most {
      busiest = need.from
      most = parts
    }
  }

  prove every minute: Int { in_use(needs, minute) <= most } by {
    peaks_at_a_start(needs, minute, most)
  }

  busiest
}

// All that's in use at `minute` was also in use when the last of it started.
proof fn peaks_at_a_start(needs: [Need], minute: Int, most: Int) {
  require most >= 0, every need in needs { in_use(needs, need.from) <= most }
  claim in_use(needs, minute) <= most

  if last_start(needs, minute) is some(start) {
    sum_le(
      needs,
      need => if need.from <= minute < need.until { need.parts } else { 0 },
      need => if need.from <= start < need.until { need.parts } else { 0 },
    )
  }
}

spec fn last_start(needs: [Need], minute: Int) -> Int? {
  claim if result is some(start) {
    start <= minute and any need in needs { need.from == start }
  }

  claim every need in needs {
    if need.from <= minute { result is some(start) and need.from <= start }
  }

  last = needs.last() else return none
  earlier = last_start(needs[..needs.size - 1], minute)
  if last.from > minute { earlier } else { max(last.from, earlier else last.from) }
}

fn parts_in_use(needs: [Need], minute: Int) -> Int {
  claim result == in_use(needs, minute)

  needs.sum(need => if need.is_in_use(minute) { need.parts } else { 0 })
}

// A wash is run on the evening of each of `wash_days`, counted from 0, and takes all that's been
// used by then. It can be worn again the next morning, or `drying_days` later.
pub data Laundry { wash_days: List<Int>, drying_days: Size }

// Returns the day from which something that's used until `minute` can be used again, if any.
fn Laundry.clean_again(self, minute: Int) -> Int? {
  claim every day: Int {
    (result is some(clean) and clean <= day) == is_clean(self, minute, day)
  }

  wash_day = try @wash_days.filter(day => minute <= (day + 1) * minutes_per_day).min()
  wash_day + 1 + @drying_days
}

spec fn is_clean(laundry: Laundry, used_until: Int, day: Int) -> Bool {
  any wash_day in laundry.wash_days {
    used_until <= (wash_day + 1) * 1440 and wash_day + laundry.drying_days < day
  }
}

// The parts that have been used by the end of `day`, and weren't back from the wash that morning.
spec fn worn_or_dirty(needs: [Need], laundry: Laundry, day: Int) -> Int {
  needs.sum(need => {
    if need.from < (day + 1) * 1440 and not is_clean(laundry, need.until, day) {
      need.parts
    } else {
      0
    }
  })
}

data Wear { need: Need, clean_again: Int? }

fn Wear.is_out(self, day: Int) -> Bool {
  @need.from < (day + 1) * minutes_per_day and not (@clean_again is some(clean) and clean <= day)
}

pub fn count_washable(needs: [Need], unit: Denominator, laundry: Laundry, days: Size) -> Tally {
  claim every day in 0..days { worn_or_dirty(needs, laundry, day) <= result.quantity * unit }

  wears = needs.map(need => Wear { need, clean_again: laundry.clean_again(need.until) })
  var quantity = 0, peak_day = 0
  for day in 0..days {
    out = items_out(wears, unit, day)
    proof wears_match(wears, needs, laundry, day)
    if out > quantity {
      quantity = out
      peak_day = day
    }
  }

  counted = wears.filter(wear => wear.is_out(peak_day)).map(wear => wear.need)
  Tally { quantity, counted, peak: peak_day * minutes_per_day }
}

proof fn wears_match(wears: [Wear], needs: [Need], laundry: Laundry, day: Int) {
  require wears.size == needs.size
  require every i in 0..needs.size {
    wears[i].need == needs[i]
      and (wears[i].clean_again is some(clean) and clean <= day)
        == is_clean(laundry, needs[i].until, day)
  }

  claim parts_out(wears, day) == worn_or_dirty(needs, laundry, day)

  if needs.size > 0 {
    wears_match(wears[..needs.size - 1], needs[..needs.size - 1], laundry, day)
  }
}

spec fn parts_out(wears: [Wear], day: Int) -> Int {
  wears.sum(wear => {
    is_back = wear.clean_again is some(clean) and clean <= day
    if wear.need.from < (day + 1) * 1440 and not is_back { wear.need.parts } else { 0 }
  })
}

// Each load of washing is rounded up by itself, since trousers that have had one of their two days
// either go in the wash or don't.
fn items_out(wears: [Wear], unit: Denominator, day: Int) -> Int {
  claim parts_out(wears, day) <= result * unit

  var loads = Map<Int?, Int>()
  for at, wear in wears {
    invariant loads.values().sum() == parts_out(wears[..at], day)

    if wear.is_out(day) { loads.get_or_insert(wear.clean_again, 0) += wear.need.parts }
  }

  round_up_each(loads.values(), unit)
}

fn round_up_each(loads: [Int], unit: Denominator) -> Int {
  claim loads.sum() <= result * unit

  var items = 0
  for parts in loads { items += parts.ceil_div(unit) }

  items
}
