// Turns all that a trip asks of one item into a whole number to pack.
//
// Amounts are in parts, and `unit` parts make one item. Times are in minutes from the midnight that
// begins the trip.
import json { Json }
import ./fraction { Denominator }

pub const minutes_per_day = 1440

pub type Kind = used_up | washable | reusable | shared
pub Kind is Json

// What one rule asks for, on one occasion. `activity` numbers each time that an activity takes
// place, and is none for the trip or one of its days. `person` is none unless the rule is per
// person. `reason` is the caller's, to find the rule again.
pub data Need { parts: Int, from: Int, until: Int, person: Int?, activity: Int?, reason: Size }
  where parts >= 0 and from < until

// `counted` has the needs that make up the quantity. If they're those of one time, that's `peak`.
pub data Tally { quantity: Int, counted: List<Need>, peak: Int? = none }

pub fn total(needs: [Need]) -> Int { needs.sum(need => need.parts) }

spec fn is_just_enough(quantity: Int, unit: Int, needs: [Need]) -> Bool {
  (quantity - 1) * unit < needs.sum(need => need.parts) <= quantity * unit
}

pub fn count_used_up(needs: [Need], unit: Denominator) -> Tally {
  claim is_just_enough(result.quantity, unit, needs) and result.counted == needs

  Tally { quantity: total(needs).ceil_div(unit), counted: copy needs }
}

// Two lists that both want Elsa to bring a helmet mean the same helmet, even for two activities.
// What isn't per person is needed by each activity, since the group may split up.
spec fn is_same_request(a: Need, b: Need) -> Bool {
  a.person == b.person and (a.person is not none or a.activity == b.activity)
}

// Which needs have to be met together: the trip's own, those of the activities that are under way,
// or all that are per person, whichever of the two asks for them.
type Scope = trip | activities | people

data Time { minute: Int, scope: Scope }

fn Need.start(self) -> Time {
  Time { minute: @from, scope: if @activity is none { :trip } else { :activities } }
}

spec fn is_needed(need: Need, time: Time) -> Bool {
  need.from <= time.minute < need.until and match time.scope {
    :trip => need.activity is none
    :activities => need.activity is not none
    :people => need.person is not none
  }
}

// Whether these are some of `needs` that have to be met at one time, each by things of its own.
spec fn come_together(these: [Need], needs: [Need], time: Time) -> Bool {
  (every need in these { needs.has(need) and is_needed(need, time) }) and are_distinct(these)
}

spec fn are_distinct(needs: [Need]) -> Bool {
  every i in 0..needs.size {
    every j in 0..i { not is_same_request(needs[i], needs[j]) }
  }
}

spec fn is_enough(parts: Int, needs: [Need], time: Time) -> Bool {
  every these: List<Need> {
    if come_together(these, needs, time) { these.sum(need => need.parts) <= parts }
  }
}

// Whether these are some of `needs` that are asked at one minute, each for a different person.
spec fn are_for_different_people(these: [Need], needs: [Need], minute: Int) -> Bool {
  (every need in these {
    needs.has(need) and need.person is not none and need.from <= minute < need.until
  })
    and every i in 0..these.size {
      every j in 0..i { these[i].person != these[j].person }
    }
}

// An activity can use what's along for the trip, unless that takes one person's to give to another.
// So only the largest scope counts.
pub fn count_reusable(needs: [Need], unit: Denominator) -> Tally {
  // Nobody is left without what a rule asked for.
  claim every need in needs { need.parts <= result.quantity * unit }

  // Nor does anyone have to give theirs up for someone else, wherever the two of them are.
  claim every minute: Int {
    every these: List<Need> {
      if are_for_different_people(these, needs, minute) {
        these.sum(need => need.parts) <= result.quantity * unit
      }
    }
  }

  // At any minute there's enough for each scope.
  claim every time: Time {
    is_enough(result.counted.sum(need => need.parts), needs, time)
  }

  // One fewer would be too few, for needs that really do come together.
  claim is_just_enough(result.quantity, unit, result.counted)
  claim any time: Time {
    come_together(result.counted, needs, time)
      and result.peak == if time.scope == :trip { none } else { some(time.minute) }
  }

  claim any minute: Int {
    every need in result.counted { need.from <= minute < need.until }
  }

  // Nobody is counted twice, so what's all for one person is no more than their largest need.
  claim every i in 0..result.counted.size {
    every j in 0..i {
      result.counted[i].person is none or result.counted[i].person != result.counted[j].person
    }
  }

  claim if needs.first()?.person is some(person) and needs.all(need => need.person == person) {
    any need in needs { (result.quantity - 1) * unit < need.parts }
  }

  groups = group_requests(needs)
  var busiest = Time { minute: 0, scope: :trip }
  var counted = largest_requests(groups, busiest, proof_only(needs))
  starts = start_times(needs)
  for at, start in starts {
    invariant come_together(counted, needs, busiest)
    invariant every tried in starts[..at] {
      is_enough(counted.sum(need => need.parts), needs, tried)
    }

    // An activity is only the reason if it needs more than the trip has along.
    at_once = largest_requests(groups, start, proof_only(needs))
    wins_a_tie = busiest.scope != :trip and start.scope == :trip
    if total(at_once) > total(counted) or (wins_a_tie and total(at_once) == total(counted)) {
      counted = at_once
      busiest = start
    }
  }

  spec most = counted.sum(need => need.parts)
  prove every time: Time { is_enough(most, needs, time) } by { peaks_at_a_start(needs, time, most) }
  proof covers_everyone(needs, most)
  prove every need in needs { need.parts <= most } by {
    prove come_together([need], needs, need.start())
  }

  prove every need in counted { need.from <= busiest.minute < need.until }
  prove if needs.first()?.person is some(person) and needs.all(need => need.person == person) {
    counted.size <= 1
  } by {
    if counted.size > 1 {
      prove needs.has(counted[0])
        and needs.has(counted[1])
        and not is_same_request(counted[1], counted[0])
    }
  }

  peak = if busiest.scope == :trip { none } else { some(busiest.minute) }
  Tally { quantity: total(counted).ceil_div(unit), counted, peak }
}

spec fn has_several_people(needs: [Need]) -> Bool {
  any a in needs {
    any b in needs {
      a.person is not none and b.person is not none and a.person != b.person
    }
  }
}

// What's in use only goes up when a need starts, so those are the times to try. One person's needs
// come to their largest, which the other two scopes find.
fn start_times(needs: [Need]) -> List<Time> {
  claim every need in needs { result.has(need.start()) }
  claim if has_several_people(needs) {
    every need in needs { result.has(Time { minute: need.from, scope: :people }) }
  }

  starts = Set.of(needs.map(need => need.start())).keys()
  someone = needs.first_where(need => need.person is not none)?.person
  if needs.all(need => need.person is none or need.person == someone) { return starts }
  starts + starts.map(start => Time { ..start, scope: :people })
}

// All that's in use at some minute was also in use when the last of it started.
proof fn peaks_at_a_start(needs: [Need], time: Time, most: Int) {
  require most >= 0, every need in needs { is_enough(most, needs, need.start()) }
  require if has_several_people(needs) {
    every need in needs {
      is_enough(most, needs, Time { minute: need.from, scope: :people })
    }
  }

  claim is_enough(most, needs, time)

  prove every these: List<Need> {
    if come_together(these, needs, time) { these.sum(need => need.parts) <= most }
  } by {
    if these.size == 1 {
      // A need by itself is covered in its own scope, even if `people` isn't tried.
      prove come_together(these, needs, these[0].start())
    } else if last_start(these, time.minute) is some(minute) {
      prove come_together(these, needs, Time { ..time, minute })
    }
  }
}

proof fn covers_everyone(needs: [Need], most: Int) {
  require every time: Time { is_enough(most, needs, time) }
  claim every minute: Int {
    every these: List<Need> {
      if are_for_different_people(these, needs, minute) { these.sum(need => need.parts) <= most }
    }
  } by {
    prove come_together(these, needs, Time { minute, scope: :people })
  }
}

spec fn last_start(needs: [Need], minute: Int) -> Int? {
  claim if result is some(start) {
    start <= minute and any need in needs { need.from == start }
  }

  claim every need in needs {
    if need.from <= minute { result is some(start) and need.from <= start }
  }

  last = needs.last() else return none
  earlier = last_start(needs[..needs.size - 1], minute)
  if last.from > minute { earlier } else { max(last.from, earlier else last.from) }
}

spec fn stands_for(kept: Need, need: Need) -> Bool {
  occasion_key(kept) == occasion_key(need) and need.parts <= kept.parts
}

// Each group has the needs that mean the same things, less any that another stands for.
spec fn is_grouping(groups: [List<Need>], needs: [Need]) -> Bool {
  (every need in needs {
    any group in groups {
      any kept in group { stands_for(kept, need) }
    }
  })
    and (every group in groups {
      every need in group { needs.has(need) }
    })
    and every i, these in groups {
      every j, those in groups {
        every a in these {
          every b in those { is_same_request(a, b) == (i == j) }
        }
      }
    }
}

fn group_requests(needs: [Need]) -> List<List<Need>> {
  claim is_grouping(result, needs)

  largest_per_occasion(needs)
    .group_by(need => (need.person, if need.person is none { need.activity } else { none }))
    .values()
}

fn occasion_key(need: Need) -> (Int?, Int?, Int, Int) {
  (need.person, need.activity, need.from, need.until)
}

// The groups are searched at every start, so it pays to drop first what can never be the largest.
fn largest_per_occasion(needs: [Need]) -> List<Need> {
  claim every need in needs {
    any kept in result { stands_for(kept, need) }
  }

  claim every kept in result { needs.has(kept) }

  var largest = Map<(Int?, Int?, Int, Int), Need>()
  for need in needs {
    invariant every key, kept in largest { key == occasion_key(kept) and needs.has(kept) }

    key = occasion_key(need)
    if largest.get(key) is some(earlier) and earlier.parts >= need.parts { continue }
    largest[key] = need
  }

  largest.values()
}

// Returns the largest need of each group at that time.
fn largest_requests(groups: [List<Need>], time: Time, needs: ProofOnly<[Need]>) -> List<Need> {
  proved require is_grouping(groups, needs)
  claim come_together(result, needs, time)
  claim is_enough(result.sum(need => need.parts), needs, time)

  var largest = List<Need>()
  for at, group in groups {
    invariant every kept in largest {
      any done in groups[..at] { done.has(kept) }
    }

    invariant every done in groups[..at] {
      every need in done {
        if is_needed(need, time) { is_covered(need, largest) }
      }
    }

    if largest_need(group, time) is some(need) { largest.push(need) }
  }

  prove every these: List<Need> {
    if come_together(these, needs, time) {
      these.sum(need => need.parts) <= largest.sum(need => need.parts)
    }
  } by {
    covered_sum(these, largest)
  }

  largest
}

spec fn is_covered(need: Need, kept: [Need]) -> Bool {
  any other in kept { is_same_request(need, other) and need.parts <= other.parts }
}

// No two distinct needs are covered by the same one, so they add up to no more.
proof fn covered_sum(these: [Need], kept: [Need]) {
  require are_distinct(these), every need in these { is_covered(need, kept) }
  claim these.sum(need => need.parts) <= kept.sum(need => need.parts)

  if these.last() is some(last) {
    if kept.find_where(other => is_same_request(last, other) and last.parts <= other.parts)
        is some(at) {
      covered_sum(these[..these.size - 1], kept.without(at))
    }
  }
}

// Of those that are equal, the first counts.
fn largest_need(needs: [Need], time: Time) -> Need? {
  claim if result is some(kept) { needs.has(kept) and is_needed(kept, time) }
  claim every need in needs {
    if is_needed(need, time) { result is some(kept) and need.parts <= kept.parts }
  }

  var largest: Need? = none
  for need in needs {
    if need.counts_at(time) and need.parts > (largest?.parts else -1) { largest = need }
  }

  largest
}

fn Need.counts_at(self, time: Time) -> Bool {
  @from <= time.minute < @until
    and if time.scope == :people { @person is not none } else { @start().scope == time.scope }
}

// A wash is run on the evening of each of `wash_days`, counted from 0, and takes all that's been
// used by then. It can be worn again the next morning, or `drying_days` later.
pub data Laundry { wash_days: List<Int>, drying_days: Size }

// Returns the day from which something that's used until `minute` can be used again, if any.
fn Laundry.clean_again(self, minute: Int) -> Int? {
  claim result == load_of(self, minute)
  claim every day: Int {
    (result is some(clean) and clean <= day) == is_clean(self, minute, day)
  }

  wash_day = try @wash_days.filter(day => minute <= (day + 1) * minutes_per_day).min()
  wash_day + 1 + @drying_days
}

spec fn is_clean(laundry: Laundry, used_until: Int, day: Int) -> Bool {
  any wash_day in laundry.wash_days {
    used_until <= (wash_day + 1) * 1440 and wash_day + laundry.drying_days < day
  }
}

// The parts that have been used by the end of `day`, and weren't back from the wash that morning.
spec fn worn_or_dirty(needs: [Need], laundry: Laundry, day: Int) -> Int {
  needs.sum(need => {
    if need.from < (day + 1) * 1440 and not is_clean(laundry, need.until, day) {
      need.parts
    } else {
      0
    }
  })
}

// A load is known by the day when it's clean again. What no wash takes is a load too, which is
// none.
spec fn load_of(laundry: Laundry, used_until: Int) -> Int? {
  first_wash = try laundry.wash_days.filter(day => used_until <= (day + 1) * 1440).min()
  first_wash + 1 + laundry.drying_days
}

// The part of `worn_or_dirty` that belongs to one load.
spec fn parts_in_load(needs: [Need], laundry: Laundry, day: Int, load: Int?) -> Int {
  needs.sum(need => {
    is_out = need.from < (day + 1) * 1440 and not is_clean(laundry, need.until, day)
    if is_out and load_of(laundry, need.until) == load { need.parts } else { 0 }
  })
}

spec fn has_no_repeats(loads: [Int?]) -> Bool {
  every i in 0..loads.size {
    every j in 0..i { loads[i] != loads[j] }
  }
}

// The whole things that these loads keep out of the drawer on that day. No thing is in two loads.
spec fn tied_up(
  loads: [Int?],
  needs: [Need],
  unit: Denominator,
  laundry: Laundry,
  day: Int,
) -> Int {
  loads.sum(load => parts_in_load(needs, laundry, day, load).ceil_div(unit))
}

// Whether that's all the things that are out on that day: some loads tie up that many, and no loads
// more.
spec fn is_all_that_is_out(
  count: Int,
  needs: [Need],
  unit: Denominator,
  laundry: Laundry,
  day: Int,
) -> Bool {
  (any loads: List<Int?> {
    has_no_repeats(loads) and tied_up(loads, needs, unit, laundry, day) == count
  })
    and every loads: List<Int?> {
      if has_no_repeats(loads) { tied_up(loads, needs, unit, laundry, day) <= count }
    }
}

data Wear { need: Need, clean_again: Int? }

fn Wear.is_out(self, day: Int) -> Bool {
  @need.from < (day + 1) * minutes_per_day and not (@clean_again is some(clean) and clean <= day)
}

pub fn count_washable(needs: [Need], unit: Denominator, laundry: Laundry, days: Size) -> Tally {
  claim every day in 0..days { worn_or_dirty(needs, laundry, day) <= result.quantity * unit }

  // It's also enough in whole things, though each load takes its half-worn ones with it.
  claim every day in 0..days {
    every loads: List<Int?> {
      if has_no_repeats(loads) { tied_up(loads, needs, unit, laundry, day) <= result.quantity }
    }
  }

  // One fewer would run out, since on some day every one is in use, dirty or drying.
  claim result.quantity == 0 or any day in 0..days {
    is_all_that_is_out(result.quantity, needs, unit, laundry, day)
  }

  // What's counted is all that's out on the day of the peak.
  claim every need in result.counted { needs.has(need) }
  claim result.peak is some(minute)
    and result.counted.sum(need => need.parts) == worn_or_dirty(needs, laundry, minute / 1440)

  wears = needs.map(need => Wear { need, clean_again: laundry.clean_again(need.until) })
  var quantity = 0, peak_day = 0
  for day in 0..days {
    invariant quantity == 0
      or (0 <= peak_day < day and is_all_that_is_out(quantity, needs, unit, laundry, peak_day))
    invariant every earlier in 0..day {
      every loads: List<Int?> {
        if has_no_repeats(loads) { tied_up(loads, needs, unit, laundry, earlier) <= quantity }
      }
    }

    out = items_out(wears, unit, day, proof_only(needs), proof_only(laundry))
    proof wears_match(wears, needs, laundry, day)
    if out > quantity {
      quantity = out
      peak_day = day
    }
  }

  counted = wears.filter(wear => wear.is_out(peak_day)).map(wear => wear.need)
  proof wears_match(wears, needs, laundry, peak_day)
  Tally { quantity, counted, peak: peak_day * minutes_per_day }
}

proof fn wears_match(wears: [Wear], needs: [Need], laundry: Laundry, day: Int) {
  require wears.size == needs.size
  require every i in 0..needs.size {
    wears[i].need == needs[i]
      and (wears[i].clean_again is some(clean) and clean <= day)
        == is_clean(laundry, needs[i].until, day)
  }

  claim parts_out(wears, day) == worn_or_dirty(needs, laundry, day)

  if needs.size > 0 {
    wears_match(wears[..needs.size - 1], needs[..needs.size - 1], laundry, day)
  }
}

spec fn parts_out(wears: [Wear], day: Int) -> Int {
  wears.sum(wear => {
    is_back = wear.clean_again is some(clean) and clean <= day
    if wear.need.from < (day + 1) * 1440 and not is_back { wear.need.parts } else { 0 }
  })
}

// Each load of washing is rounded up by itself, since trousers that have had one of their two days
// either go in the wash or don't.
fn items_out(
  wears: [Wear],
  unit: Denominator,
  day: Int,
  needs: ProofOnly<[Need]>,
  laundry: ProofOnly<Laundry>,
) -> Int {
  proved require wears.size == needs.size
  proved require every i, wear in wears {
    wear.need == needs[i]
      and wear.clean_again == load_of(laundry, wear.need.until)
      and (wear.clean_again is some(clean) and clean <= day)
        == is_clean(laundry, wear.need.until, day)
  }

  claim parts_out(wears, day) <= result * unit
  claim is_all_that_is_out(result, needs, unit, laundry, day)

  var loads = Map<Int?, Int>()
  for at, wear in wears {
    invariant loads.values().sum() == parts_out(wears[..at], day)
    invariant every load: Int? {
      (loads.get(load) else 0) == parts_in_load(needs[..at], laundry, day, load)
    }

    if wear.is_out(day) { loads.get_or_insert(wear.clean_again, 0) += wear.need.parts }
  }

  spec all = loads.keys()
  prove has_no_repeats(all)
  prove tied_up(all, needs, unit, laundry, day) == loads.values().sum(parts => parts.ceil_div(unit))
  prove every some_loads: List<Int?> {
    if has_no_repeats(some_loads) {
      tied_up(some_loads, needs, unit, laundry, day) <= tied_up(all, needs, unit, laundry, day)
    }
  } by {
    no_more_than_all(
      some_loads,
      all,
      load => parts_in_load(needs, laundry, day, load).ceil_div(unit),
    )
  }

  round_up_each(loads.values(), unit)
}

// Loads that differ come to no more than a list that has every load with something in it.
proof fn no_more_than_all(these: [Int?], all: [Int?], size_of: fn(Int?) -> Int) {
  require has_no_repeats(these), every load in all { size_of(load) >= 0 }
  require every load in these { all.has(load) or size_of(load) == 0 }
  claim these.sum(size_of) <= all.sum(size_of)

  if these.last() is some(last) {
    rest = if all.find_where(load => load == last) is some(at) { all.without(at) } else { all }
    no_more_than_all(these[..these.size - 1], rest, size_of)
  }
}

fn round_up_each(loads: [Int], unit: Denominator) -> Int {
  claim loads.sum() <= result * unit
  claim result == loads.sum(parts => parts.ceil_div(unit))

  var items = 0
  for parts in loads { items += parts.ceil_div(unit) }

  items
}
