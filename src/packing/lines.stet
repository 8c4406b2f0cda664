// Makes a trip's list: a whole number of each thing, with its reasons.
import format
import json { Json }
import time { Date }
import ./bags { Bag }
import ./fraction { Denominator, mixed_number, parts_in }
import ./holds { Hold, promises_nothing_twice }
import ./items { Count, max_count, Stock }
import ./names { Key, Name }
import ./problem { Problem }
import ./quantity { Kind, minutes_per_day, Need, Tally }
import ./requests { Origin, Request }
import ./schedule { Schedule }
import ./setup { find, Setup }
import ./trips { Trip }

// A rule applied `times` times, and `asked` for this much in all. `counted` is how much of that is
// in the quantity. The rest is covered by washing or using a thing again.
pub data Reason { origin: format.Flat<Origin>, times: Int, asked: Text, counted: Text }

// The reasons' `counted` and `rounding` add up to what's needed.
pub data Why is Json { summary: Text, reasons: List<Reason>, rounding: Text }

// What a line is about, and so what can be checked off. `person` is none if it's for everyone.
pub data Place { bag: Key, item: Key, person: Key? }

// What a line can draw on: its person's own, if it has a person, and the household's.
pub fn Place.stocks(self) -> (Stock?, Stock) {
  (
    @person.map(person => Stock { item: @item, person: person }),
    Stock { item: @item, person: none },
  )
}

// What a line counts on at the trip's destination: its person's own, and the household's.
pub data There { own: Count = 0, from_household: Count = 0 }

// `quantity` goes in the bag, and the rest of what's needed is `there`.
pub data Line {
  place: Place,
  name: Name,
  kind: Kind,
  quantity: Count,
  why: Why,
  there: There = There {},
}

pub fn Line.already_there(self) -> Int { @there.own + @there.from_household }

// Read as they're written, what the reasons counted and the rounding come to exactly `count`. The
// rounding is less than one, except that each load of a washable thing has its own.
spec fn adds_up(why: Why, kind: Kind, count: Int, unit: Int) -> Bool {
  (every reason in why.reasons {
    parts_in(reason.counted.bytes, unit) is some(parts) and parts >= 0
  })
    and parts_in(why.rounding.bytes, unit) is some(rounding)
    and rounding >= 0
    and (rounding < unit or kind == :washable)
    and counted_parts(why.reasons, unit) + rounding == count * unit
}

spec fn counted_parts(all: [Reason], unit: Int) -> Int {
  all.sum(reason => parts_in(reason.counted.bytes, unit) else 0)
}

spec fn is_explained(count: Int, kind: Kind, why: Why) -> Bool {
  any unit: Denominator { adds_up(why, kind, count, unit) }
}

// No item has two lines for the same person, or two for everyone.
pub spec fn has_one_line_each(planned: [Line]) -> Bool {
  every i, line in planned {
    every earlier in planned[..i] {
      earlier.place.item != line.place.item or earlier.place.person != line.place.person
    }
  }
}

// Lines are in the order of their items' keys, and then of the trip's people. `held` is what the
// other lists hold at the trip's destination.
pub fn plan(setup: Setup, trip: Trip, held: [Hold]) -> List<Line> {
  claim if succeeds { promises_nothing_twice(result, setup, trip, held) }

  // What's in the bag and what's already there make exactly what's needed.
  claim if succeeds {
    needs = list_needs(setup, trip)
    result.size == needs.size and every at, line in result { holds.is_split_from(line, needs[at]) }
  }

  claim if succeeds { has_one_line_each(result) }
  claim if succeeds {
    every line in result {
      is_explained(line.quantity + line.already_there(), line.kind, line.why)
    }
  }

  needs = list_needs(setup, trip)
  key = trip.destination else return needs
  destination = find(setup.destinations, key, "destination")
  holds.count_on(needs, setup, holds.left_free(destination, setup, trip, held))
}

// Returns the list for a trip that has to bring everything.
fn list_needs(setup: Setup, trip: Trip) -> List<Line> {
  claim if succeeds { has_one_line_each(result) }
  claim if succeeds {
    every line in result {
      is_explained(line.quantity, line.kind, line.why) and line.already_there() == 0
    }
  }

  for bag in trip.bags {
    check_bag(bag, setup) catch e { fail e.at("bag `{bag.name}`") }
  }

  schedule = Schedule(trip)
  found = requests.collect(setup, trip, schedule)
  people = trip.people.keys()
  groups = found.all.group_by(request => {
    is_shared = find(setup.items, request.item, "item").kind == :shared
    (request.item, if is_shared { none } else { request.person })
  })

  in_order = groups.keys().sorted_by(((key, position)) => (key, position else people.size))
  var lines = List<Line>(), reason_count = 0
  for done, (key, position) in in_order {
    invariant lines.size == done
    invariant every line in lines { is_explained(line.quantity, line.kind, line.why) }
    invariant every line in lines { line.already_there() == 0 }
    invariant every i, line in lines {
      line.place.item == in_order[i].0
        and if in_order[i].1 is some(at) {
          0 <= at < people.size and line.place.person == people[at]
        } else {
          line.place.person is none
        }
    }

    item = find(setup.items, key, "item")
    group = groups.get((key, position)) else panic("that's one of its keys")
    (quantity, why) = work_out(item.kind, group, found.origins, trip.start, schedule) catch e {
      fail e.at("item `{key}`")
    }

    reason_count += why.reasons.size
    requests.check_reason_count(reason_count)

    person = position.map(at => people[at])
    place = Place { bag: bags.choose(trip.bags, key, item.category, person), item: key, person }
    lines.push(Line { place, name: item.name, kind: item.kind, quantity, why })
  }

  lines
}

// Returns whether planning the trip again would give the same quantities in the same bags, and
// count on the same things at its destination. A trip that can no longer be planned isn't current.
pub fn is_current(planned: [Line], setup: Setup, trip: Trip, held: [Hold]) -> Bool {
  claim if result { promises_nothing_twice(planned, setup, trip, held) }

  fresh = plan(setup, trip, held) catch Problem(_) { return false }
  fresh.map(line => (line.place, line.quantity, line.there))
    == planned.map(line => (line.place, line.quantity, line.there))
}

fn check_bag(bag: Bag, setup: Setup) {
  for person in bag.people { _ = find(setup.people, person, "person") }
  for item in bag.items { _ = find(setup.items, item, "item") }
  for category in bag.categories {
    if not setup.items.any((_, item) => item.category == category) {
      fail Problem { message: "no item has the category `{category}`" }
    }
  }
}

fn work_out(
  kind: Kind,
  group: [Request],
  origins: [Origin],
  start: Date,
  schedule: Schedule,
) -> (Count, Why) {
  claim if succeeds { is_explained(result.0, kind, result.1) }

  unit = fraction.common_denominator(group.map(request => request.amount))
  needs = in_parts(group, unit)
  tally = match kind {
    :used_up => quantity.count_used_up(needs, unit)
    :washable => quantity.count_washable(needs, unit, schedule.laundry, schedule.days.size)
    :reusable | :shared => quantity.count_reusable(needs, unit)
  }

  count = Count.of(tally.quantity) else fail Problem { message: "it comes to over {max_count}" }
  var summary = summarize(kind, tally, mixed_number(quantity.total(needs), unit), start)
  if kind == :washable and not schedule.laundry.wash_days.is_empty() {
    if about_spares(needs, unit, origins) is some(sentence) { summary += " {sentence}" }
  }

  why = Why {
    summary,
    reasons: reasons(needs, tally, unit, origins),
    rounding: mixed_number(tally.quantity * unit - quantity.total(tally.counted), unit),
  }

  (count, why)
}

fn in_parts(group: [Request], unit: Denominator) -> List<Need> {
  proved require every request in group { unit % request.amount.denominator == 0 }

  // No fraction of what was asked for is lost.
  claim result.size == group.size
  claim every at, request in group {
    result[at].parts * request.amount.denominator == request.amount.numerator * unit
  }

  group.map(request => Need {
    parts: request.amount.numerator * (unit / request.amount.denominator),
    from: request.from,
    until: request.until,
    person: request.person,
    activity: request.session,
    reason: request.origin,
  })
}

fn reasons(needs: [Need], tally: Tally, unit: Denominator, origins: [Origin]) -> List<Reason> {
  proved require every need in tally.counted { needs.has(need) }
  claim every reason in result {
    parts_in(reason.counted.bytes, unit) is some(parts) and parts >= 0
  }

  claim counted_parts(result, unit) == tally.counted.sum(need => need.parts)

  counted = tally.counted.group_by(need => need.reason)
  asked = needs.group_by(need => need.reason)
  written = asked.map((origin, its_needs) => Reason {
    origin: format.Flat { value: origins[origin] },
    times: its_needs.size,
    asked: mixed_number(quantity.total(its_needs), unit),
    counted: mixed_number(counted.get(origin).map(kept => quantity.total(kept)) else 0, unit),
  })

  spec all = asked.keys()
  prove every at, origin in all {
    parts_in(written[at].counted.bytes, unit) == parts_for(tally.counted, origin)
  }

  prove counted_parts(written, unit) == all.sum(origin => parts_for(tally.counted, origin))
  proof each_has_one_reason(tally.counted, all)
  written
}

spec fn parts_for(needs: [Need], origin: Size) -> Int {
  needs.sum(need => if need.reason == origin { need.parts } else { 0 })
}

proof fn each_has_one_reason(needs: [Need], origins: [Size]) {
  require every need in needs { origins.count_of(need.reason) == 1 }
  claim origins.sum(origin => parts_for(needs, origin)) == needs.sum(need => need.parts)

  if needs.last() is some(last) {
    earlier = needs[..needs.size - 1]
    each_has_one_reason(earlier, origins)
  }
}

fn summarize(kind: Kind, tally: Tally, asked: Str, start: Date) -> Text {
  if kind == :used_up {
    return "It gets used up, so all that's asked for is added: {asked}."
  }

  peak = tally.peak else return "It's used again, so {tally.quantity} will do for the whole trip."
  date = start.plus_days(peak / minutes_per_day) else panic("the peak is during the trip")
  if kind == :washable {
    return "It's washed between uses. The most in use, dirty or drying is {tally.quantity}, on {date}."
  }

  clock = "{(peak % minutes_per_day / 60).zero_pad(2)}:{(peak % 60).zero_pad(2)}"
  "It's used again. The most needed at one time is {tally.quantity}, on {date} at {clock}."
}

fn about_spares(needs: [Need], unit: Denominator, origins: [Origin]) -> Text? {
  parts = quantity.total(needs.filter(need => origins[need.reason].is_once_for_trip()))
  if parts == 0 { return none }

  spares = mixed_number(parts, unit)
  "That includes spares, which no wash cuts down since their rule isn't per day: {spares}."
}
