// What a list counts on at its trip's destination, which is then held for it.
import ./destinations { Destination, kept_in }
import ./items { Count, Stock }
import ./lines { Line, There }
import ./setup { at_home, Setup }
import ./supplies { take_from }
import ./trips { Trip }

// What one line of a saved list counts on, of one owner's things. The days are its trip's, as day
// numbers, which are quicker to compare than dates.
pub data Hold { stock: Stock, count: Count, is_used_up: Bool, first_day: Int, last_day: Int }

// How many of one owner's things at the destination a line counts on.
pub spec fn line_counts_on(line: Line, stock: Stock) -> Int {
  if line.place.item != stock.item { return 0 }
  if stock.person is none { return line.there.from_household }
  if line.place.person == stock.person { line.there.own } else { 0 }
}

pub spec fn counted_on(planned: [Line], stock: Stock) -> Int {
  planned.sum(line => line_counts_on(line, stock))
}

// How many the holds keep from another list on that day. `is_used_up` is about the item as it is
// today, which a line that was saved with another kind doesn't know.
spec fn held_on(held: [Hold], stock: Stock, is_used_up: Bool, day: Int) -> Int {
  held.sum(hold => {
    lasts = is_used_up or hold.is_used_up or hold.first_day <= day <= hold.last_day
    if hold.stock == stock and lasts { hold.count } else { 0 }
  })
}

// What's there and isn't held. It's negative if the destination has fewer than it once did.
spec fn unheld(
  destination: Destination,
  setup: Setup,
  held: [Hold],
  stock: Stock,
  day: Int,
) -> Int {
  is_used_up = setup.items.get(stock.item)?.kind == :used_up
  kept_in(destination.things, stock) - held_on(held, stock, is_used_up, day)
}

spec fn is_during(trip: Trip, day: Int) -> Bool {
  trip.start.day_number() <= day <= trip.last_day().day_number()
}

// Whatever the list counts on is there, and isn't held for another list on any of its days.
pub spec fn promises_nothing_twice(
  planned: [Line],
  setup: Setup,
  trip: Trip,
  held: [Hold],
) -> Bool {
  every stock: Stock {
    counted_on(planned, stock) == 0
      or (trip.destination is some(key)
        and setup.destinations.get(key) is some(destination)
        and every day: Int {
          if is_during(trip, day) {
            counted_on(planned, stock) <= unheld(destination, setup, held, stock, day)
          }
        })
  }
}

pub fn holds_of(planned: [Line], trip: Trip) -> List<Hold> {
  claim every stock: Stock {
    every is_used_up: Bool {
      every day: Int {
        held_on(result, stock, is_used_up, day) == planned.sum(line => {
          lasts = is_used_up or line.kind == :used_up or is_during(trip, day)
          if lasts { line_counts_on(line, stock) } else { 0 }
        })
      }
    }
  }

  (first_day, last_day) = (trip.start.day_number(), trip.last_day().day_number())
  var held = List<Hold>()
  for line in planned {
    if line.already_there() == 0 { continue }

    is_used_up = line.kind == :used_up
    (its_own, households) = line.place.stocks()
    if its_own is some(stock) and line.there.own > 0 {
      held.push(Hold { stock, count: line.there.own, is_used_up, first_day, last_day })
    }

    if line.there.from_household > 0 {
      count = line.there.from_household
      held.push(Hold { stock: households, count, is_used_up, first_day, last_day })
    }
  }

  held
}

// How many of each thing at the destination the other lists leave free on every one of a trip's
// days.
pub fn left_free(
  destination: Destination,
  setup: Setup,
  trip: Trip,
  held: [Hold],
) -> Map<Stock, Size> {
  claim every stock: Stock {
    every day: Int {
      if is_during(trip, day) {
        (result.get(stock) else 0) <= max(unheld(destination, setup, held, stock, day), 0)
      }
    }
  }

  (first_day, last_day) = (trip.start.day_number(), trip.last_day().day_number())
  var free = destinations.counts_of(destination.things)
  by_stock = held.group_by(hold => hold.stock)
  for stock, its_holds in by_stock {
    invariant every other: Stock {
      (free.get(other) else 0) <= kept_in(destination.things, other)
    }

    invariant every other: Stock {
      every day: Int {
        if is_during(trip, day) and not _rest.has(other) {
          (free.get(other) else 0) <= max(unheld(destination, setup, held, other, day), 0)
        }
      }
    }

    prove every used_up: Bool {
      every day: Int {
        held_on(held, stock, used_up, day) == total_on(its_holds, used_up, day)
      }
    }

    edit count = free.get(stock) else continue
    is_used_up = setup.items.get(stock.item)?.kind == :used_up
    count = max(count - most_held(its_holds, is_used_up, first_day, last_day), 0)
  }

  free
}

// How many the holds keep of a used-up thing, which is held whatever the dates.
pub spec fn held_in_all(held: [Hold], stock: Stock) -> Int {
  held.sum(hold => if hold.stock == stock { hold.count } else { 0 })
}

// What the holds leave of a destination's counts, for things that are used up.
pub fn less_all(take counts: Map<Stock, Size>, held: [Hold]) -> Map<Stock, Size> {
  claim every stock: Stock {
    (result.get(stock) else 0)
      == max(((old counts).get(stock) else 0) - held_in_all(held, stock), 0)
  }

  for hold in held {
    edit count = counts.get(hold.stock) else continue
    count = max(count - hold.count, 0)
  }

  counts
}

spec fn total_on(held: [Hold], is_used_up: Bool, day: Int) -> Int {
  held.sum(hold => {
    lasts = is_used_up or hold.is_used_up or hold.first_day <= day <= hold.last_day
    if lasts { hold.count } else { 0 }
  })
}

fn most_held(held: [Hold], is_used_up: Bool, first_day: Int, last_day: Int) -> Int {
  claim result >= 0
  claim every day in first_day..last_day + 1 { total_on(held, is_used_up, day) <= result }

  var most = 0
  for day in first_day..last_day + 1 {
    that_day = held.sum(hold => {
      if is_used_up or hold.is_used_up or hold.first_day <= day <= hold.last_day {
        hold.count
      } else {
        0
      }
    })

    most = max(most, that_day)
  }

  most
}

// Whether it's the same line, with what's needed split between the bag and the destination.
pub spec fn is_split_from(line: Line, need: Line) -> Bool {
  line.place == need.place
    and line.kind == need.kind
    and identical(line.why, need.why)
    and line.quantity + line.already_there() == need.quantity
    and (line.place.person is not none or line.there.own == 0)
}

// Takes what's `free` at the destination off each line's quantity. A line uses its person's own
// there, then their own at home, and only then the household's there, which go to the earlier
// lines.
pub fn count_on(take needs: List<Line>, setup: Setup, free: Map<Stock, Size>) -> List<Line> {
  claim result.size == (old needs).size
  claim every at, line in result { is_split_from(line, (old needs)[at]) }
  claim every stock: Stock { counted_on(result, stock) <= (free.get(stock) else 0) }

  away = destinations.totals(setup.destinations)
  var planned = List<Line>(), taken = Map<Stock, Int>()
  for at, need in take needs {
    invariant planned.size == at
    invariant every i, line in planned { is_split_from(line, (old needs)[i]) }
    invariant every stock: Stock {
      (taken.get(stock) else 0) == counted_on(planned, stock)
        and 0 <= counted_on(planned, stock) <= (free.get(stock) else 0)
    }

    (its_own, households) = need.place.stocks()
    var own = 0, own_at_home = 0
    if its_own is some(stock) {
      own = take_from(edit taken, stock, free.get(stock) else 0, need.quantity)
      own_at_home = min(need.quantity - own, setup.count_at_home(stock, away))
    }

    wanted = need.quantity - own - own_at_home
    from_household = take_from(edit taken, households, free.get(households) else 0, wanted)
    quantity = need.quantity - own - from_household
    planned.push(Line { ..need, quantity, there: There { own, from_household } })
  }

  planned
}
