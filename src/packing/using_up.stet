// Takes what a trip has used up off what the family owns, when the trip is finished.
import ./coming_home { Used }
import ./destinations { Kept, kept_away, kept_in }
import ./holds { counted_on, held_in_all, Hold }
import ./items { Stock }
import ./lines { Line, Place }
import ./names { Key }
import ./setup { at_home, heir, kept_at, owned, owns_all_that_is_kept, Setup }
import ./supplies { handed_out, share_out, take_from }

// What the lines count on at the destination, as far as it's still there.
spec fn used_there(setup: Setup, destination: Key?, used: [Line], stock: Stock) -> Int {
  min(counted_on(used, stock), kept_at(setup, destination, stock))
}

// What's at the destination and isn't held for another list.
spec fn free_at(setup: Setup, destination: Key?, held: [Hold], stock: Stock) -> Int {
  max(kept_at(setup, destination, stock) - held_in_all(held, stock), 0)
}

// Neither its person nor the household has any more that finishing may take.
spec fn is_out_of_reach(setup: Setup, destination: Key?, held: [Hold], place: Place) -> Bool {
  every person: Key? {
    stock = Stock { item: place.item, person }
    if person is none or person == place.person {
      at_home(setup, stock) == 0 and free_at(setup, destination, held, stock) == 0
    }
  }
}

spec fn needed_of(planned: [Line], item: Key) -> Int {
  planned.sum(line => {
    if line.place.item == item {
      line.quantity + line.there.own + line.there.from_household
    } else {
      0
    }
  })
}

// How many of an item there are among these things, whoever owns them.
spec fn count_of(things: [Kept], item: Key) -> Int {
  things.sum(it => if it.item == item { it.count } else { 0 })
}

spec fn taken_of(used: Used, item: Key) -> Int {
  count_of(used.from_home, item) + count_of(used.there, item)
}

// `planned` is the trip's saved list, which may be out of date, and `held` is what the other lists
// hold at its destination. `turn` is only recorded.
pub fn use_up(
  edit setup: Setup,
  destination: Key?,
  planned: [Line],
  held: [Hold],
  turn: Int,
) -> Used {
  spec before = old setup
  spec used_up = planned.filter(line => before.items.get(line.place.item)?.kind == :used_up)

  claim result.turn == turn

  // The result is just what was taken off, and other destinations keep all that they have.
  claim every stock: Stock {
    owned(setup, stock)
      == owned(before, stock) - kept_in(result.from_home, stock) - kept_in(result.there, stock)
  }

  claim every stock: Stock {
    every key: Key {
      kept_at(setup, key, stock)
        == kept_at(before, key, stock)
          - if key == destination { kept_in(result.there, stock) } else { 0 }
    }
  }

  // It takes all that the list says, and whatever else it takes isn't held.
  claim every stock: Stock {
    listed = used_there(before, destination, used_up, stock)
    listed <= kept_in(result.there, stock) <= max(listed, free_at(before, destination, held, stock))
  }

  claim every stock: Stock {
    handed_out(used_up, share_out(used_up, before), stock)
      <= kept_in(result.from_home, stock)
      <= at_home(before, stock)
  }

  // It takes just what was needed, or else says that it went short, and that's for want of more.
  claim every item: Key {
    taken_of(result, item) <= needed_of(used_up, item)
      and result.short_of.has(item) == (taken_of(result, item) < needed_of(used_up, item))
  }

  claim every item in result.short_of {
    any line in used_up {
      line.place.item == item and is_out_of_reach(setup, destination, held, line.place)
    }
  }

  // The family keeps all of whatever isn't a used-up thing today.
  claim every stock: Stock {
    before.items.get(stock.item)?.kind == :used_up or owned(setup, stock) == owned(before, stock)
  }

  claim if owns_all_that_is_kept(before) { owns_all_that_is_kept(setup) }

  claim every stock: Stock { heir(setup, stock) == heir(before, stock) }

  // Other kinds come home again, so their lines are left out. That makes no difference to these
  // lines' supplies, since a line only competes with other lines of the same item.
  used_up_lines = planned.filter(line => setup.items.get(line.place.item)?.kind == :used_up)
  prove identical(used_up_lines, used_up)

  // There are two passes, so that a line which has to look further can't take what the list gave to
  // a later line. In the first, every line takes its things from where the list says they are.
  (listed, unmet) = find_as_listed(used_up_lines, setup, destination)
  take_off(edit setup, destination, listed)
  spec between = setup

  // Things may have moved since the list was saved. So in the second, each line takes what it still
  // needs from whatever is left within its reach.
  (moved, short_of) = find_in_what_is_left(unmet, setup, destination, held)
  take_off(edit setup, destination, moved)
  prove every need in unmet {
    if has_all_for(need.place, moved.from_home, moved.there, between, destination, held) {
      is_out_of_reach(setup, destination, held, need.place)
    }
  }

  prove every item: Key {
    before.items.get(item)?.kind == :used_up or needed_of(used_up_lines, item) == 0
  }

  prove every stock: Stock {
    kept_in(listed.from_home, stock) <= count_of(listed.from_home, stock.item)
      and kept_in(listed.there, stock) <= count_of(listed.there, stock.item)
      and kept_in(moved.from_home, stock) <= count_of(moved.from_home, stock.item)
      and kept_in(moved.there, stock) <= count_of(moved.there, stock.item)
  }

  Used {
    from_home: listed.from_home + moved.from_home,
    there: listed.there + moved.there,
    short_of,
    turn,
  }
}

// What one pass finds to take off, at home and at the destination.
data Found { from_home: List<Kept>, there: List<Kept> }

spec fn found_of(found: Found, item: Key) -> Int {
  count_of(found.from_home, item) + count_of(found.there, item)
}

// How many more a line needs than have been found for it.
data Unmet { place: Place, count: Size }

spec fn unmet_of(unmet: [Unmet], item: Key) -> Int {
  unmet.sum(it => if it.place.item == item { it.count } else { 0 })
}

// What's been found in one place so far.
type Pile { things: List<Kept> = [], counts: Map<Stock, Int> = Map() }
  claim every stock: Stock { (@counts.get(stock) else 0) == kept_in(@things, stock) }

// Adds as many as are wanted, or else the rest of `in_all`, and returns how many that was.
fn Pile.gather(edit self, stock: Stock, in_all: Int, wanted: Int) -> Int {
  claim result == min(wanted, in_all - kept_in(old @things, stock)) and result >= 0
  claim every other: Stock {
    kept_in(@things, other) == kept_in(old @things, other) + if other == stock { result } else { 0 }
  }

  claim every item: Key {
    count_of(@things, item)
      == count_of(old @things, item) + if item == stock.item { result } else { 0 }
  }

  count = take_from(edit @counts, stock, in_all, wanted)
  record(edit @things, stock, count)
  count
}

fn counts_at(setup: Setup, destination: Key?) -> Map<Stock, Size> {
  claim every stock: Stock {
    (result.get(stock) else 0) == kept_at(setup, destination, stock)
  }

  key = destination else return Map()
  visited = setup.destinations.get(key) else return Map()
  destinations.counts_of(visited.things)
}

// Finds what each line's supply takes from home, and what it counts on at the destination, as far
// as that's still there.
fn find_as_listed(planned: [Line], setup: Setup, destination: Key?) -> (Found, List<Unmet>) {
  claim every stock: Stock {
    kept_in(result.0.there, stock) == used_there(setup, destination, planned, stock)
      and kept_in(result.0.from_home, stock)
        == handed_out(planned, share_out(planned, setup), stock)
  }

  claim every item: Key {
    found_of(result.0, item) + unmet_of(result.1, item) == needed_of(planned, item)
  }

  claim every need in result.1 {
    any line in planned { line.place == need.place }
  }

  (shares, kept) = (share_out(planned, setup), counts_at(setup, destination))
  var from_home = List<Kept>(), there = Pile {}, unmet = List<Unmet>()
  for at, line in planned {
    invariant every stock: Stock {
      kept_in(there.things, stock) == used_there(setup, destination, planned[..at], stock)
    }

    invariant every stock: Stock {
      kept_in(from_home, stock) == handed_out(planned, shares[..at], stock)
    }

    invariant every item: Key {
      count_of(from_home, item) + count_of(there.things, item) + unmet_of(unmet, item)
        == needed_of(planned[..at], item)
    }

    invariant every need in unmet {
      any earlier in planned { earlier.place == need.place }
    }

    (its_own, households) = line.place.stocks()
    var count = shares[at].missing + line.already_there()
    if its_own is some(stock) {
      count -= there.gather(stock, kept.get(stock) else 0, line.there.own)
      record(edit from_home, stock, shares[at].own)
    }

    count -= there.gather(households, kept.get(households) else 0, line.there.from_household)
    record(edit from_home, households, shares[at].from_household)
    if count > 0 { unmet.push(Unmet { place: line.place, count }) }
  }

  (Found { from_home, there: there.things }, unmet)
}

// Whether what's been found is all that its person and the household have within reach.
spec fn has_all_for(
  place: Place,
  from_home: [Kept],
  there: [Kept],
  setup: Setup,
  destination: Key?,
  held: [Hold],
) -> Bool {
  every person: Key? {
    stock = Stock { item: place.item, person }
    if person is none or person == place.person {
      kept_in(from_home, stock) == at_home(setup, stock)
        and kept_in(there, stock) == free_at(setup, destination, held, stock)
    }
  }
}

// Each line looks in the order that a new list would, but only for what it still needs. Also
// returns the items of which some line couldn't find enough.
fn find_in_what_is_left(
  unmet: [Unmet],
  setup: Setup,
  destination: Key?,
  held: [Hold],
) -> (Found, Set<Key>) {
  claim every stock: Stock {
    kept_in(result.0.from_home, stock) <= at_home(setup, stock)
      and kept_in(result.0.there, stock) <= free_at(setup, destination, held, stock)
  }

  claim every item: Key {
    found_of(result.0, item) <= unmet_of(unmet, item)
      and result.1.has(item) == (found_of(result.0, item) < unmet_of(unmet, item))
  }

  claim every item in result.1 {
    any need in unmet {
      need.place.item == item
        and has_all_for(need.place, result.0.from_home, result.0.there, setup, destination, held)
    }
  }

  free = holds.less_all(counts_at(setup, destination), held)
  away = destinations.totals(setup.destinations)
  var from_home = Pile {}, there = Pile {}, short_of = Set<Key>()
  for at, need in unmet {
    invariant every stock: Stock {
      kept_in(from_home.things, stock) <= at_home(setup, stock)
        and kept_in(there.things, stock) <= free_at(setup, destination, held, stock)
    }

    invariant every item: Key {
      found = count_of(from_home.things, item) + count_of(there.things, item)
      found <= unmet_of(unmet[..at], item)
        and short_of.has(item) == (found < unmet_of(unmet[..at], item))
    }

    invariant every item in short_of {
      any earlier in unmet {
        earlier.place.item == item
          and has_all_for(earlier.place, from_home.things, there.things, setup, destination, held)
      }
    }

    (its_own, households) = need.place.stocks()
    var count = need.count
    if its_own is some(stock) {
      count -= there.gather(stock, free.get(stock) else 0, count)
      count -= from_home.gather(stock, setup.count_at_home(stock, away), count)
    }

    count -= there.gather(households, free.get(households) else 0, count)
    count -= from_home.gather(households, setup.count_at_home(households, away), count)
    if count > 0 { short_of.add(need.place.item) }
  }

  (Found { from_home: from_home.things, there: there.things }, short_of)
}

fn record(edit things: List<Kept>, stock: Stock, count: Int) {
  if count != 0 { things.push(Kept(stock, count)) }
}

fn take_off(edit setup: Setup, destination: Key?, found: Found) {
  spec before = old setup
  proved require every stock: Stock {
    kept_in(found.there, stock) <= kept_at(setup, destination, stock)
  }

  claim every stock: Stock {
    owned(setup, stock)
      == owned(before, stock) - kept_in(found.from_home, stock) - kept_in(found.there, stock)
  }

  claim every stock: Stock {
    every key: Key {
      kept_at(setup, key, stock)
        == kept_at(before, key, stock)
          - if key == destination { kept_in(found.there, stock) } else { 0 }
    }
  }

  claim every stock: Stock {
    kept_away(setup.destinations, stock)
      == kept_away(before.destinations, stock) - kept_in(found.there, stock)
  }

  claim every stock: Stock { heir(setup, stock) == heir(before, stock) }

  leaving = found.from_home + found.there
  for at, kept in leaving {
    invariant every stock: Stock {
      owned(setup, stock) == owned(before, stock) - kept_in(leaving[..at], stock)
    }

    setup.own_fewer(kept.stock(), kept.count)
  }

  key = destination else return
  edit visited = setup.destinations.get(key) else return
  visited.take_out(found.there)
}
