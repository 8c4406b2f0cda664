// Takes what a trip has used up off what the family owns, and gives it back if the trip is
// reopened.
import ./destinations { Destination, Kept, kept_away, kept_in }
import ./holds { counted_on }
import ./items { max_count, Stock }
import ./lines { Line }
import ./names { Key }
import ./setup { heir, owned, owns_all_that_is_kept, Setup }
import ./supplies { handed_out, share_out, take_from }

// What finishing a trip really took off. That depended on the day's counts, so its list can't say.
pub data Used { from_home: List<Kept> = [], there: List<Kept> = [] }

spec fn kept_at(setup: Setup, destination: Key?, stock: Stock) -> Int {
  key = destination else return 0
  found = setup.destinations.get(key) else return 0
  kept_in(found.things, stock)
}

// What the lines count on at the destination, as far as it's still there.
spec fn used_there(setup: Setup, destination: Key?, used: [Line], stock: Stock) -> Int {
  min(counted_on(used, stock), kept_at(setup, destination, stock))
}

// `planned` is the trip's saved list, which may be out of date.
pub fn use_up(edit setup: Setup, destination: Key?, planned: [Line]) -> Used {
  spec before = old setup
  spec used_up = planned.filter(line => before.items.get(line.place.item)?.kind == :used_up)
  claim every stock: Stock {
    every key: Key {
      kept_at(setup, key, stock)
        == kept_at(before, key, stock)
          - if key == destination { used_there(before, destination, used_up, stock) } else { 0 }
    }
  }

  claim every stock: Stock {
    owned(setup, stock)
      == owned(before, stock)
        - used_there(before, destination, used_up, stock)
        - handed_out(used_up, share_out(used_up, before), stock.item, stock.owner)
  }

  // The family keeps all of whatever isn't a used-up thing today.
  claim every stock: Stock {
    before.items.get(stock.item)?.kind == :used_up or owned(setup, stock) == owned(before, stock)
  }

  claim if owns_all_that_is_kept(before) { owns_all_that_is_kept(setup) }

  claim every stock: Stock { heir(setup, stock) == heir(before, stock) }

  // The result is just what was taken off.
  claim every stock: Stock {
    kept_in(result.there, stock) == used_there(before, destination, used_up, stock)
      and kept_in(result.from_home, stock) + kept_in(result.there, stock)
        == owned(before, stock) - owned(setup, stock)
  }

  // An item's lines are all kept or all left out, so this changes no supply.
  used = planned.filter(line => setup.items.get(line.place.item)?.kind == :used_up)
  from_home = take_from_home(edit setup, used)

  key = destination else return Used { from_home }
  edit visited = setup.destinations.get(key) else return Used { from_home }
  gone = take_off(edit visited, count_up(used))
  spec emptied = setup
  var there = List<Kept>()
  for stock, count in gone {
    invariant identical(setup.destinations, emptied.destinations)
    invariant every other: Stock {
      owned(setup, other)
        == owned(emptied, other) - if _rest.has(other) { 0 } else { gone.get(other) else 0 }
    }

    invariant every other: Stock {
      kept_in(there, other) == if _rest.has(other) { 0 } else { gone.get(other) else 0 }
    }

    use(edit setup, edit there, stock, count)
  }

  Used { from_home, there }
}

fn use(edit setup: Setup, edit taken: List<Kept>, stock: Stock, count: Int) {
  setup.own_fewer(stock, count)
  if count != 0 {
    taken.push(Kept { item: stock.item, person: stock.owner, count })
  }
}

fn take_from_home(edit setup: Setup, used: [Line]) -> List<Kept> {
  claim identical(setup.destinations, (old setup).destinations)
  claim every stock: Stock {
    owned(setup, stock)
      == owned(old setup, stock)
        - handed_out(used, share_out(used, old setup), stock.item, stock.owner)
  }

  claim every stock: Stock {
    kept_in(result, stock) == owned(old setup, stock) - owned(setup, stock)
  }

  shares = share_out(used, setup)
  var taken = List<Kept>()
  for at, line in used {
    invariant every stock: Stock {
      owned(setup, stock)
        == owned(old setup, stock) - handed_out(used, shares[..at], stock.item, stock.owner)
    }

    (its_own, households) = line.place.stocks()
    if its_own is some(stock) { use(edit setup, edit taken, stock, shares[at].own) }
    use(edit setup, edit taken, households, shares[at].from_household)
  }

  taken
}

fn count_up(used: [Line]) -> Map<Stock, Size> {
  claim every stock: Stock { (result.get(stock) else 0) == counted_on(used, stock) }

  var counted = Map<Stock, Size>()
  for line in used {
    (its_own, households) = line.place.stocks()
    if its_own is some(stock) { counted.get_or_insert(stock, 0) += line.there.own }
    counted.get_or_insert(households, 0) += line.there.from_household
  }

  counted
}

// Returns how many of each were still there to take.
fn take_off(edit destination: Destination, counted: Map<Stock, Size>) -> Map<Stock, Int> {
  claim every stock: Stock {
    had = kept_in((old destination).things, stock)
    gone = min(counted.get(stock) else 0, had)
    (result.get(stock) else 0) == gone and kept_in(destination.things, stock) == had - gone
  }

  var taken = Map<Stock, Int>()
  for at, edit kept in destination.things {
    invariant destination.things[at..] == (old destination).things[at..]
    invariant every other: Stock {
      had = kept_in((old destination).things[..at], other)
      gone = min(counted.get(other) else 0, had)
      (taken.get(other) else 0) == gone and kept_in(destination.things[..at], other) == had - gone
    }

    stock = kept.stock()
    kept.count -= take_from(edit taken, stock, counted.get(stock) else 0, kept.count)
  }

  taken
}

// How many of these things now belong to one owner.
spec fn due(setup: Setup, things: [Kept], stock: Stock) -> Int {
  things.sum(it => if heir(setup, Stock { item: it.item, owner: it.person }) == stock {
    it.count
  } else {
    0
  })
}

spec fn owned_with(setup: Setup, used: Used, stock: Stock) -> Int {
  owned(setup, stock) + due(setup, used.from_home, stock) + due(setup, used.there, stock)
}

pub spec fn has_room_for(setup: Setup, used: Used) -> Bool {
  every stock: Stock { owned_with(setup, used, stock) <= max_count }
}

pub spec fn has_the_same_counts(this: Setup, that: Setup) -> Bool {
  every stock: Stock {
    owned(this, stock) == owned(that, stock)
      and every key: Key { kept_at(this, key, stock) == kept_at(that, key, stock) }
  }
}

// If all of these things are still their owners', each owner is due their own.
pub proof fn each_is_due_their_own(setup: Setup, things: [Kept]) {
  require every stock: Stock { kept_in(things, stock) == 0 or heir(setup, stock) == stock }
  claim every stock: Stock { due(setup, things, stock) == kept_in(things, stock) }

  if things.last() is some(last) {
    earlier = things[..things.size - 1]
    each_is_due_their_own(setup, earlier)
  }
}

// Adds what `use_up` took off to today's counts. If it fails, `setup` mustn't be saved.
pub fn give_back(edit setup: Setup, destination: Key?, used: Used) {
  spec before = old setup
  claim succeeds == has_room_for(before, used)
  claim every stock: Stock {
    if succeeds { owned(setup, stock) == owned_with(before, used, stock) }
  }

  claim every stock: Stock {
    every key: Key {
      is_back = succeeds and key == destination and before.destinations.has(key)
      kept_at(setup, key, stock)
        == kept_at(before, key, stock) + if is_back { due(before, used.there, stock) } else { 0 }
    }
  }

  claim if owns_all_that_is_kept(before) { owns_all_that_is_kept(setup) }

  (from_home, there) = (as_owned_today(used.from_home, setup), as_owned_today(used.there, setup))
  returning = from_home + there
  prove every stock: Stock {
    owned_with(before, used, stock) == owned(before, stock) + kept_in(returning, stock)
  }

  for at, kept in returning {
    invariant every stock: Stock {
      owned(setup, stock) == owned(before, stock) + kept_in(returning[..at], stock)
    }

    prove owned(setup, kept.stock()) + kept.count <= owned_with(before, used, kept.stock())
    setup.own_more(kept.stock(), kept.count)
  }

  // If the destination has been removed, its things are at home.
  key = destination else return
  edit visited = setup.destinations.get(key) else return
  visited.put_back(there)
}

// A removed item or person has taken its things along, and a shared item is the household's.
fn as_owned_today(things: [Kept], setup: Setup) -> List<Kept> {
  claim every stock: Stock { kept_in(result, stock) == due(setup, things, stock) }

  things.filter_map(kept => {
    item = try setup.items.get(kept.item)
    if kept.person is some(person) and not setup.people.has(person) { return none }

    if item.kind == :shared { Kept { ..kept, person: none } } else { kept }
  })
}
