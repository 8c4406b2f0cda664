// Takes what a trip has used up off what the family owns, and gives it back if the trip is
// reopened.
import ./destinations { Destination, Kept, kept_away, kept_in }
import ./holds { counted_on, held_in_all, Hold }
import ./items { max_count, Stock }
import ./lines { Line, Place }
import ./names { Key }
import ./setup { at_home, heir, owned, owns_all_that_is_kept, Setup }
import ./supplies { handed_out, share_out, take_from }

// What finishing a trip really took off. That depended on the day's counts, so its list can't say.
pub data Used {
  from_home: List<Kept> = [],
  there: List<Kept> = [],

  // The items of which it couldn't take all that the list needed.
  short_of: Set<Key> = Set(),

  // A trip that was finished later has a higher turn. Those from before this was recorded have 0.
  turn: Int = 0,
}

// What it takes to tell whether a finished trip keeps another from being reopened.
pub data Finished { id: Text, turn: Int, short_of: Set<Key> }

spec fn kept_at(setup: Setup, destination: Key?, stock: Stock) -> Int {
  key = destination else return 0
  found = setup.destinations.get(key) else return 0
  kept_in(found.things, stock)
}

// What the lines count on at the destination, as far as it's still there.
spec fn used_there(setup: Setup, destination: Key?, used: [Line], stock: Stock) -> Int {
  min(counted_on(used, stock), kept_at(setup, destination, stock))
}

// What's at the destination and isn't held for another list.
spec fn free_at(setup: Setup, destination: Key?, held: [Hold], stock: Stock) -> Int {
  max(kept_at(setup, destination, stock) - held_in_all(held, stock), 0)
}

// `planned` is the trip's saved list, which may be out of date, and `held` is what the other lists
// hold at its destination.
pub fn use_up(edit setup: Setup, destination: Key?, planned: [Line], held: [Hold]) -> Used {
  spec before = old setup
  spec used_up = planned.filter(line => before.items.get(line.place.item)?.kind == :used_up)

  // The result is just what was taken off, and other destinations keep all that they have.
  claim every stock: Stock {
    owned(setup, stock)
      == owned(before, stock) - kept_in(result.from_home, stock) - kept_in(result.there, stock)
  }

  claim every stock: Stock {
    every key: Key {
      kept_at(setup, key, stock)
        == kept_at(before, key, stock)
          - if key == destination { kept_in(result.there, stock) } else { 0 }
    }
  }

  // It takes all that the list says, and whatever else it takes isn't held.
  claim every stock: Stock {
    listed = used_there(before, destination, used_up, stock)
    listed <= kept_in(result.there, stock) <= max(listed, free_at(before, destination, held, stock))
  }

  claim every stock: Stock {
    handed_out(used_up, share_out(used_up, before), stock.item, stock.owner)
      <= kept_in(result.from_home, stock)
      <= at_home(before, stock)
  }

  // The family keeps all of whatever isn't a used-up thing today.
  claim every stock: Stock {
    before.items.get(stock.item)?.kind == :used_up or owned(setup, stock) == owned(before, stock)
  }

  claim if owns_all_that_is_kept(before) { owns_all_that_is_kept(setup) }

  claim every stock: Stock { heir(setup, stock) == heir(before, stock) }

  // An item's lines are all kept or all left out, so this changes no supply.
  used = planned.filter(line => setup.items.get(line.place.item)?.kind == :used_up)
  (listed, unmet) = find_as_listed(used, setup, destination)
  take_off(edit setup, destination, listed)
  moved = find_in_what_is_left(unmet, setup, destination, held)
  take_off(edit setup, destination, moved)
  Used { ..moved, from_home: listed.from_home + moved.from_home, there: listed.there + moved.there }
}

// How many more a line needs than have been found for it.
data Unmet { place: Place, count: Int }

// What's been found in one place so far.
type Pile { things: List<Kept> = [], counts: Map<Stock, Int> = Map() }
  claim every stock: Stock { (@counts.get(stock) else 0) == kept_in(@things, stock) }

// Adds as many as are wanted, or else the rest of `in_all`, and returns how many that was.
fn Pile.gather(edit self, stock: Stock, in_all: Int, wanted: Int) -> Int {
  count = take_from(edit @counts, stock, in_all, wanted)
  record(edit @things, stock, count)
  count
}

fn counts_at(setup: Setup, destination: Key?) -> Map<Stock, Size> {
  claim every stock: Stock {
    (result.get(stock) else 0) == kept_at(setup, destination, stock)
  }

  key = destination else return Map()
  setup.destinations.get(key)?.counts() else Map()
}

// Finds what each line's supply takes from home, and what it counts on at the destination, as far
// as that's still there.
fn find_as_listed(used: [Line], setup: Setup, destination: Key?) -> (Used, List<Unmet>) {
  claim every stock: Stock {
    kept_in(result.0.there, stock) == used_there(setup, destination, used, stock)
      and kept_in(result.0.from_home, stock)
        == handed_out(used, share_out(used, setup), stock.item, stock.owner)
  }

  (shares, kept) = (share_out(used, setup), counts_at(setup, destination))
  var from_home = List<Kept>(), there = Pile {}, unmet = List<Unmet>()
  for at, line in used {
    (its_own, households) = line.place.stocks()
    var count = shares[at].missing + line.already_there()
    if its_own is some(stock) {
      count -= there.gather(stock, kept.get(stock) else 0, line.there.own)
      record(edit from_home, stock, shares[at].own)
    }

    count -= there.gather(households, kept.get(households) else 0, line.there.from_household)
    record(edit from_home, households, shares[at].from_household)
    if count > 0 { unmet.push(Unmet { place: line.place, count }) }
  }

  (Used { from_home, there: there.things }, unmet)
}

// Each line looks in the order that a new list would, but only for what it still needs.
fn find_in_what_is_left(unmet: [Unmet], setup: Setup, destination: Key?, held: [Hold]) -> Used {
  free = holds.less_all(counts_at(setup, destination), held)
  away = destinations.totals(setup.destinations)
  var from_home = Pile {}, there = Pile {}, short_of = Set<Key>()
  for need in unmet {
    (its_own, households) = need.place.stocks()
    var count = need.count
    if its_own is some(stock) {
      count -= there.gather(stock, free.get(stock) else 0, count)
      count -= from_home.gather(stock, setup.count_at_home(stock, away), count)
    }

    count -= there.gather(households, free.get(households) else 0, count)
    count -= from_home.gather(households, setup.count_at_home(households, away), count)
    if count > 0 { short_of.add(need.place.item) }
  }

  Used { from_home: from_home.things, there: there.things, short_of }
}

fn record(edit things: List<Kept>, stock: Stock, count: Int) {
  if count != 0 {
    things.push(Kept { item: stock.item, person: stock.owner, count })
  }
}

fn take_off(edit setup: Setup, destination: Key?, used: Used) {
  for kept in used.from_home + used.there { setup.own_fewer(kept.stock(), kept.count) }

  key = destination else return
  edit visited = setup.destinations.get(key) else return
  visited.take_out(used.there)
}

// How many of these things now belong to one owner.
spec fn due(setup: Setup, things: [Kept], stock: Stock) -> Int {
  things.sum(it => if heir(setup, Stock { item: it.item, owner: it.person }) == stock {
    it.count
  } else {
    0
  })
}

spec fn owned_with(setup: Setup, used: Used, stock: Stock) -> Int {
  owned(setup, stock) + due(setup, used.from_home, stock) + due(setup, used.there, stock)
}

pub spec fn has_room_for(setup: Setup, used: Used) -> Bool {
  every stock: Stock { owned_with(setup, used, stock) <= max_count }
}

pub spec fn has_the_same_counts(this: Setup, that: Setup) -> Bool {
  every stock: Stock {
    owned(this, stock) == owned(that, stock)
      and every key: Key { kept_at(this, key, stock) == kept_at(that, key, stock) }
  }
}

// If all of these things are still their owners', each owner is due their own.
pub proof fn each_is_due_their_own(setup: Setup, things: [Kept]) {
  require every stock: Stock { kept_in(things, stock) == 0 or heir(setup, stock) == stock }
  claim every stock: Stock { due(setup, things, stock) == kept_in(things, stock) }

  if things.last() is some(last) {
    earlier = things[..things.size - 1]
    each_is_due_their_own(setup, earlier)
  }
}

// Whether giving back would add to something that a later trip went short of.
pub spec fn is_in_the_way(other: Finished, setup: Setup, used: Used) -> Bool {
  other.turn > used.turn and any stock: Stock {
    other.short_of.has(stock.item) and owned_with(setup, used, stock) > owned(setup, stock)
  }
}

pub fn last_in_the_way(finished: [Finished], setup: Setup, used: Used) -> Finished? {
  claim if result is some(last) { finished.has(last) and is_in_the_way(last, setup, used) }
  claim every other in finished {
    if is_in_the_way(other, setup, used) { result is some(last) and other.turn <= last.turn }
  }

  returning = as_owned_today(used.from_home + used.there, setup)
  items = Set.of(returning.filter(kept => kept.count > 0).map(kept => kept.item))
  finished
    .filter(other => other.turn > used.turn and other.short_of.any(item => items.has(item)))
    .max_by(other => other.turn)
}

// Adds what `use_up` took off to today's counts. If it fails, `setup` mustn't be saved.
pub fn give_back(edit setup: Setup, destination: Key?, used: Used) {
  spec before = old setup
  claim succeeds == has_room_for(before, used)
  claim every stock: Stock {
    if succeeds { owned(setup, stock) == owned_with(before, used, stock) }
  }

  claim every stock: Stock {
    every key: Key {
      is_back = succeeds and key == destination and before.destinations.has(key)
      kept_at(setup, key, stock)
        == kept_at(before, key, stock) + if is_back { due(before, used.there, stock) } else { 0 }
    }
  }

  claim if owns_all_that_is_kept(before) { owns_all_that_is_kept(setup) }

  (from_home, there) = (as_owned_today(used.from_home, setup), as_owned_today(used.there, setup))
  returning = from_home + there
  prove every stock: Stock {
    owned_with(before, used, stock) == owned(before, stock) + kept_in(returning, stock)
  }

  for at, kept in returning {
    invariant every stock: Stock {
      owned(setup, stock) == owned(before, stock) + kept_in(returning[..at], stock)
    }

    prove owned(setup, kept.stock()) + kept.count <= owned_with(before, used, kept.stock())
    setup.own_more(kept.stock(), kept.count)
  }

  // If the destination has been removed, its things are at home.
  key = destination else return
  edit visited = setup.destinations.get(key) else return
  visited.put_back(there)
}

// A removed item or person has taken its things along, and a shared item is the household's.
fn as_owned_today(things: [Kept], setup: Setup) -> List<Kept> {
  claim every stock: Stock { kept_in(result, stock) == due(setup, things, stock) }

  things.filter_map(kept => {
    item = try setup.items.get(kept.item)
    if kept.person is some(person) and not setup.people.has(person) { return none }

    if item.kind == :shared { Kept { ..kept, person: none } } else { kept }
  })
}
