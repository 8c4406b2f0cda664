// Gives the family back what a trip used up, when the trip is reopened.
import ./coming_home { Used }
import ./destinations { Kept, kept_in }
import ./items { max_count, Stock }
import ./names { Key }
import ./setup { heir, kept_at, owned, owns_all_that_is_kept, Setup }

// How many of these things now belong to one owner.
spec fn due(setup: Setup, things: [Kept], stock: Stock) -> Int {
  things.sum(it => if heir(setup, Stock { item: it.item, person: it.person }) == stock {
    it.count
  } else {
    0
  })
}

internal spec fn owned_with(setup: Setup, used: Used, stock: Stock) -> Int {
  owned(setup, stock) + due(setup, used.from_home, stock) + due(setup, used.there, stock)
}

pub spec fn has_room_for(setup: Setup, used: Used) -> Bool {
  every stock: Stock { owned_with(setup, used, stock) <= max_count }
}

pub spec fn has_the_same_counts(this: Setup, that: Setup) -> Bool {
  every stock: Stock {
    owned(this, stock) == owned(that, stock)
      and every key: Key { kept_at(this, key, stock) == kept_at(that, key, stock) }
  }
}

// If all of these things are still their owners', each owner is due their own.
pub proof fn each_is_due_their_own(setup: Setup, things: [Kept]) {
  require every stock: Stock { kept_in(things, stock) == 0 or heir(setup, stock) == stock }
  claim every stock: Stock { due(setup, things, stock) == kept_in(things, stock) }

  if things.last() is some(last) {
    earlier = things[..things.size - 1]
    each_is_due_their_own(setup, earlier)
  }
}

// Adds what `use_up` took off to today's counts. If it fails, `setup` mustn't be saved.
pub fn give_back(edit setup: Setup, destination: Key?, used: Used) {
  spec before = old setup
  claim succeeds == has_room_for(before, used)
  claim every stock: Stock {
    if succeeds { owned(setup, stock) == owned_with(before, used, stock) }
  }

  claim every stock: Stock {
    every key: Key {
      is_back = succeeds and key == destination and before.destinations.has(key)
      kept_at(setup, key, stock)
        == kept_at(before, key, stock) + if is_back { due(before, used.there, stock) } else { 0 }
    }
  }

  claim if owns_all_that_is_kept(before) { owns_all_that_is_kept(setup) }

  (from_home, there) = (as_owned_today(used.from_home, setup), as_owned_today(used.there, setup))
  returning = from_home + there
  prove every stock: Stock {
    owned_with(before, used, stock) == owned(before, stock) + kept_in(returning, stock)
  }

  for at, kept in returning {
    invariant every stock: Stock {
      owned(setup, stock) == owned(before, stock) + kept_in(returning[..at], stock)
    }

    prove owned(setup, kept.stock()) + kept.count <= owned_with(before, used, kept.stock())
    setup.own_more(kept.stock(), kept.count)
  }

  // If the destination has been removed, its things are at home.
  key = destination else return
  edit visited = setup.destinations.get(key) else return
  visited.put_back(there)
}

// A removed item or person has taken its things along, and a shared item is the household's.
internal fn as_owned_today(things: [Kept], setup: Setup) -> List<Kept> {
  claim every stock: Stock { kept_in(result, stock) == due(setup, things, stock) }

  things.filter_map(kept => {
    item = try setup.items.get(kept.item)
    if kept.person is some(person) and not setup.people.has(person) { return none }

    if item.kind == :shared { Kept { ..kept, person: none } } else { kept }
  })
}
