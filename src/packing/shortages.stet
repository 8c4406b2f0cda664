// Decides which trip stops a reopening. A trip that was finished later, and went short of an item,
// would have used up what the reopening gives back.
import ./coming_home { Used }
import ./destinations { kept_in }
import ./giving_back { as_owned_today, owned_with }
import ./items { Stock }
import ./names { Key }
import ./setup { owned, Setup }

// What it takes to tell whether a finished trip keeps another from being reopened.
pub data Finished { id: Text, turn: Int, short_of: Set<Key> }

// The turn of a trip that's finished now, which doesn't depend on the clock.
pub fn next_turn(finished: [Finished]) -> Int {
  claim result > 0 and every other in finished { other.turn < result }

  var turn = 1
  for other in finished { turn = max(turn, other.turn + 1) }
  turn
}

// Whether giving back would add to something that a later trip went short of.
pub spec fn is_in_the_way(other: Finished, setup: Setup, used: Used) -> Bool {
  other.turn > used.turn and any item in other.short_of { comes_back(setup, used, item) }
}

pub fn last_in_the_way(finished: [Finished], setup: Setup, used: Used) -> Finished? {
  claim if result is some(last) { finished.has(last) and is_in_the_way(last, setup, used) }
  claim every other in finished {
    if is_in_the_way(other, setup, used) { result is some(last) and other.turn <= last.turn }
  }

  items = items_coming_back(setup, used)
  finished
    .filter(other => other.turn > used.turn and other.short_of.any(item => items.has(item)))
    .max_by(other => other.turn)
}

spec fn comes_back(setup: Setup, used: Used, item: Key) -> Bool {
  any stock: Stock {
    stock.item == item and owned_with(setup, used, stock) > owned(setup, stock)
  }
}

fn items_coming_back(setup: Setup, used: Used) -> Set<Key> {
  claim every item: Key { result.has(item) == comes_back(setup, used, item) }

  returning = as_owned_today(used.from_home, setup) + as_owned_today(used.there, setup)
  prove every stock: Stock {
    owned_with(setup, used, stock) == owned(setup, stock) + kept_in(returning, stock)
  }

  var items = Set<Key>()
  for at, kept in returning {
    invariant every item in items { comes_back(setup, used, item) }
    invariant every stock: Stock {
      kept_in(returning[..at], stock) == 0 or items.has(stock.item)
    }

    prove kept_in(returning, kept.stock()) >= kept.count
    if kept.count > 0 { items.add(kept.item) }
  }

  items
}
