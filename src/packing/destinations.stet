// The places where a family keeps some of what it owns, such as a cabin or a preschool.
import json { Json }
import ./items { Count, Stock }
import ./names { Key, Name }

// A Stock and a count, as they're sent and saved. These are part of the item's `owned`, or of its
// `owned_by` if they have a `person`.
pub data Kept { item: Key, person: Key? = none, count: Count }

pub data Destination is Json { name: Name, things: List<Kept> = [] }

pub type Destinations = Map<Key, Destination>

pub fn Kept.new(stock: Stock, count: Count) -> Kept {
  Kept { item: stock.item, person: stock.person, count }
}

pub fn Kept.stock(self) -> Stock { Stock { item: @item, person: @person } }

pub spec fn kept_in(things: [Kept], stock: Stock) -> Int {
  things.sum(it => if it.item == stock.item and it.person == stock.person { it.count } else { 0 })
}

pub spec fn kept_away(all: Destinations, stock: Stock) -> Int {
  all.values().sum(destination => kept_in(destination.things, stock))
}

// How many of each thing are at all the destinations together.
pub fn totals(all: Destinations) -> Map<Stock, Size> {
  claim every stock: Stock { (result.get(stock) else 0) == kept_away(all, stock) }

  var counts = Map<Stock, Size>()
  for _, destination in all { add_to(edit counts, destination.things) }
  counts
}

pub fn counts_of(things: [Kept]) -> Map<Stock, Size> {
  claim every stock: Stock { (result.get(stock) else 0) == kept_in(things, stock) }

  var counts = Map<Stock, Size>()
  add_to(edit counts, things)
  counts
}

fn add_to(edit counts: Map<Stock, Size>, things: [Kept]) {
  claim every stock: Stock {
    (counts.get(stock) else 0) == ((old counts).get(stock) else 0) + kept_in(things, stock)
  }

  for kept in things { counts.get_or_insert(kept.stock(), 0) += kept.count }
}

// Takes these off what's listed, as far as there are that many. A count that reaches 0 stays
// listed.
pub fn Destination.take_out(edit self, things: [Kept]) {
  claim every stock: Stock {
    kept_in(@things, stock) == max(kept_in(old @things, stock) - kept_in(things, stock), 0)
  }

  var left = counts_of(things)
  for at, edit kept in @things {
    invariant @things[at..] == (old @things)[at..]
    invariant every other: Stock {
      spare = kept_in((old @things)[..at], other) - kept_in(things, other)
      kept_in(@things[..at], other) == max(spare, 0) and (left.get(other) else 0) == max(-spare, 0)
    }

    edit wanted = left.get(kept.stock()) else continue
    count = min(wanted, kept.count)
    kept.count -= count
    wanted -= count
  }
}

// Adds to what's listed, and lists what isn't.
pub fn Destination.put_back(edit self, things: [Kept]) {
  claim every stock: Stock {
    kept_in(@things, stock) == kept_in(old @things, stock) + kept_in(things, stock)
  }

  var left = counts_of(things)
  for at, edit kept in @things {
    invariant @things[at..] == (old @things)[at..]
    invariant every other: Stock {
      kept_in(@things[..at], other) + (left.get(other) else 0)
        == kept_in((old @things)[..at], other) + kept_in(things, other)
    }

    kept.count += left.swap_remove(kept.stock()) else 0
  }

  spec listed = @things
  for stock, count in left {
    invariant every other: Stock {
      kept_in(@things, other)
        == kept_in(listed, other) + if _rest.has(other) { 0 } else { left.get(other) else 0 }
    }

    @things.push(Kept(stock, count))
  }
}
