// Compares a list with what the family owns.
import json { Json }
import ./items { Item, Stock }
import ./lines { Line }
import ./names { Key }

// Where a line's things come from.
pub data Supply is Json { own: Int, from_household: Int, missing: Int }

// If the item has been deleted since the list was made, the family has none.
spec fn owned(items: Map<Key, Item>, key: Key, owner: Key?) -> Int {
  item = items.get(key) else return 0
  match owner {
    some(person) => item.owned_by.get(person) else 0
    none => item.owned
  }
}

// How many of one owner's things a line is given.
spec fn given(line: Line, supply: Supply, key: Key, owner: Key?) -> Int {
  if line.place.item != key { return 0 }
  if owner is none { return supply.from_household }
  if line.place.person == owner { supply.own } else { 0 }
}

spec fn handed_out(planned: [Line], supplies: [Supply], key: Key, owner: Key?) -> Int {
  if supplies.size == 0 or supplies.size > planned.size { return 0 }
  last = supplies.size - 1
  handed_out(planned, supplies[..last], key, owner)
    + given(planned[last], supplies[last], key, owner)
}

spec fn is_all_taken(
  planned: [Line],
  supplies: [Supply],
  items: Map<Key, Item>,
  key: Key,
  owner: Key?,
) -> Bool {
  handed_out(planned, supplies, key, owner) == owned(items, key, owner)
}

spec fn adds_up(supply: Supply, line: Line) -> Bool {
  supply.own + supply.from_household + supply.missing == line.quantity
    and supply.own >= 0
    and supply.from_household >= 0
    and supply.missing >= 0
    and (line.place.person is not none or supply.own == 0)
}

// Returns a supply for each line, in whatever order the lines are. Everyone uses their own first,
// and the household's go to the earlier lines.
pub fn share_out(planned: [Line], items: Map<Key, Item>) -> List<Supply> {
  claim result.size == planned.size
  claim every at, line in planned { adds_up(result[at], line) }

  // Nothing is handed out twice.
  claim every key: Key {
    every owner: Key? {
      handed_out(planned, result, key, owner) <= owned(items, key, owner)
    }
  }

  // Nothing is missing while the household has one left.
  claim every at, line in planned {
    if result[at].missing > 0 { is_all_taken(planned, result, items, line.place.item, none) }
  }

  // Nobody borrows one, or goes without, while they have one of their own left.
  claim every at, line in planned {
    if result[at].own < line.quantity and line.place.person is not none {
      is_all_taken(planned, result, items, line.place.item, line.place.person)
    }
  }

  var supplies = List<Supply>(), taken = Map<Stock, Int>()
  for at, line in planned {
    invariant supplies.size == at
    invariant every stock: Stock {
      (taken.get(stock) else 0) == handed_out(planned, supplies, stock.item, stock.owner)
        and 0 <= (taken.get(stock) else 0) <= owned(items, stock.item, stock.owner)
    }

    invariant every i, earlier in planned[..at] {
      place = earlier.place
      adds_up(supplies[i], earlier)
        and (supplies[i].missing == 0 or is_empty(taken, items, place.item, none))
        and (supplies[i].own == earlier.quantity
          or place.person is none
          or is_empty(taken, items, place.item, place.person))
    }

    (item, person) = (line.place.item, line.place.person)
    own = if person is none {
      0
    } else {
      take_from(edit taken, items, Stock { item, owner: person }, line.quantity)
    }

    from_household = take_from(edit taken, items, Stock { item, owner: none }, line.quantity - own)
    supplies.push(Supply { own, from_household, missing: line.quantity - own - from_household })
  }

  supplies
}

spec fn is_empty(taken: Map<Stock, Int>, items: Map<Key, Item>, item: Key, owner: Key?) -> Bool {
  (taken.get(Stock { item, owner }) else 0) == owned(items, item, owner)
}

// Takes as many as are wanted, or else all that are left, and returns how many that was.
fn take_from(edit taken: Map<Stock, Int>, items: Map<Key, Item>, stock: Stock, wanted: Int) -> Int {
  item = items.get(stock.item) else return 0
  before = taken.get(stock) else 0
  count = min(wanted, item.count_for(stock.owner) - before)
  taken[stock] = before + count
  count
}
