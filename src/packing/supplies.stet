// Compares a list with what the family has at home.
import json { Json }
import ./destinations
import ./items { Stock }
import ./lines { Line, Place }
import ./setup { at_home, Setup }

// Where a line's things come from.
pub data Supply is Json { own: Int, from_household: Int, missing: Int }

// How many of one owner's things a line is given.
spec fn given(line: Line, supply: Supply, stock: Stock) -> Int {
  if line.place.item != stock.item { return 0 }
  if stock.person is none { return supply.from_household }
  if line.place.person == stock.person { supply.own } else { 0 }
}

pub spec fn handed_out(planned: [Line], supplies: [Supply], stock: Stock) -> Int {
  if supplies.size == 0 or supplies.size > planned.size { return 0 }
  last = supplies.size - 1
  handed_out(planned, supplies[..last], stock) + given(planned[last], supplies[last], stock)
}

spec fn is_all_taken(planned: [Line], supplies: [Supply], setup: Setup, stock: Stock) -> Bool {
  handed_out(planned, supplies, stock) == at_home(setup, stock)
}

spec fn adds_up(supply: Supply, line: Line) -> Bool {
  supply.own + supply.from_household + supply.missing == line.quantity
    and supply.own >= 0
    and supply.from_household >= 0
    and supply.missing >= 0
    and (line.place.person is not none or supply.own == 0)
}

// Returns a supply for each line, in whatever order the lines are. Everyone uses their own first,
// and the household's go to the earlier lines.
pub fn share_out(planned: [Line], setup: Setup) -> List<Supply> {
  claim result.size == planned.size
  claim every at, line in planned { adds_up(result[at], line) }

  // Nothing is handed out twice, or from a destination.
  claim every stock: Stock { handed_out(planned, result, stock) <= at_home(setup, stock) }

  // Nothing is missing while the household has one left at home.
  claim every at, line in planned {
    households = Stock { item: line.place.item, person: none }
    if result[at].missing > 0 { is_all_taken(planned, result, setup, households) }
  }

  // Nobody borrows one, or goes without, while they have one of their own left at home.
  claim every at, line in planned {
    if result[at].own < line.quantity and line.place.person is not none {
      its_own = Stock { item: line.place.item, person: line.place.person }
      is_all_taken(planned, result, setup, its_own)
    }
  }

  away = destinations.totals(setup.destinations)
  var supplies = List<Supply>(), taken = Map<Stock, Int>()
  for at, line in planned {
    invariant supplies.size == at
    invariant every stock: Stock {
      (taken.get(stock) else 0) == handed_out(planned, supplies, stock)
        and 0 <= (taken.get(stock) else 0) <= at_home(setup, stock)
    }

    invariant every i, earlier in planned[..at] {
      Place { item, person, .. } = earlier.place
      adds_up(supplies[i], earlier)
        and (supplies[i].missing == 0 or is_empty(taken, setup, Stock { item, person: none }))
        and (supplies[i].own == earlier.quantity
          or person is none
          or is_empty(taken, setup, Stock { item, person }))
    }

    (its_own, households) = line.place.stocks()
    own = if its_own is some(stock) {
      take_from(edit taken, stock, setup.count_at_home(stock, away), line.quantity)
    } else {
      0
    }

    in_all = setup.count_at_home(households, away)
    from_household = take_from(edit taken, households, in_all, line.quantity - own)
    supplies.push(Supply { own, from_household, missing: line.quantity - own - from_household })
  }

  supplies
}

spec fn is_empty(taken: Map<Stock, Int>, setup: Setup, stock: Stock) -> Bool {
  (taken.get(stock) else 0) == at_home(setup, stock)
}

// Takes as many as are wanted, or else all that are left, and returns how many that was.
pub fn take_from(edit taken: Map<Stock, Int>, stock: Stock, in_all: Int, wanted: Int) -> Int {
  before = taken.get(stock) else 0
  count = min(wanted, in_all - before)
  taken[stock] = before + count
  count
}
