// What a list counts on at its trip's destination.
import ./destinations
import ./items { Stock }
import ./lines { Line, There }
import ./setup { at_home, Setup }
import ./supplies { take_from }

// How many of one owner's things at the destination a line counts on.
pub spec fn line_counts_on(line: Line, stock: Stock) -> Int {
  if line.place.item != stock.item { return 0 }
  if stock.owner is none { return line.there.from_household }
  if line.place.person == stock.owner { line.there.own } else { 0 }
}

pub spec fn counted_on(planned: [Line], stock: Stock) -> Int {
  planned.sum(line => line_counts_on(line, stock))
}

// Whether it's the same line, with what's needed split between the bag and the destination.
pub spec fn is_split_from(line: Line, need: Line) -> Bool {
  line.place == need.place
    and line.kind == need.kind
    and identical(line.why, need.why)
    and line.quantity + line.already_there() == need.quantity
    and (line.place.person is not none or line.there.own == 0)
}

// Takes what's `free` at the destination off each line's quantity. A line uses its person's own
// there, then their own at home, and only then the household's there, which go to the earlier
// lines.
pub fn count_on(take needs: List<Line>, setup: Setup, free: Map<Stock, Size>) -> List<Line> {
  claim result.size == (old needs).size
  claim every at, line in result { is_split_from(line, (old needs)[at]) }
  claim every stock: Stock { counted_on(result, stock) <= (free.get(stock) else 0) }

  away = destinations.totals(setup.destinations)
  var planned = List<Line>(), taken = Map<Stock, Int>()
  for at, need in take needs {
    invariant planned.size == at
    invariant every i, line in planned { is_split_from(line, (old needs)[i]) }
    invariant every stock: Stock {
      (taken.get(stock) else 0) == counted_on(planned, stock)
        and 0 <= counted_on(planned, stock) <= (free.get(stock) else 0)
    }

    (its_own, households) = need.place.stocks()
    var own = 0, own_at_home = 0
    if its_own is some(stock) {
      own = take_from(edit taken, stock, free.get(stock) else 0, need.quantity)
      own_at_home = min(need.quantity - own, setup.count_at_home(stock, away))
    }

    wanted = need.quantity - own - own_at_home
    from_household = take_from(edit taken, households, free.get(households) else 0, wanted)
    quantity = need.quantity - own - from_household
    planned.push(Line { ..need, quantity, there: There { own, from_household } })
  }

  planned
}
