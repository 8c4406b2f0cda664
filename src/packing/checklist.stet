// A trip's list as people see it: bag by bag, and compared with what's been packed and with what
// the family has at home today.
import format
import json { Json }
import ./checks { Checks, Difference, listed, packed }
import ./destinations { counts_of, Destinations }
import ./lines { has_one_line_each, Line, Place, Why }
import ./names { Key, Name }
import ./quantity { Kind }
import ./setup { Setup }
import ./supplies { share_out, Supply }

// Something that's packed but no longer listed has a quantity of 0, and no kind, supply or reasons.
pub data Entry is Json {
  item: Key,
  person: Key?,
  name: Name,
  kind: Kind? = none,
  quantity: Int = 0,
  already_there: Int = 0,
  packed: Int = 0,
  checked_by: Text? = none,
  checked_at: Moment? = none,
  supply: Supply? = none,
  why: Why? = none,
}

pub data BagList { name: Key, is_done: Bool, lines: List<Entry> }

pub data Things { bag: Key, item: Key, person: Key?, name: Name, count: Int }

fn Things.place(self) -> Place { Place { bag: @bag, item: @item, person: @person } }

pub data Changes is Json { add: List<Things>, remove: List<Things> }

// `kept_at` has the keys of the other destinations that some could be fetched from.
pub data Missing { things: format.Flat<Things>, kept_at: List<Key> }

// `to_do` makes the bags match the list, and `missing` has to be fetched, bought or borrowed.
pub data Checklist is Json { to_do: Changes, missing: List<Missing>, bags: List<BagList> }

spec fn count_at(all: [Things], place: Place) -> Int {
  all.sum(it => {
    if it.bag == place.bag and it.item == place.item and it.person == place.person {
      it.count
    } else {
      0
    }
  })
}

spec fn count_missing(all: [Missing], place: Place) -> Int {
  count_at(all.map(it => it.things.value), place)
}

// Adding and removing what it says turns `from` into `to`, and neither is asked for needlessly.
pub spec fn turns(changes: Changes, place: Place, from: Int, to: Int) -> Bool {
  count_at(changes.add, place) == max(to - from, 0)
    and count_at(changes.remove, place) == max(from - to, 0)
}

spec fn missing_at(planned: [Line], shares: [Supply], place: Place) -> Int {
  if shares.size == 0 or shares.size > planned.size { return 0 }
  last = shares.size - 1
  missing_at(planned, shares[..last], place)
    + if planned[last].place == place { shares[last].missing } else { 0 }
}

spec fn place_of(bag: BagList, entry: Entry) -> Place {
  Place { bag: bag.name, item: entry.item, person: entry.person }
}

spec fn shows(bags: [BagList], place: Place) -> Bool {
  any bag in bags {
    any entry in bag.lines { place_of(bag, entry) == place }
  }
}

// `member_name` returns none for someone who has left the household.
pub fn Checklist.new(
  setup: Setup,
  destination: Key?,
  planned: [Line],
  is_finished: Bool,
  checked: Checks,
  member_name: fn(Str) -> Text?,
) -> Checklist {
  claim every place: Place {
    turns(result.to_do, place, packed(checked, place), listed(planned, place))
  }

  claim every place: Place {
    count_missing(result.missing, place)
      == if is_finished { 0 } else { missing_at(planned, share_out(planned, setup), place) }
  }

  // The bags show every line and every check mark, with the right counts.
  claim every line in planned { shows(result.bags, line.place) }
  claim every place, _ in checked { shows(result.bags, place) }
  claim every bag in result.bags {
    every entry in bag.lines { is_right(entry, place_of(bag, entry), planned, checked) }
  }

  claim every bag in result.bags {
    every entry in bag.lines {
      every at, line in planned {
        if line.place == place_of(bag, entry) and has_one_line_each(planned) {
          entry.already_there == line.there.own + line.there.from_household
            and entry.supply == if is_finished { none } else { some(share_out(planned, setup)[at]) }
        }
      }
    }
  }

  // A bag is only done if it holds just what the list says.
  claim every bag in result.bags {
    every place: Place {
      if bag.is_done and place.bag == bag.name and has_one_line_each(planned) {
        packed(checked, place) == listed(planned, place)
      }
    }
  }

  claim every bag in result.bags {
    bag.is_done or any entry in bag.lines { entry.packed != entry.quantity }
  }

  // A finished trip takes nothing more from home, so its lines have no supply.
  shares: List<Supply> = if is_finished { [] } else { share_out(planned, setup) }
  entries = list_entries(planned, shares, checked, member_name)
  to_do = describe(checks.left_to_do(checked, planned), place => entries.get(place)?.name)
  missing = locate(list_missing(planned, shares), setup.destinations, destination)
  Checklist { to_do, missing, bags: by_bag(entries) }
}

spec fn is_right(entry: Entry, place: Place, planned: [Line], checked: Checks) -> Bool {
  entry.packed == packed(checked, place)
    and (entry.quantity == listed(planned, place) or not has_one_line_each(planned))
}

fn list_missing(planned: [Line], shares: [Supply]) -> List<Things> {
  proved require shares.size <= planned.size and every supply in shares { supply.missing >= 0 }
  claim every place: Place {
    count_at(result, place) == missing_at(planned, shares, place)
  }

  var missing = List<Things>()
  for at, supply in shares {
    if supply.missing > 0 {
      missing.push(things(planned[at].place, planned[at].name, supply.missing))
    }
  }

  missing
}

fn locate(missing: [Things], all: Destinations, going_to: Key?) -> List<Missing> {
  claim result.map(it => it.things.value) == missing

  elsewhere = all
    .filter_map((key, it) => if key == going_to { none } else { some((key, counts_of(it.things))) })
    .sorted_by(it => it.0[..])
  missing.map(things => {
    (its_own, households) = things.place().stocks()
    kept_at = elsewhere.filter_map(((key, counts)) => {
      has_own = its_own is some(stock) and (counts.get(stock) else 0) > 0
      if has_own or (counts.get(households) else 0) > 0 { some(key) } else { none }
    })

    Missing { things: format.Flat { value: things }, kept_at }
  })
}

spec fn are_at_their_places(entries: Map<Place, Entry>) -> Bool {
  every place, entry in entries { entry.item == place.item and entry.person == place.person }
}

// Whether the first `count` lines have been given their supplies, and what's already there.
spec fn has_supplies(
  entries: Map<Place, Entry>,
  planned: [Line],
  shares: [Supply],
  count: Int,
) -> Bool {
  every at, line in planned {
    if at < count and has_one_line_each(planned) {
      entries.get(line.place)?.supply == shares.get(at)
        and entries.get(line.place)?.already_there == line.there.own + line.there.from_household
    }
  }
}

fn list_entries(
  planned: [Line],
  shares: [Supply],
  checked: Checks,
  member_name: fn(Str) -> Text?,
) -> Map<Place, Entry> {
  claim are_at_their_places(result) and has_supplies(result, planned, shares, planned.size)
  claim every line in planned { result.has(line.place) }
  claim every place, _ in checked { result.has(place) }
  claim every place, entry in result { is_right(entry, place, planned, checked) }
  claim every place: Place { result.has(place) or listed(planned, place) == 0 }

  var entries = Map<Place, Entry>()
  for at, line in planned {
    invariant are_at_their_places(entries)
    invariant every _, entry in entries { entry.packed == 0 }
    invariant has_supplies(entries, planned, shares, at)
    invariant every place: Place {
      entries.has(place) == planned[..at].any(it => it.place == place)
    }

    invariant every place: Place {
      if has_one_line_each(planned) or not entries.has(place) {
        (entries.get(place)?.quantity else 0) == listed(planned[..at], place)
      }
    }

    Line { place, name, kind, quantity, why, .. } = line
    entries[place] = Entry {
      item: place.item,
      person: place.person,
      name,
      kind,
      quantity,
      already_there: line.already_there(),
      supply: shares.get(at),
      why,
    }
  }

  for place, check in checked {
    invariant are_at_their_places(entries)
    invariant every line in planned { entries.has(line.place) }
    invariant has_supplies(entries, planned, shares, planned.size)
    invariant every other: Place {
      if has_one_line_each(planned) or not entries.has(other) {
        (entries.get(other)?.quantity else 0) == listed(planned, other)
      }
    }

    invariant every other: Place {
      (entries.get(other)?.packed else 0)
        == if _rest.has(other) { 0 } else { packed(checked, other) }
    }

    invariant every other, _ in checked { _rest.has(other) or entries.has(other) }

    edit entry = entries.get_or_insert(place, Entry {
      item: place.item,
      person: place.person,
      name: check.name,
    })

    entry.packed = check.count
    entry.checked_by = member_name(check.by)
    entry.checked_at = check.at
  }

  entries
}

fn by_bag(entries: Map<Place, Entry>) -> List<BagList> {
  proved require are_at_their_places(entries)
  claim every place, _ in entries { shows(result, place) }
  claim every bag in result {
    every entry in bag.lines {
      entries.get(place_of(bag, entry)) is some(it) and identical(it, entry)
    }
  }

  claim every bag in result {
    every place, entry in entries {
      if bag.is_done and place.bag == bag.name { entry.packed == entry.quantity }
    }
  }

  claim every bag in result {
    bag.is_done or any entry in bag.lines { entry.packed != entry.quantity }
  }

  var bags = Map<Key, BagList>()
  for place, entry in entries {
    invariant every name, bag in bags {
      bag.name == name and (bag.is_done or any it in bag.lines { it.packed != it.quantity })
    }

    invariant every _, bag in bags {
      every shown in bag.lines {
        entries.get(place_of(bag, shown)) is some(it) and identical(it, shown)
      }
    }

    invariant every other, it in entries {
      _rest.has(other)
        or (bags.get(other.bag) is some(bag)
          and (any shown in bag.lines { place_of(bag, shown) == other })
          and (not bag.is_done or it.packed == it.quantity))
    }

    edit bag = bags.get_or_insert(place.bag, BagList { name: place.bag, is_done: true, lines: [] })
    if entry.packed != entry.quantity { bag.is_done = false }
    bag.lines.push(entry)
  }

  bags.values().sorted_by(bag => bag.name[..])
}

spec fn Changes.is_empty(self) -> Bool { @add.is_empty() and @remove.is_empty() }

pub fn changes_between(before: [Line], after: [Line]) -> Changes {
  claim result.is_empty() == checks.lists_the_same(before, after)
  claim every place: Place {
    turns(result, place, listed(before, place), listed(after, place))
  }

  var names = Map<Place, Name>()
  for line in before { names[line.place] = line.name }
  for line in after { names[line.place] = line.name }
  describe(checks.between(before, after), place => names.get(place))
}

fn describe(difference: Difference, name_at: fn(Place) -> Name?) -> Changes {
  Changes { add: name_each(difference.add, name_at), remove: name_each(difference.remove, name_at) }
}

fn name_each(counts: Map<Place, Int>, name_at: fn(Place) -> Name?) -> List<Things> {
  claim result.size == counts.size
  claim every place: Place { count_at(result, place) == (counts.get(place) else 0) }

  counts.map(
    (place, count) => things(
      place,
      name_at(place) else panic("a difference comes from one of its sides"),
      count,
    )
  )
}

fn things(place: Place, name: Name, count: Int) -> Things {
  Things { bag: place.bag, item: place.item, person: place.person, name, count }
}
