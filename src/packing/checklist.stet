// A trip's list as people see it: bag by bag, and compared with what's been packed and with what
// the family owns today.
import json { Json }
import ./checks { Checks, Difference }
import ./lines { Line, Place, Why }
import ./names { Key, Name }
import ./quantity { Kind }
import ./setup { Setup }
import ./supplies { share_out, Supply }

// Something that's packed but no longer listed has a quantity of 0, and no kind, supply or reasons.
pub data Entry is Json {
  item: Key,
  person: Key?,
  name: Name,
  kind: Kind? = none,
  quantity: Int = 0,
  packed: Int = 0,
  checked_by: Text? = none,
  checked_at: Moment? = none,
  supply: Supply? = none,
  why: Why? = none,
}

pub data BagList { name: Key, is_done: Bool, lines: List<Entry> }

pub data Things { bag: Key, item: Key, person: Key?, name: Name, count: Int }

pub data Changes is Json { add: List<Things>, remove: List<Things> }

// `to_do` makes the bags match the list, and `missing` has to be bought or borrowed.
pub data Checklist is Json { to_do: Changes, missing: List<Things>, bags: List<BagList> }

// `member_name` returns none for someone who has left the household.
pub fn Checklist.new(
  setup: Setup,
  planned: [Line],
  checked: Checks,
  member_name: fn(Str) -> Text?,
) -> Checklist {
  shares = share_out(planned, setup.items)
  var entries = Map<Place, Entry>(), missing = List<Things>()
  for at, line in planned {
    Line { place, name, kind, quantity, why } = line
    supply = shares[at]
    entries[place] = Entry {
      item: place.item,
      person: place.person,
      name,
      kind,
      quantity,
      supply,
      why,
    }

    if supply.missing > 0 { missing.push(things(place, name, supply.missing)) }
  }

  for place, check in checked {
    edit entry = entries.get_or_insert(place, Entry {
      item: place.item,
      person: place.person,
      name: check.name,
    })

    entry.packed = check.count
    entry.checked_by = member_name(check.by)
    entry.checked_at = check.at
  }

  to_do = describe(checks.left_to_do(checked, planned), place => entries.get(place)?.name)
  Checklist { to_do, missing, bags: by_bag(entries) }
}

fn by_bag(entries: Map<Place, Entry>) -> List<BagList> {
  var bags = Map<Key, BagList>()
  for place, entry in entries {
    edit bag = bags.get_or_insert(place.bag, BagList { name: place.bag, is_done: true, lines: [] })
    if entry.packed != entry.quantity { bag.is_done = false }
    bag.lines.push(entry)
  }

  bags.values().sorted_by(bag => bag.name[..])
}

pub fn changes_between(before: [Line], after: [Line]) -> Changes {
  var names = Map<Place, Name>()
  for line in before { names[line.place] = line.name }
  for line in after { names[line.place] = line.name }
  describe(checks.between(before, after), place => names.get(place))
}

fn describe(difference: Difference, name_at: fn(Place) -> Name?) -> Changes {
  Changes { add: name_each(difference.add, name_at), remove: name_each(difference.remove, name_at) }
}

fn name_each(counts: Map<Place, Int>, name_at: fn(Place) -> Name?) -> List<Things> {
  counts.map(
    (place, count) => things(
      place,
      name_at(place) else panic("a difference comes from one of its sides"),
      count,
    )
  )
}

fn things(place: Place, name: Name, count: Int) -> Things {
  Things { bag: place.bag, item: place.item, person: place.person, name, count }
}
