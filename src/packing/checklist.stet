// A trip's list as people see it: bag by bag, and compared with what the family owns today.
import format { Flat }
import json { Json }
import ./items { Demand, Supply }
import ./lines { Line, Place, Why }
import ./names { Key, Name }
import ./quantity { Kind }
import ./setup { Setup }

pub data Entry is Json {
  item: Key,
  person: Key?,
  name: Name,
  kind: Kind,
  quantity: Int,
  supply: Supply,
  why: Why,
}

pub data BagList { name: Key, lines: List<Entry> }

pub data Things { place: Flat<Place>, name: Name, count: Int }

// `missing` is what has to be bought or borrowed.
pub data Checklist is Json { bags: List<BagList>, missing: List<Things> }

pub fn Checklist.new(setup: Setup, planned: [Line]) -> Checklist {
  supplies = find_supplies(setup, planned)
  var by_bag = Map<Key, List<Entry>>(), missing = List<Things>()
  for at, line in planned {
    Line { place, name, kind, quantity, why } = line
    supply = supplies[at]
    entry = Entry { item: place.item, person: place.person, name, kind, quantity, supply, why }
    by_bag.get_or_insert(place.bag, []).push(entry)
    if supply.missing > 0 { missing.push(things(place, name, supply.missing)) }
  }

  var bags = by_bag.map((name, entries) => BagList { name, lines: entries })
  bags.sort_by(bag => bag.name[..])
  Checklist { bags, missing }
}

fn things(place: Place, name: Name, count: Int) -> Things {
  Things { place: Flat { value: place }, name, count }
}

// Returns a supply for each line. An item's lines are next to each other.
fn find_supplies(setup: Setup, planned: [Line]) -> List<Supply> {
  var supplies = List<Supply>()
  for same_item in planned.chunks_by(line => line.place.item[..]) {
    // If the item has been deleted since the list was made, the family has none.
    item = setup.items.get(same_item[0].place.item)
    demands = same_item.map(line => {
      own = if line.place.person is some(person) { item?.owned_by.get(person) else 0 } else { 0 }
      Demand { needed: line.quantity, own }
    })

    supplies.append(items.share_out(demands, item?.owned else 0))
  }

  supplies
}
