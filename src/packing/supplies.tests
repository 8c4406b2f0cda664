import ./examples { family_with_rules, week_with }
import ./items { Item }
import ./names { Key }

test "one child's spare socks don't cover the other, but the household's do" {
  var setup = family_with_rules(`{"item":"socks","quantity":4,"per":["person"]}`)
  owned_by = Map<Key, items.Count>.of_pairs([("erik", 9), ("elsa", 1)])
  setup.items["socks"] = Item { name: "Socks", kind: :washable, owned: 5, owned_by }
  expect share_out(lines.plan(setup, week_with(`"templates":["only"]`), []), setup) == [
    Supply { own: 4, from_household: 0, missing: 0 },
    Supply { own: 1, from_household: 3, missing: 0 },
    Supply { own: 0, from_household: 2, missing: 2 },
  ]
}

test "lines of one item draw on the same things, however far apart they are" {
  var setup = family_with_rules(`{"item":"socks","quantity":2,"per":["person"]},{"item":"sled"}`)
  owned_by = Map<Key, items.Count>.of_pairs([("erik", 1)])
  setup.items["socks"] = Item { name: "Socks", kind: :washable, owned: 1, owned_by }
  planned = lines.plan(setup, week_with(`"templates":["only"]`), [])
  (sled, eriks_socks) = (planned[0], planned[1])
  expect share_out([eriks_socks, sled, eriks_socks], setup).map(it => it.missing) == [0, 1, 2]
}
