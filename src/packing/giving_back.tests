import ./destinations { Destination }
import ./examples { family_with_rules }
import ./items { Item }
import ./problem { Problem }

// Nils owns 10 diapers and the household 3, and none are listed at the cabin.
fn family_with_cabin() -> Setup {
  var setup = family_with_rules("")
  owned_by = Map<Key, items.Count>.of_pairs([("nils", 10)])
  setup.items["diaper"] = Item { name: "Diaper", kind: :used_up, owned: 3, owned_by }
  setup.destinations["cabin"] = Destination { name: "Cabin" }
  setup
}

fn diapers(person: Key?, count: Int) -> Kept { Kept { item: "diaper", person, count } }

// Returns how many the household and Nils then own, and what's at the cabin.
fn after_giving_back(take setup: Setup) -> (Int?, Int?, List<Kept>?) {
  give_back(edit setup, "cabin", Used {
    from_home: [diapers("nils", 1), diapers(none, 2)],
    there: [diapers("nils", 40), diapers(none, 80)],
  })

  setup.check()
  item = setup.items.get("diaper")
  (item?.owned, item?.owned_by.get("nils"), setup.destinations.get("cabin")?.things)
}

test "what was used goes back where it was, whether or not it's still listed there" {
  var setup = family_with_cabin()
  expect after_giving_back(setup) == (85, 51, [diapers("nils", 40), diapers(none, 80)])

  setup.destinations["cabin"] = Destination { name: "Cabin", things: [diapers(none, 3)] }
  expect after_giving_back(setup) == (85, 51, [diapers(none, 83), diapers("nils", 40)])

  setup.destinations.clear()
  expect after_giving_back(setup) == (85, 51, none)
}

test "nothing comes back to a removed person, or of a removed item" {
  var setup = family_with_cabin()
  expect setup.remove_person("nils")
  expect after_giving_back(setup) == (85, none, [diapers(none, 80)])
  expect setup.remove_item("diaper")
  expect after_giving_back(setup) == (none, none, List<Kept>())
}

test "someone's own come back as the household's if the item is now shared" {
  var setup = family_with_cabin()
  setup.items["diaper"] = Item { name: "Diaper", kind: :shared, owned: 3 }
  expect after_giving_back(setup) == (126, none, [diapers(none, 120)])
}

test "giving back can't take a count over its limit" {
  var setup = family_with_cabin()
  setup.items["diaper"] = Item { name: "Diaper", kind: :washable, owned: 99_918 }
  expect after_giving_back(setup).0 == 100_000
  setup.items["diaper"] = Item { name: "Diaper", kind: :washable, owned: 99_919 }
  expect after_giving_back(setup) fails Problem { .. }
}
