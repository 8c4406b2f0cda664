import ./examples { family_with_rules, week_with }
import ./items { Item }
import ./problem { Problem }

test "only what was really taken off is recorded" {
  var setup = family_with_rules(`{"item":"diaper","quantity":10,"per":["person"]},{"item":"sled"}`)
  owned_by = Map<Key, items.Count>.of_pairs([("nils", 9)])
  setup.items["diaper"] = Item { name: "Diaper", kind: :used_up, owned: 4, owned_by }
  setup.items["sled"] = Item { name: "Sled", kind: :shared, owned: 1 }
  things = [Kept { item: "diaper", person: "nils", count: 6 }, Kept { item: "sled", count: 1 }]
  setup.destinations["cabin"] = Destination { name: "Cabin", things }
  planned = lines.plan(setup, week_with(`"templates":["only"],"destination":"cabin"`), [])

  // The list still counts on 6 at the cabin, and has 4 more in the bag for Nils, who has 7 at home.
  setup.destinations["cabin"] = Destination {
    name: "Cabin",
    things: [Kept { ..things[0], count: 2 }, things[1]],
  }

  expect use_up(edit setup, "cabin", planned, [], turn: 3) == Used {
    from_home: [
      Kept { item: "diaper", count: 4 },
      Kept { item: "diaper", person: "nils", count: 4 },
      Kept { item: "diaper", person: "nils", count: 3 },
    ],
    there: [Kept { item: "diaper", person: "nils", count: 2 }],
    short_of: Set.of(["diaper"]),
    turn: 3,
  }
}

// Nils owns 10 diapers and the household 3, and none are listed at the cabin.
fn family_with_cabin() -> Setup {
  var setup = family_with_rules("")
  owned_by = Map<Key, items.Count>.of_pairs([("nils", 10)])
  setup.items["diaper"] = Item { name: "Diaper", kind: :used_up, owned: 3, owned_by }
  setup.destinations["cabin"] = Destination { name: "Cabin" }
  setup
}

fn diapers(person: Key?, count: Int) -> Kept { Kept { item: "diaper", person, count } }

// Returns how many the household and Nils then own, and what's at the cabin.
fn after_giving_back(take setup: Setup) -> (Int?, Int?, List<Kept>?) {
  give_back(edit setup, "cabin", Used {
    from_home: [diapers("nils", 1), diapers(none, 2)],
    there: [diapers("nils", 40), diapers(none, 80)],
  })

  setup.check()
  item = setup.items.get("diaper")
  (item?.owned, item?.owned_by.get("nils"), setup.destinations.get("cabin")?.things)
}

test "what was used goes back where it was, whether or not it's still listed there" {
  var setup = family_with_cabin()
  expect after_giving_back(setup) == (85, 51, [diapers("nils", 40), diapers(none, 80)])

  setup.destinations["cabin"] = Destination { name: "Cabin", things: [diapers(none, 3)] }
  expect after_giving_back(setup) == (85, 51, [diapers(none, 83), diapers("nils", 40)])

  setup.destinations.clear()
  expect after_giving_back(setup) == (85, 51, none)
}

test "nothing comes back to a removed person, or of a removed item" {
  var setup = family_with_cabin()
  expect setup.remove_person("nils")
  expect after_giving_back(setup) == (85, none, [diapers(none, 80)])
  expect setup.remove_item("diaper")
  expect after_giving_back(setup) == (none, none, List<Kept>())
}

test "someone's own come back as the household's if the item is now shared" {
  var setup = family_with_cabin()
  setup.items["diaper"] = Item { name: "Diaper", kind: :shared, owned: 3 }
  expect after_giving_back(setup) == (126, none, [diapers(none, 120)])
}

test "giving back can't take a count over its limit" {
  var setup = family_with_cabin()
  setup.items["diaper"] = Item { name: "Diaper", kind: :washable, owned: 99_918 }
  expect after_giving_back(setup).0 == 100_000
  setup.items["diaper"] = Item { name: "Diaper", kind: :washable, owned: 99_919 }
  expect after_giving_back(setup) fails Problem { .. }
}

test "a later trip is in the way if it went short of an item that would come back to anyone" {
  var setup = family_with_cabin()
  used = Used { there: [diapers("nils", 1)], turn: 2 }
  finished = [(1, "diaper"), (4, "diaper"), (3, "diaper"), (5, "snack")].map(((turn, item)) => {
    Finished { id: "{turn}", turn, short_of: Set.of([item]) }
  })

  expect last_in_the_way(finished, setup, used)?.id == "4"
  expect last_in_the_way(finished, setup, Used { ..used, turn: 4 }) is none
  expect setup.remove_person("nils")
  expect last_in_the_way(finished, setup, used) is none
}
