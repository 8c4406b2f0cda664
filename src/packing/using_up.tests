import ./destinations { Destination }
import ./examples { family_with_rules, week_with }
import ./items { Item }

test "only what was really taken off is recorded" {
  var setup = family_with_rules(`{"item":"diaper","quantity":10,"per":["person"]},{"item":"sled"}`)
  owned_by = Map<Key, items.Count>.of_pairs([("nils", 9)])
  setup.items["diaper"] = Item { name: "Diaper", kind: :used_up, owned: 4, owned_by }
  setup.items["sled"] = Item { name: "Sled", kind: :shared, owned: 1 }
  things = [Kept { item: "diaper", person: "nils", count: 6 }, Kept { item: "sled", count: 1 }]
  setup.destinations["cabin"] = Destination { name: "Cabin", things }
  planned = lines.plan(setup, week_with(`"templates":["only"],"destination":"cabin"`), [])

  // The list still counts on 6 at the cabin, and has 4 more in the bag for Nils, who has 7 at home.
  setup.destinations["cabin"] = Destination {
    name: "Cabin",
    things: [Kept { ..things[0], count: 2 }, things[1]],
  }

  expect use_up(edit setup, "cabin", planned, [], turn: 3) == Used {
    from_home: [
      Kept { item: "diaper", count: 4 },
      Kept { item: "diaper", person: "nils", count: 4 },
      Kept { item: "diaper", person: "nils", count: 3 },
    ],
    there: [Kept { item: "diaper", person: "nils", count: 2 }],
    short_of: Set.of(["diaper"]),
    turn: 3,
  }
}
