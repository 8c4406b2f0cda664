import ./examples { family_with_rules }
import ./destinations { Kept }

test "a later trip is in the way if it went short of an item that would come back to anyone" {
  var setup = family_with_rules("")
  used = Used { there: [Kept { item: "diaper", person: "nils", count: 1 }], turn: 2 }
  finished = [(1, "diaper"), (4, "diaper"), (3, "diaper"), (5, "snack")].map(((turn, item)) => {
    Finished { id: "{turn}", turn, short_of: Set.of([item]) }
  })

  expect last_in_the_way(finished, setup, used)?.id == "4"
  expect last_in_the_way(finished, setup, Used { ..used, turn: 4 }) is none
  expect setup.remove_person("nils")
  expect last_in_the_way(finished, setup, used) is none
}
