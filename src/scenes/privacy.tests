// Outsiders get the same replies whatever a household has stored.
import server/scenarios { anonymous }
import server/two_worlds
import ../main { with_server }
import ./helpers/clients { check_off, sign_up }
import ./helpers/family { Family }

fn family_with_few_words() -> Family {
  family = Family()
  family.define_all([
    ("people/a", `{"name":"a"}`),
    ("items/a", `{"name":"a","kind":"shared"}`),
    ("templates/a", `{"name":"a","rules":[{"item":"a"}]}`),
    ("destinations/a", `{"name":"a"}`),
  ])

  family
}

const trip_with_few_words = `{"name":"a","start":"2027-03-01","people":["a"],"templates":["a"]}`

// The outsiders try each word of the scene in each part of each path, so the scene has few words.
test "nobody else can tell that a household has a trip" with scenarios {
  set_time_limit(5m)
  two_worlds.run(with_server, worlds => {
    (family, neighbor) = (family_with_few_words(), Family("neighbor").parent)
    _ = worlds.secretly(
      owner: family.parent,
      outsiders: [neighbor, anonymous()],
      () => family.parent.post("{family.home}/trips", trip_with_few_words),
    )
  })
}

test "nobody else can tell what a household has packed, or that its list has changed"
    with scenarios {
  set_time_limit(5m)
  two_worlds.run(with_server, worlds => {
    (family, neighbor) = (family_with_few_words(), sign_up("neighbor"))
    trip = family.save(trip_with_few_words)
    _ = worlds.secretly(owner: family.parent, outsiders: [neighbor], () => {
      expect check_off(family.parent, trip, "family a", 1).status() == 204
      family.parent.patch(trip, `{"templates":[]}`)
    })

    expect neighbor.post("{trip}/bags/family/done", `{"version":1}`).status() == 404
  })
}

test "a helper can't tell that there's an invitation, or a definition that no trip uses"
    with scenarios {
  set_time_limit(5m)

  // The outsider is given the scene's words, and an invitation's code is meant to work for anyone.
  two_worlds.run(with_server, except: ["POST /invitations/accept"], worlds => {
    family = family_with_few_words()
    (mormor, _) = family.add_member("mormor", "helper")
    trip = family.save(trip_with_few_words)
    _ = worlds.secretly(owner: family.parent, outsiders: [mormor], () => {
      family.define("items/b", `{"name":"b","kind":"shared"}`)
      family.parent.post("{family.home}/invitations", `{"role":"parent"}`)
    })

    expect mormor.post("{trip}/bags/family/done", `{"version":1}`).status() == 204
  })
}
