// Which changes to a household's definitions are refused.
import server/scenarios
import ../main { with_server }
import ./helpers/families { cabin_family, nils_preschool, sportlov_family }
import ./helpers/family { Family }

test "a person's values have to fit the household's fields" with scenarios {
  with_server(() => {
    family = sportlov_family()
    refused =
      family.parent.put("{family.home}/people/elsa", `{"name":"Elsa","fields":{"age":"five"}}`)
    expect refused.status() == 422
    expect refused.text_at("message") == "person `elsa`: `age` has to be a number"
    expect family.parent.put("{family.home}/people/elsa", `{"name":"Elsa","fields":{"shoe":28}}`)
        .status()
      == 422
    expect family.parent.put("{family.home}/person-fields/age", `{"type":"flag"}`).status() == 422
    expect family.parent.get("{family.home}/setup").json_at("people.elsa.fields") == `{"age":5.00}`
    expect family.parent.delete("{family.home}/people/elsa").status() == 204
    expect family.parent.delete("{family.home}/people/elsa").status() == 404
  })
}

test "what a template needs can't be removed or changed under it" with scenarios {
  with_server(() => {
    family = sportlov_family()
    for path in ["items/sled", "person-fields/age", "trip-fields/place", "templates/basics"] {
      expect family.parent.delete("{family.home}/{path}").status() == 409
    }

    without_cabin = `{"type":"choice","options":["hotel"]}`
    expect family.parent.put("{family.home}/trip-fields/place", without_cabin).status() == 422
    for path in ["templates/cabin", "items/sled", "trip-fields/place"] {
      expect family.parent.delete("{family.home}/{path}").status() == 204
    }
  })
}

test "the destinations can only have what the family owns, each thing once" with scenarios {
  with_server(() => {
    family = cabin_family()
    Family { parent, home } = family
    before = family.setup()
    expect before.json_at("destinations.preschool") == nils_preschool

    sled = `{"item":"sled","count":1}`
    for (key, things, message) in [
      ("preschool", `{"item":"sled","count":2}`, "3 of the household's `sled`, out of 2 in all"),
      ("cabin", `{"item":"towel","person":"nils","count":1}`, "`nils`'s `towel`, out of 0 in all"),
      ("cabin", `{"item":"skis","count":0}`, "destination `cabin`: there's no item `skis`"),
      ("cabin", `{"item":"socks","person":"bo","count":0}`, "there's no person `bo`"),
      ("cabin", "{sled},{sled}", "it lists the household's `sled` twice"),
    ] {
      refused = parent.put("{home}/destinations/{key}", `{"name":"It","things":[` + things + "]}")
      expect refused.status() == 422 and refused.text_at("message").ends_with(message)
    }

    fewer = `{"name":"Diapers","kind":"used_up","owned_by":{"nils":29}}`
    expect parent.put("{home}/items/diapers", fewer).status() == 422
    expect family.setup().body == before.body

    family.define("destinations/preschool", nils_preschool.replace("]", ",{sled}]"))
    expect parent.delete("{home}/people/nils").status() == 204
    expect family.setup().json_at("destinations.preschool.things") == "[{sled}]"

    for path in ["templates/snow", "items/sled", "destinations/cabin"] {
      expect parent.delete("{home}/{path}").status() == 204
    }

    expect family.setup().json_at("destinations")
      == `{"preschool":{"name":"Preschool","things":[]}}`
    expect parent.delete("{home}/destinations/cabin").status() == 404
  })
}

test "a household can have 20 destinations and no more" with scenarios {
  with_server(() => {
    family = cabin_family()
    for at in 2..20 { family.define("destinations/d{at}", `{"name":"Empty"}`) }
    expect family.parent.put("{family.home}/destinations/more", `{"name":"More"}`).status() == 422
    family.keep_diapers(:nils, "preschool", 50)
  })
}
