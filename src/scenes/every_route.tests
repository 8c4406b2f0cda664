// Tries every route as every kind of caller, and in generated sequences.
import server/access_test { Customer }
import server/request_search
import server/scenarios { anonymous }
import ../main { with_server }
import ./helpers/clients { check_off, delete_account, log_in, sign_up }
import ./helpers/families { sportlov_family, sportlov_trip }
import ./helpers/family { Family }

// These can be removed, and have each kind of value.
const unused_definitions: [(Str, Str)] = [
  ("person-fields/naps", `{"type":"flag","default":true}`),
  ("person-fields/size", `{"type":"choice","options":["s","m"],"default":"s"}`),
  ("trip-fields/by_car", `{"type":"flag","default":true}`),
  ("people/bo", `{"name":"Bo","fields":{"naps":true,"size":"m"}}`),
  ("items/kite", `{"name":"Kite","kind":"shared"}`),
  ("templates/fun", `{"name":"Fun","rules":[{"item":"sled","quantity":"1"}]}`),
  (
    "destinations/shed",
    `{"name":"Shed","things":[{"item":"diapers","count":3},{"item":"socks","person":"elsa","count":2}]}`,
  ),
]

// Creates one household. The tests that use this find each route by themselves.
fn set_up_customer(name: Str) -> Customer {
  (family, second_login) = (sportlov_family(name), log_in(name))
  Family { parent, home } = family
  (helper, _) = family.add_member("{name}_helper", "helper")
  (former, membership) = family.add_member("{name}_former", "parent")
  _ = family.invite("helper")
  family.define_all(unused_definitions)
  for (path, _) in reverse unused_definitions {
    expect parent.delete("{home}/{path}").status() == 204
  }

  family.define_all(unused_definitions)
  trip = family.save(sportlov_trip.replace("Sportlov", "{name}'s sportlov"))
  expect check_off(helper, trip, "pool towel elsa", 1).status() == 204
  expect parent.patch(trip, `{"destination":"shed"}`).status() == 200
  expect helper.post("{trip}/bags/elsa/done", `{"version":2}`).status() == 204
  expect parent.post("{trip}/finish", "").status() == 200
  expect parent.post("{trip}/reopen", "").status() == 200
  Customer {
    people: [parent, helper],
    refused: [
      (
        helper,
        "POST PUT PATCH DELETE /households/:household/* except /households/:household/trips/:trip/packed /households/:household/trips/:trip/bags/:bag/done",
      ),
      (helper, "GET /households/:household/setup"),
    ],
    leavers: [
      (second_login, second_login.new_request("POST", "/logout", "")),
      (former, parent.new_request("DELETE", membership, "")),
    ],
  }
}

// It has every optional field, and two of whatever there can be several of.
const fullest_trip = `
  {
    "name": "Fullest", "start": "2027-03-01", "end": "2027-03-04",
    "people": ["elsa", "nils"],
    "destination": "shed",
    "templates": ["cabin", "swim"],
    "fields": {"place": "cabin", "by_car": true},
    "weather": {"low": -8, "high": -2, "rain": true, "snow": true},
    "forecast": {
      "2027-03-02": {"low": -9, "high": -3, "rain": true, "snow": true},
      "2027-03-03": {"low": -7, "high": -1}
    },
    "laundry": {"dates": ["2027-03-02", "2027-03-03"], "every_days": 2, "drying_days": 1},
    "activities": [{
      "name": "Pool", "templates": ["swim", "basics"], "people": ["elsa", "nils"],
      "dates": ["2027-03-02", "2027-03-03"], "from": "10:00", "until": "12:00"
    }],
    "bags": [{
      "name": "pool", "people": ["elsa", "nils"], "items": ["socks", "diapers"],
      "categories": ["swim", "ski"]
    }]
  }
  `

// The access test can't guess values that fit a household's definitions, so this sends some.
fn set_up_with_every_field(name: Str) -> Customer {
  customer = set_up_customer(name)
  parent = customer.people[0]
  home = "/households/{parent.get("/households").text_at("households.0.id")}"
  Family { parent, home }.define_all([
    ("items/skis", `{"name":"Skis","kind":"reusable","category":"ski"}`),
    ("templates/snow", `{"name":"Snow","when":"weather.snow"}`),
    ("templates/both", `{"name":"Both","includes":["basics","swim"]}`),
  ])

  created = parent.post("{home}/trips", fullest_trip)
  trip = "{home}/trips/{created.text_at("id")}"
  expect parent.put(trip, fullest_trip).status() == 200
  expect parent.patch(trip, fullest_trip).status() == 200

  // Sending this flag in a PATCH too keeps the access test from finishing.
  flag = `{"name":"Drive","start":"2027-03-01","people":["elsa"],"fields":{"by_car":true}}`
  expect parent.post("{home}/trips", flag).status() == 201

  // Nor can it guess a password.
  expect delete_account(sign_up("{name}_gone")).status() == 204
  customer
}

test "each route keeps households apart" with scenarios {
  set_time_limit(5m)
  access_test.run(with_server, set_up_with_every_field, [
    :shared_input("POST /invitations/accept", "code"),
  ])
}

// The access test leaves out some cases of the values that can be a number, a flag or a text.
test "only a parent can send each kind of value" with scenarios {
  with_server(() => {
    family = sportlov_family()
    trip = family.save(sportlov_trip)
    (mormor, _) = family.add_member("mormor", "helper")
    neighbor = sportlov_family("neighbor").parent

    for (field_type, value, quantity) in [
      (`"number"`, "2.5", "2.5"),
      (`"flag"`, "true", `"if trip.it then 1 else 2"`),
      (`"choice","options":["s"]`, `"s"`, `"if trip.it == 's' then 1 else 2"`),
    ] {
      field = `{"type":` + field_type + `,"default":` + value + "}"
      fields = `"fields":{"it":` + value + "}"
      outing = `{"name":"Outing","start":"2027-03-01","people":["elsa"],` + fields + "}"
      rules = `"rules":[{"item":"sled","quantity":` + quantity + "}]"
      for (method, path, body, accepted) in [
        ("PUT", "{family.home}/person-fields/it", field, 204),
        ("PUT", "{family.home}/trip-fields/it", field, 204),
        ("PUT", "{family.home}/people/it", `{"name":"It",` + fields + "}", 204),
        ("PUT", "{family.home}/templates/it", `{"name":"It",` + rules + "}", 204),
        ("POST", "{family.home}/trips", outing, 201),
        ("PATCH", copy trip, "\{{fields}\}", 200),
        ("PUT", copy trip, outing, 200),
      ] {
        pages = ["{family.home}/setup", "{family.home}/trips", copy trip]
        before = pages.map(page => family.parent.get(page).body)
        for (client, refused) in [(anonymous(), 401), (neighbor, 404), (mormor, 403)] {
          expect client.call(method, path, body).status() == refused
        }

        expect pages.map(page => family.parent.get(page).body) == before
        expect family.parent.call(method, path, body).status() == accepted
      }

      for path in ["templates/it", "person-fields/it"] {
        expect family.parent.delete("{family.home}/{path}").status() == 204
      }
    }
  })
}

test "no sequence of requests breaks a rule" (seed: request_search.Seed) with scenarios {
  set_time_limit(20m)
  request_search.run(with_server, seed, set_up_customer)
}
