fn refusal(setup_json: Str) -> Text {
  setup = json.decode_strict<Setup>(setup_json) catch e { panic("{e}") }
  setup.check() catch problem { return problem.message }
  "accepted"
}

test "a field's options and default have to suit its type" {
  expect refusal(`{"trip_fields":{"place":{"type":"choice"}}}`).contains("needs options")
  expect refusal(`{"trip_fields":{"far":{"type":"flag","options":["a"]}}}`)
    .contains("needs options")
  expect refusal(`{"trip_fields":{"place":{"type":"choice","options":["a","b"],"default":"c"}}}`)
    == "trip field `place`: the default has to be one of a, b"
}

test "removing a field removes everyone's value for it" {
  var setup = json.decode<Setup>(
    `{"person_fields":{"age":{"type":"number"}},"people":{"elsa":{"name":"Elsa","fields":{"age":5}}}}`
  )

  expect setup.remove_person_field("age") and not setup.remove_person_field("age")
  setup.check()
}

test "only a known person owns things, and never shared ones" {
  setup = `
    {
      "people": {"elsa": {"name": "Elsa"}},
      "items": {"boots": {"name": "Boots", "kind": "reusable", "owned_by": {"elsa":1}}}
    }
    `
  expect refusal(setup) == "accepted"
  expect refusal(setup.replace(`"elsa":1`, `"elza":1`)) == "item `boots`: there's no person `elza`"
  expect refusal(setup.replace("reusable", "shared")).contains("shared")

  var without_elsa = json.decode<Setup>(setup)
  expect without_elsa.remove_person("elsa")
  without_elsa.check()
}
