fn refusal(setup_json: Str) -> Text {
  setup = json.decode_strict<Setup>(setup_json) catch e { panic("{e}") }
  setup.check() catch problem { return problem.message }
  "accepted"
}

test "a field's options and default have to suit its type" {
  expect refusal(`{"trip_fields":{"place":{"type":"choice"}}}`).contains("needs options")
  expect refusal(`{"trip_fields":{"far":{"type":"flag","options":["a"]}}}`)
    .contains("needs options")
  expect refusal(`{"trip_fields":{"place":{"type":"choice","options":["a","b"],"default":"c"}}}`)
    == "trip field `place`: the default has to be one of a, b"
}

test "removing a field removes everyone's value for it" {
  var setup = json.decode<Setup>(
    `{"person_fields":{"age":{"type":"number"}},"people":{"elsa":{"name":"Elsa","fields":{"age":5}}}}`
  )

  expect setup.remove_person_field("age") and not setup.remove_person_field("age")
  setup.check()
}

test "only a known person owns things, and never shared ones" {
  setup = `
    {
      "people": {"elsa": {"name": "Elsa"}},
      "items": {"boots": {"name": "Boots", "kind": "reusable", "owned_by": {"elsa":1}}}
    }
    `
  expect refusal(setup) == "accepted"
  expect refusal(setup.replace(`"elsa":1`, `"elza":1`)) == "item `boots`: there's no person `elza`"
  expect refusal(setup.replace("reusable", "shared")).contains("shared")

  var without_elsa = json.decode<Setup>(setup)
  expect without_elsa.remove_person("elsa")
  without_elsa.check()
}

fn template_refusal(template: Str) -> Text {
  setup = `
    {
      "person_fields": {"age": {"type": "number"}},
      "items": {"hat": {"name": "Hat", "kind": "reusable"}},
      "templates": {"sun": {"name": "Sun", TEMPLATE}}
    }
    `
  refusal(setup.replace("TEMPLATE", template))
}

test "a rule can only use the names that its `per` gives it" {
  expect template_refusal(`"rules":[{"item":"hat","when":"person.age < 3"}]`)
    == "template `sun`: rule 1: in `person.age < 3`: there's no `person.age` here"
  expect template_refusal(`"rules":[{"item":"hat","per":["person"],"when":"person.age < 3"}]`)
    == "accepted"
  expect template_refusal(`"rules":[{"item":"hat","per":["day"],"quantity":"hours"}]`) != "accepted"
  expect template_refusal(`"rules":[{"item":"hat","per":["activity"],"quantity":"hours"}]`)
    == "accepted"
  expect template_refusal(`"when":"person.age < 3","rules":[{"item":"hat"}]`) != "accepted"
}

test "a template can only name what exists" {
  expect template_refusal(`"rules":[{"item":"cap"}]`).ends_with("there's no item `cap`")
  expect template_refusal(`"includes":["rain"]`).ends_with("there's no template `rain`")
  expect template_refusal(`"includes":["sun"],"when":"days > 1"`).contains("can't have both")
}

test "each included template comes once, even in a cycle" {
  setup = json.decode<Setup>(`
    {"templates": {
      "a": {"name": "A", "includes": ["b", "c"]},
      "b": {"name": "B", "includes": ["c"]},
      "c": {"name": "C", "includes": ["a"]},
      "d": {"name": "D"}
    }}
    `)
  expect setup.with_includes(Set.of(["b"])).keys() == ["b", "c", "a"]
}
