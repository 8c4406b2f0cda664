// A template is a list of rules, each of which says how many of an item to bring, and when.
import json { Json }
import ./fields { Fields, Number }
import ./formula { Formula, Source }
import ./names { Key, Name }

pub type Per = person | day | activity

// In JSON this is 2 or "nights + 1".
pub type Amount = number(Number) | formula(Source)
pub Amount is Json { tag = :untagged }

pub data Rule {
  item: Key,
  quantity: Amount = :number(1),
  per: Set<Per> = Set(),
  when: Source? = none,
  note: Name? = none,
}

// `when` is a condition on each of its rules.
pub data Template is Json {
  name: Name,
  when: Source? = none,
  includes: Set<Key> = Set(),
  rules: List<Rule> = [],
}

pub fn Amount.source(self) -> Source {
  match self {
    :number(number) => number.text().without_trailing_zeros()
    :formula(source) => source
  }
}

// The conditions that all have to hold for one of this template's rules to apply.
pub fn Template.conditions(self, rule: Rule) -> List<Source> {
  [@when, rule.when].filter_map(condition => condition)
}

// The types of the names that a household's formulas can use, by what their rule is `per`.
pub type Vocabulary { by_per: Map<(Bool, Bool), Map<Text, formula.Type>> }

pub fn Vocabulary.new(person_fields: Fields, trip_fields: Fields) -> Vocabulary {
  var by_per = Map<(Bool, Bool), Map<Text, formula.Type>>()
  for (per_person, per_activity) in [(false, false), (false, true), (true, false), (true, true)] {
    var names = Map<Text, formula.Type>()
    for name in ["days", "nights", "people", "weather.low", "weather.high"] {
      names[name] = :number
    }

    for name in ["weather.rain", "weather.snow"] { names[name] = :flag }
    for name, field in trip_fields { names["trip.{name}"] = field.formula_type() }
    if per_activity { names["hours"] = :number }
    if per_person {
      for name, field in person_fields { names["person.{name}"] = field.formula_type() }
    }

    by_per[(per_person, per_activity)] = names
  }

  Vocabulary { by_per }
}

pub fn Template.check_formulas(self, rule: Rule, vocabulary: Vocabulary) {
  names = vocabulary.by_per.get((rule.per.has(:person), rule.per.has(:activity)))
    else panic("a vocabulary has all four")
  check_formula(rule.quantity.source(), :number, names)
  for condition in @conditions(rule) { check_formula(condition, :flag, names) }
}

fn check_formula(source: Source, wanted: formula.Type, names: Map<Text, formula.Type>) {
  formula.parse(source).expect_type(wanted, names) catch e { fail e.at("in `{source}`") }
}
