// The fields that parents define for people and for trips, such as an age or a kind of lodging.
import json { Json }
import ./formula
import ./fraction { Fraction }
import ./names { FieldName, Key }
import ./problem { Problem }

pub type Number = Decimal(2) where -1_000_000 <= it <= 1_000_000

pub fn exact(number: Number) -> Fraction { Fraction(number.units, 100) }

pub type FieldValue = number(Number) | flag(Bool) | choice(Key)
pub FieldValue is Json { tag = :untagged }

pub type FieldType = number | flag | choice
pub type Options = List<Key> where it.size <= 20, "can have at most 20 options"

// Without a default, a value has to be given wherever a rule reads the field.
pub data Field { field_type: FieldType, options: Options = [], default: FieldValue? = none }
pub Field is Json { field_type as "type" }

pub type Fields = Map<FieldName, Field>
pub type FieldValues = Map<FieldName, FieldValue>

pub fn Field.check(self) {
  if (@field_type == :choice) == @options.is_empty() {
    fail Problem { message: "a choice needs options, and no other field can have them" }
  }

  if @default is some(value) and not @accepts(value) {
    fail Problem { message: "the default has to be {@describe()}" }
  }
}

fn Field.accepts(self, value: FieldValue) -> Bool {
  match value {
    :number(_) => @field_type == :number
    :flag(_) => @field_type == :flag
    :choice(option) => @options.has(option)
  }
}

fn Field.describe(self) -> Text {
  match @field_type {
    :number => "a number"
    :flag => "true or false"
    :choice => "one of {@options.join(", ")}"
  }
}

pub fn Field.formula_type(self) -> formula.Type {
  match @field_type {
    :number => :number
    :flag => :flag
    :choice => :choice(@options.map(option => "{option}"))
  }
}

pub fn check_values(values: FieldValues, fields: Fields) {
  for name, value in values {
    field = fields.get(name) else fail Problem { message: "there's no field `{name}`" }
    if not field.accepts(value) {
      fail Problem { message: "`{name}` has to be {field.describe()}" }
    }
  }
}

// Returns what formulas see, by names such as "person.age". A field with no value is left out.
pub fn formula_values(
  subject: Str,
  values: FieldValues,
  fields: Fields,
) -> Map<Text, formula.Value> {
  var known = Map<Text, formula.Value>()
  for name, field in fields {
    value = values.get(name) else field.default else continue
    known["{subject}.{name}"] = match value {
      :number(number) => :number(exact(number))
      :flag(flag) => :flag(flag)
      :choice(option) => :choice(option)
    }
  }

  known
}
