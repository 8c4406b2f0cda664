// The language of quantities and conditions, such as `if person.age < 3 then 6 else 0`.
part formula_parser

import scan
import ./fraction { Fraction }
import ./problem { Problem }

// The limit on its length also limits how deeply the functions here recurse.
pub type Source = Text where 1 <= it.char_count() <= 200, "must have 1 to 200 characters"

pub type Value = number(Fraction) | flag(Bool) | choice(Text)

// A choice's type lists the options that it may be.
pub type Type = number | flag | choice(List<Text>)

pub type Formula =
  | literal(Value)
  | name(Text)
  | unary(Unary, Formula)
  | binary(Binary, Formula, Formula)
  | conditional(Formula, Formula, Formula)

pub type Unary = negate | invert | ceil | floor

pub type Binary =
  | either
  | both
  | equal
  | unequal
  | at_most
  | at_least
  | less
  | greater
  | add
  | subtract
  | multiply
  | divide
  | min
  | max

table describe(type_of: Type) -> Str {
  :number    => "a number"
  :flag      => "true or false"
  :choice(_) => "a choice"
}

// Fails unless this is a `wanted`, given the types of the names that it may use.
pub fn Formula.expect_type(self, wanted: Type, names: Map<Text, Type>) {
  _ = merge(wanted, @find_type(names))
}

fn Formula.find_type(self, names: Map<Text, Type>) -> Type {
  match self {
    :literal(:number(_)) => :number
    :literal(:flag(_)) => :flag
    :literal(:choice(option)) => :choice([option])
    :name(name) => names.get(name) else fail Problem { message: "there's no `{name}` here" }
    :unary(:invert, operand) => merge(:flag, operand.find_type(names))
    :unary(:negate | :ceil | :floor, operand) => merge(:number, operand.find_type(names))
    :binary(operator, left, right) =>
      binary_type(operator, left.find_type(names), right.find_type(names))
    :conditional(condition, if_true, if_false) => {
      condition.expect_type(:flag, names)
      merge(if_true.find_type(names), if_false.find_type(names))
    }
  }
}

fn binary_type(operator: Binary, left: Type, right: Type) -> Type {
  match operator {
    :either | :both => merge(merge(:flag, left), right)
    :add | :subtract | :multiply | :divide | :min | :max => merge(merge(:number, left), right)
    :at_most | :at_least | :less | :greater => {
      _ = merge(merge(:number, left), right)
      :flag
    }
    :equal | :unequal => {
      _ = merge(left, right)

      // A misspelled option would make the condition false forever, and leave something at home.
      if left is :choice(ours) and right is :choice(theirs) and not ours.any(it => theirs.has(it)) {
        fail Problem { message: "'{ours.join("' or '")}' is never '{theirs.join("' or '")}'" }
      }

      :flag
    }
  }
}

// Returns the type that covers both.
fn merge(wanted: Type, found: Type) -> Type {
  if wanted is :choice(ours) and found is :choice(theirs) { return :choice(ours + theirs) }
  if wanted != found {
    fail Problem { message: "expected {describe(wanted)}, but found {describe(found)}" }
  }

  wanted
}

// These two are for a formula that has passed `expect_type`, for the names that `look_up` knows.
pub fn Formula.number(self, look_up: fn(Str) -> Value fails Problem) -> Fraction fails Problem {
  :number(number) = @evaluate(look_up) else panic("the formula was checked to be a number")
  number
}

pub fn Formula.is_true(self, look_up: fn(Str) -> Value fails Problem) -> Bool fails Problem {
  :flag(flag) = @evaluate(look_up) else panic("the formula was checked to be a flag")
  flag
}

// `and`, `or` and `if` skip the side that they don't need, so they can guard a division.
fn Formula.evaluate(self, look_up: fn(Str) -> Value fails Problem) -> Value fails Problem {
  match self {
    :literal(value) => value
    :name(name) => look_up(name)
    :unary(:invert, operand) => :flag(not operand.is_true(look_up))
    :unary(:negate, operand) => :number(operand.number(look_up).negated())
    :unary(:ceil, operand) => :number(operand.number(look_up).ceil())
    :unary(:floor, operand) => :number(operand.number(look_up).floor())
    :binary(:either, left, right) => :flag(left.is_true(look_up) or right.is_true(look_up))
    :binary(:both, left, right) => :flag(left.is_true(look_up) and right.is_true(look_up))
    :binary(:equal, left, right) => :flag(left.evaluate(look_up) == right.evaluate(look_up))
    :binary(:unequal, left, right) => :flag(left.evaluate(look_up) != right.evaluate(look_up))
    :binary(operator, left, right) =>
      calculate(operator, left.number(look_up), right.number(look_up))
    :conditional(condition, if_true, if_false) => if condition.is_true(look_up) {
      if_true.evaluate(look_up)
    } else {
      if_false.evaluate(look_up)
    }
  }
}

fn calculate(operator: Binary, left: Fraction, right: Fraction) -> Value {
  match operator {
    :less => :flag(left.is_less(right))
    :greater => :flag(right.is_less(left))
    :at_most => :flag(not right.is_less(left))
    :at_least => :flag(not left.is_less(right))
    :add => :number(left.plus(right))
    :subtract => :number(left.plus(right.negated()))
    :multiply => :number(left.times(right))
    :divide => :number(left.over(right))
    :min => :number(if left.is_less(right) { left } else { right })
    :max => :number(if left.is_less(right) { right } else { left })
    :either | :both | :equal | :unequal => panic("`evaluate` handles these")
  }
}
