fn names() -> Map<Text, Type> {
  Map.of_pairs([
    ("days", Type.number),
    ("person.swims", Type.flag),
    ("trip.place", Type.choice(["cabin", "hotel"])),
  ])
}

fn look_up(name: Str) -> Value {
  match name {
    "days" => :number(Fraction(7))
    "person.swims" => :flag(true)
    else => :choice("cabin")
  }
}

fn checked(source: Str, wanted: Type) -> Formula {
  formula = parse(Source.of(copy source) else panic("too long"))
  formula.expect_type(wanted, names())
  formula
}

fn number(source: Str) -> Fraction { checked(source, :number).number(look_up) }

fn holds(source: Str) -> Bool { checked(source, :flag).is_true(look_up) }

fn refusal(source: Str) -> Text {
  _ = number(source) catch problem { return problem.message }
  "accepted"
}

test "arithmetic has the usual precedence, and is exact" {
  expect number("1 + 2 * days") == Fraction(15) and number("(1 + 2) * days") == Fraction(21)
  expect number("days - 2 - 1") == Fraction(4) and number("days / 2 / 2") == Fraction(7, 4)
  expect number("-days + 0.25") == Fraction(-27, 4) and number("1 / 3 * 3") == Fraction(1)
  expect number("ceil(days / 2) * 10 + floor(days / 2)") == Fraction(43)
  expect number("min(days, 3) * 10 + max(days, 3)") == Fraction(37)
}

test "comparisons are right below, at and above their bound" {
  for (operator, expected) in [
    ("<", [true, false, false]),
    ("<=", [true, true, false]),
    ("==", [false, true, false]),
    ("!=", [true, false, true]),
    (">=", [false, true, true]),
    (">", [false, false, true]),
  ] {
    expect ["6.9", "7.0", "7.1"].map(left => holds("{left} {operator} days")) == expected
  }
}

test "conditions combine flags and choices" {
  expect holds("person.swims and trip.place == 'cabin'") and not holds("trip.place == 'hotel'")
  expect holds("true or true and false") and holds("not days < 3 and not false")
  expect number("if days < 3 then 1 else if days < 10 then 2 else 3") == Fraction(2)
}

test "the side that isn't needed isn't worked out" {
  expect number("if days == 7 then 0 else 1 / (days - 7)") == Fraction(0)
  expect holds("days == 7 or 1 / (days - 7) > 1") and not holds("days != 7 and 1 / (days - 7) > 1")
}

test "a mistake is explained" {
  expect refusal("dayz") == "there's no `dayz` here"
  expect refusal("days > 1") == "expected a number, but found true or false"
  expect refusal("if days then 1 else 2") == "expected true or false, but found a number"
  expect refusal("if trip.place == 'cabbin' then 1 else 2")
    == "'cabin' or 'hotel' is never 'cabbin'"
  expect refusal("days +") == "expected a number or a name, at column 7"
  expect refusal("if true then 1") == "expected `else`, at column 15"
  expect refusal("1 / (days - 7)") == "it divides by zero"
  expect refusal("0,5") != "accepted" and refusal("9".repeat(30)).starts_with("too many digits")
  expect refusal("(".repeat(200)).starts_with("expected a number")
}

const tokens: [Str] = [
  "days", "person.swims", "trip.place", "'cabin'", "0", "999999999", "0.5", "+", "-", "*", "/", "<",
  "==", "and", "or", "not", "if", "then", "else", "(", ")", "min(", "ceil(", ",", "'", "å",
]

test "no formula that passes the check panics" (picks: [u8; 9]) {
  for size in 1..=picks.size {
    _ = refusal(picks[..size].map(pick => tokens[pick % tokens.size]).join(" "))
  }
}
