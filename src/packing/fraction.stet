// Exact arithmetic for formulas. With floats, ten days of 0.1 tubes could round up to two tubes.
import ./problem { Problem }

// Small enough that the sum of two products fits in an Int.
const max_term = 1_000_000_000

type Numerator = Int where -max_term <= it <= max_term
pub type Denominator = Int where 1 <= it <= max_term

// Always in lowest terms, so `==` compares values.
pub type Fraction { pub readonly numerator: Numerator, pub readonly denominator: Denominator }
pub Fraction is Equal

pub fn Fraction.new(numerator: Int, denominator: Int = 1) -> Fraction {
  require numerator > Int.min_value(), denominator > Int.min_value()
  claim if succeeds {
    result.numerator * denominator == numerator * result.denominator
  }

  if denominator == 0 { fail Problem { message: "it divides by zero" } }

  divisor = numerator.gcd(denominator) * denominator.sign()
  Fraction {
    numerator: Numerator.of(numerator / divisor) else fail out_of_range(),
    denominator: Denominator.of(denominator / divisor) else fail out_of_range(),
  }
}

fn out_of_range() -> Problem {
  Problem { message: "a number is too large, or too fine a fraction, to work with exactly" }
}

pub fn Fraction.plus(self, other: Fraction) -> Fraction {
  Fraction(
    @numerator * other.denominator + other.numerator * @denominator,
    @denominator * other.denominator,
  )
}

pub fn Fraction.negated(self) -> Fraction { Fraction { ..self, numerator: -@numerator } }

pub fn Fraction.times(self, other: Fraction) -> Fraction {
  Fraction(@numerator * other.numerator, @denominator * other.denominator)
}

pub fn Fraction.over(self, other: Fraction) -> Fraction {
  Fraction(@numerator * other.denominator, @denominator * other.numerator)
}

pub fn Fraction.is_less(self, other: Fraction) -> Bool {
  @numerator * other.denominator < other.numerator * @denominator
}

pub fn Fraction.ceil(self) -> Fraction { Fraction(@numerator.ceil_div(@denominator)) }

pub fn Fraction.floor(self) -> Fraction { Fraction(@numerator.floor_div(@denominator)) }

// Returns the least denominator in which all of these can be written.
pub fn common_denominator(fractions: [Fraction]) -> Denominator {
  claim if succeeds {
    every fraction in fractions { result % fraction.denominator == 0 }
  }

  var common: Denominator = 1
  for fraction in fractions {
    multiple = common / common.gcd(fraction.denominator) * fraction.denominator
    common = Denominator.of(multiple) else fail out_of_range()
  }

  common
}

// Reads "3" or "1/2" as a number of parts, unless it isn't a whole number of them.
spec fn parts_in_term(term: [u8], unit: Int) -> Int? {
  slash = term.find_where(byte => byte == '/') else return (try parsed_int(term)) * unit
  (top, bottom) = (try parsed_int(term[..slash]), try parsed_int(term[slash + 1..]))
  if bottom > 0 and (top * unit) % bottom == 0 { top * unit / bottom } else { none }
}

// The same for "3 1/2" too.
pub spec fn parts_in(text: [u8], unit: Int) -> Int? {
  space = text.find_where(byte => byte == ' ') else return parts_in_term(text, unit)
  (try parts_in_term(text[..space], unit)) + (try parts_in_term(text[space + 1..], unit))
}

// Writes `parts / unit` as a recipe would: "3", "1/2" or "3 1/2".
pub fn mixed_number(parts: Int, unit: Denominator) -> Text {
  require parts >= 0
  claim parts_in(result.bytes, unit) == parts

  (whole, rest) = (parts / unit, parts % unit)
  if rest == 0 { return "{whole}" }

  divisor = rest.gcd(unit)
  fraction = "{rest / divisor}/{unit / divisor}"
  prove parts_in_term(fraction.bytes, unit) == rest
  if whole == 0 { fraction } else { "{whole} {fraction}" }
}
