// Reads a formula by recursive descent. The functions go from the loosest operator to the tightest.
part of formula

const word_letters = ascii_set_where(c => c is 'a'..='z' | 'A'..='Z' | '0'..='9' | '_' | '.')
const digits = ascii_set("0123456789")

pub fn parse(source: Source) -> Formula {
  var input = scan.new(source)
  parse_all(edit input) catch scan.ParseError(e) {
    fail Problem { message: "{e.message}, at column {e.column}" }
  }
}

fn parse_all(edit input: scan.Scanner) -> Formula {
  formula = parse_formula(edit input)
  input.expect_end()
  formula
}

fn parse_formula(edit input: scan.Scanner) -> Formula {
  // allow(may-not-terminate): each level consumes a token, and a Source has at most 200 characters.
  if not input.eat_keyword("if", word_letters) { return parse_either(edit input) }

  condition = parse_formula(edit input)
  expect_keyword(edit input, "then")
  if_true = parse_formula(edit input)
  expect_keyword(edit input, "else")
  :conditional(condition, if_true, parse_formula(edit input))
}

fn expect_keyword(edit input: scan.Scanner, keyword: Str) {
  if not input.eat_keyword(keyword, word_letters) { fail input.error("expected `{keyword}`") }
}

fn parse_either(edit input: scan.Scanner) -> Formula {
  var left = parse_both(edit input)
  while input.eat_keyword("or", word_letters) {
    left = :binary(:either, left, parse_both(edit input))
  }

  left
}

fn parse_both(edit input: scan.Scanner) -> Formula {
  var left = parse_comparison(edit input)
  while input.eat_keyword("and", word_letters) {
    left = :binary(:both, left, parse_comparison(edit input))
  }

  left
}

// "<=" has to come before "<", which it begins with.
const comparisons: [(Str, Binary)] = [
  ("==", :equal),
  ("!=", :unequal),
  ("<=", :at_most),
  (">=", :at_least),
  ("<", :less),
  (">", :greater),
]

fn parse_comparison(edit input: scan.Scanner) -> Formula {
  if input.eat_keyword("not", word_letters) { return :unary(:invert, parse_comparison(edit input)) }

  left = parse_sum(edit input)
  operator = eat_operator(edit input, comparisons) else return left
  :binary(operator, left, parse_sum(edit input))
}

fn parse_sum(edit input: scan.Scanner) -> Formula {
  var left = parse_product(edit input)
  while eat_operator(edit input, [("+", :add), ("-", :subtract)]) is some(operator) {
    left = :binary(operator, left, parse_product(edit input))
  }

  left
}

fn parse_product(edit input: scan.Scanner) -> Formula {
  var left = parse_operand(edit input)
  while eat_operator(edit input, [("*", :multiply), ("/", :divide)]) is some(operator) {
    left = :binary(operator, left, parse_operand(edit input))
  }

  left
}

fn eat_operator(edit input: scan.Scanner, operators: [(Str, Binary)]) -> Binary? {
  for (symbol, operator) in operators {
    if input.eat_token(symbol) { return operator }
  }

  none
}

fn parse_operand(edit input: scan.Scanner) -> Formula {
  if input.eat_token("-") { return :unary(:negate, parse_operand(edit input)) }
  if input.skip_to_token() is some('(') { return parse_parenthesized(edit input) }
  if input.skip_to_token() is some('0'..='9') { return :literal(:number(parse_number(edit input))) }
  if input.eat_token("'") {
    option: Text = input.eat_until('\'')
    input.expect_token("'")
    return :literal(:choice(option))
  }

  word: Text = input.eat_word(word_letters)
  match word {
    "" => fail input.error("expected a number or a name")
    "if" => fail input.error("put this `if` in parentheses")
    "true" => :literal(:flag(true))
    "false" => :literal(:flag(false))
    "ceil" => :unary(:ceil, parse_parenthesized(edit input))
    "floor" => :unary(:floor, parse_parenthesized(edit input))
    "min" => parse_pair(edit input, :min)
    "max" => parse_pair(edit input, :max)
    else => :name(word)
  }
}

fn parse_parenthesized(edit input: scan.Scanner) -> Formula {
  input.expect_token("(")
  inner = parse_formula(edit input)
  input.expect_token(")")
  inner
}

fn parse_pair(edit input: scan.Scanner, operator: Binary) -> Formula {
  input.expect_token("(")
  left = parse_formula(edit input)
  input.expect_token(",")
  right = parse_formula(edit input)
  input.expect_token(")")
  :binary(operator, left, right)
}

fn parse_number(edit input: scan.Scanner) -> Fraction {
  whole: Text = input.eat_while(digits)
  places: Text = if input.eat(".") { input.eat_while(digits) } else { "" }
  numerator = "{whole}{places}".to_int() else fail input.error("too many digits")
  denominator = Int(10).checked_pow(places.size) else fail input.error("too many digits")
  Fraction(numerator, denominator)
}
