type Small = Int where -100 <= it <= 100
type Divisor = Int where 1 <= it <= 100

test "tenths add up exactly" {
  var total = Fraction(0)
  for _ in 0..10 { total = total.plus(Fraction(1, 10)) }
  expect total == Fraction(1)
}

test "each operation is undone by its opposite" (a: Small, b: Divisor, c: Small, d: Divisor) {
  (x, y) = (Fraction(a, b), Fraction(c, d))
  expect x.plus(y).plus(y.negated()) == x
  if c != 0 { expect x.times(y).over(y) == x }
  expect x.is_less(x.plus(y)) == (c > 0)
}

test "rounding goes the same way on both sides of zero" {
  expect Fraction(7, 2).ceil() == Fraction(4) and Fraction(7, 2).floor() == Fraction(3)
  expect Fraction(7, -2).ceil() == Fraction(-3) and Fraction(7, -2).floor() == Fraction(-4)
  expect Fraction(3).ceil() == Fraction(3)
}

test "what can't be worked out exactly is refused" {
  expect Fraction(1).over(Fraction(0)) fails Problem { message: "it divides by zero" }
  expect Fraction(max_term).plus(Fraction(1)) fails Problem { .. }
  expect Fraction(1, max_term).over(Fraction(3)) fails Problem { .. }
  expect common_denominator([Fraction(1, max_term), Fraction(1, 3)]) fails Problem { .. }
}

expect common_denominator([Fraction(1, 4), Fraction(5, 6), Fraction(2)]) == 12
expect [0, 2, 4, 14].map(parts => mixed_number(parts, 4)) == ["0", "1/2", "1", "3 1/2"]
