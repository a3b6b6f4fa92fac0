type Small = Int where -60 <= it <= 60
type Positive = Int where 1 <= it <= 60
type Degree = Int where 2 <= it <= 9

fn ratio(top: Int, bottom: Int) -> Fraction {
  inverse = Fraction.from_int(bottom).reciprocal() else panic("a test divided by 0")
  Fraction.from_int(top).times(inverse)
}

fn raised(base: Fraction, exponent: Fraction) -> Fraction? { base.power(exponent, 1000) }

test "a fraction is printed in lowest terms, with its sign in front" {
  expect "{ratio(6, -4)}" == "-3/2"
  expect "{ratio(-8, -4)}" == "2"
  expect "{ratio(0, -7)}" == "0"
  expect "{ratio(1, 6).plus(ratio(1, 3))}" == "1/2"
}

test "equal values are equal fractions" (top: Small, bottom: Positive, factor: Positive) {
  expect ratio(top * factor, bottom * factor) == ratio(top, bottom)
  expect ratio(top, bottom).plus(ratio(top, bottom).negated()) == ratio(0, 1)
}

test "a power is exact, or else it's none" {
  expect raised(ratio(-2, 3), ratio(3, 1)) == ratio(-8, 27)
  expect raised(ratio(4, 9), ratio(-3, 2)) == ratio(27, 8)
  expect raised(ratio(0, 1), ratio(0, 1)) == ratio(1, 1)
  expect raised(ratio(0, 1), ratio(1, 2)) == ratio(0, 1)
  expect raised(ratio(2, 1), ratio(1, 2)) is none
  expect raised(ratio(4, 3), ratio(1, 2)) is none
  expect raised(ratio(-8, 1), ratio(1, 3)) is none
  expect raised(ratio(0, 1), ratio(-1, 1)) is none
}

test "a huge exponent or degree doesn't make a huge number" {
  huge = 1_000_000_000_000_001
  expect raised(ratio(2, 1), ratio(huge, 1)) is none
  expect raised(ratio(2, 1), ratio(1, huge)) is none
  expect raised(ratio(-1, 1), ratio(huge, 1)) == ratio(-1, 1)
  expect raised(ratio(-1, 1), ratio(huge + 1, 1)) == ratio(1, 1)
}

test "a root undoes a power, and its neighbor has none" (
  top: Positive,
  bottom: Positive,
  degree: Degree,
) {
  power = ratio(top.pow(degree), bottom.pow(degree))
  expect raised(ratio(top, bottom), ratio(degree, 1)) == power
  expect raised(power, ratio(1, degree)) == ratio(top, bottom)
  expect raised(ratio(top.pow(degree) + 1, 1), ratio(1, degree)) is none
}

test "a fraction converts to the nearest float" {
  expect ratio(1, 10).to_float() == 0.1
  expect Fraction.whole(Integer.from_int(-10).pow(401)).to_float() == -F64.infinity()
}
