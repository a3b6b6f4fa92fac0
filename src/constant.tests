fn whole(number: Int) -> Constant { Constant.from_int(number) }
fn ratio(top: Int, bottom: Int) -> Constant { whole(top).times(whole(bottom).reciprocal()) }

test "arithmetic on fractions is exact" {
  expect ratio(1, 10).plus(ratio(2, 10)) == ratio(3, 10)
  expect ratio(9, 4).power(ratio(-1, 2)) == ratio(2, 3)
  expect ratio(1, 2).plus(ratio(1, 2).negated()).negated() == whole(0)
  expect whole(0).sine() == whole(0) and whole(0).cosine() == whole(1)
}

test "an irrational number is rounded, and stays so even if it looks whole" {
  root = whole(2).power(ratio(1, 2))
  expect root.exact is none and root.to_float() == 2.0.sqrt()

  difference = root.plus(root.negated())
  expect difference.to_float() == 0.0 and not difference.is_exactly(0)
  expect root.times(whole(0)) == whole(0)
  expect whole(1).sine().to_float() == 1.0.sin() and whole(1).cosine().to_float() == 1.0.cos()
}

test "a fraction that's too long to keep is rounded" {
  near_e = ratio(1_000_001, 1_000_000).power(whole(1_000_000))
  expect near_e.exact is none and near_e.to_float().is_near(2.7182804693, 1e-9)
}

test "a sum or a product is exact up to 65,536 bits, and rounded beyond" {
  tiny = whole(2).power(whole(-65_534))
  expect tiny.times(ratio(1, 2)).exact is not none and tiny.times(ratio(1, 4)).exact is none
  expect tiny.plus(whole(3)).exact is not none and tiny.plus(whole(4)).exact is none
  expect tiny.plus(whole(4)).to_float() == 4.0
}

test "a fraction beyond the range of floats is still exact" {
  huge = whole(10).power(whole(400))
  expect huge.times(whole(10).power(whole(-399))) == whole(10)
  expect huge.to_float() fails Undefined.too_large
  expect huge.power(ratio(-1, 3)) fails Undefined.too_large
}

test "what has no value is refused" {
  expect whole(0).reciprocal() fails Undefined.division_by_zero
  expect whole(0).power(whole(-2)) fails Undefined.division_by_zero
  expect whole(-4).power(ratio(1, 2)) fails Undefined.not_real
  expect whole(10).power(whole(1_000_000_000_000)) fails Undefined.too_large
}

test "a rounded constant's fraction is its float" (value: F64) {
  if value.is_finite() {
    expect Constant.rounded(value).to_fraction().to_float() == value
  }

  expect Constant.rounded(-0.375).to_fraction() == ratio(-3, 8).to_fraction()
}
