// The numbers in a model, which stay exact for as long as they can.
import big
import ./fraction { Fraction }
import ./rational { Rational }

// A constant with more bits than this, or about 20,000 digits, is rounded. Otherwise a few
// characters, such as 1.0001^1e12, could ask for more memory than there is.
const max_exact_bits = 1 << 16

pub type Constant {
  pub readonly exact: Fraction?,  // This is none if the constant had to be rounded.
  float_bits: u64,  // The nearest float is kept as bits, since a key can't be a float.
}
  claim if @exact is some(value) { @float_bits == value.to_float().bits() }

// Operations are shared by comparing them, so it mustn't matter how a constant was worked out.
pub proof fn equal_values_are_equal_constants(a: Constant, b: Constant) {
  claim if a.exact is some(x) and b.exact is some(y) { (a == b) == x.equals(y.top(), y.bottom()) }

  if a.exact is some(x) and b.exact is some(y) { fraction.equal_values_are_equal_fractions(x, y) }
}

pub spec fn Constant.is_exact(self) -> Bool { @exact is not none }

// This means nothing for a rounded constant.
pub spec fn Constant.value(self) -> Rational {
  if @exact is some(exact) { exact.value() } else { rational.whole(0) }
}

pub spec fn Constant.equals(self, value: Rational) -> Bool { @is_exact() and @value() == value }

pub table Undefined | message: Str {
  division_by_zero  | "this divides by zero"
  not_real          | "this isn't a real number"
  too_large         | "this number is too large"
}

fn Constant.exactly(take value: Fraction) -> Constant {
  float_bits = value.to_float().bits()
  Constant { exact: value, float_bits }
}

pub fn Constant.from_int(number: Int) -> Constant {
  claim result.equals(rational.whole(number))

  Constant.exactly(Fraction.from_int(number))
}

pub fn one_half() -> Constant {
  claim result.is_exact() and result.value().equals(1, 2)

  Constant.exactly(Fraction.from_int(2).reciprocal() else panic("2 isn't 0"))
}

pub fn Constant.from_fraction(take value: Fraction) -> Constant {
  claim if succeeds and result.is_exact() { result.value() == value.value() }

  if value.bit_length() > max_exact_bits { return Constant.rounded(value.to_float()) }
  Constant.exactly(value)
}

// Returns mantissa * 10^exponent. Either factor may be too long to keep when their product isn't.
pub fn Constant.from_decimal(mantissa: big.Integer, exponent: big.Integer) -> Constant {
  if mantissa.is_zero() { return Constant.from_int(0) }
  digits = Fraction.whole(mantissa)
  max_bits = max_exact_bits + digits.bit_length()
  if Fraction.from_int(10).power(Fraction.whole(exponent), max_bits) is some(scale) {
    return Constant.from_fraction(digits.times(scale))
  }

  // The scale outweighs the digits by far more than the range of floats.
  if exponent.negative { Constant.rounded(0.0) } else { fail Undefined.too_large }
}

pub fn Constant.rounded(value: F64) -> Constant {
  claim if succeeds { result.exact is none }

  if value.is_nan() { fail Undefined.not_real }
  if not value.is_finite() { fail Undefined.too_large }
  Constant { exact: none, float_bits: value.bits() }
}

// Fails for an exact constant that's too large for a float.
pub fn Constant.to_float(self) -> F64 {
  value = F64.from_bits(@float_bits)
  if not value.is_finite() { fail Undefined.too_large }
  value
}

// A rounded constant gives the exact value of its float.
pub fn Constant.to_fraction(self) -> Fraction {
  if @exact is some(value) { return value }
  (mantissa, exponent) = F64.from_bits(@float_bits).frexp()
  digits = big.Integer.from_float(mantissa.ldexp(53)) else panic("a rounded constant is finite")
  scale = exact_power(Fraction.from_int(2), Fraction.from_int(exponent - 53))
  Fraction.whole(digits).times(scale else panic("a float's exponent is small"))
}

// A rounded constant is never known to be any particular number.
pub fn Constant.is_exactly(self, number: Int) -> Bool {
  claim result == @equals(rational.whole(number))

  @exact is some(value) and value.is_whole() and value.numerator.to_int() == number
}

pub fn Constant.is_negative(self) -> Bool {
  if @exact is some(value) { value.sign() < 0 } else { F64.from_bits(@float_bits) < 0.0 }
}

pub fn Constant.is_positive(self) -> Bool { @negated().is_negative() }

pub fn Constant.negated(self) -> Constant {
  claim result.is_exact() == @is_exact()
  claim if @is_exact() { result.value() == @value().negated() }
  claim result.is_exactly(0) == @is_exactly(0)

  if @exact is some(value) { return Constant.exactly(value.negated()) }
  Constant { exact: none, float_bits: (-F64.from_bits(@float_bits)).bits() }
}

pub fn Constant.abs(self) -> Constant {
  if @is_negative() { @negated() } else { self }
}

pub fn Constant.plus(self, other: Constant) -> Constant {
  // Rounding is never forgotten.
  claim if succeeds and result.exact is not none { @exact is not none and other.exact is not none }
  claim if succeeds and result.is_exact() { result.value() == @value().plus(other.value()) }

  if @exact is some(a) and other.exact is some(b) { return Constant.from_fraction(a.plus(b)) }
  Constant.rounded(@to_float() + other.to_float())
}

pub fn Constant.times(self, other: Constant) -> Constant {
  // Rounding is never forgotten, unless it's multiplied by 0.
  claim if succeeds and result.exact is not none {
    (@exact is not none and other.exact is not none) or @is_exactly(0) or other.is_exactly(0)
  }

  claim if succeeds and result.is_exact() { result.value() == @value().times(other.value()) }
  claim if succeeds {
    result.is_exactly(0) == (@is_exactly(0) or other.is_exactly(0))
  }

  proof rational.product_is_zero(@value(), other.value())
  if @exact is some(a) and other.exact is some(b) { return Constant.from_fraction(a.times(b)) }
  if @is_exactly(0) or other.is_exactly(0) { return Constant.from_int(0) }
  Constant.rounded(@to_float() * other.to_float())
}

pub fn Constant.reciprocal(self) -> Constant {
  claim if succeeds { not result.is_exactly(0) }
  claim if succeeds and result.is_exact() {
    @is_exact() and @value().top != 0 and result.value() == @value().reciprocal()
  }

  value = @exact else return Constant.rounded(1.0 / @to_float())
  Constant.from_fraction(value.reciprocal() else fail Undefined.division_by_zero)
}

pub fn Constant.power(self, exponent: Constant) -> Constant {
  claim if succeeds and result.is_exact() { @is_exact() and exponent.is_exact() }
  claim if succeeds and result.is_exact() and exponent.value().bottom == 1 {
    result.value() == @value().signed_power(exponent.value().top)
  }

  if @is_exactly(0) and exponent.is_negative() { fail Undefined.division_by_zero }
  if @exact is some(base) and exponent.exact is some(count) {
    if exact_power(base, count) is some(value) { return Constant.from_fraction(value) }
  }

  Constant.rounded(@to_float().pow(exponent.to_float()))
}

// Returns none if the power isn't a fraction, or is too long to keep.
pub fn exact_power(base: Fraction, exponent: Fraction) -> Fraction? {
  base.power(exponent, max_exact_bits)
}

pub fn Constant.sine(self) -> Constant {
  claim if succeeds and result.is_exact() {
    @equals(rational.whole(0)) and result.equals(rational.whole(0))
  }

  if @is_exactly(0) { self } else { Constant.rounded(@to_float().sin_full_range()) }
}

pub fn Constant.cosine(self) -> Constant {
  claim if succeeds and result.is_exact() {
    @equals(rational.whole(0)) and result.equals(rational.whole(1))
  }

  if @is_exactly(0) { Constant.from_int(1) } else { Constant.rounded(@to_float().cos_full_range()) }
}

pub fn Constant.exponential(self) -> Constant {
  claim if succeeds and result.is_exact() {
    @equals(rational.whole(0)) and result.equals(rational.whole(1))
  }

  if @is_exactly(0) { Constant.from_int(1) } else { Constant.rounded(@to_float().exp()) }
}

pub fn Constant.logarithm(self) -> Constant {
  claim if succeeds and result.is_exact() {
    @equals(rational.whole(1)) and result.equals(rational.whole(0))
  }

  if not @is_positive() { fail Undefined.not_real }
  if @is_exactly(1) { Constant.from_int(0) } else { Constant.rounded(@to_float().ln()) }
}

// Says whether the constant's size is between 2^-bits and 2^bits.
pub fn Constant.is_within_bits(self, bits: Int) -> Bool {
  1.0.ldexp(-bits) <= F64.from_bits(@float_bits).abs() <= 1.0.ldexp(bits)
}
