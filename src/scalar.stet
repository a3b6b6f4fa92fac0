// The two kinds of number that a routine runs on: floats, and fractions in the exact mode.
import ./constant { Constant }
import ./fraction { Fraction }
import ./obstacle { ObstacleKind }
import ./rational { Rational, whole }

pub trait Scalar: Copy + Owned {
  // The claims are only about numbers that are exact.
  spec is_exact() -> Bool
  spec exact_value(self) -> Rational

  of_int(number: Int) -> Self
    claim if Self.is_exact() { result.exact_value() == whole(number) }

  of_constant(value: Constant) -> Self fails ObstacleKind
    claim if Self.is_exact() { succeeds == value.is_exact() }
    claim if Self.is_exact() and succeeds { result.exact_value() == value.value() }

  add(self, other: Self) -> Self
    claim if Self.is_exact() {
      result.exact_value() == @exact_value().plus(other.exact_value())
    }

  subtract(self, other: Self) -> Self
    claim if Self.is_exact() {
      result.exact_value() == @exact_value().minus(other.exact_value())
    }

  multiply(self, other: Self) -> Self
    claim if Self.is_exact() {
      result.exact_value() == @exact_value().times(other.exact_value())
    }

  divide(self, divisor: Self) -> Self  // The caller has ruled out 0.
    claim if Self.is_exact() {
      result.exact_value().times(divisor.exact_value()) == @exact_value()
    }

  signum(self) -> Int

  has_overflowed(self) -> Bool
    claim if Self.is_exact() { not result }

  square_root(self) -> Self fails ObstacleKind

  raise(self, exponent: Constant) -> Self fails ObstacleKind
    claim if Self.is_exact() and succeeds { exponent.is_exact() }

  sine(self) -> Self fails ObstacleKind
  cosine(self) -> Self fails ObstacleKind
  exponential(self) -> Self fails ObstacleKind
  logarithm(self) -> Self fails ObstacleKind
}

pub F64 is Scalar {
  spec fn is_exact() -> Bool { false }
  spec fn exact_value(self) -> Rational { whole(0) }

  fn of_int(number: Int) -> F64 { F64(number) }
  fn of_constant(value: Constant) -> F64 { to_float(value) }
  fn add(self, other: F64) -> F64 { self + other }
  fn subtract(self, other: F64) -> F64 { self - other }
  fn multiply(self, other: F64) -> F64 { self * other }
  fn divide(self, divisor: F64) -> F64 { self / divisor }

  fn signum(self) -> Int {
    if self > 0.0 { 1 } else if self < 0.0 { -1 } else { 0 }
  }

  fn has_overflowed(self) -> Bool { not @is_finite() }
  fn square_root(self) -> F64 { @sqrt() }
  fn raise(self, exponent: Constant) -> F64 { @pow(to_float(exponent)) }
  fn sine(self) -> F64 { @sin_full_range() }
  fn cosine(self) -> F64 { @cos_full_range() }
  fn exponential(self) -> F64 { @exp() }
  fn logarithm(self) -> F64 { @ln() }
}

pub fn to_float(value: Constant) -> F64 {
  value.to_float() catch constant.Undefined(_) { fail ObstacleKind.overflow }
}

pub Fraction is Scalar {
  spec fn is_exact() -> Bool { true }
  spec fn exact_value(self) -> Rational { @value() }

  fn of_int(number: Int) -> Fraction { Fraction.from_int(number) }
  fn of_constant(value: Constant) -> Fraction { to_fraction(value) }
  fn add(self, other: Fraction) -> Fraction { @plus(other) }
  fn subtract(self, other: Fraction) -> Fraction { @plus(other.negated()) }
  fn multiply(self, other: Fraction) -> Fraction { @times(other) }

  fn divide(self, divisor: Fraction) -> Fraction {
    inverse = divisor.reciprocal() else panic("a zero divisor is refused before it's used")
    proof rational.division_is_undone(@value(), divisor.value())
    @times(inverse)
  }

  fn signum(self) -> Int { @sign() }
  fn has_overflowed(self) -> Bool { false }
  fn square_root(self) -> Fraction { exact_power(self, constant.one_half()) }
  fn raise(self, exponent: Constant) -> Fraction { exact_power(self, exponent) }

  fn sine(self) -> Fraction { only_rational_value(self, at: 0, value: 0) }
  fn cosine(self) -> Fraction { only_rational_value(self, at: 0, value: 1) }
  fn exponential(self) -> Fraction { only_rational_value(self, at: 0, value: 1) }
  fn logarithm(self) -> Fraction { only_rational_value(self, at: 1, value: 0) }
}

// A sine, a cosine, an exponential or a logarithm is irrational at every fraction but one.
fn only_rational_value(argument: Fraction, at: Int, value: Int) -> Fraction {
  if argument != Fraction.from_int(at) { fail ObstacleKind.not_exact }
  Fraction.from_int(value)
}

fn to_fraction(value: Constant) -> Fraction {
  // A rounded constant never enters the exact mode.
  claim if value.exact is some(exact) { succeeds and result == exact } else { fails }

  value.exact else fail ObstacleKind.not_exact
}

fn exact_power(base: Fraction, exponent: Constant) -> Fraction {
  constant.exact_power(base, to_fraction(exponent)) else fail ObstacleKind.not_exact
}
