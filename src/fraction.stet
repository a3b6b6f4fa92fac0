// Exact fractions of any size.
part proofs/fraction

import big { Integer, Nat }
import ./divisor { Canceled, cancel, gcd }
import ./rational { Rational }

// A fraction in lowest terms, so that `==` compares values.
pub type Fraction { pub readonly numerator: Integer, pub readonly denominator: Integer }
  claim @denominator.value() > 0 and gcd(@numerator.value(), @denominator.value()) == 1

pub proof fn equal_values_are_equal_fractions(a: Fraction, b: Fraction) {
  claim (a == b) == a.equals(b.top(), b.bottom())

  if a.equals(b.top(), b.bottom()) {
    divisor.lowest_terms_are_unique(a.top(), a.bottom(), b.top(), b.bottom())
    a.numerator.equals_by_value(b.numerator)
    a.denominator.equals_by_value(b.denominator)
  }
}

// Says that this fraction equals top / bottom, given that bottom isn't 0.
pub spec fn Fraction.equals(self, top: Int, bottom: Int) -> Bool {
  @top() * bottom == top * @bottom()
}

pub spec fn Fraction.top(self) -> Int { @numerator.value() }
pub spec fn Fraction.bottom(self) -> Int { @denominator.value() }

pub spec fn Fraction.value(self) -> Rational {
  opaque

  claim result.top == @top() and result.bottom == @bottom()

  value = rational.ratio(@top(), @bottom())
  proof divisor.lowest_terms_are_unique(value.top, value.bottom, @top(), @bottom())
  value
}

pub fn Fraction.whole(take number: Integer) -> Fraction {
  claim result.equals((old number).value(), 1)
  claim result.value() == rational.whole(number.value())

  Fraction { numerator: number, denominator: Integer.from_int(1) }
}

pub fn Fraction.from_int(number: Int) -> Fraction {
  claim result.equals(number, 1)
  claim result.value() == rational.whole(number)

  Fraction.whole(Integer.from_int(number))
}

// Cancels first, as `times` does, since a common divisor is far quicker to find for short numbers.
pub fn Fraction.plus(self, other: Fraction) -> Fraction {
  claim result.equals(@top() * other.bottom() + other.top() * @bottom(), @bottom() * other.bottom())
  claim result.value() == @value().plus(other.value()) by { is_sum(result, self, other) }

  bottoms = cancel(@denominator, other.denominator)
  top = @numerator.mul(bottoms.b).add(other.numerator.mul(bottoms.a))
  rest = cancel(top, bottoms.common)
  proof sum_is_in_lowest_terms(self, other, bottoms, rest)
  Fraction { numerator: rest.a, denominator: rest.b.mul(bottoms.a.mul(bottoms.b)) }
}

pub fn Fraction.negated(self) -> Fraction {
  claim result.equals(-@top(), @bottom())
  claim result.value() == @value().negated() by { rational.negation_of(@value()) }

  Fraction { numerator: @numerator.neg(), denominator: copy @denominator }
}

pub fn Fraction.times(self, other: Fraction) -> Fraction {
  claim result.equals(@top() * other.top(), @bottom() * other.bottom())
  claim result.value() == @value().times(other.value()) by { is_product(result, self, other) }

  (down, up) = (cancel(@numerator, other.denominator), cancel(other.numerator, @denominator))
  proof product_is_in_lowest_terms(self, other, down, up)
  Fraction { numerator: down.a.mul(up.a), denominator: down.b.mul(up.b) }
}

// Returns none for 0.
pub fn Fraction.reciprocal(self) -> Fraction? {
  claim (result is none) == (@top() == 0)
  claim if result is some(inverse) { inverse.equals(@bottom(), @top()) }
  claim if result is some(inverse) { inverse.value() == @value().reciprocal() }

  if @numerator.is_zero() { return none }
  proof {
    divisor.order_is_ignored(@top(), @bottom())
    divisor.signs_are_ignored(@bottom(), @top())
  }

  numerator = if @numerator.negative { @denominator.neg() } else { copy @denominator }
  Fraction { numerator, denominator: @numerator.abs() }
}

pub fn Fraction.sign(self) -> Int {
  claim result == if @top() > 0 { 1 } else if @top() < 0 { -1 } else { 0 }

  @numerator.sign()
}

pub fn Fraction.is_whole(self) -> Bool {
  claim result == (@bottom() == 1)

  @denominator.to_int() == 1
}

// Returns the size in bits of the longer of the numerator and the denominator.
pub fn Fraction.bit_length(self) -> Int {
  max(@numerator.magnitude.bit_length(), @denominator.magnitude.bit_length())
}

// Returns the nearest float, which is infinite if the fraction is too large for one.
pub fn Fraction.to_float(self) -> F64 {
  if @is_whole() and @numerator.to_int() is some(small) { return F64(small) }
  @numerator.divide_to_float(@denominator) else F64.infinity().copysign(F64(@sign()))
}

// Returns none unless the power is a fraction. As with floats, a negative number has only whole
// powers. It's also none if the result is sure to have more than `max_bits` bits.
pub fn Fraction.power(self, exponent: Fraction, max_bits: Size) -> Fraction? {
  claim if result is some(power) and exponent.bottom() == 1 {
    power.value() == @value().signed_power(exponent.top())
  }

  base = if exponent.sign() < 0 { try @reciprocal() } else { self }
  root = try base.root(exponent.denominator.magnitude)
  root.whole_power(exponent.numerator.magnitude, max_bits)
}

fn Fraction.whole_power(self, count: Nat, max_bits: Size) -> Fraction? {
  claim if result is some(power) { power.value() == @value().power(count.value()) }

  if count.is_zero() { return Fraction.from_int(1) }

  // The powers of 0, 1 and -1 don't grow, however large the exponent is.
  if @bit_length() == 1 {
    proof powers_repeat(@value(), count.value())
    return if count.is_odd() { self } else { @times(self) }
  }

  times = try count.to_u64()
  if times > u64(max_bits / (@bit_length() - 1)) { return none }
  powers = cancel(@numerator.pow(Int(times)), @denominator.pow(Int(times)))
  power = Fraction { numerator: powers.a, denominator: powers.b }
  proof is_power(power, self, Int(times))
  power
}

fn Fraction.root(self, degree: Nat) -> Fraction? {
  claim if degree.value() == 1 { result == self }

  if degree.to_u64() == 1 { return self }
  if @sign() < 0 { return none }
  top = try whole_root(@numerator.magnitude, degree)
  bottom = try whole_root(@denominator.magnitude, degree)
  Fraction.whole(top.to_integer()).times(try Fraction.whole(bottom.to_integer()).reciprocal())
}

// Returns the whole number whose power of this degree is `number`, if there is one.
fn whole_root(number: Nat, degree: Nat) -> Nat? {
  bits = number.bit_length()
  if bits <= 1 { return number }

  // Any root would be at least 2, whose power has more bits than its degree.
  wide_degree = try degree.to_u64()
  if wide_degree >= u64(bits) { return none }
  count = Int(wide_degree)

  // Newton's method, which comes down to the root's whole part from above.
  var root = Nat.from_u64(1).shl(bits.ceil_div(count))
  loop {
    share = floor_divide(number, root.pow(count - 1))
    next = floor_divide(root.mul(Nat.from_u64(wide_degree - 1)).add(share), degree)
    if next.compare(root) >= 0 { break }
    root = next
  }

  if root.pow(count) == number { root } else { none }
}

fn floor_divide(number: Nat, divisor: Nat) -> Nat {
  division = number.div_rem(divisor) else panic("a root and its degree are positive")
  division.quotient
}

Fraction is Shown {
  fn text(self) -> Text {
    if @is_whole() { "{@numerator}" } else { "{@numerator}/{@denominator}" }
  }
}
