// Greatest common divisors. The library's `gcd` has no claim, so a proof couldn't rest on it.
part proofs/divisor

import big { Integer }

// Two numbers as multiples of their greatest common divisor. A weighted sum of the shares is 1, so
// they have no factor in common.
pub spec data Factoring { divisor: Int, a_share: Int, b_share: Int, a_weight: Int, b_weight: Int }

// Euclid's algorithm.
pub spec fn factoring(a: Int, b: Int) -> Factoring {
  opaque

  decreases max(b, -b)
  claim result.divisor >= 0
  claim a == result.divisor * result.a_share and b == result.divisor * result.b_share
  claim result.a_weight * result.a_share + result.b_weight * result.b_share == 1

  if b == 0 {
    sign = if a < 0 { -1 } else { 1 }
    return Factoring { divisor: sign * a, a_share: sign, b_share: 0, a_weight: sign, b_weight: 0 }
  }

  rest = factoring(b, a % b)
  Factoring {
    divisor: rest.divisor,
    a_share: a / b * rest.a_share + rest.b_share,
    b_share: rest.a_share,
    a_weight: rest.b_weight,
    b_weight: rest.a_weight - a / b * rest.b_weight,
  }
}

pub spec fn gcd(a: Int, b: Int) -> Int { factoring(a, b).divisor }

// Two numbers, after they've been divided by `common`.
pub data Canceled { a: Integer, b: Integer, common: Integer }

pub spec fn Canceled.is_of(self, a: Int, b: Int) -> Bool {
  @a.value() * @common.value() == a
    and @b.value() * @common.value() == b
    and @common.value() > 0
    and @b.value() > 0
    and gcd(@a.value(), @b.value()) == 1
}

pub fn cancel(a: Integer, b: Integer) -> Canceled {
  proved require b.value() > 0
  claim result.is_of(a.value(), b.value())

  common = greatest_common(a, b)
  if common.to_int() == 1 { return Canceled { a: copy a, b: copy b, common } }

  (a_share, b_share) = (divide_evenly(a, common), divide_evenly(b, common))
  proof shares_are_coprime(a.value(), b.value(), a_share.value(), b_share.value())
  Canceled { a: a_share, b: b_share, common }
}

fn divide_evenly(number: Integer, common: Integer) -> Integer {
  proved require common.value() > 0 and number.value() % common.value() == 0
  claim result.value() * common.value() == number.value()

  division = number.div_rem_truncated(common) else panic("a common divisor isn't 0")
  division.quotient
}

// Lehmer's method: most steps of Euclid's algorithm are worked out from the leading bits alone.
fn greatest_common(a: Integer, b: Integer) -> Integer {
  claim result.value() == gcd(a.value(), b.value())

  var high = a.abs(), low = b.abs()
  proof signs_are_ignored(a.value(), b.value())
  loop {
    invariant high.value() >= 0 and low.value() >= 0
    invariant gcd(high.value(), low.value()) == gcd(a.value(), b.value())

    proof step_keeps_gcd(high.value(), low.value(), 0)
    if high.compare(low) < 0 { swap(edit high, edit low) }
    if high.to_int() is some(first) and low.to_int() is some(second) {
      proof small_gcd_agrees(first, second, first.gcd(second))
      return Integer.from_int(first.gcd(second))
    }

    if leading_steps(high, low) is some((first, second)) {
      next = first.of(high, low)
      low = second.of(high, low)
      high = next
    } else {
      division = high.div_rem_truncated(low) else return high
      proof step_keeps_gcd(high.value(), low.value(), division.quotient.value())
      high = replace(edit low, division.remainder)
    }
  }
}

// A weighted sum of two numbers.
data Weights { high: Int, low: Int }

spec fn Weights.sum(self, high: Integer, low: Integer) -> Int {
  high.value() * @high + low.value() * @low
}

fn Weights.of(self, high: Integer, low: Integer) -> Integer {
  claim result.value() == max(@sum(high, low), -@sum(high, low))

  high.mul_int(@high).add(low.mul_int(@low)).magnitude.to_integer()
}

// A remainder of the leading bits has to be this large, to outweigh the bits that were left off.
const leading_bits = 62
const least_trusted = 1 << 32

// Returns the two sums that some steps would leave, or none if `low` is too small to take one. A
// quotient that's slightly wrong does no harm, since any quotient keeps the common divisors.
fn leading_steps(high: Integer, low: Integer) -> (Weights, Weights)? {
  claim if result is some((first, second)) {
    gcd(first.of(high, low).value(), second.of(high, low).value()) == gcd(high.value(), low.value())
  }

  shift = high.magnitude.bit_length() - leading_bits
  var dividend = leading_part(high, shift), divisor = leading_part(low, shift)
  if divisor < least_trusted { return none }

  var first = Weights { high: 1, low: 0 }, second = Weights { high: 0, low: 1 }
  while divisor >= least_trusted {
    invariant gcd(first.sum(high, low), second.sum(high, low)) == gcd(high.value(), low.value())

    quotient = dividend / divisor
    proof step_keeps_gcd(first.sum(high, low), second.sum(high, low), quotient)
    dividend = replace(edit divisor, dividend - quotient * divisor)
    first = replace(edit second, Weights {
      high: first.high - quotient * second.high,
      low: first.low - quotient * second.low,
    })
  }

  proof signs_are_ignored(first.sum(high, low), second.sum(high, low))
  (first, second)
}

fn leading_part(number: Integer, shift: Size) -> Int {
  Int(number.magnitude.shr(shift).to_u64() else panic("only the leading bits are left"))
}
