part of divisor

// A common divisor that's also a weighted sum of the two numbers is the greatest.
pub proof fn factoring_is_unique(a: Int, b: Int, other: Factoring) {
  require other.divisor >= 0
  require a == other.divisor * other.a_share, b == other.divisor * other.b_share
  require other.a_weight * other.a_share + other.b_weight * other.b_share == 1
  claim gcd(a, b) == other.divisor

  own = factoring(a, b)
  multiples_are_equal(
    own.divisor,
    other.divisor,
    own.a_weight * other.a_share + own.b_weight * other.b_share,
    other.a_weight * own.a_share + other.b_weight * own.b_share,
  )
}

proof fn multiples_are_equal(a: Int, b: Int, m: Int, n: Int) {
  require a >= 0, b >= 0, a == m * b, b == n * a
  claim a == b
}

pub proof fn step_keeps_gcd(a: Int, b: Int, quotient: Int) {
  claim gcd(b, a - quotient * b) == gcd(a, b)

  own = factoring(a, b)
  factoring_is_unique(b, a - quotient * b, Factoring {
    divisor: own.divisor,
    a_share: own.b_share,
    b_share: own.a_share - quotient * own.b_share,
    a_weight: own.b_weight + quotient * own.a_weight,
    b_weight: own.a_weight,
  })
}

pub proof fn signs_are_ignored(a: Int, b: Int) {
  claim gcd(-a, b) == gcd(a, b) and gcd(a, -b) == gcd(a, b) and gcd(-a, -b) == gcd(a, b)

  own = factoring(a, b)
  flipped = Factoring { ..own, a_share: -own.a_share, a_weight: -own.a_weight }
  factoring_is_unique(-a, b, flipped)
  factoring_is_unique(a, -b, Factoring { ..own, b_share: -own.b_share, b_weight: -own.b_weight })
  factoring_is_unique(-a, -b, Factoring {
    ..flipped,
    b_share: -own.b_share,
    b_weight: -own.b_weight,
  })
}

// The requirements are what std claims of an Int's `gcd`.
proof fn small_gcd_agrees(a: Int, b: Int, found: Int) {
  require 0 <= b <= a <= Int.max_value(), 0 <= found <= a
  require if a != 0 { found > 0 and a % found == 0 and b % found == 0 }
  require every d: Int {
    if d > 0 and a % d == 0 and b % d == 0 { found % d == 0 }
  }

  claim found == gcd(a, b)

  own = factoring(a, b)
  if a != 0 {
    multiples_are_equal(
      found,
      own.divisor,
      found / own.divisor,
      own.a_weight * (a / found) + own.b_weight * (b / found),
    )
  }
}

// Dividing two numbers by their greatest common divisor leaves them no common factor.
pub proof fn shares_are_coprime(a: Int, b: Int, a_share: Int, b_share: Int) {
  require b != 0, a_share * gcd(a, b) == a, b_share * gcd(a, b) == b
  claim gcd(a_share, b_share) == 1

  own = factoring(a, b)
  factoring_is_unique(a_share, b_share, Factoring { ..own, divisor: 1 })
}

// A ratio can be written in lowest terms in only one way.
pub proof fn lowest_terms_are_unique(a: Int, b: Int, c: Int, d: Int) {
  require b > 0, d > 0, gcd(a, b) == 1, gcd(c, d) == 1, a * d == c * b
  claim a == c and b == d

  factoring_is_unique(a * d, b * d, Factoring { ..factoring(a, b), divisor: d })
  factoring_is_unique(a * d, b * d, Factoring { ..factoring(c, d), divisor: b })
}

pub proof fn order_is_ignored(a: Int, b: Int) {
  claim gcd(a, b) == gcd(b, a)

  step_keeps_gcd(a, b, 0)
}

pub proof fn one_has_no_factor(a: Int) { claim gcd(a, 1) == 1 }

proof fn weights_show_coprime(a: Int, b: Int, a_weight: Int, b_weight: Int) {
  require a_weight * a + b_weight * b == 1
  claim gcd(a, b) == 1

  factoring_is_unique(a, b, Factoring { divisor: 1, a_share: a, b_share: b, a_weight, b_weight })
}

// A number has no factor in common with a product exactly when it has none with either side.
pub proof fn coprime_to_product(a: Int, b: Int, c: Int) {
  claim (gcd(a, b * c) == 1) == (gcd(a, b) == 1 and gcd(a, c) == 1)
  claim (gcd(b * c, a) == 1) == (gcd(b, a) == 1 and gcd(c, a) == 1)

  order_is_ignored(a, b * c)
  if gcd(a, b * c) == 1 {
    whole = factoring(a, b * c)
    weights_show_coprime(a, b, whole.a_weight, whole.b_weight * c)
    weights_show_coprime(a, c, whole.a_weight, whole.b_weight * b)
  } else {
    if gcd(a, b) == 1 and gcd(a, c) == 1 {
      (p, q) = (factoring(a, b), factoring(a, c))
      weights_show_coprime(
        a,
        b * c,
        p.a_weight + p.b_weight * b * q.a_weight,
        p.b_weight * q.b_weight,
      )
    }
  }
}
