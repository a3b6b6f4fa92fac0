// Polynomials with rational coefficients, for claims. The start of a Taylor series is one, in the
// time h since the start.
part proofs/polynomial

import ./rational { Rational, whole }

// The last term isn't 0, so that `==` compares values.
pub spec type Polynomial { pub readonly terms: List<Rational> }
  claim @terms.last() != whole(0)

// Returns the coefficient of h^k.
pub spec fn Polynomial.at(self, k: Int) -> Rational { @terms.get(k) else whole(0) }

pub spec fn of(terms: [Rational]) -> Polynomial {
  opaque

  decreases terms.size
  claim result.terms.is_prefix_of(terms)
  claim every k in result.terms.size..terms.size { terms[k] == whole(0) }

  if terms.last() == whole(0) { of(terms[..terms.size - 1]) } else { Polynomial { terms } }
}

pub spec fn constant(value: Rational) -> Polynomial {
  opaque
  of([value])
}

pub spec fn Polynomial.plus(self, other: Polynomial) -> Polynomial {
  opaque
  of(range_list(0, max(@terms.size, other.terms.size)).map(k => @at(k).plus(other.at(k))))
}

pub spec fn Polynomial.scaled(self, factor: Rational) -> Polynomial {
  opaque
  of(@terms.map(term => factor.times(term)))
}

pub spec fn Polynomial.negated(self) -> Polynomial { @scaled(whole(-1)) }
pub spec fn Polynomial.minus(self, other: Polynomial) -> Polynomial { @plus(other.negated()) }

// Adds up a[j] * b[k - j] for j in `from..to`.
pub spec fn convolution(a: Polynomial, b: Polynomial, k: Int, from: Int, to: Int) -> Rational {
  decreases to - from

  if to <= from { return whole(0) }
  convolution(a, b, k, from, to - 1).plus(a.at(to - 1).times(b.at(k - to + 1)))
}

pub spec fn Polynomial.times(self, other: Polynomial) -> Polynomial {
  opaque
  of(range_list(0, @terms.size + other.terms.size).map(k => convolution(self, other, k, 0, k + 1)))
}

pub spec fn Polynomial.power(self, count: Int) -> Polynomial {
  decreases count

  if count <= 0 { constant(whole(1)) } else { @times(@power(count - 1)) }
}

// Returns h times the derivative, which keeps each term in its place.
pub spec fn Polynomial.weighted(self) -> Polynomial {
  opaque
  of(range_list(0, @terms.size).map(k => whole(k).times(@at(k))))
}

// Says whether the first `count` coefficients are the same.
pub spec fn Polynomial.starts_like(self, other: Polynomial, count: Int) -> Bool {
  every k in 0..count { @at(k) == other.at(k) }
}
