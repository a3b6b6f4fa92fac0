// The laws of polynomials, each proved one coefficient at a time.
part of polynomial

pub proof fn term_of_list(terms: [Rational], k: Int) {
  about of(terms).at(k)
  claim of(terms).at(k) == (terms.get(k) else whole(0))
}

pub proof fn term_of_constant(value: Rational, k: Int) {
  about constant(value).at(k)
  claim constant(value).at(k) == if k == 0 { value } else { whole(0) }
}

pub proof fn term_of_sum(a: Polynomial, b: Polynomial, k: Int) {
  about a.plus(b).at(k)
  claim a.plus(b).at(k) == a.at(k).plus(b.at(k))

  term_of_list(range_list(0, longer(a, b)).map(j => a.at(j).plus(b.at(j))), k)
}

pub proof fn term_of_scaled(a: Polynomial, factor: Rational, k: Int) {
  about a.scaled(factor).at(k)
  claim a.scaled(factor).at(k) == factor.times(a.at(k))

  unfold a.scaled(factor)
}

pub proof fn term_of_difference(a: Polynomial, b: Polynomial, k: Int) {
  claim a.minus(b).at(k) == a.at(k).minus(b.at(k))

  term_of_sum(a, b.negated(), k)
  term_of_scaled(b, whole(-1), k)
}

pub proof fn term_of_weighted(a: Polynomial, k: Int) {
  about a.weighted().at(k)
  claim a.weighted().at(k) == whole(k).times(a.at(k))

  unfold a.weighted()
}

pub proof fn term_of_product(a: Polynomial, b: Polynomial, k: Int) {
  claim a.times(b).at(k) == convolution(a, b, k, 0, k + 1)

  unfold a.times(b)
  if k >= a.terms.size + b.terms.size { nothing_is_beyond(a, b, k, k + 1) }
}

proof fn nothing_is_beyond(a: Polynomial, b: Polynomial, k: Int, to: Int) {
  require k >= a.terms.size + b.terms.size
  decreases to
  claim convolution(a, b, k, 0, to) == whole(0)

  if to > 0 { nothing_is_beyond(a, b, k, to - 1) }
}

spec fn longer(a: Polynomial, b: Polynomial) -> Int { max(a.terms.size, b.terms.size) }

proof fn same_terms(a: Polynomial, b: Polynomial) {
  require every k in 0..longer(a, b) { a.at(k) == b.at(k) }
  claim a == b
}

pub proof fn convolution_splits(a: Polynomial, b: Polynomial, k: Int, from: Int, at: Int, to: Int) {
  require from <= at <= to
  decreases to - at
  claim convolution(a, b, k, from, to)
    == convolution(a, b, k, from, at).plus(convolution(a, b, k, at, to))

  if at < to {
    convolution_splits(a, b, k, from, at, to - 1)
    last = a.at(to - 1).times(b.at(k - to + 1))
    rational.sum_regroups(convolution(a, b, k, from, at), convolution(a, b, k, at, to - 1), last)
  }
}

pub proof fn convolution_reverses(a: Polynomial, b: Polynomial, k: Int, from: Int, to: Int) {
  decreases to - from
  claim convolution(a, b, k, from, to) == convolution(b, a, k, k + 1 - to, k + 1 - from)

  if from < to {
    convolution_reverses(a, b, k, from, to - 1)
    convolution_splits(b, a, k, k + 1 - to, k + 2 - to, k + 1 - from)
    unfold convolution(b, a, k, k + 1 - to, k + 2 - to) 2
  }
}

// A convolution depends only on the terms that it reads.
pub proof fn convolution_is_local(
  a: Polynomial,
  b: Polynomial,
  c: Polynomial,
  d: Polynomial,
  k: Int,
  from: Int,
  to: Int,
) {
  require every j in from..to { a.at(j) == c.at(j) and b.at(k - j) == d.at(k - j) }
  decreases to - from
  claim convolution(a, b, k, from, to) == convolution(c, d, k, from, to)

  if from < to { convolution_is_local(a, b, c, d, k, from, to - 1) }
}

pub proof fn product_is_local(a: Polynomial, b: Polynomial, c: Polynomial, d: Polynomial, k: Int) {
  require a.starts_like(c, k + 1), b.starts_like(d, k + 1)
  claim a.times(b).at(k) == c.times(d).at(k)

  term_of_product(a, b, k)
  convolution_is_local(a, b, c, d, k, 0, k + 1)
}

proof fn convolution_of_sum(a: Polynomial, b: Polynomial, c: Polynomial, k: Int, to: Int) {
  decreases to
  claim convolution(a.plus(b), c, k, 0, to)
    == convolution(a, c, k, 0, to).plus(convolution(b, c, k, 0, to))

  if to > 0 {
    convolution_of_sum(a, b, c, k, to - 1)
    (x, y, z) = (a.at(to - 1), b.at(to - 1), c.at(k - to + 1))
    rational.product_distributes(z, x, y)
    rational.sums_interchange(
      convolution(a, c, k, 0, to - 1),
      convolution(b, c, k, 0, to - 1),
      x.times(z),
      y.times(z),
    )
  }
}

proof fn convolution_of_scaled(a: Polynomial, factor: Rational, b: Polynomial, k: Int, to: Int) {
  decreases to
  claim convolution(a.scaled(factor), b, k, 0, to) == factor.times(convolution(a, b, k, 0, to))

  if to > 0 {
    convolution_of_scaled(a, factor, b, k, to - 1)
    (x, y) = (a.at(to - 1), b.at(k - to + 1))
    rational.product_regroups(factor, x, y)
    rational.product_distributes(factor, convolution(a, b, k, 0, to - 1), x.times(y))
  }
}

proof fn convolution_of_constant(value: Rational, a: Polynomial, k: Int, to: Int) {
  require to >= 1
  decreases to
  claim convolution(constant(value), a, k, 0, to) == value.times(a.at(k))

  unfold convolution(constant(value), a, k, 0, to) 2
  if to > 1 { convolution_of_constant(value, a, k, to - 1) }
}

pub proof fn sum_commutes(a: Polynomial, b: Polynomial) {
  claim a.plus(b) == b.plus(a)

  same_terms(a.plus(b), b.plus(a))
}

pub proof fn zero_adds_nothing(a: Polynomial) {
  claim a.plus(constant(whole(0))) == a

  same_terms(a.plus(constant(whole(0))), a)
}

pub proof fn constants_add(m: Rational, n: Rational) {
  claim constant(m).plus(constant(n)) == constant(m.plus(n))

  same_terms(constant(m).plus(constant(n)), constant(m.plus(n)))
}

pub proof fn constant_scales(value: Rational, factor: Rational) {
  about constant(value).scaled(factor)
  claim constant(value).scaled(factor) == constant(factor.times(value))

  same_terms(constant(value).scaled(factor), constant(factor.times(value)))
}

pub proof fn one_changes_nothing(a: Polynomial) {
  about a.scaled(whole(1))
  claim a.scaled(whole(1)) == a
}

pub proof fn zero_absorbs(a: Polynomial) {
  about a.scaled(whole(0))
  claim a.scaled(whole(0)) == constant(whole(0))

  same_terms(a.scaled(whole(0)), constant(whole(0)))
}

pub proof fn factors_multiply(a: Polynomial, m: Rational, n: Rational) {
  claim a.scaled(m).scaled(n) == a.scaled(n.times(m))

  (left, right) = (a.scaled(m).scaled(n), a.scaled(n.times(m)))
  prove every k in 0..longer(left, right) { left.at(k) == right.at(k) } by {
    rational.product_regroups(n, m, a.at(k))
  }
}

pub proof fn factors_add(a: Polynomial, m: Rational, n: Rational) {
  claim a.scaled(m).plus(a.scaled(n)) == a.scaled(m.plus(n))

  (left, right) = (a.scaled(m).plus(a.scaled(n)), a.scaled(m.plus(n)))
  prove every k in 0..longer(left, right) { left.at(k) == right.at(k) } by {
    rational.product_distributes(a.at(k), m, n)
  }
}

pub proof fn factor_distributes(a: Polynomial, b: Polynomial, factor: Rational) {
  claim a.plus(b).scaled(factor) == a.scaled(factor).plus(b.scaled(factor))

  (left, right) = (a.plus(b).scaled(factor), a.scaled(factor).plus(b.scaled(factor)))
  prove every k in 0..longer(left, right) { left.at(k) == right.at(k) } by {
    rational.product_distributes(factor, a.at(k), b.at(k))
  }
}

pub proof fn product_commutes(a: Polynomial, b: Polynomial) {
  claim a.times(b) == b.times(a)

  prove every k in 0..longer(a.times(b), b.times(a)) { a.times(b).at(k) == b.times(a).at(k) } by {
    convolution_reverses(a, b, k, 0, k + 1)
  }
}

pub proof fn product_with_constant(value: Rational, a: Polynomial) {
  claim constant(value).times(a) == a.scaled(value) and a.times(constant(value)) == a.scaled(value)

  (left, right) = (constant(value).times(a), a.scaled(value))
  prove every k in 0..longer(left, right) { left.at(k) == right.at(k) } by {
    term_of_product(constant(value), a, k)
    convolution_of_constant(value, a, k, k + 1)
  }

  product_commutes(a, constant(value))
}

pub proof fn constants_multiply(m: Rational, n: Rational) {
  claim constant(m).times(constant(n)) == constant(m.times(n))

  product_with_constant(m, constant(n))
}

pub proof fn factor_leaves_product(a: Polynomial, factor: Rational, b: Polynomial) {
  claim a.scaled(factor).times(b) == a.times(b).scaled(factor)

  (left, right) = (a.scaled(factor).times(b), a.times(b).scaled(factor))
  prove every k in 0..longer(left, right) { left.at(k) == right.at(k) } by {
    term_of_product(a.scaled(factor), b, k)
    convolution_of_scaled(a, factor, b, k, k + 1)
  }
}

pub proof fn factors_leave_product(a: Polynomial, m: Rational, b: Polynomial, n: Rational) {
  claim a.scaled(m).times(b.scaled(n)) == a.times(b).scaled(m.times(n))

  product_commutes(a, b.scaled(n))
  factor_leaves_product(b, n, a)
  factors_multiply(a.times(b), n, m)
}

pub proof fn negation_is_undone(a: Polynomial) {
  claim a.negated().negated() == a

  factors_multiply(a, whole(-1), whole(-1))
  one_changes_nothing(a)
}

// Drops the first term, and moves the others down.
spec fn Polynomial.rest(self) -> Polynomial {
  opaque
  of(@terms[min(1, @terms.size)..])
}

proof fn term_of_rest(a: Polynomial, k: Int) {
  require k >= 0

  about a.rest().at(k)
  claim a.rest().at(k) == a.at(k + 1)
}

proof fn convolution_of_rest(a: Polynomial, b: Polynomial, k: Int, to: Int) {
  decreases to
  claim convolution(a, b, k, 1, to + 1) == convolution(a.rest(), b, k - 1, 0, to)

  if to > 0 { convolution_of_rest(a, b, k, to - 1) }
}

proof fn product_by_first_term(a: Polynomial, b: Polynomial, k: Int) {
  require k >= 0
  claim a.times(b).at(k) == a.at(0).times(b.at(k)).plus(a.rest().times(b).at(k - 1))

  term_of_product(a, b, k)
  term_of_product(a.rest(), b, k - 1)
  convolution_splits(a, b, k, 0, 1, k + 1)
  convolution_of_rest(a, b, k, k)
  unfold convolution(a, b, k, 0, 1) 2
}

proof fn rest_of_product(a: Polynomial, b: Polynomial) {
  claim a.times(b).rest() == b.rest().scaled(a.at(0)).plus(a.rest().times(b))

  (left, right) = (a.times(b).rest(), b.rest().scaled(a.at(0)).plus(a.rest().times(b)))
  prove every k in 0..longer(left, right) { left.at(k) == right.at(k) } by {
    product_by_first_term(a, b, k + 1)
  }

  same_terms(left, right)
}

proof fn term_regroups(a: Polynomial, b: Polynomial, c: Polynomial, k: Int) {
  decreases k + 1
  claim a.times(b).times(c).at(k) == a.times(b.times(c)).at(k)

  if k >= 0 {
    (first, near, far) = (a.at(0), b.rest().scaled(a.at(0)), a.rest().times(b))
    prove a.times(b).at(0) == first.times(b.at(0)) by { product_by_first_term(a, b, 0) }

    (x, y, z) = (b.at(0).times(c.at(k)), b.rest().times(c).at(k - 1), far.times(c).at(k - 1))
    prove a.times(b).rest().times(c).at(k - 1) == first.times(y).plus(z) by {
      rest_of_product(a, b)
      term_of_product(near.plus(far), c, k - 1)
      convolution_of_sum(near, far, c, k - 1, k)
      factor_leaves_product(b.rest(), first, c)
    }

    prove a.times(b).times(c).at(k) == first.times(x).plus(first.times(y).plus(z)) by {
      product_by_first_term(a.times(b), c, k)
      rational.product_regroups(first, b.at(0), c.at(k))
    }

    prove a.times(b.times(c)).at(k) == first.times(x.plus(y)).plus(z) by {
      product_by_first_term(a, b.times(c), k)
      product_by_first_term(b, c, k)
      term_regroups(a.rest(), b, c, k - 1)
    }

    rational.product_distributes(first, x, y)
    rational.sum_regroups(first.times(x), first.times(y), z)
  }
}

pub proof fn product_regroups(a: Polynomial, b: Polynomial, c: Polynomial) {
  claim a.times(b).times(c) == a.times(b.times(c))

  (left, right) = (a.times(b).times(c), a.times(b.times(c)))
  prove every k in 0..longer(left, right) { left.at(k) == right.at(k) } by {
    term_regroups(a, b, c, k)
  }
}

pub proof fn exponents_add(a: Polynomial, m: Int, n: Int) {
  require m >= 0, n >= 0
  decreases m
  claim a.power(m).times(a.power(n)) == a.power(m + n)

  if m == 0 {
    product_with_constant(whole(1), a.power(n))
  } else {
    exponents_add(a, m - 1, n)
    product_regroups(a, a.power(m - 1), a.power(n))
  }
}

pub proof fn power_of_constant(value: Rational, count: Int) {
  decreases count
  claim constant(value).power(count) == constant(value.power(count))

  if count > 0 {
    power_of_constant(value, count - 1)
    product_with_constant(value, constant(value.power(count - 1)))
  }
}
