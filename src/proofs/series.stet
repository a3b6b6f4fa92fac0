// Why each recurrence solves the equation that defines its series.
part of series

proof fn halves_are_equal(a: Polynomial, first: Int, k: Int) {
  require 0 <= first <= (k + 1) / 2, k >= 0

  spec half = convolution(a, a, k, first, (k + 1) / 2)
  spec middle = if k % 2 == 0 { a.at(k / 2).times(a.at(k / 2)) } else { whole(0) }
  claim convolution(a, a, k, first, k + 1 - first) == half.plus(half).plus(middle)

  polynomial.convolution_reverses(a, a, k, first, (k + 1) / 2)
  polynomial.convolution_splits(a, a, k, first, k / 2 + 1, k + 1 - first)
  prove convolution(a, a, k, first, k / 2 + 1) == half.plus(middle)
  rational.sum_regroups(half, half, middle)
}

// The newest term of a factor appears in only one of a coefficient's products.
proof fn product_with_next(u: [Rational], next: Rational, b: Polynomial) {
  spec (k, before, after) = (u.size, polynomial.of(u), polynomial.of(u + [next]))
  claim after.times(b).at(k) == convolution(before, b, k, 0, k).plus(next.times(b.at(0)))

  polynomial.term_of_product(after, b, k)
  polynomial.convolution_is_local(after, b, before, b, k, 0, k)
}

proof fn solves_square(u: [Rational], next: Rational, goal: Rational) {
  require u.size > 0

  spec (k, before, after) = (u.size, polynomial.of(u), polynomial.of(u + [next]))
  spec inner = convolution(before, before, k, 1, k)

  require next.times(u[0].plus(u[0])) == goal.minus(inner)

  claim after.times(after).at(k) == goal

  edge = next.times(u[0])
  polynomial.term_of_product(after, after, k)
  polynomial.convolution_splits(after, after, k, 0, 1, k)
  polynomial.convolution_is_local(after, after, before, before, k, 1, k)
  prove convolution(after, after, k, 0, 1) == edge by {
    unfold convolution(after, after, k, 0, 1) 2
  }

  rational.sum_regroups(inner, edge, edge)
  rational.product_distributes(next, u[0], u[0])
  rational.subtraction_is_undone(goal, inner)
}

proof fn first_term_has_no_weight(a: Polynomial, b: Polynomial, k: Int, to: Int) {
  require to >= 1
  claim convolution(a.weighted(), b, k, 0, to) == convolution(a.weighted(), b, k, 1, to)

  polynomial.convolution_splits(a.weighted(), b, k, 0, 1, to)
  unfold convolution(a.weighted(), b, k, 0, 1) 2
}

proof fn chained_with_next(u: [Rational], next: Rational, b: Polynomial) {
  spec (k, before, after) = (u.size, polynomial.of(u), polynomial.of(u + [next]))
  claim chained(after, b, k)
    == convolution(before.weighted(), b, k, 0, k).plus(whole(k).times(next.times(b.at(0))))

  polynomial.term_of_product(after.weighted(), b, k)
  polynomial.convolution_is_local(after.weighted(), b, before.weighted(), b, k, 0, k)
  rational.product_regroups(whole(k), next, b.at(0))
}

proof fn solves_logarithm(u: [Rational], next: Rational, a: Polynomial, share: Rational) {
  spec k = u.size

  require k > 0, share.times(whole(k)) == convolution(polynomial.of(u).weighted(), a, k, 1, k)
  require next.times(a.at(0)) == a.at(k).minus(share)

  claim chained(polynomial.of(u + [next]), a, k) == a.weighted().at(k)

  chained_with_next(u, next, a)
  first_term_has_no_weight(polynomial.of(u), a, k, k)
  rational.product_distributes(whole(k), share, a.at(k).minus(share))
  rational.subtraction_is_undone(a.at(k), share)
}

// The first `count` terms of the sum in `power`.
spec fn power_sum(u: Polynomial, a: Polynomial, p: Rational, k: Int, count: Int) -> Rational {
  decreases count

  if count <= 0 { return whole(0) }
  j = count - 1
  weight = p.times(whole(k - j)).minus(whole(j))
  power_sum(u, a, p, k, j).plus(weight.times(a.at(k - j)).times(u.at(j)))
}

proof fn power_sum_is_difference(u: Polynomial, a: Polynomial, p: Rational, k: Int, count: Int) {
  decreases count
  claim convolution(u.weighted(), a, k, 0, count).plus(power_sum(u, a, p, k, count))
    == p.times(convolution(u, a.weighted(), k, 0, count))

  if count > 0 {
    j = count - 1
    (x, y, weight) = (u.at(j), a.at(k - j), p.times(whole(k - j)).minus(whole(j)))
    power_sum_is_difference(u, a, p, k, j)
    weights_add(p, whole(k - j), whole(j), x, y)
    rational.sums_interchange(
      convolution(u.weighted(), a, k, 0, j),
      whole(j).times(x).times(y),
      power_sum(u, a, p, k, j),
      weight.times(y).times(x),
    )
    rational.product_distributes(
      p,
      convolution(u, a.weighted(), k, 0, j),
      x.times(whole(k - j).times(y)),
    )
  }
}

proof fn weights_add(p: Rational, m: Rational, n: Rational, x: Rational, y: Rational) {
  spec weight = p.times(m).minus(n)
  claim n.times(x).times(y).plus(weight.times(y).times(x)) == p.times(x.times(m.times(y)))

  rational.product_distributes(x.times(y), n, weight)
  rational.subtraction_is_undone(p.times(m), n)
  rational.product_regroups(p, m, y.times(x))
}

proof fn solves_power(u: [Rational], next: Rational, a: Polynomial, p: Rational) {
  spec (k, before, after) = (u.size, polynomial.of(u), polynomial.of(u + [next]))

  require next.times(whole(k).times(a.at(0))) == power_sum(before, a, p, k, k)

  claim is_power(after, a, p, k)

  chained_with_next(u, next, a)
  power_sum_is_difference(before, a, p, k, k)
  rational.product_regroups(whole(k), next, a.at(0))
  rational.product_regroups(next, whole(k), a.at(0))
  prove chained(a, after, k) == convolution(before, a.weighted(), k, 0, k) by {
    polynomial.product_commutes(after, a.weighted())
    product_with_next(u, next, a.weighted())
    rational.zero_adds_nothing(convolution(before, a.weighted(), k, 0, k))
  }
}

// Spells out coefficient k of an operation's equation. `own` is its series without that
// coefficient.
proof fn terms_of_equation(table: Table, routine: Routine, own: Polynomial, at: Int, k: Int) {
  require 0 <= at < routine.operations.size, k >= 0, own.starts_like(table.get(at), k)
  claim table.get(at).weighted().at(k) == whole(k).times(table.get(at).at(k))
  claim match routine.operations[at] {
    :variable(_) => if routine.variables[at].rate is :scaled(factor, a) {
      table.get(a).scaled(factor.value()).at(k - 1) == factor.value().times(table.get(a).at(k - 1))
    }
    :shift(a, amount) => table.get(a).plus(polynomial.constant(amount.value())).at(k)
      == if k == 0 { table.get(a).at(0).plus(amount.value()) } else { table.get(a).at(k) }
    :difference(a, b) =>
      table.get(a).minus(table.get(b)).at(k) == table.get(a).at(k).minus(table.get(b).at(k))
    :square(a) =>
      table.get(a).times(table.get(a)).at(k) == convolution(table.get(a), table.get(a), k, 0, k + 1)
    :product(a, b) =>
      table.get(a).times(table.get(b)).at(k) == convolution(table.get(a), table.get(b), k, 0, k + 1)
    :exponential(a) => chained(table.get(a), table.get(at), k) == chained(table.get(a), own, k)
    else => true
  }

  operation = routine.operations[at]

  if operation is :shift(a, amount) { rational.zero_adds_nothing(table.get(a).at(k)) }

  if operation is :difference(a, b) { polynomial.term_of_difference(table.get(a), table.get(b), k) }
  if operation is :square(a) { polynomial.term_of_product(table.get(a), table.get(a), k) }
  if operation is :exponential(a) {
    chain_is_local(table.get(a), own, table.get(a), table.get(at), k)
  }
}

// Says that two tables have the same coefficients, up to coefficient k of the series at `at`.
spec fn agree_through(a: Table, b: Table, at: Int, k: Int) -> Bool {
  a.time == b.time
    and a.state == b.state
    and a.series.size == b.series.size
    and every position in 0..a.series.size {
      a.series[position].starts_like(b.series[position], if position <= at { k + 1 } else { k })
    }
}

// Whether a coefficient is true doesn't depend on any that's computed after it.
proof fn stays_true(routine: Routine, before: Table, after: Table, at: Int, k: Int) {
  require 0 <= at < routine.operations.size, before.series.size == routine.operations.size, k >= 0
  require before.is_true(routine, at, k), agree_through(before, after, at, k)
  claim after.is_true(routine, at, k)

  operation = routine.operations[at]
  (u, v) = (before.get(at), after.get(at))
  prove u.starts_like(v, k + 1) and u.at(k) == v.at(k)
  prove operation.reads_only_below(at) and has_companion(routine.operations, at)
  if operation is :variable(_) {
    if routine.variables[at].rate is :scaled(factor, a) {
      polynomial.term_of_scaled(before.get(a), factor.value(), k - 1)
      polynomial.term_of_scaled(after.get(a), factor.value(), k - 1)
    }
  }

  if operation is :difference(a, b) {
    polynomial.term_of_difference(before.get(a), before.get(b), k)
    polynomial.term_of_difference(after.get(a), after.get(b), k)
  }

  if operation is :square(a) {
    polynomial.product_is_local(before.get(a), before.get(a), after.get(a), after.get(a), k)
  }

  if operation is :product(a, b) {
    polynomial.product_is_local(before.get(a), before.get(b), after.get(a), after.get(b), k)
  }

  if operation is :quotient(a, b) {
    polynomial.product_is_local(u, before.get(b), v, after.get(b), k)
  }

  if operation is :sqrt(a) { polynomial.product_is_local(u, u, v, v, k) }

  if operation is :power(a, _) | :exponential(a) | :logarithm(a) {
    chain_is_local(u, before.get(a), v, after.get(a), k)
    chain_is_local(before.get(a), u, after.get(a), v, k)
  }

  if operation is :sine(a) {
    chain_is_local(before.get(a), before.get(at + 1), after.get(a), after.get(at + 1), k)
  }

  if operation is :cosine(a) {
    chain_is_local(before.get(a), before.get(at - 1), after.get(a), after.get(at - 1), k)
  }
}

proof fn chain_is_local(a: Polynomial, b: Polynomial, c: Polynomial, d: Polynomial, k: Int) {
  require k >= 0, a.starts_like(c, k + 1), b.starts_like(d, k)
  claim chained(a, b, k) == chained(c, d, k)

  polynomial.term_of_product(a.weighted(), b, k)
  first_term_has_no_weight(a, b, k, k + 1)
  first_term_has_no_weight(c, d, k, k + 1)
  polynomial.convolution_is_local(a.weighted(), b, c.weighted(), d, k, 1, k + 1)
}

proof fn all_stay_true(routine: Routine, before: Table, next: Polynomial, at: Int, k: Int) {
  require 0 <= at < routine.operations.size, before.series.size == routine.operations.size, k >= 0

  spec after = before.with_series(at, next)

  require is_true_up_to(before, routine, k, at), after.is_true(routine, at, k)
  require before.series[at].starts_like(next, k)

  claim is_true_up_to(after, routine, k, at + 1)

  prove every position in 0..routine.operations.size {
    every j in 0..if position < at { k + 1 } else { k } { after.is_true(routine, position, j) }
  } by {
    stays_true(routine, before, after, position, j)
  }
}

proof fn table_grows<T: Scalar>(
  time: T,
  state: [T],
  before: [List<T>],
  after: [List<T>],
  at: Int,
  value: T,
) {
  require 0 <= at < before.size, after.size == before.size
  require every position in 0..before.size {
    identical(after[position], if position == at { before[at] + [value] } else { before[position] })
  }

  claim table_of(time, state, after)
    == table_of(time, state, before).with_series(at, with_next(before[at], value))
  claim polynomial_of(before[at]).starts_like(with_next(before[at], value), before[at].size)

  prove values_of(after[at]) == values_of(before[at]) + [value.exact_value()]
}
