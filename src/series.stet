// Runs a routine's recurrences, to get the Taylor coefficients of each of its series.
//
// A series is a list that holds only the coefficients that have been computed so far. The next line
// has every index in this file proved to be in range, so nothing is read before it's available.
must only panic explicitly

part proofs/series

import ./constant { Constant }
import ./obstacle { Obstacle, ObstacleKind }
import ./polynomial { Polynomial, convolution }
import ./rational { Rational, whole }
import ./recurrence { Table, chained, is_power, polynomial_of, is_true_up_to, table_of, values_of }
import ./routine { Operation, Routine, Term, has_companion }
import ./scalar { Scalar }

// Returns coefficients 0 to `order` of each series, about the given time and state.
pub fn expand<T: Scalar>(routine: Routine, time: T, state: [T], order: u32) -> List<List<T>> {
  require state.size == routine.variables.size
  claim if succeeds { result.size == routine.operations.size }
  claim if succeeds {
    every series in result { series.size == Int(order) + 1 }
  }

  // With fractions, every coefficient is true, and no rounded constant has a part in any.
  claim if T.is_exact() and succeeds {
    is_true_up_to(table_of(time, state, result), routine, Int(order) + 1, 0)
  }

  claim if T.is_exact() and succeeds and order > 0 { routine.is_exact() }
  claim if T.is_exact() and routine.is_exact() and routine.is_polynomial() { succeeds }

  var known = List.filled_by(routine.operations.size, _ => empty_series<T>(Int(order) + 1))
  for k in 0..Int(order) + 1 {
    invariant is_filled_to(known, routine, k, 0)
    invariant if T.is_exact() { is_true_up_to(table_of(time, state, known), routine, k, 0) }
    invariant if T.is_exact() and k > 0 { routine.has_exact_operations(routine.operations.size) }
    invariant if T.is_exact() and k > 1 { routine.has_exact_rates(routine.operations.size) }

    for at in 0..routine.operations.size {
      invariant is_filled_to(known, routine, k, at)
      invariant if T.is_exact() { is_true_up_to(table_of(time, state, known), routine, k, at) }
      invariant if T.is_exact() and k == 0 { routine.has_exact_operations(at) }
      invariant if T.is_exact() and k == 1 { routine.has_exact_rates(at) }

      value = coefficient(routine, known, at, k, time, state) catch kind {
        fail Obstacle { line: routine.lines[at], kind }
      }

      spec (before, next) = (known, value)
      known[at].push(value)
      proof if T.is_exact() {
        table_grows(time, state, before, known, at, next)
        all_stay_true(routine, table_of(time, state, before), with_next(before[at], next), at, k)
      }
    }
  }

  known
}

// Runs the same recurrences on series for the time and the variables that are already known.
pub fn follow(routine: Routine, time: [F64], variables: [List<F64>]) -> List<List<F64>> {
  require variables.size == routine.variables.size
  require every series in variables { series.size == time.size }

  state = List.filled(variables.size, 0.0)  // Only a variable's own recurrence would read this.
  var known = List.filled_by(routine.operations.size, _ => empty_series<F64>(time.size))
  for k in 0..time.size {
    invariant is_filled_to(known, routine, k, 0)

    for at in 0..routine.operations.size {
      invariant is_filled_to(known, routine, k, at)

      value = match routine.operations[at] {
        :variable(_) => variables[at][k]
        :time => time[k]
        else => coefficient(routine, known, at, k, 0.0, state) catch kind {
          fail Obstacle { line: routine.lines[at], kind }
        }
      }

      known[at].push(value)
    }
  }

  known
}

// Growing a list is slow, so this has room for the usual orders. A huge order may never be reached.
fn empty_series<T>(size: Size) -> List<T> {
  claim result.is_empty()

  var series = List<T>()
  series.reserve(min(size, 64))
  series
}

// Says that each series has its coefficients below k, and that those before `at` have k too.
spec fn is_filled_to<T: Exact>(known: [List<T>], routine: Routine, k: Int, at: Int) -> Bool {
  known.size == routine.operations.size and every position, series in known {
    series.size == if position < at { k + 1 } else { k }
  }
}

// A call for each coefficient would slow a flight by a seventh.
inline fn coefficient<T: Scalar>(
  routine: Routine,
  known: [List<T>],
  at: Size,
  k: Size,
  time: T,
  state: [T],
) -> T {
  proved require at < known.size and state.size == routine.variables.size
  proved require is_filled_to(known, routine, k, at)
  claim if T.is_exact() and succeeds {
    table_of(time, state, known)
      .with_series(at, with_next(known[at], result))
      .is_true(routine, at, k)
  }

  claim if T.is_exact() and succeeds and k == 0 {
    not routine.operations[at].has_rounded_constant()
  }

  claim if T.is_exact() and succeeds and k == 1 and at < state.size {
    routine.variables[at].rate.has_exact_constant()
  }

  claim if T.is_exact() and routine.is_exact() and routine.is_polynomial() { succeeds }

  own = known[at]
  value = match routine.operations[at] {
    :variable(_) => if k == 0 { state[at] } else { integral(routine.variables[at].rate, known, k) }
    :time => if k == 0 {
      time
    } else {
      T.of_int(if k == 1 { 1 } else { 0 })
    }
    :shift(a, amount) => if k == 0 { known[a][0].add(T.of_constant(amount)) } else { known[a][k] }
    :scale(a, factor) => T.of_constant(factor).multiply(known[a][k])
    :sum(a, b) => known[a][k].add(known[b][k])
    :difference(a, b) => known[a][k].subtract(known[b][k])
    :square(a) => symmetric_sum(known[a], 0, k)
    :product(a, b) => product_sum(known[a], known[b], k + 1, k)
    :quotient(a, b) => quotient(own, known[a], known[b], k)
    :sqrt(a) => square_root(own, known[a], k)
    :power(a, exponent) => power(own, known[a], exponent, k)
    :sine(a) => if k == 0 { known[a][0].sine() } else { chain_rule(known[a], known[at + 1], k) }
    :cosine(a) => {
      if k == 0 {
        known[a][0].cosine()
      } else {
        opposite = chain_rule(known[a], known[at - 1], k)
        proof rational.negation_leaves_product(whole(k), opposite.exact_value())
        proof rational.zero_adds_nothing(opposite.exact_value().negated())
        T.of_int(0).subtract(opposite)
      }
    }
    :exponential(a) => if k == 0 { known[a][0].exponential() } else { chain_rule(known[a], own, k) }
    :logarithm(a) => logarithm(own, known[a], k)
  }

  if value.has_overflowed() { fail ObstacleKind.overflow }

  spec table = table_of(time, state, known).with_series(at, with_next(own, value))
  prove table.get(at) == with_next(own, value) and table.get(at).at(k) == value.exact_value()
  prove every position, terms in known {
    position == at or table.get(position) == polynomial_of(terms)
  }

  prove if T.is_exact() { table.is_true(routine, at, k) } by {
    unfold table.is_true(routine, at, k)
    terms_of_equation(table, routine, polynomial_of(own), at, k)
    cases routine.operations[at]
  }

  value
}

// From x' = rate.
fn integral<T: Scalar>(rate: Term, known: [List<T>], k: Size) -> T {
  proved require k >= 1
    and rate.is_within(known.size)
    and every series in known { series.size >= k }
  claim if T.is_exact() and succeeds {
    whole(k).times(result.exact_value()) == match rate {
      :constant(value) => if k == 1 { value.value() } else { whole(0) }
      :scaled(factor, a) => factor.value().times(known[a][k - 1].exact_value())
    }
  }

  claim if T.is_exact() and k == 1 and succeeds { rate.has_exact_constant() }
  claim if T.is_exact() and rate.has_exact_constant() { succeeds }

  match rate {
    :constant(value) => if k == 1 { T.of_constant(value) } else { T.of_int(0) }
    :scaled(factor, a) => T.of_constant(factor).multiply(known[a][k - 1]).divide(T.of_int(k))
  }
}

spec fn with_next<T: Scalar>(terms: [T], next: T) -> Polynomial {
  polynomial.of(values_of(terms) + [next.exact_value()])
}

// Adds up a[j] * b[k - j] for j below `count`.
fn product_sum<T: Scalar>(a: [T], b: [T], count: Size, k: Size) -> T {
  require count <= k + 1, count <= a.size, k < b.size
  claim if T.is_exact() {
    result.exact_value() == convolution(polynomial_of(a), polynomial_of(b), k, 0, count)
  }

  var total = T.of_int(0)
  for j in 0..count {
    invariant if T.is_exact() {
      total.exact_value() == convolution(polynomial_of(a), polynomial_of(b), k, 0, j)
    }

    total = total.add(a[j].multiply(b[k - j]))
  }

  total
}

// Adds up a[j] * a[k - j] for j from `first` to k - `first`, with one product for each equal pair.
fn symmetric_sum<T: Scalar>(a: [T], first: Size, k: Size) -> T {
  spec terms = polynomial_of(a)
  require first <= (k + 1) / 2, k - first < a.size, k / 2 < a.size
  claim if T.is_exact() {
    result.exact_value() == convolution(terms, terms, k, first, k + 1 - first)
  }

  var half = T.of_int(0)
  for j in first..(k + 1) / 2 {
    invariant if T.is_exact() { half.exact_value() == convolution(terms, terms, k, first, j) }

    half = half.add(a[j].multiply(a[k - j]))
  }

  proof halves_are_equal(terms, first, k)
  total = half.add(half)
  if k % 2 == 0 { total.add(a[k / 2].multiply(a[k / 2])) } else { total }
}

// From u * b = a.
fn quotient<T: Scalar>(u: [T], a: [T], b: [T], k: Size) -> T {
  require k == u.size, k < a.size, k < b.size
  claim if T.is_exact() and succeeds {
    with_next(u, result).times(polynomial_of(b)).at(k) == polynomial_of(a).at(k)
  } by {
    if succeeds {
      product_with_next(values_of(u), result.exact_value(), polynomial_of(b))
      rational.subtraction_is_undone(
        polynomial_of(a).at(k),
        convolution(polynomial_of(u), polynomial_of(b), k, 0, k),
      )
    }
  }

  if b[0].signum() == 0 { fail ObstacleKind.zero_divisor }
  a[k].subtract(product_sum(u, b, k, k)).divide(b[0])
}

// From u * u = a.
fn square_root<T: Scalar>(u: [T], a: [T], k: Size) -> T {
  require k == u.size, k < a.size
  claim if T.is_exact() and succeeds and k > 0 {
    with_next(u, result).times(with_next(u, result)).at(k) == polynomial_of(a).at(k)
  } by {
    if succeeds and k > 0 {
      solves_square(values_of(u), result.exact_value(), polynomial_of(a).at(k))
    }
  }

  if a[0].signum() <= 0 { fail ObstacleKind.not_positive }
  if k == 0 { return a[0].square_root() }
  a[k].subtract(symmetric_sum(u, 1, k)).divide(u[0].add(u[0]))
}

// From a * u' = exponent * a' * u.
fn power<T: Scalar>(u: [T], a: [T], exponent: Constant, k: Size) -> T {
  require k == u.size, k < a.size
  claim if T.is_exact() and succeeds { exponent.is_exact() }
  claim if T.is_exact() and succeeds and k > 0 {
    is_power(with_next(u, result), polynomial_of(a), exponent.value(), k)
  } by {
    if succeeds and k > 0 {
      solves_power(values_of(u), result.exact_value(), polynomial_of(a), exponent.value())
    }
  }

  if k == 0 {
    is_whole = exponent.exact is some(exact) and exact.is_whole()
    if not is_whole and a[0].signum() <= 0 { fail ObstacleKind.not_positive }
    if a[0].signum() == 0 { fail ObstacleKind.zero_divisor }
    return a[0].raise(exponent)
  }

  p = T.of_constant(exponent)
  var total = T.of_int(0)
  for j in 0..k {
    invariant if T.is_exact() {
      total.exact_value() == power_sum(polynomial_of(u), polynomial_of(a), exponent.value(), k, j)
    }

    weight = p.multiply(T.of_int(k - j)).subtract(T.of_int(j))
    total = total.add(weight.multiply(a[k - j]).multiply(u[j]))
  }

  total.divide(T.of_int(k).multiply(a[0]))
}

// From a * u' = a'.
fn logarithm<T: Scalar>(u: [T], a: [T], k: Size) -> T {
  require k == u.size, k < a.size
  claim if T.is_exact() and succeeds and k > 0 {
    chained(with_next(u, result), polynomial_of(a), k) == polynomial_of(a).weighted().at(k)
  }

  if a[0].signum() <= 0 { fail ObstacleKind.not_positive }
  if k == 0 { return a[0].logarithm() }

  var total = T.of_int(0)
  for j in 1..k {
    invariant if T.is_exact() {
      total.exact_value() == convolution(polynomial_of(u).weighted(), polynomial_of(a), k, 1, j)
    }

    total = total.add(T.of_int(j).multiply(u[j]).multiply(a[k - j]))
  }

  share = total.divide(T.of_int(k))
  next = a[k].subtract(share).divide(a[0])
  proof if T.is_exact() {
    solves_logarithm(values_of(u), next.exact_value(), polynomial_of(a), share.exact_value())
  }

  next
}

// From u' = a' * slope, as for the sine of a, whose slope is its cosine.
fn chain_rule<T: Scalar>(a: [T], slope: [T], k: Size) -> T {
  require 1 <= k <= slope.size, k < a.size
  claim if T.is_exact() {
    whole(k).times(result.exact_value()) == chained(polynomial_of(a), polynomial_of(slope), k)
  }

  proof first_term_has_no_weight(polynomial_of(a), polynomial_of(slope), k, k + 1)
  proof polynomial.term_of_product(polynomial_of(a).weighted(), polynomial_of(slope), k)
  var total = T.of_int(0)
  for j in 1..k + 1 {
    invariant if T.is_exact() {
      total.exact_value() == convolution(polynomial_of(a).weighted(), polynomial_of(slope), k, 1, j)
    }

    total = total.add(T.of_int(j).multiply(a[j]).multiply(slope[k - j]))
  }

  total.divide(T.of_int(k))
}
