// What each operation's coefficients have to be, for claims. Each rule is the equation that defines
// the series, and not the recurrence that solves it.
import ./polynomial { Polynomial, constant }
import ./rational { Rational, whole }
import ./routine { Routine, Term }
import ./scalar { Scalar }

pub spec fn values_of<T: Scalar>(numbers: [T]) -> [Rational] {
  numbers.map(number => number.exact_value())
}

pub spec fn polynomial_of<T: Scalar>(terms: [T]) -> Polynomial { polynomial.of(values_of(terms)) }

// A start, and the coefficients of each of a routine's series about it.
pub spec data Table { time: Rational, state: List<Rational>, series: List<Polynomial> }

pub spec fn table_of<T: Scalar>(time: T, state: [T], known: [List<T>]) -> Table {
  Table {
    time: time.exact_value(),
    state: values_of(state),
    series: known.map(terms => polynomial_of(terms)),
  }
}

pub spec fn Table.get(self, at: Int) -> Polynomial { @series.get(at) else constant(whole(0)) }

pub spec fn Table.with_series(self, at: Int, series: Polynomial) -> Table {
  require 0 <= at < @series.size

  Table { ..self, series: @series.with_item_at(at, series) }
}

pub spec fn Table.value(self, term: Term) -> Polynomial {
  match term {
    :constant(value) => constant(value.value())
    :scaled(factor, series) => @get(series).scaled(factor.value())
  }
}

pub spec fn time_from(start: Rational) -> Polynomial { polynomial.of([start, whole(1)]) }

// Says whether the series at a position has the right coefficient of h^k, given the others. A
// differential equation is multiplied by h, so `u.weighted()` stands for u'. It leaves coefficient
// 0 open, and so does this.
pub spec fn Table.is_true(self, routine: Routine, at: Int, k: Int) -> Bool {
  opaque

  operation = routine.operations.get(at) else return false
  u = @get(at)
  match operation {
    :variable(_) => {
      variable = routine.variables.get(at) else return false
      if k == 0 { return @state.get(at) == u.at(0) }
      u.weighted().at(k) == @value(variable.rate).at(k - 1)
    }
    :time => u.at(k) == time_from(@time).at(k)
    :shift(a, amount) => u.at(k) == @get(a).plus(constant(amount.value())).at(k)
    :scale(a, factor) => u.at(k) == @get(a).scaled(factor.value()).at(k)
    :sum(a, b) => u.at(k) == @get(a).plus(@get(b)).at(k)
    :difference(a, b) => u.at(k) == @get(a).minus(@get(b)).at(k)
    :square(a) => u.at(k) == @get(a).times(@get(a)).at(k)
    :product(a, b) => u.at(k) == @get(a).times(@get(b)).at(k)
    :quotient(a, b) => u.times(@get(b)).at(k) == @get(a).at(k)
    :sqrt(a) => k == 0 or u.times(u).at(k) == @get(a).at(k)
    :power(a, exponent) => k == 0 or is_power(u, @get(a), exponent.value(), k)
    :sine(a) => k == 0 or u.weighted().at(k) == chained(@get(a), @get(at + 1), k)
    :cosine(a) => k == 0 or u.weighted().at(k) == chained(@get(a), @get(at - 1), k).negated()
    :exponential(a) => k == 0 or u.weighted().at(k) == chained(@get(a), u, k)
    :logarithm(a) => k == 0 or chained(u, @get(a), k) == @get(a).weighted().at(k)
  }
}

// Says that each series is true below coefficient k, and that those before `at` are in k too.
pub spec fn is_true_up_to(table: Table, routine: Routine, k: Int, at: Int) -> Bool {
  every position in 0..routine.operations.size {
    every j in 0..if position < at { k + 1 } else { k } { table.is_true(routine, position, j) }
  }
}

// Coefficient k of h * inner' * slope.
pub spec fn chained(inner: Polynomial, slope: Polynomial, k: Int) -> Rational {
  inner.weighted().times(slope).at(k)
}

// Says whether u' * a = exponent * a' * u, in the coefficient of h^k.
pub spec fn is_power(u: Polynomial, a: Polynomial, exponent: Rational, k: Int) -> Bool {
  chained(u, a, k) == exponent.times(chained(a, u, k))
}
