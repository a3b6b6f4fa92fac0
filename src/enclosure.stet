// Bounds what each of a routine's quantities does all through a step, while the variables follow
// their series. The series at a step's ends can't tell: far from a bell curve, all its terms are 0.
//
// A quantity is bounded in two ways, and each mends the other. Its series with a bound on the error
// (a Taylor model) sees that x^2 + y^2 is steady in an orbit, and interval arithmetic sees that
// exp(-t^2) is tiny even where its series is useless.
import ./expansion { Expansion, to_float }
import ./interval { Interval, everything }
import ./rounding { margin }
import ./routine { Operation, Routine }

// A bound on how far a quantity is from its series, split by where the difference arose.
pub data Error {
  ordinary: F64 = 0.0,  // in rounding, or in a series that follows its quantity to the tolerance
  flat: F64 = 0.0,      // in a small product or quotient, which may start as flatly as t^30
  hidden: F64 = 0.0,    // in any other series, where it may be a pulse
}

fn Error.total(self) -> F64 { @ordinary + @flat + @hidden }

fn Error.plus(self, other: Error) -> Error {
  Error {
    ordinary: @ordinary + other.ordinary,
    flat: @flat + other.flat,
    hidden: @hidden + other.hidden,
  }
}

fn Error.map(self, change: fn(F64) -> F64) -> Error {
  Error { ordinary: change(@ordinary), flat: change(@flat), hidden: change(@hidden) }
}

// In an exponent or a divisor, a flat start may be the top of a pulse, as it is in exp(-t^30).
fn Error.without_flat(self) -> Error { Error { ordinary: @ordinary, hidden: @hidden + @flat } }

pub fn Error.times(self, gain: F64) -> Error { @map(part => product(part, gain)) }

// A bound may overflow, but what's exactly 0 stays so.
fn product(a: F64, b: F64) -> F64 {
  if a == 0.0 or b == 0.0 { 0.0 } else { a * b }
}

// `values` has every value of the quantity in the step, and `size` bounds its series.
pub data Enclosure { values: Interval, size: F64, error: Error }

// Has the series' values as well as the quantity's.
fn Enclosure.reach(self) -> Interval { @values.widened(@error.total()) }

// What an operation makes of its operands' enclosures. `truncation` is the error that its series
// would have even if theirs had none.
data Outcome { values: Interval = everything(), inherited: Error = Error {}, truncation: F64 = 0.0 }

// Encloses each series for a step of h, which may be negative. Returns none if a divisor, or the
// argument of a root, a power or a logarithm, might reach 0.
pub fn enclose(routine: Routine, here: Expansion, h: F64, tolerance: F64) -> List<Enclosure>? {
  known = here.known
  terms = Terms(known, h)
  var enclosures = List<Enclosure>()
  enclosures.reserve(known.size)
  for at, operation in routine.operations {
    (span, size) = span_and_size(terms.of(at))
    outcome = try outcome(operation, at, span, enclosures, terms)
    var truncation = outcome.truncation

    // A series whose last terms have underflowed has no tail, and looks exact. It's trusted only
    // while its values stay close together. No series is trusted if they may go far beyond it.
    if operation is :exponential(_) | :power(_, _) {
      has_underflowed = known[at][terms.count - 1].abs() < F64.smallest_normal()
      trusted_size = if has_underflowed { outcome.values.smallest_size() } else { size }
      if outcome.values.largest_size() > margin * trusted_size { truncation = F64.infinity() }
    }

    // However wrong the series is, it's no further from the quantity than this.
    most = outcome.values.largest_size() + size
    truncation = truncation.min_ignoring_nan(most)

    // If a step moves a quantity no more than rounding does, a shorter one may not move it at all.
    is_blurred = span.high - span.low + truncation <= margin * here.noise[at]
    error = outcome.inherited
      .map(part => part.min_ignoring_nan(most))
      .plus(classified(truncation, operation, size, tolerance, is_blurred))
      .plus(Error { ordinary: F64.epsilon() * size })

    values = span.widened(error.total()).overlap(outcome.values)
    enclosures.push(Enclosure { values, size, error })
  }

  enclosures
}

fn classified(
  truncation: F64,
  operation: Operation,
  size: F64,
  tolerance: F64,
  is_blurred: Bool,
) -> Error {
  allowed = margin * tolerance
  if truncation <= allowed * size + F64.smallest_normal() { return Error { ordinary: truncation } }
  if operation is :square(_) | :product(_, _) | :quotient(_, _) {
    if is_blurred { return Error { ordinary: truncation } }
    if truncation <= allowed { return Error { flat: truncation } }
  }

  Error { hidden: truncation }
}

// Each truncation comes from the equation that the operation's recurrence solves. The series meets
// that equation up to its order, and what's left over is the tail of a product.
fn outcome(
  operation: Operation,
  at: Size,
  span: Interval,
  earlier: [Enclosure],
  terms: Terms,
) -> Outcome? {
  match operation {
    :variable(_) | :time => Outcome {}
    :shift(a, amount) => Outcome {
      values: earlier[a].values.map(value => value + to_float(amount)),
      inherited: earlier[a].error,
    }
    :scale(a, factor) => Outcome {
      values: earlier[a].values.map(value => value * to_float(factor)),
      inherited: earlier[a].error.times(to_float(factor).abs()),
    }
    :sum(a, b) => Outcome {
      values: earlier[a].values.plus(earlier[b].values),
      inherited: earlier[a].error.plus(earlier[b].error),
    }
    :difference(a, b) => Outcome {
      values: earlier[a].values.plus(earlier[b].values.map(value => -value)),
      inherited: earlier[a].error.plus(earlier[b].error),
    }
    :square(a) => Outcome {
      values: earlier[a].values.squared(),
      inherited: earlier[a].error.times(2.0 * earlier[a].reach().largest_size()),
      truncation: terms.tail(a, a),
    }
    :product(a, b) => Outcome {
      values: earlier[a].values.times(earlier[b].values),
      inherited: earlier[a].error.times(earlier[b].reach().largest_size())
        .plus(earlier[b].error.times(earlier[a].reach().largest_size())),
      truncation: terms.tail(a, b),
    }
    :quotient(a, b) => {
      gap = try gap(earlier[b].values)
      Outcome {
        values: earlier[a].values.times(earlier[b].values.map(value => 1.0 / value)),
        inherited: earlier[a].error.plus(earlier[b].error.without_flat().times(span.largest_size()))
          .times(1.0 / gap),
        truncation: terms.tail(at, b) / gap,
      }
    }
    :sqrt(a) => {
      gain = 1.0 / max((try gap(earlier[a].values)).sqrt() + span.low, 0.0)
      Outcome {
        values: earlier[a].values.map(value => value.sqrt()),
        inherited: earlier[a].error.times(gain),
        truncation: product(terms.tail(at, at), gain),
      }
    }
    :power(a, exponent) => {
      (base, p) = (earlier[a].reach(), to_float(exponent))
      gap = try gap(base)
      values = base.map(value => value.pow(p))
      growth = values.largest_size() / values.smallest_size()
      Outcome {
        values,
        inherited: earlier[a].error.without_flat()
          .times(p.abs() * values.largest_size())
          .times(1.0 / gap),
        truncation: product(terms.tail(at, a) / gap, max(p.abs(), 1.0) * growth),
      }
    }
    :sine(a) | :cosine(a) => {
      companion = if operation is :sine(_) { at + 1 } else { at - 1 }
      Outcome {
        values: Interval { low: -1.0, high: 1.0 },
        inherited: earlier[a].error,
        truncation: terms.tail(at, a) + terms.tail(companion, a),
      }
    }
    :exponential(a) => {
      exponent = earlier[a].reach()
      Outcome {
        values: earlier[a].values.map(value => value.exp()),
        inherited: earlier[a].error.without_flat().times(exponent.high.exp()),
        truncation: product(terms.tail(at, a), (exponent.high - exponent.low).exp()),
      }
    }
    :logarithm(a) => {
      gap = try gap(earlier[a].reach())
      Outcome {
        values: earlier[a].values.map(value => value.ln()),
        inherited: earlier[a].error.times(1.0 / gap),
        truncation: terms.tail(at, a) / gap,
      }
    }
  }
}

// Returns how far the values stay from 0, or none if they don't.
fn gap(values: Interval) -> F64? {
  if values.smallest_size() > 0.0 { values.smallest_size() } else { none }
}

// The terms of every series at the end of a step, one series after another.
type Terms { values: List<F64>, count: Size }

fn Terms.new(known: [List<F64>], h: F64) -> Terms {
  count = known[0].size

  // A power of h is applied in two halves, since it may be out of range where the term isn't.
  var powers = List.filled(count / 2 + 1, 1.0)
  for k in 0..count / 2 {
    powers[k + 1] = (powers[k] * h).clamp(-F64.max_value(), F64.max_value())
  }

  halves = List.filled_by(count, k => (powers[k / 2], powers[(k + 1) / 2]))

  var values = List.filled(known.size * count, 0.0)
  for at, coefficients in known {
    edit row = values[at * count..][..count]
    for k, (first, second) in halves { row[k] = coefficients[k] * first * second }
  }

  Terms { values, count }
}

fn Terms.of(self, series: Size) -> [F64] { @values[series * @count..][..@count] }

// Adds up the sizes of the terms that are beyond the order in the product of two series.
fn Terms.tail(self, a: Size, b: Size) -> F64 {
  (left, right) = (@of(a), @of(b))
  var total = 0.0, last_terms = 0.0
  for k in 1..@count {
    last_terms += right[@count - k].abs()
    total += left[k].abs() * last_terms
  }

  total
}

// Returns the values that a series can take in the step, and the sum of its terms' sizes.
fn span_and_size(terms: [F64]) -> (Interval, F64) {
  var fall = 0.0, rise = 0.0
  for term in terms[1..] {
    if term < 0.0 { fall -= term } else { rise += term }
  }

  (Interval { low: terms[0] - fall, high: terms[0] + rise }, terms[0].abs() + fall + rise)
}
