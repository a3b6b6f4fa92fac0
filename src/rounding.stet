// Bounds how far an error in some of a routine's series moves the rest, along with their rounding.
import ./expansion { float_size }
import ./routine { Routine, Term }

// Errors are only estimated, so one has to be this many times a limit to count as being beyond it.
pub const margin = 16.0

// Bounds the rounding error in each series' value. In sin(3.1 * t), for instance, it grows with t.
pub fn noise(routine: Routine, known: [List<F64>], refine: fn(Size, F64) -> F64) -> List<F64> {
  spread(routine, expansion.sizes(known), refine)
}

// Passes an error of any kind on through the routine, whose series have these sizes. `refine` is
// given each series and the most that its operands' errors and its own rounding could move it. It
// returns the bound to go on with, and so says where errors come in.
pub fn spread(routine: Routine, sizes: [F64], refine: fn(Size, F64) -> F64) -> List<F64> {
  var bounds = List<F64>()
  bounds.reserve(sizes.size)
  for at, operation in routine.operations {
    inherited = match operation {
      :variable(_) | :time => 0.0
      :shift(a, _) | :sine(a) | :cosine(a) => bounds[a]
      :scale(a, factor) => float_size(factor) * bounds[a]
      :sum(a, b) | :difference(a, b) => bounds[a] + bounds[b]
      :square(a) => (2.0 * sizes[a] + bounds[a]) * bounds[a]
      :product(a, b) => (sizes[a] + bounds[a]) * bounds[b] + sizes[b] * bounds[a]
      :quotient(a, b) => (bounds[a] + sizes[at] * bounds[b]) / sizes[b]
      :sqrt(a) => bounds[a] / (2.0 * sizes[at])
      :power(a, exponent) => float_size(exponent) * sizes[at] * (bounds[a] / sizes[a])
      :exponential(a) => sizes[at] * bounds[a]
      :logarithm(a) => bounds[a] / sizes[a]
    }

    bounds.push(refine(at, inherited + F64.epsilon() * sizes[at]))
  }

  bounds
}

// Returns the bound on a term's error, given the bound for each series.
pub fn error_in(term: Term, bounds: [F64]) -> F64 {
  match term {
    :constant(_) => 0.0
    :scaled(factor, a) => float_size(factor) * bounds[a]
  }
}
