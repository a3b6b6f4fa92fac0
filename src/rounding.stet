// Bounds how far an error in some of a routine's series moves the rest, along with their rounding.
import ./expansion { float_size }
import ./routine { Routine, Term }

// Errors are only estimated, so one has to be this many times a limit to count as being beyond it.
pub const margin = 16.0

// Bounds the rounding error in each series' value. In sin(3.1 * t), for instance, it grows with t.
// `refine` is given each series and its bound, and returns the bound to go on with.
pub fn noise(routine: Routine, known: [List<F64>], refine: fn(Size, F64) -> F64) -> List<F64> {
  sizes = known.map(terms => terms[0].abs())
  var bounds = List<F64>()
  bounds.reserve(sizes.size)
  for at, operation in routine.operations {
    inherited = match operation {
      :variable(_) | :time => 0.0
      :shift(a, _) | :sine(a) | :cosine(a) => bounds[a]
      :scale(a, factor) => float_size(factor) * bounds[a]
      :sum(a, b) | :difference(a, b) => bounds[a] + bounds[b]
      :square(a) => (2.0 * sizes[a] + bounds[a]) * bounds[a]
      :product(a, b) => (sizes[a] + bounds[a]) * bounds[b] + sizes[b] * bounds[a]
      :quotient(a, b) => (bounds[a] + sizes[at] * bounds[b]) / sizes[b]
      :sqrt(a) => bounds[a] / (2.0 * sizes[at])
      :power(a, exponent) => float_size(exponent) * sizes[at] * (bounds[a] / sizes[a])
      :exponential(a) => sizes[at] * bounds[a]
      :logarithm(a) => bounds[a] / sizes[a]
    }

    bounds.push(refine(at, inherited + F64.epsilon() * sizes[at]))
  }

  bounds
}

pub fn noise_in(term: Term, noise: [F64]) -> F64 {
  match term {
    :constant(_) => 0.0
    :scaled(factor, a) => float_size(factor) * noise[a]
  }
}
