// A routine's series about one moment, in floats, and the arithmetic that reads them.
import ./accuracy { Order }
import ./constant { Constant }
import ./rounding
import ./routine { Routine }
import ./series

// The coefficients of each of a routine's series, about one moment, and the rounding error in each
// one's value.
pub data Expansion { time: F64, known: List<List<F64>>, noise: List<F64> }

pub fn Expansion.new(routine: Routine, time: F64, state: [F64], order: Order) -> Expansion {
  known = series.expand(routine, time, state, order)
  noise = rounding.noise(routine, known, (_, worst) => worst)
  Expansion { time, known, noise }
}

pub fn Expansion.state(self, routine: Routine) -> List<F64> {
  @known[..routine.variables.size].map(terms => terms[0])
}

pub fn Expansion.state_at(self, routine: Routine, time: F64) -> List<F64> {
  @known[..routine.variables.size].map(terms => value_at(terms, time - @time))
}

// Returns the size of each series' value.
pub fn sizes(known: [List<F64>]) -> List<F64> { known.map(terms => terms[0].abs()) }

pub fn value_at(terms: [F64], h: F64) -> F64 {
  var value = 0.0
  for term in reverse terms { value = value * h + term }
  value
}

pub fn slope_at(terms: [F64], h: F64) -> F64 {
  var slope = 0.0
  for k in reverse 1..terms.size { slope = slope * h + F64(k) * terms[k] }
  slope
}

// Adds up the terms' sizes, which bounds the series for every step up to this length.
pub fn total_size(terms: [F64], length: F64) -> F64 {
  var total = 0.0
  for term in reverse terms { total = total * length + term.abs() }
  total
}

pub fn to_float(value: Constant) -> F64 {
  value.to_float() catch _ { panic("the expansion has used this constant as a float") }
}

pub fn float_size(value: Constant) -> F64 { to_float(value).abs() }
