// Keeps count of a flight's own error, which adds up over its steps. A swing that's no larger may
// not be real, as when a circular orbit has become slightly oval.
import ./expansion { Expansion, total_size }
import ./point { Point, variable_rounding }
import ./rounding { error_in }
import ./routine { Routine }

// A rough flight's error is counted up to this share of a variable's size. It would otherwise grow
// until it hid every event.
const most_error = 1e-6

pub type Doubt {
  routine: read Routine,
  roundings: List<F64>,   // Each variable's error, as a multiple of its rounding.
  rate_noise: List<F64>,  // The rounding in each one's rate, in the latest step.
}

pub fn Doubt.new(routine: Routine) -> Doubt {
  zeros = List.filled(routine.variables.size, 0.0)
  Doubt { routine, roundings: zeros, rate_noise: zeros }
}

// Counts a step from `start`. It rounds each variable that it moves, and its series may be short of
// the truth by as much as the tolerance.
pub fn Doubt.add_step(edit self, start: Expansion, length: F64, tolerance: F64) {
  noise = rounding.noise(@routine, start.known, (at, worst) => {
    if @routine.operations[at] is :time { 0.0 } else { worst }
  })

  for at, variable in @routine.variables {
    terms = start.known[at]
    @rate_noise[at] = error_in(variable.rate, noise)
    if terms[1..].all(term => term == 0.0) { continue }
    truncation = share_of_last_terms(terms, length).min_ignoring_nan(tolerance)
    added = max(truncation / variable_rounding, 1.0)
    @roundings[at] = min(@roundings[at] + added, most_error / variable_rounding)
  }
}

// It takes the last two, since one may be 0 by symmetry.
fn share_of_last_terms(terms: [F64], length: F64) -> F64 {
  first = terms.size - 2
  total_size(terms[first..], length) * length.powi(first) / total_size(terms, length)
}

// Gives each variable its error, at a point that's this long after the latest step's start.
pub fn Doubt.marked(self, take point: Point, elapsed: F64) -> Point {
  for at, roundings in @roundings {
    edit variable = point.state[at]
    variable.error = roundings * variable.noise + 2.0 * @rate_noise[at] * elapsed
  }

  point
}

// Goes on from the state that a `set` has left. A new value has the error of what it's made from.
pub fn Doubt.carry_over(edit self, before: Point, after: Point) {
  for at, variable in after.state {
    if variable == before.state[at] { continue }
    roundings = if variable.error > variable.noise { variable.error / variable.noise } else { 0.0 }
    @roundings[at] = min(roundings, most_error / variable_rounding)
  }
}
