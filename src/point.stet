// Works out conditions and new values at one moment, with the rounding that there may be in each.
import ./constant { Constant }
import ./expansion
import ./obstacle { Obstacle, ObstacleKind }
import ./rounding
import ./routine { Excerpt, Routine }
import ./series

pub type Side = below | above

pub fn Side.opposite(self) -> Side {
  if self is :below { :above } else { :below }
}

// A value, how far rounding may have moved it, and how far the whole flight's error may have.
pub data Reading { value: F64, noise: F64 = 0.0, error: F64 = 0.0 }

// Returns none if the value is within rounding of 0.
pub fn Reading.side(self) -> Side? {
  if @value > @noise { :above } else if @value < -@noise { :below } else { none }
}

// Says whether a value that comes from this side has got to 0 or beyond, going by its sign alone.
pub fn Reading.has_left(self, side: Side) -> Bool {
  if side is :below { @value >= 0.0 } else { @value <= 0.0 }
}

// A value at one moment, and how far rounding may have moved it. If the moment was itself rounded,
// `drift` is the value's change in that much time. It has a sign, so that it cancels in the gap
// between two things that move together. `error` is the whole flight's, or 0 if it wasn't asked
// for.
pub data Estimate { value: F64, noise: F64 = 0.0, drift: F64 = 0.0, error: F64 = 0.0 }

pub fn Estimate.reading(self) -> Reading {
  Reading { value: @value, noise: @noise + @drift.abs(), error: @error }
}

pub fn float_spacing(value: F64) -> F64 { value.abs().nextafter(F64.infinity()) - value.abs() }

// A moment that was rounded to this float. That's anything short of the floats on either side.
pub fn rounded_time(time: F64) -> Estimate {
  Estimate { value: time, drift: 0.99 * float_spacing(time) }
}

// A variable's rounding, for each unit of the terms that are added up to get its value.
pub const variable_rounding = 2.0 * F64.epsilon()

pub data Point { time: Estimate, state: List<Estimate> }

pub fn Point.new(time: F64, state: [F64]) -> Point {
  Point {
    time: Estimate { value: time },
    state: state.map(value => Estimate { value, noise: variable_rounding * value.abs() }),
  }
}

pub fn Point.values(self) -> List<F64> { @state.map(variable => variable.value) }

// Returns the value of each of the excerpt's terms, and fails if one is undefined. A term that's
// too large for a float gets a value that isn't finite.
pub fn Point.work_out(self, excerpt: Excerpt) -> List<Estimate> {
  estimates = @estimates(excerpt.routine)
  check_is_defined(excerpt.routine, estimates)
  excerpt.terms.map(term => match term {
    :constant(value) => Estimate { value: float_or_infinity(value) }
    :scaled(constant, a) => {
      (factor, unscaled) = (float_or_infinity(constant), estimates[a])
      Estimate {
        value: factor * unscaled.value,
        noise: factor.abs() * unscaled.noise,
        drift: factor * unscaled.drift,
        error: factor.abs() * unscaled.error,
      }
    }
  })
}

// Returns the value of each of the routine's series.
pub fn Point.estimates(self, routine: Routine) -> List<Estimate> {
  // A drift follows the same recurrences as coefficient 1.
  known = if @time.drift == 0.0 {
    series.expand(routine, @time.value, @values(), 0)
  } else {
    variables: List<List<F64>> = @state.map(variable => [variable.value, variable.drift])
    series.follow(routine, [@time.value, @time.drift], variables)
  }

  noise = @spread(routine, known, input => input.noise)
  var estimates = List.filled_by(known.size, at => {
    Estimate { value: known[at][0], noise: noise[at], drift: known[at].get(1) else 0.0 }
  })

  if @state.any(variable => variable.error > 0.0) {
    for at, error in @spread(routine, known, input => input.error) { estimates[at].error = error }
  }

  estimates
}

// Bounds how far each series' value is moved, if the time and the variables are off by this much.
fn Point.spread(self, routine: Routine, known: [List<F64>], off: fn(Estimate) -> F64) -> List<F64> {
  rounding.spread(routine, expansion.sizes(known), (at, worst) => {
    // Below the smallest normal float, rounding no longer shrinks with the value.
    F64.smallest_normal() + match routine.operations[at] {
      :variable(_) => off(@state[at])
      :time => off(@time)
      else => worst
    }
  })
}

// As in an equation, a divisor or an argument that's lost in rounding counts as 0.
fn check_is_defined(routine: Routine, estimates: [Estimate]) {
  for at, operation in routine.operations {
    a = operation.nonzero_operand() else continue
    if estimates[a].reading().side() is not none { continue }
    divides = operation is :quotient(_, _) or (operation is :power(_, p) and p.is_negative())
    kind: ObstacleKind = if divides { :zero_divisor } else { :not_positive }
    fail Obstacle { line: routine.lines[at], kind }
  }
}

fn float_or_infinity(value: Constant) -> F64 {
  value.to_float() catch _ { F64.infinity() }
}
