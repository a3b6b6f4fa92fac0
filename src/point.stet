// Works out conditions and new values at one moment, with the rounding that there may be in each.
import ./constant { Constant }
import ./routine { Excerpt, Routine }
import ./scalar { Obstacle }
import ./series { Blocked }
import ./step { Expansion }

pub type Side = below | above

pub fn Side.opposite(self) -> Side {
  if self is :below { :above } else { :below }
}

// A value, and how far rounding may have moved it.
pub data Reading { value: F64, noise: F64 = 0.0 }

// Returns none if the value is within rounding of 0.
pub fn Reading.side(self) -> Side? {
  if @value > @noise { :above } else if @value < -@noise { :below } else { none }
}

// Says whether a value that comes from this side has got to 0 or beyond, going by its sign alone.
pub fn Reading.has_left(self, side: Side) -> Bool {
  if side is :below { @value >= 0.0 } else { @value <= 0.0 }
}

pub fn float_spacing(value: F64) -> F64 { value.abs().nextafter(F64.infinity()) - value.abs() }

// A moment that was rounded to this float. That's anything short of the floats on either side.
pub fn rounded_time(time: F64) -> Reading {
  Reading { value: time, noise: 0.99 * float_spacing(time) }
}

// A variable's rounding, for each unit of the terms that are added up to get its value.
pub const variable_rounding = 2.0 * F64.epsilon()

pub data Point { time: Reading, state: List<Reading> }

pub fn Point.new(time: F64, state: [F64]) -> Point {
  Point {
    time: Reading { value: time },
    state: state.map(value => Reading { value, noise: variable_rounding * value.abs() }),
  }
}

pub fn Point.values(self) -> List<F64> { @state.map(reading => reading.value) }

// Returns the value of each of the excerpt's terms. Fails if one is undefined.
pub fn Point.read(self, excerpt: Excerpt) -> List<Reading> {
  here = @evaluate(excerpt.routine)
  check_is_defined(excerpt.routine, here)
  readings(excerpt, here)
}

// Returns coefficient 0 of each series, and its rounding.
pub fn Point.evaluate(self, routine: Routine) -> Expansion {
  known = series.expand(routine, @time.value, @values(), 0)
  noise = step.rounding_noise(routine, known, (at, worst) => {
    // Below the smallest normal float, rounding no longer shrinks with the value.
    F64.smallest_normal() + match routine.operations[at] {
      :variable(_) => @state[at].noise
      :time => @time.noise
      else => worst
    }
  })

  Expansion { time: @time.value, known, noise }
}

// As in an equation, a divisor or an argument that's lost in rounding counts as 0.
fn check_is_defined(routine: Routine, here: Expansion) {
  for at, operation in routine.operations {
    (argument, obstacle) = match operation {
      :quotient(_, a) => (a, Obstacle.zero_divisor)
      :power(a, exponent) if exponent.is_negative() => (a, Obstacle.zero_divisor)
      :sqrt(a) | :power(a, _) | :logarithm(a) => (a, Obstacle.not_positive)
      else => continue
    }

    if here.known[argument][0].abs() <= here.noise[argument] {
      fail Blocked { line: routine.lines[at], obstacle }
    }
  }
}

// A term that's too large for a float gets a value that isn't finite.
pub fn readings(excerpt: Excerpt, here: Expansion) -> List<Reading> {
  excerpt.terms.map(term => match term {
    :constant(value) => Reading { value: float_or_infinity(value) }
    :scaled(constant, a) => {
      factor = float_or_infinity(constant)
      Reading { value: factor * here.known[a][0], noise: factor.abs() * here.noise[a] }
    }
  })
}

fn float_or_infinity(value: Constant) -> F64 {
  value.to_float() catch _ { F64.infinity() }
}
