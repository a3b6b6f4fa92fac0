// Finds a pulse that floats can't resolve. A shorter step doesn't help there: the pulse's place is
// rounded at each step, and a step that's short enough doesn't move the state at all.
import ./expansion { Expansion, float_size, to_float, value_at }
import ./rounding { margin }
import ./routine { Operation, Routine }

// The relative error that rounding may make in a pulse.
const max_blur = 1e-7

// A value that a step reaches exactly, as the time always is, can still move only from one float to
// the next. Counting this share of its rounding leaves a pulse a few hundred floats to be flown in.
const exact_share = 1e-5

// A power is treated as an exponential from this exponent on. If its base can be 0, rounding there
// is harmless, so it needs an exponent that makes it underflow long before.
const steep_exponent = 16.0
const steep_exponent_with_zeros = 1024.0

pub fn is_exponential(operation: Operation) -> Bool {
  operation is :exponential(_) or (operation is :power(_, p) and float_size(p) >= steep_exponent)
}

// Returns the logarithm of an exponential or a steep power, which doesn't underflow as they do.
pub fn exponent(operation: Operation, point: Expansion, noise: [F64]) -> Parabola? {
  match operation {
    :exponential(a) => Parabola(point, noise, a)
    :power(a, p) if is_exponential(operation) => {
      Parabola(point, noise, a).logarithm() * to_float(p)
    }
    else => none
  }
}

// Returns a series that rounding blurs too much at the end of the step from `here` to `next`.
pub fn blurred_series(routine: Routine, here: Expansion, next: Expansion) -> Size? {
  // The worst case is already known, and nearly always settles it.
  if first_blurred(routine, next, next.noise) is none { return none }

  h = next.time - here.time
  noise = rounding.noise(routine, next.known, (at, worst) => match routine.operations[at] {
    :time => exact_share * worst
    :variable(_) => {
      change = value_at(here.known[at][1..], h) * h
      max((next.known[at][0] - here.known[at][0] - change).abs(), exact_share * worst)
    }

    // A large angle is blurred without being a pulse, until something sharpens it a hundredfold.
    :sine(_) | :cosine(_) => min(worst, max_blur / 100.0)
    else => worst
  })

  first_blurred(routine, next, noise)
}

fn first_blurred(routine: Routine, point: Expansion, noise: [F64]) -> Size? {
  for at in 0..routine.operations.size {
    if is_blurred(routine, point, noise, at) { return at }
  }

  none
}

// A pulse is made by an exponential, by a steep power, or by a divisor or a logarithm's argument
// that dips and rises again. A square root only makes a corner there.
fn is_blurred(routine: Routine, point: Expansion, noise: [F64], at: Size) -> Bool {
  if exponent(routine.operations[at], point, noise) is some(parabola) {
    return parabola.blurs_as_exponent()
  }

  match routine.operations[at] {
    :square(_) => {
      0.0 < max_blur * point.known[at][0] < noise[at]
        and is_steep_whole_power(routine, at)
        and Parabola(point, noise, at).logarithm().blurs_as_exponent()
    }
    :quotient(_, a) | :power(a, _) | :logarithm(a) => Parabola(point, noise, a).blurs_as_divisor()
    else => false
  }
}

// A series' first three coefficients, with the noise in its value and the most that could be.
pub data Parabola { value: F64, slope: F64, bend: F64, noise: F64, worst_noise: F64 }

pub Parabola is vector

pub fn Parabola.new(point: Expansion, noise: [F64], at: Size) -> Parabola {
  [value, slope, bend, ..] = point.known[at] else panic("an order is at least 2")
  Parabola { value, slope, bend, noise: noise[at], worst_noise: point.noise[at] }
}

pub fn Parabola.logarithm(self) -> Parabola {
  relative = self / @value
  bend = relative.bend - relative.slope * relative.slope / 2.0
  Parabola { ..relative, value: @value.abs().ln(), bend }
}

// Returns how far down its flank an exponent is. That's from the parabola's top, unless 0 is
// nearer.
pub fn Parabola.depth(self) -> F64 {
  @value.abs().min_ignoring_nan(@slope * @slope / (4.0 * @bend.abs()))
}

fn Parabola.blurs_as_exponent(self) -> Bool {
  // Far down a flank more noise is harmless, since little of the pulse is there.
  // Where the pulse is 0, the noise only matters if all of it could be a few floats away.
  @noise.abs() > max_blur * max(@depth(), 1.0)
    and (@value + margin * @worst_noise.abs()).exp() > 0.0
}

// Only a divisor that's near its turning point counts. One that's heading for 0 doesn't, so that a
// flight still gets as close to a singular point as it can.
fn Parabola.blurs_as_divisor(self) -> Bool {
  @noise > max_blur * @value.abs() and (@value * @bend).abs() > @slope * @slope
}

// Follows the squarings and products that make a whole power back to its base.
fn is_steep_whole_power(routine: Routine, series: Size) -> Bool {
  var at = series, exponent = 1.0
  while exponent < steep_exponent_with_zeros {
    if routine.operations[at] is :square(_) { exponent *= 2.0 }
    match routine.operations[at] {
      :square(operand) | :scale(operand, _) | :product(_, operand) => at = operand
      :exponential(_) | :power(_, _) => return exponent >= steep_exponent
      else => return false
    }
  }

  true
}
