// Decides how long a step may be. A length is proposed from the last terms of the series, and then
// the step is tested, since those terms can mislead: at t = 0, they're all 0 for x' = t^30. It's
// tested all along its length as well as at its end, since a pulse can be 0 at both ends.
import ./constant { Constant }
import ./enclosure { Enclosure, Error }
import ./routine { Routine, Term }
import ./series { Blocked }

pub type Order = u32 where it >= 2, "has to be at least 2"
pub type Tolerance = F64 where 0.0 < it < 1.0, "has to be between 0 and 1"

// The tolerance is the error to aim for in one step, relative to each variable's own size.
pub data Accuracy { order: Order, tolerance: Tolerance }

// The part of a series' radius of convergence that makes its last term as small as the tolerance.
fn Accuracy.share_of_radius(self) -> F64 { @tolerance.pow(1.0 / F64(@order)) }

// No step can be more accurate than a float.
fn Accuracy.reachable_tolerance(self) -> F64 { max(@tolerance, F64.epsilon()) }

// How many times too large an estimated error has to be for a step to be refused.
pub const margin = 16.0

// Below this a variable may lose digits, so that one which dies away can be flown on.
const tiny = 1e-100

// With no more terms than this, a variable needs so many steps that their errors spoil its digits.
const least_terms = 3

// The order that needs the least work for a tolerance (Jorba and Zou, 2005).
pub fn best_order(tolerance: Tolerance) -> Order {
  order = (1.0 - tolerance.ln() / 2.0).ceil().to_int() else panic("a tolerance is above 0")
  u32(max(order, 2))
}

// The coefficients of each of a routine's series, about one moment, and the rounding error in each
// one's value.
pub data Expansion { time: F64, known: List<List<F64>>, noise: List<F64> }

pub fn Expansion.new(routine: Routine, time: F64, state: [F64], order: Order) -> Expansion {
  known = series.expand(routine, time, state, order)
  noise = rounding_noise(routine, known, (_, worst) => worst)
  Expansion { time, known, noise }
}

pub fn Expansion.state_at(self, routine: Routine, time: F64) -> List<F64> {
  @known[..routine.variables.size].map(terms => value_at(terms, time - @time))
}

// Says whether a variable that moves in this length of time has terms that dwindle to 0. Those
// propose no length.
pub fn Expansion.has_underflowed(self, routine: Routine, length: F64) -> Bool {
  @known[..routine.variables.size].any(terms => {
    terms.last() == 0.0
      and terms[1].abs() * length > F64.epsilon() * max(terms[0].abs(), tiny)
      and terms.last_where(term => term != 0.0) is some(last)
      and last.abs() < tiny * tiny
  })
}

// Estimates the radius of convergence from the last two terms, since one may be 0 by symmetry, and
// returns a share of it. That may be infinite.
pub fn Expansion.proposed_length(self, routine: Routine, accuracy: Accuracy) -> F64 {
  order = Int(accuracy.order)
  var radius = F64.infinity()
  for k in order - 1..=order {
    var largest = 0.0
    for terms in @known { largest = max(largest, terms[k].abs() / size_of(terms[0])) }
    radius = min(radius, largest.pow(-1.0 / F64(k)))
    for at, variable in routine.variables {
      // A rate that's lost in rounding has no digits to follow, and would ask for steps that are
      // too short to move the state.
      if @known[at][1].abs() < margin * noise_in(variable.rate, @noise) { continue }
      radius = min(radius, relative_radius(@known[at], k))
    }
  }

  // Only the test of a step may end a flight, so this never proposes less than the clock can tell.
  max(radius * accuracy.share_of_radius(), @time.abs() * F64.epsilon())
}

// Returns how long it takes term k to outgrow the first two. That doesn't depend on the variable's
// unit, so a tiny variable is followed as closely as a large one.
fn relative_radius(terms: [F64], k: Int) -> F64 {
  if k < 3 or terms[k] == 0.0 { return F64.infinity() }
  from_value = (terms[0] / terms[k]).abs().pow(1.0 / F64(k))
  from_slope = (terms[1] / terms[k]).abs().pow(1.0 / F64(k - 1))

  // A variable that's at rest at 0 has no size to go by.
  radius = max(from_value, from_slope)
  if radius > 0.0 { radius } else { F64.infinity() }
}

// Says whether every divisor, and every argument of a root, a power or a logarithm, stays away from
// 0 for this long. A series can run smoothly through such a point, and be the wrong function
// beyond.
pub fn Expansion.is_regular_for(self, routine: Routine, accuracy: Accuracy, length: F64) -> Bool {
  routine.operations.all(operation => match operation {
    :quotient(_, a) | :sqrt(a) | :power(a, _) | :logarithm(a) => {
      gap = @known[a][0].abs()

      // If a step's share of the gap were lost in rounding, time would go on and the state
      // wouldn't.
      is_resolved = gap * accuracy.share_of_radius() > 2.0 * @noise[a]
      is_resolved and total_size(@known[a][1..], length) * length < gap
    }
    else => true
  })
}

// A smaller variable's error is judged as if it had this size. A flat start, as in x' = t^30, is
// all of a variable that starts at 0, however short the step. So steps shrink until it's tiny, or
// until they're about as short as the clock can tell, and then an error is judged beside 1.
fn Expansion.least_size(self, h: F64) -> F64 {
  if h.abs() <= margin * F64.epsilon() * @time.abs() { 1.0 } else { tiny }
}

// Says whether a step of h is sure to have no force or singular point in it that the series miss.
pub fn Expansion.foresees(self, routine: Routine, accuracy: Accuracy, h: F64) -> Bool {
  tolerance = accuracy.reachable_tolerance()
  enclosures = enclosure.enclose(routine, self, h, tolerance) else return false
  for at, variable in routine.variables {
    :scaled(factor, a) = variable.rate else continue
    missed = enclosures[a].error.times(float_size(factor)).times(h.abs())
    if not @can_overlook(missed, enclosures[at].size, tolerance, h) { return false }
  }

  @foresees_early(routine, enclosures, tolerance, h)
}

// A pulse is judged by the variable's own size alone, so that even the weakest is felt.
pub fn Expansion.can_overlook(self, missed: Error, size: F64, tolerance: F64, h: F64) -> Bool {
  allowed = margin * tolerance
  missed.hidden <= allowed * size and missed.flat <= allowed * max(size, @least_size(h))
}

// Says whether the step's early parts, which may have a row or an event, hide nothing either. A
// pulse there is lost in the size that a variable such as t^4 only gets to later.
fn Expansion.foresees_early(
  self,
  routine: Routine,
  take enclosures: List<Enclosure>,
  tolerance: F64,
  h: F64,
) -> Bool {
  // A bound on a pulse's effect grows in step with the time. So if it's small beside a variable's
  // value and slope, it's small in every earlier part too.
  var part = h
  while @time + part / 2.0 != @time
      and not @foresees_late_half(routine, enclosures, tolerance, part, term_count: 2) {
    term_count = @known[0].size
    if not @foresees_late_half(routine, enclosures, tolerance, part, term_count) {
      enclosures = enclosure.enclose(routine, self, part, tolerance) else return false
      if not @foresees_late_half(routine, enclosures, tolerance, part, term_count) { return false }
    }

    part /= 2.0
  }

  true
}

// Judges what may be hidden up to h by the size that each variable's first terms have at h / 2.
fn Expansion.foresees_late_half(
  self,
  routine: Routine,
  enclosures: [Enclosure],
  tolerance: F64,
  h: F64,
  term_count: Size,
) -> Bool {
  for at, variable in routine.variables {
    :scaled(factor, a) = variable.rate else continue
    hidden = enclosures[a].error.hidden * float_size(factor) * h.abs()
    size = max(total_size(@known[at][..term_count], h.abs() / 2.0), tiny)
    if hidden > margin * margin * tolerance * size { return false }
  }

  true
}

// Says whether the step from here to `next` was accurate. Each variable's series has to arrive with
// the slope that its equation gives there, and without losing digits to terms that cancel. It fails
// if one goes astray because underflow has left it too few terms.
pub fn Expansion.leads_to(self, next: Expansion, routine: Routine, accuracy: Accuracy) -> Bool {
  h = next.time - @time
  tolerance = accuracy.reachable_tolerance()

  // No shorter step would reduce the rounding in the equations themselves, or the digits that their
  // parts lose to underflow, so those are allowed for. A step reaches its time exactly, however
  // late it is.
  noise = rounding_noise(routine, next.known, (at, worst) => {
    F64.smallest_normal()
      + (if routine.operations[at] is :time { F64.epsilon() * h.abs() } else { worst })
  })

  for at, variable in routine.variables {
    terms = @known[at]
    size = max(max(terms[0].abs(), next.known[at][0].abs()), @least_size(h))
    allowed = margin * tolerance * size
    rounding_error = F64.epsilon() * total_size(terms, h.abs())

    // A tiny part can be magnified without limit, as in ln(x), and mustn't excuse a large error.
    reach = h.abs() / F64(terms.size)
    most_excused = noise_in(variable.rate, next.noise) * reach + tolerance
    excused = (noise_in(variable.rate, noise) * reach).min_ignoring_nan(most_excused)
    truncation_error = (slope_at(terms, h) - next.known[at][1]).abs() * reach - margin * excused
    if truncation_error > allowed and has_too_few_terms(terms, h) {
      fail Blocked { line: routine.lines[at], obstacle: :underflow }
    }

    if not (rounding_error <= allowed and truncation_error <= allowed) { return false }
  }

  true
}

// A term that has underflowed can only matter in a step that's longer than 1.
fn has_too_few_terms(terms: [F64], h: F64) -> Bool {
  h.abs() > 1.0 and terms[min(least_terms, terms.size - 1)..].all(term => term == 0.0)
}

// Bounds the rounding error in each series' value. In sin(3.1 * t), for instance, it grows with t.
// `refine` is given each series and its bound, and returns the bound to go on with.
pub fn rounding_noise(
  routine: Routine,
  known: [List<F64>],
  refine: fn(Size, F64) -> F64,
) -> List<F64> {
  sizes = known.map(terms => terms[0].abs())
  var noise = List<F64>()
  noise.reserve(sizes.size)
  for at, operation in routine.operations {
    inherited = match operation {
      :variable(_) | :time => 0.0
      :shift(a, _) | :sine(a) | :cosine(a) => noise[a]
      :scale(a, factor) => float_size(factor) * noise[a]
      :sum(a, b) | :difference(a, b) => noise[a] + noise[b]
      :square(a) => (2.0 * sizes[a] + noise[a]) * noise[a]
      :product(a, b) => (sizes[a] + noise[a]) * noise[b] + sizes[b] * noise[a]
      :quotient(a, b) => (noise[a] + sizes[at] * noise[b]) / sizes[b]
      :sqrt(a) => noise[a] / (2.0 * sizes[at])
      :power(a, exponent) => float_size(exponent) * sizes[at] * (noise[a] / sizes[a])
      :exponential(a) => sizes[at] * noise[a]
      :logarithm(a) => noise[a] / sizes[a]
    }

    noise.push(refine(at, inherited + F64.epsilon() * sizes[at]))
  }

  noise
}

pub fn noise_in(term: Term, noise: [F64]) -> F64 {
  match term {
    :constant(_) => 0.0
    :scaled(factor, a) => float_size(factor) * noise[a]
  }
}

pub fn to_float(value: Constant) -> F64 {
  value.to_float() catch _ { panic("the expansion has used this constant as a float") }
}

pub fn float_size(value: Constant) -> F64 { to_float(value).abs() }

fn size_of(value: F64) -> F64 { max(value.abs(), 1.0) }

pub fn value_at(terms: [F64], h: F64) -> F64 {
  var value = 0.0
  for term in reverse terms { value = value * h + term }
  value
}

pub fn slope_at(terms: [F64], h: F64) -> F64 {
  var slope = 0.0
  for k in reverse 1..terms.size { slope = slope * h + F64(k) * terms[k] }
  slope
}

// Adds up the terms' sizes, which bounds the series for every step up to this length.
pub fn total_size(terms: [F64], length: F64) -> F64 {
  var total = 0.0
  for term in reverse terms { total = total * length + term.abs() }
  total
}
