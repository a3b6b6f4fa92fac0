// Decides how long a step may be. A length is proposed from the last terms of the series, and then
// the step is tested, since those terms can mislead: at t = 0, they're all 0 for x' = t^30. It's
// tested all along its length as well as at its end, since a pulse can be 0 at both ends.
import ./accuracy { Accuracy }
import ./enclosure { Enclosure, Error }
import ./expansion { Expansion, float_size, slope_at, total_size }
import ./rounding { margin, noise_in }
import ./routine { Routine }
import ./series { Blocked }

// Below this a variable may lose digits, so that one which dies away can be flown on.
const tiny = 1e-100

// With no more terms than this, a variable needs so many steps that their errors spoil its digits.
const least_terms = 3

// Says whether a variable that moves in this length of time has terms that dwindle to 0. Those
// propose no length.
pub fn has_underflowed(here: Expansion, routine: Routine, length: F64) -> Bool {
  here.known[..routine.variables.size].any(terms => {
    terms.last() == 0.0
      and terms[1].abs() * length > F64.epsilon() * max(terms[0].abs(), tiny)
      and terms.last_where(term => term != 0.0) is some(last)
      and last.abs() < tiny * tiny
  })
}

// Estimates the radius of convergence from the last two terms, since one may be 0 by symmetry, and
// returns a share of it. That may be infinite.
pub fn proposed_length(here: Expansion, routine: Routine, accuracy: Accuracy) -> F64 {
  order = Int(accuracy.order)
  var radius = F64.infinity()
  for k in order - 1..=order {
    var largest = 0.0
    for terms in here.known { largest = max(largest, terms[k].abs() / size_of(terms[0])) }
    radius = min(radius, largest.pow(-1.0 / F64(k)))
    for at, variable in routine.variables {
      // A rate that's lost in rounding has no digits to follow, and would ask for steps that are
      // too short to move the state.
      if here.known[at][1].abs() < margin * noise_in(variable.rate, here.noise) { continue }
      radius = min(radius, relative_radius(here.known[at], k))
    }
  }

  // Only the test of a step may end a flight, so this never proposes less than the clock can tell.
  max(radius * accuracy.share_of_radius(), here.time.abs() * F64.epsilon())
}

// Returns how long it takes term k to outgrow the first two. That doesn't depend on the variable's
// unit, so a tiny variable is followed as closely as a large one.
fn relative_radius(terms: [F64], k: Int) -> F64 {
  if k < 3 or terms[k] == 0.0 { return F64.infinity() }
  from_value = (terms[0] / terms[k]).abs().pow(1.0 / F64(k))
  from_slope = (terms[1] / terms[k]).abs().pow(1.0 / F64(k - 1))

  // A variable that's at rest at 0 has no size to go by.
  radius = max(from_value, from_slope)
  if radius > 0.0 { radius } else { F64.infinity() }
}

// Says whether every divisor, and every argument of a root, a power or a logarithm, stays away from
// 0 for this long. A series can run smoothly through such a point, and be the wrong function
// beyond.
pub fn is_regular_for(here: Expansion, routine: Routine, accuracy: Accuracy, length: F64) -> Bool {
  routine.operations.all(operation => match operation {
    :quotient(_, a) | :sqrt(a) | :power(a, _) | :logarithm(a) => {
      gap = here.known[a][0].abs()

      // If a step's share of the gap were lost in rounding, time would go on and the state
      // wouldn't.
      is_resolved = gap * accuracy.share_of_radius() > 2.0 * here.noise[a]
      is_resolved and total_size(here.known[a][1..], length) * length < gap
    }
    else => true
  })
}

// A smaller variable's error is judged as if it had this size. A flat start, as in x' = t^30, is
// all of a variable that starts at 0, however short the step. So steps shrink until it's tiny, or
// until they're about as short as the clock can tell, and then an error is judged beside 1.
fn least_size(here: Expansion, h: F64) -> F64 {
  if h.abs() <= margin * F64.epsilon() * here.time.abs() { 1.0 } else { tiny }
}

// Says whether a step of h is sure to have no force or singular point in it that the series miss.
pub fn foresees(here: Expansion, routine: Routine, accuracy: Accuracy, h: F64) -> Bool {
  tolerance = accuracy.reachable_tolerance()
  enclosures = enclosure.enclose(routine, here, h, tolerance) else return false
  for at, variable in routine.variables {
    :scaled(factor, a) = variable.rate else continue
    missed = enclosures[a].error.times(float_size(factor)).times(h.abs())
    if not can_overlook(here, missed, enclosures[at].size, tolerance, h) { return false }
  }

  foresees_early(here, routine, enclosures, tolerance, h)
}

// A pulse is judged by the variable's own size alone, so that even the weakest is felt.
pub fn can_overlook(here: Expansion, missed: Error, size: F64, tolerance: F64, h: F64) -> Bool {
  allowed = margin * tolerance
  missed.hidden <= allowed * size and missed.flat <= allowed * max(size, least_size(here, h))
}

// Says whether the step's early parts, which may have a row or an event, hide nothing either. A
// pulse there is lost in the size that a variable such as t^4 only gets to later.
fn foresees_early(
  here: Expansion,
  routine: Routine,
  take enclosures: List<Enclosure>,
  tolerance: F64,
  h: F64,
) -> Bool {
  // A bound on a pulse's effect grows in step with the time. So if it's small beside a variable's
  // value and slope, it's small in every earlier part too.
  var part = h
  while here.time + part / 2.0 != here.time
      and not foresees_late_half(here, routine, enclosures, tolerance, part, term_count: 2) {
    term_count = here.known[0].size
    if not foresees_late_half(here, routine, enclosures, tolerance, part, term_count) {
      enclosures = enclosure.enclose(routine, here, part, tolerance) else return false
      if not foresees_late_half(here, routine, enclosures, tolerance, part, term_count) {
        return false
      }
    }

    part /= 2.0
  }

  true
}

// Judges what may be hidden up to h by the size that each variable's first terms have at h / 2.
fn foresees_late_half(
  here: Expansion,
  routine: Routine,
  enclosures: [Enclosure],
  tolerance: F64,
  h: F64,
  term_count: Size,
) -> Bool {
  for at, variable in routine.variables {
    :scaled(factor, a) = variable.rate else continue
    hidden = enclosures[a].error.hidden * float_size(factor) * h.abs()
    size = max(total_size(here.known[at][..term_count], h.abs() / 2.0), tiny)
    if hidden > margin * margin * tolerance * size { return false }
  }

  true
}

// Says whether the step from here to `next` was accurate. Each variable's series has to arrive with
// the slope that its equation gives there, and without losing digits to terms that cancel. It fails
// if one goes astray because underflow has left it too few terms.
pub fn leads_to(here: Expansion, next: Expansion, routine: Routine, accuracy: Accuracy) -> Bool {
  h = next.time - here.time
  tolerance = accuracy.reachable_tolerance()

  // No shorter step would reduce the rounding in the equations themselves, or the digits that their
  // parts lose to underflow, so those are allowed for. A step reaches its time exactly, however
  // late it is.
  noise = rounding.noise(routine, next.known, (at, worst) => {
    F64.smallest_normal()
      + (if routine.operations[at] is :time { F64.epsilon() * h.abs() } else { worst })
  })

  for at, variable in routine.variables {
    terms = here.known[at]
    size = max(max(terms[0].abs(), next.known[at][0].abs()), least_size(here, h))
    allowed = margin * tolerance * size
    rounding_error = F64.epsilon() * total_size(terms, h.abs())

    // A tiny part can be magnified without limit, as in ln(x), and mustn't excuse a large error.
    reach = h.abs() / F64(terms.size)
    most_excused = noise_in(variable.rate, next.noise) * reach + tolerance
    excused = (noise_in(variable.rate, noise) * reach).min_ignoring_nan(most_excused)
    truncation_error = (slope_at(terms, h) - next.known[at][1]).abs() * reach - margin * excused
    if truncation_error > allowed and has_too_few_terms(terms, h) {
      fail Blocked { line: routine.lines[at], obstacle: :underflow }
    }

    if not (rounding_error <= allowed and truncation_error <= allowed) { return false }
  }

  true
}

// A term that has underflowed can only matter in a step that's longer than 1.
fn has_too_few_terms(terms: [F64], h: F64) -> Bool {
  h.abs() > 1.0 and terms[min(least_terms, terms.size - 1)..].all(term => term == 0.0)
}

fn size_of(value: F64) -> F64 { max(value.abs(), 1.0) }
