// Says whether a stretch of time is sure to have no force or singular point in it that its series
// miss. Its two ends can't tell, since a pulse can be 0 at both.
import ./enclosure { Enclosure }
import ./expansion { Expansion, float_size, total_size }
import ./rounding { margin }
import ./routine { Routine }

// Below this a variable may lose digits, so that one which dies away can be flown on.
pub const tiny = 1e-100

// A step of no more than this many floats of time is about as short as the clock can tell.
const shortest_floats = 16.0

// A step's early parts are judged by a variable's size halfway through them, and the whole step by
// its size at the end. One that grows as t^4 differs by this much, and without the allowance a step
// that had only just passed as a whole would be refused for its parts.
const halfway_allowance = 16.0

// A smaller variable's error is judged as if it had this size. A flat start, as in x' = t^30, is
// all of a variable that starts at 0, however short the step. So steps shrink until it's tiny, or
// until they're about as short as the clock can tell, and then an error is judged beside 1.
pub fn least_size(time: F64, h: F64) -> F64 {
  if h.abs() <= shortest_floats * F64.epsilon() * time.abs() { 1.0 } else { tiny }
}

// Judges a chosen step of h.
pub fn foresees_step(here: Expansion, routine: Routine, tolerance: F64, h: F64) -> Bool {
  enclosures = enclosure.enclose(routine, here, h, tolerance) else return false
  hides_nothing(routine, enclosures, tolerance, here.time, h, at => enclosures[at].size)
    and foresees_early(here, routine, enclosures, tolerance, h)
}

// Judges a piece of a fixed step, whose series have its length h as their unit of time. An event
// may end the step early, so a size that a variable only grows to doesn't count.
pub fn foresees_piece(piece: Expansion, routine: Routine, h: F64) -> Bool {
  enclosures = enclosure.enclose(routine, piece, 1.0, F64.epsilon()) else return false
  hides_nothing(routine, enclosures, F64.epsilon(), piece.time, h, at => {
    total_size(piece.known[at][..2], 1.0)
  })
}

// Says whether what the rates may hide, from `time` for a length of h, is within the tolerance for
// each variable's size. A pulse is judged by that size alone, so that even the weakest is felt.
fn hides_nothing(
  routine: Routine,
  enclosures: [Enclosure],
  tolerance: F64,
  time: F64,
  h: F64,
  size_of: fn(Size) -> F64,
) -> Bool {
  allowed = margin * tolerance
  for at, variable in routine.variables {
    :scaled(factor, a) = variable.rate else continue
    (missed, size) = (enclosures[a].error.times(float_size(factor)).times(h.abs()), size_of(at))
    is_within =
      missed.hidden <= allowed * size and missed.flat <= allowed * max(size, least_size(time, h))
    if not is_within { return false }
  }

  true
}

// Says whether the step's early parts, which may have a row or an event, hide nothing either. A
// pulse there is lost in the size that a variable such as t^4 only gets to later. So the step's
// second half is judged, then its second quarter, and so on, each by the cheapest test that passes.
fn foresees_early(
  here: Expansion,
  routine: Routine,
  take enclosures: List<Enclosure>,
  tolerance: F64,
  h: F64,
) -> Bool {
  all_terms = here.known[0].size
  var part = h
  while here.time + part / 2.0 != here.time {
    // A bound on a pulse's effect grows in step with the time. So if it's small beside a variable's
    // value and slope, it's small in every earlier part too.
    if foresees_late_half(here, routine, enclosures, tolerance, part, term_count: 2) { return true }

    // The whole series' size only vouches for this half. The enclosures of a longer part hold here
    // too, and are slow to make, so they're only made afresh if they're too loose.
    if not foresees_late_half(here, routine, enclosures, tolerance, part, all_terms) {
      enclosures = enclosure.enclose(routine, here, part, tolerance) else return false
      if not foresees_late_half(here, routine, enclosures, tolerance, part, all_terms) {
        return false
      }
    }

    part /= 2.0
  }

  true
}

// Judges what may be hidden up to h by the size that each variable's first terms have at h / 2.
fn foresees_late_half(
  here: Expansion,
  routine: Routine,
  enclosures: [Enclosure],
  tolerance: F64,
  h: F64,
  term_count: Size,
) -> Bool {
  for at, variable in routine.variables {
    :scaled(factor, a) = variable.rate else continue
    hidden = enclosures[a].error.hidden * float_size(factor) * h.abs()
    size = max(total_size(here.known[at][..term_count], h.abs() / 2.0), tiny)
    if hidden > halfway_allowance * margin * tolerance * size { return false }
  }

  true
}
