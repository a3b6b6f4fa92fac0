// Chooses the length of each step, forward or backward. A length is proposed from the last terms of
// the series, and then the step is tested, since those terms can mislead: at t = 0, they're all 0
// for x' = t^30. It's tested at its end here, and all along its length in foresight.stet.
import ./accuracy { Accuracy }
import ./expansion { Expansion, slope_at, total_size }
import ./foresight { tiny }
import ./model { Model }
import ./obstacle { Obstacle }
import ./resolution
import ./rounding { error_in, margin }
import ./routine { Routine }
import ./stopped { Cause, Stopped }

// A step may overflow, or need terms that have underflowed, just because it was too long. If that
// alone sets the length of this many in a row, it's in the flight's path, and steps that are too
// short to change the state would creep on for ever.
const max_blocked_steps = 16

// Each of those steps goes at least halfway there, so this many get to any event that's short of
// it.
const max_blocked_steps_with_events = 64

// A series that ends in zeros is either a polynomial or has underflowed. It's taken to have
// underflowed if its last other term is tiny even beside a tiny variable.
const dwindled_term = tiny * tiny

// With no more terms than this, a variable needs so many steps that their errors spoil its digits.
const least_terms = 3

pub type Stepper {
  routine: read Routine,
  pub readonly accuracy: Accuracy,
  share_of_radius: F64,  // The part of a series' radius that makes its last term the tolerance.
  has_events: Bool,
  blocked_steps: Int = 0,  // How many of the latest steps were as long as an obstacle allowed.
  blurred: Size? = none,  // A series that the last step left too blurred by rounding to go on with.
  last_length: F64 = F64.infinity(),
}

pub fn Stepper.new(model: Model, accuracy: Accuracy) -> Stepper {
  share_of_radius = accuracy.tolerance.pow(1.0 / F64(accuracy.order))
  Stepper {
    routine: model.routine,
    accuracy,
    share_of_radius,
    has_events: model.events is not none,
  }
}

// Takes one step toward `end`, throughout which `here` holds. Returns the expansion at the step's
// end, which is where the next has to start.
pub fn Stepper.advance(edit self, here: Expansion, end: F64) -> Expansion {
  time = here.time
  if @blurred is some(at) {
    fail stopped.by_obstacle(time, Obstacle { line: @routine.lines[at], kind: :too_brief })
  }

  remaining = (end - time).abs()
  var length = min(min(@proposed_length(here), remaining), F64.max_value())

  // Lengths that are far too long would otherwise all be tried again at every step.
  if @has_underflowed(here) {
    while length > 4.0 * @last_length { length /= 2.0 }
  }

  var cause = Cause.shrunken_steps  // This is an obstacle if the last refused length met one.
  loop {
    next_time = if length == remaining { end } else { time + length.copysign(end - time) }
    if next_time == time { fail Stopped { time, cause } }

    var refusal = Cause.shrunken_steps
    next = @attempt(here, next_time) catch obstacle {
      refusal = :obstacle(obstacle)
      none
    }

    if take next is some(accepted) {
      @blocked_steps = if cause is :obstacle(_) { @blocked_steps + 1 } else { 0 }
      limit = if @has_events { max_blocked_steps_with_events } else { max_blocked_steps }
      if @blocked_steps > limit { fail Stopped { time, cause } }
      @last_length = length
      @blurred = resolution.blurred_series(@routine, here, accepted)
      return accepted
    }

    cause = refusal
    length /= 2.0
  }
}

// Returns the expansion at `time`, or none if one step can't be trusted to get there.
fn Stepper.attempt(self, here: Expansion, time: F64) -> Expansion? {
  h = time - here.time
  if not @is_regular_for(here, h.abs()) { return none }
  if not foresight.foresees_step(here, @routine, @accuracy.reachable_tolerance(), h) { return none }

  next = Expansion(@routine, time, here.state_at(@routine, time), @accuracy.order)
  if @leads_to(here, next) { next } else { none }
}

// Says whether a variable that moves in a step like the last has terms that dwindle to 0. Those
// propose no length.
fn Stepper.has_underflowed(self, here: Expansion) -> Bool {
  here.known[..@routine.variables.size].any(terms => {
    terms.last() == 0.0
      and terms[1].abs() * @last_length > F64.epsilon() * max(terms[0].abs(), tiny)
      and terms.last_where(term => term != 0.0) is some(last)
      and last.abs() < dwindled_term
  })
}

// Estimates the radius of convergence from the last two terms, since one may be 0 by symmetry, and
// returns a share of it. That may be infinite.
fn Stepper.proposed_length(self, here: Expansion) -> F64 {
  order = Int(@accuracy.order)
  var radius = F64.infinity()
  for k in order - 1..=order {
    var largest = 0.0
    for terms in here.known { largest = max(largest, terms[k].abs() / size_of(terms[0])) }
    radius = min(radius, largest.pow(-1.0 / F64(k)))
    for at, variable in @routine.variables {
      // A rate that's lost in rounding has no digits to follow, and would ask for steps that are
      // too short to move the state.
      if here.known[at][1].abs() < margin * error_in(variable.rate, here.noise) { continue }
      radius = min(radius, relative_radius(here.known[at], k))
    }
  }

  // Only the test of a step may end a flight, so this never proposes less than the clock can tell.
  max(radius * @share_of_radius, here.time.abs() * F64.epsilon())
}

// Returns how long it takes term k to outgrow the first two. That doesn't depend on the variable's
// unit, so a tiny variable is followed as closely as a large one.
fn relative_radius(terms: [F64], k: Int) -> F64 {
  if k < 3 or terms[k] == 0.0 { return F64.infinity() }
  from_value = (terms[0] / terms[k]).abs().pow(1.0 / F64(k))
  from_slope = (terms[1] / terms[k]).abs().pow(1.0 / F64(k - 1))

  // A variable that's at rest at 0 has no size to go by.
  radius = max(from_value, from_slope)
  if radius > 0.0 { radius } else { F64.infinity() }
}

// Says whether every divisor, and every argument of a root, a power or a logarithm, stays away from
// 0 for this long. A series can run smoothly through such a point, and be the wrong function
// beyond.
fn Stepper.is_regular_for(self, here: Expansion, length: F64) -> Bool {
  @routine.operations.all(operation => {
    a = operation.nonzero_operand() else return true
    gap = here.known[a][0].abs()

    // If a step's share of the gap were lost in rounding, time would go on and the state wouldn't.
    is_resolved = gap * @share_of_radius > 2.0 * here.noise[a]
    is_resolved and total_size(here.known[a][1..], length) * length < gap
  })
}

// Says whether the step from here to `next` was accurate. Each variable's series has to arrive with
// the slope that its equation gives there, and without losing digits to terms that cancel. It fails
// if one goes astray because underflow has left it too few terms.
fn Stepper.leads_to(self, here: Expansion, next: Expansion) -> Bool {
  h = next.time - here.time
  tolerance = @accuracy.reachable_tolerance()

  // No shorter step would reduce the rounding in the equations themselves, or the digits that their
  // parts lose to underflow, so those are allowed for. A step reaches its time exactly, however
  // late it is.
  noise = rounding.noise(@routine, next.known, (at, worst) => {
    F64.smallest_normal()
      + (if @routine.operations[at] is :time { F64.epsilon() * h.abs() } else { worst })
  })

  for at, variable in @routine.variables {
    terms = here.known[at]
    size = max(max(terms[0].abs(), next.known[at][0].abs()), foresight.least_size(here.time, h))
    allowed = margin * tolerance * size
    rounding_error = F64.epsilon() * total_size(terms, h.abs())

    // A tiny part can be magnified without limit, as in ln(x), and mustn't excuse a large error.
    reach = h.abs() / F64(terms.size)
    most_excused = error_in(variable.rate, next.noise) * reach + tolerance
    excused = (error_in(variable.rate, noise) * reach).min_ignoring_nan(most_excused)
    truncation_error = (slope_at(terms, h) - next.known[at][1]).abs() * reach - margin * excused
    if truncation_error > allowed and has_too_few_terms(terms, h) {
      fail Obstacle { line: @routine.lines[at], kind: :underflow }
    }

    if not (rounding_error <= allowed and truncation_error <= allowed) { return false }
  }

  true
}

// A term that has underflowed can only matter in a step that's longer than 1.
fn has_too_few_terms(terms: [F64], h: F64) -> Bool {
  h.abs() > 1.0 and terms[min(least_terms, terms.size - 1)..].all(term => term == 0.0)
}

fn size_of(value: F64) -> F64 { max(value.abs(), 1.0) }
