// Steps a routine through time, forward or backward.
import ./accuracy { Accuracy }
import ./expansion { Expansion }
import ./foresight
import ./obstacle { Obstacle }
import ./resolution
import ./routine { Routine }
import ./step
import ./stopped { Cause, Stopped }

// A step may overflow, or need terms that have underflowed, just because it was too long. If that
// alone sets the length of this many in a row, it's in the flight's path, and steps that are too
// short to change the state would creep on for ever.
const max_blocked_steps = 16

// Each of those steps goes at least halfway there, so this many get to any event that's short of
// it.
const max_blocked_steps_with_events = 64

pub type Flight {
  pub readonly routine: read Routine,
  pub readonly accuracy: Accuracy,
  has_events: Bool,
  pub readonly here: Expansion,
  blocked_steps: Int = 0,  // How many of the latest steps were as long as an obstacle allowed.
  blurred: Size? = none,   // A series that rounding has blurred too much here to go on with.
  last_length: F64 = F64.infinity(),
}

pub fn Flight.new(
  routine: Routine,
  time: F64,
  state: [F64],
  accuracy: Accuracy,
  has_events: Bool = false,
) -> Flight {
  here = Expansion(routine, time, state, accuracy.order) catch obstacle {
    fail Stopped { time, cause: :obstacle(obstacle) }
  }

  Flight { routine, accuracy, has_events, here }
}

pub fn Flight.state(self) -> List<F64> {
  @here.known[..@routine.variables.size].map(terms => terms[0])
}

// Takes one step toward `end`, and returns the expansion that holds throughout that step.
pub fn Flight.advance(edit self, end: F64) -> Expansion {
  time = @here.time
  if @blurred is some(at) {
    fail Stopped { time, cause: :obstacle(Obstacle { line: @routine.lines[at], kind: :too_brief }) }
  }

  remaining = (end - time).abs()
  var length =
    min(min(step.proposed_length(@here, @routine, @accuracy), remaining), F64.max_value())

  // Lengths that are far too long would otherwise all be tried again at every step.
  if step.has_underflowed(@here, @routine, @last_length) {
    while length > 4.0 * @last_length { length /= 2.0 }
  }

  var cause = Cause.shrunken_steps  // This is an obstacle if the last refused length met one.
  loop {
    next_time = if length == remaining { end } else { time + length.copysign(end - time) }
    if next_time == time { fail Stopped { time, cause } }

    var refusal = Cause.shrunken_steps
    next = @attempt(next_time) catch obstacle {
      refusal = :obstacle(obstacle)
      none
    }

    if take next is some(accepted) {
      @blocked_steps = if cause is :obstacle(_) { @blocked_steps + 1 } else { 0 }
      limit = if @has_events { max_blocked_steps_with_events } else { max_blocked_steps }
      if @blocked_steps > limit { fail Stopped { time, cause } }
      @last_length = length
      @blurred = resolution.blurred_series(@routine, @here, accepted)
      return replace(edit @here, accepted)
    }

    cause = refusal
    length /= 2.0
  }
}

// Returns the expansion at `time`, or none if one step can't be trusted to get there.
fn Flight.attempt(self, time: F64) -> Expansion? {
  h = time - @here.time
  if not step.is_regular_for(@here, @routine, @accuracy, h.abs()) { return none }
  if not foresight.foresees_step(@here, @routine, @accuracy.reachable_tolerance(), h) {
    return none
  }

  next = Expansion(@routine, time, @here.state_at(@routine, time), @accuracy.order)
  if step.leads_to(@here, next, @routine, @accuracy) { next } else { none }
}
