// The reference solution, which is flown just ahead of fixed steps to find where the solution ends.
// A step's series are finite everywhere, so they'd run on past t = 1 for x' = x^2 from 1.
import ./accuracy { Accuracy }
import ./event { Event }
import ./expansion { Expansion }
import ./flight { Departure }
import ./model { Model }
import ./point { Point }
import ./routine { Routine }
import ./step { Stepper }
import ./stopped { Cause, Stopped }

const full_accuracy = Accuracy { order: 20, tolerance: 1e-16 }

// A condition such as sin(x) swings ever faster toward a point where x is infinite. The search for
// an event there is given up at a step that needs more pieces than this.
const max_pieces = 10_000

pub type Reference {
  model: read Model,
  end: F64,
  is_critical: List<Bool>,  // Whether each series has a say in where the solution ends.
  steps: Departure,         // The fixed steps, at the flight's start or at its latest `set`.
  solution: Solution?,      // This is none once it has met an end that an event averts.
}

// `first_state` is the one that it set off from, and `passed` is the start of its latest step.
data Solution {
  first_state: List<F64>,
  stepper: Stepper,
  here: Expansion,
  passed: Expansion? = none,
}

// Returns none for linear equations, whose solutions never end.
pub fn for_flight(model: Model, take steps: Departure, end: F64) -> Reference? {
  if model.routine.convolution_count() == 0 { return none }
  solution = Solution(model, steps, steps.state)
  Reference { model, end, is_critical: critical_series(model.routine), steps, solution }
}

// Sets off at the same time as the fixed steps, from this state.
fn Solution.new(model: Model, steps: Departure, take state: List<F64>) -> Solution {
  from model

  var accuracy = full_accuracy
  here = flight.expand(model.routine, steps.time, state, accuracy) catch _ {
    // The steps' own order may have been lowered so that the coefficients fit in floats.
    order = steps.accuracy.order
    accuracy = Accuracy { order, tolerance: (-2.0 * F64(order)).exp() }
    flight.expand(model.routine, steps.time, state, accuracy)
  }

  Solution { first_state: state, stepper: Stepper(model, accuracy), here }
}

// Finds the series that aren't linear, and all that they depend on.
fn critical_series(routine: Routine) -> List<Bool> {
  var is_critical = List.filled(routine.operations.size, false), waiting = List<Size>()
  for at, operation in routine.operations {
    if operation.is_convolution() { waiting.push(at) }
  }

  while waiting.pop() is some(at) {
    if replace(edit is_critical[at], true) { continue }
    waiting.append(routine.operations[at].operands())
    if routine.variables.get(at)?.rate is some(:scaled(_, rate)) { waiting.push(rate) }
  }

  is_critical
}

// Sets off again from the state that a `set` has left. If that changed nothing critical, the
// reference keeps its own values for those, since the steps' error would move the solution's end.
pub fn Reference.resume(edit self, before: Point, take steps: Departure) {
  var state = copy steps.state
  critical = List.filled_by(state.size, at => at).filter(at => @is_critical[at])
  if @solution?.passed is some(passed) and critical.all(at => state[at] == before.state[at].value) {
    own = passed.state_at(@model.routine, steps.time)
    for at in critical { state[at] = own[at] }
  }

  @solution = Solution(@model, steps, state)
  @steps = steps
}

// Returns a later time than this one, up to which the fixed steps may go on.
pub fn Reference.fly_past(edit self, time: F64) -> F64 {
  edit solution = @solution else return @end
  while (if time < @end { solution.here.time <= time } else { solution.here.time >= time }) {
    next = solution.stepper.advance(solution.here, @end) catch stopped {
      if @are_steps_late() {
        @solution = none
        return @end
      }

      cause: Cause = match stopped.cause {
        :obstacle(obstacle) => :obstacle_in_step(obstacle)
        else => :singular_point_in_step
      }

      fail Stopped { time, cause }
    }

    solution.passed = replace(edit solution.here, next)
  }

  solution.here.time
}

// Says whether the solution reaches a `stop` or a `set` before it ends, and the fixed steps will
// get to that event too. Both are rehearsed for this, so that other flights needn't be watched
// twice.
fn Reference.are_steps_late(self) -> Bool {
  watch = @steps.watch else return false
  solution = @solution else panic("it has only just met its end")
  accurate = Departure {
    time: @steps.time,
    state: solution.first_state,
    accuracy: solution.stepper.accuracy,
    schedule: none,
    watch: watch.for_rehearsal(event => not @may_avert(event)),
  }

  awaited = @events_reached(accurate, _ => true) else return false
  fixed = Departure { ..@steps, watch: watch.for_rehearsal(event => event.action is :report) }
  @events_reached(fixed, at => awaited.has(at)) is not none
}

fn Reference.may_avert(self, event: Event) -> Bool {
  match event.action {
    :report => false
    :stop => true
    :set(variables, _) => variables.any(at => @is_critical[at])
  }
}

// Why a rehearsal is broken off.
type Ending = reached(List<Size>) | endless

// Rehearses until an awaited event is due, and returns it and the later ones at its time. Returns
// none if the flight ends, stops or fails first.
fn Reference.events_reached(
  self,
  take departure: Departure,
  is_awaited: fn(Size) -> Bool,
) -> List<Size>? {
  var pieces = 0
  flight.rehearse(@model, departure, @end, progress => {
    pieces = if progress is :stretch(_, _) { pieces + 1 } else { 0 }
    if pieces > max_pieces { fail Ending.endless }
    if progress is :due(events) and is_awaited(events[0]) { fail Ending.reached(copy events) }
  }) catch e {
    if e is Ending(:reached(events)) { return events }
  }

  none
}
