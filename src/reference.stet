// The reference solution, which is flown just ahead of fixed steps to find where the solution ends.
// A step's series are finite everywhere, so they'd run on past t = 1 for x' = x^2 from 1.
import ./accuracy { Accuracy }
import ./course { Course }
import ./event { Event }
import ./expansion { Expansion }
import ./model { Model }
import ./point { Point }
import ./routine { Routine }
import ./schedule { Schedule }
import ./step { Stepper }
import ./stopped { Cause, Stopped }
import ./watch { Instant, Watch }

const full_accuracy = Accuracy { order: 20, tolerance: 1e-16 }

// A condition such as sin(x) swings ever faster toward a point where x is infinite. The search for
// an event there is given up at a step that needs more pieces than this.
const max_pieces = 10_000

// The fixed steps as they were when the reference set off, at the flight's start or at a `set`.
data Departure {
  time: F64,
  state: List<F64>,
  solution: List<F64>,  // The state that the reference set off from.
  accuracy: Accuracy,
  schedule: Schedule,
  watching: Watch?,
}

fn Departure.new(fixed: Stepper, take schedule: Schedule, take watching: Watch?) -> Departure {
  from watching

  (time, state, accuracy) = (fixed.here.time, fixed.state(), fixed.accuracy)
  Departure { time, state, solution: state, accuracy, schedule, watching }
}

pub type Reference {
  model: read Model,
  is_critical: List<Bool>,  // Whether each series has a say in where the solution ends.
  departure: Departure,
  flight: Stepper?,    // This is none once it has met an end that an event averts.
  passed: Expansion?,  // The start of its latest step.
  end: F64,
}

// Returns none for linear equations, whose solutions never end.
pub fn for_flight(
  model: Model,
  fixed: Stepper,
  schedule: Schedule,
  take watching: Watch?,
  end: F64,
) -> Reference? {
  from model, watching

  if model.routine.convolution_count() == 0 { return none }
  departure = Departure(fixed, schedule, watching)
  flight = departure.accurate_flight(model)
  Reference {
    model,
    is_critical: critical_series(model.routine),
    departure,
    flight,
    passed: none,
    end,
  }
}

// Finds the series that aren't linear, and all that they depend on.
fn critical_series(routine: Routine) -> List<Bool> {
  var is_critical = List.filled(routine.operations.size, false), waiting = List<Size>()
  for at, operation in routine.operations {
    if operation.is_convolution() { waiting.push(at) }
  }

  while waiting.pop() is some(at) {
    if replace(edit is_critical[at], true) { continue }
    waiting.append(routine.operations[at].operands())
    if routine.variables.get(at)?.rate is some(:scaled(_, rate)) { waiting.push(rate) }
  }

  is_critical
}

// Sets off again from the state that a `set` has left. If that changed nothing critical, the
// reference keeps its own values for those, since the steps' error would move the solution's end.
pub fn Reference.resume(
  edit self,
  before: Point,
  resumed: Stepper,
  schedule: Schedule,
  take watch: Watch,
) {
  var departure = Departure(resumed, schedule, watch)
  critical = List.filled_by(departure.state.size, at => at).filter(at => @is_critical[at])
  if @passed.take() is some(passed)
      and critical.all(at => departure.state[at] == before.state[at].value) {
    own = passed.state_at(@model.routine, departure.time)
    for at in critical { departure.solution[at] = own[at] }
  }

  @flight = departure.accurate_flight(@model)
  @departure = departure
}

fn Departure.accurate_flight(self, model: Model) -> Stepper {
  from model

  has_events = model.events is not none
  Stepper(model.routine, @time, @solution, full_accuracy, has_events) catch _ {
    // The step's own order may have been lowered so that the coefficients fit in floats.
    accuracy = Accuracy { ..@accuracy, tolerance: (-2.0 * F64(@accuracy.order)).exp() }
    Stepper(model.routine, @time, @solution, accuracy, has_events)
  }
}

// Returns a later time than this one, up to which the fixed steps may go on.
pub fn Reference.fly_past(edit self, time: F64) -> F64 {
  edit flight = @flight else return @end
  while (if time < @end { flight.here.time <= time } else { flight.here.time >= time }) {
    @passed = flight.advance(@end) catch stopped {
      if @are_steps_late() {
        (@flight, @passed) = (none, none)
        return @end
      }

      cause: Cause = match stopped.cause {
        :obstacle(obstacle) => :obstacle_in_step(obstacle)
        else => :singular_point_in_step
      }

      fail Stopped { time, cause }
    }
  }

  flight.here.time
}

// Says whether the solution reaches a `stop` or a `set` before it ends, and the fixed steps will
// get to that event too. Both are flown again for this, so that other flights needn't be watched
// twice.
fn Reference.are_steps_late(self) -> Bool {
  watch = @departure.watching else return false
  averting = watch.ignoring(event => not @may_avert(event))
  cutting = watch.ignoring(event => event.action is :report)
  {
    awaited = @departure.first_events(@model, averting, @end)
    not awaited.is_empty() and @departure.steps_reach(awaited, @model, cutting, @end)
  } catch _ {
    false
  }
}

fn Reference.may_avert(self, event: Event) -> Bool {
  match event.action {
    :report => false
    :stop => true
    :set(variables, _) => variables.any(at => @is_critical[at])
  }
}

// Returns the solution's first events.
fn Departure.first_events(self, model: Model, take watch: Watch, end: F64) -> List<Size> {
  var flight = @accurate_flight(model)
  while flight.here.time != end {
    passed = flight.advance(end)
    if first_in_step(edit watch, passed, flight.here.time, full_accuracy.tolerance)
        is some(instant) {
      return instant.events
    }
  }

  []
}

// Says whether the fixed steps get to one of these events before the flight is over.
fn Departure.steps_reach(self, awaited: [Size], model: Model, take watch: Watch, end: F64) -> Bool {
  var schedule = copy @schedule, flight = Stepper(model.routine, @time, @state, @accuracy)
  while flight.here.time != end {
    step_end = schedule.next_end(flight.here.time) else return false
    instant = first_in_step(edit watch, flight.here, step_end, tolerance: 0.0) else {
      state = flight.here.state_at(model.routine, step_end)
      flight = Stepper(model.routine, step_end, state, @accuracy)
      continue
    }

    var now = copy instant.point
    for at in instant.events {
      if awaited.has(at) { return true }
      if watch.events.list[at].action is :stop { return false }
      now = watch.events.list[at].apply(now)
    }

    flight = Stepper(model.routine, watch.time, now.values(), @accuracy)
    watch.resume(instant, now, flight)
  }

  false
}

data Endless {}

// Watches the whole of a step, or up to the first events in it, which it returns.
fn first_in_step(edit watch: Watch, start: Expansion, end: F64, tolerance: F64) -> Instant? {
  watch.begin_step(start, end, tolerance)
  course = Course { excerpt: watch.events.conditions, start, end }
  for _ in 0..max_pieces {
    if watch.advance(course) is some(instant) { return instant }
    if watch.time == end { return none }
  }

  fail Endless {}
}
