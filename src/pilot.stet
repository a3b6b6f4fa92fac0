// Flies just ahead of a fixed step's flight, with steps that it chooses, to find where the solution
// ends. A step's series are finite everywhere, so they'd run on past t = 1 for x' = x^2 from 1.
import ./flight { Flight, Reason, Refused }
import ./model { Model }
import ./schedule { Schedule }
import ./step { Accuracy }
import ./watch { Watch }

const full_accuracy = Accuracy { order: 20, tolerance: 1e-16 }

// The fixed steps as they were when the pilot set off, at the flight's start or at a `set`.
data Departure {
  time: F64,
  state: List<F64>,
  accuracy: Accuracy,
  schedule: Schedule,
  watching: Watch?,
}

pub type Pilot {
  model: read Model,
  departure: Departure,
  flight: Flight?,  // This is none once it has met an end that an event averts.
  end: F64,
}

// Returns none for linear equations, whose solutions never end.
pub fn for_flight(
  model: Model,
  fixed: Flight,
  schedule: Schedule,
  take watching: Watch?,
  end: F64,
) -> Pilot? {
  from model, watching

  if model.routine.convolution_count() == 0 { return none }
  (time, accuracy) = (fixed.here.time, fixed.accuracy)
  departure = Departure { time, state: fixed.state(), accuracy, schedule, watching }
  Pilot { model, flight: departure.accurate_flight(model), departure, end }
}

fn Departure.accurate_flight(self, model: Model) -> Flight {
  from model

  has_events = model.events is not none
  Flight(model.routine, @time, @state, full_accuracy, has_events) catch _ {
    // The step's own order may have been lowered so that the coefficients fit in floats.
    accuracy = Accuracy { ..@accuracy, tolerance: (-2.0 * F64(@accuracy.order)).exp() }
    Flight(model.routine, @time, @state, accuracy, has_events)
  }
}

// Returns a later time than this one, up to which the fixed steps may go on.
pub fn Pilot.fly_past(edit self, time: F64) -> F64 {
  edit flight = @flight else return @end
  while (if time < @end { flight.here.time <= time } else { flight.here.time >= time }) {
    _ = flight.advance(@end) catch stopped {
      if @departure.is_late_for_event(@model, @end) {
        @flight = none
        return @end
      }

      reason: Reason = if stopped.cause is some(blocked) { :blocked(blocked) } else { :singular }
      fail Refused { time, reason }
    }
  }

  flight.here.time
}

// Says whether the solution reaches a `stop` or a `set` before it ends, and the fixed steps will
// get to that event too. Both are flown again for this, so that other flights needn't be watched
// twice.
fn Departure.is_late_for_event(self, model: Model, end: F64) -> Bool {
  watch = @watching else return false
  cuts_only = watch.ignoring(event => event.action is :report)
  {
    awaited = @first_events(model, cuts_only, end)
    not awaited.is_empty() and @steps_reach(awaited, model, cuts_only, end)
  } catch _ {
    false
  }
}

// Returns the solution's first events.
fn Departure.first_events(self, model: Model, take watch: Watch, end: F64) -> List<Size> {
  var flight = @accurate_flight(model)
  while flight.here.time != end {
    passed = flight.advance(end)
    if watch.first_in_step(passed, flight.here.time, full_accuracy.tolerance) is some(instant) {
      return instant.events
    }
  }

  []
}

// Says whether the fixed steps get to one of these events before the flight is over.
fn Departure.steps_reach(self, awaited: [Size], model: Model, take watch: Watch, end: F64) -> Bool {
  var schedule = copy @schedule, flight = Flight(model.routine, @time, @state, @accuracy)
  while flight.here.time != end {
    step_end = schedule.next_end(flight.here.time) else return false
    instant = watch.first_in_step(flight.here, step_end, tolerance: 0.0) else {
      state = flight.here.state_at(model.routine, step_end)
      flight = Flight(model.routine, step_end, state, @accuracy)
      continue
    }

    var now = copy instant.point
    for at in instant.events {
      if awaited.has(at) { return true }
      if watch.events.list[at].action is :stop { return false }
      now = watch.events.list[at].apply(now)
    }

    flight = Flight(model.routine, watch.time, now.values(), @accuracy)
    watch.resume(instant, now, flight)
  }

  false
}
