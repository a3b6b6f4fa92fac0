// Flies just ahead of a fixed step's flight, with steps that it chooses, to find where the solution
// ends. A step's series are finite everywhere, so they'd run on past t = 1 for x' = x^2 from 1.
import ./flight { Flight, Reason, Refused }
import ./model { Model }
import ./step { Accuracy, Expansion }

const full_accuracy = Accuracy { order: 20, tolerance: 1e-16 }

pub type Pilot { model: read Model, flight: Flight, start: F64, end: F64 }

// Returns none for linear equations, whose solutions never end.
pub fn for_flight(model: Model, here: Expansion, end: F64) -> Pilot? {
  from model

  if model.routine.convolution_count() == 0 { return none }
  Pilot { model, flight: flight_from(model, here), start: here.time, end }
}

fn flight_from(model: Model, here: Expansion) -> Flight {
  from model

  state = here.state_at(model.routine, here.time)
  has_events = model.events is not none
  Flight(model.routine, here.time, state, full_accuracy, has_events) catch _ {
    // The step's own order may have been lowered so that the coefficients fit in floats.
    order = u32(here.known[0].size - 1)
    accuracy = Accuracy { order, tolerance: (-2.0 * F64(order)).exp() }
    Flight(model.routine, here.time, state, accuracy, has_events)
  }
}

// Returns a later time than this one, up to which the solution goes on. `time` is in the fixed step
// that `step_start` begins.
pub fn Pilot.fly_past(edit self, time: F64, step_start: Expansion) -> F64 {
  while (if time < @end { @flight.here.time <= time } else { @flight.here.time >= time }) {
    _ = @flight.advance(@end) catch stopped {
      if @start == step_start.time or not can_be_averted(@model) {
        reason: Reason = if stopped.cause is some(blocked) { :blocked(blocked) } else { :singular }
        fail Refused { time, reason }
      }

      // It may have passed an event that the fixed steps get to later, so it starts over with them.
      (@flight, @start) = (flight_from(@model, step_start), step_start.time)
      continue
    }
  }

  @flight.here.time
}

fn can_be_averted(model: Model) -> Bool {
  model.events is some(events) and events.list.any(event => event.action is not :report)
}
