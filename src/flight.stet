// Flies a model from its start to its end. `Flight.run` is the only loop over a flight's steps, and
// it tells its caller of its Progress, which report.stet prints. Each step goes through these:
//
// 1. Its end is found.
//    - The Stepper (step.stet) chooses one that keeps to the tolerance and hides no pulse, or
//    - with --step, the Schedule (schedule.stet) gives the next fixed one.
// 2. A fixed step can't be shortened, so the PathCheck (path_check.stet) follows it a piece at a
//    time, and stops the flight at a singular point. It asks two others:
//    - The PulseCheck (pulse_check.stet) says whether the step has missed a pulse.
//    - The Reference (reference.stet) flies the accurate solution alongside, and says whether that
//      has ended. If so, it rehearses the flight to see whether an event comes first.
// 3. The Watch (watch.stet) goes as far as the step is safe, and has its events happen.
//    - Crossings (crossing.stet) finds them, allowing for the flight's own error (doubt.stet).
//    - Bounces (bounce.stet) stops the flight if a `set` would let a ball through its floor.
// 4. The flight goes on from the step's end, or from the state that a `set` has left.
//
// Any of them may fail with Stopped (stopped.stet), which ends the flight.
import ./accuracy { Accuracy }
import ./constant { Constant }
import ./course { Course }
import ./crossing { Instant }
import ./event { Event }
import ./expansion { Expansion }
import ./model { Model }
import ./path_check { PathCheck }
import ./point { Point }
import ./reference { Reference }
import ./routine { Excerpt, Routine }
import ./schedule { Schedule }
import ./step { Stepper }
import ./stopped { Stopped }
import ./watch { Cut, Watch }

// What a flight tells its caller, in the order that it gets there.
pub type Progress =
  | start(time: F64, state: [F64])
  | stretch(series: read Expansion, until: F64)  // No event comes before `until`.
  | step_end(time: F64, state: [F64])            // A step that an event cuts short has none.
  | due(events: [Size])                          // These are still to happen now, in this order.
  | event(event: read Event, before: read Point, after: read Point)

// Flies the model, and returns the number of steps. They're chosen unless there's a `fixed_step`.
pub fn fly<E>(
  model: Model,
  end: F64,
  accuracy: Accuracy,
  fixed_step: Constant?,
  tell: fn(Progress) fails E,
) -> Int {
  (time, state) = model.start_as<F64>()
  start = expand(model.routine, time, state, accuracy)
  watch = if model.events is some(events) {
    Watch(events, model.routine, time, state, end)
  } else {
    none
  }

  tell(:start(time, state))
  schedule = fixed_step.map(length => Schedule(model.start_time, length, end))
  departure = Departure { time, state, accuracy, schedule, watch }
  var flight = Flight(model, departure, end)
  if fixed_step is not none {
    flight.checks_fixed_steps = true
    flight.reference = reference.for_flight(model, departure, end)
  }

  flight.run(start, tell)
}

// All that it takes to fly on from one moment. Without a schedule, the steps are chosen.
pub data Departure {
  time: F64,
  state: List<F64>,
  accuracy: Accuracy,
  schedule: Schedule?,
  watch: Watch?,
}

// Flies on only to see which events come. Fixed steps aren't checked, since it's their check that
// asks for a rehearsal.
pub fn rehearse<E>(model: Model, take departure: Departure, end: F64, tell: fn(Progress) fails E) {
  start = expand(model.routine, departure.time, departure.state, departure.accuracy)
  var flight = Flight(model, departure, end)
  _ = flight.run(start, tell)
}

// Expands the equations about a state that a flight has to go on from.
pub fn expand(routine: Routine, time: F64, state: [F64], accuracy: Accuracy) -> Expansion {
  Expansion(routine, time, state, accuracy.order) catch obstacle {
    fail stopped.by_obstacle(time, obstacle)
  }
}

type Flight {
  model: read Model,
  end: F64,
  accuracy: Accuracy,
  pace: Pace,
  watch: Watch?,  // This is none if the model has no events.

  // A chosen step is tested before it's taken. A fixed one is checked along the way, unless the
  // flight is a rehearsal.
  checks_fixed_steps: Bool = false,
  reference: Reference? = none,
}

type Pace = chosen(Stepper) | fixed(Schedule)

fn Flight.new(model: Model, take departure: Departure, end: F64) -> Flight {
  Departure { accuracy, schedule, watch, .. } = take departure
  pace: Pace = match take schedule {
    some(times) => :fixed(times)
    none => :chosen(Stepper(model, accuracy))
  }

  Flight { model, end, accuracy, pace, watch }
}

// Flies from `here` to the end or to a `stop`, and returns the number of steps.
fn Flight.run<E>(edit self, take here: Expansion, tell: fn(Progress) fails E) -> Int {
  var steps = 0
  while here.time != @end {
    step = @next_step(here)
    steps += 1
    if edit @watch is some(watch) { watch.begin_step(here, step.end, step.tolerance) }
    here = match @follow(here, step.end, tell) {
      none => @finish(here, step, tell) else break
      some(:set(instant, after)) if instant.time() != @end => @resume(here, instant, after)
      some(_) => break
    }
  }

  steps
}

// Choosing a step has expanded its end already. A fixed step's end is only expanded once the flight
// has got there and has further to go, since an event may come first. Its tolerance is 0, since its
// ordinary error is part of the flight that was asked for.
data Step { end: F64, tolerance: F64 = 0.0, arrival: Expansion? = none }

fn Flight.next_step(edit self, here: Expansion) -> Step {
  match edit @pace {
    :chosen(stepper) => {
      arrival = stepper.advance(here, @end)
      Step { end: arrival.time, tolerance: @accuracy.tolerance, arrival }
    }
    :fixed(schedule) => {
      end = schedule.next_end(here.time)
        else fail Stopped { time: here.time, cause: :too_short_step }

      Step { end }
    }
  }
}

// Goes along a step to its end, or until an event cuts it short.
fn Flight.follow<E>(edit self, start: Expansion, end: F64, tell: fn(Progress) fails E) -> Cut? {
  from constants

  if not @checks_fixed_steps { return pass(edit @watch, start, end, tell) }
  excerpt = Excerpt { routine: @model.routine, terms: [] }
  var path = PathCheck(Course { excerpt, start, end })
  while path.time != end {
    path.advance(edit @reference)
    if pass(edit @watch, start, path.time, tell) is some(cut) { return cut }
  }

  none
}

// Does the same for a part of the step that's known to be safe.
fn pass<E>(
  edit watching: Watch?,
  start: Expansion,
  until: F64,
  tell: fn(Progress) fails E,
) -> Cut? {
  from constants

  if edit watching is some(watch) { return watch.pass(start, until, tell) }
  tell(:stretch(start, until))
  none
}

// Ends a whole step, and returns the start of the next, or none at the flight's end.
fn Flight.finish<E>(
  edit self,
  start: Expansion,
  take step: Step,
  tell: fn(Progress) fails E,
) -> Expansion? {
  routine = @model.routine
  state = step.arrival?.state(routine) else start.state_at(routine, step.end)
  tell(:step_end(step.end, state))
  if step.end == @end { return none }

  // A rehearsal leaves this out, so it can miss an event that only just arrives in a last sliver of
  // a step. The flight then stops where the solution ends, which is the safe mistake.
  if @checks_fixed_steps and edit @watch is some(watch) {
    watch.note_fixed_step((step.end - start.time).abs())
  }

  step.arrival else expand(routine, step.end, state, @accuracy)
}

// Sets off again from the point that an instant's events have left, and returns its expansion.
fn Flight.resume(edit self, passed: Expansion, instant: Instant, after: Point) -> Expansion {
  (time, state) = (instant.time(), after.values())
  here = expand(@model.routine, time, state, @accuracy)
  edit watch = @watch else panic("only a watch finds an instant")
  watch.resume(instant, after, here)
  match edit @pace {
    :chosen(stepper) => stepper = Stepper(@model, @accuracy)
    :fixed(schedule) => {
      if @checks_fixed_steps { watch.check_fixed_bounces(instant, passed, here) }
      if edit @reference is some(solution) {
        departure = Departure { time, state, accuracy: @accuracy, schedule, watch }
        solution.resume(instant.point, departure)
      }
    }
  }

  here
}
