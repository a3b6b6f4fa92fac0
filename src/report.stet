// The text of the program's results.
import ./accuracy { Accuracy }
import ./constant { Constant }
import ./course { Course }
import ./expansion { Expansion }
import ./model { Model }
import ./path_check { PathCheck }
import ./point { Point }
import ./reference { Reference }
import ./routine { Excerpt }
import ./scalar { Scalar }
import ./schedule { Schedule }
import ./solution
import ./step { Stepper }
import ./stopped { Stopped }
import ./watch { Instant, Watch }

// Lists each variable's coefficients at the start of the flight.
pub fn coefficients<T: Scalar + Shown>(model: Model, order: u32) -> Text {
  solved = solution.solve<T>(model, order)
  var text =
    "# Entry k is the coefficient of h^k, where h is the time since t = {solved.start_time}.\n"
  for at, name in solved.names {
    for k, value in solved.series[at] { text.add("{name}[{k}] = {value}\n") }
  }

  text
}

// A flight's table has a row for each step, or else one for each `interval` of time.
pub data Itinerary {
  end: F64,
  interval: Constant?,
  fixed_step: Constant? = none,
  accuracy: Accuracy,
}

// This is wide enough for any float.
const column_width = 25

// Flies the model, and passes on its table a line at a time, so that the rows before a failure are
// kept. Rows between steps are read from the series, and don't change the steps that are taken.
pub fn flight_table<E>(model: Model, itinerary: Itinerary, print: fn(Str) fails E) {
  (start, state) = model.start_as<F64>()
  end = itinerary.end
  flight = Stepper(model.routine, start, state, itinerary.accuracy, model.events is not none)
  watching = if model.events is some(events) {
    Watch(events, model.routine, start, state, end)
  } else {
    none
  }

  print("# The flight from t = {start} to t = {end}, at order {itinerary.accuracy.order}.\n")
  print("#" + row("t", model.routine.variables.map(variable => variable.name[..]))[1..])
  print(row(start, state))

  steps = if itinerary.fixed_step is some(length) {
    print_fixed_steps(model, itinerary, length, flight, watching, print)
  } else {
    print_chosen_steps(model, itinerary, flight, watching, print)
  }

  print("# Steps: {steps}.\n")
}

// Prints the rows after the first, and returns the number of steps.
fn print_chosen_steps<E>(
  model: Model,
  itinerary: Itinerary,
  take flight: Stepper,
  take watching: Watch?,
  print: fn(Str) fails E,
) -> Int {
  end = itinerary.end
  var steps = 0, rows = Rows { model, interval: itinerary.interval }
  while flight.here.time != end {
    passed = flight.advance(end)
    steps += 1
    if edit watching is some(watch) {
      watch.begin_step(passed, flight.here.time, itinerary.accuracy.tolerance)
    }

    if edit watching is some(watch)
        and rows.print_events(edit watch, passed, flight.here.time, print) is some(cut) {
      :set(instant, after) = cut else break
      if watch.time == end { break }
      flight =
        Stepper(model.routine, watch.time, after.values(), itinerary.accuracy, has_events: true)
      watch.resume(instant, after, flight)
      continue
    }

    rows.print_intervals(passed, flight.here.time, print)
    if rows.shows_step_end(flight.here.time, end) { print(row(flight.here.time, flight.state())) }
  }

  steps
}

// Does the same for steps of one length. A step's end is only expanded once the flight has got
// there and has further to go, since an event may come first.
fn print_fixed_steps<E>(
  model: Model,
  itinerary: Itinerary,
  length: Constant,
  take flight: Stepper,
  take watching: Watch?,
  print: fn(Str) fails E,
) -> Int {
  end = itinerary.end
  var steps = 0, rows = Rows { model, interval: itinerary.interval }
  equations = Excerpt { routine: model.routine, terms: [] }
  var schedule = Schedule(model.start_time, length, end)
  var ahead = reference.for_flight(model, flight, schedule, watching, end)
  while flight.here.time != end {
    time = flight.here.time
    step_end = schedule.next_end(time) else fail Stopped { time, cause: :too_short_step }
    steps += 1
    if edit watching is some(watch) { watch.begin_step(flight.here, step_end, tolerance: 0.0) }
    course = Course { excerpt: equations, start: flight.here, end: step_end }
    if rows.print_within(course, edit ahead, edit watching, print) is some(cut)
        and edit watching is some(watch) {
      :set(instant, after) = cut else break
      if watch.time == end { break }
      resumed = Stepper(model.routine, watch.time, after.values(), itinerary.accuracy)
      watch.resume(instant, after, resumed)
      watch.check_rebounds(instant, flight.here, resumed)
      if edit ahead is some(accurate) { accurate.resume(instant.point, resumed, schedule, watch) }
      flight = resumed
      continue
    }

    state = flight.here.state_at(model.routine, step_end)
    if rows.shows_step_end(step_end, end) { print(row(step_end, state)) }
    if step_end == end { break }
    if edit watching is some(watch) { watch.note_fixed_step((step_end - time).abs()) }
    flight = Stepper(model.routine, step_end, state, itinerary.accuracy)
  }

  steps
}

// How far a table's rows have got. An event's rows replace any other for the same time.
data Rows { model: read Model, interval: Constant?, intervals: Int = 1, event_time: F64? = none }

fn Rows.shows_step_end(self, time: F64, end: F64) -> Bool {
  (@interval is none or time == end) and time != @event_time
}

// Prints the rows for `--every` that are in this step and short of `limit`.
fn Rows.print_intervals<E>(edit self, passed: Expansion, limit: F64, print: fn(Str) fails E) {
  interval = @interval else return
  while row_time(@model.start_time, interval, @intervals, limit) is some(time) {
    if time != @event_time { print(row(time, passed.state_at(@model.routine, time))) }
    @intervals += 1
  }
}

// How an event ends a step.
type Cut = stop | set(Instant, after: Point)

// Prints the rows and events inside a fixed step, as far as it can go or until an event ends it.
fn Rows.print_within<E>(
  edit self,
  course: Course,
  edit ahead: Reference?,
  edit watching: Watch?,
  print: fn(Str) fails E,
) -> Cut? {
  from constants

  var path = PathCheck(course)
  while path.time != course.end {
    path.advance(edit ahead)
    if edit watching is some(watch)
        and @print_events(edit watch, course.start, path.time, print) is some(cut) {
      return cut
    }

    @print_intervals(course.start, path.time, print)
  }

  none
}

// Prints a step's events, and the rows that come between them, until an event ends the step.
fn Rows.print_events<E>(
  edit self,
  edit watch: Watch,
  passed: Expansion,
  step_end: F64,
  print: fn(Str) fails E,
) -> Cut? {
  from constants

  events = @model.events else panic("only a model with events is watched")
  course = Course { excerpt: events.conditions, start: passed, end: step_end }
  while watch.time != step_end {
    found = watch.advance(course)
    @print_intervals(passed, watch.time, print)
    instant = found else continue
    @event_time = watch.time
    if print_instant(watch, instant, print) is some(cut) { return cut }
  }

  none
}

// Each event sees the state that the last one left.
fn print_instant<E>(watch: Watch, instant: Instant, print: fn(Str) fails E) -> Cut? {
  var now = copy instant.point, has_set = false
  var states = List<Point>()
  for at in instant.events {
    event = watch.events.list[at]
    states.push(now)
    match event.action {
      :report => print(event_row(now, event.name))
      :stop => {
        print(event_row(now, event.name))
        return :stop
      }
      :set(_, _) => {
        if not watch.is_forward { fail event.halt(watch.time, :irreversible) }
        after = event.apply(now)
        print(event_row(now, "before {event.name}"))
        print(event_row(after, "after {event.name}"))
        (now, has_set) = (after, true)
      }
    }
  }

  if not has_set { return none }
  states.push(now)
  watch.check_bounces(instant, states)
  :set(instant, now)
}

fn event_row(point: Point, label: Str) -> Text {
  row(point.time.value, point.values(), "  # {label}")
}

// Returns the time that's `count` intervals from the start in the direction of `limit`, if that's
// short of the limit. It's rounded only once, so that three intervals of 0.1 make 0.3.
fn row_time(start: Constant, interval: Constant, count: Int, limit: F64) -> F64? {
  {
    is_forward = start.to_float() < limit
    offset = interval.times(Constant.from_int(if is_forward { count } else { -count }))
    time = start.plus(offset).to_float()
    if (if is_forward { time < limit } else { time > limit }) { time } else { none }
  } catch constant.Undefined(_) {
    none  // A time that's too large for a float is past any limit.
  }
}

fn row<T: Shown>(time: T, values: [T], note: Str = "") -> Text {
  var text = "{time}".pad_start(column_width)
  for value in values { text.add(" " + "{value}".pad_start(column_width - 1)) }
  text + note + "\n"
}
