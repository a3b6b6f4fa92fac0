// The text of the program's results. The flight itself is flown by flight.stet.
import ./accuracy { Accuracy }
import ./constant { Constant }
import ./expansion { Expansion }
import ./flight { Progress }
import ./model { Model }
import ./point { Point }
import ./scalar { Scalar }
import ./solution

// Lists each variable's coefficients at the start of the flight.
pub fn coefficients<T: Scalar + Shown>(model: Model, order: u32) -> Text {
  solved = solution.solve<T>(model, order)
  var text =
    "# Entry k is the coefficient of h^k, where h is the time since t = {solved.start_time}.\n"
  for at, name in solved.names {
    for k, value in solved.series[at] { text.add("{name}[{k}] = {value}\n") }
  }

  text
}

// A flight's table has a row for each step, or else one for each `interval` of time.
pub data Itinerary {
  end: F64,
  interval: Constant?,
  fixed_step: Constant? = none,
  accuracy: Accuracy,
}

// This is wide enough for any float.
const column_width = 25

// Flies the model, and passes on its table a line at a time, so that the rows before a failure are
// kept. Rows between steps are read from the series, and don't change the steps that are taken.
pub fn flight_table<E>(model: Model, itinerary: Itinerary, print: fn(Str) fails E) {
  var rows = Rows { model, itinerary }
  steps = flight.fly(model, itinerary.end, itinerary.accuracy, itinerary.fixed_step, progress => {
    rows.print_progress(progress, print)
  })

  print("# Steps: {steps}.\n")
}

// How far a table's rows have got. An event's rows replace any other for the same time.
data Rows {
  model: read Model,
  itinerary: read Itinerary,
  intervals: Int = 1,
  event_time: F64? = none,
}

fn Rows.print_progress<E>(edit self, progress: Progress, print: fn(Str) fails E) {
  end = @itinerary.end
  match progress {
    :start(time, state) => {
      print("# The flight from t = {time} to t = {end}, at order {@itinerary.accuracy.order}.\n")
      print("#" + row("t", @model.routine.variables.map(variable => variable.name[..]))[1..])
      print(row(time, state))
    }
    :stretch(series, until) => @print_intervals(series, until, print)
    :step_end(time, state) => {
      is_shown = (@itinerary.interval is none or time == end) and time != @event_time
      if is_shown { print(row(time, state)) }
    }
    :due(_) => {}
    :event(event, before, after) => {
      @event_time = before.time.value
      if event.sets() {
        print(event_row(before, "before {event.name}"))
        print(event_row(after, "after {event.name}"))
      } else {
        print(event_row(before, event.name))
      }
    }
  }
}

// Prints the rows for `--every` that are in this step and short of `limit`.
fn Rows.print_intervals<E>(edit self, passed: Expansion, limit: F64, print: fn(Str) fails E) {
  interval = @itinerary.interval else return
  while row_time(@model.start_time, interval, @intervals, limit) is some(time) {
    if time != @event_time { print(row(time, passed.state_at(@model.routine, time))) }
    @intervals += 1
  }
}

fn event_row(point: Point, label: Str) -> Text {
  row(point.time.value, point.values(), "  # {label}")
}

// Returns the time that's `count` intervals from the start in the direction of `limit`, if that's
// short of the limit. It's rounded only once, so that three intervals of 0.1 make 0.3.
fn row_time(start: Constant, interval: Constant, count: Int, limit: F64) -> F64? {
  {
    is_forward = start.to_float() < limit
    offset = interval.times(Constant.from_int(if is_forward { count } else { -count }))
    time = start.plus(offset).to_float()
    if (if is_forward { time < limit } else { time > limit }) { time } else { none }
  } catch constant.Undefined(_) {
    none  // A time that's too large for a float is past any limit.
  }
}

fn row<T: Shown>(time: T, values: [T], note: Str = "") -> Text {
  var text = "{time}".pad_start(column_width)
  for value in values { text.add(" " + "{value}".pad_start(column_width - 1)) }
  text + note + "\n"
}
