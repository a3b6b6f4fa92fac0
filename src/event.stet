// A model's events, with their conditions and new values broken into operations.
import ./obstacle { Obstacle }
import ./point { Estimate, Point }
import ./routine { Excerpt, Routine }
import ./stopped { Problem, Stopped }
import ./syntax { Direction }

pub data Event { name: Text, line: Int, direction: Direction, action: Action }

// A `set` gives each of its variables one term of `values`. Those are kept apart from the rest of
// the routine, since they only have to be defined at their event.
pub type Action = report | stop | set(variables: List<Size>, values: Excerpt)

// Both excerpts have a term for each event's A - B.
pub data Events {
  list: List<Event>,
  with_equations: Excerpt,  // Here the conditions share the equations' series.
  conditions: Excerpt,      // This is the part of that routine which the conditions need.
} where list.size == with_equations.terms.size and list.size == conditions.terms.size

// Says that the routine which is printed does the same arithmetic as the two that are flown.
pub spec fn Events.are_printed_as_flown(self, equations: Routine) -> Bool {
  (printed, flown) = (@with_equations, @conditions)
  printed.routine.rates() == equations.rates() and every at, term in printed.terms {
    printed.routine.formula(term) == flown.routine.formula(flown.terms[at])
  }
}

pub fn Event.sets(self) -> Bool { @action is :set(_, _) }

pub fn Event.halt(self, time: F64, take problem: Problem) -> Stopped {
  Stopped { time, cause: :event(@name, problem) }
}

// Returns the point just after this event. Its new values are all worked out from `before`.
pub fn Event.apply(self, before: Point) -> Point {
  :set(variables, values) = @action else return copy before
  time = before.time.value
  estimates = before.work_out(values) catch obstacle { fail @halt(time, :undefined(obstacle)) }
  var after = copy before
  for at, estimate in estimates {
    if not estimate.value.is_finite() {
      fail @halt(time, :undefined(Obstacle { line: @line, kind: :overflow }))
    }

    noise = max(estimate.noise, point.variable_rounding * estimate.value.abs())
    after.state[variables[at]] = Estimate { ..estimate, noise }
  }

  after
}
