// A model's events, with their conditions and new values broken into operations.
import ./routine { Excerpt }
import ./syntax { Direction }

pub data Event { name: Text, line: Int, direction: Direction, action: Action }

// A `set` gives each of its variables one term of `values`. Those are kept apart from the rest of
// the routine, since they only have to be defined at their event.
pub type Action = report | stop | set(variables: List<Size>, values: Excerpt)

// Both excerpts have a term for each event's A - B.
pub data Events {
  list: List<Event>,
  with_equations: Excerpt,  // Here the conditions share the equations' series.
  conditions: Excerpt,      // This is the part of that routine which the conditions need.
} where list.size == with_equations.terms.size and list.size == conditions.terms.size
