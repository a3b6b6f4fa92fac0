// A model's events, with their conditions and new values broken into operations.
import ./routine { Excerpt }
import ./syntax { Direction }

pub data Event { name: Text, line: Int, direction: Direction, action: Action }

// A `set` gives each of its variables one term of `values`. Those are kept apart from the rest of
// the routine, since they only have to be defined at their event.
pub type Action = report | stop | set(variables: List<Size>, values: Excerpt)

// `conditions` has each event's A - B, in one routine with the equations so that they share work.
pub data Events { list: List<Event>, conditions: Excerpt } where list.size == conditions.terms.size
