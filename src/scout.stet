// Finds how far a fixed step may go. Such a step can't be shortened, and its ordinary error is
// wanted, but it mustn't pass a singular point. So the equations are followed along it a piece at
// a time, and its rows and events are only dealt with as far as the scout has got.
import ./course { Course }
import ./enclosure
import ./flight { Reason, Refused }
import ./series { Blocked }

// The course's excerpt is the whole routine that's flown.
pub type Scout {
  course: Course,
  pub readonly time: F64,  // Nothing is in the step's way up to here.
  piece_length: F64 = F64.infinity(),
}

pub fn Scout.new(course: Course) -> Scout { Scout { course, time: course.start.time } }

// Moves on by a piece. The pieces close in on an obstacle, so any event short of it comes first.
pub fn Scout.advance(edit self) {
  (time, step_end) = (@time, @course.end)
  (nearest, remaining) = (time.nextafter(step_end), (step_end - time).abs())
  var length = min(min(2.0 * @piece_length, remaining), F64.max_value())
  loop {
    proposed = if length == remaining { step_end } else { time + length.copysign(step_end - time) }
    end = if proposed == time { nearest } else { proposed }
    obstacle = @obstacle_before(end) catch blocked { Reason.blocked(blocked) }
    reason = obstacle else {
      (@time, @piece_length) = (end, (end - time).abs())
      return
    }

    if end == nearest { fail Refused { time, reason } }
    length /= 2.0
  }
}

// Returns what may be in the piece up to `end`. A shorter piece may turn out to be clear.
fn Scout.obstacle_before(self, end: F64) -> Reason? {
  excerpt = @course.excerpt
  _ = @course.point(end).work_out(excerpt)
  piece = @course.piece(@time, end)
  if enclosure.enclose(excerpt.routine, piece, 1.0, F64.epsilon()) is none {
    :singular
  } else {
    none
  }
}
