// Finds how far a fixed step may go. Such a step can't be shortened, and its ordinary error is
// wanted, but it mustn't pass a singular point. So the equations are followed along it a piece at
// a time, and its rows and events are only dealt with as far as the scout has got.
import ./course { Course }
import ./enclosure
import ./flight { Reason, Refused }
import ./pilot { Pilot }
import ./schedule
import ./series { Blocked }

// The course's excerpt is the whole routine that's flown.
pub type Scout {
  course: Course,
  pub readonly time: F64,  // Nothing is in the step's way up to here.
  followed: F64,           // The pieces have got this far, which may be further than the pilot has.
  piece_length: F64 = F64.infinity(),
}

pub fn Scout.new(course: Course) -> Scout {
  Scout { course, time: course.start.time, followed: course.start.time }
}

// Moves on toward the step's end, or fails if there's an obstacle at the scout's time.
pub fn Scout.advance(edit self, edit flying_ahead: Pilot?) {
  from constants

  if @followed == @time { @follow_piece() }
  flown = if edit flying_ahead is some(ahead) {
    ahead.fly_past(@time, @course.start)
  } else {
    @followed
  }

  @time = schedule.limited(@time, flown, @followed)
}

// The pieces close in on an obstacle, so any event that's short of it comes first.
fn Scout.follow_piece(edit self) {
  (time, step_end) = (@time, @course.end)
  (nearest, remaining) = (time.nextafter(step_end), (step_end - time).abs())
  var length = min(min(2.0 * @piece_length, remaining), F64.max_value())
  loop {
    proposed = if length == remaining { step_end } else { time + length.copysign(step_end - time) }
    end = if proposed == time { nearest } else { proposed }
    obstacle = @obstacle_before(end) catch blocked { Reason.blocked(blocked) }
    reason = obstacle else {
      (@followed, @piece_length) = (end, (end - time).abs())
      return
    }

    if end == nearest { fail Refused { time, reason } }
    length /= 2.0
  }
}

// Returns what may be in the piece up to `end`. A shorter piece may turn out to be clear.
fn Scout.obstacle_before(self, end: F64) -> Reason? {
  excerpt = @course.excerpt
  _ = @course.point(end).work_out(excerpt)
  piece = @course.piece(@time, end)
  if enclosure.enclose(excerpt.routine, piece, 1.0, F64.epsilon()) is none {
    :singular
  } else {
    none
  }
}
