// Finds how far a fixed step may go. Such a step can't be shortened, and its ordinary error is
// wanted, but it mustn't pass a singular point or miss a pulse. So the equations are followed along
// it a piece at a time, and its rows and events are only dealt with as far as this check has got.
import ./course { Course }
import ./foresight
import ./halving { Halving }
import ./pulse_check { PulseCheck }
import ./reference { Reference }
import ./schedule
import ./stopped { Cause, Stopped }

// A higher order allows longer pieces, which need more samples for a crest to show.
const terms_for_each_sample = 10

// The course's excerpt is the whole routine that's flown.
pub type PathCheck {
  course: Course,
  pub readonly time: F64,  // Nothing is in the step's way up to here.
  followed: F64,  // The pieces have got this far, which may be further than the reference has.
  piece_length: F64 = F64.infinity(),
  longest_piece: F64 = 0.0,
  pulses: PulseCheck? = none,
}

pub fn PathCheck.new(course: Course) -> PathCheck {
  PathCheck { course, time: course.start.time, followed: course.start.time }
}

// Moves on toward the step's end, or fails if there's an obstacle at the check's time.
pub fn PathCheck.advance(edit self, edit ahead: Reference?) {
  from constants

  if @followed == @time { @follow_piece() }
  flown = if edit ahead is some(solution) { solution.fly_past(@time) } else { @followed }
  @time = schedule.limited(@time, flown, @followed)
}

// The pieces close in on an obstacle, so any event that's short of it comes first.
fn PathCheck.follow_piece(edit self) {
  for trial in Halving(@time, @course.end, @piece_length) {
    found = @try_piece(trial.end) catch obstacle { Cause.obstacle_in_step(obstacle) }
    cause = found else return
    if trial.is_shortest { fail Stopped { time: @time, cause } }
  }
}

// Follows the piece up to `end`, or returns what may be in it. A shorter one may prove to be clear.
fn PathCheck.try_piece(edit self, end: F64) -> Cause? {
  (excerpt, h) = (@course.excerpt, end - @time)
  _ = @course.point(end).work_out(excerpt)
  piece = @course.piece(@time, end)
  if not foresight.foresees_piece(piece, excerpt.routine, h) { return :singular_point_in_step }

  // If one piece follows the whole step, the step has only the error of its order.
  if @time != @course.start.time or end != @course.end {
    var pulses = @pulses else PulseCheck(piece, h, excerpt.routine)
    samples = piece.known[0].size / terms_for_each_sample

    // In the unit of a piece that's closing in, a bend would underflow. Then the verdict would hang
    // on the piece's length, and the check could creep on by single floats.
    unit = max(h.abs(), @longest_piece).copysign(h)
    for left in reverse 0..samples {
      sample = @course.sample(end - h * (F64(left) / F64(samples)), unit)
      pulses.note(excerpt.routine, sample, unit)
      if pulses.missed_series(excerpt.routine, sample) is some(at) {
        return :pulse_in_step(excerpt.routine.lines[at])
      }
    }

    @pulses = pulses
  }

  (@followed, @piece_length, @longest_piece) = (end, h.abs(), max(h.abs(), @longest_piece))
  none
}
