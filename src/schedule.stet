// The times at which a flight's fixed steps end.
import ./constant { Constant }
import ./fraction { Fraction }

// `latest` is the last time that was scheduled. It's kept exact, so that each is rounded only once.
pub type Schedule { latest: Fraction, step: Fraction, step_end: F64, end: F64 }

pub fn Schedule.new(start: Constant, step: Constant, end: F64) -> Schedule {
  (latest, length) = (start.to_fraction(), step.to_fraction())
  step_end = latest.to_float()
  Schedule { latest, step: if step_end < end { length } else { length.negated() }, step_end, end }
}

// Returns the end of the step that starts at `time`, or none if floats can't tell it from its
// start. After a step that was cut short, that's the same end again.
pub fn Schedule.next_end(edit self, time: F64) -> F64? {
  if time != @step_end { return @step_end }
  @latest = @latest.plus(@step)
  @step_end = limited(time, @latest.to_float(), @end)
  if @step_end == time { none } else { @step_end }
}

// Returns `next`, or `end` if that comes first on the way from `time`.
pub fn limited(time: F64, next: F64, end: F64) -> F64 {
  if time < end { min(next, end) } else { max(next, end) }
}
