import math { pi }
import ./model

fn ends(start: Str, step: Str, end: F64) -> List<F64> {
  start_time = model.read_constant(start)
  var schedule = Schedule(start_time, model.read_constant(step), end)
  var time = start_time.to_float(), times = List<F64>()
  while time != end and schedule.next_end(time) is some(next) {
    times.push(next)
    time = next
  }

  times
}

type Hundredths = Int where -300 <= it <= 300
type Length = Int where 1 <= it <= 300

test "steps end at the floats that are nearest to their exact times" (
  start: Hundredths,
  step: Length,
  end: Hundredths,
) {
  var expected = List<F64>(), time: Int = start
  while time != end {
    time = if start < end { min(time + step, end) } else { max(time - step, end) }
    expected.push(F64(time) / 100.0)
  }

  expect ends("{start} / 100", "{step} / 100", F64(end) / 100.0) == expected
}

test "an irrational start or step isn't rounded twice" {
  expect ends("0.25", "pi / 7", 100.0)[..200]
    == List.filled_by(200, k => F64(k + 1).mul_add(model.read_constant("pi / 7").to_float(), 0.25))

  // Near 0 a first rounding would show, and these differences of floats are exact.
  expect ends("-pi", "3.1415", 1.0)[0] != 3.1415 - pi
  expect ends("-pi", "3.1415", 1.0)[0].is_near(3.1415 - pi, 3e-16)
}

test "a step may be too long for floats, but not too short" {
  expect ends("0", "1e400", each(5.0, -5.0)).size == 1
  expect ends("0", "1e-400", 1.0).is_empty()
  expect ends("2^53 - 2", "1", 1e16) == [9007199254740991.0, 9007199254740992.0]
}

test "a step that was cut short is finished by the next" {
  var schedule = Schedule(Constant.from_int(0), Constant.from_int(2), 5.0)
  expect [0.0, 0.5, 1.5, 2.0, 4.0, 4.5].map(time => schedule.next_end(time) else -1.0)
    == [2.0, 2.0, 2.0, 4.0, 5.0, 5.0]
}
