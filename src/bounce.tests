// These tests fly whole models, and expect a ball to stay above its floor or stop the flight.
import ./accuracy { Accuracy }
import ./model
import ./tables { LowOrder, StepLength, Table, Tenths, event_times, fly, fly_fixed }

// Expects a flight to stop for crowded events, at about this time.
fn crowded(text: Str, time: F64, tolerance: F64) -> Table {
  flown = fly(text, 2.0 * time, model.read_constant("{time} / 7.3"))
  expect flown.failure is some(message) and message.contains("crowds together")
  expect flown.rows.last() is some(last) and last.time.is_near(time, tolerance)
  flown
}

type Restitution = Int where 1 <= it <= 95

test "a bouncing ball comes to rest, and never falls through its floor" (percent: Restitution) {
  (floor, tolerance) = each((0.0, 1e-10), (1738.0, 1e-3), (-0.1, 1e-5))
  direction = each("falls to", "crosses")
  text = "h'' = -2\nh(0) = {floor} + 1\nh'(0) = 0\n"
    + "event e when h {direction} {floor} set h' = -h' * {percent} / 100\n"
    + each("", "n' = 0\nn(0) = 0\nevent top when h' falls to 0 set n = n + 1")

  rest = F64(100 + percent) / F64(100 - percent)
  expect crowded(text, rest, tolerance).rows.all(row => row.state[0] >= floor - 1e-12)
}

test "rounding doesn't keep a ball bouncing for ever" {
  (height, floor, restitution) =
    each(("h", 1738.0, 0.95), ("h", 1.0, 0.995), ("sqrt(h^2 + 0.7)", 1738.0, 0.99))
  text = "h'' = -2\nh(0) = {floor} + 1\nh'(0) = 0\n"
    + "event e when {height} falls to {height.replace("h", "{floor}")} set h' = -h' * {restitution}"
  _ = crowded(text, (1.0 + restitution) / (1.0 - restitution), 1e-2)
}

test "a schedule that turns quick and steady isn't taken for a bounce" {
  text = "next' = 0\nd' = 0\nnext(1e9) = 1e9 + 1\nd(1e9) = 1\n"
    + "event tick when t rises to next set next = next + d\n"
    + "event quicken when t rises to 1e9 + 2.5 set d = 0.001"
  expect event_times(text, 1e9 + 3.0205).size == 2 * 24
}

test "an elastic ball bounces on, however low" {
  text = "h'' = -2\nh(0) = 1738 + 1e-10\nh'(0) = 0\nevent e when h falls to 1738 set h' = -h'"
  expect event_times(text, 0.001).size == 100
}

test "even the faintest rebound doesn't go through the floor" {
  text = "h'' = -2\nh(0) = 6\nh'(0) = 0\nevent e when h falls to 5 set h' = -h' * "
  expect crowded(text + each("1e-9", "1e-30", "1e-200"), 1.0, 1e-8).notes() == "before e, after e"
}

test "events that crowd by jumps, or between two walls, stop the flight too" {
  ratio = each(2.0, 10.0, 1000.0)
  (rest, time) = each(
    ("event e when x rises to 1 set x = 1 - d / k, d = d / k", ratio / (ratio - 1.0)),
    ("event e when t rises to 2 - d set d = d / k", 2.0),
    ("event e when x rises to 1 set x = 0, x' = k * x'", ratio / (ratio - 1.0)),
    (
      "event e when x rises to d set x' = -1, d = d / k\nevent f when x falls to -d set x' = 1",
      1.0 + (1.0 + 3.0 / ratio) / (1.0 - 1.0 / ratio),
    ),
    ("event e when x rises to 3 - t set x' = -2\nevent f when x falls to t - 3 set x' = 2", 3.0),
  )

  _ = crowded("k = {ratio}\nx'' = 0\nd' = 0\nx(0) = 0\nx'(0) = 1\nd(0) = 1\n{rest}", time, 1e-6)
}

test "a craft that's left on B by its own event flies on" (tenths: Tenths) {
  // It lands, it hovers while it gets lighter, and it halts at a mark and moves off again.
  start = "g = {tenths} / 10\nh(0) = 1\nh'(0) = 0\nf' = 0\nf(0) = 0\n"
  text = each(
    "h'' = f - g\nevent e when h falls to 0.3 set h' = 0, f = g",
    "h'' = -g\nevent e when h falls to 0.3 set h' = 0",
    "m = 3 - t / 100\nh'' = f / m - g\nevent e when h' crosses -0.3 set f = m * g",
  )

  flown = fly(start + text, 20.0)
  expect flown.failure is none and flown.notes() == "before e, after e"
}

test "a ball never falls through its floor with a fixed step" (
  percent: Restitution,
  step: StepLength,
  order: LowOrder,
) {
  (floor, drag) = (each(0.0, 1738.0), each(0.0, 0.5, 3.0))
  text = "h'' = -2 - {drag} * h'\nh(0) = {floor} + 1\nh'(0) = 0\n"
    + "event e when h falls to {floor} set h' = -h' * {percent} / 100"
  flown = fly_fixed(text, 50.0, "{step} / 20", order)
  expect flown.rows.all(row => not row.note.is_empty() or row.state[0] >= floor - 1e-12)

  // An unstable step can throw the ball very high and fast, which adds to an event's rounding.
  largest = flown.rows.flat_map(row => row.state.map(value => value.abs())).max() else 0.0
  expect flown.events().all(row => row.state[0].is_near(floor, 1e-13 * largest))
  if drag == 0.0 {
    expect flown.stop_time().is_near(F64(100 + percent) / F64(100 - percent), 1e-3)
  }
}

test "a fixed step stops if its error would turn a bounce into the floor" {
  // At order 2 the ball is on its floor at t = 3 or t = 2, where its speed is upward or 0.
  text = "h'' = -2 - h'\nh(0) = {each(9, 4)}\nh'(0) = 0\nevent e when h falls to 0 set h' = -h' / 2"
  flown = fly_fixed(text, 9.0, "4", 2)
  expect flown.notes() == "before e, after e" and flown.rows.last() == flown.events().last()
  expect flown.failure is some(message) and message.contains("event e can't rebound")
}

test "a set that's no bounce goes on, though a fixed step's error has turned its speed" {
  text =
    "h'' = -2 * on - h'\non' = 0\nh(0) = 9\nh'(0) = 0\non(0) = 1\nevent e when h falls to 0 set "
  expect fly_fixed(text + each("on = 0", "on = 0, h' = 0", "h = 9, h' = 0"), 4.0, "4", 2).failure
    is none
}

type RoughDigits = Int where 3 <= it <= 16

test "a bounce that's smaller than a flight's own error stays above its floor" (
  percent: Restitution,
  digits: RoughDigits,
) {
  (floor, speed) = each(("0.5", "0"), ("t / 3", "1 / 3"), ("sin(t) / 3", "cos(t) / 3"))
  restitution = each("{percent} / 100", "{percent} / 1e5")
  text = "h'' = -2 - h' / 2\nh(0) = 1\nh'(0) = 0\n"
    + "event e when h falls to {floor} set h' = {speed} - (h' - {speed}) * {restitution}"
  flown = fly(text, 100.0, none, Accuracy.for_tolerance(10.0.powi(-digits)))
  expect flown.failure is some(message) and message.contains("crowds together")
}

test "events that put each other ever nearer to B aren't lost in the flight's own error" {
  text = "x' = ln(0.1 + (t / (2 + y^2))^2) - y\ny' = x - y^3\nx(0) = 0\ny(0) = 1\n"
    + "event e when t / (2 + x^2) crosses y - 0.3 set x = -x\n"
    + "event f when x^3 falls to 1.5 set x = -x"
  flown = fly(text, 8.0, none, Accuracy.for_tolerance(each(1e-10, 1e-16)))
  expect flown.failure is some(message) and message.contains("crowds together")
}

type Degrees = Int where 5 <= it <= 85
type Lean = Int where -4 <= it <= 4

test "a ball that hits both walls of a V at once stays in it, or the flight stops there" (
  slope: Degrees,
  lean: Lean,
  percent: Restitution,
  is_fixed: Bool,
) {
  // It comes down to the bottom at t = 1, from `lean` degrees off the middle.
  angle = F64(slope).to_radians()
  (sine, cosine) = (angle.sin(), angle.cos())
  direction = each("falls to", "crosses")
  text = "x'' = 0\ny'' = 0\nx(0) = {lean} / 57\nx'(0) = -({lean}) / 57\ny(0) = 1\ny'(0) = -1\n"
    + "s = {sine}\nc = {cosine}\nk = 1 + {percent} / 95\n"
    + "l = k * (c * y' + s * x')\nr = k * (c * y' - s * x')\n"
    + "event left when c * y {direction} -s * x set x' = x' - s * l, y' = y' - c * l\n"
    + "event right when c * y {direction} s * x set x' = x' + s * r, y' = y' - c * r"
  flown = if is_fixed { fly_fixed(text, 2.0, "0.3", 2) } else { fly(text, 2.0) }
  expect flown.notes() == "before left, after left, before right, after right"

  // How fast the last bounce has left it moving away from each wall.
  [_, across, _, up] = flown.events()[3].state else panic("there are four variables")
  (left, right) = (cosine * up + sine * across, cosine * up - sine * across)
  if flown.failure is some(message) {
    expect (left < 0.0 and message.contains("event left "))
      or (right < 0.0 and message.contains("event right "))
  } else {
    expect min(left, right) > -1e-13
  }
}

test "events at one time go on if none of them undoes a bounce" {
  (floor, timed) = ("event e when h falls to 0 set", "event f when t rises to 1 set")
  events = each(
    "{floor} h' = -h'\n{timed} h' = 0",              // It's stopped dead.
    "{floor} h' = -h'\n{timed} h = -1, h' = -1",     // It jumps through.
    "{floor} h = 5, h' = 1\n{timed} h' = -1",        // It's no longer on its floor.
    "{floor} n = 1\n{timed} h' = -9",                // It's only counted there.
    "{timed} h' = 3\n{floor} h' = -5",               // It's sent through anyway.
    "{timed} n = 1\n{floor} h' = h' * (2 * n - 1)",  // A trapdoor opens.
  )

  expect fly("h'' = -2\nn' = 0\nh(0) = 1\nh'(0) = 0\nn(0) = 0\n{events}", 1.5).failure is none
}

test "a stop at the same time as such bounces ends the flight well" {
  text = "h'' = -2\nh(0) = 1\nh'(0) = 0\nevent e when h falls to 0 set h' = -h'\n"
    + "event f when t rises to 1 set h' = -1\nevent g when t rises to 1 stop"
  expect fly(text, 2.0).failure is none
}
