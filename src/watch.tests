// These tests fly whole models, and read the events from the printed table.
import math { pi }
import ./accuracy { Accuracy }
import ./model
import ./tables { GapPower, Table, Tenths, clock, fly, fly_fixed, spring }

// Returns the times of a flight's events, and expects it to end well.
fn times(text: Str, end: F64) -> List<F64> {
  flown = fly(text, end)
  expect flown.failure is none
  flown.events().map(row => row.time)
}

fn are_near(got: [F64], expected: [F64], tolerance: F64) -> Bool {
  got.size == expected.size
    and List.filled_by(got.size, at => (got[at] - expected[at]).abs()).all(gap => gap <= tolerance)
}

type Level = Int where -99 <= it <= 99

test "a spring's crossings are all found, in either direction of time" (
  level: Level,
  is_backward: Bool,
) {
  direction = each("rises to", "falls to", "crosses")
  (angle, end) = ((F64(level) / 100.0).asin(), if is_backward { -40.0 } else { 40.0 })
  var expected = List<F64>()
  for turn in -7..=7 {
    if direction != "falls to" { expected.push(2.0 * pi * F64(turn) + angle) }
    if direction != "rises to" { expected.push(2.0 * pi * F64(turn) + pi - angle) }
  }

  expected.retain(time => 0.0 < time / end < 1.0)
  if is_backward { expected.reverse() }
  expect are_near(times("{spring}event e when x {direction} {level} / 100", end), expected, 1e-13)
}

test "a plain event changes no other row, and --every changes no event" {
  text = "{spring}event e when sin(9 * x) crosses t / 30"
  (flown, plain) = (fly(text, 20.0), fly(spring, 20.0))
  expect flown.rows.filter(row => row.note.is_empty()) == plain.rows
  expect flown.last_line == plain.last_line and flown.events().size > 30

  even = fly(text, 20.0, model.read_constant("0.3"))
  expect even.events() == flown.events() and even.rows.map(row => row.time).is_sorted()
}

test "an event's row replaces any other for its time" {
  step_end = fly(spring, 5.0).rows[1].time
  interval = each(none, some(model.read_constant("{step_end}")))
  flown = fly("{spring}event e when t rises to {step_end}", 5.0, interval)
  expect flown.rows.filter(row => row.time == step_end).map(row => row.note[..]) == ["e"]
}

type WidthPower = Int where -12 <= it <= 0
type EndPower = Int where 3 <= it <= 100

test "a crossing is found however brief it is, and however long the step" (
  width_power: WidthPower,
  end_power: EndPower,
) {
  // Each of these is true from u = -1 to u = 1.
  condition = each(
    "u^2 crosses 1",
    "exp(-u^2) crosses exp(-1)",
    "exp(-u^2 / 2)^6 crosses exp(-3)",
    "1 / (1 + u^2) crosses 1/2",
    "sqrt(3 + u^2) crosses 2",
    "ln(1 + u^2) crosses ln(2)",
  )

  width = 10.0.powi(width_power)
  text = "{clock}u = ({each("t", "x")} - 70.3) / {width}\nevent e when {condition}"
  expect are_near(times(text, 10.0.powi(end_power)), [70.3 - width, 70.3 + width], 1e-13)
}

test "a pulse with very steep sides is found, though rounding in the state blurs them" {
  // At the last width, the rounding in x changes A more than tenfold.
  (by, width, tolerance) = each(("t", 1e-12, 1e-13), ("x", 1e-11, 1e-13), ("x", 1e-12, 1e-12))
  text = "{clock}u = ({by} - 70.3) / {width}\nevent e when exp(-u^2 / 2)^300 crosses exp(-150)"
  expect are_near(times(text, 1000.0), [70.3 - width, 70.3 + width], tolerance)
}

type DepthPower = Int where 2 <= it <= 13

test "a shallow crossing is found going in and coming out" (depth_power: DepthPower) {
  depth = 10.0.powi(-depth_power)
  half = 2.0 * (depth / 2.0).sqrt().asin()
  found = times("{spring}event e when x crosses 1 - {depth}", 3.0)
  expect are_near(found, [pi / 2.0 - half, pi / 2.0 + half], 1e-15 / half)
}

test "a condition may be far quicker than the flight, at any order" {
  (order, tolerance) = each((u32(2), 1e-3), (u32(20), 1e-16), (u32(60), 1e-16))
  flown =
    fly("{clock}event e when sin(100 * x) crosses 0", 10.0, none, Accuracy { order, tolerance })
  expected = List.filled_by(318, k => F64(k + 1) * pi / 100.0)
  expect are_near(flown.events().map(row => row.time), expected, 1e-14)
}

test "a flat crossing is reported once" {
  (text, tolerance) = each(
    ("{clock}event e when (t - 1)^3 crosses 0", 0.0),
    ("{clock}event e when (x - 1)^9 crosses 0", 1e-15),
    ("x' = 3 * (t - 1)^2\nx(0) = 4\nevent e when x crosses 5", 1e-4),
    ("x' = 31 * (t - 1)^30\nx(0) = 4\nevent e when x crosses 5", 0.4),
  )

  expect are_near(times(text, 2.3), [1.0], tolerance)
}

test "a touch is no event, and nor is staying on B or only nearing it" {
  (text, end) = each(
    ("{spring}event e when x crosses 1", 10.0),
    ("{spring}event e when x^2 crosses 0", 10.0),
    ("{clock}event e when (t - 0.1)^2 crosses 0", 10.0),
    ("x'' = 2\nx(0) = 1\nx'(0) = -2\nevent e when x crosses 0", 2.0),
    ("{spring}event e when x^2 + x'^2 crosses 1", 10.0),
    ("{clock}event e when sin(t)^2 + cos(t)^2 crosses 1", 1000.0),
    ("{clock}event e when x crosses t\nevent f when 1 crosses 1", 1000.0),
    ("x' = 1 - x\nx(0) = 0\nevent e when x crosses 1", 100.0),
    ("x' = -x\nx(0) = 1\nevent e when x crosses 0", 2000.0),
    ("x' = -t^2 * x\nx(0) = 1\nevent e when x crosses 0", 20.0),
    ("{clock}event e when exp(-(t - 500)^2) crosses 0", 1000.0),
  )

  expect times(text, end).is_empty()
}

test "reaching B at the end counts, and starting on it doesn't" {
  (text, end) = each(
    ("{spring}event e when x crosses 0", pi),
    ("{spring}event e when x crosses 0", -pi),
    ("x' = 0.1\nx(0) = 0\nevent e when x rises to 0.3", 3.0),
    ("x' = 0.7\nx(0) = 0\nevent e when x rises to 2.1", 3.0),
    ("x' = 1\nx(pi) = 0\nevent e when sin(t) crosses 0", 2.0 * pi),
    ("x'' = 2\nx(0) = 1\nx'(0) = -2\nevent e when x falls to 0", 1.0),
  )

  flown = fly(text, end)
  expect flown.events().map(row => row.time) == [end]
  expect flown.rows.count(row => row.time == end) == 1
}

test "a time is told from the next float" {
  expect times("{clock}event e when t rises to 1.0000000000000002", 1.0).is_empty()
  expect times("x' = 1\nx(1) = 0\nevent e when t rises to 1.0000000000000002", 2.0).size == 1
  expect fly("{clock}event b when t crosses 1.0000000000000002\nevent a when t crosses 1", 2.0)
      .notes()
    == "a, b"
}

test "events at the same time come in the order of their lines, however they round" (
  speed: Tenths,
  time: Tenths,
) {
  conditions = ["x crosses v * when", "t crosses when", "x^3 crosses (v * when)^3"]
  var text = "v = {speed} / 10\nwhen = {time} / 10\nx' = v\nx(0) = 0\n"
  first = each(0..3)
  for at, name in ["a", "b", "c"] {
    text.add("event {name} when {conditions[(first + at) % 3]}\n")
  }

  flown = fly(text, 10.0)
  expect flown.notes() == "a, b, c"
  expect flown.events().all(row => row.time == flown.events()[0].time)
  expect flown.events()[0].time.is_near(F64(time) / 10.0, 1e-14)
}

test "at a late epoch, a slow gap between two quick variables keeps its own time" {
  text = "x' = 1000.001\ny' = 1000\nx(1e9) = 0\ny(1e9) = 0\n"
    + "event b when x - y crosses 0.0011\nevent a when t crosses 1e9 + 1 {each("", "set x = x")}\n"
    + "event c when x - y crosses 0.0021"
  flown = fly(text, 1e9 + 2.0)
  expect flown.notes().ends_with("a, b") and flown.events().last()?.time == 1e9 + 1.1
}

test "a condition that becomes undefined stops the flight, and earlier rows are kept" {
  (expression, reason) = each(
    ("sqrt(2.5 - x)", "a root"),
    ("ln(2.5 - t)", "a root"),
    ("1 / (x - 2.5)", "a divisor"),
    ("1 / (t - 2.5)^2", "a divisor"),
    ("sin(pi * t / 5) / cos(pi * t / 5)", "a divisor"),
    ("exp(t * ln(1.7976931348623157e308) / 2.5) / 1e300", "a number is too large"),
  )

  text = "{clock}event e when {expression} crosses -1e20\nevent f when t crosses 1.5"
  flown = fly(text, 9.0, model.read_constant("1"))
  expect flown.rows.map(row => row.time) == [0.0, 1.0, 1.5, 2.0]
  expect flown.failure is some(message) and message.contains("line 3: {reason}")
}

test "a condition that's undefined at the start, or too brief for floats, stops the flight" {
  expect fly("{clock}event e when ln(x) crosses 1", 1.0).rows.is_empty()
  expect fly("{clock}event e when 1e400 * x crosses 1", 1.0).failure is not none
  expect fly("{clock}event e when exp(-((t - 0.5) / 1e-20)^2) crosses 0.5", 1.0).failure
      is some(message)
    and message.contains("too brief")
}

test "an orbit that's underground for 13 seconds hits the ground" {
  text = """
    mu = 4902.8
    r = sqrt(x^2 + y^2)
    x'' = -mu * x / r^3
    y'' = -mu * y / r^3
    x(0) = 1838
    y(0) = 0
    x'(0) = 0
    y'(0) = sqrt(mu * (2 / 1838 - 2 / (1838 + 1737.999)))
    event periapsis when x*x' + y*y' rises to 0
    event impact when r falls to 1738 stop
    """

  flown = fly(text, 7200.0)
  expect flown.notes() == "impact" and flown.rows.last() == flown.events().last()
  expect flown.events()[0].time.is_near(3385.541838, 1e-6)
}

test "nothing beyond a stop, or that a set averts, prints a row or fails" (gap_power: GapPower) {
  // Each of these goes wrong where d reaches 0, just after t = 1.
  trouble = each(
    "y' = sqrt(d)",
    "y' = 1 / d",
    "y' = 0\nevent bad when ln(d) crosses 9",
    "y' = 0\nevent bad when 1 / d crosses 0",
    "y' = 0\nevent bad when d falls to 0 set y = sqrt(d - 1)",
    "y' = 0\nevent bad when d falls to 0",
  )

  (action, notes) = each(("stop", "e"), ("set x = -5", "before e, after e"))
  text = "{clock}y(0) = 0\nd = 1 + 1e{gap_power} - x\n{trouble}\nevent e when x rises to 1 {action}"
  flown = fly(text, 5.0, model.read_constant("0.4"))
  expect flown.failure is none and flown.notes() == notes
  expect flown.rows.last()?.time == if action == "stop" { 1.0 } else { 5.0 }
}

type Decades = Int where 0 <= it <= 98

test "a pulse before an event is felt, however far off the flight's end is" (decades: Decades) {
  text = "x' = t^3 + 1000 * exp(-((t - 1) / 0.01)^2)\nx(0) = 0\n"
    + "event e when x rises to 10\nevent f when t rises to 2 stop"
  flown = fly(text, 3.0 * 10.0.powi(decades))
  expect flown.notes() == "e, f" and flown.events()[0].time.is_near(1.00088917822611, 1e-13)
  expect flown.events()[1].state[0].is_near(4.0 + 10.0 * pi.sqrt(), 1e-12)
}

test "a stop just short of an overflow is reached" {
  flown = fly("x' = 1e300\nx(0) = 0\nevent e when x rises to 1.7976931348623e308 stop", 1e10)
  expect flown.failure is none and flown.notes() == "e"
}

test "a stop is found without a look at the endless events beyond it" {
  text = "{clock}event e when sin(t) crosses 0\nevent f when t rises to 7 stop"
  expect fly(text, 1e300).notes() == "e, e, f"
}

test "events at one time happen until one stops, and only the last state has to be flyable" {
  text =
    "{clock}y' = 1 / y\ny(0) = 1\nevent a when t crosses 1 set y = 0\nevent b when x crosses 1 "
  flown = fly("{text}stop\nevent c when t crosses 1", 2.0)
  expect flown.failure is none and flown.notes() == "before a, after a, b"
  expect fly("{text}set y = y + 1", 2.0).failure is none
  expect fly(text, 1.0).failure is none
  expect fly(text, 2.0).failure == "the flight stops at t = 1: line 3: a divisor is zero"
}

test "a new value only has to be defined at its event" {
  text = "{clock}y' = 0\ny(0) = 0\nevent e when x^2 rises to 2 set y = "
  expect fly("{text}sqrt(x - 1)", 2.0).rows.last()?.state[1] == (2.0.sqrt() - 1.0).sqrt()

  flown = fly(text + each("sqrt(1 - x)", "1 / (x^2 - 2)", "1e400", "1.7e308 * x"), 2.0)
  expect flown.rows.size == 1
  expect flown.failure is some(message) and message.contains("event e has a new value that's undef")
}

test "a set that leaves A on B, or puts it there, makes no crossing" (speed: Tenths) {
  change = each("x' = -x'", "x' = 2 * x'", "x = 1 / 3, x' = -x'", "x = 2 / 3 - x", "x' = 0")
  start = "x'' = 0\nx(0) = 0\nx'(0) = {speed} / 10\n"
  text = "{start}event e when 3 * x crosses 1 set {change}\nevent back when 3 * x falls to 1"
  expect fly(text, 9.0).notes() == "before e, after e"

  // This one jumps to within rounding of B.
  jump = "event e when t crosses 0.001 set x = sqrt({speed}), x' = {each(1, -1)}"
  expect fly("{start}{jump}\nevent f when x^2 crosses {speed}", 0.5).notes() == "before e, after e"
}

test "a set that takes A back lets its event happen again" {
  found = times("{clock}event e when x rises to 0.3 set x = 0", 3.1)
  expect are_near(found, List.filled_by(20, k => 0.3 * F64(k / 2 + 1)), 1e-14)
}

// Expects a flight to stop for crowded events, at about this time.
fn crowded(text: Str, time: F64, tolerance: F64) -> Table {
  flown = fly(text, 2.0 * time, model.read_constant("{time} / 7.3"))
  expect flown.failure is some(message) and message.contains("crowds together")
  expect flown.rows.last() is some(last) and last.time.is_near(time, tolerance)
  flown
}

type Restitution = Int where 1 <= it <= 95

test "a bouncing ball comes to rest, and never falls through its floor" (percent: Restitution) {
  (floor, tolerance) = each((0.0, 1e-10), (1738.0, 1e-3), (-0.1, 1e-5))
  direction = each("falls to", "crosses")
  text = "h'' = -2\nh(0) = {floor} + 1\nh'(0) = 0\n"
    + "event e when h {direction} {floor} set h' = -h' * {percent} / 100\n"
    + each("", "n' = 0\nn(0) = 0\nevent top when h' falls to 0 set n = n + 1")

  rest = F64(100 + percent) / F64(100 - percent)
  expect crowded(text, rest, tolerance).rows.all(row => row.state[0] >= floor - 1e-12)
}

test "rounding doesn't keep a ball bouncing for ever" {
  (height, floor, restitution) =
    each(("h", 1738.0, 0.95), ("h", 1.0, 0.995), ("sqrt(h^2 + 0.7)", 1738.0, 0.99))
  text = "h'' = -2\nh(0) = {floor} + 1\nh'(0) = 0\n"
    + "event e when {height} falls to {height.replace("h", "{floor}")} set h' = -h' * {restitution}"
  _ = crowded(text, (1.0 + restitution) / (1.0 - restitution), 1e-2)
}

test "a schedule that turns quick and steady isn't taken for a bounce" {
  text = "next' = 0\nd' = 0\nnext(1e9) = 1e9 + 1\nd(1e9) = 1\n"
    + "event tick when t rises to next set next = next + d\n"
    + "event quicken when t rises to 1e9 + 2.5 set d = 0.001"
  expect times(text, 1e9 + 3.0205).size == 2 * 24
}

test "an elastic ball bounces on, however low" {
  text = "h'' = -2\nh(0) = 1738 + 1e-10\nh'(0) = 0\nevent e when h falls to 1738 set h' = -h'"
  expect times(text, 0.001).size == 100
}

test "even the faintest rebound doesn't go through the floor" {
  text = "h'' = -2\nh(0) = 6\nh'(0) = 0\nevent e when h falls to 5 set h' = -h' * "
  expect crowded(text + each("1e-9", "1e-30", "1e-200"), 1.0, 1e-8).notes() == "before e, after e"
}

test "events that crowd by jumps, or between two walls, stop the flight too" {
  ratio = each(2.0, 10.0, 1000.0)
  (rest, time) = each(
    ("event e when x rises to 1 set x = 1 - d / k, d = d / k", ratio / (ratio - 1.0)),
    ("event e when t rises to 2 - d set d = d / k", 2.0),
    ("event e when x rises to 1 set x = 0, x' = k * x'", ratio / (ratio - 1.0)),
    (
      "event e when x rises to d set x' = -1, d = d / k\nevent f when x falls to -d set x' = 1",
      1.0 + (1.0 + 3.0 / ratio) / (1.0 - 1.0 / ratio),
    ),
    ("event e when x rises to 3 - t set x' = -2\nevent f when x falls to t - 3 set x' = 2", 3.0),
  )

  _ = crowded("k = {ratio}\nx'' = 0\nd' = 0\nx(0) = 0\nx'(0) = 1\nd(0) = 1\n{rest}", time, 1e-6)
}

test "a craft that's left on B by its own event flies on" (tenths: Tenths) {
  // It lands, it hovers while it gets lighter, and it halts at a mark and moves off again.
  start = "g = {tenths} / 10\nh(0) = 1\nh'(0) = 0\nf' = 0\nf(0) = 0\n"
  text = each(
    "h'' = f - g\nevent e when h falls to 0.3 set h' = 0, f = g",
    "h'' = -g\nevent e when h falls to 0.3 set h' = 0",
    "m = 3 - t / 100\nh'' = f / m - g\nevent e when h' crosses -0.3 set f = m * g",
  )

  flown = fly(start + text, 20.0)
  expect flown.failure is none and flown.notes() == "before e, after e"
}

type StepLength = Int where 1 <= it <= 99  // Each test gives the unit.
type LowOrder = Int where 2 <= it <= 6

test "with a fixed step, each crossing is found once, even on a step's end" (
  step: StepLength,
  order: LowOrder,
  is_backward: Bool,
) {
  end = if is_backward { -6.0 } else { 6.0 }
  flown = fly_fixed(
    "{clock}event e when sin(pi * {each("t", "x")}) crosses 0",
    end + 0.01 * end,
    "{step} / 20",
    order,
  )
  expected = List.filled_by(6, k => F64(k + 1).copysign(end))
  expect flown.failure is none and are_near(flown.events().map(row => row.time), expected, 1e-13)
}

test "with a fixed step, a plain event changes no other row" (step: StepLength, order: LowOrder) {
  text = "x'' = -sin(x)\nx(0) = 0\nx'(0) = 1\n"
  flown = fly_fixed("{text}event e when sin(9 * x) crosses t / 30", 9.0, "{step} / 100", order)
  plain = fly_fixed(text, 9.0, "{step} / 100", order)
  expect flown.rows.filter(row => row.note.is_empty()) == plain.rows
  expect flown.last_line == plain.last_line and flown.events().size > 10
}

test "reaching B at the end counts, though the last fixed step is a sliver" {
  // Three steps end one float short of 3.
  flown = fly_fixed(
    "x' = 1\nx(0) = 0\nevent e when x rises to 3.0000000000000004",
    3.0,
    "0.99999999999999985",
    2,
  )
  expect flown.last_line == "# Steps: 4." and flown.events().map(row => row.time) == [3.0]
}

test "a ball never falls through its floor with a fixed step" (
  percent: Restitution,
  step: StepLength,
  order: LowOrder,
) {
  (floor, drag) = (each(0.0, 1738.0), each(0.0, 0.5, 3.0))
  text = "h'' = -2 - {drag} * h'\nh(0) = {floor} + 1\nh'(0) = 0\n"
    + "event e when h falls to {floor} set h' = -h' * {percent} / 100"
  flown = fly_fixed(text, 50.0, "{step} / 20", order)
  expect flown.rows.all(row => not row.note.is_empty() or row.state[0] >= floor - 1e-12)

  // An unstable step can throw the ball very high and fast, which adds to an event's rounding.
  largest = flown.rows.flat_map(row => row.state.map(value => value.abs())).max() else 0.0
  expect flown.events().all(row => row.state[0].is_near(floor, 1e-13 * largest))
  if drag == 0.0 {
    expect flown.stop_time().is_near(F64(100 + percent) / F64(100 - percent), 1e-3)
  }
}

test "a fixed step stops if its error would turn a bounce into the floor" {
  // At order 2 the ball is on its floor at t = 3 or t = 2, where its speed is upward or 0.
  text = "h'' = -2 - h'\nh(0) = {each(9, 4)}\nh'(0) = 0\nevent e when h falls to 0 set h' = -h' / 2"
  flown = fly_fixed(text, 9.0, "4", 2)
  expect flown.notes() == "before e, after e" and flown.rows.last() == flown.events().last()
  expect flown.failure is some(message) and message.contains("event e can't rebound")
}

test "a set that's no bounce goes on, though a fixed step's error has turned its speed" {
  text =
    "h'' = -2 * on - h'\non' = 0\nh(0) = 9\nh'(0) = 0\non(0) = 1\nevent e when h falls to 0 set "
  expect fly_fixed(text + each("on = 0", "on = 0, h' = 0", "h = 9, h' = 0"), 4.0, "4", 2).failure
    is none
}

const moon = "mu = 4902.8\nr = sqrt(x^2 + y^2)\nx'' = -mu * x / r^3\ny'' = -mu * y / r^3\n"

// A lunar orbit from its lowest point at a, whose highest is at b.
fn lunar_ellipse(a: Str, b: Str) -> Text {
  "{moon}a = {a}\nb = {b}\nx(0) = a\ny(0) = 0\nx'(0) = 0\ny'(0) = sqrt(2 * mu * b / (a * (a + b)))\n"
}

test "a Hohmann transfer burns once" {
  b = 1900 + 100 * each(0..=20)
  text = lunar_ellipse("1838", "{b}")
    + "k = sqrt((a + b) / (2 * a))\n"
    + "event burn when x*x' + y*y' falls to 0 set x' = k * x', y' = k * y'"
  half_turn = pi * ((F64(1838 + b) / 2.0).powi(3) / 4902.8).sqrt()
  expect are_near(times(text, 86400.0), [half_turn, half_turn], 1e-8)
}

test "an orbit of eccentricity 1e-9 shows every apsis of a day" {
  text = lunar_ellipse("1838 * (1 - 1e-9)", "1838 * (1 + 1e-9)")
    + "event apsis when x*x' + y*y' crosses 0"
  half_turn = pi * (1838.0.powi(3) / 4902.8).sqrt()
  expect are_near(times(text, 86400.0), List.filled_by(24, k => F64(k + 1) * half_turn), 0.01)
}

type Scale = Int where 1 <= it <= 99
type Turns = Int where 1 <= it <= 30
type Digits = Int where 9 <= it <= 16

// Steps are chosen for a tolerance of this many digits, or else fixed, in tenths of a radian. A
// longer fixed step would have an ordinary error, which is part of the flight that was asked for.
type Stepping = chosen(Digits) | fixed(ShortStep)
type ShortStep = Int where 1 <= it <= 4

// `radian` is how long the model takes to turn through one.
fn Stepping.fly(self, text: Str, turns: Int, radian: F64) -> Table {
  end = (2.0 * pi * F64(turns) + 1.0) * radian
  match self {
    :chosen(digits) => fly(text, end, none, Accuracy.for_tolerance(10.0.powi(-digits)))
    :fixed(tenths) => fly_fixed(text, end, "{radian.abs()} * {tenths} / 10", 20)
  }
}

test "a flight's own error makes no event, however long it adds up" (
  stepping: Stepping,
  turns: Turns,
  size: Scale,
) {
  // In truth each of these stays on B, touches it or only nears it.
  circle = lunar_ellipse("1000 + 10 * c", "a")
  swing = "x'' = -x\nx(0) = 0\nx'(0) = c\n"
  (text, radian) = each(
    ("{circle}event e when x*x' + y*y' crosses 0", 700.0),
    ("{circle}event e when r crosses a", 700.0),
    (lunar_ellipse("1500", "1500 + 5 * c") + "event e when r crosses b", 900.0),
    ("{swing}event e when x^2 + x'^2 crosses c^2", 1.0),
    ("{swing}event e when x crosses c * sin(t)", 1.0),
    ("{swing}event e when x crosses c", 1.0),
    ("x' = c - x\nx(0) = 0\nevent e when x crosses c", 1.0),
    ("x'' = c - x - 3 * x'\nx(0) = 0\nx'(0) = 0\nevent e when x' crosses 0", 1.0),
  )

  flown = stepping.fly("c = {size}\n{text}", turns, radian)
  expect flown.failure is none and flown.events().is_empty()
}

test "a burn that leaves a circle isn't repeated, whatever came before" (
  stepping: Stepping,
  turns: Turns,
  size: Scale,
) {
  // The burn is at the first highest point after the wait, and a later one ends the circle.
  text = lunar_ellipse("1838", "1838 + 10 * {size}")
    + "wait = {each(0, 10)} * 2 * pi * sqrt(((a + b) / 2)^3 / mu)\n"
    + "n' = 0\nn(0) = 0\nk = 1 + n * (sqrt((a + b) / (2 * a)) - 1)\n"
    + "event burn when x*x' + y*y' falls to 0 set x' = k * x', y' = k * y'\n"
    + "event arm when t rises to wait + 1 set n = 1\n"
    + "event later when t rises to wait + 50000 set n = 0, x' = 0.99 * x', y' = 0.99 * y'"
  flown = stepping.fly(text, 30 + turns / 3, 1000.0)
  expect flown.failure is none
  expect flown.notes().contains("after arm, before burn, after burn, before later, after later")
}

test "a swing that's well above a flight's own error is never missed" (
  stepping: Stepping,
  turns: Turns,
  is_backward: Bool,
) {
  // One swing is small beside its variable, and the other is small only because it has died down.
  depth = if stepping is :chosen(digits) { 10.0.powi(5 - digits) } else { 1e-10 }
  (text, radian) = each(
    ("x'' = 1 - x\nx(0) = 1\nx'(0) = {depth}\nevent e when x crosses 1", 1.0),
    ("x'' = -1.01 * x - x' / 5\nx(0) = 0\nx'(0) = 1\nevent e when x crosses 0", 1.0),
  )

  sign = if is_backward { -1.0 } else { 1.0 }
  flown = stepping.fly(text, turns, sign * radian)
  expected = List.filled_by(2 * turns, k => sign * pi * F64(k + 1))
  expect flown.failure is none and are_near(flown.events().map(row => row.time), expected, 0.1)
}

type RoughDigits = Int where 3 <= it <= 16

test "a bounce that's smaller than a flight's own error stays above its floor" (
  percent: Restitution,
  digits: RoughDigits,
) {
  (floor, speed) = each(("0.5", "0"), ("t / 3", "1 / 3"), ("sin(t) / 3", "cos(t) / 3"))
  restitution = each("{percent} / 100", "{percent} / 1e5")
  text = "h'' = -2 - h' / 2\nh(0) = 1\nh'(0) = 0\n"
    + "event e when h falls to {floor} set h' = {speed} - (h' - {speed}) * {restitution}"
  flown = fly(text, 100.0, none, Accuracy.for_tolerance(10.0.powi(-digits)))
  expect flown.failure is some(message) and message.contains("crowds together")
}

test "events that put each other ever nearer to B aren't lost in the flight's own error" {
  text = "x' = ln(0.1 + (t / (2 + y^2))^2) - y\ny' = x - y^3\nx(0) = 0\ny(0) = 1\n"
    + "event e when t / (2 + x^2) crosses y - 0.3 set x = -x\n"
    + "event f when x^3 falls to 1.5 set x = -x"
  flown = fly(text, 8.0, none, Accuracy.for_tolerance(each(1e-10, 1e-16)))
  expect flown.failure is some(message) and message.contains("crowds together")
}

type Degrees = Int where 5 <= it <= 85
type Lean = Int where -4 <= it <= 4

test "a ball that hits both walls of a V at once stays in it, or the flight stops there" (
  slope: Degrees,
  lean: Lean,
  percent: Restitution,
  is_fixed: Bool,
) {
  // It comes down to the bottom at t = 1, from `lean` degrees off the middle.
  angle = F64(slope).to_radians()
  (sine, cosine) = (angle.sin(), angle.cos())
  direction = each("falls to", "crosses")
  text = "x'' = 0\ny'' = 0\nx(0) = {lean} / 57\nx'(0) = -({lean}) / 57\ny(0) = 1\ny'(0) = -1\n"
    + "s = {sine}\nc = {cosine}\nk = 1 + {percent} / 95\n"
    + "l = k * (c * y' + s * x')\nr = k * (c * y' - s * x')\n"
    + "event left when c * y {direction} -s * x set x' = x' - s * l, y' = y' - c * l\n"
    + "event right when c * y {direction} s * x set x' = x' + s * r, y' = y' - c * r"
  flown = if is_fixed { fly_fixed(text, 2.0, "0.3", 2) } else { fly(text, 2.0) }
  expect flown.notes() == "before left, after left, before right, after right"

  // How fast the last bounce has left it moving away from each wall.
  [_, across, _, up] = flown.events()[3].state else panic("there are four variables")
  (left, right) = (cosine * up + sine * across, cosine * up - sine * across)
  if flown.failure is some(message) {
    expect (left < 0.0 and message.contains("event left "))
      or (right < 0.0 and message.contains("event right "))
  } else {
    expect min(left, right) > -1e-13
  }
}

test "events at one time go on if none of them undoes a bounce" {
  (floor, timed) = ("event e when h falls to 0 set", "event f when t rises to 1 set")
  events = each(
    "{floor} h' = -h'\n{timed} h' = 0",              // It's stopped dead.
    "{floor} h' = -h'\n{timed} h = -1, h' = -1",     // It jumps through.
    "{floor} h = 5, h' = 1\n{timed} h' = -1",        // It's no longer on its floor.
    "{floor} n = 1\n{timed} h' = -9",                // It's only counted there.
    "{timed} h' = 3\n{floor} h' = -5",               // It's sent through anyway.
    "{timed} n = 1\n{floor} h' = h' * (2 * n - 1)",  // A trapdoor opens.
  )

  expect fly("h'' = -2\nn' = 0\nh(0) = 1\nh'(0) = 0\nn(0) = 0\n{events}", 1.5).failure is none
}

test "a stop at the same time as such bounces ends the flight well" {
  text = "h'' = -2\nh(0) = 1\nh'(0) = 0\nevent e when h falls to 0 set h' = -h'\n"
    + "event f when t rises to 1 set h' = -1\nevent g when t rises to 1 stop"
  expect fly(text, 2.0).failure is none
}

test "an error that's huge at one place doesn't hide the crossings after it" {
  // Near u = 0 the flight's error in x is far more than the width.
  text = "{spring}u = (x - 0.5) / 1e-9\n" + "event e when 1e9 * exp(-u^2 - t^8) - sin(t) falls to 0"
  flown = fly(text, 13.0, none, Accuracy { order: 8, tolerance: 1e-6 })
  expect flown.failure is none
  expect are_near(
    flown.events().map(row => row.time).filter(t => t > 1.0),
    [2.0 * pi, 4.0 * pi],
    1e-14,
  )
}
