// These tests fly whole models, and expect each crossing once and on time.
import math { pi }
import ./accuracy { Accuracy }
import ./model
import ./tables {
  LowOrder, StepLength, Tenths, are_near, clock, event_times, fly, fly_fixed, spring,
}

type Level = Int where -99 <= it <= 99

test "a spring's crossings are all found, in either direction of time" (
  level: Level,
  is_backward: Bool,
) {
  direction = each("rises to", "falls to", "crosses")
  (angle, end) = ((F64(level) / 100.0).asin(), if is_backward { -40.0 } else { 40.0 })
  var expected = List<F64>()
  for turn in -7..=7 {
    if direction != "falls to" { expected.push(2.0 * pi * F64(turn) + angle) }
    if direction != "rises to" { expected.push(2.0 * pi * F64(turn) + pi - angle) }
  }

  expected.retain(time => 0.0 < time / end < 1.0)
  if is_backward { expected.reverse() }
  expect are_near(
    event_times("{spring}event e when x {direction} {level} / 100", end),
    expected,
    1e-13,
  )
}

type WidthPower = Int where -12 <= it <= 0
type EndPower = Int where 3 <= it <= 100

test "a crossing is found however brief it is, and however long the step" (
  width_power: WidthPower,
  end_power: EndPower,
) {
  // Each of these is true from u = -1 to u = 1.
  condition = each(
    "u^2 crosses 1",
    "exp(-u^2) crosses exp(-1)",
    "exp(-u^2 / 2)^6 crosses exp(-3)",
    "1 / (1 + u^2) crosses 1/2",
    "sqrt(3 + u^2) crosses 2",
    "ln(1 + u^2) crosses ln(2)",
  )

  width = 10.0.powi(width_power)
  text = "{clock}u = ({each("t", "x")} - 70.3) / {width}\nevent e when {condition}"
  expect are_near(event_times(text, 10.0.powi(end_power)), [70.3 - width, 70.3 + width], 1e-13)
}

test "a pulse with very steep sides is found, though rounding in the state blurs them" {
  // At the last width, the rounding in x changes A more than tenfold.
  (by, width, tolerance) = each(("t", 1e-12, 1e-13), ("x", 1e-11, 1e-13), ("x", 1e-12, 1e-12))
  text = "{clock}u = ({by} - 70.3) / {width}\nevent e when exp(-u^2 / 2)^300 crosses exp(-150)"
  expect are_near(event_times(text, 1000.0), [70.3 - width, 70.3 + width], tolerance)
}

type DepthPower = Int where 2 <= it <= 13

test "a shallow crossing is found going in and coming out" (depth_power: DepthPower) {
  depth = 10.0.powi(-depth_power)
  half = 2.0 * (depth / 2.0).sqrt().asin()
  found = event_times("{spring}event e when x crosses 1 - {depth}", 3.0)
  expect are_near(found, [pi / 2.0 - half, pi / 2.0 + half], 1e-15 / half)
}

test "a condition may be far quicker than the flight, at any order" {
  (order, tolerance) = each((u32(2), 1e-3), (u32(20), 1e-16), (u32(60), 1e-16))
  flown =
    fly("{clock}event e when sin(100 * x) crosses 0", 10.0, none, Accuracy { order, tolerance })
  expected = List.filled_by(318, k => F64(k + 1) * pi / 100.0)
  expect are_near(flown.events().map(row => row.time), expected, 1e-14)
}

test "a flat crossing is reported once" {
  (text, tolerance) = each(
    ("{clock}event e when (t - 1)^3 crosses 0", 0.0),
    ("{clock}event e when (x - 1)^9 crosses 0", 1e-15),
    ("x' = 3 * (t - 1)^2\nx(0) = 4\nevent e when x crosses 5", 1e-4),
    ("x' = 31 * (t - 1)^30\nx(0) = 4\nevent e when x crosses 5", 0.4),
  )

  expect are_near(event_times(text, 2.3), [1.0], tolerance)
}

test "a touch is no event, and nor is staying on B or only nearing it" {
  (text, end) = each(
    ("{spring}event e when x crosses 1", 10.0),
    ("{spring}event e when x^2 crosses 0", 10.0),
    ("{clock}event e when (t - 0.1)^2 crosses 0", 10.0),
    ("x'' = 2\nx(0) = 1\nx'(0) = -2\nevent e when x crosses 0", 2.0),
    ("{spring}event e when x^2 + x'^2 crosses 1", 10.0),
    ("{clock}event e when sin(t)^2 + cos(t)^2 crosses 1", 1000.0),
    ("{clock}event e when x crosses t\nevent f when 1 crosses 1", 1000.0),
    ("x' = 1 - x\nx(0) = 0\nevent e when x crosses 1", 100.0),
    ("x' = -x\nx(0) = 1\nevent e when x crosses 0", 2000.0),
    ("x' = -t^2 * x\nx(0) = 1\nevent e when x crosses 0", 20.0),
    ("{clock}event e when exp(-(t - 500)^2) crosses 0", 1000.0),
  )

  expect event_times(text, end).is_empty()
}

test "reaching B at the end counts, and starting on it doesn't" {
  (text, end) = each(
    ("{spring}event e when x crosses 0", pi),
    ("{spring}event e when x crosses 0", -pi),
    ("x' = 0.1\nx(0) = 0\nevent e when x rises to 0.3", 3.0),
    ("x' = 0.7\nx(0) = 0\nevent e when x rises to 2.1", 3.0),
    ("x' = 1\nx(pi) = 0\nevent e when sin(t) crosses 0", 2.0 * pi),
    ("x'' = 2\nx(0) = 1\nx'(0) = -2\nevent e when x falls to 0", 1.0),
  )

  flown = fly(text, end)
  expect flown.events().map(row => row.time) == [end]
  expect flown.rows.count(row => row.time == end) == 1
}

test "a time is told from the next float" {
  expect event_times("{clock}event e when t rises to 1.0000000000000002", 1.0).is_empty()
  expect event_times("x' = 1\nx(1) = 0\nevent e when t rises to 1.0000000000000002", 2.0).size == 1
  expect fly("{clock}event b when t crosses 1.0000000000000002\nevent a when t crosses 1", 2.0)
      .notes()
    == "a, b"
}

test "events at the same time come in the order of their lines, however they round" (
  speed: Tenths,
  time: Tenths,
) {
  conditions = ["x crosses v * when", "t crosses when", "x^3 crosses (v * when)^3"]
  var text = "v = {speed} / 10\nwhen = {time} / 10\nx' = v\nx(0) = 0\n"
  first = each(0..3)
  for at, name in ["a", "b", "c"] {
    text.add("event {name} when {conditions[(first + at) % 3]}\n")
  }

  flown = fly(text, 10.0)
  expect flown.notes() == "a, b, c"
  expect flown.events().all(row => row.time == flown.events()[0].time)
  expect flown.events()[0].time.is_near(F64(time) / 10.0, 1e-14)
}

test "at a late epoch, a slow gap between two quick variables keeps its own time" {
  text = "x' = 1000.001\ny' = 1000\nx(1e9) = 0\ny(1e9) = 0\n"
    + "event b when x - y crosses 0.0011\nevent a when t crosses 1e9 + 1 {each("", "set x = x")}\n"
    + "event c when x - y crosses 0.0021"
  flown = fly(text, 1e9 + 2.0)
  expect flown.notes().ends_with("a, b") and flown.events().last()?.time == 1e9 + 1.1
}

test "a condition that becomes undefined stops the flight, and earlier rows are kept" {
  (expression, reason) = each(
    ("sqrt(2.5 - x)", "a root"),
    ("ln(2.5 - t)", "a root"),
    ("1 / (x - 2.5)", "a divisor"),
    ("1 / (t - 2.5)^2", "a divisor"),
    ("sin(pi * t / 5) / cos(pi * t / 5)", "a divisor"),
    ("exp(t * ln(1.7976931348623157e308) / 2.5) / 1e300", "a number is too large"),
  )

  text = "{clock}event e when {expression} crosses -1e20\nevent f when t crosses 1.5"
  flown = fly(text, 9.0, model.read_constant("1"))
  expect flown.rows.map(row => row.time) == [0.0, 1.0, 1.5, 2.0]
  expect flown.failure is some(message) and message.contains("line 3: {reason}")
}

test "a condition that's undefined at the start, or too brief for floats, stops the flight" {
  expect fly("{clock}event e when ln(x) crosses 1", 1.0).rows.is_empty()
  expect fly("{clock}event e when 1e400 * x crosses 1", 1.0).failure is not none
  expect fly("{clock}event e when exp(-((t - 0.5) / 1e-20)^2) crosses 0.5", 1.0).failure
      is some(message)
    and message.contains("too brief")
}

test "an orbit that's underground for 13 seconds hits the ground" {
  text = """
    mu = 4902.8
    r = sqrt(x^2 + y^2)
    x'' = -mu * x / r^3
    y'' = -mu * y / r^3
    x(0) = 1838
    y(0) = 0
    x'(0) = 0
    y'(0) = sqrt(mu * (2 / 1838 - 2 / (1838 + 1737.999)))
    event periapsis when x*x' + y*y' rises to 0
    event impact when r falls to 1738 stop
    """

  flown = fly(text, 7200.0)
  expect flown.notes() == "impact" and flown.rows.last() == flown.events().last()
  expect flown.events()[0].time.is_near(3385.541838, 1e-6)
}

test "with a fixed step, each crossing is found once, even on a step's end" (
  step: StepLength,
  order: LowOrder,
  is_backward: Bool,
) {
  end = if is_backward { -6.0 } else { 6.0 }
  flown = fly_fixed(
    "{clock}event e when sin(pi * {each("t", "x")}) crosses 0",
    end + 0.01 * end,
    "{step} / 20",
    order,
  )
  expected = List.filled_by(6, k => F64(k + 1).copysign(end))
  expect flown.failure is none and are_near(flown.events().map(row => row.time), expected, 1e-13)
}

test "reaching B at the end counts, though the last fixed step is a sliver" {
  // Three steps end one float short of 3.
  flown = fly_fixed(
    "x' = 1\nx(0) = 0\nevent e when x rises to 3.0000000000000004",
    3.0,
    "0.99999999999999985",
    2,
  )
  expect flown.last_line == "# Steps: 4." and flown.events().map(row => row.time) == [3.0]
}
