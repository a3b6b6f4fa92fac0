// These tests fly whole models with a fixed step.
import math { pi }
import ./pulses { Placing, StrengthPower }
import ./tables { Table, fly_fixed }

type Order = Int where 2 <= it <= 40

// Each is a pulse at u = 0, about 1 wide. The last ones ride on something that doesn't go away.
const shapes: List<Text> = [
  "exp(-u^2)",
  "exp(-u^8)",
  "exp(-u^24)",
  "u * exp(-u^2)",
  "u^2 * 2^(-u^2)",
  "exp(-100 - u^2)",
  "(1 + u^2 / 1000)^-1000",
  "(1 / (1 + u^2 / 500))^500",
  "1 / (1 + u^2)",
  "exp(-u^2) / (0.01 + exp(-u^2))",
  "1 / sqrt(1 + u^2)",
  "(2 + u^2) / (1 + u^2)",
  "20 - ln(1 + u^2)",
  "1 + sqrt(4 + u^2) - sqrt(1 + u^2)",
]

fn Table.has_missed_a_pulse(self) -> Bool {
  @failure is some(message) and message.contains("too brief for a step this long")
}

// A pulse in a flight from 0 to 200, or to -200, that's no more than 1 wide.
type NearPlacing = Placing where it.place <= 1000 and it.width_power <= 0

// How far the pulse's middle is from 0.
fn distance(placing: Placing) -> F64 { 50.0 + F64(placing.place) / 10.0 }

fn definition(placing: Placing, start: F64 = 0.0) -> Text {
  placing.definition(start, placing.sign() * distance(placing))
}

// What's added to a time, in a unit that each test gives.
type Offset = Int where 0 <= it <= 1000

test "a fixed step that's too long for a pulse stops the flight there" (
  placing: NearPlacing,
  strength_power: StrengthPower,
  order: Order,
  step: Offset,
) {
  set_time_limit(120s)
  formula = each(shapes)
  text = "{definition(placing)}x' = 1e{strength_power} * ({formula})\nx(0) = 0"
  flown = fly_fixed(text, 200.0 * placing.sign(), "20 + {step} / 10", order, interval: "0.5")
  expect flown.has_missed_a_pulse()

  // The rows go up to the pulse, and not past it. A logarithm's flank is broad at any width.
  flank = if formula.contains("ln") { 1.0 } else { 32.0 * placing.width() }
  stop = flown.stop_time() * placing.sign()
  expect -flank < stop - distance(placing) < 12.0 * placing.width()
  expect flown.rows.last() is some(last) and 0.0 <= stop - last.time * placing.sign() <= 0.5
}

test "a pulse isn't missed where a step, the flight or a burn begins or ends in it" {
  (start, end, rest) = each(
    (0, 1000.0, ""),
    (0, 500.0, ""),
    (3, 498.5, ""),
    (1, 1000.0, ""),
    (497, 1000.0, ""),
    (500, 1000.0, ""),
    (501, 1000.0, ""),
    (30, 1000.0, "event e when t rises to 499 stop"),
    (30, 1000.0, "event e when t rises to 496 set x = 2"),
  )

  text = "x' = exp(-(t - 500)^2)\nx({start}) = 1\n{rest}"
  (step, order) = each(("6", 2), ("6", 20), ("10", 100), ("100", 2), ("100", 20), ("100", 100))
  expect fly_fixed(text, end, step, order).has_missed_a_pulse()
}

test "a pulse isn't lost in a step's ordinary error, or in a size that's only reached later" {
  (text, end, step) = each(
    ("x'' = -x + 1e-9 * exp(-((t - 2.3) / 0.01)^2)\nx(0) = 1\nx'(0) = 0", 4.0, "1"),
    (
      "x'' = 2 + exp(-((t - 2) / 0.01)^2)\nx(0) = 0\nx'(0) = 0\nevent e when t rises to 3 stop",
      1e30,
      "1e30",
    ),
    ("x' = 1e36 * t^30 * (0.1 - t)^2\nx(0) = 0", 0.1, "1"),
    ("x' = 1 / (1 + (t - 25)^2)\nx(0) = 0", 50.0, "10"),
    ("x' = 1 / (1 + exp(4 * (t - 18))) - 1 / (1 + exp(4 * (t - 14)))\nx(0) = 0", 50.0, "12"),
    ("x' = sin(t)^30\nx(0) = 0", pi, "pi"),
    ("x' = sin(t)^10000\nx(0) = 0", 3.0, "1"),
    // The solution only gets to the pulse after the first step, which jumps over it.
    ("s' = -s\nx' = exp(-((s - 0.35) / 1e-4)^2)\ns(0) = 1\nx(0) = 0", 2.0, "1"),
  )

  expect fly_fixed(text, end, step, 3).has_missed_a_pulse()
}

test "a pulse is flown with steps that are short enough for it" (order: Order, place: Offset) {
  set_time_limit(120s)
  (formula, area, step) = each(
    ("exp(-u^2)", pi.sqrt(), "1"),
    ("exp(-u^2)", pi.sqrt(), "0.4"),
    ("exp(-u^8)", 2.0 * (9.0 / 8.0).gamma(), "0.2"),
    ("1 / (1 + u^2)^2", pi / 2.0, "0.5"),
  )

  flown = fly_fixed("u = t - 30 - {place} / 1000\nx' = {formula}\nx(0) = 0", 60.0, step, order)
  expect flown.failure is none
  expect flown.rows.last() is some(last) and last.state[0].is_near(area, 0.01)
}

test "a pulse that can't matter doesn't stop a fixed step" (placing: NearPlacing, order: Order) {
  (rate, rest) = each(
    ("on * exp(-u^2)", ""),
    ("exp(-u^2)", "event e when u crosses -4 stop"),
    ("(1 + on) * exp(-u^2)", "event e when u crosses -30 stop"),
  )

  text = "{definition(placing)}x' = sin(t) + {rate}\non' = 0\nx(0) = 1\non(0) = 0\n{rest}"
  expect fly_fixed(text, 200.0 * placing.sign(), "7", order).failure is none
}

test "the ordinary error of a low order or a long step doesn't stop the flight" {
  orbit = "r = sqrt(x^2 + y^2)\nx'' = -x / r^3\ny'' = -y / r^3\nx'(0) = 0\ny(0) = 0\n"
  (text, step, count) = each(
    ("x'' = -x\nx(0) = 1\nx'(0) = 0", 30.0, 5),
    ("x' = t^3\nx(0) = 0", 1.0, 3),
    ("x' = t^30\nx(0) = 0", 1.0, 3),
    ("x' = exp(t)\nx(0) = 0", 20.0, 3),
    ("x' = exp(-t)\nx(0) = 0", 20.0, 3),
    ("x' = cos(t)\nx(0) = 0", 30.0, 5),
    ("x' = sin(t)^4 * cos(t)\nx(0) = 0", 1.5, 10),
    ("x' = 1 / (1 + t^2)\nx(0) = 0", 2.0, 5),
    ("x' = sqrt(t + 0.01)\nx(0) = 0", 2.0, 5),
    ("v' = -2 - 0.1 * v * sqrt(0.01 + v^2)\nv(0) = 3.7", 0.5, 10),
    ("x' = x * (1 - x)\nx(0) = 0.1", 1.5, 10),
    ("x'' = -sin(x)\nx(0) = 2\nx'(0) = 0", 1.0, 20),
    ("{orbit}x(0) = 1\ny'(0) = 1", 1.0, 6),
    ("{orbit}x(0) = 0.5\ny'(0) = sqrt(3)", 0.3, 40),
  )

  flown = fly_fixed(text, step * F64(count), "{step}", each(2, 3, 4, 8))
  expect flown.failure is none and flown.last_line == "# Steps: {count}."
}

test "a step that holds countless swings of a force stops the flight, and soon" {
  text = each("x' = sin(1e9 * t)\nx(0) = 0", "x'' = -sin(x)\nx(0) = 2\nx'(0) = 0")
  expect fly_fixed(text, 1000.0, "20", each(2, 20)).has_missed_a_pulse()
}

test "a pulse isn't lost in the error that it makes" {
  // The step's series diverge just past the pulse, and soon dwarf it.
  (strength, order) = each((1e-3, 60), (1e-12, 20))
  text = "x' = {strength} / (1 + (t - {each("1.8", "2.2", "2.9")})^2)\nx(0) = 1"
  expect fly_fixed(text, 25.0, "25", order).has_missed_a_pulse()
}

test "a swinging pulse is refused as promptly from 0 as from 1" {
  text = "x' = t^2 * sin(t) * exp(-((t - 1000) / 10)^2)\nx(0) = {each(1, 0)}"
  flown = fly_fixed(text, 2000.0, "60", 20)
  expect flown.has_missed_a_pulse() and flown.stop_time().is_near(930.0, 2.0)
}

// Each of these swings or passes through 0, which makes crests all down the flank of a bell.
const carriers: List<Text> = [
  "sin(u)",
  "t^2 * sin(10 * u)",
  "t^4 * cos(5 * u)",
  "sin(u / 3)^2",
  "(u + 20) * (u + 26)",
]

type Quarters = Int where 1 <= it <= 60
type Smallness = Int where 0 <= it <= 200

test "a fixed step is flown or refused near its pulse, however small the variable is" (
  placing: NearPlacing,
  strength_power: StrengthPower,
  smallness: Smallness,
  order: Order,
  quarters: Quarters,
) {
  set_time_limit(120s)
  (width, sign) = (placing.width(), placing.sign())
  start = sign * (distance(placing) - 40.0 * width)
  first = if smallness % 2 == 0 { 0.0 } else { 10.0.powi(strength_power - smallness - 20) }
  text = definition(placing, start)
    + "x' = 1e{strength_power} * {each(carriers)} * exp(-u^2)\n"
    + "x({start}) = {first}"
  flown = fly_fixed(text, start + sign * 45.0 * width, "{width} * {quarters} / 4", order)
  if flown.failure is none {
    expect quarters <= 12
  } else {
    expect flown.has_missed_a_pulse() and quarters > 2
    expect -7.001 < (sign * flown.stop_time() - distance(placing)) / width < 12.0
  }
}

type Depth = Int where 620 <= it <= 700

test "a fixed step comes to a verdict on a force that's near the least that floats hold" (
  depth: Depth,
  quarters: Quarters,
) {
  set_time_limit(120s)
  text = "u = (t - 1000) / 10\nx' = {each(carriers)} * exp(-{depth} - u^2)\nx(900) = 0"
  flown = fly_fixed(text, 1100.0, "{quarters} * 10 / 4", 20)
  expect flown.failure is none or flown.has_missed_a_pulse()
}

test "a pulse isn't lost on the flank of a later one" {
  early = each(
    "1e-30 * exp(-((t - 100) / 0.1)^2)",
    "1e-30 / (1 + ((t - 100) / 0.1)^2)^2",
    "1e-30 * sin(t / 64)^10000",
    "late * exp(-((t - 100) / 0.1)^2)",
    "exp(t / 1000 - 60) * sin(t / 64)^10000",
  )

  text = "late = exp(-((t - 1000) / 100)^2)\nx' = late + {early}\nx(0) = 0"
  flown = fly_fixed(text, 2000.0, "30", 20)
  expect flown.has_missed_a_pulse() and flown.stop_time().is_near(100.0, 4.0)
}

test "a swinging burn that the steps resolve is flown, though its variable starts at rest" {
  text = "z'' = -z / 1e6 + 0.002 * sin(t / 300) * exp(-((t - 3400) / 120)^2)\nz(0) = 0\nz'(0) = 0"
  (fixed, chosen) = (fly_fixed(text, 7200.0, "60", 20), tables.fly(text, 7200.0))
  expect fixed.failure is none
  expect fixed.rows[120].state[0].is_near(chosen.rows[chosen.rows.size - 1].state[0], 1e-9)
}

test "a piece's length doesn't decide whether a faint force is a pulse" {
  text = "x'' = (t - 100) * exp(-664 - ((t - 300) / 10)^2)\nx(0) = 0\nx'(0) = 0"
  expect fly_fixed(text, 600.0, "300", 4).has_missed_a_pulse()
}
