import math { pi }
import ./tables { fly_fixed }

type Order = Int where 2 <= it <= 30
type Hundredths = Int where 1 <= it <= 300

test "fixed steps print no row from beyond the solution's end" (order: Order, step: Hundredths) {
  (text, last) = each(
    ("x' = x^2\nx(0) = 1", 1.0),
    ("x' = -x^2\nx(0) = 1\nevent e when x crosses 2", -1.0),
    ("x' = 1 + x^2\nx(0) = 0", pi / 2.0),
    ("x' = exp(x)\nx(0) = 0", 1.0),
    ("x'' = -1 / x^2\nx(0) = 1\nx'(0) = 0", pi / 8.0.sqrt()),
  )

  flown = fly_fixed(text, 5.0 * last, "{step} / 100", order, each(none, some("0.07")))
  expect 0.9 < flown.stop_time() / last < 1.0 + 1e-14
  expect flown.rows.all(row => row.time / last < 1.0)
}

test "fixed steps may end just short of the solution's end" (order: Order, step: Hundredths) {
  expect fly_fixed("x' = x^2\nx(0) = 1", 0.999, "{step} / 100", order).failure is none
}

test "the solution's end doesn't matter if it's beyond an event, though the steps get there late" {
  (action, notes) = each(("stop", "e"), ("set x = -1", "before e, after e"))
  late = fly_fixed("x' = x^2\nx(0) = 1\nevent e when x rises to 18 {action}", 2.0, "0.1", 2)
  expect late.failure is none and late.notes() == notes and late.events()[0].time > 1.0
}

test "a stop or a set that never happens doesn't hide the solution's end" {
  event = each("x falls to -1 stop", "x falls to -1 set x = 0", "t rises to 5 set x = 0")
  flown = fly_fixed("x' = x^2\nx(0) = 1\nevent e when {event}", 1.02, "0.1", 2)
  expect flown.stop_time().is_near(1.0, 1e-12) and flown.rows.last()?.time == 0.9
}

test "a stop that's too late doesn't let the steps past the solution's end" {
  flown = fly_fixed("x' = x^2\nx(0) = 1\nevent e when t rises to 1.3 stop", 2.0, "0.45", 2)
  expect flown.rows.last()?.time == 0.9 and flown.stop_time().is_near(1.0, 1e-12)
}

test "a set can bring the solution's end nearer" {
  flown = fly_fixed("x' = x^2\nx(0) = 0\nevent e when t rises to 1 set x = 2", 9.0, "0.4", 4)
  expect flown.stop_time().is_near(1.5, 0.01) and flown.rows.last()?.time == 1.2
}

test "a low order flies what's too quick for a high order's coefficients" {
  flown = fly_fixed("x' = -1e20 * x^2\nx(0) = 1", 1e-20, "1e-22", 4)
  expect flown.failure is none and flown.rows[100].state[0].is_near(0.5, 1e-8)
}

test "a long step doesn't wait for steps that it doesn't need" {
  expect fly_fixed("x'' = -x\nx(0) = 1\nx'(0) = 0", 1e15, "1e15", 2).failure is none
  text = "x'' = -x^3\nx(0) = 1\nx'(0) = 0\nevent e when t rises to 7 stop"
  expect fly_fixed(text, 1e15, "1e15", 2).notes() == "e"
}

type Level = Int where 2 <= it <= 99

test "fixed steps only pass the solution's end on their way to an event that it reaches" (
  order: Order,
  step: Hundredths,
  level: Level,
  beyond: Hundredths,
  is_backward: Bool,
) {
  sign = if is_backward { -1.0 } else { 1.0 }
  (text, length) = ("x' = {sign} * x^2\nx(0) = 1\n", "{step} / 1000")
  end = sign * (1.0 + F64(beyond) / 2000.0)
  (condition, is_reached) = each(
    ("x crosses {level}", true),
    ("x crosses -{level}", false),
    ("{sign} * t crosses 1 + {level} / 1000", false),
  )

  action = if is_backward { "stop" } else { each("stop", "set x = -1") }
  flown = fly_fixed("{text}event e when {condition} {action}", end, length, order)
  if flown.events().is_empty() {
    expect flown == fly_fixed(text, end, length, order)
  } else {
    expect is_reached and flown.failure is none
  }
}

test "late steps fly on to their event, however many it takes and whatever is on the way" (
  order: Order,
  step: Hundredths,
  level: Level,
) {
  others = each(
    "",
    "event f when sin(x / 1000) crosses 0",
    "event f when t rises to 1.0001 set x = 1.01 * x",
  )

  text = "x' = x^2\nx(0) = 1\nevent e when x rises to {level}^2 stop\n{others}"
  flown = fly_fixed(text, 9.0, "{step} / 1000", order)
  expect flown.failure is none and flown.notes().ends_with("e")
}

test "late steps that are refused at an event on their way stop there, and name it" {
  (sign, others, reason) = each(
    (1.0, "event f when h falls to 0 set h' = 1\nevent g when t crosses 1.02 set h' = -1", "can't"),
    (-1.0, "event f when h crosses 0 set h' = 0", "sets a value"),
  )

  text = "x' = {sign} * x^2\nh'' = 0\nx(0) = 1\nh(0) = 1.02\nh'(0) = {-sign}\n"
    + "event e when x crosses 100 stop\n{others}"
  flown = fly_fixed(text, 2.0 * sign, "0.1", 2)
  expect flown.stop_time().is_near(1.02 * sign, 1e-12)
  expect flown.failure is some(message) and message.contains("event f {reason}")
}

test "the search for such an event isn't held up by endless swings at the solution's end" {
  swinging = each("sin(x) crosses 0", "sin(x) falls to 1 stop", "sin(x) + cos(x) crosses 1.5 stop")
  text = "x' = x^2\nx(0) = 1\nevent e when x falls to -1 stop\nevent f when {swinging}"
  expect fly_fixed(text, 2.0, "0.1", 2).stop_time().is_near(1.0, 1e-12)
}

test "a set that doesn't touch the solution doesn't hide its end" (order: Order, step: Hundredths) {
  event = each(
    "t rises to 0.5 set n = n + 1",
    "sin(100 * t) crosses 0 set n = x, x = x",
    "x rises to 18 set n = 1",
  )

  text = "x' = x^2\nn' = x\nx(0) = 1\nn(0) = 0\nevent e when {event}"
  flown = fly_fixed(text, 1.02, "{step} / 1000", order)
  expect flown.stop_time().is_near(1.0, 1e-12) and flown.rows.all(row => row.time < 1.0)
}

test "a set does reach the solution by way of a linear equation" {
  text = "x' = x^2 + y\ny' = z\nz' = 0\nx(0) = 1\ny(0) = 0\nz(0) = 0\n"
    + "event e when t rises to 0.5 set z = 400"
  expect fly_fixed(text, 0.95, "0.1", 2).stop_time() < 0.9
}
