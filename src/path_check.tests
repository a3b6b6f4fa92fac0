// These tests fly whole models with a fixed step.
import ./tables { GapPower, Tenths, clock, fly_fixed }

type Order = Int where 2 <= it <= 30

test "a fixed step stops at a singular point, and keeps the rows before it" (
  order: Order,
  step: Tenths,
  is_backward: Bool,
) {
  // Each of these is singular where d is 0, and the last ones have a value again beyond it.
  rate =
    each("sqrt(d)", "ln(d)", "d^1.5", "1 / d", "1 / d^2", "sin(d) / d", "sqrt(d^2)", "1e-40 / d")
  sign = if is_backward { -1.0 } else { 1.0 }
  text = "{clock}d = 2.5 - {sign} * {each("t", "x")}\ny' = {rate}\ny(0) = 0\n"
  flown = fly_fixed(text, 9.0 * sign, "{step} / 10", order, interval: "0.6")
  expect flown.stop_time().is_near(2.5 * sign, 1e-6)
  expect flown.rows.map(row => row.time * sign) == [0.0, 0.6, 1.2, 1.8, 2.4]
}

test "a fixed step stops if its own error takes it to a singular point" {
  // x is really positive for ever, but this order's series for it reaches 0.
  flown = fly_fixed("x' = -x\ny' = 1 / x\nx(0) = 1\ny(0) = 0", 4.0, "2", 3)
  expect flown.stop_time().is_near(1.5960716379833215, 1e-12) and flown.rows.size == 1
}

test "a fixed step stops at an overflow, with no row for it" {
  flown = fly_fixed("x' = 1e300\nx(0) = 0", 1e9, "1e8", 2)
  expect flown.failure is some(message) and message.contains("line 1: a number is too large")
  expect flown.rows.map(row => row.time) == [0.0, 1e8]
  expect fly_fixed("x' = 0\nx(-1e308) = 0", 1e308, "1e400", 2).failure is not none
}

test "nothing in a fixed step matters if it's beyond a stop, or a set averts it" (
  gap_power: GapPower,
  order: Order,
  step: Tenths,
) {
  trouble = each("y' = sqrt(d)", "y' = 1 / d", "y' = 0\nevent bad when ln(d) crosses 9")
  (action, notes) = each(("stop", "e"), ("set x = -5", "before e, after e"))
  text = "{clock}y(0) = 0\nd = 1 + 1e{gap_power} - x\n{trouble}\nevent e when x rises to 1 {action}"
  flown = fly_fixed(text, 5.0, "{step} / 10", order)
  expect flown.failure is none and flown.notes() == notes
}

test "an event is reported if it's short of a singular point in its step" {
  text = "{clock}y' = 1 / (2 - x)\ny(0) = 0\nevent a when x crosses 1.99\nevent b when t crosses 2.01 stop"
  flown = fly_fixed(text, 9.0, "5", 4)
  expect flown.notes() == "a" and flown.stop_time().is_near(2.0, 1e-12)
}
