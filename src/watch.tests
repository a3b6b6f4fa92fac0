// These tests fly whole models, and check what an event does to the rows and the rest of a flight.
import math { pi }
import ./model
import ./tables {
  GapPower, LowOrder, StepLength, Tenths, are_near, clock, event_times, fly, fly_fixed, spring,
}

test "a plain event changes no other row, and --every changes no event" {
  text = "{spring}event e when sin(9 * x) crosses t / 30"
  (flown, plain) = (fly(text, 20.0), fly(spring, 20.0))
  expect flown.rows.filter(row => row.note.is_empty()) == plain.rows
  expect flown.last_line == plain.last_line and flown.events().size > 30

  even = fly(text, 20.0, model.read_constant("0.3"))
  expect even.events() == flown.events() and even.rows.map(row => row.time).is_sorted()
}

test "an event's row replaces any other for its time" {
  step_end = fly(spring, 5.0).rows[1].time
  interval = each(none, some(model.read_constant("{step_end}")))
  flown = fly("{spring}event e when t rises to {step_end}", 5.0, interval)
  expect flown.rows.filter(row => row.time == step_end).map(row => row.note[..]) == ["e"]
}

test "nothing beyond a stop, or that a set averts, prints a row or fails" (gap_power: GapPower) {
  // Each of these goes wrong where d reaches 0, just after t = 1.
  trouble = each(
    "y' = sqrt(d)",
    "y' = 1 / d",
    "y' = 0\nevent bad when ln(d) crosses 9",
    "y' = 0\nevent bad when 1 / d crosses 0",
    "y' = 0\nevent bad when d falls to 0 set y = sqrt(d - 1)",
    "y' = 0\nevent bad when d falls to 0",
  )

  (action, notes) = each(("stop", "e"), ("set x = -5", "before e, after e"))
  text = "{clock}y(0) = 0\nd = 1 + 1e{gap_power} - x\n{trouble}\nevent e when x rises to 1 {action}"
  flown = fly(text, 5.0, model.read_constant("0.4"))
  expect flown.failure is none and flown.notes() == notes
  expect flown.rows.last()?.time == if action == "stop" { 1.0 } else { 5.0 }
}

type Decades = Int where 0 <= it <= 98

test "a pulse before an event is felt, however far off the flight's end is" (decades: Decades) {
  text = "x' = t^3 + 1000 * exp(-((t - 1) / 0.01)^2)\nx(0) = 0\n"
    + "event e when x rises to 10\nevent f when t rises to 2 stop"
  flown = fly(text, 3.0 * 10.0.powi(decades))
  expect flown.notes() == "e, f" and flown.events()[0].time.is_near(1.00088917822611, 1e-13)
  expect flown.events()[1].state[0].is_near(4.0 + 10.0 * pi.sqrt(), 1e-12)
}

test "a stop just short of an overflow is reached" {
  flown = fly("x' = 1e300\nx(0) = 0\nevent e when x rises to 1.7976931348623e308 stop", 1e10)
  expect flown.failure is none and flown.notes() == "e"
}

test "a stop is found without a look at the endless events beyond it" {
  text = "{clock}event e when sin(t) crosses 0\nevent f when t rises to 7 stop"
  expect fly(text, 1e300).notes() == "e, e, f"
}

test "events at one time happen until one stops, and only the last state has to be flyable" {
  text =
    "{clock}y' = 1 / y\ny(0) = 1\nevent a when t crosses 1 set y = 0\nevent b when x crosses 1 "
  flown = fly("{text}stop\nevent c when t crosses 1", 2.0)
  expect flown.failure is none and flown.notes() == "before a, after a, b"
  expect fly("{text}set y = y + 1", 2.0).failure is none
  expect fly(text, 1.0).failure is none
  expect fly(text, 2.0).failure == "the flight stops at t = 1: line 3: a divisor is zero"
}

test "a new value only has to be defined at its event" {
  text = "{clock}y' = 0\ny(0) = 0\nevent e when x^2 rises to 2 set y = "
  expect fly("{text}sqrt(x - 1)", 2.0).rows.last()?.state[1] == (2.0.sqrt() - 1.0).sqrt()

  flown = fly(text + each("sqrt(1 - x)", "1 / (x^2 - 2)", "1e400", "1.7e308 * x"), 2.0)
  expect flown.rows.size == 1
  expect flown.failure is some(message) and message.contains("event e has a new value that's undef")
}

test "a set that leaves A on B, or puts it there, makes no crossing" (speed: Tenths) {
  change = each("x' = -x'", "x' = 2 * x'", "x = 1 / 3, x' = -x'", "x = 2 / 3 - x", "x' = 0")
  start = "x'' = 0\nx(0) = 0\nx'(0) = {speed} / 10\n"
  text = "{start}event e when 3 * x crosses 1 set {change}\nevent back when 3 * x falls to 1"
  expect fly(text, 9.0).notes() == "before e, after e"

  // This one jumps to within rounding of B.
  jump = "event e when t crosses 0.001 set x = sqrt({speed}), x' = {each(1, -1)}"
  expect fly("{start}{jump}\nevent f when x^2 crosses {speed}", 0.5).notes() == "before e, after e"
}

test "a set that takes A back lets its event happen again" {
  found = event_times("{clock}event e when x rises to 0.3 set x = 0", 3.1)
  expect are_near(found, List.filled_by(20, k => 0.3 * F64(k / 2 + 1)), 1e-14)
}

test "with a fixed step, a plain event changes no other row" (step: StepLength, order: LowOrder) {
  text = "x'' = -sin(x)\nx(0) = 0\nx'(0) = 1\n"
  flown = fly_fixed("{text}event e when sin(9 * x) crosses t / 30", 9.0, "{step} / 100", order)
  plain = fly_fixed(text, 9.0, "{step} / 100", order)
  expect flown.rows.filter(row => row.note.is_empty()) == plain.rows
  expect flown.last_line == plain.last_line and flown.events().size > 10
}
