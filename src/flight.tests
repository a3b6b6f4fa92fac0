import math { pi }
import ./model

data Arrival { state: List<F64>, steps: Int }

const usual = Accuracy { order: 20, tolerance: 1e-16 }

fn fly(text: Str, end: F64, accuracy: Accuracy = usual) -> Arrival {
  read = model.read(text)
  (time, state) = read.start_as<F64>()
  var flight = Flight(read.routine, time, state, accuracy), steps = 0
  while flight.here.time != end {
    _ = flight.advance(end)
    steps += 1
  }

  Arrival { state: flight.state(), steps }
}

fn is_close(got: F64, expected: F64, tolerance: F64 = 1e-13) -> Bool {
  (got - expected).abs() <= tolerance * max(expected.abs(), 1.0)
}

const spring = "x'' = -x\nx(0) = 0\nx'(0) = 1"

// An orbit whose period is 2 pi, starting at its lowest point.
fn orbit(eccentricity: Str) -> Text {
  "e = {eccentricity}\nr = sqrt(x^2 + y^2)\nx'' = -x / r^3\ny'' = -y / r^3\n"
    + "x(0) = 1 - e\nx'(0) = 0\ny(0) = 0\ny'(0) = sqrt((1 + e) / (1 - e))"
}

test "a spring follows a sine, forward and backward" {
  end = each(100.0, -100.0, 1e-9, 0.0)
  arrival = fly(spring, end)
  expect is_close(arrival.state[0], end.sin()) and is_close(arrival.state[1], end.cos())
  expect arrival.steps < 100
}

type Percent = Int where 0 <= it <= 95
type Angle = Int where -12 <= it <= 12

test "an orbit keeps to Kepler's equation" (percent: Percent, angle: Angle) {
  (e, anomaly) = (F64(percent) / 100.0, F64(angle))
  state = fly(orbit("{percent}/100"), anomaly - e * anomaly.sin()).state
  expect is_close(state[0], anomaly.cos() - e, 1e-11)
  expect is_close(state[2], (1.0 - e * e).sqrt() * anomaly.sin(), 1e-11)
}

test "a low order or a loose tolerance is less accurate, but no worse than it says" {
  (order, tolerance) = each((u32(2), 1e-4), (u32(5), 1e-6), (step.best_order(1e-9), 1e-9))
  arrival = fly(spring, 10.0, Accuracy { order, tolerance })
  expect is_close(arrival.state[0], 10.0.sin(), tolerance * F64(arrival.steps))
}

test "a very high order doesn't lose digits to long steps" {
  expect is_close(
    fly(spring, 100.0, Accuracy { order: 200, tolerance: 1e-16 }).state[0],
    100.0.sin(),
  )
}

test "a tiny variable keeps its digits" {
  expect is_close(fly("x' = -x\nx(0) = 1", 100.0).state[0] * 100.0.exp(), 1.0)
  expect is_close(fly("x'' = -x\nx(0) = 1e-20\nx'(0) = 0", 100.0).state[0] * 1e20, 100.0.cos())
}

test "a variable can pass through 0, however flatly, or die away to it" {
  expect is_close(fly("x' = 20 * t^19\nx(-1) = 1", 1.0).state[0], 1.0)
  expect is_close(fly("x' = 20 * (t - 1e9)^19\nx(1e9) = 1e-300", 1e9 + 1.0).state[0], 1.0)

  // Once its terms are too small for floats, only the absolute tolerance holds.
  expect fly("x' = -x\nx(0) = 1", 2000.0).state[0].abs() < usual.tolerance
}

test "a polynomial solution takes one step" {
  expect fly("x'' = -2\nx(0) = 0\nx'(0) = 0", 1000.0)
    == Arrival { state: [-1e6, -2000.0], steps: 1 }
}

test "terms beyond the order aren't overlooked when the last ones are 0" {
  expect is_close(fly("x' = 31 * t^30\nx(0) = 0", 2.0).state[0], 2.0.powi(31))
  expect is_close(fly("x' = 1 + 31 * t^30\nx(1e-5) = 1e-5", 1.0).state[0], 2.0)
  expect is_close(fly("x' = 7 * t^6 * x\nx(0) = 1", 1.0).state[0], 1.0.exp())

  // Both ends of this flight are flat, and the whole change is between them.
  expect is_close(fly("x' = sin(t)^30\nx(0) = 0", pi).state[0], pi * 155117520.0 / 2.0.powi(30))
}

test "rounding in a large angle doesn't slow the flight" {
  arrival = fly("x' = 3.1 * cos(3.1 * t)\nx(1e9) = sin(3.1e9)", 1e9 + 100.0)
  expect arrival.steps < 1000 and is_close(arrival.state[0], 3_100_000_310.0.sin(), 1e-5)
}

fn stop_time(text: Str) -> F64 {
  _ = fly(text, 5.0) catch Stopped(stopped) { return stopped.time }
  panic("the flight went on")
}

test "a flight stops where its solution does" {
  expect is_close(stop_time("x' = x^2\nx(0) = 1"), 1.0)
  expect is_close(stop_time("x'' = -1 / x^2\nx(0) = 1\nx'(0) = 0"), pi / 8.0.sqrt())
  expect is_close(stop_time("x' = 1 / t\nx(-1) = 0"), 0.0)
  expect is_close(stop_time("x' = 1e-40 * (1e30 * (t - 1))^-1\nx(0) = 0"), 1.0)
  expect is_close(stop_time("x' = ln(3 - t)\nx(0) = 0"), 3.0)
  expect stop_time("x' = sqrt(x)\nx(2) = -1") == 2.0
}

test "a square root isn't followed through 0 onto its negative branch" {
  expect is_close(stop_time("x' = -sqrt(x)\nx(0) = 1"), 2.0)
  expect is_close(stop_time("x' = sqrt(((t - 1) * (t - 2))^2)\nx(0) = 0"), 1.0)
}

test "time doesn't creep on once the state is too near a singular point to move" {
  end = (pi / 2.6).ln()
  expect is_close(stop_time("x' = -x * ln(cos(y))\ny' = y\nx(0) = 0.7\ny(0) = 1.3"), end)
  expect is_close(stop_time("x' = ln(y)^-2\ny' = -y\nx(0) = 0.7\ny(0) = 1.3"), 1.3.ln())
  expect is_close(stop_time("x' = sqrt(y - 1e6)\ny' = -1\nx(0) = 0\ny(0) = 1e6 + 1"), 1.0, 1e-8)
}

test "an overflow that only too long a step would meet doesn't stop the flight" {
  expect is_close(fly("x' = 1 - exp(1000 * (x - 1))\nx(0) = 0", 2.0).state[0], 1.0)
}

test "a value that outgrows floats stops the flight" {
  expect fly("x' = x\nx(0) = 1e300", 100.0) fails Stopped { cause: some(_), .. }
}

test "a short burn changes a lunar orbit" {
  text = """
    mu = 4902.8
    r = sqrt(x^2 + y^2)
    v = sqrt(x'^2 + y'^2)
    burn = 0.002 * exp(-((t - 3400) / 5)^2)
    x'' = -mu * x / r^3 + burn * x' / v
    y'' = -mu * y / r^3 + burn * y' / v
    x(0) = 1838
    y(0) = 0
    x'(0) = 0
    y'(0) = sqrt(mu / 1838)
    """

  state = fly(text, 7200.0).state
  expect state[0].is_near(1919.701724394, 1e-9) and state[2].is_near(-1.021979316, 1e-9)
}

test "a pulse acts even if it's 0 in floats at both ends of the flight" {
  expect fly("x' = exp(-(t - 500)^2)\nx(0) = 0", 7200.0).state[0].is_near(1.772453850906, 1e-12)
  expect fly("x' = exp(-((t - 3000) / 30)^8)\nx(0) = 0", 7200.0).state[0]
    .is_near(56.50456199098, 1e-11)
}
