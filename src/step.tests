import math { pi }
import ./flight
import ./model
import ./pulses { Placing, StrengthPower }
import ./tables { fly, spring, usual }

data Arrival { state: List<F64>, steps: Int }

// Flies without printing, and fails if the flight stops.
fn arrive(text: Str, end: F64, accuracy: Accuracy = usual, max_steps: Int? = none) -> Arrival {
  var arrival = Arrival { state: [], steps: 0 }
  _ = flight.fly(model.read(text), end, accuracy, none, progress => {
    if progress is :start(_, state) | :step_end(_, state) { arrival.state = copy state }
    if progress is :step_end(_, _) { arrival.steps += 1 }
    if max_steps is some(limit) { expect arrival.steps <= limit }
  })

  arrival
}

fn is_close(got: F64, expected: F64, tolerance: F64 = 1e-13) -> Bool {
  (got - expected).abs() <= tolerance * max(expected.abs(), 1.0)
}

// An orbit whose period is 2 pi, starting at its lowest point.
fn orbit(eccentricity: Str) -> Text {
  "e = {eccentricity}\nr = sqrt(x^2 + y^2)\nx'' = -x / r^3\ny'' = -y / r^3\n"
    + "x(0) = 1 - e\nx'(0) = 0\ny(0) = 0\ny'(0) = sqrt((1 + e) / (1 - e))"
}

test "a spring follows a sine, forward and backward" {
  end = each(100.0, -100.0, 1e-9, 0.0)
  arrival = arrive(spring, end)
  expect is_close(arrival.state[0], end.sin()) and is_close(arrival.state[1], end.cos())
  expect arrival.steps < 100
}

type Percent = Int where 0 <= it <= 95
type Angle = Int where -12 <= it <= 12

test "an orbit keeps to Kepler's equation" (percent: Percent, angle: Angle) {
  (e, anomaly) = (F64(percent) / 100.0, F64(angle))
  state = arrive(orbit("{percent}/100"), anomaly - e * anomaly.sin()).state
  expect is_close(state[0], anomaly.cos() - e, 1e-11)
  expect is_close(state[2], (1.0 - e * e).sqrt() * anomaly.sin(), 1e-11)
}

test "a low order or a loose tolerance is less accurate, but no worse than it says" {
  (order, tolerance) =
    each((u32(2), 1e-4), (u32(5), 1e-6), (Accuracy.for_tolerance(1e-9).order, 1e-9))
  arrival = arrive(spring, 10.0, Accuracy { order, tolerance })
  expect is_close(arrival.state[0], 10.0.sin(), tolerance * F64(arrival.steps))
}

test "a very high order doesn't lose digits to long steps" {
  expect is_close(
    arrive(spring, 100.0, Accuracy { order: 200, tolerance: 1e-16 }).state[0],
    100.0.sin(),
  )
}

test "a tiny variable keeps its digits" {
  expect is_close(arrive("x' = -x\nx(0) = 1", 100.0).state[0] * 100.0.exp(), 1.0)
  expect is_close(arrive("x'' = -x\nx(0) = 1e-20\nx'(0) = 0", 100.0).state[0] * 1e20, 100.0.cos())
}

test "a tiny variable keeps its digits when its last terms are 0" {
  (text, end, expected) = each(
    ("x' = -t^2 * x\nx(0) = 1e-20", 3.0, 1e-20 * (-9.0).exp()),
    ("x' = -x / 2e17\nx(0) = 1", 1e19, (-50.0).exp()),
    ("x' = 1e20 * y\ny' = t^30\nx(0) = 0\ny(0) = 0", 0.3, 1e20 * 0.3.powi(32) / 992.0),
  )

  expect is_close(arrive(text, end).state[0] / expected, 1.0)
}

// The rates of x and y, and x's start. The rates go by `a` and `b`, which are x and y in a unit of
// size, and `s`, which is the time since the start in a unit of time. y starts at 0.
table Motion | x_rate: Str     | y_rate: Str      | x_start: Int {
  decay      | "-10 * a"       | "a"              | 1
  gapped     | "-s^2 * a"      | "0"              | 1
  airy       | "b"             | "-8 * s * a"     | 1
  forced     | "b"             | "s^3 - 9 * a"    | 0
  saturating | "s^4 * (1 - a)" | "a^2"            | 0
  flat       | "b"             | "(s / 3)^30"     | 0
  quotient   | "b"             | "s^20 / (1 + s)" | 0
}

// Returns x after three units of time, in its unit of size.
fn Motion.in_units(self, size: F64, time: F64, start: F64, accuracy: Accuracy) -> F64 {
  text = "a = x / {size}\nb = y / {size}\ns = (t - {start}) / {time}\n"
    + "x' = ({@x_rate}) * {size} / {time}\ny' = ({@y_rate}) * {size} / {time}\n"
    + "x({start}) = {@x_start} * {size}\ny({start}) = 0"
  arrive(text, start + 3.0 * time, accuracy, max_steps: 5000).state[0] / size
}

type SizePower = Int where -40 <= it <= 20
type TimeBits = Int where -20 <= it <= 60

test "a flight is as accurate in any units, and from any epoch" (
  size_power: SizePower,
  time_bits: TimeBits,
  starts_late: Bool,
  is_rough: Bool,
) {
  motion = each(Motion.all)
  tolerance = if is_rough { 1e-7 } else { 1e-16 }
  accuracy = Accuracy.for_tolerance(tolerance)
  time = 1.0.ldexp(time_bits)
  start = if starts_late { 8e8 * time } else { 0.0 }
  got = motion.in_units(10.0.powi(size_power), time, start, accuracy)
  expect is_close(got / motion.in_units(1.0, 1.0, 0.0, usual), 1.0, 1e4 * tolerance)
}

test "a part that underflows doesn't hold up the flight, though it's magnified" {
  (text, end, expected) = each(
    ("x' = 1e280 * t^30\nx(0) = 0", 1.0, 1e280 / 31.0),
    ("x' = 1e250 * exp(-(t - 50)^2)\nx(0) = 0", 100.0, 1e250 * pi.sqrt()),
    ("x' = 1e300 * y^6\ny' = y\nx(0) = 0\ny(0) = 1e-60", 100.0, 1e-60 * 600.0.exp() / 6.0),
  )

  expect is_close(arrive(text, end, max_steps: 1000).state[0] / expected, 1.0, 1e-12)
}

test "a tiny variable isn't flown through its singular point" {
  expect is_close(fly("x' = t^2 * x * (1e60 * x)\nx(0) = 1e-60", 2.0).stop_time(), 3.0.cbrt())
}

test "a variable can pass through 0, however flatly, or die away to it" {
  expect is_close(arrive("x' = 20 * t^19\nx(-1) = 1", 1.0).state[0], 1.0)
  expect is_close(arrive("x' = 20 * (t - 1e9)^19\nx(1e9) = 1e-300", 1e9 + 1.0).state[0], 1.0)

  // Once it's tiny, it only has to stay so.
  expect arrive("x' = -x\nx(0) = 1", 2000.0).state[0].abs() < 1e-100
}

test "a polynomial solution takes one step" {
  expect arrive("x'' = -2\nx(0) = 0\nx'(0) = 0", 1000.0)
    == Arrival { state: [-1e6, -2000.0], steps: 1 }
}

test "terms beyond the order aren't overlooked when the last ones are 0" {
  expect is_close(arrive("x' = 31 * t^30\nx(0) = 0", 2.0).state[0], 2.0.powi(31))
  expect is_close(arrive("x' = 1 + 31 * t^30\nx(1e-5) = 1e-5", 1.0).state[0], 2.0)
  expect is_close(arrive("x' = 7 * t^6 * x\nx(0) = 1", 1.0).state[0], 1.0.exp())

  // Both ends of this flight are flat, and the whole change is between them.
  expect is_close(arrive("x' = sin(t)^30\nx(0) = 0", pi).state[0], pi * 155117520.0 / 2.0.powi(30))
}

test "rounding in a large angle doesn't slow the flight" {
  arrival = arrive("x' = 3.1 * cos(3.1 * t)\nx(1e9) = sin(3.1e9)", 1e9 + 100.0)
  expect arrival.steps < 1000 and is_close(arrival.state[0], 3_100_000_310.0.sin(), 1e-5)
}

test "a flight stops where its solution does" {
  expect is_close(fly("x' = x^2\nx(0) = 1", 5.0).stop_time(), 1.0)
  expect is_close(fly("x'' = -1 / x^2\nx(0) = 1\nx'(0) = 0", 5.0).stop_time(), pi / 8.0.sqrt())
  expect is_close(fly("x' = 1 / t\nx(-1) = 0", 5.0).stop_time(), 0.0)
  expect is_close(fly("x' = 1e-40 * (1e30 * (t - 1))^-1\nx(0) = 0", 5.0).stop_time(), 1.0)
  expect is_close(fly("x' = ln(3 - t)\nx(0) = 0", 5.0).stop_time(), 3.0)
  expect fly("x' = sqrt(x)\nx(2) = -1", 5.0).stop_time() == 2.0
}

test "a square root isn't followed through 0 onto its negative branch" {
  expect is_close(fly("x' = -sqrt(x)\nx(0) = 1", 5.0).stop_time(), 2.0)
  expect is_close(fly("x' = sqrt(((t - 1) * (t - 2))^2)\nx(0) = 0", 5.0).stop_time(), 1.0)
}

test "time doesn't creep on once the state is too near a singular point to move" {
  end = (pi / 2.6).ln()
  expect is_close(fly("x' = -x * ln(cos(y))\ny' = y\nx(0) = 0.7\ny(0) = 1.3", 5.0).stop_time(), end)
  expect is_close(fly("x' = ln(y)^-2\ny' = -y\nx(0) = 0.7\ny(0) = 1.3", 5.0).stop_time(), 1.3.ln())
  expect is_close(
    fly("x' = sqrt(y - 1e6)\ny' = -1\nx(0) = 0\ny(0) = 1e6 + 1", 5.0).stop_time(),
    1.0,
    1e-8,
  )
}

test "an overflow that only too long a step would meet doesn't stop the flight" {
  expect is_close(arrive("x' = 1 - exp(1000 * (x - 1))\nx(0) = 0", 2.0).state[0], 1.0)
}

test "a slow decay isn't stopped for an overflow that it never nears" {
  arrival = arrive("x' = -x^2\nx(0) = 1", 1e15, Accuracy { order: 60, tolerance: 1e-16 })
  expect is_close(arrival.state[0], 1e-15)
}

type DecayPower = Int where 1 <= it <= 4
type UsefulOrder = Int where 20 <= it <= 60
type Decades = Int where 0 <= it <= 30

test "a flight with nothing in its way gets to its end, however far that is" (
  power: DecayPower,
  order: UsefulOrder,
  decades: Decades,
) {
  (end, accuracy) = (10.0.powi(decades), Accuracy { order: u32(order), tolerance: 1e-16 })
  arrival = arrive("x' = -x * (x / 1e30)^{power} / {power}\nx(0) = 1e30", end, accuracy)
  expect is_close(arrival.state[0], 1e30 * (1.0 + end).pow(-1.0 / F64(power)), 1e-11)
}

test "a value that outgrows floats stops the flight" {
  expect arrive("x' = x\nx(0) = 1e300", 100.0) fails Stopped { cause: :obstacle(_), .. }
}

test "a short burn changes a lunar orbit" {
  text = """
    mu = 4902.8
    r = sqrt(x^2 + y^2)
    v = sqrt(x'^2 + y'^2)
    burn = 0.002 * exp(-((t - 3400) / 5)^2)
    x'' = -mu * x / r^3 + burn * x' / v
    y'' = -mu * y / r^3 + burn * y' / v
    x(0) = 1838
    y(0) = 0
    x'(0) = 0
    y'(0) = sqrt(mu / 1838)
    """

  state = arrive(text, 7200.0).state
  expect state[0].is_near(1919.701724394, 1e-9) and state[2].is_near(-1.021979316, 1e-9)
}

test "a pulse acts even if it's 0 in floats at both ends of the flight" {
  expect arrive("x' = exp(-(t - 500)^2)\nx(0) = 0", 7200.0).state[0].is_near(1.772453850906, 1e-12)
  expect arrive("x' = exp(-((t - 3000) / 30)^8)\nx(0) = 0", 7200.0).state[0]
    .is_near(56.50456199098, 1e-11)
}

// A pulse's formula in terms of u, which is the distance from its middle in widths.
table Shape   | formula: Str {
  bell        | "exp(-u^2)"
  flat_top    | "exp(-u^8)"
  box         | "exp(-u^24)"
  two_peaks   | "u^2 * 2^(-u^2)"
  steep_power | "(1 + u^2)^-1000"
  quotient    | "exp(-u^2) / (1 + exp(-u^2))"
  in_a_root   | "sqrt(9 + 7 * exp(-u^2)) * sqrt(9 + 7 * exp(-u^2)) * exp(-u^2)"
  faint       | "exp(-100 - u^2)"
}

fn Shape.area(self) -> F64 {
  match self {
    :bell => pi.sqrt()
    :flat_top => 2.0 * (9.0 / 8.0).gamma()
    :box => 2.0 * (25.0 / 24.0).gamma()
    :two_peaks => pi.sqrt() / 2.0 / 2.0.ln().pow(1.5)
    :steep_power => {
      var area = pi
      for n in 1..1000 { area *= 1.0 - 0.5 / F64(n) }
      area
    }
    :quotient => pi.sqrt() * 0.6048986434216304  // This is 1 - 1/sqrt(2) + 1/sqrt(3) - …
    :in_a_root => 9.0 * pi.sqrt() + 7.0 * (pi / 2.0).sqrt()
    :faint => pi.sqrt() * (-100.0).exp()
  }
}

// A pulse in a flight between t = 0 and t = 7200.
data Pulse { shape: Shape, placing: Placing, strength_power: StrengthPower }

fn Pulse.start(self) -> F64 {
  if @placing.is_backward { 7200.0 } else { 0.0 }
}

fn Pulse.end(self) -> F64 { 7200.0 - @start() }
fn Pulse.middle(self) -> F64 { 300.0 + F64(@placing.place) }

// How much the pulse adds to a variable whose rate it is.
fn Pulse.effect(self) -> F64 {
  @shape.area() * @placing.width() * 10.0.powi(@strength_power) * @placing.sign()
}

// The relative error to expect. The time is exact, but the state is rounded at each step.
fn Pulse.tolerance(self) -> F64 {
  state_error = 50.0 * F64.epsilon() * @middle() / @placing.width()
  1e-13 + (if @placing.goes_by_state { state_error } else { 0.0 })
}

// The lines of a model that define s and `pulse`.
fn Pulse.definition(self) -> Text {
  @placing.definition(@start(), @middle()) + "pulse = 1e{@strength_power} * {@shape.formula}\n"
}

test "any pulse has its whole effect, however brief or weak" (pulse: Pulse, starts_at_0: Bool) {
  first = if starts_at_0 { 0.0 } else { pulse.effect() }
  x = arrive("{pulse.definition()}x' = pulse\nx({pulse.start()}) = {first}", pulse.end()).state[1]
  expect is_close((x - first) / pulse.effect(), 1.0, pulse.tolerance())
}

test "any pulse is felt beside other forces" (pulse: Pulse) {
  (start, end) = (pulse.start(), pulse.end())
  rate = "pulse / {pulse.effect()} + cos(t / 100) / 100"
  x = arrive("{pulse.definition()}x' = {rate}\nx({start}) = sin({start} / 100)", end).state[1]
  expect is_close(x - (end / 100.0).sin(), 1.0, pulse.tolerance())
}

table Singularity | rate: Str {
  root            | "sqrt(m)"
  divisor         | "1 / m"
  logarithm       | "ln(m)"
  power           | "m^1.5"
}

test "any pulse that drains a variable stops the flight" (pulse: Pulse, singularity: Singularity) {
  // Without the pulse m would stay at 1. With it, m is 0 at the pulse's middle.
  text = "{pulse.definition()}m' = -2 * pulse / {pulse.effect()}\nv' = {singularity.rate}\n"
    + "m({pulse.start()}) = 1\nv({pulse.start()}) = 0"

  // Between two peaks m goes as u^3, so an error in m moves that point much further.
  widths = if pulse.shape is :two_peaks { pulse.tolerance().cbrt() } else { pulse.tolerance() }
  stop = fly(text, pulse.end()).stop_time()
  expect stop.is_near(pulse.middle(), 1e-11 + widths * pulse.placing.width())
}

test "a pulse can be made of whole powers alone" {
  // Each of these is 0 at both ends, and so are its first 20 derivatives at the start.
  expect is_close(arrive("x' = 1e36 * t^30 * (0.1 - t)^2\nx(0) = 0", 0.1).state[0], 2e3 / 32736.0)

  var area = pi
  for n in 1..=5000 { area *= 1.0 - 0.5 / F64(n) }
  expect is_close(arrive("x' = sin(t)^10000\nx(0) = 0", 3.0 * pi).state[0], 3.0 * area, 1e-12)
}

test "a pulse is felt at any order and tolerance" {
  (order, tolerance) =
    each((u32(2), 1e-4), (u32(5), 1e-3), (u32(5), 1e-9), (u32(8), 1e-6), (u32(60), 1e-16))

  shape = each(Shape.all)
  text = "u = t - 500\nx' = {shape.formula} / {shape.area()}\nx(0) = 1"
  arrival = arrive(text, 7200.0, Accuracy { order, tolerance })
  expect is_close(arrival.state[0], 2.0, 1e-13 + tolerance * F64(arrival.steps))
}

test "a pulse is felt from a flank where only the higher coefficients have underflowed" {
  hundredths = each(2460..2480)
  text = "x' = exp(-100 - (t / 8)^2)\nx({-8 * hundredths} / 100) = 0"
  arrival = arrive(text, each(1e7, 1e8, 1e9, 1e10), Accuracy { order: 40, tolerance: 1e-16 })
  expect is_close(arrival.state[0] / (8.0 * Shape.faint.area()), 1.0)
}

test "a weak pulse keeps its edge, even from the middle of its flat top" {
  (formula, area) = each(
    ("exp(-u^24)", (25.0 / 24.0).gamma()),
    ("1 / (1 + u^24)", (pi / 24.0) / (pi / 24.0).sin()),
    ("u / (1 + u^24)", (pi / 24.0) / (pi / 12.0).sin()),
  )

  arrival = arrive("u = 5 * t\nx' = 5e-30 * {formula}\nx(0) = 0", 100.0)
  expect is_close(arrival.state[0] * 1e30, area)
}

test "a pulse that only touches a singular point stops the flight, however little it matters" {
  text = "x' = 1e-40 * sqrt(1 - 2 * exp(-(t - 500)^2))\nx(0) = 1"
  expect is_close(fly(text, 7200.0).stop_time(), 500.0 - 2.0.ln().sqrt())
}

test "a long coast around a pulse is cheap" {
  arrival = arrive("x' = exp(-(t - 500)^2)\nx(-1e12) = 1", 1e12)
  expect is_close(arrival.state[0], 1.0 + pi.sqrt()) and arrival.steps < 200

  // Here x and y swing widely, but r stays well away from the pulse.
  circle = orbit("0") + "\nz(0) = 0\nz' = "
  expect arrive(circle + "exp(-((r - 1.001) / 1e-6)^2)", 100.0).steps
    == arrive(circle + "0", 100.0).steps
}

test "a flat start is soon passed, even if its steps have to move a large variable" {
  arrival = arrive("x' = 31 * (s - 1e9)^30\ns' = 1\nx(0) = 0\ns(0) = 1e9", 1.0)
  expect arrival.steps < 200 and is_close(arrival.state[0], 1.0, 1e-4)
}

test "a flat force of a large variable doesn't hold that variable still" {
  (rate, start, area) =
    each(("u^20 / (1 + t)", "1e9", 0.024375777384517367), ("31 * u^30", "1e9 + 1e-7", 1.0))

  text = "u = s - 1e9\nx' = {rate}\ns' = 1\nx(0) = 0\ns(0) = {start}"
  expect is_close(arrive(text, 1.0, max_steps: 1000).state[0] / area, 1.0, 1e-4)
}

// A force that starts as flatly as a power of u. That power goes in place of the #.
table FlatForce | formula: Str {
  power         | "u^#"
  product       | "u^# * cos(u)"
  quotient      | "u^# / (2 + u)"
  over_time     | "u^# / (2 + t)"
  of_a_sine     | "sin(u)^#"
  in_a_sine     | "sin(u^#)"
}

type Flatness = Int where 10 <= it <= 32
type PlacePower = Int where 0 <= it <= 9
type FloatsAway = Int where -2 <= it <= 2

test "a flat force is flown alike wherever its variable starts" (
  force: FlatForce,
  flatness: Flatness,
  place_power: PlacePower,
  floats_away: FloatsAway,
) {
  place = 10.0.powi(place_power)
  start = place * (1.0 + F64(floats_away) * F64.epsilon())
  equation = "x' = {force.formula.replace("#", "{flatness}")}\nx(0) = 0\n"
  by_time = arrive("u = t\n{equation}", 1.0)
  by_state = arrive("u = s - {place}\n{equation}s' = 1\ns(0) = {start}", 1.0, max_steps: 1000)

  // Each step rounds s, and the power magnifies that.
  tolerance = 50.0 * F64(flatness) * place * F64.epsilon()
  expect is_close(by_state.state[0] / by_time.state[0], 1.0, tolerance)
}

test "a pulse that rounding would spoil stops the flight" {
  (formula, width) = each(
    ("exp(-u^2)", 1e-6),
    ("exp(-u^2)", 1e-20),
    ("(1 + u^2)^-1000", 1e-7),
    ("(1 / (1 + u^2))^500", 1e-8),
    ("1 / (1 + u^2)", 1e-6),
    ("u^2 / (1 + u^2)^3", 1e-6),
    ("cos(u / 1e6)^1e12", 1e-6),
    ("ln(4 + u^2) - ln(1 + u^2)", 1e-8),
  )

  text = "u = (s - 1000000.3) / {width}\nx' = {formula}\ns' = 1\nx(0) = 0\ns(0) = 1e6"
  expect arrive(text, 1.0) fails Stopped {
    cause: :obstacle(Obstacle { line: 2, kind: :too_brief }),
    ..,
  }
}

test "a flight that starts inside such a pulse stops too" {
  expect fly("x' = exp(-((s - 3000) / 1e-14)^2)\ns' = 1\nx(0) = 0\ns(0) = 3000", 5.0).stop_time()
    < 1e-12
}

test "a narrow pulse is flown if each step reaches the state exactly" {
  text = "x' = 1e9 * exp(-((s - 3000) / 1e-9)^2)\ns' = 2\nx(0) = 0\ns(0) = 0"
  expect is_close(arrive(text, 7200.0).state[0], pi.sqrt() / 2.0)
}

test "rounding in a large angle isn't taken for a pulse" {
  (rate, mean) = each(("exp(sin(a))", 1.2660658777520082), ("1 / (2 + cos(a))", 1.0 / 3.0.sqrt()))
  arrival = arrive("a = 2 * pi * t\nx' = {rate}\nx(1e9) = 0", 1e9 + 10.0)
  expect is_close(arrival.state[0], 10.0 * mean, 1e-5)
}

type Fineness = Int where 5 <= it <= 22

// `fineness` is how many powers of 10 the pulse's width is below its place.
test "a pulse of any width is flown well, or the flight stops at it" (
  shape: Shape,
  fineness: Fineness,
  goes_by_state: Bool,
  is_backward: Bool,
) {
  (start, end) = if is_backward { (1001.0, 999.0) } else { (999.0, 1001.0) }
  width = 1e3 * 10.0.powi(-fineness)
  if shape is :box and fineness > 14 { return }  // u^24 would overflow at the start.

  text = "u = ({if goes_by_state { "s - 701.1" } else { "t - 1000.1" }}) / {width}\n"
    + "x' = {shape.formula}\ns' = 0.7\nx({start}) = 0\ns({start}) = 0.7 * {start} + 1.03"

  arrival = arrive(text, end) catch Stopped(stopped) {
    expect fineness > (if goes_by_state { 6 } else { 11 })

    // 2^(-u^2) shows in floats from 33 widths away, which s covers in 47 widths of time.
    expect stopped.time.is_near(1000.1, 1e-9 + 47.0 * width)
    return
  }

  effect = (shape.area() * width).copysign(end - start) / (if goes_by_state { 0.7 } else { 1.0 })
  expect is_close(arrival.state[0] / effect, 1.0, if goes_by_state { 1e-7 } else { 1e-13 })
}

// Between them, these make a pulse by each operation that can. Most have long tails.
const peaks: List<Text> = [
  "exp(-u^2)",
  "1 / (1 + u^2)",
  "(2 + u) / (1 + u^2)",
  "(1 + u^2)^-0.75",
  "1 / sqrt(1 + u^2)",
  "ln(4 + u^2) - ln(1 + u^2)",
  "20 - ln(1 + u^2)",
]

type StateFineness = Int where 5 <= it <= 14

test "a pulse in the state has the effect that it has in the time, or the flight stops" (
  fineness: StateFineness,
  is_backward: Bool,
) {
  // The flight starts 100 widths from the pulse, to the last bit, and s moves one width each
  // second.
  width = 1.0.ldexp(20 - fineness * 10 / 3)
  end = if is_backward { -200.0 } else { 200.0 }
  equation = "x' = {each(peaks)}\nx(0) = 0\n"
  by_time = arrive("u = t - {end / 2.0}\n{equation}", end)
  text = "u = (s - 1e6) / {width}\n{equation}s' = {width}\ns(0) = 1e6 - {end / 2.0} * {width}"
  by_state = arrive(text, end) catch Stopped(_) {
    expect fineness > 8
    return
  }

  expect is_close(by_state.state[0] / by_time.state[0], 1.0, 1e-6)
}

test "a slow decay has nine right digits, or stops" {
  end = each(1e60, 1e100)
  arrival = arrive("x' = -x^2\nx(0) = 1", end) catch Stopped(_) { return }
  expect is_close(arrival.state[0] * end, 1.0, 1e-9)
}

type TinyPower = Int where 0 <= it <= 99
type SlowPower = Int where 0 <= it <= 180
type PartPower = Int where 0 <= it <= 45

test "a value above 1e-100 has nine right digits, unless it's so slow that the flight stops" (
  size_power: TinyPower,
  time_power: SlowPower,
  part_power: PartPower,
) {
  set_time_limit(120s)

  // `a` is x in a unit of size, and `p` is that in a smaller one, which the rate magnifies again.
  (rate, expected) = each(
    ("-p^2 / k^2", 0.5),
    ("-p^5 / k^5", 5.0.pow(-0.25)),
    ("p^2 / k^2 / 2", 2.0),
    ("-p^3 / k^3 * s^2", 0.6.sqrt()),
  )

  (size, time) = (10.0.powi(-size_power), 10.0.powi(time_power))
  text = "k = 1e-{part_power}\na = x / {size}\np = k * a\ns = t / {time}\n"
    + "x' = ({rate}) * {size} / {time}\nx(0) = {size}"
  arrival = arrive(text, time) catch Stopped(_) {
    expect size_power + 5 * part_power + 3 * time_power > 280
    return
  }

  expect is_close(arrival.state[0] / size / expected, 1.0, 1e-9)
}

test "a decay by any power has nine right digits or stops, however far it goes" {
  set_time_limit(120s)
  (power, end) = (each(1, 2, 4), each(1e40, 1e75, 1e300))
  arrival = arrive(
    "x' = -x^{power + 1} / {power}\nx(0) = 1",
    end,
    max_steps: 500_000,
  ) catch Stopped(stopped) {
    expect stopped.time > 1e75
    return
  }

  expect is_close(arrival.state[0] * end.pow(1.0 / F64(power)), 1.0, 1e-9)
}

test "a quick decay is flown on below the least float" {
  expect arrive("x' = -x\nx(0) = 1", 800.0).state[0].abs() < 1e-100
}
