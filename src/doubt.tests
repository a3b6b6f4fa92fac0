// These tests fly whole models, and expect a flight's own error neither to make nor hide an event.
import math { pi }
import ./accuracy { Accuracy }
import ./tables { Table, are_near, event_times, fly, fly_fixed, spring }

const moon = "mu = 4902.8\nr = sqrt(x^2 + y^2)\nx'' = -mu * x / r^3\ny'' = -mu * y / r^3\n"

// A lunar orbit from its lowest point at a, whose highest is at b.
fn lunar_ellipse(a: Str, b: Str) -> Text {
  "{moon}a = {a}\nb = {b}\nx(0) = a\ny(0) = 0\nx'(0) = 0\ny'(0) = sqrt(2 * mu * b / (a * (a + b)))\n"
}

test "a Hohmann transfer burns once" {
  b = 1900 + 100 * each(0..=20)
  text = lunar_ellipse("1838", "{b}")
    + "k = sqrt((a + b) / (2 * a))\n"
    + "event burn when x*x' + y*y' falls to 0 set x' = k * x', y' = k * y'"
  half_turn = pi * ((F64(1838 + b) / 2.0).powi(3) / 4902.8).sqrt()
  expect are_near(event_times(text, 86400.0), [half_turn, half_turn], 1e-8)
}

test "an orbit of eccentricity 1e-9 shows every apsis of a day" {
  text = lunar_ellipse("1838 * (1 - 1e-9)", "1838 * (1 + 1e-9)")
    + "event apsis when x*x' + y*y' crosses 0"
  half_turn = pi * (1838.0.powi(3) / 4902.8).sqrt()
  expect are_near(event_times(text, 86400.0), List.filled_by(24, k => F64(k + 1) * half_turn), 0.01)
}

type Scale = Int where 1 <= it <= 99
type Turns = Int where 1 <= it <= 30
type Digits = Int where 9 <= it <= 16

// Steps are chosen for a tolerance of this many digits, or else fixed, in tenths of a radian. A
// longer fixed step would have an ordinary error, which is part of the flight that was asked for.
type Stepping = chosen(Digits) | fixed(ShortStep)
type ShortStep = Int where 1 <= it <= 4

// `radian` is how long the model takes to turn through one.
fn Stepping.fly(self, text: Str, turns: Int, radian: F64) -> Table {
  end = (2.0 * pi * F64(turns) + 1.0) * radian
  match self {
    :chosen(digits) => fly(text, end, none, Accuracy.for_tolerance(10.0.powi(-digits)))
    :fixed(tenths) => fly_fixed(text, end, "{radian.abs()} * {tenths} / 10", 20)
  }
}

test "a flight's own error makes no event, however long it adds up" (
  stepping: Stepping,
  turns: Turns,
  size: Scale,
) {
  // In truth each of these stays on B, touches it or only nears it.
  circle = lunar_ellipse("1000 + 10 * c", "a")
  swing = "x'' = -x\nx(0) = 0\nx'(0) = c\n"
  (text, radian) = each(
    ("{circle}event e when x*x' + y*y' crosses 0", 700.0),
    ("{circle}event e when r crosses a", 700.0),
    (lunar_ellipse("1500", "1500 + 5 * c") + "event e when r crosses b", 900.0),
    ("{swing}event e when x^2 + x'^2 crosses c^2", 1.0),
    ("{swing}event e when x crosses c * sin(t)", 1.0),
    ("{swing}event e when x crosses c", 1.0),
    ("x' = c - x\nx(0) = 0\nevent e when x crosses c", 1.0),
    ("x'' = c - x - 3 * x'\nx(0) = 0\nx'(0) = 0\nevent e when x' crosses 0", 1.0),
  )

  flown = stepping.fly("c = {size}\n{text}", turns, radian)
  expect flown.failure is none and flown.events().is_empty()
}

test "a burn that leaves a circle isn't repeated, whatever came before" (
  stepping: Stepping,
  turns: Turns,
  size: Scale,
) {
  // The burn is at the first highest point after the wait, and a later one ends the circle.
  text = lunar_ellipse("1838", "1838 + 10 * {size}")
    + "wait = {each(0, 10)} * 2 * pi * sqrt(((a + b) / 2)^3 / mu)\n"
    + "n' = 0\nn(0) = 0\nk = 1 + n * (sqrt((a + b) / (2 * a)) - 1)\n"
    + "event burn when x*x' + y*y' falls to 0 set x' = k * x', y' = k * y'\n"
    + "event arm when t rises to wait + 1 set n = 1\n"
    + "event later when t rises to wait + 50000 set n = 0, x' = 0.99 * x', y' = 0.99 * y'"
  flown = stepping.fly(text, 30 + turns / 3, 1000.0)
  expect flown.failure is none
  expect flown.notes().contains("after arm, before burn, after burn, before later, after later")
}

test "a swing that's well above a flight's own error is never missed" (
  stepping: Stepping,
  turns: Turns,
  is_backward: Bool,
) {
  // One swing is small beside its variable, and the other is small only because it has died down.
  depth = if stepping is :chosen(digits) { 10.0.powi(5 - digits) } else { 1e-10 }
  (text, radian) = each(
    ("x'' = 1 - x\nx(0) = 1\nx'(0) = {depth}\nevent e when x crosses 1", 1.0),
    ("x'' = -1.01 * x - x' / 5\nx(0) = 0\nx'(0) = 1\nevent e when x crosses 0", 1.0),
  )

  sign = if is_backward { -1.0 } else { 1.0 }
  flown = stepping.fly(text, turns, sign * radian)
  expected = List.filled_by(2 * turns, k => sign * pi * F64(k + 1))
  expect flown.failure is none and are_near(flown.events().map(row => row.time), expected, 0.1)
}

test "an error that's huge at one place doesn't hide the crossings after it" {
  // Near u = 0 the flight's error in x is far more than the width.
  text = "{spring}u = (x - 0.5) / 1e-9\n" + "event e when 1e9 * exp(-u^2 - t^8) - sin(t) falls to 0"
  flown = fly(text, 13.0, none, Accuracy { order: 8, tolerance: 1e-6 })
  expect flown.failure is none
  expect are_near(
    flown.events().map(row => row.time).filter(t => t > 1.0),
    [2.0 * pi, 4.0 * pi],
    1e-14,
  )
}
