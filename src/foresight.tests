// These tests fly whole models, and read the rows between their steps.
import math { pi }
import ./accuracy { Accuracy }
import ./model
import ./report { Itinerary }
import ./tables { fly }

test "a row has the pulse before it, though the flight ends much later" {
  text = "x' = t^4 + 10 * exp(-((t - 1) / 0.01)^2)\nx(0) = 0"
  rows = fly(text, 86400.0, model.read_constant("1")).rows
  expect rows[1].state[0].is_near(0.2 + 0.05 * pi.sqrt(), 1e-14)
  expect rows[2].state[0].is_near(6.4 + 0.1 * pi.sqrt(), 1e-13)
}

type Power = Int where 1 <= it <= 20
type Hundredths = Int where 100 <= it <= 1600
type Digits = Int where 6 <= it <= 16
type Faintness = Int where 0 <= it <= 9

// A variable that's t^power but for a pulse, which adds a share of its value there. The
// middle is at t = 1 or -1, and the end is 2 to 30 million times as far.
data Growth { power: Power, faintness: Faintness, reach: Hundredths, is_backward: Bool }

fn Growth.sign(self) -> F64 {
  if @is_backward { -1.0 } else { 1.0 }
}

fn Growth.end(self) -> F64 { @sign() * 2.0 * (F64(@reach) / 100.0).powi(6) }
fn Growth.share(self) -> F64 { 10.0.powi(-@faintness) }

fn Growth.definition(self) -> Text {
  "s = {@sign()} * t\npulse = {@share()} * exp(-((s - 1) / 0.01)^2) / (0.01 * sqrt(pi))\n"
    + "x' = {@sign()} * ({@power} * s^{@power - 1} + pulse)\nx(0) = 0\n"
}

// Returns the row at this distance from the start. The flight is broken off there, since the rest
// of its rows would be countless.
fn row_at(distance: Str, text: Str, end: F64, accuracy: Accuracy) -> List<F64> {
  itinerary = Itinerary { end, interval: model.read_constant(distance), accuracy }
  var lines = 0
  report.flight_table(model.read(text), itinerary, line => {
    if not line.contains("#") { lines += 1 }
    if lines == 2 {
      fail Enough { cells: line.words().filter_map(word => word.to_float()) }
    }
  }) catch Enough(enough) {
    return enough.cells
  }

  panic("the flight has no such row")
}

data Enough { cells: List<F64> }

test "every row has felt the pulses before it, to the accuracy of its own value" (
  growth: Growth,
  digits: Digits,
) {
  tolerance = 10.0.powi(-digits)
  accuracy = Accuracy { order: each(Accuracy.for_tolerance(tolerance).order, 20, 40), tolerance }
  text = growth.definition() + each("", "event e when x crosses -1")
  x = row_at("1.1", text, growth.end(), accuracy)[1]
  expect (x / (1.1.powi(growth.power) + growth.share())).is_near(1.0, 1e3 * tolerance)
}
