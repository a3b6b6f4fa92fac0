// These tests fly whole models, and read the rows between their steps.
import math { pi }
import ./model
import ./tables { fly }

test "a row has the pulse before it, though the flight ends much later" {
  text = "x' = t^4 + 10 * exp(-((t - 1) / 0.01)^2)\nx(0) = 0"
  rows = fly(text, 86400.0, model.read_constant("1")).rows
  expect rows[1].state[0].is_near(0.2 + 0.05 * pi.sqrt(), 1e-14)
  expect rows[2].state[0].is_near(6.4 + 0.1 * pi.sqrt(), 1e-13)
}
