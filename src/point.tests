import ./model

// Reads `expression - 0` where x has this value and rounding.
fn reading(expression: Str, value: F64, noise: F64 = 0.0) -> Reading {
  text = "x' = 1\nx(0) = 0\nevent e when {expression} crosses 0"
  events = model.read(text).events else panic("there's an event")
  Point { time: Estimate { value: 3.0 }, state: [Estimate { value, noise }] }.work_out(
    events.conditions
  )[0].reading()
}

test "a value is on neither side if it's within rounding of 0" {
  expect reading("2 * (1 - x)", 1.5).value == -1.0 and reading("1 - x", 1.5).side() == :below
  expect reading("x - 1", 1.5, noise: 0.4).side() == :above
  expect reading("x - 1", 1.5, noise: 0.6).side() is none
  expect reading("sqrt(x)^2 - x", 2.0).side() is none
}

test "the time has no rounding" {
  expect reading("t - 3", 0.0).side() is none
  expect reading("t - 3.0000000000000004", 0.0).side() == :below
}

test "a divisor or an argument that's lost in rounding is undefined" {
  (expression, kind) = each(
    ("1 / x", ObstacleKind.zero_divisor),
    ("t / x", ObstacleKind.zero_divisor),
    ("sqrt(x)", ObstacleKind.not_positive),
    ("x^1.5", ObstacleKind.not_positive),
    ("ln(x)", ObstacleKind.not_positive),
  )

  expect reading(expression, 1e-17).value.is_finite()
  expect reading(expression, 1e-17, noise: 1e-16) fails Obstacle { line: 3, kind }
}
