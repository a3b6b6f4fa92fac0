import ./fraction { Fraction }
import ./model

fn first_series<T: Scalar>(text: Str, order: u32) -> List<T> {
  read = model.read(text)
  (time, state) = read.start_as<T>()
  expand(read.routine, time, state, order)[0]
}

// Returns the first coefficients of a model's first variable, and checks that floats agree.
fn exact(text: Str) -> Text {
  fractions = first_series<Fraction>(text, 7)
  floats = first_series<F64>(text, 7)
  for k, value in fractions { expect floats[k].is_near(value.to_float(), 1e-13) }
  fractions.map(value => "{value}").join(" ")
}

test "polynomial equations give their well-known series" {
  expect exact("x' = x\nx(0) = 1") == "1 1 1/2 1/6 1/24 1/120 1/720 1/5040"
  expect exact("x' = 1 + x^2\nx(0) = 0") == "0 1 0 1/3 0 2/15 0 17/315"
  expect exact("x'' = -x\nx(0) = 0\nx'(0) = 1") == "0 1 0 -1/6 0 1/120 0 -1/5040"
  expect exact("x'' = t * x\nx(0) = 1\nx'(0) = 0") == "1 0 0 1/6 0 0 1/180 0"
  expect exact("x' = 3 * t^2\nx(0.5) = 0.1") == "1/10 3/4 3/2 1 0 0 0 0"
  expect exact("x'' = -1.62\nx(0) = 9\nx'(0) = 0") == "9 0 -81/100 0 0 0 0 0"
}

test "quotients, roots, powers and sines give theirs" {
  expect exact("x' = 1 / (1 + t)\nx(0) = 0") == "0 1 -1/2 1/3 -1/4 1/5 -1/6 1/7"
  expect exact("x' = x / (2 - t)\nx(0) = 1") == "1 1/2 1/4 1/8 1/16 1/32 1/64 1/128"
  expect exact("x' = sqrt(1 - x^2)\nx(0) = 0") == "0 1 0 -1/6 0 1/120 0 -1/5040"
  expect exact("x' = (1 - t^2)^(-1/2)\nx(0) = 0") == "0 1 0 1/6 0 3/40 0 5/112"
  expect exact("x' = (t - 1)^-2\nx(0) = 1") == "1 1 1 1 1 1 1 1"
  expect exact("x' = x^1.5\nx(0) = 4") == "4 8 12 16 20 24 28 32"
  expect exact("x' = cos(x)\nx(0) = 0") == "0 1 0 -1/6 0 1/24 0 -61/5040"
  expect exact("x' = sin(2 * t)\nx(0) = 0") == "0 0 1 0 -1/3 0 2/45 0"
}

test "exponentials, logarithms and varying exponents give theirs" {
  expect exact("x' = exp(-x)\nx(0) = 0") == "0 1 -1/2 1/3 -1/4 1/5 -1/6 1/7"
  expect exact("x' = ln(t)\nx(1) = 0") == "0 0 1/2 -1/6 1/12 -1/20 1/30 -1/42"
  expect exact("x' = t^t\nx(1) = 0") == "0 1 1/2 1/3 1/8 1/15 1/72 3/280"
}

test "a circular orbit's x is a cosine" {
  orbit = "r = sqrt(x^2 + y^2)\nx'' = -x / r^3\ny'' = -y / r^3\n"
  start = "x(0) = 1\nx'(0) = 0\ny(0) = 0\ny'(0) = 1"
  expect exact(orbit + start) == "1 0 -1/2 0 1/24 0 -1/720 0"
}

fn obstacle_kind<T: Scalar>(rate: Str) -> ObstacleKind? {
  _ = first_series<T>("x(0) = 2\nx' = {rate}", 3) catch Obstacle(obstacle) {
    expect obstacle.line == 2
    return obstacle.kind
  }

  none
}

test "the exact mode refuses what it would have to round" {
  rate = each(
    "sqrt(x)",
    "x^(1/3)",
    "sin(x)",
    "cos(x)",
    "pi * x",
    "x + sqrt(2)",
    "x^pi",
    "sin(1)",
    "exp(x)",
    "ln(x)",
    "3^t",
  )
  expect obstacle_kind<Fraction>(rate) == :not_exact
  expect obstacle_kind<F64>(rate) is none
}

test "different numbers that round alike don't cancel in the exact mode" {
  rate = each(
    "(x + 1e-30000) - (x + 2e-30000)",
    "1e40 * ((x + sqrt(2 + 1e-40)) - (x + sqrt(2)))",
    "x * (x + pi)^2 - x * (x + (pi + 1e-30))^2",
  )

  expect obstacle_kind<Fraction>(rate) == :not_exact
  expect obstacle_kind<F64>(rate) is none
}

test "what's rounded does no harm in the exact mode if it makes no difference" {
  rate = each("1 + 0 * (x + pi)", "(x + pi)^0", "1^(x + pi)", "1 + 0 / (x + pi)")
  expect exact("x' = {rate} + (sin(x) - sin(x))\nx(0) = 2") == "2 1 0 0 0 0 0 0"
}

test "a series that doesn't exist is refused in both modes" {
  (rate, reason) = each(
    ("1 / t", ObstacleKind.zero_divisor),
    ("x / t", ObstacleKind.zero_divisor),
    ("sqrt(t)", ObstacleKind.not_positive),
    ("sqrt(-x)", ObstacleKind.not_positive),
    ("ln(t)", ObstacleKind.not_positive),
    ("t^1.5", ObstacleKind.not_positive),
    ("(-x)^1.5", ObstacleKind.not_positive),
  )

  expect obstacle_kind<Fraction>(rate) == reason and obstacle_kind<F64>(rate) == reason
}

test "only floats overflow" {
  rate = each("x^2000", "1e400 * x")
  expect obstacle_kind<F64>(rate) == :overflow and obstacle_kind<Fraction>(rate) is none
}
