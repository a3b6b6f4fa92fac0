import ./model

test "a polynomial can be moved to another origin and unit" {
  // (1 + h)^3 becomes (3 + 10 s)^3.
  expect moved([1.0, 3.0, 3.0, 1.0], 2.0, 10.0, 4) == [27.0, 270.0, 900.0, 1000.0, 0.0]
}

const formulas: List<Text> = [
  "x - 0.3",
  "sin(40 * x) - 0.999",
  "exp(-(300 * (t - 0.7))^2) - 0.5",
  "x + 0.1 * exp(-(100 * (x + 0.05))^2) - 0.01",
  "1 / (1 + (50 * (x - t^2))^2) - 0.9",
  "sqrt((t - 0.5)^2 + 1e-8) - 1e-3",
]

type Hundredths = Int where 0 <= it <= 100
type Halvings = Int where 0 <= it <= 12

test "a condition that's told by a piece's ends crosses 0 at most once in it" (
  start: Hundredths,
  halvings: Halvings,
  is_backward: Bool,
) {
  read = model.read("x'' = -2\nx(0) = -0.2\nx'(0) = 2\nevent e when {each(formulas)} crosses 0")
  events = read.events else panic("there's an event")
  conditions = events.conditions
  here = Expansion(read.routine, 0.0, [-0.2, 2.0], 3)
  course = Course { excerpt: conditions, start: here, end: 2.0 }

  (from, length) = (F64(start) / 100.0, (if is_backward { -1.0 } else { 1.0 }).ldexp(-halvings))
  readings = List.filled_by(
    65,
    k => course.point(from + length * F64(k) / 64.0).work_out(conditions)[0].reading(),
  )
  outlooks = course.outlooks(from, from + length) else return
  if not outlooks[0].is_told_by(readings[0], readings[64], is_shortest: false) {
    expect halvings < 12 or readings[0].value.abs() < 0.1
    return
  }

  var sides = readings.filter_map(reading => reading.side())
  sides.dedup()
  expect sides.size <= 2
}
