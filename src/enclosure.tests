import ./model
import ./series

// Between them these have every operation, both around a pulse and inside one.
const formulas: List<Text> = [
  "exp(-(9 * (x - 1))^2)",
  "sin(3 * exp(-(9 * (t - 1))^4)) - cos(x * t)",
  "sqrt(2 - exp(-(9 * (x - t))^2)) + ln(2 + sin(x)^30)",
  "t / (1 + (3 * (x - 1))^2)",
  "(1 + (x - 1)^2)^-50 * (2 + cos(t))^1.5",
  "1 / (x - 1.5) + sqrt(t + 0.5)",
]

type Formula = Int where 0 <= it <= 5
type Order = Int where 2 <= it <= 20
type Start = Int where -20 <= it <= 20
type Halvings = Int where 0 <= it <= 6

fn value_at(terms: [F64], h: F64) -> F64 {
  List.filled_by(terms.size, k => terms[k] * h.powi(k)).sum()
}

test "an enclosure holds at every point of its step" (
  formula: Formula,
  order: Order,
  start: Start,
  halvings: Halvings,
  is_backward: Bool,
) {
  routine = model.read("x' = 1 + x / 4\ny' = {formulas[formula]}\nx(0) = 0\ny(0) = 0").routine
  (x, h) = (F64(start) / 10.0 + 0.01, (if is_backward { -2.0 } else { 2.0 }).ldexp(-halvings))
  here = Expansion(routine, 0.0, [x, 0.0], u32(order))
  known = here.known
  enclosures = enclose(routine, here, h, 1e-15) else return

  for point in 0..=64 {
    time = h * F64(point) / 64.0
    state = known[..2].map(terms => value_at(terms, time))
    for at, actual in series.expand(routine, time, state, 0) {
      enclosure = enclosures[at]

      // The slack is for the rounding in this test's own sums.
      slack = 1e-13 * max(enclosure.size, actual[0].abs()) + 1e-300
      expect enclosure.values.low - slack <= actual[0] <= enclosure.values.high + slack
      expect (actual[0] - value_at(known[at], time)).abs() <= enclosure.error.total() + slack
    }
  }
}

test "a series that follows its quantity hides nothing" {
  routine = model.read("x' = 1 + x / 4\ny' = {each(formulas)}\nx(0) = 0\ny(0) = 0").routine
  here = Expansion(routine, 0.8, [0.9, 0.0], 20)
  enclosures = enclose(routine, here, 0.002, 1e-15) else panic("the step is regular")
  expect enclosures.all(enclosure => enclosure.error.hidden == 0.0)
}
