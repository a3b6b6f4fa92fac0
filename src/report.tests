// Checks the exact mode against the definition of a solution: put the printed coefficients into the
// equations, multiply everything out in the slowest way, and both sides have to agree. Only the
// true coefficients do that.
import big
import ./fraction { Fraction }
import ./model

const order = 4

type Top = Int where -4 <= it <= 4
type Bottom = Int where 1 <= it <= 3
type Exponent = Int where 0 <= it <= 3
data Ratio { top: Top, bottom: Bottom }

// A step makes a new value from earlier ones, which it picks by counting back from the newest. The
// first three are t, x and y.
type Step =
  | number(Ratio)
  | negation(u8)
  | sum(u8, u8)
  | difference(u8, u8)
  | product(u8, u8)
  | share(u8, Bottom)
  | power(u8, Exponent)

type Steps = List<Step> where it.size <= 9

// A value as it's written in a model, and as a series.
data Value { text: Text, terms: List<Fraction> }

fn Ratio.text(self) -> Text { "({@top}/{@bottom})" }

fn Ratio.value(self) -> Fraction {
  Fraction.from_int(@top).times(Fraction.from_int(@bottom).reciprocal() else panic("not 0"))
}

fn constant_terms(value: Fraction) -> List<Fraction> {
  List.filled_by(order + 1, k => if k == 0 { value } else { Fraction.from_int(0) })
}

fn sum_terms(a: [Fraction], b: [Fraction]) -> List<Fraction> {
  List.filled_by(order + 1, k => a[k].plus(b[k]))
}

fn product_terms(a: [Fraction], b: [Fraction]) -> List<Fraction> {
  var terms = constant_terms(Fraction.from_int(0))
  for i in 0..=order {
    for j in 0..=order - i { terms[i + j] = terms[i + j].plus(a[i].times(b[j])) }
  }

  terms
}

fn pick(values: [Value], back: u8) -> Value { values[values.size - 1 - Int(back) % values.size] }

fn Step.apply(self, values: [Value]) -> Value {
  match self {
    :number(ratio) => Value { text: ratio.text(), terms: constant_terms(ratio.value()) }
    :negation(i) => {
      a = pick(values, i)
      Value { text: "(-{a.text})", terms: a.terms.map(term => term.negated()) }
    }
    :sum(i, j) => {
      (a, b) = (pick(values, i), pick(values, j))
      Value { text: "({a.text} + {b.text})", terms: sum_terms(a.terms, b.terms) }
    }
    :difference(i, j) => {
      (a, b) = (pick(values, i), pick(values, j))
      terms = sum_terms(a.terms, b.terms.map(term => term.negated()))
      Value { text: "({a.text} - {b.text})", terms }
    }
    :product(i, j) => {
      (a, b) = (pick(values, i), pick(values, j))
      Value { text: "({a.text} * {b.text})", terms: product_terms(a.terms, b.terms) }
    }
    :share(i, bottom) => {
      a = pick(values, i)
      terms = a.terms.map(term => term.times(Ratio { top: 1, bottom }.value()))
      Value { text: "({a.text} / {bottom})", terms }
    }
    :power(i, exponent) => {
      a = pick(values, i)
      var terms = constant_terms(Fraction.from_int(1))
      for _ in 0..exponent { terms = product_terms(terms, a.terms) }
      Value { text: "({a.text}^{exponent})", terms }
    }
  }
}

// Returns the rates of x and y: the newest value, and the sum of all of them.
fn rates(steps: Steps, start_time: Fraction, x: [Fraction], y: [Fraction]) -> (Value, Value) {
  var t = constant_terms(start_time)
  t[1] = Fraction.from_int(1)
  var values: List<Value> = [
    Value { text: "t", terms: t },
    Value { text: "x", terms: copy x },
    Value { text: "y", terms: copy y },
  ]

  for step in steps { values.push(step.apply(values)) }

  var terms = constant_terms(Fraction.from_int(0))
  for value in values { terms = sum_terms(terms, value.terms) }
  (pick(values, 0), Value { text: values.map(value => value.text).join(" + "), terms })
}

fn printed_terms(printed: Str, name: Str) -> List<Fraction> {
  List.filled_by(order + 1, k => {
    line = printed.lines().filter_map(each => each.strip_prefix("{name}[{k}] = "))[0]
    (top, bottom) = line.cut('/')
    read_whole(top).times(read_whole(bottom else "1").reciprocal() else panic("a denominator is 0"))
  })
}

fn read_whole(text: Str) -> Fraction {
  Fraction.whole(big.Integer.parse_decimal(text, 1_000_000) else panic("{text} isn't a number"))
}

test "exact coefficients satisfy their polynomial equations" (
  steps: Steps,
  t0: Ratio,
  x0: Ratio,
  y0: Ratio,
) {
  unknown = constant_terms(Fraction.from_int(0))
  (x_written, y_written) = rates(steps, t0.value(), unknown, unknown)
  text = "x' = {x_written.text}\ny' = {y_written.text}\n"
    + "x{t0.text()} = {x0.text()}\ny{t0.text()} = {y0.text()}"

  printed = coefficients<Fraction>(model.read(text), order)
  (x, y) = (printed_terms(printed, "x"), printed_terms(printed, "y"))
  (x_rate, y_rate) = rates(steps, t0.value(), x, y)
  expect x[0] == x0.value() and y[0] == y0.value()
  for k in 1..=order {
    expect x[k].times(Fraction.from_int(k)) == x_rate.terms[k - 1]
    expect y[k].times(Fraction.from_int(k)) == y_rate.terms[k - 1]
  }
}
