// Prints a routine as Python, with the same recurrences that the series module runs.
import ./constant { Constant }
import ./event { Event, Events }
import ./model { Model }
import ./obstacle { Obstacle }
import ./routine { Excerpt, Operation, Routine, Term }
import ./scalar

// Python's keywords, and the names that the printed code uses for itself.
const reserved_names = """
  False None True __debug__ and as assert async await break class continue def del elif else except
  finally for from global if import in is lambda nonlocal not or pass raise return try while with
  yield j k log order range state sum symmetric_sum t t0
  """

const symmetric_sum_function = """
  def symmetric_sum(a, first, k):
      # Adds up a[j] * a[k-j] for j from first to k - first, with one product for each equal pair.
      total = 2 * sum(a[j] * a[k-j] for j in range(first, (k + 1) // 2))
      return total + a[k // 2] * a[k // 2] if k % 2 == 0 else total
  """

const step_function = """
  def step(t0, state, h, order):
      # Returns the state at time t0 + h.
      new_state = []
      for series in coefficients(t0, state, order):
          value = 0
          for k in range(order, -1, -1):
              value = value * h + series[k]
          new_state.append(value)
      return new_state
  """

const selecting_functions = """
  def coefficients(t0, state, order):
      # Returns each variable's series.
      return expand(t0, state, order)[0]


  def conditions(t0, state, order):
      # Returns each event's series of A - B, under the event's name.
      return expand(t0, state, order)[1]
  """

pub fn source(model: Model) -> Text {
  routine = if model.events is some(events) { events.with_equations.routine } else { model.routine }
  listed = routine.variables.map(variable => variable.name[..]).join(", ")
  var text = "# A Taylor series routine for the state [{listed}].\n"
  text.add("# Series: {routine.operations.size}. ")
  text.add("Convolutions for each coefficient: {routine.convolution_count()}.\n")
  text.add("from math import cos, exp, log, sin, sqrt\n\n\n")
  if routine.operations.any(operation => operation is :square(_) | :sqrt(_)) {
    text.add("{symmetric_sum_function}\n\n\n")
  }

  events = model.events else return text + "{coefficients_function(routine)}\n\n{step_function}\n"
  text.add("{expand_function(events)}\n\n{selecting_functions}\n\n\n{step_function}\n")
  for event in events.list {
    if event.action is :set(variables, values) {
      text.add("\n\n{after_function(event, variables, values)}")
    }
  }

  text
}

fn coefficients_function(routine: Routine) -> Text {
  names = series_names(routine)
  "def coefficients(t0, state, order):\n"
    + recurrences(routine, names)
    + "    return [{names[..routine.variables.size].join(", ")}]\n"
}

// The equations and the conditions are expanded together, since they share series.
fn expand_function(events: Events) -> Text {
  routine = events.with_equations.routine
  names = series_names(routine)
  var text = "def expand(t0, state, order):\n{recurrences(routine, names)}"
  text.add("    return [{names[..routine.variables.size].join(", ")}], \{\n")
  for at, event in events.list {
    formula = term_formula(events.with_equations.terms[at], names, "k", event.line)
    entry = if events.with_equations.terms[at] is :constant(_) {
      "{formula} if k == 0 else 0"
    } else {
      formula
    }

    text.add("        \"{event.name}\": \{k: {entry} for k in range(order + 1)},\n")
  }

  text + "    }\n"
}

fn after_function(event: Event, variables: [Size], values: Excerpt) -> Text {
  names = series_names(values.routine)
  var state = names[..values.routine.variables.size].map(name => "{name}[0]")
  for at, variable in variables {
    state[variable] = term_formula(values.terms[at], names, "0", event.line)
  }

  "def after_{event.name}(t0, state):\n"
    + "    # Returns the state just after this event, given the state just before it.\n"
    + assignments(values.routine, names).first
    + "    return [{state.join(", ")}]\n"
}

fn term_formula(term: Term, names: [Text], index: Str, line: Int) -> Text {
  match term {
    :constant(value) => number(value)
    :scaled(factor, a) => times(factor, "{names[a]}[{index}]")
  } catch kind {
    fail Obstacle { line, kind }
  }
}

// A series is a dict, so that Python would refuse to read a coefficient that isn't there yet.
fn recurrences(routine: Routine, names: [Text]) -> Text {
  lines = assignments(routine, names)
  "    # Coefficient 0 of each series is its value at time t0.\n"
    + lines.first
    + "    for k in range(1, order + 1):\n"
    + lines.later
}

// Returns a line for each series' coefficient 0, and one for its later ones.
fn assignments(routine: Routine, names: [Text]) -> Formulas {
  var first = "", later = ""
  for at, name in names {
    line = routine.lines[at]
    formulas = formulas(routine, names, at) catch kind { fail Obstacle { line, kind } }
    first.add("    {name} = \{0: {formulas.first}}")
    first.add(if routine.operations[at] is :time { "\n" } else { "  # line {line}\n" })
    later.add("        {name}[k] = {formulas.later}\n")
  }

  Formulas { first, later }
}

// How a series gets its coefficient 0, and its coefficient k for k above 0.
data Formulas { first: Text, later: Text }

fn formulas(routine: Routine, names: [Text], at: Size) -> Formulas {
  u = names[at]
  (first, later) = match routine.operations[at] {
    :variable(_) => ("state[{at}]", integral(routine.variables[at].rate, names))
    :time => ("t0", "1 if k == 1 else 0")
    :shift(a, amount) => {
      sign = if amount.is_negative() { "-" } else { "+" }
      ("{names[a]}[0] {sign} {number(amount.abs())}", "{names[a]}[k]")
    }
    :scale(a, factor) => (times(factor, "{names[a]}[0]"), times(factor, "{names[a]}[k]"))
    :sum(a, b) => ("{names[a]}[0] + {names[b]}[0]", "{names[a]}[k] + {names[b]}[k]")
    :difference(a, b) => ("{names[a]}[0] - {names[b]}[0]", "{names[a]}[k] - {names[b]}[k]")
    :square(a) => ("{names[a]}[0] * {names[a]}[0]", "symmetric_sum({names[a]}, 0, k)")
    :product(a, b) => (
      "{names[a]}[0] * {names[b]}[0]",
      "sum({names[a]}[j] * {names[b]}[k-j] for j in range(k + 1))",
    )
    :quotient(a, b) => (
      "{names[a]}[0] / {names[b]}[0]",
      "({names[a]}[k] - sum({u}[j] * {names[b]}[k-j] for j in range(k))) / {names[b]}[0]",
    )
    :sqrt(a) => ("sqrt({names[a]}[0])", "({names[a]}[k] - symmetric_sum({u}, 1, k)) / (2 * {u}[0])")
    :power(a, exponent) => {
      term = "({number(exponent)} * (k-j) - j) * {names[a]}[k-j] * {u}[j]"
      ("{names[a]}[0] ** {number(exponent)}", "sum({term} for j in range(k)) / (k * {names[a]}[0])")
    }
    :sine(a) => ("sin({names[a]}[0])", chain_rule(names[a], names[at + 1]))
    :cosine(a) => ("cos({names[a]}[0])", "-{chain_rule(names[a], names[at - 1])}")
    :exponential(a) => ("exp({names[a]}[0])", chain_rule(names[a], u))
    :logarithm(a) => (
      "log({names[a]}[0])",
      "({names[a]}[k] - sum(j * {u}[j] * {names[a]}[k-j] for j in range(1, k)) / k) / {names[a]}[0]",
    )
  }

  Formulas { first, later }
}

fn integral(rate: Term, names: [Text]) -> Text {
  match rate {
    :constant(value) => "{number(value)} if k == 1 else 0"
    :scaled(factor, a) => times(factor, "{names[a]}[k-1] / k")
  }
}

fn chain_rule(inner: Str, slope: Str) -> Text {
  "sum(j * {inner}[j] * {slope}[k-j] for j in range(1, k + 1)) / k"
}

fn times(factor: Constant, rest: Str) -> Text {
  if factor.is_exactly(1) { return copy rest }
  if factor.is_exactly(-1) { "-{rest}" } else { "{number(factor)} * {rest}" }
}

fn number(value: Constant) -> Text { "{scalar.to_float(value)}" }

// Variables keep their names where Python allows it, and the other series are numbered.
fn series_names(routine: Routine) -> List<Text> {
  var taken = Set<Text>(), names = List<Text>(), numbered = 0
  for word in reserved_names.words() { taken.add(word) }

  for at, operation in routine.operations {
    if operation is :time {
      names.push("t")
      continue
    }

    var name = if operation is :variable(_) {
      routine.variables[at].name.replace("'", "_dot")
    } else {
      numbered += 1
      "u{numbered}"
    }

    while taken.has(name) { name.add("_") }
    taken.add(name)
    names.push(name)
  }

  names
}
