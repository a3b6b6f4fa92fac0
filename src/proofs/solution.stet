// From the routine's true coefficients back to the model's statements.
part of solution

// Says that a series isn't rounded, and starts as its formula does if that's a polynomial.
spec fn follows_formula(
  table: Table,
  routine: Routine,
  inputs: Inputs,
  at: Int,
  order: Int,
) -> Bool {
  formula = formula_at(routine.operations, at)
  not formula.is_rounded()
    and if formula.is_polynomial() { table.get(at).starts_like(formula.value(inputs), order + 1) }
}

spec fn is_table_of(table: Table, routine: Routine, inputs: Inputs, order: Int) -> Bool {
  order >= 0
    and routine.is_exact()
    and is_true_up_to(table, routine, order + 1, 0)
    and inputs.time == time_from(table.time)
    and every at in 0..routine.variables.size { inputs.variable(at) == table.get(at) }
}

proof fn series_follows_formula(
  table: Table,
  routine: Routine,
  inputs: Inputs,
  at: Int,
  order: Int,
) {
  require is_table_of(table, routine, inputs, order), 0 <= at < routine.operations.size
  decreases at
  claim follows_formula(table, routine, inputs, at, order)

  operation = routine.operations[at]
  formula = formula_at(routine.operations, at)
  prove operation.reads_only_below(at) and not operation.has_rounded_constant()
  prove every before in 0..at { follows_formula(table, routine, inputs, before, order) } by {
    series_follows_formula(table, routine, inputs, before, order)
  }

  if formula.is_polynomial() {
    prove every k in 0..order + 1 { table.get(at).at(k) == formula.value(inputs).at(k) } by {
      term_follows_formula(table, routine, inputs, at, order, k)
    }
  }
}

proof fn term_follows_formula(
  table: Table,
  routine: Routine,
  inputs: Inputs,
  at: Int,
  order: Int,
  k: Int,
) {
  require is_table_of(table, routine, inputs, order),
    0 <= at < routine.operations.size,
    0 <= k <= order

  spec operation = routine.operations[at]

  require routine.written_out(operation).is_polynomial()
  require every before in 0..at { follows_formula(table, routine, inputs, before, order) }

  claim table.get(at).at(k) == routine.written_out(operation).value(inputs).at(k)

  prove operation.reads_only_below(at) and table.is_true(routine, at, k)
  if operation is :shift(a, _) | :scale(a, _) | :square(a) {
    (x, y) = (table.get(a), formula_at(routine.operations, a).value(inputs))
    polynomial.product_is_local(x, x, y, y, k)
    if operation is :shift(_, amount) {
      polynomial.term_of_sum(y, polynomial.constant(amount.value()), k)
    }

    if operation is :scale(_, factor) { polynomial.term_of_scaled(y, factor.value(), k) }
  }

  if operation is :sum(a, b) | :difference(a, b) | :product(a, b) {
    prove follows_formula(table, routine, inputs, a, order)
      and follows_formula(table, routine, inputs, b, order)
    (u, v) = (table.get(a), table.get(b))
    (p, q) = (
      formula_at(routine.operations, a).value(inputs),
      formula_at(routine.operations, b).value(inputs),
    )
    prove u.at(k) == p.at(k) and v.at(k) == q.at(k)
    polynomial.term_of_sum(u, v, k)
    polynomial.term_of_sum(p, q, k)
    polynomial.term_of_difference(u, v, k)
    polynomial.term_of_difference(p, q, k)
    polynomial.product_is_local(u, v, p, q, k)
  }
}

proof fn variable_has_rate(table: Table, routine: Routine, inputs: Inputs, at: Int, order: Int) {
  require is_table_of(table, routine, inputs, order), 0 <= at < routine.variables.size

  spec rate = routine.formula(routine.variables[at].rate)
  claim not rate.is_rounded()
  claim if rate.is_polynomial() { is_rate_of(table.get(at), rate.value(inputs), order) }

  term = routine.variables[at].rate
  if term is :scaled(_, a) { series_follows_formula(table, routine, inputs, a, order) }
  if rate.is_polynomial() {
    prove every k in 1..=order {
      whole(k).times(table.get(at).at(k)) == rate.value(inputs).at(k - 1)
    } by {
      prove table.is_true(routine, at, k)
      if term is :scaled(factor, a) {
        plain = formula_at(routine.operations, a).value(inputs)
        polynomial.term_of_scaled(table.get(a), factor.value(), k - 1)
        polynomial.term_of_scaled(plain, factor.value(), k - 1)
      }
    }
  }
}

proof fn table_is_solution(solution: ExactSolution, table: Table, model: Model, order: Int) {
  spec (routine, count) = (model.routine, model.routine.variables.size)

  require order >= 0, order == 0 or routine.is_exact(), is_true_up_to(table, routine, order + 1, 0)
  require table.series.size >= count, solution.series == table.series[..count]
  require solution.names == routine.names(), solution.start_time == table.time
  require model.start_time.equals(table.time), table.state.size == count
  require every at, start in model.start { start.equals(table.state[at]) }

  claim comes_from(solution, model, order)

  prove every at, start in model.start { start.equals(solution.series[at].at(0)) } by {
    prove table.is_true(routine, at, 0) and routine.operations[at] is :variable(_)
  }

  if order > 0 {
    inputs = solution.inputs()
    prove every at, rate in routine.rates() {
      not rate.is_rounded()
        and if rate.is_polynomial() { is_rate_of(solution.series[at], rate.value(inputs), order) }
    } by {
      variable_has_rate(table, routine, inputs, at, order)
    }
  }
}

proof fn statement_is_satisfied(
  solution: ExactSolution,
  read: Model,
  statements: [Statement],
  at: Int,
  order: Int,
) {
  require read.follows(statements),
    comes_from(solution, read, order),
    0 <= at < statements.size,
    order >= 0
  claim solution.satisfies(statements, at, order)

  if statements[at].meaning is :start(_, _, _) {
    start_is_satisfied(solution, read, statements, at, order)
  }

  if statements[at].meaning is :equation(_, _, _) {
    equation_is_satisfied(solution, read, statements, at, order)
  }
}

proof fn start_is_satisfied(
  solution: ExactSolution,
  read: Model,
  statements: [Statement],
  at: Int,
  order: Int,
) {
  require read.follows(statements), comes_from(solution, read, order), 0 <= at < statements.size
  require statements[at].meaning is :start(_, _, _)
  claim solution.satisfies(statements, at, order)

  (names, start) = (solution.names, read.start.map(value => some(value)))
  prove model.has_start(statements, at, names, read.start_time, start)
  unfold model.has_start(statements, at, names, read.start_time, start)
  if statements[at].meaning is :start(name, time, value) {
    polynomial.term_of_constant(solution.start_time, 0)
    prove every position, number in read.start {
      if names[position] == name
          and model.is_value_at(:number(number), value, statements, at, names) {
        solution.satisfies(statements, at, order)
      }
    } by {
      unfold model.is_value_at(:number(number), value, statements, at, names)
      polynomial.term_of_constant(number.value(), 0)
    }
  }
}

proof fn equation_is_satisfied(
  solution: ExactSolution,
  read: Model,
  statements: [Statement],
  at: Int,
  order: Int,
) {
  require read.follows(statements),
    comes_from(solution, read, order),
    0 <= at < statements.size,
    order >= 0
  require statements[at].meaning is :equation(_, _, _)
  claim solution.satisfies(statements, at, order)

  (names, rates, first) = (solution.names, read.routine.rates(), variable_count(statements, at))
  inputs = solution.inputs()
  prove model.has_rates(statements, at, names, rates) and meaning.is_declared(statements, at, names)
  unfold model.has_rates(statements, at, names, rates)
  if statements[at].meaning is :equation(name, primes, value) {
    prove every lower in 0..primes - 1 {
      is_rate_of(solution.series[first + lower], solution.series[first + lower + 1], order)
    } by {
      prove order == 0 or rates[first + lower].value(inputs) == solution.series[first + lower + 1]
    }
  }
}
