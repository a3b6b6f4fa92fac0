// Why a model's routine computes what its statements say.
part of model

spec fn computes_chain(
  made: Formula,
  first: Expression,
  links: [syntax.Link],
  count: Int,
  builder: Builder,
  names: Names,
) -> Bool {
  every scope: Scope {
    if describes(scope, builder, names)
        and value_after(value_of(first, scope), links, count, scope) is some(value) {
      gives(made, scope.inputs, value)
    }
  }
}

proof fn scopes_stay(before: Builder, after: Builder, names: Names) {
  require all_held(before, names), after.routine.keeps_formulas_of(before.routine)
  claim every scope: Scope {
    describes(scope, after, names) == describes(scope, before, names)
  } by {
    unfold describes(scope, after, names)
    unfold describes(scope, before, names)
  }
}

proof fn negation_is_computed(
  made: Formula,
  operand: Formula,
  inner: Expression,
  builder: Builder,
  names: Names,
) {
  require computes(operand, inner, builder, names), made.stands_for_signed(operand, true)
  require if operand is :number(_) { made is :number(_) }
  claim every scope: Scope {
    if describes(scope, builder, names) and value_of(inner, scope) is some(value) {
      gives(made, scope.inputs, value.negated())
    }
  } by {
    if value_of(inner, scope) is some(:number(number)) {
      polynomial.constant_scales(number, rational.whole(-1))
    }
  }
}

proof fn link_is_computed(
  made: Formula,
  left: Formula,
  right: Formula,
  first: Expression,
  links: [syntax.Link],
  at: Int,
  builder: Builder,
  names: Names,
) {
  require 0 <= at < links.size, computes_chain(left, first, links, at, builder, names)
  require computes(right, links[at].operand, builder, names)
  require is_combination(made, left, links[at].operator, right)
  claim computes_chain(made, first, links, at + 1, builder, names)

  prove every scope: Scope {
    if describes(scope, builder, names)
        and value_after(value_of(first, scope), links, at + 1, scope) is some(value) {
      gives(made, scope.inputs, value)
    }
  } by {
    if value_after(value_of(first, scope), links, at, scope) is some(a)
        and value_of(links[at].operand, scope) is some(b) {
      prove Case { inputs: scope.inputs, left: a, right: b }.holds(
        made,
        left,
        links[at].operator,
        right,
      )
    }
  }
}

spec fn names_in(declared: [(Text, Int)]) -> [Text] { declared.map(((name, _)) => name) }

spec fn are_seen(variables: [Text], seen: Set<Text>) -> Bool {
  meaning.are_distinct(variables) and every name in variables { seen.has(name) }
}

proof fn stay_declared(statements: [Statement], done: Int, before: [Text], after: [Text]) {
  require before.is_prefix_of(after), every at in 0..done { is_declared(statements, at, before) }
  claim every at in 0..done { is_declared(statements, at, after) }
}

spec fn are_positions_of(variables: [Text], positions: Map<Text, Size>) -> Bool {
  (every at, name in variables { positions.get(name) == at })
    and every name, at in positions { variables.get(at) == name }
}

proof fn name_comes_first(
  statements: [Statement],
  at: Int,
  variables: [Text],
  positions: Map<Text, Size>,
) {
  require 0 <= at < statements.size,
    are_variables_of(statements, variables),
    are_positions_of(variables, positions)
  claim if statements[at].meaning is :equation(name, order, _) and order > 0 {
    positions.has(name) and positions[name] == variable_count(statements, at)
  }

  if statements[at].meaning is :equation(name, order, _) and order > 0 {
    prove variables[variable_count(statements, at) + 0] == name + repeated_byte('\'', 0)
  }
}

spec fn is_variable(term: Term?, at: Int) -> Bool {
  term is some(:scaled(factor, series)) and factor.equals(rational.whole(1)) and series == at
}

proof fn variable_is_itself(routine: Routine, term: Term, at: Int) {
  require is_variable(term, at), at < routine.variables.size
  claim routine.formula(term).stands_for(:variable(at)) and not routine.formula(term).is_rounded()

  prove every inputs: Inputs {
    inputs.variable(at).scaled(rational.whole(1)) == inputs.variable(at)
  }
}

// Says that the names have the values that the statement at `count` sees.
spec fn describes_at(
  statements: [Statement],
  count: Int,
  variables: [Text],
  builder: Builder,
  names: Names,
) -> Bool {
  opaque

  every inputs: Inputs {
    describes(scope_at(statements, count, variables, inputs), builder, names)
  }
}

proof fn first_scope_is_described(
  statements: [Statement],
  variables: [Text],
  builder: Builder,
  names: Names,
) {
  require variables.size == builder.routine.variables.size
  require names.get("t") is some(time) and builder.formula(time).stands_for(:time)
  require every at, name in variables { is_variable(names.get(name), at) }
  claim describes_at(statements, 0, variables, builder, names)

  prove every at, name in variables { builder.formula(names[name]).stands_for(:variable(at)) } by {
    variable_is_itself(builder.routine, names[name], at)
  }

  prove every inputs: Inputs {
    describes(meaning.first_scope(variables, inputs), builder, names)
  }
}

// A statement, and the builder as it was just before it.
spec data Place { statements: List<Statement>, at: Int, variables: List<Text>, builder: Builder }

proof fn value_is_found(
  term: Term,
  expression: Expression,
  place: Place,
  after: Builder,
  names: Names,
) {
  spec (statements, at, variables) = (place.statements, place.at, place.variables)
  spec (before, made) = (place.builder, after.formula(term))

  require all_held(before, names), after.routine.keeps_formulas_of(before.routine)
  require describes_at(statements, at, variables, before, names),
    computes(made, expression, after, names)

  claim is_value_at(made, expression, statements, at, variables)

  scopes_stay(before, after, names)
}

// Only a definition changes the names, and only by adding its own.
proof fn names_stay(
  statements: [Statement],
  at: Int,
  variables: [Text],
  before: Builder,
  after: Builder,
  known: Names,
  names: Names,
) {
  require 0 <= at < statements.size, describes_at(statements, at, variables, before, known)
  require all_held(before, known), after.routine.keeps_formulas_of(before.routine)
  require every name, term in known { names.get(name) == term }
  require if statements[at].meaning is :definition(name, value) {
    names.get(name) is some(term)
      and is_value_at(after.formula(term), value, statements, at, variables)
  }

  claim describes_at(statements, at + 1, variables, after, names)

  scopes_stay(before, after, known)
  unfold describes_at(statements, at, variables, before, known)
}

spec fn has_rates_before(
  statements: [Statement],
  count: Int,
  variables: [Text],
  rates: [Formula],
) -> Bool {
  every at in 0..count { has_rates(statements, at, variables, rates) }
}

spec fn sets_rates(before: Routine, after: Routine, first: Int, order: Int, rate: Term) -> Bool {
  last = first + order - 1
  0 <= first <= last < after.variables.size
    and after.operations == before.operations
    and after.names() == before.names()
    and after.variables[last].rate == rate
    and (every at in first..last { is_variable(after.variables[at].rate, at + 1) })
    and every at in 0..first { after.variables[at].rate == before.variables[at].rate }
}

proof fn rates_are_set(
  statements: [Statement],
  at: Int,
  variables: [Text],
  before: Routine,
  after: Routine,
  rate: Term,
) {
  require 0 <= at < statements.size
  require statements[at].meaning is :equation(_, order, value)
    and sets_rates(before, after, variable_count(statements, at), order, rate)
    and is_value_at(before.formula(rate), value, statements, at, variables)
  claim has_rates(statements, at, variables, after.rates())

  (first, end) = (variable_count(statements, at), variable_count(statements, at + 1))
  prove every position in first..end - 1 {
    after.rates()[position].stands_for(:variable(position + 1))
  } by {
    variable_is_itself(after, after.variables[position].rate, position + 1)
  }
}

// A statement leaves alone the rates that earlier ones gave.
proof fn rates_stay(
  statements: [Statement],
  done: Int,
  variables: [Text],
  before: Routine,
  after: Routine,
) {
  require 0 <= done < statements.size, has_rates_before(statements, done, variables, before.rates())
  require after.keeps_formulas_of(before), after.variables.size == before.variables.size
  require every at, variable in before.variables {
    at >= variable_count(statements, done) or after.variables[at].rate == variable.rate
  }

  require statements[done].meaning is not :equation(_, _, _)
    or has_rates(statements, done, variables, after.rates())
  claim has_rates_before(statements, done + 1, variables, after.rates())

  prove every at, rate in before.rates() {
    at >= variable_count(statements, done) or after.rates()[at] == rate
  }
}

spec fn Endpoints.follows(self, statements: [Statement], count: Int, variables: [Text]) -> Bool {
  @start.size == variables.size
    and every at in 0..count { has_start(statements, at, variables, @start_time, @start) }
}

proof fn start_is_set(
  statements: [Statement],
  at: Int,
  variables: [Text],
  endpoints: Endpoints,
  position: Int,
) {
  require 0 <= at < statements.size, 0 <= position < endpoints.start.size
  require statements[at].meaning is :start(name, time, value)
    and variables.get(position) == name
    and endpoints.start_time is some(when)
    and is_value_at(:number(when), time, statements, at, variables)
    and endpoints.start[position] is some(number)
    and is_value_at(:number(number), value, statements, at, variables)
  claim has_start(statements, at, variables, endpoints.start_time, endpoints.start)
}

// A statement leaves alone the start that earlier ones gave.
proof fn starts_stay(
  statements: [Statement],
  done: Int,
  variables: [Text],
  before: Endpoints,
  after: Endpoints,
) {
  require 0 <= done < statements.size, before.follows(statements, done, variables)
  require after.start.size == before.start.size
  require before.start_time is none or after.start_time == before.start_time
  require every at, given in before.start { given is none or after.start[at] == given }
  require statements[done].meaning is not :start(_, _, _)
    or has_start(statements, done, variables, after.start_time, after.start)
  claim after.follows(statements, done + 1, variables)
}

proof fn constants_stay(statements: [Statement], count: Int, later: Int) {
  require 0 <= count <= later <= statements.size
  decreases later
  claim every name: Text {
    if constants_after(statements, count).has(name) { constants_after(statements, later).has(name) }
  }

  if count < later { constants_stay(statements, count, later - 1) }
}
