// Turns the text of a model into its routine, its events and its sample flight.
part proofs/model

import math
import ./algebra { Builder }
import ./constant { Constant, Undefined }
import ./event { Event, Events }
import ./formula { Formula, Inputs }
import ./meaning {
  Scope, are_variables_of, is_declared, scope_at, variable_count, value_after, value_of,
  constants_after, is_constant, is_linear, starts_constant, starts_linear, has_linear_events,
}
import ./polynomial
import ./quantity { Case, Quantity, gives, is_combination }
import ./rational
import ./routine { Routine, Term }
import ./scalar { Scalar }
import ./syntax { Assignment, Expression, Function, Statement }

pub data Model {
  routine: Routine,  // This has only what the equations need.
  start_time: Constant,
  start: List<Constant>,  // Each variable's value at the start time.
  end_time: Constant?,
  events: Events?,
} where start.size == routine.variables.size

// Says that the variables, their rates and their start are the ones that the statements give.
pub spec fn Model.follows(self, statements: [Statement]) -> Bool {
  variables = @routine.names()
  are_variables_of(statements, variables) and every at in 0..statements.size {
    has_rates(statements, at, variables, @routine.rates())
      and has_start(statements, at, variables, @start_time, @start.map(value => some(value)))
  }
}

pub spec fn has_rates(
  statements: [Statement],
  at: Int,
  variables: [Text],
  rates: [Formula],
) -> Bool {
  opaque

  some(:equation(_, order, value)) = statements.get(at)?.meaning else return true
  (first, last) = (variable_count(statements, at), variable_count(statements, at) + order - 1)
  0 < order
    and last < rates.size
    and (every position in first..last { rates[position].stands_for(:variable(position + 1)) })
    and is_value_at(rates[last], value, statements, at, variables)
}

pub spec fn has_start(
  statements: [Statement],
  at: Int,
  variables: [Text],
  start_time: Constant?,
  start: [Constant?],
) -> Bool {
  opaque

  some(:start(name, time, value)) = statements.get(at)?.meaning else return true
  start_time is some(when)
    and is_value_at(:number(when), time, statements, at, variables)
    and any position, given in start {
      variables.get(position) == name
        and given is some(number)
        and is_value_at(:number(number), value, statements, at, variables)
    }
}

// Says that a formula has the value of an expression in the statement at `at`, for any inputs.
pub spec fn is_value_at(
  made: Formula,
  expression: Expression,
  statements: [Statement],
  at: Int,
  variables: [Text],
) -> Bool {
  opaque

  every inputs: Inputs {
    if value_of(expression, scope_at(statements, at, variables, inputs)) is some(value) {
      gives(made, inputs, value)
    }
  }
}

// Returns the start time and state as floats or as fractions.
pub fn Model.start_as<T: Scalar>(self) -> (T, List<T>) {
  claim if succeeds { result.1.size == @start.size }
  claim if T.is_exact() and succeeds {
    @start_time.equals(result.0.exact_value())
      and every at, value in @start { value.equals(result.1[at].exact_value()) }
  }

  (T.of_constant(@start_time), @start.map(value => T.of_constant(value))) catch kind {
    fail Mistake { line: none, message: "in the start values, {kind.message}" }
  }
}

// Something that's wrong with a model. It has no line if it's about the whole model.
pub data Mistake { line: Int?, message: Text }

Mistake is Shown {
  fn text(self) -> Text {
    if @line is some(line) { "line {line}: {@message}" } else { @message }
  }
}

// What each name stands for.
type Names = Map<Text, Term>

const built_in_names = ["t", "pi", "until"]

pub fn read(text: Str) -> Model { from_statements(syntax.parse(text)) }

pub fn from_statements(statements: [Statement]) -> Model {
  claim if succeeds { result.follows(statements) }

  // Linear equations with constant coefficients need no series multiplication at all.
  claim if succeeds and starts_linear(statements, statements.size) {
    result.routine.convolution_count() == 0
  }

  // Nor do their events, if those are linear too.
  claim if succeeds
      and starts_linear(statements, statements.size)
      and has_linear_events(statements, statements.size)
      and result.events is some(events) {
    events.with_equations.routine.convolution_count() == 0
      and events.conditions.routine.convolution_count() == 0
  }

  claim if succeeds and result.events is some(events) {
    events.are_printed_as_flown(result.routine)
  }

  declared = declared_variables(statements)
  spec variables = names_in(declared)
  var builder = Builder { routine: Routine(declared), line: 1 }, names = built_in_constants()
  names["t"] = builder.time()
  spec time_term = names["t"]

  var positions = Map<Text, Size>()
  for at, (name, _) in declared {
    invariant names.get("pi") is some(:constant(_))
      and names.get("t") == time_term
      and all_held(builder, names)
    invariant every done in 0..at {
      is_variable(names.get(variables[done]), done) and positions.get(variables[done]) == done
    }

    invariant every known, position in positions { position < at and variables[position] == known }

    names[name] = :scaled(Constant.from_int(1), at)
    positions[name] = at
  }

  prove are_positions_of(variables, positions)
  proof first_scope_is_described(statements, variables, builder, names)
  first_names = names
  var endpoints = Endpoints { start: List.filled(declared.size, none) }
  for done, statement in statements {
    invariant all_held(builder, names) and builder.routine.names() == variables
    invariant are_constants(constants_after(statements, done), names)
    invariant describes_at(statements, done, variables, builder, names)
    invariant has_rates_before(statements, done, variables, builder.routine.rates())
    invariant endpoints.follows(statements, done, variables)
    invariant if starts_linear(statements, done) { builder.routine.convolution_count() == 0 }

    spec (before, known, planned) = (builder, names, endpoints)
    spec place = Place { statements, at: done, variables, builder }
    builder.line = statement.line
    match statement.meaning {
      :definition(name, value) => {
        check_is_free(name, statement.line)
        if names.has(name) { fail mistake(statement.line, "{name} is already defined") }
        term = evaluate(edit builder, names, value)
        proof value_is_found(term, value, place, builder, names)
        names[name] = term
      }
      :equation(name, order, value) => {
        rate = evaluate(edit builder, names, value)
        spec evaluated = builder
        proof value_is_found(rate, value, place, builder, names)
        proof name_comes_first(statements, done, variables, positions)
        set_rates(edit builder.routine, positions[name], order, rate)
        proof rates_are_set(statements, done, variables, evaluated.routine, builder.routine, rate)
      }
      :start(name, time, value) => {
        at = positions.get(name)
          else fail mistake(statement.line, "no equation needs a start value for {name}")
        if endpoints.start[at] is not none {
          fail mistake(statement.line, "{name} already has a start value")
        }

        when = evaluate_constant(edit builder, names, time)
        proof value_is_found(:constant(when), time, place, builder, names)
        endpoints.start_at(when, statement.line)
        number = evaluate_constant(edit builder, names, value)
        proof value_is_found(:constant(number), value, place, builder, names)
        endpoints.start[at] = number
        proof start_is_set(statements, done, variables, endpoints, at)
      }
      :until(time) => {
        if endpoints.end_time is not none {
          fail mistake(statement.line, "there's already an `until`")
        }

        endpoints.end_time = evaluate_constant(edit builder, names, time)
      }
      :event(_, _, _, _) => {}
    }

    proof {
      names_stay(statements, done, variables, before, builder, known, names)
      rates_stay(statements, done, variables, before.routine, builder.routine)
      starts_stay(statements, done, variables, planned, endpoints)
    }
  }

  start = endpoints.start_values(declared)
  start_time = endpoints.start_time else panic("every start value has a time")
  routine = builder.routine.without_unused().routine
  prove routine.names() == variables and routine.rates() == builder.routine.rates()
  prove start.map(value => some(value)) == endpoints.start
  events = read_events(builder, statements, copy first_names, names, positions)
  Model { routine, start_time, start, end_time: endpoints.end_time, events }
}

// Events are read after everything else. Otherwise they could change the order of the equations'
// operations, and with it their rounding. `names` grows into `last_names`, a definition at a time.
fn read_events(
  take builder: Builder,
  statements: [Statement],
  take names: Names,
  last_names: Names,
  positions: Map<Text, Size>,
) -> Events? {
  proved require all_held(builder, names) and all_held(builder, last_names)
  proved require are_constants(constants_after(statements, 0), names)
  proved require are_constants(constants_after(statements, statements.size), last_names)
  claim if succeeds and result is some(events) { events.are_printed_as_flown(old builder.routine) }
  claim if succeeds and has_linear_events(statements, statements.size) and result is some(events) {
    events.with_equations.routine.convolution_count() <= (old builder).routine.convolution_count()
      and events.conditions.routine.convolution_count() <= (old builder).routine.convolution_count()
  }

  var list = List<Event>(), differences = List<Term>(), seen = Set<Text>()
  for done, statement in statements {
    invariant all_held(builder, names) and builder.grew_from(old builder)
    invariant are_constants(constants_after(statements, done), names)
    invariant if has_linear_events(statements, done) {
      builder.routine.convolution_count() == (old builder).routine.convolution_count()
    }

    proof constants_stay(statements, done + 1, statements.size)
    if statement.meaning is :definition(name, _) { names[name] = last_names[name] }
    :event(name, difference, direction, written) = statement.meaning else continue
    if seen.has(name) {
      fail mistake(statement.line, "there's already an event called {name}")
    }

    seen.add(name)

    builder.line = statement.line
    differences.push(evaluate(edit builder, names, difference))
    action: event.Action = match written {
      :report => :report
      :stop => :stop
      :set(assignments) => read_assignments(edit builder, names, positions, assignments)
    }

    list.push(Event { name, line: statement.line, direction, action })
  }

  if list.is_empty() { return none }
  Events {
    list,
    with_equations: builder.routine.without_unused(differences),
    conditions: builder.routine.excerpt(differences),
  }
}

fn read_assignments(
  edit builder: Builder,
  names: Names,
  positions: Map<Text, Size>,
  assignments: [Assignment],
) -> event.Action {
  proved require all_held(builder, names)
  claim if succeeds { builder.grew_from(old builder) }
  claim every constants: SpecSet<Text> {
    if succeeds
        and are_constants(constants, names)
        and (every assignment in assignments { is_linear(assignment.value, constants) }) {
      builder.routine.convolution_count() == (old builder).routine.convolution_count()
    }
  }

  var variables = List<Size>(), values = List<Term>()
  for assignment in assignments {
    name = assignment.name
    at = positions.get(name)
      else fail mistake(builder.line, "{name} isn't a variable, so it can't be set")
    if variables.has(at) { fail mistake(builder.line, "this event sets {name} twice") }
    variables.push(at)
    values.push(evaluate(edit builder, names, assignment.value))
  }

  :set(variables, builder.routine.excerpt(values))
}

// Reads a constant that stands alone, such as "2 * pi".
pub fn read_constant(text: Str) -> Constant {
  var builder = Builder { routine: Routine([]), line: 1 }
  evaluate_constant(edit builder, built_in_constants(), syntax.parse_expression(text))
}

fn built_in_constants() -> Names {
  var names = Names()
  names["pi"] = :constant(Constant.rounded(math.pi) catch _ { panic("pi is finite") })
  names
}

fn mistake(line: Int, take message: Text) -> Mistake { Mistake { line, message } }

// What the model has said so far about where its sample flight starts and ends.
data Endpoints { start: List<Constant?>, start_time: Constant? = none, end_time: Constant? = none }

fn Endpoints.start_at(edit self, take time: Constant, line: Int) {
  if @start_time is some(earlier) and earlier != time {
    fail mistake(line, "every start value has to be for the same time")
  }

  @start_time = time
}

fn Endpoints.start_values(self, declared: [(Text, Int)]) -> List<Constant> {
  claim if succeeds {
    result.size == declared.size
      and every at, value in result { @start.get(at) == some(some(value)) }
  }

  var values = List<Constant>()
  for at, (name, line) in declared {
    values.push(
      @start[at] else fail mistake(line, "{name} needs a start value, as in {name}(0) = 1")
    )
  }

  values
}

// Returns each variable's name and line. An equation for x'' declares both x and x'.
fn declared_variables(statements: [Statement]) -> List<(Text, Int)> {
  claim if succeeds {
    every (name, _) in result { name != "pi" and name != "t" }
  }

  claim if succeeds { are_variables_of(statements, names_in(result)) }

  var declared = List<(Text, Int)>(), seen = Set<Text>()
  for done, statement in statements {
    invariant declared.size == variable_count(statements, done)
      and are_seen(names_in(declared), seen)
    invariant every at in 0..done { is_declared(statements, at, names_in(declared)) }

    :equation(name, order, _) = statement.meaning else continue
    spec before = names_in(declared)
    for primes in 0..order {
      invariant declared.size == before.size + primes and are_seen(names_in(declared), seen)
      invariant before.is_prefix_of(names_in(declared))
      invariant every each in 0..primes {
        declared[before.size + each].0 == name + repeated_byte('\'', each)
      }

      variable = syntax.primed(name, primes)
      check_is_free(variable, statement.line)
      if seen.has(variable) {
        fail mistake(statement.line, "{variable} already has an equation")
      }

      seen.add(variable)
      declared.push((variable, statement.line))
    }

    proof stay_declared(statements, done, before, names_in(declared))
  }

  if declared.is_empty() {
    fail Mistake { line: none, message: "there's no equation, such as x' = -x" }
  }

  declared
}

fn check_is_free(name: Str, line: Int) {
  if built_in_names.has(name) or Function.from_name(name) is not none {
    fail mistake(line, "{name} is built in, so choose another name")
  }
}

// Makes each of an equation's variables the rate of the one before it, and gives the last `rate`.
fn set_rates(edit routine: Routine, first: Size, order: Size, rate: Term) {
  require order >= 1, first + order <= routine.variables.size
  proved require rate.is_within(routine.operations.size)
  claim sets_rates(old routine, routine, first, order, rate)
  claim routine.convolution_count() == (old routine).convolution_count()

  last = first + order - 1
  routine.set_rate(last, rate)
  for at in first..last { routine.set_rate(at, :scaled(Constant.from_int(1), at + 1)) }
}

fn evaluate_constant(edit builder: Builder, names: Names, expression: Expression) -> Constant {
  proved require all_held(builder, names)

  :constant(value) = evaluate(edit builder, names, expression)
    else fail mistake(builder.line, "this has to be a constant")
  value
}

fn evaluate(edit builder: Builder, names: Names, expression: Expression) -> Term {
  proved require all_held(builder, names)

  lower(edit builder, names, expression) catch e {
    fail mistake(builder.line, match e {
      Undefined(reason) => reason.message
      UnknownName(unknown) => "{unknown.name} isn't a variable, and isn't defined above this line"
    })
  }
}

data UnknownName { name: Text }

// Adds the operations that an expression needs, and returns its value.
fn lower(edit builder: Builder, names: Names, expression: Expression) -> Term {
  proved require all_held(builder, names)
  claim if succeeds { builder.holds(result) and builder.grew_from(old builder) }

  // Breaking a polynomial expression into operations keeps its meaning.
  claim if succeeds {
    computes(builder.formula(result), expression, builder, names)
  }

  // However a constant is written, it's recognized, so `combine` won't convolve with it.
  claim every constants: SpecSet<Text> {
    if succeeds and are_constants(constants, names) {
      (if is_constant(expression, constants) { result is :constant(_) })
        and if is_linear(expression, constants) {
          builder.routine.convolution_count() == (old builder).routine.convolution_count()
        }
    }
  }

  match expression {
    :number(value) => :constant(value)
    :name(name) => names.get(name) else fail UnknownName { name }
    :negation(inner) => {
      operand = lower(edit builder, names, inner)
      negation = algebra.negated(operand)
      proof algebra.negation_is_true(builder, operand)
      proof negation_is_computed(
        builder.formula(negation),
        builder.formula(operand),
        inner,
        builder,
        names,
      )
      negation
    }
    :call(function, inner) => {
      argument = lower(edit builder, names, inner)
      builder.call(function, argument)
    }
    :chain(first, links) => {
      var value = lower(edit builder, names, first)
      for at, link in links {
        // The value so far is that of the chain up to this link.
        invariant computes_chain(builder.formula(value), first, links, at, builder, names)

        spec (before, left) = (builder, builder.formula(value))
        operand = lower(edit builder, names, link.operand)
        spec (middle, right) = (builder, builder.formula(operand))
        value = builder.combine(value, link.operator, operand)
        proof {
          scopes_stay(before, builder, names)
          scopes_stay(middle, builder, names)
          link_is_computed(builder.formula(value), left, right, first, links, at, builder, names)
        }
      }

      value
    }
  }
}

spec fn all_held(builder: Builder, names: Names) -> Bool {
  every _, term in names { builder.holds(term) }
}

spec fn are_constants(constants: SpecSet<Text>, names: Names) -> Bool {
  every name: Text {
    if constants.has(name) { names.get(name) is some(:constant(_)) }
  }
}

// Says that the term for each of a scope's names has that name's value.
spec fn describes(scope: Scope, builder: Builder, names: Names) -> Bool {
  opaque

  every binding in scope.bindings {
    names.get(binding.name) is some(term)
      and gives(builder.formula(term), scope.inputs, binding.value)
  }
}

spec fn computes(made: Formula, expression: Expression, builder: Builder, names: Names) -> Bool {
  every scope: Scope {
    if describes(scope, builder, names) and value_of(expression, scope) is some(value) {
      gives(made, scope.inputs, value)
    }
  }
}
