// Turns the text of a model into its routine and its sample flight.
part proofs/model

import math
import ./algebra { Builder }
import ./constant { Constant, Undefined }
import ./formula { Formula, Inputs }
import ./meaning {
  Scope, value_after, value_of, constants_after, is_constant, is_linear, starts_constant,
  starts_linear,
}
import ./polynomial
import ./quantity { Case, Quantity, gives, is_combination }
import ./rational
import ./routine { Routine, Term }
import ./scalar { Scalar }
import ./syntax { Expression, Function, Statement }

pub data Model {
  routine: Routine,
  start_time: Constant,
  start: List<Constant>,  // Each variable's value at the start time.
  end_time: Constant?,
} where start.size == routine.variables.size

// Returns the start time and state as floats or as fractions.
pub fn Model.start_as<T: Scalar>(self) -> (T, List<T>) {
  (T.of_constant(@start_time), @start.map(value => T.of_constant(value))) catch obstacle {
    fail Mistake { line: none, message: "in the start values, {obstacle.message}" }
  }
}

// Something that's wrong with a model. It has no line if it's about the whole model.
pub data Mistake { line: Int?, message: Text }

Mistake is Shown {
  fn text(self) -> Text {
    if @line is some(line) { "line {line}: {@message}" } else { @message }
  }
}

// What each name stands for.
type Names = Map<Text, Term>

const built_in_names = ["t", "pi", "until"]

pub fn read(text: Str) -> Model { from_statements(syntax.parse(text)) }

pub fn from_statements(statements: [Statement]) -> Model {
  // Linear equations with constant coefficients need no series multiplication at all.
  claim if succeeds and starts_linear(statements, statements.size) {
    result.routine.convolution_count() == 0
  }

  declared = declared_variables(statements)
  var builder = Builder { routine: Routine(declared), line: 1 }, names = built_in_constants()
  names["t"] = builder.time()

  var positions = Map<Text, Size>()
  for at, (name, _) in declared {
    invariant names.get("pi") is some(:constant(_))

    names[name] = :scaled(Constant.from_int(1), at)
    positions[name] = at
  }

  var flight = Flight { start: List.filled(declared.size, none) }
  for done, statement in statements {
    invariant all_held(builder, names) and builder.routine.variables.size == declared.size
    invariant are_constants(constants_after(statements, done), names)
    invariant if starts_linear(statements, done) { builder.routine.convolution_count() == 0 }

    builder.line = statement.line
    match statement.meaning {
      :definition(name, value) => {
        check_is_free(name, statement.line)
        if names.has(name) { fail mistake(statement.line, "{name} is already defined") }
        names[name] = evaluate(edit builder, names, value)
      }
      :equation(name, order, value) => {
        rate = evaluate(edit builder, names, value)
        set_rates(edit builder.routine, positions[name], order, rate)
      }
      :start(name, time, value) => {
        at = positions.get(name)
          else fail mistake(statement.line, "no equation needs a start value for {name}")
        if flight.start[at] is not none {
          fail mistake(statement.line, "{name} already has a start value")
        }

        flight.start_at(evaluate_constant(edit builder, names, time), statement.line)
        flight.start[at] = evaluate_constant(edit builder, names, value)
      }
      :until(time) => {
        if flight.end_time is not none {
          fail mistake(statement.line, "there's already an `until`")
        }

        flight.end_time = evaluate_constant(edit builder, names, time)
      }
    }
  }

  start = flight.start_values(declared)
  start_time = flight.start_time else panic("every start value has a time")
  Model { routine: builder.routine.without_unused(), start_time, start, end_time: flight.end_time }
}

// Reads a constant that stands alone, such as "2 * pi".
pub fn read_constant(text: Str) -> Constant {
  var builder = Builder { routine: Routine([]), line: 1 }
  evaluate_constant(edit builder, built_in_constants(), syntax.parse_expression(text))
}

fn built_in_constants() -> Names {
  var names = Names()
  names["pi"] = :constant(Constant.rounded(math.pi) catch _ { panic("pi is finite") })
  names
}

fn mistake(line: Int, take message: Text) -> Mistake { Mistake { line, message } }

// What the model has said so far about its sample flight.
data Flight { start: List<Constant?>, start_time: Constant? = none, end_time: Constant? = none }

fn Flight.start_at(edit self, take time: Constant, line: Int) {
  if @start_time is some(earlier) and earlier != time {
    fail mistake(line, "every start value has to be for the same time")
  }

  @start_time = time
}

fn Flight.start_values(self, declared: [(Text, Int)]) -> List<Constant> {
  var values = List<Constant>()
  for at, (name, line) in declared {
    values.push(
      @start[at] else fail mistake(line, "{name} needs a start value, as in {name}(0) = 1")
    )
  }

  values
}

// Returns each variable's name and line. An equation for x'' declares both x and x'.
fn declared_variables(statements: [Statement]) -> List<(Text, Int)> {
  claim if succeeds {
    every (name, _) in result { name != "pi" }
  }

  var declared = List<(Text, Int)>(), seen = Set<Text>()
  for statement in statements {
    :equation(name, order, _) = statement.meaning else continue
    for primes in 0..order {
      variable = name + "'".repeat(primes)
      check_is_free(variable, statement.line)
      if seen.has(variable) {
        fail mistake(statement.line, "{variable} already has an equation")
      }

      seen.add(variable)
      declared.push((variable, statement.line))
    }
  }

  if declared.is_empty() {
    fail Mistake { line: none, message: "there's no equation, such as x' = -x" }
  }

  declared
}

fn check_is_free(name: Str, line: Int) {
  if built_in_names.has(name) or Function.from_name(name) is not none {
    fail mistake(line, "{name} is built in, so choose another name")
  }
}

// Makes each of an equation's variables the rate of the one before it, and gives the last `rate`.
fn set_rates(edit routine: Routine, first: Size, order: Size, rate: Term) {
  require order >= 1, first + order <= routine.variables.size
  proved require rate.is_within(routine.operations.size)

  last = first + order - 1
  routine.set_rate(last, rate)
  for at in first..last { routine.set_rate(at, :scaled(Constant.from_int(1), at + 1)) }
}

fn evaluate_constant(edit builder: Builder, names: Names, expression: Expression) -> Constant {
  proved require all_held(builder, names)

  :constant(value) = evaluate(edit builder, names, expression)
    else fail mistake(builder.line, "this has to be a constant")
  value
}

fn evaluate(edit builder: Builder, names: Names, expression: Expression) -> Term {
  proved require all_held(builder, names)

  lower(edit builder, names, expression) catch e {
    fail mistake(builder.line, match e {
      Undefined(reason) => reason.message
      UnknownName(unknown) => "{unknown.name} isn't a variable, and isn't defined above this line"
    })
  }
}

data UnknownName { name: Text }

// Adds the operations that an expression needs, and returns its value.
fn lower(edit builder: Builder, names: Names, expression: Expression) -> Term {
  proved require all_held(builder, names)
  claim if succeeds { builder.holds(result) and builder.grew_from(old builder) }

  // Breaking a polynomial expression into operations keeps its meaning.
  claim if succeeds {
    computes(builder.formula(result), expression, builder, names)
  }

  // However a constant is written, it's recognized, so `combine` won't convolve with it.
  claim every constants: SpecSet<Text> {
    if succeeds and are_constants(constants, names) {
      (if is_constant(expression, constants) { result is :constant(_) })
        and if is_linear(expression, constants) {
          builder.routine.convolution_count() == (old builder).routine.convolution_count()
        }
    }
  }

  spec start = builder
  match expression {
    :number(value) => :constant(value)
    :name(name) => names.get(name) else fail UnknownName { name }
    :negation(inner) => {
      operand = lower(edit builder, names, inner)
      negation = algebra.negated(operand)
      proof algebra.negation_is_true(builder, operand)
      proof negation_is_computed(
        builder.formula(negation),
        builder.formula(operand),
        inner,
        builder,
        names,
      )
      negation
    }
    :call(function, inner) => {
      argument = lower(edit builder, names, inner)
      builder.call(function, argument)
    }
    :chain(first, links) => {
      var value = lower(edit builder, names, first)
      for at, link in links {
        invariant builder.holds(value) and builder.grew_from(start)
        invariant computes_chain(builder.formula(value), first, links, at, builder, names)
        invariant every constants: SpecSet<Text> {
          if are_constants(constants, names) and starts_constant(first, links, at, constants) {
            value is :constant(_)
          }
        }

        invariant every constants: SpecSet<Text> {
          if are_constants(constants, names) and is_linear(expression, constants) {
            builder.routine.convolution_count() == (old builder).routine.convolution_count()
          }
        }

        spec (before, left) = (builder, builder.formula(value))
        operand = lower(edit builder, names, link.operand)
        spec (middle, right) = (builder, builder.formula(operand))
        value = builder.combine(value, link.operator, operand)
        proof {
          scopes_stay(before, builder, names)
          scopes_stay(middle, builder, names)
          link_is_computed(builder.formula(value), left, right, first, links, at, builder, names)
        }
      }

      value
    }
  }
}

spec fn all_held(builder: Builder, names: Names) -> Bool {
  every _, term in names { builder.holds(term) }
}

spec fn are_constants(constants: SpecSet<Text>, names: Names) -> Bool {
  every name: Text {
    if constants.has(name) { names.get(name) is some(:constant(_)) }
  }
}

// Says that the term for each of a scope's names has that name's value.
spec fn describes(scope: Scope, builder: Builder, names: Names) -> Bool {
  opaque

  every binding in scope.bindings {
    names.get(binding.name) is some(term)
      and gives(builder.formula(term), scope.inputs, binding.value)
  }
}

spec fn computes(made: Formula, expression: Expression, builder: Builder, names: Names) -> Bool {
  every scope: Scope {
    if describes(scope, builder, names) and value_of(expression, scope) is some(value) {
      gives(made, scope.inputs, value)
    }
  }
}
