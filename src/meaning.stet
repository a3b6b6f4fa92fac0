// What a model says, for claims. This goes by its statements alone, and knows nothing of routines.
import ./algebra
import ./formula { Inputs }
import ./quantity { Quantity }
import ./syntax { Expression, Link, Statement }

// Says whether an expression mentions only numbers and the names of constants.
pub spec fn is_constant(expression: Expression, constants: SpecSet<Text>) -> Bool {
  match expression {
    :number(_) => true
    :name(name) => constants.has(name)
    :negation(inner) | :call(_, inner) => is_constant(inner, constants)
    :chain(first, links) => {
      is_constant(first, constants) and every link in links { is_constant(link.operand, constants) }
    }
  }
}

// Says whether a chain is constant as far as its first `count` links.
pub spec fn starts_constant(
  first: Expression,
  links: [Link],
  count: Int,
  constants: SpecSet<Text>,
) -> Bool {
  is_constant(first, constants)
    and every at, link in links { at >= count or is_constant(link.operand, constants) }
}

pub spec fn is_linear(expression: Expression, constants: SpecSet<Text>) -> Bool {
  match expression {
    :number(_) | :name(_) => true
    :negation(inner) => is_linear(inner, constants)
    :call(_, inner) => is_linear(inner, constants) and is_constant(inner, constants)
    :chain(first, links) => is_linear(first, constants) and every at, link in links {
      is_linear(link.operand, constants)
        and algebra.is_linear(
          link.operator,
          starts_constant(first, links, at, constants),
          is_constant(link.operand, constants),
        )
    }
  }
}

// Returns the names that stand for constants after the first `count` statements.
pub spec fn constants_after(statements: [Statement], count: Int) -> SpecSet<Text> {
  decreases count

  last = statements.get(count - 1) else return SpecSet<Text>().with_key("pi")
  before = constants_after(statements, count - 1)
  if last.meaning is :definition(name, value) and is_constant(value, before) {
    before.with_key(name)
  } else {
    before
  }
}

// Says whether the first `count` statements are linear, with constant coefficients.
pub spec fn starts_linear(statements: [Statement], count: Int) -> Bool {
  every at, statement in statements {
    at >= count or is_linear_statement(statement, constants_after(statements, at))
  }
}

pub spec fn is_linear_statement(statement: Statement, constants: SpecSet<Text>) -> Bool {
  match statement.meaning {
    :definition(_, value) | :equation(_, _, value) | :until(value) => is_linear(value, constants)
    :start(_, time, value) => is_linear(time, constants) and is_linear(value, constants)
    :event(_, _, _, _) => true
  }
}

// Says whether the conditions and new values in the first `count` statements are linear too.
pub spec fn has_linear_events(statements: [Statement], count: Int) -> Bool {
  every at, statement in statements {
    at >= count or is_linear_event(statement, constants_after(statements, at))
  }
}

pub spec fn is_linear_event(statement: Statement, constants: SpecSet<Text>) -> Bool {
  :event(_, difference, _, action) = statement.meaning else return true
  is_linear(difference, constants)
    and if action is :set(assignments) {
      every assignment in assignments { is_linear(assignment.value, constants) }
    }
}

pub spec data Binding { name: Text, value: Quantity }

// The names that have a polynomial's value, when these inputs stand for the time and the variables.
pub spec data Scope { inputs: Inputs, bindings: List<Binding> }

pub spec fn Scope.get(self, name: Text) -> Quantity? {
  binding = try @bindings.first_where(each => each.name == name)
  binding.value
}

// Returns none unless the expression is a polynomial, and all of its numbers are fractions.
pub spec fn value_of(expression: Expression, scope: Scope) -> Quantity? {
  match expression {
    :number(number) => if number.is_exact() { :number(number.value()) } else { none }
    :name(name) => scope.get(name)
    :negation(inner) => (try value_of(inner, scope)).negated()
    :call(_, _) => none
    :chain(first, links) => value_after(value_of(first, scope), links, links.size, scope)
  }
}

// Returns the value of a chain as far as its first `count` links.
pub spec fn value_after(first: Quantity?, links: [Link], count: Int, scope: Scope) -> Quantity? {
  if not (0 < count <= links.size) { return first }
  link = links[count - 1]
  left = try value_after(first, links, count - 1, scope)
  left.combined(link.operator, try value_of(link.operand, scope))
}

// Says whether an expression is a polynomial in its plainest form, as in (x + 0.5*y)^3 / 7.
spec fn is_plain_polynomial(expression: Expression, scope: Scope) -> Bool {
  match expression {
    :number(number) => number.is_exact()
    :name(name) => any binding in scope.bindings { binding.name == name }
    :negation(inner) => is_plain_polynomial(inner, scope)
    :call(_, _) => false
    :chain(first, links) => is_plain_polynomial(first, scope) and every link in links {
      is_plain_polynomial(link.operand, scope) and is_plain_link(link)
    }
  }
}

spec fn is_plain_link(link: Link) -> Bool {
  match link.operator {
    :add | :subtract | :multiply => true
    :divide => link.operand is :number(number) and number.value().top != 0
    :raise =>
      link.operand is :number(number) and number.value().top >= 0 and number.value().bottom == 1
  }
}

// The claims say nothing of an expression that has no value, so this shows that polynomials have
// one.
pub proof fn polynomials_have_values(expression: Expression, scope: Scope) {
  claim if is_plain_polynomial(expression, scope) { value_of(expression, scope) is not none }

  if expression is :negation(inner) { polynomials_have_values(inner, scope) }
  if expression is :chain(first, links) and is_plain_polynomial(expression, scope) {
    polynomials_have_values(first, scope)
    prove every link in links { value_of(link.operand, scope) is not none } by {
      polynomials_have_values(link.operand, scope)
    }

    chains_have_values(value_of(first, scope), links, links.size, scope)
  }
}

proof fn chains_have_values(first: Quantity?, links: [Link], count: Int, scope: Scope) {
  require first is not none, 0 <= count <= links.size
  require every link in links {
    is_plain_link(link) and value_of(link.operand, scope) is not none
  }

  decreases count
  claim value_after(first, links, count, scope) is not none

  if count > 0 { chains_have_values(first, links, count - 1, scope) }
}

// Returns the scope that the statement at `count` sees, in a model with these variables.
pub spec fn scope_at(
  statements: [Statement],
  count: Int,
  variables: [Text],
  inputs: Inputs,
) -> Scope {
  decreases count
  claim result.inputs == inputs

  last = statements.get(count - 1) else return first_scope(variables, inputs)
  before = scope_at(statements, count - 1, variables, inputs)
  if last.meaning is :definition(name, expression) and value_of(expression, before) is some(value) {
    return Scope { inputs, bindings: before.bindings + [Binding { name, value }] }
  }

  before
}

pub spec fn first_scope(variables: [Text], inputs: Inputs) -> Scope {
  named = range_list(0, variables.size)
    .map(at => Binding { name: variables[at], value: :varying(inputs.variable(at)) })
  Scope { inputs, bindings: named + [Binding { name: "t", value: :varying(inputs.time) }] }
}

// Returns how many variables the first `count` statements declare.
pub spec fn variable_count(statements: [Statement], count: Int) -> Int {
  decreases count
  claim result >= 0

  last = statements.get(count - 1) else return 0
  variable_count(statements, count - 1)
    + if last.meaning is :equation(_, order, _) { order } else { 0 }
}

// Says that no name is repeated, and that each equation's variable and lower derivatives come in
// turn.
pub spec fn are_variables_of(statements: [Statement], variables: [Text]) -> Bool {
  variables.size == variable_count(statements, statements.size)
    and are_distinct(variables)
    and every at in 0..statements.size { is_declared(statements, at, variables) }
}

pub spec fn are_distinct(names: [Text]) -> Bool {
  every later in 0..names.size {
    every at in 0..later { names[at] != names[later] }
  }
}

pub spec fn is_declared(statements: [Statement], at: Int, variables: [Text]) -> Bool {
  some(:equation(name, order, _)) = statements.get(at)?.meaning else return true
  first = variable_count(statements, at)
  first + order <= variables.size and every primes in 0..order {
    variables[first + primes] == name + repeated_byte('\'', primes)
  }
}
