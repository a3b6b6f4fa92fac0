// What a model says, for claims. This goes by its statements alone, and knows nothing of routines.
import ./algebra
import ./formula { Inputs }
import ./quantity { Quantity }
import ./syntax { Expression, Link, Statement }

// Says whether an expression mentions only numbers and the names of constants.
pub spec fn is_constant(expression: Expression, constants: SpecSet<Text>) -> Bool {
  match expression {
    :number(_) => true
    :name(name) => constants.has(name)
    :negation(inner) | :call(_, inner) => is_constant(inner, constants)
    :chain(first, links) => {
      is_constant(first, constants) and every link in links { is_constant(link.operand, constants) }
    }
  }
}

// Says whether a chain is constant as far as its first `count` links.
pub spec fn starts_constant(
  first: Expression,
  links: [Link],
  count: Int,
  constants: SpecSet<Text>,
) -> Bool {
  is_constant(first, constants)
    and every at, link in links { at >= count or is_constant(link.operand, constants) }
}

pub spec fn is_linear(expression: Expression, constants: SpecSet<Text>) -> Bool {
  match expression {
    :number(_) | :name(_) => true
    :negation(inner) => is_linear(inner, constants)
    :call(_, inner) => is_linear(inner, constants) and is_constant(inner, constants)
    :chain(first, links) => is_linear(first, constants) and every at, link in links {
      is_linear(link.operand, constants)
        and algebra.is_linear(
          link.operator,
          starts_constant(first, links, at, constants),
          is_constant(link.operand, constants),
        )
    }
  }
}

// Returns the names that stand for constants after the first `count` statements.
pub spec fn constants_after(statements: [Statement], count: Int) -> SpecSet<Text> {
  decreases count

  last = statements.get(count - 1) else return SpecSet<Text>().with_key("pi")
  before = constants_after(statements, count - 1)
  if last.meaning is :definition(name, value) and is_constant(value, before) {
    before.with_key(name)
  } else {
    before
  }
}

// Says whether the first `count` statements are linear, with constant coefficients.
pub spec fn starts_linear(statements: [Statement], count: Int) -> Bool {
  every at, statement in statements {
    at >= count or is_linear_statement(statement, constants_after(statements, at))
  }
}

pub spec fn is_linear_statement(statement: Statement, constants: SpecSet<Text>) -> Bool {
  match statement.meaning {
    :definition(_, value) | :equation(_, _, value) | :until(value) => is_linear(value, constants)
    :start(_, time, value) => is_linear(time, constants) and is_linear(value, constants)
  }
}

pub spec data Binding { name: Text, value: Quantity }

// The names that have a polynomial's value, when these inputs stand for the time and the variables.
pub spec data Scope { inputs: Inputs, bindings: List<Binding> }

pub spec fn Scope.get(self, name: Text) -> Quantity? {
  binding = try @bindings.first_where(each => each.name == name)
  binding.value
}

// Returns none unless the expression is a polynomial, and all of its numbers are fractions.
pub spec fn value_of(expression: Expression, scope: Scope) -> Quantity? {
  match expression {
    :number(number) => if number.is_exact() { :number(number.value()) } else { none }
    :name(name) => scope.get(name)
    :negation(inner) => (try value_of(inner, scope)).negated()
    :call(_, _) => none
    :chain(first, links) => value_after(value_of(first, scope), links, links.size, scope)
  }
}

// Returns the value of a chain as far as its first `count` links.
pub spec fn value_after(first: Quantity?, links: [Link], count: Int, scope: Scope) -> Quantity? {
  if not (0 < count <= links.size) { return first }
  link = links[count - 1]
  left = try value_after(first, links, count - 1, scope)
  left.combined(link.operator, try value_of(link.operand, scope))
}
