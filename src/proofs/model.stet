// Why a model's routine computes what its statements say.
part of model

spec fn computes_chain(
  made: Formula,
  first: Expression,
  links: [syntax.Link],
  count: Int,
  builder: Builder,
  names: Names,
) -> Bool {
  every scope: Scope {
    if describes(scope, builder, names)
        and value_after(value_of(first, scope), links, count, scope) is some(value) {
      gives(made, scope.inputs, value)
    }
  }
}

proof fn scopes_stay(before: Builder, after: Builder, names: Names) {
  require all_held(before, names), after.routine.keeps_formulas_of(before.routine)
  claim every scope: Scope {
    describes(scope, after, names) == describes(scope, before, names)
  } by {
    unfold describes(scope, after, names)
    unfold describes(scope, before, names)
  }
}

proof fn negation_is_computed(
  made: Formula,
  operand: Formula,
  inner: Expression,
  builder: Builder,
  names: Names,
) {
  require computes(operand, inner, builder, names), made.stands_for_signed(operand, true)
  require if operand is :number(_) { made is :number(_) }
  claim every scope: Scope {
    if describes(scope, builder, names) and value_of(inner, scope) is some(value) {
      gives(made, scope.inputs, value.negated())
    }
  } by {
    if value_of(inner, scope) is some(:number(number)) {
      polynomial.constant_scales(number, rational.whole(-1))
    }
  }
}

proof fn link_is_computed(
  made: Formula,
  left: Formula,
  right: Formula,
  first: Expression,
  links: [syntax.Link],
  at: Int,
  builder: Builder,
  names: Names,
) {
  require 0 <= at < links.size, computes_chain(left, first, links, at, builder, names)
  require computes(right, links[at].operand, builder, names)
  require is_combination(made, left, links[at].operator, right)
  claim computes_chain(made, first, links, at + 1, builder, names)

  prove every scope: Scope {
    if describes(scope, builder, names)
        and value_after(value_of(first, scope), links, at + 1, scope) is some(value) {
      gives(made, scope.inputs, value)
    }
  } by {
    if value_after(value_of(first, scope), links, at, scope) is some(a)
        and value_of(links[at].operand, scope) is some(b) {
      prove Case { inputs: scope.inputs, left: a, right: b }.holds(
        made,
        left,
        links[at].operator,
        right,
      )
    }
  }
}
