// Why each way of breaking up an expression keeps its value.
part of algebra

proof fn one_changes_nothing(x: Formula) {
  claim every inputs: Inputs { x.value(inputs).scaled(rational.whole(1)) == x.value(inputs) } by {
    polynomial.one_changes_nothing(x.value(inputs))
  }
}

proof fn factors_multiply(x: Formula, m: Rational, n: Rational) {
  claim every inputs: Inputs {
    x.value(inputs).scaled(m).scaled(n) == x.value(inputs).scaled(n.times(m))
  } by {
    polynomial.factors_multiply(x.value(inputs), m, n)
  }
}

proof fn factors_add(x: Formula, m: Rational, n: Rational) {
  claim every inputs: Inputs {
    x.value(inputs).scaled(m).plus(x.value(inputs).scaled(n)) == x.value(inputs).scaled(m.plus(n))
      and x.value(inputs).scaled(rational.whole(0)) == polynomial.constant(rational.whole(0))
  } by {
    polynomial.factors_add(x.value(inputs), m, n)
  }
}

proof fn zero_adds_nothing(x: Formula, amount: Constant) {
  claim if amount.equals(rational.whole(0)) { stands_for_sum(x, x, :number(amount)) }

  prove every inputs: Inputs {
    x.value(inputs).plus(polynomial.constant(rational.whole(0))) == x.value(inputs)
  } by {
    polynomial.zero_adds_nothing(x.value(inputs))
  }

  sum_commutes(x, :number(amount))
}

spec fn stands_for_sum(sum: Formula, p: Formula, q: Formula) -> Bool {
  sum.stands_for(:sum(p, q)) and sum.stands_for(:sum(q, p))
}

proof fn sum_commutes(p: Formula, q: Formula) {
  claim every inputs: Inputs {
    p.value(inputs).plus(q.value(inputs)) == q.value(inputs).plus(p.value(inputs))
  } by {
    polynomial.sum_commutes(p.value(inputs), q.value(inputs))
  }
}

pub proof fn negation_is_true(builder: Builder, term: Term) {
  claim if negated(term) returns negation {
    builder.formula(negation).stands_for_signed(builder.formula(term), true)
  }

  if term is :constant(value) {
    polynomial.constant_scales(value.value(), rational.whole(-1))
  }

  if term is :scaled(factor, series) {
    factors_multiply(builder.series(series), factor.value(), rational.whole(-1))
  }
}

proof fn signs_leave_sum(
  sum: Formula,
  low: Formula,
  high: Formula,
  p: Formula,
  q: Formula,
  is_p_negative: Bool,
  is_q_negative: Bool,
) {
  spec unsigned = if is_p_negative == is_q_negative {
    Formula.sum(low, high)
  } else {
    Formula.difference(low, high)
  }

  require low.stands_for_signed(p, is_p_negative), high.stands_for_signed(q, is_q_negative)
  require sum.stands_for_signed(unsigned, is_p_negative)

  claim stands_for_sum(sum, p, q)

  if not sum.is_rounded() {
    prove not low.is_rounded() and not high.is_rounded()
    prove every inputs: Inputs { sum.value(inputs) == p.value(inputs).plus(q.value(inputs)) } by {
      (x, y) = (p.value(inputs), q.value(inputs))
      polynomial.negation_is_undone(x)
      polynomial.negation_is_undone(y)
      polynomial.factor_distributes(x.negated(), y.negated(), rational.whole(-1))
    }

    sum_commutes(p, q)
  }
}

// The same, for the terms a * x and b * y, whose unsigned series go in the order of their
// positions.
proof fn signs_leave_terms(
  builder: Builder,
  sum: Term,
  first: Size,
  second: Size,
  a: Constant,
  x: Size,
  b: Constant,
  y: Size,
) {
  spec (p, q) = (Formula.scale(builder.series(x), a), Formula.scale(builder.series(y), b))
  spec (low, high) = (builder.series(min(first, second)), builder.series(max(first, second)))

  require builder.series(first).stands_for_signed(p, a.is_negative())
  require builder.series(second).stands_for_signed(q, b.is_negative())
  require builder.formula(sum).stands_for_signed(
    if a.is_negative() == b.is_negative() { :sum(low, high) } else { :difference(low, high) },
    if first <= second { a.is_negative() } else { b.is_negative() },
  )

  claim stands_for_sum(builder.formula(sum), p, q)

  if first <= second {
    signs_leave_sum(builder.formula(sum), low, high, p, q, a.is_negative(), b.is_negative())
  } else {
    signs_leave_sum(builder.formula(sum), low, high, q, p, b.is_negative(), a.is_negative())
  }
}

proof fn signs_leave_shift(
  sum: Formula,
  unsigned: Formula,
  offset: Constant,
  p: Formula,
  amount: Constant,
  is_negative: Bool,
) {
  require unsigned.stands_for_signed(p, is_negative), offset.is_exact() == amount.is_exact()
  require if amount.is_exact() {
    offset.value() == if is_negative { amount.value().negated() } else { amount.value() }
  }

  require sum.stands_for_signed(:shift(unsigned, offset), is_negative)
  claim stands_for_sum(sum, p, :number(amount))

  polynomial.constant_scales(amount.value(), rational.whole(-1))
  signs_leave_sum(sum, unsigned, :number(offset), p, :number(amount), is_negative, is_negative)
}

proof fn constant_joins_factor(x: Formula, m: Rational, n: Rational) {
  claim every inputs: Inputs {
    polynomial.constant(m).times(x.value(inputs).scaled(n)) == x.value(inputs).scaled(m.times(n))
      and x.value(inputs).scaled(m).times(polynomial.constant(n))
        == x.value(inputs).scaled(m.times(n))
  } by {
    polynomial.product_with_constant(m, x.value(inputs).scaled(n))
    polynomial.factors_multiply(x.value(inputs), m, n)
  }
}

proof fn factors_leave_product(
  builder: Builder,
  product: Term,
  a: Constant,
  first: Size,
  b: Constant,
  second: Size,
  p: Formula,
  q: Formula,
) {
  spec (x, y) = (builder.series(first), builder.series(second))

  require Formula.scale(x, a).stands_for(p), Formula.scale(y, b).stands_for(q)
  require product is :scaled(factor, series)
    and builder.series(series).stands_for(:product(x, y))
    and if factor.is_exact() {
      a.is_exact() and b.is_exact() and factor.value() == a.value().times(b.value())
    }

  claim builder.formula(product).stands_for(:product(p, q))

  prove every inputs: Inputs {
    x.value(inputs).scaled(a.value()).times(y.value(inputs).scaled(b.value()))
      == x.value(inputs).times(y.value(inputs)).scaled(a.value().times(b.value()))
  } by {
    polynomial.factors_leave_product(x.value(inputs), a.value(), y.value(inputs), b.value())
  }
}

proof fn next_bit(count: Int, bit: Int) {
  require count >= 0, bit >= 0

  spec (done, next) = (count / big.power(2, bit + 1), count / big.power(2, bit))
  claim done >= 0 and next == 2 * done + next % 2
}

proof fn first_power(base: Formula) {
  claim base.stands_for_power(base, 1)

  prove every inputs: Inputs { base.value(inputs).power(1) == base.value(inputs) } by {
    polynomial.product_with_constant(rational.whole(1), base.value(inputs))
  }
}

proof fn powers_multiply(product: Formula, a: Formula, b: Formula, base: Formula, m: Int, n: Int) {
  require m >= 0, n >= 0, a.stands_for_power(base, m), b.stands_for_power(base, n)
  require product.stands_for(:product(a, b))
  claim product.stands_for_power(base, m + n)

  prove every inputs: Inputs {
    base.value(inputs).power(m).times(base.value(inputs).power(n))
      == base.value(inputs).power(m + n)
  } by {
    polynomial.exponents_add(base.value(inputs), m, n)
  }
}

proof fn sum_is_true(made: Formula, p: Formula, q: Formula) {
  require made.stands_for(:sum(p, q))
  require if p is :number(_) and q is :number(_) { made is :number(_) }
  claim is_combination(made, p, :add, q)

  prove every case: Case { case.holds(made, p, :add, q) } by {
    (inputs, a, b) = (case.inputs, case.left, case.right)
    if gives(p, inputs, a) and gives(q, inputs, b) {
      if a is :number(m) and b is :number(n) { polynomial.constants_add(m, n) }
    }
  }
}

proof fn difference_is_true(made: Formula, p: Formula, q: Formula, opposite: Formula) {
  require made.stands_for(:sum(p, opposite)), opposite.stands_for_signed(q, true)
  require if p is :number(_) and q is :number(_) { made is :number(_) }
  claim is_combination(made, p, :subtract, q)

  prove every case: Case { case.holds(made, p, :subtract, q) } by {
    (inputs, a, b) = (case.inputs, case.left, case.right)
    if gives(p, inputs, a) and gives(q, inputs, b) {
      if a is :number(m) and b is :number(n) {
        polynomial.constant_scales(n, rational.whole(-1))
        polynomial.constants_add(m, n.negated())
      }
    }
  }
}

spec fn is_zero(formula: Formula) -> Bool {
  formula is :number(value) and value.equals(rational.whole(0))
}

spec fn is_product(made: Formula, p: Formula, q: Formula) -> Bool {
  (if is_zero(p) or is_zero(q) { is_zero(made) } else { made.stands_for(:product(p, q)) })
    and if p is :number(_) and q is :number(_) { made is :number(_) }
}

proof fn gives_product(
  made: Formula,
  p: Formula,
  q: Formula,
  inputs: Inputs,
  a: Quantity,
  b: Quantity,
) {
  require is_product(made, p, q), gives(p, inputs, a), gives(q, inputs, b)
  claim gives(made, inputs, :varying(a.series().times(b.series())))

  polynomial.product_with_constant(rational.whole(0), a.series())
  polynomial.product_with_constant(rational.whole(0), b.series())
}

proof fn gives_number(constant: Constant, inputs: Inputs, number: Rational) {
  require gives(:number(constant), inputs, :number(number))
  claim if constant.is_exact() { constant.value() == number }

  polynomial.term_of_constant(constant.value(), 0)
  polynomial.term_of_constant(number, 0)
}

proof fn product_is_true(made: Formula, p: Formula, q: Formula) {
  require is_product(made, p, q)
  claim is_combination(made, p, :multiply, q)

  prove every case: Case { case.holds(made, p, :multiply, q) } by {
    (inputs, a, b) = (case.inputs, case.left, case.right)
    if gives(p, inputs, a) and gives(q, inputs, b) {
      gives_product(made, p, q, inputs, a, b)
      if a is :number(m) and b is :number(n) { polynomial.constants_multiply(m, n) }
    }
  }
}

proof fn quotient_is_true(made: Formula, p: Formula, divisor: Constant, inverse: Constant) {
  require is_product(made, p, :number(inverse))
  require if inverse.is_exact() {
    divisor.is_exact() and inverse.value() == divisor.value().reciprocal()
  }

  claim is_combination(made, p, :divide, :number(divisor))

  prove every case: Case { case.holds(made, p, :divide, :number(divisor)) } by {
    (inputs, a, b) = (case.inputs, case.left, case.right)
    if gives(p, inputs, a) and gives(:number(divisor), inputs, b) {
      if b is :number(n) {
        gives_number(divisor, inputs, n)
        gives_product(made, p, :number(inverse), inputs, a, :number(n.reciprocal()))
        polynomial.product_with_constant(n.reciprocal(), a.series())
        if a is :number(m) { polynomial.constants_multiply(m, n.reciprocal()) }
      }
    }
  }
}

proof fn power_is_true(made: Formula, base: Formula, exponent: Constant) {
  spec count = exponent.value()

  require if not exponent.is_exact() { made.is_rounded() }
  require if exponent.is_exact() and count.bottom == 1 and count.top >= 0 {
    made.stands_for_power(base, count.top)
  }

  require if base is :number(value) {
    made is :number(power)
      and if power.is_exact() and count.bottom == 1 {
        value.is_exact() and power.value() == value.value().signed_power(count.top)
      }
  }

  claim is_combination(made, base, :raise, :number(exponent))

  prove every case: Case { case.holds(made, base, :raise, :number(exponent)) } by {
    (inputs, a, b) = (case.inputs, case.left, case.right)
    if gives(base, inputs, a) and gives(:number(exponent), inputs, b) {
      if b is :number(n) { gives_number(exponent, inputs, n) }
      if a is :number(m) and base is :number(constant) { gives_number(constant, inputs, m) }
    }
  }
}

proof fn needs_a_number(made: Formula, p: Formula, operator: Operator, q: Formula) {
  require operator is :divide | :raise, q is not :number(_)
  claim is_combination(made, p, operator, q)
}
