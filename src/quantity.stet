// The value of a polynomial expression, for claims.
import ./formula { Formula, Inputs }
import ./polynomial { Polynomial }
import ./rational { Rational, whole }
import ./syntax { Operator }

// What varies is a polynomial in the time since the start.
pub spec type Quantity = number(Rational) | varying(Polynomial)

pub spec fn Quantity.series(self) -> Polynomial {
  match self {
    :number(number) => polynomial.constant(number)
    :varying(series) => series
  }
}

pub spec fn Quantity.negated(self) -> Quantity {
  match self {
    :number(number) => :number(number.negated())
    :varying(series) => :varying(series.negated())
  }
}

// Returns none if the result has no value, or needn't be a polynomial with rational coefficients.
pub spec fn Quantity.combined(self, operator: Operator, right: Quantity) -> Quantity? {
  opaque

  if self is :number(a) and right is :number(b) {
    return match operator {
      :add => :number(a.plus(b))
      :subtract => :number(a.minus(b))
      :multiply => :number(a.times(b))
      :divide => if b == whole(0) { none } else { :number(a.times(b.reciprocal())) }
      :raise => if b.bottom != 1 or (a == whole(0) and b.top < 0) {
        none
      } else {
        :number(a.signed_power(b.top))
      }
    }
  }

  left = @series()
  match operator {
    :add => :varying(left.plus(right.series()))
    :subtract => :varying(left.minus(right.series()))
    :multiply => :varying(left.times(right.series()))
    :divide => if right is :number(b) and b != whole(0) {
      :varying(left.scaled(b.reciprocal()))
    } else {
      none
    }
    :raise => if right is :number(b) and b.bottom == 1 and b.top >= 0 {
      :varying(left.power(b.top))
    } else {
      none
    }
  }
}

// Says that a formula has this value, or else is rounded, so that the exact mode refuses it.
pub spec fn gives(formula: Formula, inputs: Inputs, value: Quantity) -> Bool {
  (if value is :number(_) { formula is :number(_) })
    and (formula.is_rounded()
      or (formula.is_polynomial() and formula.value(inputs) == value.series()))
}

// Some inputs, and the values that two operands may have for them.
pub spec data Case { inputs: Inputs, left: Quantity, right: Quantity }

// Says that `made` is what the operator makes of two formulas, whatever their values are.
pub spec fn is_combination(
  made: Formula,
  left: Formula,
  operator: Operator,
  right: Formula,
) -> Bool {
  every case: Case { case.holds(made, left, operator, right) }
}

pub spec fn Case.holds(
  self,
  made: Formula,
  left: Formula,
  operator: Operator,
  right: Formula,
) -> Bool {
  value = @left.combined(operator, @right) else return true
  if gives(left, @inputs, @left) and gives(right, @inputs, @right) {
    gives(made, @inputs, value)
  } else {
    true
  }
}
