// What a routine's series stand for, in claims. None of this is built into the program.
import ./constant { Constant }
import ./polynomial { Polynomial }
import ./rational { whole }

// An operation with its operands written out in full, so that it doesn't depend on any positions.
// Two equal formulas do the same arithmetic in the same order, so they even round alike.
pub spec type Formula =
  | number(Constant)
  | variable(Int)
  | time
  | shift(Formula, Constant)
  | scale(Formula, Constant)
  | sum(Formula, Formula)
  | difference(Formula, Formula)
  | square(Formula)
  | product(Formula, Formula)
  | quotient(Formula, Formula)
  | sqrt(Formula)
  | power(Formula, Constant)
  | sine(Formula)
  | cosine(Formula)
  | exponential(Formula)
  | logarithm(Formula)

// Says whether a rounded constant is anywhere in it.
pub spec fn Formula.is_rounded(self) -> Bool {
  match self {
    :number(value) => value.exact is none
    :variable(_) | :time => false
    :shift(a, value) | :scale(a, value) | :power(a, value) => a.is_rounded() or value.exact is none
    :square(a) | :sqrt(a) | :sine(a) | :cosine(a) | :exponential(a) | :logarithm(a) =>
      a.is_rounded()
    :sum(a, b) | :difference(a, b) | :product(a, b) | :quotient(a, b) =>
      a.is_rounded() or b.is_rounded()
  }
}

pub spec fn Formula.is_polynomial(self) -> Bool {
  match self {
    :number(_) | :variable(_) | :time => true
    :shift(a, _) | :scale(a, _) | :square(a) => a.is_polynomial()
    :sum(a, b) | :difference(a, b) | :product(a, b) => a.is_polynomial() and b.is_polynomial()
    else => false
  }
}

// Something to put in place of the time and of each variable.
pub spec data Inputs { time: Polynomial, variables: List<Polynomial> }

pub spec fn Inputs.variable(self, at: Int) -> Polynomial {
  @variables.get(at) else polynomial.constant(whole(0))
}

// This only means something for a polynomial that isn't rounded.
pub spec fn Formula.value(self, inputs: Inputs) -> Polynomial {
  match self {
    :number(number) => polynomial.constant(number.value())
    :variable(at) => inputs.variable(at)
    :time => inputs.time
    :shift(a, amount) => a.value(inputs).plus(polynomial.constant(amount.value()))
    :scale(a, factor) => a.value(inputs).scaled(factor.value())
    :sum(a, b) => a.value(inputs).plus(b.value(inputs))
    :difference(a, b) => a.value(inputs).minus(b.value(inputs))
    :square(a) => a.value(inputs).times(a.value(inputs))
    :product(a, b) => a.value(inputs).times(b.value(inputs))
    else => polynomial.constant(whole(0))
  }
}

// Says that this has the plain formula's value, or else is rounded, so that the exact mode refuses
// it.
pub spec fn Formula.stands_for(self, plain: Formula) -> Bool {
  @is_rounded()
    or (not plain.is_rounded()
      and (if plain.is_polynomial() { @is_polynomial() })
      and every inputs: Inputs { @value(inputs) == plain.value(inputs) })
}

// The same, for the plain formula or its negation.
pub spec fn Formula.stands_for_signed(self, plain: Formula, is_negative: Bool) -> Bool {
  @is_rounded()
    or (not plain.is_rounded()
      and (if plain.is_polynomial() { @is_polynomial() })
      and every inputs: Inputs {
        @value(inputs)
          == if is_negative { plain.value(inputs).negated() } else { plain.value(inputs) }
      })
}

// The same, for `base` to the power `count`.
pub spec fn Formula.stands_for_power(self, base: Formula, count: Int) -> Bool {
  @is_rounded()
    or ((count == 0 or not base.is_rounded())
      and (if count == 0 or base.is_polynomial() { @is_polynomial() })
      and every inputs: Inputs { @value(inputs) == base.value(inputs).power(count) })
}
