// What a routine's series stand for, in claims. None of this is built into the program.
import ./constant { Constant }

// An operation with its operands written out in full, so that it doesn't depend on any positions.
// Two equal formulas do the same arithmetic in the same order, so they even round alike.
pub spec type Formula =
  | number(Constant)
  | variable(Int)
  | time
  | shift(Formula, Constant)
  | scale(Formula, Constant)
  | sum(Formula, Formula)
  | difference(Formula, Formula)
  | square(Formula)
  | product(Formula, Formula)
  | quotient(Formula, Formula)
  | sqrt(Formula)
  | power(Formula, Constant)
  | sine(Formula)
  | cosine(Formula)
  | exponential(Formula)
  | logarithm(Formula)

// Says whether a rounded constant is anywhere in it.
pub spec fn Formula.is_rounded(self) -> Bool {
  match self {
    :number(value) => value.exact is none
    :variable(_) | :time => false
    :shift(a, value) | :scale(a, value) | :power(a, value) => a.is_rounded() or value.exact is none
    :square(a) | :sqrt(a) | :sine(a) | :cosine(a) | :exponential(a) | :logarithm(a) =>
      a.is_rounded()
    :sum(a, b) | :difference(a, b) | :product(a, b) | :quotient(a, b) =>
      a.is_rounded() or b.is_rounded()
  }
}
