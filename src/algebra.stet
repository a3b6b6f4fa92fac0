// Breaks arithmetic into elementary operations. Constants are worked out here, and constant factors
// are carried along beside a series, so that 2*x*y and y*x/3 share one product.
part proofs/algebra

import big
import ./constant { Constant, Undefined, one_half }
import ./formula { Formula, Inputs }
import ./polynomial { Polynomial }
import ./quantity { Case, Quantity, gives, is_combination }
import ./rational { Rational }
import ./routine { Operation, Routine, Term, formula_at }
import ./syntax { Function, Operator }

// A factor with more bits than this above or below its point isn't carried past a product. If it
// were, (x/1738)^100 would become x^100 times a tiny number, and neither would fit in a float.
const max_carried_bits = 64

// `line` is the line of the model that's being worked on.
pub data Builder { routine: Routine, line: Int }

pub spec fn Builder.holds(self, term: Term) -> Bool {
  term.is_within(@routine.operations.size)
    and not (term is :scaled(factor, _) and factor.is_exactly(0))
}

pub spec fn Builder.grew_from(self, before: Builder) -> Bool {
  @routine.keeps_formulas_of(before.routine) and @routine.variables == before.routine.variables
}

spec fn Builder.grew_linearly_from(self, before: Builder) -> Bool {
  @grew_from(before) and @routine.convolution_count() == before.routine.convolution_count()
}

pub spec fn Builder.formula(self, term: Term) -> Formula { @routine.formula(term) }
pub spec fn Builder.is_rounded(self, term: Term) -> Bool { @formula(term).is_rounded() }
spec fn Builder.series(self, at: Int) -> Formula { formula_at(@routine.operations, at) }

spec fn is_number(term: Term, number: Int) -> Bool {
  term is :constant(value) and value.is_exactly(number)
}

// Says whether the result is the same for any value of the other operand, as in 0 * x and x^0.
spec fn ignores_an_operand(left: Term, operator: Operator, right: Term) -> Bool {
  match operator {
    :add | :subtract => false
    :multiply => is_number(left, 0) or is_number(right, 0)
    :divide => is_number(left, 0)
    :raise => is_number(right, 0) or is_number(left, 1)
  }
}

// Says whether an operation on these terms is a sum, or a product or quotient with a constant.
pub spec fn is_linear(operator: Operator, left_is_constant: Bool, right_is_constant: Bool) -> Bool {
  match operator {
    :add | :subtract => true
    :multiply => left_is_constant or right_is_constant
    :divide => right_is_constant
    :raise => left_is_constant and right_is_constant
  }
}

pub fn Builder.combine(edit self, left: Term, operator: Operator, right: Term) -> Term {
  proved require @holds(left) and @holds(right)
  claim if succeeds { @holds(result) and @grew_from(old self) }

  // Constants make a constant, and a product with one costs no series multiplication.
  claim if succeeds and left is :constant(_) and right is :constant(_) { result is :constant(_) }
  claim if succeeds and is_linear(operator, left is :constant(_), right is :constant(_)) {
    @routine.convolution_count() == (old self).routine.convolution_count()
  }

  // The result has the true value, if that's a polynomial.
  claim if succeeds {
    is_combination(@formula(result), @formula(left), operator, @formula(right))
  }

  // Rounding is never forgotten, unless the rounded operand makes no difference.
  claim if succeeds and (@is_rounded(left) or @is_rounded(right)) {
    @is_rounded(result) or ignores_an_operand(left, operator, right)
  }

  spec (p, q) = (@formula(left), @formula(right))
  match operator {
    :add => {
      sum = @add(left, right)
      proof sum_is_true(@formula(sum), p, q)
      sum
    }
    :subtract => {
      opposite = negated(right)
      proof negation_is_true(self, right)
      difference = @add(left, opposite)
      proof difference_is_true(@formula(difference), p, q, @formula(opposite))
      difference
    }
    :multiply => {
      product = @multiply(left, right)
      proof product_is_true(@formula(product), p, q)
      product
    }
    :divide => @divide(left, right)
    :raise => {
      if right is :constant(exponent) { return @raise(left, exponent) }
      logarithm = @call(:ln, left)
      product = @multiply(right, logarithm)
      power = @call(:exp, product)
      proof needs_a_number(@formula(power), p, operator, q)
      power
    }
  }
}

pub fn Builder.call(edit self, function: Function, argument: Term) -> Term {
  proved require @holds(argument)
  claim if succeeds { @holds(result) and @grew_from(old self) }
  claim if succeeds and argument is :constant(_) { result is :constant(_) and self == old self }
  claim if succeeds and @is_rounded(argument) { @is_rounded(result) }
  claim if succeeds and function == :ln and is_number(result, 0) { is_number(argument, 1) }

  match argument {
    :constant(value) => :constant(match function {
      :sqrt => value.power(one_half())
      :sin => value.sine()
      :cos => value.cosine()
      :exp => value.exponential()
      :ln => value.logarithm()
    })
    :scaled(factor, series) => {
      whole = @multiplied_out(factor, series)
      @term(match function {
        :sqrt => :sqrt(whole)
        :sin => :sine(whole)
        :cos => :cosine(whole)
        :exp => :exponential(whole)
        :ln => :logarithm(whole)
      })
    }
  }
}

pub fn Builder.time(edit self) -> Term {
  claim @holds(result) and @grew_from(old self) and @formula(result).stands_for(:time)
  claim @routine.convolution_count() == (old self).routine.convolution_count()

  @term(:time)
}

pub fn negated(term: Term) -> Term {
  match term {
    :constant(value) => :constant(value.negated())
    :scaled(factor, series) => :scaled(factor.negated(), series)
  }
}

fn scaled(take factor: Constant, series: Size) -> Term {
  if factor.is_exactly(0) { :constant(factor) } else { :scaled(factor, series) }
}

fn Builder.term(edit self, operation: Operation) -> Term {
  proved require operation.reads_only_below(@routine.operations.size)
  proved require operation is not :variable(_)
  claim @holds(result) and @grew_from(old self) and result is :scaled(_, _)
  claim @formula(result).stands_for(@routine.written_out(operation))
  claim if not operation.is_convolution() {
    @routine.convolution_count() == (old self).routine.convolution_count()
  }

  series = @routine.add(operation, @line)
  proof one_changes_nothing(@series(series))
  :scaled(Constant.from_int(1), series)
}

// Returns one series that has the factor in it.
fn Builder.multiplied_out(edit self, factor: Constant, series: Size) -> Size {
  proved require series < @routine.operations.size
  claim result < @routine.operations.size and @grew_from(old self)
  claim @series(result).stands_for(:scale(@series(series), factor))
  claim @routine.convolution_count() == (old self).routine.convolution_count()

  proof one_changes_nothing(@series(series))
  if factor.is_exactly(1) { series } else { @routine.add(:scale(series, factor), @line) }
}

// Returns the factor to carry past a product, and the series to multiply.
fn Builder.carried(edit self, take factor: Constant, series: Size) -> (Constant, Size) {
  proved require series < @routine.operations.size and not factor.is_exactly(0)
  claim @holds(:scaled(result.0, result.1)) and @grew_from(old self)
  claim @formula(:scaled(result.0, result.1)).stands_for(:scale(@series(series), factor))

  if factor.is_within_bits(max_carried_bits) { return (factor, series) }
  whole = @multiplied_out(factor, series)
  proof one_changes_nothing(@series(whole))
  (Constant.from_int(1), whole)
}

// Only a sign is taken out of a sum, so that x - y and y - x share one series. A factor is never
// spread over one, which would spoil a small difference of large numbers.
fn Builder.add(edit self, left: Term, right: Term) -> Term {
  proved require @holds(left) and @holds(right)
  claim if succeeds { @holds(result) and @grew_from(old self) }
  claim if succeeds {
    @formula(result).stands_for(:sum(@formula(left), @formula(right)))
  }

  claim if succeeds and left is :constant(_) and right is :constant(_) { result is :constant(_) }
  claim @routine.convolution_count() == (old self).routine.convolution_count()

  match (left, right) {
    (:constant(a), :constant(b)) => {
      proof polynomial.constants_add(a.value(), b.value())
      :constant(a.plus(b))
    }
    (:constant(amount), :scaled(factor, series)) | (:scaled(factor, series), :constant(amount)) => {
      spec plain = Formula.scale(@series(series), factor)
      proof zero_adds_nothing(plain, amount)
      if amount.is_exactly(0) { return :scaled(copy factor, series) }

      is_negative = factor.is_negative()
      unsigned = @unsigned(factor, series)
      offset = if is_negative { amount.negated() } else { copy amount }
      spec shift = offset
      sum = @signed(:shift(unsigned, offset), is_negative)
      proof signs_leave_shift(@formula(sum), @series(unsigned), shift, plain, amount, is_negative)
      sum
    }
    (:scaled(a, x), :scaled(b, y)) => {
      if x == y { return @like_terms(a, b, x) }
      first = @unsigned(a, x)
      second = @unsigned(b, y)
      (low, high) = (min(first, second), max(first, second))
      is_same_sign = a.is_negative() == b.is_negative()
      is_low_negative = if low == first { a.is_negative() } else { b.is_negative() }
      sum = @signed(
        if is_same_sign { :sum(low, high) } else { :difference(low, high) },
        is_low_negative,
      )
      proof signs_leave_terms(self, sum, first, second, a, x, b, y)
      sum
    }
  }
}

// Returns one series that has the factor in it, but for its sign.
fn Builder.unsigned(edit self, factor: Constant, series: Size) -> Size {
  proved require series < @routine.operations.size
  claim result < @routine.operations.size and @grew_linearly_from(old self)
  claim @series(result).stands_for_signed(:scale(@series(series), factor), factor.is_negative())

  proof factors_multiply(@series(series), factor.value(), rational.whole(-1))
  @multiplied_out(factor.abs(), series)
}

fn Builder.signed(edit self, operation: Operation, is_negative: Bool) -> Term {
  proved require operation.reads_only_below(@routine.operations.size)
  proved require operation is :shift(_, _) | :sum(_, _) | :difference(_, _)
  claim @holds(result) and @grew_linearly_from(old self)
  claim @formula(result).stands_for_signed(@routine.written_out(operation), is_negative)

  unsigned = @term(operation)
  proof negation_is_true(self, unsigned)
  if is_negative { negated(unsigned) } else { unsigned }
}

// Different numbers can round to the same float, and then share a series. So one that has a rounded
// constant in it doesn't cancel exactly, as in (x + pi) - (x + (pi + 1e-30)).
fn Builder.like_terms(self, a: Constant, b: Constant, series: Size) -> Term {
  proved require series < @routine.operations.size
  claim if succeeds { @holds(result) }
  claim if succeeds {
    @formula(result).stands_for(:sum(:scale(@series(series), a), :scale(@series(series), b)))
  }

  proof factors_add(@series(series), a.value(), b.value())
  factor = a.plus(b)
  if factor.is_exactly(0) and @routine.is_rounded[series] {
    return :constant(Constant.rounded(0.0))
  }

  scaled(factor, series)
}

fn Builder.multiply(edit self, left: Term, right: Term) -> Term {
  proved require @holds(left) and @holds(right)
  claim if succeeds { @holds(result) and @grew_from(old self) }
  claim if succeeds {
    is_number(result, 0) == (is_number(left, 0) or is_number(right, 0))
  }

  claim if succeeds and not is_number(result, 0) {
    @formula(result).stands_for(:product(@formula(left), @formula(right)))
  }

  claim if succeeds and left is :constant(_) and right is :constant(_) { result is :constant(_) }
  claim if left is :constant(_) or right is :constant(_) { self == old self }

  match (left, right) {
    (:constant(a), :constant(b)) => {
      proof polynomial.constants_multiply(a.value(), b.value())
      :constant(a.times(b))
    }
    (:constant(a), :scaled(b, series)) | (:scaled(a, series), :constant(b)) => {
      proof constant_joins_factor(@series(series), a.value(), b.value())
      scaled(a.times(b), series)
    }
    (:scaled(a, x), :scaled(b, y)) => {
      (left_factor, first) = @carried(copy a, x)
      (right_factor, second) = @carried(copy b, y)
      product =
        Term.scaled(left_factor.times(right_factor), @routine.add(:product(first, second), @line))
      proof factors_leave_product(
        self,
        product,
        left_factor,
        first,
        right_factor,
        second,
        @formula(left),
        @formula(right),
      )
      product
    }
  }
}

fn Builder.divide(edit self, left: Term, right: Term) -> Term {
  proved require @holds(left) and @holds(right)
  claim if succeeds {
    is_combination(@formula(result), @formula(left), :divide, @formula(right))
  }

  claim if succeeds { @holds(result) and @grew_from(old self) }
  claim if succeeds and (@is_rounded(left) or @is_rounded(right)) {
    @is_rounded(result) or is_number(left, 0)
  }

  claim if succeeds and left is :constant(_) and right is :constant(_) { result is :constant(_) }
  claim if right is :constant(_) { self == old self }

  match right {
    :constant(divisor) => {
      inverse = divisor.reciprocal()
      spec factor = inverse
      quotient = @multiply(left, :constant(inverse))
      proof quotient_is_true(@formula(quotient), @formula(left), divisor, factor)
      quotient
    }
    :scaled(b, y) => {
      (divisor_factor, divisor) = @carried(copy b, y)
      (factor, operation) = match left {
        :constant(a) => (copy a, Operation.power(divisor, Constant.from_int(-1)))
        :scaled(a, x) => {
          (dividend_factor, dividend) = @carried(copy a, x)
          (dividend_factor, Operation.quotient(dividend, divisor))
        }
      }

      quotient = scaled(factor.times(divisor_factor.reciprocal()), @routine.add(operation, @line))
      proof needs_a_number(@formula(quotient), @formula(left), :divide, @formula(right))
      quotient
    }
  }
}

fn Builder.raise(edit self, base: Term, exponent: Constant) -> Term {
  proved require @holds(base)
  claim if succeeds { @holds(result) and @grew_from(old self) }
  claim if succeeds and (@is_rounded(base) or not exponent.is_exact()) {
    @is_rounded(result) or exponent.is_exactly(0)
  }

  claim if succeeds and base is :constant(_) { result is :constant(_) and self == old self }
  claim if succeeds {
    is_combination(@formula(result), @formula(base), :raise, :number(exponent))
  } by {
    if succeeds { power_is_true(@formula(result), @formula(base), exponent) }
  }

  match base {
    :constant(value) => {
      proof polynomial.power_of_constant(value.value(), exponent.value().top)
      :constant(value.power(exponent))
    }
    :scaled(factor, series) => {
      if exponent.exact is some(count) and count.is_whole() and count.sign() >= 0 {
        return @whole_power(base, count.numerator.magnitude)
      }

      whole = @multiplied_out(factor, series)
      @term(if exponent == one_half() { :sqrt(whole) } else { :power(whole, exponent) })
    }
  }
}

// This squares and multiplies, because the recurrence for other powers divides by the base's value,
// and a polynomial has to work where that's 0.
fn Builder.whole_power(edit self, base: Term, count: big.Nat) -> Term {
  proved require @holds(base) and base is :scaled(_, _)
  claim if succeeds { @holds(result) and @grew_from(old self) }
  claim if succeeds {
    @formula(result).stands_for_power(@formula(base), count.value())
  }

  spec plain = @formula(base)
  var power = Term.constant(Constant.from_int(1))
  for bit in reverse 0..count.bit_length() {
    invariant @holds(power) and not is_number(power, 0) and @grew_from(old self)
    invariant @formula(power).stands_for_power(plain, count.value() / big.power(2, bit))

    spec (half, done) = (@formula(power), count.value() / big.power(2, bit + 1))
    proof next_bit(count.value(), bit)
    power = @multiply(power, power)
    spec square = @formula(power)
    proof powers_multiply(square, half, half, plain, done, done)
    if count.has_bit(bit) {
      power = @multiply(power, base)
      proof {
        first_power(plain)
        powers_multiply(@formula(power), square, plain, plain, 2 * done, 1)
      }
    }
  }

  power
}
