// Breaks arithmetic into elementary operations. Constants are worked out here, and constant factors
// are carried along beside a series, so that 2*x*y and y*x/3 share one product.
import big
import ./constant { Constant, Undefined, one_half }
import ./routine { Operation, Routine, Term }
import ./syntax { Function, Operator }

// A factor with more bits than this above or below its point isn't carried past a product. If it
// were, (x/1738)^100 would become x^100 times a tiny number, and neither would fit in a float.
const max_carried_bits = 64

// `line` is the line of the model that's being worked on.
pub data Builder { routine: Routine, line: Int }

pub spec fn Builder.holds(self, term: Term) -> Bool { term.is_within(@routine.operations.size) }

pub spec fn Builder.grew_from(self, before: Builder) -> Bool {
  @routine.operations.size >= before.routine.operations.size
    and @routine.variables == before.routine.variables
}

// Says whether an operation on these terms is a sum, or a product or quotient with a constant.
pub spec fn is_linear(operator: Operator, left_is_constant: Bool, right_is_constant: Bool) -> Bool {
  match operator {
    :add | :subtract => true
    :multiply => left_is_constant or right_is_constant
    :divide => right_is_constant
    :raise => left_is_constant and right_is_constant
  }
}

pub fn Builder.combine(edit self, left: Term, operator: Operator, right: Term) -> Term {
  proved require @holds(left) and @holds(right)
  claim if succeeds { @holds(result) and @grew_from(old self) }

  // Constants make a constant, and a product with one costs no series multiplication.
  claim if succeeds and left is :constant(_) and right is :constant(_) { result is :constant(_) }
  claim if succeeds and is_linear(operator, left is :constant(_), right is :constant(_)) {
    @routine.convolution_count() == (old self).routine.convolution_count()
  }

  match operator {
    :add => @add(left, right)
    :subtract => @add(left, negated(right))
    :multiply => @multiply(left, right)
    :divide => @divide(left, right)
    :raise => {
      if right is :constant(exponent) { return @raise(left, exponent) }
      logarithm = @call(:ln, left)
      product = @multiply(right, logarithm)
      @call(:exp, product)
    }
  }
}

pub fn Builder.call(edit self, function: Function, argument: Term) -> Term {
  proved require @holds(argument)
  claim if succeeds { @holds(result) and @grew_from(old self) }
  claim if succeeds and argument is :constant(_) { result is :constant(_) and self == old self }

  match argument {
    :constant(value) => :constant(match function {
      :sqrt => value.power(one_half())
      :sin => value.sine()
      :cos => value.cosine()
      :exp => value.exponential()
      :ln => value.logarithm()
    })
    :scaled(factor, series) => {
      whole = @multiplied_out(factor, series)
      @term(match function {
        :sqrt => :sqrt(whole)
        :sin => :sine(whole)
        :cos => :cosine(whole)
        :exp => :exponential(whole)
        :ln => :logarithm(whole)
      })
    }
  }
}

pub fn Builder.time(edit self) -> Term { @term(:time) }

pub fn negated(term: Term) -> Term {
  match term {
    :constant(value) => :constant(value.negated())
    :scaled(factor, series) => :scaled(factor.negated(), series)
  }
}

fn scaled(take factor: Constant, series: Size) -> Term {
  if factor.is_exactly(0) { :constant(factor) } else { :scaled(factor, series) }
}

fn Builder.term(edit self, operation: Operation) -> Term {
  proved require operation.reads_only_below(@routine.operations.size)
  proved require operation is not :variable(_)

  :scaled(Constant.from_int(1), @routine.add(operation, @line))
}

// Returns one series that has the factor in it.
fn Builder.multiplied_out(edit self, factor: Constant, series: Size) -> Size {
  proved require series < @routine.operations.size

  if factor.is_exactly(1) { series } else { @routine.add(:scale(series, factor), @line) }
}

// Returns the factor to carry past a product, and the series to multiply.
fn Builder.carried(edit self, take factor: Constant, series: Size) -> (Constant, Size) {
  proved require series < @routine.operations.size

  if factor.is_within_bits(max_carried_bits) { return (factor, series) }
  (Constant.from_int(1), @multiplied_out(factor, series))
}

// Only a sign is taken out of a sum, so that x - y and y - x share one series. A factor is never
// spread over one, which would spoil a small difference of large numbers.
fn Builder.add(edit self, left: Term, right: Term) -> Term {
  proved require @holds(left) and @holds(right)

  match (left, right) {
    (:constant(a), :constant(b)) => :constant(a.plus(b))
    (:constant(amount), :scaled(factor, series)) | (:scaled(factor, series), :constant(amount)) => {
      if amount.is_exactly(0) { return :scaled(copy factor, series) }
      unsigned = @multiplied_out(factor.abs(), series)
      if not factor.is_negative() { return @term(:shift(unsigned, copy amount)) }
      negated(@term(:shift(unsigned, amount.negated())))
    }
    (:scaled(a, x), :scaled(b, y)) => {
      if x == y { return @like_terms(a.plus(b), x) }
      first = @multiplied_out(a.abs(), x)
      second = @multiplied_out(b.abs(), y)
      low = min(first, second)
      high = max(first, second)
      is_same_sign = a.is_negative() == b.is_negative()
      unsigned = @term(if is_same_sign { :sum(low, high) } else { :difference(low, high) })
      is_low_negative = if low == first { a.is_negative() } else { b.is_negative() }
      if is_low_negative { negated(unsigned) } else { unsigned }
    }
  }
}

// Different numbers can round to the same float, and then share a series. So one that has a rounded
// constant in it doesn't cancel exactly, as in (x + pi) - (x + (pi + 1e-30)).
fn Builder.like_terms(self, take factor: Constant, series: Size) -> Term {
  if factor.is_exactly(0) and @routine.is_rounded[series] {
    return :constant(Constant.rounded(0.0))
  }

  scaled(factor, series)
}

fn Builder.multiply(edit self, left: Term, right: Term) -> Term {
  proved require @holds(left) and @holds(right)
  claim if succeeds { @holds(result) and @grew_from(old self) }

  match (left, right) {
    (:constant(a), :constant(b)) => :constant(a.times(b))
    (:constant(a), :scaled(b, series)) | (:scaled(a, series), :constant(b)) => {
      scaled(a.times(b), series)
    }
    (:scaled(a, x), :scaled(b, y)) => {
      (left_factor, first) = @carried(copy a, x)
      (right_factor, second) = @carried(copy b, y)
      :scaled(left_factor.times(right_factor), @routine.add(:product(first, second), @line))
    }
  }
}

fn Builder.divide(edit self, left: Term, right: Term) -> Term {
  proved require @holds(left) and @holds(right)

  match right {
    :constant(divisor) => @multiply(left, :constant(divisor.reciprocal()))
    :scaled(b, y) => {
      (divisor_factor, divisor) = @carried(copy b, y)
      (factor, operation) = match left {
        :constant(a) => (copy a, Operation.power(divisor, Constant.from_int(-1)))
        :scaled(a, x) => {
          (dividend_factor, dividend) = @carried(copy a, x)
          (dividend_factor, Operation.quotient(dividend, divisor))
        }
      }

      scaled(factor.times(divisor_factor.reciprocal()), @routine.add(operation, @line))
    }
  }
}

fn Builder.raise(edit self, base: Term, exponent: Constant) -> Term {
  proved require @holds(base)

  match base {
    :constant(value) => :constant(value.power(exponent))
    :scaled(factor, series) => {
      if exponent.exact is some(count) and count.is_whole() and count.sign() >= 0 {
        return @whole_power(base, count.numerator.magnitude)
      }

      whole = @multiplied_out(factor, series)
      @term(if exponent == one_half() { :sqrt(whole) } else { :power(whole, exponent) })
    }
  }
}

// This squares and multiplies, because the recurrence for other powers divides by the base's value,
// and a polynomial has to work where that's 0.
fn Builder.whole_power(edit self, base: Term, count: big.Nat) -> Term {
  proved require @holds(base)
  claim if succeeds { @holds(result) and @grew_from(old self) }

  var power = Term.constant(Constant.from_int(1))
  for bit in reverse 0..count.bit_length() {
    power = @multiply(power, power)
    if count.has_bit(bit) { power = @multiply(power, base) }
  }

  power
}
