part of fraction

proof fn product_is_in_lowest_terms(x: Fraction, y: Fraction, down: Canceled, up: Canceled) {
  require down.is_of(x.top(), y.bottom()), up.is_of(y.top(), x.bottom())
  claim gcd(down.a.value() * up.a.value(), down.b.value() * up.b.value()) == 1

  factors_are_coprime(down.a.value(), down.common.value(), up.b.value(), up.common.value())
  factors_are_coprime(up.a.value(), up.common.value(), down.b.value(), down.common.value())
  divisor.coprime_to_product(down.a.value(), down.b.value(), up.b.value())
  divisor.coprime_to_product(up.a.value(), down.b.value(), up.b.value())
  divisor.coprime_to_product(down.b.value() * up.b.value(), down.a.value(), up.a.value())
}

proof fn factors_are_coprime(a: Int, m: Int, b: Int, n: Int) {
  require gcd(a * m, b * n) == 1
  claim gcd(a, b) == 1

  divisor.coprime_to_product(b * n, a, m)
  divisor.coprime_to_product(a, b, n)
}

proof fn sum_is_in_lowest_terms(x: Fraction, y: Fraction, bottoms: Canceled, rest: Canceled) {
  spec (left, right) = (bottoms.a.value(), bottoms.b.value())

  require bottoms.is_of(x.bottom(), y.bottom())
  require rest.is_of(x.top() * right + y.top() * left, bottoms.common.value())

  claim gcd(rest.a.value(), rest.b.value() * (left * right)) == 1

  divisor.order_is_ignored(left, right)
  sum_is_coprime(x.top(), left, y.top(), right, bottoms.common.value())
  sum_is_coprime(y.top(), right, x.top(), left, bottoms.common.value())
  divisor.coprime_to_product(left, rest.a.value(), rest.common.value())
  divisor.coprime_to_product(right, rest.a.value(), rest.common.value())
  divisor.coprime_to_product(rest.a.value(), left, right)
  divisor.coprime_to_product(rest.a.value(), rest.b.value(), left * right)
}

proof fn sum_is_coprime(a: Int, b: Int, c: Int, d: Int, common: Int) {
  require gcd(a, b * common) == 1, gcd(d, b) == 1
  claim gcd(a * d + c * b, b) == 1

  divisor.coprime_to_product(a, b, common)
  divisor.coprime_to_product(b, a, d)
  divisor.step_keeps_gcd(a * d + c * b, b, c)
  divisor.order_is_ignored(a * d, b)
}

proof fn is_sum(sum: Fraction, x: Fraction, y: Fraction) {
  spec (top, bottom) = (x.top() * y.bottom() + y.top() * x.bottom(), x.bottom() * y.bottom())

  require sum.equals(top, bottom)

  claim sum.value() == x.value().plus(y.value())

  rational.sum_of(x.value(), y.value())
  rational.same_ratio(sum.value(), x.value().plus(y.value()), top, bottom)
}

proof fn is_product(product: Fraction, x: Fraction, y: Fraction) {
  spec (top, bottom) = (x.top() * y.top(), x.bottom() * y.bottom())

  require product.equals(top, bottom)

  claim product.value() == x.value().times(y.value())

  rational.product_of(x.value(), y.value())
  rational.same_ratio(product.value(), x.value().times(y.value()), top, bottom)
}

proof fn is_power(power: Fraction, x: Fraction, count: Int) {
  require count >= 0, power.equals(big.power(x.top(), count), big.power(x.bottom(), count))
  claim power.value() == x.value().power(count)

  powers_agree(x.top(), count)
  rational.power_of(x.value(), count)
  rational.same_ratio(
    power.value(),
    x.value().power(count),
    x.top().power(count),
    x.bottom().power(count),
  )
}

proof fn powers_repeat(x: Rational, count: Int) {
  require x.bottom == 1, -1 <= x.top <= 1, count >= 1
  decreases count
  claim x.power(count) == if count % 2 == 1 { x } else { x.times(x) }

  prove x == rational.whole(x.top)

  rational.whole_numbers_agree(x.top, 1)
  rational.whole_numbers_agree(x.top, x.top)
  rational.whole_numbers_agree(x.top, x.top * x.top)
  if count > 1 { powers_repeat(x, count - 1) }
}

proof fn powers_agree(base: Int, count: Int) {
  require count >= 0
  claim big.power(base, count) == base.power(count)
}
