// Rational numbers, for claims. Each law is proved from the arithmetic of whole numbers.
import ./divisor { factoring, gcd }

pub spec type Rational { pub readonly top: Int, pub readonly bottom: Int }
  claim @bottom > 0 and gcd(@top, @bottom) == 1

pub spec fn ratio(top: Int, bottom: Int) -> Rational {
  opaque

  require bottom > 0
  claim result.top * bottom == top * result.bottom

  shares = factoring(top, bottom)
  proof divisor.shares_are_coprime(top, bottom, shares.a_share, shares.b_share)
  Rational { top: shares.a_share, bottom: shares.b_share }
}

pub spec fn whole(number: Int) -> Rational {
  claim result.top == number and result.bottom == 1

  proof divisor.one_has_no_factor(number)

  Rational { top: number, bottom: 1 }
}

pub spec fn Rational.plus(self, other: Rational) -> Rational {
  opaque
  ratio(@top * other.bottom + other.top * @bottom, @bottom * other.bottom)
}

pub spec fn Rational.times(self, other: Rational) -> Rational {
  opaque
  ratio(@top * other.top, @bottom * other.bottom)
}

pub spec fn Rational.negated(self) -> Rational { whole(-1).times(self) }
pub spec fn Rational.minus(self, other: Rational) -> Rational { @plus(other.negated()) }

// The reciprocal of 0 is taken to be 0.
pub spec fn Rational.reciprocal(self) -> Rational {
  opaque
  if @top == 0 { self } else if @top > 0 { ratio(@bottom, @top) } else { ratio(-@bottom, -@top) }
}

pub spec fn Rational.power(self, count: Int) -> Rational {
  decreases count

  if count <= 0 { whole(1) } else { @times(@power(count - 1)) }
}

pub spec fn Rational.signed_power(self, count: Int) -> Rational {
  if count < 0 { @reciprocal().power(-count) } else { @power(count) }
}

// Says that this number is top / bottom.
pub spec fn Rational.equals(self, top: Int, bottom: Int) -> Bool {
  bottom != 0 and @top * bottom == top * @bottom
}

// Two numbers that equal the same ratio are the same.
pub proof fn same_ratio(a: Rational, b: Rational, top: Int, bottom: Int) {
  require a.equals(top, bottom), b.equals(top, bottom)
  claim a == b

  divisor.lowest_terms_are_unique(a.top, a.bottom, b.top, b.bottom)
}

// The rule for adding ratios holds whether or not they're in lowest terms.
pub proof fn sum_of_ratios(a: Rational, p: Int, q: Int, b: Rational, r: Int, s: Int) {
  require a.equals(p, q), b.equals(r, s)
  claim a.plus(b).equals(p * s + r * q, q * s)

  unfold a.plus(b)
  sum = a.plus(b)
  prove (sum.top * (q * s) - (p * s + r * q) * sum.bottom) * (a.bottom * b.bottom) == 0
}

pub proof fn product_of_ratios(a: Rational, p: Int, q: Int, b: Rational, r: Int, s: Int) {
  require a.equals(p, q), b.equals(r, s)
  claim a.times(b).equals(p * r, q * s)

  unfold a.times(b)
  product = a.times(b)
  prove (product.top * (q * s) - p * r * product.bottom) * (a.bottom * b.bottom) == 0
}

pub proof fn sum_of(a: Rational, b: Rational) {
  claim a.plus(b).equals(a.top * b.bottom + b.top * a.bottom, a.bottom * b.bottom)
}

pub proof fn product_of(a: Rational, b: Rational) {
  claim a.times(b).equals(a.top * b.top, a.bottom * b.bottom)
}

pub proof fn sum_commutes(a: Rational, b: Rational) {
  about a.plus(b)
  claim a.plus(b) == b.plus(a)
}

pub proof fn product_commutes(a: Rational, b: Rational) {
  about a.times(b)
  claim a.times(b) == b.times(a)
}

pub proof fn sum_regroups(a: Rational, b: Rational, c: Rational) {
  claim a.plus(b).plus(c) == a.plus(b.plus(c))

  (ab, bc) = (a.top * b.bottom + b.top * a.bottom, b.top * c.bottom + c.top * b.bottom)
  sum_of_ratios(a.plus(b), ab, a.bottom * b.bottom, c, c.top, c.bottom)
  sum_of_ratios(a, a.top, a.bottom, b.plus(c), bc, b.bottom * c.bottom)
  top = ab * c.bottom + c.top * (a.bottom * b.bottom)
  same_ratio(a.plus(b).plus(c), a.plus(b.plus(c)), top, a.bottom * b.bottom * c.bottom)
}

pub proof fn sums_interchange(a: Rational, b: Rational, c: Rational, d: Rational) {
  claim a.plus(b).plus(c.plus(d)) == a.plus(c).plus(b.plus(d))

  sum_regroups(b, c, d)
  sum_regroups(c, b, d)
}

pub proof fn product_regroups(a: Rational, b: Rational, c: Rational) {
  claim a.times(b).times(c) == a.times(b.times(c))

  product_of_ratios(a.times(b), a.top * b.top, a.bottom * b.bottom, c, c.top, c.bottom)
  product_of_ratios(a, a.top, a.bottom, b.times(c), b.top * c.top, b.bottom * c.bottom)
  (top, bottom) = (a.top * b.top * c.top, a.bottom * b.bottom * c.bottom)
  same_ratio(a.times(b).times(c), a.times(b.times(c)), top, bottom)
}

pub proof fn product_distributes(a: Rational, b: Rational, c: Rational) {
  claim a.times(b.plus(c)) == a.times(b).plus(a.times(c))

  (ab, ac) = (a.bottom * b.bottom, a.bottom * c.bottom)
  bc = b.top * c.bottom + c.top * b.bottom
  product_of_ratios(a, a.top * a.bottom, a.bottom * a.bottom, b.plus(c), bc, b.bottom * c.bottom)
  sum_of_ratios(a.times(b), a.top * b.top, ab, a.times(c), a.top * c.top, ac)
  same_ratio(a.times(b.plus(c)), a.times(b).plus(a.times(c)), a.top * a.bottom * bc, ab * ac)
}

pub proof fn zero_adds_nothing(a: Rational) {
  about whole(0).plus(a)
  about a.plus(whole(0))
  claim whole(0).plus(a) == a and a.plus(whole(0)) == a

  same_ratio(whole(0).plus(a), a, a.top, a.bottom)
}

pub proof fn one_changes_nothing(a: Rational) {
  about whole(1).times(a)
  about a.times(whole(1))
  claim whole(1).times(a) == a and a.times(whole(1)) == a

  same_ratio(whole(1).times(a), a, a.top, a.bottom)
}

pub proof fn zero_absorbs(a: Rational) {
  about whole(0).times(a)
  about a.times(whole(0))
  claim whole(0).times(a) == whole(0) and a.times(whole(0)) == whole(0)

  same_ratio(whole(0).times(a), whole(0), 0, a.bottom)
}

pub proof fn whole_numbers_agree(m: Int, n: Int) {
  claim whole(m).plus(whole(n)) == whole(m + n) and whole(m).times(whole(n)) == whole(m * n)

  same_ratio(whole(m).plus(whole(n)), whole(m + n), m + n, 1)
  same_ratio(whole(m).times(whole(n)), whole(m * n), m * n, 1)
}

pub proof fn negation_of(a: Rational) {
  claim a.negated().top == -a.top and a.negated().bottom == a.bottom

  divisor.signs_are_ignored(a.top, a.bottom)
  same_ratio(a.negated(), Rational { top: -a.top, bottom: a.bottom }, -a.top, a.bottom)
}

pub proof fn only_zero_has_top_zero(a: Rational) { claim (a.top == 0) == (a == whole(0)) }

pub proof fn reciprocal_of(a: Rational) {
  require a.top != 0
  claim a.reciprocal().equals(a.bottom, a.top)
  claim a.times(a.reciprocal()) == whole(1)

  product_of_ratios(a, a.top, a.bottom, a.reciprocal(), a.bottom, a.top)
  same_ratio(a.times(a.reciprocal()), whole(1), a.top * a.bottom, a.bottom * a.top)
}

pub proof fn division_is_undone(a: Rational, b: Rational) {
  require b.top != 0
  claim a.times(b.reciprocal()).times(b) == a

  reciprocal_of(b)
  product_regroups(a, b.reciprocal(), b)
}

pub proof fn subtraction_is_undone(a: Rational, b: Rational) {
  claim b.plus(a.minus(b)) == a

  product_distributes(b, whole(-1), whole(1))
  prove b.negated().plus(b) == whole(0) by {
    prove b.times(whole(-1).plus(whole(1))) == whole(0).times(b)
  }

  sum_regroups(a, b.negated(), b)
  prove a.plus(whole(0)) == whole(0).plus(a)
}

pub proof fn power_of(a: Rational, count: Int) {
  require count >= 0
  decreases count
  claim a.power(count).equals(a.top.power(count), a.bottom.power(count))

  if count > 0 {
    power_of(a, count - 1)
    product_of_ratios(
      a,
      a.top,
      a.bottom,
      a.power(count - 1),
      a.top.power(count - 1),
      a.bottom.power(count - 1),
    )
  }
}

pub proof fn negation_leaves_product(a: Rational, b: Rational) {
  claim a.times(b.negated()) == a.times(b).negated()

  product_regroups(a, whole(-1), b)
}

pub proof fn product_is_zero(a: Rational, b: Rational) {
  claim (a.times(b) == whole(0)) == (a == whole(0) or b == whole(0))

  product_of(a, b)
  only_zero_has_top_zero(a)
  only_zero_has_top_zero(b)
  only_zero_has_top_zero(a.times(b))
}
