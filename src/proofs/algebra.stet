// Lemmas about inequalities, which the other proofs share.
import ../rational { Rational }

pub proof fn multiply_inequality(a: Int, b: Int, factor: Int) {
  require a <= b, factor >= 0

  claim a * factor <= b * factor
}

pub proof fn cancel_factor(a: Int, b: Int, factor: Int) {
  require a * factor <= b * factor, factor > 0

  claim a <= b
}

// If a / b <= c / d <= e / f, then a / b <= e / f.
pub proof fn chain_fractions(a: Int, b: Int, c: Int, d: Int, e: Int, f: Int) {
  require b > 0, d > 0, f > 0

  claim if a * d <= c * b and c * f <= e * d { a * f <= e * b }
}

pub proof fn keep_order(a: Rational, b: Rational, c: Rational) {
  claim if not a.exceeds(b) and not b.exceeds(c) { not a.exceeds(c) }
}

pub spec fn magnitude(n: Int) -> Int { max(n, -n) }

pub proof fn product_is_bounded(a: Int, b: Int, a_bound: Int, b_bound: Int) {
  require magnitude(a) <= a_bound, magnitude(b) <= b_bound

  claim magnitude(a * b) <= a_bound * b_bound
}

pub proof fn sums_keep_order(a: Rational, b: Rational, c: Rational, d: Rational) {
  require not a.exceeds(b), not c.exceeds(d)

  claim not a.plus(c).exceeds(b.plus(d))
}

pub proof fn product_is_within(a: Rational, b: Rational, a_bound: Rational, b_bound: Rational) {
  require a.is_within(a_bound), b.is_within(b_bound)

  claim a.times(b).is_within(a_bound.times(b_bound))

  product_is_bounded(
    a.top * a_bound.bottom,
    b.top * b_bound.bottom,
    a_bound.top * a.bottom,
    b_bound.top * b.bottom,
  )
}

pub proof fn sum_is_within(a: Rational, b: Rational, a_bound: Rational, b_bound: Rational) {
  require a.is_within(a_bound), b.is_within(b_bound)

  claim a.plus(b).is_within(a_bound.plus(b_bound))

  sums_keep_order(a, a_bound, b, b_bound)
  sums_keep_order(a.negated(), a_bound, b.negated(), b_bound)
}

pub proof fn chain_equals(a: Rational, b: Rational, c: Rational) {
  require a.equals(b), b.equals(c)

  claim a.equals(c)
}

pub proof fn equal_products(a: Rational, b: Rational, factor: Rational) {
  require a.equals(b)

  claim a.times(factor).equals(b.times(factor))
}

pub proof fn equal_sums(a: Rational, b: Rational, c: Rational, d: Rational) {
  require a.equals(b), c.equals(d)

  claim a.plus(c).equals(b.plus(d))
}

pub proof fn add_nothing(a: Rational, b: Rational) {
  claim if b.top == 0 { a.plus(b).equals(a) }
}

// Shows that two numbers are equal, without multiplying each by the other's denominator.
pub proof fn cancel_common(a: Rational, lowest: Rational, factor: Int) {
  require a.top == lowest.top * factor, a.bottom == lowest.bottom * factor

  claim a.equals(lowest)
}
