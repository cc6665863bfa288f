// Lemmas about inequalities, which the other proofs share.
import ../rational { Rational }

pub proof fn multiply_inequality(a: Int, b: Int, factor: Int) {
  require a <= b, factor >= 0

  claim a * factor <= b * factor
}

pub proof fn cancel_factor(a: Int, b: Int, factor: Int) {
  require a * factor <= b * factor, factor > 0

  claim a <= b
}

// If a / b <= c / d <= e / f, then a / b <= e / f.
pub proof fn chain_fractions(a: Int, b: Int, c: Int, d: Int, e: Int, f: Int) {
  require b > 0, d > 0, f > 0

  claim if a * d <= c * b and c * f <= e * d { a * f <= e * b }
}

pub proof fn keep_order(a: Rational, b: Rational, c: Rational) {
  claim if not a.exceeds(b) and not b.exceeds(c) { not a.exceeds(c) }

  chain_fractions(a.top, a.bottom, b.top, b.bottom, c.top, c.bottom)
}
