// What's known of a number that's about to be printed, or compared with a limit.
import ./fraction { Fraction, whole }
import ./interval { Imprecise, Interval }
import ./proofs/algebra { keep_order }
import ./rational { Rational }

// The number is between these. They're the same if it's known exactly.
pub type Estimate { pub readonly low: Fraction, pub readonly high: Fraction }

pub spec fn Estimate.holds(self, x: Rational) -> Bool {
  opaque

  not @low.value().exceeds(x) and not x.exceeds(@high.value())
}

pub fn between(low: Fraction, high: Fraction) -> Estimate {
  claim result.low == low and result.high == high

  Estimate { low, high }
}

pub fn exactly(known: Fraction) -> Estimate {
  claim every x: Rational { result.holds(x) == x.equals(known.value()) }

  Estimate { low: known, high: known }
}

// An exact value is worked out apart from its interval, so each is a check on the other.
pub fn of(bounds: Interval, exact: Fraction? = none) -> Estimate {
  claim every x: Rational {
    result.holds(x) == if exact is some(known) { x.equals(known.value()) } else { bounds.holds(x) }
  }

  (low, high) = (bounds.low(), bounds.high())
  known = exact else return Estimate { low, high }
  if low.is_above(known) or known.is_above(high) { panic("an exact value is outside its interval") }

  exactly(known)
}

// Returns the number that's this far past `start`.
pub fn Estimate.after(self, start: Fraction) -> Estimate {
  claim every x: Rational {
    if @holds(x) { result.holds(start.value().plus(x)) }
  }

  Estimate { low: start.plus(@low), high: start.plus(@high) }
}

pub fn Estimate.abs(self) -> Estimate {
  claim every x: Rational {
    if @holds(x) { result.holds(x.abs()) }
  } by {
    keep_order(x, @high.value(), result.high.value())
    keep_order(x.negated(), @low.value().negated(), result.high.value())
  }

  if @low.sign() >= 0 { return self }
  if @high.sign() <= 0 {
    return Estimate { low: @high.negated(), high: @low.negated() }
  }

  Estimate { low: whole(0), high: fraction.larger(@low.negated(), @high) }
}

pub fn Estimate.larger(self, other: Estimate) -> Estimate {
  claim every x: Rational, y: Rational {
    if @holds(x) and other.holds(y) { result.holds(x.larger(y)) }
  }

  Estimate { low: fraction.larger(@low, other.low), high: fraction.larger(@high, other.high) }
}

// Fails if there are numbers on both sides of the question.
pub fn Estimate.is_above(self, limit: Fraction) -> Bool {
  claim every x: Rational {
    if succeeds and @holds(x) { result == x.exceeds(limit.value()) }
  }

  if @low.is_above(limit) { return true }
  if @high.is_above(limit) { fail Imprecise {} }
  false
}
