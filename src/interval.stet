// Interval arithmetic at any precision. An Interval stands for a number that's only known to lie
// between two bounds. Each operation rounds its bounds outward, so the true answer is never lost,
// and the width of a result shows how many of its digits can be trusted.
part proofs/interval

import big { Integer }
import ./fraction { Fraction }
import ./proofs/algebra { chain_fractions, keep_order, multiply_inequality }
import ./rational { Rational }

// The failure of a step that can't be sure of its answer. More bits may settle it.
pub data Imprecise {}

// How many bits are kept after the binary point.
pub type Bits = Int where 1 <= it <= 1 << 20

// The bounds are counted in steps of 2^-bits.
pub type Interval { low_steps: Integer, high_steps: Integer, pub readonly bits: Bits }

// Returns true if `x` is between the bounds.
pub spec fn Interval.holds(self, x: Rational) -> Bool {
  @low_steps.value() * x.bottom <= x.top * big.power(2, @bits) <= @high_steps.value() * x.bottom
}

pub spec fn step(bits: Int) -> Rational { Rational { top: 1, bottom: big.power(2, bits) } }

fn steps_in_one(bits: Bits) -> Integer { Integer.from_int(1).shl(bits) }

fn divide_down(n: Integer, divisor: Integer) -> Integer {
  claim if divisor.value() > 0 { result.value() * divisor.value() <= n.value() }

  (n.div_rem_floor(divisor) else panic("a denominator is never zero")).quotient
}

fn divide_up(n: Integer, divisor: Integer) -> Integer {
  claim if divisor.value() > 0 { result.value() * divisor.value() >= n.value() }

  divide_down(n.neg(), divisor).neg()
}

fn least(take a: Integer, take b: Integer) -> Integer {
  if a.compare(b) <= 0 { a } else { b }
}

fn greatest(take a: Integer, take b: Integer) -> Integer {
  if a.compare(b) >= 0 { a } else { b }
}

pub fn between(low: Fraction, high: Fraction, bits: Bits) -> Interval {
  claim every x: Rational {
    if not low.value().exceeds(x) and not x.exceeds(high.value()) { result.holds(x) }
  } by {
    keep_order(result.low().value(), low.value(), x)
    keep_order(x, high.value(), result.high().value())
  }

  Interval {
    low_steps: divide_down(low.numerator.shl(bits), low.denominator),
    high_steps: divide_up(high.numerator.shl(bits), high.denominator),
    bits,
  }
}

pub fn around(x: Fraction, bits: Bits) -> Interval {
  claim result.holds(x.value())

  between(x, x, bits)
}

pub fn zero(bits: Bits) -> Interval {
  claim every x: Rational { result.holds(x) == (x.top == 0) }

  around(fraction.whole(0), bits)
}

pub fn Interval.low(self) -> Fraction {
  Fraction { numerator: @low_steps, denominator: steps_in_one(@bits) }
}

pub fn Interval.high(self) -> Fraction {
  Fraction { numerator: @high_steps, denominator: steps_in_one(@bits) }
}

pub fn Interval.width(self) -> Fraction {
  Fraction { numerator: @high_steps.sub(@low_steps), denominator: steps_in_one(@bits) }
}

// Returns a number that's within half a step of the middle.
pub fn Interval.middle(self) -> Fraction {
  Fraction { numerator: @low_steps.add(@high_steps).shr(1), denominator: steps_in_one(@bits) }
}

// Fails if the interval has numbers on both sides of the question.
pub fn Interval.is_above(self, limit: Fraction) -> Bool {
  claim every x: Rational {
    if succeeds and @holds(x) { result == x.exceeds(limit.value()) }
  } by {
    comparison_holds(self, x, limit.value())
  }

  if @low().is_above(limit) { return true }
  if @high().is_above(limit) { fail Imprecise {} }
  false
}

pub fn Interval.is_within(self, outer: Interval) -> Bool {
  claim every x: Rational {
    if result and @holds(x) { outer.holds(x) }
  } by {
    keep_order(outer.low().value(), @low().value(), x)
    keep_order(x, @high().value(), outer.high().value())
  }

  not outer.low().is_above(@low()) and not @high().is_above(outer.high())
}

// Returns true if the number is at most one step from zero. A series is cut off at such terms.
pub fn Interval.is_negligible(self) -> Bool {
  claim every x: Rational {
    if result and @holds(x) { x.is_within(step(@bits)) }
  }

  @low_steps.magnitude.bit_length() <= 1 and @high_steps.magnitude.bit_length() <= 1
}

// Returns the interval of the numbers that `is_negligible` allows.
pub fn negligible(bits: Bits) -> Interval {
  claim every x: Rational {
    if x.is_within(step(bits)) { result.holds(x) }
  }

  Interval { low_steps: Integer.from_int(-1), high_steps: Integer.from_int(1), bits }
}

pub fn Interval.negated(self) -> Interval {
  claim every x: Rational {
    if @holds(x) { result.holds(x.negated()) }
  }

  Interval { low_steps: @high_steps.neg(), high_steps: @low_steps.neg(), bits: @bits }
}

pub fn Interval.abs(self) -> Interval {
  claim every x: Rational {
    if @holds(x) { result.holds(x.abs()) }
  }

  Interval {
    low_steps: greatest(greatest(@low_steps, @high_steps.neg()), Integer.from_int(0)),
    high_steps: greatest(@high_steps, @low_steps.neg()),
    bits: @bits,
  }
}

pub fn Interval.plus(self, other: Interval) -> Interval {
  require @bits == other.bits

  claim every x: Rational, y: Rational {
    if @holds(x) and other.holds(y) { result.holds(x.plus(y)) }
  } by {
    sum_holds(self, other, x, y)
  }

  Interval {
    low_steps: @low_steps.add(other.low_steps),
    high_steps: @high_steps.add(other.high_steps),
    bits: @bits,
  }
}

pub fn Interval.minus(self, other: Interval) -> Interval {
  require @bits == other.bits

  claim every x: Rational, y: Rational {
    if @holds(x) and other.holds(y) { result.holds(x.minus(y)) }
  }

  @plus(other.negated())
}

pub fn Interval.times(self, other: Interval) -> Interval {
  require @bits == other.bits

  claim every x: Rational, y: Rational {
    if @holds(x) and other.holds(y) { result.holds(x.times(y)) }
  } by {
    product_holds(self, other, x, y, result.low_steps.value(), result.high_steps.value())
  }

  a = @low_steps.mul(other.low_steps)
  b = @low_steps.mul(other.high_steps)
  c = @high_steps.mul(other.low_steps)
  d = @high_steps.mul(other.high_steps)
  lowest = least(least(a, b), least(c, d))
  highest = greatest(greatest(a, b), greatest(c, d))
  Interval { low_steps: lowest.shr(@bits), high_steps: highest.neg().shr(@bits).neg(), bits: @bits }
}

// Multiplies by an exact number.
pub fn Interval.scaled(self, factor: Fraction) -> Interval {
  claim every x: Rational {
    if @holds(x) { result.holds(x.times(factor.value())) }
  } by {
    prove @low_steps.value() <= @high_steps.value()
    multiple_holds(self, x, factor.value(), result.low_steps.value(), result.high_steps.value())
  }

  a = @low_steps.mul(factor.numerator)
  b = @high_steps.mul(factor.numerator)
  (lowest, highest) = if factor.sign() >= 0 { (a, b) } else { (b, a) }
  Interval {
    low_steps: divide_down(lowest, factor.denominator),
    high_steps: divide_up(highest, factor.denominator),
    bits: @bits,
  }
}

// Returns one over a positive number. Fails if the interval reaches down to zero.
pub fn Interval.reciprocal(self) -> Interval {
  claim every x: Rational {
    if succeeds and @holds(x) { x.top > 0 and result.holds(x.reciprocal()) }
  } by {
    reciprocal_holds(self, x, result.low_steps.value(), result.high_steps.value())
  }

  if @low_steps.sign() <= 0 { fail Imprecise {} }

  square = steps_in_one(@bits).shl(@bits)
  Interval {
    low_steps: divide_down(square, @high_steps),
    high_steps: divide_up(square, @low_steps),
    bits: @bits,
  }
}
