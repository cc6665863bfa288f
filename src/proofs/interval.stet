// The algebra behind interval.stet's claims. In each lemma, `one` is the number of steps in 1.
part of interval

// Says that low / one <= top / bottom <= high / one.
spec fn brackets(low: Int, high: Int, one: Int, top: Int, bottom: Int) -> Bool {
  low * bottom <= top * one <= high * bottom
}

proof fn comparison_holds(bounds: Interval, x: Rational, limit: Rational) {
  require bounds.holds(x)

  spec one = big.power(2, bounds.bits)
  claim if bounds.low_steps.value() * limit.bottom > limit.top * one {
    x.top * limit.bottom > limit.top * x.bottom
  }

  claim if bounds.high_steps.value() * limit.bottom <= limit.top * one {
    x.top * limit.bottom <= limit.top * x.bottom
  }
}

proof fn sum_holds(a: Interval, b: Interval, x: Rational, y: Rational) {
  require a.bits == b.bits, a.holds(x), b.holds(y)

  spec one = big.power(2, a.bits)
  claim brackets(
    a.low_steps.value() + b.low_steps.value(),
    a.high_steps.value() + b.high_steps.value(),
    one,
    x.top * y.bottom + y.top * x.bottom,
    x.bottom * y.bottom,
  )

  // Put each of the four bounds over the common denominator.
  multiply_inequality(a.low_steps.value() * x.bottom, x.top * one, y.bottom)
  multiply_inequality(x.top * one, a.high_steps.value() * x.bottom, y.bottom)
  multiply_inequality(b.low_steps.value() * y.bottom, y.top * one, x.bottom)
  multiply_inequality(y.top * one, b.high_steps.value() * y.bottom, x.bottom)
}

// If top / bottom is between low and high, its multiple is between any bounds on their multiples.
proof fn multiple_is_between(
  low: Int,
  high: Int,
  top: Int,
  bottom: Int,
  factor: Int,
  below: Int,
  above: Int,
) {
  require bottom > 0, low * bottom <= top <= high * bottom
  require below <= low * factor <= above, below <= high * factor <= above

  claim below * bottom <= top * factor <= above * bottom

  multiply_inequality(below, low * factor, bottom)
}

// Any `low` and `high` will do whose multiples of `one` are outside the four products of the
// bounds.
proof fn product_holds(a: Interval, b: Interval, x: Rational, y: Rational, low: Int, high: Int) {
  require a.bits == b.bits, a.holds(x), b.holds(y)

  spec one = big.power(2, a.bits)
  spec (a_low, a_high) = (a.low_steps.value(), a.high_steps.value())
  spec (b_low, b_high) = (b.low_steps.value(), b.high_steps.value())

  require low * one <= a_low * b_low <= high * one, low * one <= a_low * b_high <= high * one
  require low * one <= a_high * b_low <= high * one, low * one <= a_high * b_high <= high * one

  claim brackets(low, high, one, x.top * y.top, x.bottom * y.bottom)

  multiple_is_between(a_low, a_high, x.top * one, x.bottom, b_low, low * one, high * one)
  multiple_is_between(
    b_low,
    b_high,
    y.top * one,
    y.bottom,
    x.top * one,
    low * one * x.bottom,
    high * one * x.bottom,
  )
}

proof fn multiple_holds(a: Interval, x: Rational, factor: Rational, low: Int, high: Int) {
  require a.holds(x)

  spec one = big.power(2, a.bits)
  spec (below, above) = (low * factor.bottom, high * factor.bottom)

  require below <= a.low_steps.value() * factor.top <= above
  require below <= a.high_steps.value() * factor.top <= above

  claim brackets(low, high, one, x.top * factor.top, x.bottom * factor.bottom)

  multiple_is_between(
    a.low_steps.value(),
    a.high_steps.value(),
    x.top * one,
    x.bottom,
    factor.top,
    below,
    above,
  )
}

proof fn reciprocal_holds(a: Interval, x: Rational, low: Int, high: Int) {
  spec one = big.power(2, a.bits)

  require a.holds(x), a.low_steps.value() > 0
  require low * a.high_steps.value() <= one * one <= high * a.low_steps.value()

  claim x.top > 0 and brackets(low, high, one, x.bottom, x.top)

  chain_fractions(low, one, one, a.high_steps.value(), x.bottom, x.top)
  chain_fractions(x.bottom, x.top, one, a.low_steps.value(), high, one)
}
