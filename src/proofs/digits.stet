// The algebra behind digits.stet's claims.
part of digits

// Says that low <= x <= high, where the bounds have one denominator.
spec fn is_between(low: Rational, x: Rational, high: Rational) -> Bool {
  low.bottom == high.bottom and not low.exceeds(x) and not x.exceeds(high)
}

spec fn is_narrow(low: Rational, high: Rational, exponent: Int) -> Bool {
  (high.top - low.top) * big.power(10, -exponent) * tie_parts
    <= low.bottom * big.power(10, exponent)
}

proof fn same_at_both_bounds(rounded: Rounded, low: Rational, x: Rational, high: Rational) {
  require is_between(low, x, high), rounded.is_within(low, 1, 2), rounded.is_within(high, 1, 2)

  claim rounded.is_right_for(x)
}

proof fn tie_is_close(rounded: Rounded, low: Rational, x: Rational, high: Rational) {
  require is_between(low, x, high), rounded.is_within(low, 1, 2) or rounded.is_within(high, 1, 2)
  require is_narrow(low, high, rounded.exponent)

  claim rounded.is_right_for(x)
}
