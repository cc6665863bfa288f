// The algebra behind digits.stet's claims.
part of digits

// Says that low <= x <= high, where the bounds have one denominator.
spec fn is_between(low: Fraction, x: Fraction, high: Fraction) -> Bool {
  low.bottom() == high.bottom() and not low.exceeds(x) and not x.exceeds(high)
}

spec fn is_narrow(low: Fraction, high: Fraction, exponent: Int) -> Bool {
  (high.top() - low.top()) * big.power(10, -exponent) * tie_parts
    <= low.bottom() * big.power(10, exponent)
}

// If low <= x <= high, then x is as close to the rounded number as both bounds are.
proof fn between_is_within(
  rounded: Rounded,
  low: Fraction,
  x: Fraction,
  high: Fraction,
  top: Int,
  bottom: Int,
) {
  require bottom > 0, is_between(low, x, high)
  require rounded.is_within(low, top, bottom), rounded.is_within(high, top, bottom)

  claim rounded.is_within(x, top, bottom)

  spec up = big.power(10, rounded.exponent)
  spec scale = big.power(10, -rounded.exponent) * bottom
  spec center = rounded.units.value() * bottom
  chain_fractions((center - top) * up, scale, low.top(), low.bottom(), x.top(), x.bottom())
  chain_fractions(x.top(), x.bottom(), high.top(), high.bottom(), (center + top) * up, scale)
}

proof fn same_at_both_bounds(rounded: Rounded, low: Fraction, x: Fraction, high: Fraction) {
  require is_between(low, x, high), rounded.is_within(low, 1, 2), rounded.is_within(high, 1, 2)

  claim rounded.is_right_for(x)

  between_is_within(rounded, low, x, high, 1, 2)
}

proof fn tie_is_close(rounded: Rounded, low: Fraction, x: Fraction, high: Fraction) {
  require is_between(low, x, high), rounded.is_within(low, 1, 2) or rounded.is_within(high, 1, 2)
  require is_narrow(low, high, rounded.exponent)

  claim rounded.is_right_for(x)

  prove low.top() <= high.top()

  between_is_within(rounded, low, x, high, tie_parts / 2 + 1, tie_parts)
}
