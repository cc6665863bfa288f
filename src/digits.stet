// Rounds a number for printing, but only if its interval is narrow enough to settle the digits.
part proofs/digits

import big { Integer }
import ./fraction { Fraction }
import ./interval { Imprecise, Interval }
import ./rational { Rational }

// The number units * 10^exponent.
pub data Rounded { units: Integer, exponent: Int }

pub fn Rounded.number(self) -> Fraction { fraction.decimal(@units, @exponent) }

// Returns true if `x` differs from this by at most top / bottom of the last digit.
pub spec fn Rounded.is_within(self, x: Rational, top: Int, bottom: Int) -> Bool {
  last_digit = x.bottom * big.power(10, @exponent)
  error = x.top * big.power(10, -@exponent) - @units.value() * last_digit
  -top * last_digit <= error * bottom <= top * last_digit
}

// Right digits are off by at most half of the last one, and 1e-18 of it for a tie.
pub spec fn Rounded.is_right_for(self, x: Rational) -> Bool {
  @is_within(x, 500_000_000_000_000_001, 1_000_000_000_000_000_000)
}

fn nearest(x: Fraction, exponent: Int) -> Rounded {
  claim result.exponent == exponent and result.is_within(x.value(), 1, 2)

  Rounded { units: x.times(fraction.power_of_ten(-exponent)).rounded(:half_up), exponent }
}

fn nearest_six_digits(x: Fraction) -> Rounded {
  require x.sign() != 0

  claim result.is_within(x.value(), 1, 2)

  // Start with an exponent that's sure to give too many digits. A bit is 0.30103 of a digit.
  bits = x.numerator.magnitude.bit_length() - x.denominator.magnitude.bit_length()
  var rounded = nearest(x, (bits * 30_103).floor_div(100_000) - 7)
  while rounded.units.abs().compare(Integer.from_int(999_999)) > 0 {
    rounded = nearest(x, rounded.exponent + 1)
  }

  rounded
}

const tie_parts = 1_000_000_000_000_000_000

// No precision can settle a number that's exactly halfway, such as the curvature 0.001953125 of a
// circle of radius 512. So an interval narrower than 1e-18 of the last digit counts as a tie.
fn is_tie(x: Interval, exponent: Int) -> Bool {
  claim result == is_narrow(x.low().value(), x.high().value(), exponent)

  width_in_digits = x.width().times(fraction.power_of_ten(-exponent))
  widest = fraction.ratio(1, tie_parts)
  prove width_in_digits.value().top
    == (x.high().value().top - x.low().value().top) * big.power(10, -exponent)
  not width_in_digits.is_above(widest)
}

// Chooses the digits for `x`, given those of its two bounds. A tie goes away from zero.
fn settle(x: Interval, low: Rounded, high: Rounded) -> Rounded {
  proved require low.is_within(x.low().value(), 1, 2), high.is_within(x.high().value(), 1, 2)

  claim if succeeds { result == low or result == high }
  claim every number: Rational {
    if succeeds and x.holds(number) { result.is_right_for(number) }
  } by {
    if low == high {
      same_at_both_bounds(result, x.low().value(), number, x.high().value())
    } else {
      tie_is_close(result, x.low().value(), number, x.high().value())
    }
  }

  if low == high { return low }

  outer = if x.low().sign() > 0 { high } else { low }
  if not is_tie(x, outer.exponent) { fail Imprecise {} }
  outer
}

pub fn to_places(x: Interval, places: Size) -> Rounded {
  claim if succeeds { result.exponent == -places }
  claim every number: Rational {
    if succeeds and x.holds(number) { result.is_right_for(number) }
  }

  settle(x, nearest(x.low(), -places), nearest(x.high(), -places))
}

// Rounds to six significant digits. The answer is zero only if `x` is exactly zero.
pub fn to_six_digits(x: Interval) -> Rounded {
  claim every number: Rational {
    if succeeds and x.holds(number) { result.is_right_for(number) }
  }

  (low, high) = (x.low(), x.high())
  if low.sign() != high.sign() { fail Imprecise {} }
  if low.sign() == 0 { return Rounded { units: Integer.from_int(0), exponent: -5 } }

  settle(x, nearest_six_digits(low), nearest_six_digits(high))
}

fn with_point(units: Integer, places: Int) -> Text {
  figures = units.abs().decimal().pad_start(places + 1, '0')
  point = figures.size - places
  sign = if units.negative { "-" } else { "" }
  "{sign}{figures[..point]}.{figures[point..]}"
}

// Writes an answer from `to_places`, as in -12.500000.
pub fn Rounded.fixed(self) -> Text {
  require @exponent < 0

  with_point(@units, -@exponent)
}

// Writes an answer from `to_six_digits`, as in -1.25000e-03.
pub fn Rounded.scientific(self) -> Text {
  require @units.is_zero() or @units.abs().decimal().size == 6

  exponent = @exponent + 5
  sign = if exponent < 0 { "-" } else { "+" }
  "{with_point(@units, 5)}e{sign}{exponent.abs().zero_pad(2)}"
}
