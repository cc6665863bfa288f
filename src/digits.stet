// Rounds a number for printing, but only if its interval is narrow enough to settle the digits.
import big { Integer }
import ./fraction { Fraction }
import ./interval { Imprecise, Interval }

// The number units * 10^exponent.
pub data Rounded { units: Integer, exponent: Int }

pub fn Rounded.number(self) -> Fraction { fraction.decimal(@units, @exponent) }

fn nearest(x: Fraction, exponent: Int) -> Rounded {
  Rounded { units: x.times(fraction.power_of_ten(-exponent)).rounded(:half_up), exponent }
}

fn nearest_six_digits(x: Fraction) -> Rounded {
  require x.sign() != 0

  // Start with an exponent that's sure to give too many digits. A bit is 0.30103 of a digit.
  bits = x.numerator.magnitude.bit_length() - x.denominator.magnitude.bit_length()
  var rounded = nearest(x, (bits * 30_103).floor_div(100_000) - 7)
  while rounded.units.abs().compare(Integer.from_int(999_999)) > 0 {
    rounded = nearest(x, rounded.exponent + 1)
  }

  rounded
}

// Chooses the digits for `x`, given those of its two bounds.
//
// No precision can settle a number that's exactly halfway, such as the curvature 0.001953125 of a
// circle of radius 512. So an interval narrower than 1e-20 of the last digit counts as a tie, which
// goes away from zero.
fn settle(x: Interval, low: Rounded, high: Rounded) -> Rounded {
  if low == high { return low }

  tie_width = fraction.power_of_ten(min(low.exponent, high.exponent) - 20)
  if x.width().is_above(tie_width) { fail Imprecise {} }
  if x.low().sign() > 0 { high } else { low }
}

pub fn to_places(x: Interval, places: Size) -> Rounded {
  settle(x, nearest(x.low(), -places), nearest(x.high(), -places))
}

// Rounds to six significant digits. The answer is zero only if `x` is exactly zero.
pub fn to_six_digits(x: Interval) -> Rounded {
  (low, high) = (x.low(), x.high())
  if low.sign() != high.sign() { fail Imprecise {} }
  if low.sign() == 0 { return Rounded { units: Integer.from_int(0), exponent: -5 } }

  settle(x, nearest_six_digits(low), nearest_six_digits(high))
}

fn with_point(units: Integer, places: Int) -> Text {
  figures = units.abs().decimal().pad_start(places + 1, '0')
  point = figures.size - places
  sign = if units.negative { "-" } else { "" }
  "{sign}{figures[..point]}.{figures[point..]}"
}

// Writes an answer from `to_places`, as in -12.500000.
pub fn Rounded.fixed(self) -> Text {
  require @exponent < 0

  with_point(@units, -@exponent)
}

// Writes an answer from `to_six_digits`, as in -1.25000e-03.
pub fn Rounded.scientific(self) -> Text {
  exponent = @exponent + 5
  sign = if exponent < 0 { "-" } else { "+" }
  "{with_point(@units, 5)}e{sign}{exponent.abs().zero_pad(2)}"
}
