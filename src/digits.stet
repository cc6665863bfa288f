// Rounds a number for printing, but only if its estimate is narrow enough to settle the digits.
part proofs/digits

import big { Integer }
import ./estimate { Estimate }
import ./fraction { Fraction }
import ./interval { Imprecise }
import ./proofs/algebra { multiply_inequality }
import ./rational { Rational }
import ./spelling { Spelling }

// The number units * 10^exponent.
pub data Rounded { units: Integer, exponent: Int }

pub fn Rounded.number(self) -> Fraction { fraction.decimal(@units, @exponent) }

pub fn Rounded.negated(self) -> Rounded { Rounded { ..self, units: @units.neg() } }

pub fn Rounded.is_below(self, other: Rounded) -> Bool {
  require @exponent == other.exponent

  claim result == (@units.value() < other.units.value())

  @units.compare(other.units) < 0
}

pub spec fn Rounded.value(self) -> Rational { rational.decimal(@units.value(), @exponent) }

// Returns true if this is the nearest number to `x` that ends at its last digit. If two are equally
// near, it has to be the one that's farther from zero.
pub spec fn Rounded.is_rounding_of(self, x: Rational) -> Bool {
  last_digit = x.bottom * big.power(10, @exponent)
  error = @units.value() * last_digit - x.top * big.power(10, -@exponent)
  outward_error = if x.top < 0 { -error } else { error }
  -last_digit < 2 * outward_error <= last_digit
}

// Returns what `x` prints as with this many places, counted in its last place.
pub spec fn printed(x: Rational, places: Int) -> Int {
  opaque

  size = (2 * x.abs().top * big.power(10, places) + x.bottom) / (2 * x.bottom)
  if x.top < 0 { -size } else { size }
}

// Returns true if `x` rounds to at least a million of 10^exponent.
pub spec fn has_seven_digits(x: Rational, exponent: Int) -> Bool {
  2 * x.abs().top * big.power(10, -exponent) >= 1_999_999 * x.bottom * big.power(10, exponent)
}

// Returns true if this is `x` to six significant digits. It has to end at the finest place that
// can, or 1.00000 would do for 0.999996.
pub spec fn Rounded.is_six_digits_of(self, x: Rational) -> Bool {
  if x.top == 0 { return @units.value() == 0 }

  @is_rounding_of(x)
    and 100_000 <= max(@units.value(), -@units.value()) <= 999_999
    and has_seven_digits(x, @exponent - 1)
}

pub fn nearest(x: Fraction, exponent: Int) -> Rounded {
  claim result.exponent == exponent and result.is_rounding_of(x.value())

  Rounded { units: x.times(fraction.power_of_ten(-exponent)).rounded(:half_up), exponent }
}

fn Rounded.is_too_long(self) -> Bool {
  claim every x: Rational {
    if @is_rounding_of(x) { result == has_seven_digits(x, @exponent) }
  }

  claim result == not (-999_999 <= @units.value() <= 999_999)

  @units.abs().compare(Integer.from_int(999_999)) > 0
}

fn nearest_six_digits(x: Fraction) -> Rounded {
  claim result.is_six_digits_of(x.value())

  if x.sign() == 0 { return Rounded { units: Integer.from_int(0), exponent: -5 } }

  // Find an exponent that gives too many digits, and then the first that doesn't. A bit is 0.30103
  // of a digit.
  bits = x.numerator.magnitude.bit_length() - x.denominator.magnitude.bit_length()
  var rounded = nearest(x, (bits * 30_103).floor_div(100_000) - 6)
  while not rounded.is_too_long() {
    invariant rounded.is_rounding_of(x.value())

    rounded = nearest(x, rounded.exponent - 1)
  }

  loop {
    invariant has_seven_digits(x.value(), rounded.exponent)

    rounded = nearest(x, rounded.exponent + 1)
    if not rounded.is_too_long() {
      proof keeps_six_digits(rounded, x.value())
      return rounded
    }
  }
}

// In these two, the bounds have to round alike. An interval around a tie never does, however narrow
// it is, and nor can it be told from one that's just beside a tie. So a tie has to be known
// exactly.
pub fn to_places(x: Estimate, places: Size) -> Rounded {
  claim if succeeds { result.exponent == -places }
  claim every number: Rational {
    if succeeds and x.holds(number) { result.is_rounding_of(number) }
  } by {
    same_at_both_bounds(result, x.low.value(), number, x.high.value())
  }

  claim if x.low == x.high { succeeds }

  rounded = nearest(x.low, -places)
  if x.high != x.low and rounded != nearest(x.high, -places) { fail Imprecise {} }
  rounded
}

pub fn to_six_digits(x: Estimate) -> Rounded {
  claim every number: Rational {
    if succeeds and x.holds(number) { result.is_six_digits_of(number) }
  } by {
    six_digits_at_both_bounds(result, x.low.value(), number, x.high.value())
  }

  claim if x.low == x.high { succeeds }

  rounded = nearest_six_digits(x.low)
  if x.high != x.low and rounded != nearest_six_digits(x.high) { fail Imprecise {} }
  rounded
}

fn with_point(units: Integer, places: Size) -> Text {
  claim result == spelling_of(units.value(), places).text()

  unpadded = units.abs().decimal()
  figures = unpadded.pad_start(places + 1, '0')
  proof digits_are_characters(unpadded)
  prove figures == zero_padded(max(units.value(), -units.value()), places + 1)
  point = figures.size - places
  sign = if units.negative { "-" } else { "" }
  "{sign}{figures[..point]}.{figures[point..]}"
}

// Writes an answer from `to_places`, as in -12.500000.
pub fn Rounded.fixed(self) -> Text {
  require @exponent < 0

  claim spelling.is_fixed(result, @value(), -@exponent) by {
    spells_units(@units.value(), -@exponent)
    prove spelling_of(@units.value(), -@exponent).shows(result, @value(), -@exponent)
  }

  with_point(@units, -@exponent)
}

// Writes an answer from `to_six_digits`, as in -1.25000e-03.
pub fn Rounded.scientific(self) -> Text {
  require @units.is_zero() or @units.abs().decimal().size == 6

  claim spelling.is_scientific(result, @value())

  exponent = @exponent + 5
  sign = if exponent < 0 { "-" } else { "+" }
  power = "{sign}{exponent.abs().zero_pad(2)}"
  text = "{with_point(@units, 5)}e{power}"
  proof {
    spells_units(@units.value(), 5)
    exponent_reads_back(exponent)
    prove Spelling { ..spelling_of(@units.value(), 5), exponent: power.bytes }.shows(
      text,
      @value(),
      5,
    )
  }

  text
}
