// The algebra behind digits.stet's claims.
part of digits

// If a / b <= c / d, then a bound on either is a bound on the other.
proof fn pass_bound(a: Rational, b: Rational, scale: Int, bound: Int) {
  require not a.exceeds(b), scale > 0

  claim if a.top * scale >= bound * a.bottom { b.top * scale >= bound * b.bottom }
  claim if a.top * scale > bound * a.bottom { b.top * scale > bound * b.bottom }
  claim if b.top * scale <= bound * b.bottom { a.top * scale <= bound * a.bottom }
  claim if b.top * scale < bound * b.bottom { a.top * scale < bound * a.bottom }
}

proof fn same_at_both_bounds(rounded: Rounded, low: Rational, x: Rational, high: Rational) {
  require not low.exceeds(x), not x.exceeds(high)
  require rounded.is_rounding_of(low), rounded.is_rounding_of(high)

  claim rounded.is_rounding_of(x)

  spec (scale, digit) = (2 * big.power(10, -rounded.exponent), big.power(10, rounded.exponent))
  pass_bound(low, x, scale, (2 * rounded.units.value() - 1) * digit)
  pass_bound(x, high, scale, (2 * rounded.units.value() + 1) * digit)
  pass_bound(low, x, 1, 0)
}

proof fn six_digits_at_both_bounds(rounded: Rounded, low: Rational, x: Rational, high: Rational) {
  require not low.exceeds(x), not x.exceeds(high)
  require rounded.is_six_digits_of(low), rounded.is_six_digits_of(high)

  claim rounded.is_six_digits_of(x)

  pass_bound(low, x, 1, 0)
  pass_bound(x, high, 1, 0)
  if low.top != 0 {
    same_at_both_bounds(rounded, low, x, high)
    spec finer = rounded.exponent - 1
    pass_bound(low, x, 2 * big.power(10, -finer), 1_999_999 * big.power(10, finer))
    pass_bound(x, high, 2 * big.power(10, -finer), -1_999_999 * big.power(10, finer))
  }
}

// This is `is_rounding_of`, where `scale` is the number of last places in 1.
spec fn rounds_to(x: Rational, units: Int, scale: Int) -> Bool {
  (below, above) = ((2 * units - 1) * x.bottom, (2 * units + 1) * x.bottom)
  if x.top < 0 {
    below < x.top * (2 * scale) <= above
  } else {
    below <= x.top * (2 * scale) < above
  }
}

proof fn rounds_to_printed(x: Rational, places: Int) {
  claim rounds_to(x, printed(x, places), big.power(10, places))
}

pub proof fn printing_keeps_order(x: Rational, y: Rational, places: Int) {
  claim if not x.exceeds(y) { printed(x, places) <= printed(y, places) }
  claim if not y.exceeds(x) { printed(y, places) <= printed(x, places) }

  rounds_to_printed(y, places)
}

pub proof fn is_what_prints(rounded: Rounded, x: Rational, places: Int) {
  require places >= 0, rounded.exponent == -places

  claim rounded.is_rounding_of(x) == (rounded.units.value() == printed(x, places))
}

pub proof fn sign_is_printed(x: Rational, places: Int) {
  claim printed(x.negated(), places) == -printed(x, places)
}

// Two numbers that are a last place or more apart never print the same.
pub proof fn a_last_place_shows(x: Rational, y: Rational, places: Int) {
  require (y.top * x.bottom - x.top * y.bottom) * big.power(10, places) >= x.bottom * y.bottom

  claim printed(x, places) < printed(y, places)

  rounds_to_printed(y, places)
}

// What has seven digits in one place has at least six in the next.
proof fn keeps_six_digits(rounded: Rounded, x: Rational) {
  require rounded.is_rounding_of(x), has_seven_digits(x, rounded.exponent - 1)

  claim rounded.units.value() <= -100_000 or 100_000 <= rounded.units.value()
}

// Returns the parts of what `with_point` writes.
spec fn spelling_of(units: Int, places: Int) -> Spelling {
  require places >= 0

  figures = zero_padded(max(units, -units), places + 1)
  point = max(figures.size - places, 0)
  Spelling {
    sign: if units < 0 { "-" } else { "" },
    whole: figures[..point],
    has_point: true,
    fraction: figures[point..],
    exponent: none,
  }
}

proof fn spells_units(units: Int, places: Int) {
  require places >= 0

  spec spelled = spelling_of(units, places)
  claim spelled.is_valid() and spelled.units() == units
  claim spelled.fraction.size == places
    and spelled.whole.size == max(decimal(max(units, -units)).size - places, 1)
}

proof fn exponent_reads_back(exponent: Int) {
  claim parsed_int(
    (if exponent < 0 { "-" } else { "+" }) + zero_padded(max(exponent, -exponent), 2)
  ) == exponent
}

proof fn digits_are_characters(text: [u8]) {
  require spelling.are_digits(text)

  claim text.char_count() == text.size
}
