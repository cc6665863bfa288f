// The algebra behind ramp.stet's claims.
part of ramp

proof fn within_half_a_digit(error: Rational, scale: Int, digit: Rational) {
  require error.bottom == digit.bottom * scale, 2 * magnitude(error.top) <= digit.top * scale

  claim error.is_within(Rational { top: digit.top, bottom: 2 * digit.bottom })
}

proof fn square_of_error(rounded: Rounded, exact: Rational, tolerance: Rational) {
  require rounded.is_rounding_of(exact),
    not rational.decimal(1, rounded.exponent).exceeds(tolerance)

  spec half = Rational { top: tolerance.top, bottom: 2 * tolerance.bottom }
  claim rounded.value().minus(exact).squared().is_within(half.squared())

  spec error = rounded.value().minus(exact)
  spec digit = rational.decimal(1, rounded.exponent)
  within_half_a_digit(error, exact.bottom, digit)
  product_is_within(error, error, half, half)
}

// Each coordinate moves by at most half of the tolerance.
proof fn rounding_stays_near(x: Rounded, y: Rounded, exact: Vector, tolerance: Rational) {
  require x.is_rounding_of(exact.x), not rational.decimal(1, x.exponent).exceeds(tolerance)
  require y.is_rounding_of(exact.y), not rational.decimal(1, y.exponent).exceeds(tolerance)

  claim Vector { x: x.value(), y: y.value() }.is_near(exact, tolerance)

  spec error = Vector { x: x.value(), y: y.value() }.minus(exact)
  spec quarter = Rational { top: tolerance.top, bottom: 2 * tolerance.bottom }.squared()
  square_of_error(x, exact.x, tolerance)
  square_of_error(y, exact.y, tolerance)
  sum_is_within(error.x.squared(), error.y.squared(), quarter, quarter)
  prove quarter.plus(quarter).equals(Rational { top: 2 * quarter.top, bottom: quarter.bottom })
  prove not Rational { top: 2 * quarter.top, bottom: quarter.bottom }.exceeds(tolerance.squared())
}

proof fn table_joins_ends(
  accepted: Ramp,
  start: Fraction,
  offsets: [Fraction],
  tolerance: Fraction,
) {
  spec places = -accepted.length.exponent
  spec given = accepted.curve.facts.ends

  require stations.span(accepted.stations, accepted.curve, start, places)
  require is_table(accepted.rows, accepted.curve, accepted.stations, offsets, places)
  require not rational.decimal(1, -places).exceeds(tolerance.value())

  claim accepted.joins(given, offsets, tolerance)

  spec last_station = accepted.rows.size - offsets.size
  prove every i, offset in offsets {
    if offset.value().top == 0 {
      accepted.rows[last_station + i].point().is_near(given.end.point(), tolerance.value())
    }
  } by {
    spec last = accepted.rows[last_station + i]
    rounding_stays_near(last.x, last.y, given.end.point(), tolerance.value())
  }
}
