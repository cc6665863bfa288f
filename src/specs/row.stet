// What it means for a row to be right.
part of row

// Says that a row is a shape's at an offset from a spot, to the last digit.
pub spec fn Row.is_at(self, shape: Shape, facts: Facts, spot: Spot, offset: Fraction) -> Bool {
  opaque

  if not spot.is_on(shape) { return true }

  t = spot.share_of(shape)
  point = shape.beside(t, offset.value())
  @x.is_rounding_of(exact_or(facts.x(spot, offset), point.x))
    and @y.is_rounding_of(exact_or(facts.y(spot, offset), point.y))
    and @heading.is_rounding_of(shape.heading(t))
    and @curvature.is_six_digits_of(own_curvature(shape.curvature(t), offset.value()))
}

// No partial sum of a series is exactly its limit, so it may round the other way at a tie.
pub spec fn exact_or(exact: Fraction?, from_series: Rational) -> Rational {
  if exact is some(known) { known.value() } else { from_series }
}

pub spec fn Row.has_places(self, places: Int) -> Bool {
  @station.exponent == -places
    and @offset.exponent == -places
    and @x.exponent == -places
    and @y.exponent == -places
    and @heading.exponent == -6
}

pub spec fn Row.shows(self, point: Vector, heading: Rational) -> Bool {
  opaque

  @x.is_rounding_of(point.x) and @y.is_rounding_of(point.y) and @heading.is_rounding_of(heading)
}

pub spec fn Row.point(self) -> Vector { Vector { x: @x.value(), y: @y.value() } }

// Says that a row at either end of the centerline is the designer's end, without looking at the
// curve's shape. The last heading may differ by whole turns.
pub spec fn Row.keeps_ends(self, facts: Facts, spot: Spot, offset: Fraction) -> Bool {
  (start, end) = (facts.ends.start, facts.ends.end)
  last_heading = start.heading.value().plus(facts.turn.value())
  offset.value().top != 0
    or ((not spot.is_start() or @shows(start.point(), start.heading.value()))
      and (not spot.is_end() or @shows(end.point(), last_heading)))
}

// Says all that's claimed of a row without looking at the curve's shape.
pub spec fn Row.is_placed(
  self,
  facts: Facts,
  station: Station,
  offset: Fraction,
  places: Int,
) -> Bool {
  opaque

  @station == station.shown
    and @offset.is_rounding_of(offset.value())
    and @has_places(places)
    and @keeps_ends(facts, station.spot, offset)
}

pub spec fn Row.is_for(
  self,
  curve: Clothoid,
  station: Station,
  offset: Fraction,
  places: Int,
) -> Bool {
  @is_placed(curve.facts, station, offset, places) and every shape: Shape {
    if curve.may_be(shape) { @is_at(shape, curve.facts, station.spot, offset) }
  }
}

// Says that each station in turn has a row for each offset, in their order.
pub spec fn is_table(
  rows: [Row],
  curve: Clothoid,
  chosen: [Station],
  offsets: [Fraction],
  places: Int,
) -> Bool {
  offsets.size > 0 and rows.size == chosen.size * offsets.size and every i, row in rows {
    row.is_for(curve, chosen[i / offsets.size], offsets[i % offsets.size], places)
  }
}
