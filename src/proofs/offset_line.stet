// The algebra behind offset_line.stet's claims.
part of offset_line

proof fn stretch_is_monotonic(low: Rational, high: Rational, offset: Rational) {
  require not low.exceeds(high)

  claim if offset.top >= 0 and stretch(low, offset).top > 0 { stretch(high, offset).top > 0 }
  claim if offset.top <= 0 and stretch(high, offset).top > 0 { stretch(low, offset).top > 0 }

  multiply_inequality(low.top * high.bottom, high.top * low.bottom, magnitude(offset.top))
}

// A line folds at a curvature if it does at one on each side, and likewise if it doesn't.
pub proof fn stretch_is_between(low: Rational, k: Rational, high: Rational, offset: Rational) {
  require not low.exceeds(k), not k.exceeds(high)

  claim if (stretch(low, offset).top > 0) == (stretch(high, offset).top > 0) {
    (stretch(k, offset).top > 0) == (stretch(low, offset).top > 0)
  }

  stretch_is_monotonic(low, k, offset)
  stretch_is_monotonic(k, high, offset)
}

proof fn own_curvature_keeps_order(low: Rational, high: Rational, offset: Rational) {
  require not low.exceeds(high), stretch(low, offset).top > 0, stretch(high, offset).top > 0

  claim not own_curvature(low, offset).exceeds(own_curvature(high, offset))

  spec scale = low.bottom * high.bottom * offset.bottom * offset.bottom
  multiply_inequality(low.top * high.bottom, high.top * low.bottom, scale)
}
