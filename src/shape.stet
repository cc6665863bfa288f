// A clothoid's formulas, for claims only. The fitted curve is only known by intervals, so each
// claim about it is about every Shape whose numbers are in those.
part proofs/shape

import ./proofs/algebra { cancel_common, chain_equals, equal_products, equal_sums }
import ./rational { Rational, Vector, of }
import ./series { Series }

// Angles are in degrees, and `degree` is one of those in radians. `direction` is the cosine and
// sine of the start's heading. Positions are worked out from the first `count` terms of their
// series.
pub spec data Shape {
  start: Vector,
  start_heading: Rational,
  direction: Vector,
  turn: Rational,
  bend: Rational,
  length: Rational,
  degree: Rational,
  count: Int,
}

// In these, t is the share of the length.
pub spec fn Shape.distance(self, t: Rational) -> Rational { @length.times(t) }

pub spec fn Shape.heading(self, t: Rational) -> Rational {
  @start_heading.plus(@turn.times(t)).plus(@bend.times(t.squared().minus(t)))
}

pub spec fn Shape.degrees_per_share(self, t: Rational) -> Rational {
  @turn.plus(@bend.times(t.times(of(2)).minus(of(1))))
}

pub spec fn Shape.curvature(self, t: Rational) -> Rational {
  @degrees_per_share(t).times(@degree).times(@length.reciprocal())
}

pub spec fn Shape.tangent(self) -> Series {
  Series {
    start: @direction,
    linear: @turn.minus(@bend).times(@degree),
    quadratic: @bend.times(@degree),
    count: @count,
  }
}

pub spec fn Shape.position(self, t: Rational) -> Vector {
  @tangent().integral(t).times(@length).plus(@start)
}

// Returns the way that the driver faces.
pub spec fn Shape.ahead(self, t: Rational) -> Vector { @tangent().sum(t, :plain, 0) }

pub spec fn Shape.beside(self, t: Rational, offset: Rational) -> Vector {
  @position(t).moved(@ahead(t).turned_right(), offset)
}

// The rest of this file checks the formulas against each other, so that they're all about one
// curve.

pub proof fn has_both_headings(shape: Shape) {
  claim shape.heading(of(0)).equals(shape.start_heading)
  claim shape.heading(of(1)).equals(shape.start_heading.plus(shape.turn))
}

// It's a clothoid.
pub proof fn curvature_changes_steadily(shape: Shape, t: Rational) {
  spec rest = of(1).minus(t)
  claim shape.curvature(t)
    .equals(shape.curvature(of(0)).times(rest).plus(shape.curvature(of(1)).times(t)))

  spec (here, first, last) =
    (shape.degrees_per_share(t), shape.degrees_per_share(of(0)), shape.degrees_per_share(of(1)))
  cancel_common(first.times(rest).plus(last.times(t)), here, here.bottom)
  scale_mixture(here, first, rest, last, t, shape.degree)
  scale_mixture(
    here.times(shape.degree),
    first.times(shape.degree),
    rest,
    last.times(shape.degree),
    t,
    shape.length.reciprocal(),
  )
}

spec fn Shape.radians_turned(self, t: Rational) -> Rational {
  @heading(t).minus(@start_heading).times(@degree)
}

// A driver who steers by the curvature has the heading, which is the area under the curvature.
pub proof fn curvature_gives_heading(shape: Shape, t: Rational) {
  require shape.length.top > 0

  spec half = t.times(Rational { top: 1, bottom: 2 })
  spec by_first = shape.curvature(of(0)).times(shape.distance(half))
  spec by_last = shape.curvature(t).times(shape.distance(half))
  claim shape.radians_turned(t).equals(by_first.plus(by_last))

  spec (at_start, here) = (shape.degrees_per_share(of(0)), shape.degrees_per_share(t))
  cancel_common(
    at_start.times(half).plus(here.times(half)),
    degrees_turned(shape, t),
    4 * here.bottom,
  )
  turned_by(shape, t, at_start, half, here, half)
  spec (first, last) = (at_start.times(shape.degree), here.times(shape.degree))
  cancel_length(first, shape.length, half)
  cancel_length(last, shape.length, half)
  equal_sums(first.times(half), by_first, last.times(half), by_last)
  chain_equals(
    shape.radians_turned(t),
    first.times(half).plus(last.times(half)),
    by_first.plus(by_last),
  )
}

// Positions come from that same heading.
pub proof fn tangent_follows_heading(shape: Shape, t: Rational) {
  spec tangent = shape.tangent()
  claim shape.radians_turned(t)
    .equals(tangent.linear.times(t).plus(tangent.quadratic.times(t.squared())))

  cancel_common(
    shape.turn.minus(shape.bend).times(t).plus(shape.bend.times(t.squared())),
    degrees_turned(shape, t),
    shape.bend.bottom * t.bottom,
  )
  turned_by(shape, t, shape.turn.minus(shape.bend), t, shape.bend, t.squared())
}

// An offset point is neither ahead of the driver nor behind, and is to the right by its offset.
// With x to the east and y to the north, a driver who faces north has the east on the right.
pub proof fn offset_is_square_to_the_right(shape: Shape, t: Rational, offset: Rational) {
  claim is_to_the_right(shape.beside(t, offset).minus(shape.position(t)), shape.ahead(t), offset)

  moves_to_the_right(shape.position(t), shape.ahead(t), offset)
}

spec fn is_to_the_right(aside: Vector, ahead: Vector, offset: Rational) -> Bool {
  opaque

  dot(aside, ahead).top == 0
    and dot(aside, Vector { x: ahead.y, y: ahead.x.negated() })
      .equals(offset.times(ahead.length_squared()))
}

spec fn dot(v: Vector, w: Vector) -> Rational { v.x.times(w.x).plus(v.y.times(w.y)) }
