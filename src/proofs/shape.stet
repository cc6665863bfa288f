// The algebra behind shape.stet's claims, in pieces that are small enough to multiply out.
part of shape

proof fn scale_mixture(
  a: Rational,
  b: Rational,
  u: Rational,
  c: Rational,
  v: Rational,
  k: Rational,
) {
  require a.equals(b.times(u).plus(c.times(v)))

  claim a.times(k).equals(b.times(k).times(u).plus(c.times(k).times(v)))

  cancel_common(
    b.times(k).times(u).plus(c.times(k).times(v)),
    b.times(u).plus(c.times(v)).times(k),
    k.bottom,
  )
}

proof fn start_drops_from_sum(start: Rational, a: Rational, b: Rational) {
  claim start.plus(a).plus(b).minus(start).equals(a.plus(b))
}

// This is turn * t + bend * (t^2 - t), over its least denominator.
pub spec fn degrees_turned(shape: Shape, t: Rational) -> Rational {
  (turn, bend) = (shape.turn.top * shape.bend.bottom, shape.bend.top * shape.turn.bottom)
  Rational {
    top: turn * t.top * t.bottom + bend * t.top * (t.top - t.bottom),
    bottom: shape.turn.bottom * shape.bend.bottom * t.bottom * t.bottom,
  }
}

pub proof fn heading_rises_by(shape: Shape, t: Rational) {
  spec turned = shape.heading(t).minus(shape.start_heading)
  claim turned.equals(degrees_turned(shape, t))

  spec (by_turn, by_bend) = (shape.turn.times(t), shape.bend.times(t.squared().minus(t)))
  start_drops_from_sum(shape.start_heading, by_turn, by_bend)
  cancel_common(by_turn.plus(by_bend), degrees_turned(shape, t), t.bottom * t.bottom)
  chain_equals(turned, by_turn.plus(by_bend), degrees_turned(shape, t))
}

// The radians turned at t are the degree times a mixture of `first` and `second`.
proof fn turned_by(
  shape: Shape,
  t: Rational,
  first: Rational,
  u: Rational,
  second: Rational,
  v: Rational,
) {
  require first.times(u).plus(second.times(v)).equals(degrees_turned(shape, t))

  claim shape.radians_turned(t)
    .equals(first.times(shape.degree).times(u).plus(second.times(shape.degree).times(v)))

  spec turned = shape.heading(t).minus(shape.start_heading)
  heading_rises_by(shape, t)
  scale_mixture(turned, first, u, second, v, shape.degree)
}

proof fn cancel_length(a: Rational, length: Rational, share: Rational) {
  require length.top > 0

  claim a.times(share).equals(a.times(length.reciprocal()).times(length.times(share)))
}

pub proof fn arc_has_one_curvature(shape: Shape, t: Rational) {
  require shape.bend.top == 0

  claim shape.curvature(t).equals(shape.curvature(of(0)))

  spec (here, first) = (shape.degrees_per_share(t), shape.degrees_per_share(of(0)))
  cancel_common(here, first, t.bottom)
}

pub proof fn heading_at_ends(first: Rational, turn: Rational, t: Rational) {
  claim if t.top == 0 or t.equals(of(1)) { t.squared().minus(t).top == 0 }
  claim if t.top == 0 { first.equals(first.plus(turn.times(t))) }
  claim if t.equals(of(1)) { first.plus(turn).equals(first.plus(turn.times(t))) }
}

proof fn equal_dots(a: Vector, b: Vector, other: Vector, value: Rational) {
  require a.x.equals(b.x), a.y.equals(b.y), dot(b, other).equals(value)

  claim dot(a, other).equals(value)

  equal_sums(a.x.times(other.x), b.x.times(other.x), a.y.times(other.y), b.y.times(other.y))
  chain_equals(dot(a, other), dot(b, other), value)
}

proof fn turning_goes_right(ahead: Vector, offset: Rational) {
  spec way = ahead.turned_right().times(offset)
  claim dot(way, ahead).top == 0
  claim dot(way, ahead.turned_right()).equals(offset.times(ahead.length_squared()))

  cancel_common(dot(way, ahead.turned_right()), offset.times(ahead.length_squared()), offset.bottom)
}

proof fn cancel_point(from: Vector, ahead: Vector, offset: Rational) {
  spec aside = from.moved(ahead, offset).minus(from)
  claim aside.x.equals(ahead.x.times(offset)) and aside.y.equals(ahead.y.times(offset))
}

proof fn moves_to_the_right(from: Vector, ahead: Vector, offset: Rational) {
  spec right = ahead.turned_right()
  spec aside = from.moved(right, offset).minus(from)
  claim is_to_the_right(aside, ahead, offset)

  cancel_point(from, right, offset)
  turning_goes_right(ahead, offset)
  equal_dots(aside, right.times(offset), ahead, of(0))

  // The same goes for the part that's to the right.
  equal_dots(aside, right.times(offset), right, offset.times(ahead.length_squared()))
}
