// The algebra behind refusal.stet's claims.
part of refusal

// Says that there's no inflection, or that its heading is within `limit` of both ends'.
spec fn is_close_in_whole_numbers(turn: Int, bend: Int, limit: Int) -> Bool {
  bend <= turn or (turn + bend) * (turn + bend) <= 4 * bend * limit
}

spec fn is_close_to_inflection(turn: Rational, bend: Rational) -> Bool {
  is_close_in_whole_numbers(
    turn.top * bend.bottom,
    bend.top * turn.bottom,
    180 * turn.bottom * bend.bottom,
  )
}

// The turn is a / b, and the bend is c / d.
proof fn clear_denominators(a: Int, b: Int, c: Int, d: Int) {
  require b > 0, d > 0, (a * d + c * b) * (a * d + c * b) * d <= 720 * c * (b * d) * (b * d)

  claim is_close_in_whole_numbers(a * d, c * b, 180 * b * d)
}

proof fn square_is_not_negative(n: Int) { claim n * n >= 0 }

// Between two points that are `apart` steps apart, the heading changes by no more than this claim's
// left side, which is largest for a stretch that begins at the sharper end.
proof fn swing_between_points(turn: Int, bend: Int, limit: Int, apart: Int, steps: Int) {
  require 0 <= turn <= limit, bend >= 0, 0 <= apart <= steps
  require is_close_in_whole_numbers(turn, bend, limit)

  claim turn * apart * steps + bend * apart * (steps - apart) <= limit * steps * steps

  if bend > turn {
    square_is_not_negative((turn + bend) * steps - 2 * bend * apart)
    multiply_inequality((turn + bend) * (turn + bend), 4 * bend * limit, steps * steps)
  }
}

// Returns how far the heading rises from `from` steps along the curve to `to` steps along it.
spec fn rise(turn: Rational, bend: Rational, from: Int, to: Int, steps: Int) -> Rational {
  require steps > 0

  from_turn = turn.top * bend.bottom * (to - from) * steps
  from_bend = bend.top * turn.bottom * (to * (to - steps) - from * (from - steps))
  Rational { top: from_turn + from_bend, bottom: turn.bottom * bend.bottom * steps * steps }
}

// What holds for the largest bend, without its sign, holds for any smaller one.
proof fn swing_is_bounded(
  turn: Rational,
  bend: Rational,
  turn_size: Rational,
  largest: Rational,
  from: Int,
  to: Int,
  steps: Int,
) {
  require steps > 0, 0 <= from <= steps, 0 <= to <= steps, magnitude(turn.top) <= 180 * turn.bottom
  require turn_size.top == magnitude(turn.top), turn_size.bottom == turn.bottom
  require magnitude(bend.top) * largest.bottom <= largest.top * bend.bottom
  require is_close_to_inflection(turn_size, largest)

  claim not rise(turn, bend, from, to, steps).exceeds(rational.of(180))

  spec (a, b, c, d) = (turn_size.top, turn.bottom, largest.top, largest.bottom)
  spec (e, f) = (magnitude(bend.top), bend.bottom)
  spec apart = magnitude(to - from)
  spec (by_turn, by_bend) = (apart * steps, apart * (steps - apart))

  // First for the largest bend, which is c / d.
  cancel_factor(0, c, f)
  swing_between_points(a * d, c * b, 180 * b * d, apart, steps)

  // Then for this bend's size, which is e / f.
  multiply_inequality(a * d * by_turn + c * b * by_bend, 180 * b * d * steps * steps, f)
  multiply_inequality(e * d, c * f, b * by_bend)

  // And then with the signs.
  product_is_bounded(to - from, steps, apart, steps)
  product_is_bounded(turn.top * f, (to - from) * steps, a * f, by_turn)
  product_is_bounded(to - from, to + from - steps, apart, steps - apart)
  product_is_bounded(bend.top * b, (to - from) * (to + from - steps), e * b, by_bend)
}

proof fn start_drops_from_difference(start: Rational, a: Rational, b: Rational) {
  claim a.minus(start).minus(b.minus(start)).equals(a.minus(b))
}

proof fn count_in_steps(
  turn: Int,
  bend: Int,
  early: Int,
  late: Int,
  rise: Int,
  from: Rational,
  to: Rational,
) {
  spec (first, last, steps) = (from.top * to.bottom, to.top * from.bottom, from.bottom * to.bottom)

  require early == turn * from.top * from.bottom + bend * from.top * (from.top - from.bottom)
  require late == turn * to.top * to.bottom + bend * to.top * (to.top - to.bottom)
  require rise
    == turn * (last - first) * steps + bend * (last * (last - steps) - first * (first - steps))

  claim late * from.bottom * from.bottom - early * to.bottom * to.bottom == rise
}

proof fn headings_are_close(shape: Shape, largest: Rational, from: Rational, to: Rational) {
  require from.is_share(), to.is_share(), magnitude(shape.turn.top) <= 180 * shape.turn.bottom
  require not shape.bend.abs().exceeds(largest), is_close_to_inflection(shape.turn.abs(), largest)

  claim not shape.heading(to).minus(shape.heading(from)).exceeds(rational.of(180))

  // Count both points in steps of one size.
  spec (first, last, steps) = (from.top * to.bottom, to.top * from.bottom, from.bottom * to.bottom)
  swing_is_bounded(shape.turn, shape.bend, shape.turn.abs(), largest, first, last, steps)

  spec in_steps = rise(shape.turn, shape.bend, first, last, steps)
  spec by_shares = degrees_turned(shape, to).minus(degrees_turned(shape, from))
  spec turn = shape.turn.top * shape.bend.bottom
  spec bend = shape.bend.top * shape.turn.bottom
  count_in_steps(
    turn,
    bend,
    degrees_turned(shape, from).top,
    degrees_turned(shape, to).top,
    in_steps.top,
    from,
    to,
  )
  prove by_shares.top
    == shape.turn.bottom * shape.bend.bottom * (
      degrees_turned(shape, to).top * from.bottom * from.bottom
        - degrees_turned(shape, from).top * to.bottom * to.bottom
    )
  cancel_common(by_shares, in_steps, shape.turn.bottom * shape.bend.bottom)

  spec (start, early, late) = (shape.start_heading, shape.heading(from), shape.heading(to))
  spec from_start = late.minus(start).minus(early.minus(start))

  // Measure both headings from the start's, which then cancels.
  heading_rises_by(shape, from)
  heading_rises_by(shape, to)
  equal_sums(
    late.minus(start),
    degrees_turned(shape, to),
    early.minus(start).negated(),
    degrees_turned(shape, from).negated(),
  )
  start_drops_from_difference(start, late, early)
  chain_equals(late.minus(early), from_start, by_shares)
  keep_order(late.minus(early), in_steps, rational.of(180))
}

proof fn mixture_is_within(
  x: Rational,
  first: Rational,
  last: Rational,
  t: Rational,
  limit: Rational,
) {
  spec rest = rational.of(1).minus(t)

  require t.is_share(), x.equals(first.times(rest).plus(last.times(t)))
  require not first.abs().larger(last.abs()).exceeds(limit)

  claim x.is_within(limit)

  product_is_within(first, rest, limit, rest)
  product_is_within(last, t, limit, t)

  spec (mixture, bound) =
    (first.times(rest).plus(last.times(t)), limit.times(rest).plus(limit.times(t)))
  sum_is_within(first.times(rest), last.times(t), limit.times(rest), limit.times(t))
  cancel_common(bound, limit, limit.bottom * t.bottom * t.bottom)
  keep_order(mixture.abs(), bound, limit)
}

proof fn ends_bound_the_rest(shape: Shape, t: Rational, limit: Rational) {
  require t.is_share(), not sharper_end(shape).exceeds(limit)

  claim shape.curvature(t).is_within(limit)

  curvature_changes_steadily(shape, t)
  mixture_is_within(
    shape.curvature(t),
    shape.curvature(rational.of(0)),
    shape.curvature(rational.of(1)),
    t,
    limit,
  )
}

proof fn squares_keep_order(a: Rational, b: Rational) {
  require a.top >= 0, not a.exceeds(b)

  claim not a.squared().exceeds(b.squared())
}

proof fn nearer_is_within(miss: Vector, far_x: Rational, far_y: Rational, limit: Rational) {
  spec (x, y) = (miss.x.abs(), miss.y.abs())

  require not x.exceeds(far_x), not y.exceeds(far_y)
  require not far_x.squared().plus(far_y.squared()).exceeds(limit)

  claim not miss.length_squared().exceeds(limit)

  // Each square is at most its bound's square, so their sum is at most the bounds' sum.
  squares_keep_order(x, far_x)
  squares_keep_order(y, far_y)
  sums_keep_order(x.squared(), far_x.squared(), y.squared(), far_y.squared())
}

proof fn mixture_is_between(x: Rational, first: Rational, last: Rational, t: Rational) {
  spec mixture = first.times(rational.of(1).minus(t)).plus(last.times(t))

  require t.is_share(), x.equals(mixture)

  claim if not first.exceeds(last) { not first.exceeds(x) and not x.exceeds(last) }
  claim if first.exceeds(last) { not last.exceeds(x) and not x.exceeds(first) }

  spec (a, b) = (first.top * last.bottom, last.top * first.bottom)
  spec lowest = Rational {
    top: a * (t.bottom - t.top) + b * t.top,
    bottom: first.bottom * last.bottom * t.bottom,
  }

  chain_equals(x, mixture, lowest)
  multiply_inequality(min(a, b), max(a, b), t.top * first.bottom)
  keep_order(first, lowest, x)
  keep_order(last, lowest, x)
  keep_order(x, lowest, first)
  keep_order(x, lowest, last)
}

proof fn ends_settle_folding(shape: Shape, t: Rational, offset: Rational) {
  spec (first, last) = (shape.curvature(rational.of(0)), shape.curvature(rational.of(1)))

  require t.is_share(), stretch(first, offset).top > 0, stretch(last, offset).top > 0

  claim stretch(shape.curvature(t), offset).top > 0

  curvature_changes_steadily(shape, t)
  mixture_is_between(shape.curvature(t), first, last, t)
  if first.exceeds(last) {
    stretch_is_between(last, shape.curvature(t), first, offset)
  } else {
    stretch_is_between(first, shape.curvature(t), last, offset)
  }
}
