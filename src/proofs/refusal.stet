// The algebra behind refusal.stet's claims.
part of refusal

// Says that there's no inflection, or that its heading is within `limit` of both ends'.
spec fn is_close_in_whole_numbers(turn: Int, bend: Int, limit: Int) -> Bool {
  bend <= turn or (turn + bend) * (turn + bend) <= 4 * bend * limit
}

spec fn is_close_to_inflection(turn: Rational, bend: Rational) -> Bool {
  is_close_in_whole_numbers(
    turn.top * bend.bottom,
    bend.top * turn.bottom,
    180 * turn.bottom * bend.bottom,
  )
}

// The turn is a / b, and the bend is c / d.
proof fn clear_denominators(a: Int, b: Int, c: Int, d: Int) {
  require b > 0, d > 0, (a * d + c * b) * (a * d + c * b) * d <= 720 * c * (b * d) * (b * d)

  claim is_close_in_whole_numbers(a * d, c * b, 180 * b * d)
}

proof fn square_is_not_negative(n: Int) { claim n * n >= 0 }

// Between two points that are `apart` steps apart, the heading changes by no more than this claim's
// left side, which is largest for a stretch that begins at the sharper end.
proof fn swing_between_points(turn: Int, bend: Int, limit: Int, apart: Int, steps: Int) {
  require 0 <= turn <= limit, bend >= 0, 0 <= apart <= steps
  require is_close_in_whole_numbers(turn, bend, limit)

  claim turn * apart * steps + bend * apart * (steps - apart) <= limit * steps * steps

  if bend > turn {
    square_is_not_negative((turn + bend) * steps - 2 * bend * apart)
    multiply_inequality((turn + bend) * (turn + bend), 4 * bend * limit, steps * steps)
  }
}

// What holds for the largest bend, without its sign, holds for any smaller one.
proof fn swing_is_bounded(
  turn: Rational,
  bend: Rational,
  turn_size: Rational,
  largest: Rational,
  from: Int,
  to: Int,
  steps: Int,
) {
  require 0 <= from <= steps, 0 <= to <= steps, magnitude(turn.top) <= 180 * turn.bottom
  require turn_size.top == magnitude(turn.top), turn_size.bottom == turn.bottom
  require magnitude(bend.top) * largest.bottom <= largest.top * bend.bottom
  require is_close_to_inflection(turn_size, largest)

  claim rises_by_half_a_turn_at_most(turn, bend, from, to, steps)

  spec (a, b, c, d) = (turn_size.top, turn.bottom, largest.top, largest.bottom)
  spec (e, f) = (magnitude(bend.top), bend.bottom)
  spec apart = magnitude(to - from)
  spec (by_turn, by_bend) = (apart * steps, apart * (steps - apart))

  // First for the largest bend, which is c / d.
  cancel_factor(0, c, f)
  swing_between_points(a * d, c * b, 180 * b * d, apart, steps)

  // Then for this bend's size, which is e / f.
  multiply_inequality(a * d * by_turn + c * b * by_bend, 180 * b * d * steps * steps, f)
  multiply_inequality(e * d, c * f, b * by_bend)

  // And then with the signs.
  product_is_bounded(to - from, steps, apart, steps)
  product_is_bounded(turn.top * f, (to - from) * steps, a * f, by_turn)
  product_is_bounded(to - from, to + from - steps, apart, steps - apart)
  product_is_bounded(bend.top * b, (to - from) * (to + from - steps), e * b, by_bend)
}

proof fn ends_bound_the_rest(
  start: Rational,
  end: Rational,
  step: Int,
  steps: Int,
  limit: Rational,
) {
  require 0 <= step <= steps
  require magnitude(start.top) * limit.bottom <= limit.top * start.bottom
  require magnitude(end.top) * limit.bottom <= limit.top * end.bottom

  claim is_within_on_the_way(start, end, step, steps, limit)

  spec (start_weight, end_weight) = (end.bottom * (steps - step), start.bottom * step)
  product_is_bounded(start.top * limit.bottom, start_weight, limit.top * start.bottom, start_weight)
  product_is_bounded(end.top * limit.bottom, end_weight, limit.top * end.bottom, end_weight)
}

proof fn squares_keep_order(a: Rational, b: Rational) {
  require a.top >= 0, not a.exceeds(b)

  claim not a.squared().exceeds(b.squared())

  spec (small, large) = (a.top * b.bottom, b.top * a.bottom)
  product_is_bounded(small, small, large, large)
}

proof fn nearer_is_within(
  x: Rational,
  y: Rational,
  far_x: Rational,
  far_y: Rational,
  limit: Rational,
) {
  require x.top >= 0, y.top >= 0, not x.exceeds(far_x), not y.exceeds(far_y)
  require not far_x.squared().plus(far_y.squared()).exceeds(limit)

  claim not x.squared().plus(y.squared()).exceeds(limit)

  // Each square is at most its bound's square, so their sum is at most the bounds' sum.
  squares_keep_order(x, far_x)
  squares_keep_order(y, far_y)
  sums_keep_order(x.squared(), far_x.squared(), y.squared(), far_y.squared())
}
