// The rules that a curve has to keep, and the reasons for refusing one. A rule that can't tell from
// its intervals fails with Imprecise, so no curve gets the benefit of a doubt.
part proofs/refusal

import ./clothoid { Clothoid }
import ./digits { Rounded }
import ./ends { Ends, Pose }
import ./estimate { Estimate }
import ./fraction { Fraction, whole }
import ./interval { Imprecise, Interval }
import ./numeral { Number }
import ./offset_line { stretch, stretch_is_between }
import ./proofs/algebra {
  cancel_common, cancel_factor, chain_equals, equal_products, equal_sums, keep_order, magnitude,
  multiply_inequality, product_is_bounded, product_is_within, sum_is_within, sums_keep_order,
}
import ./rational { Rational, Vector }
import ./series { Point }
import ./shape { Shape, curvature_changes_steadily, degrees_turned, heading_rises_by }

// Claims, tests, README.md and NOTES.md spell out these two limits, so change them there too.

// The most that the headings at two points of a ramp may differ by, in degrees.
const max_swing = 180

// This counts a row for each offset at each station. The message of `stations.PointCount` spells it
// out as well.
pub const max_rows = 100_000

pub data Limits { max_curvature: Fraction, tolerance: Fraction }
  where max_curvature.sign() >= 0, tolerance.sign() > 0

pub type Refusal =
  | ends_coincide
  | loops
  | too_sharp(curvature: Rounded, shows_excess: Bool)  // Rounding may hide the excess.
  | misses
  | folds(offset_as_typed: Text)
  | outside(station_as_typed: Text, start: Rounded, end: Rounded)
  | too_many_rows
  | diverged
  | undecided

pub fn Refusal.reason(self) -> Text {
  match self {
    :ends_coincide => "the two ends are at the same place, so any curve between them is a loop"
    :loops => "the curve loops: its heading swings through more than {max_swing} degrees"
    :too_sharp(curvature, true) =>
      "the curve turns too sharply: its curvature reaches {curvature.scientific()}, above the limit"
    :too_sharp(curvature, false) =>
      "the curve turns too sharply: its curvature is just above the limit, "
        + "though it rounds to {curvature.scientific()}"
    :misses => "the curve misses the endpoint by more than the tolerance"
    :folds(offset) =>
      "the line at offset {offset} folds back on itself: it reaches the center of the turn"
    :outside(station, start, end) =>
      "station {station} is outside the ramp, which runs from {start.fixed()} to {end.fixed()}"
    :too_many_rows => "the table would have more than {max_rows} rows"
    :diverged => "Newton iteration didn't converge"
    :undecided => "the curve couldn't be worked out precisely enough to be sure of it. "
      + "A --tolerance that's fine enough to print another decimal place may get the table"
  }
}

fn ends_swing_too_far(turn: Fraction) -> Bool { turn.abs().is_above(whole(max_swing)) }

// The headings that are farthest apart are at the ends, unless the bend is larger than the turn.
// Then there's an inflection, whose heading is (turn + bend)^2 / (4 bend) from the sharper end's.
// Both are taken without their signs.
fn inflection_swings_too_far(turn: Fraction, bend: Fraction) -> Bool {
  claim result or is_close_to_inflection(turn.value(), bend.value())

  if not bend.is_above(turn) { return false }

  sum = turn.plus(bend)
  (square, allowed) = (sum.times(sum), bend.times(whole(4 * max_swing)))
  if square.is_above(allowed) { return true }

  spec (exact_turn, exact_bend, exact_sum) = (turn.value(), bend.value(), sum.value())
  prove exact_sum.top * exact_sum.top * exact_bend.bottom
    <= 720 * exact_bend.top * exact_sum.bottom * exact_sum.bottom
  proof clear_denominators(exact_turn.top, exact_turn.bottom, exact_bend.top, exact_bend.bottom)
  false
}

fn loops(turn: Fraction, bend: Interval) -> Bool {
  claim every shape: Shape, from: Rational, to: Rational {
    if succeeds
        and not result
        and shape.turn == turn.value()
        and bend.holds(shape.bend)
        and from.is_share()
        and to.is_share() {
      not shape.heading(to).minus(shape.heading(from)).exceeds(rational.of(180))
    }
  } by {
    prove magnitude(turn.value().top) <= 180 * turn.value().bottom
    headings_are_close(shape, bend.abs().high().value(), from, to)
  }

  // The swing grows with the size of the bend.
  if ends_swing_too_far(turn) or inflection_swings_too_far(turn.abs(), bend.abs().low()) {
    return true
  }

  if inflection_swings_too_far(turn.abs(), bend.abs().high()) { fail Imprecise {} }
  false
}

// Curvature changes at a steady rate, so it's greatest at one of the ends.
fn peak_curvature(curve: Clothoid) -> Estimate {
  claim every shape: Shape {
    if succeeds and curve.may_be(shape) { result.holds(sharper_end(shape)) }
  }

  claim if succeeds and curve.facts.curvature is some(exact) { result.holds(exact.value().abs()) }

  curve.curvature(:share(whole(0))).abs().larger(curve.curvature(:share(whole(1))).abs())
}

fn check_curvature(curve: Clothoid, limit: Fraction) {
  claim every shape: Shape, t: Rational {
    if succeeds and curve.may_be(shape) and t.is_share() {
      shape.curvature(t).is_within(limit.value())
    }
  } by {
    ends_bound_the_rest(shape, t, limit.value())
  }

  claim if succeeds and curve.facts.curvature is some(exact) {
    exact.value().is_within(limit.value())
  }

  claim if fails Refusal.too_sharp(named, shows_excess) {
    is_too_sharp(curve, limit, named, shows_excess)
  }

  peak = peak_curvature(curve)
  if peak.is_above(limit) {
    rounded = digits.to_six_digits(peak)
    fail Refusal.too_sharp(rounded, rounded.number().is_above(limit))
  }
}

// Says that a refusal for sharpness is deserved, and that what it tells the designer is true.
pub spec fn is_too_sharp(
  curve: Clothoid,
  limit: Fraction,
  named: Rounded,
  shows_excess: Bool,
) -> Bool {
  shows_excess == named.value().exceeds(limit.value()) and every shape: Shape {
    if curve.may_be(shape) {
      sharper_end(shape).exceeds(limit.value()) and named.is_six_digits_of(sharper_end(shape))
    }
  }
}

spec fn sharper_end(shape: Shape) -> Rational {
  shape.curvature(rational.of(0)).abs().larger(shape.curvature(rational.of(1)).abs())
}

fn gap(bounds: Interval, target: Fraction) -> Interval {
  claim every exact: Rational {
    if bounds.holds(exact) { result.holds(exact.minus(target.value()).abs()) }
  }

  bounds.minus(interval.around(target, bounds.bits)).abs()
}

fn misses(far_end: Point, target: Pose, tolerance: Fraction) -> Bool {
  claim every exact: Vector {
    if succeeds and not result and far_end.holds(exact) {
      exact.is_near(target.point(), tolerance.value())
    }
  } by {
    spec (x, y) = (gap(far_end.x, target.x), gap(far_end.y, target.y))
    spec miss = exact.minus(target.point())
    prove x.holds(miss.x.abs())
    nearer_is_within(miss, x.high().value(), y.high().value(), tolerance.value().squared())
  }

  (x, y) = (gap(far_end.x, target.x), gap(far_end.y, target.y))

  // The squares are exact, since rounding them would take twice the bits.
  if x.low().squared().plus(y.low().squared()).is_above(tolerance.squared()) { return true }
  if x.high().squared().plus(y.high().squared()).is_above(tolerance.squared()) { fail Imprecise {} }
  false
}

// Refuses the ends that are no use fitting. As the turn nears 360 degrees, the length grows without
// limit.
pub fn check_ends(ramp_ends: Ends) {
  if ramp_ends.coincide() { fail Refusal.ends_coincide }
  if ends_swing_too_far(ramp_ends.turn()) { fail Refusal.loops }
}

// Says that a shape doesn't loop, isn't too sharp anywhere and doesn't miss the target.
pub spec fn is_allowed(shape: Shape, target: Pose, limits: Limits) -> Bool {
  opaque

  every t: Rational, other: Rational {
    if t.is_share() and other.is_share() {
      not shape.heading(t).minus(shape.heading(other)).exceeds(rational.of(180))
        and shape.curvature(t).is_within(limits.max_curvature.value())
        and shape.position(rational.of(1)).is_near(target.point(), limits.tolerance.value())
    }
  }
}

pub spec fn keeps_rules(curve: Clothoid, target: Pose, limits: Limits) -> Bool {
  every shape: Shape {
    if curve.may_be(shape) { is_allowed(shape, target, limits) }
  }
}

// Judges the curve itself, whatever the iteration made of it.
pub fn check_curve(curve: Clothoid, ramp_ends: Ends, limits: Limits) {
  claim never fails Refusal.folds(_)
  claim never fails Refusal.outside(_, _, _)
  claim if succeeds { keeps_rules(curve, ramp_ends.end, limits) }
  claim if fails Refusal.too_sharp(named, shows_excess) {
    is_too_sharp(curve, limits.max_curvature, named, shows_excess)
  }

  if loops(curve.facts.turn, curve.bend) { fail Refusal.loops }
  check_curvature(curve, limits.max_curvature)
  far_end = curve.position(:share(whole(1)))
  if misses(far_end, ramp_ends.end, limits.tolerance) { fail Refusal.misses }
}

// Says that an offset line goes forward all along a shape.
pub spec fn goes_forward(shape: Shape, offset: Fraction) -> Bool {
  opaque

  every t: Rational {
    if t.is_share() { stretch(shape.curvature(t), offset.value()).top > 0 }
  }
}

pub spec fn never_folds(curve: Clothoid, offset: Fraction) -> Bool {
  every shape: Shape {
    if curve.may_be(shape) { goes_forward(shape, offset) }
  }
}

pub spec fn folds_at_an_end(curve: Clothoid, offset: Fraction) -> Bool {
  every shape: Shape {
    if curve.may_be(shape) {
      stretch(shape.curvature(rational.of(0)), offset.value()).top <= 0
        or stretch(shape.curvature(rational.of(1)), offset.value()).top <= 0
    }
  }
}

// Says that a refusal for folding is deserved, and names the first offset that folds.
pub spec fn is_first_to_fold(curve: Clothoid, offsets: [Number], named: Text) -> Bool {
  any i in 0..offsets.size {
    offsets[i].as_typed == named
      and folds_at_an_end(curve, offsets[i].exact)
      and every earlier in 0..i { never_folds(curve, offsets[earlier].exact) }
  }
}

// Curvature changes at a steady rate, so a line that folds anywhere does so at one of the ends.
fn folds(curve: Clothoid, offset: Fraction) -> Bool {
  claim if succeeds and result { folds_at_an_end(curve, offset) }
  claim if succeeds and not result { never_folds(curve, offset) } by {
    prove every shape: Shape, t: Rational {
      if curve.may_be(shape) and t.is_share() {
        stretch(shape.curvature(t), offset.value()).top > 0
      }
    } by {
      ends_settle_folding(shape, t, offset.value())
    }
  }

  offset_line.folds(curve.curvature(:share(whole(0))), offset)
    or offset_line.folds(curve.curvature(:share(whole(1))), offset)
}

pub fn check_offsets(curve: Clothoid, offsets: [Number]) {
  claim if succeeds {
    every offset in offsets { never_folds(curve, offset.exact) }
  }

  claim if fails Refusal.folds(named) { is_first_to_fold(curve, offsets, named) }
  claim never fails Refusal.too_sharp(_, _)
  claim never fails Refusal.outside(_, _, _)

  for offset in offsets {
    if folds(curve, offset.exact) { fail Refusal.folds(offset.as_typed) }
  }
}
