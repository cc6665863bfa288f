// The rules that a curve has to keep, and the reasons for refusing one. A rule that can't tell from
// its intervals fails with Imprecise, so no curve gets the benefit of a doubt.
part proofs/refusal

import ./clothoid { Clothoid }
import ./digits { Rounded }
import ./ends { Ends, Pose }
import ./estimate
import ./fraction { Fraction, whole }
import ./interval { Imprecise, Interval }
import ./proofs/algebra {
  cancel_factor, magnitude, multiply_inequality, product_is_bounded, sums_keep_order,
}
import ./rational { Rational }
import ./series { Point }

pub data Limits { max_curvature: Fraction, tolerance: Fraction }
  where max_curvature.sign() >= 0, tolerance.sign() > 0

pub type Refusal =
  | ends_coincide
  | loops
  | too_sharp(curvature: Rounded)
  | misses
  | diverged
  | undecided

pub fn Refusal.reason(self) -> Text {
  match self {
    :ends_coincide => "the two ends are at the same place, so any curve between them is a loop"
    :loops => "the curve loops: its heading swings through more than 180 degrees"
    :too_sharp(curvature) =>
      "the curve turns too sharply: its curvature reaches {curvature.scientific()}, above the limit"
    :misses => "the curve misses the endpoint by more than the tolerance"
    :diverged => "Newton iteration didn't converge"
    :undecided => "the curve couldn't be worked out precisely enough to be sure of it"
  }
}

// The most that the headings at two points of a ramp may differ by, in degrees.
const max_swing = 180

fn ends_swing_too_far(turn: Fraction) -> Bool { turn.abs().is_above(whole(max_swing)) }

// Returns true if the heading rises by 180 degrees at most, from `from` steps along the curve to
// `to` steps along it. This goes by the heading's formula, and not by the rule below.
spec fn rises_by_half_a_turn_at_most(
  turn: Rational,
  bend: Rational,
  from: Int,
  to: Int,
  steps: Int,
) -> Bool {
  rise_from_turn = turn.top * bend.bottom * (to - from) * steps
  rise_from_bend = bend.top * turn.bottom * (to * (to - steps) - from * (from - steps))
  rise_from_turn + rise_from_bend <= 180 * turn.bottom * bend.bottom * steps * steps
}

// The headings that are farthest apart are at the ends, unless the bend is larger than the turn.
// Then there's an inflection, whose heading is (turn + bend)^2 / (4 bend) from the sharper end's.
// Both are taken without their signs.
fn inflection_swings_too_far(turn: Fraction, bend: Fraction) -> Bool {
  claim result or is_close_to_inflection(turn.value(), bend.value())

  if not bend.is_above(turn) { return false }

  sum = turn.plus(bend)
  (square, allowed) = (sum.times(sum), bend.times(whole(4 * max_swing)))
  if square.is_above(allowed) { return true }

  spec (exact_turn, exact_bend, exact_sum) = (turn.value(), bend.value(), sum.value())
  prove exact_sum.top * exact_sum.top * exact_bend.bottom
    <= 720 * exact_bend.top * exact_sum.bottom * exact_sum.bottom
  proof clear_denominators(exact_turn.top, exact_turn.bottom, exact_bend.top, exact_bend.bottom)
  false
}

fn loops(turn: Fraction, bend: Interval) -> Bool {
  // On a curve that passes, no two points have headings that are more than 180 degrees apart.
  claim every exact: Rational, from: Int, to: Int, steps: Int {
    if succeeds and not result and bend.holds(exact) and 0 <= from <= steps and 0 <= to <= steps {
      rises_by_half_a_turn_at_most(turn.value(), exact, from, to, steps)
    }
  } by {
    prove magnitude(turn.value().top) <= 180 * turn.value().bottom
    swing_is_bounded(
      turn.value(),
      exact,
      turn.value().abs(),
      bend.abs().high().value(),
      from,
      to,
      steps,
    )
  }

  // The swing grows with the size of the bend.
  if ends_swing_too_far(turn) or inflection_swings_too_far(turn.abs(), bend.abs().low()) {
    return true
  }

  if inflection_swings_too_far(turn.abs(), bend.abs().high()) { fail Imprecise {} }
  false
}

// Returns true if a curvature that goes steadily from `start` to `end` in `steps` steps is within
// the limit after `step` of them, in either direction.
spec fn is_within_on_the_way(
  start: Rational,
  end: Rational,
  step: Int,
  steps: Int,
  limit: Rational,
) -> Bool {
  top = start.top * end.bottom * (steps - step) + end.top * start.bottom * step
  magnitude(top) * limit.bottom <= limit.top * start.bottom * end.bottom * steps
}

// Curvature changes at a steady rate, so it's greatest at one of the ends.
fn peak_curvature(at_start: Interval, at_end: Interval) -> Interval {
  // The curvature at any step along the curve is within the peak's upper bound.
  claim every start: Rational, end: Rational, step: Int, steps: Int {
    if at_start.holds(start) and at_end.holds(end) and 0 <= step <= steps {
      is_within_on_the_way(start, end, step, steps, result.high().value())
    }
  } by {
    prove at_start.abs().holds(start.abs()) and at_end.abs().holds(end.abs())
    prove not start.abs().exceeds(result.high().value())
      and not end.abs().exceeds(result.high().value())
    ends_bound_the_rest(start, end, step, steps, result.high().value())
  }

  at_start.abs().larger(at_end.abs())
}

fn gap(bounds: Interval, target: Fraction) -> Interval {
  claim every exact: Rational {
    if bounds.holds(exact) { result.holds(exact.minus(target.value()).abs()) }
  }

  bounds.minus(interval.around(target, bounds.bits)).abs()
}

fn misses(far_end: Point, target: Pose, tolerance: Fraction) -> Bool {
  claim every exact_x: Rational, exact_y: Rational {
    if succeeds and not result and far_end.x.holds(exact_x) and far_end.y.holds(exact_y) {
      not exact_x.minus(target.x.value())
        .abs()
        .squared()
        .plus(exact_y.minus(target.y.value()).abs().squared())
        .exceeds(tolerance.value().squared())
    }
  } by {
    spec x = gap(far_end.x, target.x)
    spec y = gap(far_end.y, target.y)
    prove x.holds(exact_x.minus(target.x.value()).abs())
    prove y.holds(exact_y.minus(target.y.value()).abs())
    nearer_is_within(
      exact_x.minus(target.x.value()).abs(),
      exact_y.minus(target.y.value()).abs(),
      x.high().value(),
      y.high().value(),
      tolerance.value().squared(),
    )
  }

  (x, y) = (gap(far_end.x, target.x), gap(far_end.y, target.y))

  // The squares are exact, since rounding them would take twice the bits.
  if x.low().squared().plus(y.low().squared()).is_above(tolerance.squared()) { return true }
  if x.high().squared().plus(y.high().squared()).is_above(tolerance.squared()) { fail Imprecise {} }
  false
}

// Refuses the ends that are no use fitting. As the turn nears 360 degrees, the length grows without
// limit.
pub fn check_ends(ramp_ends: Ends) {
  if ramp_ends.coincide() { fail Refusal.ends_coincide }
  if ends_swing_too_far(ramp_ends.turn()) { fail Refusal.loops }
}

// Judges the curve itself, whatever the iteration made of it.
pub fn check_curve(curve: Clothoid, ramp_ends: Ends, limits: Limits) {
  claim if succeeds {
    loops(curve.facts.turn, curve.bend) returned false
      and estimate.Estimate.is_above(_, limits.max_curvature) returned false
      and misses(_, ramp_ends.end, limits.tolerance) returned false
  }

  if loops(curve.facts.turn, curve.bend) { fail Refusal.loops }

  peak = estimate.of(
    peak_curvature(curve.curvature(whole(0)), curve.curvature(whole(1))),
    curve.facts.curvature.map(curvature => curvature.abs()),
  )
  if peak.is_above(limits.max_curvature) { fail Refusal.too_sharp(digits.to_six_digits(peak)) }

  if misses(curve.position(whole(1)), ramp_ends.end, limits.tolerance) { fail Refusal.misses }
}
