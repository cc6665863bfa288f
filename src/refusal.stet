// The rules that a curve has to keep, and the reasons for refusing one. A rule that can't tell from
// its intervals fails with Imprecise, so no curve gets the benefit of a doubt.
import ./clothoid { Clothoid }
import ./digits { Rounded }
import ./ends { Ends, Pose }
import ./fraction { Fraction, whole }
import ./interval { Imprecise, Interval }
import ./series { Point }

pub data Limits { max_curvature: Fraction, tolerance: Fraction }
  where max_curvature.sign() >= 0, tolerance.sign() > 0

pub type Refusal =
  | ends_coincide
  | loops
  | too_sharp(curvature: Rounded)
  | misses
  | diverged
  | undecided

pub fn Refusal.reason(self) -> Text {
  match self {
    :ends_coincide => "the two ends are at the same place, so any curve between them is a loop"
    :loops => "the curve loops: its heading swings through more than 180 degrees"
    :too_sharp(curvature) =>
      "the curve turns too sharply: its curvature reaches {curvature.scientific()}, above the limit"
    :misses => "the curve misses the endpoint by more than the tolerance"
    :diverged => "Newton iteration didn't converge"
    :undecided => "the curve couldn't be worked out precisely enough to be sure of it"
  }
}

// The most that the headings at two points of a ramp may differ by, in degrees.
const max_swing = 180

fn ends_swing_too_far(turn: Fraction) -> Bool { turn.abs().is_above(whole(max_swing)) }

// If the bend is larger than the turn, the curve has an inflection, where its heading is at an
// extreme. That's (|bend| + |turn|)^2 / (4 |bend|) away from the heading at the sharper end.
fn loops(turn: Fraction, bend: Interval) -> Bool {
  if ends_swing_too_far(turn) { return true }

  size = bend.abs()
  if not size.is_above(turn.abs()) { return false }

  sum = size.plus(interval.around(turn.abs(), bend.bits))
  sum.times(sum).minus(size.scaled(whole(4 * max_swing))).is_above(whole(0))
}

// Returns (curvature * chord)^2 for a circular arc, which is 2 - 2 cos(turn), if that's a fraction.
// Only these arcs can have a curvature that's exactly the limit, which no interval could show.
fn exact_arc_sharpness(turn: Fraction) -> Fraction? {
  for sharpness, degrees in [0, 60, 90, 120, 180] {
    if turn.abs().equals(whole(degrees)) { return whole(sharpness) }
  }

  none
}

// Curvature changes at a steady rate, so it's greatest at one of the ends.
fn peak_curvature(curve: Clothoid) -> Interval {
  curve.curvature(whole(0)).abs().larger(curve.curvature(whole(1)).abs())
}

fn is_too_sharp(ramp_ends: Ends, peak: Interval, limit: Fraction) -> Bool {
  if ramp_ends.make_an_arc() and exact_arc_sharpness(ramp_ends.turn()) is some(sharpness) {
    return sharpness.is_above(limit.squared().times(ramp_ends.chord_squared()))
  }

  peak.is_above(limit)
}

fn misses(far_end: Point, target: Pose, tolerance: Fraction) -> Bool {
  x = far_end.x.minus(interval.around(target.x, far_end.x.bits)).abs()
  y = far_end.y.minus(interval.around(target.y, far_end.y.bits)).abs()

  // The squares are exact, since rounding them would take twice the bits.
  if x.low().squared().plus(y.low().squared()).is_above(tolerance.squared()) { return true }
  if x.high().squared().plus(y.high().squared()).is_above(tolerance.squared()) { fail Imprecise {} }
  false
}

// Refuses the ends that are no use fitting. As the turn nears 360 degrees, the length grows without
// limit.
pub fn check_ends(ramp_ends: Ends) {
  if ramp_ends.coincide() { fail Refusal.ends_coincide }
  if ends_swing_too_far(ramp_ends.turn()) { fail Refusal.loops }
}

// Judges the curve itself, whatever the iteration made of it.
pub fn check_curve(curve: Clothoid, ramp_ends: Ends, limits: Limits) {
  if loops(curve.turn, curve.bend) { fail Refusal.loops }

  peak = peak_curvature(curve)
  if is_too_sharp(ramp_ends, peak, limits.max_curvature) {
    fail Refusal.too_sharp(digits.to_six_digits(peak))
  }

  if misses(curve.position(whole(1)), ramp_ends.end, limits.tolerance) { fail Refusal.misses }
}
