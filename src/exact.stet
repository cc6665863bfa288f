// The numbers along a curve that are exactly fractions. Only these can be halfway between two
// roundings, or equal to the designer's limit, and no interval could show that.
import ./ends { Ends }
import ./fraction { Fraction, ratio, whole }

// The turn is in degrees. A straight line counts as an arc.
pub type Facts {
  pub readonly ends: Ends,
  pub readonly turn: Fraction,
  pub readonly is_arc: Bool,
  pub readonly length: Fraction?,
  pub readonly curvature: Fraction?,
}

// The ends mustn't coincide.
pub fn Facts.new(ramp_ends: Ends) -> Facts {
  (turn, is_arc) = (ramp_ends.turn(), ramp_ends.make_an_arc())
  (x, y) = ramp_ends.chord()
  Facts {
    ends: ramp_ends,
    turn,
    is_arc,
    length: if is_arc { arc_length(turn, x.abs(), y.abs()) } else { none },
    curvature: if is_arc { arc_curvature(turn, x.abs(), y.abs()) } else { none },
  }
}

// In these two, the chord is the diagonal of a box of this width and height.
fn arc_length(turn: Fraction, width: Fraction, height: Fraction) -> Fraction? {
  if turn.sign() != 0 { return none }

  if height.sign() == 0 { width } else if width.sign() == 0 { height } else { none }
}

fn arc_curvature(turn: Fraction, width: Fraction, height: Fraction) -> Fraction? {
  if turn.sign() == 0 { return whole(0) }

  side = fraction.larger(width, height)
  is_along_axis = width.sign() == 0 or height.sign() == 0
  radii_in_side = if is_along_axis and turn.abs().equals(whole(60)) {
    1
  } else if is_along_axis and turn.abs().equals(whole(180)) {
    2
  } else if width.equals(height) and turn.abs().equals(whole(90)) {
    1
  } else {
    return none
  }

  whole(radii_in_side * turn.sign()).over(side)
}

// In these, t is the share of the length, from 0 to 1.
pub fn Facts.x(self, t: Fraction) -> Fraction? {
  @coordinate(@ends.start.x, @ends.end.x, @ends.start.heading, t)
}

pub fn Facts.y(self, t: Fraction) -> Fraction? {
  @coordinate(@ends.start.y, @ends.end.y, @ends.start.heading.minus(whole(90)), t)
}

// Returns a coordinate that goes from `from` to `to`, where the start's heading is `angle` degrees
// from that coordinate's axis.
fn Facts.coordinate(self, from: Fraction, to: Fraction, angle: Fraction, t: Fraction) -> Fraction? {
  if t.sign() == 0 { return from }
  if t.equals(whole(1)) { return to }

  // A curve between parallel ends is a line, or an S that's symmetric about its middle.
  if @turn.sign() == 0 and (@is_arc or t.equals(ratio(1, 2))) { return part_way(from, to, t) }
  if not @is_arc { return none }

  // Along an arc, the coordinate changes by the change in the angle's sine, over the curvature.
  first = folded(angle)
  here = folded(angle.plus(@turn.times(t)))
  last = folded(angle.plus(@turn))
  if here.equals(first) { return from }
  if here.equals(last) { return to }
  if here.sign() == 0 and first.equals(last.negated()) { return part_way(from, to, ratio(1, 2)) }

  from.plus((try sine(here)).minus(try sine(first)).over(try @curvature))
}

fn part_way(from: Fraction, to: Fraction, share: Fraction) -> Fraction {
  from.plus(to.minus(from).times(share))
}

// Returns the angle from -90 to 90 degrees that has the same sine.
fn folded(degrees: Fraction) -> Fraction {
  whole(90).minus(ends.wrapped(degrees.minus(whole(90))).abs())
}

// Returns the sine of a folded angle, if that's a fraction. No others are (Niven's theorem).
fn sine(degrees: Fraction) -> Fraction? {
  for halves, angle in [0, 30, 90] {
    if degrees.abs().equals(whole(angle)) { return ratio(halves * degrees.sign(), 2) }
  }

  none
}
