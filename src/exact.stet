// The numbers along a curve that are exactly fractions. Only these can be halfway between two
// roundings, or equal to the designer's limit, and no interval could show that.
part proofs/exact

import ./ends { Ends }
import ./fraction { Fraction, ratio, whole }
import ./rational { Rational, Vector }
import ./shape { heading_at_ends }
import ./spot { Spot }

// The turn is in degrees. A straight line counts as an arc.
pub type Facts {
  pub readonly ends: Ends,
  pub readonly turn: Fraction,
  pub readonly is_arc: Bool,
  pub readonly length: Fraction?,
  pub readonly curvature: Fraction?,
}
  claim ends.is_same_direction(
    @ends.start.heading.value().plus(@turn.value()),
    @ends.end.heading.value(),
  )
  claim if @length is some(length) {
    @is_arc and is_length_of_line(length.value(), @turn.value(), chord_of(@ends))
  }
  claim if @curvature is some(curvature) {
    @is_arc and is_curvature_of_arc(curvature.value(), @turn.value(), chord_of(@ends))
  }

pub spec fn chord_of(ramp_ends: Ends) -> Vector {
  ramp_ends.end.point().minus(ramp_ends.start.point())
}

pub spec fn is_length_of_line(length: Rational, turn: Rational, chord: Vector) -> Bool {
  turn.top == 0 and length.top >= 0 and length.squared().equals(chord.length_squared())
}

// By the law of cosines, an arc has (curvature * chord)^2 == 2 - 2 cos(turn).
pub spec fn is_curvature_of_arc(curvature: Rational, turn: Rational, chord: Vector) -> Bool {
  if turn.top == 0 { return curvature.top == 0 }

  twice_cosine(turn) is some(twice)
    and curvature.squared().times(chord.length_squared()).equals(rational.of(2 - twice))
    and (curvature.top > 0) == (turn.top > 0)
}

pub spec fn twice_cosine(degrees: Rational) -> Int? {
  if degrees.abs().equals(rational.of(60)) { return 1 }
  if degrees.abs().equals(rational.of(90)) { return 0 }
  if degrees.abs().equals(rational.of(180)) { return -2 }
  none
}

// The ends mustn't coincide.
pub fn Facts.new(ramp_ends: Ends) -> Facts {
  claim result.ends == ramp_ends

  (turn, is_arc) = (ramp_ends.turn(), ramp_ends.make_an_arc())
  (x, y) = ramp_ends.chord()
  Facts {
    ends: ramp_ends,
    turn,
    is_arc,
    length: if is_arc { arc_length(turn, x, y) } else { none },
    curvature: if is_arc { arc_curvature(turn, x, y) } else { none },
  }
}

// In these two, x and y are the chord's.
fn arc_length(turn: Fraction, x: Fraction, y: Fraction) -> Fraction? {
  claim if result is some(length) {
    is_length_of_line(length.value(), turn.value(), Vector { x: x.value(), y: y.value() })
  }

  if turn.sign() != 0 { return none }

  if y.sign() == 0 { x.abs() } else if x.sign() == 0 { y.abs() } else { none }
}

fn arc_curvature(turn: Fraction, x: Fraction, y: Fraction) -> Fraction? {
  claim if result is some(curvature) {
    is_curvature_of_arc(curvature.value(), turn.value(), Vector { x: x.value(), y: y.value() })
  }

  if turn.sign() == 0 { return whole(0) }

  if x.sign() == 0 or y.sign() == 0 {
    (along, _across) = if y.sign() == 0 { (x, y) } else { (y, x) }
    radii = try radii_in_chord(turn)
    curvature = over_side(radii, along)
    proof along_axis(curvature.value(), along.value(), _across.value(), radii * radii)
    return curvature
  }

  // A quarter circle's radius is the side of the square that it crosses.
  if x.abs().equals(y.abs()) and turn.abs().equals(whole(90)) {
    curvature = over_side(turn.sign(), x)
    proof diagonal_of_square(curvature.value(), x.value(), y.value())
    return curvature
  }

  none
}

// Returns curvature * chord, if that's a whole number.
fn radii_in_chord(turn: Fraction) -> Int? {
  claim if result is some(radii) {
    twice_cosine(turn.value()) == 2 - radii * radii
      and radii != 0
      and (radii > 0) == (turn.value().top > 0)
  }

  if turn.abs().equals(whole(60)) { return turn.sign() }
  if turn.abs().equals(whole(180)) { return 2 * turn.sign() }
  none
}

fn over_side(radii: Int, side: Fraction) -> Fraction {
  claim (result.value().top > 0) == (radii > 0)
  claim result.value().squared().times(side.value().squared()).equals(rational.of(radii * radii))

  whole(radii).over(side.abs())
}

// At a given distance, the heading is only a fraction on a line, where it's a multiple of 45
// degrees. That's never a tie, so it's left out.
pub fn Facts.heading(self, spot: Spot) -> Fraction? {
  spec first = @ends.start.heading.value()
  claim if result is some(heading) {
    spot is :share(t)
      and heading.value() == first.plus(@turn.value().times(t.value()))
      and (@is_arc or t.value().squared().minus(t.value()).top == 0)
  }

  claim if spot.is_start() { result is some(heading) and first.equals(heading.value()) }
  claim if spot.is_end() {
    result is some(heading) and first.plus(@turn.value()).equals(heading.value())
  }

  :share(t) = spot else return none
  proof heading_at_ends(first, @turn.value(), t.value())
  if not @is_arc and t.squared().minus(t).sign() != 0 { return none }

  @ends.start.heading.plus(@turn.times(t))
}

// These two are for the point that's `offset` to the right of a spot.
pub fn Facts.x(self, spot: Spot, offset: Fraction) -> Fraction? {
  claim if spot.is_start() and offset.value().top == 0 { result == @ends.start.x }
  claim if spot.is_end() and offset.value().top == 0 { result == @ends.end.x }

  @coordinate(Axis { from: @ends.start.x, to: @ends.end.x, direction: whole(0) }, spot, offset)
}

pub fn Facts.y(self, spot: Spot, offset: Fraction) -> Fraction? {
  claim if spot.is_start() and offset.value().top == 0 { result == @ends.start.y }
  claim if spot.is_end() and offset.value().top == 0 { result == @ends.end.y }

  @coordinate(Axis { from: @ends.start.y, to: @ends.end.y, direction: whole(90) }, spot, offset)
}

// A coordinate that goes from `from` to `to`, and grows toward `direction`, which is in degrees.
data Axis { from: Fraction, to: Fraction, direction: Fraction }

// An offset adds its own multiple of the sine of the angle from the axis. Between an arc's ends,
// that and the centerline's coordinate may be square roots that cancel, which is overlooked.
fn Facts.coordinate(self, axis: Axis, spot: Spot, offset: Fraction) -> Fraction? {
  claim if spot.is_start() and offset.value().top == 0 { result == axis.from }
  claim if spot.is_end() and offset.value().top == 0 { result == axis.to }

  match spot {
    :share(t) => {
      center = try @at_share(axis, t)
      if offset.sign() == 0 { center } else { center.plus(offset.times(try @sine_at(axis, spot))) }
    }
    :distance(along) => @at_distance(axis, along, offset)
  }
}

fn Facts.sine_at(self, axis: Axis, spot: Spot) -> Fraction? {
  sine(folded((try @heading(spot)).minus(axis.direction)))
}

// At a given distance from the start, only a line's coordinates can be fractions. An arc has turned
// by an algebraic number of radians there, whose sine is transcendental (Lindemann's theorem).
fn Facts.at_distance(self, axis: Axis, along: Fraction, offset: Fraction) -> Fraction? {
  if not @is_arc or @turn.sign() != 0 { return none }

  // A line runs along the axis, across it or diagonally. So its cosine and sine are 0, 1 or -1,
  // but for a factor of root 2 that they share on a diagonal.
  angle = @ends.start.heading.minus(axis.direction)
  (cosine_sign, sine_sign) = (folded(angle.plus(whole(90))).sign(), folded(angle).sign())
  change = along.times(whole(cosine_sign)).plus(offset.times(whole(sine_sign)))
  is_diagonal = cosine_sign != 0 and sine_sign != 0
  if is_diagonal and change.sign() != 0 { none } else { axis.from.plus(change) }
}

fn Facts.at_share(self, axis: Axis, t: Fraction) -> Fraction? {
  claim if t.value().top == 0 { result == axis.from }
  claim if t.value().equals(rational.of(1)) { result == axis.to }

  (from, to) = (axis.from, axis.to)
  if t.sign() == 0 { return from }
  if t.equals(whole(1)) { return to }

  // A curve between parallel ends is a line, or an S that's symmetric about its middle.
  if @turn.sign() == 0 and (@is_arc or t.equals(ratio(1, 2))) { return part_way(from, to, t) }
  if not @is_arc { return none }

  // Along an arc, the coordinate changes by the change in the angle's sine, over the curvature.
  angle = @ends.start.heading.minus(axis.direction)
  first = folded(angle)
  here = folded(angle.plus(@turn.times(t)))
  last = folded(angle.plus(@turn))
  if here.equals(first) { return from }
  if here.equals(last) { return to }
  if here.sign() == 0 and first.equals(last.negated()) { return part_way(from, to, ratio(1, 2)) }

  from.plus((try sine(here)).minus(try sine(first)).over(try @curvature))
}

fn part_way(from: Fraction, to: Fraction, share: Fraction) -> Fraction {
  from.plus(to.minus(from).times(share))
}

// Returns the angle from -90 to 90 degrees that has the same sine.
fn folded(degrees: Fraction) -> Fraction {
  whole(90).minus(ends.wrapped(degrees.minus(whole(90))).abs())
}

// Returns the sine of a folded angle, if that's a fraction. No others are (Niven's theorem).
fn sine(degrees: Fraction) -> Fraction? {
  for halves, angle in [0, 30, 90] {
    if degrees.abs().equals(whole(angle)) { return ratio(halves * degrees.sign(), 2) }
  }

  none
}
