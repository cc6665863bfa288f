// Fits a clothoid to two ends by Newton iteration.
//
// At the share t of its length, a clothoid's heading is
//
//     start heading + turn * t + bend * (t^2 - t)
//
// That has both of the ends' headings for any bend, and the length only scales the curve. So
// there's one equation to solve, for the bend that puts the far end on the chord's line. This is
// the method of Bertolazzi and Frego, "G1 fitting with clothoids" (2015).
import ./ends { Ends }
import ./estimate { Estimate }
import ./exact { Facts }
import ./fraction { Fraction, whole }
import ./interval { Bits, Imprecise, Interval }
import ./proofs/algebra { add_nothing, chain_equals, equal_products }
import ./rational { Rational }
import ./series { Point, Tangent }
import ./shape { Shape, arc_has_one_curvature, heading_at_ends }

// Newton iteration doubles the correct digits at each step, so it's lost if it needs this many.
const max_steps = 50

// The same goes for a bend this large, in degrees. One above 720 is already sure to loop.
const max_bend = 3600

pub data Diverged {}

// The bend is in degrees, and `degree` is one of those in radians.
pub type Clothoid {
  pub readonly facts: Facts,
  pub readonly bend: Interval,
  pub readonly length: Interval,
  start_direction: Point,
  tangent: Tangent,
  degree: Interval,
}
  // Positions come from the same turn and bend as headings and curvatures do.
  claim every curve: Shape {
    if curve.turn == @facts.turn.value()
        and @bend.holds(curve.bend)
        and @degree.holds(curve.degree)
        and @start_direction.holds(curve.direction)
        and curve.count >= @tangent.size() {
      @tangent.holds(curve.tangent())
    }
  }
  claim every bend: Rational {
    if @facts.is_arc and @bend.holds(bend) { bend.top == 0 }
  }

// Returns true if a shape agrees with all that's known of this curve.
pub spec fn Clothoid.may_be(self, curve: Shape) -> Bool {
  curve.start == @facts.ends.start.point()
    and curve.start_heading == @facts.ends.start.heading.value()
    and curve.turn == @facts.turn.value()
    and @start_direction.holds(curve.direction)
    and @bend.holds(curve.bend)
    and @length.holds(curve.length)
    and @degree.holds(curve.degree)
    and curve.count >= @tangent.size()
    and agrees(curve.length, @facts.length)
    and agrees(curve.curvature(rational.of(0)), @facts.curvature)
}

pub spec fn agrees(x: Rational, exact: Fraction?) -> Bool {
  if exact is some(known) { x.equals(known.value()) } else { true }
}

// The curves of length 1 that have the ends' headings. There's one for each bend.
type Family { start_direction: Point, turn: Fraction, aim: (Fraction, Fraction), degree: Interval }

fn Family.new(ramp_ends: Ends, bits: Bits) -> Family {
  degree = series.degree(bits)
  start_direction = series.direction(degree.scaled(ends.wrapped(ramp_ends.start.heading)))
  Family { start_direction, turn: ramp_ends.turn(), aim: ramp_ends.aim(), degree }
}

fn Family.around(self, x: Fraction) -> Interval { interval.around(x, @degree.bits) }

fn Family.tangent(self, bend: Interval) -> Tangent {
  claim every curve: Shape {
    if curve.turn == @turn.value()
        and bend.holds(curve.bend)
        and @degree.holds(curve.degree)
        and @start_direction.holds(curve.direction)
        and curve.count >= result.size() {
      result.holds(curve.tangent())
    }
  }

  Tangent(@start_direction, @around(@turn).minus(bend).times(@degree), bend.times(@degree))
}

// Returns how far a point is to the left of the chord, times the length of `aim`.
fn Family.across(self, point: Point) -> Interval {
  point.y.scaled(@aim.0).minus(point.x.scaled(@aim.1))
}

// Returns the far end's `across`, which the right bend makes zero.
fn Family.offset(self, bend: Fraction) -> Interval {
  @across(@tangent(@around(bend)).integral(whole(1)))
}

// Returns an interval that holds the right bend.
fn Family.solve(self, guess: Fraction) -> Interval {
  claim if succeeds {
    last Family.bracket returned bracketed and result == bracketed
  }

  var bend = guess
  for _ in 0..max_steps {
    tangent = @tangent(@around(bend))
    offset = @across(tangent.integral(whole(1)))
    slope = @across(tangent.response_to_bend()).times(@degree).middle()
    if slope.sign() == 0 { break }

    // Once the offset is lost in its own rounding error, another step wouldn't help.
    if not offset.middle().abs().is_above(offset.width()) {
      return @bracket(bend, offset.width().times(whole(4)).over(slope.abs()))
    }

    bend = @around(bend.minus(offset.middle().over(slope))).middle()
    if bend.abs().is_above(whole(max_bend)) { break }
  }

  fail Diverged {}
}

// Small steps don't show that there's a root nearby. But there has to be one between two bends
// whose far ends are on opposite sides of the chord.
fn Family.bracket(self, bend: Fraction, margin: Fraction) -> Interval {
  // Wherever the root is between the two, it's in the answer.
  claim every root: Rational {
    if succeeds
        and not bend.value().minus(margin.value()).exceeds(root)
        and not root.exceeds(bend.value().plus(margin.value())) {
      result.holds(root)
    }
  }

  (low, high) = (bend.minus(margin), bend.plus(margin))
  if @offset(low).is_above(whole(0)) == @offset(high).is_above(whole(0)) { fail Imprecise {} }

  interval.between(low, high, @degree.bits)
}

// The ends mustn't coincide.
pub fn fit(ramp_ends: Ends, bits: Bits) -> Clothoid {
  claim if succeeds { result.facts.ends == ramp_ends }

  (facts, family) = (Facts(ramp_ends), Family(ramp_ends, bits))

  // No interval from the iteration could show that a straight ramp's curvature is exactly zero.
  bend = if facts.is_arc { interval.zero(bits) } else { family.solve(ramp_ends.guess_bend()) }

  tangent = family.tangent(bend)
  far_end = tangent.integral(whole(1))
  (chord_x, chord_y) = ramp_ends.chord()
  (aim_x, aim_y) = family.aim
  reach = far_end.x.scaled(aim_x).plus(far_end.y.scaled(aim_y))
  if not reach.is_above(whole(0)) { fail Diverged {} }  // This root has a negative length.

  length = reach.reciprocal().scaled(chord_x.times(aim_x).plus(chord_y.times(aim_y)))
  Clothoid {
    facts,
    bend,
    length,
    start_direction: family.start_direction,
    tangent,
    degree: family.degree,
  }
}

fn Clothoid.around(self, x: Fraction) -> Interval { interval.around(x, @degree.bits) }

// In these, t is the share of the length, from 0 to 1.
pub fn Clothoid.position(self, t: Fraction) -> Point {
  claim every curve: Shape {
    if @may_be(curve) { result.holds(curve.position(t.value())) }
  }

  start = @facts.ends.start
  @tangent.integral(t).times(@length).plus(Point { x: @around(start.x), y: @around(start.y) })
}

pub fn Clothoid.distance(self, t: Fraction) -> Estimate {
  claim every curve: Shape {
    if @may_be(curve) { result.holds(curve.distance(t.value())) }
  } by {
    if @facts.length is some(length) { equal_products(curve.length, length.value(), t.value()) }
  }

  estimate.of(@length.scaled(t), @facts.length.map(length => length.times(t)))
}

pub fn Clothoid.heading(self, t: Fraction) -> Estimate {
  spec first = @facts.ends.start.heading.value()
  claim every curve: Shape {
    if @may_be(curve) { result.holds(curve.heading(t.value())) }
  } by {
    spec bulge = t.value().squared().minus(t.value())
    add_nothing(first.plus(curve.turn.times(t.value())), curve.bend.times(bulge))
  }

  claim if t.value().top == 0 { result.holds(first) }
  claim if t.value().equals(rational.of(1)) { result.holds(first.plus(@facts.turn.value())) }

  on_arc = @facts.ends.start.heading.plus(@facts.turn.times(t))
  bulge = t.squared().minus(t)
  is_exact = @facts.is_arc or bulge.sign() == 0
  proof heading_at_ends(first, @facts.turn.value(), t.value())
  prove if t.value().equals(rational.of(1)) {
    is_exact and first.plus(@facts.turn.value()).equals(on_arc.value())
  }

  estimate.of(@around(on_arc).plus(@bend.scaled(bulge)), if is_exact { on_arc } else { none })
}

// This is positive in a left turn. It's exactly zero halfway along an S-curve between parallel
// ends.
pub fn Clothoid.curvature(self, t: Fraction) -> Interval {
  claim every curve: Shape {
    if succeeds and @may_be(curve) { result.holds(curve.curvature(t.value())) }
  }

  degrees_per_share = @around(@facts.turn).plus(@bend.scaled(t.times(whole(2)).minus(whole(1))))
  degrees_per_share.times(@degree).times(@length.reciprocal())
}

// This is the curvature again, with its exact value if it has one.
pub fn Clothoid.best_curvature(self, t: Fraction) -> Estimate {
  claim every curve: Shape {
    if succeeds and @may_be(curve) { result.holds(curve.curvature(t.value())) }
  } by {
    if @facts.curvature is some(exact) {
      arc_has_one_curvature(curve, t.value())
      chain_equals(curve.curvature(t.value()), curve.curvature(rational.of(0)), exact.value())
    }
  }

  estimate.of(@curvature(t), @facts.curvature)
}
