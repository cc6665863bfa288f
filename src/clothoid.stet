// Fits a clothoid to two ends by Newton iteration.
//
// At the share t of its length, a clothoid's heading is
//
//     start heading + turn * t + bend * (t^2 - t)
//
// That has both of the ends' headings for any bend, and the length only scales the curve. So
// there's one equation to solve, for the bend that puts the far end on the chord's line. This is
// the method of Bertolazzi and Frego, "G1 fitting with clothoids" (2015).
import ./ends { Ends }
import ./estimate { Estimate }
import ./exact { Facts }
import ./fraction { Fraction, whole }
import ./interval { Bits, Imprecise, Interval }
import ./proofs/algebra { add_nothing, chain_equals, equal_products }
import ./rational { Rational, Vector }
import ./series { Point, Share, Tangent }
import ./shape { Shape, arc_has_one_curvature }
import ./spot { Spot }

// Newton iteration doubles the correct digits at each step, so it's lost if it needs this many.
const max_steps = 50

// The same goes for a bend this large, in degrees. One above 720 is already sure to loop.
const max_bend = 3600

pub data Diverged {}

// The bend is in degrees, and `degree` is one of those in radians.
pub type Clothoid {
  pub readonly facts: Facts,
  pub readonly bend: Interval,
  pub readonly length: Interval,
  start_direction: Point,
  tangent: Tangent,
  degree: Interval,
}
  // Positions come from the same turn and bend as headings and curvatures do.
  claim every shape: Shape {
    if shape.turn == @facts.turn.value()
        and @bend.holds(shape.bend)
        and @degree.holds(shape.degree)
        and @start_direction.holds(shape.direction)
        and shape.count >= @tangent.size() {
      @tangent.holds(shape.tangent())
    }
  }
  claim every bend: Rational {
    if @facts.is_arc and @bend.holds(bend) { bend.top == 0 }
  }

// Returns true if a shape agrees with all that's known of this curve.
pub spec fn Clothoid.may_be(self, shape: Shape) -> Bool {
  opaque

  shape.start == @facts.ends.start.point()
    and shape.start_heading == @facts.ends.start.heading.value()
    and shape.turn == @facts.turn.value()
    and @start_direction.holds(shape.direction)
    and @bend.holds(shape.bend)
    and @length.holds(shape.length)
    and @degree.holds(shape.degree)
    and shape.count >= @tangent.size()
    and agrees(shape.length, @facts.length)
    and agrees(shape.curvature(rational.of(0)), @facts.curvature)
}

pub spec fn agrees(x: Rational, exact: Fraction?) -> Bool {
  if exact is some(known) { x.equals(known.value()) } else { true }
}

// The curves of length 1 that have the ends' headings. There's one for each bend.
type Family { start_direction: Point, turn: Fraction, aim: (Fraction, Fraction), degree: Interval }

fn Family.new(ramp_ends: Ends, bits: Bits) -> Family {
  degree = series.degree(bits)
  start_direction = series.direction(degree.scaled(ends.wrapped(ramp_ends.start.heading)))
  Family { start_direction, turn: ramp_ends.turn(), aim: ramp_ends.aim(), degree }
}

fn Family.around(self, x: Fraction) -> Interval { interval.around(x, @degree.bits) }

fn Family.tangent(self, bend: Interval) -> Tangent {
  claim every shape: Shape {
    if shape.turn == @turn.value()
        and bend.holds(shape.bend)
        and @degree.holds(shape.degree)
        and @start_direction.holds(shape.direction)
        and shape.count >= result.size() {
      result.holds(shape.tangent())
    }
  }

  Tangent(@start_direction, @around(@turn).minus(bend).times(@degree), bend.times(@degree))
}

// Returns how far a point is to the left of the chord, times the length of `aim`.
fn Family.across(self, point: Point) -> Interval {
  point.y.scaled(@aim.0).minus(point.x.scaled(@aim.1))
}

// Returns the far end's `across`, which the right bend makes zero.
fn Family.miss(self, bend: Fraction) -> Interval {
  @across(@tangent(@around(bend)).integral(:exactly(whole(1))))
}

// Returns an interval that holds the right bend.
fn Family.solve(self, guess: Fraction) -> Interval {
  claim if succeeds {
    last Family.bracket returned bracketed and result == bracketed
  }

  var bend = guess
  for _ in 0..max_steps {
    tangent = @tangent(@around(bend))

    // allow(slow-guard): it takes one comparison for each sum of a series
    miss = @across(tangent.integral(:exactly(whole(1))))
    slope = @across(tangent.response_to_bend()).times(@degree).middle()
    if slope.sign() == 0 { break }

    // Once the miss is lost in its own rounding error, another step wouldn't help.
    if not miss.middle().abs().is_above(miss.width()) {
      return @bracket(bend, miss.width().times(whole(4)).over(slope.abs()))
    }

    bend = @around(bend.minus(miss.middle().over(slope))).middle()
    if bend.abs().is_above(whole(max_bend)) { break }
  }

  fail Diverged {}
}

// Small steps don't show that there's a root nearby. But there has to be one between two bends
// whose far ends are on opposite sides of the chord.
fn Family.bracket(self, bend: Fraction, margin: Fraction) -> Interval {
  // Wherever the root is between the two, it's in the answer.
  claim every root: Rational {
    if succeeds
        and not bend.value().minus(margin.value()).exceeds(root)
        and not root.exceeds(bend.value().plus(margin.value())) {
      result.holds(root)
    }
  }

  (low, high) = (bend.minus(margin), bend.plus(margin))
  if @miss(low).is_above(whole(0)) == @miss(high).is_above(whole(0)) { fail Imprecise {} }

  interval.between(low, high, @degree.bits)
}

// The ends mustn't coincide.
pub fn fit(ramp_ends: Ends, bits: Bits) -> Clothoid {
  claim if succeeds { result.facts.ends == ramp_ends }

  (facts, family) = (Facts(ramp_ends), Family(ramp_ends, bits))

  // No interval from the iteration could show that a straight ramp's curvature is exactly zero.
  bend = if facts.is_arc { interval.zero(bits) } else { family.solve(ramp_ends.guess_bend()) }

  tangent = family.tangent(bend)
  far_end = tangent.integral(:exactly(whole(1)))
  (chord_x, chord_y) = ramp_ends.chord()
  (aim_x, aim_y) = family.aim
  reach = far_end.x.scaled(aim_x).plus(far_end.y.scaled(aim_y))
  if not reach.is_above(whole(0)) { fail Diverged {} }  // This root has a negative length.

  length = reach.reciprocal().scaled(chord_x.times(aim_x).plus(chord_y.times(aim_y)))
  Clothoid {
    facts,
    bend,
    length,
    start_direction: family.start_direction,
    tangent,
    degree: family.degree,
  }
}

// Says that whatever holds of every shape that a rougher fit may be, holds of this one's too.
pub spec fn Clothoid.narrows(self, rough: Clothoid) -> Bool {
  @facts == rough.facts and every shape: Shape {
    if @may_be(shape) { rough.may_be(shape) }
  }
}

// Returns true if this only narrows the bounds of a rougher fit to the same ends.
pub fn Clothoid.is_within(self, rough: Clothoid) -> Bool {
  claim if result { @narrows(rough) }

  @facts == rough.facts
    and @bend.is_within(rough.bend)
    and @length.is_within(rough.length)
    and @degree.is_within(rough.degree)
    and @start_direction.x.is_within(rough.start_direction.x)
    and @start_direction.y.is_within(rough.start_direction.y)
    and @tangent.size() >= rough.tangent.size()
}

fn Clothoid.around(self, x: Fraction) -> Interval { interval.around(x, @degree.bits) }

fn Clothoid.share_at(self, spot: Spot) -> Interval {
  claim every shape: Shape {
    if succeeds and @may_be(shape) { result.holds(spot.share_of(shape)) }
  }

  match spot {
    :share(t) => @around(t)
    :distance(along) => @length.reciprocal().scaled(along)
  }
}

fn Clothoid.best_share(self, spot: Spot) -> Share {
  claim every shape: Shape {
    if succeeds and @may_be(shape) and spot.is_on(shape) { result.holds(spot.share_of(shape)) }
  }

  if spot is :share(t) { :exactly(t) } else { :within(@share_at(spot)) }
}

pub fn Clothoid.position(self, spot: Spot) -> Point {
  claim every shape: Shape {
    if succeeds and @may_be(shape) and spot.is_on(shape) {
      result.holds(shape.position(spot.share_of(shape)))
    }
  }

  start = Point { x: @around(@facts.ends.start.x), y: @around(@facts.ends.start.y) }
  @tangent.integral(@best_share(spot)).times(@length).plus(start)
}

// Returns the point at each offset from a spot. They share the sums of the series, which are slow.
pub fn Clothoid.points_beside(self, spot: Spot, offsets: [Fraction]) -> List<Point> {
  claim if succeeds { result.size == offsets.size }
  claim every shape: Shape {
    if succeeds and @may_be(shape) and spot.is_on(shape) {
      every i, offset in offsets {
        result[i].holds(shape.beside(spot.share_of(shape), offset.value()))
      }
    }
  }

  center = @position(spot)
  if offsets.all(offset => offset.sign() == 0) { return List.filled(offsets.size, center) }

  right = @tangent.at(@best_share(spot)).turned_right()
  offsets.map(offset => moved(center, right, offset))
}

fn moved(point: Point, way: Point, distance: Fraction) -> Point {
  claim every from: Vector, unit: Vector {
    if point.holds(from) and way.holds(unit) { result.holds(from.moved(unit, distance.value())) }
  }

  if distance.sign() == 0 { point } else { point.plus(way.scaled(distance)) }
}

pub fn Clothoid.distance(self, spot: Spot) -> Estimate {
  claim every shape: Shape {
    if @may_be(shape) { result.holds(spot.distance_on(shape)) }
  } by {
    if spot is :share(t) and @facts.length is some(length) {
      equal_products(shape.length, length.value(), t.value())
    }
  }

  match spot {
    :share(t) => estimate.of(@length.scaled(t), @facts.length.map(length => length.times(t)))
    :distance(along) => estimate.exactly(along)
  }
}

pub fn Clothoid.heading(self, spot: Spot) -> Estimate {
  spec first = @facts.ends.start.heading.value()
  claim every shape: Shape {
    if succeeds and @may_be(shape) { result.holds(shape.heading(spot.share_of(shape))) }
  } by {
    spec t = spot.share_of(shape)
    add_nothing(first.plus(shape.turn.times(t)), shape.bend.times(t.squared().minus(t)))
  }

  claim if succeeds and spot.is_start() { result.holds(first) }
  claim if succeeds and spot.is_end() { result.holds(first.plus(@facts.turn.value())) }

  t = @share_at(spot)
  on_arc = @around(@facts.ends.start.heading).plus(@around(@facts.turn).times(t))
  estimate.of(on_arc.plus(@bend.times(t.times(t).minus(t))), @facts.heading(spot))
}

// These are all that the fit knows, and leave out an arc's exact value, which `curvature` has.
// They're exactly zero halfway along an S-curve between parallel ends.
pub fn Clothoid.curvature_bounds(self, spot: Spot) -> Interval {
  claim every shape: Shape {
    if succeeds and @may_be(shape) { result.holds(shape.curvature(spot.share_of(shape))) }
  }

  from_middle = @share_at(spot).scaled(whole(2)).minus(@around(whole(1)))
  degrees_per_share = @around(@facts.turn).plus(@bend.times(from_middle))
  degrees_per_share.times(@degree).times(@length.reciprocal())
}

// This is positive in a left turn.
pub fn Clothoid.curvature(self, spot: Spot) -> Estimate {
  claim every shape: Shape {
    if succeeds and @may_be(shape) { result.holds(shape.curvature(spot.share_of(shape))) }
  } by {
    if @facts.curvature is some(exact) {
      spec t = spot.share_of(shape)
      arc_has_one_curvature(shape, t)
      chain_equals(shape.curvature(t), shape.curvature(rational.of(0)), exact.value())
    }
  }

  claim if succeeds and @facts.curvature is some(exact) { result.holds(exact.value()) }

  estimate.of(@curvature_bounds(spot), @facts.curvature)
}
