// Integrates the cosine and sine of a quadratic heading, by their power series.
//
// Unlike the Fresnel integrals, the series divides by nothing that vanishes on a straight line or a
// circle. And unlike a quadrature rule's error, the part that's cut off has a simple bound.
part proofs/series

import ./fraction { Fraction, ratio, whole }
import ./interval { Bits, Interval }
import ./proofs/algebra {
  cancel_factor, keep_order, multiply_inequality, product_is_within, sum_is_within,
}
import ./rational { Rational, Vector }

pub data Point { x: Interval, y: Interval }

pub spec fn Point.holds(self, v: Vector) -> Bool { @x.holds(v.x) and @y.holds(v.y) }

pub fn Point.plus(self, other: Point) -> Point {
  claim every v: Vector, w: Vector {
    if @holds(v) and other.holds(w) { result.holds(v.plus(w)) }
  }

  Point { x: @x.plus(other.x), y: @y.plus(other.y) }
}

pub fn Point.times(self, factor: Interval) -> Point {
  claim every v: Vector, k: Rational {
    if @holds(v) and factor.holds(k) { result.holds(v.times(k)) }
  }

  Point { x: @x.times(factor), y: @y.times(factor) }
}

pub fn Point.scaled(self, factor: Fraction) -> Point {
  claim every v: Vector {
    if @holds(v) { result.holds(v.times(factor.value())) }
  }

  Point { x: @x.scaled(factor), y: @y.scaled(factor) }
}

// How far along a curve of length 1 to go. An exact share is much quicker to multiply by.
pub type Share = exactly(ExactShare) | within(Interval)

type ExactShare = Fraction where it.sign() >= 0, not it.is_above(whole(1))

pub spec fn Share.holds(self, t: Rational) -> Bool {
  match self {
    :exactly(known) => t == known.value()
    :within(bounds) => bounds.holds(t) and t.is_share()
  }
}

fn Point.times_share(self, share: Share) -> Point {
  claim every v: Vector, t: Rational {
    if @holds(v) and share.holds(t) { result.holds(v.times(t)) }
  }

  match share {
    :exactly(known) => @scaled(known)
    :within(bounds) => @times(bounds)
  }
}

fn Point.turned_left(self) -> Point {
  claim every v: Vector {
    if @holds(v) { result.holds(v.turned_left()) }
  }

  Point { x: @y.negated(), y: @x }
}

pub fn Point.turned_right(self) -> Point {
  claim every v: Vector {
    if @holds(v) { result.holds(v.turned_right()) }
  }

  Point { x: @y, y: @x.negated() }
}

fn Point.is_negligible(self, bits: Bits) -> Bool {
  require @x.bits == bits, @y.bits == bits

  claim every v: Vector {
    if result and @holds(v) { v.is_within(interval.step(bits)) }
  }

  @x.is_negligible() and @y.is_negligible()
}

fn origin(bits: Bits) -> Point { Point { x: interval.zero(bits), y: interval.zero(bits) } }

// The first `count` terms of the power series of a tangent that begins as `start`, and has turned
// by linear * t + quadratic * t^2 radians at t.
pub spec data Series { start: Vector, linear: Rational, quadratic: Rational, count: Int }

pub spec fn Series.doubled(self) -> Rational { @quadratic.times(rational.of(2)) }

// Returns the coefficient of t^n. The tangent's derivative is itself, turned left and multiplied by
// linear + 2 * quadratic * t. So each term follows from the two before it.
pub spec fn Series.term(self, n: Int) -> Vector {
  decreases max(n + 1, 0)

  if n < 0 { return rational.origin() }
  if n == 0 { return @start }

  derivative = @term(n - 1).times(@linear).plus(@term(n - 2).times(@doubled())).turned_left()
  derivative.times(Rational { top: 1, bottom: n })
}

// What each term is multiplied by in a sum.
pub type Weight = plain | integral | response

pub spec fn Weight.value(self, n: Int) -> Rational {
  if n < 0 { return rational.of(0) }

  match self {
    :plain => rational.of(1)
    :integral => Rational { top: 1, bottom: n + 1 }
    :response => Rational { top: -1, bottom: (n + 2) * (n + 3) }
  }
}

fn Weight.of_term(self, n: Size) -> Fraction {
  claim result.value() == @value(n)

  match self {
    :plain => whole(1)
    :integral => ratio(1, n + 1)
    :response => ratio(-1, (n + 2) * (n + 3))
  }
}

// Returns the sum of term(n) * weight(n) * t^(n - from), for each n in from..count.
pub spec fn Series.sum(self, t: Rational, weight: Weight, from: Int) -> Vector {
  decreases max(@count - from, 0)

  if from >= @count { return rational.origin() }

  @sum(t, weight, from + 1).times(t).plus(@term(from).times(weight.value(from)))
}

// Returns the integral from 0 to t.
pub spec fn Series.integral(self, t: Rational) -> Vector { @sum(t, :integral, 0).times(t) }

// From here on, a term is at most a third of the larger of the two before it.
spec fn Series.shrinks_at(self, n: Int) -> Bool {
  n > 0 and not @linear.abs().plus(@doubled().abs()).times(rational.of(3)).exceeds(rational.of(n))
}

// The first terms of a series, as many as it takes for the rest to be negligible.
pub type Tangent { terms: List<Point>, bits: Bits }

pub fn Tangent.size(self) -> Int { @terms.size }

// A Tangent holds a series of any count from its own size up, and so it holds their limit.
pub spec fn Tangent.holds(self, series: Series) -> Bool {
  opaque

  series.count >= @size() and @terms_hold(series) and @is_cut_late_enough(series)
}

spec fn Tangent.terms_hold(self, series: Series) -> Bool {
  every n in 0..@terms.size { @terms[n].holds(series.term(n)) }
}

spec fn Tangent.is_cut_late_enough(self, series: Series) -> Bool {
  series.shrinks_at(@terms.size)
    and series.term(@terms.size - 1).is_within(interval.step(@bits))
    and series.term(@terms.size - 2).is_within(interval.step(@bits))
}

pub fn Tangent.new(start: Point, linear: Interval, quadratic: Interval) -> Tangent {
  claim every series: Series {
    if is_given(series, start, linear, quadratic) and series.count >= result.size() {
      result.holds(series)
    }
  }

  bits = linear.bits
  doubled = quadratic.scaled(whole(2))
  rate = linear.abs().plus(doubled.abs())

  var terms = List<Point>(), previous = origin(bits), term = start
  loop {
    invariant every series: Series {
      if is_given(series, start, linear, quadratic) {
        term.holds(series.term(terms.size)) and previous.holds(series.term(terms.size - 1))
      }
    }

    invariant every series: Series {
      if is_given(series, start, linear, quadratic) {
        every i in 0..terms.size { terms[i].holds(series.term(i)) }
      }
    }

    terms.push(term)
    n = terms.size
    if term.is_negligible(bits) and previous.is_negligible(bits) and is_at_least_triple(n, rate) {
      return Tangent { terms, bits }
    }

    previous = replace(edit term, next_term(term, previous, linear, doubled, n))
  }
}

pub spec fn is_given(series: Series, start: Point, linear: Interval, quadratic: Interval) -> Bool {
  start.holds(series.start) and linear.holds(series.linear) and quadratic.holds(series.quadratic)
}

fn is_at_least_triple(n: Int, rate: Interval) -> Bool {
  claim every exact: Rational {
    if result and rate.holds(exact) { not exact.times(rational.of(3)).exceeds(rational.of(n)) }
  } by {
    keep_order(exact, rate.high().value(), Rational { top: n, bottom: 3 })
  }

  ratio(n, 3).is_above(rate.high())
}

fn next_term(
  last: Point,
  before_last: Point,
  linear: Interval,
  doubled: Interval,
  n: Int,
) -> Point {
  require n > 0

  claim every series: Series {
    if last.holds(series.term(n - 1))
        and before_last.holds(series.term(n - 2))
        and linear.holds(series.linear)
        and doubled.holds(series.doubled()) {
      result.holds(series.term(n))
    }
  }

  last.times(linear).plus(before_last.times(doubled)).turned_left().scaled(ratio(1, n))
}

fn Tangent.sum(self, share: Share, weight: Weight) -> Point {
  claim every series: Series, t: Rational {
    if @holds(series) and share.holds(t) { result.holds(series.sum(t, weight, 0)) }
  }

  cut_off = interval.negligible(@bits)
  var total = Point { x: cut_off, y: cut_off }
  prove every series: Series, t: Rational {
    if @holds(series) and share.holds(t) { total.holds(series.sum(t, weight, @size())) }
  } by {
    tail_is_small(series, t, weight, @size(), interval.step(@bits))
  }

  for n, term in reverse @terms {
    invariant every series: Series, t: Rational {
      if @holds(series) and share.holds(t) { total.holds(series.sum(t, weight, n)) }
    }

    total = total.times_share(share).plus(term.scaled(weight.of_term(n)))
  }

  total
}

// Returns the integral from 0 to a share, which is the position on a curve of length 1.
pub fn Tangent.integral(self, share: Share) -> Point {
  claim every series: Series, t: Rational {
    if @holds(series) and share.holds(t) { result.holds(series.integral(t)) }
  }

  @sum(share, :integral).times_share(share)
}

// Returns the cosine and sine of the heading at a share.
pub fn Tangent.at(self, share: Share) -> Point {
  claim every series: Series, t: Rational {
    if @holds(series) and share.holds(t) { result.holds(series.sum(t, :plain, 0)) }
  }

  @sum(share, :plain)
}

// Returns how fast the far end moves as t^2 - t radians are added to the heading.
pub fn Tangent.response_to_bend(self) -> Point { @sum(:exactly(whole(1)), :response).turned_left() }

// Returns the cosine and sine of an angle of a few radians at most.
pub fn direction(radians: Interval) -> Point {
  zero = interval.zero(radians.bits)
  east = Point { x: interval.around(whole(1), radians.bits), y: zero }
  Tangent(east, radians, zero).at(:exactly(whole(1)))
}

// Returns the arctangent of 1/k. Its series alternates, so what's cut off is less than its first
// term.
fn arctangent_of_reciprocal(k: Int, bits: Bits) -> Interval {
  var total = interval.negligible(bits), power = interval.around(ratio(1, k), bits), odd = 1
  while not power.is_negligible() {
    total = total.plus(power.scaled(ratio(1, odd)))
    power = power.scaled(ratio(-1, k * k))
    odd += 2
  }

  total
}

// Returns one degree in radians, by Machin's formula for the angle of 45 degrees.
pub fn degree(bits: Bits) -> Interval {
  arctangent_of_reciprocal(5, bits)
    .scaled(whole(4))
    .minus(arctangent_of_reciprocal(239, bits))
    .scaled(ratio(1, 45))
}
