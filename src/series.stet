// Integrates the cosine and sine of a quadratic heading, by their power series.
//
// Unlike the Fresnel integrals, the series divides by nothing that vanishes on a straight line or a
// circle. And unlike a quadrature rule's error, the part that's cut off has a simple bound.
import ./fraction { Fraction, ratio, whole }
import ./interval { Bits, Interval }

pub data Point { x: Interval, y: Interval }

pub fn Point.plus(self, other: Point) -> Point {
  Point { x: @x.plus(other.x), y: @y.plus(other.y) }
}

pub fn Point.times(self, factor: Interval) -> Point {
  Point { x: @x.times(factor), y: @y.times(factor) }
}

fn Point.scaled(self, factor: Fraction) -> Point {
  Point { x: @x.scaled(factor), y: @y.scaled(factor) }
}

fn Point.turned_left(self) -> Point { Point { x: @y.negated(), y: @x } }

fn Point.is_negligible(self) -> Bool { @x.is_negligible() and @y.is_negligible() }

fn origin(bits: Bits) -> Point { Point { x: interval.zero(bits), y: interval.zero(bits) } }

// The unit tangent along a curve, as the sum of terms[n] * t^n for t from 0 to 1. The terms that
// were cut off add up to a negligible number, even without their signs.
pub type Tangent { terms: List<Point>, bits: Bits }

// Expands the tangent that begins as `start`, and has turned by linear * t + quadratic * t^2
// radians at t.
//
// Its derivative is itself, turned left and multiplied by linear + 2 * quadratic * t. So each term
// follows from the two before it.
pub fn Tangent.new(start: Point, linear: Interval, quadratic: Interval) -> Tangent {
  bits = linear.bits
  doubled = quadratic.scaled(whole(2))

  // From here on, a term is at most a third of the larger of the two before it. So all of the terms
  // after two negligible ones add up to no more than that larger one: 2/3 + 2/9 + ... = 1.
  shrinks_from = linear.abs().plus(doubled.abs()).high().times(whole(3))

  var terms = List<Point>(), previous = origin(bits), term = start
  loop {
    terms.push(term)
    n = terms.size
    if term.is_negligible() and previous.is_negligible() and whole(n).is_above(shrinks_from) {
      return Tangent { terms, bits }
    }

    next = term.times(linear).plus(previous.times(doubled)).turned_left().scaled(ratio(1, n))
    previous = replace(edit term, next)
  }
}

// Returns the sum of terms[n] * weight(n) * t^n, and allows for the terms that were cut off. No
// weight may be above 1.
fn Tangent.sum(self, t: Fraction, weight: fn(Int) -> Fraction) -> Point {
  require t.sign() >= 0, not t.is_above(whole(1))

  var total = origin(@bits)
  for n, term in reverse @terms { total = total.scaled(t).plus(term.scaled(weight(n))) }

  cut_off = interval.negligible(@bits)
  total.plus(Point { x: cut_off, y: cut_off })
}

// Returns the integral from 0 to t, which is the position on a curve of length 1.
pub fn Tangent.integral(self, t: Fraction) -> Point { @sum(t, n => ratio(1, n + 1)).scaled(t) }

// Returns how fast the far end moves as t^2 - t radians are added to the heading.
pub fn Tangent.response_to_bend(self) -> Point {
  @sum(whole(1), n => ratio(-1, (n + 2) * (n + 3))).turned_left()
}

// Returns the cosine and sine of an angle of a few radians at most.
pub fn direction(radians: Interval) -> Point {
  zero = interval.zero(radians.bits)
  east = Point { x: interval.around(whole(1), radians.bits), y: zero }
  Tangent(east, radians, zero).sum(whole(1), _ => whole(1))
}

// Returns the arctangent of 1/k. Its series alternates, so what's cut off is less than its first
// term.
fn arctangent_of_reciprocal(k: Int, bits: Bits) -> Interval {
  var total = interval.negligible(bits), power = interval.around(ratio(1, k), bits), odd = 1
  while not power.is_negligible() {
    total = total.plus(power.scaled(ratio(1, odd)))
    power = power.scaled(ratio(-1, k * k))
    odd += 2
  }

  total
}

// Returns one degree in radians, by Machin's formula for the angle of 45 degrees.
pub fn degree(bits: Bits) -> Interval {
  arctangent_of_reciprocal(5, bits)
    .scaled(whole(4))
    .minus(arctangent_of_reciprocal(239, bits))
    .scaled(ratio(1, 45))
}
