// Rational numbers, for claims only. They have no limit on their size, and none of this is built
// into the program, so a slip in the code's own arithmetic can't change what a claim means.
import big

// These aren't reduced, so compare their values with `equals`.
pub spec data Rational { top: Int, bottom: Int } where bottom > 0

pub spec fn of(n: Int) -> Rational { Rational { top: n, bottom: 1 } }

// Returns units * 10^exponent. `big.power` is 1 for an exponent below zero.
pub spec fn decimal(units: Int, exponent: Int) -> Rational {
  Rational { top: units * big.power(10, exponent), bottom: big.power(10, -exponent) }
}

pub spec fn Rational.negated(self) -> Rational { Rational { top: -@top, bottom: @bottom } }

pub spec fn Rational.abs(self) -> Rational { Rational { top: max(@top, -@top), bottom: @bottom } }

pub spec fn Rational.plus(self, other: Rational) -> Rational {
  Rational { top: @top * other.bottom + other.top * @bottom, bottom: @bottom * other.bottom }
}

pub spec fn Rational.minus(self, other: Rational) -> Rational { @plus(other.negated()) }

pub spec fn Rational.times(self, other: Rational) -> Rational {
  Rational { top: @top * other.top, bottom: @bottom * other.bottom }
}

pub spec fn Rational.squared(self) -> Rational { @times(self) }

// Returns one over a positive number. Nothing is claimed about what it gives for the others.
pub spec fn Rational.reciprocal(self) -> Rational {
  Rational { top: @bottom, bottom: max(@top, 1) }
}

pub spec fn Rational.exceeds(self, other: Rational) -> Bool {
  @top * other.bottom > other.top * @bottom
}

pub spec fn Rational.equals(self, other: Rational) -> Bool {
  @top * other.bottom == other.top * @bottom
}

pub spec fn Rational.is_within(self, bound: Rational) -> Bool { not @abs().exceeds(bound) }

// Returns true if this is from 0 to 1.
pub spec fn Rational.is_share(self) -> Bool { 0 <= @top <= @bottom }

pub spec fn Rational.larger(self, other: Rational) -> Rational {
  if @exceeds(other) { self } else { other }
}

pub spec data Vector { x: Rational, y: Rational }

pub spec fn origin() -> Vector { Vector { x: of(0), y: of(0) } }

pub spec fn Vector.plus(self, other: Vector) -> Vector {
  Vector { x: @x.plus(other.x), y: @y.plus(other.y) }
}

pub spec fn Vector.times(self, factor: Rational) -> Vector {
  Vector { x: @x.times(factor), y: @y.times(factor) }
}

pub spec fn Vector.turned_left(self) -> Vector { Vector { x: @y.negated(), y: @x } }

pub spec fn Vector.turned_right(self) -> Vector { Vector { x: @y, y: @x.negated() } }

// Adding a zero would give the same point, but over another denominator.
pub spec fn Vector.moved(self, way: Vector, distance: Rational) -> Vector {
  if distance.top == 0 { self } else { @plus(way.times(distance)) }
}

pub spec fn Vector.is_within(self, bound: Rational) -> Bool {
  @x.is_within(bound) and @y.is_within(bound)
}

pub spec fn Vector.minus(self, other: Vector) -> Vector {
  Vector { x: @x.minus(other.x), y: @y.minus(other.y) }
}

pub spec fn Vector.length_squared(self) -> Rational { @x.squared().plus(@y.squared()) }

pub spec fn Vector.is_near(self, other: Vector, distance: Rational) -> Bool {
  not @minus(other).length_squared().exceeds(distance.squared())
}
