// A point along a curve's centerline.
import ./fraction { Fraction }
import ./rational { Rational }
import ./shape { Shape }

// A spot is given by its share of the length, from 0 to 1, or by its distance from the start. The
// length is seldom a fraction, so only one of the two is known exactly.
pub type Spot = share(Fraction) | distance(Fraction)

pub spec fn Spot.share_of(self, shape: Shape) -> Rational {
  match self {
    :share(t) => t.value()
    :distance(along) => shape.length.reciprocal().times(along.value())
  }
}

pub spec fn Spot.distance_on(self, shape: Shape) -> Rational {
  match self {
    :share(t) => shape.distance(t.value())
    :distance(along) => along.value()
  }
}

pub spec fn Spot.is_on(self, shape: Shape) -> Bool { @share_of(shape).is_share() }

pub spec fn Spot.is_start(self) -> Bool { self is :share(t) and t.value().top == 0 }

pub spec fn Spot.is_end(self) -> Bool { self is :share(t) and t.value().equals(rational.of(1)) }
