// The curvature of a line that runs beside the centerline. An offset is positive on the driver's
// right, and curvature in a left turn, so their product is negative on the inside of a turn.
part proofs/offset_line

import ./estimate { Estimate }
import ./fraction { Fraction, whole }
import ./interval { Imprecise }
import ./proofs/algebra { magnitude, multiply_inequality }
import ./rational { Rational }

// Returns how far the offset line goes for each unit that the centerline does.
pub spec fn stretch(curvature: Rational, offset: Rational) -> Rational {
  rational.of(1).plus(curvature.times(offset))
}

pub spec fn own_curvature(curvature: Rational, offset: Rational) -> Rational {
  if offset.top == 0 { curvature } else { curvature.times(stretch(curvature, offset).reciprocal()) }
}

fn stretch_at(curvature: Fraction, offset: Fraction) -> Fraction {
  claim result.value() == stretch(curvature.value(), offset.value())

  whole(1).plus(curvature.times(offset))
}

// Returns true if the offset is on the inside, and equals or exceeds the radius.
pub fn folds(centerline: Estimate, offset: Fraction) -> Bool {
  claim every k: Rational {
    if succeeds and centerline.holds(k) { result == (stretch(k, offset.value()).top <= 0) }
  } by {
    stretch_is_between(centerline.low.value(), k, centerline.high.value(), offset.value())
  }

  at_low = stretch_at(centerline.low, offset).sign() <= 0
  at_high = stretch_at(centerline.high, offset).sign() <= 0
  if at_low != at_high { fail Imprecise {} }
  at_low
}

// The line mustn't fold here. Its curvature then grows with the centerline's, so the bounds of one
// give the bounds of the other, and an exact value stays exact.
pub fn curvature(centerline: Estimate, offset: Fraction) -> Estimate {
  claim every k: Rational {
    if succeeds and centerline.holds(k) { result.holds(own_curvature(k, offset.value())) }
  } by {
    if offset.value().top != 0 {
      stretch_is_between(centerline.low.value(), k, centerline.high.value(), offset.value())
      own_curvature_keeps_order(centerline.low.value(), k, offset.value())
      own_curvature_keeps_order(k, centerline.high.value(), offset.value())
    }
  }

  if offset.sign() == 0 { return centerline }

  (low, high) = (stretch_at(centerline.low, offset), stretch_at(centerline.high, offset))
  if low.sign() <= 0 or high.sign() <= 0 { fail Imprecise {} }

  estimate.between(centerline.low.over(low), centerline.high.over(high))
}
