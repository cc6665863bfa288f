// Fits a ramp, judges it and works out its table, with as many bits as it takes to be sure of each
// verdict and each digit.
import ./clothoid { Clothoid, Diverged }
import ./digits { Rounded }
import ./ends { Ends }
import ./estimate
import ./fraction { Fraction }
import ./interval { Bits, Imprecise }
import ./refusal { Limits, Refusal }

// An ordinary ramp needs only the first of these. The last is some 4,900 digits. Of the inputs that
// `fraction.max_digits` allows, the hardest that's known has a curvature near 1e-1605.
const precisions: List<Bits> = [128, 256, 512, 1024, 2048, 4096, 8192, 16_384]

const usual_places = 6

pub type PointCount = Int where it >= 2, "has to be at least 2"

pub data Request { ends: Ends, limits: Limits, points: PointCount }

pub data Row { distance: Rounded, x: Rounded, y: Rounded, heading: Rounded, curvature: Rounded }

pub data Ramp { length: Rounded, rows: List<Row> }

// Returns how many decimal places a length or a position needs, so that rounding it can't take the
// table's last point outside the tolerance.
fn places_for(tolerance: Fraction) -> Size {
  var places: Size = usual_places
  while fraction.power_of_ten(-places).is_above(tolerance) { places += 1 }
  places
}

fn row_at(curve: Clothoid, t: Fraction, places: Size) -> Row {
  position = curve.position(t)
  Row {
    distance: digits.to_places(curve.distance(t), places),
    x: digits.to_places(estimate.of(position.x, curve.facts.x(t)), places),
    y: digits.to_places(estimate.of(position.y, curve.facts.y(t)), places),
    heading: digits.to_places(curve.heading(t), usual_places),
    curvature: digits.to_six_digits(estimate.of(curve.curvature(t), curve.facts.curvature)),
  }
}

fn tabulate(curve: Clothoid, points: PointCount, places: Size) -> Ramp {
  var rows = List<Row>()
  for i in 0..points {
    rows.push(row_at(curve, fraction.ratio(i, points - 1), places))
  }

  Ramp { length: digits.to_places(curve.distance(fraction.whole(1)), places), rows }
}

fn design_with(request: Request, bits: Bits) -> Ramp {
  curve = clothoid.fit(request.ends, bits) catch Diverged(_) { fail Refusal.diverged }
  refusal.check_curve(curve, request.ends, request.limits)
  tabulate(curve, request.points, places_for(request.limits.tolerance))
}

pub fn design(request: Request) -> Ramp {
  // Each row comes from a curve that has passed the checks, against the designer's ends and limits.
  claim before row_at(curve, _, _) {
    refusal.check_curve(curve, request.ends, request.limits) returned _
  }

  refusal.check_ends(request.ends)
  for bits in precisions {
    return design_with(request, bits) catch Imprecise(_) { continue }
  }

  fail Refusal.undecided
}
