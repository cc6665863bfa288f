// Fits a ramp, judges it and works out its table, with as many bits as it takes to be sure of each
// verdict and each digit.
part proofs/ramp

import ./clothoid { Clothoid, Diverged }
import ./digits { Rounded }
import ./ends { Ends, Pose }
import ./estimate
import ./fraction { Fraction }
import ./interval { Bits, Imprecise }
import ./proofs/algebra { keep_order, magnitude, product_is_within, sum_is_within }
import ./rational { Rational, Vector }
import ./refusal { Limits, Refusal }
import ./shape { Shape }
import ./spot { Spot }
import ./stations { Spacing, Station }

// An ordinary ramp needs only the first of these. The last is some 4,900 digits. Of the inputs that
// `fraction.max_digits` allows, the hardest that's known has a curvature near 1e-1605.
const precisions: List<Bits> = [128, 256, 512, 1024, 2048, 4096, 8192, 16_384]

const usual_places = 6

// The station is the start's.
pub data Request { ends: Ends, limits: Limits, spacing: Spacing, station: Fraction? = none }

pub fn Request.start_station(self) -> Fraction { @station else fraction.whole(0) }

fn Request.shows_stations(self) -> Bool { @station is not none or @spacing is :round(_) }

// A distance is a station that's counted from 0.
pub data Row { station: Rounded, x: Rounded, y: Rounded, heading: Rounded, curvature: Rounded }

pub data Ramp {
  length: Rounded,
  rows: List<Row>,
  shows_stations: Bool,
  curve: ProofOnly<Clothoid>,
  stations: ProofOnly<List<Station>>,
}

// Says that a row is the curve's at a spot, to the last digit.
pub spec fn Row.is_at(self, curve: Clothoid, spot: Spot) -> Bool {
  opaque

  every shape: Shape {
    if curve.may_be(shape) and spot.is_on(shape) {
      @x.is_rounding_of(
        exact_or(curve.facts.x(spot, fraction.whole(0)), shape.position(spot.share_of(shape)).x)
      )
        and @y.is_rounding_of(
          exact_or(curve.facts.y(spot, fraction.whole(0)), shape.position(spot.share_of(shape)).y)
        )
        and @heading.is_rounding_of(shape.heading(spot.share_of(shape)))
        and @curvature.is_six_digits_of(shape.curvature(spot.share_of(shape)))
    }
  }
}

// No partial sum of a series is exactly its limit, so it may round the other way at a tie.
pub spec fn exact_or(exact: Fraction?, from_series: Rational) -> Rational {
  if exact is some(known) { known.value() } else { from_series }
}

pub spec fn Row.has_places(self, places: Int) -> Bool {
  @station.exponent == -places
    and @x.exponent == -places
    and @y.exponent == -places
    and @heading.exponent == -6
}

pub spec fn Row.shows(self, point: Vector, heading: Rational) -> Bool {
  opaque

  @x.is_rounding_of(point.x) and @y.is_rounding_of(point.y) and @heading.is_rounding_of(heading)
}

pub spec fn Row.point(self) -> Vector { Vector { x: @x.value(), y: @y.value() } }

// Says that the length is the curve's, and that there's a row for each station.
pub spec fn Ramp.is_table_of_curve(self) -> Bool {
  @rows.size == @stations.size
    and (every i, row in @rows {
      row.station == @stations[i].shown and row.is_at(@curve, @stations[i].spot)
    })
    and (every row in @rows { row.has_places(-@length.exponent) })
    and every shape: Shape {
      if @curve.may_be(shape) { @length.is_rounding_of(shape.distance(rational.of(1))) }
    }
}

// Says that the first and last rows are the designer's two ends, without looking at the curve. The
// last heading may differ by whole turns.
pub spec fn Ramp.joins(self, given: Ends) -> Bool {
  last_heading = given.start.heading.value().plus(@curve.facts.turn.value())
  @rows.size >= 2
    and @rows[0].shows(given.start.point(), given.start.heading.value())
    and @rows[@rows.size - 1].shows(given.end.point(), last_heading)
    and ends.is_same_direction(last_heading, given.end.heading.value())
}

// Returns how many decimal places a length or a position needs, so that rounding it can't take the
// table's last point outside the tolerance.
fn places_for(tolerance: Fraction) -> Size {
  claim result >= 6 and not rational.decimal(1, -result).exceeds(tolerance.value())
  claim result == 6 or rational.decimal(1, 1 - result).exceeds(tolerance.value())

  var places: Size = usual_places
  while fraction.power_of_ten(-places).is_above(tolerance) { places += 1 }
  places
}

fn row_at(curve: Clothoid, station: Station, places: Size) -> Row {
  spec start = curve.facts.ends.start
  spec end = curve.facts.ends.end
  claim if succeeds {
    result.station == station.shown and result.is_at(curve, station.spot)
  }

  claim if succeeds and station.shown.exponent == -places { result.has_places(places) }
  claim if succeeds and station.spot.is_start() {
    result.shows(start.point(), start.heading.value())
  }

  claim if succeeds and station.spot.is_end() {
    result.shows(end.point(), start.heading.value().plus(curve.facts.turn.value()))
  }

  spot = station.spot
  position = curve.position(spot)
  Row {
    station: station.shown,
    x: digits.to_places(estimate.of(position.x, curve.facts.x(spot, fraction.whole(0))), places),
    y: digits.to_places(estimate.of(position.y, curve.facts.y(spot, fraction.whole(0))), places),
    heading: digits.to_places(curve.heading(spot), usual_places),
    curvature: digits.to_six_digits(curve.best_curvature(spot)),
  }
}

fn tabulate(curve: Clothoid, chosen: [Station], places: Size) -> List<Row> {
  var rows = List<Row>()
  for station in chosen { rows.push(row_at(curve, station, places)) }
  rows
}

// Says all that's claimed of a ramp that's given to the designer.
pub spec fn Ramp.answers(self, request: Request) -> Bool {
  opaque

  @curve.facts.ends == request.ends
    and refusal.keeps_rules(@curve, request.ends.end, request.limits)
    and stations.span(@stations, @curve, request.start_station(), -@length.exponent)
    and (if request.spacing is :even(points) { stations.are_even(@stations, points) } else { true })
    and @shows_stations == (request.station is not none or request.spacing is :round(_))
    and @is_table_of_curve()
    and @joins(request.ends)
    and @length.exponent <= -6
    and @rows[@rows.size - 1].point()
      .is_near(request.ends.end.point(), request.limits.tolerance.value())
}

// Says that the latest curve was fitted to the designer's ends, and is above the designer's limit.
spec fn fitted_too_sharp(request: Request, named: Rounded, shows_excess: Bool) -> Bool {
  last clothoid.fit returned curve
    and curve.facts.ends == request.ends
    and refusal.is_too_sharp(curve, request.limits.max_curvature, named, shows_excess)
}

fn design_with(request: Request, bits: Bits) -> Ramp {
  claim if succeeds { result.answers(request) }
  claim if fails Refusal.too_sharp(named, shows_excess) {
    fitted_too_sharp(request, named, shows_excess)
  }

  curve = clothoid.fit(request.ends, bits) catch Diverged(_) { fail Refusal.diverged }
  refusal.check_curve(curve, request.ends, request.limits)

  places = places_for(request.limits.tolerance)
  chosen = stations.choose(curve, request.start_station(), request.spacing, places)
  accepted = Ramp {
    length: digits.to_places(curve.distance(:share(fraction.whole(1))), places),
    rows: tabulate(curve, chosen, places),
    shows_stations: request.shows_stations(),
    curve: proof_only(curve),
    stations: proof_only(chosen),
  }

  spec last = accepted.rows[accepted.rows.size - 1]
  proof rounding_stays_near(
    last.x,
    last.y,
    request.ends.end.point(),
    request.limits.tolerance.value(),
  )
  accepted
}

pub fn design(request: Request) -> Ramp {
  claim if succeeds { result.answers(request) }
  claim if fails Refusal.too_sharp(named, shows_excess) {
    fitted_too_sharp(request, named, shows_excess)
  }

  // Each row comes from a curve that has passed the checks, against the designer's ends and limits.
  claim before row_at(curve, _, _) {
    refusal.check_curve(curve, request.ends, request.limits) returned _
  }

  refusal.check_ends(request.ends)
  for bits in precisions {
    return design_with(request, bits) catch Imprecise(_) { continue }
  }

  fail Refusal.undecided
}
