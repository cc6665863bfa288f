// Fits a ramp, judges it and works out its table, with as many bits as it takes to be sure of each
// verdict and each digit.
part proofs/ramp

import ./clothoid { Clothoid }
import ./digits { Rounded }
import ./ends { Ends, Pose }
import ./estimate
import ./exact { Facts }
import ./fits { Fits }
import ./fraction { Fraction }
import ./numeral { Number }
import ./offset_line { own_curvature }
import ./proofs/algebra { keep_order, magnitude, product_is_within, sum_is_within }
import ./rational { Rational, Vector }
import ./refusal { Limits, Refusal }
import ./shape { Shape }
import ./spot { Spot }
import ./stations { Spacing, Station }

const usual_places = 6

// The station is the start's.
pub data Request {
  ends: Ends,
  limits: Limits,
  spacing: Spacing,
  station: Fraction? = none,
  offsets: List<Number> = [],
}

pub fn Request.start_station(self) -> Fraction {
  claim if @station is some(given) { result == given } else { result.value().top == 0 }

  @station else fraction.whole(0)
}

fn Request.shows_stations(self) -> Bool { @station is not none or @spacing is :round(_, _) }

// Returns the offsets that have a row at each station.
pub fn Request.row_offsets(self) -> List<Fraction> {
  claim if @offsets.size == 0 {
    result.size == 1 and result[0].value().top == 0
  } else {
    result.size == @offsets.size and every i, offset in @offsets { result[i] == offset.exact }
  }

  if @offsets.is_empty() { [fraction.whole(0)] } else { @offsets.map(offset => offset.exact) }
}

// A distance is a station that's counted from 0, and the centerline is at an offset of 0.
pub data Row {
  station: Rounded,
  offset: Rounded,
  x: Rounded,
  y: Rounded,
  heading: Rounded,
  curvature: Rounded,
}

pub data Ramp {
  length: Rounded,
  rows: List<Row>,
  shows_stations: Bool,
  shows_offsets: Bool,
  curve: ProofOnly<Clothoid>,
  stations: ProofOnly<List<Station>>,
}

// Says that a row is a shape's at an offset from a spot, to the last digit.
pub spec fn Row.is_at(self, shape: Shape, facts: Facts, spot: Spot, offset: Fraction) -> Bool {
  opaque

  if not spot.is_on(shape) { return true }

  t = spot.share_of(shape)
  point = shape.beside(t, offset.value())
  @x.is_rounding_of(exact_or(facts.x(spot, offset), point.x))
    and @y.is_rounding_of(exact_or(facts.y(spot, offset), point.y))
    and @heading.is_rounding_of(shape.heading(t))
    and @curvature.is_six_digits_of(own_curvature(shape.curvature(t), offset.value()))
}

// No partial sum of a series is exactly its limit, so it may round the other way at a tie.
pub spec fn exact_or(exact: Fraction?, from_series: Rational) -> Rational {
  if exact is some(known) { known.value() } else { from_series }
}

pub spec fn Row.has_places(self, places: Int) -> Bool {
  @station.exponent == -places
    and @offset.exponent == -places
    and @x.exponent == -places
    and @y.exponent == -places
    and @heading.exponent == -6
}

pub spec fn Row.shows(self, point: Vector, heading: Rational) -> Bool {
  opaque

  @x.is_rounding_of(point.x) and @y.is_rounding_of(point.y) and @heading.is_rounding_of(heading)
}

pub spec fn Row.point(self) -> Vector { Vector { x: @x.value(), y: @y.value() } }

// Says that a row at either end of the centerline is the designer's end, without looking at the
// curve's shape. The last heading may differ by whole turns.
pub spec fn Row.keeps_ends(self, facts: Facts, spot: Spot, offset: Fraction) -> Bool {
  (start, end) = (facts.ends.start, facts.ends.end)
  last_heading = start.heading.value().plus(facts.turn.value())
  offset.value().top != 0
    or ((not spot.is_start() or @shows(start.point(), start.heading.value()))
      and (not spot.is_end() or @shows(end.point(), last_heading)))
}

// Says all that's claimed of a row without looking at the curve's shape.
pub spec fn Row.is_placed(
  self,
  facts: Facts,
  station: Station,
  offset: Fraction,
  places: Int,
) -> Bool {
  opaque

  @station == station.shown
    and @offset.is_rounding_of(offset.value())
    and @has_places(places)
    and @keeps_ends(facts, station.spot, offset)
}

pub spec fn Row.is_for(
  self,
  curve: Clothoid,
  station: Station,
  offset: Fraction,
  places: Int,
) -> Bool {
  @is_placed(curve.facts, station, offset, places) and every shape: Shape {
    if curve.may_be(shape) { @is_at(shape, curve.facts, station.spot, offset) }
  }
}

// Says that each station in turn has a row for each offset, in their order.
pub spec fn is_table(
  rows: [Row],
  curve: Clothoid,
  chosen: [Station],
  offsets: [Fraction],
  places: Int,
) -> Bool {
  offsets.size > 0 and rows.size == chosen.size * offsets.size and every i, row in rows {
    row.is_for(curve, chosen[i / offsets.size], offsets[i % offsets.size], places)
  }
}

pub spec fn is_length_of(length: Rounded, curve: Clothoid) -> Bool {
  every shape: Shape {
    if curve.may_be(shape) { length.is_rounding_of(shape.distance(rational.of(1))) }
  }
}

// Says that the centerline's first and last rows, if it has any, are the designer's two ends, and
// that the last is within the tolerance.
pub spec fn Ramp.joins(self, given: Ends, offsets: [Fraction], tolerance: Fraction) -> Bool {
  last_heading = given.start.heading.value().plus(@curve.facts.turn.value())
  @rows.size >= 2 * offsets.size
    and ends.is_same_direction(last_heading, given.end.heading.value())
    and every i, offset in offsets {
      if offset.value().top == 0 {
        last = @rows[@rows.size - offsets.size + i]
        @rows[i].shows(given.start.point(), given.start.heading.value())
          and last.shows(given.end.point(), last_heading)
          and last.point().is_near(given.end.point(), tolerance.value())
      }
    }
}

// Says that there are six places, or else the fewest whose last is within the tolerance.
spec fn are_places_for(places: Int, tolerance: Fraction) -> Bool {
  places >= 6
    and not rational.decimal(1, -places).exceeds(tolerance.value())
    and (places == 6 or rational.decimal(1, 1 - places).exceeds(tolerance.value()))
}

// Returns how many decimal places a length or a position needs, so that rounding it can't take the
// table's last point outside the tolerance.
pub fn places_for(tolerance: Fraction) -> Size {
  claim are_places_for(result, tolerance)

  var places: Size = usual_places
  while fraction.power_of_ten(-places).is_above(tolerance) { places += 1 }
  places
}

fn rows_at(curve: Clothoid, station: Station, offsets: [Fraction], places: Size) -> List<Row> {
  claim if succeeds { result.size == offsets.size }
  claim if succeeds and station.shown.exponent == -places {
    every i, row in result { row.is_for(curve, station, offsets[i], places) }
  }

  spot = station.spot
  points = curve.points_beside(spot, offsets)
  heading = digits.to_places(curve.heading(spot), usual_places)
  curvature = curve.curvature(spot)

  var rows = List<Row>()
  for i, offset in offsets {
    invariant rows.size == i
    invariant if station.shown.exponent == -places {
      every done, row in rows { row.is_for(curve, station, offsets[done], places) }
    }

    rows.push(Row {
      station: station.shown,
      offset: digits.nearest(offset, -places),
      x: digits.to_places(estimate.of(points[i].x, curve.facts.x(spot, offset)), places),
      y: digits.to_places(estimate.of(points[i].y, curve.facts.y(spot, offset)), places),
      heading,
      curvature: digits.to_six_digits(offset_line.curvature(curvature, offset)),
    })

    prove every shape: Shape {
      if curve.may_be(shape) { rows[i].is_at(shape, curve.facts, spot, offset) }
    }

    prove rows[i].keeps_ends(curve.facts, spot, offset)
    prove if station.shown.exponent == -places { rows[i].is_for(curve, station, offset, places) }
  }

  rows
}

fn tabulate(edit fits: Fits, chosen: [Station], offsets: [Fraction], places: Size) -> List<Row> {
  proved require offsets.size > 0, every station in chosen { station.shown.exponent == -places }

  claim if succeeds { is_table(result, fits.finest(), chosen, offsets, places) }
  claim if fails Refusal(refused) { refused is :diverged | :undecided }

  // A row may come from a rougher fit than the given one, or a finer, but one is within the other.
  spec given = (old fits).finest()
  claim before rows_at(curve, _, _, _) { curve.narrows(given) or given.narrows(curve) }

  var rows = List<Row>()
  for i, station in chosen {
    invariant rows.size == i * offsets.size
    invariant every done, row in rows {
      row.is_for(fits.finest(), chosen[done / offsets.size], offsets[done % offsets.size], places)
    }

    rows.append(fits.settle(curve => rows_at(curve, station, offsets, places)))
  }

  rows
}

// Says all that's claimed of a ramp that's given to the designer.
pub spec fn Ramp.answers(self, request: Request) -> Bool {
  opaque

  @curve.facts.ends == request.ends
    and refusal.keeps_rules(@curve, request.ends.end, request.limits)
    and (every offset in request.offsets { refusal.never_folds(@curve, offset.exact) })
    and @is_staked_for(request)
}

// Says that the length and the table are the curve's, at the stations and offsets that were asked
// for.
pub spec fn Ramp.is_staked_for(self, request: Request) -> Bool {
  opaque

  places = -@length.exponent
  are_places_for(places, request.limits.tolerance)
    and is_length_of(@length, @curve)
    and stations.span(@stations, @curve, request.start_station(), places)
    and stations.are_spaced(@stations, @curve, request.start_station(), request.spacing, places)
    and is_table(@rows, @curve, @stations, request.row_offsets(), places)
    and @joins(@curve.facts.ends, request.row_offsets(), request.limits.tolerance)
    and @shows_stations == (request.station is not none or request.spacing is :round(_, _))
    and @shows_offsets == (request.offsets.size > 0)
}

// Says that the finest curve was fitted to the designer's ends, and is above the designer's limit.
spec fn fitted_too_sharp(request: Request, named: Rounded, shows_excess: Bool) -> Bool {
  any judge(fits, _) failed _ {
    fits.finest().facts.ends == request.ends
      and refusal.is_too_sharp(fits.finest(), request.limits.max_curvature, named, shows_excess)
  }
}

// Says the same of the first offset that folds.
spec fn fitted_folds(request: Request, named: Text) -> Bool {
  any judge(fits, _) failed _ {
    fits.finest().facts.ends == request.ends
      and refusal.is_first_to_fold(fits.finest(), request.offsets, named)
  }
}

// Says the same of the first listed station that's outside it.
spec fn fitted_outside(request: Request, named: Text, start: Rounded, end: Rounded) -> Bool {
  places = -start.exponent
  any stake(fits, _) failed _ {
    fits.finest().facts.ends == request.ends
      and are_places_for(places, request.limits.tolerance)
      and stations.is_first_outside(
        fits.finest(),
        request.start_station(),
        request.spacing,
        places,
        named,
        start,
        end,
      )
  }
}

// Refuses a curve that breaks a rule, or an offset line that folds.
fn judge(edit fits: Fits, request: Request) {
  claim if succeeds {
    refusal.check_curve(_, request.ends, request.limits) returned _
  }

  claim if succeeds {
    refusal.keeps_rules(fits.finest(), request.ends.end, request.limits)
  }

  claim if succeeds {
    every offset in request.offsets { refusal.never_folds(fits.finest(), offset.exact) }
  }

  claim if fails Refusal.too_sharp(named, shows_excess) {
    refusal.is_too_sharp(fits.finest(), request.limits.max_curvature, named, shows_excess)
  }

  claim if fails Refusal.folds(named) {
    refusal.is_first_to_fold(fits.finest(), request.offsets, named)
  }

  claim never fails Refusal.outside(_, _, _)

  fits.settle(curve => refusal.check_curve(curve, request.ends, request.limits))
  fits.settle(curve => refusal.check_offsets(curve, request.offsets))
}

fn length_of(edit fits: Fits, places: Size) -> Rounded {
  claim if succeeds {
    result.exponent == -places and is_length_of(result, fits.finest())
  }

  claim if fails Refusal(refused) { refused is :diverged | :undecided }

  fits.settle(curve => digits.to_places(curve.distance(:share(fraction.whole(1))), places))
}

pub fn design(request: Request) -> Ramp {
  claim if succeeds { result.answers(request) }
  claim if fails Refusal.too_sharp(named, shows_excess) {
    fitted_too_sharp(request, named, shows_excess)
  }

  claim if fails Refusal.folds(named) { fitted_folds(request, named) }
  claim if fails Refusal.outside(named, start, end) { fitted_outside(request, named, start, end) }

  // No table that's too long is begun.
  claim before tabulate(_, chosen, offsets, _) { chosen.size * offsets.size <= 100_000 }

  // Each row comes from a curve that has passed the checks, against the designer's ends and limits.
  claim never uses rows_at except [tabulate]
  claim before tabulate(checked, _, _, _) {
    refusal.check_curve(_, request.ends, request.limits) returned _
      and refusal.keeps_rules(checked.finest(), request.ends.end, request.limits)
  }

  refusal.check_ends(request.ends)
  var fits = Fits(request.ends)
  judge(edit fits, request)
  stake(edit fits, request)
}

// Works out the length and the table of a curve that has been judged.
fn stake(edit fits: Fits, request: Request) -> Ramp {
  claim if succeeds {
    result.curve == fits.finest() and result.is_staked_for(request)
  }

  claim if fails Refusal(refused) {
    refused is :outside(_, _, _) | :too_many_rows | :diverged | :undecided
  }

  claim if fails Refusal.outside(named, first, last) {
    are_places_for(-first.exponent, request.limits.tolerance)
      and stations.is_first_outside(
        fits.finest(),
        request.start_station(),
        request.spacing,
        -first.exponent,
        named,
        first,
        last,
      )
  }

  (start, offsets) = (request.start_station(), request.row_offsets())
  places = places_for(request.limits.tolerance)
  chosen = stations.choose(edit fits, start, request.spacing, offsets.size, places)
  length = length_of(edit fits, places)
  rows = tabulate(edit fits, chosen, offsets, places)

  accepted = Ramp {
    length,
    rows,
    shows_stations: request.shows_stations(),
    shows_offsets: not request.offsets.is_empty(),
    curve: proof_only(fits.finest()),
    stations: proof_only(chosen),
  }

  proof table_joins_ends(accepted, start, offsets, request.limits.tolerance)
  accepted
}
