// Works out the table's rows, each to the last digit.
part specs/row

import ./clothoid { Clothoid }
import ./digits { Rounded }
import ./estimate
import ./exact { Facts }
import ./fits { Fits }
import ./fraction { Fraction }
import ./offset_line { own_curvature }
import ./places { usual_places }
import ./rational { Rational, Vector }
import ./refusal { Refusal }
import ./shape { Shape }
import ./spot { Spot }
import ./stations { Station }

// A distance is a station that's counted from 0, and the centerline is at an offset of 0.
pub data Row {
  station: Rounded,
  offset: Rounded,
  x: Rounded,
  y: Rounded,
  heading: Rounded,
  curvature: Rounded,
}

pub fn tabulate(
  edit fits: Fits,
  chosen: [Station],
  offsets: [Fraction],
  places: Size,
) -> List<Row> {
  proved require offsets.size > 0, every station in chosen { station.shown.exponent == -places }

  claim if succeeds { is_table(result, fits.finest(), chosen, offsets, places) }
  claim if fails Refusal(refused) { refused is :diverged | :undecided }

  // A row may come from a rougher fit than the given one, or a finer, but one is within the other.
  spec given = (old fits).finest()
  claim before rows_at(curve, _, _, _) { curve.narrows(given) or given.narrows(curve) }

  var rows = List<Row>()
  for i, station in chosen {
    invariant rows.size == i * offsets.size
    invariant every done, row in rows {
      row.is_for(fits.finest(), chosen[done / offsets.size], offsets[done % offsets.size], places)
    }

    rows.append(fits.settle(curve => rows_at(curve, station, offsets, places)))
  }

  rows
}

fn rows_at(curve: Clothoid, station: Station, offsets: [Fraction], places: Size) -> List<Row> {
  claim if succeeds { result.size == offsets.size }
  claim if succeeds and station.shown.exponent == -places {
    every i, row in result { row.is_for(curve, station, offsets[i], places) }
  }

  spot = station.spot
  points = curve.points_beside(spot, offsets)
  heading = digits.to_places(curve.heading(spot), usual_places)
  curvature = curve.curvature(spot)

  var rows = List<Row>()
  for i, offset in offsets {
    invariant rows.size == i
    invariant if station.shown.exponent == -places {
      every done, row in rows { row.is_for(curve, station, offsets[done], places) }
    }

    rows.push(Row {
      station: station.shown,
      offset: digits.nearest(offset, -places),
      x: digits.to_places(estimate.of(points[i].x, curve.facts.x(spot, offset)), places),
      y: digits.to_places(estimate.of(points[i].y, curve.facts.y(spot, offset)), places),
      heading,
      curvature: digits.to_six_digits(offset_line.curvature(curvature, offset)),
    })

    prove every shape: Shape {
      if curve.may_be(shape) { rows[i].is_at(shape, curve.facts, spot, offset) }
    }

    prove rows[i].keeps_ends(curve.facts, spot, offset)
    prove if station.shown.exponent == -places { rows[i].is_for(curve, station, offset, places) }
  }

  rows
}
