// Chooses where along a curve the table has rows.
part stations/round, stations/listed, specs/stations, proofs/stations

import big { Integer }
import ./clothoid { Clothoid }
import ./digits { Rounded, printed }
import ./fits { Fits }
import ./fraction { Fraction, ratio, whole }
import ./numeral { Number }
import ./proofs/algebra { add_nothing, equal_sums, multiply_inequality }
import ./rational { Rational }
import ./refusal { Refusal, max_rows }
import ./shape { Shape }
import ./spot { Spot }

// A condition's message can't name a constant, so this one spells out `max_rows`.
pub type PointCount = Int
  where it >= 2, "has to be at least 2", it <= max_rows, "has to be at most 100000"

// Stations have at least six places, so no two multiples of such a step print the same. The
// message of main's `TypedStep` spells out the shortest one.
pub type Step = Fraction where is_long_enough(it)

pub fn is_long_enough(step: Fraction) -> Bool { not ratio(1, 1_000_000).is_above(step) }

// The listed stations are wanted as well as the round ones, and are in the order that was typed.
pub type Spacing = even(PointCount) | round(Step, listed: List<Number>)

// Rows are worked out from the spot, and never from the number that's shown.
pub data Station { spot: Spot, shown: Rounded }

// Returns the stations in order. Each will have `rows_each` rows, which count toward the row limit.
pub fn choose(
  edit fits: Fits,
  start: Fraction,
  spacing: Spacing,
  rows_each: Size,
  places: Size,
) -> List<Station> {
  require rows_each > 0, places >= 6

  claim if succeeds {
    span(result, fits.finest(), start, places) and result.size * rows_each <= 100_000
  }

  claim if succeeds { are_spaced(result, fits.finest(), start, spacing, places) }
  claim if fails Refusal(refused) {
    refused is :outside(_, _, _) | :too_many_rows | :diverged | :undecided
  }

  claim if fails Refusal.outside(named, first, last) {
    is_first_outside(fits.finest(), start, spacing, places, named, first, last)
  }

  max_count = max_rows / rows_each
  match spacing {
    :even(points) if points > max_count => fail Refusal.too_many_rows
    :even(points) => evenly_spaced(edit fits, start, points, places)
    :round(step, listed) => at_intervals(edit fits, start, step, listed, max_count, places)
  }
}

fn evenly_spaced(
  edit fits: Fits,
  start: Fraction,
  points: PointCount,
  places: Size,
) -> List<Station> {
  claim if succeeds {
    span(result, fits.finest(), start, places) and are_even(result, points)
  }

  claim if fails Refusal(refused) { refused is :diverged | :undecided }

  var stations = List<Station>()
  for i in 0..points {
    invariant stations.size == i
    invariant every done, station in stations {
      station.spot == :share(ratio(done, points - 1))
        and station.is_on(fits.finest(), start, places)
    }

    stations.push(at_share(edit fits, start, ratio(i, points - 1), places))
  }

  stations
}

// A listed station that's outside is refused before the rows are counted.
fn at_intervals(
  edit fits: Fits,
  start: Fraction,
  step: Step,
  listed: [Number],
  max_count: Size,
  places: Size,
) -> List<Station> {
  require places >= 6

  claim if succeeds {
    result.size <= max_count
      and span(result, fits.finest(), start, places)
      and are_spaced(result, fits.finest(), start, :round(step, listed), places)
  }

  claim if fails Refusal(refused) {
    refused is :outside(_, _, _) | :too_many_rows | :diverged | :undecided
  }

  claim if fails Refusal.outside(named, at_start, at_end) {
    is_first_outside(fits.finest(), start, :round(step, listed), places, named, at_start, at_end)
  }

  first = at_share(edit fits, start, whole(0), places)
  last = at_share(edit fits, start, whole(1), places)
  check_inside(listed, first.shown, last.shown, places)

  var stations = round_stations(first, last, start, step, max_count, places)
  proof multiples_are_staked(stations, fits.finest(), start, step, listed, places)
  add_listed(edit stations, listed, start, places, proof_only(fits.finest()), proof_only(step))
  if stations.size > max_count { fail Refusal.too_many_rows }

  stations
}

fn at_share(edit fits: Fits, start: Fraction, t: Fraction, places: Size) -> Station {
  claim if succeeds { result.spot == :share(t) }
  claim if succeeds and t.value().is_share() { result.is_on(fits.finest(), start, places) }
  claim if fails Refusal(refused) { refused is :diverged | :undecided }

  spot = Spot.share(t)
  shown = fits.settle(curve => digits.to_places(curve.distance(spot).after(start), places))
  Station { spot, shown }
}

fn at_station(start: Fraction, station: Fraction, places: Size) -> Station {
  claim result.is_at(station.value(), start, places) by {
    digits.is_what_prints(result.shown, station.value(), places)
  }

  Station { spot: :distance(station.minus(start)), shown: digits.nearest(station, -places) }
}
