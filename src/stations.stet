// Chooses where along a curve the table has rows.
import big { Integer }
import ./clothoid { Clothoid }
import ./digits { Rounded }
import ./fraction { Fraction, ratio, whole }
import ./refusal { Refusal }
import ./shape { Shape }
import ./spot { Spot }

const max_rows = 100_000

pub type PointCount = Int
  where it >= 2, "has to be at least 2", it <= 100_000, "has to be at most 100000"

// Stations have at least six places, so no two multiples of such a step print the same.
pub type Step = Fraction where is_long_enough(it)

pub fn is_long_enough(step: Fraction) -> Bool { not ratio(1, 1_000_000).is_above(step) }

pub type Spacing = even(PointCount) | round(Step)

// Rows are worked out from the spot, and never from the number that's shown.
pub data Station { spot: Spot, shown: Rounded }

// Says that this is on the curve, and shows the start's station plus its distance along it.
pub spec fn Station.is_on(self, curve: Clothoid, start: Fraction, places: Int) -> Bool {
  opaque

  @shown.exponent == -places and every shape: Shape {
    if curve.may_be(shape) {
      @spot.is_on(shape) and @shown.is_rounding_of(start.value().plus(@spot.distance_on(shape)))
    }
  }
}

// Says that the stations go from one end of the curve to the other.
pub spec fn span(stations: [Station], curve: Clothoid, start: Fraction, places: Int) -> Bool {
  stations.size >= 2
    and stations[0].spot.is_start()
    and stations[stations.size - 1].spot.is_end()
    and every station in stations { station.is_on(curve, start, places) }
}

pub spec fn are_even(stations: [Station], points: Int) -> Bool {
  stations.size == points and every i, station in stations {
    station.spot is :share(t) and t.value().top == i and t.value().bottom == points - 1
  }
}

fn at_share(curve: Clothoid, start: Fraction, t: Fraction, places: Size) -> Station {
  claim if succeeds { result.spot == :share(t) }
  claim if succeeds and t.value().is_share() { result.is_on(curve, start, places) }

  spot = Spot.share(t)
  Station { spot, shown: digits.to_places(curve.distance(spot).after(start), places) }
}

fn evenly_spaced(
  curve: Clothoid,
  start: Fraction,
  points: PointCount,
  places: Size,
) -> List<Station> {
  claim if succeeds {
    span(result, curve, start, places) and are_even(result, points)
  }

  var stations = List<Station>()
  for i in 0..points {
    stations.push(at_share(curve, start, ratio(i, points - 1), places))
  }

  stations
}

fn multiple(step: Fraction, times: Integer) -> Fraction { step.times(fraction.decimal(times, 0)) }

// Returns which multiple of the step is the first to print as more than `shown`.
fn first_past(shown: Rounded, step: Step) -> Integer {
  next = shown.number().over(step).rounded(:floor).add_int(1)
  prints_the_same = digits.nearest(multiple(step, next), shown.exponent) == shown
  if prints_the_same { next.add_int(1) } else { next }
}

fn at_multiple(start: Fraction, step: Step, times: Integer, places: Size) -> Station {
  station = multiple(step, times)
  Station { spot: :distance(station.minus(start)), shown: digits.nearest(station, -places) }
}

// The multiples that are wanted are those that print between the two ends. So the ends' digits
// settle them, and they're counted before any is worked out.
fn at_round_stations(
  curve: Clothoid,
  start: Fraction,
  step: Step,
  max_count: Size,
  places: Size,
) -> List<Station> {
  first = at_share(curve, start, whole(0), places)
  last = at_share(curve, start, whole(1), places)
  lowest = first_past(first.shown, step)
  highest = first_past(last.shown.negated(), step).neg()
  count = max(highest.sub(lowest).add_int(1).to_int() else fail Refusal.too_many_rows, 0)
  if count > max_count - 2 { fail Refusal.too_many_rows }

  between = List.filled_by(count, i => at_multiple(start, step, lowest.add_int(i), places))
  [first] + between + [last]
}

pub fn choose(
  curve: Clothoid,
  start: Fraction,
  spacing: Spacing,
  rows_each: Size,
  places: Size,
) -> List<Station> {
  require rows_each > 0

  claim if succeeds {
    span(result, curve, start, places) and result.size * rows_each <= 100_000
  }

  claim if succeeds and spacing is :even(points) { are_even(result, points) }

  max_count = max_rows / rows_each
  match spacing {
    :even(points) if points > max_count => fail Refusal.too_many_rows
    :even(points) => evenly_spaced(curve, start, points, places)
    :round(step) => at_round_stations(curve, start, step, max_count, places)
  }
}
