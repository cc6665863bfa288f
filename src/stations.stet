// Chooses where along a curve the table has rows.
part proofs/stations

import big { Integer }
import ./clothoid { Clothoid }
import ./digits { Rounded, printed }
import ./fits { Fits }
import ./fraction { Fraction, ratio, whole }
import ./numeral { Number }
import ./proofs/algebra { add_nothing, equal_sums, multiply_inequality }
import ./rational { Rational }
import ./refusal { Refusal, max_rows }
import ./shape { Shape }
import ./spot { Spot }

// A condition's message can't name a constant, so this one spells out `max_rows`.
pub type PointCount = Int
  where it >= 2, "has to be at least 2", it <= max_rows, "has to be at most 100000"

// Stations have at least six places, so no two multiples of such a step print the same. The
// message of main's `TypedStep` spells out the shortest one.
pub type Step = Fraction where is_long_enough(it)

pub fn is_long_enough(step: Fraction) -> Bool { not ratio(1, 1_000_000).is_above(step) }

// The listed stations are wanted as well as the round ones, and are in the order that was typed.
pub type Spacing = even(PointCount) | round(Step, listed: List<Number>)

pub spec fn are_apart(listed: [Number], places: Int) -> Bool {
  every i in 0..listed.size {
    every j in 0..i {
      printed(listed[i].exact.value(), places) != printed(listed[j].exact.value(), places)
    }
  }
}

pub fn print_apart(listed: [Number], places: Size) -> Bool {
  claim result == are_apart(listed, places)

  shown = listed.map(station => digits.nearest(station.exact, -places).units)
  prove every i, station in listed {
    shown[i].value() == printed(station.exact.value(), places)
  } by {
    digits.is_what_prints(digits.nearest(station.exact, -places), station.exact.value(), places)
  }

  for i, units in shown {
    if shown[..i].any(earlier => earlier.compare(units) == 0) { return false }
  }

  true
}

// Rows are worked out from the spot, and never from the number that's shown.
pub data Station { spot: Spot, shown: Rounded }

// Says that this is on a shape, and shows the start's station plus its distance along it.
pub spec fn Station.is_along(self, shape: Shape, start: Fraction) -> Bool {
  opaque

  @spot.is_on(shape) and @shown.is_rounding_of(start.value().plus(@spot.distance_on(shape)))
}

pub spec fn Station.is_on(self, curve: Clothoid, start: Fraction, places: Int) -> Bool {
  @shown.exponent == -places and every shape: Shape {
    if curve.may_be(shape) { @is_along(shape, start) }
  }
}

// Says that the stations go from one end of the curve to the other.
pub spec fn span(stations: [Station], curve: Clothoid, start: Fraction, places: Int) -> Bool {
  stations.size >= 2
    and stations[0].spot.is_start()
    and stations[stations.size - 1].spot.is_end()
    and every station in stations { station.is_on(curve, start, places) }
}

spec fn are_even(stations: [Station], points: Int) -> Bool {
  stations.size == points and every i, station in stations {
    station.spot is :share(t) and t.value().top == i and t.value().bottom == points - 1
  }
}

// An Int in here has no limit on its size.
spec data Count { times: Int }

spec fn nth(step: Fraction, times: Int) -> Rational { step.value().times(rational.of(times)) }

spec fn Station.is_at(self, station: Rational, start: Fraction, places: Int) -> Bool {
  @spot is :distance(along)
    and along.value() == station.minus(start.value())
    and @shown.exponent == -places
    and @shown.units.value() == printed(station, places)
}

spec fn prints_between(
  first: Station,
  n: Count,
  last: Station,
  step: Fraction,
  places: Int,
) -> Bool {
  first.shown.units.value() < printed(nth(step, n.times), places) < last.shown.units.value()
}

// Says that between the ends, there are just the multiples that print between them, in order.
spec fn are_multiples_from(
  stations: [Station],
  lowest: Count,
  start: Fraction,
  step: Fraction,
  places: Int,
) -> Bool {
  stations.size >= 2
    and (every i in 1..stations.size - 1 {
      stations[i].is_at(nth(step, lowest.times + i - 1), start, places)
    })
    and every n: Count {
      prints_between(stations[0], n, stations[stations.size - 1], step, places)
        == (lowest.times <= n.times < lowest.times + stations.size - 2)
    }
}

spec fn is_on_ramp(station: Rational, start: Fraction, shape: Shape) -> Bool {
  not start.value().exceeds(station) and not station.exceeds(start.value().plus(shape.length))
}

// Says that a crew finds each of a shape's round stations in the table.
spec fn show_round(stations: [Station], shape: Shape, start: Fraction, step: Fraction) -> Bool {
  opaque

  every n: Count {
    if is_on_ramp(nth(step, n.times), start, shape) {
      any station in stations { station.shown.is_rounding_of(nth(step, n.times)) }
    }
  }
}

spec fn skip_none(stations: [Station], curve: Clothoid, start: Fraction, step: Fraction) -> Bool {
  every shape: Shape {
    if curve.may_be(shape) { show_round(stations, shape, start, step) }
  }
}

// Says that each station prints as more than the last, unless there are only the two ends.
spec fn repeat_none(stations: [Station]) -> Bool {
  stations.size == 2 or every i in 1..stations.size {
    stations[i - 1].shown.units.value() < stations[i].shown.units.value()
  }
}

// Says that each multiple that prints between the ends has its own station, whatever is listed.
spec fn have_multiples(stations: [Station], start: Fraction, step: Fraction, places: Int) -> Bool {
  stations.size >= 2 and every n: Count {
    if prints_between(stations[0], n, stations[stations.size - 1], step, places) {
      any station in stations { station.is_at(nth(step, n.times), start, places) }
    }
  }
}

spec fn Station.is_wanted(
  self,
  start: Fraction,
  step: Fraction,
  listed: [Number],
  places: Int,
) -> Bool {
  (any n: Count { @is_at(nth(step, n.times), start, places) })
    or any number in listed { @is_at(number.exact.value(), start, places) }
}

// Says that the multiples between the ends are all there, in order, and that any others were
// listed.
spec fn are_as_wanted(
  stations: [Station],
  start: Fraction,
  step: Fraction,
  listed: [Number],
  places: Int,
) -> Bool {
  opaque

  have_multiples(stations, start, step, places)
    and (every i in 1..stations.size - 1 { stations[i].is_wanted(start, step, listed, places) })
    and repeat_none(stations)
}

spec fn are_staked(
  stations: [Station],
  curve: Clothoid,
  start: Fraction,
  step: Fraction,
  listed: [Number],
  places: Int,
) -> Bool {
  are_as_wanted(stations, start, step, listed, places) and skip_none(stations, curve, start, step)
}

// Says that a crew finds a station in the table.
spec fn show(stations: [Station], wanted: Number) -> Bool {
  opaque

  any station in stations { station.shown.is_rounding_of(wanted.exact.value()) }
}

pub spec fn are_spaced(
  stations: [Station],
  curve: Clothoid,
  start: Fraction,
  spacing: Spacing,
  places: Int,
) -> Bool {
  match spacing {
    :even(points) => are_even(stations, points)
    :round(step, listed) => are_staked(stations, curve, start, step, listed, places)
      and every number in listed { show(stations, number) }
  }
}

fn at_share(edit fits: Fits, start: Fraction, t: Fraction, places: Size) -> Station {
  claim if succeeds { result.spot == :share(t) }
  claim if succeeds and t.value().is_share() { result.is_on(fits.finest(), start, places) }
  claim if fails Refusal(refused) { refused is :diverged | :undecided }

  spot = Spot.share(t)
  shown = fits.settle(curve => digits.to_places(curve.distance(spot).after(start), places))
  Station { spot, shown }
}

fn evenly_spaced(
  edit fits: Fits,
  start: Fraction,
  points: PointCount,
  places: Size,
) -> List<Station> {
  claim if succeeds {
    span(result, fits.finest(), start, places) and are_even(result, points)
  }

  claim if fails Refusal(refused) { refused is :diverged | :undecided }

  var stations = List<Station>()
  for i in 0..points {
    invariant stations.size == i
    invariant every done, station in stations {
      station.spot == :share(ratio(done, points - 1))
        and station.is_on(fits.finest(), start, places)
    }

    stations.push(at_share(edit fits, start, ratio(i, points - 1), places))
  }

  stations
}

fn multiple(step: Fraction, times: Integer) -> Fraction {
  claim result.value() == nth(step, times.value())

  step.times(fraction.decimal(times, 0))
}

// Returns the first multiple of the step that's above x.
fn first_above(x: Fraction, step: Step) -> Integer {
  claim not nth(step, result.value() - 1).exceeds(x.value())
  claim nth(step, result.value()).exceeds(x.value())

  x.over(step).rounded(:floor).add_int(1)
}

// Returns the first multiple of the step to print as more than `shown`.
fn first_past(shown: Rounded, step: Step) -> Integer {
  require shown.exponent <= -6

  spec places = -shown.exponent
  claim every n: Count {
    (printed(nth(step, n.times), places) > shown.units.value()) == (n.times >= result.value())
  } by {
    multiples_print_in_order(step, n.times, result.value() - 1, places)
    multiples_print_in_order(step, result.value(), n.times, places)
  }

  next = first_above(shown.number(), step)
  next_shown = digits.nearest(multiple(step, next), shown.exponent)
  proof {
    digits.is_what_prints(shown, shown.value(), places)
    digits.is_what_prints(next_shown, nth(step, next.value()), places)
    digits.printing_keeps_order(nth(step, next.value() - 1), shown.value(), places)
    digits.printing_keeps_order(nth(step, next.value()), shown.value(), places)
    multiples_print_in_order(step, next.value(), next.value() + 1, places)
  }

  if next_shown.units.compare(shown.units) > 0 { next } else { next.add_int(1) }
}

fn last_short_of(shown: Rounded, step: Step) -> Integer {
  require shown.exponent <= -6

  spec places = -shown.exponent
  claim every n: Count {
    (printed(nth(step, n.times), places) < shown.units.value()) == (n.times <= result.value())
  } by {
    spec opposite = Count { times: -n.times }
    digits.sign_is_printed(nth(step, n.times), places)
    prove (printed(nth(step, opposite.times), places) > -shown.units.value())
      == (opposite.times >= -result.value())
  }

  first_past(shown.negated(), step).neg()
}

fn at_station(start: Fraction, station: Fraction, places: Size) -> Station {
  claim result.is_at(station.value(), start, places) by {
    digits.is_what_prints(result.shown, station.value(), places)
  }

  Station { spot: :distance(station.minus(start)), shown: digits.nearest(station, -places) }
}

spec fn prints_within(station: Number, first: Rounded, last: Rounded) -> Bool {
  first.units.value() <= printed(station.exact.value(), -first.exponent) <= last.units.value()
}

spec fn is_first_beyond(listed: [Number], named: Text, first: Rounded, last: Rounded) -> Bool {
  any i in 0..listed.size {
    listed[i].as_typed == named
      and not prints_within(listed[i], first, last)
      and every earlier in 0..i { prints_within(listed[earlier], first, last) }
  }
}

// Says that a refusal has the stations of the curve's two ends, and names the first listed one that
// prints beyond them.
pub spec fn is_first_outside(
  curve: Clothoid,
  start: Fraction,
  spacing: Spacing,
  places: Int,
  named: Text,
  first: Rounded,
  last: Rounded,
) -> Bool {
  opaque

  spacing is :round(_, listed)
    and Station { spot: :share(whole(0)), shown: first }.is_on(curve, start, places)
    and Station { spot: :share(whole(1)), shown: last }.is_on(curve, start, places)
    and is_first_beyond(listed, named, first, last)
}

fn check_inside(listed: [Number], first: Rounded, last: Rounded, places: Size) {
  proved require first.exponent == -places, last.exponent == -places

  claim succeeds == every station in listed { prints_within(station, first, last) }
  claim if fails Refusal(refused) {
    refused is :outside(named, from, to)
      and from == first
      and to == last
      and is_first_beyond(listed, named, first, last)
  }

  for station in listed {
    shown = digits.nearest(station.exact, -places)
    proof digits.is_what_prints(shown, station.exact.value(), places)
    if shown.is_below(first) or last.is_below(shown) {
      fail Refusal.outside(station.as_typed, first, last)
    }
  }
}

spec fn Station.units(self) -> Int { @shown.units.value() }

// Says that a station was put between two others, unless one already printed the same.
spec fn is_added(before: [Station], station: Station, at: Int, after: [Station]) -> Bool {
  0 <= at < before.size
    and if before[at].units() == station.units() {
      after == before
    } else {
      at > 0
        and before[at - 1].units() < station.units() < before[at].units()
        and after == before[..at] + [station] + before[at..]
    }
}

// A station that prints the same as an end or a round one is already shown, by that one's row.
fn add_listed(edit stations: List<Station>, station: Station) {
  proved require stations.size >= 2,
    stations[0].units() <= station.units() <= stations[stations.size - 1].units()

  claim any at in 0..old stations.size { is_added(old stations, station, at, stations) }

  at = stations.partition_point(other => other.shown.is_below(station.shown))
  if station.shown.is_below(stations[at].shown) { stations.insert(at, station) }
}

// The multiples that are wanted are those that print between the two ends. So the ends' digits
// settle them, and they're counted before any is worked out.
fn at_round_stations(
  edit fits: Fits,
  start: Fraction,
  step: Step,
  listed: [Number],
  max_count: Size,
  places: Size,
) -> List<Station> {
  require places >= 6

  claim if succeeds {
    result.size <= max_count
      and span(result, fits.finest(), start, places)
      and are_spaced(result, fits.finest(), start, :round(step, listed), places)
  }

  claim if fails Refusal(refused) {
    refused is :outside(_, _, _) | :too_many_rows | :diverged | :undecided
  }

  claim if fails Refusal.outside(named, at_start, at_end) {
    is_first_outside(fits.finest(), start, :round(step, listed), places, named, at_start, at_end)
  }

  first = at_share(edit fits, start, whole(0), places)
  last = at_share(edit fits, start, whole(1), places)
  spec curve = fits.finest()
  check_inside(listed, first.shown, last.shown, places)

  lowest = first_past(first.shown, step)
  highest = last_short_of(last.shown, step)
  count = max(highest.sub(lowest).add_int(1).to_int() else fail Refusal.too_many_rows, 0)
  if count > max_count - 2 { fail Refusal.too_many_rows }

  between = List.filled_by(count, i => at_station(start, multiple(step, lowest.add_int(i)), places))
  spec both_ends = (first, last)
  var stations = [first] + between + [last]
  spec from = Count { times: lowest.value() }
  prove every i in 1..count + 1 {
    stations[i].is_at(nth(step, from.times + i - 1), start, places)
  }

  proof multiples_are_staked(stations, curve, start, step, listed, from, places)

  for i, number in listed {
    // The ends and the round stations stay, and each listed station so far is shown.
    invariant (stations[0], stations[stations.size - 1]) == both_ends
    invariant span(stations, curve, start, places)
    invariant are_staked(stations, curve, start, step, listed, places)
    invariant every done in 0..i { show(stations, listed[done]) }

    spec before = stations
    station = at_station(start, number.exact, places)
    add_listed(edit stations, station)
    proof adding_keeps_stakes(before, station, stations, curve, start, step, listed, i, places)
  }

  if stations.size > max_count { fail Refusal.too_many_rows }

  stations
}

pub fn choose(
  edit fits: Fits,
  start: Fraction,
  spacing: Spacing,
  rows_each: Size,
  places: Size,
) -> List<Station> {
  require rows_each > 0, places >= 6

  claim if succeeds {
    span(result, fits.finest(), start, places) and result.size * rows_each <= 100_000
  }

  claim if succeeds { are_spaced(result, fits.finest(), start, spacing, places) }
  claim if fails Refusal(refused) {
    refused is :outside(_, _, _) | :too_many_rows | :diverged | :undecided
  }

  claim if fails Refusal.outside(named, first, last) {
    is_first_outside(fits.finest(), start, spacing, places, named, first, last)
  }

  max_count = max_rows / rows_each
  match spacing {
    :even(points) if points > max_count => fail Refusal.too_many_rows
    :even(points) => evenly_spaced(edit fits, start, points, places)
    :round(step, listed) => at_round_stations(edit fits, start, step, listed, max_count, places)
  }
}
