// Why the multiples between two ends are the round stations, each of them once, and why adding the
// listed stations keeps that true.
part of stations

proof fn multiples_print_in_order(step: Fraction, a: Int, b: Int, places: Int) {
  require places >= 6, 1_000_000 * step.value().top >= step.value().bottom

  claim if a < b {
    printed(nth(step, a), places) < printed(nth(step, b), places)
  }

  if a < b {
    multiply_inequality(1_000_000, big.power(10, places), step.value().top)
    multiply_inequality(1, b - a, step.value().top * big.power(10, places))
    digits.a_last_place_shows(nth(step, a), nth(step, b), places)
  }
}

proof fn ends_are_shown(
  first: Station,
  last: Station,
  curve: Clothoid,
  start: Fraction,
  shape: Shape,
  places: Int,
) {
  require first.spot.is_start(), first.is_on(curve, start, places)
  require last.spot.is_end(), last.is_on(curve, start, places)
  require curve.may_be(shape), places >= 0

  claim first.units() == printed(start.value(), places)
  claim last.units() == printed(start.value().plus(shape.length), places)

  spec from = start.value().plus(first.spot.distance_on(shape))
  spec to = start.value().plus(last.spot.distance_on(shape))
  add_nothing(start.value(), first.spot.distance_on(shape))
  equal_sums(start.value(), start.value(), last.spot.distance_on(shape), shape.length)
  digits.is_what_prints(first.shown, from, places)
  digits.is_what_prints(last.shown, to, places)
  digits.printing_keeps_order(from, start.value(), places)
  digits.printing_keeps_order(to, start.value().plus(shape.length), places)
}

proof fn is_share_of_length(start: Rational, station: Rational, length: Rational) {
  require station.exceeds(start), start.plus(length).exceeds(station)

  claim length.reciprocal().times(station.minus(start)).is_share()
  claim start.plus(station.minus(start)).equals(station)
}

// What prints between the two ends is between them.
proof fn middle_is_on_curve(
  middle: Station,
  station: Rational,
  first: Station,
  last: Station,
  curve: Clothoid,
  start: Fraction,
  places: Int,
) {
  require first.spot.is_start(), first.is_on(curve, start, places)
  require last.spot.is_end(), last.is_on(curve, start, places)
  require places >= 0, middle.is_at(station, start, places)
  require first.units() < printed(station, places) < last.units()

  claim middle.is_on(curve, start, places)

  spec reached = start.value().plus(station.minus(start.value()))
  prove every shape: Shape {
    if curve.may_be(shape) {
      middle.spot.is_on(shape) and middle.shown.is_rounding_of(reached)
    }
  } by {
    ends_are_shown(first, last, curve, start, shape, places)
    digits.printing_keeps_order(station, start.value(), places)
    digits.printing_keeps_order(station, start.value().plus(shape.length), places)
    is_share_of_length(start.value(), station, shape.length)
    digits.printing_keeps_order(station, reached, places)
    digits.is_what_prints(middle.shown, reached, places)
  }
}

proof fn none_is_skipped(
  stations: [Station],
  curve: Clothoid,
  start: Fraction,
  step: Fraction,
  lowest: Count,
  places: Int,
) {
  require places >= 0, span(stations, curve, start, places)
  require are_multiples_from(stations, lowest, start, step, places)

  claim skip_none(stations, curve, start, step)

  prove every shape: Shape, n: Count {
    if curve.may_be(shape) and is_on_ramp(nth(step, n.times), start, shape) {
      any station in stations { station.shown.is_rounding_of(nth(step, n.times)) }
    }
  } by {
    spec wanted = nth(step, n.times)
    ends_are_shown(stations[0], stations[stations.size - 1], curve, start, shape, places)
    digits.printing_keeps_order(wanted, start.value(), places)
    digits.printing_keeps_order(wanted, start.value().plus(shape.length), places)
    spec at = if printed(wanted, places) == stations[0].units() {
      0
    } else if prints_between(stations[0], n, stations[stations.size - 1], step, places) {
      n.times - lowest.times + 1
    } else {
      stations.size - 1
    }

    // It has a row of its own, unless it prints the same as one of the ends.
    prove stations[at].units() == printed(wanted, places)
    digits.is_what_prints(stations[at].shown, wanted, places)
  }
}

proof fn none_is_repeated(
  stations: [Station],
  start: Fraction,
  step: Fraction,
  lowest: Count,
  places: Int,
) {
  require places >= 6, 1_000_000 * step.value().top >= step.value().bottom
  require are_multiples_from(stations, lowest, start, step, places)

  claim repeat_none(stations)

  if stations.size > 2 {
    prove every i in 1..stations.size { stations[i - 1].units() < stations[i].units() } by {
      multiples_print_in_order(step, lowest.times + i - 2, lowest.times + i - 1, places)
    }
  }
}

proof fn multiples_are_staked(
  stations: [Station],
  curve: Clothoid,
  start: Fraction,
  step: Step,
  listed: [Number],
  places: Int,
) {
  require places >= 6, stations.size >= 2

  spec (first, last) = (stations[0], stations[stations.size - 1])

  require first.spot.is_start(), first.is_on(curve, start, places)
  require last.spot.is_end(), last.is_on(curve, start, places)

  claim every lowest: Count {
    if are_multiples_from(stations, lowest, start, step, places) {
      span(stations, curve, start, places)
        and are_staked(stations, curve, start, step, listed, places)
    }
  } by {
    prove every i in 1..stations.size - 1 { stations[i].is_on(curve, start, places) } by {
      spec n = Count { times: lowest.times + i - 1 }
      middle_is_on_curve(stations[i], nth(step, n.times), first, last, curve, start, places)
    }

    none_is_skipped(stations, curve, start, step, lowest, places)
    none_is_repeated(stations, start, step, lowest, places)
  }
}

proof fn are_in_order(stations: [Station], i: Int, j: Int) {
  require repeat_none(stations), stations.size > 2, 0 <= i <= j < stations.size

  claim stations[i].units() <= stations[j].units()

  if i < j { are_in_order(stations, i, j - 1) }
}

proof fn adding_keeps_stakes(
  before: [Station],
  station: Station,
  after: [Station],
  curve: Clothoid,
  start: Fraction,
  step: Fraction,
  listed: [Number],
  i: Int,
  places: Int,
) {
  require places >= 0, 0 <= i < listed.size, station.is_at(listed[i].exact.value(), start, places)
  require span(before, curve, start, places), are_staked(before, curve, start, step, listed, places)
  require every done in 0..i { show(before, listed[done]) }
  require any at in 0..before.size { is_added(before, station, at, after) }

  claim span(after, curve, start, places) and are_staked(after, curve, start, step, listed, places)
  claim after[0] == before[0] and after[after.size - 1] == before[before.size - 1]
  claim every done in 0..i + 1 { show(after, listed[done]) }

  spec at = range_list(0, before.size).find_where(n => is_added(before, station, n, after)) else 0
  spec (first, last) = (before[0], before[before.size - 1])
  prove is_added(before, station, at, after)
  if before[at].units() != station.units() {
    // It prints between its neighbors, and so between the two ends.
    if before.size > 2 {
      are_in_order(before, 0, at - 1)
      are_in_order(before, at, before.size - 1)
    }

    middle_is_on_curve(station, listed[i].exact.value(), first, last, curve, start, places)
  }

  prove after[at].is_on(curve, start, places)
  digits.is_what_prints(after[at].shown, listed[i].exact.value(), places)
}

// A listed station is worked out from its own true value, unless it prints the same as an end or a
// round station.
pub proof fn listed_has_own_station(
  stations: [Station],
  curve: Clothoid,
  start: Fraction,
  step: Step,
  listed: List<Number>,
  i: Int,
  places: Int,
) {
  require places >= 0, 0 <= i < listed.size, are_apart(listed, places)
  require span(stations, curve, start, places)
  require are_spaced(stations, curve, start, :round(step, listed), places)

  spec wanted = listed[i].exact.value()
  claim (any station in stations { station.is_at(wanted, start, places) })
    or printed(wanted, places) == stations[0].units()
    or printed(wanted, places) == stations[stations.size - 1].units()
    or any n: Count {
      printed(wanted, places) == printed(nth(step, n.times), places)
    }

  spec at = stations.find_where(station => station.shown.is_rounding_of(wanted)) else 0
  prove show(stations, listed[i])
  prove stations[at].is_on(curve, start, places)
  digits.is_what_prints(stations[at].shown, wanted, places)
  prove if 0 < at < stations.size - 1 { stations[at].is_wanted(start, step, listed, places) }
}
