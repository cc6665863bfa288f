// What it means for a table to have the right stations, and for a listed one to be outside it.
part of stations

// Returns the number that's shown, counted in its last place.
spec fn Station.units(self) -> Int { @shown.units.value() }

// Says that this is on a shape, and shows the start's station plus its distance along it.
pub spec fn Station.is_along(self, shape: Shape, start: Fraction) -> Bool {
  opaque

  @spot.is_on(shape) and @shown.is_rounding_of(start.value().plus(@spot.distance_on(shape)))
}

pub spec fn Station.is_on(self, curve: Clothoid, start: Fraction, places: Int) -> Bool {
  @shown.exponent == -places and every shape: Shape {
    if curve.may_be(shape) { @is_along(shape, start) }
  }
}

// Says that the stations go from one end of the curve to the other.
pub spec fn span(stations: [Station], curve: Clothoid, start: Fraction, places: Int) -> Bool {
  stations.size >= 2
    and stations[0].spot.is_start()
    and stations[stations.size - 1].spot.is_end()
    and every station in stations { station.is_on(curve, start, places) }
}

spec fn are_even(stations: [Station], points: Int) -> Bool {
  stations.size == points and every i, station in stations {
    station.spot is :share(t) and t.value().top == i and t.value().bottom == points - 1
  }
}

// An Int in here has no limit on its size.
spec data Count { times: Int }

spec fn nth(step: Fraction, times: Int) -> Rational { step.value().times(rational.of(times)) }

spec fn Station.is_at(self, station: Rational, start: Fraction, places: Int) -> Bool {
  @spot is :distance(along)
    and along.value() == station.minus(start.value())
    and @shown.exponent == -places
    and @units() == printed(station, places)
}

spec fn prints_between(
  first: Station,
  n: Count,
  last: Station,
  step: Fraction,
  places: Int,
) -> Bool {
  first.units() < printed(nth(step, n.times), places) < last.units()
}

// Says that between the ends, there are just the multiples that print between them, in order.
spec fn are_multiples_from(
  stations: [Station],
  lowest: Count,
  start: Fraction,
  step: Fraction,
  places: Int,
) -> Bool {
  stations.size >= 2
    and (every i in 1..stations.size - 1 {
      stations[i].is_at(nth(step, lowest.times + i - 1), start, places)
    })
    and every n: Count {
      prints_between(stations[0], n, stations[stations.size - 1], step, places)
        == (lowest.times <= n.times < lowest.times + stations.size - 2)
    }
}

spec fn is_on_ramp(station: Rational, start: Fraction, shape: Shape) -> Bool {
  not start.value().exceeds(station) and not station.exceeds(start.value().plus(shape.length))
}

// Says that a crew finds each of a shape's round stations in the table.
spec fn show_round(stations: [Station], shape: Shape, start: Fraction, step: Fraction) -> Bool {
  opaque

  every n: Count {
    if is_on_ramp(nth(step, n.times), start, shape) {
      any station in stations { station.shown.is_rounding_of(nth(step, n.times)) }
    }
  }
}

spec fn skip_none(stations: [Station], curve: Clothoid, start: Fraction, step: Fraction) -> Bool {
  every shape: Shape {
    if curve.may_be(shape) { show_round(stations, shape, start, step) }
  }
}

// Says that each station prints as more than the last, unless there are only the two ends.
spec fn repeat_none(stations: [Station]) -> Bool {
  stations.size == 2
    or every i in 1..stations.size { stations[i - 1].units() < stations[i].units() }
}

// Says that each multiple that prints between the ends has its own station, whatever is listed.
spec fn have_multiples(stations: [Station], start: Fraction, step: Fraction, places: Int) -> Bool {
  stations.size >= 2 and every n: Count {
    if prints_between(stations[0], n, stations[stations.size - 1], step, places) {
      any station in stations { station.is_at(nth(step, n.times), start, places) }
    }
  }
}

spec fn Station.is_wanted(
  self,
  start: Fraction,
  step: Fraction,
  listed: [Number],
  places: Int,
) -> Bool {
  (any n: Count { @is_at(nth(step, n.times), start, places) })
    or any number in listed { @is_at(number.exact.value(), start, places) }
}

// Says that the multiples between the ends are all there, in order, and that any others were
// listed.
spec fn are_as_wanted(
  stations: [Station],
  start: Fraction,
  step: Fraction,
  listed: [Number],
  places: Int,
) -> Bool {
  opaque

  have_multiples(stations, start, step, places)
    and (every i in 1..stations.size - 1 { stations[i].is_wanted(start, step, listed, places) })
    and repeat_none(stations)
}

spec fn are_staked(
  stations: [Station],
  curve: Clothoid,
  start: Fraction,
  step: Fraction,
  listed: [Number],
  places: Int,
) -> Bool {
  are_as_wanted(stations, start, step, listed, places) and skip_none(stations, curve, start, step)
}

// Says that a crew finds a station in the table.
spec fn show(stations: [Station], wanted: Number) -> Bool {
  opaque

  any station in stations { station.shown.is_rounding_of(wanted.exact.value()) }
}

pub spec fn are_spaced(
  stations: [Station],
  curve: Clothoid,
  start: Fraction,
  spacing: Spacing,
  places: Int,
) -> Bool {
  match spacing {
    :even(points) => are_even(stations, points)
    :round(step, listed) => are_staked(stations, curve, start, step, listed, places)
      and every number in listed { show(stations, number) }
  }
}

pub spec fn are_apart(listed: [Number], places: Int) -> Bool {
  every i in 0..listed.size {
    every j in 0..i {
      printed(listed[i].exact.value(), places) != printed(listed[j].exact.value(), places)
    }
  }
}

// Says that a station was put between two others, unless one already printed the same.
spec fn is_added(before: [Station], station: Station, at: Int, after: [Station]) -> Bool {
  0 <= at < before.size
    and if before[at].units() == station.units() {
      after == before
    } else {
      at > 0
        and before[at - 1].units() < station.units() < before[at].units()
        and after == before[..at] + [station] + before[at..]
    }
}

spec fn prints_within(station: Number, first: Rounded, last: Rounded) -> Bool {
  first.units.value() <= printed(station.exact.value(), -first.exponent) <= last.units.value()
}

spec fn is_first_beyond(listed: [Number], named: Text, first: Rounded, last: Rounded) -> Bool {
  any i in 0..listed.size {
    listed[i].as_typed == named
      and not prints_within(listed[i], first, last)
      and every earlier in 0..i { prints_within(listed[earlier], first, last) }
  }
}

// Says that a refusal has the stations of the curve's two ends, and names the first listed one that
// prints beyond them.
pub spec fn is_first_outside(
  curve: Clothoid,
  start: Fraction,
  spacing: Spacing,
  places: Int,
  named: Text,
  first: Rounded,
  last: Rounded,
) -> Bool {
  opaque

  spacing is :round(_, listed)
    and Station { spot: :share(whole(0)), shown: first }.is_on(curve, start, places)
    and Station { spot: :share(whole(1)), shown: last }.is_on(curve, start, places)
    and is_first_beyond(listed, named, first, last)
}
