// The stations that the designer lists, besides the round ones.
part of stations

pub fn print_apart(listed: [Number], places: Size) -> Bool {
  claim result == are_apart(listed, places)

  shown = listed.map(station => digits.nearest(station.exact, -places).units)
  prove every i, station in listed {
    shown[i].value() == printed(station.exact.value(), places)
  } by {
    digits.is_what_prints(digits.nearest(station.exact, -places), station.exact.value(), places)
  }

  for i, units in shown {
    if shown[..i].any(earlier => earlier.compare(units) == 0) { return false }
  }

  true
}

fn check_inside(listed: [Number], first: Rounded, last: Rounded, places: Size) {
  proved require first.exponent == -places, last.exponent == -places

  claim succeeds == every station in listed { prints_within(station, first, last) }
  claim if fails Refusal(refused) {
    refused is :outside(named, from, to)
      and from == first
      and to == last
      and is_first_beyond(listed, named, first, last)
  }

  for station in listed {
    shown = digits.nearest(station.exact, -places)
    proof digits.is_what_prints(shown, station.exact.value(), places)
    if shown.is_below(first) or last.is_below(shown) {
      fail Refusal.outside(station.as_typed, first, last)
    }
  }
}

// Puts each listed station in its place among the ends and the round ones, which all stay.
fn add_listed(
  edit stations: List<Station>,
  listed: [Number],
  start: Fraction,
  places: Size,
  curve: ProofOnly<Clothoid>,
  step: ProofOnly<Fraction>,
) {
  proved require span(stations, curve, start, places),
    are_staked(stations, curve, start, step, listed, places),
    every number in listed {
      prints_within(number, stations[0].shown, stations[stations.size - 1].shown)
    }

  claim span(stations, curve, start, places)
    and are_staked(stations, curve, start, step, listed, places)
  claim every number in listed { show(stations, number) }

  spec both_ends = (stations[0], stations[stations.size - 1])
  for i, number in listed {
    // The ends and the round stations stay, and each listed station so far is shown.
    invariant (stations[0], stations[stations.size - 1]) == both_ends
    invariant span(stations, curve, start, places)
    invariant are_staked(stations, curve, start, step, listed, places)
    invariant every done in 0..i { show(stations, listed[done]) }

    spec before = stations
    station = at_station(start, number.exact, places)
    insert_if_new(edit stations, station)
    proof adding_keeps_stakes(before, station, stations, curve, start, step, listed, i, places)
  }
}

// A station that prints the same as an end or a round one is already shown, by that one's row.
fn insert_if_new(edit stations: List<Station>, station: Station) {
  proved require stations.size >= 2,
    stations[0].units() <= station.units() <= stations[stations.size - 1].units()

  claim any at in 0..old stations.size { is_added(old stations, station, at, stations) }

  at = stations.partition_point(other => other.shown.is_below(station.shown))
  if station.shown.is_below(stations[at].shown) { stations.insert(at, station) }
}
