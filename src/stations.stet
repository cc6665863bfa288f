// Chooses where along a curve the table has rows.
import ./clothoid { Clothoid }
import ./digits { Rounded }
import ./fraction { Fraction, ratio }
import ./shape { Shape }
import ./spot { Spot }

pub type PointCount = Int
  where it >= 2, "has to be at least 2", it <= 100_000, "has to be at most 100000"

// Rows are worked out from the spot, and never from the number that's shown.
pub data Station { spot: Spot, shown: Rounded }

// Says that this is on the curve, and shows the start's station plus its distance along it.
pub spec fn Station.is_on(self, curve: Clothoid, start: Fraction, places: Int) -> Bool {
  opaque

  @shown.exponent == -places and every shape: Shape {
    if curve.may_be(shape) {
      @spot.is_on(shape) and @shown.is_rounding_of(start.value().plus(@spot.distance_on(shape)))
    }
  }
}

// Says that the stations go from one end of the curve to the other.
pub spec fn span(stations: [Station], curve: Clothoid, start: Fraction, places: Int) -> Bool {
  stations.size >= 2
    and stations[0].spot.is_start()
    and stations[stations.size - 1].spot.is_end()
    and every station in stations { station.is_on(curve, start, places) }
}

pub spec fn are_even(stations: [Station], points: Int) -> Bool {
  stations.size == points and every i, station in stations {
    station.spot is :share(t) and t.value().top == i and t.value().bottom == points - 1
  }
}

fn at_share(curve: Clothoid, start: Fraction, t: Fraction, places: Size) -> Station {
  claim if succeeds { result.spot == :share(t) }
  claim if succeeds and t.value().is_share() { result.is_on(curve, start, places) }

  spot = Spot.share(t)
  Station { spot, shown: digits.to_places(curve.distance(spot).after(start), places) }
}

pub fn evenly_spaced(
  curve: Clothoid,
  start: Fraction,
  points: PointCount,
  places: Size,
) -> List<Station> {
  claim if succeeds {
    span(result, curve, start, places) and are_even(result, points)
  }

  var stations = List<Station>()
  for i in 0..points {
    stations.push(at_share(curve, start, ratio(i, points - 1), places))
  }

  stations
}
