// Compares the fitter with a plain model, which drives along a curve in floats and shares no
// mathematics with it.
import ./digits { Rounded }
import ./helpers { number, numbers, request_for }
import ./ramp { Ramp }
import ./refusal { Refusal }
import ./request { Request }

const tolerance = "1e-6"

// A clothoid from the origin. The heading is in radians.
data Road { heading: F64, start_curvature: F64, end_curvature: F64, length: F64 }

fn Road.curvature_at(self, distance: F64) -> F64 {
  @start_curvature + (@end_curvature - @start_curvature) * distance / @length
}

fn Road.heading_at(self, distance: F64) -> F64 {
  @heading + distance * (@start_curvature + @curvature_at(distance)) / 2.0
}

// Integrates by Simpson's rule.
fn Road.position_at(self, distance: F64, steps: Int = 2000) -> (F64, F64) {
  var x = 0.0, y = 0.0
  for i in 0..=steps {
    weight = if i == 0 or i == steps { 1.0 } else if i % 2 == 1 { 4.0 } else { 2.0 }
    heading = @heading_at(distance * F64(i) / F64(steps))
    x += weight * heading.cos()
    y += weight * heading.sin()
  }

  (x * distance / F64(3 * steps), y * distance / F64(3 * steps))
}

// Returns the largest difference between two headings, in degrees. It may be 0.001 short.
fn Road.swing(self) -> F64 {
  var lowest = @heading, highest = @heading
  for i in 0..=1000 {
    heading = @heading_at(@length * F64(i) / 1000.0)
    lowest = min(lowest, heading)
    highest = max(highest, heading)
  }

  (highest - lowest).to_degrees()
}

// Asks for the ramp between a road's two ends.
fn Road.request(self, max_curvature: F64) -> Request {
  (x, y) = @position_at(@length)
  end_heading = @heading_at(@length).to_degrees().floor_mod(360.0)
  (start, end) = ("0 0 {@heading.to_degrees()}", "{x} {y} {end_heading}")
  request_for(start, end, tolerance, "{max_curvature}", :even(5))
}

fn Road.refit(self, max_curvature: F64) -> Ramp { ramp.design(@request(max_curvature)) }

// These give roads of up to 265 meters, with any heading, that turn by up to 720 degrees.
fn road_of(heading: i8, start: i8, end: i8, length: u8) -> Road {
  meters = 10.0 + F64(length)
  Road {
    heading: F64(heading) / 20.0,
    start_curvature: F64(start) / 10.0 / meters,
    end_curvature: F64(end) / 10.0 / meters,
    length: meters,
  }
}

fn expect_found(road: Road) {
  peak = max(road.start_curvature.abs(), road.end_curvature.abs())
  found = road.refit(max_curvature: peak + 1e-9)
  expect found.length.number().to_float().is_near(road.length, 0.51e-6)
  for i, row in found.rows {
    distance = road.length * F64(i) / 4.0
    (x, y) = road.position_at(distance)
    expect (row.station.number().to_float() - distance).abs() <= 0.51e-6
    expect (row.x.number().to_float() - x).abs() <= 0.51e-6
    expect (row.y.number().to_float() - y).abs() <= 0.51e-6
    expect (row.heading.number().to_float() - road.heading_at(distance).to_degrees()).abs()
      <= 0.51e-6

    // The model's own rounding moves the end, and so the curvature, a little.
    half_digit = 0.5 * 10.0.powi(row.curvature.exponent)
    expect (row.curvature.number().to_float() - road.curvature_at(distance)).abs()
      <= half_digit + 1e-11
  }

  if peak > 0.0 {
    expect road.refit(max_curvature: peak - 1e-9) fails Refusal.too_sharp(_, _)
  }
}

test "any road that doesn't loop is found from its ends, and only if the limit allows it" (
  heading: i8,
  start: i8,
  end: i8,
  length: u8,
) {
  road = road_of(heading, start, end, length)
  if road.swing() < 179.999 { expect_found(road) }
}

test "so is each road on a grid that reaches past the edge of looping" {
  road = road_of(7, i8(9 * each(-14..=14)), i8(9 * each(-14..=14)), 90)
  if road.swing() < 179.999 { expect_found(road) }
}

test "whatever the ends, a ramp that's given joins them, doesn't loop and keeps the limit" (
  x: i8,
  y: i8,
  start_heading: i16,
  end_heading: i16,
) {
  (start, end) = ("0 0 {start_heading}", "{x} {y} {end_heading}")
  found = ramp.design(request_for(start, end, tolerance, "0.2", :even(5))) catch refused {
    expect refused is :ends_coincide | :loops | :too_sharp(_, _)
    return
  }

  // This is the road that a reader would build from the printed numbers.
  (first, last) = (found.rows[0], found.rows[4])
  road = Road {
    heading: first.heading.number().to_float().to_radians(),
    start_curvature: first.curvature.number().to_float(),
    end_curvature: last.curvature.number().to_float(),
    length: found.length.number().to_float(),
  }

  (end_x, end_y) = road.position_at(road.length)
  expect (end_x - F64(x)).hypot(end_y - F64(y)) <= 5e-5 * road.length
  expect road.swing() <= 180.005
  expect road.start_curvature.abs() <= 0.2 and road.end_curvature.abs() <= 0.2

  expect first.x.fixed() == "0.000000" and first.y.fixed() == "0.000000"
  expect first.heading.fixed() == "{start_heading}.000000"
  expect last.x.fixed() == "{x}.000000" and last.y.fixed() == "{y}.000000"
  expect (last.heading.number().to_float() - F64(end_heading)).floor_mod(360.0) == 0.0
}

// Returns the point that a surveyor reaches by facing along the road, and turning clockwise.
fn Road.stake_at(self, distance: F64, offset: F64) -> (F64, F64) {
  (x, y) = @position_at(distance)
  bearing = @heading_at(distance) - 90.0.to_radians()
  (x + offset * bearing.cos(), y + offset * bearing.sin())
}

// Returns how near an offset line comes to the center of a turn, as a share of the radius.
fn Road.reach(self, offset: F64) -> F64 {
  var reach = 0.0
  for i in 0..=100 {
    reach = max(reach, -offset * @curvature_at(@length * F64(i) / 100.0))
  }

  reach
}

// Walks along the road a quarter of a meter at a time, and stops where a stake is wanted.
fn Road.stations(self, start: Int, step: Int, listed: [F64]) -> List<F64> {
  var found: List<F64> = [F64(start)]
  for quarters in 4 * start + 1..4 * (start + 300) {
    station = F64(quarters) / 4.0
    is_wanted = quarters % (4 * step) == 0 or listed.has(station)
    if is_wanted and station < F64(start) + @length { found.push(station) }
  }

  found + [F64(start) + @length]
}

fn expect_shown(shown: Rounded, x: F64) {
  expect (shown.number().to_float() - x).abs() <= 0.51 * 10.0.powi(shown.exponent) + 1e-11
}

type Quarters = List<u16> where it.size <= 3

test "any road is staked at each station and offset, unless one is outside or folds" (
  heading: i8,
  start: i8,
  end: i8,
  length: u8,
  first_station: i16,
  step: u8,
  offset: i8,
  quarters: Quarters,
) {
  road = road_of(heading, start / 3, end / 3, length)
  if road.swing() >= 179.999 { return }

  // The second offset is often near the radius. Floats can't judge one that's exactly that.
  offsets = [-1.25, F64(offset) / 2.0]
  if offsets.any(each_one => road.reach(each_one).is_near(1.0, 1e-6)) { return }

  folding = offsets.first_where(each_one => road.reach(each_one) > 1.0)

  // A listed station is up to two meters beyond either end.
  first = F64(first_station)
  listed = quarters.map(n => first - 2.0 + (F64(n) / 4.0 + 2.0).floor_mod(road.length + 4.0))
  outside = listed.first_where(station => not (first <= station <= first + road.length))
  staked = ramp.design(Request {
    ..road.request(max_curvature: 1.0),
    spacing: :round(number("{10 + Int(step) % 50}"), listed.flat_map(at => numbers("{at}"))),
    station: number("{first_station}"),
    offsets: numbers("{offsets[0]},{offsets[1]}"),
  }) catch refused {
    if folding is some(aside) {
      expect refused == :folds("{aside}")
    } else {
      expect outside is some(station) and refused is :outside(named, _, _) and named == "{station}"
    }

    return
  }

  stations = road.stations(first_station, 10 + Int(step) % 50, listed)
  expect folding is none and outside is none and staked.rows.size == 2 * stations.size
  for i, row in staked.rows {
    (station, aside) = (stations[i / 2], offsets[i % 2])
    distance = station - first
    (x, y) = road.stake_at(distance, aside)
    k = road.curvature_at(distance)
    expect_shown(row.station, station)
    expect_shown(row.offset, aside)
    expect_shown(row.x, x)
    expect_shown(row.y, y)
    expect_shown(row.heading, road.heading_at(distance).to_degrees())
    expect_shown(row.curvature, k / (1.0 + k * aside))
  }
}
