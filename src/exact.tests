import ./clothoid
import ./helpers { ends_at, number }
import ./interval { Interval }

// Expects an exact value to be inside its interval. If there's none, the interval mustn't hold a
// number of 5040ths, which would be a fraction that was overlooked.
fn expect_all_that_is_exact(exact: Fraction?, bounds: Interval) {
  if exact is some(value) {
    expect not bounds.low().is_above(value) and not value.is_above(bounds.high())
  } else {
    parts = bounds.scaled(whole(5040))
    expect parts.low().rounded(:ceiling).compare(parts.high().rounded(:floor)) > 0
  }
}

fn expect_facts(ramp_ends: Ends, steps: Int) {
  (facts, curve) = (Facts(ramp_ends), clothoid.fit(ramp_ends, 64))
  expect_all_that_is_exact(facts.length, curve.length)
  expect_all_that_is_exact(facts.curvature, curve.curvature_bounds(:share(whole(0))))
  offsets = [whole(0), ratio(1, 2), ratio(-1, 2), ratio(2, 7)]
  shares = List.filled_by(steps + 1, step => Spot.share(ratio(step, steps)))
  for spot in shares + [Spot.distance(ratio(1, 2)), Spot.distance(whole(2))] {
    for i, point in curve.points_beside(spot, offsets) {
      expect_all_that_is_exact(facts.x(spot, offsets[i]), point.x)
      expect_all_that_is_exact(facts.y(spot, offsets[i]), point.y)
    }
  }
}

test "on arcs and lines, the exact numbers are right and none is overlooked" {
  (end, chord) = each(
    ("4 -2", 0),
    ("4 1", 45),
    ("1 1", 90),
    ("-2 1", 135),
    ("-2 -2", 180),
    ("-2 -5", 225),
    ("1 -5", -90),
    ("4 -5", -45),
  )

  // The steps are 7.5 degrees apart.
  half_turn = 15 * each(-6..=6)
  ramp_ends = ends_at("1 -2 {chord - half_turn}", "{end} {chord + half_turn}")
  expect_facts(ramp_ends, steps: max(4 * half_turn.abs() / 15, 3))
}

test "other curves are only exact at their ends, and in the middle of an S" {
  expect_facts(ends_at("1 -2 30", "8 3 {each(30, 390, 0, 90)}"), steps: 6)
}

test "an arc's exact curvature agrees with the cosine" {
  degrees = each(-180..=180)
  (width, height) = each((2, 0), (0, 2), (2, 2))
  if arc_curvature(whole(degrees), whole(width), whole(height)) is some(curvature) {
    sharpness = curvature.squared().to_float() * F64(width * width + height * height)
    expect sharpness.is_near(2.0 - 2.0 * F64(degrees).to_radians().cos(), 1e-12)
  }
}

test "a curve that's only nearly an arc has no exact curvature" {
  expect Facts(ends_at("0 0 0", "512 512 90")).curvature is some(k)
    and k.equals(number("0.001953125"))
  expect Facts(ends_at("0 0 0", "512 512.00000000000000000000000000001 90")).curvature is none
}
