import ./digits
import ./fraction { ratio }
import ./helpers { encloses, ends_at, number }

fn curve(start: Str, end: Str, bits: Bits = 256) -> Clothoid { fit(ends_at(start, end), bits) }

// Returns the curvatures at the start, the middle and the end.
fn Clothoid.curvatures(self) -> Text {
  var texts = List<Text>()
  for half in 0..=2 {
    texts.push(
      digits.to_six_digits(estimate.of(@curvature_bounds(:share(ratio(half, 2))))).scientific()
    )
  }

  texts.join(" ")
}

// The expected numbers in this file come from mpmath's quadrature, at 100 digits.
test "an ordinary ramp" {
  ramp = curve("0 0 0", "100 30 40")
  expect digits.to_places(estimate.of(ramp.length), 24).fixed() == "106.588171380857113145614514"
  expect ramp.curvatures() == "3.33345e-03 6.54980e-03 9.76616e-03"

  middle = ramp.position(:share(ratio(1, 2)))
  expect digits.to_places(estimate.of(middle.x), 10).fixed() == "52.7734718888"
  expect digits.to_places(estimate.of(middle.y), 10).fixed() == "6.2230884070"
  expect digits.to_places(ramp.heading(:share(ratio(1, 2))), 10).fixed() == "15.0893808925"
}

test "a spot can be given by its distance" {
  (ramp, spot) = (curve("0 0 0", "100 30 40"), Spot.distance(number("65.5")))
  expect digits.to_places(ramp.distance(spot), 6).fixed() == "65.500000"
  expect digits.to_places(estimate.of(ramp.position(spot).x), 6).fixed() == "64.413206"
  expect digits.to_places(estimate.of(ramp.position(spot).y), 6).fixed() == "9.885385"
  expect digits.to_places(ramp.heading(spot), 6).fixed() == "19.927554"
  expect digits.to_six_digits(ramp.curvature(spot)).scientific() == "7.28645e-03"
}

test "a positive offset is on the driver's right, whichever way the ramp runs" {
  (end, heading, right, left) = each(
    ("10 0", 0, "5.0 -3.0", "5.0 2.0"),
    ("0 10", 90, "3.0 5.0", "-2.0 5.0"),
    ("-10 0", 180, "-5.0 3.0", "-5.0 -2.0"),
    ("0 -10", 270, "-3.0 -5.0", "2.0 -5.0"),
  )

  line = curve("0 0 {heading}", "{end} {heading}")
  spot = each(Spot.share(ratio(1, 2)), Spot.distance(whole(5)))
  points = line.points_beside(spot, [whole(3), whole(-2)])
  expect written(points[0]) == right and written(points[1]) == left
}

fn written(point: Point) -> Text {
  (x, y) = (digits.to_places(estimate.of(point.x), 1), digits.to_places(estimate.of(point.y), 1))
  "{x.fixed()} {y.fixed()}"
}

test "a straight line, a circle and an S-curve" {
  expect curve("1 1 225", "-2 -2 -135").curvatures() == "0.00000e+00 0.00000e+00 0.00000e+00"
  expect curve("0 0 0", "100 -100 270").curvatures() == "-1.00000e-02 -1.00000e-02 -1.00000e-02"
  expect curve("0 0 0", "200 20 0").curvatures() == "2.97199e-03 0.00000e+00 -2.97199e-03"
}

test "nearly straight ramps" {
  expect curve("0 0 0", "1000 1e-30 0").curvatures() == "6.00000e-36 0.00000e+00 -6.00000e-36"

  // Here the terms of first order cancel at the start.
  expect curve("0 0 -1e-6", "1000 0 2e-6").curvatures() == "2.43044e-27 5.23599e-11 1.04720e-10"

  expect curve("500000.1 5400000.2 36.869897645844", "500400.1 5400300.2 36.869897645844")
      .curvatures()
    == "4.46040e-18 0.00000e+00 -4.46040e-18"
}

test "too few bits give no digits, and never wrong ones" {
  expect curve("0 0 0", "1000 1e-30 0", bits: 100).curvatures() fails Imprecise {}
}

// A bound that is drawn too tightly anywhere in the fit is likely to lose the curve.
test "a rough fit holds the precise one" (start: i8, end: i8, rise: i8, few: u8) {
  (from, to) = ("3 -7 {start / 2}.1", "203 {rise} {end / 2}")
  (rough, precise) = (curve(from, to, bits: 80 + Int(few) % 24), curve(from, to))
  expect encloses(rough.bend, precise.bend) and encloses(rough.length, precise.length)

  spot = each(Spot.share(ratio(2, 7)), Spot.distance(ratio(400, 7)))
  expect encloses(rough.position(spot).x, precise.position(spot).x)
  expect encloses(rough.position(spot).y, precise.position(spot).y)
  expect encloses(rough.curvature_bounds(spot), precise.curvature_bounds(spot))
}

test "a fit is only within a rougher one to the same ends" {
  (rough, precise) = (curve("0 0 0", "100 30 40", bits: 128), curve("0 0 0", "100 30 40"))
  expect precise.is_within(rough) and not rough.is_within(precise)
  expect not curve("1 0 0", "101 30 40").is_within(rough)
}

test "a bracket has to have the root in it" {
  family = Family(ends_at("0 0 0", "100 30 40"), 128)
  expect family.bracket(number("19.64"), number("0.01")).is_above(whole(19))
  expect family.bracket(number("19.62"), number("0.01")) fails Imprecise {}
}

test "an iteration that runs away is given up" {
  // The miss is at its peak near this guess, so the first step is huge.
  expect Family(ends_at("0 0 0", "1 0 0"), 128).solve(whole(446)) fails Diverged {}
}

test "the iteration converges from any two headings that turn by 180 degrees at most" {
  start = 20 * each(-9..=9)
  end = start + 30 * each(-6..=6)
  if end.abs() > 180 or ends_at("0 0 {start}", "1 0 {end}").turn().abs().is_above(whole(180)) {
    return
  }

  far_end = curve("0 0 {start}", "1 0 {end}").position(:share(whole(1)))
  expect digits.to_places(estimate.of(far_end.x), 12).fixed() == "1.000000000000"
  expect digits.to_places(estimate.of(far_end.y), 12).fixed() == "0.000000000000"
}
