import ./digits
import ./estimate
import ./helpers { encloses }

fn exactly(numerator: Int, denominator: Int, bits: Bits = 256) -> Interval {
  interval.around(ratio(numerator, denominator), bits)
}

fn east(bits: Bits = 256) -> Point { Point { x: exactly(1, 1, bits), y: exactly(0, 1, bits) } }

fn forty_places(x: Interval) -> Text { digits.to_places(estimate.of(x), 40).fixed() }

test "180 degrees are pi" {
  expect forty_places(degree(256).scaled(whole(180)))
    == "3.1415926535897932384626433832795028841972"
}

test "the cosine and sine of -150 degrees" {
  unit = direction(degree(256).scaled(whole(-150)))
  expect forty_places(unit.x) == "-0.8660254037844386467637231707529361834714"
  expect forty_places(unit.y) == "-0.5000000000000000000000000000000000000000"
}

test "the Fresnel integrals at 1" {
  end = Tangent(east(), exactly(0, 1), degree(256).scaled(whole(90))).integral(:exactly(whole(1)))
  expect forty_places(end.x) == "0.7798934003768228294742064136526901366306"
  expect forty_places(end.y) == "0.4382591473903547660767566966251526374938"
}

fn tangent(linear_tenths: Int, quadratic_tenths: Int, bits: Bits) -> Tangent {
  Tangent(east(bits), exactly(linear_tenths, 10, bits), exactly(quadratic_tenths, 10, bits))
}

test "the integrals agree with the midpoint rule" (linear: i8, quadratic: i8) {
  var x = 0.0, y = 0.0, x_response = 0.0, y_response = 0.0
  for i in 0..2000 {
    t = (F64(i) + 0.5) / 2000.0
    heading = (F64(linear) * t + F64(quadratic) * t * t) / 10.0
    if t < 0.75 {
      x += heading.cos() / 2000.0
      y += heading.sin() / 2000.0
    }

    x_response -= (t * t - t) * heading.sin() / 2000.0
    y_response += (t * t - t) * heading.cos() / 2000.0
  }

  series = tangent(linear, quadratic, 128)
  (position, response) = (series.integral(:exactly(ratio(3, 4))), series.response_to_bend())
  expect position.x.middle().to_float().is_near(x, 1e-6)
  expect position.y.middle().to_float().is_near(y, 1e-6)
  expect response.x.middle().to_float().is_near(x_response, 1e-6)
  expect response.y.middle().to_float().is_near(y_response, 1e-6)
}

// With few bits the series is cut off early, so this shows whether the bounds allow for that.
test "rough bounds hold the precise answer" (linear: i8, quadratic: i8, few: u8) {
  rough = tangent(linear, quadratic, 1 + Int(few) % 16).integral(:exactly(whole(1)))
  precise = tangent(linear, quadratic, 128).integral(:exactly(whole(1)))
  for (outer, inner) in [(rough.x, precise.x), (rough.y, precise.y)] {
    expect not outer.low().is_above(inner.low()) and not inner.high().is_above(outer.high())
  }
}

test "a share that's only roughly known gives bounds that hold the precise answer" (
  linear: i8,
  quadratic: i8,
  share: u8,
) {
  (series, t) = (tangent(linear, quadratic, 128), ratio(share, 255))
  rough = interval.between(t.minus(ratio(1, 1000)), t.plus(ratio(1, 1000)), 128)
  (outer, inner) = (series.integral(:within(rough)), series.integral(:exactly(t)))
  expect encloses(outer.x, inner.x) and encloses(outer.y, inner.y)
}

test "a rough degree holds the precise one" { expect encloses(degree(each(1..=130)), degree(256)) }

test "a rough direction holds the precise one" (degrees: i16, few: u8) {
  angle = whole(Int(degrees) % 181)
  rough = direction(degree(12 + Int(few) % 32).scaled(angle))
  precise = direction(degree(128).scaled(angle))
  expect encloses(rough.x, precise.x) and encloses(rough.y, precise.y)
}

// The tests of ramps rely on pi to thousands of digits. This angle's sine is exactly a half.
test "the degree is right at the highest precision" {
  half = direction(degree(16_384).scaled(whole(30))).y
  expect digits.to_places(estimate.of(half), 4900).fixed() == "0.5{"0".repeat(4899)}"
}
