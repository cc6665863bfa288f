import ./helpers { ends_at, number }

fn ramp(start: Str, end: Str, tolerance: Str = "0.001", points: PointCount = 3) -> Ramp {
  limits = Limits { max_curvature: number("1e399"), tolerance: number(tolerance) }
  design(Request { ends: ends_at(start, end), limits, points })
}

fn Ramp.curvatures(self) -> Text { @rows.map(row => row.curvature.scientific()).join(" ") }

test "the rows are evenly spaced, from one end to the other" {
  line = ramp("10 -5 90", "10 95 90", points: 4)
  expect line.length.fixed() == "100.000000"
  expect line.rows.map(row => row.distance.fixed()).join(" ")
    == "0.000000 33.333333 66.666667 100.000000"
  expect line.rows.map(row => row.y.fixed()).join(" ") == "-5.000000 28.333333 61.666667 95.000000"
}

test "a finer tolerance gets more places" {
  end = "100.12345678901 30 40"
  expect ramp("0 0 0", end, "1e-6").rows[2].x.fixed() == "100.123457"
  expect ramp("0 0 0", end, "9e-7").rows[2].x.fixed() == "100.1234568"
  expect ramp("0 0 0", end, "1e-60").rows[2].x.number().equals(number("100.12345678901"))
}

// To first order, a shift of d over a length of L starts with the curvature 6 d / L^2.
test "six digits are right however small the shift" {
  exponent = each(7, 15, 16, 30, 40, 100, 400)
  digits_at_ends = "6.00000e-{(exponent + 6).zero_pad(2)}"
  expect ramp("0 0 0", "1000 1e-{exponent} 0").curvatures()
    == "{digits_at_ends} 0.00000e+00 -{digits_at_ends}"
}

// With angles of -a and 2a from the chord, only a term in a^3 is left at the start: 16 a^3 / 35 L.
test "six digits are right where the curvature nearly cancels" {
  exponent = each(6, 20, 100)
  expect ramp("0 0 -1e-{exponent}", "1000 0 2e-{exponent}").rows[0].curvature.scientific()
    == "2.43044e-{3 * exponent + 9}"
}

test "a ramp's size doesn't change its digits" {
  exponent = each(-300, -40, 40, 300)
  scaled = ramp("0 0 0", "100e{exponent} 30e{exponent} 40")
  expect scaled.rows[2].curvature.number().equals(number("9.76616e{-3 - exponent}"))
}

test "a curvature that's exactly halfway between two roundings is still printed" {
  expect ramp("0 0 0", "512 512 90").curvatures() == "1.95313e-03 1.95313e-03 1.95313e-03"
}

test "headings carry on from the start's, with no jump" {
  expect ramp("0 0 350", "100 0 10").rows.map(row => row.heading.fixed()).join(" ")
    == "350.000000 360.000000 370.000000"
}

test "a refusal reaches the caller" {
  expect ramp("0 0 0", "0 0 0") fails Refusal.ends_coincide
  expect ramp("0 0 180", "100 0 -180") fails Refusal.loops
}
