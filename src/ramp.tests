import ./helpers { number, numbers, request_for }
import ./stations { Spacing }

fn ramp(
  start: Str,
  end: Str,
  tolerance: Str = "0.001",
  spacing: Spacing = :even(3),
  offsets: Str = "",
) -> Ramp {
  design(request_for(start, end, tolerance, spacing: spacing, offsets: offsets))
}

fn Ramp.curvatures(self) -> Text { @rows.map(row => row.curvature.scientific()).join(" ") }

fn Row.written(self) -> Text {
  [@station, @offset, @x, @y].map(cell => cell.fixed()).join(" ")
}

test "the rows are evenly spaced, from one end to the other" {
  line = ramp("10 -5 90", "10 95 90", spacing: :even(4))
  expect line.length.fixed() == "100.000000"
  expect line.rows.map(row => row.station.fixed()).join(" ")
    == "0.000000 33.333333 66.666667 100.000000"
  expect line.rows.map(row => row.y.fixed()).join(" ") == "-5.000000 28.333333 61.666667 95.000000"
}

test "a finer tolerance gets more places" {
  end = "100.12345678901 30 40"
  expect ramp("0 0 0", end, "1e-6").rows[2].x.fixed() == "100.123457"
  expect ramp("0 0 0", end, "9e-7").rows[2].x.fixed() == "100.1234568"
  expect ramp("0 0 0", end, "1e-60").rows[2].x.number().equals(number("100.12345678901"))
}

// To first order, a shift of d over a length of L starts with the curvature 6 d / L^2.
test "six digits are right however small the shift" {
  exponent = each(7, 15, 16, 30, 40, 100, 400)
  digits_at_ends = "6.00000e-{(exponent + 6).zero_pad(2)}"
  expect ramp("0 0 0", "1000 1e-{exponent} 0").curvatures()
    == "{digits_at_ends} 0.00000e+00 -{digits_at_ends}"
}

// With angles of -a and 2a from the chord, only a term in a^3 is left at the start: 16 a^3 / 35 L.
test "six digits are right where the curvature nearly cancels" {
  exponent = each(6, 20, 100)
  expect ramp("0 0 -1e-{exponent}", "1000 0 2e-{exponent}").rows[0].curvature.scientific()
    == "2.43044e-{3 * exponent + 9}"
}

test "a ramp's size doesn't change its digits" {
  exponent = each(-300, -40, 40, 300)
  scaled = ramp("0 0 0", "100e{exponent} 30e{exponent} 40")
  expect scaled.rows[2].curvature.number().equals(number("9.76616e{-3 - exponent}"))
}

test "a curvature that's exactly halfway between two roundings is still printed" {
  expect ramp("0 0 0", "512 512 90").curvatures() == "1.95313e-03 1.95313e-03 1.95313e-03"
}

test "an end that's a tie goes away from zero, and one that's just short of it doesn't" {
  (given, printed) = each(
    ("100.0000005", "100.000001"),
    ("100.00000049999999999999999999999999999999999999999", "100.000000"),
    ("100.0000004{"9".repeat(393)}", "100.000000"),
  )

  first = ramp("-{given} -{given} -{given}", "0 -300 -30").rows[0]
  last = ramp("0 0 30", "{given} {given} {given}").rows[2]
  expect [first.x, first.y, first.heading].all(cell => cell.fixed() == "-{printed}")
  expect [last.x, last.y, last.heading].all(cell => cell.fixed() == printed)
}

// The second order makes these curvatures smaller than 6 d / L^2, by some 1e-66 or 1e-792 of it.
test "a nearly straight ramp's curvature that's just short of a tie isn't rounded up" {
  exponent = each(30, 393)
  expect ramp("0 0 0", "1000 1.0000025e-{exponent} 0").rows[0].curvature.scientific()
    == "6.00001e-{exponent + 6}"
}

test "ties between the ends go away from zero" {
  expect ramp("0 0 0", "100.000001 0 0").rows[1].station.fixed() == "50.000001"
  expect ramp("0 0 0", "100.0000005 0 0").length.fixed() == "100.000001"
  expect ramp("0 0 225", "-3.000001 -3.000001 225").rows[1].y.fixed() == "-1.500001"
  expect ramp("0 0 0", "100 20.000001 0").rows[1].y.fixed() == "10.000001"
  expect ramp("0 0 0", "100.000001 100.000001 90", spacing: :even(4)).rows[1].x.fixed()
    == "50.000001"
  expect ramp("0 0 0", "100 100 90", spacing: :even(257)).rows[1].heading.fixed() == "0.351563"
}

// By mpmath, x is 9e-84 past its tie a quarter of the way along, and as far short at three
// quarters.
test "a number beside one of those ties goes to the nearer side" {
  expect ramp("0 0 0", "100.000001 1e-40 0", spacing: :even(5)).rows[2].station.fixed()
    == "50.000001"
  expect ramp("0 0 0", "100.000002 1e-40 0", spacing: :even(5)).rows[1].x.fixed() == "25.000001"
  expect ramp("0 0 0", "100.000002 1e-40 0", spacing: :even(5)).rows[3].x.fixed() == "75.000001"
}

test "headings carry on from the start's, with no jump" {
  expect ramp("0 0 350", "100 0 10").rows.map(row => row.heading.fixed()).join(" ")
    == "350.000000 360.000000 370.000000"
}

test "a round station's row comes from its true station, and its ties go away from zero" {
  row = ramp(
    "0.0000001 -0.0000005 0",
    "30 -0.0000005 0",
    spacing: :round(number("20.0000004"), []),
  ).rows[1]
  expect [row.station, row.x, row.y].map(cell => cell.fixed()).join(" ")
    == "20.000000 20.000001 -0.000001"
  expect ramp("0 0 0", "512 512 90", spacing: :round(number("500"), [])).curvatures()
    == "1.95313e-03 1.95313e-03 1.95313e-03"
}

test "each station has a row for each offset, in their order" {
  expect ramp("0 0 90", "0 10 90", spacing: :even(2), offsets: "2,-1").rows
      .map(row => row.written())
    == [
      "0.000000 2.000000 2.000000 0.000000",
      "0.000000 -1.000000 -1.000000 0.000000",
      "10.000000 2.000000 2.000000 10.000000",
      "10.000000 -1.000000 -1.000000 10.000000",
    ]
}

test "an offset point that's a tie at either end of a curve goes away from zero" {
  rows = ramp("0 0 30", "100 100 60", offsets: "3.000001,-3.000001").rows
  expect rows[0].x.fixed() == "1.500001" and rows[1].x.fixed() == "-1.500001"
  expect rows[4].y.fixed() == "98.500000" and rows[5].y.fixed() == "101.500001"
}

// A point that's as far to the side of a diagonal as it is along it is level with the start.
test "so does one beside a diagonal line" {
  rows = ramp(
    "0.0000005 -0.0000005 45",
    "10.0000005 9.9999995 45",
    spacing: :round(number("5"), []),
    offsets: "-5,5",
  ).rows
  expect rows[2].written() == "5.000000 -5.000000 0.000001 7.071067"
  expect rows[3].written() == "5.000000 5.000000 7.071068 -0.000001"
}

test "so does an offset line's curvature" {
  expect ramp("0 0 0", "500 500 90", spacing: :round(number("500"), []), offsets: "12").curvatures()
    == "1.95313e-03 1.95313e-03 1.95313e-03"
}

test "an offset just short of folding has all of its curvature's digits" {
  expect ramp("0 0 0", "100 100 90", spacing: :even(2), offsets: "-99.{"9".repeat(400)}")
      .curvatures()
    == "1.00000e+400 1.00000e+400"
}

// By mpmath, these swing through 180 degrees where the headings go on with 097 and 169.
test "the edge of looping is found to the headings' last digit" {
  (start, end, inside, outside) = each(
    (
      "126.530062091992888879618501072766385524523939604672",
      "126.530062091992888879618501072766385524523939604672",
      "09",
      "10",
    ),
    (
      "39.965158717973639180705884464351655869854936592420",
      "139.965158717973639180705884464351655869854936592420",
      "16",
      "17",
    ),
  )

  sign = each("", "-")
  expect ramp("0 0 {sign}{start}{inside}", "100 0 {sign}{end}{inside}") succeeds
  expect ramp("0 0 {sign}{start}{outside}", "100 0 {sign}{end}{outside}") fails Refusal.loops
}

test "a refusal reaches the caller" {
  expect ramp("0 0 0", "0 0 0") fails Refusal.ends_coincide
  expect ramp("0 0 180", "100 0 -180") fails Refusal.loops
}

// The limits are within half a digit of the table's sharpest curvature, so some are refused and
// some aren't.
test "a refusal only gives a number as above the limit if it is" (rise: i8, heading: i8) {
  (start, end) = ("0 0 5", "300 {rise} {heading / 2}")
  curvatures = ramp(start, end).rows.map(row => row.curvature)
  peak = curvatures.max_by(k => k.number().abs().to_float()) else panic("a table has rows")
  shown = Rounded { ..peak, units: peak.units.abs() }

  for tenths in -5..=5 {
    limit = shown.number().plus(number("{tenths}e{shown.exponent - 1}"))
    var request = request_for(start, end, spacing: :even(2))
    request.limits.max_curvature = limit
    _ = design(request) catch refused {
      expect tenths < 5 and refused.reason().contains(shown.scientific())
      expect refused.reason().contains("{shown.scientific()}, above the limit") == (tenths < 0)
      continue
    }

    expect tenths > -5
  }
}

test "a fold is refused before too many rows, and after the curve's own faults" {
  expect ramp(
    "0 0 0",
    "100 100 90",
    spacing: :even(100_000),
    offsets: "1,-100",
  ) fails Refusal.folds("-100")
  expect ramp(
    "0 0 0",
    "100 100 90",
    spacing: :even(50_001),
    offsets: "1,-1",
  ) fails Refusal.too_many_rows
  expect design(
    request_for("0 0 0", "0.5 0.5 90", limit: "1", offsets: "-100")
  ) fails Refusal.too_sharp(_, _)
  expect ramp("0 0 0", "-100 10 0", offsets: "-1000") fails Refusal.loops
}

test "a fold is refused before a station that's outside" {
  spacing = Spacing.round(number("20"), numbers("500"))
  expect ramp("0 0 0", "100 100 90", spacing: spacing, offsets: "1,-100") fails Refusal.folds(
    "-100"
  )
  expect ramp("0 0 0", "100 100 90", spacing: spacing, offsets: "1,-99") fails Refusal.outside(
    "500",
    _,
    _,
  )
}
