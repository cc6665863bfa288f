import ./helpers { ends_at, limits_of, number, numbers }

// Checks one fit of the ramp from the origin, heading along the x axis.
fn check_curve_to(end: Str, max_curvature: Str = "1") {
  ramp_ends = ends_at("0 0 0", end)
  check_ends(ramp_ends)
  check_curve(clothoid.fit(ramp_ends, 256), ramp_ends, limits_of(max_curvature, "0.001"))
}

test "ends at the same place are refused" {
  expect check_curve_to("0 0 {each(0, 90)}") fails :ends_coincide
}

test "a U-turn doesn't loop, and anything more does" {
  check_curve_to("0 100 180")
  check_curve_to("50 100 180")
  expect check_curve_to("0 100 180.00000000000000000000000001") fails :loops
  expect check_curve_to("-50 50 270") fails :loops
}

test "a curve can loop between two ends that turn very little" {
  check_curve_to("0 100 0")
  expect check_curve_to("-100 10 0") fails :loops
  expect check_curve_to("-100 0 0") fails :loops
  expect check_curve_to("300 100 180") fails :loops
}

test "the loop rule agrees with sampling the heading" (turn: i16, bend: i16) {
  (turn_degrees, bend_degrees) = (Int(turn) % 200, Int(bend) % 900)
  var lowest = 0.0, highest = 0.0
  for i in 0..=1000 {
    t = F64(i) / 1000.0
    heading = F64(turn_degrees) * t + F64(bend_degrees) * (t * t - t)
    lowest = min(lowest, heading)
    highest = max(highest, heading)
  }

  // Sampling may fall short of the extreme by a thousandth of a degree.
  if (highest - lowest - 180.0).abs() < 0.001 { return }
  expect loops(whole(turn_degrees), interval.around(whole(bend_degrees), 64))
    == (highest - lowest > 180.0)
}

test "the limit holds at either end, and in either direction" {
  // The peak curvature is 0.009766164239996608 in the first two, and at the start in the others.
  (end, allowed, refused) = each(
    ("100 30 40", "0.009766164239997", "0.009766164239996"),
    ("100 -30 -40", "0.009766164239997", "0.009766164239996"),
    ("100 30 15", "0.02", "0.01"),
    ("100 -30 -15", "0.02", "0.01"),
  )

  check_curve_to(end, allowed)
  expect check_curve_to(end, refused) fails :too_sharp(_, _)
}

test "a refusal names the curvature at the sharper end" {
  (start, end) = each(("0 0 0", "100 30 40"), ("100 30 220", "0 0 180"))
  ramp_ends = ends_at(start, end)
  expect check_curve(
    clothoid.fit(ramp_ends, 128),
    ramp_ends,
    limits_of("0.005", "0.001"),
  ) fails :too_sharp(peak, true) and peak.scientific() == "9.76616e-03"
}

test "an arc may be exactly as sharp as the limit" {
  // Each of these has a radius of 100.
  (start, end) = each(("0 0 -30", "100 0 30"), ("0 0 0", "100 -100 -90"), ("0 0 0", "0 200 180"))

  ramp_ends = ends_at(start, end)
  curve = clothoid.fit(ramp_ends, 128)
  check_curve(curve, ramp_ends, limits_of("0.01", "0.001"))
  expect check_curve(
    curve,
    ramp_ends,
    limits_of("0.00{"9".repeat(300)}", "0.001"),
  ) fails :too_sharp(_, _)
}

test "an arc whose curvature isn't a fraction is judged to the limit's last digit" {
  // The curvature is the square root of 3, over 100.
  ramp_ends = ends_at("0 0 -60", "100 0 60")
  curve = clothoid.fit(ramp_ends, 256)
  check_curve(curve, ramp_ends, limits_of("0.0173205080756887729352744634150587236695", "0.001"))
  expect check_curve(
    curve,
    ramp_ends,
    limits_of("0.0173205080756887729352744634150587236694", "0.001"),
  ) fails :too_sharp(_, _)
}

test "a refusal can name a curvature that's a tie" {
  expect check_curve_to("512 -512 -90", "0.001") fails :too_sharp(peak, true)
    and peak.scientific() == "1.95313e-03"
}

test "a limit of zero allows only a straight line" {
  check_curve_to("100 0 0", "0")
  expect check_curve_to("100 1e-20 0", "0") fails :too_sharp(_, _)
}

test "a curve that converged on another point is refused" {
  curve = clothoid.fit(ends_at("0 0 0", "100 30 40"), 128)
  half_a_millimeter_away = ends_at("0 0 0", "100.0003 29.9996 40")
  check_curve(curve, half_a_millimeter_away, limits_of("1", "0.000501"))
  expect check_curve(curve, half_a_millimeter_away, limits_of("1", "0.000499")) fails :misses
}

test "a curve that breaks several rules is refused for the first of looping, sharpness and missing" {
  (elsewhere, limits) = (ends_at("0 0 0", "7 7 7"), limits_of("0", "0.001"))
  expect check_curve(
    clothoid.fit(ends_at("0 0 0", "-100 10 0"), 128),
    elsewhere,
    limits,
  ) fails :loops
  expect check_curve(
    clothoid.fit(ends_at("0 0 0", "100 30 40"), 128),
    elsewhere,
    limits,
  ) fails :too_sharp(_, _)
}

test "a curve isn't accepted while it may be outside the tolerance" {
  ramp_ends = ends_at("0 0 0", "100 30 40")
  expect check_curve(
    clothoid.fit(ramp_ends, 128),
    ramp_ends,
    limits_of("1", "1e-60"),
  ) fails Imprecise {}
}

fn check_offsets_between(start: Str, end: Str, offsets: Str) {
  ramp_ends = ends_at(start, end)
  check_ends(ramp_ends)
  check_offsets(clothoid.fit(ramp_ends, 256), numbers(offsets))
}

test "an offset folds once it equals the radius on the inside, and never on the outside" {
  (end, inside, outside) = each(("100 100 90", "-", ""), ("100 -100 -90", "", "-"))
  check_offsets_between("0 0 0", end, "0,{outside}100,{outside}1e399,{inside}99.{"9".repeat(400)}")
  expect check_offsets_between("0 0 0", end, "{inside}100") fails :folds(_)
  check_offsets_between("0 0 0", "100 0 0", "1e399,-1e399")
}

// The smallest radius is 102.394346.
test "an offset that only folds at one end is refused, whichever end that is" {
  (start, end, inside) = each(("0 0 0", "100 30 40", "-"), ("100 30 220", "0 0 180", ""))
  check_offsets_between(start, end, "{inside}102.3943")
  expect check_offsets_between(start, end, "{inside}102.3944") fails :folds(_)
}

// The radius is 336.475 at both ends.
test "an S-curve has an inside on both sides" {
  check_offsets_between("0 0 0", "200 20 0", "336,-336")
  expect check_offsets_between("0 0 0", "200 20 0", each("337", "-337")) fails :folds(_)
}

test "the first offset that folds is named, as it was typed" {
  expect check_offsets_between("0 0 0", "100 -100 -90", "-500,+1.50E2,100,900") fails :folds(
    "+1.50E2"
  )
}

test "an offset isn't accepted while it may fold" {
  expect offset_line.folds(
    estimate.between(number("0.009"), number("0.01")),
    number("-100"),
  ) fails Imprecise {}
}

expect Refusal.misses.reason() == "the curve misses the endpoint by more than the tolerance"
