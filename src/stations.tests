import ./helpers { ends_at, number, numbers }

fn choose_to(
  end: Str,
  start: Fraction,
  spacing: Spacing,
  rows_each: Size,
  places: Size,
) -> List<Station> {
  var fits = Fits(ends_at("0 0 0", end))
  choose(edit fits, start, spacing, rows_each, places)
}

fn as_shown(stations: [Station]) -> Text {
  stations.map(station => station.shown.fixed()).join(" ")
}

fn even(end: Str, start: Str) -> Text { as_shown(choose_to(end, number(start), :even(3), 1, 6)) }

fn round(end: Str, start: Str, step: Str, places: Size = 6) -> List<Station> {
  choose_to(end, number(start), :round(number(step), []), 1, places)
}

test "a station is rounded once, after its distance is added" {
  // The distances are 53.2940857 and 106.5881714.
  expect even("100 30 40", "0.0000004") == "0.000000 53.294086 106.588172"
}

test "a station that's a tie goes away from zero" {
  expect even("100 30 40", "-0.0000005") == "-0.000001 53.294085 106.588171"
  expect even("100 0 0", "-50.0000005") == "-50.000001 -0.000001 50.000000"
}

// The middle is at the distance 52.646674178037100822815438705689655300326023879895783198999504.
test "a station that's too close to a tie for the first fit goes to the nearer side" {
  (last_digit, middle) = each((5, "0.000001"), (6, "0.000000"))
  start = "-52.646673678037100822815438705689655300326023879895783198999{last_digit}"
  expect even("100 30 0", start) == "-52.646674 {middle} 52.646675"
}

test "round stations lie between the two ends, which always stay" {
  expect as_shown(round("100 30 40", "-55", "50"))
    == "-55.000000 -50.000000 0.000000 50.000000 51.588171"
  expect as_shown(round("100 30 40", "0", "1e399")) == "0.000000 106.588171"
  expect as_shown(round("40 0 0", "20", "20")) == "20.000000 40.000000 60.000000"
  expect as_shown(round("1e-7 0 0", "-5e-8", "20")) == "0.000000 0.000000"
}

test "a multiple is only left out if it would print the same as an end" {
  expect as_shown(round("20.0000008 0 0", "19.9999996", "20")) == "20.000000 40.000000"
  expect as_shown(round("20.0000008 0 0", "19.9999996", "20", places: 7))
    == "19.9999996 20.0000000 40.0000000 40.0000004"
  expect as_shown(round("20.000001 0 0", "19.9999995", "20")) == "20.000000 40.000000 40.000001"
  expect as_shown(round("20.000001 0 0", "-40.0000005", "20")) == "-40.000001 -40.000000 -20.000000"
}

// Everything here is in tenths of the last place, so that ties and near misses are common.
test "round stations agree with trying each multiple" (start: i8, length: u8, extra: u8) {
  (end, step) = (Int(start) + 1 + length, 10 + Int(extra) % 30)
  var expected: List<Int> = [in_places(start)]
  for station in Int(start)..=end {
    is_new = in_places(station) != in_places(start) and in_places(station) != in_places(end)
    if station % step == 0 and is_new { expected.push(in_places(station)) }
  }

  found = round("{end - start}e-7 0 0", "{start}e-7", "{step}e-7")
  expect found.filter_map(station => station.shown.units.to_int()) == expected + [in_places(end)]
}

type Picks = List<u8> where it.size <= 6

// This is in tenths too. A listed station is up to a place and a half beyond either end.
test "listed stations agree with trying each printed station" (
  start: i8,
  length: u8,
  extra: u8,
  picks: Picks,
) {
  (end, step) = (Int(start) + 1 + length, 10 + Int(extra) % 30)
  at = picks.map(pick => Int(start) - 15 + Int(pick) % (end - start + 31))
  outside = at.first_where(one => not (in_places(start) <= in_places(one) <= in_places(end)))
  spacing = Spacing.round(number("{step}e-7"), at.flat_map(one => numbers("{one}e-7")))
  found = choose_to("{end - start}e-7 0 0", number("{start}e-7"), spacing, 1, 6) catch e {
    expect outside is some(first) and e is Refusal(:outside(named, _, _)) and named == "{first}e-7"
    return
  }

  // Of those that print the same, a round station comes before a listed one.
  wanted = List.filled_by(end - start, i => i + start).filter(station => station % step == 0) + at
  var between = List<Int>()
  for shown in in_places(start) + 1..in_places(end) {
    if wanted.first_where(one => in_places(one) == shown) is some(station) { between.push(station) }
  }

  expect outside is none and found.size == between.size + 2
  for i, station in between {
    expect found[i + 1].shown.units.to_int() == in_places(station)
    expect found[i + 1].spot is :distance(along) and along.equals(number("{station - start}e-7"))
  }
}

fn in_places(tenths: Int) -> Int { tenths.sign() * ((tenths.abs() + 5) / 10) }

test "there may be 100000 round stations, and no more" {
  expect round("99999.0000004 0 0", "0", "1").size == 100_000
  expect round("99999.0000005 0 0", "0", "1") fails Refusal.too_many_rows
}

test "the limit counts a row for each offset at each station" {
  (line, zero) = ("4999 0 0", whole(0))
  expect choose_to(line, zero, each(Spacing.even(5000), Spacing.round(whole(1), [])), 20, 6).size
    == 5000
  expect choose_to(line, zero, :even(5001), 20, 6) fails Refusal.too_many_rows
  expect choose_to(line, ratio(1, 2), :round(whole(1), []), 20, 6) fails Refusal.too_many_rows
  expect choose_to(line, zero, :even(33_334), 3, 6) fails Refusal.too_many_rows
}

fn with_listed(end: Str, start: Str, step: Str, at: Str, places: Size = 6) -> List<Station> {
  choose_to(end, number(start), :round(number(step), numbers(at)), 1, places)
}

// The end's station is 1341.0881714.
test "a listed station is only outside if it would print beyond an end" {
  for station in ["1234.4999995", "1234.5", "1341.088171", "1341.08817149"] {
    expect with_listed("100 30 40", "1234.5", "50", station) succeeds
  }

  for station in ["1234.49999949", "1341.0881715", "28.92", "-1e399"] {
    expect with_listed("100 30 40", "1234.5", "50", station) fails Refusal.outside(_, _, _)
  }

  expect with_listed("100 30 40", "1234.5", "50", "1234.4999995", places: 7) fails Refusal.outside(
    _, _, _,
  )
}

test "the first station that's outside is named, before the rows are counted" {
  expect with_listed("100 30 40", "0", each("20", "0.000001"), "50,2.0e2,-1") fails Refusal.outside(
    "2.0e2",
    _,
    _,
  )
}

test "a listed station goes in its place among the round ones" {
  expect as_shown(with_listed("100 30 40", "-55", "50", "51,-54,7,-0.0000005,3"))
    == "-55.000000 -54.000000 -50.000000 -0.000001 0.000000 3.000000 7.000000 50.000000 51.000000 51.588171"
}

test "one that prints the same as an end or a round station changes nothing" {
  at = each("0", "-0.0000004", "50", "5e1", "49.9999995", "50.0000004", "106.588171", "106.5881714")
  expect with_listed("100 30 40", "0", "50", at) == round("100 30 40", "0", "50")
}

test "with another place, it has a row of its own" {
  expect as_shown(with_listed("60 0 0", "0", "50", "50.0000004", places: 7))
    == "0.0000000 50.0000000 50.0000004 60.0000000"
}

test "the limit only counts a listed station that has rows of its own" {
  (line, zero) = ("4998 0 0", whole(0))
  expect choose_to(line, zero, :round(whole(1), numbers("0,7,7.5,8.0000001,4998")), 20, 6).size
    == 5000
  expect choose_to(
    line,
    zero,
    :round(whole(1), numbers("7.5,8.5")),
    20,
    6,
  ) fails Refusal.too_many_rows
}
