import ./helpers { ends_at, number }

fn curve_to(end: Str) -> Clothoid { clothoid.fit(ends_at("0 0 0", end), 256) }

fn listed(stations: [Station]) -> Text { stations.map(station => station.shown.fixed()).join(" ") }

fn even(end: Str, start: Str) -> Text { listed(evenly_spaced(curve_to(end), number(start), 3, 6)) }

test "a station is rounded once, after its distance is added" {
  // The distances are 53.2940857 and 106.5881714.
  expect even("100 30 40", "0.0000004") == "0.000000 53.294086 106.588172"
}

test "a station that's a tie goes away from zero" {
  expect even("100 30 40", "-0.0000005") == "-0.000001 53.294085 106.588171"
  expect even("100 0 0", "-50.0000005") == "-50.000001 -0.000001 50.000000"
}
