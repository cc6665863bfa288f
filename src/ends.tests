import ./helpers { ends_at, number }

test "whole turns in a heading make no difference" {
  expect ends_at("0 0 350", "100 0 20").turn().equals(whole(30))
  expect ends_at("0 0 -3610", "100 0 740").turn().equals(whole(30))
  expect ends_at("0 0 170", "-100 0 -170").turn().equals(whole(20))
  expect ends_at("0 0 36e300", "100 0 1e-300").turn().equals(number("1e-300"))
}

test "the chord decides which way the ramp turns" {
  expect ends_at("0 0 0", "0 100 180").turn().equals(whole(180))
  expect ends_at("0 0 0", "0 -100 180").turn().equals(whole(-180))
  expect ends_at("0 0 0", "-50 50 270").turn().equals(whole(270))
  expect ends_at("0 0 0", "50 -50 270").turn().equals(whole(-90))
}

test "the guess is three times the sum of the angles from the chord" {
  expect ends_at("0 0 55", "1e-400 1e-400 65").guess_bend().equals(whole(90))
}

test "ends that are symmetric about a chord make an arc" (eighths: i8, half_turn: i8) {
  chord = 45 * Int(eighths)
  (x, y) = (F64(chord).to_radians().cos().round(), F64(chord).to_radians().sin().round())
  start = "0 0 {chord - half_turn}"
  expect ends_at(start, "{x} {y} {chord + half_turn}").make_an_arc()
  expect not ends_at(start, "{x} {y} {chord + half_turn}.0000000000000000000001").make_an_arc()
}

test "other ends don't make an arc" {
  expect not ends_at("0 0 0", "100 1e-300 0").make_an_arc()
  expect not ends_at("0 0 0", "-100 0 0").make_an_arc()
}

test "ends coincide only if their positions are equal" {
  expect ends_at("1.50 2 0", "1.5 2 90").coincide()
  expect not ends_at("0 0 0", "0 1e-400 0").coincide()
}
