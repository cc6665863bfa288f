import ./digits
import ./helpers { number }

fn own(low: Str, high: Str, offset: Str) -> Text {
  bounds = curvature(estimate.between(number(low), number(high)), number(offset))
  digits.to_six_digits(bounds).scientific()
}

test "the inside of a turn is sharper, and the outside is gentler" {
  expect own("0.01", "0.01", "-20") == "1.25000e-02"
  expect own("0.01", "0.01", "25") == "8.00000e-03"
  expect own("-0.01", "-0.01", "20") == "-1.25000e-02"
  expect own("-0.01", "-0.01", "-25") == "-8.00000e-03"
  expect own("0", "0", "1e399") == "0.00000e+00"
}

test "a radius of 512 is a tie, which needs an exact curvature" {
  expect own("0.002", "0.002", "12") == "1.95313e-03"
  expect own("0.0019999999999", "0.0020000000001", "12") fails Imprecise {}
}

test "bounds that reach a fold give no curvature" {
  expect own("0.009", each("0.01", "0.011"), "-100") fails Imprecise {}
}
