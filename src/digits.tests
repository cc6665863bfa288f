import printf
import ./helpers { number }
import ./interval

fn span(low: Str, high: Str) -> Estimate {
  estimate.of(interval.between(number(low), number(high), 512))
}

fn near(text: Str) -> Estimate { span(text, text) }

fn exactly(text: Str) -> Estimate {
  estimate.of(interval.around(number(text), 512), number(text))
}

test "decimal places" {
  expect to_places(near("-12.5"), 6).fixed() == "-12.500000"
  expect to_places(near("0.9999996"), 6).fixed() == "1.000000"
  expect to_places(near("0.0000014"), 6).fixed() == "0.000001"
  expect to_places(span("-4e-7", "4e-7"), 6).fixed() == "0.000000"
}

test "six significant digits" {
  expect to_six_digits(near("0")).scientific() == "0.00000e+00"
  expect to_six_digits(near("-0.00125")).scientific() == "-1.25000e-03"
  expect to_six_digits(near("1234567")).scientific() == "1.23457e+06"
  expect to_six_digits(near("1.234564e-100")).scientific() == "1.23456e-100"
}

test "six digits beside a power of ten" {
  expect to_six_digits(near("0.01")).scientific() == "1.00000e-02"
  expect to_six_digits(near("0.009999996")).scientific() == "1.00000e-02"
  expect to_six_digits(near("0.009999994")).scientific() == "9.99999e-03"
  expect to_six_digits(span("0.00999996", "0.01")) fails Imprecise {}
}

test "digits that the bounds don't settle aren't given" {
  expect to_places(span("0.00000049", "0.00000051"), 6) fails Imprecise {}
  expect to_six_digits(span("1.2345649", "1.2345651")) fails Imprecise {}
  expect to_six_digits(span(each("-1e-90", "0"), "1e-90")) fails Imprecise {}
}

test "a tie goes away from zero" {
  expect to_places(exactly("0.0000005"), 6).fixed() == "0.000001"
  expect to_places(exactly("-0.0000005"), 6).fixed() == "-0.000001"
  expect to_six_digits(exactly("0.001953125")).scientific() == "1.95313e-03"
  expect to_six_digits(exactly("-0.009999995")).scientific() == "-1.00000e-02"
}

test "an interval isn't taken for a tie, however narrow it is" {
  expect to_places(near(each("0.0000005", "-0.0000005")), 6) fails Imprecise {}
  expect to_six_digits(near(each("0.01234565", "-0.009999995"))) fails Imprecise {}
}

// A number of sevenths is never close to a tie, so a float rounds in the same way.
test "six digits agree with printf" (sevenths: i16, exponent: i8) {
  exact = fraction.ratio(sevenths, 7).times(fraction.power_of_ten(exponent))
  expect to_six_digits(estimate.of(interval.around(exact, 512))).scientific()
    == printf.format_double(exact.to_float(), 'e', 5)
}
