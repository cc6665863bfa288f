fn reads_as(text: Str, expected: Fraction) -> Bool {
  parse(text) is some(number) and number.equals(expected)
}

test "decimals are read exactly" {
  expect reads_as("0.1", ratio(1, 10))
  expect reads_as("-12.5", ratio(-25, 2))
  expect reads_as("+.5", ratio(1, 2))
  expect reads_as("7.", whole(7))
  expect reads_as("-0", whole(0))
  expect reads_as("2.5E+3", whole(2500))
  expect reads_as("25e-3", ratio(1, 40))
  expect reads_as("5400000.000000000001", whole(5_400_000).plus(power_of_ten(-12)))
}

test "anything else isn't a number" {
  text =
    each("", ".", "-", "e5", "1e", "1e1.5", "--1", "-+1", ".-5", "1.2.3", "1,5", " 1", "nan", "inf")
  expect parse(text) is none
}

test "a number has at most 400 digits on each side of its point" {
  expect reads_as("1e399", power_of_ten(399))
  expect reads_as("1e-400", power_of_ten(-400))
  expect parse(each("1e400", "1e-401", "0.1e-400", "1e9223372036854775807")) is none
}

test "any text is read or rejected" (text: Text) { _ = parse(text) }

test "arithmetic agrees with integers" (a: i16, b: i16) {
  x = ratio(a, 6)
  y = ratio(b, 4)
  expect x.plus(y).equals(ratio(2 * Int(a) + 3 * Int(b), 12))
  expect x.minus(y).equals(ratio(2 * Int(a) - 3 * Int(b), 12))
  expect x.times(y).equals(ratio(Int(a) * Int(b), 24))
  expect x.is_above(y) == (2 * Int(a) > 3 * Int(b))
  if b != 0 { expect x.over(y).times(y).equals(x) }
}
