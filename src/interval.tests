import ./fraction { ratio, whole }

// With so few bits, nearly every operation has to round.
const few_bits = 4

fn Interval.has(self, x: Fraction) -> Bool { not @low().is_above(x) and not x.is_above(@high()) }

// A number of sevenths, and an interval that reaches some way to each side of it.
data Sample { sevenths: i8, below: u8, above: u8 }

fn Sample.number(self) -> Fraction { ratio(@sevenths, 7) }

fn Sample.bounds(self) -> Interval {
  between(@number().minus(ratio(@below, 9)), @number().plus(ratio(@above, 9)), few_bits)
}

test "each operation keeps the true answer between its bounds" (a: Sample, b: Sample) {
  (x, y) = (a.number(), b.number())
  expect a.bounds().has(x)
  expect a.bounds().has(a.bounds().middle())
  expect a.bounds().negated().has(x.negated())
  expect a.bounds().abs().has(x.abs())
  expect a.bounds().plus(b.bounds()).has(x.plus(y))
  expect a.bounds().minus(b.bounds()).has(x.minus(y))
  expect a.bounds().times(b.bounds()).has(x.times(y))
  expect a.bounds().scaled(y).has(x.times(y))
  if a.bounds().low().sign() > 0 {
    expect a.bounds().reciprocal().has(whole(1).over(x))
  } else {
    expect a.bounds().reciprocal() fails Imprecise {}
  }
}

test "an exact zero stays exact" (a: Sample) {
  expect zero(few_bits).times(a.bounds()) == zero(few_bits)
  expect a.bounds().scaled(whole(0)) == zero(few_bits)
}

test "rounding costs no more than a step" {
  third = around(ratio(1, 3), few_bits)
  expect third.low().equals(ratio(5, 16)) and third.high().equals(ratio(6, 16))
  expect third.times(third) == between(ratio(1, 16), ratio(3, 16), few_bits)
}

test "a comparison is only answered if the whole interval agrees" {
  one_to_two = between(whole(1), whole(2), few_bits)
  expect one_to_two.is_above(ratio(99, 100))
  expect not one_to_two.is_above(whole(2))
  expect one_to_two.is_above(each(whole(1), ratio(199, 100))) fails Imprecise {}
}

test "a negligible number is at most a step from zero" {
  expect negligible(few_bits).is_negligible()
  expect not around(ratio(each(-2, 2), 16), few_bits).is_negligible()
}
