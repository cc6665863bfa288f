import sim
import tasks
import ./fraction { ratio, whole }

fn zero_to_one() -> Interval { interval.between(whole(0), whole(1), 4) }

test "a comparison is only answered if all of the estimate agrees" {
  expect of(zero_to_one()).is_above(ratio(-1, 100))
  expect not of(zero_to_one()).is_above(whole(1))
  expect of(zero_to_one()).is_above(each(whole(0), ratio(99, 100))) fails Imprecise {}
}

test "an exact value settles a comparison with itself" {
  third = of(zero_to_one(), ratio(1, 3))
  expect not third.is_above(ratio(2, 6))
  expect third.is_above(ratio(333, 1000))
}

test "an exact value that's outside its interval is never used" {
  wrong = each(ratio(-1, 100), ratio(101, 100))
  sim.allow_panics(1)
  expect tasks.isolated(() => of(zero_to_one(), wrong)) fails tasks.StopReport { .. }
}

// Returns an estimate that reaches this many sevenths to each side of x.
fn around(x: Fraction, margins: (u8, u8)) -> Estimate {
  between(x.minus(ratio(margins.0, 7)), x.plus(ratio(margins.1, 7)))
}

fn Estimate.has(self, x: Fraction) -> Bool { not @low.is_above(x) and not x.is_above(@high) }

test "a number's size, and the larger of two, stay within their estimates" (
  a: i8,
  b: i8,
  a_margins: (u8, u8),
  b_margins: (u8, u8),
) {
  (x, y) = (ratio(a, 3), ratio(b, 5))
  expect around(x, a_margins).abs().has(x.abs())
  expect around(x, a_margins).larger(around(y, b_margins)).has(fraction.larger(x, y))
}
