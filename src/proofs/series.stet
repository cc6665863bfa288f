// Why the terms that a Tangent cuts off add up to so little.
part of series

spec fn third(bound: Rational) -> Rational { Rational { top: bound.top, bottom: 3 * bound.bottom } }

proof fn next_is_smaller(
  a: Rational,
  b: Rational,
  linear: Rational,
  doubled: Rational,
  n: Int,
  bound: Rational,
) {
  require a.is_within(bound), b.is_within(bound)
  require n > 0, not linear.abs().plus(doubled.abs()).times(rational.of(3)).exceeds(rational.of(n))

  spec (sum, share) = (a.times(linear).plus(b.times(doubled)), Rational { top: 1, bottom: n })
  claim sum.times(share).is_within(third(bound))
    and sum.negated().times(share).is_within(third(bound))

  spec rate = linear.abs().plus(doubled.abs())
  product_is_within(a, linear, bound, linear.abs())
  sum_is_within(
    a.times(linear),
    b.times(doubled),
    bound.times(linear.abs()),
    bound.times(doubled.abs()),
  )
  keep_order(
    sum.abs(),
    bound.times(linear.abs()).plus(bound.times(doubled.abs())),
    bound.times(rate),
  )
  shrinks(sum, bound, rate, n)
}

proof fn shrinks(sum: Rational, bound: Rational, rate: Rational, n: Int) {
  require n > 0, bound.top >= 0, sum.is_within(bound.times(rate))
  require not rate.times(rational.of(3)).exceeds(rational.of(n))

  spec share = Rational { top: 1, bottom: n }
  claim sum.times(share).is_within(third(bound))
    and sum.negated().times(share).is_within(third(bound))

  multiply_inequality(3 * rate.top, n * rate.bottom, bound.top * sum.bottom)
  cancel_factor(3 * sum.abs().top * bound.bottom, bound.top * sum.bottom * n, rate.bottom)
}

proof fn term_is_smaller(series: Series, n: Int, bound: Rational) {
  require series.shrinks_at(n),
    series.term(n - 1).is_within(bound),
    series.term(n - 2).is_within(bound)

  claim series.term(n).is_within(third(bound))

  spec (a, b) = (series.term(n - 1), series.term(n - 2))
  next_is_smaller(a.x, b.x, series.linear, series.doubled(), n, bound)
  next_is_smaller(a.y, b.y, series.linear, series.doubled(), n, bound)
}

proof fn step_is_within(
  rest: Rational,
  t: Rational,
  term: Rational,
  weight: Rational,
  rest_bound: Rational,
  term_bound: Rational,
) {
  require rest.is_within(rest_bound), term.is_within(term_bound)
  require t.is_within(rational.of(1)), weight.is_within(rational.of(1))

  claim rest.times(t).plus(term.times(weight)).is_within(rest_bound.plus(term_bound))

  product_is_within(rest, t, rest_bound, rational.of(1))
  sum_is_within(rest.times(t), term.times(weight), rest_bound, term_bound)
}

proof fn sum_takes_a_term(
  series: Series,
  t: Rational,
  weight: Weight,
  from: Int,
  rest_bound: Rational,
  term_bound: Rational,
) {
  require from >= 0, t.is_within(rational.of(1)), series.term(from).is_within(term_bound)
  require series.sum(t, weight, from + 1).is_within(rest_bound)

  claim series.sum(t, weight, from).is_within(rest_bound.plus(term_bound))

  spec (rest, term) = (series.sum(t, weight, from + 1), series.term(from))
  step_is_within(rest.x, t, term.x, weight.value(from), rest_bound, term_bound)
  step_is_within(rest.y, t, term.y, weight.value(from), rest_bound, term_bound)
}

proof fn widen(v: Vector, bound: Rational, wider: Rational) {
  require v.is_within(bound), not bound.exceeds(wider)

  claim v.is_within(wider)
}

// The next two terms are each within a third of the bound, and by induction so is the rest.
proof fn tail_is_small(series: Series, t: Rational, weight: Weight, from: Int, bound: Rational) {
  require series.shrinks_at(from), t.is_within(rational.of(1))
  require series.term(from - 1).is_within(bound), series.term(from - 2).is_within(bound)
  decreases max(series.count - from, 0)

  claim series.sum(t, weight, from).is_within(bound)

  prove bound.top >= 0

  if from < series.count {
    spec part = third(bound)
    prove series.shrinks_at(from + 1) and series.shrinks_at(from + 2)
    term_is_smaller(series, from, bound)
    widen(series.term(from), part, bound)

    // The second term shrinks too, so the rest starts from two terms that are within `part`.
    term_is_smaller(series, from + 1, bound)
    tail_is_small(series, t, weight, from + 2, part)
    sum_takes_a_term(series, t, weight, from + 1, part, part)
    sum_takes_a_term(series, t, weight, from, part.plus(part), part)
    widen(series.sum(t, weight, from), part.plus(part).plus(part), bound)
  }
}
