// The round stations, which are the multiples of the interval.
part of stations

fn multiple(step: Fraction, times: Integer) -> Fraction {
  claim result.value() == nth(step, times.value())

  step.times(fraction.decimal(times, 0))
}

// Returns the first multiple of the step that's above x.
fn first_above(x: Fraction, step: Step) -> Integer {
  claim not nth(step, result.value() - 1).exceeds(x.value())
  claim nth(step, result.value()).exceeds(x.value())

  x.over(step).rounded(:floor).add_int(1)
}

// Returns the first multiple of the step to print as more than `shown`.
fn first_past(shown: Rounded, step: Step) -> Integer {
  require shown.exponent <= -6

  spec places = -shown.exponent
  claim every n: Count {
    (printed(nth(step, n.times), places) > shown.units.value()) == (n.times >= result.value())
  } by {
    multiples_print_in_order(step, n.times, result.value() - 1, places)
    multiples_print_in_order(step, result.value(), n.times, places)
  }

  next = first_above(shown.number(), step)
  next_shown = digits.nearest(multiple(step, next), shown.exponent)
  proof {
    digits.is_what_prints(shown, shown.value(), places)
    digits.is_what_prints(next_shown, nth(step, next.value()), places)
    digits.printing_keeps_order(nth(step, next.value() - 1), shown.value(), places)
    digits.printing_keeps_order(nth(step, next.value()), shown.value(), places)
    multiples_print_in_order(step, next.value(), next.value() + 1, places)
  }

  if next_shown.units.compare(shown.units) > 0 { next } else { next.add_int(1) }
}

fn last_short_of(shown: Rounded, step: Step) -> Integer {
  require shown.exponent <= -6

  spec places = -shown.exponent
  claim every n: Count {
    (printed(nth(step, n.times), places) < shown.units.value()) == (n.times <= result.value())
  } by {
    spec opposite = Count { times: -n.times }
    digits.sign_is_printed(nth(step, n.times), places)
    prove (printed(nth(step, opposite.times), places) > -shown.units.value())
      == (opposite.times >= -result.value())
  }

  first_past(shown.negated(), step).neg()
}
