// The round stations, which are the multiples of the interval.
part of stations

// Returns the two ends, and the multiples that print between them. So the ends' digits settle which
// those are, and they're counted before any is worked out.
fn round_stations(
  first: Station,
  last: Station,
  start: Fraction,
  step: Step,
  max_count: Size,
  places: Size,
) -> List<Station> {
  proved require places >= 6, first.shown.exponent == -places, last.shown.exponent == -places

  claim if succeeds {
    result[0] == first
      and result[result.size - 1] == last
      and any from: Count { are_multiples_from(result, from, start, step, places) }
  }

  claim if fails Refusal(refused) { refused is :too_many_rows }

  lowest = first_past(first.shown, step)
  highest = last_short_of(last.shown, step)
  count = max(highest.sub(lowest).add_int(1).to_int() else fail Refusal.too_many_rows, 0)
  if count > max_count - 2 { fail Refusal.too_many_rows }

  between = List.filled_by(count, i => at_station(start, multiple(step, lowest.add_int(i)), places))
  stations = [first] + between + [last]
  spec from = Count { times: lowest.value() }
  prove every i in 1..count + 1 {
    stations[i].is_at(nth(step, from.times + i - 1), start, places)
  }

  stations
}

fn multiple(step: Fraction, times: Integer) -> Fraction {
  claim result.value() == nth(step, times.value())

  step.times(fraction.decimal(times, 0))
}

// Returns the first multiple of the step that's above x.
fn first_above(x: Fraction, step: Step) -> Integer {
  claim not nth(step, result.value() - 1).exceeds(x.value())
  claim nth(step, result.value()).exceeds(x.value())

  x.over(step).rounded(:floor).add_int(1)
}

// Returns the first multiple of the step to print as more than `shown`.
fn first_past(shown: Rounded, step: Step) -> Integer {
  require shown.exponent <= -6

  spec places = -shown.exponent
  claim every n: Count {
    (printed(nth(step, n.times), places) > shown.units.value()) == (n.times >= result.value())
  } by {
    multiples_print_in_order(step, n.times, result.value() - 1, places)
    multiples_print_in_order(step, result.value(), n.times, places)
  }

  next = first_above(shown.number(), step)
  next_shown = digits.nearest(multiple(step, next), shown.exponent)
  proof {
    digits.is_what_prints(shown, shown.value(), places)
    digits.is_what_prints(next_shown, nth(step, next.value()), places)
    digits.printing_keeps_order(nth(step, next.value() - 1), shown.value(), places)
    digits.printing_keeps_order(nth(step, next.value()), shown.value(), places)
    multiples_print_in_order(step, next.value(), next.value() + 1, places)
  }

  if next_shown.units.compare(shown.units) > 0 { next } else { next.add_int(1) }
}

fn last_short_of(shown: Rounded, step: Step) -> Integer {
  require shown.exponent <= -6

  spec places = -shown.exponent
  claim every n: Count {
    (printed(nth(step, n.times), places) < shown.units.value()) == (n.times <= result.value())
  } by {
    spec opposite = Count { times: -n.times }
    digits.sign_is_printed(nth(step, n.times), places)
    prove (printed(nth(step, opposite.times), places) > -shown.units.value())
      == (opposite.times >= -result.value())
  }

  first_past(shown.negated(), step).neg()
}
