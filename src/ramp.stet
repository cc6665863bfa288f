// Fits a ramp, judges it and works out its table, with as many bits as it takes to be sure of each
// verdict and each digit.
part specs/ramp, proofs/ramp

import ./clothoid { Clothoid }
import ./digits { Rounded }
import ./ends { Ends }
import ./fits { Fits }
import ./fraction { Fraction }
import ./judging { judge }
import ./places { are_places_for, places_for }
import ./proofs/algebra { magnitude, product_is_within, sum_is_within }
import ./rational { Rational, Vector }
import ./refusal { Refusal }
import ./request { Request }
import ./row { Row, is_table, tabulate }
import ./shape { Shape }
import ./stations { Station }

pub data Ramp {
  length: Rounded,
  rows: List<Row>,
  shows_stations: Bool,
  shows_offsets: Bool,
  curve: ProofOnly<Clothoid>,
  stations: ProofOnly<List<Station>>,
}

pub fn design(request: Request) -> Ramp {
  claim if succeeds { result.answers(request) }
  claim if fails Refusal.too_sharp(named, shows_excess) {
    fitted_too_sharp(request, named, shows_excess)
  }

  claim if fails Refusal.folds(named) { fitted_folds(request, named) }
  claim if fails Refusal.outside(named, start, end) { fitted_outside(request, named, start, end) }

  // No table that's too long is begun.
  claim before tabulate(_, chosen, offsets, _) { chosen.size * offsets.size <= 100_000 }

  // Each row comes from a curve that has passed the checks, against the designer's ends and limits.
  claim never uses row.rows_at except [tabulate]
  claim before tabulate(checked, _, _, _) {
    refusal.check_curve(_, request.ends, request.limits) returned _
      and refusal.keeps_rules(checked.finest(), request.ends.end, request.limits)
  }

  refusal.check_ends(request.ends)
  var fits = Fits(request.ends)
  judge(edit fits, request)
  stake(edit fits, request)
}

// Works out the length and the table of a curve that has been judged.
fn stake(edit fits: Fits, request: Request) -> Ramp {
  claim if succeeds {
    result.curve == fits.finest() and result.is_staked_for(request)
  }

  claim if fails Refusal(refused) {
    refused is :outside(_, _, _) | :too_many_rows | :diverged | :undecided
  }

  claim if fails Refusal.outside(named, first, last) {
    are_places_for(-first.exponent, request.limits.tolerance)
      and stations.is_first_outside(
        fits.finest(),
        request.start_station(),
        request.spacing,
        -first.exponent,
        named,
        first,
        last,
      )
  }

  (start, offsets) = (request.start_station(), request.row_offsets())
  places = places_for(request.limits.tolerance)
  chosen = stations.choose(edit fits, start, request.spacing, offsets.size, places)
  length = length_of(edit fits, places)
  rows = tabulate(edit fits, chosen, offsets, places)

  accepted = Ramp {
    length,
    rows,
    shows_stations: request.shows_stations(),
    shows_offsets: not request.offsets.is_empty(),
    curve: proof_only(fits.finest()),
    stations: proof_only(chosen),
  }

  proof table_joins_ends(accepted, start, offsets, request.limits.tolerance)
  accepted
}

fn length_of(edit fits: Fits, places: Size) -> Rounded {
  claim if succeeds {
    result.exponent == -places and is_length_of(result, fits.finest())
  }

  claim if fails Refusal(refused) { refused is :diverged | :undecided }

  fits.settle(curve => digits.to_places(curve.distance(:share(fraction.whole(1))), places))
}
