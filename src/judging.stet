// Holds a request's curve to the rules in refusal.stet, with as many bits as each verdict takes.
import ./fits { Fits }
import ./refusal { Refusal }
import ./request { Request }

// Refuses a curve that breaks a rule, or an offset line that folds.
pub fn judge(edit fits: Fits, request: Request) {
  claim if succeeds {
    refusal.check_curve(_, request.ends, request.limits) returned _
  }

  claim if succeeds {
    refusal.keeps_rules(fits.finest(), request.ends.end, request.limits)
  }

  claim if succeeds {
    every offset in request.offsets { refusal.never_folds(fits.finest(), offset.exact) }
  }

  claim if fails Refusal.too_sharp(named, shows_excess) {
    refusal.is_too_sharp(fits.finest(), request.limits.max_curvature, named, shows_excess)
  }

  claim if fails Refusal.folds(named) {
    refusal.is_first_to_fold(fits.finest(), request.offsets, named)
  }

  claim never fails Refusal.outside(_, _, _)

  fits.settle(curve => refusal.check_curve(curve, request.ends, request.limits))
  fits.settle(curve => refusal.check_offsets(curve, request.offsets))
}
