// What it means for a ramp to answer a request, and for a refusal to be deserved.
part of ramp

// Says all that's claimed of a ramp that's given to the designer.
pub spec fn Ramp.answers(self, request: Request) -> Bool {
  opaque

  @curve.facts.ends == request.ends
    and refusal.keeps_rules(@curve, request.ends.end, request.limits)
    and (every offset in request.offsets { refusal.never_folds(@curve, offset.exact) })
    and @is_staked_for(request)
}

// Says that the length and the table are the curve's, at the stations and offsets that were asked
// for.
pub spec fn Ramp.is_staked_for(self, request: Request) -> Bool {
  opaque

  places = -@length.exponent
  are_places_for(places, request.limits.tolerance)
    and is_length_of(@length, @curve)
    and stations.span(@stations, @curve, request.start_station(), places)
    and stations.are_spaced(@stations, @curve, request.start_station(), request.spacing, places)
    and is_table(@rows, @curve, @stations, request.row_offsets(), places)
    and @joins(@curve.facts.ends, request.row_offsets(), request.limits.tolerance)
    and @shows_stations == (request.station is not none or request.spacing is :round(_, _))
    and @shows_offsets == (request.offsets.size > 0)
}

pub spec fn is_length_of(length: Rounded, curve: Clothoid) -> Bool {
  every shape: Shape {
    if curve.may_be(shape) { length.is_rounding_of(shape.distance(rational.of(1))) }
  }
}

// Says that the centerline's first and last rows, if it has any, are the designer's two ends, and
// that the last is within the tolerance.
pub spec fn Ramp.joins(self, given: Ends, offsets: [Fraction], tolerance: Fraction) -> Bool {
  last_heading = given.start.heading.value().plus(@curve.facts.turn.value())
  @rows.size >= 2 * offsets.size
    and ends.is_same_direction(last_heading, given.end.heading.value())
    and every i, offset in offsets {
      if offset.value().top == 0 {
        last = @rows[@rows.size - offsets.size + i]
        @rows[i].shows(given.start.point(), given.start.heading.value())
          and last.shows(given.end.point(), last_heading)
          and last.point().is_near(given.end.point(), tolerance.value())
      }
    }
}

// Says that the finest curve was fitted to the designer's ends, and is above the designer's limit.
spec fn fitted_too_sharp(request: Request, named: Rounded, shows_excess: Bool) -> Bool {
  any judge(fits, _) failed _ {
    fits.finest().facts.ends == request.ends
      and refusal.is_too_sharp(fits.finest(), request.limits.max_curvature, named, shows_excess)
  }
}

// Says the same of the first offset that folds.
spec fn fitted_folds(request: Request, named: Text) -> Bool {
  any judge(fits, _) failed _ {
    fits.finest().facts.ends == request.ends
      and refusal.is_first_to_fold(fits.finest(), request.offsets, named)
  }
}

// Says the same of the first listed station that's outside it.
spec fn fitted_outside(request: Request, named: Text, start: Rounded, end: Rounded) -> Bool {
  places = -start.exponent
  any stake(fits, _) failed _ {
    fits.finest().facts.ends == request.ends
      and are_places_for(places, request.limits.tolerance)
      and stations.is_first_outside(
        fits.finest(),
        request.start_station(),
        request.spacing,
        places,
        named,
        start,
        end,
      )
  }
}
