// How many decimal places the table's numbers have.
import ./fraction { Fraction }
import ./rational

// A heading always has this many.
pub const usual_places = 6

// Says that there are six places, or else the fewest whose last is within the tolerance.
pub spec fn are_places_for(places: Int, tolerance: Fraction) -> Bool {
  places >= 6
    and not rational.decimal(1, -places).exceeds(tolerance.value())
    and (places == 6 or rational.decimal(1, 1 - places).exceeds(tolerance.value()))
}

// Returns how many decimal places a length or a position needs, so that rounding it can't take the
// table's last point outside the tolerance.
pub fn places_for(tolerance: Fraction) -> Size {
  claim are_places_for(result, tolerance)

  var places: Size = usual_places
  while fraction.power_of_ten(-places).is_above(tolerance) { places += 1 }
  places
}
