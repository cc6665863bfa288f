// What the designer asks for.
import ./ends { Ends }
import ./fraction { Fraction }
import ./numeral { Number }
import ./refusal { Limits }
import ./stations { Spacing }

// The station is the start's.
pub data Request {
  ends: Ends,
  limits: Limits,
  spacing: Spacing,
  station: Fraction? = none,
  offsets: List<Number> = [],
}

pub fn Request.start_station(self) -> Fraction {
  claim if @station is some(given) { result == given } else { result.value().top == 0 }

  @station else fraction.whole(0)
}

pub fn Request.shows_stations(self) -> Bool { @station is not none or @spacing is :round(_, _) }

// Returns the offsets that have a row at each station.
pub fn Request.row_offsets(self) -> List<Fraction> {
  claim if @offsets.size == 0 {
    result.size == 1 and result[0].value().top == 0
  } else {
    result.size == @offsets.size and every i, offset in @offsets { result[i] == offset.exact }
  }

  if @offsets.is_empty() { [fraction.whole(0)] } else { @offsets.map(offset => offset.exact) }
}
