import ./ends { Ends, Pose }
import ./fraction { Fraction }
import ./interval { Interval }
import ./numeral { Number }
import ./refusal { Limits }
import ./request { Request }
import ./stations { Spacing }

pub fn number(text: Str) -> Fraction { fraction.parse(text) else panic("not a number") }

// The numbers are separated by commas.
pub fn numbers(text: Str) -> List<Number> {
  text.split(',').map(part => Number.read(part) else panic("not a number"))
}

fn pose(text: Str) -> Pose {
  [x, y, heading] = text.words().list() else panic("expected X Y HEADING")
  Pose { x: number(x), y: number(y), heading: number(heading) }
}

// Each end is written as "X Y HEADING".
pub fn ends_at(start: Str, end: Str) -> Ends { Ends { start: pose(start), end: pose(end) } }

pub fn limits_of(max_curvature: Str, tolerance: Str) -> Limits {
  Limits { max_curvature: number(max_curvature), tolerance: number(tolerance) }
}

// The default limit lets any ramp through.
pub fn request_for(
  start: Str,
  end: Str,
  tolerance: Str = "0.001",
  limit: Str = "1e399",
  spacing: Spacing = :even(3),
  offsets: Str = "",
) -> Request {
  Request {
    ends: ends_at(start, end),
    limits: limits_of(limit, tolerance),
    spacing,
    offsets: if offsets.is_empty() { [] } else { numbers(offsets) },
  }
}

pub fn encloses(outer: Interval, inner: Interval) -> Bool {
  not outer.low().is_above(inner.low()) and not inner.high().is_above(outer.high())
}
