import ./ends { Ends, Pose }
import ./fraction { Fraction }

pub fn number(text: Str) -> Fraction { fraction.parse(text) else panic("not a number") }

fn pose(text: Str) -> Pose {
  [x, y, heading] = text.words().list() else panic("expected X Y HEADING")
  Pose { x: number(x), y: number(y), heading: number(heading) }
}

// Each end is written as "X Y HEADING".
pub fn ends_at(start: Str, end: Str) -> Ends { Ends { start: pose(start), end: pose(end) } }
