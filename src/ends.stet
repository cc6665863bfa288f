// A ramp's two ends, and what can be worked out about them before there's a curve.
import big { Integer }
import ./fraction { Fraction, ratio, whole }
import ./rational { Rational, Vector }

// The heading is in degrees, counterclockwise from the x axis.
pub data Pose { x: Fraction, y: Fraction, heading: Fraction }

pub spec fn Pose.point(self) -> Vector { Vector { x: @x.value(), y: @y.value() } }

pub data Ends { start: Pose, end: Pose }

pub spec data Turns { count: Int }

pub spec fn is_same_direction(a: Rational, b: Rational) -> Bool {
  any turns: Turns { differ_by(a, b, turns) }
}

pub spec fn differ_by(a: Rational, b: Rational, turns: Turns) -> Bool {
  a.equals(b.plus(rational.of(360 * turns.count)))
}

fn whole_turns(degrees: Fraction) -> Integer { degrees.over(whole(360)).rounded(:half_down) }

// Returns the same direction as an angle from -180 to 180 degrees.
pub fn wrapped(degrees: Fraction) -> Fraction {
  claim result.value() == degrees.value().minus(rational.of(360 * whole_turns(degrees).value()))

  degrees.minus(fraction.decimal(whole_turns(degrees).mul_int(360), 0))
}

// Returns the straight line from the start to the end.
pub fn Ends.chord(self) -> (Fraction, Fraction) { (@end.x.minus(@start.x), @end.y.minus(@start.y)) }

pub fn Ends.chord_squared(self) -> Fraction {
  (x, y) = @chord()
  x.squared().plus(y.squared())
}

pub fn Ends.coincide(self) -> Bool { @chord_squared().sign() == 0 }

// Returns the chord, scaled so that its larger coordinate is 1 or -1. The ends mustn't coincide.
pub fn Ends.aim(self) -> (Fraction, Fraction) {
  (x, y) = @chord()
  scale = fraction.larger(x.abs(), y.abs())
  (x.over(scale), y.over(scale))
}

// Returns roughly how far left of the chord a heading points, from -180 to 180 degrees.
fn Ends.angle_from_chord(self, heading: Fraction) -> F64 {
  (x, y) = @aim()
  angle = wrapped(heading).to_float() - y.to_float().atan2(x.to_float()).to_degrees()
  angle - 360.0 * (angle / 360.0).round()
}

fn nearest_whole(x: F64) -> Fraction {
  claim result.value().bottom == 1

  whole(x.round().to_int() else panic("an angle is finite"))
}

// Returns exactly how many degrees the ramp turns to the left, from one end to the other.
//
// The headings only give that up to whole turns. But a curve that doesn't loop never points
// straight back along its chord, so it's the difference between the two angles from the chord.
// Floats only choose the number of whole turns. They could be wrong about an end that points almost
// straight back, and then the curve loops either way.
pub fn Ends.turn(self) -> Fraction {
  claim is_same_direction(@start.heading.value().plus(result.value()), @end.heading.value())

  shortest = wrapped(@end.heading.minus(@start.heading))
  rough = @angle_from_chord(@end.heading) - @angle_from_chord(@start.heading)
  turns = nearest_whole((rough - shortest.to_float()) / 360.0)
  proof whole_turns_cancel(
    @start.heading.value(),
    @end.heading.value(),
    whole_turns(@end.heading.minus(@start.heading)).value(),
    turns.value().top,
  )
  shortest.plus(turns.times(whole(360)))
}

proof fn whole_turns_cancel(start: Rational, end: Rational, removed: Int, added: Int) {
  spec turn = end.minus(start).minus(rational.of(360 * removed)).plus(rational.of(360 * added))
  claim is_same_direction(start.plus(turn), end)

  prove differ_by(start.plus(turn), end, Turns { count: added - removed })
}

// Returns the bend (see Clothoid) that would be right if each angle's sine were the angle itself,
// to the nearest degree.
pub fn Ends.guess_bend(self) -> Fraction {
  nearest_whole(3.0 * (@angle_from_chord(@start.heading) + @angle_from_chord(@end.heading)))
}

// The aim of a chord at -180, -135 and so on, up to 180 degrees.
const compass = [(-1, 0), (-1, -1), (0, -1), (1, -1), (1, 0), (1, 1), (0, 1), (-1, 1), (-1, 0)]

// Returns true if the curve is exactly a circular arc or a straight line, which it is if the chord
// points halfway between the two headings. A chord between decimal points can only have a decimal
// number of degrees if that's a multiple of 45 (Niven's theorem), so no other needs to be tried.
pub fn Ends.make_an_arc(self) -> Bool {
  halfway = wrapped(@start.heading.plus(@turn().times(ratio(1, 2))))
  (x, y) = @aim()
  for index, (compass_x, compass_y) in compass {
    is_along_chord = x.equals(whole(compass_x)) and y.equals(whole(compass_y))
    if is_along_chord and halfway.equals(whole(45 * index - 180)) { return true }
  }

  false
}
