// Exact fractions. The designer's numbers are kept in this form, because rounding a survey
// coordinate to a float can change every digit of a nearly straight ramp's curvature.
import big { Integer }
import ./rational { Rational }
import ./spelling { Spelling }

// How many digits a number may have on each side of its point, when it's written out in full. This
// covers any float, and keeps an exponent such as 1e999999999 from using up the memory. The claim
// on `parse`, the tests and NOTES.md spell it out, so change them too.
pub const max_digits = 400

// Fractions aren't reduced, so compare them with `equals` and not with `==`.
pub data Fraction { numerator: Integer, denominator: Integer }
  where not denominator.negative and not denominator.is_zero()

// The number that this stands for, in claims.
pub spec fn Fraction.value(self) -> Rational {
  Rational { top: @numerator.value(), bottom: @denominator.value() }
}

pub fn whole(n: Int) -> Fraction {
  claim result.value() == rational.of(n)

  ratio(n, 1)
}

pub fn ratio(numerator: Int, denominator: Int) -> Fraction {
  require denominator > 0

  claim result.value() == Rational { top: numerator, bottom: denominator }

  Fraction { numerator: Integer.from_int(numerator), denominator: Integer.from_int(denominator) }
}

// Returns units * 10^exponent.
pub fn decimal(units: Integer, exponent: Int) -> Fraction {
  claim result.value() == rational.decimal(units.value(), exponent)

  ten = Integer.from_int(10)
  Fraction {
    numerator: units.mul(ten.pow(max(exponent, 0))),
    denominator: ten.pow(max(-exponent, 0)),
  }
}

pub fn power_of_ten(exponent: Int) -> Fraction {
  claim result.value() == rational.decimal(1, exponent)

  decimal(Integer.from_int(1), exponent)
}

// Reads a number such as -12.5, .5 or 1e-6. Returns none for anything else, or if it has more than
// `max_digits` on one side of its point.
pub fn parse(text: Str) -> Fraction? {
  // A number is read as exactly what it spells, and is only rejected if it's too long.
  claim every spelled: Spelling {
    if spelled.is_of(text.lower_ascii()) {
      if spelled.whole.size + spelled.scale() <= 400
          and spelled.fraction.size - spelled.scale() <= 400 {
        result is some(number) and number.value() == spelled.value()
      } else {
        result is none
      }
    }
  } by {
    spelling.finds_parts(spelled)
  }

  // Nothing else is read as a number.
  claim if result is not none {
    any spelled: Spelling { spelled.is_of(text.lower_ascii()) }
  }

  lowered = text.lower_ascii()
  (signed, exponent_text) = lowered.cut('e')
  exponent = Int(try i32.of(try (exponent_text else "0").to_int()))

  unsigned = signed.strip_prefix("-") else signed.trim_prefix("+")
  (before_point, rest) = unsigned.cut('.')
  after_point = rest else ""
  if before_point.size + exponent > max_digits or after_point.size - exponent > max_digits {
    return none
  }

  magnitude = try big.Nat.parse_decimal(before_point + after_point)
  prove Spelling {
    sign: signed.bytes[..signed.size - unsigned.size],
    whole: before_point,
    has_point: rest is not none,
    fraction: after_point,
    exponent: if exponent_text is some(written) { written.bytes } else { none },
  }.is_of(lowered)

  units = Integer.from_sign_and_magnitude(signed.starts_with("-"), magnitude)
  decimal(units, exponent - after_point.size)
}

pub fn Fraction.sign(self) -> Int { @numerator.sign() }

pub fn Fraction.negated(self) -> Fraction { Fraction { ..self, numerator: @numerator.neg() } }

pub fn Fraction.abs(self) -> Fraction {
  claim result.value() == @value().abs()

  Fraction { ..self, numerator: @numerator.abs() }
}

pub fn Fraction.plus(self, other: Fraction) -> Fraction {
  claim result.value() == @value().plus(other.value())

  Fraction {
    numerator: @numerator.mul(other.denominator).add(other.numerator.mul(@denominator)),
    denominator: @denominator.mul(other.denominator),
  }
}

pub fn Fraction.minus(self, other: Fraction) -> Fraction {
  claim result.value() == @value().minus(other.value())

  @plus(other.negated())
}

pub fn Fraction.times(self, other: Fraction) -> Fraction {
  claim result.value() == @value().times(other.value())

  Fraction {
    numerator: @numerator.mul(other.numerator),
    denominator: @denominator.mul(other.denominator),
  }
}

pub fn Fraction.squared(self) -> Fraction {
  claim result.value() == @value().squared()

  @times(self)
}

pub fn Fraction.over(self, divisor: Fraction) -> Fraction {
  require divisor.sign() != 0

  claim if divisor.value().top > 0 {
    result.value() == @value().times(divisor.value().reciprocal())
  }

  Fraction {
    numerator: @numerator.mul(divisor.denominator).mul_int(divisor.sign()),
    denominator: @denominator.mul(divisor.numerator.abs()),
  }
}

pub fn Fraction.is_above(self, other: Fraction) -> Bool {
  claim result == @value().exceeds(other.value())

  @numerator.mul(other.denominator).compare(other.numerator.mul(@denominator)) > 0
}

pub fn Fraction.equals(self, other: Fraction) -> Bool {
  claim result == @value().equals(other.value())

  @minus(other).sign() == 0
}

pub fn larger(a: Fraction, b: Fraction) -> Fraction {
  claim result.value() == a.value().larger(b.value())

  if a.is_above(b) { a } else { b }
}

pub fn Fraction.rounded(self, rounding: Round) -> Integer {
  @numerator.div_rounded(@denominator, rounding) else panic("a denominator is never zero")
}

pub fn Fraction.to_float(self) -> F64 {
  @numerator.divide_to_float(@denominator) else panic("only small numbers are made into floats")
}
