// What a written number means, for claims only. Reading and writing are both judged by this.
part proofs/spelling

import ./rational { Rational }

// The parts of a number such as -12.5e-3.
pub spec data Spelling {
  sign: List<u8>,
  whole: List<u8>,
  has_point: Bool,
  fraction: List<u8>,
  exponent: List<u8>?,
}

pub spec fn are_digits(text: [u8]) -> Bool {
  every c in text { '0' <= c <= '9' }
}

pub spec fn Spelling.is_valid(self) -> Bool {
  (@sign == "" or @sign == "+" or @sign == "-")
    and are_digits(@whole)
    and are_digits(@fraction)
    and @whole.size + @fraction.size > 0
    and (@has_point or @fraction.size == 0)
    and parsed_int(@exponent else "0") is not none
}

pub spec fn Spelling.unsigned(self) -> [u8] {
  if @has_point { @whole + "." + @fraction } else { @whole }
}

pub spec fn Spelling.text(self) -> [u8] {
  if @exponent is some(exponent) {
    @sign + @unsigned() + "e" + exponent
  } else {
    @sign + @unsigned()
  }
}

// Returns the power of ten that the part before the exponent is multiplied by.
pub spec fn Spelling.scale(self) -> Int { parsed_int(@exponent else "0") else 0 }

pub spec fn Spelling.units(self) -> Int {
  magnitude = value_of_digits(@whole + @fraction, 10)
  if @sign == "-" { -magnitude } else { magnitude }
}

pub spec fn Spelling.value(self) -> Rational {
  rational.decimal(@units(), @scale() - @fraction.size)
}

pub spec fn Spelling.is_of(self, text: [u8]) -> Bool { @is_valid() and text == @text() }

// No text can be taken for two different numbers.
pub proof fn has_one_meaning(a: Spelling, b: Spelling) {
  require a.is_valid(), b.is_of(a.text())

  claim a.value() == b.value()

  finds_parts(a)
  finds_parts(b)
}

// Says that this is `text`, and spells x with this many places. Only a negative number has a sign.
pub spec fn Spelling.shows(self, text: [u8], x: Rational, places: Int) -> Bool {
  @is_of(text)
    and @value() == x
    and @sign == (if x.top < 0 { "-" } else { "" })
    and @whole.size > 0
    and @fraction.size == places
}

// Says that the text is x, written as in -12.500000.
pub spec fn is_fixed(text: [u8], x: Rational, places: Int) -> Bool {
  any spelled: Spelling { spelled.shows(text, x, places) and spelled.exponent is none }
}

// Says that the text is x, written as in -1.25000e-03.
pub spec fn is_scientific(text: [u8], x: Rational) -> Bool {
  any spelled: Spelling {
    spelled.shows(text, x, 5) and spelled.whole.size == 1 and spelled.exponent is not none
  }
}
