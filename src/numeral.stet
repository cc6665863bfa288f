// A number from the command line, which a message can quote as it was typed.
import ./fraction { Fraction }

pub type Number { pub readonly as_typed: Text, pub readonly exact: Fraction }
  claim fraction.parse(@as_typed) == @exact

pub Number is Shown, FromText {
  misfit =
    "has to be a number such as -12.5 or 1e-6, with at most 400 digits on each side of its point"

  fn text(self) -> Text { @as_typed }

  fn read(text: Str) -> Number? {
    claim if result is some(number) {
      number.as_typed == text
    } else {
      fraction.parse(text) is none
    }

    Number { as_typed: text, exact: try fraction.parse(text) }
  }
}
