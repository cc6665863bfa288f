// A number from the command line, which a message can quote as it was typed.
import ./fraction { Fraction, max_digits }

pub type Number { pub readonly as_typed: Text, pub readonly exact: Fraction }
  claim fraction.parse(@as_typed) == @exact

pub Number is Shown, FromText {
  misfit = "has to be a number such as -12.5 or 1e-6, with at most {max_digits} digits on each side of its point"

  fn text(self) -> Text { @as_typed }

  fn read(text: Str) -> Number? {
    claim if result is some(number) {
      number.as_typed == text
    } else {
      fraction.parse(text) is none
    }

    Number { as_typed: text, exact: try fraction.parse(text) }
  }
}

// Numbers with commas between them.
pub type Numbers { pub readonly items: List<Number> }

pub Numbers is Shown, FromText {
  misfit = "has to be numbers with commas between them, such as -3.6,0,3.6, and at most {max_digits} digits on each side of each point"

  fn text(self) -> Text { @items.map(number => number.as_typed).join(",") }

  fn read(text: Str) -> Numbers? {
    claim if result is some(numbers) {
      numbers.items.size == text.parts(',').size
        and every i, number in numbers.items { number.as_typed == text.parts(',')[i] }
    }

    var items = List<Number>()
    for part in text.split(',') { items.push(try Number.read(part)) }
    Numbers { items }
  }
}

pub fn Numbers.all_differ(self) -> Bool {
  @items.all(a => @items.count(b => a.exact.equals(b.exact)) == 1)
}
