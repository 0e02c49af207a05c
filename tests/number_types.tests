// Two number types that bring mistakes to light sooner than money would.

import codec
import sha256
import calckeys/arithmetic { Arithmetic }

// With so few numbers, errors are common.
pub type Small = Int where -120 <= it <= 120
pub data SmallNumbers {}

pub SmallNumbers is Arithmetic {
  Number = Small

  fn zero(self) -> Small { 0 }
  fn hundred(self) -> Small { 100 }
  fn parse(self, digits: Str) -> Small? { Small.of(try digits.to_int()) }
  fn format(self, number: Small) -> Text { "{number}" }
  fn add(self, a: Small, b: Small) -> Small { Small.of(a + b) else fail :overflow }
  fn subtract(self, a: Small, b: Small) -> Small { Small.of(a - b) else fail :overflow }
  fn multiply(self, a: Small, b: Small) -> Small { Small.of(a * b) else fail :overflow }

  fn divide(self, a: Small, b: Small) -> Small {
    if b == 0 { fail :division_by_zero }
    if a % b != 0 { fail :other("Not a whole number") }
    a / b
  }
}

// A long formula is replaced by its hash, since each "+ 5%" doubles its size.
pub fn formula(left: Str, symbol: Str, right: Str) -> Text {
  text = "({left} {symbol} {right})"
  if text.size <= 200 { text } else { codec.hex(sha256.sha256(text)) }
}

// A "number" here is the text of a formula, so two answers only match if they did the same
// operations with the same grouping.
pub data Formulas {}

pub Formulas is Arithmetic {
  Number = Text

  fn zero(self) -> Text { "0" }
  fn hundred(self) -> Text { "100" }
  fn parse(self, digits: Str) -> Text? { digits }
  fn format(self, number: Text) -> Text { number }
  fn add(self, a: Text, b: Text) -> Text { formula(a, "+", b) }
  fn subtract(self, a: Text, b: Text) -> Text { formula(a, "−", b) }
  fn multiply(self, a: Text, b: Text) -> Text { formula(a, "×", b) }
  fn divide(self, a: Text, b: Text) -> Text { formula(a, "÷", b) }
}
