// Two number types that bring mistakes to light sooner than money would.

import codec
import sha256
import calckeys/arithmetic { Arithmetic }

// With so few numbers, errors are common. Money is a multiple of seven, and 120 is too large for
// it.
pub type Small = Int where -120 <= it <= 120
pub data SmallNumbers { has_money: Bool = false }

pub SmallNumbers is Arithmetic {
  Number = Small

  fn zero(self) -> Small { 0 }
  fn hundred(self) -> Small { 100 }
  fn parse(self, digits: Str) -> Small? { Small.of(try digits.to_int()) }
  fn format(self, number: Small) -> Text { "{number}" }
  fn add(self, a: Small, b: Small) -> Small { Small.of(a + b) else fail :overflow }
  fn subtract(self, a: Small, b: Small) -> Small { Small.of(a - b) else fail :overflow }
  fn multiply(self, a: Small, b: Small) -> Small { Small.of(a * b) else fail :overflow }

  fn divide(self, a: Small, b: Small) -> Small {
    if b == 0 { fail :division_by_zero }
    if a % b != 0 { fail :other("Not a whole number") }
    a / b
  }

  fn has_money_rounding(self) -> Bool { @has_money }

  fn round_to_money(self, number: Small) -> Small {
    Small.of(number.sign() * number.abs().round_up(7)) else fail :overflow
  }
}

// A long formula is replaced by its hash, since each "+ 5%" doubles its size.
pub fn formula(left: Str, symbol: Str, right: Str) -> Text {
  text = "({left} {symbol} {right})"
  if text.size <= 200 { text } else { codec.hex(sha256.sha256(text)) }
}

// A "number" here is the text of a formula, so two answers only match if they did the same
// operations with the same grouping. Square brackets show what was rounded to money.
pub data Formulas { has_money: Bool = false }

pub Formulas is Arithmetic {
  Number = Text

  fn zero(self) -> Text { "0" }
  fn hundred(self) -> Text { "100" }
  fn parse(self, digits: Str) -> Text? { digits }
  fn format(self, number: Text) -> Text { number }
  fn add(self, a: Text, b: Text) -> Text { formula(a, "+", b) }
  fn subtract(self, a: Text, b: Text) -> Text { formula(a, "−", b) }
  fn multiply(self, a: Text, b: Text) -> Text { formula(a, "×", b) }
  fn divide(self, a: Text, b: Text) -> Text { formula(a, "÷", b) }
  fn has_money_rounding(self) -> Bool { @has_money }

  fn round_to_money(self, number: Text) -> Text {
    if number.starts_with("[") { number } else { "[{number}]" }
  }
}
