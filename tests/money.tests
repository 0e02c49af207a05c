// Money rounding, for weights and rates with more places than the money.

import calckeys { Key, Order }
import calckeys/arithmetic { Arithmetic }
import calckeys/fixed_point { FixedPoint }
import ./helpers { Fine, cents, keyed, largest_fine, money_with, paper, press_all, shown }
import ./number_types { SmallNumbers }
import ./pocket { pressed }
import ./sessions { Session }

// What's shown in both orders of evaluation.
fn charged(keys: Str, rounding: Round = :half_up) -> Text {
  money = money_with(2, rounding)
  display = keyed(money, keys, :immediate).display()
  expect keyed(money, keys, :precedence).display() == display
  display
}

test "a weight keeps its digits, and the answer is money" {
  expect charged("1.459 × 40 =") == "58.36"
  expect paper(keyed(cents, "1.459 × 40 =", each(Order.all))) == "1.459 | × 40.00 | = 58.36"
}

test "nothing is rounded to money in a run of × and ÷" {
  expect charged("1.459 × 3 × 40 =") == "175.08"
  expect charged("100 ÷ 12 ×") == "8.333333"
  expect keyed(cents, "100 ÷ 12 ×", each(Order.all)).total() == 8.33
  expect charged("100 ÷ 12 × 7 =") == "58.33"
}

test "what comes after an answer goes on from the rounded amount" {
  expect charged("100 ÷ 12 {each("=", "M+", "M-", "× 9 C =")} × 7 =") == "58.31"
}

test "a number alone is shown as it's typed, and rounded as an answer" {
  expect charged("1.459") == "1.459" and charged("1.5") == "1.5" and charged("1.4590") == "1.4590"
  expect keyed(cents, "1.459", each(Order.all)).total() == 1.46
  expect charged("1.459 =") == "1.46"
  expect charged("1.005 ± =") == "-1.01" and charged("0.004 ± =") == "0.00"
}

test "the total is rounded when it leaves out an operator" {
  expect keyed(cents, each("1.459 × 9 C", "1.459 × ("), each(Order.all)).total() == 1.46
}

test "memory holds only money" {
  order = each(Order.all)
  expect keyed(cents, "2.99 × 1.245 M+ 5.49 × 0.815 M+", order).memory() == 8.19
  expect paper(keyed(cents, "2.99 × 1.245 M+ 5.49 × 0.815 M+ NEW", order)) == "M 8.19"
  expect keyed(cents, "1.459 M-", order).memory() == -1.46
}

test "a percentage of an answer is rounded by the next equals, which has nothing else to do" {
  expect charged("1.459 M+ %") == "0.0146"
  expect keyed(cents, "1.459 M+ %", each(Order.all)).total() == 0.01
  expect charged(each("1.459 M+ % =", "1.459 = % MC =", "1.459 M+ % ± ± =")) == "0.01"
}

test "an equals that only rounds stays on the tape for a correction, but a second leaves no mark" {
  var calculator = keyed(cents, "100 M+ % = =", each(Order.all))
  calculator.correct(0, :number(1.459))
  expect paper(calculator) == "1.459 | M+ 1.46 | % 0.0146 | = 0.01"
  expect paper(keyed(cents, "= 5 M+ = MC =", :precedence)) == "5.00 | M+ 5.00 | MC"
}

test "an answer that's too large once it's rounded is an error, which can be taken back" {
  var calculator = keyed(cents, "5 M+", each(Order.all))
  calculator.enter(largest_fine)
  expect calculator.total() fails :overflow
  press_all(edit calculator, each("M+", "M-", "="))
  expect calculator.display() == "Number too large" and calculator.memory() == 5
  calculator.press(:backspace)
  expect calculator.value() == largest_fine
}

test "a repeated × or ÷ keeps all the digits of both sides" {
  expect charged("1000 × 1.08875 = 19.99 =") == "21.76"
  expect paper(keyed(cents, "1000 × 1.08875 = 19.99 =", each(Order.all)))
    .ends_with("| × 1.08875 = 21.76")
  expect charged("1000 × 1.08875 = 19.99 = =") == "23.69"
  expect charged("2 × 40 = 1.459 =") == "58.36" and charged("1 ÷ 0.125 = =") == "64.00"
}

test "+ and − round each side, and show the amount so far" {
  expect charged("2.99 × 1.245 {each("+", "-")}") == "3.72"
  expect charged("1.004 + 1.004 + 1.004 +") == "3.00"
  expect charged("2 - 0.005 =") == "1.99" and charged("1.005 - 3 =") == "-1.99"
  expect keyed(cents, "2.99 × 1.245 + 5.49 × 0.815 =", :precedence).display() == "8.19"
  expect keyed(cents, "1.459 + 0.256 × 40 =", :immediate).display() == "68.80"
}

test "a parenthesis is one item, and nothing in it is rounded" {
  calculator = keyed(cents, "(2.99 × 1.245) + (5.49 × 0.815) =", each(Order.all))
  expect paper(calculator)
    == "( | 2.99 | × 1.245 | ) 3.72255 | + ( | 5.49 | × 0.815 | ) 4.47435 | = 8.19"
  expect keyed(cents, "(2.99 × 1.245 + 5.49 × 0.815) =", :precedence).display() == "8.20"
  expect charged("(1.459 + 0.256) × 40 =") == "68.60"
  expect charged("(1.459 + 0.256 +") == "1.715"
  expect charged("1.004 + (1.004 + 1.004 =") == "3.01"
}

test "a rounding goes when the key that caused it does" {
  expect charged("1.459 +") == "1.46"
  expect charged(each("1.459 + × 40 =", "1.459 + 9 C × 40 =", "1.459 + ( ⌫ × 40 =")) == "58.36"

  var calculator = keyed(cents, "1.459 + 40 =", each(Order.all))
  expect calculator.display() == "41.46"
  calculator.correct(1, :operator(:multiply))
  expect calculator.display() == "58.36"
  calculator.correct(0, :number(1.4595))
  expect paper(calculator) == "1.4595 | × 40.00 | = 58.38"
}

test "an item that's too large once it's rounded is an error, until its + is replaced" {
  var calculator = keyed(cents, "", each(Order.all))
  calculator.enter(largest_fine)
  press_all(edit calculator, "-")
  expect calculator.display() == "Number too large"
  press_all(edit calculator, "× 0.5 =")
  expect calculator.display() == "4611686018427.39"
  expect calculator.correct(1, :operator(:subtract)) fails :causes(:overflow)
}

test "a repeated + or − rounds each side, and names the rounded operand" {
  order = each(Order.all)
  expect paper(keyed(cents, "2 - 0.005 = =", order)) == "2.00 | − 0.005 | = 1.99 | − 0.01 = 1.98"
  expect paper(keyed(cents, "(2 - 0.005) = =", order)).ends_with("| = 2.00 | − 0.01 = 1.99")
  expect charged("2 - 3 = 1.005 =") == "-1.99"
}

test "an operand that's too large once it's rounded only fails when it's repeated" {
  var calculator = keyed(cents, "(1 -", each(Order.all))
  calculator.enter(largest_fine)
  press_all(edit calculator, "= =")
  expect paper(calculator)
    .ends_with("| = -9223372036853.78 | − 9223372036854.775807 = Number too large")
}

test "a tax or a discount is rounded as % is pressed" {
  expect charged("1000 + 8.875 % =") == "1088.75"
  expect paper(keyed(cents, "19.99 + 8.875 % =", each(Order.all)))
    == "19.99 | + 8.875 | % 1.77 | = 21.76"
  expect charged(each("19.99 × 8.875 %", "19.99 + (8 + 0.875) %")) == "1.77"
  expect charged("10.10 - 5 % =") == "9.59"
  expect charged("1 ÷ 3 %") == "33.33"
  expect charged("19.99 × 8.875 % × 100 =") == "177.00"
  expect paper(keyed(cents, "1 × 8.875 % = 19.99 =", each(Order.all)))
    .ends_with("| × 8.875% = 1.77")
}

test "a percentage that's alone or in parentheses keeps its digits" {
  expect charged("7.5 %") == "0.075" and charged("7.5 % × 200 =") == "15.00"
  expect charged("(1 + 8.875 %) × 1000 =") == "1088.75"
  expect charged("(19.99 × 8.875 %") == "1.774113"
  expect charged("19.99 × 8.875 % %") == "0.0177"
}

test "a second percentage on a product is of the amount that's waiting for it" {
  calculator = keyed(cents, "200 + 19.99 × 8.875 % %", :precedence)
  expect calculator.display() == "3.54" and calculator.total() == 203.54
}

test "money may have no places" {
  expect paper(keyed(money_with(0), "498 × 0.355 + 8 % =", each(Order.all)))
    == "498 | × 0.355 | + 8 | % 14 | = 191"
}

test "money is rounded in the way that the app chose" {
  expect charged("0.25 × 0.5 =", rounding: :half_even) == "0.12"
  expect charged("0.27 × 0.5 =", rounding: :half_even) == "0.14"
  expect charged("19.99 × 1.459 =", rounding: :down) == "29.16"
}

test "each step is rounded to the type's places before it's rounded to money" {
  expect charged("0.009999 × 0.5 =") == "0.01"
}

test "money that's always rounded down or up can be a whole cent out" {
  expect charged("10 ÷ 3 × 3 =") == "10.00" and charged("20 ÷ 3 × 3 =") == "20.00"
  expect charged("10 ÷ 3 × 3 =", rounding: :down) == "9.99"
  expect charged("20 ÷ 3 × 3 =", rounding: :up) == "20.01"
}

test "a rate that's rounded to cents carries its error into a product" {
  expect charged("8.875 M+ 1000 + MR % =") == "1088.80"
  expect keyed(cents, "1 + 8.875 % × 1000 =", :immediate).display() == "1090.00"
}

test "the tape keeps every digit of a number, whatever is rounded after it" (
  units: Int,
  order: Order,
  rounding: Round,
) {
  number = Fine.units(units)
  for keys in ["=", "+ 1 = =", "% =", "M+", "× 2 -"] {
    var calculator = keyed(money_with(2, rounding), "1 +", order)
    calculator.enter(number)
    press_all(edit calculator, keys)
    expect calculator.entries()[2] == :number(number)
    expect Fine.read(calculator.lines()[1].amount) == number
  }
}

test "without money rounding, an amount is only rounded to the type's places" {
  order = each(Order.all)
  expect shown("100 ÷ 12 × 7 =", order) == "58.31" and shown("7.5 % × 200 =", order) == "16.00"

  var calculator = keyed(FixedPoint<Fine> {}, "19.99 × 1.459 =", order)
  expect calculator.display() == "29.165410"
  press_all(edit calculator, "NEW 1.459 M+ % =")
  expect paper(calculator) == "1.459000 | M+ 1.459000 | % 0.014590"
}

// An app's own type, in which 0.1 + 0.2 isn't a whole number of cents.
data FloatCents {}

FloatCents is Arithmetic {
  Number = F64

  fn zero(self) -> F64 { 0.0 }
  fn hundred(self) -> F64 { 100.0 }
  fn parse(self, digits: Str) -> F64? { digits.to_float() }
  fn format(self, number: F64) -> Text { "{number}" }
  fn add(self, a: F64, b: F64) -> F64 { a + b }
  fn subtract(self, a: F64, b: F64) -> F64 { a - b }
  fn multiply(self, a: F64, b: F64) -> F64 { a * b }
  fn divide(self, a: F64, b: F64) -> F64 { a / b }
  fn has_money_rounding(self) -> Bool { true }
  fn round_to_money(self, number: F64) -> F64 { (number * 100.0).round() / 100.0 }
}

test "an app's own rounding keeps sums and memory whole too" {
  keys = each("0.104 + 0.204 +", "0.104 + 0.204 =", "0.104 M+ 0.204 M+ MR")
  expect keyed(FloatCents {}, keys, each(Order.all)).display() == "0.3"
}

test "with money rounding, the total, memory and every answer are whole amounts" (
  session: Session,
) {
  for moment in Session { ..session, numbers: SmallNumbers { has_money: true } }.moments() {
    expect (moment.total() catch _ { 0 }) % 7 == 0 and (moment.memory() else 0) % 7 == 0
    for key in [Key.equals, Key.memory_add, Key.memory_subtract] {
      expect (pressed(moment, [key]).value() catch _ { continue }) % 7 == 0
    }
  }
}
