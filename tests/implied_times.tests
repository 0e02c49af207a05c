// The × that a number or a "(" implies, which nobody pressed.

import calckeys { Order }
import ./helpers { Till, after, largest, paper, press_all, shown }

test "backspace takes an implied × back with a parenthesis, whatever implied it" {
  var calculator = after("(12 + 5) {each("9", "MR")} C ( ⌫", each(Order.all))
  expect calculator.display() == "17.00" and calculator.pending_operator() is none
  expect calculator.entries() == after("(12 + 5)").entries()
  calculator.press(:equals)
  expect calculator.display() == "17.00"
}

test "an MC between that × and the parenthesis stands" {
  expect after("(12 + 5) 9 MC C ( ⌫").entries() == after("(12 + 5) MC").entries()
}

test "a × that was pressed still squares" {
  order = each(Order.all)
  expect shown(each("(12 + 5) 9 C × =", "(12 + 5) 9 MC C × ( ⌫ ="), order) == "289.00"
  expect shown("12 × 99 C ( ⌫ =", order) == "144.00"
}

// Corrects the first 0 to 2, and presses some more keys.
fn mended(keys: Str, later: Str, order: Order) -> Till {
  var calculator = after(keys, order)
  calculator.correct(calculator.entries().find(:number(0)) else panic("there's no 0"), :number(2))
  press_all(edit calculator, later)
  calculator
}

test "equals takes off the tape an implied × that a mended error left behind" {
  order = each(Order.all)
  waiting = mended("8 ÷ 0 (", "", order)
  expect waiting.display() == "4.00" and waiting.pending_operator() == :multiply

  calculator = mended("8 ÷ 0 (", each("=", "= ="), order)
  expect calculator.display() == "4.00" and paper(calculator) == "8.00 | ÷ 2.00 | = 4.00"
  expect mended("8 ÷ (0) 5", "=", order).display() == "4.00"
  expect mended("8 ÷ 0 (", each("MC =", "( ⌫ =", "⌫ ="), order).display() == "4.00"
}

test "backspace and M+ leave on the tape an implied × that has nothing after it" {
  order = each(Order.all)
  waiting = mended("8 ÷ 0 (", "⌫", order)
  expect waiting.display() == "4.00" and waiting.pending_operator() == :multiply

  stored = mended("8 ÷ 0 (", "M+", order)
  expect stored.memory() == 4 and paper(stored) == "8.00 | ÷ 2.00 | × | M+ 4.00"
}

test "an operator takes the place of an implied × that brought an error up" {
  order = each(Order.all)
  expect shown("8 ÷ 0 ( +", order) == "Can't divide by zero"

  waiting = mended("8 ÷ 0 ( +", "", order)
  expect waiting.display() == "4.00" and waiting.pending_operator() == :add
  expect mended("8 ÷ 0 ( +", "1 =", order).display() == "5.00"
}

test "that × can still be given a number, or be pressed or corrected" {
  order = each(Order.all)
  expect mended("8 ÷ 0 (", "5 =", order).display() == "20.00"
  expect mended("8 ÷ 0 (", "× =", order).display() == "16.00"
  expect mended("8 ÷ 0 ( ×", "=", order).display() == "16.00"

  var calculator = mended("8 ÷ 0 (", "", order)
  calculator.correct(3, :operator(:multiply))
  calculator.press(:equals)
  expect calculator.display() == "16.00"
}

test "it's still only implied after a × that's ignored, or a key that's taken back" {
  order = each(Order.all)
  expect mended("8 ÷ 0 ( 5 ×", "=", order).display() == "4.00"
  expect mended("(8 ÷ 0 (", ") ⌫ =", order).display() == "4.00"
  expect mended("{largest} M+ 8 ÷ 0 (", "M+ ⌫ =", order).display() == "4.00"
}

test "a × that's pressed where a failed one was taken back isn't taken for it" {
  expect mended("8 ÷ 0 ( ⌫ ×", "=", each(Order.all)).display() == "16.00"
}

test "backspace takes back a stray digit after a parenthesis, and its ×" {
  order = each(Order.all)
  calculator = after("(12 + 5) 9 ⌫", order)
  expect calculator.display() == "17.00" and calculator.pending_operator() is none
  expect calculator.entries() == after("(12 + 5)").entries()
  expect shown("(12 + 5) 9 ⌫ =", order) == "17.00"
  expect shown("(12 + 5) 9 ⌫ = =", order) == "22.00"
  expect after("(12 + 5) 9 ⌫ M+", order).memory() == 17
  expect shown("(12 + 5) 9 ⌫ 2 =", order) == "34.00"
  expect after("(12 + 5) 9 ⌫ ⌫", order).entries() == after("(12 + 5").entries()
}

test "they go when a plain 0 would be left, however the number was typed" {
  order = each(Order.all)
  stray = each(".", "9 C 8", "0", "9 ±", "9 C ±", "0.5 ⌫", "MR 9", "9 MC 8 ⌫")
  expect shown("(12 + 5) {stray} ⌫ =", order) == "17.00"
  expect shown("(12 + 5) 98 ⌫ ⌫ + 3 =", order) == "20.00"
  expect shown("200 + (10) % 5 ⌫ =", order) == "220.00"
}

test "until then, backspace only shortens the number" {
  order = each(Order.all)
  expect shown("(12 + 5) 98 ⌫ =", order) == "153.00"
  expect shown("(12 + 5) 0.5 ⌫", order) == "0."
  expect shown("(12 + 5) . ± ⌫", order) == "-0"
}

test "an MC stands when the digit before it is taken back" {
  calculator = after("5 M+ (12 + 5) 9 MC ⌫ =", each(Order.all))
  expect calculator.memory() is none
  expect paper(calculator) == "5.00 | M+ 5.00 | ( | 12.00 | + 5.00 | ) 17.00 | MC | = 17.00"
}

test "a zero still counts if it's typed, or left after a pressed × or an open parenthesis" {
  keys = each("(12 + 5) × 9 ⌫ =", "(12 + 5) 9 C × 9 ⌫ =", "(12 + 5) 0 =", "12 ( 7 ⌫ =")
  expect shown(keys, each(Order.all)) == "0.00"
}

test "a zero still counts if it's left after a × that was corrected" {
  var calculator = after("(12 + 5) 9", each(Order.all))
  calculator.correct(5, :operator(:multiply))
  press_all(edit calculator, "⌫ =")
  expect calculator.display() == "0.00"
}

test "backspace also takes back a digit after a × that a mended error left behind" {
  calculator = mended("8 ÷ 0 (", "5 ⌫", each(Order.all))
  expect calculator.entries() == after("8 ÷ 2").entries() and calculator.total() == 4
}
