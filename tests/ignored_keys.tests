// Keys that are pressed during an error, by someone who isn't watching the display.

import calckeys { Calculator }
import calckeys/fixed_point { FixedPoint }
import ./helpers { press_all }

// 10 doesn't fit.
type Ether = Decimal(18)
type Wallet = Calculator<FixedPoint<Ether>>

fn keyed(keys: Str) -> Wallet {
  var calculator = Calculator.new(FixedPoint<Ether> {}, :precedence)
  press_all(edit calculator, keys)
  calculator
}

fn expect_first_error(calculator: Wallet) {
  expect calculator.display() == "Number too large" and calculator.memory() is none
  expect calculator.entries() == [:number(5), :operator(:add), :number(5), :operator(:add)]
}

test "an operator is ignored once another key has been" {
  expect_first_error(keyed("5 + 5 + {each("1 ÷ 2 =", "= ÷ 2 =", "( 1 ÷ 2 ) =", "MR ÷ 2 M+")}"))
}

test "an operator is ignored once an entered number has been" {
  var calculator = keyed("5 + 5 +")
  calculator.enter(1)
  press_all(edit calculator, "÷ 2 =")
  expect_first_error(calculator)
}

test "until then, an operator replaces the one that brought the error up" {
  expect keyed(each("5 + 5 + ÷ 2 =", "5 + 5 + − ÷ 2 =")).value() == 7.5
}

test "backspace, clearing everything and a new tape still end the error" {
  expect keyed("5 + 5 + 1 ÷ ⌫ ÷ 2 =").value() == 7.5
  expect keyed("5 + 5 + 1 ÷ {each("⌫", "C 5 + 5", "AC 5 + 5", "NEW 5 + 5")} + ÷ 2 =").value() == 7.5
}

test "operators work again once a correction mends the error" {
  var calculator = keyed("5 + 5 + 1 ÷")
  calculator.correct(2, :number(3))
  expect calculator.value() == 8 and calculator.pending_operator() == :add
  press_all(edit calculator, "− 2 =")
  expect calculator.value() == 6
}

test "operators are still ignored after a correction that leaves the error" {
  var calculator = keyed("5 + 5 + 1")
  calculator.correct(2, :number(6))
  expect calculator.error() == :overflow
  press_all(edit calculator, "÷ 2 =")
  expect calculator.error() == :overflow
}
