// What ends an error, and what becomes of the keys that are pressed during one.

import calckeys { Calculator, Key }
import calckeys/fixed_point { FixedPoint }
import ./helpers { Ether, after, ether, keyed, press_all, shown }
import ./number_types { Small }
import ./pocket { face }
import ./sessions { Action, Session, act }

test "an error stays until it's cleared or taken back" {
  expect after("1 ÷ 0 = 5 + 2 =").entries() == after("1 ÷ 0 =").entries()
  expect after("1 ÷ 0 =").value() fails :division_by_zero
  expect shown("1 ÷ 0 = AC 5 + 2 =") == "7.00"
  expect shown("8 + 1 ÷ 0 = ⌫ 4 =") == "8.25"
  expect shown("8 + 1 ÷ 0. = ⌫ 4") == "4"
}

fn expect_first_error(calculator: Calculator<FixedPoint<Ether>>) {
  expect calculator.display() == "Number too large" and calculator.memory() is none
  expect calculator.entries() == [:number(5), :operator(:add), :number(5), :operator(:add)]
}

test "an operator is ignored once another key has been" {
  expect_first_error(
    keyed(ether, "5 + 5 + {each("1 ÷ 2 =", "= ÷ 2 =", "( 1 ÷ 2 ) =", "MR ÷ 2 M+")}")
  )
}

test "an operator is ignored once an entered number has been" {
  var calculator = keyed(ether, "5 + 5 +")
  calculator.enter(1)
  press_all(edit calculator, "÷ 2 =")
  expect_first_error(calculator)
}

test "until a key is ignored, an operator replaces the one that brought the error up" {
  expect keyed(ether, each("5 + 5 + ÷ 2 =", "5 + 5 + − ÷ 2 =")).value() == 7.5
}

test "backspace, clearing everything and a new tape still end the error" {
  expect keyed(ether, "5 + 5 + 1 ÷ ⌫ ÷ 2 =").value() == 7.5
  expect keyed(ether, "5 + 5 + 1 ÷ {each("⌫", "C 5 + 5", "AC 5 + 5", "NEW 5 + 5")} + ÷ 2 =").value()
    == 7.5
}

test "operators work again once a correction mends the error" {
  var calculator = keyed(ether, "5 + 5 + 1 ÷")
  calculator.correct(2, :number(3))
  expect calculator.value() == 8 and calculator.pending_operator() == :add
  press_all(edit calculator, "− 2 =")
  expect calculator.value() == 6
}

test "operators are still ignored after a correction that leaves the error" {
  var calculator = keyed(ether, "5 + 5 + 1")
  calculator.correct(2, :number(6))
  expect calculator.error() == :overflow
  press_all(edit calculator, "÷ 2 =")
  expect calculator.error() == :overflow
}

fn ends_any_error(key: Key) -> Bool { key is :backspace | :clear | :all_clear }

test "once something is ignored, only backspace, a clear or a correction ends the error" (
  session: Session,
  term: Small,
  ignored: Key?,
  later: List<Action>,
) {
  if ignored is some(key) and (key is :operator(_) or ends_any_error(key)) { return }
  for moment in session.moments() {
    // A sum that's too large is an error that another operator could put off.
    var calculator = copy moment
    for _ in 0..2 {
      calculator.enter(term)
      calculator.press(:operator(:add))
    }

    if calculator.error() is none { continue }
    if ignored is some(key) { calculator.press(key) } else { calculator.enter(term) }
    for action in later {
      if action is :press(first, second) and [first, second].any(ends_any_error) { continue }
      before = face(calculator)
      act(edit calculator, action)
      if action is not :correct(_) { expect face(calculator) == before }
      if calculator.error() is none { break }
    }
  }
}
