import calckeys { Digit, Key }
import ./helpers { after, shown }
import ./pocket { face, pressed }
import ./sessions { Session }

test "the clear key means C only while there's an entry to clear" {
  expect after(each("5", "0", "2 + 3", "2 + ±")).clear_meaning().label == "C"
  expect after(each("", "2 +", "2 + 3 =", "2 + 3 C", "1 ÷ 0 =")).clear_meaning().label == "AC"
}

test "clearing an entry shows zero, and highlights the operator before it again" {
  calculator = after("2 + 3 × 99 C")
  expect calculator.entries() == after("2 + 3 × 0").entries()
  expect calculator.pending_operator() == :multiply and calculator.display() == "0.00"
  expect shown("2 + 3 × 99 C 4 =") == "14.00"
  expect shown("2 + 3 × 99 C - 4 =") == "1.00"
  expect shown("2 × 99 C (3 + 4) =") == "14.00"
  expect shown("2 × 99 C ± 4 =") == "-8.00"
}

test "a cleared entry that isn't replaced adds nothing" {
  expect shown("12 + 5 + 99 C =") == "17.00"
  expect shown("2 + 3 = 99 C + 1 =") == "1.00"
}

test "a second clear ends the calculation, and leaves it on the tape" {
  calculator = after("2 + 3 C C")
  expect calculator.display() == "0.00"
  expect calculator.entries() == [:number(2), :operator(:add), :number(0), :all_clear]
  expect after("2 + 3 C C C").entries() == calculator.entries()
}

test "a separate CE key never clears more than an entry" {
  expect shown("2 + 3 CE CE 4 = CE") == "6.00"
}

test "a number that's typed and cleared leaves no trace" (
  session: Session,
  wrong: Digit,
  right: Digit,
) {
  for moment in session.moments() {
    before = pressed(moment, [:clear_entry])
    if pressed(before, [:digit(wrong)]).error() is not none { continue }
    expect face(pressed(before, [:digit(wrong), :negate, :clear, :digit(right)]))
      == face(pressed(before, [:digit(right)]))
  }
}

test "the clear key does what its label says" (session: Session) {
  for calculator in session.moments() {
    meant: Key = if calculator.clear_meaning() is :entry { :clear_entry } else { :all_clear }
    expect face(pressed(calculator, [:clear])) == face(pressed(calculator, [meant]))
  }
}
