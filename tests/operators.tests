import calckeys { Operator, Order }
import ./helpers { after, largest_usd, shown }
import ./pocket { face, pressed }
import ./sessions { Session }

test "an operator shows as much as can be worked out" {
  expect shown("2 + 3 ×", :immediate) == "5.00"
  expect shown("2 + 3 ×", :precedence) == "3.00"
  expect shown("2 + 3 × 4 ÷", :precedence) == "12.00"
  expect shown("2 + 3 × 4 -", :precedence) == "14.00"
}

test "operators of one rank go from left to right" {
  order = each(Order.all)
  expect shown("10 - 3 - 2 =", order) == "5.00"
  expect shown("24 ÷ 4 × 2 =", order) == "12.00"
}

test "an operator carries on from an answer, or from zero" {
  expect shown("2 + 3 = × 4 =") == "20.00"
  expect shown("- 4 =") == "-4.00"
}

test "an operator is highlighted until its operand is begun" {
  expect after("2 ×").pending_operator() == :multiply
  expect after(each("", "2", "2 × 3", "2 × =", "1 ÷ 0 +")).pending_operator() is none
}

test "a second operator replaces the first, and undoes what it worked out" {
  expect after("2 + - ×").entries() == [:number(2), :operator(:multiply)]
  expect shown("2 + 3 + × 4 =") == "14.00"
  expect shown("2 + 3 × + 4 =") == "9.00"
}

test "a second operator undoes an error that only the first caused" {
  expect shown("{largest_usd} + 1 +") == "Number too large"
  expect shown("{largest_usd} + 1 + × 0 =") == "{largest_usd}"
  expect shown("1 ÷ 0 + ×") == "Can't divide by zero"
}

test "only the second of two operators counts" (
  session: Session,
  first: Operator,
  second: Operator,
) {
  for calculator in session.moments() {
    expect face(pressed(calculator, [:operator(first), :operator(second)]))
      == face(pressed(calculator, [:operator(second)]))
  }
}
