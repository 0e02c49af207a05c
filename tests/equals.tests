import calckeys { Operator, Order }
import ./helpers { after, shown }
import ./number_types { Small }
import ./pocket { expect_nothing_to_repeat, pressed }
import ./sessions { Session }

test "equals again repeats the last operation" {
  order = each(Order.all)
  expect shown("2 + 3 = =", order) == "8.00"
  expect shown("2 + 3 = = =", order) == "11.00"
  expect shown("10 - 3 = =", order) == "4.00"
  expect shown("2 × 3 = =", order) == "18.00"
  expect shown("20 ÷ 2 = =", order) == "5.00"
}

test "the operation that's repeated is the last that was carried out" {
  expect shown("2 + 3 × 4 = =", :immediate) == "80.00"
  expect shown("2 + 3 × 4 = =", :precedence) == "26.00"
  expect shown("2 × (3 + 4) = =") == "98.00"
  expect shown("(2 + 3) =") == "5.00"
  expect shown("(2 + 3) = =") == "8.00"
}

test "the operation is repeated on a new number too" {
  expect shown("2 × 3 = 10 =") == "30.00"
  expect shown("2 + 3 = 10 =", each(Order.all)) == "13.00"
}

test "a new calculation doesn't inherit the repeat" {
  expect shown(each("2 + 3 = AC 10 = =", "2 + 3 = (10) = =", "2 + 3 = 10 × 1 = =")) == "10.00"
}

test "equals straight after times squares the displayed number" {
  order = each(Order.all)
  expect shown("5 × =", order) == "25.00"
  expect shown("5 × = =", order) == "125.00"
}

test "equals straight after any other operator leaves it out" {
  expect shown("12 + 5 {each("+", "-", "÷")} =", each(Order.all)) == "17.00"
}

test "after an equals that left out an operator, there's nothing to repeat" {
  order = each(Order.all)
  expect shown(each("12 + 5 + = =", "12 + 5 ÷ = =", "(12 + 5) + = ="), order) == "17.00"
  expect shown("200 × 10 % + = =", order) == "20.00"
  expect shown("12 + 5 + = 10 =", order) == "10.00"
}

test "an operator that a parenthesis left out doesn't stop a later repeat" {
  expect shown(each("(2 + 3 +) = =", "(2 + 3 × 9 C) = ="), each(Order.all)) == "8.00"
}

test "an operator ends the repeat of an earlier parenthesis, unless it comes off the tape" {
  order = each(Order.all)
  expect shown("((2 + 3) +) = =", order) == "5.00"
  expect shown("((2 + 3) + 9 C) = =", order) == "8.00"
}

test "an equals with nothing to do leaves no mark" {
  expect after("= 5 = = =").entries() == [:number(5), :equals]
}

test "a repeat that overflows is an error" { expect shown("1000000 × = = =") == "Number too large" }

test "the total never repeats an operation or makes up an operand" {
  expect after(each("12 + 5", "12 + 5 =", "12 + 5 +", "12 + (5 ×", "2 + 3 = 17")).total() == 17
  expect after(each("1 ÷ 0", "1 ÷ 0 =")).total() fails :division_by_zero
}

test "an equals that leaves out a last operator leaves nothing to repeat" (
  session: Session,
  new_number: Small,
) {
  for moment in session.moments() {
    for operator in [Operator.add, Operator.subtract, Operator.divide] {
      finished = pressed(moment, [:operator(operator), :equals])
      expect_nothing_to_repeat(session.numbers, finished, new_number)
    }
  }
}
