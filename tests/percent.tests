import calckeys { Calculator, Order }
import calckeys/fixed_point { FixedPoint }
import ./helpers { after, press_all, shown }

test "after plus or minus, a percentage is of what came before" {
  order = each(Order.all)
  expect shown("200 + 10 %", order) == "20.00"
  expect shown("200 + 10 % =", order) == "220.00"
  expect shown("150 + 50 - 25 % + 10 % =", order) == "165.00"
  expect shown("200 + (4 + 6) % =", order) == "220.00"
}

test "after times or divide, a rate keeps digits that the number type couldn't hold" {
  expect shown("200 × 7.5 %") == "15.00"
  expect shown("200 × 7.5 % =") == "15.00"
  expect shown("15 ÷ 7.5 % =") == "200.00"
  expect shown("15 ÷ 0 %") == "Can't divide by zero"
}

test "a percentage belongs to the nearest operator" {
  expect shown("100 + 50 × 10 % =", :precedence) == "105.00"
  expect shown("100 + 50 × 10 % =", :immediate) == "15.00"
}

test "with no operator before it, percent divides by 100" {
  expect shown(each("50 %", "20 + 30 = %")) == "0.50"
  expect shown("200 + (10 %) =") == "200.10"
}

test "equals repeats the amount that was added, or the rate that multiplied" {
  expect shown("200 + 10 % = =") == "240.00"
  expect shown("200 × 7.5 % = 400 =") == "30.00"
}

test "a percentage is cleared or typed over together with its number" {
  expect after("200 × 10 % ± C").entries() == after("200 × 0").entries()
  expect shown("200 + 10 % 5 =") == "205.00"
}

test "percent with no number to work on leaves no mark" {
  expect after("% ( %").entries() == [:open]
}

type Ether = Decimal(18)

fn in_ether(keys: Str) -> Ether {
  var calculator = Calculator.new(FixedPoint<Ether> {}, :precedence)
  press_all(edit calculator, keys)
  calculator.value()
}

test "percent works in a type that can't hold 100" {
  expect in_ether("5 %") == 0.05 and in_ether("0 %") == 0
  expect in_ether("2 + 5 % =") == 2.1
  expect in_ether("2 × 5 %") == 0.1
  expect in_ether("0.1 ÷ 5 %") == 2
}
