import calckeys { Calculator, Order }
import calckeys/fixed_point { FixedPoint }
import ./helpers { Ether, Usd, Yen, after, ether, keyed, press_all, shown }

test "after plus or minus, a percentage is of what came before" {
  order = each(Order.all)
  expect shown("200 + 10 %", order) == "20.00"
  expect shown("200 + 10 % =", order) == "220.00"
  expect shown("150 + 50 - 25 % + 10 % =", order) == "165.00"
  expect shown("200 + (4 + 6) % =", order) == "220.00"
}

test "after times or divide, a rate keeps digits that the number type couldn't hold" {
  expect shown("200 × 7.5 %") == "15.00"
  expect shown("200 × 7.5 % =") == "15.00"
  expect shown("15 ÷ 7.5 % =") == "200.00"
  expect shown("15 ÷ 0 %") == "Can't divide by zero"
}

test "a rate that comes first is rounded to the type's places" {
  expect shown("7.5 % × 200 =", each(Order.all)) == "16.00"
}

test "a percentage belongs to the nearest operator" {
  expect shown("100 + 50 × 10 % =", :precedence) == "105.00"
  expect shown("100 + 50 × 10 % =", :immediate) == "15.00"
}

test "with no operator before it, percent divides by 100" {
  expect shown(each("50 %", "20 + 30 = %")) == "0.50"
  expect shown("200 + (10 %) =") == "200.10"
}

test "equals repeats the amount that was added, or the rate that multiplied" {
  expect shown("200 + 10 % = =") == "240.00"
  expect shown("200 × 7.5 % = 400 =") == "30.00"
}

test "straight after an operator, percent takes the displayed number as its rate" {
  order = each(Order.all)
  expect shown("200 + %", order) == "400.00" and shown("200 + % =", order) == "600.00"
  expect shown("50 × %", order) == "25.00"
}

test "a percentage is cleared or typed over together with its number" {
  expect after("200 × 10 % ± C").entries() == after("200 × 0").entries()
  expect shown("200 + 10 % 5 =") == "205.00"
}

test "percent with no number to work on leaves no mark" {
  expect after("% ( %").entries() == [:open]
}

test "percent works in a type that can't hold 100" {
  expect keyed(ether, "5 %").value() == 0.05 and keyed(ether, "0 %").value() == 0
  expect keyed(ether, "2 + 5 % =").value() == 2.1
  expect keyed(ether, "2 × 5 %").value() == 0.1
  expect keyed(ether, "0.1 ÷ 5 %").value() == 2
}

// The units that are shown after the amount, the keys, the rate and a percent sign, or the error.
fn percent_key<D: Decimal>(money: FixedPoint<D>, amount: Int, keys: Str, rate: Int) -> Text {
  var calculator = Calculator.new(money, :precedence)
  calculator.enter(D.units(amount))
  press_all(edit calculator, keys)
  calculator.enter(D.units(rate))
  calculator.press(:percent)
  "{calculator.value().units}" catch error { "{error}" }
}

// a × b ÷ c, worked out exactly and then rounded, or the error that should be shown.
fn exactly(a: i128, b: i128, c: i128, rounding: Round) -> Text {
  if c == 0 { return "Can't divide by zero" }
  answer = a.mul_div(b, c, rounding) else return "Number too large"
  if Int.of(answer) is none { "Number too large" } else { "{answer}" }
}

fn expect_exact_percentages<D: Decimal>(money: FixedPoint<D>, amount: Int, rate: Int) {
  hundred = i128(10.pow(D.places)) * 100
  share = exactly(amount, rate, hundred, money.rounding)
  for operator in ["+", "-", "×"] { expect percent_key(money, amount, operator, rate) == share }
  expect percent_key(money, amount, "÷", rate) == exactly(amount, hundred, rate, money.rounding)
  expect percent_key(money, amount, "AC", rate) == exactly(rate, 1, 100, money.rounding)
}

type SixteenPlaces = Decimal(16)
type SeventeenPlaces = Decimal(17)

fn expect_exact_at_any_places(amount: Int, rate: Int, rounding: Round) {
  expect_exact_percentages(FixedPoint<Yen> { rounding }, amount, rate)
  expect_exact_percentages(FixedPoint<Usd> { rounding }, amount, rate)
  expect_exact_percentages(FixedPoint<SixteenPlaces> { rounding }, amount, rate)
  expect_exact_percentages(FixedPoint<SeventeenPlaces> { rounding }, amount, rate)
  expect_exact_percentages(FixedPoint<Ether> { rounding }, amount, rate)
}

test "a percentage is rounded once, and only fails if it doesn't exist or doesn't fit" (
  amount: Int,
  rate: Int,
  rounding: Round,
) {
  expect_exact_at_any_places(amount, rate, rounding)
}

test "a percentage is rounded once at ties too, and at the ends of the range" {
  edges = [Int.min_value(), -(10.pow(18)), -50, -1, 0, 1, 50, 10.pow(18), Int.max_value()]
  expect_exact_at_any_places(each(edges), each(edges), each(Round.all))
}
