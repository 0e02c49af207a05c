import ./tests/helpers { Ether, Fine, Usd, Yen, dollars, ether, largest_usd, money_with }

test "only amounts that fit can be typed" {
  expect dollars.parse("12.5") == 12.50
  expect dollars.parse("-0") == 0
  expect dollars.parse("92233720368547758.07") == largest_usd
  expect dollars.parse(each("1.505", "1.500", "92233720368547758.08")) is none
}

test "products and quotients are rounded as the app chose" {
  rounding_down = FixedPoint<Usd> { rounding: :down }
  expect dollars.divide(2, 3) == 0.67 and rounding_down.divide(2, 3) == 0.66
  expect dollars.multiply(0.25, 0.5) == 0.13 and rounding_down.multiply(0.25, 0.5) == 0.12
  expect dollars.divide(2, -3) == -0.67
}

test "an answer that doesn't exist or doesn't fit is an error" {
  expect dollars.divide(1, 0) fails :division_by_zero
  expect dollars.add(largest_usd, 0.01) fails :overflow
  expect dollars.subtract(-1, largest_usd) fails :overflow
  expect dollars.multiply(largest_usd, 2) fails :overflow
  expect dollars.divide(largest_usd, 0.5) fails :overflow
}

test "a share is rounded once, and may pass through a product that wouldn't fit" {
  expect dollars.scale(0.99, 0.5, 100) == 0
  expect dollars.scale(largest_usd, 100, 100) == largest_usd
  expect dollars.scale(largest_usd, 101, 100) fails :overflow
  expect dollars.scale(1, 100, 0) fails :division_by_zero
}

// Each way to halve an amount, all of which have to give the same answer.
fn half_of(amount: Usd, rounding: Round) -> Usd {
  money = FixedPoint<Usd> { rounding }
  half = money.divide(amount, 2)
  expect money.divide(-amount, -2) == half
  expect money.multiply(amount, 0.5) == half and money.multiply(-amount, -0.5) == half
  expect money.scale(amount, 50, 100) == half and money.scale(amount, -50, -100) == half
  half
}

test half_of {
  0.25, :half_up    => 0.13
  -0.25, :half_up   => -0.13
  0.25, :half_down  => 0.12
  -0.25, :half_down => -0.12
  0.25, :half_even  => 0.12
  -0.25, :half_even => -0.12
  0.27, :half_even  => 0.14
  -0.27, :half_even => -0.14
  0.25, :up         => 0.13
  -0.25, :up        => -0.13
  0.25, :down       => 0.12
  -0.25, :down      => -0.12
  0.25, :ceiling    => 0.13
  -0.25, :ceiling   => -0.12
  0.25, :floor      => 0.12
  -0.25, :floor     => -0.13
}

test "by default, a refund is rounded as its sale was" {
  expect dollars.multiply(-0.25, 0.5) == -0.13
  expect dollars.format(dollars.multiply(-0.01, 0.49)) == "0.00"
}

test "the most negative amount fits, but its opposite doesn't" {
  smallest = Usd.units(Int.min_value())
  expect dollars.parse("-92233720368547758.08") == smallest
  expect dollars.multiply(smallest, 1) == smallest and dollars.divide(smallest, 1) == smallest
  expect dollars.divide(smallest, smallest) == 1
  expect dollars.scale(smallest, smallest, smallest) == smallest
  expect dollars.subtract(0, smallest) fails :overflow
  expect dollars.multiply(smallest, -1) fails :overflow
  expect dollars.divide(smallest, -1) fails :overflow
}

type Dinar = Decimal(3)

test "other types keep to their own places" {
  yen = FixedPoint<Yen> {}
  expect yen.parse("1.0") is none and yen.divide(-5, 2) == -3 and yen.hundred() == 100

  dinars = FixedPoint<Dinar> {}
  expect dinars.parse("1.500") == 1.5 and dinars.parse("1.5000") is none
  expect dinars.divide(2, 3) == 0.667 and dinars.hundred() == 100

  expect ether.format(ether.divide(2, 3)) == "0.666666666666666667"
  expect ether.hundred() fails :overflow
}

fn expect_same_as_std<D: Decimal>(money: FixedPoint<D>, units: [Int; 3]) {
  (a, b, c) = (D.units(units[0]), D.units(units[1]), D.units(units[2]))
  product = some(money.multiply(a, b).units) catch _ { none }
  expect product == a.mul(b, money.rounding)?.units
  quotient = some(money.divide(a, b).units) catch _ { none }
  expect quotient == D.from_ratio(a.units, b.units, money.rounding)?.units
  share = some(money.scale(a, b, c).units) catch _ { none }
  expect share == a.mul_div_decimal(b, c, money.rounding)?.units
}

test "products, quotients and shares are those that an app's own Decimal calls give" (
  units: [Int; 3],
  rounding: Round,
) {
  expect_same_as_std(FixedPoint<Yen> { rounding }, units)
  expect_same_as_std(FixedPoint<Usd> { rounding }, units)
  expect_same_as_std(FixedPoint<Ether> { rounding }, units)
}

test "any amount that's shown can be typed" (amount: Usd) {
  expect dollars.parse(dollars.format(amount)) == amount
}

test "money has from no places up to the type's own" {
  places = each(0..=6)
  expect money_with(places).places == places
  expect money_with(each(-1, 7, Int.min_value(), Int.max_value())) fails InvalidPlaces { .. }
  expect "{InvalidPlaces { places: 7, most: 6 }}" == "Money can have from 0 to 6 places, but not 7"
}

test "money is rounded in its own way, and each step in the type's" {
  money = MoneyRounding.new(FixedPoint<Fine> { rounding: :down }, 2, :up)
  expect money.divide(2, 3) == 0.666666
  expect money.round_to_money(0.000001) == 0.01 and money.round_to_money(-1.451) == -1.46
}

test "a rounded amount that doesn't fit is an error" {
  ends = Fine.units(each(Int.max_value(), Int.min_value()))
  expect money_with(2).round_to_money(ends) fails :overflow
  expect money_with(2, :down).round_to_money(ends).abs() == 9223372036854.77
  expect money_with(6).round_to_money(ends) == ends
}

fn formatted(number: Fine, places: Int) -> Text { money_with(places).format(number) }

test formatted {
  40, 2        => "40.00"
  0, 2         => "0.00"
  1.5, 2       => "1.50"
  1.459, 2     => "1.459"
  -0.000001, 2 => "-0.000001"
  100, 0       => "100"
  0, 0         => "0"
  0.05, 0      => "0.05"
  1.5, 6       => "1.500000"
}

fn expect_rounded_and_shown<D: Decimal>(steps: FixedPoint<D>, units: Int, rounding: Round) {
  number = D.units(units)
  for places in 0..=D.places {
    money = MoneyRounding.new(steps, places, rounding)
    amount = some(money.round_to_money(number).units) catch _ { none }
    expect amount == number.round(places, rounding)?.units

    shown = money.format(number)
    expect money.parse(shown)?.units == units and not shown.ends_with(".")
    fraction = shown.cut('.').1 else ""
    expect fraction.size == places or (fraction.size > places and not fraction.ends_with("0"))
  }
}

test "at any places, money is rounded as Decimal rounds it, and no digit is hidden" (
  units: Int,
  zeros: u8,
  rounding: Round,
) {
  for scaled in [units, units - units % 10.pow(Int(zeros) % 19)] {
    expect_rounded_and_shown(FixedPoint<Yen> {}, scaled, rounding)
    expect_rounded_and_shown(FixedPoint<Fine> {}, scaled, rounding)
    expect_rounded_and_shown(FixedPoint<Ether> {}, scaled, rounding)
  }
}
