type Usd = Decimal(2)

const dollars = FixedPoint<Usd> {}
const largest = Usd.units(Int.max_value())

test "only amounts that fit can be typed" {
  expect dollars.parse("12.5") == 12.50
  expect dollars.parse("-0") == 0
  expect dollars.parse("92233720368547758.07") == largest
  expect dollars.parse(each("1.505", "1.500", "92233720368547758.08")) is none
}

test "products and quotients are rounded as the app chose" {
  rounding_down = FixedPoint<Usd> { rounding: :down }
  expect dollars.divide(2, 3) == 0.67 and rounding_down.divide(2, 3) == 0.66
  expect dollars.multiply(0.25, 0.5) == 0.13 and rounding_down.multiply(0.25, 0.5) == 0.12
  expect dollars.divide(2, -3) == -0.67
}

test "an answer that doesn't exist or doesn't fit is an error" {
  expect dollars.divide(1, 0) fails :division_by_zero
  expect dollars.add(largest, 0.01) fails :overflow
  expect dollars.subtract(-1, largest) fails :overflow
  expect dollars.multiply(largest, 2) fails :overflow
  expect dollars.divide(largest, 0.5) fails :overflow
}

test "a share is rounded once, and may pass through a product that wouldn't fit" {
  expect dollars.scale(0.99, 0.5, 100) == 0
  expect dollars.scale(largest, 100, 100) == largest
  expect dollars.scale(largest, 101, 100) fails :overflow
  expect dollars.scale(1, 100, 0) fails :division_by_zero
}
