// A generic function's claims are only proved for the types that some code uses it with. These
// calls are never run. They get `FixedPoint` and `MoneyRounding` proved for several numbers of
// places.

part of proved

type NoPlaces = Decimal(0)
type ThreePlaces = Decimal(3)
type SixPlaces = Decimal(6)
type MostPlaces = Decimal(18)

pub fn use_fixed_point() fails ArithmeticError {
  use_arithmetic(FixedPoint<NoPlaces> {})
  use_arithmetic(FixedPoint<TwoPlaces> {})
  use_arithmetic(FixedPoint<ThreePlaces> {})
  use_arithmetic(FixedPoint<MostPlaces> {})
}

pub fn use_money_rounding(places: Int) fails ArithmeticError | InvalidPlaces {
  use_arithmetic(MoneyRounding.new(FixedPoint<NoPlaces> {}, places))
  use_arithmetic(MoneyRounding.new(FixedPoint<SixPlaces> {}, places))
  use_arithmetic(MoneyRounding.new(FixedPoint<MostPlaces> {}, places))
}

fn use_arithmetic<A: Arithmetic>(arithmetic: A) fails ArithmeticError {
  one = arithmetic.parse("1") else arithmetic.zero()
  _ = arithmetic.format(one)
  _ = arithmetic.round_to_money(one)
  _ = arithmetic.add(one, one)
  _ = arithmetic.subtract(one, one)
  _ = arithmetic.multiply(one, one)
  _ = arithmetic.divide(one, one)
  _ = arithmetic.hundredth(one)
  _ = arithmetic.multiply_by_percent(one, one)
  _ = arithmetic.divide_by_percent(one, one)
  _ = arithmetic.scale(one, one, arithmetic.hundred())
}
