// Ready-made arithmetic for money, or any other Decimal type.

pub module

import ./arithmetic { Arithmetic, ArithmeticError }

// An amount of most currencies. The compiler only finds a Decimal's methods if the program declares
// such a type, so this also lets the module compile by itself.
pub type TwoPlaces = Decimal(2)

// Each product and quotient is rounded to D's places.
pub data FixedPoint<D: Decimal> { rounding: Round = :half_up }

pub FixedPoint<D: Decimal> is Arithmetic {
  Number = D

  fn zero(self) -> D { D.units(0) }

  // A Decimal with 17 or 18 places can't hold 100.
  fn hundred(self) -> D { D.read("100") else fail :overflow }

  // A zero past the last place is refused too, so that nobody can type 1.500 dollars.
  fn parse(self, digits: Str) -> D? {
    if digits.cut('.').1 is some(fraction) and fraction.size > D.places { return none }
    D.read(digits)
  }

  fn format(self, number: D) -> Text { number.text() }

  fn add(self, a: D, b: D) -> D { a.checked_add(b) else fail :overflow }
  fn subtract(self, a: D, b: D) -> D { a.checked_sub(b) else fail :overflow }
  fn multiply(self, a: D, b: D) -> D { a.mul(b, @rounding) else fail :overflow }

  fn divide(self, a: D, b: D) -> D {
    if b.units == 0 { fail :division_by_zero }
    D.from_ratio(a.units, b.units, @rounding) else fail :overflow
  }

  fn scale(self, a: D, b: D, c: D) -> D {
    if c.units == 0 { fail :division_by_zero }
    a.mul_div_decimal(b, c, @rounding) else fail :overflow
  }
}
