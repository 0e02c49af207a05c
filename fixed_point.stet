// Ready-made arithmetic for money, or any other Decimal type.

pub module

// No amount may crash a checkout screen. calckeys.stet's line doesn't reach this module.
must only panic explicitly

import ./arithmetic { Arithmetic, ArithmeticError }

// An amount of most currencies. The compiler only finds a Decimal's methods if the program declares
// such a type, so this also lets the module compile by itself.
pub type TwoPlaces = Decimal(2)

// Each product and quotient is rounded to D's places.
pub data FixedPoint<D: Decimal> { rounding: Round = :half_up }

pub FixedPoint<D: Decimal> is Arithmetic {
  Number = D

  fn zero(self) -> D { D.units(0) }

  // A Decimal with 17 or 18 places can't hold 100, so the percentages below do without this.
  fn hundred(self) -> D { D.read("100") else fail :overflow }

  // A zero past the last place is refused too, so that nobody can type 1.500 dollars.
  fn parse(self, digits: Str) -> D? {
    if digits.cut('.').1 is some(fraction) and fraction.size > D.places { return none }
    D.read(digits)
  }

  fn format(self, number: D) -> Text {
    // No digit is hidden, so the amounts on a tape add up.
    claim D.read(result) is some(found) and found.units == number.units

    number.text()
  }

  fn add(self, a: D, b: D) -> D {
    spec units = a.units + b.units

    claim if fits(units) { succeeds and result.units == units } else { fails :overflow }

    a.checked_add(b) else fail :overflow
  }

  fn subtract(self, a: D, b: D) -> D {
    spec units = a.units - b.units

    claim if fits(units) { succeeds and result.units == units } else { fails :overflow }

    a.checked_sub(b) else fail :overflow
  }

  fn multiply(self, a: D, b: D) -> D {
    spec units = rounded(a.units * b.units, 10.pow(D.places), @rounding)

    claim if fits(units) { succeeds and result.units == units } else { fails :overflow }

    // With `a.mul`, the claim isn't proved at 12 or 13 places, which stops an app's release.
    D.units(ratio(i128(a.units) * b.units, 10.pow(D.places), @rounding))
  }

  fn divide(self, a: D, b: D) -> D {
    spec units = rounded(a.units * 10.pow(D.places), b.units, @rounding)

    claim if b.units == 0 {
      fails :division_by_zero
    } else if fits(units) {
      succeeds and result.units == units
    } else {
      fails :overflow
    }

    D.units(ratio(i128(a.units) * 10.pow(D.places), b.units, @rounding))
  }

  fn scale(self, a: D, b: D, c: D) -> D {
    spec units = rounded(a.units * b.units, c.units, @rounding)

    claim if c.units == 0 {
      fails :division_by_zero
    } else if fits(units) {
      succeeds and result.units == units
    } else {
      fails :overflow
    }

    D.units(ratio(i128(a.units) * b.units, c.units, @rounding))
  }

  fn hundredth(self, rate: D) -> D {
    claim succeeds and result.units == rounded(rate.units, 100, @rounding)

    D.units(ratio(rate.units, 100, @rounding))
  }

  fn multiply_by_percent(self, a: D, rate: D) -> D {
    spec units = rounded(a.units * rate.units, 100 * 10.pow(D.places), @rounding)

    claim if fits(units) { succeeds and result.units == units } else { fails :overflow }

    D.units(ratio(i128(a.units) * rate.units, i128(10.pow(D.places)) * 100, @rounding))
  }

  fn divide_by_percent(self, a: D, rate: D) -> D {
    spec units = rounded(a.units * 100 * 10.pow(D.places), rate.units, @rounding)

    claim if rate.units == 0 {
      fails :division_by_zero
    } else if fits(units) {
      succeeds and result.units == units
    } else {
      fails :overflow
    }

    if rate.units == 0 { fail :division_by_zero }

    // No rate is large enough to bring a product that isn't even Wide back into range.
    product = (i128(a.units) * 100).checked_mul(10.pow(D.places)) else fail :overflow
    D.units(ratio(Wide.of(product) else fail :overflow, rate.units, @rounding))
  }
}

// For weights and rates with more places than the money. Each step is worked out to D's places by
// `steps`, and the calculator rounds its answers, items and percentages to the money's.
pub type MoneyRounding<D: Decimal> {
  steps: FixedPoint<D>,
  pub readonly places: Int,
  pub readonly rounding: Round,
} where 0 <= places <= D.places

pub data InvalidPlaces { places: Int, most: Int }

InvalidPlaces is Shown {
  fn text(self) -> Text { "Money can have from 0 to {@most} places, but not {@places}" }
}

pub fn MoneyRounding.new(
  steps: FixedPoint<D>,
  places: Int,
  rounding: Round = :half_up,
) -> MoneyRounding<D> fails InvalidPlaces {
  claim succeeds == (0 <= places <= D.places)
  claim if succeeds {
    identical(result.steps, steps) and result.places == places and result.rounding == rounding
  }

  if not 0 <= places <= D.places { fail InvalidPlaces { places, most: D.places } }
  MoneyRounding { steps, places, rounding }
}

pub MoneyRounding<D: Decimal> is Arithmetic {
  Number = D

  fn has_money_rounding(self) -> Bool { true }

  fn round_to_money(self, number: D) -> D {
    spec units =
      rounded(number.units, 10.pow(D.places - @places), @rounding) * 10.pow(D.places - @places)

    claim if fits(units) { succeeds and result.units == units } else { fails :overflow }

    // No fraction of a cent is left, and less than a cent is gained or lost.
    claim if succeeds { result.units % 10.pow(D.places - @places) == 0 }
    claim if succeeds {
      (result.units - number.units).abs() < 10.pow(D.places - @places)
    }

    cent = 10.pow(D.places - @places)
    D.units(ratio(number.units, cent, @rounding).checked_mul(cent) else fail :overflow)
  }

  // The money's places, and any more up to the last that isn't zero: 40.00, 1.459.
  fn format(self, number: D) -> Text {
    full = number.text()
    (whole, digits) = full.cut('.')
    fraction = (digits else "").trim_end_chars("0").pad_end(@places, '0')
    if fraction.is_empty() { whole } else { "{whole}.{fraction}" }
  }

  fn zero(self) -> D { @steps.zero() }
  fn hundred(self) -> D { @steps.hundred() }
  fn parse(self, digits: Str) -> D? { @steps.parse(digits) }
  fn add(self, a: D, b: D) -> D { @steps.add(a, b) }
  fn subtract(self, a: D, b: D) -> D { @steps.subtract(a, b) }
  fn multiply(self, a: D, b: D) -> D { @steps.multiply(a, b) }
  fn divide(self, a: D, b: D) -> D { @steps.divide(a, b) }
  fn scale(self, a: D, b: D, c: D) -> D { @steps.scale(a, b, c) }
  fn hundredth(self, rate: D) -> D { @steps.hundredth(rate) }
  fn multiply_by_percent(self, a: D, rate: D) -> D { @steps.multiply_by_percent(a, rate) }
  fn divide_by_percent(self, a: D, rate: D) -> D { @steps.divide_by_percent(a, rate) }
}

// An i128 that can be negated.
type Wide = i128 where it >= -0x7fff_ffff_ffff_ffff_ffff_ffff_ffff_ffff

// Returns top ÷ bottom. The sign is moved off the bottom, since a proof can't tell what `div_round`
// does if that's negative.
fn ratio(top: Wide, bottom: Wide, rounding: Round) -> Int fails ArithmeticError {
  spec units = rounded(top, bottom, rounding)

  claim if bottom == 0 {
    fails :division_by_zero
  } else if fits(units) {
    succeeds and result == units
  } else {
    fails :overflow
  }

  numerator = if bottom < 0 { -top } else { top }
  quotient = numerator.div_round(bottom.abs(), rounding) else fail :division_by_zero

  // An app's release proves this again without our saved proofs, so keep these steps.
  spec divisor = if bottom < 0 { -bottom } else { bottom }
  spec below = numerator.floor_div(divisor)
  prove quotient == below or quotient == below + 1

  // Each rounding picks the same one of those two as the spec does.
  prove quotient == rounded(numerator, divisor, rounding) by { cases rounding }

  // Moving the sign didn't change the answer.
  prove quotient == units

  Int.of(quotient) else fail :overflow
}

spec fn fits(units: Int) -> Bool { Int.min_value() <= units <= Int.max_value() }

// The exact fraction, rounded once to a whole number.
spec fn rounded(numerator: Int, denominator: Int, rounding: Round) -> Int {
  if denominator == 0 { return 0 }
  top = if denominator < 0 { -numerator } else { numerator }
  bottom = if denominator < 0 { -denominator } else { denominator }
  below = top.floor_div(bottom)
  excess = top.floor_mod(bottom)
  is_tie = 2 * excess == bottom
  is_past_half = 2 * excess > bottom
  goes_above = match rounding {
    :floor => false
    :ceiling => true
    :up => top > 0
    :down => top < 0
    :half_up => is_past_half or (is_tie and top > 0)
    :half_down => is_past_half or (is_tie and top < 0)
    :half_even => is_past_half or (is_tie and below.floor_mod(2) == 1)
  }

  if excess > 0 and goes_above { below + 1 } else { below }
}
