// What the calculator needs to know about a number type.

pub module

// `other` is for a rule of your own type, such as "a weight can't be negative".
pub type ArithmeticError = division_by_zero | overflow | other(Text)

ArithmeticError is Shown {
  fn text(self) -> Text {
    match self {
      :division_by_zero => "Can't divide by zero"
      :overflow => "Number too large"
      :other(message) => message
    }
  }
}

// The calculator does no arithmetic of its own, and assumes no laws of yours. A value of the type
// that implements this can hold settings, such as how to round.
pub trait Arithmetic: Owned + Copy {
  type Number: Owned + Copy

  zero(self) -> Self.Number uses nothing
  hundred(self) -> Self.Number fails ArithmeticError uses nothing

  // Reads typed digits, such as "7", "-0" or "12.50". A point always has a digit on each side.
  // Return none for a number that's too long or too precise, and the key is ignored. That
  // includes ±, so don't count the sign in a limit on length.
  parse(self, digits: Str) -> Self.Number? uses nothing

  format(self, number: Self.Number) -> Text uses nothing

  add(self, a: Self.Number, b: Self.Number) -> Self.Number fails ArithmeticError uses nothing
  subtract(self, a: Self.Number, b: Self.Number) -> Self.Number fails ArithmeticError uses nothing
  multiply(self, a: Self.Number, b: Self.Number) -> Self.Number fails ArithmeticError uses nothing
  divide(self, a: Self.Number, b: Self.Number) -> Self.Number fails ArithmeticError uses nothing

  // Returns a × b ÷ c, for percentages. If your type rounds, replace this to round only once.
  scale(self, a: Self.Number, b: Self.Number, c: Self.Number) -> Self.Number
      fails ArithmeticError uses nothing {
    @divide(@multiply(a, b), c)
  }

  // The three uses of the percent key. Replace them if your type can't hold 100.
  hundredth(self, rate: Self.Number) -> Self.Number fails ArithmeticError uses nothing {
    @divide(rate, @hundred())
  }

  multiply_by_percent(self, a: Self.Number, rate: Self.Number) -> Self.Number
      fails ArithmeticError uses nothing {
    @scale(a, rate, @hundred())
  }

  divide_by_percent(self, a: Self.Number, rate: Self.Number) -> Self.Number
      fails ArithmeticError uses nothing {
    @scale(a, @hundred(), rate)
  }

  // For money rounding, return true here, and supply `round_to_money` too.
  has_money_rounding(self) -> Bool uses nothing { false }

  // Returns a whole amount of money, or fails with :overflow if that doesn't fit. It's also given
  // amounts that are whole already, such as a sum of prices, and should leave those as they are.
  round_to_money(self, number: Self.Number) -> Self.Number fails ArithmeticError uses nothing {
    number
  }
}
