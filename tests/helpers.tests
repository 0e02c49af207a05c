// The Decimal types that tests use, and the ways to set up a calculator and read it.

import calckeys { Calculator, Entry, Key, Order, recompute }
import calckeys/arithmetic { Arithmetic }
import calckeys/fixed_point { FixedPoint, MoneyRounding }

pub type Yen = Decimal(0)
pub type Usd = Decimal(2)
pub type Fine = Decimal(6)

// 10 doesn't fit.
pub type Ether = Decimal(18)

pub const largest_usd = Usd.units(Int.max_value())
pub const largest_fine = Fine.units(Int.max_value())

pub const dollars = FixedPoint<Usd> {}
pub const ether = FixedPoint<Ether> {}
pub const cents = money_with(2)

// Six places at each step, and money with this many.
pub fn money_with(places: Int, rounding: Round = :half_up) -> MoneyRounding<Fine> {
  MoneyRounding.new(FixedPoint<Fine> {}, places, rounding)
}

// A new calculator after these keys. Every such test also checks that its tape recomputes.
pub fn keyed<A: Arithmetic>(arithmetic: A, keys: Str, order: Order = :precedence) -> Calculator<A> {
  calculator = continued(Calculator.new(arithmetic, order), keys)
  recomputed = arithmetic.format(recompute(arithmetic, order, calculator.entries())) catch error {
    "{error}"
  }

  expect recomputed == (arithmetic.format(calculator.value()) catch error { "{error}" })
  calculator
}

// Most tests are in dollars.
pub fn after(keys: Str, order: Order = :precedence) -> Calculator<FixedPoint<Usd>> {
  keyed(dollars, keys, order)
}

pub fn shown(keys: Str, order: Order = :precedence) -> Text { after(keys, order).display() }

pub fn continued<A: Arithmetic>(take calculator: Calculator<A>, keys: Str) -> Calculator<A> {
  press_all(edit calculator, keys)
  calculator
}

pub fn corrected<A: Arithmetic>(
  take calculator: Calculator<A>,
  index: Int,
  entry: Entry<A.Number>,
) -> Calculator<A> {
  calculator.correct(index, entry)
  calculator
}

// Presses a key for each character, apart from spaces. The word NEW starts a new tape.
pub fn press_all<A: Arithmetic>(edit calculator: Calculator<A>, keys: Str) {
  for word in keys.words() {
    if word == "NEW" {
      calculator.start_new_tape()
    } else {
      for key in keys_of(word) { calculator.press(key) }
    }
  }
}

pub fn keys_of(word: Str) -> List<Key> {
  match word {
    "AC" => [:all_clear]
    "CE" => [:clear_entry]
    "M+" => [:memory_add]
    "M-" => [:memory_subtract]
    "MR" => [:memory_recall]
    "MC" => [:memory_clear]
    else => word.char_list().map(char => Key.from_char(char) else panic("that isn't a key"))
  }
}

pub fn paper<A: Arithmetic>(calculator: Calculator<A>) -> Text {
  calculator.lines().map(line => Text("{line.label} {line.amount}".trim())).join(" | ")
}
