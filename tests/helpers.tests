import calckeys { Calculator, Key, Order }
import calckeys/arithmetic { Arithmetic }
import calckeys/fixed_point { FixedPoint }

pub type Usd = Decimal(2)
pub type Fine = Decimal(6)
pub type Till = Calculator<FixedPoint<Usd>>

pub const dollars = FixedPoint<Usd> {}
pub const largest = "92233720368547758.07"

// Presses a key for each character, apart from spaces. The word NEW starts a new tape.
pub fn press_all<A: Arithmetic>(edit calculator: Calculator<A>, keys: Str) {
  for word in keys.words() {
    if word == "NEW" {
      calculator.start_new_tape()
    } else {
      for key in keys_of(word) { calculator.press(key) }
    }
  }
}

pub fn keys_of(word: Str) -> List<Key> {
  match word {
    "AC" => [:all_clear]
    "CE" => [:clear_entry]
    "M+" => [:memory_add]
    "M-" => [:memory_subtract]
    "MR" => [:memory_recall]
    "MC" => [:memory_clear]
    else => word.char_list().map(char => Key.from_char(char) else panic("that isn't a key"))
  }
}

pub fn after(keys: Str, order: Order = :precedence) -> Till {
  var calculator = Calculator.new(dollars, order)
  press_all(edit calculator, keys)
  calculator
}

pub fn shown(keys: Str, order: Order = :precedence) -> Text { after(keys, order).display() }

pub fn paper<A: Arithmetic>(calculator: Calculator<A>) -> Text {
  calculator.lines().map(line => Text("{line.label} {line.amount}".trim())).join(" | ")
}
