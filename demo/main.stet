// A checkout: three coffees and a cake with 10% off, and then it turns out to be four coffees.

import calckeys { Calculator, Key }
import calckeys/fixed_point { FixedPoint }

type Usd = Decimal(2)
type Till = Calculator<FixedPoint<Usd>>

fn main() {
  var till = Calculator.new(FixedPoint<Usd> {}, :precedence)

  Console.print("key   display  pending  clear")
  for char in "3*2.5-+9C4-10%=".chars {
    if Key.from_char(char) is some(key) { till.press(key) }
    pending = till.pending_operator()?.symbol else " "
    Console.print(
      "{char}{till.display().pad_start(12)}  {pending}        {till.clear_meaning().label}"
    )
  }

  print_tape(till)

  // A screen would take the index from the line that was tapped.
  if till.lines()[0].number_index is some(index) { till.correct(index, :number(4)) }
  print_tape(till)
  Console.print("\nTo pay: {till.total()}")
}

fn print_tape(till: Till) {
  Console.print("")
  for line in till.lines() {
    Console.print("{line.label.pad_end(3)}{line.amount.pad_start(10)}")
  }
}
