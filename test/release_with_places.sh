#!/bin/sh
# Releases an app whose Decimal has this many places, or else 12. An app's release proves
# the claims of FixedPoint and MoneyRounding again for its own type, and a proof that passes at 2
# places may not at 12.
set -eu

places=${1:-12}
. test/scratch_app.sh

rm -f src/main.tests
cat > src/main.stet <<END
import local/calckeys { Calculator, Key }
import local/calckeys/fixed_point { FixedPoint, MoneyRounding }

type Amount = Decimal($places)

fn main() {
  var calculator = Calculator.new(FixedPoint<Amount> {}, :precedence)
  var till = Calculator.new(MoneyRounding.new(FixedPoint<Amount> { rounding: :down }, 0, :down), :precedence)
  for char in "2*4/2+0%=".chars {
    if Key.from_char(char) is some(key) { calculator.press(key) }
  }

  for char in "7/2=".chars {
    if Key.from_char(char) is some(key) { till.press(key) }
  }

  Console.print("{calculator.total() == 4} {till.display()}")
}
END
stet release
test "$(out/main)" = "true 3"
