# calckeys
calckeys is a Stet package that gives a checkout screen or an amount field a built-in calculator. You choose the number type, draw the keys and pass in each press. It gives back the display and a running tape, and handles half-typed numbers, parentheses, memory, percent, repeated equals and corrections to the tape.

## Getting started
Make an app, and add this package's folder to it:

```sh
stet new till tool empty
cd till
stet add PATH/TO/calckeys local/calckeys
```

Put this in src/main.stet. It keys in three coffees at 2.50 with 10% off, and then corrects the three to four.

```stet file=src/main.stet
import local/calckeys { Calculator, Key }
import local/calckeys/fixed_point { FixedPoint }

type Usd = Decimal(2)

fn main() {
  var till = Calculator.new(FixedPoint<Usd> {}, :precedence)
  for char in "3*2.5-10%=".chars {
    till.press(Key.from_char(char) else panic("that isn't a key"))
  }

  Console.print("Display: {till.display()}")

  till.correct(0, :number(4))
  for line in till.lines() { Console.print("{line.label.pad_end(2)}{line.amount.pad_start(7)}") }
  Console.print("To pay: {till.total()}")
}
```

Then `stet run` prints this:

```text file=expected_output.txt
Display: 6.75
     4.00
×    2.50
−   10.00
%    1.00
=    9.00
To pay: 9.00
```

demo/main.stet is a longer program, which also prints each key's effect. Run it from this package's folder with `stet run demo/main.stet`. Before you take money with this package, read [Limits](#limits).

## Calls
An *entry* is anything on the tape, such as a number, an operator or an equals. Only in the names `:clear_entry` and `:entry` does it mean the number that's being given, as it does on a keypad.

| Call | What it does |
|-|-|
| `Calculator.new(arithmetic, order)` | It makes a calculator. `2 + 3 × 4` is 20 if the order is `:immediate`, and 14 by `:precedence`. |
| `press(key)` | It takes `:digit(n)`, `:point`, `:backspace`, `:negate`, `:percent`, `:operator(o)`, `:open`, `:close`, `:equals`, `:clear`, `:clear_entry`, `:all_clear`, `:memory_add`, `:memory_subtract`, `:memory_recall` or `:memory_clear`. The operators are `:add`, `:subtract`, `:multiply` and `:divide`. |
| `enter(number)` | It puts in a number without typing it. The next number, whether entered, typed or recalled, replaces it unless an operator comes between. So press + between two scanned prices: after `12 +`, entering 3.50 and then 4.50 comes to 16.50, and the 3.50 isn't on the tape. |
| `display()` | It gives the text to show. `value()` and `error()` give the same as data. |
| `pending_operator()` | It gives the operator to highlight, if any. |
| `clear_meaning()` | It says whether `:clear` now clears the `:entry` (C) or `:everything` (AC). |
| `memory()`, `open_parentheses()` | They give what the display's indicators need. |
| `total()` | It gives the amount for a Done button. It finishes `12 + 5` without an equals, never repeats an operation, and leaves out an operator that has no operand yet. |
| `lines()` | It gives the tape to show. Each line has a label, an amount and the indexes that can be corrected. |
| `entries()` | It gives the tape as data, which `recompute(arithmetic, order, entries)` works out from scratch. An equals that took an operator off the tape is the entry `:total`. The M line is `:memory_carried`, or `:memory_corrected` once it's corrected with money rounding. |
| `correct(index, entry)` | It replaces a number, an operator or the M line's amount, and recomputes what follows, including memory. It fails if that would cause a new error. |
| `start_new_tape()` | It drops the tape and the calculation, and keeps memory. The tape grows until you call this. |

A key doesn't recompute the tape, so it stays fast on a long one. `lines`, `correct` and `recompute` take time in proportion to its length.

An amount field might use those calls like this:

```stet file=src/tip.stet
import local/calckeys { Calculator }
import local/calckeys/fixed_point { FixedPoint }

type Usd = Decimal(2)

test "a tip on a corrected bill" {
  var calculator = Calculator.new(FixedPoint<Usd> {}, :precedence)
  calculator.enter(40)  // The amount that the field already held.
  calculator.press(:operator(:add))
  expect calculator.pending_operator() == :add

  calculator.press(:digit(5))
  expect calculator.display() == "5" and calculator.clear_meaning().label == "C"

  calculator.press(:percent)
  calculator.press(:equals)
  expect calculator.display() == "42.00"

  calculator.correct(0, :number(60))
  expect calculator.total() == 63
}
```

### A keyboard
`Key.from_char` gives a key for these characters, and none for any other:

| Characters | Key |
|-|-|
| `0` to `9`, and `.` | The digits and the point |
| `+`, `-` or `−`, `*` or `×`, `/` or `÷` | The operators |
| `(`, `)`, `%`, `±`, `=`, `⌫` | The parentheses, percent, negate, equals and backspace |
| `c` or `C` | `:clear` |

**Your app must map or refuse a comma itself.** It stands for no key, since it may be a decimal point or may group thousands. An app that just skips such characters takes `12,50 + 3 =` as 1253.

## What the keys mean
C is the clear key, ⌫ is backspace, and M+, M−, MR and MC are the memory keys.

### Operators, equals and percent
| Keys | Display | Rule |
|-|-|-|
| `2 + × 4 =` | 8 | A second operator replaces the first. |
| `2 + 3 = =` | 8 | Equals repeats the last operation that was carried out. |
| `2 × 3 = 10 =` | 30 | Equals repeats that operation on a new number too. |
| `5 × =` | 25 | Times and then equals squares, unless the × was only implied. |
| `12 + 5 + =` | 17 | Equals leaves out a last +, − or ÷. |
| `12 + 5 + = =` | 17 | Once equals has left out an operator, there's nothing to repeat, even on a new number. |
| `200 + 10 % =` | 220 | After + or −, a percentage is of what came before. |
| `200 × 7.5 %` | 15 | After × or ÷, percent finishes the product, so the rate isn't rounded first. |
| `50 %` | 0.5 | With no operator before it, percent divides by 100, and rounds as your type does. |

### Clearing, and an operator that has no operand
| Keys | Display | Rule |
|-|-|-|
| `2 + 99 C 3 =` | 5 | Clear takes out the number that's being given. A second clear ends the calculation. |
| `12 × 99 C =` | 12 | An operator that's followed only by a cleared number is left out, and nothing is squared or repeated. |
| `12 × ( ( 7 C =` | 12 | An operator that's followed only by open parentheses is left out too, with or without a cleared number. |
| `(12 + 5) 9 C M+` | 17 | M+, M− and `total()` leave out the same operators, even an implied ×. |
| `(12 × 99 C)` | 12 | A ")" leaves out an operator and its cleared number inside that parenthesis. |
| `12 × 9 ⌫ =` | 0 | A zero counts if it was typed, entered, recalled or left by backspace. |
| `12 × 99 C % =` | 0 | A cleared number counts as zero if % is pressed on it, or if it has no operator before it. |
| `12 × ( 7 C ) =` | 0 | A parenthesis that's closed with nothing in it, or only a cleared number, is zero. |

A cleared number can be typed over or corrected, and then counts, until a key leaves it out. That key takes it off the tape, with its operator and any open parentheses between them, so no correction brings it back. An MC makes no difference.

### Parentheses and the implied ×
| Keys | Display | Rule |
|-|-|-|
| `2 ( 3 + 4 =` | 14 | A number beside a parenthesis implies a ×, and equals closes what's open. |
| `12 ( ⌫ =` | 12 | Backspace takes back a parenthesis, and an implied × just before a "(". |
| `(12 + 5) 9 C ( ⌫ =` | 17 | An implied × goes with the "(" after it even if something else first implied it. |
| `(12 + 5) 9 ⌫ =` | 17 | Where backspace would leave a plain 0 just after an implied ×, both go. |

An implied × counts as pressed once you press × in its place, or correct it. Until then, if it's left with nothing after it, equals takes it off the tape and repeats nothing. So after `8 ÷ 0 (`, correcting the 0 to 2 and pressing equals shows 4.

### Errors
The last two rows are by precedence, in a type that can't hold 10.

| Keys | Display | Rule |
|-|-|-|
| `8 + 1 ÷ 0 = ⌫ 4 =` | 8.25 | Backspace takes back a key that caused an error. |
| `5 + 5 + ÷ 2 =` | 7.5 | An operator replaces one that caused an error. |
| `5 + 5 + 1 ÷ 2 =` | Number too large | Operators are ignored too once any other key, or an entered number, has been ignored during that error. |

### Memory and the M line
M+ and M− finish the calculation first, so `3 × 2 M+ 4 M+ MR` shows 10.

A new tape's display is zero. Unless memory is empty, its first line is labeled M and shows what memory held when the tape was begun, so `3 × 2.5 M+` carries over as `M 7.50`. Keys, and corrections to other lines, leave that line alone.

The M line is corrected like any other number, by `correct(0, :number(54))`. It's still the M line, and memory and every later line become what they'd be if 54 had been carried over. The amount only reaches the display by an MR. It may be negative, or zero, which leaves memory holding zero rather than empty. Typing, a cleared number and the highlighted operator aren't disturbed. A tape that was begun with memory empty has no M line, and no correction gives it one.

## Money rounding
Weights and tax rates have more places than the money. Give the calculator a type that's fine enough for them, and choose the money's places and how it's rounded:

```stet file=src/scales.stet
import local/calckeys { Calculator, Key }
import local/calckeys/arithmetic { ArithmeticError }
import local/calckeys/fixed_point { FixedPoint, MoneyRounding }

type Usd = Decimal(2)
type Fine = Decimal(6)

fn charge(price: Usd, weight_keys: [Key]) -> Usd {
  cents = MoneyRounding.new(FixedPoint<Fine> {}, places: 2, rounding: :half_up)
  var till = Calculator.new(cents, :precedence)

  // Neither conversion loses a digit, since Fine has more places, and the total is whole cents.
  till.enter(Fine.from_decimal(price, :down) else fail ArithmeticError.overflow)
  till.press(:operator(:multiply))
  for key in weight_keys { till.press(key) }
  Usd.from_decimal(till.total(), :down) else fail ArithmeticError.overflow
}

test "1.459 kg at 19.99" {
  expect charge(19.99, [:digit(1), :point, :digit(4), :digit(5), :digit(9)]) == 29.17
}
```

`MoneyRounding.new` fails with `InvalidPlaces` unless the money has from none up to the type's own. Each step is still worked out to the type's places, by the `FixedPoint` that you pass, and a number that's typed, entered or corrected keeps them all. Pass the same arithmetic to `recompute`.

| Keys | Display | Rule |
|-|-|-|
| `1.459 =` | 1.46 | Equals, M+, M− and `total()` round their answer. |
| `100 ÷ 12 = × 7 =` | 58.31 | What comes after an answer goes on from the rounded amount. |
| `100 ÷ 12 × 7 =` | 58.33 | Nothing is rounded to money between the steps of a run of × and ÷. |
| `(1.459 + 0.256) × 40 =` | 68.60 | Nothing is rounded to money inside parentheses, or by a ")". |
| `2.99 × 1.245 +` | 3.72 | Outside parentheses, + and − round each side first, and show the amount so far. |
| `1.459 + × 40 =` | 58.36 | A rounding goes when the key that caused it is replaced, left out or corrected. |
| `19.99 + 8.875 %` | 1.77 | Outside parentheses, a percentage that follows an operator is rounded. |
| `7.5 %` | 0.075 | A percentage alone is a rate, and keeps its digits. |
| `1000 × 1.08875 = 19.99 =` | 21.76 | A repeated equals works as it would outside parentheses, so a repeated × or ÷ keeps its operand's digits. |
| `2 − 0.005 = =` | 1.98 | A repeated + or − rounds its operand, so this line is `− 0.01 = 1.98`. |

The display and the tape show the money's places, and beyond them only up to the last digit that isn't zero: 40.00, 1.459. A number that's being typed shows as it's typed. A rounded amount that doesn't fit is the error "Number too large".

## Limits
Each of these could cost your user money.

- **A rate that comes first is rounded to your type's places.** With two, `7.5 % × 200 =` is 16, though `200 × 7.5 %` is 15. This eases with more places: with six, both are 15.
- **A digit that doesn't fit is ignored, and later ones are still tried.** With 18 places, the largest number is about 9.22, so `12.5` is typed as 1.5.
- **A correction can revive a sale that failed and was keyed in again, so that it counts twice.** After `0 M+`, a new tape and `90 ÷ MR M+ AC 2 M+`, memory holds 2. Correcting the M line to 45 also mends the first M+, so memory then holds 49, and not 47. `correct` doesn't tell your app that it has mended an old error.
- **Mending an error doesn't bring back the keys that were ignored during it.** They were never on the tape.

The rest come with money rounding. Their examples have six places at each step, and money of two.

- **Memory holds only money, so it can't keep a weight or a rate.** `1.459 M+` stores 1.46. So does correcting the M line to 1.459, though that line keeps every digit.
- **Each step is rounded to the type's places before it's rounded to money.** So `0.009999 × 0.5 =` is 0.01, though 0.0049995 is less than half a cent.
- **Money that's always rounded down or up can be a whole cent out, and not just near a tie.** `10 ÷ 3 × 3 =` is 9.99 with `:down`, and `20 ÷ 3 × 3 =` is 20.01 with `:up`. More places don't help. With `:half_up`, they're 10.00 and 20.00.
- **A rate that's rounded to cents and then multiplied up carries its error with it.** Tax of 8.875% on 1000 should make 1088.75. But `8.875 M+ 1000 + MR % =` is 1088.80, and in immediate order, `1 + 8.875 % × 1000 =` is 1090.00. Both `1000 + 8.875 % =` and `(1 + 8.875 %) × 1000 =` are right.

## Your own number type
`FixedPoint` serves any `Decimal` type that has no `where`. For another, implement `Arithmetic`:

```stet file=src/floats.stet
import local/calckeys { Calculator, Key }
import local/calckeys/arithmetic { Arithmetic, ArithmeticError }

data Floats {}

Floats is Arithmetic {
  Number = F64

  fn zero(self) -> F64 { 0.0 }
  fn hundred(self) -> F64 { 100.0 }

  // A key is ignored if this refuses the digits, so it's the place to limit their length.
  // Don't count the sign, or ± would be ignored on a number of full length.
  fn parse(self, digits: Str) -> F64? {
    if digits.trim_prefix("-").size <= 12 { digits.to_float() } else { none }
  }

  fn format(self, number: F64) -> Text { "{number}" }

  fn add(self, a: F64, b: F64) -> F64 { finite(a + b) }
  fn subtract(self, a: F64, b: F64) -> F64 { finite(a - b) }
  fn multiply(self, a: F64, b: F64) -> F64 { finite(a * b) }

  fn divide(self, a: F64, b: F64) -> F64 {
    if b == 0.0 { fail :division_by_zero }
    finite(a / b)
  }
}

fn finite(x: F64) -> F64 { if x.is_finite() { x } else { fail ArithmeticError.overflow } }

test "an eighth" {
  var calculator = Calculator.new(Floats {}, :immediate)
  for key in [Key.digit(1), :operator(:divide), :digit(8), :equals] { calculator.press(key) }
  expect calculator.display() == "0.125"
}
```

A percentage multiplies and then divides. To round only once, as `FixedPoint` does, supply `scale` too. If your type can't hold 100, supply `hundredth`, `multiply_by_percent` and `divide_by_percent` instead.

For money rounding, supply two more: `has_money_rounding`, which returns true, and `round_to_money`. That fails with `:overflow` if the amount doesn't fit, and should leave an amount that's already money as it is. Your own `format` still decides what's shown.

## What's proved, and what's only tested
In short, it's proved that the display, the total, memory and the tape agree with each other:
- Recomputing the tape gives what's displayed, and the tape accounts for what's in memory.
- An error never changes memory, and a second operator in a row acts as if it were the only one.
- Clearing a number keeps the calculation before it, and a correction replaces only the entry that you chose.
- The total never counts an operator that has no operand yet.
- With money rounding, the total is an amount that your rounding gives.
- Each step of `FixedPoint` is exact, or is rounded once.

Three things that those proofs build on are only tested:
- **It's only tested that the answer is the right one.** This takes in the tables of keys above: what each key works out, and which amounts are rounded.
- **Most of what each key writes on the tape is only tested.** Examples are that it keeps every digit that you gave, that only a new tape writes an M line, and that keys leave that line alone.
- **It's only tested when a number counts as being typed, or as cleared.** An example is whether typing carries on after you correct an ordinary line.

The proofs hold after any keys and corrections, in either order of evaluation, with money rounding or without. They hold for any arithmetic that doesn't panic or hang. The sections below say just what each one covers, and proved.stet leads from each rule in NOTES.md to its claims. Run `stet prove` to check them.

### The display and the keys
- **The display.** Recomputing `entries()` gives the displayed number, or the displayed error. A half-typed number reads as that number too. How digits are spelled as they're typed is only tested.
- **Operators.** Two in a row leave the calculator exactly as the second alone does, even if the first caused an error.
- **The highlight.** Pressing an operator highlights it, but nothing is highlighted during an error. The highlighted operator is always the last thing on the tape, apart from an MC or a cleared number.
- **Clearing.** Clearing a number shows zero, and keeps the tape up to its last operator, parenthesis, equals, M+ or M−. Calling `enter` next is the same as calling it without the clear. While a number is being typed, the clear key means C. Typing in place of a cleared number, and what the clear key means at other times, are only tested.
- **Backspace.** "(" and then backspace leave the tape as it was, unless the "(" replaced a cleared number or was pressed during an error. If the tape ended in an implied ×, the calculation is as it was before that ×. With no error showing, one digit straight after a ")" and then backspace leave the tape, the display and the total as they were, unless your type refused the digit. The same for several digits or a point is only tested, and so is everything else that backspace takes back.
- **Errors.** Once a key or an entered number has been ignored during an error, no later key or number changes the tape or ends the error, apart from backspace and clearing everything. Operators that are ignored for this reason stay ignored after a correction that leaves the error. It's only tested that backspace, clearing everything and a correction do end it.

### Equals and the total
- **`total()`.** Once a calculation is begun, the total is the number or the error that equals would show, unless equals would repeat, or square with a × that was pressed or corrected. Where equals would repeat, it's the displayed number, rounded to money if you chose that. It's only tested that it's zero before anything is entered.
- **An operator with no operand.** The total leaves out an operator that's followed by nothing but open parentheses, MCs and a cleared number, and counts the rest of the tape. So after a ")", an answer or a number that wasn't cleared, pressing an operator doesn't change the total. Nor does then calling `enter` and clearing that number. What a ")" leaves out is only tested, and so is that what's left out stays off the tape.
- **An implied ×.** A × only counts as pressed if the × key or a correction put it there. After any other last ×, equals shows `total()`, and the next equals repeats nothing. It's only tested that equals takes it off the tape, and that a × which was pressed or corrected does square.
- **A second equals.** After an equals that left out an operator, the next one repeats nothing. If you `enter` a number in between, it's at most rounded to money.

### Memory and the tape
- **Memory.** A key that causes an error, or is pressed during one, leaves memory as it was. So do `enter`, `start_new_tape`, and every key but M+, M− and MC.
- **M+ and M−.** They show `total()`, and add just that to memory or subtract it. With money rounding, the new memory is rounded too. If any of that fails, they show an error.
- **Memory on the tape.** Memory is what the M, M+, M− and MC lines come to, and an MR line shows what it held at that point. With money rounding, each sum is rounded, and so is a corrected M line.
- **`lines()`.** Every entry is on a line, in order, with the right indexes and error. A number or an M line shows its own amount. Any other amount is the number that was on the display at that point, so the % line of `200 + 10 %` shows 20. The labels are only tested, including the operand in a repeated equals' label.
- **A new tape.** It shows zero, and holds nothing but what memory carried over.

### Corrections
- **An accepted correction.** It replaces only the chosen entry, and puts no new error on the tape. `total()` may still fail afterwards, as when the 4 of an unfinished `12 ÷ 4` is corrected to 0.
- **A refused correction.** A correction is only refused if it would put a new error on the tape, if there's no such entry, or if it's of the wrong kind. A refusal gives a true reason, and changes nothing. It's only tested that one of the wrong kind is always refused.
- **The M line.** No correction gives a tape an M line, or takes it away. Correcting it leaves the other entries, typing and a cleared number as they were. Those entries then work out as if the new amount had been carried over, rounded to money if you chose that. That proof assumes that the M line itself never shows an error, which is only tested.

### Arithmetic
- **Money rounding.** The total, and any number that equals, M+ or M− shows, is an amount that your rounding gives, such as whole cents. The exception is an equals before anything is entered. Memory is such an amount too if the tape began with one or with none, even after the M line is corrected to a fraction of a cent.
- **`FixedPoint`.** Sums and differences are exact. Each product, quotient and percentage is rounded once, in the way that you chose, whatever its sign. Each fails just when the divisor is zero or the answer doesn't fit. `format` hides no digit. `parse`, `zero` and `hundred` are only tested.
- **`MoneyRounding`.** `new` refuses just the places that are out of range. An amount is rounded to a whole amount of money in the way that you chose, and that fails just when it doesn't fit. It's only tested that it turns the calculator's money rounding on, that each step is left to your `FixedPoint`, and what `format` shows.
- **Indexes and sums.** Every index and sum in the package is proved safe, and `stet prove` fails if one isn't, in fixed_point.stet as in the rest. The package's one `panic`, which is checked at run time, would take 2^63 open parentheses.

`FixedPoint` is proved here for types with 0, 2, 3 and 18 places, and `MoneyRounding` for 0, 6 and 18. Your app's release proves them again for its own type.

### How the rest is tested
`stet test --scripts` runs all of these but the last.

- Each subject, such as percent or the M line, has a file in tests/ with its cases. Most also try the rules in NOTES.md on generated sessions, such as by working memory out from the lines' labels and amounts.
- tests/side_by_side.tests gives the calculator and a slow, plain one the same keys, and compares their entries, display, highlight, clear key, memory and total after each. It tries every run of three keys from eighteen starting points, with two of the ten digits, and long generated sessions that also have corrections and new tapes. With money rounding, it does the same from eight starting points. The plain one (keypad.tests and worksheet.tests) shares none of the calculator's logic.
- tests/model.tests compares generated expressions with a separate evaluator.
- The scripts in test/ run this page's examples, and check that an app which adds this package can be released.
- slow/release_with_any_places.sh tries a release for every number of places, and is run by hand.
