// The × that a number or a "(" implies, which nobody pressed.

import calckeys { Digit, Key, Operator, Order }
import ./helpers { after, continued, corrected, largest_usd, paper, press_all, shown }
import ./number_types { Small }
import ./pocket { expect_nothing_to_repeat, face, pressed, total_text }
import ./sessions { Session }

test "a number beside a parenthesis multiplies, and the tape says so" {
  expect after("2 (3) (4) 5").entries() == after("2 × (3) × (4) × 5").entries()
}

test "a digit multiplies a percentage that follows a parenthesis" {
  expect shown("200 + (10) % 5 =", :precedence) == "300.00"
  expect shown("200 + (10) % 5 =", :immediate) == "1100.00"
}

test "an implied multiplication can bring an error to light" {
  expect shown(each("1 ÷ (0) 5", "1 ÷ 0 (")) == "Can't divide by zero"
}

test "an implied × is left out, unless it gets a number" {
  order = each(Order.all)
  expect shown("(12 + 5) 9 C =", order) == "17.00"
  expect shown("(12 + 5) 9 C 3 =", order) == "51.00"
}

test "a × that's pressed where an implied one was left out isn't taken for it" {
  expect after("{largest_usd} M+ 2 ( M+ ⌫ × ( ⌫").pending_operator() == :multiply
}

test "backspace takes back the × that a parenthesis implied" {
  order = each(Order.all)
  expect shown("12 ( ⌫ =", order) == "12.00"
  expect shown(each("12 + 5 ( ⌫ =", "(12 + 5) ( ⌫ =", "12 + 5 ( ( ) ⌫ ⌫ ⌫ ="), order) == "17.00"
}

test "backspace keeps a × that was pressed or corrected, and an MC" {
  expect after("2 ( ⌫ × ( ⌫").entries() == after("2 ×").entries()
  expect after("2 ( 3 × ( ⌫").entries() == after("2 ( 3 ×").entries()
  expect after("2 ( MC ⌫").entries() == after("2 MC").entries()

  var calculator = after("2 (")
  calculator.correct(1, :operator(each(Operator.all)))
  kept = copy calculator.entries()[..2]
  calculator.press(:backspace)
  expect calculator.entries() == kept
}

test "backspace takes an implied × back with a parenthesis, whatever implied it" {
  var calculator = after("(12 + 5) {each("9", "MR")} C ( ⌫", each(Order.all))
  expect calculator.display() == "17.00" and calculator.pending_operator() is none
  expect calculator.entries() == after("(12 + 5)").entries()
  calculator.press(:equals)
  expect calculator.display() == "17.00"
}

test "an MC between an implied × and its parenthesis stands" {
  expect after("(12 + 5) 9 MC C ( ⌫").entries() == after("(12 + 5) MC").entries()
}

test "a × that was pressed still squares" {
  order = each(Order.all)
  expect shown(each("(12 + 5) 9 C × =", "(12 + 5) 9 MC C × ( ⌫ ="), order) == "289.00"
  expect shown("12 × 99 C ( ⌫ =", order) == "144.00"
}

test "equals takes off the tape an implied × that a mended error left behind" {
  order = each(Order.all)
  waiting = corrected(after("8 ÷ 0 (", order), 2, :number(2))
  expect waiting.display() == "4.00" and waiting.pending_operator() == :multiply

  calculator = continued(waiting, each("=", "= ="))
  expect calculator.display() == "4.00" and paper(calculator) == "8.00 | ÷ 2.00 | = 4.00"
  expect continued(waiting, each("MC =", "( ⌫ =", "⌫ =")).display() == "4.00"

  implied_by_digit = corrected(after("8 ÷ (0) 5", order), 3, :number(2))
  expect continued(implied_by_digit, "=").display() == "4.00"
}

test "backspace and M+ leave on the tape an implied × that has nothing after it" {
  waiting = corrected(after("8 ÷ 0 (", each(Order.all)), 2, :number(2))
  backspaced = continued(waiting, "⌫")
  expect backspaced.display() == "4.00" and backspaced.pending_operator() == :multiply

  stored = continued(waiting, "M+")
  expect stored.memory() == 4 and paper(stored) == "8.00 | ÷ 2.00 | × | M+ 4.00"
}

test "an operator takes the place of an implied × that brought an error up" {
  failed = after("8 ÷ 0 ( +", each(Order.all))
  expect failed.display() == "Can't divide by zero"

  waiting = corrected(failed, 2, :number(2))
  expect waiting.display() == "4.00" and waiting.pending_operator() == :add
  expect continued(waiting, "1 =").display() == "5.00"
}

test "an implied × that was left behind can be given a number, or be pressed or corrected" {
  order = each(Order.all)
  waiting = corrected(after("8 ÷ 0 (", order), 2, :number(2))
  expect continued(waiting, "5 =").display() == "20.00"
  expect continued(waiting, "× =").display() == "16.00"
  expect continued(corrected(waiting, 3, :operator(:multiply)), "=").display() == "16.00"

  pressed_during_error = corrected(after("8 ÷ 0 ( ×", order), 2, :number(2))
  expect continued(pressed_during_error, "=").display() == "16.00"
}

test "a × is still only implied after a × that's ignored, or a key that's taken back" {
  (keys, zero_at, later) = each<(Text, Int, Text)>(
    ("8 ÷ 0 ( 5 ×", 2, "="),
    ("(8 ÷ 0 (", 3, ") ⌫ ="),
    ("{largest_usd} M+ 8 ÷ 0 (", 4, "M+ ⌫ ="),
  )
  waiting = corrected(after(keys, each(Order.all)), zero_at, :number(2))
  expect continued(waiting, later).display() == "4.00"
}

test "a × that's pressed where a failed one was taken back isn't taken for it" {
  waiting = corrected(after("8 ÷ 0 ( ⌫ ×", each(Order.all)), 2, :number(2))
  expect continued(waiting, "=").display() == "16.00"
}

test "backspace takes back a stray digit after a parenthesis, and its ×" {
  order = each(Order.all)
  calculator = after("(12 + 5) 9 ⌫", order)
  expect calculator.display() == "17.00" and calculator.pending_operator() is none
  expect calculator.entries() == after("(12 + 5)").entries()
  expect shown("(12 + 5) 9 ⌫ =", order) == "17.00"
  expect shown("(12 + 5) 9 ⌫ = =", order) == "22.00"
  expect after("(12 + 5) 9 ⌫ M+", order).memory() == 17
  expect shown("(12 + 5) 9 ⌫ 2 =", order) == "34.00"
  expect after("(12 + 5) 9 ⌫ ⌫", order).entries() == after("(12 + 5").entries()
}

test "a stray number and its × go when a plain 0 would be left, however it was typed" {
  order = each(Order.all)
  stray = each(".", "9 C 8", "0", "9 ±", "9 C ±", "0.5 ⌫", "MR 9", "9 MC 8 ⌫")
  expect shown("(12 + 5) {stray} ⌫ =", order) == "17.00"
  expect shown("(12 + 5) 98 ⌫ ⌫ + 3 =", order) == "20.00"
  expect shown("200 + (10) % 5 ⌫ =", order) == "220.00"
}

test "until a plain 0 would be left, backspace only shortens a stray number" {
  order = each(Order.all)
  expect shown("(12 + 5) 98 ⌫ =", order) == "153.00"
  expect shown("(12 + 5) 0.5 ⌫", order) == "0."
  expect shown("(12 + 5) . ± ⌫", order) == "-0"
}

test "an MC stands when the digit before it is taken back" {
  calculator = after("5 M+ (12 + 5) 9 MC ⌫ =", each(Order.all))
  expect calculator.memory() is none
  expect paper(calculator) == "5.00 | M+ 5.00 | ( | 12.00 | + 5.00 | ) 17.00 | MC | = 17.00"
}

test "a zero still counts if it's typed, or left after a pressed × or an open parenthesis" {
  keys = each("(12 + 5) × 9 ⌫ =", "(12 + 5) 9 C × 9 ⌫ =", "(12 + 5) 0 =", "12 ( 7 ⌫ =")
  expect shown(keys, each(Order.all)) == "0.00"
}

test "a zero still counts if it's left after a × that was corrected" {
  var calculator = after("(12 + 5) 9", each(Order.all))
  calculator.correct(5, :operator(:multiply))
  press_all(edit calculator, "⌫ =")
  expect calculator.display() == "0.00"
}

test "backspace also takes back a digit after a × that a mended error left behind" {
  waiting = corrected(after("8 ÷ 0 (", each(Order.all)), 2, :number(2))
  calculator = continued(waiting, "5 ⌫")
  expect calculator.entries() == after("8 ÷ 2").entries() and calculator.total() == 4
}

// A digit, or else the point.
type Typed = Digit?

test "digits that are typed after a parenthesis and backspaced away leave no trace" (
  session: Session,
  number: Small,
  signs: List<Bool>,
  typed: List<Typed>,
  next: Key,
) {
  for moment in session.moments() {
    var before = pressed(moment, [:open])
    before.enter(number)
    before.press(:close)
    for is_percent in signs.first_items(2) {
      before.press(if is_percent { :percent } else { :negate })
    }

    slipped =
      pressed(before, typed.map(it => if it is some(digit) { :digit(digit) } else { Key.point }))
    if typed.is_empty() or slipped.error() is not none { continue }

    // The 0 of "0.5" goes with its point.
    displayed = slipped.display()
    count = displayed.size - if displayed.starts_with("0.") { 1 } else { 0 }
    changed = pressed(slipped, List.filled(count, Key.backspace))
    expect face(changed) == face(before) and total_text(changed) == total_text(before)
    expect face(pressed(changed, [next, :equals])) == face(pressed(before, [next, :equals]))
  }
}

// Ways to imply a ×, and to take away what came after it. `mend` corrects the last number to 1.
table Fumble | keys: Str {
  open       | "("
  close      | ")"
  bracketed  | "(2)"
  cleared    | "3 C"
  recalled   | "MR C"
  backspace  | "⌫"
  taken_back | "( ⌫"
  failure    | "÷ 0 ("
  percent    | "%"
  store      | "M+"
  forget     | "MC"
  mend       | ""
}

test "equals never squares with a × that was neither pressed nor corrected" (
  session: Session,
  fumbles: List<Fumble>,
  new_number: Small,
) {
  set_time_limit(120s)
  for moment in session.moments() {
    var calculator = copy moment
    for fumble in fumbles {
      press_all(edit calculator, fumble.keys)
      if fumble is :mend
          and calculator.entries().find_last_where(entry => entry is :number(_)) is some(at) {
        calculator.correct(at, :number(1)) catch _ {}
      }

      // A × that the session wrote may have been pressed, but no later one was.
      last = calculator.entries().find_last_where(entry => entry is :operator(_)) else continue
      if last < moment.entries().size or calculator.pending_operator() != :multiply { continue }
      answered = pressed(calculator, [:equals])
      expect answered.display() == total_text(calculator)
      rest = answered.entries().filter(entry => entry is not :memory_clear)
      expect rest[rest.size - 2] is not :operator(_)
      expect_nothing_to_repeat(session.numbers, answered, new_number)
    }
  }
}
