// The M line, which carries memory over to a new tape, and corrections to it.

import calckeys { Calculator, Entry, Key, Line, Order, recompute }
import ./helpers {
  Usd, after, cents, corrected, keyed, largest_fine, largest_usd, paper, press_all,
}
import ./number_types { Small, SmallNumbers }
import ./pocket { Face, Pocket, face, pressed, total_text }
import ./sessions { Session }

test "a new tape begins with what's in memory" {
  var calculator = after("5 M+ 2 + 3")
  calculator.start_new_tape()
  expect calculator.entries() == [:memory_carried(5)]
  expect calculator.display() == "0.00" and calculator.memory() == 5
  calculator.press(:memory_clear)
  calculator.start_new_tape()
  expect calculator.entries().is_empty()
}

test "a new tape's first line shows what's in memory, and its display is zero" {
  calculator = after("3 × 2.5 M+ NEW", each(Order.all))
  expect paper(calculator) == "M 7.50"
  expect calculator.display() == "0.00" and calculator.total() == 0 and calculator.memory() == 7.5
}

test "a running total is carried from tape to tape" {
  order = each(Order.all)
  keys = "19.99 M+ NEW 5.01 M+ MR"
  expect paper(after(keys, order)) == "M 19.99 | 5.01 | M+ 5.01 | MR 25.00"
  expect paper(after("{keys} {each("NEW", "NEW NEW")}", order)) == "M 25.00"
}

test "a negative amount is carried with its sign" {
  expect paper(after("4 M- NEW 10 + MR =", each(Order.all)))
    == "M -4.00 | 10.00 | + MR -4.00 | = 6.00"
}

test "a correction of another line leaves the M line alone" {
  var calculator = after("7.5 M+ NEW 2 + 3 M+ MR", each(Order.all))
  calculator.correct(1, :number(4))
  expect paper(calculator) == "M 7.50 | 4.00 | + 3.00 | M+ 7.00 | MR 14.50"
  expect calculator.memory() == 14.5
}

test "MC leaves the M line alone" {
  calculator = after("7.5 M+ NEW MC 2 M+", each(Order.all))
  expect paper(calculator) == "M 7.50 | MC | 2.00 | M+ 2.00" and calculator.memory() == 2
}

test "an error isn't carried to a new tape" {
  calculator = after("7.5 M+ 1 ÷ 0 = NEW", each(Order.all))
  expect paper(calculator) == "M 7.50"
  expect calculator.error() is none and calculator.display() == "0.00"
}

test "a memory of zero has an M line, and an empty one doesn't" {
  order = each(Order.all)
  expect paper(after("5 M+ 5 M- NEW", order)) == "M 0.00"
  expect after("5 M+ MC NEW", order).lines().is_empty()
}

test "a corrected M line is still the M line, and its amount stays off the display" {
  order = each(Order.all)
  expect after("45 M+ NEW", order).lines()[0].number_index == 0

  calculator = corrected(after("45 M+ NEW", order), 0, :number(54))
  expect paper(calculator) == "M 54.00" and calculator.entries() == [:memory_carried(54)]
  expect calculator.memory() == 54 and calculator.display() == "0.00" and calculator.total() == 0
}

test "the M line can only be corrected to a number" {
  var calculator = corrected(after("45 M+ NEW", each(Order.all)), 0, :number(54))
  entry =
    each<Entry<Usd>>(:operator(:add), :memory_recall, :memory_carried(1), :memory_corrected(1))
  expect calculator.correct(0, entry) fails :wrong_kind
  expect paper(calculator) == "M 54.00" and calculator.memory() == 54
}

test "memory is worked out again, and the next tape carries that over" {
  var calculator = corrected(after("45 M+ NEW 12 + 8 M+", each(Order.all)), 0, :number(54))
  expect paper(calculator) == "M 54.00 | 12.00 | + 8.00 | M+ 20.00"
  expect calculator.display() == "20.00" and calculator.memory() == 74

  calculator.correct(0, :number(-5))
  expect calculator.memory() == 15
  calculator.start_new_tape()
  expect paper(calculator) == "M 15.00"
}

test "an MR is worked out again, and equals still repeats" {
  order = each(Order.all)
  expect after("45 M+ NEW MR × 2 =", order).display() == "90.00"

  var calculator = corrected(after("45 M+ NEW MR × 2 =", order), 0, :number(54))
  expect calculator.display() == "108.00"
  expect paper(calculator) == "M 54.00 | MR 54.00 | × 2.00 | = 108.00"
  calculator.press(:equals)
  expect calculator.display() == "216.00"
}

test "an MR that equals repeats is the corrected amount" {
  var calculator = corrected(after("45 M+ NEW 2 + MR =", each(Order.all)), 0, :number(54))
  expect calculator.display() == "56.00"
  calculator.press(:equals)
  expect calculator.display() == "110.00"
}

test "a correction of the M line is refused if it would cause an error" {
  var calculator = after("45 M+ NEW 90 ÷ MR =", each(Order.all))
  expect calculator.correct(0, :number(0)) fails :causes(:division_by_zero)
  expect calculator.display() == "2.00" and calculator.memory() == 45
}

test "an MC still empties memory" {
  order = each(Order.all)
  calculator = corrected(after("45 M+ NEW MC 3 M+", order), 0, :number(0))
  expect paper(calculator) == "M 0.00 | MC | 3.00 | M+ 3.00" and calculator.memory() == 3
  expect corrected(after("45 M+ NEW MC", order), 0, :number(54)).memory() is none
}

test "typing carries on after the M line is corrected" {
  var calculator = corrected(after("45 M+ NEW 12 + 3.", each(Order.all)), 0, :number(54))
  expect calculator.display() == "3."
  press_all(edit calculator, "5 =")
  expect calculator.display() == "15.50"
}

test "a cleared entry stays cleared after the M line is corrected" {
  calculator = corrected(after("45 M+ NEW 12 × 99 C", each(Order.all)), 0, :number(54))
  expect calculator.pending_operator() == :multiply and calculator.total() == 12
}

test "zero leaves the M line on the tape, and memory holding zero" {
  var calculator = corrected(after("45 M+ NEW", each(Order.all)), 0, :number(0))
  expect paper(calculator) == "M 0.00" and calculator.memory() == 0
  calculator.start_new_tape()
  expect paper(calculator) == "M 0.00"
}

test "a correction of the M line can mend an error" {
  var calculator = after("{largest_usd} M+ NEW 1 M+", each(Order.all))
  expect calculator.display() == "Number too large"
  calculator.correct(0, :number(5))
  expect calculator.display() == "1.00" and calculator.memory() == 6
}

test "mending a sale that was keyed in again counts it twice" {
  var calculator = after("0 M+ NEW 90 ÷ MR M+ AC 2 M+", each(Order.all))
  expect calculator.memory() == 2
  calculator.correct(0, :number(45))
  expect calculator.memory() == 49
}

test "no correction gives an M line to a tape that was begun with memory empty" {
  var calculator = after("7 + 1 =", each(Order.all))
  calculator.correct(0, :number(54))
  expect calculator.display() == "55.00"
  expect calculator.correct(
    0,
    each<Entry<Usd>>(:memory_carried(1), :memory_corrected(1)),
  ) fails :wrong_kind
  expect paper(calculator) == "54.00 | + 1.00 | = 55.00" and calculator.memory() is none
}

test "with money rounding, a corrected M line is rounded on its way into memory, if it fits" {
  order = each(Order.all)
  expect recompute(cents, order, [:memory_corrected(1.459)]) == 0
  expect recompute(cents, order, [:memory_corrected(1.459), :memory_recall]) == 1.46
  expect recompute(cents, order, [:memory_corrected(largest_fine)]) fails :overflow
}

test "an M line that's corrected keeps its digits, and memory still holds only money" {
  var calculator = keyed(cents, "45 M+ NEW", each(Order.all))
  calculator.correct(0, :number(1.459))
  expect paper(calculator) == "M 1.459" and calculator.memory() == 1.46

  press_all(edit calculator, "MR × 100 =")
  expect paper(calculator) == "M 1.459 | MR 1.46 | × 100.00 | = 146.00"
  calculator.correct(0, :number(-2.005))
  expect paper(calculator) == "M -2.005 | MR -2.01 | × 100.00 | = -201.00"

  calculator.start_new_tape()
  expect paper(calculator) == "M -2.01"
}

test "a correction of the M line is refused if its rounding causes an error" {
  var calculator = keyed(cents, "45 M+ NEW 90 ÷ MR =", each(Order.all))
  expect calculator.correct(0, :number(largest_fine)) fails :causes(:overflow)
  expect calculator.correct(0, :number(0.004)) fails :causes(:division_by_zero)
  expect paper(calculator) == "M 45.00 | 90.00 | ÷ MR 45.00 | = 2.00" and calculator.memory() == 45
}

test "a tape's M line stays what memory held when it was begun, until it's corrected" (
  session: Session,
) {
  for tape in session.tapes() {
    var amount = tape.carried
    for at, calculator in tape.moments {
      if amount is not none and tape.actions.get(at - 1) is some(:correct(correction)) {
        var before = copy tape.moments[at - 1]
        (index, entry) = correction.aimed_at(before)
        var is_accepted = true
        before.correct(index, entry) catch _ { is_accepted = false }
        if index == 0 and is_accepted { amount = correction.number }
      }

      lines = calculator.lines()
      expect lines.count(line => line.label == "M") == if tape.carried is none { 0 } else { 1 }
      if amount is some(carried) {
        expect lines[0] == Line {
          label: "M",
          amount: "{carried}",
          error: none,
          operator_index: none,
          number_index: 0,
        }
      }
    }
  }
}

fn begun_with(numbers: SmallNumbers, order: Order, amount: Small) -> Pocket? {
  var calculator = Calculator.new(numbers, order)
  calculator.enter(amount)
  calculator.press(:memory_add)
  if calculator.error() is not none { return none }
  calculator.start_new_tape()
  calculator
}

fn face_below_m_line(calculator: Pocket) -> Face {
  Face { ..face(calculator), lines: calculator.lines()[1..] }
}

test "a corrected M line acts as if that amount had been carried over" (
  numbers: SmallNumbers,
  order: Order,
  wrong: Small,
  right: Small,
  keys: List<Key>,
  next: Key,
) {
  var mistaken = begun_with(numbers, order, wrong) else return
  var meant = begun_with(numbers, order, right) else return

  // Keys alone seldom make an error that only one of the two amounts causes.
  lead = each<List<Key>>([], [:digit(7), :operator(:divide), :memory_recall, :equals])
  for key in lead + keys {
    // An error makes a calculator ignore keys, so the tapes would differ if only one had it.
    (after_wrong, after_right) = (pressed(mistaken, [key]), pressed(meant, [key]))
    if (after_wrong.error() is none) != (after_right.error() is none) {
      if after_right.error() is some(error) {
        expect corrected(after_wrong, 0, :number(right)) fails :causes(error)
      } else {
        expect corrected(after_wrong, 0, :number(right)).error() is none
      }

      continue
    }

    mistaken = after_wrong
    meant = after_right
    revised = corrected(mistaken, 0, :number(right))
    expect face_below_m_line(revised) == face_below_m_line(meant)
    expect total_text(revised) == total_text(meant)
    expect face_below_m_line(pressed(revised, [next, :equals]))
      == face_below_m_line(pressed(meant, [next, :equals]))
  }
}
