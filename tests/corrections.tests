import calckeys { Entry, Order }
import ./helpers { Usd, after, corrected, largest_usd, press_all }
import ./number_types { Small }
import ./pocket { face }
import ./sessions { Correction, Session }

test "a correction reaches later answers, percentages and repeats" {
  expect corrected(after("2 + 3 = × 10 ="), 0, :number(4)).display() == "70.00"
  expect corrected(after("200 + 10 % ="), 0, :number(300)).display() == "330.00"
  expect corrected(after("2 + 3 = = ="), 2, :number(10)).display() == "32.00"
  expect corrected(after("5 × ="), 0, :number(6)).display() == "36.00"
}

test "a corrected operator brings its own precedence" {
  expect corrected(after("2 + 3 + 4 ="), 3, :operator(:multiply)).display() == "14.00"
  expect corrected(after("2 + 3 +"), 3, :operator(:multiply)).pending_operator() == :multiply
}

test "a correction reaches memory, and what was recalled from it" {
  calculator = corrected(after("3 × 2.5 M+ AC 2 × 4 M+ MR"), 0, :number(4))
  expect calculator.memory() == 18 and calculator.display() == "18.00"
  expect corrected(after("5 M+ 2 + MR ="), 4, :number(1)).display() == "3.00"
}

test "typing carries on, unless it's that number that was corrected" {
  expect corrected(after("2 + 3."), 0, :number(4)).display() == "3."
  expect corrected(after(each("2 + 3.", "2 + 3. MC")), 2, :number(4)).display() == "4.00"
}

test "a correction can mend an error" {
  var calculator = corrected(after("8 ÷ 0 +"), 2, :number(2))
  press_all(edit calculator, "1 =")
  expect calculator.display() == "5.00"
}

test "an error that's already on the tape doesn't block a correction" {
  expect corrected(after("8 ÷ 0 ="), 0, :number(9)).error() == :division_by_zero
  expect corrected(after("5 M+ 8 ÷ 0 = AC MR"), 0, :number(6)).display() == "6.00"
}

test "a correction may change an entry's error, but not bring one up sooner" {
  expect corrected(after("{largest_usd} ÷ 0 ="), 2, :number(0.5)).error() == :overflow
  expect corrected(after("8 ÷ 2 + 1 ÷ 0 ="), 2, :number(0)) fails :causes(:division_by_zero)
}

test "mending an M+ doesn't get past a later MC" {
  expect corrected(after("8 ÷ 0 M+ AC MC 5 M+"), 2, :number(2)).memory() == 5
}

test "a correction that would cause an error is refused, and memory is kept" {
  var calculator = after("8 ÷ 2 M+ 1.")
  expect calculator.correct(2, :number(0)) fails :causes(:division_by_zero)
  expect calculator.entries() == after("8 ÷ 2 M+ 1.").entries()
  expect calculator.memory() == 4 and calculator.display() == "1."
}

test "only a number or an operator can be corrected, and only to its own kind" {
  var calculator = after("2 + 3 =")
  expect calculator.correct(each(-1, 4), :number(1)) fails :no_such_entry
  expect calculator.correct(each(1, 3), :number(1)) fails :wrong_kind
  expect calculator.correct(0, each<Entry<Usd>>(:operator(:add), :equals)) fails :wrong_kind
}

test "a correction is accepted if only the unfinished total would fail" {
  var calculator = after("12 ÷ 4", each(Order.all))
  calculator.correct(2, :number(0))
  expect calculator.display() == "0.00"
  expect ("{calculator.total()}" catch error { "{error}" }) == "Can't divide by zero"
}

test "a refusal says why" {
  calculator = after("12 ÷ 4 =", each(Order.all))
  (index, reason) = each(
    (2, "That would cause an error: Can't divide by zero"),
    (1, "That entry can't be changed in that way"),
    (4, "The tape has no such entry"),
  )
  expect (corrected(calculator, index, :number(0)).display() catch error { "{error}" }) == reason
}

test "a correction changes one entry or nothing" (session: Session, correction: Correction) {
  for before in session.moments() {
    (index, entry) = correction.aimed_at(before)
    var changed = copy before
    changed.correct(index, entry) catch _ {
      expect face(changed) == face(before)
      continue
    }

    written: Entry<Small> = match before.entries()[index] {
      :memory_carried(_) | :memory_corrected(_) if session.numbers.has_money =>
        :memory_corrected(correction.number)
      :memory_carried(_) => :memory_carried(correction.number)
      else => entry
    }

    expect changed.entries()
      == before.entries()[..index] + [written] + before.entries()[index + 1..]
    expect changed.error() is none or before.error() is not none
  }
}
