import calckeys { Calculator, recompute }
import ./helpers { after, paper, press_all }
import ./number_types { Small }
import ./pocket { pressed, read_amount }
import ./sessions { Session }

fn printed(keys: Str) -> Text { paper(after(keys)) }

test "an operator shares a line with its operand" {
  expect printed("12 + 5 × (1 + 2) =") == "12.00 | + 5.00 | × ( | 1.00 | + 2.00 | ) 3.00 | = 27.00"
  expect printed("12 +") == "12.00 | +"
  expect printed("") == ""
}

test "a percentage and a change of sign show what they came to" {
  expect printed("200 - 10 % = ±") == "200.00 | − 10.00 | % 20.00 | = 180.00 | ± -180.00"
}

test "a repeated equals says what it repeated" {
  expect printed("2 + 3 = =") == "2.00 | + 3.00 | = 5.00 | + 3.00 = 8.00"
  expect printed("200 × 10 % = =").ends_with("= 20.00 | × 10.00% = 2.00")
  expect printed("2 ÷ 10 % = =").ends_with("= 20.00 | ÷ 10.00% = 200.00")
}

test "memory keys and all-clear have lines" {
  expect printed("5 M+ 2 M- AC 1 + MR MC")
    == "5.00 | M+ 5.00 | 2.00 | M− 2.00 | AC | 1.00 | + MR 3.00 | MC"
}

test "an error is on the line that caused it" {
  expect printed("1 ÷ 0 + AC") == "1.00 | ÷ 0.00 | + Can't divide by zero | AC"
  expect after("1 ÷ 0 =").lines().map(line => line.error) == [none, none, :division_by_zero]
}

test "a line says which entries can be corrected" {
  lines = after("2 + MR × (3) =").lines()
  expect lines.map(line => line.operator_index) == [none, 1, 3, none, none, none]
  expect lines.map(line => line.number_index) == [0, 2, none, 5, none, none]
}

test "no line is lost from the tape that's shown" (session: Session) {
  for calculator in session.moments() {
    lines = calculator.lines()
    for index, entry in calculator.entries() {
      if entry is :number(number) {
        expect lines.count(line => line.number_index == index and line.amount == "{number}") == 1
      } else if entry is :operator(operator) {
        expect lines.count(
          line => line.operator_index == index and line.label.starts_with(operator.symbol)
        ) == 1
      }
    }
  }
}

test "any other amount is what the calculation had come to at its line" (session: Session) {
  for calculator in session.moments() {
    entries = calculator.entries()
    var expected = List<Text>()
    for index, entry in entries {
      number = recompute(session.numbers, session.order, entries[..index + 1]) catch error {
        expected.push("{error}")
        continue
      }

      if entry is not (:operator(_)
          | :open
          | :all_clear
          | :memory_clear
          | :memory_carried(_)
          | :memory_corrected(_)) {
        expected.push("{number}")
      }
    }

    lines = calculator.lines().filter(line => line.label != "M" and line.amount != "")
    expect lines.map(line => line.amount) == expected
  }
}

test "a repeated equals names the operation that gave its amount" (session: Session) {
  for moment in session.moments() {
    before = pressed(moment, [:equals])
    displayed = before.value() catch _ { continue }
    changed = pressed(before, [:equals])
    line = changed.lines().last() else continue
    [symbol, operand, "="] = line.label.words().list() else continue

    var by_hand = Calculator.new(session.numbers, session.order)
    by_hand.enter(displayed)
    press_all(edit by_hand, symbol)
    by_hand.enter(Small(read_amount(operand.trim_suffix("%"))))
    press_all(edit by_hand, if operand.ends_with("%") { "% =" } else { "=" })
    expect line.amount == by_hand.display()
  }
}
