import ./helpers { after, paper }

fn printed(keys: Str) -> Text { paper(after(keys)) }

test "an operator shares a line with its operand" {
  expect printed("12 + 5 × (1 + 2) =") == "12.00 | + 5.00 | × ( | 1.00 | + 2.00 | ) 3.00 | = 27.00"
  expect printed("12 +") == "12.00 | +"
  expect printed("") == ""
}

test "a percentage and a change of sign show what they came to" {
  expect printed("200 - 10 % = ±") == "200.00 | − 10.00 | % 20.00 | = 180.00 | ± -180.00"
}

test "a repeated equals says what it repeated" {
  expect printed("2 + 3 = =") == "2.00 | + 3.00 | = 5.00 | + 3.00 = 8.00"
  expect printed("200 × 10 % = =").ends_with("= 20.00 | × 10.00% = 2.00")
  expect printed("2 ÷ 10 % = =").ends_with("= 20.00 | ÷ 10.00% = 200.00")
}

test "memory keys and all-clear have lines" {
  expect printed("5 M+ 2 M- AC 1 + MR MC")
    == "5.00 | M+ 5.00 | 2.00 | M− 2.00 | AC | 1.00 | + MR 3.00 | MC"
}

test "an error is on the line that caused it" {
  expect printed("1 ÷ 0 + AC") == "1.00 | ÷ 0.00 | + Can't divide by zero | AC"
  expect after("1 ÷ 0 =").lines().map(line => line.error) == [none, none, :division_by_zero]
}

test "a line says which entries can be corrected" {
  lines = after("2 + MR × (3) =").lines()
  expect lines.map(line => line.operator_index) == [none, 1, 3, none, none, none]
  expect lines.map(line => line.number_index) == [0, 2, none, 5, none, none]
}
