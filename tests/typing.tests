import ./helpers { after, ether, keyed, largest_usd, press_all, shown }

test "a number is shown as it's typed, until it's used" {
  expect shown("") == "0.00"
  expect shown(".") == "0."
  expect shown("001.5") == "1.5"
  expect shown("1.5 +") == "1.50"
  expect shown("1. =") == "1.00"
}

test "a half-typed number is already on the tape" {
  calculator = after("2 + 31.")
  expect calculator.entries() == [:number(2), :operator(:add), :number(31)]
  expect calculator.value() == 31
}

test "a digit that the number type can't hold is ignored" {
  expect shown("1.259") == "1.25"
  expect shown("{largest_usd} 1") == "{largest_usd}"
  expect shown("99999999999999999999") == "9999999999999999"
}

test "later digits are still tried after one that's ignored" {
  expect keyed(ether, "12.5").display() == "1.5"
}

test "backspace edits what's being typed, and leaves an answer alone" {
  expect shown("12.5 ⌫⌫ 3") == "123"
  expect shown("8 + 5 ⌫⌫⌫ 2 =") == "10.00"
  expect shown("8 + 5 = ⌫") == "13.00"
  expect shown("8 + ⌫ 5 =") == "13.00"
}

test "a digit after equals starts a new calculation" { expect shown("2 + 3 = 7 + 1 =") == "8.00" }

test "the sign can be changed before, during or after typing" {
  expect shown("±") == "-0"
  expect shown("8 × ± 2 =") == "-16.00"
  expect shown("1. ± 5") == "-1.5"
  expect shown("1 ± ±") == "1"
  expect shown("2 + 3 = ± + 1 =") == "-4.00"
}

test "a number that's entered whole takes the place of one that's being typed" {
  var calculator = after("2 + 9")
  calculator.enter(1.5)
  expect calculator.display() == "1.50"
  expect calculator.entries() == [:number(2), :operator(:add), :number(1.5)]
}

test "the next number replaces an entered one, unless an operator comes between" {
  var calculator = after("4.50 M+ 12 +")
  calculator.enter(3.5)
  var added = copy calculator
  if each<Text?>("4.50", "MR", none) is some(keys) {
    press_all(edit calculator, keys)
  } else {
    calculator.enter(4.5)
  }

  expect calculator.total() == 16.5 and not calculator.entries().has(:number(3.5))

  added.press(:operator(:add))
  added.enter(4.5)
  expect added.total() == 20
}
