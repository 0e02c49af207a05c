import calckeys { Key, Order }
import ./helpers { after, shown }
import ./pocket { Pocket, is_cleared, pressed }
import ./sessions { Session }

test "parentheses come first in either order" {
  order = each(Order.all)
  expect shown("2 × (3 + 4)", order) == "7.00"
  expect shown("2 × (3 + 4) =", order) == "14.00"
  expect shown("20 - (2 × (1 + 3)) ± =", order) == "28.00"
  expect shown("2 × (- 3) =", order) == "-6.00"
}

test "the chosen order also holds inside parentheses" {
  expect shown("(2 + 3 × 4)", :immediate) == "20.00"
  expect shown("(2 + 3 × 4)", :precedence) == "14.00"
}

test "equals closes whatever is open" {
  expect after("2 × (3 + (4").open_parentheses() == 2
  expect after("2 × (3 + (4 =").open_parentheses() == 0
  expect shown("2 × (3 + (4 =") == "14.00"
}

test "a parenthesis that closes nothing is ignored" { expect shown("2 + 3 ) 4 =") == "36.00" }

test "an operator with nothing between it and a closing parenthesis is left out" {
  expect shown("2 × (3 + 4 +) =") == "14.00"
}

test "backspace takes back a parenthesis" {
  expect shown("2 × ( ⌫ 3 + 4 =") == "10.00"
  expect shown("2 × (3 ) ⌫ + 4 =") == "14.00"
}

test "a digit replaces the number before a parenthesis that was taken back" {
  expect shown(each("10 + 2 ( ⌫ 5 =", "(10 + 2 ) ⌫ 5 =")) == "15.00"
}

test "backspace takes back a sign after a parenthesis first" {
  expect after("2 × (3) {each("±", "%")} ⌫").entries() == after("2 × (3)").entries()
}

test "parentheses nest to any depth" {
  expect shown("{"1 + (".repeat(100_000)} 1 =") == "100001.00"
}

type Parenthesis = open | close

test "parentheses that are taken back leave no trace" (session: Session, slips: List<Parenthesis>) {
  for moment in session.moments() {
    // A "(" takes the place of a cleared entry, which doesn't come back.
    var calculator = copy moment
    if is_cleared(calculator) { calculator.press(:digit(0)) }

    // A last × would go with the "(", unless it was pressed.
    if calculator.pending_operator() == :multiply { calculator.press(:operator(:multiply)) }

    var earlier = List<Pocket>()
    for slip in slips {
      changed = pressed(calculator, [if slip is :open { Key.open } else { Key.close }])
      if changed.entries() != calculator.entries() {
        earlier.push(replace(edit calculator, changed))
      }
    }

    for before in reverse earlier {
      calculator.press(:backspace)
      expect calculator.entries() == before.entries()
    }
  }
}
